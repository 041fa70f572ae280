import csv
import sim
import ./examples { any_of, any_padding, number, policy_text, space_runs, unseen_runs }
import ./sheet { BadLine }

const header = "school,last_year_grant,primary,secondary,low_ses,allowance\n"

fn read_example(text: Str) -> List<School> { read(text, policy.read(policy_text)) }

fn why_refused(text: Str) -> Text {
  _ = read_example(text) catch BadLine(bad) { return "{bad.line}: {bad.message}" }
  "accepted"
}

test "students are the enrollments, and a loading isn't counted again" {
  schools = read_example(header + "Banksia,1000.25,10.5,20,6,small\nWattle,0,1,0,0,\n")
  expect schools.map(school => "{school.name} {school.students} {school.last_year_grant}")
    == ["Banksia 30.5 1000.25", "Wattle 1 0"]
  expect schools[0].groups.map(group => "{group.name} {group.students} {group.weight}")
    == ["primary 10.5 1", "secondary 20 1.25", "low_ses 6 0.3"]
  expect schools[0].allowance?.amount.equals(number("150000")) == true
  expect schools[1].allowance is none
}

test "a spreadsheet's export is read, with its columns in any order" {
  text = "\u{feff}allowance, low_ses,secondary,primary,last_year_grant,school\r\n"
    + " small ,1,2, 3 ,4,\"St Mary's, Bourke\"\r\n,,,,,\r\n"
  expect read_example(text).map(school => "{school.name} {school.students}")
    == ["St Mary's, Bourke 5"]
}

test "a row whose cells hold only spaces is skipped, whatever kind of space" {
  space = each(" ", "\t", "\u{a0}", "\u{200b}")
  expect read_example("{header}{space},,{space},,,\n\nA,1,1,1,1,\n").size == 1
}

test "a name that's only spaces is no name, whatever kind of space" {
  space = each(" ", "\t", "\u{a0}", "\u{200b}", "\u{feff}")
  expect why_refused("{header}{space},1,1,1,1,\n") == "2: the school has no name"
}

test "a school's row has a cell for each column, even a blank one, but a line of spaces needn't" {
  wider = header.replace("\n", ",\n")
  expect why_refused(each("{header}A,1,1,1,1\n", "{header}A,1,1,1,1,,\n", "{wider}A,1,1,1,1,\n"))
    == "2: a row has a different number of cells than the header"
  expect read_example(header + "  \n").is_empty()
}

test "the allowance column is only needed if the policy has allowances" {
  rules = Policy { ..policy.read(policy_text), allowances: Map() }
  expect read(header.replace(",allowance", "") + "A,1,1,1,1", rules).size == 1
  expect why_refused(header.replace(",allowance", "")) == `1: the column "allowance" is missing`
}

test "if the policy has no allowances, their column may be there but has to be empty" {
  rules = Policy { ..policy.read(policy_text), allowances: Map() }
  expect read(header + "A,1,1,1,1,", rules).size == 1
  expect read(header + "A,1,1,1,1,small", rules) fails BadLine { line: 2, .. }
}

// Tries the word and an empty name, each with and without a space or an unseen character on either
// side.
fn each_spelling(word: Str) -> Text {
  before = each("", " ", "\u{a0}", "\u{200e}")
  after = each("", " ", "\u{3000}", "\u{200b}")
  "{before}{each("", word)}{after}"
}

test "a school can claim any allowance that the policy accepts, by writing its name" {
  name = each_spelling(each("small", "very small"))
  added = "\"allowances\": \{\"{name}\": \{\"amount\": 7, \"full_up_to\": 1, \"none_from\": 2}, "
  rules = policy.read(policy_text.replace(`"allowances": {`, added)) catch _ {
    expect name != "very small"
    return
  }

  schools = read("{header}A,1,1,1,1,{name}", rules)
  expect schools[0].allowance?.amount.equals(number("7")) == true
}

test "any weight that the policy accepts can have a column, under its name" {
  replaced = each("primary", "low_ses")
  name = each_spelling("year 7")
  rules = policy.read(policy_text.replace(replaced, name)) catch _ {
    expect name != "year 7"
    return
  }

  schools = read("{header.replace(replaced, name)}A,1,1,1,1,", rules)
  expect schools[0].groups.any(group => group.name == name)
}

test "a loading may count every student" {
  expect why_refused(header + "A,1,1.5,0.50,2,") == "accepted"
}

test "the columns have to be the policy's" {
  expect why_refused("") == `1: the column "school" is missing`
  expect why_refused(header.replace("low_ses", "ses")) == `1: the column "low_ses" is missing`
  expect why_refused("senior," + header) == `1: the policy has no weight for the column "senior"`
  expect why_refused(each("primary,", " primary ,") + header) == "1: two columns have the same name"
}

test "a row that can't be right is refused with its line" {
  for (row, expected) in [
    (" ,1,1,1,1,", "the school has no name"),
    ("wattle ,1,1,1,1,", `"wattle" is already on line 2`),
    ("B,1,0,0.0,0,", "the school has no students"),
    ("B,1,1,1,2.1,", "low_ses is more than the school's 2 students"),
    ("B,-1,1,1,1,", "last_year_grant can't be negative"),
    ("B,1,5,-1,1,", "secondary can't be negative"),
    ("B,,1,1,1,", `last_year_grant must be a plain number, such as 1234.5, not ""`),
    ("B,1,1,1,1,tiny", `the policy has no allowance "tiny"`),
  ] {
    expect why_refused("{header}Wattle,1,1,1,1,\n{row}\n") == "3: {expected}"
  }

  expect why_refused(header + "B,1,000,1,1,1,\n").starts_with("2: ")
}

const two_year_header =
  "school,last_year_grant,last_year_students,primary,secondary,low_ses,allowance\n"

test "last year's students are read if they're given, and aren't among this year's" {
  schools =
    read_example(two_year_header + "A,9, 2.50 ,1,2,3,\nB,0.00,0.0,1,0,0,\nC,9,6,0,0,0,small")
  expect schools.map(school => "{school.kind()} {school.students}")
    == ["continuing 3", "new 1", "closed 0"]
  expect schools.map(school => school.last_year_students.map(count => "{count}") else "")
    == ["2.5", "0", "6"]
  expect read_example(header + "A,0,1,2,3,")[0].last_year_students is none
}

test "a row that can't be right for the two years is refused with its line" {
  not_plain = "last_year_students must be a plain number, such as 1234.5, not"
  for (row, expected) in [
    ("B,0.01,0,1,0,0,", "the school had no students last year, so its last_year_grant has to be 0"),
    ("B,0,0,0,0,0,", "the school has no students"),
    ("B,5,0.0,0,0,0,small", "the school has no students"),
    ("B,1,9,1,1,3,", "low_ses is more than the school's 2 students"),
    ("B,1,9,0,0,1,", "low_ses is more than the school's 0 students"),
    ("B,1,9,0,0,0,tiny", `the policy has no allowance "tiny"`),
    ("B,1,-1,1,1,1,", "last_year_students can't be negative"),
    ("B,1,,1,1,1,", "{not_plain} \"\""),
    ("B,1,1e2,0,0,0,", "{not_plain} \"1e2\""),
  ] {
    expect why_refused("{two_year_header}Wattle,1,1,1,1,1,\n{row}\n") == "3: {expected}"
  }

  expect why_refused("last_year_students," + two_year_header) == "1: two columns have the same name"
}

test "a grant of 0 is only refused with students in both years, and any more is accepted" {
  zero = each("0", "0.00", "-0")
  expect why_refused("{two_year_header}A,{zero},0.001,0,0.001,0,small")
    == "2: the school had students last year, so its last_year_grant can't be 0"
  expect why_refused("{two_year_header}A,0.000000000000000000000001,9,1,1,0,") == "accepted"
  expect why_refused("{two_year_header}Closed,{zero},9,0,0,0,") == "accepted"
  expect why_refused("{header}A,{zero},1,1,0,") == "accepted"
}

test "stray quotes can't join several schools into one" {
  rows = "\"Acacia,1000,3,0,0,\nBoronia,2000,7,0,0,\nCorrea\",3000,10,0,0,\n"
  expect why_refused(header + rows)
    == "2: a quoted cell has a comma and a line break, so a stray quote may have joined two rows"
}

test "wherever two quotes are added, the file is refused or has the same schools" {
  // The name takes each place among the columns.
  first = each(0..6)
  lines = (header + "A,1,2,3,4,small\nB,5,6,7,8,\nC,9,1,2,3,small\n").lines().map(line => {
    cells = line.split(',').list()
    (cells[first..] + cells[..first]).join(",")
  })

  text = lines.join("\n")
  intended = read_example(text)
  expect intended.map(school => school.name) == ["A", "B", "C"]

  for start in 0..=text.size {
    for end in start..=text.size {
      quoted = "{text[..start]}\"{text[start..end]}\"{text[end..]}"
      schools = read_example(quoted) catch BadLine(_) { continue }
      expect schools == intended
    }
  }
}

test "a quoted name may have a comma, or a line break" {
  (typed, name) =
    each(("St Mary's, Bourke", "St Mary's, Bourke"), ("St Mary's\nBourke", "St Mary's Bourke"))
  expect read_example("{header}\"{typed}\",1,1,1,1,\n").map(school => school.name) == [name]
}

fn as_total(line: Int, name: Str) -> Text {
  "{line}: the row \"{name}\" looks like a total, not a school"
}

table Word   | text: Str   | marks_total: Bool {
  total      | "total"     | true
  totals     | "totals"    | true
  subtotal   | "subtotal"  | true
  subtotals  | "subtotals" | false
  teetotal   | "teetotal"  | false
  totally    | "totally"   | false
  hyphenated | "sub-total" | false
  with_colon | "total:"    | false
  north      | "north"     | false
}

// Each bit of `capitals` sets the case of one letter.
fn spelled(word: Word, capitals: u16) -> Text {
  var text = ""
  for at, letter in word.text.char_list() {
    text.push_char(if ((capitals >> at) & 1) == 1 { unicode.upper_char(letter) } else { letter })
  }

  text
}

test "a row is a total just if its last word says so" (first: [Word], last: Word, capitals: u16) {
  space = sim.one_of([" ", "  ", "\t", "\n", "\u{a0}", "\u{3000}"])
  words = (first + [last]).map(word => spelled(word, capitals))
  name = words.join(" ")

  // Its figures are the sum of the others', and it may be anywhere among them.
  var rows: List<Text> = ["A,1,1,1,1,", "B,1,1,1,1,"]
  at = Sim.below(3)
  rows.insert(at, "\"{space}{words.join(space)}{space}\",2,2,2,2,")
  text = header + rows.join("\n")
  if last.marks_total {
    expect why_refused(text) == as_total(at + 2, name)
  } else {
    expect read_example(text)[at].name == name
  }
}

// Returns a quoted cell that reads as `name`, with unseen characters anywhere in it, and with any
// run of spaces for each space.
fn disguised(name: Str) -> Text {
  var text = any_padding()
  for character in name.chars {
    text.add(if character == ' ' { any_of(space_runs) + any_padding() } else { "{character}" })
    for _ in 0..Sim.below(3) { text.add(any_of(unseen_runs)) }
  }

  "\"{text}{any_padding()}\""
}

test "a name is kept, compared and checked as a total as it reads" (first: [Word], last: Word) {
  name = (first + [last]).map(word => word.text).join(" ")
  once = "{header}{disguised(name)},1,1,1,1,\n"
  if last.marks_total {
    expect why_refused(once) == as_total(2, name)
    return
  }

  expect read_example(once).map(school => school.name) == [name]
  expect why_refused("{once}{disguised(name)},2,2,2,2,\n")
    == "{1 + once.count("\n")}: \"{name}\" is already on line 2"
}

test "names that read differently are different schools" {
  names: List<Text> = ["Mulga Creek", "MulgaCreek", "Mulga-Creek", "Mulga Creak", "Mülga Creek"]
  rows = names.map(name => "{name},1,1,1,1,\n").join("")
  expect read_example(header + rows).map(school => school.name) == names
}

test "a total is called one even if its figures would be refused too" {
  figures = each("2,,,,", "2,0,0,0,", "2,1,1,9,", "2,1,1,1,all")
  expect why_refused("{header}Grand Total,{figures}\n") == as_total(2, "Grand Total")
}

test "a space that has no width doesn't hide a total" {
  name = each("Total\u{200b}", "Total \u{200b}", "\u{feff}Total")
  expect why_refused("{header}{name},1,1,1,1,\n") == as_total(2, "Total")
}

test "only the whole of the last word makes a total" {
  (school, total) = each(("Total Learning College", "North TOTAL"), ("Teetotal", "North SUBTOTAL"))
  expect why_refused("{header}{school},1,1,1,1,\n") == "accepted"
  expect why_refused("{header}{school},1,1,1,1,\n{total},1,1,1,1,\n") == as_total(3, total)
}

const blanks: List<Text> = ["", " ", "  ", "\t", "\u{a0}", "\u{200b}", "\u{200e}", "\u{ad} ", `""`]

const plain_sheet: List<Text> = [
  "school,last_year_grant,primary,secondary,low_ses,allowance",
  "\"St Mary's\n \nBourke\",1,2,3,4,small",
  "Wattle,5,6,7,8,",
]

type Few = Int where 0 <= it <= 4

// Returns the cells of `plain_sheet`, with blank columns and rows added at random. A blank row may
// be shorter or longer than the header.
fn with_margins(columns: Few, rows: Few) -> List<List<Text>> {
  var grid: List<List<Text>> = plain_sheet.map(line => line.split(',').map(text => "{text}"))
  for _ in 0..columns {
    at = Sim.below(grid[0].size + 1)
    for edit cells in grid { cells.insert(at, sim.one_of(blanks)) }
  }

  for _ in 0..rows {
    cells = List.filled_by(1 + Sim.below(12), _ => sim.one_of(blanks))
    grid.insert(Sim.below(grid.size + 1), cells)
  }

  grid
}

fn as_csv(grid: [List<Text>]) -> Text {
  grid.map(cells => cells.join(",")).join(sim.one_of(["\n", "\r\n"]))
}

fn line_of(text: Str, part: Str) -> Int { 1 + text.cut_text(part).0.count("\n") }

test "blank rows and columns never change which schools are read" (columns: Few, rows: Few) {
  expect read_example(as_csv(with_margins(columns, rows))) == read_example(plain_sheet.join("\n"))
}

test "a margin may come before a byte order mark, even if the first name is quoted" (rows: Few) {
  var margin = ""
  for _ in 0..rows {
    cells = List.filled_by(1 + Sim.below(3), _ => sim.one_of(blanks))
    margin.add(cells.join(",") + sim.one_of(["\n", "\r\n"]))
  }

  first_name = each("school", `"school"`)
  column = each("", ",", `"",`)
  text = "{margin}{column}\u{feff}{header.replace("school", first_name)}{column}A,1,2,3,4,small"
  expect read_example(text) == read_example("{header}A,1,2,3,4,small")
}

test "a refusal's line counts the lines that were skipped" (columns: Few, rows: Few) {
  text = as_csv(with_margins(columns, rows))
  for (part, mistake, message) in [
    ("school", "name", `the column "school" is missing`),
    ("school", "primary", "two columns have the same name"),
    ("Wattle", "", "the school has no name"),
    ("Wattle", "Wattle,", "a row has a different number of cells than the header"),
    ("Wattle,", "", "a row has a different number of cells than the header"),
    ("Wattle", "Wat\"tle", "an unquoted cell contains a quote"),
  ] {
    expect why_refused(text.replace(part, mistake)) == "{line_of(text, part)}: {message}"
  }
}

test "no cell that has something in it is ignored" (columns: Few, rows: Few) {
  var grid = with_margins(columns, rows)
  before = read_example(as_csv(grid))
  edit cells = grid[Sim.below(grid.size)]
  cells[Sim.below(cells.size)] = "9"
  after = read_example(as_csv(grid)) catch BadLine(_) { return }
  expect after != before
}

test "a cell under a blank name is refused with its own line" (columns: Few, rows: Few) {
  grid = with_margins(columns, rows)
  names = grid.first_where(cells => cells.has("school")) else panic("there's a header")
  for row, cells in grid {
    if not cells.has("small") and not cells.has("Wattle") { continue }

    for column, name in names {
      if not blanks.has(name) { continue }

      var filled = copy grid
      filled[row][column] = "99"
      text = as_csv(filled)
      expect why_refused(text)
        == "{line_of(text, "99")}: \"99\" is in column {column + 1}, but that column has no name"
    }
  }
}

// These sheets have a blank row and a blank column, and only the first is accepted.
fn each_sheet() -> Text {
  last_row = each(
    "B,5,6,7,8,9,,",
    "a,5,6,7,8,9,,",
    "Total,5,6,7,8,9,,",
    ",5,6,7,8,9,,",
    "B,,6,7,8,9,,",
    "B,5,6,7,8,9,tiny,",
    "B,5,6,7,8,9,,10",
  )

  "{two_year_header.trim()},\n,,\nA,1,2,3,4,5,small,\n{last_row}"
}

// Returns the schools, or the refusal without its line, which a line break in a cell would move.
fn outcome(text: Str) -> (List<School>, Text) {
  (read_example(text), "") catch BadLine(bad) { ([], bad.message) }
}

// The parameter makes this run many times, each with other padding.
test "spaces and unseen characters around the text of any cells change nothing" (_seed: Int) {
  plain = each_sheet()
  padded = plain.lines()
    .map(line => line.split(',').map(text => "\"{any_padding()}{text}{any_padding()}\"").join(","))
  (schools, message) = outcome(plain)
  first_line = 3 + padded[..2].join("").count("\n")  // A repeat's message says where "A" is.
  expect outcome(padded.join("\n")) == (schools, message.replace("line 3", "line {first_line}"))
}

test "every unseen character is dropped from both ends of every cell" {
  rules = policy.read(policy_text)
  plain = "{two_year_header},,\nA,1,2,3,4,5,small\nB,5,6,7,8,9,"
  intended = read(plain, rules)
  for run in unseen_runs {
    for mark in run {
      marked = plain.replace(",", "{mark},{mark}").replace("\n", "{mark}\n{mark}")
      expect read("{mark}{marked}{mark}", rules) == intended
    }
  }
}

test "a space or an unseen character outside a cell's quotes is refused" {
  mark = each(" ", "\u{200b}", "\u{200e}", "\u{feff}")
  expect why_refused("{header}{mark}\"A\",1,1,1,1,") == "2: an unquoted cell contains a quote"
  expect why_refused("{header}\"A\"{mark},1,1,1,1,")
    == "2: {csv.ErrorKind.text_after_quote.message()}"

  // Only the file's own byte order mark may come before the header's first quote.
  rest = header.replace("school", `"school"`)
  expect why_refused("\n\u{feff}{mark}{rest}") == "2: an unquoted cell contains a quote"
}

test "a file that's all blank has no header" {
  expect why_refused(each("\n\n", ",,\n \n")) == `1: the column "school" is missing`
}

test "a comma in quotes is something, so its row isn't blank" {
  expect why_refused("{header}\",\",\n")
    == "2: a row has a different number of cells than the header"
}

test "no text makes the reader panic" (rows: Text) {
  _ = why_refused(header + rows)
  _ = why_refused(two_year_header + rows)
}
