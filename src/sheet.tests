// These read whole files, as what matters about a layout is which schools come out of it.

import sim
import ./examples { any_padding, policy_text, unseen_runs }
import ./formula { School }
import ./policy
import ./schools { header, read_example, two_year_header, why_refused }

// Rows and cells

test "a spreadsheet's export is read, with its columns in any order" {
  text = "\u{feff}allowance, low_ses,secondary,primary,last_year_grant,school\r\n"
    + " small ,1,2, 3 ,4,\"St Mary's, Bourke\"\r\n,,,,,\r\n"
  expect read_example(text).map(school => "{school.name} {school.students}")
    == ["St Mary's, Bourke 5"]
}

test "a school's row has a cell for each column, even a blank one, but a line of spaces needn't" {
  wider = header.replace("\n", ",\n")
  expect why_refused(each("{header}A,1,1,1,1\n", "{header}A,1,1,1,1,,\n", "{wider}A,1,1,1,1,\n"))
    == "2: a row has a different number of cells than the header"
  expect read_example(header + "  \n").is_empty()
}

test "a row whose cells hold only spaces or unseen characters is skipped" {
  blank = each(" ", "\t", "\u{a0}", "\u{200b}")
  expect read_example("{header}{blank},,{blank},,,\n\nA,1,1,1,1,\n").size == 1
}

test "a comma in quotes is something, so its row isn't blank" {
  expect why_refused("{header}\",\",\n")
    == "2: a row has a different number of cells than the header"
}

test "a file that's all blank has no header" {
  expect why_refused(each("\n\n", ",,\n \n")) == `1: the column "school" is missing`
}

// Margins

const blanks: List<Text> = ["", " ", "  ", "\t", "\u{a0}", "\u{200b}", "\u{200e}", "\u{ad} ", `""`]

const plain_sheet: List<Text> = [
  "school,last_year_grant,primary,secondary,low_ses,allowance",
  "\"St Mary's\n \nBourke\",1,2,3,4,small",
  "Wattle,5,6,7,8,",
]

type Few = Int where 0 <= it <= 4

// Returns the cells of `plain_sheet`, with blank columns and rows added at random. A blank row may
// be shorter or longer than the header.
fn with_margins(columns: Few, rows: Few) -> List<List<Text>> {
  var grid: List<List<Text>> = plain_sheet.map(line => line.split(',').map(text => "{text}"))
  for _ in 0..columns {
    at = Sim.below(grid[0].size + 1)
    for edit cells in grid { cells.insert(at, sim.one_of(blanks)) }
  }

  for _ in 0..rows {
    cells = List.filled_by(1 + Sim.below(12), _ => sim.one_of(blanks))
    grid.insert(Sim.below(grid.size + 1), cells)
  }

  grid
}

fn as_csv(grid: [List<Text>]) -> Text {
  grid.map(cells => cells.join(",")).join(sim.one_of(["\n", "\r\n"]))
}

fn line_of(text: Str, part: Str) -> Int { 1 + text.cut_text(part).0.count("\n") }

test "blank rows and columns never change which schools are read" (columns: Few, rows: Few) {
  expect read_example(as_csv(with_margins(columns, rows))) == read_example(plain_sheet.join("\n"))
}

test "a margin may come before a byte order mark, even if the first name is quoted" (rows: Few) {
  var margin = ""
  for _ in 0..rows {
    cells = List.filled_by(1 + Sim.below(3), _ => sim.one_of(blanks))
    margin.add(cells.join(",") + sim.one_of(["\n", "\r\n"]))
  }

  first_name = each("school", `"school"`)
  column = each("", ",", `"",`)
  text = "{margin}{column}\u{feff}{header.replace("school", first_name)}{column}A,1,2,3,4,small"
  expect read_example(text) == read_example("{header}A,1,2,3,4,small")
}

test "a refusal's line counts the lines that were skipped" (columns: Few, rows: Few) {
  text = as_csv(with_margins(columns, rows))
  for (part, mistake, message) in [
    ("school", "name", `the column "school" is missing`),
    ("school", "primary", "two columns have the same name"),
    ("Wattle", "", "the school has no name"),
    ("Wattle", "Wattle,", "a row has a different number of cells than the header"),
    ("Wattle,", "", "a row has a different number of cells than the header"),
    ("Wattle", "Wat\"tle", "an unquoted cell contains a quote"),
  ] {
    expect why_refused(text.replace(part, mistake)) == "{line_of(text, part)}: {message}"
  }
}

test "no cell that has something in it is ignored" (columns: Few, rows: Few) {
  var grid = with_margins(columns, rows)
  before = read_example(as_csv(grid))
  edit cells = grid[Sim.below(grid.size)]
  cells[Sim.below(cells.size)] = "9"
  after = read_example(as_csv(grid)) catch BadLine(_) { return }
  expect after != before
}

test "a cell under a blank name is refused with its own line" (columns: Few, rows: Few) {
  grid = with_margins(columns, rows)
  names = grid.first_where(cells => cells.has("school")) else panic("there's a header")
  for row, cells in grid {
    if not cells.has("small") and not cells.has("Wattle") { continue }

    for column, name in names {
      if not blanks.has(name) { continue }

      var filled = copy grid
      filled[row][column] = "99"
      text = as_csv(filled)
      expect why_refused(text)
        == "{line_of(text, "99")}: \"99\" is in column {column + 1}, but that column has no name"
    }
  }
}

// Quotes

test "a quoted name may have a comma, or a line break" {
  (typed, name) =
    each(("St Mary's, Bourke", "St Mary's, Bourke"), ("St Mary's\nBourke", "St Mary's Bourke"))
  expect read_example("{header}\"{typed}\",1,1,1,1,\n").map(school => school.name) == [name]
}

test "stray quotes can't join several schools into one" {
  rows = "\"Acacia,1000,3,0,0,\nBoronia,2000,7,0,0,\nCorrea\",3000,10,0,0,\n"
  expect why_refused(header + rows)
    == "2: a quoted cell has a comma and a line break, so a stray quote may have joined two rows"
}

test "wherever two quotes are added, the file is refused or has the same schools" {
  // The name takes each place among the columns.
  first = each(0..6)
  lines = (header + "A,1,2,3,4,small\nB,5,6,7,8,\nC,9,1,2,3,small\n").lines().map(line => {
    cells = line.split(',').list()
    (cells[first..] + cells[..first]).join(",")
  })

  text = lines.join("\n")
  intended = read_example(text)
  expect intended.map(school => school.name) == ["A", "B", "C"]

  for start in 0..=text.size {
    for end in start..=text.size {
      quoted = "{text[..start]}\"{text[start..end]}\"{text[end..]}"
      roll = read_example(quoted) catch BadLine(_) { continue }
      expect roll == intended
    }
  }
}

test "a space or an unseen character outside a cell's quotes is refused" {
  mark = each(" ", "\u{200b}", "\u{200e}", "\u{feff}")
  expect why_refused("{header}{mark}\"A\",1,1,1,1,") == "2: an unquoted cell contains a quote"
  expect why_refused("{header}\"A\"{mark},1,1,1,1,")
    == "2: {csv.ErrorKind.text_after_quote.message()}"

  // Only the file's own byte order mark may come before the header's first quote.
  rest = header.replace("school", `"school"`)
  expect why_refused("\n\u{feff}{mark}{rest}") == "2: an unquoted cell contains a quote"
}

// Spaces and unseen characters

// These sheets have a blank row and a blank column, and only the first is accepted.
fn each_sheet() -> Text {
  last_row = each(
    "B,5,6,7,8,9,,",
    "a,5,6,7,8,9,,",
    "Total,5,6,7,8,9,,",
    ",5,6,7,8,9,,",
    "B,,6,7,8,9,,",
    "B,5,6,7,8,9,tiny,",
    "B,5,6,7,8,9,,10",
  )

  "{two_year_header.trim()},\n,,\nA,1,2,3,4,5,small,\n{last_row}"
}

// Returns the schools, or the refusal without its line, which a line break in a cell would move.
fn outcome(text: Str) -> (List<School>, Text) {
  (read_example(text), "") catch BadLine(bad) { ([], bad.message) }
}

// The parameter makes this run many times, each with other padding.
test "spaces and unseen characters around the text of any cells change nothing" (_seed: Int) {
  plain = each_sheet()
  padded = plain.lines()
    .map(line => line.split(',').map(text => "\"{any_padding()}{text}{any_padding()}\"").join(","))
  (roll, message) = outcome(plain)
  first_line = 3 + padded[..2].join("").count("\n")  // A repeat's message says where "A" is.
  expect outcome(padded.join("\n")) == (roll, message.replace("line 3", "line {first_line}"))
}

test "every unseen character is dropped from both ends of every cell" {
  rules = policy.read(policy_text)
  plain = "{two_year_header},,\nA,1,2,3,4,5,small\nB,5,6,7,8,9,"
  intended = schools.read(plain, rules)
  for run in unseen_runs {
    for mark in run {
      marked = plain.replace(",", "{mark},{mark}").replace("\n", "{mark}\n{mark}")
      expect schools.read("{mark}{marked}{mark}", rules) == intended
    }
  }
}
