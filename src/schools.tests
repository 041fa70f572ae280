import sim
import ./examples { any_of, any_padding, number, policy_text, space_runs, unseen_runs }
import ./sheet { BadLine }

pub const header = "school,last_year_grant,primary,secondary,low_ses,allowance\n"

pub const two_year_header =
  "school,last_year_grant,last_year_students,primary,secondary,low_ses,allowance\n"

pub fn read_example(text: Str) -> List<School> { read(text, policy.read(policy_text)) }

pub fn why_refused(text: Str) -> Text {
  _ = read_example(text) catch BadLine(bad) { return "{bad.line}: {bad.message}" }
  "accepted"
}

// Columns

test "the columns have to be the policy's" {
  expect why_refused("") == `1: the column "school" is missing`
  expect why_refused(header.replace("low_ses", "ses")) == `1: the column "low_ses" is missing`
  expect why_refused("senior," + header) == `1: the policy has no weight for the column "senior"`
  expect why_refused(each("primary,", " primary ,") + header) == "1: two columns have the same name"
}

test "the allowance column is only needed if the policy has allowances" {
  rules = Policy { ..policy.read(policy_text), allowances: Map() }
  expect read(header.replace(",allowance", "") + "A,1,1,1,1", rules).size == 1
  expect why_refused(header.replace(",allowance", "")) == `1: the column "allowance" is missing`
}

test "if the policy has no allowances, their column may be there but has to be empty" {
  rules = Policy { ..policy.read(policy_text), allowances: Map() }
  expect read(header + "A,1,1,1,1,", rules).size == 1
  expect read(header + "A,1,1,1,1,small", rules) fails BadLine { line: 2, .. }
}

// Tries the word and an empty name, each with and without a space or an unseen character on either
// side.
fn each_spelling(word: Str) -> Text {
  before = each("", " ", "\u{a0}", "\u{200e}")
  after = each("", " ", "\u{3000}", "\u{200b}")
  "{before}{each("", word)}{after}"
}

test "a school can claim any allowance that the policy accepts, by writing its name" {
  name = each_spelling(each("small", "very small"))
  added = "\"allowances\": \{\"{name}\": \{\"amount\": 7, \"full_up_to\": 1, \"none_from\": 2}, "
  rules = policy.read(policy_text.replace(`"allowances": {`, added)) catch _ {
    expect name != "very small"
    return
  }

  schools = read("{header}A,1,1,1,1,{name}", rules)
  expect schools[0].allowance?.amount.equals(number("7")) == true
}

test "any weight that the policy accepts can have a column, under its name" {
  replaced = each("primary", "low_ses")
  name = each_spelling("year 7")
  rules = policy.read(policy_text.replace(replaced, name)) catch _ {
    expect name != "year 7"
    return
  }

  schools = read("{header.replace(replaced, name)}A,1,1,1,1,", rules)
  expect schools[0].groups.any(group => group.name == name)
}

// Figures

test "students are the enrollments, and a loading isn't counted again" {
  schools = read_example(header + "Banksia,1000.25,10.5,20,6,small\nWattle,0,1,0,0,\n")
  expect schools.map(school => "{school.name} {school.students} {school.last_year_grant}")
    == ["Banksia 30.5 1000.25", "Wattle 1 0"]
  expect schools[0].groups.map(group => "{group.name} {group.students} {group.weight}")
    == ["primary 10.5 1", "secondary 20 1.25", "low_ses 6 0.3"]
  expect schools[0].allowance?.amount.equals(number("150000")) == true
  expect schools[1].allowance is none
}

test "a loading may count every student" {
  expect why_refused(header + "A,1,1.5,0.50,2,") == "accepted"
}

test "a row that can't be right is refused with its line" {
  for (row, expected) in [
    (" ,1,1,1,1,", "the school has no name"),
    ("wattle ,1,1,1,1,", `"wattle" is already on line 2`),
    ("B,1,0,0.0,0,", "the school has no students"),
    ("B,1,1,1,2.1,", "low_ses is more than the school's 2 students"),
    ("B,-1,1,1,1,", "last_year_grant can't be negative"),
    ("B,1,5,-1,1,", "secondary can't be negative"),
    ("B,,1,1,1,", `last_year_grant must be a plain number, such as 1234.5, not ""`),
    ("B,1,1,1,1,tiny", `the policy has no allowance "tiny"`),
  ] {
    expect why_refused("{header}Wattle,1,1,1,1,\n{row}\n") == "3: {expected}"
  }

  expect why_refused(header + "B,1,000,1,1,1,\n").starts_with("2: ")
}

test "no text makes the reader panic" (rows: Text) {
  _ = why_refused(header + rows)
  _ = why_refused(two_year_header + rows)
}

// Last year

test "last year's students are read if they're given, and aren't among this year's" {
  schools =
    read_example(two_year_header + "A,9, 2.50 ,1,2,3,\nB,0.00,0.0,1,0,0,\nC,9,6,0,0,0,small")
  expect schools.map(school => "{school.kind()} {school.students}")
    == ["continuing 3", "new 1", "closed 0"]
  expect schools.map(school => school.last_year_students.map(count => "{count}") else "")
    == ["2.5", "0", "6"]
  expect read_example(header + "A,0,1,2,3,")[0].last_year_students is none
}

test "a row that can't be right for the two years is refused with its line" {
  not_plain = "last_year_students must be a plain number, such as 1234.5, not"
  for (row, expected) in [
    ("B,0.01,0,1,0,0,", "the school had no students last year, so its last_year_grant has to be 0"),
    ("B,0,0,0,0,0,", "the school has no students"),
    ("B,5,0.0,0,0,0,small", "the school has no students"),
    ("B,1,9,1,1,3,", "low_ses is more than the school's 2 students"),
    ("B,1,9,0,0,1,", "low_ses is more than the school's 0 students"),
    ("B,1,9,0,0,0,tiny", `the policy has no allowance "tiny"`),
    ("B,1,-1,1,1,1,", "last_year_students can't be negative"),
    ("B,1,,1,1,1,", "{not_plain} \"\""),
    ("B,1,1e2,0,0,0,", "{not_plain} \"1e2\""),
  ] {
    expect why_refused("{two_year_header}Wattle,1,1,1,1,1,\n{row}\n") == "3: {expected}"
  }

  expect why_refused("last_year_students," + two_year_header) == "1: two columns have the same name"
}

test "a grant of 0 is only refused with students in both years, and any more is accepted" {
  zero = each("0", "0.00", "-0")
  expect why_refused("{two_year_header}A,{zero},0.001,0,0.001,0,small")
    == "2: the school had students last year, so its last_year_grant can't be 0"
  expect why_refused("{two_year_header}A,0.000000000000000000000001,9,1,1,0,") == "accepted"
  expect why_refused("{two_year_header}Closed,{zero},9,0,0,0,") == "accepted"
  expect why_refused("{header}A,{zero},1,1,0,") == "accepted"
}

// Names and totals

table Word   | text: Str   | marks_total: Bool {
  total      | "total"     | true
  totals     | "totals"    | true
  subtotal   | "subtotal"  | true
  subtotals  | "subtotals" | false
  teetotal   | "teetotal"  | false
  totally    | "totally"   | false
  hyphenated | "sub-total" | false
  with_colon | "total:"    | false
  north      | "north"     | false
}

// Each bit of `capitals` sets the case of one letter.
fn spelled(word: Word, capitals: u16) -> Text {
  var text = ""
  for at, letter in word.text.char_list() {
    text.push_char(if ((capitals >> at) & 1) == 1 { unicode.upper_char(letter) } else { letter })
  }

  text
}

// Returns a quoted cell that reads as `name`, with unseen characters anywhere in it, and with any
// run of spaces for each space.
fn disguised(name: Str) -> Text {
  var text = any_padding()
  for character in name.chars {
    text.add(if character == ' ' { any_of(space_runs) + any_padding() } else { "{character}" })
    for _ in 0..Sim.below(3) { text.add(any_of(unseen_runs)) }
  }

  "\"{text}{any_padding()}\""
}

fn as_total(line: Int, name: Str) -> Text {
  "{line}: the row \"{name}\" looks like a total, not a school"
}

test "a name that's only spaces or unseen characters is no name" {
  blank = each(" ", "\t", "\u{a0}", "\u{200b}", "\u{feff}")
  expect why_refused("{header}{blank},1,1,1,1,\n") == "2: the school has no name"
}

test "names that read differently are different schools" {
  names: List<Text> = ["Mulga Creek", "MulgaCreek", "Mulga-Creek", "Mulga Creak", "Mülga Creek"]
  rows = names.map(name => "{name},1,1,1,1,\n").join("")
  expect read_example(header + rows).map(school => school.name) == names
}

test "a name is kept, compared and checked as a total as it reads" (first: [Word], last: Word) {
  name = (first + [last]).map(word => word.text).join(" ")
  once = "{header}{disguised(name)},1,1,1,1,\n"
  if last.marks_total {
    expect why_refused(once) == as_total(2, name)
    return
  }

  expect read_example(once).map(school => school.name) == [name]
  expect why_refused("{once}{disguised(name)},2,2,2,2,\n")
    == "{1 + once.count("\n")}: \"{name}\" is already on line 2"
}

test "a row is a total just if its last word says so" (first: [Word], last: Word, capitals: u16) {
  space = sim.one_of([" ", "  ", "\t", "\n", "\u{a0}", "\u{3000}"])
  words = (first + [last]).map(word => spelled(word, capitals))
  name = words.join(" ")

  // Its figures are the sum of the others', and it may be anywhere among them.
  var rows: List<Text> = ["A,1,1,1,1,", "B,1,1,1,1,"]
  at = Sim.below(3)
  rows.insert(at, "\"{space}{words.join(space)}{space}\",2,2,2,2,")
  text = header + rows.join("\n")
  if last.marks_total {
    expect why_refused(text) == as_total(at + 2, name)
  } else {
    expect read_example(text)[at].name == name
  }
}

test "only the whole of the last word makes a total" {
  (school, total) = each(("Total Learning College", "North TOTAL"), ("Teetotal", "North SUBTOTAL"))
  expect why_refused("{header}{school},1,1,1,1,\n") == "accepted"
  expect why_refused("{header}{school},1,1,1,1,\n{total},1,1,1,1,\n") == as_total(3, total)
}

test "a total is called one even if its figures would be refused too" {
  figures = each("2,,,,", "2,0,0,0,", "2,1,1,9,", "2,1,1,1,all")
  expect why_refused("{header}Grand Total,{figures}\n") == as_total(2, "Grand Total")
}
