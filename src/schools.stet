// Reads the schools file, which is CSV with a row for each school.

import csv
import unicode
import ./formula { Allowance, Group, School }
import ./fraction { Fraction, Positive, Quantity }
import ./numerals
import ./policy { Policy, allowance_column, grant_column, name_column }

pub data BadSchools { line: Int, message: Text }

pub fn read(text: Str, rules: Policy) -> List<School> {
  read_rows(text, rules) catch csv.ParseError(e) {
    fail BadSchools { line: e.line, message: "{e.kind.message()}" }
  }
}

fn read_rows(text: Str, rules: Policy) -> List<School> {
  var reader = csv.named_reader(text, ',')
  reader.rename_columns(name => unicode.trim(name))
  check_header(reader, rules)

  var schools = List<School>(), first_lines = Map<Text, Int>()
  while reader.next() {
    // A spreadsheet saves an empty row as commas.
    if reader.row.all(each_cell => each_cell.is_blank()) { continue }

    school = read_school(reader, rules)
    key = unicode.name_key(school.name)
    if first_lines.get(key) is some(line) {
      fail refusal(reader, "\"{school.name}\" is already on line {line}")
    }

    first_lines[key] = reader.line
    schools.push(school)
  }

  schools
}

// A column that the policy doesn't know may hold students who would go unfunded, so it's refused.
fn check_header(reader: csv.Reader, rules: Policy) {
  var needed: List<Text> = [name_column, grant_column]
  needed.append(rules.weighted_columns())
  if not rules.allowances.is_empty() { needed.push(allowance_column) }

  for name in needed {
    if not reader.names.has(name) { fail refusal(reader, "the column \"{name}\" is missing") }
  }

  for name in reader.names {
    if not needed.has(name) and name != allowance_column {
      fail refusal(reader, "the policy has no weight for the column \"{name}\"")
    }
  }
}

fn read_school(reader: csv.Reader, rules: Policy) -> School {
  name = cell(reader, name_column)
  if name.is_empty() { fail refusal(reader, "the school has no name") }

  enrolled = read_groups(reader, rules.enrollment_weights)
  var total = Fraction.from_int(0)
  for group in enrolled { total = total.add(group.students) }
  students = Positive.of(total) else fail refusal(reader, "the school has no students")

  loaded = read_groups(reader, rules.loading_weights)
  if loaded.first_where(group => students.is_below(group.students)) is some(group) {
    fail refusal(reader, "{group.name} is more than the school's {students} students")
  }

  School {
    name,
    students,
    groups: enrolled + loaded,
    allowance: read_allowance(reader, rules),
    last_year_grant: read_quantity(reader, grant_column),
  }
}

fn read_groups(reader: csv.Reader, weights: Map<Text, Quantity>) -> List<Group> {
  weights.map((name, weight) => Group { name, students: read_quantity(reader, name), weight })
}

fn read_allowance(reader: csv.Reader, rules: Policy) -> Allowance? {
  name = unicode.trim(try reader.get(allowance_column))
  if name.is_empty() { return none }

  rules.allowances.get(name) else fail refusal(reader, "the policy has no allowance \"{name}\"")
}

fn read_quantity(reader: csv.Reader, column: Str) -> Quantity {
  text = cell(reader, column)
  number = numerals.read(text)
    else fail refusal(reader, "{column} must be a plain number, such as 1234.5, not \"{text}\"")
  Quantity.of(number) else fail refusal(reader, "{column} can't be negative")
}

fn cell(reader: csv.Reader, column: Str) -> Text {
  unicode.trim(reader.get(column) else panic("the header was checked"))
}

fn refusal(reader: csv.Reader, take message: Text) -> BadSchools {
  BadSchools { line: reader.line, message }
}
