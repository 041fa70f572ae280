// Says what makes a row of the schools file a school, and which columns the file needs.

import unicode
import ./formula { Allowance, Group, School }
import ./fraction { Fraction, Quantity }
import ./numerals
import ./policy { Policy, allowance_column, grant_column, last_year_students_column, name_column }
import ./sheet { Header, Row, Sheet, have_distinct_columns }
import ./spacing

// Says that the school has a group for each of the policy's weights, and that its students are
// those who are enrolled, each counted once.
pub spec fn is_weighted_by(school: School, rules: Policy) -> Bool {
  enrolled = rules.enrollment_weights.size
  enrolled <= school.groups.size
    and have_weights(school.groups[..enrolled], rules.enrollment_weights)
    and have_weights(school.groups[enrolled..], rules.loading_weights)
    and school.students.value() == formula.head_count(school.groups[..enrolled])
}

spec fn have_weights(groups: [Group], weights: Map<Text, Quantity>) -> Bool {
  groups.size == weights.size and every at, entry in weights.entry_list() {
    groups[at].name == entry.key and groups[at].weight == entry.value
  }
}

// Says that an open school had a grant last year just if it had students then, if the file says how
// many. A 0 that's mistyped for either would strip the school of its protection.
spec fn agrees_on_last_year(school: School) -> Bool {
  earlier = school.last_year_students else return true
  school.is_closed() or (school.last_year_grant.value().top > 0) == (earlier.value().top > 0)
}

spec fn have_distinct_names(schools: [School]) -> Bool {
  every at, school in schools {
    every earlier in schools[..at] {
      unicode.name_key(earlier.name) != unicode.name_key(school.name)
    }
  }
}

pub fn read(text: Str, rules: Policy) -> List<School> {
  claim if succeeds {
    every school in result {
      is_weighted_by(school, rules) and agrees_on_last_year(school)
    }
  }

  // No school that was read is dropped, and none is funded twice.
  claim if succeeds { result.size == read_school.calls.size }
  claim if succeeds {
    every read_school returned school { result.has(school) }
  }

  claim if succeeds { have_distinct_names(result) }

  // Any text is either read or refused.
  claim terminates
  claim never panics except ["deep recursion", numerals.common_factor]

  file = Sheet(text)
  var reader = file.reader()
  check_columns(reader.header, rules)

  var schools = List<School>(), first_lines = Map<Text, Int>()
  while reader.next() {
    invariant every school in schools { first_lines.has(unicode.name_key(school.name)) }

    row = reader.row()
    school = read_school(row, rules)
    key = unicode.name_key(school.name)
    if first_lines.get(key) is some(line) {
      fail row.refusal("\"{school.name}\" is already on line {line}")
    }

    first_lines[key] = row.line
    schools.push(school)
  }

  schools
}

spec fn has_columns(columns: [Text], rules: Policy) -> Bool {
  columns.has(name_column)
    and columns.has(grant_column)
    and (every column, _ in rules.enrollment_weights { columns.has(column) })
    and every column, _ in rules.loading_weights { columns.has(column) }
}

// Says that each column that has a name is one that a school is read from, and isn't hidden by an
// earlier one of the same name.
spec fn has_no_unread_column(columns: [Text], rules: Policy) -> Bool {
  have_distinct_columns(columns)
    and every column in columns { spacing.is_blank(column) or is_read(column, rules) }
}

spec fn is_read(column: Str, rules: Policy) -> Bool {
  column == name_column
    or column == grant_column
    or column == last_year_students_column
    or column == allowance_column
    or rules.enrollment_weights.has(column)
    or rules.loading_weights.has(column)
}

// A column that the policy doesn't know may hold students who would go unfunded, so it's refused.
fn check_columns(header: Header, rules: Policy) {
  claim if succeeds { has_columns(header.columns, rules) }
  claim if succeeds { has_no_unread_column(header.columns, rules) }

  var needed: List<Text> = [name_column, grant_column]
  needed.append(rules.weighted_columns())
  if not rules.allowances.is_empty() { needed.push(allowance_column) }

  for name in needed {
    if not header.columns.has(name) { fail header.refusal("the column \"{name}\" is missing") }
  }

  for name in header.columns {
    is_optional = name == allowance_column or name == last_year_students_column
    if not spacing.is_blank(name) and not needed.has(name) and not is_optional {
      fail header.refusal("the policy has no weight for the column \"{name}\"")
    }
  }
}

// Says that `number` is exactly what the row has in that column.
spec fn is_in_cell(number: Fraction, row: Row, column: Str) -> Bool {
  row.get(column) is some(text) and number.value() == numerals.meaning(spacing.trim(text))
}

fn read_school(row: Row, rules: Policy) -> School {
  proved require has_columns(row.columns, rules), has_no_unread_column(row.columns, rules)
  claim if succeeds { is_weighted_by(result, rules) }

  // Each figure comes from the column that has its name.
  claim if succeeds { is_in_cell(result.last_year_grant, row, grant_column) }
  claim if succeeds {
    every group in result.groups { is_in_cell(group.students, row, group.name) }
  }

  claim if succeeds {
    if result.last_year_students is some(earlier) {
      is_in_cell(earlier, row, last_year_students_column)
    } else {
      not row.columns.has(last_year_students_column)
    }
  }

  claim if succeeds {
    result.allowance
      == if row.get(allowance_column) is some(text) and not spacing.trim(text).is_empty() {
        rules.allowances.get(spacing.trim(text))
      } else {
        none
      }
  }

  claim if succeeds { agrees_on_last_year(result) }

  name = spacing.tidy(cell(row, name_column))
  if name.is_empty() { fail row.refusal("the school has no name") }
  if is_named_as_total(name) {
    fail row.refusal("the row \"{name}\" looks like a total, not a school")
  }

  enrolled = read_groups(row, rules.enrollment_weights)
  students = formula.students_in(enrolled)
  last_year_students = read_last_year_students(row)
  if not formula.has_students(students, last_year_students) {
    fail row.refusal("the school has no students")
  }

  loaded = read_groups(row, rules.loading_weights)
  if loaded.first_where(group => students.is_below(group.students)) is some(group) {
    fail row.refusal("{group.name} is more than the school's {students} students")
  }

  school = School {
    name,
    students,
    groups: enrolled + loaded,
    allowance: read_allowance(row, rules),
    last_year_grant: read_quantity(row, grant_column),
    last_year_students,
  }

  check_last_year(school, row)
  school
}

fn check_last_year(school: School, row: Row) {
  claim succeeds == agrees_on_last_year(school)

  earlier = school.last_year_students else return
  (had_students, had_grant) = (earlier.sign() > 0, school.last_year_grant.sign() > 0)
  if school.kind() is :closed or had_students == had_grant { return }

  if had_students {
    fail row.refusal("the school had students last year, so its {grant_column} can't be 0")
  }

  fail row.refusal("the school had no students last year, so its {grant_column} has to be 0")
}

// Figures can't show what is a total, since one of two identical schools is the sum of the rest.
fn is_named_as_total(name: Str) -> Bool {
  last_word = unicode.words(name).last() else return false
  last_word.lower_ascii() is "total" | "totals" | "subtotal"
}

fn read_groups(row: Row, weights: Map<Text, Quantity>) -> List<Group> {
  proved require every column, _ in weights { row.get(column) is not none }
  claim if succeeds { have_weights(result, weights) }
  claim if succeeds {
    every group in result { is_in_cell(group.students, row, group.name) }
  }

  weights.map((name, weight) => Group { name, students: read_quantity(row, name), weight })
}

fn read_last_year_students(row: Row) -> Quantity? {
  if row.get(last_year_students_column) is none { return none }
  read_quantity(row, last_year_students_column)
}

fn read_allowance(row: Row, rules: Policy) -> Allowance? {
  name = spacing.trim(try row.get(allowance_column))
  if name.is_empty() { return none }

  rules.allowances.get(name) else fail row.refusal("the policy has no allowance \"{name}\"")
}

fn read_quantity(row: Row, column: Str) -> Quantity {
  proved require row.get(column) is not none
  claim if succeeds { is_in_cell(result, row, column) }

  text = cell(row, column)
  number = numerals.read(text)
    else fail row.refusal("{column} must be a plain number, such as 1234.5, not \"{text}\"")
  Quantity.of(number) else fail row.refusal("{column} can't be negative")
}

fn cell(row: Row, column: Str) -> Text {
  proved require row.get(column) is not none

  spacing.trim(row.get(column) else panic("the header was checked"))
}

// Two rows that count the same students, and have the same grant and allowance, are like schools.
pub proof fn same_figures_make_like_schools(a: School, b: School, rules: Policy) {
  require is_weighted_by(a, rules), is_weighted_by(b, rules)
  require formula.have_like_counts(a.groups, b.groups)
  require a.last_year_grant.value().equals(b.last_year_grant.value()), a.allowance == b.allowance
  require formula.are_like_enrollments(a.last_year_students, b.last_year_students)
  claim a.is_like(b)

  enrolled = rules.enrollment_weights.size
  formula.like_counts_add_up_alike(a.groups[..enrolled], b.groups[..enrolled])
}
