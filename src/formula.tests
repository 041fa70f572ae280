import ./examples { number, over, small_school_allowance }

test "an allowance is full, then tapers, then ends" {
  allowance = small_school_allowance()
  expect allowance.due(number(each("0.1", "15"))).equals(number("150000"))
  expect allowance.due(number("157.5")).equals(number("75000"))
  expect allowance.due(number("299")).equals(over(10_000, 19))
  expect allowance.due(number(each("300", "5000"))).sign() == 0
}

test "an entitlement adds the weighted groups to the allowance, and rounds nothing" {
  var school = School {
    name: "Banksia",
    students: number("100"),
    groups: [
      Group { name: "primary", students: number("100"), weight: number("1") },
      Group { name: "low_ses", students: number("10.1"), weight: number("0.125") },
    ],
    allowance: none,
    last_year_grant: number("0"),
  }

  weighted = number("911463.7625")
  expect school.entitlement(number("9001")).equals(weighted)

  school.allowance = small_school_allowance()
  expect school.entitlement(number("9001")).equals(weighted.add(over(2_000_000, 19)))
}

test "the same figures give the same entitlement, however they're written" {
  students = number(each("120.4", "120.40", "0120.400"))
  school = School {
    name: "Banksia",
    students,
    groups: [Group { name: "primary", students, weight: number(each("1", "1.00")) }],
    allowance: Allowance { ..small_school_allowance(), none_from: number(each("300", "300.0")) },
    last_year_grant: number("0"),
  }

  expect school.entitlement(number("9000")).equals(over(22_384_400, 19))
}

test "a school is new with no students last year, and closed with none this year" {
  expect examples.school("0.1", "0").kind() == :continuing
  expect examples.school("0.1", "0", last_year_students: "0.1").kind() == :continuing
  expect examples.school("0.1", "0", last_year_students: "0.0").kind() == :new
  expect examples.school("0.0", "0", last_year_students: "0.1").kind() == :closed
}

test "a closed school is entitled to nothing, even if it has an allowance" {
  closed = examples.school("0", "205000", last_year_students: "6")
  school = School { ..closed, allowance: small_school_allowance() }
  expect school.entitlement(number("9000")).sign() == 0
}
