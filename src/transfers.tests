import ./examples { number, position, school, with_limit }

// Returns the label, the count and the gap of each heading that has any schools.
fn described(tallies: [Tally]) -> List<Text> {
  tallies
    .filter(tally => tally.schools > 0)
    .map(tally => "{tally.heading.label} {tally.schools} {tally.gap}")
}

test "each grant is compared with its entitlement to the nearest dollar" {
  positions = List.filled(5, position("1", last_year: "0", entitlement: "99.50"))
  moved = between([100, 103, 99, 110, 0].map(n => Integer.from_int(n)), positions, cap: none)
  expect described(moved) == ["protected 2 13", "capped 2 101", "at entitlement 1 0"]
}

test "new and closed schools aren't counted as at entitlement" {
  continuing = position("1", last_year: "0", entitlement: "100")
  opened = Position(school("1", "0", last_year_students: "0"), number("100"), number("10"))
  closed = Position(school("0", "50", last_year_students: "1"), number("0"), number("10"))
  grants = [0, 100, 100, 0].map(n => Integer.from_int(n))
  moved = between(grants, [closed, continuing, opened, closed], cap: none)
  expect described(moved) == ["at entitlement 1 0", "new 1 0", "closed 2 0"]
}

test "only a school that its limit holds back is counted as limited or held at floor, not as capped" {
  positions = [
    with_limit("110", last_year: "1050", entitlement: "2000"),  // The cap would pay $1,150.
    with_limit("110", last_year: "1000", entitlement: "1500"),  // It pays exactly the limit.
    with_limit("110", last_year: "1230", entitlement: "1200"),  // The floor is above the limit.
    with_limit("110", last_year: "1050", entitlement: "1100"),
  ]

  cap = number("10")
  moved = between(positions.map(each_one => each_one.grant_under(cap)), positions, cap)
  expect described(moved)
    == ["capped 1 400", "limited 1 900", "held at floor 1 70", "at entitlement 1 0"]
}
