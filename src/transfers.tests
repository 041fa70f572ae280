import ./examples { number, position, school, with_limit }

test "each grant is compared with its entitlement to the nearest dollar" {
  positions = List.filled(5, position("1", last_year: "0", entitlement: "99.50"))
  moved = between([100, 103, 99, 110, 0].map(n => Integer.from_int(n)), positions)
  expect (moved.protected, moved.capped, moved.at_entitlement) == (2, 2, 1)
  expect "{moved.above} {moved.below}" == "13 101"
}

test "new and closed schools aren't counted as at entitlement" {
  continuing = position("1", last_year: "0", entitlement: "100")
  opened = Position(school("1", "0", last_year_students: "0"), number("100"), number("10"))
  closed = Position(school("0", "50", last_year_students: "1"), number("0"), number("10"))
  grants = [0, 100, 100, 0].map(n => Integer.from_int(n))
  moved = between(grants, [closed, continuing, opened, closed])
  expect (moved.at_entitlement, moved.new, moved.closed) == (1, 1, 2)
}

test "only a school that its limit holds back is counted as limited or held at floor, not as capped" {
  positions = [
    with_limit("110", last_year: "1050", entitlement: "2000"),  // The cap would pay $1,150.
    with_limit("110", last_year: "1000", entitlement: "1500"),  // It pays exactly the limit.
    with_limit("110", last_year: "1230", entitlement: "1200"),  // The floor is above the limit.
    with_limit("110", last_year: "1050", entitlement: "1100"),
  ]

  cap = number("10")
  moved = between(positions.map(each_one => each_one.grant_under(cap)), positions, cap)
  expect (moved.limited, moved.at_floor, moved.capped, moved.at_entitlement) == (1, 1, 1, 1)
  expect "{moved.held_back} {moved.held_back_at_floor} {moved.below}" == "900 70 400"
}
