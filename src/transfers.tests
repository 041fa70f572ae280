import ./examples { number, position, school }

test "each grant is compared with its entitlement to the nearest dollar" {
  positions = List.filled(5, position("1", last_year: "0", entitlement: "99.50"))
  moved = between([100, 103, 99, 110, 0].map(n => Integer.from_int(n)), positions)
  expect (moved.protected, moved.capped, moved.at_entitlement) == (2, 2, 1)
  expect "{moved.above} {moved.below}" == "13 101"
}

test "new and closed schools aren't counted as at entitlement" {
  continuing = position("1", last_year: "0", entitlement: "100")
  opened = Position(school("1", "0", last_year_students: "0"), number("100"), number("10"))
  closed = Position(school("0", "50", last_year_students: "1"), number("0"), number("10"))
  grants = [0, 100, 100, 0].map(n => Integer.from_int(n))
  moved = between(grants, [closed, continuing, opened, closed])
  expect (moved.at_entitlement, moved.new, moved.closed) == (1, 1, 2)
}
