import ./examples { position }

test "each grant is compared with its entitlement to the nearest dollar" {
  positions = List.filled(5, position("1", last_year: "0", entitlement: "99.50"))
  moved = between([100, 103, 99, 110, 0].map(n => Integer.from_int(n)), positions)
  expect (moved.protected, moved.capped, moved.at_entitlement) == (2, 2, 1)
  expect "{moved.above} {moved.below}" == "13 101"
}
