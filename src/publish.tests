import ./examples { number, position }

// Returns the cap's units and places.
fn published(positions: [Position], available: Int) -> (Int?, Int) {
  threshold =
    cap.find_threshold(positions, Integer.from_int(available), affordable_cap: number("-10"))
  shortest = shortest_cap(positions, threshold)
  (shortest.units.to_int(), shortest.places)
}

test "a cap has as many decimals as the last dollar needs" {
  school = position("1000", last_year: "50000", entitlement: "900000")
  expect published([school], 75_000) == (25, 0)
  expect published([school], 75_100) == (251, 1)
  expect published([school], 75_001) == (25_001, 3)
  expect published([school], 49_990) == (-1, 2)
}

test "a cap whose exact decimals never end is still short" {
  // 100/3 would be exact, but 33.4 pays the same whole dollars, and 33 doesn't.
  expect published([position("3", last_year: "0", entitlement: "500")], 100) == (334, 1)
}

test "of the shortest caps, the highest is published" {
  // The first is paid $10 by any cap from 95 up to 105, and the second $19 by any below -5.
  expect published([position("0.1", last_year: "0", entitlement: "500")], 10) == (104, 0)
  expect published([position("0.1", last_year: "20", entitlement: "500")], 19) == (-6, 0)
}

test "the threshold itself is never published" {
  // At a cap of 10, the grant would round up from $10.50.
  school = position("1", last_year: "0.50", entitlement: "500")
  expect published([school], 10) == (9, 0)
}

test "two schools that rise at almost the same cap need many decimals" {
  first = position("1000.001", last_year: "0", entitlement: "900000")
  second = position("1000", last_year: "0", entitlement: "900000")
  expect published([first, second], 1) == (4_999_999, 10)
}

test "the cap is printed exactly, and with the decimals that it's said to need" (
  units: Int,
  places: u8,
) {
  // A cap that ended in 0 could have been shorter.
  if places > 0 and units % 10 == 0 { return }

  chosen = PublishedCap { units: Integer.from_int(units), places }
  printed = "{chosen}".replace("$", "").replace(",", "")
  expect number(printed).equals(chosen.per_student())
  expect (printed.cut('.').1 else "").size == places
}
