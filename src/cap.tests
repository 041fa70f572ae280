import ./examples { number, over, position }

fn threshold_for(positions: [Position], available: Int) -> Threshold {
  find_threshold(positions, Integer.from_int(available), affordable_cap: number("-10"))
}

// The floors are $970, $1,930 and $2,900, and the uncapped grants cost $7,500.
fn two_gainers_and_a_loser() -> List<Position> {
  [
    position("3", last_year: "1000", entitlement: "1600"),
    position("7", last_year: "2000", entitlement: "3000"),
    position("10", last_year: "3000", entitlement: "2000"),
  ]
}

test "the threshold is the cap at which a dollar too many is paid" {
  // A cap of $10 costs $6,000, and the school of 7 is the first to round up.
  threshold = threshold_for(two_gainers_and_a_loser(), 6000)
  expect threshold.cap.equals(over(141, 14)) and threshold.cost_below.to_int() == 6000
}

test "a school that reaches its entitlement leaves the rest to the others" {
  threshold = threshold_for(two_gainers_and_a_loser(), 7499)
  expect threshold.cap.equals(over(1199, 6)) and threshold.cost_below.to_int() == 7499
}

test "a budget that only pays for the floors has a threshold below zero" {
  threshold = threshold_for(two_gainers_and_a_loser(), 5800)
  expect threshold.cap.equals(over(-139, 14)) and threshold.cost_below.to_int() == 5800
}

test "schools that rise together are all paid the next dollar, or none of them is" {
  twin = position("10", last_year: "1000", entitlement: "2000")
  threshold = threshold_for([twin, twin, twin], 3302)
  expect threshold.cap.equals(number("10.05")) and threshold.cost_below.to_int() == 3300
}

test "the search doesn't go a dollar at a time" {
  giant = position("1", last_year: "0", entitlement: "1000000000000000000000000000000")
  expect threshold_for([giant], Int.max_value()).cost_below.to_int() == Int.max_value()
}
