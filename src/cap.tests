import ./examples { number, over, position, two_gainers_and_a_loser }

fn threshold_for(positions: [Position], available: Int) -> Threshold {
  find_threshold(positions, Integer.from_int(available), affordable_cap: number("-10"))
}

test "the threshold is the cap at which a dollar too many is paid" {
  // A cap of $10 costs $6,001, and the school of 7 is the first to round up.
  threshold = threshold_for(two_gainers_and_a_loser(), 6001)
  expect threshold.cap.equals(over(141, 14)) and threshold.cost_below.to_int() == 6001
}

test "a school that reaches its entitlement leaves the rest to the others" {
  threshold = threshold_for(two_gainers_and_a_loser(), 7500)
  expect threshold.cap.equals(over(1199, 6)) and threshold.cost_below.to_int() == 7500
}

test "a budget that only pays for the floors has a threshold below zero" {
  threshold = threshold_for(two_gainers_and_a_loser(), 5801)
  expect threshold.cap.equals(over(-139, 14)) and threshold.cost_below.to_int() == 5801
}

test "schools that rise together are all paid the next dollar, or none of them is" {
  twin = position("10", last_year: "1000", entitlement: "2000")
  threshold = threshold_for([twin, twin, twin], 3302)
  expect threshold.cap.equals(number("10.05")) and threshold.cost_below.to_int() == 3300
}

test "the search doesn't go a dollar at a time" {
  giant = position("1", last_year: "0", entitlement: "1000000000000000000000000000000")
  expect threshold_for([giant], Int.max_value()).cost_below.to_int() == Int.max_value()
}
