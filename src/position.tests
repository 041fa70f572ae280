import ./examples { number, position, with_limit }

fn Position.grant(self, cap: Str) -> Int? { @grant_under(number(cap)).to_int() }

test "a gain stops at the cap, or at the entitlement if that's less" {
  gainer = position("100", last_year: "50000", entitlement: "60000.50")
  expect gainer.grant("25") == 52_500
  expect gainer.grant("25.0049") == 52_500
  expect gainer.grant("25.005") == 52_501
  expect gainer.grant("500") == 60_001
  expect gainer.uncapped_grant().to_int() == 60_001
}

test "a loss stops at the floor, which is rounded up" {
  loser = position("99.9", last_year: "50000.01", entitlement: "40000")
  expect loser.grant(each("-500", "0", "500")) == 49_002
  expect loser.uncapped_grant().to_int() == 49_002
}

test "an entitlement just above the floor isn't rounded down through it" {
  expect position("10", last_year: "1000.10", entitlement: "900.20").grant("0") == 901
}

test "a cap below zero is a cut that stops at the floor" {
  gainer = position("100", last_year: "50000", entitlement: "60000")
  expect gainer.grant("-4") == 49_600
  expect gainer.grant("-40") == 49_000
}

test "a floor is never below zero" {
  expect position("100", last_year: "5", entitlement: "0").grant("-40") == 0
}

test "a grant next rises where the capped amount reaches the half dollar above it" {
  gainer = position("100", last_year: "50000", entitlement: "60000")
  expect gainer.next_rise(number("25"))?.equals(number("25.005")) == true
  expect gainer.next_rise(number("-40"))?.equals(number("-9.995")) == true
  expect gainer.next_rise(number("99.995")) is none
}

test "the floor and the cap start from the baseline, and count this year's students" {
  school = examples.school("120", "50000", last_year_students: "100")
  grown = Position(school, entitlement: number("70000"), max_loss: number("10"))
  expect grown.floor.to_int() == 58_800
  expect grown.grant("0") == 60_000
  expect grown.grant("25") == 63_000
}

test "a new school's floor and grant are its entitlement to the nearest dollar, under any cap" {
  (entitlement, due) = each(("900.49", 900), ("900.50", 901))
  school = examples.school("10", "0", last_year_students: "0")
  opened = Position(school, number(entitlement), max_loss: number("10"))
  expect opened.floor.to_int() == due
  expect opened.grant(each("-40", "0", "500")) == due
  expect opened.next_rise(number("-40")) is none
}

test "a closed school isn't protected" {
  school = examples.school("0", "50000", last_year_students: "100")
  closed = Position(school, entitlement: number("0"), max_loss: number("10"))
  expect closed.floor.to_int() == 0
  expect closed.grant(each("-40", "0", "500")) == 0
  expect closed.next_rise(number("-40")) is none
}

test "a gain stops at the limit, which is rounded down" {
  gainer = with_limit("120.09", last_year: "1000", entitlement: "2000")
  expect gainer.grant("19.9") == 1199
  expect gainer.grant(each("20", "20.1", "500")) == 1200
  expect gainer.uncapped_grant().to_int() == 1200
  expect gainer.next_rise(number("19.9"))?.equals(number("19.95")) == true
  expect gainer.next_rise(number("19.95")) is none
}

test "a limit counts this year's students" {
  school = examples.school("12", "1000", last_year_students: "10")
  grown = Position(school, number("2000"), max_loss: number("10"), max_grant: number("110"))
  expect grown.uncapped_grant().to_int() == 1320
}

test "a limit never takes a school below its floor" {
  school = with_limit("50", last_year: "1000", entitlement: each("400", "700", "900", "2000"))
  expect school.grant(each("-40", "0", "500")) == 900
  expect school.uncapped_grant().to_int() == 900
  expect school.next_rise(number("-40")) is none
}

test "a limit never takes a new school below its entitlement" {
  school = examples.school("10", "0", last_year_students: "0")
  opened = Position(school, number("900"), max_loss: number("10"), max_grant: number("50"))
  expect opened.grant(each("-40", "0", "500")) == 900
  expect opened.uncapped_grant().to_int() == 900
}
