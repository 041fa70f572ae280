import ./examples { number, over, position, two_gainers_and_a_loser }
import ./model { Answer, Cents, LimitCents, LossCents, ShortCap, Sketch }

fn terms(budget_cents: Int, set_aside_cents: Int = 0) -> Terms {
  Terms {
    budget_cents: Integer.from_int(budget_cents),
    set_aside_cents: Integer.from_int(set_aside_cents),
    max_loss_per_student: number("10"),
    base_per_student: number("1"),
  }
}

// Returns the grants, the reserve in cents, and whether there's a cap.
fn outcome(positions: [Position], given: Terms) -> Text {
  allocation = allocate(positions, given) catch shortfall { return "{shortfall.cents} cents short" }
  "{allocation.grants} {allocation.reserve_cents} {if allocation.cap is none { "uncapped" } else { "capped" }}"
}

test "the gainers pay for the loser's protection" {
  expect outcome(two_gainers_and_a_loser(), terms(600_100)) == "[1030, 2070, 2901] 0 capped"
}

test "what's set aside, and any odd cents, stay in the reserve" {
  expect outcome(two_gainers_and_a_loser(), terms(610_199, set_aside_cents: 10_050))
    == "[1030, 2070, 2901] 10099 capped"
}

test "there's no cap once everything is affordable" {
  schools = two_gainers_and_a_loser()
  expect outcome(schools, terms(750_099)) == "[1599, 3000, 2901] 99 capped"
  expect outcome(schools, terms(750_100)) == "[1600, 3000, 2901] 0 uncapped"
  expect outcome(schools, terms(900_000)) == "[1600, 3000, 2901] 149900 uncapped"
  expect outcome([], terms(500)) == "[] 500 uncapped"
}

test "the shortfall is the least that makes the floors affordable" {
  schools = two_gainers_and_a_loser()
  expect outcome(schools, terms(0)) == "580100 cents short"
  expect outcome(schools, terms(580_099)) == "1 cents short"
  expect outcome(schools, terms(580_100, set_aside_cents: 7)) == "7 cents short"
  expect outcome(schools, terms(580_100)) == "[970, 1930, 2901] 0 capped"
}

test "a dollar that identical schools can't share goes to the reserve" {
  first = position("10", last_year: "1000", entitlement: "2000")
  second = position("10.00", last_year: "1000.0", entitlement: "2000.000")
  expect outcome([first, second], terms(220_100)) == "[1100, 1100] 100 capped"
}

test "a new school counts toward a shortfall and escapes a cut, and a closed one costs nothing" {
  max_loss = number("10")
  schools = two_gainers_and_a_loser() + [
    Position(examples.school("2", "0", last_year_students: "0"), number("500.49"), max_loss),
    Position(examples.school("0", "800", last_year_students: "4"), number("0"), max_loss),
  ]

  expect outcome(schools, terms(630_099)) == "1 cents short"
  expect outcome(schools, terms(630_100)) == "[970, 1930, 2901, 500, 0] 0 capped"
  expect outcome(schools, terms(800_100)) == "[1600, 3000, 2901, 500, 0] 0 uncapped"
  expect outcome(schools[3..], terms(50_000)) == "[500, 0] 0 uncapped"
}

fn outcome_with_limit(max_grant: Str, budget_cents: Int) -> Text {
  given = Terms { ..terms(budget_cents), max_grant_per_student: number(max_grant) }
  outcome(two_gainers_and_a_loser(max_grant), given)
}

test "what a limit holds back goes to capped schools, and only then to the reserve" {
  expect outcome_with_limit("9999", 690_100) == "[1300, 2700, 2901] 0 capped"
  expect outcome_with_limit("400", 690_100) == "[1200, 2800, 2901] 0 uncapped"
  expect outcome_with_limit("420", 690_100) == "[1260, 2740, 2901] 0 capped"
  expect outcome_with_limit("350", 690_100) == "[1050, 2450, 2901] 50000 uncapped"
}

test "a limit lowers no floor, and so no shortfall" {
  expect outcome_with_limit("1", 580_099) == "1 cents short"
  expect outcome_with_limit("1", 580_100) == "[970, 1930, 2901] 0 uncapped"
}

fn answer(
  sketches: [Sketch],
  loss_cents: Int,
  budget_cents: Int,
  set_aside_cents: Int,
  limit_cents: Int? = none,
) -> Answer {
  given = Terms {
    ..terms(budget_cents, set_aside_cents),
    max_loss_per_student: over(loss_cents, 100),
    max_grant_per_student: if limit_cents is some(cents) { over(cents, 100) } else { none },
  }

  schools = sketches.map(sketch => School {
    name: "A school",
    students: over(sketch.student_tenths, 10),
    groups: [
      formula.Group {
        name: "all",
        students: number("1"),
        weight: over(sketch.entitlement_cents, 100),
      },
    ],
    allowance: none,
    last_year_grant: over(sketch.last_year_cents, 100),
    last_year_students: if sketch.last_year_tenths is some(n) { over(n, 10) } else { none },
  })

  allocation = allocate(positions_of(schools, given), given) catch shortfall {
    return :short_by(small(shortfall.cents))
  }

  :paid(
    allocation.grants.map(grant => small(grant)),
    small(allocation.reserve_cents),
    allocation.cap.map(chosen => ShortCap {
      units: small(chosen.published.units),
      places: chosen.published.places,
    }),
  )
}

fn small(n: Integer) -> Int { n.to_int() else panic("the model's numbers are small") }

type Percent = Int where 0 <= it <= 100

test "it agrees with handing out a dollar at a time" (
  sketches: List<Sketch>,
  loss_cents: LossCents,
  set_aside_cents: Cents,
  generosity: Percent,
) {
  // The budget runs from a dollar under the floors to a dollar over the uncapped grants.
  floors = sketches.sum(sketch => sketch.floor(loss_cents))
  uncapped = sketches.sum(sketch => max(sketch.floor(loss_cents), sketch.rounded_entitlement()))
  budget_cents = set_aside_cents + (floors - 1) * 100 + (uncapped - floors + 2) * generosity

  expect answer(sketches, loss_cents, budget_cents, set_aside_cents)
    == model.answer(sketches, loss_cents, budget_cents, set_aside_cents)
}

test "with a limit, it agrees with handing out a dollar at a time" (
  sketches: List<Sketch>,
  loss_cents: LossCents,
  limit_cents: LimitCents,
  generosity: Percent,
) {
  ample_cents = 1_000_000_000
  :paid(uncapped, _, none) = model.answer(sketches, loss_cents, ample_cents, 0, limit_cents)
    else panic("that pays for everything")

  floors = sketches.sum(sketch => sketch.floor(loss_cents))
  budget_cents = (floors - 1) * 100 + (uncapped.sum() - floors + 2) * generosity

  expect answer(sketches, loss_cents, budget_cents, 0, limit_cents)
    == model.answer(sketches, loss_cents, budget_cents, 0, limit_cents)
}
