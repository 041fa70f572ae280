import big { Integer }
import ./examples { number, with_limit }

// The summary for one school of 10 students, which had $1,000 and is entitled to $2,000.
fn summary_with_limit(max_grant: Str, budget: Int) -> Text {
  terms = Terms {
    budget_cents: Integer.from_int(100 * budget),
    set_aside_cents: Integer.from_int(0),
    max_loss_per_student: number("10"),
    max_grant_per_student: number(max_grant),
    base_per_student: number("1"),
  }

  positions = [with_limit(max_grant, last_year: "1000", entitlement: "2000")]
  of_allocation(allocation.allocate(positions, terms), positions, terms)
}

test "a limited school has a row of its own, and the rule gives the amount" {
  expect summary_with_limit("150.5", budget: 1600).ends_with("""
    Cap on gains: none is needed

    Protected       0    $0 above entitlement
    Capped          0    $0 below entitlement
    Limited         1  $495 below entitlement
    At entitlement  0

    A school gets its entitlement, or its capped amount if that is less, to the
    nearest dollar (a half goes up). It gets its floor if that is more.
    A limited school gets $150.50 per student instead, rounded down.

    """)
}

test "if no school is limited, the row is left out and the rule stays" {
  (budget, cap) = each((1500, "$50 per student"), (2000, "none is needed"))
  text = summary_with_limit("200", budget)
  expect text.contains("Cap on gains: {cap}\n") and not text.contains("Limited")
  expect text.ends_with("A limited school gets $200 per student instead, rounded down.\n")
}
