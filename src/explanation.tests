import ./examples { number, policy_text }
import ./policy
import ./schools

// Explains one row of a schools file under the example policy, and a cap in cents.
fn explain(row: Str, cap_cents: Int?, max_grant: Str? = none) -> Text {
  rules = policy.read(policy_text)
  var terms = rules.terms()
  if max_grant is some(amount) { terms.max_grant_per_student = number(amount) }
  roll = schools.read("school,last_year_grant,primary,secondary,low_ses,allowance\n{row}", rules)
  [position] = allocation.positions_of(roll, terms) else panic("there's one row")
  cap = cap_cents.map(cents => PublishedCap { units: Integer.from_int(cents), places: 2 })
  grant = if cap is some(chosen) {
    position.grant_under(chosen.per_student())
  } else {
    position.uncapped_grant()
  }

  of_grant(roll[0], position, terms, cap, grant)
}

test "a capped school with a tapered allowance" {
  expect explain("Banksia,1200000,120.4,0,30,small", cap_cents: 23_609) == """
    Banksia: $1,228,425, capped
      Students       120.4
      Entitlement    $1,259,126.31… (exactly 23923400/19)
        primary      120.4 × 1 × $9,000 = $1,083,600
        low_ses      30 × 0.3 × $9,000 = $81,000
        allowance    $150,000 × (300 - 120.4) / (300 - 15) = $94,526.31…
      Last year      $1,200,000
      Floor          $1,200,000 - 120.4 × $150 = $1,181,940
      Capped amount  $1,200,000 + 120.4 × $236.09 = $1,228,425.236
      Grant          $1,228,425, the capped amount, to the nearest dollar
      Change         +$28,425

    """
}

test "a protected school, when there's no cap" {
  expect explain("Mulga,300000.10,12,0,0,small", cap_cents: none) == """
    Mulga: $298,201, protected
      Students     12
      Entitlement  $258,000
        primary    12 × 1 × $9,000 = $108,000
        allowance  $150,000, in full up to 15 students
      Last year    $300,000.10
      Floor        $300,000.10 - 12 × $150 = $298,200.10, raised to $298,201
      Grant        $298,201, the floor, which is above the entitlement
      Change       -$1,799.10

    """
}

test "a school that gets its entitlement, and is too large for its allowance" {
  text = explain("Jarrah,2700000,300,0,0,small", cap_cents: 1)
  expect text.starts_with("Jarrah: $2,700,000, at entitlement\n")
  expect text.contains("$0, as it ends at 300 students\n")
  expect text.ends_with("the entitlement, to the nearest dollar\n  Change         $0\n")
}

test "a cut that's stopped by the floor" {
  text = explain("Wattle,5000.20,1,0,0,", cap_cents: -14_999)
  expect text.contains("$5,000.20 + 1 × -$149.99 = $4,850.21\n")
  expect text.contains("$4,851, the floor, which is above the capped amount\n")
}

test "a limited school shows its limit, which is rounded down" {
  expect explain("Mulga,238000,12.5,0,0,small", cap_cents: 100_001, max_grant: "20000.7") == """
    Mulga: $250,008, limited
      Students       12.5
      Entitlement    $262,500
        primary      12.5 × 1 × $9,000 = $112,500
        allowance    $150,000, in full up to 15 students
      Last year      $238,000
      Floor          $238,000 - 12.5 × $150 = $236,125
      Capped amount  $238,000 + 12.5 × $1,000.01 = $250,500.125
      Limit          12.5 × $20,000.70 = $250,008.75, lowered to $250,008
      Grant          $250,008, the limit
      Change         +$12,008

    """
}

// This school's floor is $198,500, and its entitlement is $240,000.
const boronia = "Boronia,200000,10,0,0,small"

test "a school is limited just if it would have got at least a dollar more" {
  for (cap_cents, max_grant, heading) in [
    (some(100_004), "21000", "$210,000, capped"),
    (some(100_005), "21000", "$210,000, limited"),
    (none, "24000", "$240,000, at entitlement"),
    (none, "23999.99", "$239,999, limited"),
    (none, "19850", "$198,500, limited"),
    (some(-15_001), "19850", "$198,500, capped"),
  ] {
    text = explain(boronia, cap_cents, max_grant)
    expect text.starts_with("Boronia: {heading}\n")
    expect text.contains("\n  Limit ") == heading.ends_with("limited")
  }
}

test "a school whose floor is above its limit gets the floor, and isn't called limited" {
  (cap_cents, label, reason) = each(
    (none, "held at floor", "the floor, which is above the limit"),
    (some(1), "held at floor", "the floor, which is above the limit"),
    (some(-14_995), "held at floor", "the floor, which is above the limit"),
    (some(-14_996), "capped", "the capped amount, to the nearest dollar"),
    (some(-14_999), "capped", "the capped amount, to the nearest dollar"),
    (some(-15_099), "capped", "the floor, which is above the capped amount"),
  )

  text = explain(boronia, cap_cents, max_grant: "19849.99")
  expect text.starts_with("Boronia: $198,500, {label}\n")
  expect text.contains("Limit") == (label == "held at floor")
  expect text.contains(" $198,500, {reason}\n")
}

test "a school whose floor is its entitlement isn't held at floor" {
  row = "Mulga,259800,12,0,0,small"
  text = explain(row, cap_cents: none, max_grant: "20000")
  expect text.starts_with("Mulga: $258,000, at entitlement\n")
  expect text == explain(row, cap_cents: none)
}

test "a limit changes nothing for a protected school" {
  row = "Mulga,300000,12,0,0,small"
  max_grant = each("20000", "24000", "24850", "30000")
  expect explain(row, cap_cents: 1, max_grant) == explain(row, cap_cents: 1)
}

test "a name can't forge a line, or control the terminal" {
  expect explain("\"A\nB\u{1b}\",9000,1,0,0,", cap_cents: none).starts_with("A B\u{fffd}: $9,000")
}
