import ./examples { policy_text }
import ./policy
import ./schools

// Explains one row of a schools file under the example policy, and a cap in cents.
fn explain(row: Str, cap_cents: Int?) -> Text {
  rules = policy.read(policy_text)
  terms = rules.terms()
  roll = schools.read("school,last_year_grant,primary,secondary,low_ses,allowance\n{row}", rules)
  [position] = allocation.positions_of(roll, terms) else panic("there's one row")
  cap = cap_cents.map(cents => PublishedCap { units: Integer.from_int(cents), places: 2 })
  grant = if cap is some(chosen) {
    position.grant_under(chosen.per_student())
  } else {
    position.uncapped_grant()
  }

  of_grant(roll[0], position, terms, cap, grant)
}

test "a capped school with a tapered allowance" {
  expect explain("Banksia,1200000,120.4,0,30,small", cap_cents: 23_609) == """
    Banksia: $1,228,425, capped
      Students       120.4
      Entitlement    $1,259,126.31… (exactly 23923400/19)
        primary      120.4 × 1 × $9,000 = $1,083,600
        low_ses      30 × 0.3 × $9,000 = $81,000
        allowance    $150,000 × (300 - 120.4) / (300 - 15) = $94,526.31…
      Last year      $1,200,000
      Floor          $1,200,000 - 120.4 × $150 = $1,181,940
      Capped amount  $1,200,000 + 120.4 × $236.09 = $1,228,425.236
      Grant          $1,228,425, the capped amount, to the nearest dollar
      Change         +$28,425

    """
}

test "a protected school, when there's no cap" {
  expect explain("Mulga,300000.10,12,0,0,small", cap_cents: none) == """
    Mulga: $298,201, protected
      Students     12
      Entitlement  $258,000
        primary    12 × 1 × $9,000 = $108,000
        allowance  $150,000, in full up to 15 students
      Last year    $300,000.10
      Floor        $300,000.10 - 12 × $150 = $298,200.10, raised to $298,201
      Grant        $298,201, the floor, which is above the entitlement
      Change       -$1,799.10

    """
}

test "a school that gets its entitlement, and is too large for its allowance" {
  text = explain("Jarrah,2700000,300,0,0,small", cap_cents: 1)
  expect text.starts_with("Jarrah: $2,700,000, at entitlement\n")
  expect text.contains("$0, as it ends at 300 students\n")
  expect text.ends_with("the entitlement, to the nearest dollar\n  Change         $0\n")
}

test "a cut that's stopped by the floor" {
  text = explain("Wattle,5000.20,1,0,0,", cap_cents: -14_999)
  expect text.contains("$5,000.20 + 1 × -$149.99 = $4,850.21\n")
  expect text.contains("$4,851, the floor, which is above the capped amount\n")
}

test "a name can't forge a line, or control the terminal" {
  expect explain("\"A\nB\u{1b}\",9000,1,0,0,", cap_cents: none)
    .starts_with("A\u{fffd}B\u{fffd}: $9,000")
}
