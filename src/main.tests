// These tests run the real main on a simulated machine. So do those in main_sheets.tests,
// main_two_years.tests and main_limits.tests, which share the helpers here.
import server/scenarios { CommandResult, run_command, write_file }

pub const example_policy: Str = embed "../examples/policy.json"
pub const example_schools: Str = embed "../examples/schools.csv"

pub fn with_tool(scene: fn()) { scenarios.run(main, autostart: false, scene) }

// Each argument is a field's JSON, or none to leave that field out.
pub fn policy_with(
  budget: Str,
  reserve: Str? = none,
  max_grant: Str? = none,
  max_loss: Str = "150",
  base: Str = "9000",
  enrollments: Str = `{"primary": 1}`,
  loadings: Str? = none,
  allowances: Str? = `{"small": {"amount": 150000, "full_up_to": 15, "none_from": 300}}`,
) -> Text {
  fields: [(Str, Str?)] = [
    ("budget", budget),
    ("reserve", reserve),
    ("max_grant_per_student", max_grant),
    ("max_loss_per_student", max_loss),
    ("base_per_student", base),
    ("enrollment_weights", enrollments),
    ("loading_weights", loadings),
    ("allowances", allowances),
  ]

  written = fields.filter_map(((name, value)) => value.map(json => "\"{name}\": {json}"))
  "\{{written.join(", ")}}"
}

pub fn run_on(policy_json: Str, schools_csv: Str) -> CommandResult {
  write_file("policy.json", policy_json)
  write_file("schools.csv", schools_csv)
  run_command("policy.json schools.csv")
}

pub fn refused(message: Str) -> CommandResult {
  CommandResult { exit_code: 2, stderr: "school-funding: {message}\n" }
}

// Returns the first line of each school's explanation.
pub fn headings(ran: CommandResult) -> List<Text> {
  sections = ran.stdout.split_text("\n\n").filter(section => section.contains("\n  Students"))
  sections.map(section => "{section.cut('\n').0}")
}

// The floors are $970, $1,930 and $2,901, and the entitlements $1,600, $3,000 and $2,000.
const three_schools = """
  school,last_year_grant,students,disadvantaged
  Acacia,1000,3,2.5
  Boronia,2000,7,4
  Correa,3000.01,10,0
  """

fn three_school_policy(budget: Str) -> Text {
  policy_with(
    budget,
    reserve: "100",
    max_loss: "10",
    base: "200",
    enrollments: `{"students": 1}`,
    loadings: `{"disadvantaged": 2}`,
    allowances: none,
  )
}

fn run_three_schools(budget: Str) -> CommandResult {
  run_on(three_school_policy(budget), three_schools)
}

test "a capped allocation states its reserve, its cap and the decimals" with scenarios {
  with_tool(() => {
    ran = run_three_schools(budget: "6102.25")
    expect ran.exit_code == 0 and ran.stderr == ""
    expect ran.stdout.starts_with("""
      Budget               $6,102.25
      Grants to 3 schools     $6,002
      Reserve                $100.25
        set aside               $100
        unspent                $0.25

      Cap on gains: $10.1 per student
      Decimals needed to publish it: 1
      The grants would overspend from a cap of $10.1666… (exactly 61/6).

      Protected       1    $901 above entitlement
      Capped          2  $1,499 below entitlement
      At entitlement  0

      A school gets its entitlement, or its capped amount if that is less, to the
      nearest dollar (a half goes up). It gets its floor if that is more.

      """)
  })
}

test "a budget that pays for everything needs no cap" with scenarios {
  with_tool(() => {
    printed = run_three_schools(budget: "8000").stdout
    expect printed.contains("  unspent              $399\n\nCap on gains: none,")
    expect printed.contains("At entitlement  2\n")
  })
}

test "a cap below zero is pointed out" with scenarios {
  with_tool(() => {
    printed = run_three_schools(budget: "5902").stdout
    expect printed.contains("Cap on gains: -$9.9 per student\n")
    expect printed.contains("The cap is below zero")
  })
}

test "a cut stops at a floor that was rounded up" with scenarios {
  roll = """
    school,last_year_grant,primary,allowance
    Mulga Creek,200300.20,12,small
    Wattle East,3000000,371,
    """
  with_tool(() => {
    ran = run_on(policy_with(budget: "3142851"), roll)
    expect ran.exit_code == 0 and ran.stderr == ""
    expect ran.stdout == """
      Budget               $3,142,851
      Grants to 2 schools  $3,142,851
      Reserve                      $0
        set aside                  $0
        unspent                    $0

      Cap on gains: -$150 per student
      Decimals needed to publish it: 0
      The grants would overspend from a cap of -$149.998… (exactly -111299/742).
      The cap is below zero, so it is a common cut that stops at each floor.

      Protected       0        $0 above entitlement
      Capped          2  $454,149 below entitlement
      At entitlement  0

      A school gets its entitlement, or its capped amount if that is less, to the
      nearest dollar (a half goes up). It gets its floor if that is more.

      Mulga Creek: $198,501, capped
        Students       12
        Entitlement    $258,000
          primary      12 × 1 × $9,000 = $108,000
          allowance    $150,000, in full up to 15 students
        Last year      $200,300.20
        Floor          $200,300.20 - 12 × $150 = $198,500.20, raised to $198,501
        Capped amount  $200,300.20 + 12 × -$150 = $198,500.20
        Grant          $198,501, the floor, which is above the capped amount
        Change         -$1,799.20

      Wattle East: $2,944,350, capped
        Students       371
        Entitlement    $3,339,000
          primary      371 × 1 × $9,000 = $3,339,000
        Last year      $3,000,000
        Floor          $3,000,000 - 371 × $150 = $2,944,350
        Capped amount  $3,000,000 + 371 × -$150 = $2,944,350
        Grant          $2,944,350, the capped amount, to the nearest dollar
        Change         -$55,650

      """
  })
}

test "a cap of zero isn't called a cut" with scenarios {
  with_tool(() => {
    printed = run_three_schools(budget: "6001").stdout
    expect printed.contains("Cap on gains: $0 per student\nDecimals needed to publish it: 0\n")
    expect not printed.contains("below zero")
  })
}

test "with no schools, the whole budget is the reserve" with scenarios {
  roll = "school,last_year_grant,primary,allowance\n"
  with_tool(() => {
    ran = run_on(policy_with(budget: "5000.25", reserve: "1000"), roll)
    expect ran.exit_code == 0 and ran.stderr == ""
    expect ran.stdout == """
      Budget               $5,000.25
      Grants to 0 schools         $0
      Reserve              $5,000.25
        set aside             $1,000
        unspent            $4,000.25

      Cap on gains: none, as the budget pays for every entitlement and floor

      Protected       0  $0 above entitlement
      Capped          0  $0 below entitlement
      At entitlement  0

      A school gets its entitlement, or its capped amount if that is less, to the
      nearest dollar (a half goes up). It gets its floor if that is more.

      """
  })
}

test "unaffordable floors give the shortfall, and exit with 1" with scenarios {
  with_tool(() => {
    ran = run_three_schools(budget: "5900.99")
    expect ran.exit_code == 1 and ran.stderr == ""
    expect ran.stdout.starts_with("""
      The protected floors are unaffordable, so no grants are made.

      Floors of 3 schools     $5,801
      Reserve set aside         $100
      Budget               $5,900.99
      Shortfall                $0.01

      """)
  })
}

test "each school is explained, in the order of the file" with scenarios {
  with_tool(() => {
    expect headings(run_three_schools(budget: "6102.25"))
      == ["Acacia: $1,030, capped", "Boronia: $2,071, capped", "Correa: $2,901, protected"]
    expect headings(run_three_schools(budget: "100"))
      == ["Acacia: a floor of $970", "Boronia: a floor of $1,930", "Correa: a floor of $2,901"]
  })
}

test "bad input names its file, prints no report, and exits with 2" with scenarios {
  with_tool(() => {
    expect run_three_schools(budget: "99")
      == refused("policy.json: the reserve is more than the budget")
    expect run_on(three_school_policy("9000"), three_schools.replace(",10,", ",0,"))
      == refused("schools.csv: line 4: the school has no students")
    expect run_command("policy.json lost.csv") == refused("lost.csv: no such file or folder")
    expect run_command("policy.json").exit_code == 2
  })
}

test "a budget of true, or an amount in a list, is told to be a number" with scenarios {
  advice = "must be a plain number, such as 1234.5"
  with_tool(() => {
    expect run_on(example_policy.replace("22400000", "true"), example_schools)
      == refused(`policy.json: "budget": ` + advice)
    expect run_on(example_policy.replace("150000", "[150000]"), example_schools)
      == refused(`policy.json: "allowances.small_primary.amount": ` + advice)
  })
}

test "a weight with an unseen character at one end is refused by name" with scenarios {
  rules = policy_with(budget: "5000000", enrollments: `{"primary\u200b": 1}`)
  with_tool(() => {
    expect run_on(rules, "school,last_year_grant,primary,allowance\nBox,1700000,210,\n")
      == refused("policy.json: the weight \"primary\u{200b}\" has an unseen character at one end")
  })
}
