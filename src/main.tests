// These tests run the real main on a simulated machine.
import server/scenarios { CommandResult, run_command, write_file }

const example_policy: Str = embed "../examples/policy.json"
const example_schools: Str = embed "../examples/schools.csv"
const two_year_policy: Str = embed "../examples/two-years/policy.json"
const two_year_schools: Str = embed "../examples/two-years/schools.csv"
const two_year_report: Str = embed "../examples/two-years/report.txt"

fn with_tool(scene: fn()) { scenarios.run(main, autostart: false, scene) }

// Each argument is a field's JSON, or none to leave that field out.
fn policy_with(
  budget: Str,
  reserve: Str? = none,
  max_grant: Str? = none,
  max_loss: Str = "150",
  base: Str = "9000",
  enrollments: Str = `{"primary": 1}`,
  loadings: Str? = none,
  allowances: Str? = `{"small": {"amount": 150000, "full_up_to": 15, "none_from": 300}}`,
) -> Text {
  fields: [(Str, Str?)] = [
    ("budget", budget),
    ("reserve", reserve),
    ("max_grant_per_student", max_grant),
    ("max_loss_per_student", max_loss),
    ("base_per_student", base),
    ("enrollment_weights", enrollments),
    ("loading_weights", loadings),
    ("allowances", allowances),
  ]

  written = fields.filter_map(((name, value)) => value.map(json => "\"{name}\": {json}"))
  "\{{written.join(", ")}}"
}

fn run_on(policy_json: Str, schools_csv: Str) -> CommandResult {
  write_file("policy.json", policy_json)
  write_file("schools.csv", schools_csv)
  run_command("policy.json schools.csv")
}

fn refused(message: Str) -> CommandResult {
  CommandResult { exit_code: 2, stderr: "school-funding: {message}\n" }
}

// Returns the first line of each school's explanation.
fn headings(ran: CommandResult) -> List<Text> {
  sections = ran.stdout.split_text("\n\n").filter(section => section.contains("\n  Students"))
  sections.map(section => "{section.cut('\n').0}")
}

// The floors are $970, $1,930 and $2,901, and the entitlements $1,600, $3,000 and $2,000.
const three_schools = """
  school,last_year_grant,students,disadvantaged
  Acacia,1000,3,2.5
  Boronia,2000,7,4
  Correa,3000.01,10,0
  """

fn three_school_policy(budget: Str) -> Text {
  policy_with(
    budget,
    reserve: "100",
    max_loss: "10",
    base: "200",
    enrollments: `{"students": 1}`,
    loadings: `{"disadvantaged": 2}`,
    allowances: none,
  )
}

fn run_three_schools(budget: Str) -> CommandResult {
  run_on(three_school_policy(budget), three_schools)
}

test "a capped allocation states its reserve, its cap and the decimals" with scenarios {
  with_tool(() => {
    ran = run_three_schools(budget: "6102.25")
    expect ran.exit_code == 0 and ran.stderr == ""
    expect ran.stdout.starts_with("""
      Budget               $6,102.25
      Grants to 3 schools     $6,002
      Reserve                $100.25
        set aside               $100
        unspent                $0.25

      Cap on gains: $10.1 per student
      Decimals needed to publish it: 1
      The grants would overspend from a cap of $10.1666… (exactly 61/6).

      Protected       1    $901 above entitlement
      Capped          2  $1,499 below entitlement
      At entitlement  0

      A school gets its entitlement, or its capped amount if that is less, to the
      nearest dollar (a half goes up). It gets its floor if that is more.

      """)
  })
}

test "a budget that pays for everything needs no cap" with scenarios {
  with_tool(() => {
    printed = run_three_schools(budget: "8000").stdout
    expect printed.contains("  unspent              $399\n\nCap on gains: none,")
    expect printed.contains("At entitlement  2\n")
  })
}

test "a cap below zero is pointed out" with scenarios {
  with_tool(() => {
    printed = run_three_schools(budget: "5902").stdout
    expect printed.contains("Cap on gains: -$9.9 per student\n")
    expect printed.contains("The cap is below zero")
  })
}

test "a cap of zero isn't called a cut" with scenarios {
  with_tool(() => {
    printed = run_three_schools(budget: "6001").stdout
    expect printed.contains("Cap on gains: $0 per student\nDecimals needed to publish it: 0\n")
    expect not printed.contains("below zero")
  })
}

test "unaffordable floors give the shortfall, and exit with 1" with scenarios {
  with_tool(() => {
    ran = run_three_schools(budget: "5900.99")
    expect ran.exit_code == 1 and ran.stderr == ""
    expect ran.stdout.starts_with("""
      The protected floors are unaffordable, so no grants are made.

      Floors of 3 schools     $5,801
      Reserve set aside         $100
      Budget               $5,900.99
      Shortfall                $0.01

      """)
  })
}

test "each school is explained, in the order of the file" with scenarios {
  with_tool(() => {
    expect headings(run_three_schools(budget: "6102.25"))
      == ["Acacia: $1,030, capped", "Boronia: $2,071, capped", "Correa: $2,901, protected"]
    expect headings(run_three_schools(budget: "100"))
      == ["Acacia: a floor of $970", "Boronia: a floor of $1,930", "Correa: a floor of $2,901"]
  })
}

test "bad input names its file, prints no report, and exits with 2" with scenarios {
  with_tool(() => {
    expect run_three_schools(budget: "99")
      == refused("policy.json: the reserve is more than the budget")
    expect run_on(three_school_policy("9000"), three_schools.replace(",10,", ",0,"))
      == refused("schools.csv: line 4: the school has no students")
    expect run_command("policy.json lost.csv") == refused("lost.csv: no such file or folder")
    expect run_command("policy.json").exit_code == 2
  })
}

test "a total below the schools is refused, and makes no shortfall" with scenarios {
  with_tool(() => {
    expect run_on(example_policy, example_schools + "Total,22197000,1054.4,990.6,524,108,\n")
      == refused(`schools.csv: line 8: the row "Total" looks like a total, not a school`)
  })
}

test "an unseen character doesn't hide a repeated school, or a total" with scenarios {
  (row, message) = each(
    ("Mulga Creek\u{200b},297000,12,0,9,8,small_primary", `"Mulga Creek" is already on line 5`),
    (
      "Total\u{200e},22197000,1054.4,990.6,524,108,",
      `the row "Total" looks like a total, not a school`,
    ),
  )

  with_tool(() => {
    expect run_on(example_policy, "{example_schools}{row}\n")
      == refused("schools.csv: line 8: {message}")
  })
}

test "the spaces inside a name don't hide a repeated school" with scenarios {
  name = each("Mulga  Creek", "Mul\u{ad}ga \u{a0}Creek", "\"Mulga\nCreek\"")
  with_tool(() => {
    expect run_on(example_policy, "{example_schools}{name},297000,12,0,9,8,small_primary\n")
      == refused(`schools.csv: line 8: "Mulga Creek" is already on line 5`)
  })
}

test "a blank line may come before the byte order mark" with scenarios {
  with_tool(() => {
    expect run_on(example_policy, "\n\u{feff}{example_schools}")
      == run_on(example_policy, example_schools)
  })
}

test "the example gets its usual report with a blank margin" with scenarios {
  with_margin = each(example_schools.replace("\n", ",\n"), ",,,,,,\n{example_schools}")
  with_tool(() => {
    usual = run_on(example_policy, example_schools)
    expect usual.exit_code == 0
    expect run_on(example_policy, with_margin) == usual
  })
}

test "margins may be anywhere, but have to be blank" with scenarios {
  rules = policy_with(budget: "30000", max_loss: "50", base: "1000", allowances: none)
  with_tool(() => {
    usual = run_on(rules, "school,last_year_grant,primary\nAcacia,12000,10\nBoronia,18000,20\n")
    expect headings(usual) == ["Acacia: $11,500, protected", "Boronia: $18,500, capped"]

    blank = ",,,,,,\n  \n,school,last_year_grant, ,primary,,\n"
      + ",Acacia,12000,,10, ,\n , \n,Boronia,18000,,20,,\n   \n"
    expect run_on(rules, blank) == usual

    filled = ",,,\nschool,last_year_grant,primary,\nAcacia,12000,10,\n  \nBoronia,18000,20,7\n"
    expect run_on(rules, filled)
      == refused(`schools.csv: line 5: "7" is in column 4, but that column has no name`)
  })
}

test "a budget of true, or an amount in a list, is told to be a number" with scenarios {
  advice = "must be a plain number, such as 1234.5"
  with_tool(() => {
    expect run_on(example_policy.replace("22400000", "true"), example_schools)
      == refused(`policy.json: "budget": ` + advice)
    expect run_on(example_policy.replace("150000", "[150000]"), example_schools)
      == refused(`policy.json: "allowances.small_primary.amount": ` + advice)
  })
}

// Runs on these rows, under a header that has last year's students and a loading.
fn run_two_years(budget: Str, rows: Str, reserve: Str = "0") -> CommandResult {
  header = "school,last_year_grant,last_year_students,primary,low_ses,allowance\n"
  run_on(policy_with(budget, reserve, loadings: `{"low_ses": 0.3}`), header + rows)
}

test "a mistake in last year's students gives its line, and no report" with scenarios {
  (row, message) = each(
    (
      "Acacia,50000,0,100,0,small",
      "the school had no students last year, so its last_year_grant has to be 0",
    ),
    ("Ghost,0,0,0,0,", "the school has no students"),
    ("Cedar,1700000,,210,0,", `last_year_students must be a plain number, such as 1234.5, not ""`),
  )

  with_tool(() => {
    expect run_two_years("5000000", "Box,1700000,200,210,0,\n{row}\n")
      == refused("schools.csv: line 3: {message}")
  })
}

test "a last year's grant of 0 is refused for a school with students in both years" with scenarios {
  message = "the school had students last year, so its last_year_grant can't be 0"
  rows = """
    Dune,100000,10,12,0,small
    Elm,150000,10,12,0,small
    Fig,0,20,25,0,
    Gum,2790000,310,281,0,small
    """
  with_tool(() => {
    expect run_on(two_year_policy, two_year_schools.replace(",1200000,", ",0.00,"))
      == refused("schools.csv: line 3: {message}")
    expect run_two_years("5000000", rows) == refused("schools.csv: line 4: {message}")
  })
}

test "growth isn't capped, and students who have left aren't protected" with scenarios {
  rows = """
    Ash,2600000,300,333,0,
    Beech,2600000,300.0,333,0,
    Cedar,2700000,280,220,0,
    """
  with_tool(() => {
    ran = run_two_years("8050000", rows)
    expect ran.exit_code == 0 and ran.stderr == ""
    expect ran.stdout == """
      Budget               $8,050,000
      Grants to 3 schools  $8,049,999
      Reserve                      $1
        set aside                  $0
        unspent                    $1

      Cap on gains: $284.64 per student
      Decimals needed to publish it: 2
      The grants would overspend from a cap of $284.64114… (exactly 189571/666).

      Protected       1  $108,429 above entitlement
      Capped          2   $32,430 below entitlement
      At entitlement  0

      A school gets its entitlement, or its capped amount if that is less, to the
      nearest dollar (a half goes up). It gets its floor if that is more.

      Ash: $2,980,785, capped
        Students       333
        Entitlement    $2,997,000
          primary      333 × 1 × $9,000 = $2,997,000
        Last year      $2,600,000, for an enrollment of 300
        Baseline       $2,600,000 × 333 / 300 = $2,886,000
        Floor          $2,886,000 - 333 × $150 = $2,836,050
        Capped amount  $2,886,000 + 333 × $284.64 = $2,980,785.12
        Grant          $2,980,785, the capped amount, to the nearest dollar
        Change         +$380,785: +$286,000 for enrollment, +$94,785 for the transition

      Beech: $2,980,785, capped
        Students       333
        Entitlement    $2,997,000
          primary      333 × 1 × $9,000 = $2,997,000
        Last year      $2,600,000, for an enrollment of 300
        Baseline       $2,600,000 × 333 / 300 = $2,886,000
        Floor          $2,886,000 - 333 × $150 = $2,836,050
        Capped amount  $2,886,000 + 333 × $284.64 = $2,980,785.12
        Grant          $2,980,785, the capped amount, to the nearest dollar
        Change         +$380,785: +$286,000 for enrollment, +$94,785 for the transition

      Cedar: $2,088,429, protected
        Students       220
        Entitlement    $1,980,000
          primary      220 × 1 × $9,000 = $1,980,000
        Last year      $2,700,000, for an enrollment of 280
        Baseline       $2,700,000 × 220 / 280 = $2,121,428.57… (exactly 14850000/7)
        Floor          $2,121,428.57… - 220 × $150 = $2,088,428.57…, raised to $2,088,429
        Capped amount  $2,121,428.57… + 220 × $284.64 = $2,184,049.37…
        Grant          $2,088,429, the floor, which is above the entitlement
        Change         -$611,571: -$578,571.42… for enrollment, -$32,999.57… for the transition

      """
  })
}

test "a baseline's working has the allowances unless both are $0" with scenarios {
  rows = """
    Dune,100000,10,12,0,small
    Elm,150000,10,12,0,small
    Fig,0.01,20,25,0,
    Gum,2790000,310,281,0,small
    """
  with_tool(() => {
    ran = run_two_years("5000000", rows)
    expect ran.exit_code == 0 and ran.stderr == ""
    expect ran.stdout == """
      Budget               $5,000,000
      Grants to 4 schools  $3,280,000
      Reserve              $1,720,000
        set aside                  $0
        unspent            $1,720,000

      Cap on gains: none, as the budget pays for every entitlement and floor

      Protected       0  $0 above entitlement
      Capped          0  $0 below entitlement
      At entitlement  4

      A school gets its entitlement, or its capped amount if that is less, to the
      nearest dollar (a half goes up). It gets its floor if that is more.

      Dune: $258,000, at entitlement
        Students     12
        Entitlement  $258,000
          primary    12 × 1 × $9,000 = $108,000
          allowance  $150,000, in full up to 15 students
        Last year    $100,000, for an enrollment of 10
        Baseline     $100,000 × 12 / 10 = $120,000
        Floor        $120,000 - 12 × $150 = $118,200
        Grant        $258,000, the entitlement, to the nearest dollar
        Change       +$158,000: +$20,000 for enrollment, +$138,000 for the transition

      Elm: $258,000, at entitlement
        Students     12
        Entitlement  $258,000
          primary    12 × 1 × $9,000 = $108,000
          allowance  $150,000, in full up to 15 students
        Last year    $150,000, for an enrollment of 10
        Baseline     ($150,000 - $150,000) × 12 / 10 + $150,000 = $150,000
        Floor        $150,000 - 12 × $150 = $148,200
        Grant        $258,000, the entitlement, to the nearest dollar
        Change       +$108,000

      Fig: $225,000, at entitlement
        Students     25
        Entitlement  $225,000
          primary    25 × 1 × $9,000 = $225,000
        Last year    $0.01, for an enrollment of 20
        Baseline     $0.01 × 25 / 20 = $0.0125
        Floor        $0.0125 - 25 × $150 = -$3,749.9875, raised to $0
        Grant        $225,000, the entitlement, to the nearest dollar
        Change       +$224,999.99: +$0.0025 for enrollment, +$224,999.9875 for the transition

      Gum: $2,539,000, at entitlement
        Students     281
        Entitlement  $2,539,000
          primary    281 × 1 × $9,000 = $2,529,000
          allowance  $150,000 × (300 - 281) / (300 - 15) = $10,000
        Last year    $2,790,000, for an enrollment of 310
        Baseline     ($2,790,000 - $0) × 281 / 310 + $10,000 = $2,539,000
        Floor        $2,539,000 - 281 × $150 = $2,496,850
        Grant        $2,539,000, the entitlement, to the nearest dollar
        Change       -$251,000: -$251,000 for enrollment, $0 for the transition

      """
  })
}

test "a file with unseen characters and odd spaces gets the report of a clean one" with scenarios {
  clean = """
    Dune Primary,100000,10,12,0,small
    Elm Park,150000,10,12,0,small
    Fig Tree,0.01,20,25,0,
    Gumnut,2790000,310,281,0,small
    """
  messy = "\n\u{feff}school,last_year_grant,last_year_students,primary\u{200b},low_ses,allowance\n"
    + "\"Dune\r\nPrimary\",100000\u{200b},10,12,0,small\n"
    + "\u{200e}Elm  Park,150000,10,\u{202a}12\u{202c},0,small\u{200b} \n"
    + "\u{200e},,,,,\n"
    + "Fig\tTree,0.01,20,25,0,\u{200b}\n"
    + "Gum\u{200b}nut,2790000,310,281,0,small\n"
  with_tool(() => {
    ran = run_on(policy_with(budget: "5000000", loadings: `{"low_ses": 0.3}`), messy)
    expect headings(ran) == [
      "Dune Primary: $258,000, at entitlement",
      "Elm Park: $258,000, at entitlement",
      "Fig Tree: $225,000, at entitlement",
      "Gumnut: $2,539,000, at entitlement",
    ]
    expect ran == run_two_years("5000000", clean)
  })
}

test "a cap below zero doesn't touch a new school" with scenarios {
  rows = """
    Acacia,0,0,100,0,small
    Box,1700000,200,210,0,
    Cedar,2900000,300,280,0,
    """
  with_tool(() => {
    ran = run_two_years("5440000", rows)
    expect ran.exit_code == 0 and ran.stderr == ""
    expect ran.stdout == """
      Budget               $5,440,000
      Grants to 3 schools  $5,440,000
      Reserve                      $0
        set aside                  $0
        unspent                    $0

      Cap on gains: -$71.093 per student
      Decimals needed to publish it: 3
      The grants would overspend from a cap of -$71.092857… (exactly -9953/140).
      The cap is below zero, so it is a common cut that stops at each floor.

      Protected       1  $144,667 above entitlement
      Capped          1  $119,930 below entitlement
      At entitlement  0
      New             1

      A school gets its entitlement, or its capped amount if that is less, to the
      nearest dollar (a half goes up). It gets its floor if that is more.

      Acacia: $1,005,263, new
        Students     100
        Entitlement  $1,005,263.15… (exactly 19100000/19)
          primary    100 × 1 × $9,000 = $900,000
          allowance  $150,000 × (300 - 100) / (300 - 15) = $105,263.15…
        Floor        $1,005,263, as a new school gets its entitlement
        Grant        $1,005,263, the entitlement, to the nearest dollar
        Change       +$1,005,263

      Box: $1,770,070, capped
        Students       210
        Entitlement    $1,890,000
          primary      210 × 1 × $9,000 = $1,890,000
        Last year      $1,700,000, for an enrollment of 200
        Baseline       $1,700,000 × 210 / 200 = $1,785,000
        Floor          $1,785,000 - 210 × $150 = $1,753,500
        Capped amount  $1,785,000 + 210 × -$71.093 = $1,770,070.47
        Grant          $1,770,070, the capped amount, to the nearest dollar
        Change         +$70,070: +$85,000 for enrollment, -$14,930 for the transition

      Cedar: $2,664,667, protected
        Students       280
        Entitlement    $2,520,000
          primary      280 × 1 × $9,000 = $2,520,000
        Last year      $2,900,000, for an enrollment of 300
        Baseline       $2,900,000 × 280 / 300 = $2,706,666.66… (exactly 8120000/3)
        Floor          $2,706,666.66… - 280 × $150 = $2,664,666.66…, raised to $2,664,667
        Capped amount  $2,706,666.66… + 280 × -$71.093 = $2,686,760.62…
        Grant          $2,664,667, the floor, which is above the entitlement
        Change         -$235,333: -$193,333.33… for enrollment, -$41,999.66… for the transition

      """
  })
}

test "with a shortfall, each kind of school is explained as far as its floor" with scenarios {
  rows = """
    Acacia,0,0,100,0,small
    Cedar,2900000,300,280,0,
    Quandong,205000,6,0,0,small
    """
  with_tool(() => {
    ran = run_two_years("3650000.25", rows, reserve: "10000")
    expect ran.exit_code == 1 and ran.stderr == ""
    expect ran.stdout == """
      The protected floors are unaffordable, so no grants are made.

      Floors of 3 schools     $3,669,930
      Reserve set aside          $10,000
      Budget               $3,650,000.25
      Shortfall               $29,929.75

      Acacia: a floor of $1,005,263
        Students     100
        Entitlement  $1,005,263.15… (exactly 19100000/19)
          primary    100 × 1 × $9,000 = $900,000
          allowance  $150,000 × (300 - 100) / (300 - 15) = $105,263.15…
        Floor        $1,005,263, as a new school gets its entitlement

      Cedar: a floor of $2,664,667
        Students     280
        Entitlement  $2,520,000
          primary    280 × 1 × $9,000 = $2,520,000
        Last year    $2,900,000, for an enrollment of 300
        Baseline     $2,900,000 × 280 / 300 = $2,706,666.66… (exactly 8120000/3)
        Floor        $2,706,666.66… - 280 × $150 = $2,664,666.66…, raised to $2,664,667

      Quandong: a floor of $0
        Students   0
        Last year  $205,000, for an enrollment of 6
        Floor      $0, as the school has closed

      """
  })
}

test "the example with all three kinds of school gets the report that's beside it" with scenarios {
  with_tool(() => {
    expect run_on(two_year_policy, two_year_schools) == CommandResult { stdout: two_year_report }
  })
}

test "saying that the students haven't changed changes no grant, cap or shortfall" with scenarios {
  // These give a shortfall, a cut, a cap on gains and no cap.
  rules = example_policy.replace("22400000", each("21000000", "22000000", "22400000", "30000000"))
  column = ["last_year_students", "120.40", "850", "320.6", "12", "371", "371.0"]
  var with_column = ""
  for at, line in example_schools.lines() { with_column.add("{line},{column[at]}\n") }

  with_tool(() => {
    (usual, ran) = (run_on(rules, example_schools), run_on(rules, with_column))
    expect ran.exit_code == usual.exit_code and ran.stdout.count("\n  Baseline") == 6
    expect ran.stdout.cut_text("Banksia").0 == usual.stdout.cut_text("Banksia").0
    expect headings(ran) == headings(usual)
  })
}

const one_tiny_school = """
  school,last_year_grant,primary,allowance
  Mulga Creek,238000,12,small
  Coolabah,3800000,400,
  Wattle East,3000000,371,
  """

test "a limit that isn't more than 0 is refused by name" with scenarios {
  max_grant = each("0", "-20000")
  with_tool(() => {
    expect run_on(policy_with(budget: "7200000", max_grant: max_grant), one_tiny_school)
      == refused(`policy.json: "max_grant_per_student": has to be more than 0`)
  })
}

test "what a limit holds back raises the cap" with scenarios {
  with_tool(() => {
    ran = run_on(policy_with(budget: "7200000", max_grant: "20000"), one_tiny_school)
    expect ran.exit_code == 0 and ran.stderr == ""
    expect ran.stdout == """
      Budget               $7,200,000
      Grants to 3 schools  $7,200,000
      Reserve                      $0
        set aside                  $0
        unspent                    $0

      Cap on gains: $592.993 per student
      Decimals needed to publish it: 3
      The grants would overspend from a cap of $592.993261… (exactly 440001/742).

      Protected       1  $140,000 above entitlement
      Capped          1  $119,000 below entitlement
      Limited         1   $18,000 below entitlement
      At entitlement  0

      A school gets its entitlement, or its capped amount if that is less, to the
      nearest dollar (a half goes up). It gets its floor if that is more.
      A limited school gets $20,000 per student instead, rounded down.

      Mulga Creek: $240,000, limited
        Students       12
        Entitlement    $258,000
          primary      12 × 1 × $9,000 = $108,000
          allowance    $150,000, in full up to 15 students
        Last year      $238,000
        Floor          $238,000 - 12 × $150 = $236,200
        Capped amount  $238,000 + 12 × $592.993 = $245,115.916
        Limit          12 × $20,000 = $240,000
        Grant          $240,000, the limit
        Change         +$2,000

      Coolabah: $3,740,000, protected
        Students       400
        Entitlement    $3,600,000
          primary      400 × 1 × $9,000 = $3,600,000
        Last year      $3,800,000
        Floor          $3,800,000 - 400 × $150 = $3,740,000
        Capped amount  $3,800,000 + 400 × $592.993 = $4,037,197.20
        Grant          $3,740,000, the floor, which is above the entitlement
        Change         -$60,000

      Wattle East: $3,220,000, capped
        Students       371
        Entitlement    $3,339,000
          primary      371 × 1 × $9,000 = $3,339,000
        Last year      $3,000,000
        Floor          $3,000,000 - 371 × $150 = $2,944,350
        Capped amount  $3,000,000 + 371 × $592.993 = $3,220,000.403
        Grant          $3,220,000, the capped amount, to the nearest dollar
        Change         +$220,000

      """
  })
}

test "with no cap, what a limit holds back joins the reserve" with scenarios {
  roll = """
    school,last_year_grant,primary,allowance
    Mulga Creek,238000,12.5,small
    Wattle East,3000000,371,
    """
  with_tool(() => {
    ran = run_on(policy_with(budget: "3600000", reserve: "10000", max_grant: "20000.7"), roll)
    expect ran.exit_code == 0 and ran.stderr == ""
    expect ran.stdout == """
      Budget               $3,600,000
      Grants to 2 schools  $3,589,008
      Reserve                 $10,992
        set aside             $10,000
        unspent                  $992

      Cap on gains: none is needed

      Protected       0       $0 above entitlement
      Capped          0       $0 below entitlement
      Limited         1  $12,492 below entitlement
      At entitlement  1

      A school gets its entitlement, or its capped amount if that is less, to the
      nearest dollar (a half goes up). It gets its floor if that is more.
      A limited school gets $20,000.70 per student instead, rounded down.

      Mulga Creek: $250,008, limited
        Students     12.5
        Entitlement  $262,500
          primary    12.5 × 1 × $9,000 = $112,500
          allowance  $150,000, in full up to 15 students
        Last year    $238,000
        Floor        $238,000 - 12.5 × $150 = $236,125
        Limit        12.5 × $20,000.70 = $250,008.75, lowered to $250,008
        Grant        $250,008, the limit
        Change       +$12,008

      Wattle East: $3,339,000, at entitlement
        Students     371
        Entitlement  $3,339,000
          primary    371 × 1 × $9,000 = $3,339,000
        Last year    $3,000,000
        Floor        $3,000,000 - 371 × $150 = $2,944,350
        Grant        $3,339,000, the entitlement, to the nearest dollar
        Change       +$339,000

      """
  })
}

test "a school that the cap keeps under its limit is capped" with scenarios {
  roll = """
    school,last_year_grant,primary,allowance
    Mulga Creek,200000,12,small
    Boronia,236000,12,small
    Wattle East,3000000,376,
    """
  with_tool(() => {
    ran = run_on(policy_with(budget: "3625000", max_grant: "20000"), roll)
    expect ran.exit_code == 0 and ran.stderr == ""
    expect ran.stdout == """
      Budget               $3,625,000
      Grants to 3 schools  $3,625,000
      Reserve                      $0
        set aside                  $0
        unspent                    $0

      Cap on gains: $476.804 per student
      Decimals needed to publish it: 3
      The grants would overspend from a cap of $476.804521… (exactly 358557/752).

      Protected       0        $0 above entitlement
      Capped          2  $257,000 below entitlement
      Limited         1   $18,000 below entitlement
      At entitlement  0

      A school gets its entitlement, or its capped amount if that is less, to the
      nearest dollar (a half goes up). It gets its floor if that is more.
      A limited school gets $20,000 per student instead, rounded down.

      Mulga Creek: $205,722, capped
        Students       12
        Entitlement    $258,000
          primary      12 × 1 × $9,000 = $108,000
          allowance    $150,000, in full up to 15 students
        Last year      $200,000
        Floor          $200,000 - 12 × $150 = $198,200
        Capped amount  $200,000 + 12 × $476.804 = $205,721.648
        Grant          $205,722, the capped amount, to the nearest dollar
        Change         +$5,722

      Boronia: $240,000, limited
        Students       12
        Entitlement    $258,000
          primary      12 × 1 × $9,000 = $108,000
          allowance    $150,000, in full up to 15 students
        Last year      $236,000
        Floor          $236,000 - 12 × $150 = $234,200
        Capped amount  $236,000 + 12 × $476.804 = $241,721.648
        Limit          12 × $20,000 = $240,000
        Grant          $240,000, the limit
        Change         +$4,000

      Wattle East: $3,179,278, capped
        Students       376
        Entitlement    $3,384,000
          primary      376 × 1 × $9,000 = $3,384,000
        Last year      $3,000,000
        Floor          $3,000,000 - 376 × $150 = $2,943,600
        Capped amount  $3,000,000 + 376 × $476.804 = $3,179,278.304
        Grant          $3,179,278, the capped amount, to the nearest dollar
        Change         +$179,278

      """
  })
}

test "a school that gets exactly its limit anyway isn't limited" with scenarios {
  roll = """
    school,last_year_grant,primary,allowance
    Mulga Creek,238000,12,small
    Boronia,200000,10,small
    """
  with_tool(() => {
    ran = run_on(policy_with(budget: "600000", max_grant: "21500"), roll)
    expect ran.exit_code == 0 and ran.stderr == ""
    expect ran.stdout == """
      Budget               $600,000
      Grants to 2 schools  $473,000
      Reserve              $127,000
        set aside                $0
        unspent            $127,000

      Cap on gains: none is needed

      Protected       0       $0 above entitlement
      Capped          0       $0 below entitlement
      Limited         1  $25,000 below entitlement
      At entitlement  1

      A school gets its entitlement, or its capped amount if that is less, to the
      nearest dollar (a half goes up). It gets its floor if that is more.
      A limited school gets $21,500 per student instead, rounded down.

      Mulga Creek: $258,000, at entitlement
        Students     12
        Entitlement  $258,000
          primary    12 × 1 × $9,000 = $108,000
          allowance  $150,000, in full up to 15 students
        Last year    $238,000
        Floor        $238,000 - 12 × $150 = $236,200
        Grant        $258,000, the entitlement, to the nearest dollar
        Change       +$20,000

      Boronia: $215,000, limited
        Students     10
        Entitlement  $240,000
          primary    10 × 1 × $9,000 = $90,000
          allowance  $150,000, in full up to 15 students
        Last year    $200,000
        Floor        $200,000 - 10 × $150 = $198,500
        Limit        10 × $21,500 = $215,000
        Grant        $215,000, the limit
        Change       +$15,000

      """
  })
}

test "a limit counts this year's students, beside new and closed schools" with scenarios {
  roll = """
    school,last_year_grant,last_year_students,primary,allowance
    Acacia Rise,0,0,100,small
    Mulga North,220000,10,12,small
    Mulga South,220000,10,12,small
    Quandong Siding,205000,6,0,small
    Wattle East,3000000,375,400,
    """
  with_tool(() => {
    ran = run_on(policy_with(budget: "4900000", max_grant: "20000"), roll)
    expect ran.exit_code == 0 and ran.stderr == ""
    expect ran.stdout == """
      Budget               $4,900,000
      Grants to 5 schools  $4,900,000
      Reserve                      $0
        set aside                  $0
        unspent                    $0

      Cap on gains: $536.843 per student
      Decimals needed to publish it: 3
      The grants would overspend from a cap of $536.84375.

      Protected       0        $0 above entitlement
      Capped          1  $185,263 below entitlement
      Limited         2   $36,000 below entitlement
      At entitlement  0
      New             1
      Closed          1

      A school gets its entitlement, or its capped amount if that is less, to the
      nearest dollar (a half goes up). It gets its floor if that is more.
      A limited school gets $20,000 per student instead, rounded down.

      Acacia Rise: $1,005,263, new
        Students     100
        Entitlement  $1,005,263.15… (exactly 19100000/19)
          primary    100 × 1 × $9,000 = $900,000
          allowance  $150,000 × (300 - 100) / (300 - 15) = $105,263.15…
        Floor        $1,005,263, as a new school gets its entitlement
        Grant        $1,005,263, the entitlement, to the nearest dollar
        Change       +$1,005,263

      Mulga North: $240,000, limited
        Students       12
        Entitlement    $258,000
          primary      12 × 1 × $9,000 = $108,000
          allowance    $150,000, in full up to 15 students
        Last year      $220,000, for an enrollment of 10
        Baseline       ($220,000 - $150,000) × 12 / 10 + $150,000 = $234,000
        Floor          $234,000 - 12 × $150 = $232,200
        Capped amount  $234,000 + 12 × $536.843 = $240,442.116
        Limit          12 × $20,000 = $240,000
        Grant          $240,000, the limit
        Change         +$20,000: +$14,000 for enrollment, +$6,000 for the transition

      Mulga South: $240,000, limited
        Students       12
        Entitlement    $258,000
          primary      12 × 1 × $9,000 = $108,000
          allowance    $150,000, in full up to 15 students
        Last year      $220,000, for an enrollment of 10
        Baseline       ($220,000 - $150,000) × 12 / 10 + $150,000 = $234,000
        Floor          $234,000 - 12 × $150 = $232,200
        Capped amount  $234,000 + 12 × $536.843 = $240,442.116
        Limit          12 × $20,000 = $240,000
        Grant          $240,000, the limit
        Change         +$20,000: +$14,000 for enrollment, +$6,000 for the transition

      Quandong Siding: $0, closed
        Students   0
        Last year  $205,000, for an enrollment of 6
        Floor      $0, as the school has closed
        Grant      $0, as the school has closed
        Change     -$205,000

      Wattle East: $3,414,737, capped
        Students       400
        Entitlement    $3,600,000
          primary      400 × 1 × $9,000 = $3,600,000
        Last year      $3,000,000, for an enrollment of 375
        Baseline       $3,000,000 × 400 / 375 = $3,200,000
        Floor          $3,200,000 - 400 × $150 = $3,140,000
        Capped amount  $3,200,000 + 400 × $536.843 = $3,414,737.20
        Grant          $3,414,737, the capped amount, to the nearest dollar
        Change         +$414,737: +$200,000 for enrollment, +$214,737 for the transition

      """
  })
}

test "a shortfall's report says nothing of the limit" with scenarios {
  with_tool(() => {
    ran = run_on(policy_with(budget: "6900000", max_grant: "20000"), one_tiny_school)
    expect ran.exit_code == 1 and ran.stderr == ""
    expect ran.stdout == """
      The protected floors are unaffordable, so no grants are made.

      Floors of 3 schools  $6,920,550
      Reserve set aside            $0
      Budget               $6,900,000
      Shortfall               $20,550

      Mulga Creek: a floor of $236,200
        Students     12
        Entitlement  $258,000
          primary    12 × 1 × $9,000 = $108,000
          allowance  $150,000, in full up to 15 students
        Last year    $238,000
        Floor        $238,000 - 12 × $150 = $236,200

      Coolabah: a floor of $3,740,000
        Students     400
        Entitlement  $3,600,000
          primary    400 × 1 × $9,000 = $3,600,000
        Last year    $3,800,000
        Floor        $3,800,000 - 400 × $150 = $3,740,000

      Wattle East: a floor of $2,944,350
        Students     371
        Entitlement  $3,339,000
          primary    371 × 1 × $9,000 = $3,339,000
        Last year    $3,000,000
        Floor        $3,000,000 - 371 × $150 = $2,944,350

      """
  })
}

test "a limit takes no school below its floor, and no new school below its entitlement"
    with scenarios {
  roll = """
    school,last_year_grant,last_year_students,primary,allowance
    Acacia,0,0,5,small
    Boronia,230000,10,10,small
    Correa,300000,10,10,small
    """
  with_tool(() => {
    ran = run_on(policy_with(budget: "800000", max_grant: "20000"), roll)
    expect headings(ran) == [
      "Acacia: $195,000, new",
      "Boronia: $228,500, held at floor",
      "Correa: $298,500, protected",
    ]
    expect ran.stdout.contains("$228,500, the floor, which is above the limit\n")
    expect ran.stdout.contains("Held at floor   1  $11,500 below entitlement\n")
    expect ran.stdout.count("Limit") == 1  // That's Boronia's row.
  })
}

test "a school that the cap never touched is held at floor, and not capped" with scenarios {
  rules = example_policy.replace(`"reserve"`, `"max_grant_per_student": 20000, "reserve"`)
  with_tool(() => {
    ran = run_on(rules, example_schools)
    expect ran.exit_code == 0 and ran.stderr == ""
    expect headings(ran) == [
      "Banksia Primary: $1,228,731, capped",
      "Coolabah High: $10,272,500, protected",
      "Jarrah Central: $3,576,505, capped",
      "Mulga Creek: $295,200, held at floor",
      "Wattle East Primary: $3,488,532, capped",
      "Wattle West Primary: $3,488,532, capped",
    ]
    expect ran.stdout.starts_with("""
      Budget               $22,400,000
      Grants to 6 schools  $22,350,000
      Reserve                  $50,000
        set aside              $50,000
        unspent                     $0

      Cap on gains: $238.63 per student
      Decimals needed to publish it: 2
      The grants would overspend from a cap of $238.63207… (exactly 25295/106).

      Protected       1  $391,400 above entitlement
      Capped          4  $679,236 below entitlement
      Held at floor   1    $1,500 below entitlement
      At entitlement  0

      A school gets its entitlement, or its capped amount if that is less, to the
      nearest dollar (a half goes up). It gets its floor if that is more.
      A limited school gets $20,000 per student instead, rounded down.
      A school that is held at floor gets its floor, as that is above its limit.


      """)
    expect ran.stdout.contains("""
      Mulga Creek: $295,200, held at floor
        Students       12
        Entitlement    $296,700
          primary      12 × 1 × $9,000 = $108,000
          low_ses      9 × 0.3 × $9,000 = $24,300
          indigenous   8 × 0.2 × $9,000 = $14,400
          allowance    $150,000, in full up to 15 students
        Last year      $297,000
        Floor          $297,000 - 12 × $150 = $295,200
        Capped amount  $297,000 + 12 × $238.63 = $299,863.56
        Limit          12 × $20,000 = $240,000
        Grant          $295,200, the floor, which is above the limit
        Change         -$1,800

      """)
  })
}

test "schools that are held at floor are counted apart from every other kind" with scenarios {
  roll = """
    school,last_year_grant,last_year_students,primary,allowance
    Acacia Rise,0,0,5,small
    Boronia,238000,12,12,small
    Mulga Creek,255000,12.5,12.5,small
    Nardoo,260000,10,10,small
    Quandong Siding,0,6,0,small
    Saltbush,192000,5,5,small
    """
  with_tool(() => {
    ran = run_on(policy_with(budget: "1400000", max_grant: "20000.7"), roll)
    expect ran.exit_code == 0 and ran.stderr == ""
    expect ran.stdout == """
      Budget               $1,400,000
      Grants to 6 schools  $1,137,883
      Reserve                $262,117
        set aside                  $0
        unspent              $262,117

      Cap on gains: none is needed

      Protected       1  $18,500 above entitlement
      Capped          0       $0 below entitlement
      Limited         1  $17,992 below entitlement
      Held at floor   2  $13,125 below entitlement
      At entitlement  0
      New             1
      Closed          1

      A school gets its entitlement, or its capped amount if that is less, to the
      nearest dollar (a half goes up). It gets its floor if that is more.
      A limited school gets $20,000.70 per student instead, rounded down.
      A school that is held at floor gets its floor, as that is above its limit.

      Acacia Rise: $195,000, new
        Students     5
        Entitlement  $195,000
          primary    5 × 1 × $9,000 = $45,000
          allowance  $150,000, in full up to 15 students
        Floor        $195,000, as a new school gets its entitlement
        Grant        $195,000, the entitlement, to the nearest dollar
        Change       +$195,000

      Boronia: $240,008, limited
        Students     12
        Entitlement  $258,000
          primary    12 × 1 × $9,000 = $108,000
          allowance  $150,000, in full up to 15 students
        Last year    $238,000, for an enrollment of 12
        Baseline     ($238,000 - $150,000) × 12 / 12 + $150,000 = $238,000
        Floor        $238,000 - 12 × $150 = $236,200
        Limit        12 × $20,000.70 = $240,008.40, lowered to $240,008
        Grant        $240,008, the limit
        Change       +$2,008

      Mulga Creek: $253,125, held at floor
        Students     12.5
        Entitlement  $262,500
          primary    12.5 × 1 × $9,000 = $112,500
          allowance  $150,000, in full up to 15 students
        Last year    $255,000, for an enrollment of 12.5
        Baseline     ($255,000 - $150,000) × 12.5 / 12.5 + $150,000 = $255,000
        Floor        $255,000 - 12.5 × $150 = $253,125
        Limit        12.5 × $20,000.70 = $250,008.75, lowered to $250,008
        Grant        $253,125, the floor, which is above the limit
        Change       -$1,875

      Nardoo: $258,500, protected
        Students     10
        Entitlement  $240,000
          primary    10 × 1 × $9,000 = $90,000
          allowance  $150,000, in full up to 15 students
        Last year    $260,000, for an enrollment of 10
        Baseline     ($260,000 - $150,000) × 10 / 10 + $150,000 = $260,000
        Floor        $260,000 - 10 × $150 = $258,500
        Grant        $258,500, the floor, which is above the entitlement
        Change       -$1,500

      Quandong Siding: $0, closed
        Students   0
        Last year  $0, for an enrollment of 6
        Floor      $0, as the school has closed
        Grant      $0, as the school has closed
        Change     $0

      Saltbush: $191,250, held at floor
        Students     5
        Entitlement  $195,000
          primary    5 × 1 × $9,000 = $45,000
          allowance  $150,000, in full up to 15 students
        Last year    $192,000, for an enrollment of 5
        Baseline     ($192,000 - $150,000) × 5 / 5 + $150,000 = $192,000
        Floor        $192,000 - 5 × $150 = $191,250
        Limit        5 × $20,000.70 = $100,003.50, lowered to $100,003
        Grant        $191,250, the floor, which is above the limit
        Change       -$750

      """
  })
}

test "a school that the cap cuts to its floor is capped, even above its limit" with scenarios {
  roll = """
    school,last_year_grant,primary,allowance
    Mulga Creek,250000,12,small
    Wattle East,3000000,371,
    """
  with_tool(() => {
    ran = run_on(policy_with(budget: "3192550", max_grant: "20000"), roll)
    expect ran.exit_code == 0 and ran.stderr == ""
    expect ran.stdout == """
      Budget               $3,192,550
      Grants to 2 schools  $3,192,550
      Reserve                      $0
        set aside                  $0
        unspent                    $0

      Cap on gains: -$150 per student
      Decimals needed to publish it: 0
      The grants would overspend from a cap of -$149.998… (exactly -111299/742).
      The cap is below zero, so it is a common cut that stops at each floor.

      Protected       0        $0 above entitlement
      Capped          2  $404,450 below entitlement
      At entitlement  0

      A school gets its entitlement, or its capped amount if that is less, to the
      nearest dollar (a half goes up). It gets its floor if that is more.
      A limited school gets $20,000 per student instead, rounded down.

      Mulga Creek: $248,200, capped
        Students       12
        Entitlement    $258,000
          primary      12 × 1 × $9,000 = $108,000
          allowance    $150,000, in full up to 15 students
        Last year      $250,000
        Floor          $250,000 - 12 × $150 = $248,200
        Capped amount  $250,000 + 12 × -$150 = $248,200
        Grant          $248,200, the capped amount, to the nearest dollar
        Change         -$1,800

      Wattle East: $2,944,350, capped
        Students       371
        Entitlement    $3,339,000
          primary      371 × 1 × $9,000 = $3,339,000
        Last year      $3,000,000
        Floor          $3,000,000 - 371 × $150 = $2,944,350
        Capped amount  $3,000,000 + 371 × -$150 = $2,944,350
        Grant          $2,944,350, the capped amount, to the nearest dollar
        Change         -$55,650

      """
  })
}
