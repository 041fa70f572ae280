// The whole command, on schools files that give last year's students.
import server/scenarios { CommandResult }
import ./main { example_policy, example_schools, headings, policy_with, refused, run_on, with_tool }

const two_year_policy: Str = embed "../examples/two-years/policy.json"
const two_year_schools: Str = embed "../examples/two-years/schools.csv"
const two_year_report: Str = embed "../examples/two-years/report.txt"

// Runs on these rows, under a header that has last year's students and a loading.
fn run_two_years(budget: Str, rows: Str, reserve: Str = "0") -> CommandResult {
  header = "school,last_year_grant,last_year_students,primary,low_ses,allowance\n"
  run_on(policy_with(budget, reserve, loadings: `{"low_ses": 0.3}`), header + rows)
}

test "the example with all three kinds of school gets the report that's beside it" with scenarios {
  with_tool(() => {
    expect run_on(two_year_policy, two_year_schools) == CommandResult { stdout: two_year_report }
  })
}

test "saying that the students haven't changed changes no grant, cap or shortfall" with scenarios {
  // These give a shortfall, a cut, a cap on gains and no cap.
  rules = example_policy.replace("22400000", each("21000000", "22000000", "22400000", "30000000"))
  column = ["last_year_students", "120.40", "850", "320.6", "12", "371", "371.0"]
  var with_column = ""
  for at, line in example_schools.lines() { with_column.add("{line},{column[at]}\n") }

  with_tool(() => {
    (usual, ran) = (run_on(rules, example_schools), run_on(rules, with_column))
    expect ran.exit_code == usual.exit_code and ran.stdout.count("\n  Baseline") == 6
    expect ran.stdout.cut_text("Banksia").0 == usual.stdout.cut_text("Banksia").0
    expect headings(ran) == headings(usual)
  })
}

test "growth isn't capped, and students who have left aren't protected" with scenarios {
  rows = """
    Ash,2600000,300,333,0,
    Beech,2600000,300.0,333,0,
    Cedar,2700000,280,220,0,
    """
  with_tool(() => {
    ran = run_two_years("8050000", rows)
    expect ran.exit_code == 0 and ran.stderr == ""
    expect ran.stdout == """
      Budget               $8,050,000
      Grants to 3 schools  $8,049,999
      Reserve                      $1
        set aside                  $0
        unspent                    $1

      Cap on gains: $284.64 per student
      Decimals needed to publish it: 2
      The grants would overspend from a cap of $284.64114… (exactly 189571/666).

      Protected       1  $108,429 above entitlement
      Capped          2   $32,430 below entitlement
      At entitlement  0

      A school gets its entitlement, or its capped amount if that is less, to the
      nearest dollar (a half goes up). It gets its floor if that is more.

      Ash: $2,980,785, capped
        Students       333
        Entitlement    $2,997,000
          primary      333 × 1 × $9,000 = $2,997,000
        Last year      $2,600,000, for an enrollment of 300
        Baseline       $2,600,000 × 333 / 300 = $2,886,000
        Floor          $2,886,000 - 333 × $150 = $2,836,050
        Capped amount  $2,886,000 + 333 × $284.64 = $2,980,785.12
        Grant          $2,980,785, the capped amount, to the nearest dollar
        Change         +$380,785: +$286,000 for enrollment, +$94,785 for the transition

      Beech: $2,980,785, capped
        Students       333
        Entitlement    $2,997,000
          primary      333 × 1 × $9,000 = $2,997,000
        Last year      $2,600,000, for an enrollment of 300
        Baseline       $2,600,000 × 333 / 300 = $2,886,000
        Floor          $2,886,000 - 333 × $150 = $2,836,050
        Capped amount  $2,886,000 + 333 × $284.64 = $2,980,785.12
        Grant          $2,980,785, the capped amount, to the nearest dollar
        Change         +$380,785: +$286,000 for enrollment, +$94,785 for the transition

      Cedar: $2,088,429, protected
        Students       220
        Entitlement    $1,980,000
          primary      220 × 1 × $9,000 = $1,980,000
        Last year      $2,700,000, for an enrollment of 280
        Baseline       $2,700,000 × 220 / 280 = $2,121,428.57… (exactly 14850000/7)
        Floor          $2,121,428.57… - 220 × $150 = $2,088,428.57…, raised to $2,088,429
        Capped amount  $2,121,428.57… + 220 × $284.64 = $2,184,049.37…
        Grant          $2,088,429, the floor, which is above the entitlement
        Change         -$611,571: -$578,571.42… for enrollment, -$32,999.57… for the transition

      """
  })
}

test "a baseline's working has the allowances unless both are $0" with scenarios {
  rows = """
    Dune,100000,10,12,0,small
    Elm,150000,10,12,0,small
    Fig,0.01,20,25,0,
    Gum,2790000,310,281,0,small
    """
  with_tool(() => {
    ran = run_two_years("5000000", rows)
    expect ran.exit_code == 0 and ran.stderr == ""
    expect ran.stdout == """
      Budget               $5,000,000
      Grants to 4 schools  $3,280,000
      Reserve              $1,720,000
        set aside                  $0
        unspent            $1,720,000

      Cap on gains: none, as the budget pays for every entitlement and floor

      Protected       0  $0 above entitlement
      Capped          0  $0 below entitlement
      At entitlement  4

      A school gets its entitlement, or its capped amount if that is less, to the
      nearest dollar (a half goes up). It gets its floor if that is more.

      Dune: $258,000, at entitlement
        Students     12
        Entitlement  $258,000
          primary    12 × 1 × $9,000 = $108,000
          allowance  $150,000, in full up to 15 students
        Last year    $100,000, for an enrollment of 10
        Baseline     $100,000 × 12 / 10 = $120,000
        Floor        $120,000 - 12 × $150 = $118,200
        Grant        $258,000, the entitlement, to the nearest dollar
        Change       +$158,000: +$20,000 for enrollment, +$138,000 for the transition

      Elm: $258,000, at entitlement
        Students     12
        Entitlement  $258,000
          primary    12 × 1 × $9,000 = $108,000
          allowance  $150,000, in full up to 15 students
        Last year    $150,000, for an enrollment of 10
        Baseline     ($150,000 - $150,000) × 12 / 10 + $150,000 = $150,000
        Floor        $150,000 - 12 × $150 = $148,200
        Grant        $258,000, the entitlement, to the nearest dollar
        Change       +$108,000

      Fig: $225,000, at entitlement
        Students     25
        Entitlement  $225,000
          primary    25 × 1 × $9,000 = $225,000
        Last year    $0.01, for an enrollment of 20
        Baseline     $0.01 × 25 / 20 = $0.0125
        Floor        $0.0125 - 25 × $150 = -$3,749.9875, raised to $0
        Grant        $225,000, the entitlement, to the nearest dollar
        Change       +$224,999.99: +$0.0025 for enrollment, +$224,999.9875 for the transition

      Gum: $2,539,000, at entitlement
        Students     281
        Entitlement  $2,539,000
          primary    281 × 1 × $9,000 = $2,529,000
          allowance  $150,000 × (300 - 281) / (300 - 15) = $10,000
        Last year    $2,790,000, for an enrollment of 310
        Baseline     ($2,790,000 - $0) × 281 / 310 + $10,000 = $2,539,000
        Floor        $2,539,000 - 281 × $150 = $2,496,850
        Grant        $2,539,000, the entitlement, to the nearest dollar
        Change       -$251,000: -$251,000 for enrollment, $0 for the transition

      """
  })
}

test "growth can lower the baseline of a school whose grant was mostly allowance" with scenarios {
  roll = """
    school,last_year_grant,last_year_students,primary,allowance
    Mulga Creek,155000,15,30,small
    Saltbush,150000,15,300,small
    """
  with_tool(() => {
    ran = run_on(policy_with(budget: "3000000"), roll)
    expect ran.exit_code == 0 and ran.stderr == ""
    expect ran.stdout == """
      Budget               $3,000,000
      Grants to 2 schools  $3,000,000
      Reserve                      $0
        set aside                  $0
        unspent                    $0

      Cap on gains: $8,629.984 per student
      Decimals needed to publish it: 3
      The grants would overspend from a cap of $8,629.985.

      Protected       0        $0 above entitlement
      Capped          2  $112,105 below entitlement
      At entitlement  0

      A school gets its entitlement, or its capped amount if that is less, to the
      nearest dollar (a half goes up). It gets its floor if that is more.

      Mulga Creek: $411,005, capped
        Students       30
        Entitlement    $412,105.26… (exactly 7830000/19)
          primary      30 × 1 × $9,000 = $270,000
          allowance    $150,000 × (300 - 30) / (300 - 15) = $142,105.26…
        Last year      $155,000, for an enrollment of 15
        Baseline       ($155,000 - $150,000) × 30 / 15 + $142,105.26… = $152,105.26… (exactly 2890000/19)
        Floor          $152,105.26… - 30 × $150 = $147,605.26…, raised to $147,606
        Capped amount  $152,105.26… + 30 × $8,629.984 = $411,004.78…
        Grant          $411,005, the capped amount, to the nearest dollar
        Change         +$256,005: -$2,894.73… for enrollment, +$258,899.73… for the transition

      Saltbush: $2,588,995, capped
        Students       300
        Entitlement    $2,700,000
          primary      300 × 1 × $9,000 = $2,700,000
          allowance    $0, as it ends at 300 students
        Last year      $150,000, for an enrollment of 15
        Baseline       ($150,000 - $150,000) × 300 / 15 + $0 = $0
        Floor          $0 - 300 × $150 = -$45,000, raised to $0
        Capped amount  $0 + 300 × $8,629.984 = $2,588,995.20
        Grant          $2,588,995, the capped amount, to the nearest dollar
        Change         +$2,438,995: -$150,000 for enrollment, +$2,588,995 for the transition

      """
  })
}

test "a cap below zero doesn't touch a new school" with scenarios {
  rows = """
    Acacia,0,0,100,0,small
    Box,1700000,200,210,0,
    Cedar,2900000,300,280,0,
    """
  with_tool(() => {
    ran = run_two_years("5440000", rows)
    expect ran.exit_code == 0 and ran.stderr == ""
    expect ran.stdout == """
      Budget               $5,440,000
      Grants to 3 schools  $5,440,000
      Reserve                      $0
        set aside                  $0
        unspent                    $0

      Cap on gains: -$71.093 per student
      Decimals needed to publish it: 3
      The grants would overspend from a cap of -$71.092857… (exactly -9953/140).
      The cap is below zero, so it is a common cut that stops at each floor.

      Protected       1  $144,667 above entitlement
      Capped          1  $119,930 below entitlement
      At entitlement  0
      New             1

      A school gets its entitlement, or its capped amount if that is less, to the
      nearest dollar (a half goes up). It gets its floor if that is more.

      Acacia: $1,005,263, new
        Students     100
        Entitlement  $1,005,263.15… (exactly 19100000/19)
          primary    100 × 1 × $9,000 = $900,000
          allowance  $150,000 × (300 - 100) / (300 - 15) = $105,263.15…
        Floor        $1,005,263, as a new school gets its entitlement
        Grant        $1,005,263, the entitlement, to the nearest dollar
        Change       +$1,005,263

      Box: $1,770,070, capped
        Students       210
        Entitlement    $1,890,000
          primary      210 × 1 × $9,000 = $1,890,000
        Last year      $1,700,000, for an enrollment of 200
        Baseline       $1,700,000 × 210 / 200 = $1,785,000
        Floor          $1,785,000 - 210 × $150 = $1,753,500
        Capped amount  $1,785,000 + 210 × -$71.093 = $1,770,070.47
        Grant          $1,770,070, the capped amount, to the nearest dollar
        Change         +$70,070: +$85,000 for enrollment, -$14,930 for the transition

      Cedar: $2,664,667, protected
        Students       280
        Entitlement    $2,520,000
          primary      280 × 1 × $9,000 = $2,520,000
        Last year      $2,900,000, for an enrollment of 300
        Baseline       $2,900,000 × 280 / 300 = $2,706,666.66… (exactly 8120000/3)
        Floor          $2,706,666.66… - 280 × $150 = $2,664,666.66…, raised to $2,664,667
        Capped amount  $2,706,666.66… + 280 × -$71.093 = $2,686,760.62…
        Grant          $2,664,667, the floor, which is above the entitlement
        Change         -$235,333: -$193,333.33… for enrollment, -$41,999.66… for the transition

      """
  })
}

test "with a shortfall, each kind of school is explained as far as its floor" with scenarios {
  rows = """
    Acacia,0,0,100,0,small
    Cedar,2900000,300,280,0,
    Quandong,205000,6,0,0,small
    """
  with_tool(() => {
    ran = run_two_years("3650000.25", rows, reserve: "10000")
    expect ran.exit_code == 1 and ran.stderr == ""
    expect ran.stdout == """
      The protected floors are unaffordable, so no grants are made.

      Floors of 3 schools     $3,669,930
      Reserve set aside          $10,000
      Budget               $3,650,000.25
      Shortfall               $29,929.75

      Acacia: a floor of $1,005,263
        Students     100
        Entitlement  $1,005,263.15… (exactly 19100000/19)
          primary    100 × 1 × $9,000 = $900,000
          allowance  $150,000 × (300 - 100) / (300 - 15) = $105,263.15…
        Floor        $1,005,263, as a new school gets its entitlement

      Cedar: a floor of $2,664,667
        Students     280
        Entitlement  $2,520,000
          primary    280 × 1 × $9,000 = $2,520,000
        Last year    $2,900,000, for an enrollment of 300
        Baseline     $2,900,000 × 280 / 300 = $2,706,666.66… (exactly 8120000/3)
        Floor        $2,706,666.66… - 280 × $150 = $2,664,666.66…, raised to $2,664,667

      Quandong: a floor of $0
        Students   0
        Last year  $205,000, for an enrollment of 6
        Floor      $0, as the school has closed

      """
  })
}

test "a mistake in last year's students gives its line, and no report" with scenarios {
  (row, message) = each(
    (
      "Acacia,50000,0,100,0,small",
      "the school had no students last year, so its last_year_grant has to be 0",
    ),
    ("Ghost,0,0,0,0,", "the school has no students"),
    ("Cedar,1700000,,210,0,", `last_year_students must be a plain number, such as 1234.5, not ""`),
  )

  with_tool(() => {
    expect run_two_years("5000000", "Box,1700000,200,210,0,\n{row}\n")
      == refused("schools.csv: line 3: {message}")
  })
}

test "a last year's grant of 0 is refused for a school with students in both years" with scenarios {
  message = "the school had students last year, so its last_year_grant can't be 0"
  rows = """
    Dune,100000,10,12,0,small
    Elm,150000,10,12,0,small
    Fig,0,20,25,0,
    Gum,2790000,310,281,0,small
    """
  with_tool(() => {
    expect run_on(two_year_policy, two_year_schools.replace(",1200000,", ",0.00,"))
      == refused("schools.csv: line 3: {message}")
    expect run_two_years("5000000", rows) == refused("schools.csv: line 4: {message}")
  })
}

test "a file with several mistakes is refused for the first" with scenarios {
  roll = """
    school,last_year_grant,last_year_students,primary,allowance
    Box,1700000,200,210,
    Fig,0,20,25,tiny
    Box,1700000,200,210,
    """
  with_tool(() => {
    expect run_on(policy_with(budget: "5000000"), roll)
      == refused(`schools.csv: line 3: the policy has no allowance "tiny"`)
  })
}
