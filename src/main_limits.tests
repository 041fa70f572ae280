// The whole command, under a policy that limits the grant for each student.
import server/scenarios
import ./main { example_policy, example_schools, headings, policy_with, refused, run_on, with_tool }

const one_tiny_school = """
  school,last_year_grant,primary,allowance
  Mulga Creek,238000,12,small
  Coolabah,3800000,400,
  Wattle East,3000000,371,
  """

test "a limit that isn't more than 0 is refused by name" with scenarios {
  max_grant = each("0", "-20000")
  with_tool(() => {
    expect run_on(policy_with(budget: "7200000", max_grant: max_grant), one_tiny_school)
      == refused(`policy.json: "max_grant_per_student": has to be more than 0`)
  })
}

test "a shortfall's report says nothing of the limit" with scenarios {
  with_tool(() => {
    ran = run_on(policy_with(budget: "6900000", max_grant: "20000"), one_tiny_school)
    expect ran.exit_code == 1 and ran.stderr == ""
    expect ran.stdout == """
      The protected floors are unaffordable, so no grants are made.

      Floors of 3 schools  $6,920,550
      Reserve set aside            $0
      Budget               $6,900,000
      Shortfall               $20,550

      Mulga Creek: a floor of $236,200
        Students     12
        Entitlement  $258,000
          primary    12 × 1 × $9,000 = $108,000
          allowance  $150,000, in full up to 15 students
        Last year    $238,000
        Floor        $238,000 - 12 × $150 = $236,200

      Coolabah: a floor of $3,740,000
        Students     400
        Entitlement  $3,600,000
          primary    400 × 1 × $9,000 = $3,600,000
        Last year    $3,800,000
        Floor        $3,800,000 - 400 × $150 = $3,740,000

      Wattle East: a floor of $2,944,350
        Students     371
        Entitlement  $3,339,000
          primary    371 × 1 × $9,000 = $3,339,000
        Last year    $3,000,000
        Floor        $3,000,000 - 371 × $150 = $2,944,350

      """
  })
}

test "what a limit holds back raises the cap" with scenarios {
  with_tool(() => {
    ran = run_on(policy_with(budget: "7200000", max_grant: "20000"), one_tiny_school)
    expect ran.exit_code == 0 and ran.stderr == ""
    expect ran.stdout == """
      Budget               $7,200,000
      Grants to 3 schools  $7,200,000
      Reserve                      $0
        set aside                  $0
        unspent                    $0

      Cap on gains: $592.993 per student
      Decimals needed to publish it: 3
      The grants would overspend from a cap of $592.993261… (exactly 440001/742).

      Protected       1  $140,000 above entitlement
      Capped          1  $119,000 below entitlement
      Limited         1   $18,000 below entitlement
      At entitlement  0

      A school gets its entitlement, or its capped amount if that is less, to the
      nearest dollar (a half goes up). It gets its floor if that is more.
      A limited school gets $20,000 per student instead, rounded down.

      Mulga Creek: $240,000, limited
        Students       12
        Entitlement    $258,000
          primary      12 × 1 × $9,000 = $108,000
          allowance    $150,000, in full up to 15 students
        Last year      $238,000
        Floor          $238,000 - 12 × $150 = $236,200
        Capped amount  $238,000 + 12 × $592.993 = $245,115.916
        Limit          12 × $20,000 = $240,000
        Grant          $240,000, the limit
        Change         +$2,000

      Coolabah: $3,740,000, protected
        Students       400
        Entitlement    $3,600,000
          primary      400 × 1 × $9,000 = $3,600,000
        Last year      $3,800,000
        Floor          $3,800,000 - 400 × $150 = $3,740,000
        Capped amount  $3,800,000 + 400 × $592.993 = $4,037,197.20
        Grant          $3,740,000, the floor, which is above the entitlement
        Change         -$60,000

      Wattle East: $3,220,000, capped
        Students       371
        Entitlement    $3,339,000
          primary      371 × 1 × $9,000 = $3,339,000
        Last year      $3,000,000
        Floor          $3,000,000 - 371 × $150 = $2,944,350
        Capped amount  $3,000,000 + 371 × $592.993 = $3,220,000.403
        Grant          $3,220,000, the capped amount, to the nearest dollar
        Change         +$220,000

      """
  })
}

test "with no cap, what a limit holds back joins the reserve" with scenarios {
  roll = """
    school,last_year_grant,primary,allowance
    Mulga Creek,238000,12.5,small
    Wattle East,3000000,371,
    """
  with_tool(() => {
    ran = run_on(policy_with(budget: "3600000", reserve: "10000", max_grant: "20000.7"), roll)
    expect ran.exit_code == 0 and ran.stderr == ""
    expect ran.stdout == """
      Budget               $3,600,000
      Grants to 2 schools  $3,589,008
      Reserve                 $10,992
        set aside             $10,000
        unspent                  $992

      Cap on gains: none is needed

      Protected       0       $0 above entitlement
      Capped          0       $0 below entitlement
      Limited         1  $12,492 below entitlement
      At entitlement  1

      A school gets its entitlement, or its capped amount if that is less, to the
      nearest dollar (a half goes up). It gets its floor if that is more.
      A limited school gets $20,000.70 per student instead, rounded down.

      Mulga Creek: $250,008, limited
        Students     12.5
        Entitlement  $262,500
          primary    12.5 × 1 × $9,000 = $112,500
          allowance  $150,000, in full up to 15 students
        Last year    $238,000
        Floor        $238,000 - 12.5 × $150 = $236,125
        Limit        12.5 × $20,000.70 = $250,008.75, lowered to $250,008
        Grant        $250,008, the limit
        Change       +$12,008

      Wattle East: $3,339,000, at entitlement
        Students     371
        Entitlement  $3,339,000
          primary    371 × 1 × $9,000 = $3,339,000
        Last year    $3,000,000
        Floor        $3,000,000 - 371 × $150 = $2,944,350
        Grant        $3,339,000, the entitlement, to the nearest dollar
        Change       +$339,000

      """
  })
}

test "a limit counts this year's students, beside new and closed schools" with scenarios {
  roll = """
    school,last_year_grant,last_year_students,primary,allowance
    Acacia Rise,0,0,100,small
    Mulga North,220000,10,12,small
    Mulga South,220000,10,12,small
    Quandong Siding,205000,6,0,small
    Wattle East,3000000,375,400,
    """
  with_tool(() => {
    ran = run_on(policy_with(budget: "4900000", max_grant: "20000"), roll)
    expect ran.exit_code == 0 and ran.stderr == ""
    expect ran.stdout == """
      Budget               $4,900,000
      Grants to 5 schools  $4,900,000
      Reserve                      $0
        set aside                  $0
        unspent                    $0

      Cap on gains: $536.843 per student
      Decimals needed to publish it: 3
      The grants would overspend from a cap of $536.84375.

      Protected       0        $0 above entitlement
      Capped          1  $185,263 below entitlement
      Limited         2   $36,000 below entitlement
      At entitlement  0
      New             1
      Closed          1

      A school gets its entitlement, or its capped amount if that is less, to the
      nearest dollar (a half goes up). It gets its floor if that is more.
      A limited school gets $20,000 per student instead, rounded down.

      Acacia Rise: $1,005,263, new
        Students     100
        Entitlement  $1,005,263.15… (exactly 19100000/19)
          primary    100 × 1 × $9,000 = $900,000
          allowance  $150,000 × (300 - 100) / (300 - 15) = $105,263.15…
        Floor        $1,005,263, as a new school gets its entitlement
        Grant        $1,005,263, the entitlement, to the nearest dollar
        Change       +$1,005,263

      Mulga North: $240,000, limited
        Students       12
        Entitlement    $258,000
          primary      12 × 1 × $9,000 = $108,000
          allowance    $150,000, in full up to 15 students
        Last year      $220,000, for an enrollment of 10
        Baseline       ($220,000 - $150,000) × 12 / 10 + $150,000 = $234,000
        Floor          $234,000 - 12 × $150 = $232,200
        Capped amount  $234,000 + 12 × $536.843 = $240,442.116
        Limit          12 × $20,000 = $240,000
        Grant          $240,000, the limit
        Change         +$20,000: +$14,000 for enrollment, +$6,000 for the transition

      Mulga South: $240,000, limited
        Students       12
        Entitlement    $258,000
          primary      12 × 1 × $9,000 = $108,000
          allowance    $150,000, in full up to 15 students
        Last year      $220,000, for an enrollment of 10
        Baseline       ($220,000 - $150,000) × 12 / 10 + $150,000 = $234,000
        Floor          $234,000 - 12 × $150 = $232,200
        Capped amount  $234,000 + 12 × $536.843 = $240,442.116
        Limit          12 × $20,000 = $240,000
        Grant          $240,000, the limit
        Change         +$20,000: +$14,000 for enrollment, +$6,000 for the transition

      Quandong Siding: $0, closed
        Students   0
        Last year  $205,000, for an enrollment of 6
        Floor      $0, as the school has closed
        Grant      $0, as the school has closed
        Change     -$205,000

      Wattle East: $3,414,737, capped
        Students       400
        Entitlement    $3,600,000
          primary      400 × 1 × $9,000 = $3,600,000
        Last year      $3,000,000, for an enrollment of 375
        Baseline       $3,000,000 × 400 / 375 = $3,200,000
        Floor          $3,200,000 - 400 × $150 = $3,140,000
        Capped amount  $3,200,000 + 400 × $536.843 = $3,414,737.20
        Grant          $3,414,737, the capped amount, to the nearest dollar
        Change         +$414,737: +$200,000 for enrollment, +$214,737 for the transition

      """
  })
}

test "a school that gets exactly its limit anyway isn't limited" with scenarios {
  roll = """
    school,last_year_grant,primary,allowance
    Mulga Creek,238000,12,small
    Boronia,200000,10,small
    """
  with_tool(() => {
    ran = run_on(policy_with(budget: "600000", max_grant: "21500"), roll)
    expect ran.exit_code == 0 and ran.stderr == ""
    expect ran.stdout == """
      Budget               $600,000
      Grants to 2 schools  $473,000
      Reserve              $127,000
        set aside                $0
        unspent            $127,000

      Cap on gains: none is needed

      Protected       0       $0 above entitlement
      Capped          0       $0 below entitlement
      Limited         1  $25,000 below entitlement
      At entitlement  1

      A school gets its entitlement, or its capped amount if that is less, to the
      nearest dollar (a half goes up). It gets its floor if that is more.
      A limited school gets $21,500 per student instead, rounded down.

      Mulga Creek: $258,000, at entitlement
        Students     12
        Entitlement  $258,000
          primary    12 × 1 × $9,000 = $108,000
          allowance  $150,000, in full up to 15 students
        Last year    $238,000
        Floor        $238,000 - 12 × $150 = $236,200
        Grant        $258,000, the entitlement, to the nearest dollar
        Change       +$20,000

      Boronia: $215,000, limited
        Students     10
        Entitlement  $240,000
          primary    10 × 1 × $9,000 = $90,000
          allowance  $150,000, in full up to 15 students
        Last year    $200,000
        Floor        $200,000 - 10 × $150 = $198,500
        Limit        10 × $21,500 = $215,000
        Grant        $215,000, the limit
        Change       +$15,000

      """
  })
}

test "a school that the cap keeps under its limit is capped" with scenarios {
  roll = """
    school,last_year_grant,primary,allowance
    Mulga Creek,200000,12,small
    Boronia,236000,12,small
    Wattle East,3000000,376,
    """
  with_tool(() => {
    ran = run_on(policy_with(budget: "3625000", max_grant: "20000"), roll)
    expect ran.exit_code == 0 and ran.stderr == ""
    expect ran.stdout == """
      Budget               $3,625,000
      Grants to 3 schools  $3,625,000
      Reserve                      $0
        set aside                  $0
        unspent                    $0

      Cap on gains: $476.804 per student
      Decimals needed to publish it: 3
      The grants would overspend from a cap of $476.804521… (exactly 358557/752).

      Protected       0        $0 above entitlement
      Capped          2  $257,000 below entitlement
      Limited         1   $18,000 below entitlement
      At entitlement  0

      A school gets its entitlement, or its capped amount if that is less, to the
      nearest dollar (a half goes up). It gets its floor if that is more.
      A limited school gets $20,000 per student instead, rounded down.

      Mulga Creek: $205,722, capped
        Students       12
        Entitlement    $258,000
          primary      12 × 1 × $9,000 = $108,000
          allowance    $150,000, in full up to 15 students
        Last year      $200,000
        Floor          $200,000 - 12 × $150 = $198,200
        Capped amount  $200,000 + 12 × $476.804 = $205,721.648
        Grant          $205,722, the capped amount, to the nearest dollar
        Change         +$5,722

      Boronia: $240,000, limited
        Students       12
        Entitlement    $258,000
          primary      12 × 1 × $9,000 = $108,000
          allowance    $150,000, in full up to 15 students
        Last year      $236,000
        Floor          $236,000 - 12 × $150 = $234,200
        Capped amount  $236,000 + 12 × $476.804 = $241,721.648
        Limit          12 × $20,000 = $240,000
        Grant          $240,000, the limit
        Change         +$4,000

      Wattle East: $3,179,278, capped
        Students       376
        Entitlement    $3,384,000
          primary      376 × 1 × $9,000 = $3,384,000
        Last year      $3,000,000
        Floor          $3,000,000 - 376 × $150 = $2,943,600
        Capped amount  $3,000,000 + 376 × $476.804 = $3,179,278.304
        Grant          $3,179,278, the capped amount, to the nearest dollar
        Change         +$179,278

      """
  })
}

test "a school that the cap cuts to its floor is capped, even above its limit" with scenarios {
  roll = """
    school,last_year_grant,primary,allowance
    Mulga Creek,250000,12,small
    Wattle East,3000000,371,
    """
  with_tool(() => {
    ran = run_on(policy_with(budget: "3192550", max_grant: "20000"), roll)
    expect ran.exit_code == 0 and ran.stderr == ""
    expect ran.stdout == """
      Budget               $3,192,550
      Grants to 2 schools  $3,192,550
      Reserve                      $0
        set aside                  $0
        unspent                    $0

      Cap on gains: -$150 per student
      Decimals needed to publish it: 0
      The grants would overspend from a cap of -$149.998… (exactly -111299/742).
      The cap is below zero, so it is a common cut that stops at each floor.

      Protected       0        $0 above entitlement
      Capped          2  $404,450 below entitlement
      At entitlement  0

      A school gets its entitlement, or its capped amount if that is less, to the
      nearest dollar (a half goes up). It gets its floor if that is more.
      A limited school gets $20,000 per student instead, rounded down.

      Mulga Creek: $248,200, capped
        Students       12
        Entitlement    $258,000
          primary      12 × 1 × $9,000 = $108,000
          allowance    $150,000, in full up to 15 students
        Last year      $250,000
        Floor          $250,000 - 12 × $150 = $248,200
        Capped amount  $250,000 + 12 × -$150 = $248,200
        Grant          $248,200, the capped amount, to the nearest dollar
        Change         -$1,800

      Wattle East: $2,944,350, capped
        Students       371
        Entitlement    $3,339,000
          primary      371 × 1 × $9,000 = $3,339,000
        Last year      $3,000,000
        Floor          $3,000,000 - 371 × $150 = $2,944,350
        Capped amount  $3,000,000 + 371 × -$150 = $2,944,350
        Grant          $2,944,350, the capped amount, to the nearest dollar
        Change         -$55,650

      """
  })
}

test "a limit takes no school below its floor, and no new school below its entitlement"
    with scenarios {
  roll = """
    school,last_year_grant,last_year_students,primary,allowance
    Acacia,0,0,5,small
    Boronia,230000,10,10,small
    Correa,300000,10,10,small
    """
  with_tool(() => {
    ran = run_on(policy_with(budget: "800000", max_grant: "20000"), roll)
    expect headings(ran) == [
      "Acacia: $195,000, new",
      "Boronia: $228,500, held at floor",
      "Correa: $298,500, protected",
    ]
    expect ran.stdout.contains("$228,500, the floor, which is above the limit\n")
    expect ran.stdout.contains("Held at floor   1  $11,500 below entitlement\n")
    expect ran.stdout.count("Limit") == 1  // That's Boronia's row.
  })
}

test "a school that the cap never touched is held at floor, and not capped" with scenarios {
  rules = example_policy.replace(`"reserve"`, `"max_grant_per_student": 20000, "reserve"`)
  with_tool(() => {
    ran = run_on(rules, example_schools)
    expect ran.exit_code == 0 and ran.stderr == ""
    expect headings(ran) == [
      "Banksia Primary: $1,228,731, capped",
      "Coolabah High: $10,272,500, protected",
      "Jarrah Central: $3,576,505, capped",
      "Mulga Creek: $295,200, held at floor",
      "Wattle East Primary: $3,488,532, capped",
      "Wattle West Primary: $3,488,532, capped",
    ]
    expect ran.stdout.starts_with("""
      Budget               $22,400,000
      Grants to 6 schools  $22,350,000
      Reserve                  $50,000
        set aside              $50,000
        unspent                     $0

      Cap on gains: $238.63 per student
      Decimals needed to publish it: 2
      The grants would overspend from a cap of $238.63207… (exactly 25295/106).

      Protected       1  $391,400 above entitlement
      Capped          4  $679,236 below entitlement
      Held at floor   1    $1,500 below entitlement
      At entitlement  0

      A school gets its entitlement, or its capped amount if that is less, to the
      nearest dollar (a half goes up). It gets its floor if that is more.
      A limited school gets $20,000 per student instead, rounded down.
      A school that is held at floor gets its floor, as that is above its limit.


      """)
    expect ran.stdout.contains("""
      Mulga Creek: $295,200, held at floor
        Students       12
        Entitlement    $296,700
          primary      12 × 1 × $9,000 = $108,000
          low_ses      9 × 0.3 × $9,000 = $24,300
          indigenous   8 × 0.2 × $9,000 = $14,400
          allowance    $150,000, in full up to 15 students
        Last year      $297,000
        Floor          $297,000 - 12 × $150 = $295,200
        Capped amount  $297,000 + 12 × $238.63 = $299,863.56
        Limit          12 × $20,000 = $240,000
        Grant          $295,200, the floor, which is above the limit
        Change         -$1,800

      """)
  })
}

test "schools that are held at floor are counted apart from every other kind" with scenarios {
  roll = """
    school,last_year_grant,last_year_students,primary,allowance
    Acacia Rise,0,0,5,small
    Boronia,238000,12,12,small
    Mulga Creek,255000,12.5,12.5,small
    Nardoo,260000,10,10,small
    Quandong Siding,0,6,0,small
    Saltbush,192000,5,5,small
    """
  with_tool(() => {
    ran = run_on(policy_with(budget: "1400000", max_grant: "20000.7"), roll)
    expect ran.exit_code == 0 and ran.stderr == ""
    expect ran.stdout == """
      Budget               $1,400,000
      Grants to 6 schools  $1,137,883
      Reserve                $262,117
        set aside                  $0
        unspent              $262,117

      Cap on gains: none is needed

      Protected       1  $18,500 above entitlement
      Capped          0       $0 below entitlement
      Limited         1  $17,992 below entitlement
      Held at floor   2  $13,125 below entitlement
      At entitlement  0
      New             1
      Closed          1

      A school gets its entitlement, or its capped amount if that is less, to the
      nearest dollar (a half goes up). It gets its floor if that is more.
      A limited school gets $20,000.70 per student instead, rounded down.
      A school that is held at floor gets its floor, as that is above its limit.

      Acacia Rise: $195,000, new
        Students     5
        Entitlement  $195,000
          primary    5 × 1 × $9,000 = $45,000
          allowance  $150,000, in full up to 15 students
        Floor        $195,000, as a new school gets its entitlement
        Grant        $195,000, the entitlement, to the nearest dollar
        Change       +$195,000

      Boronia: $240,008, limited
        Students     12
        Entitlement  $258,000
          primary    12 × 1 × $9,000 = $108,000
          allowance  $150,000, in full up to 15 students
        Last year    $238,000, for an enrollment of 12
        Baseline     ($238,000 - $150,000) × 12 / 12 + $150,000 = $238,000
        Floor        $238,000 - 12 × $150 = $236,200
        Limit        12 × $20,000.70 = $240,008.40, lowered to $240,008
        Grant        $240,008, the limit
        Change       +$2,008

      Mulga Creek: $253,125, held at floor
        Students     12.5
        Entitlement  $262,500
          primary    12.5 × 1 × $9,000 = $112,500
          allowance  $150,000, in full up to 15 students
        Last year    $255,000, for an enrollment of 12.5
        Baseline     ($255,000 - $150,000) × 12.5 / 12.5 + $150,000 = $255,000
        Floor        $255,000 - 12.5 × $150 = $253,125
        Limit        12.5 × $20,000.70 = $250,008.75, lowered to $250,008
        Grant        $253,125, the floor, which is above the limit
        Change       -$1,875

      Nardoo: $258,500, protected
        Students     10
        Entitlement  $240,000
          primary    10 × 1 × $9,000 = $90,000
          allowance  $150,000, in full up to 15 students
        Last year    $260,000, for an enrollment of 10
        Baseline     ($260,000 - $150,000) × 10 / 10 + $150,000 = $260,000
        Floor        $260,000 - 10 × $150 = $258,500
        Grant        $258,500, the floor, which is above the entitlement
        Change       -$1,500

      Quandong Siding: $0, closed
        Students   0
        Last year  $0, for an enrollment of 6
        Floor      $0, as the school has closed
        Grant      $0, as the school has closed
        Change     $0

      Saltbush: $191,250, held at floor
        Students     5
        Entitlement  $195,000
          primary    5 × 1 × $9,000 = $45,000
          allowance  $150,000, in full up to 15 students
        Last year    $192,000, for an enrollment of 5
        Baseline     ($192,000 - $150,000) × 5 / 5 + $150,000 = $192,000
        Floor        $192,000 - 5 × $150 = $191,250
        Limit        5 × $20,000.70 = $100,003.50, lowered to $100,003
        Grant        $191,250, the floor, which is above the limit
        Change       -$750

      """
  })
}

test "one report can have a school under every heading" with scenarios {
  roll = """
    school,last_year_grant,last_year_students,primary,allowance
    Acacia Rise,0,0,5,small
    Boronia,238000,12,12,small
    Coolabah,3800000,400,400,
    Kurrajong,890000,100,100,
    Mulga Creek,255000,12,12,small
    Quandong Siding,205000,6,0,small
    Wattle East,3000000,375,371,
    """
  with_tool(() => {
    ran = run_on(policy_with(budget: "8600000", reserve: "2500.5", max_grant: "20000"), roll)
    expect ran.exit_code == 0 and ran.stderr == ""
    expect ran.stdout == """
      Budget               $8,600,000
      Grants to 7 schools  $8,597,499
      Reserve                  $2,501
        set aside           $2,500.50
        unspent                 $0.50

      Cap on gains: $812.128 per student
      Decimals needed to publish it: 3
      The grants would overspend from a cap of $812.128032… (exactly 602599/742).

      Protected       1  $140,000 above entitlement
      Capped          1   $69,701 below entitlement
      Limited         1   $18,000 below entitlement
      Held at floor   1    $4,800 below entitlement
      At entitlement  1
      New             1
      Closed          1

      A school gets its entitlement, or its capped amount if that is less, to the
      nearest dollar (a half goes up). It gets its floor if that is more.
      A limited school gets $20,000 per student instead, rounded down.
      A school that is held at floor gets its floor, as that is above its limit.

      Acacia Rise: $195,000, new
        Students     5
        Entitlement  $195,000
          primary    5 × 1 × $9,000 = $45,000
          allowance  $150,000, in full up to 15 students
        Floor        $195,000, as a new school gets its entitlement
        Grant        $195,000, the entitlement, to the nearest dollar
        Change       +$195,000

      Boronia: $240,000, limited
        Students       12
        Entitlement    $258,000
          primary      12 × 1 × $9,000 = $108,000
          allowance    $150,000, in full up to 15 students
        Last year      $238,000, for an enrollment of 12
        Baseline       ($238,000 - $150,000) × 12 / 12 + $150,000 = $238,000
        Floor          $238,000 - 12 × $150 = $236,200
        Capped amount  $238,000 + 12 × $812.128 = $247,745.536
        Limit          12 × $20,000 = $240,000
        Grant          $240,000, the limit
        Change         +$2,000

      Coolabah: $3,740,000, protected
        Students       400
        Entitlement    $3,600,000
          primary      400 × 1 × $9,000 = $3,600,000
        Last year      $3,800,000, for an enrollment of 400
        Baseline       $3,800,000 × 400 / 400 = $3,800,000
        Floor          $3,800,000 - 400 × $150 = $3,740,000
        Capped amount  $3,800,000 + 400 × $812.128 = $4,124,851.20
        Grant          $3,740,000, the floor, which is above the entitlement
        Change         -$60,000

      Kurrajong: $900,000, at entitlement
        Students       100
        Entitlement    $900,000
          primary      100 × 1 × $9,000 = $900,000
        Last year      $890,000, for an enrollment of 100
        Baseline       $890,000 × 100 / 100 = $890,000
        Floor          $890,000 - 100 × $150 = $875,000
        Capped amount  $890,000 + 100 × $812.128 = $971,212.80
        Grant          $900,000, the entitlement, to the nearest dollar
        Change         +$10,000

      Mulga Creek: $253,200, held at floor
        Students       12
        Entitlement    $258,000
          primary      12 × 1 × $9,000 = $108,000
          allowance    $150,000, in full up to 15 students
        Last year      $255,000, for an enrollment of 12
        Baseline       ($255,000 - $150,000) × 12 / 12 + $150,000 = $255,000
        Floor          $255,000 - 12 × $150 = $253,200
        Capped amount  $255,000 + 12 × $812.128 = $264,745.536
        Limit          12 × $20,000 = $240,000
        Grant          $253,200, the floor, which is above the limit
        Change         -$1,800

      Quandong Siding: $0, closed
        Students   0
        Last year  $205,000, for an enrollment of 6
        Floor      $0, as the school has closed
        Grant      $0, as the school has closed
        Change     -$205,000

      Wattle East: $3,269,299, capped
        Students       371
        Entitlement    $3,339,000
          primary      371 × 1 × $9,000 = $3,339,000
        Last year      $3,000,000, for an enrollment of 375
        Baseline       $3,000,000 × 371 / 375 = $2,968,000
        Floor          $2,968,000 - 371 × $150 = $2,912,350
        Capped amount  $2,968,000 + 371 × $812.128 = $3,269,299.488
        Grant          $3,269,299, the capped amount, to the nearest dollar
        Change         +$269,299: -$32,000 for enrollment, +$301,299 for the transition

      """
  })
}
