// The whole command, on schools files with margins, unseen characters, totals and repeats.
import server/scenarios
import ./main { example_policy, example_schools, headings, policy_with, refused, run_on, with_tool }

test "the example gets its usual report with a blank margin" with scenarios {
  with_margin = each(example_schools.replace("\n", ",\n"), ",,,,,,\n{example_schools}")
  with_tool(() => {
    usual = run_on(example_policy, example_schools)
    expect usual.exit_code == 0
    expect run_on(example_policy, with_margin) == usual
  })
}

test "margins may be anywhere, but have to be blank" with scenarios {
  rules = policy_with(budget: "30000", max_loss: "50", base: "1000", allowances: none)
  with_tool(() => {
    usual = run_on(rules, "school,last_year_grant,primary\nAcacia,12000,10\nBoronia,18000,20\n")
    expect headings(usual) == ["Acacia: $11,500, protected", "Boronia: $18,500, capped"]

    blank = ",,,,,,\n  \n,school,last_year_grant, ,primary,,\n"
      + ",Acacia,12000,,10, ,\n , \n,Boronia,18000,,20,,\n   \n"
    expect run_on(rules, blank) == usual

    filled = ",,,\nschool,last_year_grant,primary,\nAcacia,12000,10,\n  \nBoronia,18000,20,7\n"
    expect run_on(rules, filled)
      == refused(`schools.csv: line 5: "7" is in column 4, but that column has no name`)
  })
}

test "a blank line may come before the byte order mark" with scenarios {
  with_tool(() => {
    expect run_on(example_policy, "\n\u{feff}{example_schools}")
      == run_on(example_policy, example_schools)
  })
}

test "a blank line may come before the byte order mark of a quoted header" with scenarios {
  roll = "\n\u{feff}\"school\",last_year_grant,primary,allowance\nMulga Creek,238000,12,small\n"
  with_tool(() => {
    ran = run_on(policy_with(budget: `"236199.99"`), roll)
    expect ran.exit_code == 1 and ran.stderr == ""
    expect ran.stdout == """
      The protected floors are unaffordable, so no grants are made.

      Floors of 1 school     $236,200
      Reserve set aside            $0
      Budget              $236,199.99
      Shortfall                 $0.01

      Mulga Creek: a floor of $236,200
        Students     12
        Entitlement  $258,000
          primary    12 × 1 × $9,000 = $108,000
          allowance  $150,000, in full up to 15 students
        Last year    $238,000
        Floor        $238,000 - 12 × $150 = $236,200

      """
  })
}

test "a file with unseen characters and odd spaces gets the report of a clean one" with scenarios {
  rules = policy_with(budget: "5000000", loadings: `{"low_ses": 0.3}`)
  clean = """
    school,last_year_grant,last_year_students,primary,low_ses,allowance
    Dune Primary,100000,10,12,0,small
    Elm Park,150000,10,12,0,small
    Fig Tree,0.01,20,25,0,
    Gumnut,2790000,310,281,0,small
    """
  messy = "\n\u{feff}school,last_year_grant,last_year_students,primary\u{200b},low_ses,allowance\n"
    + "\"Dune\r\nPrimary\",100000\u{200b},10,12,0,small\n"
    + "\u{200e}Elm  Park,150000,10,\u{202a}12\u{202c},0,small\u{200b} \n"
    + "\u{200e},,,,,\n"
    + "Fig\tTree,0.01,20,25,0,\u{200b}\n"
    + "Gum\u{200b}nut,2790000,310,281,0,small\n"
  with_tool(() => {
    ran = run_on(rules, messy)
    expect headings(ran) == [
      "Dune Primary: $258,000, at entitlement",
      "Elm Park: $258,000, at entitlement",
      "Fig Tree: $225,000, at entitlement",
      "Gumnut: $2,539,000, at entitlement",
    ]
    expect ran == run_on(rules, clean)
  })
}

test "a space after a cell's closing quote is refused" with scenarios {
  roll = """
    school,last_year_grant,primary,allowance
    Box,1700000,210,
    "Mulga, Creek" ,238000,12,small
    """
  with_tool(() => {
    expect run_on(policy_with(budget: "5000000"), roll)
      == refused("schools.csv: line 3: there's text after a cell's closing quote")
  })
}

test "a total below the schools is refused, and makes no shortfall" with scenarios {
  with_tool(() => {
    expect run_on(example_policy, example_schools + "Total,22197000,1054.4,990.6,524,108,\n")
      == refused(`schools.csv: line 8: the row "Total" looks like a total, not a school`)
  })
}

test "an unseen character doesn't hide a repeated school, or a total" with scenarios {
  (row, message) = each(
    ("Mulga Creek\u{200b},297000,12,0,9,8,small_primary", `"Mulga Creek" is already on line 5`),
    (
      "Total\u{200e},22197000,1054.4,990.6,524,108,",
      `the row "Total" looks like a total, not a school`,
    ),
  )

  with_tool(() => {
    expect run_on(example_policy, "{example_schools}{row}\n")
      == refused("schools.csv: line 8: {message}")
  })
}

test "the spaces inside a name don't hide a repeated school" with scenarios {
  name = each("Mulga  Creek", "Mul\u{ad}ga \u{a0}Creek", "\"Mulga\nCreek\"")
  with_tool(() => {
    expect run_on(example_policy, "{example_schools}{name},297000,12,0,9,8,small_primary\n")
      == refused(`schools.csv: line 8: "Mulga Creek" is already on line 5`)
  })
}
