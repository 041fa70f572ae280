import ./examples { any_of, number, policy_text, unseen_runs }

// Returns why the example is refused once `from` is changed to `to`.
fn refusal(from: Str, to: Str) -> Text {
  _ = read(policy_text.replace(from, to)) catch bad { return bad.message }
  "accepted"
}

test "a policy is read exactly" {
  policy = read(policy_text.replace("0.3", "0.30000000000000000000000001"))
  expect policy.terms().budget_cents.to_int() == 100_000_050
  expect policy.terms().set_aside_cents.to_int() == 200_000
  expect policy.weighted_columns() == ["primary", "secondary", "low_ses"]
  expect policy.loading_weights["low_ses"].equals(number("0.30000000000000000000000001"))
  expect policy.allowances["small"].none_from.equals(number("300"))
}

test "the reserve, the loadings and the allowances may be left out" {
  policy = read(
    `{"budget": 5, "max_loss_per_student": 0, "base_per_student": 1, "enrollment_weights": {"all": 1}}`
  )
  expect policy.terms().set_aside_cents.is_zero() and policy.weighted_columns() == ["all"]
}

test "a number that's out of range is refused" {
  expect refusal("150,", "-150,") == `"max_loss_per_student": can't be negative`
  expect refusal("1.25", "-1") == `"enrollment_weights.secondary": can't be negative`
  expect refusal(".50", ".505") == `"budget": can't have a fraction of a cent`
  expect refusal("2000", "-1") == `"reserve": can't be negative`
  expect refusal("2000", "1000001") == "the reserve is more than the budget"
  expect refusal("9000", "9e3") == `"base_per_student": must be a plain number, such as 1234.5`
  expect refusal("300", "15") == `"allowances.small": full_up_to has to be less than none_from`
}

test "wherever a number is needed, any other value is told to be one" {
  value = each("true", "false", "[]", "[1]", `{}`, `{"top": 1, "bottom": 2}`, `"many"`)
  for (field, written) in [
    ("budget", "1000000.50"),
    ("reserve", "2000"),
    ("max_loss_per_student", "150"),
    ("base_per_student", "9000"),
    ("enrollment_weights.secondary", "1.25"),
    ("loading_weights.low_ses", "0.3"),
    ("allowances.small.amount", "150000"),
    ("allowances.small.full_up_to", "15"),
    ("allowances.small.none_from", "300"),
  ] {
    name = field.cut_last('.').1 else field
    expect refusal("\"{name}\": {written}", "\"{name}\": {value}")
      == "\"{field}\": must be a plain number, such as 1234.5"
  }
}

test "the limit for each student is optional, and is read exactly" {
  expect read(policy_text).terms().max_grant_per_student is none

  written = each("0.001", `"0.001"`)
  policy =
    read(policy_text.replace(`"reserve"`, "\"max_grant_per_student\": {written}, \"reserve\""))
  expect policy.terms().max_grant_per_student?.equals(number("0.001")) == true
}

test "the limit for each student has to be a plain number that's more than 0" {
  for (values, reason) in [
    (["0", "0.00", "-0", "-20000"], "has to be more than 0"),
    (["2e4", `"$20,000"`, `""`, "true"], "must be a plain number, such as 1234.5"),
  ] {
    for value in values {
      expect limit_refusal(value) == "\"max_grant_per_student\": {reason}"
    }
  }

  expect limit_refusal("null") == `"max_grant_per_student": is null`
}

fn limit_refusal(value: Str) -> Text {
  refusal(`"reserve"`, "\"max_grant_per_student\": {value}, \"reserve\"")
}

test "where an object is needed, a number isn't asked for" {
  value = each("true", "[1]", "1")
  expect refusal(`{"low_ses": 0.3}`, value) == `"loading_weights": must be an object`
  expect refusal(`"small":`, "\"tiny\": {value}, \"small\":")
    == `"allowances.tiny": must be an object`
}

test "a name that's misspelled, missing or ambiguous is refused" {
  expect refusal("reserve", "reserves").contains("reserves")
  expect refusal(`"max_loss_per_student": 150,`, "") == `"max_loss_per_student": is needed`
  expect refusal("secondary", "primary").contains("primary")
  expect refusal("low_ses", "primary") == `the weight "primary" has the name of another column`
  expect refusal("low_ses", "school") == `the weight "school" has the name of another column`
  expect refusal("low_ses", "") == "a weight needs a name"
  expect refusal("small", "") == "an allowance needs a name"
  expect refusal(`"primary": 1, "secondary": 1.25`, "")
    == "enrollment_weights needs at least one weight"
}

test "no weight can have the name of the column for last year's students" {
  expect refusal(each("secondary", "low_ses"), "last_year_students")
    == `the weight "last_year_students" has the name of another column`
}

test "a name with a space at either end is refused, since no cell could match it" {
  expect refusal("small", "small ") == `the allowance "small " has a space at one end`
  expect refusal("small", " ") == "an allowance needs a name"
  expect refusal("low_ses", " low_ses") == `the weight " low_ses" has a space at one end`
}

test "so is a name with an unseen character at either end" (is_first: Bool) {
  (what, name) = each(("allowance", "small"), ("weight", "secondary"), ("weight", "low_ses"))
  mark = any_of(unseen_runs)
  marked = if is_first { "{mark}{name}" } else { "{name}{mark}" }
  expect refusal(name, marked) == "the {what} \"{marked}\" has an unseen character at one end"
  expect refusal(name, " {mark}").ends_with("{what} needs a name")
}

test "broken JSON is refused with its place" {
  expect refusal("2000,", "2000").contains("line 4")
  expect refusal("1.25", "1.25,,").contains("line 6")
}
