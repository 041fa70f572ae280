import ./examples { number, over, small_school_allowance }
import ./formula { Group }

fn without_allowance(grant: Str, from: Str, to: Str) -> School {
  examples.school(to, grant, last_year_students: from)
}

fn with_allowance(grant: Str, from: Str, to: Str) -> School {
  School { ..without_allowance(grant, from, to), allowance: small_school_allowance() }
}

test "without last year's students, the baseline is last year's grant" {
  school = School { ..examples.school("12", "297000.10"), allowance: small_school_allowance() }
  expect of(school) == number("297000.10")
}

test "a grant follows the students, and isn't rounded" {
  expect of(without_allowance("2600000", from: "300", to: "333")).equals(number("2886000"))
  expect of(without_allowance("2700000", from: "280", to: "220")).equals(over(14_850_000, 7))
}

test "an allowance follows its taper, and isn't scaled" {
  expect of(with_allowance("297000", from: "12", to: "8")).equals(number("248000"))
  expect of(with_allowance("1200000", from: "120.4", to: "150")).equals(over(8_328_000_000, 5719))
  expect of(with_allowance("2790000", from: "310", to: "281")).equals(number("2539000"))
  expect of(with_allowance("2539000", from: "281", to: "310")).equals(number("2790000"))
}

test "a grant that's less than the old allowance is scaled whole" {
  expect of(with_allowance("149999.99", from: "10", to: "12")).equals(number("179999.988"))
  expect of(with_allowance("150000", from: "10", to: "12")).equals(number("150000"))
}

// The allowance is full up to 15 students, and ends at 300.
fn each_size() -> Str { each("0.1", "15", "15.01", "120.4", "299.9", "300", "850") }

// A third of its students attract a loading.
fn of_size(size: Str, has_allowance: Bool) -> School {
  School {
    ..examples.school(size, "0"),
    groups: [
      Group { name: "primary", students: number(size), weight: number("1.25") },
      Group { name: "low_ses", students: number(size).mul(over(1, 3)), weight: number("0.3") },
    ],
    allowance: if has_allowance { small_school_allowance() } else { none },
  }
}

test "a change in enrollment alone is neither a gain nor a loss" {
  (base, has_allowance) = (number("9000.10"), each(false, true))
  earlier = of_size(each_size(), has_allowance)
  school = School {
    ..of_size(each_size(), has_allowance),
    last_year_grant: earlier.entitlement(base),
    last_year_students: earlier.students,
  }

  expect of(school).equals(school.entitlement(base))
}

test "if the students haven't changed, the baseline is last year's grant" {
  (grant, size) = (each("0", "149999.99", "150000", "3500000.01"), each_size())
  expect of(with_allowance(grant, from: size, to: size)).equals(number(grant))
}
