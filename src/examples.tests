// Short ways for the tests to make values.

import ./formula { Allowance, School }
import ./fraction { Fraction }
import ./numerals
import ./position { Position }

pub fn number(text: Str) -> Fraction { numerals.read(text) else panic("that's a number") }

pub fn over(top: Int, bottom: Int) -> Fraction {
  Fraction.from_int(top).div(Fraction.from_int(bottom))
}

pub fn small_school_allowance() -> Allowance {
  Allowance { amount: number("150000"), full_up_to: number("15"), none_from: number("300") }
}

pub fn school(students: Str, last_year_grant: Str, last_year_students: Str? = none) -> School {
  School {
    name: "A school",
    students: number(students),
    groups: [],
    allowance: none,
    last_year_grant: number(last_year_grant),
    last_year_students: if last_year_students is some(count) { number(count) } else { none },
  }
}

pub fn position(students: Str, last_year: Str, entitlement: Str, max_loss: Str = "10") -> Position {
  Position(school(students, last_year), number(entitlement), number(max_loss))
}

// A school of 10 students, whose floor is $100 less than last year's grant.
pub fn with_limit(max_grant: Str, last_year: Str, entitlement: Str) -> Position {
  Position(school("10", last_year), number(entitlement), number("10"), number(max_grant))
}

pub const policy_text = """
  \{
    "budget": 1000000.50,
    "reserve": 2000,
    "max_loss_per_student": 150,
    "base_per_student": 9000,
    "enrollment_weights": \{"primary": 1, "secondary": 1.25},
    "loading_weights": \{"low_ses": 0.3},
    "allowances": \{"small": \{"amount": 150000, "full_up_to": 15, "none_from": 300}}
  }
  """
