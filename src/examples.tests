// Short ways for the tests to make values.

import sim
import unicode
import ./formula { Allowance, School }
import ./fraction { Fraction, Positive }
import ./numerals
import ./position { Position }

pub fn number(text: Str) -> Fraction { numerals.read(text) else panic("that's a number") }

pub fn over(top: Int, bottom: Int) -> Fraction {
  Fraction.from_int(top).div(Fraction.from_int(bottom))
}

pub fn small_school_allowance() -> Allowance {
  Allowance { amount: number("150000"), full_up_to: number("15"), none_from: number("300") }
}

pub fn school(students: Str, last_year_grant: Str, last_year_students: Str? = none) -> School {
  School {
    name: "A school",
    students: number(students),
    groups: [],
    allowance: none,
    last_year_grant: number(last_year_grant),
    last_year_students: if last_year_students is some(count) { number(count) } else { none },
  }
}

// Its floor is $10 for each student less than last year's grant.
pub fn position(
  students: Str,
  last_year: Str,
  entitlement: Str,
  max_grant: Str? = none,
) -> Position {
  per_student: Positive? = if max_grant is some(amount) { number(amount) } else { none }
  Position(school(students, last_year), number(entitlement), number("10"), per_student)
}

// A school of 10 students, whose floor is $100 less than last year's grant.
pub fn with_limit(max_grant: Str, last_year: Str, entitlement: Str) -> Position {
  position("10", last_year, entitlement, max_grant)
}

// The floors are $970, $1,930 and $2,901. With no cap or limit, the grants cost $7,501.
pub fn two_gainers_and_a_loser(max_grant: Str? = none) -> List<Position> {
  [
    position("3", last_year: "1000", entitlement: "1600", max_grant),
    position("7", last_year: "2000", entitlement: "3000", max_grant),
    position("10", last_year: "3000.01", entitlement: "2000", max_grant),
  ]
}

// Returns the characters that have a Unicode property, with a list for each run of them.
fn runs_of(property: Str) -> List<List<Text>> {
  ends = unicode.property_ranges(property) else panic("that's a property")
  ends.chunks(2).map(run => List.filled_by(run[1] - run[0] + 1, at => {
    character = Char.of(u32(run[0] + at)) else panic("that's a character")
    "{character}"
  }))
}

pub const unseen_runs = runs_of("Default_Ignorable_Code_Point")
pub const space_runs = runs_of("White_Space")

// Draws the run first, since most unseen characters are in one long run that's hardly used.
pub fn any_of(runs: [List<Text>]) -> Text { sim.one_of(runs[Sim.below(runs.size)]) }

// Draws up to three spaces or unseen characters.
pub fn any_padding() -> Text {
  List
    .filled_by(Sim.below(4), _ => any_of(if Sim.below(2) == 0 { unseen_runs } else { space_runs }))
    .join("")
}

pub const policy_text = """
  \{
    "budget": 1000000.50,
    "reserve": 2000,
    "max_loss_per_student": 150,
    "base_per_student": 9000,
    "enrollment_weights": \{"primary": 1, "secondary": 1.25},
    "loading_weights": \{"low_ses": 0.3},
    "allowances": \{"small": \{"amount": 150000, "full_up_to": 15, "none_from": 300}}
  }
  """
