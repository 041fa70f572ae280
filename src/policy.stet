// Reads the policy file, which holds all that the schools have in common.

import json { Json }
import unicode
import ./allocation { Terms }
import ./formula { Allowance }
import ./fraction { Fraction, Positive, Quantity }
import ./ratio { from_cents }
import ./spacing

// Each weight is named after its column in the schools file. The enrollment columns add up to a
// school's students, and a loading's column counts some of those students again.
pub data Policy {
  budget: Money,
  reserve: Money = Fraction.from_int(0),
  max_loss_per_student: Quantity,
  max_grant_per_student: Positive? = none,
  base_per_student: Quantity,
  enrollment_weights: Map<Text, Quantity>,
  loading_weights: Map<Text, Quantity> = Map(),
  allowances: Map<Text, Allowance> = Map(),
}

pub Policy is Json { null_is_none = false }

pub type Money = Quantity where is_whole_cents(it), "can't have a fraction of a cent"

pub data BadPolicy { message: Text }

// The schools file's columns that aren't weights.
pub const name_column = "school"
pub const grant_column = "last_year_grant"
pub const last_year_students_column = "last_year_students"
pub const allowance_column = "allowance"

pub fn read(text: [u8]) -> Policy {
  claim if succeeds { result.reserve.value().is_at_most(result.budget.value()) }

  // Any text is either read or refused.
  claim terminates
  claim never panics except ["deep recursion"]

  policy = json.decode_strict<Policy>(text) catch e { fail BadPolicy { message: describe(e) } }
  if policy.fault() is some(message) { fail BadPolicy { message } }
  policy
}

// An error's own text is for logs, and leaves out the names of weights and allowances.
fn describe(e: json.Error) -> Text {
  if e.path.is_empty() { return "{e}" }

  // The library asks for a string because a Fraction is read from text. No field needs a real one.
  reason = if "{e.reason}" == "must be a string" { "{Fraction.misfit}" } else { "{e.reason}" }
  "\"{e.path}\": {reason}"
}

fn Policy.fault(self) -> Text? {
  if @budget.is_below(@reserve) { return "the reserve is more than the budget" }
  if @enrollment_weights.is_empty() { return "enrollment_weights needs at least one weight" }

  for name, _ in @allowances {
    if spacing.is_blank(name) { return "an allowance needs a name" }
    if padding_of(name) is some(what) { return "the allowance \"{name}\" has {what} at one end" }
  }

  var taken = Set<Text>.of([name_column, grant_column, last_year_students_column, allowance_column])
  for column in @weighted_columns() {
    if spacing.is_blank(column) { return "a weight needs a name" }
    if padding_of(column) is some(what) { return "the weight \"{column}\" has {what} at one end" }
    if not taken.add(column) {
      return "the weight \"{column}\" has the name of another column"
    }
  }

  none
}

// The schools file's cells are trimmed, so they can only match names that are too.
fn padding_of(name: Str) -> Text? {
  if unicode.trim(name) != name { return "a space" }
  if spacing.trim(name) != name { return "an unseen character" }
  none
}

pub fn Policy.weighted_columns(self) -> List<Text> {
  @enrollment_weights.keys() + @loading_weights.keys()
}

// Says that the terms are this policy's, to the cent.
pub spec fn Policy.sets(self, terms: Terms) -> Bool {
  from_cents(terms.budget_cents.value()).equals(@budget.value())
    and from_cents(terms.set_aside_cents.value()).equals(@reserve.value())
    and terms.max_loss_per_student == @max_loss_per_student
    and terms.max_grant_per_student == @max_grant_per_student
    and terms.base_per_student == @base_per_student
}

pub fn Policy.terms(self) -> Terms {
  claim @sets(result)

  Terms {
    budget_cents: in_cents(@budget).nearest(),
    set_aside_cents: in_cents(@reserve).nearest(),
    max_loss_per_student: @max_loss_per_student,
    max_grant_per_student: @max_grant_per_student,
    base_per_student: @base_per_student,
  }
}

fn in_cents(dollars: Fraction) -> Fraction { dollars.mul(Fraction.from_int(100)) }

fn is_whole_cents(dollars: Fraction) -> Bool {
  cents = in_cents(dollars)
  cents.equals(Fraction.of(cents.nearest()))
}
