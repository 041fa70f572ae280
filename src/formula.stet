// The new formula, which says what a school is entitled to before any protection or cap.

import ./fraction { Fraction, Positive, Quantity }
import ./ratio { Ratio, whole }

pub data School {
  name: Text,
  students: Positive,
  groups: List<Group>,
  allowance: Allowance?,
  last_year_grant: Quantity,
}

// The students who attract one weight. A student can be in several groups.
pub data Group { name: Text, students: Quantity, weight: Quantity }

// A small-school allowance, which falls in a straight line between two numbers of students.
pub data Allowance { amount: Quantity, full_up_to: Quantity, none_from: Quantity }
  where full_up_to.is_below(none_from), "full_up_to has to be less than none_from"

pub type Band = full | tapering | too_large

pub fn Allowance.band(self, students: Fraction) -> Band {
  if not @full_up_to.is_below(students) {
    :full
  } else if students.is_below(@none_from) {
    :tapering
  } else {
    :too_large
  }
}

pub fn Allowance.due(self, students: Fraction) -> Fraction {
  spec size = students.value()
  spec amount = @amount.value()
  spec low = @full_up_to.value()
  spec high = @none_from.value()
  claim if size.is_at_most(low) { result.value().equals(amount) }
  claim if high.is_at_most(size) { result.value().equals(whole(0)) }
  claim if not size.is_at_most(low) and not high.is_at_most(size) {
    result.value().times(high.minus(low)).equals(amount.times(high.minus(size)))
  }

  // The taper never charges a large school, or overpays a tiny one.
  claim whole(0).is_at_most(result.value()) and result.value().is_at_most(amount)

  match @band(students) {
    :full => @amount
    :tapering => {
      tapered = @amount.mul(@none_from.sub(students)).div(@none_from.sub(@full_up_to))
      proof ratio.adding_keeps_order(high, size.negated(), low.negated())
      proof share_is_within_amount(tapered.value(), amount, high.minus(size), high.minus(low))
      tapered
    }
    :too_large => Fraction.from_int(0)
  }
}

proof fn share_is_within_amount(share: Ratio, amount: Ratio, part: Ratio, span: Ratio) {
  require amount.top >= 0, part.top > 0, span.top > 0, part.is_at_most(span)
  require share.times(span).equals(amount.times(part))
  claim share.top >= 0 and share.is_at_most(amount)

  prove amount.times(part).is_at_most(amount.times(span)) by {
    if amount.top > 0 { ratio.scaling_keeps_order(part, span, amount) }
  }

  ratio.order_is_transitive(share.times(span), amount.times(part), amount.times(span))
  ratio.order_is_transitive(whole(0).times(span), amount.times(part), share.times(span))

  // Dividing by the span gives the upper bound.
  ratio.scaling_keeps_order(share, amount, span)

  // It gives the lower one too.
  ratio.scaling_keeps_order(whole(0), share, span)
}

pub fn Group.due(self, base_per_student: Fraction) -> Fraction {
  @students.mul(@weight).mul(base_per_student)
}

pub fn School.entitlement(self, base_per_student: Fraction) -> Fraction {
  var total = @allowance?.due(@students) else Fraction.from_int(0)
  for group in @groups { total = total.add(group.due(base_per_student)) }
  total
}
