// The new formula, which says what a school is entitled to before any protection or cap.

import ./fraction { Fraction, Quantity }
import ./ratio { Ratio, whole }

pub data School {
  name: Text,
  students: Quantity,
  groups: List<Group>,
  allowance: Allowance?,
  last_year_grant: Quantity,
  last_year_students: Quantity? = none,  // The schools file needn't give these.
} where has_students(students, last_year_students)

pub fn has_students(this_year: Quantity, last_year: Quantity?) -> Bool {
  this_year.sign() > 0 or (last_year is some(earlier) and earlier.sign() > 0)
}

pub type Kind = continuing | new | closed

pub spec fn School.is_new(self) -> Bool {
  @last_year_students is some(earlier) and earlier.value().top == 0
}

pub spec fn School.is_closed(self) -> Bool { @students.value().top == 0 }

pub fn School.kind(self) -> Kind {
  claim (result is :new) == @is_new()
  claim (result is :closed) == @is_closed()

  if @students.sign() == 0 {
    :closed
  } else if @last_year_students?.sign() == 0 {
    :new
  } else {
    :continuing
  }
}

// The students who attract one weight. A student can be in several groups.
pub data Group { name: Text, students: Quantity, weight: Quantity }

// A small-school allowance, which falls in a straight line between two numbers of students.
pub data Allowance { amount: Quantity, full_up_to: Quantity, none_from: Quantity }
  where full_up_to.is_below(none_from), "full_up_to has to be less than none_from"

pub type Band = full | tapering | too_large

pub fn Allowance.band(self, students: Fraction) -> Band {
  if not @full_up_to.is_below(students) {
    :full
  } else if students.is_below(@none_from) {
    :tapering
  } else {
    :too_large
  }
}

// The allowance of a school of this size.
pub spec fn Allowance.at(self, size: Ratio) -> Ratio {
  (low, high) = (@full_up_to.value(), @none_from.value())
  if size.is_at_most(low) { return @amount.value() }
  if high.is_at_most(size) { return whole(0) }
  @amount.value().times(high.minus(size)).over(high.minus(low))
}

pub fn Allowance.due(self, students: Fraction) -> Fraction {
  spec size = students.value()
  spec amount = @amount.value()
  spec low = @full_up_to.value()
  spec high = @none_from.value()
  claim result.value() == @at(size)
  claim if size.is_at_most(low) { result.value().equals(amount) }
  claim if high.is_at_most(size) { result.value().equals(whole(0)) }
  claim if not size.is_at_most(low) and not high.is_at_most(size) {
    result.value().times(high.minus(low)).equals(amount.times(high.minus(size)))
  }

  // The taper never charges a large school, or overpays a tiny one.
  claim whole(0).is_at_most(result.value()) and result.value().is_at_most(amount)

  match @band(students) {
    :full => @amount
    :tapering => {
      tapered = @amount.mul(@none_from.sub(students)).div(@none_from.sub(@full_up_to))
      proof ratio.adding_keeps_order(high, size.negated(), low.negated())
      proof share_is_within_amount(tapered.value(), amount, high.minus(size), high.minus(low))
      tapered
    }
    :too_large => Fraction.from_int(0)
  }
}

proof fn share_is_within_amount(share: Ratio, amount: Ratio, part: Ratio, span: Ratio) {
  require amount.top >= 0, part.top > 0, span.top > 0, part.is_at_most(span)
  require share.times(span).equals(amount.times(part))
  claim share.top >= 0 and share.is_at_most(amount)

  // The part is at most the span, and scaling both by the amount keeps that so.
  prove amount.times(part).is_at_most(amount.times(span)) by {
    if amount.top > 0 { ratio.scaling_keeps_order(part, span, amount) }
  }

  ratio.order_is_transitive(whole(0).times(span), amount.times(part), share.times(span))

  // Dividing by the span gives the upper bound.
  ratio.scaling_keeps_order(share, amount, span)

  // It gives the lower one too.
  ratio.scaling_keeps_order(whole(0), share, span)
}

pub spec fn head_count(groups: [Group]) -> Ratio {
  last = groups.last() else return whole(0)
  head_count(groups[..groups.size - 1]).plus(last.students.value())
}

pub fn students_in(groups: [Group]) -> Quantity {
  claim result.value() == head_count(groups)

  var total = Fraction.from_int(0)
  for at, group in groups {
    invariant total.value() == head_count(groups[..at])
    invariant total.value().top >= 0

    total = total.add(group.students)
  }

  total
}

pub spec fn Group.weighted_students(self) -> Ratio { @students.value().times(@weight.value()) }

pub spec fn weighted_students(groups: [Group]) -> Ratio {
  claim result.top >= 0

  last = groups.last() else return whole(0)
  weighted_students(groups[..groups.size - 1]).plus(last.weighted_students())
}

pub spec fn School.allowance_at(self, size: Ratio) -> Ratio {
  if @allowance is some(allowance) { allowance.at(size) } else { whole(0) }
}

spec fn School.allowance_due(self) -> Ratio { @allowance_at(@students.value()) }

pub fn School.allowance_for(self, students: Fraction) -> Fraction {
  claim result.value() == @allowance_at(students.value())

  @allowance?.due(students) else Fraction.from_int(0)
}

// The formula: the allowance, and the base amount for each weighted student.
pub spec fn School.exact_entitlement(self, base: Ratio) -> Ratio {
  if @is_closed() { return whole(0) }
  @allowance_due().plus(weighted_students(@groups).times(base))
}

pub fn Group.due(self, base_per_student: Fraction) -> Fraction {
  claim result.value() == @weighted_students().times(base_per_student.value())

  @students.mul(@weight).mul(base_per_student)
}

pub fn School.entitlement(self, base_per_student: Fraction) -> Fraction {
  spec base = base_per_student.value()
  claim result.value().equals(@exact_entitlement(base))

  // No school is charged.
  claim if base.top >= 0 { result.value().top >= 0 }

  // Otherwise it would be small enough for its whole allowance.
  if @kind() is :closed { return Fraction.from_int(0) }

  var total = @allowance_for(@students)
  for at, group in @groups {
    spec done = weighted_students(@groups[..at])

    invariant total.value().equals(@allowance_due().plus(done.times(base)))
    invariant if base.top >= 0 { total.value().top >= 0 }

    proof one_more_group(total.value(), @allowance_due(), done, group.weighted_students(), base)
    total = total.add(group.due(base_per_student))
  }

  total
}

proof fn one_more_group(total: Ratio, allowance: Ratio, done: Ratio, next: Ratio, base: Ratio) {
  require total.equals(allowance.plus(done.times(base)))
  claim total.plus(next.times(base)).equals(allowance.plus(done.plus(next).times(base)))

  (earlier, added, both) = (done.times(base), next.times(base), done.plus(next).times(base))
  ratio.equal_sums(total, allowance.plus(earlier), added, added)
  ratio.adding_is_associative(allowance, earlier, added)

  // Paying the base to each group comes to the same as paying it to all of them together.
  ratio.scaling_distributes(done, next, base)
  ratio.equal_sums(allowance, allowance, earlier.plus(added), both)
}

// Says that two schools have the same figures, however those are written. Names don't count.
pub spec fn School.is_like(self, other: School) -> Bool {
  @students.value().equals(other.students.value())
    and @last_year_grant.value().equals(other.last_year_grant.value())
    and are_like_enrollments(@last_year_students, other.last_year_students)
    and are_like_groups(@groups, other.groups)
    and are_like_allowances(@allowance, other.allowance)
}

pub spec fn are_like_enrollments(first: Quantity?, second: Quantity?) -> Bool {
  a = first else return second is none
  second is some(b) and a.value().equals(b.value())
}

pub spec fn are_like_groups(first: [Group], second: [Group]) -> Bool {
  have_like_counts(first, second)
    and every at, group in first { group.weight.value().equals(second[at].weight.value()) }
}

pub spec fn have_like_counts(first: [Group], second: [Group]) -> Bool {
  first.size == second.size
    and every at, group in first { group.students.value().equals(second[at].students.value()) }
}

pub spec fn are_like_allowances(first: Allowance?, second: Allowance?) -> Bool {
  a = first else return second is none
  b = second else return false
  a.amount.value().equals(b.amount.value())
    and a.full_up_to.value().equals(b.full_up_to.value())
    and a.none_from.value().equals(b.none_from.value())
}

pub proof fn School.likes_are_entitled_alike(self, other: School, base: Ratio) {
  require @is_like(other)
  claim @exact_entitlement(base).equals(other.exact_entitlement(base))

  @likes_get_like_allowances(other, @students.value(), other.students.value())
  (mine, theirs) = (weighted_students(@groups), weighted_students(other.groups))
  like_groups_weigh_alike(@groups, other.groups)
  ratio.equal_sums(@allowance_due(), other.allowance_due(), mine.times(base), theirs.times(base))
}

pub proof fn School.likes_get_like_allowances(self, other: School, size: Ratio, other_size: Ratio) {
  require are_like_allowances(@allowance, other.allowance), size.equals(other_size)
  claim @allowance_at(size).equals(other.allowance_at(other_size))

  if @allowance is some(a) and other.allowance is some(b) {
    like_allowances_pay_alike(a, b, size, other_size)
  }
}

pub proof fn like_counts_add_up_alike(first: [Group], second: [Group]) {
  require have_like_counts(first, second)
  claim head_count(first).equals(head_count(second))

  if first.last() is some(a) and second.last() is some(b) {
    (before_a, before_b) = (first[..first.size - 1], second[..second.size - 1])
    like_counts_add_up_alike(before_a, before_b)
    ratio.equal_sums(
      head_count(before_a),
      head_count(before_b),
      a.students.value(),
      b.students.value(),
    )
  }
}

proof fn like_groups_weigh_alike(first: [Group], second: [Group]) {
  require are_like_groups(first, second)
  claim weighted_students(first).equals(weighted_students(second))

  if first.last() is some(a) and second.last() is some(b) {
    (before_a, before_b) = (first[..first.size - 1], second[..second.size - 1])
    like_groups_weigh_alike(before_a, before_b)
    ratio.equal_products(a.students.value(), b.students.value(), a.weight.value(), b.weight.value())
    ratio.equal_sums(
      weighted_students(before_a),
      weighted_students(before_b),
      a.weighted_students(),
      b.weighted_students(),
    )
  }
}

proof fn like_allowances_pay_alike(a: Allowance, b: Allowance, size_a: Ratio, size_b: Ratio) {
  require are_like_allowances(a, b), size_a.equals(size_b)
  claim a.at(size_a).equals(b.at(size_b))

  (low_a, high_a) = (a.full_up_to.value(), a.none_from.value())
  (low_b, high_b) = (b.full_up_to.value(), b.none_from.value())

  // They're in the same band.
  ratio.equals_compare_alike(size_a, size_b, low_a, low_b)
  ratio.equals_compare_alike(high_a, high_b, size_a, size_b)

  // If that's the taper, they're as far along it.
  (part_a, part_b) = (high_a.minus(size_a), high_b.minus(size_b))
  (amount_a, amount_b) = (a.amount.value(), b.amount.value())

  // The parts that are left are equal, and so are the spans.
  ratio.equal_sums(high_a, high_b, size_a.negated(), size_b.negated())
  ratio.equal_sums(high_a, high_b, low_a.negated(), low_b.negated())
  ratio.equal_products(amount_a, amount_b, part_a, part_b)
  ratio.equal_quotients(
    amount_a.times(part_a),
    amount_b.times(part_b),
    high_a.minus(low_a),
    high_b.minus(low_b),
  )
}
