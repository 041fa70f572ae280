// The rule that gives one school its grant under a cap. It looks at no other school, which is why
// identical schools get identical grants, and why each can check its own from the published cap.

import big { Integer }
import ./baseline
import ./formula { Kind, School }
import ./fraction { Fraction, Positive, Quantity }
import ./ratio { Ratio, half_below, whole }

// Where a school stands between its baseline and the new formula. A new or a closed school has its
// entitlement for a floor, which is why no cap or limit touches it.
pub type Position {
  pub readonly kind: Kind,
  pub readonly students: Quantity,
  pub readonly baseline: Fraction,
  pub readonly entitlement: Quantity,
  pub readonly rounded_entitlement: Integer,
  pub readonly after_max_loss: Fraction,
  pub readonly floor: Integer,
  pub readonly grant_limit: Integer?,  // The floor outranks this.
}
  claim @rounded_entitlement.value() == @entitlement.value().nearest()
  claim @floor.value() == match @kind {
    :continuing => max(@after_max_loss.value().ceiling(), 0)
    :new | :closed => @entitlement.value().nearest()
  }
  claim if @kind is :continuing {
    @students.value().top > 0
  } else {
    @after_max_loss.value().top <= 0
  }

pub fn Position.new(
  school: School,
  entitlement: Quantity,
  max_loss: Quantity,
  max_grant: Positive? = none,
) -> Position {
  claim result.students == school.students and result.baseline.value() == baseline.exact(school)
  claim result.kind == school.kind() and result.entitlement == entitlement
  claim result.after_max_loss.value() == result.moved_by(max_loss.value().negated())
  claim result.has_limit_from(max_grant)

  start = baseline.of(school)
  after_max_loss = start.add(max_loss.neg().mul(school.students))
  kind = school.kind()
  floor = match kind {
    :continuing => larger(after_max_loss.ceiling(), Integer.from_int(0))
    :new | :closed => entitlement.nearest()
  }

  Position {
    kind,
    students: school.students,
    baseline: start,
    entitlement,
    rounded_entitlement: entitlement.nearest(),
    after_max_loss,
    floor,
    grant_limit: max_grant?.mul(school.students).rounded_down(),
  }
}

// Says that the limit is so much for each student, rounded down, or that there's none.
pub spec fn Position.has_limit_from(self, max_grant: Positive?) -> Bool {
  per_student = max_grant else return @grant_limit is none
  @grant_limit is some(most)
    and most.value() == per_student.value().times(@students.value()).rounded_down()
}

// The baseline, changed by so many dollars for each student.
pub spec fn Position.moved_by(self, per_student: Ratio) -> Ratio {
  @baseline.value().plus(per_student.times(@students.value()))
}

// The entitlement to the nearest dollar, or the limit if that's less.
pub spec fn Position.target(self) -> Int {
  rounded = @entitlement.value().nearest()
  if @grant_limit is some(most) { min(rounded, most.value()) } else { rounded }
}

pub spec fn Position.due_under(self, cap: Ratio) -> Int {
  max(@floor.value(), min(@target(), @moved_by(cap).nearest()))
}

pub spec fn Position.due_uncapped(self) -> Int { max(@floor.value(), @target()) }

// What the school would get if it had no limit, under the cap if there is one.
pub spec fn Position.due_without_limit(self, cap: Ratio?) -> Int {
  rounded = @entitlement.value().nearest()
  common = cap else return max(@floor.value(), rounded)
  max(@floor.value(), min(rounded, @moved_by(common).nearest()))
}

// Says that two schools have the same figures, however those are written.
pub spec fn Position.is_like(self, other: Position) -> Bool {
  @kind == other.kind
    and @students.value().equals(other.students.value())
    and @baseline.value().equals(other.baseline.value())
    and @entitlement.value().equals(other.entitlement.value())
}

pub fn Position.capped_amount(self, cap: Fraction) -> Fraction {
  claim result.value() == @moved_by(cap.value())

  @baseline.add(cap.mul(@students))
}

pub fn Position.grant_under(self, cap: Fraction) -> Integer {
  claim result.value() == @due_under(cap.value())

  // Rounding never takes a school past its maximum loss, or asks it to pay.
  claim @after_max_loss.value().is_at_most(whole(result.value())) and result.value() >= 0

  larger(@floor, smaller(@limited_entitlement(), @capped_amount(cap).nearest()))
}

pub fn Position.uncapped_grant(self) -> Integer {
  claim result.value() == @due_uncapped()

  larger(@floor, @limited_entitlement())
}

fn Position.limited_entitlement(self) -> read Integer {
  claim result.value() == @target()

  if @grant_limit is some(most) and most.compare(@rounded_entitlement) < 0 { return most }
  @rounded_entitlement
}

// Says that the school's grant under `cap` stays the same until the cap reaches `rise`, and then
// goes up by a dollar at most.
pub spec fn Position.holds_until(self, cap: Ratio, rise: Ratio) -> Bool {
  @due_under(cap) == @due_uncapped() or @moved_by(rise).is_at_most(half_below(@due_under(cap) + 1))
}

// Returns the lowest cap that pays the school more than `cap` does, or none if no cap would.
pub fn Position.next_rise(self, cap: Fraction) -> Fraction? {
  claim (result is none) == (@due_under(cap.value()) == @due_uncapped())
  claim if result is some(rise) { @holds_until(cap.value(), rise.value()) }
  claim if result is some(rise) { @due_under(rise.value()) > @due_under(cap.value()) }

  grant = @grant_under(cap)
  if grant.compare(@limited_entitlement()) >= 0 { return none }

  rise = @cap_for(Fraction { top: grant.mul_int(2).add_int(1), bottom: Integer.from_int(2) })
  proof ratio.nearest_reaches(@moved_by(rise.value()), grant.value() + 1)
  rise
}

// Returns the cap at which the school's capped amount is `amount`.
pub fn Position.cap_for(self, amount: Fraction) -> Fraction {
  proved require @kind is :continuing
  claim @moved_by(result.value()).equals(amount.value())

  gain = amount.sub(@baseline)
  cap = gain.div(@students)
  cap
}

fn larger(take a: Integer, take b: Integer) -> Integer {
  if a.compare(b) < 0 { b } else { a }
}

fn smaller(take a: Integer, take b: Integer) -> Integer {
  if a.compare(b) < 0 { a } else { b }
}

pub proof fn Position.higher_cap_never_pays_less(self, low: Ratio, high: Ratio) {
  claim if low.is_at_most(high) { @due_under(low) <= @due_under(high) }

  if @kind is :continuing { @move_keeps_order(low, high) }
  ratio.nearest_keeps_order(@moved_by(low), @moved_by(high))
}

pub proof fn Position.holds_below_rise(self, cap: Ratio, rise: Ratio, lower: Ratio) {
  require @holds_until(cap, rise), lower.is_at_most(rise)
  claim @holds_until(cap, lower)
  claim @due_under(lower) <= @due_under(cap) + if rise.is_at_most(lower) { 1 } else { 0 }

  if @kind is :continuing {
    next = @due_under(cap) + 1
    @move_keeps_order(lower, rise)  // The lower cap moves the school no further.
    @move_keeps_order(rise, lower)
    ratio.order_is_transitive(@moved_by(rise), half_below(next), @moved_by(lower))
    ratio.nearest_reaches(@moved_by(lower), next + 1)
  }
}

proof fn Position.move_keeps_order(self, a: Ratio, b: Ratio) {
  require @kind is :continuing
  claim a.is_at_most(b) == @moved_by(a).is_at_most(@moved_by(b))

  students = @students.value()
  ratio.scaling_keeps_order(a, b, students)
  ratio.adding_keeps_order(@baseline.value(), a.times(students), b.times(students))
}

pub proof fn Position.likes_are_paid_alike(
  self,
  other: Position,
  worst: Ratio,
  max_grant: Positive?,
  cap: Ratio,
) {
  require @after_max_loss.value() == @moved_by(worst)
  require other.after_max_loss.value() == other.moved_by(worst)
  require @has_limit_from(max_grant), other.has_limit_from(max_grant)
  claim if @is_like(other) {
    @due_under(cap) == other.due_under(cap) and @due_uncapped() == other.due_uncapped()
  }

  // Their floors, capped amounts, entitlements and limits are equal, so they round to the same
  // dollars.
  if @is_like(other) {
    @likes_move_alike(other, worst)
    @likes_move_alike(other, cap)
    ratio.equals_round_alike(@moved_by(worst), other.moved_by(worst))
    ratio.equals_round_alike(@moved_by(cap), other.moved_by(cap))
    ratio.equals_round_alike(@entitlement.value(), other.entitlement.value())
    if max_grant is some(amount) {
      (per_student, mine, theirs) = (amount.value(), @students.value(), other.students.value())
      ratio.equal_products(per_student, per_student, mine, theirs)
      ratio.equals_round_down_alike(per_student.times(mine), per_student.times(theirs))
    }
  }
}

proof fn Position.likes_move_alike(self, other: Position, per_student: Ratio) {
  require @is_like(other)
  claim @moved_by(per_student).equals(other.moved_by(per_student))

  // The moves are equal, and they start from equal baselines.
  ratio.equal_products(per_student, per_student, @students.value(), other.students.value())
  ratio.equal_sums(
    @baseline.value(),
    other.baseline.value(),
    per_student.times(@students.value()),
    per_student.times(other.students.value()),
  )
}
