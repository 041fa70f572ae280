// The arithmetic of fractions, as the claims speak of it. None of this is built into the program.

import big

pub spec data Ratio { top: Int, bottom: Int } where bottom > 0

pub spec fn whole(n: Int) -> Ratio { Ratio { top: n, bottom: 1 } }

// The number whose digits are those of `units`, with the last `places` of them after the point.
pub spec fn decimal(units: Int, places: Int) -> Ratio {
  Ratio { top: units, bottom: big.power(10, places) }
}

pub spec fn from_cents(cents: Int) -> Ratio { Ratio { top: cents, bottom: 100 } }

// The least number that rounds to `n`.
pub spec fn half_below(n: Int) -> Ratio { Ratio { top: 2 * n - 1, bottom: 2 } }

pub spec fn Ratio.negated(self) -> Ratio { Ratio { top: -@top, bottom: @bottom } }

pub spec fn Ratio.plus(self, other: Ratio) -> Ratio {
  Ratio { top: @top * other.bottom + other.top * @bottom, bottom: @bottom * other.bottom }
}

pub spec fn Ratio.minus(self, other: Ratio) -> Ratio { @plus(other.negated()) }

pub spec fn Ratio.times(self, other: Ratio) -> Ratio {
  Ratio { top: @top * other.top, bottom: @bottom * other.bottom }
}

pub spec fn Ratio.over(self, divisor: Ratio) -> Ratio {
  require divisor.top > 0

  Ratio { top: @top * divisor.bottom, bottom: @bottom * divisor.top }
}

pub spec fn Ratio.is_at_most(self, other: Ratio) -> Bool {
  @top * other.bottom <= other.top * @bottom
}

// Unlike `==`, this is true of 1/2 and 2/4.
pub spec fn Ratio.equals(self, other: Ratio) -> Bool {
  @is_at_most(other) and other.is_at_most(self)
}

// The nearest whole number. A half goes up.
pub spec fn Ratio.nearest(self) -> Int {
  claim (2 * result - 1) * @bottom <= 2 * @top < (2 * result + 1) * @bottom

  (2 * @top + @bottom).floor_div(2 * @bottom)
}

// The greatest whole number that isn't above it.
pub spec fn Ratio.rounded_down(self) -> Int {
  claim result * @bottom <= @top < (result + 1) * @bottom

  @top.floor_div(@bottom)
}

// The least whole number that isn't below it.
pub spec fn Ratio.ceiling(self) -> Int {
  claim (result - 1) * @bottom < @top <= result * @bottom

  -(-@top).floor_div(@bottom)
}

pub proof fn order_is_transitive(a: Ratio, b: Ratio, c: Ratio) {
  claim if a.is_at_most(b) and b.is_at_most(c) { a.is_at_most(c) }
}

pub proof fn equality_is_transitive(a: Ratio, b: Ratio, c: Ratio) {
  require a.equals(b), b.equals(c)
  claim a.equals(c)
}

pub proof fn adding_keeps_order(start: Ratio, a: Ratio, b: Ratio) {
  claim a.is_at_most(b) == start.plus(a).is_at_most(start.plus(b))
}

pub proof fn middle_is_not_below(low: Ratio, high: Ratio) {
  claim if low.is_at_most(high) { low.is_at_most(low.plus(high).over(whole(2))) }
}

pub proof fn adding_is_associative(a: Ratio, b: Ratio, c: Ratio) {
  claim a.plus(b).plus(c) == a.plus(b.plus(c))
}

pub proof fn subtracting_undoes_adding(total: Ratio, a: Ratio, b: Ratio) {
  require total.equals(a.plus(b))
  claim total.minus(a).equals(b)
}

pub proof fn scaling_distributes(a: Ratio, b: Ratio, factor: Ratio) {
  claim a.times(factor).plus(b.times(factor)).equals(a.plus(b).times(factor))
}

pub proof fn scaling_keeps_order(a: Ratio, b: Ratio, factor: Ratio) {
  require factor.top > 0
  claim a.is_at_most(b) == a.times(factor).is_at_most(b.times(factor))

  products_keep_order(a.top * b.bottom, b.top * a.bottom, factor.top * factor.bottom)
}

proof fn products_keep_order(a: Int, b: Int, factor: Int) {
  require factor > 0
  claim (a <= b) == (a * factor <= b * factor)
}

pub proof fn nearest_keeps_order(a: Ratio, b: Ratio) {
  claim if a.is_at_most(b) { a.nearest() <= b.nearest() }

  order_is_transitive(half_below(a.nearest()), a, b)
}

pub proof fn nearest_reaches(a: Ratio, n: Int) {
  claim (a.nearest() >= n) == half_below(n).is_at_most(a)
}

pub proof fn ceiling_keeps_order(a: Ratio, b: Ratio) {
  claim if a.is_at_most(b) { a.ceiling() <= b.ceiling() }

  order_is_transitive(a, b, whole(b.ceiling()))
}

pub proof fn nearest_is_at_most_ceiling(a: Ratio) { claim a.nearest() <= a.ceiling() }

pub proof fn equal_sums(a: Ratio, b: Ratio, c: Ratio, d: Ratio) {
  require a.equals(b), c.equals(d)
  claim a.plus(c).equals(b.plus(d))
}

pub proof fn equal_products(a: Ratio, b: Ratio, c: Ratio, d: Ratio) {
  require a.equals(b), c.equals(d)
  claim a.times(c).equals(b.times(d))
}

pub proof fn equal_quotients(a: Ratio, b: Ratio, c: Ratio, d: Ratio) {
  require a.equals(b), c.equals(d), c.top > 0, d.top > 0
  claim a.over(c).equals(b.over(d))
}

pub proof fn equals_compare_alike(a: Ratio, b: Ratio, c: Ratio, d: Ratio) {
  require a.equals(b), c.equals(d)
  claim a.is_at_most(c) == b.is_at_most(d)
}

pub proof fn equals_round_alike(a: Ratio, b: Ratio) {
  require a.equals(b)
  claim a.nearest() == b.nearest() and a.ceiling() == b.ceiling()

  nearest_keeps_order(a, b)
  ceiling_keeps_order(a, b)

  // The same holds the other way around.
  nearest_keeps_order(b, a)
  ceiling_keeps_order(b, a)  // So neither ceiling is above the other.
}

pub proof fn equals_round_down_alike(a: Ratio, b: Ratio) {
  require a.equals(b)
  claim a.rounded_down() == b.rounded_down()

  order_is_transitive(whole(a.rounded_down()), a, b)
  order_is_transitive(whole(b.rounded_down()), b, a)
}
