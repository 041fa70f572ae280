// Finds the common cap on gains, in dollars per student.
//
// Grants are whole dollars, so their cost climbs in steps as the cap rises. The search is for the
// first step that the budget can't pay for.

import big { Integer }
import ./fraction { Fraction }
import ./position { Position }
import ./ratio { Ratio }

pub spec fn cost_under(positions: [Position], cap: Ratio) -> Int {
  positions.sum(position => position.due_under(cap))
}

pub spec fn cost_uncapped(positions: [Position]) -> Int {
  positions.sum(position => position.due_uncapped())
}

pub fn cost(positions: [Position], cap: Fraction) -> Integer {
  claim result.value() == cost_under(positions, cap.value())

  var total = Integer.from_int(0)
  for at, position in positions {
    invariant total.value() == cost_under(positions[..at], cap.value())

    total = total.add(position.grant_under(cap))
  }

  total
}

// The threshold is the lowest cap that's unaffordable. This also has what the caps just below it
// cost, and `below` is one of those, which shows that there's room for a decimal between the two.
pub data Threshold { cap: Fraction, cost_below: Integer, below: Fraction }

pub spec fn is_threshold(threshold: Threshold, positions: [Position], available: Int) -> Bool {
  spent = threshold.cost_below.value()
  spent <= available < cost_under(positions, threshold.cap.value()) <= spent + positions.size
    and cost_under(positions, threshold.below.value()) == spent
    and every cap: Fraction {
      threshold.cap.value().is_at_most(cap.value()) or cost_under(positions, cap.value()) <= spent
    }
}

pub fn find_threshold(
  positions: [Position],
  available: Integer,
  affordable_cap: Fraction,
) -> Threshold {
  proved require cost_under(positions, affordable_cap.value()) <= available.value()
  proved require available.value() < cost_uncapped(positions)
  claim is_threshold(result, positions, available.value())
  claim terminates
  claim never panics except ["deep recursion"]

  var low = affordable_cap, high = cap_that_holds_nobody_back(positions)
  loop {
    // The answer rests on `low` alone. `high` steers the search, and keeps it from going backward.
    invariant cost_under(positions, low.value()) <= available.value()
    invariant cost_under(positions, high.value()) > available.value()
    decreases available.value() - cost_under(positions, low.value())

    rise = next_rise(positions, low) else panic("the uncapped grants are unaffordable")
    if cost(positions, rise).compare(available) > 0 {
      proof cost_holds_below_rise(positions, low.value(), rise.value(), rise.value())
      prove every cap: Fraction {
        rise.value().is_at_most(cap.value())
          or cost_under(positions, cap.value()) <= cost_under(positions, low.value())
      } by {
        cost_holds_below_rise(positions, low.value(), rise.value(), cap.value())
      }

      return Threshold { cap: rise, cost_below: cost(positions, low), below: low }
    }

    // Taking one step at a time would get there too, but only after a step for each dollar.
    middle = rise.add(high).div(Fraction.from_int(2))

    // The rise is affordable and `high` isn't, so the middle is past the rise and pays at least as
    // much.
    proof cost_keeps_order(positions, high.value(), rise.value())
    proof ratio.middle_is_not_below(rise.value(), high.value())
    proof cost_keeps_order(positions, rise.value(), middle.value())

    if cost(positions, middle).compare(available) > 0 {
      (low, high) = (rise, middle)
    } else {
      low = middle
    }
  }
}

fn cap_that_holds_nobody_back(positions: [Position]) -> Fraction {
  claim cost_under(positions, result.value()) == cost_uncapped(positions)

  var highest = Fraction.from_int(0)
  for at, position in positions {
    invariant every done in positions[..at] {
      done.due_under(highest.value()) == done.due_uncapped()
    }

    if position.kind is not :continuing { continue }

    needed = position.cap_for(position.entitlement)

    // That cap pays the school its rounded entitlement, and so does any higher one.
    proof ratio.equals_round_alike(position.moved_by(needed.value()), position.entitlement.value())
    proof position.higher_cap_never_pays_less(needed.value(), highest.value())
    if highest.is_below(needed) {
      prove every done in positions[..at] {
        done.due_under(needed.value()) == done.due_uncapped()
      } by {
        done.higher_cap_never_pays_less(highest.value(), needed.value())
      }

      highest = needed
    }
  }

  highest
}

// Returns the lowest cap that pays any school more than `cap` does, or none if no cap would.
fn next_rise(positions: [Position], cap: Fraction) -> Fraction? {
  claim if result is some(rise) { all_hold_until(positions, cap.value(), rise.value()) }
  claim if result is some(rise) {
    cost_under(positions, rise.value()) > cost_under(positions, cap.value())
  } else {
    cost_under(positions, cap.value()) == cost_uncapped(positions)
  }

  var lowest: Fraction? = none
  for at, position in positions {
    invariant if lowest is some(so_far) {
      all_hold_until(positions[..at], cap.value(), so_far.value())
        and any_is_paid_more(positions, cap.value(), so_far.value())
    } else {
      every done in positions[..at] { done.due_under(cap.value()) == done.due_uncapped() }
    }

    rise = position.next_rise(cap) else continue
    if lowest is some(so_far) {
      if not rise.is_below(so_far) {
        proof position.holds_below_rise(cap.value(), rise.value(), so_far.value())
        continue
      }

      proof cost_holds_below_rise(positions[..at], cap.value(), so_far.value(), rise.value())
    }

    lowest = rise
  }

  proof if lowest is some(rise) { one_rise_costs_more(positions, cap.value(), rise.value()) }
  lowest
}

spec fn any_is_paid_more(positions: [Position], cap: Ratio, rise: Ratio) -> Bool {
  any position in positions { position.due_under(rise) > position.due_under(cap) }
}

proof fn one_rise_costs_more(positions: [Position], cap: Ratio, rise: Ratio) {
  require any_is_paid_more(positions, cap, rise)
  claim cost_under(positions, rise) > cost_under(positions, cap)

  if positions.last() is some(last) {
    others = positions[..positions.size - 1]
    last.higher_cap_never_pays_less(cap, rise)
    last.higher_cap_never_pays_less(rise, cap)
    cost_keeps_order(others, cap, rise)
    if last.due_under(rise) <= last.due_under(cap) {
      one_rise_costs_more(others, cap, rise)
      cost_keeps_order(others, rise, cap)
    }
  }
}

spec fn all_hold_until(positions: [Position], cap: Ratio, rise: Ratio) -> Bool {
  every position in positions { position.holds_until(cap, rise) }
}

proof fn cost_holds_below_rise(positions: [Position], cap: Ratio, rise: Ratio, lower: Ratio) {
  require all_hold_until(positions, cap, rise)
  claim if lower.is_at_most(rise) { all_hold_until(positions, cap, lower) }
  claim if lower.is_at_most(rise) {
    cost_under(positions, lower)
      <= cost_under(positions, cap) + if rise.is_at_most(lower) { positions.size } else { 0 }
  }

  if lower.is_at_most(rise) and positions.last() is some(last) {
    last.holds_below_rise(cap, rise, lower)
    cost_holds_below_rise(positions[..positions.size - 1], cap, rise, lower)
  }
}

pub proof fn cost_keeps_order(positions: [Position], low: Ratio, high: Ratio) {
  claim if low.is_at_most(high) { cost_under(positions, low) <= cost_under(positions, high) }

  if positions.last() is some(last) {
    last.higher_cap_never_pays_less(low, high)
    cost_keeps_order(positions[..positions.size - 1], low, high)
  }
}
