// Chooses the cap to publish: the shortest decimal that pays out all that the budget can.

import big { Integer }
import ./cap { Threshold, cost, cost_under, is_threshold }
import ./fraction { Fraction }
import ./numerals
import ./position { Position }
import ./ratio { Ratio, decimal }

// A cap needs no more places than there are bits in two of `big`'s numbers.
pub type Places = Int where 0 <= it <= 1 << 55

// 12.75 has 1275 units and 2 places.
pub data PublishedCap { units: Integer, places: Places }

pub spec fn PublishedCap.value(self) -> Ratio { decimal(@units.value(), @places) }

pub fn PublishedCap.per_student(self) -> Fraction {
  claim result.value() == @value()

  Fraction.decimal(@units, @places)
}

// This has just the decimals that are needed, so it may be $12.5.
pub PublishedCap is Shown {
  fn text(self) -> Text {
    size = numerals.readable(Fraction.decimal(@units.abs(), @places))
    if @units.sign() < 0 { "-${size}" } else { "${size}" }
  }
}

// Says that no cap with this many decimals makes the grants add up to `total`.
pub spec fn is_too_few(places: Int, positions: [Position], total: Int) -> Bool {
  every units: Integer {
    cost_under(positions, decimal(units.value(), places)) != total
  }
}

// Says that no higher cap with as many decimals makes the grants add up to `total` or less.
pub spec fn PublishedCap.is_highest(self, positions: [Position], total: Int) -> Bool {
  every units: Integer {
    if units.value() > @units.value() {
      cost_under(positions, decimal(units.value(), @places)) > total
    }
  }
}

pub fn shortest_cap(positions: [Position], threshold: Threshold) -> PublishedCap {
  spec spent = threshold.cost_below.value()
  proved require is_threshold(threshold, positions, spent)
  claim cost_under(positions, result.value()) == spent
  claim every fewer in 0..result.places { is_too_few(fewer, positions, spent) }
  claim result.is_highest(positions, spent)
  claim terminates
  claim never panics except ["deep recursion"]

  // The caps that cost this much are a range that ends at the threshold, so enough places reach
  // into it.
  spec enough =
    threshold.cap.bottom.magnitude.bit_length() + threshold.below.bottom.magnitude.bit_length()
  proof bits_are_enough_places(threshold.cap.bottom, threshold.below.bottom)
  var places: Places = 0
  loop {
    invariant places <= enough
    decreases enough - places

    // Every shorter cap has been ruled out.
    invariant every fewer in 0..places { is_too_few(fewer, positions, spent) }

    candidate = just_below(threshold.cap, places)
    prove every units: Integer {
      if units.value() > candidate.units.value() {
        cost_under(positions, decimal(units.value(), places)) > spent
      }
    } by {
      // Any higher one has reached the threshold, and pays too much.
      cap.cost_keeps_order(positions, threshold.cap.value(), decimal(units.value(), places))
    }

    if cost(positions, candidate.per_student()).compare(threshold.cost_below) == 0 {
      return candidate
    }

    prove every units: Integer {
      cost_under(positions, decimal(units.value(), places)) != spent
    } by {
      // One that's no higher than the candidate pays too little.
      cap.cost_keeps_order(positions, decimal(units.value(), places), candidate.value())
    }

    // With enough places, the candidate would have been in the range.
    prove places < enough by {
      if places == enough {
        fine_step_stays_above(
          threshold.below.value(),
          threshold.cap.value(),
          candidate.units.value(),
          big.power(10, places),
        )
        cap.cost_keeps_order(positions, threshold.below.value(), candidate.value())
      }
    }

    places += 1
  }
}

// Returns the highest cap with this many places that's less than `threshold`.
fn just_below(threshold: Fraction, places: Places) -> PublishedCap {
  claim result.places == places and not threshold.value().is_at_most(result.value())
  claim threshold.value().is_at_most(decimal(result.units.value() + 1, places))
  claim every units: Integer {
    decimal(units.value(), places).is_at_most(result.value())
      or threshold.value().is_at_most(decimal(units.value(), places))
  }

  scale = Fraction.of(Integer.from_int(10).pow(places))
  PublishedCap { units: threshold.mul(scale).ceiling().sub_int(1), places }
}

// Two different fractions are at least 1 / (the product of their bottoms) apart.
proof fn fine_step_stays_above(low: Ratio, high: Ratio, units: Int, scale: Int) {
  require not high.is_at_most(low), scale >= low.bottom * high.bottom
  require high.is_at_most(Ratio { top: units + 1, bottom: scale })
  claim low.is_at_most(Ratio { top: units, bottom: scale })
}

proof fn bits_are_enough_places(a: Integer, b: Integer) {
  require a.value() > 0, b.value() > 0

  spec bits = a.magnitude.bit_length() + b.magnitude.bit_length()
  claim a.value() * b.value() <= big.power(10, bits)

  big.exponents_add(2, a.magnitude.bit_length(), b.magnitude.bit_length())
  tens_outgrow_twos(bits)
}

proof fn tens_outgrow_twos(n: Int) { claim big.power(2, n) <= big.power(10, n) }
