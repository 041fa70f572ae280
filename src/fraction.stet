// Exact fractions of any size. A taper divides by a number of students, so decimals aren't enough.

import big { Integer }
import ./numerals
import ./ratio { Ratio, decimal, whole }

// A fraction isn't kept in its lowest terms, so compare two with `is_below` or `equals`.
pub data Fraction { top: Integer, bottom: Integer } where bottom.sign() > 0

pub Fraction is Shown, FromText {
  is_number = true
  misfit = "must be a plain number, such as 1234.5"
  fn text(self) -> Text { numerals.exact(self) }
  fn read(text: Str) -> Fraction? {
    claim (result is not none) == numerals.is_plain(text)
    claim if result is some(number) { number.value() == numerals.meaning(text) }

    numerals.read(text)
  }
}

pub type Quantity = Fraction where it.sign() >= 0, "can't be negative"
pub type Positive = Fraction where it.sign() > 0, "has to be more than 0"

pub spec fn Fraction.value(self) -> Ratio { Ratio { top: @top.value(), bottom: @bottom.value() } }

pub fn Fraction.of(n: Integer) -> Fraction {
  claim result.value() == whole(n.value())

  Fraction { top: n, bottom: Integer.from_int(1) }
}

pub fn Fraction.from_int(n: Int) -> Fraction {
  claim result.value() == whole(n)

  Fraction.of(Integer.from_int(n))
}

pub fn Fraction.decimal(units: Integer, places: Size) -> Fraction {
  claim result.value() == decimal(units.value(), places)

  Fraction { top: units, bottom: Integer.from_int(10).pow(places) }
}

pub fn Fraction.sign(self) -> Int {
  claim result == @top.value().sign()

  @top.sign()
}

pub fn Fraction.neg(self) -> Fraction {
  claim result.value() == @value().negated()

  Fraction { top: @top.neg(), bottom: @bottom }
}

pub fn Fraction.add(self, other: Fraction) -> Fraction {
  claim result.value() == @value().plus(other.value())

  Fraction {
    top: @top.mul(other.bottom).add(other.top.mul(@bottom)),
    bottom: @bottom.mul(other.bottom),
  }
}

pub fn Fraction.sub(self, other: Fraction) -> Fraction {
  claim result.value() == @value().minus(other.value())

  @add(other.neg())
}

pub fn Fraction.mul(self, other: Fraction) -> Fraction {
  claim result.value() == @value().times(other.value())

  Fraction { top: @top.mul(other.top), bottom: @bottom.mul(other.bottom) }
}

pub fn Fraction.div(self, divisor: Fraction) -> Fraction {
  require divisor.sign() > 0
  claim result.value() == @value().over(divisor.value())
  claim result.value().times(divisor.value()).equals(@value())

  Fraction { top: @top.mul(divisor.bottom), bottom: @bottom.mul(divisor.top) }
}

pub fn Fraction.is_below(self, other: Fraction) -> Bool {
  claim result == not other.value().is_at_most(@value())

  @top.mul(other.bottom).compare(other.top.mul(@bottom)) < 0
}

pub fn Fraction.equals(self, other: Fraction) -> Bool {
  claim result == @value().equals(other.value())

  not @is_below(other) and not other.is_below(self)
}

// A half goes up.
pub fn Fraction.nearest(self) -> Integer {
  claim result.value() == @value().nearest()

  divide_down(@top.mul_int(2).add(@bottom), @bottom.mul_int(2))
}

pub fn Fraction.rounded_down(self) -> Integer {
  claim result.value() == @value().rounded_down()

  divide_down(@top, @bottom)
}

pub fn Fraction.ceiling(self) -> Integer {
  claim result.value() == @value().ceiling()

  divide_down(@top.neg(), @bottom).neg()
}

fn divide_down(dividend: Integer, divisor: Integer) -> Integer {
  proved require divisor.value() > 0
  claim result.value() == dividend.value().floor_div(divisor.value())

  division = dividend.div_rem_floor(divisor) else panic("the divisor is positive")
  take division.quotient
}
