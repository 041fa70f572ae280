// Short ways for the tests to make values.

import ./fraction { Fraction }
import ./numerals

pub fn number(text: Str) -> Fraction { numerals.read(text) else panic("that's a number") }

pub fn over(top: Int, bottom: Int) -> Fraction {
  Fraction.from_int(top).div(Fraction.from_int(bottom))
}
