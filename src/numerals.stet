// Reads and writes exact numbers.

import big { Integer }
import system
import ./fraction { Fraction, Positive }
import ./ratio { Ratio, decimal }

spec fn unsigned(text: [u8]) -> [u8] {
  if text.size > 0 and (text[0] == '-' or text[0] == '+') { text[1..] } else { text }
}

spec fn before_point(text: [u8]) -> [u8] { text.cut('.').0 }

spec fn after_point(text: [u8]) -> [u8] { text.cut('.').1 else [] }

spec fn digits(text: [u8]) -> [u8] { unsigned(before_point(text)) + after_point(text) }

// Says that it's digits, which may have a sign before them and one point among them.
pub spec fn is_plain(text: [u8]) -> Bool {
  digits(text).size > 0 and every byte in digits(text) { '0' <= byte <= '9' }
}

// The number that a plain decimal stands for.
pub spec fn meaning(text: [u8]) -> Ratio {
  size = decimal(value_of_digits(digits(text), 10), after_point(text).size)
  if text.size > 0 and text[0] == '-' { size.negated() } else { size }
}

// Reads a plain decimal, such as -12.50. It takes no exponent, since a spreadsheet that writes
// 1.2E+07 has dropped digits.
pub fn read(text: Str) -> Fraction? {
  claim (result is not none) == is_plain(text)
  claim if result is some(number) { number.value() == meaning(text) }

  (whole, after_point) = text.cut('.')
  decimals = after_point else ""
  if not decimals.bytes.all(byte => byte.is_digit()) { return none }

  units = try Integer.parse_decimal("{whole}{decimals}", system.no_limit)
  Fraction.decimal(units, decimals.size)
}

// 120.4 and 120.40 are the same number, and so are 120 and 120.0.
pub proof fn trailing_zero_changes_nothing(text: [u8]) {
  require is_plain(text)

  spec longer = if text.has('.') { text + "0" } else { text + ".0" }
  claim is_plain(longer) and meaning(longer).equals(meaning(text))

  prove before_point(longer) == before_point(text)
  prove digits(longer) == digits(text) + "0"
}

// Writes a number with nothing lost, as 12.5 if its decimals end and otherwise as 38/3.
pub fn exact(number: Fraction) -> Text {
  if all_decimals(number) is some(text) { return text }

  common = common_factor(number)
  "{Fraction.of(number.top).div(common).nearest()}/{Fraction.of(number.bottom).div(common).nearest()}"
}

// `big` has only tested its gcd, so a proof can't know that this is positive.
fn common_factor(number: Fraction) -> Positive {
  factor = number.top.magnitude.gcd(number.bottom.magnitude).to_integer()
  Positive.of(Fraction.of(factor)) else panic("a positive bottom has a positive factor")
}

// Writes a number for a person, as 1,234.5. If its decimals never end, it's cut off after
// `places` of them, as 12.66…
pub fn readable(number: Fraction, places: Size = 2) -> Text {
  text = all_decimals(number) else "{first_decimals(number, places).0}…"
  text.with_commas()
}

// Like `readable`, but as -$1,234.50.
pub fn dollars(amount: Fraction, places: Size = 2) -> Text {
  sign = if amount.sign() < 0 { "-" } else { "" }
  text = readable(Fraction { top: amount.top.abs(), bottom: amount.bottom }, places)
  has_one_decimal = text.cut('.').1?.size == 1
  if has_one_decimal { "{sign}${text}0" } else { "{sign}${text}" }
}

// Like `dollars`, but an amount that's cut off is also given in full, as $12.66… (exactly 38/3).
pub fn exact_dollars(amount: Fraction, places: Size = 2) -> Text {
  if all_decimals(amount) is not none { return dollars(amount) }
  "{dollars(amount, places)} (exactly {exact(amount)})"
}

// Every grant and floor is written by this.
pub fn whole_dollars(amount: Integer) -> Text {
  spec n = amount.value()
  claim result == if n < 0 { "-$" + decimal_with_commas(-n) } else { "$" + decimal_with_commas(n) }

  size = amount.abs().decimal().with_commas()
  if amount.sign() < 0 { "-${size}" } else { "${size}" }
}

pub fn dollars_from_cents(cents: Integer) -> Text { dollars(Fraction.decimal(cents, 2)) }

// Returns none if the decimals never end.
fn all_decimals(number: Fraction) -> Text? {
  // Decimals that end need a place for each 2 or each 5 in the bottom, which has more bits than
  // that.
  (text, is_complete) = first_decimals(number, number.bottom.magnitude.bit_length())
  if is_complete { text.without_trailing_zeros() } else { none }
}

// Returns the number cut off after `places` decimals, and whether that's all of it.
fn first_decimals(number: Fraction, places: Size) -> (Text, Bool) {
  scaled = number.top.abs().mul(Integer.from_int(10).pow(places))
  division = scaled.div_rem_floor(number.bottom) else panic("a fraction's bottom is positive")
  digits = division.quotient.decimal().pad_start(places + 1, '0')
  point = digits.size - places
  sign = if number.sign() < 0 { "-" } else { "" }
  ("{sign}{digits[..point]}.{digits[point..]}", division.remainder.is_zero())
}
