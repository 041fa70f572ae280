import ./examples { number, over }

test "a plain decimal is read exactly" {
  expect number("0.1").add(number("0.2")).equals(over(3, 10))
  expect number("-.5").equals(over(-1, 2))
  expect number("007.").equals(over(7, 1))
}

test "anything else is refused" {
  expect read(each("", ".", "-", ".-5", "1.2.3", "1e3", "1.2E+07", "1,000", "$5", " 1", "1/2"))
    is none
}

test "a decimal that's written reads back the same" (units: Int, places: u8) {
  written = Fraction.decimal(Integer.from_int(units), places)
  expect number(exact(written)).equals(written)
}

test "an amount reads back the same without its $ and commas" (units: Int, places: u8) {
  amount = Fraction.decimal(Integer.from_int(units), places)
  expect number(dollars(amount).replace("$", "").replace(",", "")).equals(amount)
}

test "cents are written as dollars, with both digits or neither" (cents: u32) {
  whole_part = "${Int(cents / 100).with_commas()}"
  expect dollars_from_cents(Integer.from_int(cents))
    == if cents % 100 == 0 { whole_part } else { "{whole_part}.{Int(cents % 100).zero_pad(2)}" }
}

type Divisor = Int where 1 <= it <= 100_000

test "any fraction is written with nothing lost" (top: i32, bottom: Divisor) {
  text = exact(over(top, bottom))
  (above, below) = text.cut('/')
  expect number(above).div(number(below else "1")).equals(over(top, bottom))
}

test "exact numbers" {
  expect exact(over(1200, 1)) == "1200"
  expect exact(over(0, 7)) == "0"
  expect exact(over(-3, 3072)) == "-0.0009765625"
  expect exact(over(-760, 60)) == "-38/3"
}

test "numbers for people" {
  expect readable(number("1234.50")) == "1,234.5"
  expect dollars(number("1234.5")) == "$1,234.50"
  expect dollars(number("-1000000")) == "-$1,000,000"
  expect dollars(number("0.12345")) == "$0.12345"
  expect dollars(over(38_000, 3)) == "$12,666.66…"
  expect dollars(over(-1, 3000)) == "-$0.00…"
  expect exact_dollars(over(38, 3)) == "$12.66… (exactly 38/3)"
  expect exact_dollars(over(-38, 3), places: 4) == "-$12.6666… (exactly -38/3)"
  expect exact_dollars(over(38, 4)) == "$9.50"
}
