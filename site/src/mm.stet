// Every length is a whole number of tenths of a millimetre, so that sums are exact.

// What one layer or one sheet can measure, which is from 0.1 to 99.9 mm.
pub type Thickness = Int where 1 <= it <= 999

// Reads "6", "1.5" or ".5". Anything finer than a tenth is refused, and never rounded.
pub fn parse(text: Str) -> Thickness? {
  (whole, fraction) = text.cut('.')
  tenths = fraction else "0"
  if tenths.size != 1 { return none }
  Thickness.of(try "{whole}{tenths}".parse_digits(10))
}

// Writes a length without its sign, as "6" or "1.5".
pub fn plain(tenths: Int) -> Text {
  size = tenths.abs()
  if size % 10 == 0 { "{size / 10}" } else { "{size / 10}.{size % 10}" }
}

// Writes a change, as "+6", "−1.5" or "0".
pub fn signed(tenths: Int) -> Text {
  sign = if tenths > 0 { "+" } else if tenths < 0 { "−" } else { "" }
  "{sign}{plain(tenths)}"
}

expect parse("6") == 60 and parse("1.5") == 15 and parse(".5") == 5
expect parse(each("", ".", "0", "6.", "1.25", "1.2.3", "100", "-1", "99999999999999999999")) is none
expect signed(60) == "+6" and signed(-15) == "−1.5" and signed(0) == "0"

test "a thickness reads back as it was written" (thickness: Thickness) {
  expect parse(plain(thickness)) == thickness
}
