// Lengths of time, as a model writes them and as a trace prints them. Nothing here rounds.

// A tick is a microsecond. The largest time is small enough that sums of bounds fit in an Int.
pub type Ticks = Int where 0 <= it <= max_ticks

pub const max_ticks = 1000 * 3_600_000_000
pub const ticks_per_millisecond = 1000
const second_places = 6

table Unit | ticks: Int {
  us       | 1
  ms       | 1_000
  s        | 1_000_000
  min      | 60_000_000
  h        | 3_600_000_000
}

pub table TimeProblem | message: Str {
  malformed           | "expected a time such as 250ms or 1.5s, in us, ms, s, min or h"
  too_fine            | "a time has to be a whole number of microseconds"
  too_long            | "a time can't be more than 1000h"
}

const numeral = ascii_set("0123456789.")

// No fraction with more places than this, and no zero at its end, is a whole number of ticks.
const max_places = 10

pub fn parse(text: Str) -> Ticks {
  unit_start = text.skip(0, numeral)
  unit = Unit.from_name(text[unit_start..]) else fail TimeProblem.malformed
  (whole, after_point) = text[..unit_start].cut('.')
  var fraction = after_point else "0"
  if whole.is_empty() or fraction.is_empty() or fraction.has('.') { fail TimeProblem.malformed }

  while fraction.strip_suffix("0") is some(shorter) { fraction = shorter }
  if fraction.size > max_places { fail TimeProblem.too_fine }
  digits = "{whole}{fraction}".to_int() else fail TimeProblem.too_long
  scaled = i128(digits) * unit.ticks
  scale = 10.pow(fraction.size)
  if scaled % scale != 0 { fail TimeProblem.too_fine }
  if scaled / scale > max_ticks { fail TimeProblem.too_long }
  Ticks(scaled / scale)
}

// Prints a number of ticks with `places` decimal places, so 15 with one place is 1.5 ticks.
pub fn seconds_text(units: i128, places: Size = 0) -> Text {
  require units >= 0

  digits = "{units}".pad_start(second_places + places + 1, '0')
  point = digits.size - second_places - places
  "{digits[..point]}.{digits[point..]}".without_trailing_zeros() + "s"
}

test "times are read exactly" {
  expect parse("0s") == 0 and parse("7us") == 7 and parse("0.25ms") == 250
  expect parse("1.5s") == 1_500_000 and parse("2.50000000000000000000min") == 150_000_000
  expect parse("0.0000000025h") == 9 and parse("1000h") == max_ticks
}

test "a time that can't be held exactly is refused" {
  expect parse(each("5", "s", "5.s", ".5s", "1.2.3s", "5 s", "5days", "-1s")) fails :malformed
  expect parse(each("0.5us", "1.0000001s", "0.00000000001h")) fails :too_fine
  expect parse(each("1000.000001h", "99999999999999999999s")) fails :too_long
}

test "times are printed exactly" {
  expect seconds_text(0) == "0s" and seconds_text(20_000_000) == "20s"
  expect seconds_text(1_500_000) == "1.5s" and seconds_text(15, places: 1) == "0.0000015s"
}

test "a printed time reads back" (ticks: Ticks) { expect parse(seconds_text(ticks)) == ticks }
