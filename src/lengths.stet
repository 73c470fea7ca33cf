// Lengths are whole millimeters everywhere in the program, so no sum is ever rounded. People read
// and type them in meters.

// A thousand kilometers. No survey comes near it, and it keeps a book's sums from overflowing.
pub const max_millimeters = 1_000_000_000

// A staff reading, a known height or a distance along a channel.
pub type Millimeters = Int where -max_millimeters <= it <= max_millimeters

pub type Tolerance = Int where 0 <= it <= max_millimeters

type Meters = Decimal(3)

pub table Mistake  | message: Str {
  not_a_number     | "isn't a number of meters with up to three decimals"
  no_decimal_point | "needs a decimal point, as in 1.250 or 2.0"
  not_a_tolerance  | "isn't a whole number of millimeters, 0 or more"
  too_large        | "is beyond 1,000 km"
}

pub fn parse_meters(text: Str) -> Millimeters {
  // `read` would take the slip 1.2e3 for 1,200 m.
  if text.bytes.any(byte => byte.is_letter()) { fail Mistake.not_a_number }
  length = Meters.read(text) else fail Mistake.not_a_number
  Millimeters.of(length.units) else fail Mistake.too_large
}

// Readings are often called out in millimeters, so a bare 1250 isn't taken for 1,250 m.
pub fn parse_staff_reading(text: Str) -> Millimeters {
  reading = parse_meters(text)
  if not text.has('.') { fail Mistake.no_decimal_point }
  reading
}

pub fn parse_tolerance(text: Str) -> Tolerance {
  number = text.parse_digits(10) else fail Mistake.not_a_tolerance
  Tolerance.of(number) else fail Mistake.too_large
}

// Keeps all three places, as in 1.250, for heights and readings.
pub fn meters(millimeters: Int) -> Text { Meters.units(millimeters).text() }

// Drops the zeros, as in 12.5, for distances.
pub fn short_meters(millimeters: Int) -> Text { meters(millimeters).without_trailing_zeros() }

pub fn signed(number: Int) -> Text {
  if number > 0 { "+{number}" } else { "{number}" }
}
