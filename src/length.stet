// Lengths as people write them. Everywhere else a length is a whole number of thousandths of the
// drawing's unit, and an area is a whole number of millionths, so nothing is ever rounded.
import ./geometry { Dimensions, Point }

type Thousandths = Decimal(3)

pub const unit = 1000
const square_unit = unit * unit

// With lengths up to a million units, any area on the wall fits in an Int.
const longest = 1_000_000 * unit

pub const description = "a number within 1,000,000 of 0, with at most 3 decimal places"

pub fn read(word: Str) -> Int? {
  length = (try Thousandths.read(word)).units
  if -longest <= length <= longest { length } else { none }
}

pub fn text(length: Int) -> Text { Thousandths.units(length).text().without_trailing_zeros() }
pub fn point_text(point: Point) -> Text { "{text(point.x)}, {text(point.y)}" }
pub fn size_text(size: Dimensions) -> Text { "{text(size.width)} x {text(size.height)}" }

// An order's area can be too large for a Decimal.
pub fn area_text(area: i128) -> Text {
  require area >= 0

  "{area / square_unit}.{Int(area % square_unit).zero_pad(6)}".without_trailing_zeros()
}

test "lengths are read exactly, or not at all" {
  expect read("290") == 290_000 and read("0.375") == 375 and read("-1000000") == -longest
  expect read("3620.0000") == 3_620_000 and read("0.375{"0".repeat(30)}") == 375
  expect read(each("0.0625", "1000000.001", "1,5", "ten", "", "99999999999999999999")) is none
}

test "lengths and areas are written without spare zeros" {
  expect text(290_000) == "290" and text(7_250) == "7.25" and text(0) == "0"
  expect area_text(375 * 375) == "0.140625"
  expect area_text(0) == "0" and area_text(100_000_000) == "100" and area_text(1_500) == "0.0015"
  expect area_text(i128(longest) * longest * 1000 + 1) == "1000000000000000.000001"
}
