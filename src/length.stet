// Lengths as people write them. Everywhere else a length is a whole number of thousandths of the
// drawing's unit, and an area is a whole number of millionths, so nothing is ever rounded.
import ./geometry { Point, Rect }

type Thousandths = Decimal(3)
type Millionths = Decimal(6)

pub const unit = 1000

// With lengths up to a million units, any area fits in an Int.
const longest = 1_000_000 * unit

pub const description = "a number within 1,000,000 of 0, with at most 3 decimal places"

pub fn read(word: Str) -> Int? {
  length = (try Thousandths.read(word)).units
  if -longest <= length <= longest { length } else { none }
}

pub fn text(length: Int) -> Text { Thousandths.units(length).text().without_trailing_zeros() }
pub fn area_text(area: Int) -> Text { Millionths.units(area).text().without_trailing_zeros() }
pub fn point_text(point: Point) -> Text { "{text(point.x)}, {text(point.y)}" }
pub fn size_text(rect: Rect) -> Text { "{text(rect.width())} x {text(rect.height())}" }

test "lengths are read exactly, or not at all" {
  expect read("290") == 290_000 and read("0.375") == 375 and read("-1000000") == -longest
  expect read(each("0.0625", "1000000.001", "1,5", "ten", "", "99999999999999999999")) is none
}

test "lengths and areas are written without spare zeros" {
  expect text(290_000) == "290" and text(7_250) == "7.25" and text(0) == "0"
  expect area_text(375 * 375) == "0.140625"
}
