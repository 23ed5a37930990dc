// The sizes that a user chooses, and what the minimum gap comes to on a scale of a given size.
import math { pi }
import ./scales { full_length }
import ./stretches { Gap }

pub type Mm = Decimal(3)

// Up to this limit, a Value has places enough for the finest subdivision.
pub const max_extent: Mm = 10_000

// A length or a diameter.
pub type Extent = Mm where 0 < it <= max_extent, "has to be above 0 and at most 10000 mm"

// A tick is 0.15 mm wide, so ticks that were any closer would run together.
pub type MinGap = Mm where 0.2 <= it <= 10_000, "has to be from 0.2 to 10000 mm"

pub fn gap_on_line(min_gap: MinGap, length: Extent) -> Gap {
  // It's the least distance that comes to the minimum gap.
  claim result * length.units >= min_gap.units * full_length
  claim (result - 1) * length.units < min_gap.units * full_length

  (min_gap.units * full_length).ceil_div(length.units)
}

expect gap_on_line(0.5, 250) == 2_000_000
expect gap_on_line(1, 3) == 333_333_334

// The gap is measured in a straight line, between two points of the circle. Returns none if the
// circle is narrower than that.
pub fn gap_on_circle(min_gap: MinGap, radius: F64) -> Gap? {
  turn = (F64(min_gap) / (2.0 * radius)).asin() / pi
  (turn * F64(full_length)).ceil().to_int(1, full_length)
}

expect gap_on_circle(10, 10.0) == 166_666_667
expect gap_on_circle(21, 10.0) is none
