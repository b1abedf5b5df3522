// Where the nails are. Sines come from integers, so no computer rounds a nail to another pixel.
must only panic explicitly

import ./picture { Side, max_side }

// The planner counts the uses of every chord, in a table with this many rows and columns at most.
pub const max_nails = 4096

pub type NailCount = Int where 2 <= it <= max_nails, "has to be from 2 to 4096"
pub type Nail = Int where 0 <= it < max_nails
pub type Coordinate = Int where 0 <= it < max_side

// The real ring is measured in millimetres.
pub const min_diameter = 10
pub const max_diameter = 10_000
pub type Diameter = Int where min_diameter <= it <= max_diameter, "has to be from 10 to 10000"

pub data Point { x: Coordinate, y: Coordinate }

// Fractions here have 30 bits.
const one = 1 << 30
const quarter_turn = 1_686_629_713  // Half of pi.

type Sine = Int where -one <= it <= one

pub fn nail_points(side: Side, count: NailCount) -> List<Point> {
  List.filled_by(count, nail => nail_point(side, count, nail))
}

// Returns a nail's pixel. Nail 0 is at the top, and the rest follow clockwise, on the circle
// through the middles of the picture's outermost pixels.
pub fn nail_point(side: Side, count: NailCount, nail: Nail) -> Point {
  claim never panics
  claim result.x < side, result.y < side

  Point {
    x: to_pixel(sine(4 * nail, count), side),
    y: to_pixel(sine(4 * nail + 3 * count, count), side),
  }
}

// Returns how far apart two nails are on the real ring, to the nearest millimetre.
pub fn distance(diameter: Diameter, count: NailCount, a: Nail, b: Nail) -> Size {
  claim never panics
  claim result <= diameter

  // A chord is the diameter times the sine of half of its angle.
  (diameter * sine(2 * (a - b).abs(), count).abs() + one / 2) / one
}

// Whether a pixel's middle is inside the circle that touches the picture's edges.
pub fn encloses(side: Side, x: Coordinate, y: Coordinate) -> Bool {
  (across, down) = (2 * x + 1 - side, 2 * y + 1 - side)
  across * across + down * down <= side * side
}

// Returns how many pixels at each end of a row the ring doesn't enclose.
pub fn margin(side: Side, y: Coordinate) -> Coordinate {
  require y < side
  claim 2 * result <= side, if y == side / 2 { result == 0 }
  claim every x in 0..side { encloses(side, x, y) == (result <= x < side - result) }

  down = 2 * y + 1 - side
  reach = (side * side - down * down).isqrt()

  // Without this step, the proof takes a long search.
  prove every x in 0..side { encloses(side, x, y) == ((2 * x + 1 - side).abs() <= reach) } by {
    squares_keep_order((2 * x + 1 - side).abs(), reach)
    squares_keep_order(reach + 1, (2 * x + 1 - side).abs())
  }

  (side - reach) / 2
}

proof fn squares_keep_order(low: Int, high: Int) {
  claim if 0 <= low <= high { low * low <= high * high }
}

// Maps -1 to the first pixel and 1 to the last.
fn to_pixel(position: Sine, side: Side) -> Coordinate {
  ((side - 1) * (one + position) + one) / (2 * one)
}

// Returns the sine of an angle that's measured in steps, with `per_quarter` to a right angle.
fn sine(steps: Size, per_quarter: NailCount) -> Sine {
  (quarter, past) = (steps / per_quarter % 4, steps % per_quarter)
  from_axis = if quarter % 2 == 0 { past } else { per_quarter - past }
  height = acute_sine(quarter_turn * from_axis / per_quarter)
  if quarter < 2 { height } else { -height }
}

// Sums the Taylor series from the inside out. Each level's factor is between 0 and 1.
fn acute_sine(angle: Int) -> Sine {
  require 0 <= angle <= quarter_turn

  square = angle * angle / one
  var factor: Int = one
  for level in reverse 1..8 {
    factor = one - square * factor / one / (2 * level * (2 * level + 1))
  }

  // At a right angle, rounding can leave the sum a hair above 1.
  min(angle * factor / one, one)
}
