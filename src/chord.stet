// The pixels under one straight length of thread, and how much it darkens them.
//
// A chord has one pixel in each column that it spans, or in each row if it's steep. "Along" is the
// axis that it steps on, and "across" is the other one.
must only panic explicitly

import ./picture { Side, black }
import ./ring { Coordinate, Point }

// How much a level thread darkens a pixel.
pub type ThreadDarkness = Int where 1 <= it <= black, "has to be from 1 to 10000"

// A black thread on the diagonal, which is black times the square root of 2.
pub const max_ink = 14_143
pub type Ink = Int where 0 <= it <= max_ink

// Positions across a chord have 16 bits of fraction.
pub const fraction_bits = 16
const one = 1 << fraction_bits

pub type Slope = Int where -one <= it <= one

pub type Chord {
  pub readonly side: Side,
  pub readonly is_steep: Bool,
  pub readonly along: Coordinate,
  across: Coordinate,
  pub readonly slope: Slope,
  pub readonly steps: Coordinate,  // It has one more pixel than this.
  pub readonly ink: Ink,           // How much it darkens each of its pixels.
}
  // Both of its ends are in the picture.
  claim @along + @steps < @side, @across < @side
  claim 0 <= @across * one + one / 2 + @steps * @slope < @side * one

pub inline fn Chord.new(side: Side, a: Point, b: Point, darkness: ThreadDarkness) -> Chord {
  require a.x < side, a.y < side, b.x < side, b.y < side
  claim never panics
  claim result.side == side

  is_steep = (a.y - b.y).abs() > (a.x - b.x).abs()
  (from, to) = if is_steep { (transposed(a), transposed(b)) } else { (a, b) }

  // Always starting at the lower end gives the same pixels whichever way the thread runs.
  (low, high) = if from.x <= to.x { (from, to) } else { (to, from) }
  (steps, rise) = (high.x - low.x, high.y - low.y)
  slope = rise.sign() * (rise.abs() * one / max(steps, 1))
  Chord { side, is_steep, along: low.x, across: low.y, slope, steps, ink: ink_of(darkness, slope) }
}

fn transposed(point: Point) -> Point { Point { x: point.y, y: point.x } }

// A slanted thread is longer in each pixel than a level one, and so darkens it more.
fn ink_of(darkness: ThreadDarkness, slope: Slope) -> Ink {
  length_of_step = (one * one + slope * slope).isqrt()
  (darkness * length_of_step + one / 2) / one
}

// Returns the first pixel's position across, with a half added so that later ones round to nearest.
pub fn Chord.start(self) -> Int { @across * one + one / 2 }

// Returns the chord's pixel at a step.
pub fn Chord.point(self, step: Coordinate) -> Point {
  require step <= @steps
  claim result.x < @side, result.y < @side, @step_on(result.x, result.y) == step

  along = @along + step
  across = (@start() + step * @slope) >> fraction_bits
  if @is_steep { Point { x: across, y: along } } else { Point { x: along, y: across } }
}

// The one step at which the chord could be on a pixel.
pub spec fn Chord.step_on(self, x: Int, y: Int) -> Int {
  (if @is_steep { y } else { x }) - @along
}

// How much the chord darkens any pixel of the picture.
pub spec fn Chord.ink_on(self, x: Int, y: Int) -> Int {
  claim 0 <= result <= @ink

  step = @step_on(x, y)
  if 0 <= step <= @steps and @point(step).x == x and @point(step).y == y { @ink } else { 0 }
}

// The rules take their chords from this module, so these say what one looks like. It runs from nail
// to nail with no gap, within three quarters of a pixel of the true line, and is never paler than
// its thread.
pub proof fn runs_from_nail_to_nail(side: Side, a: Point, b: Point, darkness: ThreadDarkness) {
  require a.x < side, a.y < side, b.x < side, b.y < side

  spec line = Chord(side, a, b, darkness)
  spec ends = (line.point(0), line.point(line.steps))
  claim ends == (a, b) or ends == (b, a)
  claim every step in 0..line.steps {
    (here, next) = (line.point(step), line.point(step + 1))
    max((next.x - here.x).abs(), (next.y - here.y).abs()) == 1
  }

  claim every step in 0..=line.steps {
    4 * off_line(ends.0, ends.1, line.point(step)) <= 3 * line.steps
  } by {
    (first, last) = ends
    here = line.point(step)
    if line.is_steep {
      rounding_is_small(transposed(first), transposed(last), transposed(here), line.slope)
    } else {
      rounding_is_small(first, last, here, line.slope)
    }
  }

  claim line.ink >= darkness
}

// How far across a point is from the line through two others, times the steps between those.
spec fn off_line(a: Point, b: Point, point: Point) -> Int {
  opaque

  ((point.x - a.x) * (b.y - a.y) - (point.y - a.y) * (b.x - a.x)).abs()
}

// Cutting the slope costs a quarter of a pixel at most, and rounding to a pixel costs a half.
proof fn rounding_is_small(a: Point, b: Point, point: Point, slope: Int) {
  spec steps = b.x - a.x
  spec step = point.x - a.x
  spec cut = (b.y - a.y) * one - slope * steps
  spec rounding = step * slope - (point.y - a.y) * one

  require 0 <= step <= steps, cut.abs() <= steps, rounding.abs() <= one / 2

  claim 4 * off_line(a, b, point) <= 3 * steps
  claim off_line(transposed(a), transposed(b), transposed(point)) == off_line(a, b, point)

  prove (step * cut).abs() <= one / 4 * steps
  mul_monotonic(-one / 2, rounding, steps)
  mul_monotonic(rounding, one / 2, steps)
}
