// The pixels under one straight length of thread, and how much it darkens them.
//
// A chord has one pixel in each column that it spans, or in each row if it's steep. "Along" is the
// axis that it steps on, and "across" is the other one.
import cpu/simd
import ./picture { Side, black }
import ./ring { Coordinate, Point }

// How much a level thread darkens a pixel.
pub type Thread = Int where 1 <= it <= black, "has to be from 1 to 10000"

// A black thread on the diagonal, which is black times the square root of 2.
pub const max_ink = 14_143
pub type Ink = Int where 0 <= it <= max_ink

// Positions across a chord have 16 bits of fraction.
const fraction_bits = 16
const one = 1 << fraction_bits

const lanes = 8

type Slope = Int where -one <= it <= one

pub type Chord {
  pub readonly side: Side,
  is_steep: Bool,
  along: Coordinate,
  across: Coordinate,
  slope: Slope,
  pub readonly steps: Coordinate,  // It has one more pixel than this.
  pub readonly ink: Ink,           // How much it darkens each of its pixels.
}
  // Both of its ends are in the picture.
  claim @along + @steps < @side, @across < @side
  claim 0 <= @across * one + one / 2 + @steps * @slope < @side * one

pub fn Chord.new(side: Side, a: Point, b: Point, thread: Thread) -> Chord {
  require a.x < side, a.y < side, b.x < side, b.y < side
  claim never panics
  claim result.side == side

  is_steep = (a.y - b.y).abs() > (a.x - b.x).abs()
  (from, to) = if is_steep { (transposed(a), transposed(b)) } else { (a, b) }

  // Always starting at the lower end gives the same pixels whichever way the thread runs.
  (low, high) = if from.x <= to.x { (from, to) } else { (to, from) }
  (steps, rise) = (high.x - low.x, high.y - low.y)
  slope = if steps == 0 { 0 } else { rise * one / steps }
  Chord { side, is_steep, along: low.x, across: low.y, slope, steps, ink: ink_of(thread, slope) }
}

fn transposed(point: Point) -> Point { Point { x: point.y, y: point.x } }

// A slanted thread is longer in each pixel than a level one, and so darkens it more.
fn ink_of(thread: Thread, slope: Slope) -> Ink {
  length_of_step = (one * one + slope * slope).isqrt()
  (thread * length_of_step + one / 2) / one
}

// Returns where the chord's pixel at a step is, in a picture that goes row by row.
pub fn Chord.pixel(self, step: Coordinate) -> Int {
  require step <= @steps
  claim never panics
  claim 0 <= result < @side * @side, @step_at(result) == step

  along = @along + step
  across = (@across * one + one / 2 + step * @slope) >> fraction_bits
  if @is_steep { along * @side + across } else { across * @side + along }
}

// The one step at which the chord could be on a pixel.
spec fn Chord.step_at(self, at: Int) -> Int {
  (if @is_steep { at / @side } else { at % @side }) - @along
}

// How much the chord darkens any pixel of the picture.
pub spec fn Chord.ink_at(self, at: Int) -> Int {
  step = @step_at(at)
  if 0 <= step <= @steps and @pixel(step) == at { @ink } else { 0 }
}

pub fn Chord.subtract_from(self, edit values: [i32]) {
  require values.size == @side * @side
  proved require every value in values { value - max_ink >= -(1 << 31) }
  claim never panics
  claim every at in 0..values.size { values[at] == old values[at] - @ink_at(at) }

  for step in 0..@steps + 1 {
    invariant every at in 0..values.size {
      values[at] == (old values)[at] - if @step_at(at) < step { @ink_at(at) } else { 0 }
    }

    values[@pixel(step)] -= i32(@ink)
  }
}

// Adds up the values at the chord's pixels. Nearly all of a plan's time is spent here, so it
// gathers eight at once. Each lane has its own position, and moves eight steps in each pass.
pub simd fn Chord.sum(self, values: [i32]) -> Int {
  require values.size == @side * @side
  claim never panics
  claim result == @plain_sum(values, @steps + 1)

  simd.enable_gathers()
  along_stride = i32(if @is_steep { @side } else { 1 })
  across_stride = i32(if @is_steep { 1 } else { @side })
  slope = i32(@slope)
  var along = [i32(0); lanes], across = [i32(0); lanes], totals = [0; lanes]
  for k in 0..lanes { along[k] = i32(@along + k) *% along_stride }
  for k in 0..lanes { across[k] = i32(@across * one + one / 2) +% i32(k) *% slope }

  // The wrapping operators keep overflow tests out of the vector code. The invariants show that
  // nothing wraps.
  passes = (@steps + 1) / lanes
  for pass in 0..passes {
    invariant every k in 0..lanes { along[k] == (@along + pass * lanes + k) * along_stride }
    invariant every k in 0..lanes {
      across[k] == @across * one + one / 2 + (pass * lanes + k) * slope
    }

    invariant every k in 0..lanes { totals[k].abs() <= pass * (1 << 31) }
    invariant lane_total(totals) == @plain_sum(values, pass * lanes)

    var at = [u32(0); lanes], found = [i32(0); lanes]
    for k in 0..lanes {
      at[k] = u32.wrap(along[k] +% (across[k] >> fraction_bits) *% across_stride)
    }

    prove every k in 0..lanes { at[k] == @pixel(pass * lanes + k) }
    for k in 0..lanes { found[k] = values[at[k]] }
    prove every k in 0..lanes {
      @plain_sum(values, pass * lanes + k + 1) == @plain_sum(values, pass * lanes + k) + found[k]
    }

    for k in 0..lanes { totals[k] = totals[k] +% Int(found[k]) }
    for k in 0..lanes { along[k] = along[k] +% lanes *% along_stride }
    for k in 0..lanes { across[k] = across[k] +% lanes *% slope }
  }

  var total = lane_total(totals)
  for step in passes * lanes..@steps + 1 {
    invariant total == @plain_sum(values, step)

    total += values[@pixel(step)]
  }

  total
}

inline fn lane_total(totals: [Int; lanes]) -> Int {
  totals[0] + totals[1] + totals[2] + totals[3] + totals[4] + totals[5] + totals[6] + totals[7]
}

// Adds up the values at the chord's first `count` pixels.
pub spec fn Chord.plain_sum(self, values: [i32], count: Int) -> Int {
  claim result.abs() <= max(count, 0) * (1 << 31)

  if count <= 0 or count > @steps + 1 { return 0 }
  @plain_sum(values, count - 1) + (values.get(@pixel(count - 1)) else 0)
}
