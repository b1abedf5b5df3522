// A ring of nails over a picture, the thread that's been wound on it, and the darkness still owed.
must only panic explicitly

import ./chord { Chord, ThreadDarkness }
import ./picture { Darkness, Picture, Side, black }
import ./residual { Residual }
import ./ring { Nail, NailCount, Point }
import ./rules { Job }

// This many of the darkest threads can cross one pixel, and its residual still fits in an i32.
pub const max_hops = 100_000
pub type HopCount = Int where 0 <= it <= max_hops, "has to be from 0 to 100000"

pub type Board {
  pub readonly image: Frozen<Picture>,  // Copies of a board share it.
  pub readonly darkness: ThreadDarkness,
  pub readonly nail_count: NailCount,
  points: List<Point>,

  // The nails that the thread has been to, in order.
  pub readonly path: List<Nail>,

  // The darkness that each pixel is still owed, which is negative where it has too much. It's never
  // clamped, so it's exactly the picture less the thread.
  pub readonly residual: Residual,
}
  claim @residual.side == @image.side, @points.size == @nail_count
  claim every point in @points { point.x < @image.side and point.y < @image.side }
  claim every nail, point in @points { point == ring.nail_point(@image.side, @nail_count, nail) }

  // The thread starts at nail 0, and each hop goes on to another nail of the ring.
  claim 1 <= @path.size <= max_hops + 1, @path[0] == 0
  claim every nail in @path { nail < @nail_count }
  claim every hop in 1..@path.size { @path[hop] != @path[hop - 1] }

  // Replaying the path against the picture gives exactly the residual.
  claim every y in 0..@image.side {
    every x in 0..@image.side { @residual.at(x, y) == @job().owed(@path, x, y) }
  }

pub spec fn Board.job(self) -> Job {
  Job { image: @image, nail_count: @nail_count, darkness: @darkness }
}

// Ties the thread to nail 0.
pub fn Board.new(take image: Picture, nail_count: NailCount, darkness: ThreadDarkness) -> Board {
  claim never panics
  claim result.path == [0], result.job() == Job { image: old image, nail_count, darkness }

  points = ring.nail_points(image.side, nail_count)
  owed = Residual(image)
  Board { image: Frozen.of(image), darkness, nail_count, points, path: [0], residual: owed }
}

pub fn Board.make_room(edit self, hops: HopCount) {
  claim self == old self

  @path.reserve(hops)
}

pub fn Board.hops(self) -> HopCount { @path.size - 1 }

pub fn Board.current_nail(self) -> Nail { @path[@path.size - 1] }

pub inline fn Board.chord(self, from: Nail, to: Nail) -> Chord {
  require from < @nail_count, to < @nail_count
  claim result == @job().chord(from, to)

  Chord(@image.side, @points[from], @points[to], @darkness)
}

pub proof fn Board.sum_is_owed(self, line: Chord, count: Int) {
  claim @residual.plain_sum(line, count) == @job().owed_along(@path, line, count)
}

// Takes the thread to another nail, and subtracts that chord from the residual.
pub fn Board.wind(edit self, to: Nail) {
  require to < @nail_count, to != @current_nail(), @hops() < max_hops
  claim never panics
  claim @path == old @path + [to], @job() == old @job()

  @residual.subtract(@chord(@current_nail(), to))
  @path.push(to)
}

// Takes all of the thread off, which leaves it tied to nail 0.
pub fn Board.unwound(take self) -> Board {
  claim never panics
  claim result.path == [0], result.job() == old @job()

  if @hops() == 0 { return self }
  (nail_count, darkness) = (@nail_count, @darkness)
  Board(@into_picture(), nail_count, darkness)
}

// This frees the residual, so that a large picture doesn't need room for two.
fn Board.into_picture(take self) -> Picture { (take @image).into_owned() }

// Returns how much a hop would reduce the sum of the squared residuals in the ring.
pub fn Board.improvement(self, to: Nail) -> Int {
  require to < @nail_count
  claim never panics
  claim result == @job().squared_error(@path) - @job().squared_error(@path + [to])

  line = @chord(@current_nail(), to)
  var total = 0
  for step in 0..line.steps + 1 {
    invariant total == @job().fall_along(@path, line, step), total.abs() <= step * (1 << 33)

    point = line.point(step)
    if ring.encloses(line.side, point.x, point.y) {
      total += 2 * @residual.at(point.x, point.y) - line.ink
    }
  }

  proof @job().error_from_sum(@path, to)
  line.ink * total
}

// Returns how the thread looks on a white board. To save memory, it's drawn over the picture.
pub simd fn Board.preview(take self) -> Picture {
  spec job = old @job()
  spec path = old @path
  claim never panics
  claim result.side == job.image.side
  claim every y in 0..result.side {
    every x in 0..result.side { result.grey(x, y) == job.shade(path, x, y) }
  }

  var image = (take @image).into_owned()
  var row = List.filled(image.side, Darkness(0)), owed = List.filled(image.side, i32(0))
  for y in 0..image.side {
    invariant image.side == job.image.side
    invariant every above in 0..y {
      every x in 0..image.side { image.grey(x, above) == job.shade(path, x, above) }
    }

    invariant every at in y * image.side..image.side * image.side {
      image.darkness(at) == job.image.darkness(at)
    }

    image.read_row(y, edit row)
    @residual.read_row(y, edit owed)
    keep_only_thread(edit row, owed)
    image.write_row(y, row)
  }

  image
}

// Turns a row of the picture into the darkness that's been laid on it, up to black.
inline fn keep_only_thread(edit row: [Darkness], owed: [i32]) {
  proved require owed.size == row.size, every x in 0..row.size { 0 <= row[x] - owed[x] < 1 << 31 }
  claim every x in 0..row.size { row[x] == min(old row[x] - owed[x], black) }

  for x, edit darkness in row { darkness = Darkness(min(i32(darkness) - owed[x], black)) }
}

// Returns the root mean square of the residual inside the ring.
pub fn Board.error(self) -> Int {
  claim never panics

  side = @image.side
  var squares = i128(0), count = 0, row = List.filled(side, i32(0))
  for y in 0..side {
    invariant 0 <= count <= y * side, 0 <= squares <= count * (1 << 62)
    invariant if y > side / 2 { count > 0 }

    @residual.read_row(y, edit row)
    margin = ring.margin(side, y)
    for at, owed in row[margin..side - margin] {
      invariant 0 <= squares <= (count + at) * (1 << 62)

      squares += Int(owed) * owed
    }

    count += side - 2 * margin
  }

  Int(squares / count).isqrt()
}
