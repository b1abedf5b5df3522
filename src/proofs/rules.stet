// What follows from the rules, and lets the planner take its shortcuts.
part of rules

// Adds up what a chord's first `count` pixels are owed.
pub spec fn Job.owed_along(self, path: [Nail], line: Chord, count: Int) -> Int {
  if count <= 0 or count > line.steps + 1 or line.side != @image.side { return 0 }
  point = line.point(count - 1)
  @owed_along(path, line, count - 1) + @owed(path, point.x, point.y)
}

// A score only takes one sum along the chord.
pub proof fn Job.score_from_sum(self, path: [Nail], from: Nail, to: Nail) {
  spec line = @chord(from, to)
  spec total_ink = line.ink * (line.steps + 1)
  spec owed = @owed_along(path, line, line.steps + 1) - total_ink * repeats(path, from, to)
  claim @score(path, from, to) == line.ink * (2 * owed - total_ink)

  @gain_from_sum(path, from, to, line.steps + 1)
  sum_same(
    range_list(0, @image.side * @image.side),
    at => @gain(path, from, to, at),
    at => @gain_before(path, from, to, line.steps + 1, at),
  )
}

// A pixel's gain from just the first `count` steps of a chord.
spec fn Job.gain_before(self, path: [Nail], from: Nail, to: Nail, count: Int, at: Int) -> Int {
  step = @chord(from, to).step_on(at % @image.side, at / @image.side)
  if step < count { @gain(path, from, to, at) } else { 0 }
}

proof fn Job.gain_from_sum(self, path: [Nail], from: Nail, to: Nail, count: Int) {
  spec line = @chord(from, to)
  spec pixels = range_list(0, @image.side * @image.side)
  spec owed = @owed_along(path, line, count) - line.ink * count * repeats(path, from, to)

  require 0 <= count <= line.steps + 1
  decreases count

  claim pixels.sum(at => @gain_before(path, from, to, count, at))
    == line.ink * (2 * owed - line.ink * count)

  if count == 0 {
    sum_bounds(pixels, at => @gain_before(path, from, to, count, at), 0, 0)
  } else {
    @gain_from_sum(path, from, to, count - 1)
    point = line.point(count - 1)
    index_splits(point.y, point.x, @image.side)
    sum_differs_at(
      pixels,
      point.y * @image.side + point.x,
      at => @gain_before(path, from, to, count, at),
      at => @gain_before(path, from, to, count - 1, at),
    )
  }
}

pub proof fn repeats_from_either_end(path: [Nail], a: Nail, b: Nail) {
  claim repeats(path, a, b) == repeats(path, b, a)
}

proof fn Job.chord_from_either_end(self, a: Nail, b: Nail) { claim @chord(a, b) == @chord(b, a) }

proof fn Job.hop_lowers_sum(self, path: [Nail], next: Nail, line: Chord, count: Int) {
  spec fall = @owed_along(path, line, count) - @owed_along(path + [next], line, count)

  require path.size >= 1, 0 <= count <= line.steps + 1, line.side == @image.side

  claim fall >= 0
  claim if line == @chord(path[path.size - 1], next) { fall == count * line.ink }

  if count > 0 { @hop_lowers_sum(path, next, line, count - 1) }
}
