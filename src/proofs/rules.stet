// What follows from the rules, and lets the planner take its shortcuts.
part of rules

// Adds up what a chord's first `count` pixels are owed.
pub spec fn Job.owed_along(self, path: [Nail], line: Chord, count: Int) -> Int {
  if count <= 0 or count > line.steps + 1 or line.side != @image.side { return 0 }
  point = line.point(count - 1)
  @owed_along(path, line, count - 1) + @owed(path, point.x, point.y)
}

// A score only takes one sum along the chord.
pub proof fn Job.score_from_sum(self, path: [Nail], from: Nail, to: Nail) {
  spec line = @chord(from, to)
  spec total_ink = line.ink * (line.steps + 1)
  spec owed = @owed_along(path, line, line.steps + 1) - total_ink * repeats(path, from, to)
  claim @score(path, from, to) == line.ink * (2 * owed - total_ink)

  @gain_from_sum(path, from, to, line.steps + 1)
  sum_same(
    range_list(0, @image.side * @image.side),
    at => @gain(path, from, to, at),
    at => @gain_before(path, from, to, line.steps + 1, at),
  )
}

// A pixel's gain from just the first `count` steps of a chord.
spec fn Job.gain_before(self, path: [Nail], from: Nail, to: Nail, count: Int, at: Int) -> Int {
  step = @chord(from, to).step_on(at % @image.side, at / @image.side)
  if step < count { @gain(path, from, to, at) } else { 0 }
}

proof fn Job.gain_from_sum(self, path: [Nail], from: Nail, to: Nail, count: Int) {
  spec line = @chord(from, to)
  spec pixels = range_list(0, @image.side * @image.side)
  spec owed = @owed_along(path, line, count) - line.ink * count * repeats(path, from, to)

  require 0 <= count <= line.steps + 1
  decreases count

  claim pixels.sum(at => @gain_before(path, from, to, count, at))
    == line.ink * (2 * owed - line.ink * count)

  if count == 0 {
    sum_bounds(pixels, at => @gain_before(path, from, to, count, at), 0, 0)
  } else {
    @gain_from_sum(path, from, to, count - 1)
    point = line.point(count - 1)
    index_splits(point.y, point.x, @image.side)
    sum_differs_at(
      pixels,
      point.y * @image.side + point.x,
      at => @gain_before(path, from, to, count, at),
      at => @gain_before(path, from, to, count - 1, at),
    )
  }
}

pub proof fn repeats_from_either_end(path: [Nail], a: Nail, b: Nail) {
  claim repeats(path, a, b) == repeats(path, b, a)
}

proof fn Job.chord_from_either_end(self, a: Nail, b: Nail) { claim @chord(a, b) == @chord(b, a) }

proof fn Job.hop_lowers_sum(self, path: [Nail], next: Nail, line: Chord, count: Int) {
  spec fall = @owed_along(path, line, count) - @owed_along(path + [next], line, count)

  require path.size >= 1, 0 <= count <= line.steps + 1, line.side == @image.side

  claim fall >= 0
  claim if line == @chord(path[path.size - 1], next) { fall == count * line.ink }

  if count > 0 { @hop_lowers_sum(path, next, line, count - 1) }
}

// Adds up how much each of a chord's first `count` pixels in the ring would reduce its square, per
// unit of the chord's ink.
pub spec fn Job.fall_along(self, path: [Nail], line: Chord, count: Int) -> Int {
  if count <= 0 or count > line.steps + 1 or line.side != @image.side { return 0 }
  point = line.point(count - 1)
  earlier = @fall_along(path, line, count - 1)
  if not ring.encloses(line.side, point.x, point.y) { return earlier }
  earlier + 2 * @owed(path, point.x, point.y) - line.ink
}

// A hop's effect on the error only takes one sum along its chord.
pub proof fn Job.error_from_sum(self, path: [Nail], next: Nail) {
  require path.size >= 1

  spec line = @chord(path[path.size - 1], next)
  claim @squared_error(path) - @squared_error(path + [next])
    == line.ink * @fall_along(path, line, line.steps + 1)

  @squares_from_sum(path, line, line.steps + 1)
  sum_same(
    range_list(0, @image.side * @image.side),
    at => @square(path + [next], at),
    at => @square_after(path, line, line.steps + 1, at),
  )
}

// A pixel's square after just the first `count` steps of one more chord.
spec fn Job.square_after(self, path: [Nail], line: Chord, count: Int, at: Int) -> Int {
  (x, y) = (at % @image.side, at / @image.side)
  if at < 0 or y >= @image.side or not ring.encloses(@image.side, x, y) { return 0 }
  owed = @owed(path, x, y) - if line.step_on(x, y) < count { line.ink_on(x, y) } else { 0 }
  owed * owed
}

proof fn Job.squares_from_sum(self, path: [Nail], line: Chord, count: Int) {
  spec pixels = range_list(0, @image.side * @image.side)

  require 0 <= count <= line.steps + 1, line.side == @image.side
  decreases count

  claim pixels.sum(at => @square_after(path, line, count, at))
    == @squared_error(path) - line.ink * @fall_along(path, line, count)

  if count == 0 {
    sum_same(pixels, at => @square_after(path, line, count, at), at => @square(path, at))
  } else {
    @squares_from_sum(path, line, count - 1)
    point = line.point(count - 1)
    index_splits(point.y, point.x, @image.side)
    sum_differs_at(
      pixels,
      point.y * @image.side + point.x,
      at => @square_after(path, line, count, at),
      at => @square_after(path, line, count - 1, at),
    )
  }
}

pub proof fn more_hops_take_more(
  diameter: Diameter,
  nail_count: NailCount,
  path: [Nail],
  size: Int,
) {
  require 1 <= size <= path.size
  claim thread_in_hops(diameter, nail_count, path[..size])
    <= thread_in_hops(diameter, nail_count, path)

  if size < path.size {
    more_hops_take_more(diameter, nail_count, path[..path.size - 1], size)
  }
}

proof fn Job.plan_begins_with_plan(self, path: [Nail], size: Int) {
  require @is_plan(path), 1 <= size <= path.size
  claim @is_plan(path[..size])

  if size < path.size { @plan_begins_with_plan(path[..path.size - 1], size) }
}

// Every shorter plan is the start of this one, so there are no others to compare.
pub proof fn Job.best_count_is_best_plan(self, path: [Nail], spool: Spool?, count: Int) {
  require @is_plan(path), 0 <= count < path.size
  require fits(spool, @nail_count, path[..count + 1])
  require every hops in 0..path.size {
    (least, rival) = (@squared_error(path[..count + 1]), @squared_error(path[..hops + 1]))
    not fits(spool, @nail_count, path[..hops + 1])
      or if hops < count { rival > least } else { rival >= least }
  }

  claim @is_best_plan(path[..count + 1], path.size - 1, spool)

  @plan_begins_with_plan(path, count + 1)
  prove every other: List<Nail> {
    if @is_plan(other) and other.size <= path.size {
      other.size >= 1 and other == path[..other.size]
    }
  } by {
    // This one's start is a plan too, and there's only one of that size.
    @plan_begins_with_plan(path, other.size)
    @has_one_plan(other, path[..other.size])
  }
}
