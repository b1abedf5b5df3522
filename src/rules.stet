// What a plan has to be, in arithmetic that has no limits. None of this runs: the other modules'
// claims are stated in its terms. It knows nothing of tiles, workers or tables, and works
// everything out afresh from the picture and the path.
part proofs/rules

import ./chord { Chord, ThreadDarkness }
import ./measure { Rig, Spool }
import ./picture { Picture, black }
import ./ring { Diameter, Nail, NailCount }

// All that a plan depends on, but for its count of hops.
pub spec data Job { image: Picture, nail_count: NailCount, darkness: ThreadDarkness }

pub spec fn Job.chord(self, from: Nail, to: Nail) -> Chord {
  opaque

  claim result.side == @image.side

  side = @image.side
  Chord(
    side,
    ring.nail_point(side, @nail_count, from),
    ring.nail_point(side, @nail_count, to),
    @darkness,
  )
}

// How much all of a path's chords darken one pixel.
pub spec fn Job.ink_laid(self, path: [Nail], x: Int, y: Int) -> Int {
  claim 0 <= result <= max(path.size - 1, 0) * chord.max_ink

  if path.size < 2 { return 0 }
  last = path.size - 1
  @ink_laid(path[..last], x, y) + @chord(path[last - 1], path[last]).ink_on(x, y)
}

// A pixel's residual, which is the picture less the thread.
pub spec fn Job.owed(self, path: [Nail], x: Int, y: Int) -> Int {
  require 0 <= x < @image.side, 0 <= y < @image.side

  @image.darkness(y * @image.side + x) - @ink_laid(path, x, y)
}

// Every pixel's residual, row by row.
pub spec fn Job.residual(self, path: [Nail]) -> [Int] {
  side = @image.side
  range_list(0, side * side).map(at => @owed(path, at % side, at / side))
}

// A pixel's grey level in the preview, which has the thread on a white board.
pub spec fn Job.shade(self, path: [Nail], x: Int, y: Int) -> u8 {
  picture.grey_of(u16(min(@ink_laid(path, x, y), black)))
}

// How often a path has the chord between two nails, in either direction.
pub spec fn repeats(path: [Nail], a: Int, b: Int) -> Int {
  claim 0 <= result <= max(path.size - 1, 0)

  if path.size < 2 { return 0 }
  last = path.size - 1
  (from, to) = (path[last - 1], path[last])
  repeats(path[..last], a, b) + Int((from == a and to == b) or (from == b and to == a))
}

// How much one more chord would reduce the sum of the squared residuals, over the whole picture.
pub spec fn Job.score(self, path: [Nail], from: Nail, to: Nail) -> Int {
  opaque

  range_list(0, @image.side * @image.side).sum(at => @gain(path, from, to, at))
}

// How much it would reduce one of those squares. To discourage repeats, the chord's pixels count as
// one thread darker for each time that it's already been wound.
spec fn Job.gain(self, path: [Nail], from: Nail, to: Nail, at: Int) -> Int {
  (x, y) = (at % @image.side, at / @image.side)
  if at < 0 or y >= @image.side { return 0 }
  ink = @chord(from, to).ink_on(x, y)
  owed = @owed(path, x, y) - repeats(path, from, to) * ink
  owed * owed - (owed - ink) * (owed - ink)
}

// Whether a nail is the one to go to next: it has the best score, and is the lowest that does.
pub spec fn Job.is_best_hop(self, path: [Nail], to: Nail) -> Bool {
  from = path.last() else return false
  best = @score(path, from, to)
  to < @nail_count and to != from and every other in 0..@nail_count {
    rival = @score(path, from, other)
    other == from or if other < to { rival < best } else { rival <= best }
  }
}

// Whether a path starts at nail 0, and takes the best hop every time.
pub spec fn Job.is_plan(self, path: [Nail]) -> Bool {
  if path.size < 2 { return path == [0] }
  last = path.size - 1
  @is_plan(path[..last]) and @is_best_hop(path[..last], path[last])
}

// So nothing else can matter to a plan, such as the number of workers.
pub proof fn Job.has_one_plan(self, path: [Nail], other: [Nail]) {
  require @is_plan(path), @is_plan(other), path.size == other.size
  claim path == other

  last = path.size - 1
  if last > 0 { @has_one_plan(path[..last], other[..last]) }
}

// The sum of the squared residuals in the ring.
pub spec fn Job.squared_error(self, path: [Nail]) -> Int {
  opaque

  range_list(0, @image.side * @image.side).sum(at => @square(path, at))
}

spec fn Job.square(self, path: [Nail], at: Int) -> Int {
  (x, y) = (at % @image.side, at / @image.side)
  if at < 0 or y >= @image.side or not ring.encloses(@image.side, x, y) { return 0 }
  @owed(path, x, y) * @owed(path, x, y)
}

// Whether a path has the least error of the plans of 0 to `max_hops` hops that fit the spool, and
// is the shortest that does.
pub spec fn Job.is_best_plan(self, path: [Nail], max_hops: Int, spool: Spool?) -> Bool {
  least = @squared_error(path)
  @is_allowed(path, max_hops, spool) and every other: List<Nail> {
    rival = @squared_error(other)
    not @is_allowed(other, max_hops, spool)
      or if other.size < path.size { rival > least } else { rival >= least }
  }
}

spec fn Job.is_allowed(self, path: [Nail], max_hops: Int, spool: Spool?) -> Bool {
  @is_plan(path) and path.size <= max_hops + 1 and fits(spool, @nail_count, path)
}

// How many of a path's hops didn't score above zero.
pub spec fn Job.idle_hops(self, path: [Nail]) -> Int {
  if path.size < 2 { return 0 }
  last = path.size - 1
  @idle_hops(path[..last]) + Int(@score(path[..last], path[last - 1], path[last]) <= 0)
}

// How many millimetres of thread a path's hops take. Each has 5 to go round its nail.
pub spec fn thread_in_hops(diameter: Diameter, nail_count: NailCount, path: [Nail]) -> Int {
  if path.size < 2 { return 0 }
  last = path.size - 1
  hop = ring.distance(diameter, nail_count, path[last - 1], path[last]) + 5
  thread_in_hops(diameter, nail_count, path[..last]) + hop
}

// How far it is from a nail to nail 0, by the shorter way round the outside of the ring.
pub spec fn way_home(diameter: Diameter, nail_count: NailCount, from: Nail) -> Int {
  opaque

  claim if from < nail_count { result >= 0 }

  (31_416 * diameter * min(from, nail_count - from)).ceil_div(10_000 * nail_count)
}

// All the thread that a path takes. With a knot, that's the hops, the way home and the spare.
pub spec fn thread_used(rig: Rig, nail_count: NailCount, path: [Nail]) -> Int {
  hops = thread_in_hops(rig.diameter, nail_count, path)
  (some(spare), some(last)) = (rig.knot, path.last()) else return hops
  hops + way_home(rig.diameter, nail_count, last) + spare
}

pub spec fn fits(maybe_spool: Spool?, nail_count: NailCount, path: [Nail]) -> Bool {
  spool = maybe_spool else return true
  thread_used(spool.rig, nail_count, path) <= spool.length
}

// The planner may only skip chords because of the next three facts.

pub proof fn Job.score_is_same_from_either_end(self, path: [Nail], a: Nail, b: Nail) {
  claim @score(path, a, b) == @score(path, b, a)

  @chord_from_either_end(a, b)
  repeats_from_either_end(path, a, b)
  @score_from_sum(path, a, b)
}

pub proof fn Job.score_never_rises(self, path: [Nail], next: Nail, a: Nail, b: Nail) {
  require path.size >= 1
  claim @score(path + [next], a, b) <= @score(path, a, b)

  line = @chord(a, b)
  @hop_lowers_sum(path, next, line, line.steps + 1)
  @score_from_sum(path + [next], a, b)
}

// The chord that was just wound is a thread darker, and counts as one more for being a repeat.
pub proof fn Job.score_after_winding(self, path: [Nail], next: Nail) {
  require path.size >= 1

  spec from = path[path.size - 1]
  spec line = @chord(next, from)
  claim @score(path + [next], next, from)
    == @score(path, from, next) - 4 * line.ink * line.ink * (line.steps + 1)

  @chord_from_either_end(from, next)
  @score_is_same_from_either_end(path, from, next)
  @hop_lowers_sum(path, next, line, line.steps + 1)
  @score_from_sum(path, next, from)
  @score_from_sum(path + [next], next, from)
}
