// One worker's share of the chords, and what it remembers of their scores.
//
// Thread is only ever added, so a chord's score never rises. Its last score is therefore a ceiling,
// and the chord needn't be scored again while that's below another one's fresh score.
must only panic explicitly

part proofs/share

import masks
import ./ring { Nail, NailCount, max_nails }

pub data Candidate { nail: Nail, score: Int }

// No two nails tie in this order, so the winner doesn't depend on how the nails are shared out.
pub fn Candidate.beats(self, other: Candidate) -> Bool {
  @score > other.score or (@score == other.score and @nail < other.nail)
}

// Whether there's a leader, and a chord with this score doesn't beat it.
pub spec fn holds_off(leader: Candidate?, nail: Int, score: Int) -> Bool {
  leader is some(held) and (score < held.score or (score == held.score and nail >= held.nail))
}

// A score that's been rounded to 16 bits. A higher score never has a lower grade.
type Grade = u16

const no_chord: Grade = 0
const lowest_grade: Grade = 1
const highest_grade: Grade = 65_535

// Spreads the grades over the scores that are likely. Any others get the lowest or the highest,
// which only means that they're scored more often.
pub type Scale { lowest: Int, shift: Int where 0 <= it < 63 }

pub fn Scale.new(lowest: Int, highest: Int) -> Scale {
  require -(1 << 61) <= lowest <= highest <= 1 << 61

  Scale { lowest, shift: max(u64(highest - lowest).bit_width() - 16, 0) }
}

fn Scale.grade(self, score: Int) -> Grade {
  claim result == @exact_grade(score)

  u16((score.saturating_sub(@lowest) >> @shift).clamp(lowest_grade, highest_grade))
}

// The same for a score of any size, as the rules' scores are.
spec fn Scale.exact_grade(self, score: Int) -> Int {
  opaque

  claim lowest_grade <= result <= highest_grade

  above_lowest = min(max(score - @lowest, 0), Int.max_value())
  min(max(above_lowest / (1 << @shift), lowest_grade), highest_grade)
}

// Grades are compared this many at a time.
const block = 32

// This many of the highest ceilings are tried first, since a good leader rules out more chords.
const favorites = 4

pub type ShareCount = Int where 1 <= it <= max_nails

// The chords whose nails add up to `number`, modulo `count`. So every share has both long and short
// chords, and a chord is in the same share from either end.
pub type Share {
  pub readonly nail_count: NailCount,
  pub readonly number: Nail,
  pub readonly count: ShareCount,
  scale: Scale,

  // There's a row for each nail, in whole blocks. The chord to a nail is in column nail / count.
  columns: Int where block <= it <= max_nails,
  ceilings: List<Grade>,
}
  claim @ceilings.size == @nail_count * @columns, @nail_count <= @columns * @count
  claim @number < @count, @columns % block == 0

  // A column only has a ceiling if it stands for a chord.
  claim every from in 0..@nail_count {
    every column in 0..@columns {
      nail = nail_in(@number, @count, from, column)
      @ceilings[from * @columns + column] == no_chord or (nail < @nail_count and nail != from)
    }
  }

pub spec fn Share.has(self, from: Int, to: Int) -> Bool {
  0 <= from < @nail_count
    and 0 <= to < @nail_count
    and from != to
    and (from + to) % @count == @number
}

spec fn Share.ceiling(self, from: Int, to: Int) -> Int {
  opaque

  @ceilings.get(from * @columns + to / @count) else 0
}

// Whether a chord's ceiling allows that it could score this much.
pub spec fn Share.allows(self, from: Int, to: Int, score: Int) -> Bool {
  @scale.exact_grade(score) <= @ceiling(from, to)
}

pub fn Share.new(nail_count: NailCount, number: Nail, count: ShareCount, scale: Scale) -> Share {
  require number < count
  claim never panics
  claim result.nail_count == nail_count, result.number == number, result.count == count
  claim every from in 0..nail_count {
    every to in 0..nail_count {
      if result.has(from, to) { result.ceiling(from, to) == highest_grade }
    }
  }

  columns = nail_count.ceil_div(count).round_up(block)
  var ceilings = List.filled(nail_count * columns, no_chord)
  for from in 0..nail_count {
    invariant every done in 0..from {
      every column in 0..columns {
        nail = first_nail(number, count, done) + column * count
        ceilings[done * columns + column]
          == if nail < nail_count and nail != done { highest_grade } else { no_chord }
      }
    }

    invariant every at in from * columns..ceilings.size { ceilings[at] == no_chord }

    first = first_nail(number, count, from)
    edit row = ceilings.chunk(from, columns)
    row[..max(nail_count - first, 0).ceil_div(count)].fill(highest_grade)
    if from % count == first { row[from / count] = no_chord }
  }

  fresh = Share { nail_count, number, count, scale, columns, ceilings }
  prove every from in 0..nail_count {
    every to in 0..nail_count {
      if fresh.has(from, to) { fresh.ceiling(from, to) == highest_grade }
    }
  } by {
    fresh.column_of_chord(from, to)
  }

  fresh
}

// Returns the lowest nail that a share's chords go to from another.
fn first_nail(number: Nail, count: ShareCount, from: Nail) -> Nail {
  (number - from).floor_mod(count)
}

// Takes a score that's known without adding up the chord, and keeps it if the chord is this
// share's.
pub fn Share.note(edit self, from: Nail, known: Candidate) {
  require from < @nail_count, known.nail < @nail_count, from != known.nail
  claim never panics
  claim @has_set(old self, from, known)

  if (from + known.nail) % @count != @number { return }
  @set_ceiling(from, known.nail / @count, known.nail, @scale.grade(known.score))
}

// Whether this is another share, with one score as its chord's ceiling from both ends.
pub spec fn Share.has_set(self, before: Share, from: Nail, known: Candidate) -> Bool {
  every a in 0..@nail_count {
    every b in 0..@nail_count {
      is_known = (a == from and b == known.nail) or (a == known.nail and b == from)
      if @has(a, b) {
        @ceiling(a, b)
          == if is_known { @scale.exact_grade(known.score) } else { before.ceiling(a, b) }
      }
    }
  }
}

inline fn Share.set_ceiling(edit self, from: Nail, column: Size, to: Nail, grade: Grade) {
  @set_one_way(from, column, to, grade)
  @set_one_way(to, from / @count, from, grade)
}

inline fn Share.set_one_way(edit self, from: Nail, column: Size, to: Nail, grade: Grade) {
  proved require @has(from, to), column == to / @count
  claim every a in 0..@nail_count {
    every b in 0..@nail_count {
      if @has(a, b) {
        @ceiling(a, b) == if a == from and b == to { grade } else { (old self).ceiling(a, b) }
      }
    }
  }

  proof @column_of_chord(from, to)
  @ceilings[from * @columns + column] = grade
}

// Returns the best of the share's chords from a nail, or none if it has none. It may overlook a
// chord whose score has risen above its ceiling.
pub inline fn Share.nominate(edit self, from: Nail, score_to: fn(Nail) -> Int) -> Candidate? {
  require from < @nail_count
  claim if result is some(best) { @has(from, best.nail) and best.score == score_to(best.nail) }
  claim every nail in 0..@nail_count { (old self).is_settled(result, from, nail, score_to) }
  claim @has_refreshed(old self, from, score_to)

  first = first_nail(@number, @count, from)
  var leader = Leader {}
  for _ in 0..favorites {
    invariant @is_leader(leader, from, score_to), @has_refreshed(old self, from, score_to)

    column = highest(@ceilings.chunk(from, @columns))
    if not leader.is_threatened_by(column, @ceilings[from * @columns + column]) { break }
    proof @chord_in_column(from, column)
    nail = first + column * @count
    @enter(edit leader, from, column, Candidate { nail, score: score_to(nail) })
  }

  // The rest go in order, since neighboring chords read much of the same memory.
  for start in 0..@columns by block {
    invariant @is_leader(leader, from, score_to), @has_refreshed(old self, from, score_to)
    invariant every nail in 0..@nail_count {
      if nail / @count < start { (old self).is_settled(leader.best, from, nail, score_to) }
    }

    var rivals = at_least(@ceilings.chunk(from, @columns)[start..start + block], leader.grade)
    prove every nail in 0..@nail_count {
      k = nail / @count - start
      if @has(from, nail) and 0 <= k < block and not has_bit(rivals, k) {
        @ceiling(from, nail) < leader.grade
      }
    } by {
      @column_of_chord(from, nail)
    }

    while rivals != 0 {
      invariant rivals < 1 << block
      invariant @is_leader(leader, from, score_to), @has_refreshed(old self, from, score_to)
      invariant every nail in 0..@nail_count {
        k = nail / @count - start
        if k < block and not has_bit(rivals, k) {
          (old self).is_settled(leader.best, from, nail, score_to)
        }
      }

      column = start + masks.first_set_bit(rivals)
      rivals = masks.clear_first_set_bit(rivals)
      proof @chord_in_column(from, column)
      if not leader.is_threatened_by(column, @ceilings[from * @columns + column]) { continue }
      nail = first + column * @count
      @enter(edit leader, from, column, Candidate { nail, score: score_to(nail) })
    }
  }

  leader.best
}

// Whether a chord doesn't beat the leader, if it's in the share and within its ceiling.
pub spec fn Share.is_settled(
  self,
  leader: Candidate?,
  from: Nail,
  to: Nail,
  score_to: fn(Nail) -> Int,
) -> Bool {
  if @has(from, to) and @allows(from, to, score_to(to)) {
    holds_off(leader, to, score_to(to))
  } else {
    true
  }
}

// Whether each ceiling is as it was, or else is the fresh score of a chord from this nail.
pub spec fn Share.has_refreshed(
  self,
  before: Share,
  from: Nail,
  score_to: fn(Nail) -> Int,
) -> Bool {
  every a in 0..@nail_count {
    every b in 0..@nail_count {
      if @has(a, b) and @ceiling(a, b) != before.ceiling(a, b) {
        (a == from and @ceiling(a, b) == @scale.exact_grade(score_to(b)))
          or (b == from and @ceiling(a, b) == @scale.exact_grade(score_to(a)))
      }
    }
  }
}

// The best chord that's been scored at this hop.
type Leader { best: Candidate? = none, column: Int = -1, grade: Grade = lowest_grade }

fn Leader.is_threatened_by(self, column: Int, ceiling: Grade) -> Bool {
  ceiling >= @grade and column != @column
}

// Takes a fresh score as the chord's ceiling, and has it challenge the leader.
inline fn Share.enter(edit self, edit leader: Leader, from: Nail, column: Size, fresh: Candidate) {
  proved require @has(from, fresh.nail), column == fresh.nail / @count
  claim @has_set(old self, from, fresh)
  claim if holds_off(old leader.best, fresh.nail, fresh.score) {
    leader == old leader
  } else {
    leader.best == fresh
      and leader.column == column
      and leader.grade == @scale.exact_grade(fresh.score)
  }

  grade = @scale.grade(fresh.score)
  @set_ceiling(from, column, fresh.nail, grade)
  if leader.best is some(held) and not fresh.beats(held) { return }
  leader = Leader { best: fresh, column, grade }
}

// Returns where the first of the highest grades is.
inline fn highest(row: [Grade]) -> Size {
  proved require row.size > 0, row.size % block == 0
  claim never panics
  claim result < row.size

  var top = no_chord
  for at, grade in row {
    invariant if at == 0 { top == no_chord } else { row.has(top) }

    top = max(top, grade)
  }

  for start in 0..row.size - block + 1 by block {
    invariant every at in 0..start { row[at] != top }

    found = masks.bitmask_x32(k => row[start + k] == top)
    if found != 0 { return start + masks.first_set_bit(found) }
  }

  panic("a row is made of whole blocks")
}

// Returns a bit for each grade of a block that reaches the bar.
inline fn at_least(grades: [Grade], bar: Grade) -> u64 {
  require grades.size == block
  claim result < 1 << block, every k in 0..block { has_bit(result, k) == (grades[k] >= bar) }

  masks.bitmask_x32(k => grades[k] >= bar)
}
