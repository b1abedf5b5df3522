// One worker's share of the chords, and what it remembers of their scores.
//
// Thread is only ever added, so a chord's score never rises. Its last score is therefore a ceiling,
// and the chord needn't be scored again while that's below another one's fresh score.
import masks
import ./ring { Nail, NailCount, max_nails }

pub data Candidate { nail: Nail, score: Int }

// No two nails tie in this order, so the winner doesn't depend on how the nails are shared out.
pub fn Candidate.beats(self, other: Candidate) -> Bool {
  @score > other.score or (@score == other.score and @nail < other.nail)
}

// A score that's been rounded to 16 bits. A higher score never has a lower grade.
type Grade = u16

const no_chord: Grade = 0
const lowest_grade: Grade = 1
const highest_grade: Grade = 65_535

// Spreads the grades over the scores that are likely. Any others get the lowest or the highest,
// which only means that they're scored more often.
pub type Scale { lowest: Int, shift: Int where 0 <= it < 63 }

pub fn Scale.new(lowest: Int, highest: Int) -> Scale {
  require -(1 << 61) <= lowest <= highest <= 1 << 61

  Scale { lowest, shift: max(u64(highest - lowest).bit_width() - 16, 0) }
}

fn Scale.grade(self, score: Int) -> Grade {
  u16((score.saturating_sub(@lowest) >> @shift).clamp(lowest_grade, highest_grade))
}

// Grades are compared this many at a time.
const block = 32

// This many of the highest ceilings are tried first, since a good leader rules out more chords.
const favorites = 4

pub type ShareCount = Int where 1 <= it <= max_nails

// The chords whose nails add up to `number`, modulo `count`. So every share has both long and short
// chords, and a chord is in the same share from either end.
pub type Share {
  pub readonly nail_count: NailCount,
  number: Nail,
  count: ShareCount,
  scale: Scale,

  // There's a row for each nail, in whole blocks. The chord to a nail is in column nail / count.
  columns: Int where block <= it <= max_nails,
  ceilings: List<Grade>,
}
  claim @ceilings.size == @nail_count * @columns, @nail_count <= @columns * @count

pub fn Share.new(nail_count: NailCount, number: Nail, count: ShareCount, scale: Scale) -> Share {
  require number < count

  columns = nail_count.ceil_div(count).round_up(block)
  var ceilings = List.filled(nail_count * columns, no_chord)
  for from in 0..nail_count {
    first = first_nail(number, count, from)
    edit row = ceilings.chunk(from, columns)
    row[..max(nail_count - first, 0).ceil_div(count)].fill(highest_grade)
    if from % count == first { row[from / count] = no_chord }
  }

  Share { nail_count, number, count, scale, columns, ceilings }
}

// Returns the lowest nail that a share's chords go to from another.
fn first_nail(number: Nail, count: ShareCount, from: Nail) -> Nail {
  (number - from).floor_mod(count)
}

// Takes a score that's known without adding up the chord, and keeps it if the chord is this
// share's.
pub fn Share.note(edit self, from: Nail, known: Candidate) {
  require from < @nail_count, known.nail < @nail_count, from != known.nail

  if (from + known.nail) % @count != @number { return }
  @set_ceiling(from, known.nail / @count, known.nail, @scale.grade(known.score))
}

inline fn Share.set_ceiling(edit self, from: Nail, column: Size, to: Nail, grade: Grade) {
  @ceilings[from * @columns + column] = grade
  @ceilings[to * @columns + from / @count] = grade
}

// Returns the best of the share's chords from a nail, or none if it has none. `score_to` must never
// give a chord, from either end, a higher score than it gave before.
pub inline fn Share.nominate(edit self, from: Nail, score_to: fn(Nail) -> Int) -> Candidate? {
  require from < @nail_count

  first = first_nail(@number, @count, from)
  var leader = Leader {}
  for _ in 0..favorites {
    column = highest(@ceilings.chunk(from, @columns))
    if not leader.is_threatened_by(column, @ceilings[from * @columns + column]) { break }
    nail = first + column * @count
    @enter(edit leader, from, column, Candidate { nail, score: score_to(nail) })
  }

  // The rest go in order, since neighboring chords read much of the same memory.
  for start in 0..@columns by block {
    var rivals = at_least(@ceilings.chunk(from, @columns)[start..start + block], leader.grade)
    while rivals != 0 {
      column = start + masks.first_set_bit(rivals)
      rivals = masks.clear_first_set_bit(rivals)
      if not leader.is_threatened_by(column, @ceilings[from * @columns + column]) { continue }
      nail = first + column * @count
      @enter(edit leader, from, column, Candidate { nail, score: score_to(nail) })
    }
  }

  leader.best
}

// The best chord that's been scored at this hop.
type Leader { best: Candidate? = none, column: Int = -1, grade: Grade = lowest_grade }

fn Leader.is_threatened_by(self, column: Int, ceiling: Grade) -> Bool {
  ceiling >= @grade and column != @column
}

// Takes a fresh score as the chord's ceiling, and has it challenge the leader.
inline fn Share.enter(edit self, edit leader: Leader, from: Nail, column: Size, fresh: Candidate) {
  grade = @scale.grade(fresh.score)
  @set_ceiling(from, column, fresh.nail, grade)
  if leader.best is some(held) and not fresh.beats(held) { return }
  leader = Leader { best: fresh, column, grade }
}

// Returns where the first of the highest grades is.
inline fn highest(row: [Grade]) -> Size {
  var top = no_chord
  for grade in row { top = max(top, grade) }
  for start in 0..row.size - block + 1 by block {
    found = masks.bitmask_x32(k => row[start + k] == top)
    if found != 0 { return start + masks.first_set_bit(found) }
  }

  panic("a row is made of whole blocks")
}

// Returns a bit for each grade of a block that reaches the bar.
inline fn at_least(grades: [Grade], bar: Grade) -> u64 {
  require grades.size == block

  masks.bitmask_x32(k => grades[k] >= bar)
}
