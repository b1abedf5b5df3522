// How grades go with scores, and columns with chords.
part of share

proof fn Scale.keeps_order(self, low: Int, high: Int) {
  about @exact_grade(low), @exact_grade(high)
  claim if low <= high { @exact_grade(low) <= @exact_grade(high) }
}

proof fn first_nail_is_remainder(number: Nail, count: ShareCount, from: Nail, to: Int) {
  require number < count, to >= 0
  claim ((from + to) % count == number) == (to % count == first_nail(number, count, from))
}

proof fn Share.column_of_chord(self, from: Nail, to: Nail) {
  spec column = to / @count
  claim if @has(from, to) {
    column < @columns
      and nail_in(@number, @count, from, column) == to
      and from * @columns + column < @ceilings.size
      and @ceiling(from, to) == @ceilings[from * @columns + column]
  }
}

proof fn Share.chord_in_column(self, from: Nail, column: Int) {
  spec nail = first_nail(@number, @count, from) + column * @count

  require from < @nail_count, 0 <= column < @columns

  claim nail / @count == column, @ceiling(from, nail) == @ceilings[from * @columns + column]
  claim if @ceiling(from, nail) != no_chord { @has(from, nail) }
  claim every other in 0..@nail_count {
    if @has(from, other) and other / @count == column { other == nail }
  }

  first_nail_is_remainder(@number, @count, from, nail)
}

spec fn nail_in(number: Nail, count: ShareCount, from: Nail, column: Int) -> Int {
  opaque

  first_nail(number, count, from) + column * count
}

spec fn Share.is_leader(self, leader: Leader, from: Nail, score_to: fn(Nail) -> Int) -> Bool {
  best = leader.best else return leader == Leader {}
  @has(from, best.nail)
    and best.score == score_to(best.nail)
    and leader.column == best.nail / @count
    and leader.grade == @scale.exact_grade(best.score)
}
