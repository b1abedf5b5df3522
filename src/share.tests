type Few = Int where 1 <= it <= 70

// Each turn lowers one chord's score, and then asks every share for its best from a nail. The
// scores often tie, and many are off the scale.
test "a share nominates its best chord, however the scores have fallen" (
  other_nails: Few,
  count: Few,
  scale_size: u32,
  turns: List<(u8, u8, u16, u8)>,
) {
  nail_count = other_nails + 1
  scale = Scale(-Int(scale_size), 0)
  var shares = List.filled_by(count, number => Share(nail_count, number, count, scale))
  var scores =
    List.filled_by(nail_count * nail_count, at => at / nail_count * (at % nail_count) % 5)
  for (one, other, fall, next) in turns {
    (a, b, from) = (one % nail_count, other % nail_count, next % nail_count)
    scores[a * nail_count + b] -= fall
    scores[b * nail_count + a] = scores[a * nail_count + b]
    row = scores.chunk(from, nail_count)
    for number, edit share in shares {
      nails = List
        .filled_by(nail_count, nail => nail)
        .filter(nail => nail != from and (from + nail) % count == number)
      best = nails.sorted_by(nail => (-row[nail], nail)).first()
      expect share.nominate(from, nail => row[nail])
        == best.map(nail => Candidate { nail, score: row[nail] })
    }
  }
}

test "a chord that can't win isn't scored again" {
  var share = Share(40, 0, 1, Scale(0, 1000)), scored = List<Nail>()
  for _ in 0..2 {
    scored.clear()
    _ = share.nominate(0, nail => {
      scored.push(nail)
      nail
    })
  }

  expect scored == [39]
}

test "a noted score is a ceiling, in the share that has the chord" {
  var shares = List.filled_by(2, number => Share(5, number, 2, Scale(0, 1000)))
  var scored = List<Nail>()
  for edit share in shares {
    share.note(3, Candidate { nail: 0, score: 10 })
    _ = share.nominate(0, nail => {
      scored.push(nail)
      500 - nail
    })
  }

  expect scored == [2, 4, 1]
}

test "a higher score never has a lower grade" (a: Int, b: Int, lowest: i32, size: u32) {
  scale = Scale(lowest, Int(lowest) + size)
  expect no_chord < scale.grade(min(a, b)) <= scale.grade(max(a, b))
}
