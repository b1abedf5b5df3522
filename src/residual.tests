import ./chord { ThreadDarkness }
import ./pictures
import ./ring { Point }

// The plain version has a number for each pixel, row by row.
fn pixel(line: Chord, step: Coordinate) -> Int {
  line.point(step).y * line.side + line.point(step).x
}

fn plain_subtract(edit values: [Int], line: Chord) {
  for step in 0..=line.steps { values[pixel(line, step)] -= line.ink }
}

fn plain_total(values: [Int], line: Chord) -> Int {
  List.filled_by(line.steps + 1, step => values[pixel(line, step)]).sum()
}

fn grainy(side: Side) -> Picture {
  pictures.of(side, List.filled_by(side * side, at => u16(at * at * 7919 % (black + 1))))
}

fn between(side: Side, ends: (u8, u8, u8, u8), darkness: ThreadDarkness) -> Chord {
  from = Point { x: ends.0 % side, y: ends.1 % side }
  Chord(side, from, Point { x: ends.2 % side, y: ends.3 % side }, darkness)
}

test "a sum takes each of the chord's pixels once" {
  image = pictures.of(3, [1, 2, 4, 8, 16, 32, 64, 128, 256])
  expect Residual(image).sum(between(3, (0, 2, 2, 0), 1)) == 84
}

type Small = Int where 1 <= it <= 50
type Repeats = Int where 0 <= it <= 20

// A dark thread spills after a few repeats.
test "sums and subtractions match the plain ones" (
  side: Small,
  darkness: ThreadDarkness,
  turns: List<((u8, u8, u8, u8), Repeats)>,
) {
  var owed = Residual(grainy(side)), plain = pictures.darknesses(grainy(side))
  for (ends, repeats) in turns {
    line = between(side, ends, darkness)
    for _ in 0..repeats {
      owed.subtract(line)
      plain_subtract(edit plain, line)
    }

    for (other, _) in turns.first_items(8) {
      crossing = between(side, other, darkness)
      expect owed.sum(crossing) == plain_total(plain, crossing)
    }
  }

  expect pictures.owed(owed) == plain
}

test "a cell that's exactly full hasn't spilled, and one more unit does" {
  var owed = Residual(pictures.of(2, [4465, 4464, 4466, 0]))
  (top, left) = (between(2, (0, 0, 1, 0), black), between(2, (0, 0, 0, 1), black))
  for _ in 0..6 { owed.subtract(top) }
  expect pictures.owed(owed) == [-55_535, -55_536, 4466, 0]
  expect owed.sum(top) == -111_071 and owed.sum(left) == -51_069
}

test "a sum is exact where every pixel is near the end of its range" {
  var owed = Residual(pictures.flat(17, 0))
  diagonal = between(17, (0, 0, 16, 16), black)
  for _ in 0..100_000 { owed.subtract(diagonal) }
  expect owed.sum(diagonal) == 17 * -1_414_200_000
}
