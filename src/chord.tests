import ./picture { max_side }

fn Chord.points(self) -> List<Point> { List.filled_by(@steps + 1, step => @point(step)) }

fn between(side: Side, a: (Coordinate, Coordinate), b: (Coordinate, Coordinate)) -> Chord {
  Chord(side, Point { x: a.0, y: a.1 }, Point { x: b.0, y: b.1 }, 1000)
}

test "a shallow chord has a pixel in each column, and a steep one in each row" {
  expect between(4, (0, 0), (3, 1)).points().map(point => point.y) == [0, 0, 1, 1]
  expect between(4, (0, 3), (1, 0)).points().map(point => point.x) == [1, 1, 0, 0]
  expect between(4, (2, 1), (2, 1)).points() == [Point { x: 2, y: 1 }]
}

test "a thread lays the same darkness for its length at any angle" {
  expect between(9, (0, 0), (8, 0)).ink == 1000
  expect between(9, (0, 0), (6, 8)).ink == 1250
  expect between(9, (0, 8), (8, 0)).ink == 1414
  expect ink_of(black, each(-one, one)) <= max_ink
}

fn expect_straight_line(side: Side, a: Point, b: Point) {
  chord = Chord(side, a, b, 1000)
  points = chord.points()
  expect (points.first(), points.last()) == (a, b) or (points.first(), points.last()) == (b, a)
  expect Chord(side, b, a, 1000) == chord

  (wide, tall) = (b.x - a.x, b.y - a.y)
  for i, point in points {
    // It's within three quarters of a pixel of the true line, and touches the one before it.
    expect 4 * ((point.x - a.x) * tall - (point.y - a.y) * wide).abs() <= 3 * chord.steps
    if i > 0 {
      expect max((point.x - points[i - 1].x).abs(), (point.y - points[i - 1].y).abs()) == 1
    }
  }
}

test "a chord runs straight from nail to nail, with no gap" (a: Point, b: Point) {
  expect_straight_line(max_side, a, b)
}

test "the longest chords end on their nails" {
  far = Point { x: max_side - 1, y: each(0, 1, 5461, max_side - 2, max_side - 1) }
  expect_straight_line(max_side, Point { x: 0, y: each(0, max_side - 1) }, far)
}
