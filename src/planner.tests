import ./dog
import ./picture { Darkness, black }
import ./pictures { flat }
import ./ring { Point }

// A model of the whole search. It has one thread, draws its own lines, and squares every residual.
// It takes only the nails' places from the real code.

fn model_pixels(side: Int, a: Point, b: Point) -> List<Int> {
  if (a.y - b.y).abs() > (a.x - b.x).abs() {
    flipped = model_pixels(side, Point { x: a.y, y: a.x }, Point { x: b.y, y: b.x })
    return flipped.map(at => at % side * side + at / side)
  }

  if a.x > b.x { return model_pixels(side, b, a) }
  slope = (b.y - a.y) * 65_536 / max(b.x - a.x, 1)
  List.filled_by(
    b.x - a.x + 1,
    i => (a.y + (i * slope + 32_768).floor_div(65_536)) * side + a.x + i,
  )
}

fn model_ink(darkness: Int, a: Point, b: Point) -> Int {
  (wide, tall) = ((a.x - b.x).abs(), (a.y - b.y).abs())
  slope = min(wide, tall) * 65_536 / max(max(wide, tall), 1)
  (darkness * (65_536 * 65_536 + slope * slope).isqrt() + 32_768) / 65_536
}

fn model_plan(
  image: Picture,
  nail_count: NailCount,
  darkness: Int,
  hops: Int,
) -> (List<Int>, List<Int>) {
  points = ring.nail_points(image.side, nail_count)
  var path: List<Int> = [0], residual = pictures.darknesses(image)
  for hop in 0..hops {
    from = path[hop]
    var best: (Int, Int)? = none
    for to in 0..nail_count {
      if to == from { continue }
      ink = model_ink(darkness, points[from], points[to])
      var repeats = 0, gain = 0
      for i in 0..hop {
        if (path[i], path[i + 1]) == (from, to) or (path[i], path[i + 1]) == (to, from) {
          repeats += 1
        }
      }

      for at in model_pixels(image.side, points[from], points[to]) {
        owed = residual[at] - repeats * ink
        gain += owed * owed - (owed - ink) * (owed - ink)
      }

      if best is some((_, most)) and most >= gain { continue }
      best = (to, gain)
    }

    (next, _) = best else panic("no other nail")
    for at in model_pixels(image.side, points[from], points[next]) {
      residual[at] -= model_ink(darkness, points[from], points[next])
    }

    path.push(next)
  }

  (path, residual)
}

fn outcome(planned: Outcome) -> (List<Int>, List<Int>) {
  wound = planned.board
  (wound.path.map(nail => Int(nail)), pictures.owed(wound.residual))
}

type Few = Int where 1 <= it <= 24

// A short pattern that repeats makes many chords tie.
test "any number of workers matches the model" (
  side: Few,
  pattern: List<Darkness>,
  other_nails: Few,
  darkness: ThreadDarkness,
  hops: Few,
  workers: Workers,
  max_copied_side: Few,
) {
  pixels = List.filled_by(side * side, at => {
    if pattern.is_empty() { Darkness(0) } else { pattern[at % pattern.size] }
  })

  image = pictures.of(side, pixels)
  expect outcome(plan(image, other_nails + 1, darkness, hops, workers, max_copied_side))
    == model_plan(image, other_nails + 1, darkness, hops)
}

test "the dog's plan matches the model, past the point where chords help" {
  image = dog.draw(48)
  expected = model_plan(image, 23, 900, 300)
  for workers in [1, 2, 3, 7, 23, 100] {
    expect outcome(plan(image, 23, 900, 300, workers)) == expected
  }
}

// Its rows of ceilings have several blocks, most of its pixels spill, and its picture is of greys.
test "a plan of much too dark a thread matches the model" {
  set_time_limit(120s)
  image = dog.draw(19)
  expect outcome(plan(image, 70, black, 150, each(1, 2), each(0, 19)))
    == model_plan(image, 70, black, 150)
}

// On one pixel, every chord is the same but for its repeats.
test "a tie goes to the lowest nail, and an unused chord comes before a used one" {
  expect plan(flat(1, black), 4, 1, 6, each(1..6)).board.path == [0, 1, 2, 0, 3, 1, 0]
}

test "the thread goes where the picture is dark" {
  var pixels = List.filled(9 * 9, Darkness(0))
  for step in 0..5 { pixels[(4 - step) * 9 + step] = black }
  expect plan(pictures.of(9, pixels), 4, 1000, 1, 2).board.path == [0, 3]
}

test "a white picture gets only the shortest chords" {
  path = plan(flat(41, 0), 8, 100, 8, 3).board.path
  for hop in 0..8 { expect (path[hop + 1] - path[hop]).floor_mod(8) is 1 | 7 }
}

test "a plan may have no hops" { expect plan(flat(3, black), 2, 1, 0, 1).board.path == [0] }

test "a thread of the suitable darkness lays about as much as the picture has" {
  set_time_limit(120s)
  image = flat(60, each(2000, 8000))
  hops = each(200, 800)
  wound = plan(image, 40, suitable_darkness(image, hops), hops, 1).board
  laid = pictures.darknesses(wound.preview()).sum()
  owed = 2827 * Int(image.darkness(0))  // That many pixels are inside the ring.
  expect 8 * owed < 10 * laid < 12 * owed
}

test "any picture has a suitable darkness" {
  expect suitable_darkness(flat(9, 0), 10_000) == 1
  expect suitable_darkness(flat(9, black), each(0, 1)) == black
}

test "hops are idle once the picture is dark enough" {
  expect plan(flat(1, 300), 9, 100, 5, 1).idle_hops == 2
}

test "a small job gets one worker, and a larger one gets more" {
  expect most_useful_workers(100, 100) == 1

  // The scripts in test/ count on these, or they would quietly run on one thread.
  expect most_useful_workers(500, 240) >= 5
  expect most_useful_workers(611, 113) >= 3 and most_useful_workers(1603, 47) >= 3
}
