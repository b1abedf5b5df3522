import ./board { HopCount }
import ./chord { ThreadDarkness }
import ./dog
import ./measure { Rig }
import ./picture { Darkness, Picture, black }
import ./pictures { flat }
import ./planner
import ./ring { NailCount }

fn planned(image: Picture, nails: NailCount, darkness: ThreadDarkness, hops: HopCount) -> Board {
  planner.plan(image, nails, darkness, hops, 1).board
}

// A model of the choice. It plans each count afresh, and squares every residual in the ring.

fn model_error(wound: Board) -> Int {
  side = wound.image.side
  var squares = 0
  for at, owed in pictures.owed(wound.residual) {
    (across, down) = (2 * (at % side) + 1 - side, 2 * (at / side) + 1 - side)
    if across * across + down * down <= side * side { squares += owed * owed }
  }

  squares
}

fn every_plan(
  image: Picture,
  nails: NailCount,
  darkness: ThreadDarkness,
  max_hops: HopCount,
) -> List<Board> {
  List.filled_by(max_hops + 1, hops => planned(image, nails, darkness, hops))
}

fn least_error(plans: [Board]) -> Board {
  plans.min_by(wound => (model_error(wound), wound.hops())) else panic("no hops always fit")
}

fn length_of(wound: Board, rig: Rig) -> Size { measure.length(rig, wound.nail_count, wound.path) }

fn model_choice(plans: [Board], maybe_spool: Spool?) -> Choice {
  best = least_error(plans)
  spool = maybe_spool else return Choice { board: best }
  kept = least_error(plans.filter(wound => length_of(wound, spool.rig) <= spool.length))
  if kept == best { return Choice { board: kept } }
  without_spool = Forgone { length: length_of(best, spool.rig), error: best.error() }
  Choice { board: kept, without_spool }
}

fn best_of(take searched: Board) -> Board { choose(searched, none).board }

type Few = Int where 1 <= it <= 24

// On so small a picture, many of the nails are on pixels outside the ring.
test "the choice matches the model" (
  side: Few,
  pattern: List<Darkness>,
  other_nails: Few,
  darkness: ThreadDarkness,
  max_hops: Few,
  beyond_spare: u8?,
  knot: u8?,
) {
  pixels = List.filled_by(side * side, at => {
    if pattern.is_empty() { Darkness(0) } else { pattern[at % pattern.size] }
  })

  plans = every_plan(pictures.of(side, pixels), other_nails + 1, darkness, max_hops)
  rig = Rig { diameter: 10, knot }
  spool = beyond_spare.map(length => Spool { length: Int(length) + (knot else 0), rig })
  expect choose(plans[max_hops], spool) == model_choice(plans, spool)
}

test "the dog's count matches the model, wherever the spool runs out" {
  set_time_limit(120s)
  plans = every_plan(dog.draw(24), 12, 2000, 60)
  chosen = choose(plans[60], none)
  expect chosen == model_choice(plans, none) and 0 < chosen.board.hops() < 60

  for rig in [Rig { diameter: 600 }, Rig { diameter: 600, knot: 300 }] {
    for wound in plans[1..] {
      for short in [0, 1] {
        spool = Spool { length: length_of(wound, rig) - short, rig }
        expect choose(plans[60], spool) == model_choice(plans, spool)
      }
    }
  }
}

// One thread is best, but it's shorter to hop back across the ring than to go round it.
test "a short spool may call for more hops, if they end nearer to nail 0" {
  plans = every_plan(flat(1, 140), 2, 100, 5)
  expect choose(plans[5], Spool { length: 2 * 605, rig: Rig { diameter: 600, knot: 0 } })
    == Choice { board: plans[2], without_spool: Forgone { length: 605 + 943, error: 40 } }
}

// The thread has to cross white to reach the bar.
test "a hop that does harm is kept if later ones repay it" {
  bar = pictures.of(5, List.filled_by(25, at => if at / 5 == 2 { Darkness(black) } else { 0 }))
  plans = every_plan(bar, 4, 5000, 12)
  expect model_error(plans[1]) > model_error(plans[0]) and best_of(plans[12]) == plans[2]
}

// One thread leaves the pixel 50 too pale, and two leave it 50 too dark.
test "of equal errors, the shorter plan is kept" {
  expect best_of(planned(flat(1, 150), 9, 100, 5)).hops() == 1
  expect best_of(planned(flat(1, 151), 9, 100, 5)).hops() == 2
}

test "a gain too small for the report to show still counts" {
  chosen = best_of(planned(flat(41, 5000), 2, 1, 2))
  expect chosen.hops() == 2 and chosen.error() == planned(flat(41, 5000), 2, 1, 1).error()
}

test "a white picture gets no hops, even if the harm outgrows 64 bits" {
  set_time_limit(120s)
  expect best_of(planned(flat(17, 0), 2, black, each(0, 1, board.max_hops))).path == [0]
}
