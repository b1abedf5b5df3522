test "each hop takes its distance, and 5 mm to go round the nail" {
  expect length(Rig { diameter: 600 }, 6, [0]) == 0
  expect length(Rig { diameter: 600 }, 6, [0, 3]) == 605

  // The last distance is 519.6 mm.
  expect length(Rig { diameter: 600 }, 6, [0, 3, 4, 0]) == 605 + 305 + 525
}

test "a hop between nails that almost touch still takes 5 mm" {
  expect length(Rig { diameter: 10 }, 4096, [0, 4095, 0]) == 10
}

test "the longest plan on the largest ring" {
  path = List.filled_by(max_hops + 1, hop => Nail(hop % 2))
  expect length(Rig { diameter: 10_000 }, 2, path) == 1_000_500_000

  // Going home from the far nail takes more than the last hop would.
  expect length(Rig { diameter: 10_000, knot: max_spare }, 2, path[..max_hops]) == 1_000_515_703
}

fn tail(diameter: Diameter, knot: Spare, nail_count: NailCount, from: Nail) -> Tail {
  Rig { diameter, knot }.tail(nail_count, from) else panic("a knot has a tail")
}

// A gap is 314.16 mm among six nails, and 376.992 mm among five.
test "the tail goes the shorter way, or clockwise if both are equal" {
  expect tail(600, 50, 6, 1) == Tail { length: 315 + 50, direction: :anticlockwise }
  expect tail(600, 50, 6, 3) == Tail { length: 943 + 50, direction: :clockwise }
  expect tail(600, 50, 6, 5) == Tail { length: 315 + 50, direction: :clockwise }
  expect tail(600, 0, 5, 2) == Tail { length: 754, direction: :anticlockwise }
  expect tail(600, 0, 5, 3) == Tail { length: 754, direction: :clockwise }
}

test "at nail 0, the tail is just the spare" {
  spare = each(0, 300, max_spare)
  expect tail(600, spare, 6, 0) == Tail { length: spare, direction: none }
}

test "the way home is rounded up, unless it's whole" {
  expect tail(10, 0, 4096, each(1, 4095)).length == 1
  expect tail(10_000, 0, 2, 1).length == 15_708 and tail(10_000, 0, 3, 1).length == 10_472
}

test "with a knot, a length includes the tail" {
  rig = Rig { diameter: 600, knot: 50 }
  expect length(rig, 6, [0]) == 50 and length(rig, 6, [0, 3]) == 605 + 943 + 50
}

test "hops fit a spool up to its last millimetre" {
  for (length, hops) in [(1, 0), (604, 0), (605, 1), (909, 1), (910, 2), (1435, 3), (9999, 3)] {
    expect Spool { length, rig: Rig { diameter: 600 } }.counts_that_fit(6, [0, 3, 4, 0])
      == List.filled_by(4, count => count <= hops)
  }
}

test "a count fits if its own tail does, even where a lower count doesn't" {
  needs: List<Size> = [50, 605 + 943 + 50, 910 + 629 + 50, 1435 + 50]
  length = each(needs) - each(0, 1)
  expect Spool { length, rig: Rig { diameter: 600, knot: 50 } }.counts_that_fit(6, [0, 3, 4, 0])
    == needs.map(needed => needed <= length)
}

test "a length in metres has three decimals" {
  expect in_metres(0) == "0.000 m" and in_metres(703) == "0.703 m"
  expect in_metres(1_270_050) == "1,270.050 m" and in_metres(1_000_500_000) == "1,000,500.000 m"
}

test "a number has digits, and up to three more after a point" {
  for (text, count) in [
    ("0", 0),
    ("5", 5000),
    ("0.15", 150),
    ("4.3", 4300),
    ("0.001", 1),
    ("007.010", 7010),
    ("1000000.000", 1_000_000_000),
    ("000000000000000000000000001", 1000),
  ] {
    expect Thousandths.read(text) == Thousandths { count }
  }

  for text in [
    "", ".", ".5", "5.", "0.1500", "1.2.3", "1..", "+1", "-1", "1.+1", "1.-1", "1e3", "1,000",
    "1_0", " 1", "1 ", "0x1", "1.é", "99999999999999999999",
  ] {
    expect Thousandths.read(text) is none
  }
}

fn microns(count: Size) -> Thickness { Thousandths { count } }

test "a thread's darkness is the nearest whole number, with halves up" {
  expect darkness(microns(150), 500, 600) == 1250 and darkness(microns(4300), 5, 70) == 3071
  expect darkness(microns(1), 1, 20) == 1 and darkness(microns(1), 1, 21) is none
  expect darkness(microns(1), 3, 20) == 2 and darkness(microns(1), 3, 21) == 1
}

test "a thread may be as dark as black, but no darker" {
  expect darkness(microns(1000), 600, 600) == black and darkness(microns(1000), 601, 600) is none

  // These are 10,000.4 and 10,000.5.
  expect darkness(microns(1087), 92, 100) == black and darkness(microns(339), 59, 20) is none
  expect darkness(microns(5000), picture.max_side, 10) is none
}

test "the suitable side is rounded up" {
  expect suitable_side(microns(150), 600) == 400 and suitable_side(microns(4300), 70) == 2
  expect suitable_side(microns(5000), 10) == 1 and suitable_side(microns(1), 10_000) == 1_000_000
}
