test "each hop takes its distance, and 5 mm to go round the nail" {
  expect length(600, 6, [0]) == 0
  expect length(600, 6, [0, 3]) == 605

  // The last distance is 519.6 mm.
  expect length(600, 6, [0, 3, 4, 0]) == 605 + 305 + 525
}

test "a hop between nails that almost touch still takes 5 mm" {
  expect length(10, 4096, [0, 4095, 0]) == 10
}

test "the longest plan on the largest ring" {
  expect length(10_000, 2, List.filled_by(max_hops + 1, hop => Nail(hop % 2))) == 1_000_500_000
}

test "a length in metres has three decimals" {
  expect in_metres(0) == "0.000 m" and in_metres(703) == "0.703 m"
  expect in_metres(1_270_050) == "1,270.050 m" and in_metres(1_000_500_000) == "1,000,500.000 m"
}
