import ./pictures { flat }

test "each hop is subtracted from the pixels under it" {
  var board = Board(flat(3, 1000), 4, 600)
  for nail in [2, 1, 3] { board.wind(nail) }
  expect board.path == [0, 2, 1, 3] and board.hops() == 3
  expect pictures.owed(board.residual) == [1000, 400, 1000, 400, -200, -449, 1000, -449, 1000]
  expect pictures.darknesses(board.preview()) == [0, 600, 0, 600, 1200, 1449, 0, 1449, 0]
}

test "the error counts only the pixels inside the ring" {
  image = pictures.of(4, List.filled_by(16, at => if at == 0 { 9000 } else { 300 }))
  expect Board(image, 4, 1).error() == 300
}

test "the longest plan of the darkest thread doesn't overflow, even all on one diagonal" {
  var board = Board(flat(3, 0), 4, black)
  for hop in 1..=max_hops { board.wind(hop % 2) }
  expect pictures.owed(board.residual) == [0, -1_414_200_000, 0, 0, 0, -1_414_200_000, 0, 0, 0]
  expect board.preview().greys() == [255, 0, 255, 255, 255, 0, 255, 255, 255]
  expect board.error() == 666_660_273
}
