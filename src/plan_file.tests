fn grey_square() -> Picture { Picture { side: 3, pixels: List.filled(9, 1000) } }

fn wound_board() -> Board {
  var wound = Board(grey_square(), 4, 600)
  for nail in [2, 1, 3] { wound.wind(nail) }
  wound
}

// The digests were made with Python's hashlib.
const saved = """
  string-art plan 1
  picture efe70cb7833069ba9f8aa71a2941df6d1f3dc7b12cb6ca06dfb6804c2c302289
  residual 03bee2a43f4ebb5bedf9583035a7c31c7e6aeeaf2a5fa86ed59e37d8ba114935
  nails 4
  darkness 600
  hops 3
  0
  2
  1
  3

  """

expect encode(wound_board()) == saved
