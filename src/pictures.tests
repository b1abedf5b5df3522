// Helpers for the tests that make pictures, or read pictures and residuals.
import ./picture { Darkness, Picture, Side }
import ./residual { Residual }

pub fn of(side: Side, take darknesses: List<Darkness>) -> Picture {
  Picture { side, pixels: :darknesses(darknesses) }
}

pub fn flat(side: Side, darkness: Darkness) -> Picture {
  of(side, List.filled(side * side, darkness))
}

pub fn darknesses(image: Picture) -> List<Int> {
  List.filled_by(image.side * image.side, at => image.darkness(at))
}

pub fn owed(left: Residual) -> List<Int> {
  var values = List.filled(left.side * left.side, i32(0))
  for y in 0..left.side { left.read_row(y, edit values.chunk(y, left.side)) }
  values.map(value => Int(value))
}
