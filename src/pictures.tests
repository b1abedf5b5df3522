// Helpers for the tests that make or read pictures.
import ./picture { Darkness, Picture, Side }

pub fn of(side: Side, take darknesses: List<Darkness>) -> Picture {
  Picture { side, pixels: :darknesses(darknesses) }
}

pub fn flat(side: Side, darkness: Darkness) -> Picture {
  of(side, List.filled(side * side, darkness))
}

pub fn darknesses(image: Picture) -> List<Int> {
  List.filled_by(image.side * image.side, at => image.darkness(at))
}
