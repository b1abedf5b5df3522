// A square picture, read as how dark each pixel is.
must only panic explicitly

// Darkness is counted in hundredths of a percent, so that even a very fine thread has a whole
// number.
pub const black = 10_000

// Chords are drawn with 32-bit numbers that have 16 bits of fraction, which allows this many
// pixels.
pub const max_side = 16_384

pub type Side = Int where 1 <= it <= max_side
pub type Darkness = u16 where it <= black

// Most pictures have grey levels from 0 for black to 255 for white, which take half the memory.
pub type Pixels = greys(List<u8>) | darknesses(List<Darkness>)

pub fn Pixels.count(self) -> Size {
  match self {
    :greys(levels) => levels.size
    :darknesses(levels) => levels.size
  }
}

// The pixels go row by row, from the top left.
pub data Picture { side: Side, pixels: Pixels } where pixels.count() == side * side

pub fn Picture.darkness(self, at: Size) -> Darkness {
  require at < @side * @side

  match @pixels {
    :greys(levels) => darkness_of(levels[at], 255)
    :darknesses(levels) => levels[at]
  }
}

pub spec fn Picture.darknesses(self) -> [Int] {
  range_list(0, @side * @side).map(at => Int(@darkness(at)))
}

pub spec fn Picture.grey(self, x: Int, y: Int) -> u8 {
  require 0 <= x < @side, 0 <= y < @side

  grey_of(@darkness(y * @side + x))
}

pub simd fn Picture.read_row(self, y: Size, edit row: [Darkness]) {
  require y < @side, row.size == @side
  claim every x in 0..@side { row[x] == @darkness(y * @side + x) }

  match @pixels {
    :greys(levels) => for x, grey in levels.chunk(y, @side) { row[x] = darkness_of(grey, 255) }
    :darknesses(levels) => row.copy_from(levels.chunk(y, @side))
  }
}

// A picture of greys rounds each darkness to the nearest of those.
pub simd fn Picture.write_row(edit self, y: Size, row: [Darkness]) {
  require y < @side, row.size == @side
  claim @side == old @side
  claim every x in 0..@side { @grey(x, y) == grey_of(row[x]) }
  claim every at in 0..@side * @side {
    y * @side <= at < (y + 1) * @side or @darkness(at) == (old self).darkness(at)
  }

  side = @side
  match edit @pixels {
    :greys(levels) => for x, edit grey in levels.chunk(y, side) { grey = grey_of(row[x]) }
    :darknesses(levels) => levels.chunk(y, side).copy_from(row)
  }
}

// Converts a grey level, on a scale from 0 for black up to `white`.
pub fn darkness_of(grey: u16, white: u16) -> Darkness {
  require grey <= white, white > 0

  u16((u32(white - grey) * black + u32(white) / 2) / u32(white))
}

pub fn grey_of(darkness: Darkness) -> u8 { u8(255 - (u32(darkness) * 255 + black / 2) / black) }

// The rules share those two conversions with the code, so this says what they have to give: the
// nearest level on the other scale.
pub proof fn conversions_are_nearest(grey: u16, white: u16, darkness: Darkness) {
  require grey <= white, white > 0
  claim 2 * (Int(darkness_of(grey, white)) * white - (Int(white) - grey) * black).abs() <= white
  claim 2 * ((255 - Int(grey_of(darkness))) * black - Int(darkness) * 255).abs() <= black
}

// Returns the pixels as grey levels, from 0 for black to 255 for white.
pub fn Picture.greys(self) -> List<u8> {
  match @pixels {
    :greys(levels) => levels
    :darknesses(levels) => levels.map(darkness => grey_of(darkness))
  }
}

expect darkness_of(0, 255) == black and darkness_of(255, 255) == 0 and darkness_of(1, 2) == 5000

test "no 8-bit grey is lost on the way to darkness and back" {
  for grey in 0..256 { expect grey_of(darkness_of(u16(grey), 255)) == u8(grey) }
}
