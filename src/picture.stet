// A square picture, held as how dark each pixel is.

// Darkness is counted in hundredths of a percent, so that even a very fine thread has a whole
// number.
pub const black = 10_000

// Chords are drawn with 32-bit numbers that have 16 bits of fraction, which allows this many
// pixels.
pub const max_side = 16_384

pub type Side = Int where 1 <= it <= max_side
pub type Darkness = u16 where it <= black

// The pixels go row by row, from the top left.
pub data Picture { side: Side, pixels: List<Darkness> } where pixels.size == side * side

// Converts a grey level, on a scale from 0 for black up to `white`.
pub fn darkness_of(grey: u16, white: u16) -> Darkness {
  require grey <= white, white > 0

  u16((Int(white - grey) * black + white / 2) / white)
}

pub fn grey_of(darkness: Darkness) -> u8 { u8(255 - (Int(darkness) * 255 + black / 2) / black) }

// Returns the pixels as grey levels, from 0 for black to 255 for white.
pub fn Picture.greys(self) -> List<u8> { @pixels.map(darkness => grey_of(darkness)) }

expect darkness_of(0, 255) == black and darkness_of(255, 255) == 0 and darkness_of(1, 2) == 5000

test "no 8-bit grey is lost on the way to darkness and back" {
  for grey in 0..256 { expect grey_of(darkness_of(u16(grey), 255)) == u8(grey) }
}
