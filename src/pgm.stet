// Netpbm's greyscale format, PGM.
must only panic explicitly

import ./picture { Darkness, Picture, Side }

pub table Problem | message: LogLine {
  not_pgm         | "it isn't a greyscale PGM picture"
  bad_number      | "it has something else where a number should be"
  bad_size        | "its shorter side has to be from 1 to 16384 pixels"
  bad_white       | "its greatest grey level has to be from 1 to 65535"
  above_white     | "a pixel is above its greatest grey level"
  cut_short       | "it ends before its last pixel"
  left_over       | "it has more after its last pixel"
}

const signature_size = 2

const digits = ascii_set("0123456789")
const blanks = ascii_set(" \t\r\n\u{b}\u{c}")
const line_ends = ascii_set("\r\n")

pub fn encode(image: Picture) -> List<u8> {
  concat(["P5\n{image.side} {image.side}\n255\n", image.greys()])
}

// Whether a file begins as every picture does.
pub fn has_signature(file: [u8]) -> Bool { file.starts_with("P2") or file.starts_with("P5") }

// Reads a binary (P5) or a text (P2) picture, and returns the largest square in its middle. A file
// may hold several pictures, and only the first is read.
pub fn decode(take file: List<u8>) -> Picture {
  claim never panics
  claim terminates

  if not has_signature(file) { fail Problem.not_pgm }
  is_text = file.starts_with("P2")

  var reader = Reader { rest: file[signature_size..] }
  width = reader.number()
  height = reader.number()
  side = Side.of(min(width, height)) else fail Problem.bad_size
  white = u16.of(reader.number()) else fail Problem.bad_white
  if white == 0 { fail Problem.bad_white }
  if not is_text { reader.end_header() }

  (left, top) = ((width - side) / 2, (height - side) / 2)
  if not is_text and white == 255 {
    // Any byte is a grey level, so there's only the size to check.
    header_size = Size.of(file.size - reader.rest.size) else never
    if reader.rest.size / width < height { fail Problem.cut_short }
    reader.rest = reader.rest[width * height..]
    reader.end_picture(is_text)
    return crop(file, header_size + top * width + left, width, side)
  }

  var pixels = List<Darkness>()
  for y in 0..height {
    invariant pixels.size == (y - top).clamp(0, side) * side

    for x in 0..width {
      invariant pixels.size
        == (y - top).clamp(0, side) * side
          + if 0 <= y - top < side { (x - left).clamp(0, side) } else { 0 }

      grey = if is_text { reader.number() } else { reader.binary_grey(white) }
      if grey > white { fail Problem.above_white }
      if 0 <= x - left < side and 0 <= y - top < side {
        pixels.push(picture.darkness_of(u16(grey), white))
      }
    }
  }

  reader.end_picture(is_text)
  Picture { side, pixels: :darknesses(pixels) }
}

// Moves a square's rows to the front of the file's own memory, so that a picture needs no more.
fn crop(take file: List<u8>, corner: Size, width: Size, side: Side) -> Picture {
  require side <= width, corner + (side - 1) * width + side <= file.size

  for y in 0..side { file.copy_items(corner + y * width, y * side, side) }
  is_mostly_cropped = file.size > 2 * side * side
  file.truncate(side * side)
  if is_mostly_cropped { file.shrink_to_fit() }
  Picture { side, pixels: :greys(file) }
}

type Reader { rest: [u8] }

// Reads a decimal number, after any blanks and comments.
fn Reader.number(edit self) -> Size {
  claim @rest.size <= old @rest.size

  @skip_blanks_and_comments()
  if @rest.is_empty() { fail Problem.cut_short }
  end = @rest.skip(0, digits)
  number = @rest[..end].parse_digits(10) else fail Problem.bad_number
  @rest = @rest[end..]
  Size.of(number) else fail Problem.bad_number
}

fn Reader.skip_blanks_and_comments(edit self) {
  claim @rest.size <= old @rest.size

  loop {
    decreases @rest.size

    @skip_blanks()
    if not @rest.starts_with("#") { break }
    @skip_comment()
  }
}

fn Reader.skip_blanks(edit self) { @rest = @rest[@rest.skip(0, blanks)..] }

fn Reader.skip_comment(edit self) { @rest = @rest[(@rest.find_in(line_ends) else @rest.size)..] }

// Exactly one blank comes before binary pixels, since the first of them may look like another.
fn Reader.end_header(edit self) {
  if @rest.starts_with("#") { @skip_comment() }
  if not blanks.has(@byte()) { fail Problem.bad_number }
}

// Anything here but another picture may be pixels that a damaged header left out.
fn Reader.end_picture(edit self, is_text: Bool) {
  if is_text { @skip_blanks_and_comments() } else { @skip_blanks() }
  if not (@rest.is_empty() or has_signature(@rest)) { fail Problem.left_over }
}

fn Reader.binary_grey(edit self, white: u16) -> Size {
  first = Int(@byte())
  if white < 256 { first } else { 256 * first + @byte() }
}

fn Reader.byte(edit self) -> u8 {
  byte = @rest.first() else fail Problem.cut_short
  @rest = @rest[1..]
  byte
}
