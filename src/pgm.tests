import ./pictures

fn read(file: [u8]) -> Picture { decode(copy file) }

fn pixels_of(file: [u8]) -> List<Int> { pictures.darknesses(read(file)) }

fn binary(header: Str, pixels: [u8]) -> List<u8> { concat([header, pixels]) }

test "text, 8-bit and 16-bit pictures" {
  expect pixels_of("P2 # a dog\n2 2\n#\r4\n0 1\n2 4") == [10_000, 7500, 5000, 0]
  expect pixels_of(binary("P5 2 2 4\n", [0, 1, 2, 4])) == [10_000, 7500, 5000, 0]
  expect pixels_of(binary("P5 1 1 1000# a dog\n", [1, 4])) == [7400]
  expect pixels_of(binary("P5 1 1 65535\n", [255, 255])) == [0]
}

test "a first pixel that looks like a blank or a comment is a pixel" {
  expect pixels_of("P5 1 1 100\n\n") == [9000]
  expect pixels_of("P5 1 1 100\n#") == [6500]
}

test "a wide or a tall picture gives the square in its middle" {
  expect pixels_of("P2 4 2 10  0 1 2 3  4 5 6 7") == [9000, 8000, 5000, 4000]
  expect pixels_of("P2 1 4 10  0 1 2 3") == [9000]
}

test "only another picture may follow the first, and it isn't read" {
  expect pixels_of("P2 1 1 10 1\nP2 1 1 10 2") == [9000]
  header = "P5 1 1 {each(100, 255)} "
  expect pixels_of(binary(header, [0, 'P', '5', 200, 'x'])) == [10_000]
  expect read(binary(header, [0, 200, 'x'])) fails :left_over
}

test "a damaged picture is refused" {
  expect read(each("", "P", "P6 1 1 255\nabc")) fails :not_pgm
  expect read(
    each("P2 1 x", "P2 -1 1", "P5 1 1 9xy", "P2 99999999999999999999 1")
  ) fails :bad_number
  expect read(each("P2 0 1 9", "P2 1 0 9", "P5 16385 16385 9 ")) fails :bad_size
  expect read(each("P2 1 1 0 0", "P2 1 1 65536 0")) fails :bad_white
  expect read(each("P2 1 1 9 10", "P5 1 1 9 a", "P2 3 1 9 0 0 10")) fails :above_white
  expect read(each("P2", "P2 2 1 9 0", "P5 1 1 256 a", "P5 1 99999999999 255 a")) fails :cut_short
}

test "a saved picture reads back the same" (greys: [u8; 9]) {
  image = Picture { side: 3, pixels: :greys(copy greys[..]) }
  expect read(encode(image)) == image
}

type Few = Int where 1 <= it <= 9

fn in_text(header: Str, greys: [u8]) -> Text { "P2{header}{greys.map(grey => "{grey}").join(" ")}" }

// Text pictures are read by the general code, a pixel at a time.
test "an 8-bit picture reads like the same one in text" (width: Few, height: Few, greys: List<u8>) {
  header = " {width} {height} 255\n"
  text = in_text(header, greys)
  if greys.size < width * height {
    expect read(text) fails :cut_short
    expect read(binary("P5{header}", greys)) fails :cut_short
  } else {
    pixels = greys[..width * height]
    expect pixels_of(binary("P5{header}", pixels)) == pixels_of(in_text(header, pixels))
    if greys.size > pixels.size { expect read(text) fails :left_over }
  }
}

// Each of these is read by different code.
table Format | magic: Str | white: Int {
  text       | "P2"       | 255
  full_byte  | "P5"       | 255
  part_byte  | "P5"       | 254
  two_bytes  | "P5"       | 65_535
}

fn Format.header(self, width: Int, height: Int) -> List<u8> {
  concat(["{@magic}\n{width} {height}\n{@white}\n"])
}

// Each pixel is written with a blank before it if it's text, and is its grey twice if it's 16-bit.
fn Format.raster(self, greys: [u8]) -> List<u8> {
  greys.flat_map(grey => match self {
    :text => concat([" {grey}"])
    :full_byte | :part_byte => concat([[grey]])
    :two_bytes => concat([[grey, grey]])
  })
}

// The rule for what may follow the last pixel, a byte at a time.
fn may_follow(format: Format, rest: [u8]) -> Bool {
  var is_in_comment = false
  for at, byte in rest {
    if is_in_comment {
      is_in_comment = byte is not '\r' | '\n'
    } else if byte == '#' and format == :text {
      is_in_comment = true
    } else if byte is not ' ' | 9..=13 {
      return byte == 'P' and rest.get(at + 1) is some('2' | '5')
    }
  }

  true
}

fn check_ending(format: Format, width: Few, height: Few, rest: [u8]) {
  greys = List.filled_by(width * height, at => u8(at))
  sound = format.header(width, height) + format.raster(greys)

  // A digit straight after a text pixel would be part of it.
  gap = if format == :text and rest.first()?.is_digit() == true { " " } else { "" }
  file = concat([sound, gap, rest])
  if may_follow(format, rest) {
    expect read(file) == read(sound)
  } else {
    expect read(file) fails :left_over
  }
}

table Piece | bytes: Str {
  space     | " "
  cr        | "\r"
  lf        | "\n"
  hash      | "#"
  p         | "P"
  two       | "2"
  p5        | "P5"
  p6        | "P6"
  padding   | "\0"
}

test "a picture is read only if it ends properly" (width: Few, height: Few, pieces: List<Piece>) {
  rest = pieces.flat_map(piece => copy piece.bytes.bytes)
  for format in Format.all { check_ending(format, width, height, rest) }
}

test "any byte after the last pixel is judged by that rule, alone or in company" {
  (format, before, after) = (each(Format.all), each("", "\n", "P", "#", "#\r"), each("", "x", "P2"))
  for byte in 0..256 {
    check_ending(format, 2, 3, concat([before, [u8(byte)], after]))
  }
}

// No grey here looks like a blank or a P, which README.md gives as the limit.
type Light = u8 where 100 <= it <= 254

test "no header of the wrong size gets a picture read" (
  format: Format,
  greys: [Light; 81],
  count: Few,
  rows: Few,
) {
  raster = format.raster(greys[..count * rows].map(grey => u8(grey)))
  for width in 1..10 {
    for height in 1..10 {
      file = format.header(width, height) + raster
      match (width * height - count * rows).sign() {
        0 => expect read(file).side == min(width, height)
        1 => expect read(file) fails :cut_short
        else => expect read(file) fails :left_over
      }
    }
  }
}
