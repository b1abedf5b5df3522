// The saved plan: a header that has all that a replay needs, and then one nail on each line.
must only panic explicitly

import codec
import sha256
import ./board { Board }
import ./picture { Darkness, Picture, Side }
import ./ring { Coordinate }

const first_line = "string-art plan 1"
const header_lines = 6

pub type Problem =
  | bad_line(number: Int, expected: Literal)
  | wrong_length
  | other_picture
  | other_residual

pub fn Problem.message(self) -> LogLine {
  match self {
    :bad_line(number, expected) => "line {number} should be {expected}"
    :wrong_length => "it should list one more nail than it has hops"
    :other_picture => "it was planned for another picture"
    :other_residual => "its nails don't leave the residual that it records"
  }
}

pub fn encode(wound: Board) -> Text {
  var text = """
    {first_line}
    picture {picture_digest(wound.image)}
    residual {residual_digest(wound)}
    nails {wound.nail_count}
    darkness {wound.thread}
    hops {wound.hops()}

    """
  for nail in wound.path { text.add("{nail}\n") }
  text
}

// Winds a saved plan over its picture, and fails unless that leaves the residual that it records.
pub fn replay(file: Str, take image: Picture) -> Board {
  claim never panics
  claim if succeeds { result.image == old image }

  lines = file.lines()
  if lines.first() != first_line { fail Problem.bad_line(1, first_line) }
  recorded_picture = field(lines, 2, "picture ") else fail Problem.bad_line(2, "picture DIGEST")
  recorded_residual = field(lines, 3, "residual ") else fail Problem.bad_line(3, "residual DIGEST")
  nail_count = number(lines, 4, "nails ", 2, ring.max_nails, "nails N, from 2 to 4096")
  thread = number(lines, 5, "darkness ", 1, picture.black, "darkness N, from 1 to 10000")
  hops = number(lines, 6, "hops ", 0, board.max_hops, "hops N, from 0 to 100000")

  if lines.size != header_lines + 1 + hops { fail Problem.wrong_length }
  if lines[header_lines] != "0" { fail Problem.bad_line(header_lines + 1, "nail 0") }
  if picture_digest(image) != recorded_picture { fail Problem.other_picture }

  var wound = Board(image, nail_count, thread)
  for at in header_lines + 1..lines.size {
    invariant wound.path.size == at - header_lines

    if lines[at].parse_digits(10) is some(nail)
        and nail < nail_count
        and nail != wound.current_nail() {
      wound.wind(nail)
    } else {
      fail Problem.bad_line(at + 1, "another nail on the ring")
    }
  }

  if residual_digest(wound) != recorded_residual { fail Problem.other_residual }
  wound
}

// Returns what follows the label on a line of the header. Lines are numbered from 1.
fn field(lines: [Str], line: Size, label: Str) -> Str? {
  (try lines.get(line - 1)).strip_prefix(label)
}

fn number(lines: [Str], line: Size, label: Str, low: Int, high: Int, expected: Literal) -> Int {
  claim if succeeds { low <= result <= high }

  if field(lines, line, label)?.parse_digits(10) is some(n) and low <= n <= high { return n }
  fail Problem.bad_line(line, expected)
}

fn picture_digest(image: Picture) -> Text {
  var darknesses = List.filled(image.side, Darkness(0))
  digest(image.side, (y, edit row) => {
    image.read_row(y, edit darknesses)
    for x in 0..row.size { row[x] = darknesses[x] }
  })
}

fn residual_digest(wound: Board) -> Text {
  digest(wound.residual.side, (y, edit row) => wound.residual.read_row(y, edit row))
}

// Returns the SHA-256 of a square of numbers, each as four bytes of two's complement, low byte
// first.
inline fn digest(side: Side, read_row: fn(Coordinate, edit [i32])) -> Text {
  var hash = sha256.Sha256.new()
  var row = List.filled(side, i32(0)), bytes = List.filled(4 * side, u8(0))
  for y in 0..side {
    read_row(y, edit row)
    for x in 0..side { bytes.store_le32(4 * x, u32.wrap(row[x])) }
    hash.add(bytes)
  }

  codec.hex(hash.digest())
}
