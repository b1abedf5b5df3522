// The saved plan: a header that has all that a replay needs, and then one nail on each line.
must only panic explicitly

import codec
import sha256
import ./board { Board }
import ./measure { Rig, Spare }
import ./picture { Darkness, Picture, Side }
import ./ring
import ./rules

pub data Plan { board: Board, rig: Rig? }

table Version | first_line: Str     | header_lines: Size {
  plain       | "string-art plan 1" | 6
  with_ring   | "string-art plan 2" | 8
  with_knot   | "string-art plan 3" | 9
}

pub const max_first_line_size = "string-art plan 1\r\n".size

// Whether a file's whole first line is a plan's. That takes its first `max_first_line_size` bytes.
pub fn has_first_line(file: [u8]) -> Bool {
  Version.all.any(known => {
    rest = file.strip_prefix(known.first_line) else return false
    rest.is_empty() or rest.starts_with("\n") or rest.starts_with("\r\n")
  })
}

fn version_for(maybe_rig: Rig?) -> Version {
  rig = maybe_rig else return :plain
  if rig.knot is none { :with_ring } else { :with_knot }
}

pub type Problem =
  | bad_line(number: Int, expected: Literal)
  | wrong_line_count
  | other_picture
  | other_residual
  | other_length

pub fn Problem.message(self) -> LogLine {
  match self {
    :bad_line(number, expected) => "line {number} should be {expected}"
    :wrong_line_count => "it should list one more nail than it has hops"
    :other_picture => "it was planned for another picture"
    :other_residual => "its nails don't leave the residual that it records"
    :other_length => "its nails don't take the length that it records"
  }
}

// Whether a file's lines are the plan of a board, on that rig if there is one. Any lines after the
// last nail have only spaces and tabs.
pub spec fn records(lines: [List<u8>], wound: Board, maybe_rig: Rig?) -> Bool {
  start = version_for(maybe_rig).header_lines
  end = start + wound.path.size
  lines.size >= end
    and lines[0] == version_for(maybe_rig).first_line
    and lines[1] == "picture " + digest_of(wound.image.darknesses())
    and lines[2] == "residual " + digest_of(wound.job().residual(wound.path))
    and has_number(lines[3], "nails ", wound.nail_count)
    and has_number(lines[4], "darkness ", wound.darkness)
    and has_number(lines[5], "hops ", wound.hops())
    and (if maybe_rig is some(rig) {
      has_number(lines[6], "ring ", rig.diameter)
        and has_number(lines[7], "length ", rules.thread_used(rig, wound.nail_count, wound.path))
        and (if rig.knot is some(spare) { has_number(lines[8], "knot ", spare) } else { true })
    } else {
      true
    })
    and lines[start] == "0"
    and (every hop, nail in wound.path { lines[start + hop].parse_digits(10) == nail })
    and every at in end..lines.size {
      every byte in lines[at] { byte == ' ' or byte == '\t' }
    }
}

spec fn has_number(line: [u8], label: [u8], value: Int) -> Bool {
  line.starts_with(label) and line[label.size..].parse_digits(10) == value
}

// Any plan that's saved replays, to the same rig and nails, and exactly the same residual.
pub proof fn saved_plan_replays(planned: Board, rig: Rig?) {
  claim replay(encode(planned, rig), planned.image) returns replayed
    and is_same_winding(replayed.board, planned)
    and replayed.rig == rig
}

spec fn is_same_winding(a: Board, b: Board) -> Bool {
  a.job() == b.job() and a.path == b.path and every y in 0..a.image.side {
    every x in 0..a.image.side { a.residual.at(x, y) == b.residual.at(x, y) }
  }
}

pub fn encode(wound: Board, maybe_rig: Rig?) -> Text {
  claim never panics
  claim records(result.lines(), wound, maybe_rig)
  claim result.lines().size == version_for(maybe_rig).header_lines + wound.path.size
  claim has_first_line(result)

  var text = ""
  add_line(edit text, version_for(maybe_rig).first_line)
  add_line(edit text, "picture {picture_digest(wound.image)}")
  add_line(edit text, "residual {residual_digest(wound)}")
  add_number(edit text, "nails ", wound.nail_count)
  add_number(edit text, "darkness ", wound.darkness)
  add_number(edit text, "hops ", wound.hops())
  if maybe_rig is some(rig) {
    add_number(edit text, "ring ", rig.diameter)
    add_number(edit text, "length ", measure.length(rig, wound.nail_count, wound.path))
    if rig.knot is some(spare) { add_number(edit text, "knot ", spare) }
  }

  spec header = text.line_list()
  for hop, nail in wound.path {
    invariant has_whole_lines(text)
    invariant text.line_list() == header + wound.path[..hop].map(done => decimal(done))

    add_number(edit text, "", nail)
  }

  prove text.lines() == text.line_list()
  prove every nail in wound.path { decimal(nail).parse_digits(10) == nail } by {
    number_reads_back(nail, 0)
  }

  text
}

spec fn has_whole_lines(text: [u8]) -> Bool { text.size == 0 or text[text.size - 1] == '\n' }

spec fn is_one_line(line: [u8]) -> Bool {
  every byte in line { byte != '\n' and byte != '\r' }
}

fn add_number(edit text: Text, label: Str, value: Size) {
  proved require has_whole_lines(text), is_one_line(label)
  claim has_whole_lines(text), text.line_list() == (old text).line_list() + [label + decimal(value)]
  claim has_number(label + decimal(value), label, value)

  add_line(edit text, "{label}{value}")
}

fn add_line(edit text: Text, line: Str) {
  proved require has_whole_lines(text), is_one_line(line)
  claim has_whole_lines(text), text.line_list() == (old text).line_list() + [line]

  text.add(line)
  text.push('\n')
}

// Winds a saved plan over its picture, and fails unless that leaves the residual that it records,
// and takes any length that it records.
pub fn replay(file: Str, take image: Picture) -> Plan {
  claim never panics
  claim if succeeds {
    result.board.image == old image and records(file.lines(), result.board, result.rig)
  }

  claim every saved: Plan {
    if saved.board.image == old image and records(file.lines(), saved.board, saved.rig) {
      succeeds and is_same_winding(result.board, saved.board) and result.rig == saved.rig
    }
  }

  lines = file.lines()
  version = Version.all.first_where(known => lines.first() == known.first_line)
    else fail Problem.bad_line(1, "string-art plan 1, 2 or 3")
  recorded_picture = field(lines, 2, "picture ") else fail Problem.bad_line(2, "picture DIGEST")
  recorded_residual = field(lines, 3, "residual ") else fail Problem.bad_line(3, "residual DIGEST")
  nail_count = number(lines, 4, "nails ", 2, ring.max_nails, "nails N, from 2 to 4096")
  darkness = number(lines, 5, "darkness ", 1, picture.black, "darkness N, from 1 to 10000")
  hops = number(lines, 6, "hops ", 0, board.max_hops, "hops N, from 0 to 100000")
  var maybe_rig: Rig? = none, length = 0
  if version != :plain {
    expected: Literal = "ring N, from 10 to 10000"
    diameter = number(lines, 7, "ring ", ring.min_diameter, ring.max_diameter, expected)
    length = number(lines, 8, "length ", 0, Int.max_value(), "length N")
    knot: Spare? = if version == :with_knot {
      number(lines, 9, "knot ", 0, measure.max_spare, "knot N, from 0 to 10000")
    } else {
      none
    }

    maybe_rig = Rig { diameter, knot }
  }

  start = version.header_lines
  end = start + 1 + hops
  if lines.size < end or not lines[end..].all(line => is_blank(line)) {
    fail Problem.wrong_line_count
  }

  if lines[start] != "0" { fail Problem.bad_line(start + 1, "nail 0") }
  if picture_digest(image) != recorded_picture { fail Problem.other_picture }

  var wound = Board(image, nail_count, darkness)
  spec job = wound.job()
  for at in start + 1..end {
    invariant wound.path.size == at - start, wound.job() == job
    invariant every hop, nail in wound.path { lines[start + hop].parse_digits(10) == nail }

    if lines[at].parse_digits(10) is some(nail)
        and nail < nail_count
        and nail != wound.current_nail() {
      wound.wind(nail)
    } else {
      fail Problem.bad_line(at + 1, "another nail on the ring")
    }
  }

  prove every saved: Plan {
    if saved.board.image == job.image and records(lines, saved.board, saved.rig) {
      saved.board.job() == job and saved.board.path == wound.path and saved.rig == maybe_rig
    }
  }

  if residual_digest(wound) != recorded_residual { fail Problem.other_residual }
  if maybe_rig is some(rig) and measure.length(rig, nail_count, wound.path) != length {
    fail Problem.other_length
  }

  Plan { board: wound, rig: maybe_rig }
}

fn is_blank(line: [u8]) -> Bool { line.all(byte => byte == ' ' or byte == '\t') }

// Returns what follows the label on a line of the header. Lines are numbered from 1.
fn field(lines: [Str], line: Size, label: Str) -> Str? {
  (try lines.get(line - 1)).strip_prefix(label)
}

fn number(lines: [Str], line: Size, label: Str, low: Int, high: Int, expected: Literal) -> Int {
  require 1 <= line
  claim if succeeds {
    low <= result <= high and line <= lines.size and has_number(lines[line - 1], label, result)
  }

  claim every value in low..=high {
    if line <= lines.size and has_number(lines[line - 1], label, value) { succeeds }
  }

  if field(lines, line, label)?.parse_digits(10) is some(n) and low <= n <= high { return n }
  fail Problem.bad_line(line, expected)
}

fn picture_digest(image: Picture) -> Text {
  claim result == digest_of(image.darknesses())

  var digest = Digest(image.side)
  var darknesses = List.filled(image.side, Darkness(0)), row = List.filled(image.side, i32(0))
  for y in 0..image.side {
    invariant digest.numbers == image.darknesses()[..y * image.side]

    image.read_row(y, edit darknesses)
    for x in 0..row.size { row[x] = darknesses[x] }
    digest.add_row(row)
  }

  digest.hex()
}

fn residual_digest(wound: Board) -> Text {
  spec owed = wound.job().residual(wound.path)
  claim result == digest_of(owed)

  side = wound.residual.side
  var digest = Digest(side), row = List.filled(side, i32(0))
  for y in 0..side {
    invariant digest.numbers == owed[..y * side]

    wound.residual.read_row(y, edit row)
    digest.add_row(row)
  }

  digest.hex()
}

// The SHA-256 of some numbers, each as four bytes of two's complement, low byte first.
spec fn digest_of(numbers: [Int]) -> Text {
  opaque

  claim is_one_line(result)

  codec.hex_of(sha256.sha256_of(bytes_of(numbers)))
}

spec fn bytes_of(numbers: [Int]) -> [u8] {
  range_list(0, 4 * numbers.size).map(at => byte_of(numbers[at / 4], at % 4))
}

spec fn byte_of(value: Int, place: Int) -> u8 {
  require 0 <= place < 4

  u8((value.floor_mod(1 << 32) >> (8 * place)) % 256)
}

// That digest, as it's taken a row at a time.
type Digest {
  hash: sha256.Sha256,
  row_bytes: List<u8>,
  numbers: ProofOnly<List<Int>> = proof_only([]),
}
  claim @hash.has_input(bytes_of(@numbers))

fn Digest.new(side: Side) -> Digest {
  claim result.numbers.is_empty(), result.row_bytes.size == 4 * side

  Digest { hash: sha256.Sha256.new(), row_bytes: List.filled(4 * side, 0) }
}

inline fn Digest.add_row(edit self, row: [i32]) {
  require @row_bytes.size == 4 * row.size
  proved require @numbers.size + row.size <= picture.max_side * picture.max_side
  claim @numbers == old @numbers + row.map(value => Int(value))

  spec added = row.map(value => Int(value))
  for x, value in row {
    invariant every at in 0..4 * x { @row_bytes[at] == byte_of(row[at / 4], at % 4) }

    @row_bytes.store_le32(4 * x, u32.wrap(value))
  }

  @hash.add(@row_bytes)
  @numbers = proof_only(@numbers + added)
}

fn Digest.hex(self) -> Text {
  claim result == digest_of(@numbers)

  codec.hex(@hash.digest())
}
