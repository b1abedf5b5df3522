// The saved plan: a header that has all that a replay needs, and then one nail on each line.
must only panic explicitly

import codec
import sha256
import ./board { Board, HopCount }
import ./chord { ThreadDarkness }
import ./measure { Rig }
import ./picture { Darkness, Picture, Side }
import ./ring { Nail, NailCount }
import ./rules

pub data Plan { board: Board, rig: Rig? }

table Version | first_line: Str     | header_lines: Size {
  plain       | "string-art plan 1" | 6
  with_ring   | "string-art plan 2" | 8
  with_knot   | "string-art plan 3" | 9
}

pub const max_first_line_size = "string-art plan 1\r\n".size

// Whether a file's whole first line is a plan's. That takes its first `max_first_line_size` bytes.
pub fn has_first_line(file: [u8]) -> Bool {
  Version.all.any(known => {
    rest = file.strip_prefix(known.first_line) else return false
    rest.is_empty() or rest.starts_with("\n") or rest.starts_with("\r\n")
  })
}

fn version_for(maybe_rig: Rig?) -> Version {
  rig = maybe_rig else return :plain
  if rig.knot is none { :with_ring } else { :with_knot }
}

pub type Problem =
  | bad_line(number: Int, expected: Literal)
  | wrong_line_count
  | other_picture
  | other_residual
  | other_length

pub fn Problem.message(self) -> LogLine {
  match self {
    :bad_line(number, expected) => "line {number} should be {expected}"
    :wrong_line_count => "it should list one more nail than it has hops"
    :other_picture => "it was planned for another picture"
    :other_residual => "its nails don't leave the residual that it records"
    :other_length => "its nails don't take the length that it records"
  }
}

// Whether a file's lines are the plan of a board, on that rig if there is one. Any lines after the
// last nail have only spaces and tabs.
pub spec fn records(lines: [List<u8>], wound: Board, maybe_rig: Rig?) -> Bool {
  start = version_for(maybe_rig).header_lines
  end = start + wound.path.size
  lines.size >= end
    and lines[0] == version_for(maybe_rig).first_line
    and lines[1] == "picture " + digest_of(wound.image.darknesses())
    and lines[2] == "residual " + digest_of(wound.job().residual(wound.path))
    and has_number(lines[3], "nails ", wound.nail_count)
    and has_number(lines[4], "darkness ", wound.darkness)
    and has_number(lines[5], "hops ", wound.hops())
    and (if maybe_rig is some(rig) {
      has_number(lines[6], "ring ", rig.diameter)
        and has_number(lines[7], "length ", rules.thread_used(rig, wound.nail_count, wound.path))
        and (if rig.knot is some(spare) { has_number(lines[8], "knot ", spare) } else { true })
    } else {
      true
    })
    and lines[start] == "0"
    and (every hop, nail in wound.path { lines[start + hop].parse_digits(10) == nail })
    and every at in end..lines.size {
      every byte in lines[at] { byte == ' ' or byte == '\t' }
    }
}

spec fn has_number(line: [u8], label: [u8], value: Int) -> Bool {
  line.starts_with(label) and line[label.size..].parse_digits(10) == value
}

// Any plan that's saved replays, to the same rig and nails, and exactly the same residual.
pub proof fn saved_plan_replays(planned: Board, rig: Rig?) {
  claim replay(encode(planned, rig), planned.image) returns replayed
    and is_same_winding(replayed.board, planned)
    and replayed.rig == rig
}

spec fn is_same_winding(a: Board, b: Board) -> Bool {
  a.job() == b.job() and a.path == b.path and every y in 0..a.image.side {
    every x in 0..a.image.side { a.residual.at(x, y) == b.residual.at(x, y) }
  }
}

pub fn encode(wound: Board, maybe_rig: Rig?) -> Text {
  claim never panics
  claim records(result.lines(), wound, maybe_rig)
  claim result.lines().size == version_for(maybe_rig).header_lines + wound.path.size
  claim has_first_line(result)

  var text = ""
  add_line(edit text, version_for(maybe_rig).first_line)
  add_line(edit text, "picture {picture_digest(wound.image)}")
  add_line(edit text, "residual {residual_digest(wound)}")
  add_number(edit text, "nails ", wound.nail_count)
  add_number(edit text, "darkness ", wound.darkness)
  add_number(edit text, "hops ", wound.hops())
  if maybe_rig is some(rig) {
    add_number(edit text, "ring ", rig.diameter)
    add_number(edit text, "length ", measure.length(rig, wound.nail_count, wound.path))
    if rig.knot is some(spare) { add_number(edit text, "knot ", spare) }
  }

  spec header = text.line_list()
  for hop, nail in wound.path {
    invariant has_whole_lines(text)
    invariant text.line_list() == header + wound.path[..hop].map(done => decimal(done))

    add_number(edit text, "", nail)
  }

  prove text.lines() == text.line_list()
  prove every nail in wound.path { decimal(nail).parse_digits(10) == nail } by {
    number_reads_back(nail, 0)
  }

  text
}

spec fn has_whole_lines(text: [u8]) -> Bool { text.size == 0 or text[text.size - 1] == '\n' }

spec fn is_one_line(line: [u8]) -> Bool {
  every byte in line { byte != '\n' and byte != '\r' }
}

fn add_number(edit text: Text, label: Str, value: Size) {
  proved require has_whole_lines(text), is_one_line(label)
  claim has_whole_lines(text), text.line_list() == (old text).line_list() + [label + decimal(value)]
  claim has_number(label + decimal(value), label, value)

  add_line(edit text, "{label}{value}")
}

fn add_line(edit text: Text, line: Str) {
  proved require has_whole_lines(text), is_one_line(line)
  claim has_whole_lines(text), text.line_list() == (old text).line_list() + [line]

  text.add(line)
  text.push('\n')
}

// Winds a saved plan over its picture, and fails unless that leaves the residual that it records,
// and takes any length that it records.
pub fn replay(file: Str, take image: Picture) -> Plan {
  claim never panics
  claim if succeeds {
    result.board.image == old image and records(file.lines(), result.board, result.rig)
  }

  claim every saved: Plan {
    if saved.board.image == old image and records(file.lines(), saved.board, saved.rig) {
      succeeds and is_same_winding(result.board, saved.board) and result.rig == saved.rig
    }
  }

  var reader = Reader { lines: file.lines() }
  header = read_header(edit reader)
  if not reader.ends_after(header.hops + 1) { fail Problem.wrong_line_count }
  if reader.next_line() != "0" { fail reader.bad_line("nail 0") }
  if picture_digest(image) != header.picture_digest { fail Problem.other_picture }

  var wound = Board(image, header.nail_count, header.darkness)
  wind_hops(edit reader, edit wound, header.hops)
  header.verify(wound)
  Plan { board: wound, rig: header.rig() }
}

// What a plan records, ahead of its nails.
data Header {
  picture_digest: Str,
  residual_digest: Str,
  nail_count: NailCount,
  darkness: ThreadDarkness,
  hops: HopCount,
  measured: Measured?,  // This is none if the plan isn't for a real ring.
}

// A rig, and how much thread the plan takes on it.
data Measured { rig: Rig, length: Int }

fn Header.rig(self) -> Rig? { @measured?.rig }

fn read_header(edit reader: Reader) -> Header {
  first_line = reader.next_line()
  version = Version.all.first_where(known => first_line == known.first_line)
    else fail reader.bad_line("string-art plan 1, 2 or 3")

  Header {
    picture_digest: reader.field("picture ", "picture DIGEST"),
    residual_digest: reader.field("residual ", "residual DIGEST"),
    nail_count: reader.number("nails ", 2, ring.max_nails, "nails N, from 2 to 4096"),
    darkness: reader.number("darkness ", 1, picture.black, "darkness N, from 1 to 10000"),
    hops: reader.number("hops ", 0, board.max_hops, "hops N, from 0 to 100000"),
    measured: read_measured(edit reader, version),
  }
}

fn read_measured(edit reader: Reader, version: Version) -> Measured? {
  if version == :plain { return none }

  diameter =
    reader.number("ring ", ring.min_diameter, ring.max_diameter, "ring N, from 10 to 10000")
  length = reader.number("length ", 0, Int.max_value(), "length N")
  if version == :with_ring { return Measured { rig: Rig { diameter }, length } }

  knot = reader.number("knot ", 0, measure.max_spare, "knot N, from 0 to 10000")
  Measured { rig: Rig { diameter, knot }, length }
}

// Reads the nails that follow nail 0, and takes the thread round each.
fn wind_hops(edit reader: Reader, edit wound: Board, hops: HopCount) {
  spec job = old wound.job()
  spec lines = old reader.lines
  spec start = old reader.line_number - 1
  proved require wound.path == [0], 0 <= start, start + hops < lines.size, lines[start] == "0"
  claim never panics
  claim reader.lines == lines, wound.job() == job
  claim if succeeds {
    wound.hops() == hops and lists_nails(lines, start, wound.path)
  }

  claim every saved: Board {
    if saved.job() == job and saved.hops() == hops and lists_nails(lines, start, saved.path) {
      succeeds and wound.path == saved.path
    }
  }

  for hop in 0..hops {
    invariant reader.lines == lines, reader.line_number == start + 1 + hop
    invariant wound.job() == job, wound.hops() == hop, lists_nails(lines, start, wound.path)

    if reader.next_line()?.parse_digits(10) is some(nail)
        and nail < wound.nail_count
        and nail != wound.current_nail() {
      wound.wind(nail)
    } else {
      fail reader.bad_line("another nail on the ring")
    }
  }
}

spec fn lists_nails(lines: [Str], start: Int, path: [Nail]) -> Bool {
  every hop, nail in path { lines.get(start + hop)?.parse_digits(10) == nail }
}

// Fails unless a board has the residual that's recorded, and takes any length that's recorded.
fn Header.verify(self, wound: Board) {
  if residual_digest(wound) != @residual_digest { fail Problem.other_residual }
  if @measured is some(recorded)
      and measure.length(recorded.rig, wound.nail_count, wound.path) != recorded.length {
    fail Problem.other_length
  }
}

// Hands out a plan's lines in turn, and counts them so that a problem can say where it is.
type Reader {
  lines: List<Str>,
  line_number: Size = 0,  // This is the line that was read last, counting from 1.
}

// Returns none for a line that's missing.
fn Reader.next_line(edit self) -> Str? {
  @line_number += 1
  @lines.get(@line_number - 1)
}

fn Reader.bad_line(self, expected: Literal) -> Problem { :bad_line(@line_number, expected) }

// Returns what follows the label on the next line.
fn Reader.field(edit self, label: Str, expected: Literal) -> Str {
  @next_line()?.strip_prefix(label) else fail @bad_line(expected)
}

fn Reader.number(edit self, label: Str, low: Int, high: Int, expected: Literal) -> Int {
  spec at = old @line_number
  claim @lines == old @lines, @line_number == at + 1
  claim if succeeds {
    low <= result <= high and at < @lines.size and has_number(@lines[at], label, result)
  }

  claim every value in low..=high {
    if at < @lines.size and has_number(@lines[at], label, value) { succeeds }
  }

  if @field(label, expected).parse_digits(10) is some(n) and low <= n <= high { return n }
  fail @bad_line(expected)
}

// Whether there are that many more lines, and then only blank ones.
fn Reader.ends_after(self, count: Size) -> Bool {
  end = @line_number + count
  end <= @lines.size and @lines[end..].all(line => is_blank(line))
}

fn is_blank(line: [u8]) -> Bool { line.all(byte => byte == ' ' or byte == '\t') }

fn picture_digest(image: Picture) -> Text {
  claim result == digest_of(image.darknesses())

  var digest = Digest(image.side)
  var darknesses = List.filled(image.side, Darkness(0)), row = List.filled(image.side, i32(0))
  for y in 0..image.side {
    invariant digest.numbers == image.darknesses()[..y * image.side]

    image.read_row(y, edit darknesses)
    for x in 0..row.size { row[x] = darknesses[x] }
    digest.add_row(row)
  }

  digest.hex()
}

fn residual_digest(wound: Board) -> Text {
  spec owed = wound.job().residual(wound.path)
  claim result == digest_of(owed)

  side = wound.residual.side
  var digest = Digest(side), row = List.filled(side, i32(0))
  for y in 0..side {
    invariant digest.numbers == owed[..y * side]

    wound.residual.read_row(y, edit row)
    digest.add_row(row)
  }

  digest.hex()
}

// The SHA-256 of some numbers, each as four bytes of two's complement, low byte first.
spec fn digest_of(numbers: [Int]) -> Text {
  opaque

  claim is_one_line(result)

  codec.hex_of(sha256.sha256_of(bytes_of(numbers)))
}

spec fn bytes_of(numbers: [Int]) -> [u8] {
  range_list(0, 4 * numbers.size).map(at => byte_of(numbers[at / 4], at % 4))
}

spec fn byte_of(value: Int, place: Int) -> u8 {
  require 0 <= place < 4

  u8((value.floor_mod(1 << 32) >> (8 * place)) % 256)
}

// That digest, as it's taken a row at a time.
type Digest {
  hash: sha256.Sha256,
  row_bytes: List<u8>,
  numbers: ProofOnly<List<Int>> = proof_only([]),
}
  claim @hash.has_input(bytes_of(@numbers))

fn Digest.new(side: Side) -> Digest {
  claim result.numbers.is_empty(), result.row_bytes.size == 4 * side

  Digest { hash: sha256.Sha256.new(), row_bytes: List.filled(4 * side, 0) }
}

inline fn Digest.add_row(edit self, row: [i32]) {
  require @row_bytes.size == 4 * row.size
  proved require @numbers.size + row.size <= picture.max_side * picture.max_side
  claim @numbers == old @numbers + row.map(value => Int(value))

  spec added = row.map(value => Int(value))
  for x, value in row {
    invariant every at in 0..4 * x { @row_bytes[at] == byte_of(row[at / 4], at % 4) }

    @row_bytes.store_le32(4 * x, u32.wrap(value))
  }

  @hash.add(@row_bytes)
  @numbers = proof_only(@numbers + added)
}

fn Digest.hex(self) -> Text {
  claim result == digest_of(@numbers)

  codec.hex(@hash.digest())
}
