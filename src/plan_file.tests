import ./dog
import ./pictures
import ./planner

fn grey_square() -> Picture { pictures.flat(3, 1000) }

fn wound_board() -> Board {
  var wound = Board(grey_square(), 4, 600)
  for nail in [2, 1, 3] { wound.wind(nail) }
  wound
}

// The digests were made with Python's hashlib.
const saved = """
  string-art plan 1
  picture efe70cb7833069ba9f8aa71a2941df6d1f3dc7b12cb6ca06dfb6804c2c302289
  residual 03bee2a43f4ebb5bedf9583035a7c31c7e6aeeaf2a5fa86ed59e37d8ba114935
  nails 4
  darkness 600
  hops 3
  0
  2
  1
  3

  """

expect encode(wound_board(), none) == saved

// The hops are 600, 424 and 600 mm across.
const saved_for_ring =
  saved.replace("plan 1", "plan 2").replace("hops 3\n", "hops 3\nring 600\nlength 1639\n")

expect encode(wound_board(), Rig { diameter: 600 }) == saved_for_ring

// The way home is 471.24 mm.
const saved_with_knot =
  saved_for_ring.replace("plan 2", "plan 3").replace("length 1639\n", "length 2161\nknot 50\n")

expect encode(wound_board(), Rig { diameter: 600, knot: 50 }) == saved_with_knot

test "a plan replays with either kind of line ending" {
  ending = each("\n", "\r\n")
  expect replay(saved.replace("\n", ending), grey_square())
    == Plan { board: wound_board(), rig: none }
  expect replay(saved_for_ring.replace("\n", ending), grey_square())
    == Plan { board: wound_board(), rig: Rig { diameter: 600 } }
  expect replay(saved_with_knot.replace("\n", ending), grey_square())
    == Plan { board: wound_board(), rig: Rig { diameter: 600, knot: 50 } }
}

fn each_version() -> Text { each(saved, saved_for_ring, saved_with_knot) }

test "blank lines after the last nail change nothing" {
  text = each_version()
  blanks = each("\n", " ", "\t\n", "\n\n \t \n\n", "\n".repeat(1000))
  expect replay((text + blanks).replace("\n", each("\n", "\r\n")), grey_square())
    == replay(text, grey_square())
}

test "a blank line anywhere else is refused" {
  var lines = each_version().lines().map(line => "{line}\n")
  lines.insert(each(0..lines.size), each("\n", " \t\n"))
  expect replay(lines.join("") + each("", "\n"), grey_square()) fails _
}

test "nothing else may follow the last nail, even after a blank line" {
  more = each("0", " 0", "the end", "\u{c}", "\u{a0}", "\r ")
  text = each_version() + each("", "\n") + more + each("", "\n\n")
  expect replay(text, grey_square()) fails :wrong_line_count
}

type Few = Int where 2 <= it <= 30

test "a replay gives back the planner's board" (
  side: Few,
  nails: Few,
  darkness: ThreadDarkness,
  hops: u8,
  rig: Rig?,
) {
  planned = planner.plan(dog.draw(side), nails, darkness, hops, 3).board
  expect replay(encode(planned, rig), dog.draw(side)) == Plan { board: planned, rig }
}

fn replay_edited(from: Str, to: Str) -> Plan { replay(saved.replace(from, to), grey_square()) }

test "a damaged header is refused" {
  expect replay("", grey_square()) fails :bad_line(1, _)
  expect replay_edited("plan 1", each("plan 0", "plan 4", "plan 21")) fails :bad_line(1, _)
  expect replay_edited("plan 1", each("plan 2", "plan 3")) fails :bad_line(7, _)
  expect replay_edited("picture", "pitcher") fails :bad_line(2, _)
  expect replay_edited("residual", "") fails :bad_line(3, _)
  expect replay_edited("nails 4", each("nails", "nails 1", "nails 4097")) fails :bad_line(4, _)
  expect replay_edited("ness 600", each("ness x", "ness 0", "ness 10001")) fails :bad_line(5, _)
  expect replay_edited("hops 3", each("hops -1", "hops 100001")) fails :bad_line(6, _)
  expect replay_edited("hops 3", each("hops 2", "hops 4")) fails :wrong_line_count
}

test "a hop that can't be wound is refused" {
  expect replay_edited("\n0\n", "\n1\n") fails :bad_line(7, _)
  expect replay_edited("\n1\n", "\n{each("2", "4", "-1", "", "x")}\n") fails :bad_line(9, _)
}

test "another nail, thread or picture is noticed" {
  expect replay_edited("\n1\n3\n", "\n1\n0\n") fails :other_residual
  expect replay_edited("darkness 600", "darkness 601") fails :other_residual

  other = pictures.of(3, List.filled_by(9, at => if at == 8 { 1001 } else { 1000 }))
  expect replay(saved, other) fails :other_picture
}

fn replay_edited_ring(from: Str, to: Str) -> Plan {
  replay(saved_for_ring.replace(from, to), grey_square())
}

test "a damaged ring or length is refused" {
  expect replay_edited_ring("plan 2", "plan 1") fails :wrong_line_count
  expect replay_edited_ring("ring 600", each("ring", "ring 9", "ring 10001")) fails :bad_line(7, _)
  expect replay_edited_ring("length 1639", each("length", "length 1.639")) fails :bad_line(8, _)
  expect replay_edited_ring("length 1639", each("length 1638", "length 1640")) fails :other_length
  expect replay_edited_ring("ring 600", "ring 601") fails :other_length
  expect replay_edited_ring("\n0\n", "\n1\n") fails :bad_line(9, _)
  expect replay_edited_ring("\n1\n", "\n2\n") fails :bad_line(11, _)
}

fn replay_edited_knot(from: Str, to: Str) -> Plan {
  replay(saved_with_knot.replace(from, to), grey_square())
}

test "a knot that's missing, out of range or in another version is refused" {
  expect replay_edited_knot("knot 50\n", "") fails :bad_line(9, _)
  expect replay_edited_knot("knot 50", each("knot", "knot -1", "knot 10001")) fails :bad_line(9, _)
  expect replay_edited_knot("plan 3", each("plan 1", "plan 2")) fails :wrong_line_count
}

test "a length has to include the way home and the spare" {
  expect replay_edited_knot(
    "th 2161",
    "th {each(1639, 1689, 2111, 2160, 2162)}",
  ) fails :other_length
  expect replay_edited_knot("knot 50", "knot 51") fails :other_length
}
