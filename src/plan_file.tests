import ./dog
import ./pictures
import ./planner

fn grey_square() -> Picture { pictures.flat(3, 1000) }

fn wound_board() -> Board {
  var wound = Board(grey_square(), 4, 600)
  for nail in [2, 1, 3] { wound.wind(nail) }
  wound
}

// The digests were made with Python's hashlib.
const plain = """
  string-art plan 1
  picture efe70cb7833069ba9f8aa71a2941df6d1f3dc7b12cb6ca06dfb6804c2c302289
  residual 03bee2a43f4ebb5bedf9583035a7c31c7e6aeeaf2a5fa86ed59e37d8ba114935
  nails 4
  darkness 600
  hops 3
  0
  2
  1
  3

  """

expect encode(wound_board(), none) == plain

// The hops are 600, 424 and 600 mm across.
const ringed =
  plain.replace("plan 1", "plan 2").replace("hops 3\n", "hops 3\nring 600\nlength 1639\n")

expect encode(wound_board(), Rig { diameter: 600 }) == ringed

// The way home is 471.24 mm.
const tied = ringed.replace("plan 2", "plan 3").replace("length 1639\n", "length 2161\nknot 50\n")

expect encode(wound_board(), Rig { diameter: 600, knot: 50 }) == tied

test "a plan replays with either kind of line ending" {
  ending = each("\n", "\r\n")
  expect replay(plain.replace("\n", ending), grey_square())
    == Plan { board: wound_board(), rig: none }
  expect replay(ringed.replace("\n", ending), grey_square())
    == Plan { board: wound_board(), rig: Rig { diameter: 600 } }
  expect replay(tied.replace("\n", ending), grey_square())
    == Plan { board: wound_board(), rig: Rig { diameter: 600, knot: 50 } }
}

fn each_version() -> Text { each(plain, ringed, tied) }

test "blank lines after the last nail change nothing" {
  text = each_version()
  blanks = each("\n", " ", "\t\n", "\n\n \t \n\n", "\n".repeat(1000))
  expect replay((text + blanks).replace("\n", each("\n", "\r\n")), grey_square())
    == replay(text, grey_square())
}

test "a blank line anywhere else is refused" {
  var lines = each_version().lines().map(line => "{line}\n")
  lines.insert(each(0..lines.size), each("\n", " \t\n"))
  expect replay(lines.join("") + each("", "\n"), grey_square()) fails _
}

test "nothing else may follow the last nail, even after a blank line" {
  more = each("0", " 0", "the end", "\u{c}", "\u{a0}", "\r ")
  text = each_version() + each("", "\n") + more + each("", "\n\n")
  expect replay(text, grey_square()) fails :wrong_line_count
}

type Few = Int where 2 <= it <= 30

test "a replay gives back the planner's board" (
  side: Few,
  nails: Few,
  darkness: ThreadDarkness,
  hops: u8,
  rig: Rig?,
) {
  planned = planner.plan(dog.draw(side), nails, darkness, hops, 3).board
  expect replay(encode(planned, rig), dog.draw(side)) == Plan { board: planned, rig }
}

fn replay_edited(text: Str, from: Str, to: Str) -> Plan {
  replay(text.replace(from, to), grey_square())
}

test "a damaged header is refused" {
  expect replay("", grey_square()) fails :bad_line(1, _)
  expect replay_edited(plain, "plan 1", each("plan 0", "plan 4", "plan 21")) fails :bad_line(1, _)
  expect replay_edited(plain, "plan 1", each("plan 2", "plan 3")) fails :bad_line(7, _)
  expect replay_edited(plain, "picture", "pitcher") fails :bad_line(2, _)
  expect replay_edited(plain, "residual", "") fails :bad_line(3, _)
  expect replay_edited(plain, "nails 4", "nails{each("", " 1", " 4097")}") fails :bad_line(4, _)
  expect replay_edited(plain, "ness 600", "ness {each("x", "0", "10001")}") fails :bad_line(5, _)
  expect replay_edited(plain, "hops 3", each("hops -1", "hops 100001")) fails :bad_line(6, _)
  expect replay_edited(plain, "hops 3", each("hops 2", "hops 4")) fails :wrong_line_count
}

test "a hop that can't be wound is refused" {
  expect replay_edited(plain, "\n0\n", "\n1\n") fails :bad_line(7, _)
  expect replay_edited(plain, "\n1\n", "\n{each("2", "4", "-1", "", "x")}\n") fails :bad_line(9, _)
}

test "another nail, thread or picture is noticed" {
  expect replay_edited(plain, "\n1\n3\n", "\n1\n0\n") fails :other_residual
  expect replay_edited(plain, "darkness 600", "darkness 601") fails :other_residual

  other = pictures.of(3, List.filled_by(9, at => if at == 8 { 1001 } else { 1000 }))
  expect replay(plain, other) fails :other_picture
}

test "a damaged ring or length is refused" {
  expect replay_edited(ringed, "plan 2", "plan 1") fails :wrong_line_count
  expect replay_edited(ringed, "ring 600", "ring{each("", " 9", " 10001")}") fails :bad_line(7, _)
  expect replay_edited(ringed, "length 1639", each("length", "length 1.639")) fails :bad_line(8, _)
  expect replay_edited(ringed, "length 1639", "length {each(1638, 1640)}") fails :other_length
  expect replay_edited(ringed, "ring 600", "ring 601") fails :other_length
  expect replay_edited(ringed, "\n0\n", "\n1\n") fails :bad_line(9, _)
  expect replay_edited(ringed, "\n1\n", "\n2\n") fails :bad_line(11, _)
}

test "a knot that's missing, out of range or in another version is refused" {
  expect replay_edited(tied, "knot 50\n", "") fails :bad_line(9, _)
  expect replay_edited(tied, "knot 50", each("knot", "knot -1", "knot 10001")) fails :bad_line(9, _)
  expect replay_edited(tied, "plan 3", each("plan 1", "plan 2")) fails :wrong_line_count
}

test "a length has to include the way home and the spare" {
  wrong = each(1639, 1689, 2111, 2160, 2162)
  expect replay_edited(tied, "length 2161", "length {wrong}") fails :other_length
  expect replay_edited(tied, "knot 50", "knot 51") fails :other_length
}
