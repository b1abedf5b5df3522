// These tests run the real main on a simulated machine. So do those of plan_options, outputs,
// search and report, which import the pictures and helpers that come first here.
import server/scenarios { CommandResult, read_file, read_file_bytes, run_command, write_file }
import ./png

// A black stroke from the top nail to the bottom one, of four.
pub const stroke = "P2 3 3 9\n9 0 9\n9 0 9\n9 0 9\n"

pub const cross = """
  P2
  5 5
  255
  255 255 0 255 255
  255 200 0 200 255
  40 40 0 40 40
  255 200 0 200 255
  255 255 0 255 255

  """

const bar = """
  P2
  5 5
  255
  255 255 255 255 255
  255 255 255 255 255
  0 0 0 0 0
  255 255 255 255 255
  255 255 255 255 255

  """

pub fn with_tool(scene: fn()) {
  scenarios.run(
    main,
    autostart: false,
    files: [("in.pgm", stroke), ("cross.pgm", cross), ("bar.pgm", bar), ("bad.pgm", "P5 9")],
    scene,
  )
}

pub const plan_cross = "plan cross.pgm --nails 8 --hops 3 --darkness 2000"

// What `plan_cross` saves with --ring 200, with no ring, and with --ring 200 --knot 50.
const ringed_plan = """
  string-art plan 2
  picture 0691283ebecb2f0915d28ccbd94f4e878c173e42e66dd36148c1706e2a28157f
  residual 53f42be23e1660629219af6ec7007020a621bb7437a11137c4fa8947d842dcd4
  nails 8
  darkness 2000
  hops 3
  ring 200
  length 600
  0
  4
  0
  3

  """

const plain_plan = ringed_plan.replace("plan 2", "plan 1").replace("ring 200\nlength 600\n", "")

pub const tied_plan =
  ringed_plan.replace("plan 2", "plan 3").replace("length 600", "length 886\nknot 50")

pub const coarse_cross = "plan cross.pgm --nails 8 --hops 12 --ring 70 --thread 4.3"

pub const coarse_cross_report = """
  12 hops among 8 nails at darkness 3071, with an error of 44.38%
  It takes 0.703 m of thread on a 70 mm ring.
  No chord helped at 5 of the hops. Try --max-hops in place of --hops.
  Shrink the picture to about 2 pixels for this thread.

  """

pub fn refusal(message: Str) -> CommandResult {
  CommandResult { exit_code: 1, stderr: "string-art: {message}\n" }
}

pub fn saved_text(name: Str) -> Text { read_file(name) else panic("{name} wasn't saved") }

pub fn saved_outputs() -> (List<u8>?, List<u8>?) {
  (read_file_bytes("nails.txt"), read_file_bytes("preview.png"))
}

// Returns the number that follows some words in a report, if it has them.
pub fn number_after(report: Str, words: Str) -> Int? {
  rest = try report.cut_text(words).1
  rest[..rest.skip(0, ascii_set("0123456789"))].to_int()
}

pub fn darkness_option(darkness: Int?) -> Text {
  if darkness is some(given) { " --darkness {given}" } else { "" }
}

pub type Few = Int where 2 <= it <= 60

// Saving the sample.

test "sample saves the dog" with scenarios {
  with_tool(() => {
    expect run_command("sample dog.pgm") == CommandResult {}
    saved = read_file_bytes("dog.pgm") else panic("nothing was saved")
    expect saved.starts_with("P5\n500 500\n255\n") and saved.size == 15 + 500 * 500
  })
}

test "sample doesn't overwrite a picture" with scenarios {
  with_tool(() => {
    expect run_command("sample in.pgm") == refusal("\"in.pgm\": it already exists")
    expect read_file("in.pgm") == stroke
  })
}

// Reading a picture, and saving its plan.

test "plan saves the nails and a preview" with scenarios {
  with_tool(() => {
    expect run_command("plan in.pgm --nails 4 --hops 1 --darkness 10000")
      == CommandResult { stdout: "1 hop among 4 nails at darkness 10000, with an error of 0.00%\n" }
    expect saved_text("nails.txt").ends_with("nails 4\ndarkness 10000\nhops 1\n0\n2\n")
    expect read_file_bytes("preview.png") == png.encode(pgm.decode(copy stroke.bytes))
  })
}

test "a plan's version and header follow its ring and knot" with scenarios {
  with_tool(() => {
    (rig, saved) =
      each(("", plain_plan), (" --ring 200", ringed_plan), (" --ring 200 --knot 50", tied_plan))
    expect run_command(plan_cross + rig).exit_code == 0 and read_file("nails.txt") == saved
  })
}

// The square in its middle leaves out one column on the left, and two on the right.
const wide = """
  P2
  8 5
  1000
  0 900 900 300 900 900 0 0
  0 900 700 200 900 900 0 0
  0 100 400 500 800 900 0 0
  0 900 900 900 250 900 0 0
  0 900 900 900 600 900 0 0

  """

const wide_plan = """
  string-art plan 1
  picture f6fd2b6405ad9296ad9d4c22da46a74fd1d38dd9df9f3d613bae4d0cbd0c581e
  residual 4420d09f865781572c5d148a3e49fc223c59b4ff581f9f877cb07f4b9513b4e9
  nails 7
  darkness 3527
  hops 4
  0
  3
  5
  1
  2

  """

test "a wide picture's plan is of its middle square, and of no other picture" with scenarios {
  with_tool(() => {
    write_file("wide.pgm", wide)
    report = """
      4 hops among 7 nails at darkness 3527, with an error of 27.60%
      No chord helped at 1 of the hops. Try a lower darkness, or fewer hops with --darkness 3527.

      """

    expect run_command("plan wide.pgm --nails 7 --hops 4 --workers 3 -o wide.txt")
      == CommandResult { stdout: report }
    expect run_command("replay wide.txt cross.pgm")
      == refusal("wide.txt: it was planned for another picture")
    expect read_file("wide.txt") == wide_plan
  })
}

test "a picture that can't be read is refused, and nothing is saved" with scenarios {
  with_tool(() => {
    expect run_command("plan bad.pgm") == refusal("bad.pgm: it ends before its last pixel")
    expect run_command("plan none.pgm") == refusal("\"none.pgm\": no such file or folder")
    expect saved_outputs() == (none, none)
  })
}

test "a picture with pixels left over is refused, and nothing is saved" with scenarios {
  with_tool(() => {
    expect run_command("{plan_cross} -o cross.txt --preview cross.png").exit_code == 0

    crlf = "P5\r\n5 5\r\n255\r\n~~!~~~x!x~00!00~x!x~~~!~~"
    write_file("cross.pgm", each(cross.replace("\n5 5\n", "\n4 5\n"), crlf, "{cross}0"))
    expect run_command(each(plan_cross, "replay cross.txt cross.pgm"))
      == refusal("cross.pgm: it has more after its last pixel")
    expect saved_outputs() == (none, none)
  })
}

test "a second picture in the file isn't read" with scenarios {
  with_tool(() => {
    write_file("cross.pgm", "P5\n5 5\n255\n~~!~~~x!x~00!00~x!x~~~!~~\nP5\n1 1\n255\n!")
    expect run_command(plan_cross) == CommandResult {
      stdout: "3 hops among 8 nails at darkness 2000, with an error of 54.23%\n",
    }
  })
}

// Replaying a plan.

test "replay accepts a plan only for its own picture, and as it was saved" with scenarios {
  with_tool(() => {
    planned = run_command("plan in.pgm --nails 4 --hops 5 --darkness 500 -o plan").stdout
    expect run_command("replay plan in.pgm")
      == CommandResult { stdout: "{planned}The residual matches the plan's exactly.\n" }

    write_file("other.pgm", "P2 1 1 9 0")
    expect run_command("replay plan other.pgm")
      == refusal("plan: it was planned for another picture")

    write_file("plan", saved_text("plan").replace("nails 4", "nails 2"))
    expect run_command("replay plan in.pgm")
      == refusal("plan: line 8 should be another nail on the ring")
  })
}

test "replay says how much thread a plan for a ring takes" with scenarios {
  with_tool(() => {
    planned = run_command("plan in.pgm --nails 4 --hops 1 --darkness 10000 --ring 600").stdout
    expect saved_text("nails.txt").starts_with("string-art plan 2\n")
    expect saved_text("nails.txt").ends_with("hops 1\nring 600\nlength 605\n0\n2\n")
    expect run_command("replay nails.txt in.pgm")
      == CommandResult { stdout: "{planned}The residual matches the plan's exactly.\n" }

    // Either version of a plan replaces the other.
    expect run_command("plan in.pgm --hops 1").exit_code == 0
    expect saved_text("nails.txt").starts_with("string-art plan 1\n")
    expect run_command("plan in.pgm --hops 1 --ring 600").exit_code == 0
  })
}

test "replay refuses a plan whose length isn't what its nails take" with scenarios {
  with_tool(() => {
    write_file("edited.txt", ringed_plan.replace("length 600", "length 307"))
    expect run_command("replay edited.txt cross.pgm")
      == refusal("edited.txt: its nails don't take the length that it records")

    write_file("edited.txt", ringed_plan)
    expect run_command("replay edited.txt cross.pgm").exit_code == 0
  })
}

const tied_report = """
  3 hops among 8 nails at darkness 2000, with an error of 43.94%
  It takes 0.886 m of thread on a 200 mm ring.
  That includes 0.286 m to go anticlockwise to nail 0 and tie off.
  The residual matches the plan's exactly.

  """

test "replay reports a plan's tail, and refuses a length that leaves it out" with scenarios {
  with_tool(() => {
    write_file("tied.txt", tied_plan)
    expect run_command("replay tied.txt cross.pgm") == CommandResult { stdout: tied_report }

    write_file("short.txt", tied_plan.replace("length 886", "length 600"))
    expect run_command("replay short.txt cross.pgm")
      == refusal("short.txt: its nails don't take the length that it records")
  })
}

test "replay ignores blank lines after the last nail, but not in its place" with scenarios {
  with_tool(() => {
    write_file("tied.txt", "{tied_plan}\n \t\n".replace("\n", "\r\n"))
    expect run_command("replay tied.txt cross.pgm") == CommandResult { stdout: tied_report }

    write_file("short.txt", plain_plan.replace("\n3\n", "\n\n"))
    expect run_command("replay short.txt cross.pgm")
      == refusal("short.txt: line 10 should be another nail on the ring")
  })
}
