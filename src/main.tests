// These tests run the real main on a simulated machine.
import server/scenarios { CommandResult, read_file, read_file_bytes, run_command, write_file }
import ./chord { ThreadDarkness }
import ./png

// A black stroke from the top nail to the bottom one, of four.
pub const stroke = "P2 3 3 9\n9 0 9\n9 0 9\n9 0 9\n"

pub const cross = """
  P2
  5 5
  255
  255 255 0 255 255
  255 200 0 200 255
  40 40 0 40 40
  255 200 0 200 255
  255 255 0 255 255

  """

const bar = """
  P2
  5 5
  255
  255 255 255 255 255
  255 255 255 255 255
  0 0 0 0 0
  255 255 255 255 255
  255 255 255 255 255

  """

pub fn with_tool(scene: fn()) {
  scenarios.run(
    main,
    autostart: false,
    files: [("in.pgm", stroke), ("cross.pgm", cross), ("bar.pgm", bar), ("bad.pgm", "P5 9")],
    scene,
  )
}

pub const plan_cross = "plan cross.pgm --nails 8 --hops 3 --darkness 2000"

// What `plan_cross` saves with --ring 200, with no ring, and with --ring 200 --knot 50.
const ringed_plan = """
  string-art plan 2
  picture 0691283ebecb2f0915d28ccbd94f4e878c173e42e66dd36148c1706e2a28157f
  residual 53f42be23e1660629219af6ec7007020a621bb7437a11137c4fa8947d842dcd4
  nails 8
  darkness 2000
  hops 3
  ring 200
  length 600
  0
  4
  0
  3

  """

const plain_plan = ringed_plan.replace("plan 2", "plan 1").replace("ring 200\nlength 600\n", "")

pub const tied_plan =
  ringed_plan.replace("plan 2", "plan 3").replace("length 600", "length 886\nknot 50")

pub const coarse_cross = "plan cross.pgm --nails 8 --hops 12 --ring 70 --thread 4.3"

pub const coarse_cross_report = """
  12 hops among 8 nails at darkness 3071, with an error of 44.38%
  It takes 0.703 m of thread on a 70 mm ring.
  No chord helped at 5 of the hops. Try --max-hops in place of --hops.
  Shrink the picture to about 2 pixels for this thread.

  """

pub fn refusal(message: Str) -> CommandResult {
  CommandResult { exit_code: 1, stderr: "string-art: {message}\n" }
}

pub fn saved_text(name: Str) -> Text { read_file(name) else panic("{name} wasn't saved") }

pub fn saved_outputs() -> (List<u8>?, List<u8>?) {
  (read_file_bytes("nails.txt"), read_file_bytes("preview.png"))
}

// Returns the number that follows some words in a report, if it has them.
pub fn number_after(report: Str, words: Str) -> Int? {
  rest = try report.cut_text(words).1
  rest[..rest.skip(0, ascii_set("0123456789"))].to_int()
}

pub fn darkness_option(darkness: Int?) -> Text {
  if darkness is some(given) { " --darkness {given}" } else { "" }
}

pub type Few = Int where 2 <= it <= 60

test "sample saves the dog" with scenarios {
  with_tool(() => {
    expect run_command("sample dog.pgm") == CommandResult {}
    saved = read_file_bytes("dog.pgm") else panic("nothing was saved")
    expect saved.starts_with("P5\n500 500\n255\n") and saved.size == 15 + 500 * 500
  })
}

test "sample doesn't overwrite a picture" with scenarios {
  with_tool(() => {
    expect run_command("sample in.pgm") == refusal("\"in.pgm\": it already exists")
    expect read_file("in.pgm") == stroke
  })
}

test "plan saves the nails and a preview" with scenarios {
  with_tool(() => {
    expect run_command("plan in.pgm --nails 4 --hops 1 --darkness 10000")
      == CommandResult { stdout: "1 hop among 4 nails at darkness 10000, with an error of 0.00%\n" }
    expect saved_text("nails.txt").ends_with("nails 4\ndarkness 10000\nhops 1\n0\n2\n")
    expect read_file_bytes("preview.png") == png.encode(pgm.decode(copy stroke.bytes))
  })
}

test "a plan's version and header follow its ring and knot" with scenarios {
  with_tool(() => {
    (rig, saved) =
      each(("", plain_plan), (" --ring 200", ringed_plan), (" --ring 200 --knot 50", tied_plan))
    expect run_command(plan_cross + rig).exit_code == 0 and read_file("nails.txt") == saved
  })
}

test "a picture that can't be read is refused, and nothing is saved" with scenarios {
  with_tool(() => {
    expect run_command("plan bad.pgm") == refusal("bad.pgm: it ends before its last pixel")
    expect run_command("plan none.pgm") == refusal("\"none.pgm\": no such file or folder")
    expect saved_outputs() == (none, none)
  })
}

test "a picture with pixels left over is refused, and nothing is saved" with scenarios {
  with_tool(() => {
    expect run_command("{plan_cross} -o cross.txt --preview cross.png").exit_code == 0

    crlf = "P5\r\n5 5\r\n255\r\n~~!~~~x!x~00!00~x!x~~~!~~"
    write_file("cross.pgm", each(cross.replace("\n5 5\n", "\n4 5\n"), crlf, "{cross}0"))
    expect run_command(each(plan_cross, "replay cross.txt cross.pgm"))
      == refusal("cross.pgm: it has more after its last pixel")
    expect saved_outputs() == (none, none)
  })
}

test "a second picture in the file isn't read" with scenarios {
  with_tool(() => {
    write_file("cross.pgm", "P5\n5 5\n255\n~~!~~~x!x~00!00~x!x~~~!~~\nP5\n1 1\n255\n!")
    expect run_command(plan_cross) == CommandResult {
      stdout: "3 hops among 8 nails at darkness 2000, with an error of 54.23%\n",
    }
  })
}

test "replay accepts a plan only for its own picture, and as it was saved" with scenarios {
  with_tool(() => {
    planned = run_command("plan in.pgm --nails 4 --hops 5 --darkness 500 -o plan").stdout
    expect run_command("replay plan in.pgm")
      == CommandResult { stdout: "{planned}The residual matches the plan's exactly.\n" }

    write_file("other.pgm", "P2 1 1 9 0")
    expect run_command("replay plan other.pgm")
      == refusal("plan: it was planned for another picture")

    write_file("plan", saved_text("plan").replace("nails 4", "nails 2"))
    expect run_command("replay plan in.pgm")
      == refusal("plan: line 8 should be another nail on the ring")
  })
}

// The square in its middle leaves out one column on the left, and two on the right.
const wide = """
  P2
  8 5
  1000
  0 900 900 300 900 900 0 0
  0 900 700 200 900 900 0 0
  0 100 400 500 800 900 0 0
  0 900 900 900 250 900 0 0
  0 900 900 900 600 900 0 0

  """

const wide_plan = """
  string-art plan 1
  picture f6fd2b6405ad9296ad9d4c22da46a74fd1d38dd9df9f3d613bae4d0cbd0c581e
  residual 4420d09f865781572c5d148a3e49fc223c59b4ff581f9f877cb07f4b9513b4e9
  nails 7
  darkness 3527
  hops 4
  0
  3
  5
  1
  2

  """

test "a wide picture's plan is of its middle square, and of no other picture" with scenarios {
  with_tool(() => {
    write_file("wide.pgm", wide)
    report = """
      4 hops among 7 nails at darkness 3527, with an error of 27.60%
      No chord helped at 1 of the hops. Try a lower darkness, or fewer hops with --darkness 3527.

      """

    expect run_command("plan wide.pgm --nails 7 --hops 4 --workers 3 -o wide.txt")
      == CommandResult { stdout: report }
    expect run_command("replay wide.txt cross.pgm")
      == refusal("wide.txt: it was planned for another picture")
    expect read_file("wide.txt") == wide_plan
  })
}

test "a white picture gets the palest thread, and no advice to lower it" with scenarios {
  with_tool(() => {
    write_file("white.pgm", "P2\n3 3\n9\n9 9 9\n9 9 9\n9 9 9\n")
    report = """
      3 hops among 4 nails at darkness 1, with an error of 0.01%
      No chord helped at 3 of the hops. Try fewer hops with --darkness 1.

      """

    expect run_command("plan white.pgm --nails 4 --hops 3") == CommandResult { stdout: report }
  })
}

test "plan says when many hops are wasted" with scenarios {
  with_tool(() => {
    expect run_command("plan in.pgm --nails 4 --hops 3 --darkness 10000").stdout
      .ends_with("2 of the hops. Try a lower darkness, or fewer hops with --darkness 10000.\n")
  })
}

fn wasted_hops(report: Str) -> Int? { number_after(report, "No chord helped at ") }

test "the advice to try fewer hops doesn't waste more of the sample's" with scenarios {
  set_time_limit(120s)
  with_tool(() => {
    report = run_command("plan --hops 500").stdout
    expect wasted_hops(report) == 144 and report.contains("fewer hops")

    advised = darkness_option(number_after(report, "--darkness "))
    expect (wasted_hops(run_command("plan --hops 250{advised}").stdout) else 0) <= 144
  })
}

test "all advice can be followed, and fewer hops never waste more" (
  side: Few,
  nails: Few,
  hops: Few,
  darkness: ThreadDarkness?,
) with scenarios {
  with_tool(() => {
    write_file("dog.pgm", pgm.encode(dog.draw(side)))
    command = "plan dog.pgm --nails {nails}"
    report = run_command("{command} --hops {hops}{darkness_option(darkness)}").stdout
    wasted = wasted_hops(report) else return

    if report.contains("fewer hops") {
      advised = darkness_option(number_after(report, "--darkness ") else darkness)
      for fewer in [hops - 1, hops / 2] {
        again = run_command("{command} --hops {fewer}{advised}")
        expect again.exit_code == 0 and (wasted_hops(again.stdout) else 0) <= wasted
      }
    }

    if report.contains("lower darkness") {
      used = number_after(report, "at darkness ") else panic("a report gives the darkness")
      expect run_command("{command} --hops {hops} --darkness {used - 1}").exit_code == 0
    }
  })
}

// Nine of these threads are just enough for the one pixel.
test "a tenth of the hops may be wasted without a word" with scenarios {
  with_tool(() => {
    write_file("dot.pgm", "P2 1 1 10 1")
    expect run_command("plan dot.pgm --darkness 1000 --hops 10").stdout.ends_with("of 10.00%\n")
    expect run_command("plan dot.pgm --darkness 1000 --hops 11").stdout.contains("at 2 of the hops")
  })
}

test "with a ring, plan says how much thread it takes" with scenarios {
  with_tool(() => {
    first_line = "1 hop among 4 nails at darkness 10000, with an error of 0.00%\n"
    (diameter, length) = each((10, "0.015"), (600, "0.605"), (10_000, "10.005"))
    expect run_command("plan in.pgm --nails 4 --hops 1 --darkness 10000 --ring {diameter}").stdout
      == "{first_line}It takes {length} m of thread on a {diameter} mm ring.\n"
  })
}

test "replay says how much thread a plan for a ring takes" with scenarios {
  with_tool(() => {
    planned = run_command("plan in.pgm --nails 4 --hops 1 --darkness 10000 --ring 600").stdout
    expect saved_text("nails.txt").starts_with("string-art plan 2\n")
    expect saved_text("nails.txt").ends_with("hops 1\nring 600\nlength 605\n0\n2\n")
    expect run_command("replay nails.txt in.pgm")
      == CommandResult { stdout: "{planned}The residual matches the plan's exactly.\n" }

    // Either version of a plan replaces the other.
    expect run_command("plan in.pgm --hops 1").exit_code == 0
    expect saved_text("nails.txt").starts_with("string-art plan 1\n")
    expect run_command("plan in.pgm --hops 1 --ring 600").exit_code == 0
  })
}

test "replay refuses a plan whose length isn't what its nails take" with scenarios {
  with_tool(() => {
    write_file("edited.txt", ringed_plan.replace("length 600", "length 307"))
    expect run_command("replay edited.txt cross.pgm")
      == refusal("edited.txt: its nails don't take the length that it records")

    write_file("edited.txt", ringed_plan)
    expect run_command("replay edited.txt cross.pgm").exit_code == 0
  })
}

test "the advice for a real thread is to choose the count, and shrink the picture" with scenarios {
  with_tool(() => {
    expect run_command(coarse_cross) == CommandResult { stdout: coarse_cross_report }
  })
}

test "only a real thread that's darker than 2,500 calls for a smaller picture" with scenarios {
  with_tool(() => {
    command = "plan in.pgm --max-hops 0 --ring 30"
    expect run_command("{command} --thread 2.501").stdout
      .ends_with("ring.\nShrink the picture to about 2 pixels for this thread.\n")
    expect run_command("{command} {each("--thread 2.5", "--darkness 2501")}").stdout
      .ends_with("It takes 0.000 m of thread on a 30 mm ring.\n")
  })
}

test "a side of one is \"1 pixel\"" with scenarios {
  with_tool(() => {
    report = """
      1 hop among 8 nails at darkness 5000, with an error of 45.14%
      It takes 0.015 m of thread on a 10 mm ring.
      Shrink the picture to about 1 pixel for this thread.

      """

    expect run_command("plan cross.pgm --nails 8 --hops 1 --ring 10 --thread 1")
      == CommandResult { stdout: report }
  })
}

test "in any report, a noun is singular just when its count is 1" with scenarios {
  with_tool(() => {
    options = "--nails {each(2, 11)} --hops {each(0, 1, 21)} --ring {each(10, 11)} --thread 1"
    words = run_command("plan cross.pgm {options}").stdout.words().list()
    var counted = 0
    for at in 1..words.size {
      if words[at - 1].parse_digits(10) is some(count)
          and ["hop", "nail", "pixel"].any(noun => words[at].starts_with(noun)) {
        expect words[at].ends_with("s") == (count != 1)
        counted += 1
      }
    }

    expect counted == 3
  })
}

test "replay reports a plan's tail, and refuses a length that leaves it out" with scenarios {
  with_tool(() => {
    write_file("tied.txt", tied_plan)
    report = """
      3 hops among 8 nails at darkness 2000, with an error of 43.94%
      It takes 0.886 m of thread on a 200 mm ring.
      That includes 0.286 m to go anticlockwise to nail 0 and tie off.
      The residual matches the plan's exactly.

      """

    expect run_command("replay tied.txt cross.pgm") == CommandResult { stdout: report }

    write_file("short.txt", tied_plan.replace("length 886", "length 600"))
    expect run_command("replay short.txt cross.pgm")
      == refusal("short.txt: its nails don't take the length that it records")
  })
}

test "replay ignores blank lines after the last nail, but not in its place" with scenarios {
  with_tool(() => {
    write_file("tied.txt", "{tied_plan}\n \t\n".replace("\n", "\r\n"))
    report = """
      3 hops among 8 nails at darkness 2000, with an error of 43.94%
      It takes 0.886 m of thread on a 200 mm ring.
      That includes 0.286 m to go anticlockwise to nail 0 and tie off.
      The residual matches the plan's exactly.

      """

    expect run_command("replay tied.txt cross.pgm") == CommandResult { stdout: report }

    write_file("short.txt", plain_plan.replace("\n3\n", "\n\n"))
    expect run_command("replay short.txt cross.pgm")
      == refusal("short.txt: line 10 should be another nail on the ring")
  })
}

test "with a knot, plan and replay include the tail" with scenarios {
  set_time_limit(120s)
  with_tool(() => {
    report = """
      1,529 hops among 240 nails at darkness 1250, with an error of 24.79%
      It takes 813.013 m of thread on a 600 mm ring.
      That includes 0.654 m to go clockwise to nail 0 and tie off.

      """

    expect run_command("plan --ring 600 --thread 0.15 --knot 300")
      == CommandResult { stdout: report }
    expect run_command("replay nails.txt")
      == CommandResult { stdout: "{report}The residual matches the plan's exactly.\n" }
  })
}

test "a knot of 0 still has a tail, which adds no nail and no darkness" with scenarios {
  with_tool(() => {
    command = "plan cross.pgm --nails 8 --hops 1 --darkness 2000 --ring 10000"
    expect run_command(command).exit_code == 0
    (untied, preview) = (saved_text("nails.txt"), read_file_bytes("preview.png"))
    report = """
      1 hop among 8 nails at darkness 2000, with an error of 54.46%
      It takes 25.713 m of thread on a 10000 mm ring.
      That includes 15.708 m to go clockwise to nail 0 and tie off.

      """

    expect run_command("{command} --knot 0") == CommandResult { stdout: report }
    tied = untied.replace("plan 2", "plan 3").replace("length 10005", "length 25713\nknot 0")
    expect saved_outputs() == (tied.into_bytes(), preview)
  })
}

test "a thread that's already at nail 0 is just tied off" with scenarios {
  with_tool(() => {
    command = "plan cross.pgm --nails 8 --darkness 2000 --ring 200 --knot 300"
    report = """
      2 hops among 8 nails at darkness 2000, with an error of 47.95%
      It takes 0.710 m of thread on a 200 mm ring.
      That includes 0.300 m to tie off at nail 0.

      """

    expect run_command("{command} --hops 2") == CommandResult { stdout: report }
  })
}

const stopped = "The search stopped at 10,000 hops. Try a higher --max-hops.\n"

test "plan says when the count stopped at the default limit, and replay doesn't" with scenarios {
  set_time_limit(120s)
  with_tool(() => {
    report = """
      10,000 hops among 240 nails at darkness 100, with an error of 28.90%
      It takes 13,777.140 m of thread on a 1500 mm ring.

      """

    expect run_command("plan --ring 1500 --thread 0.03 --spool 100000")
      == CommandResult { stdout: report + stopped }
    expect run_command("replay nails.txt").stdout
      == "{report}The residual matches the plan's exactly.\n"
  })
}

// Each hop takes 1 from the one pixel's darkness, and 15 mm of thread.
test "the default limit is mentioned just when all of its hops are kept" with scenarios {
  set_time_limit(120s)
  with_tool(() => {
    darkness = each(9999, 10_000)
    write_file("dot.pgm", "P2 1 1 10000 {10_000 - darkness}")
    (options, most_kept, is_default) = each(
      ("--thread 0.001", 10_000, true),
      ("--thread 0.001 --knot 300", 10_000, true),
      ("--darkness 1 --spool 150", 10_000, true),
      ("--darkness 1 --spool 149.999", 9999, true),
      ("--thread 0.001 --max-hops 10000", 10_000, false),
      ("--thread 0.001 --max-hops 10001", 10_000, false),
    )

    report = run_command("plan dot.pgm --nails 2 --ring 10 {options}").stdout
    kept = min(darkness, most_kept)
    expect report.starts_with("{kept.with_commas()} hops")
    expect report.ends_with(stopped) == (is_default and kept == 10_000)
  })
}

test "an exact count of 10,000 isn't called a limit" with scenarios {
  with_tool(() => {
    write_file("dot.pgm", "P2 1 1 9 0")
    options = each("--darkness 1", "--thread 0.001 --hops 10000", "--spool 150 --hops 10000")
    report = run_command("plan dot.pgm --nails 2 --ring 10 {options}").stdout
    expect report.starts_with("10,000 hops") and not report.contains(stopped)
  })
}
