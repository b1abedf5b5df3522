// What `plan` prints, in the order that it does. These tests run the real main.
import server/scenarios { CommandResult, read_file_bytes, run_command, write_file }
import ./chord { ThreadDarkness }
import ./dog
import ./main {
  Few, coarse_cross, coarse_cross_report, darkness_option, number_after, saved_outputs, saved_text,
  with_tool,
}
import ./pgm

// The length of thread, and its tail.

test "with a ring, plan says how much thread it takes" with scenarios {
  with_tool(() => {
    first_line = "1 hop among 4 nails at darkness 10000, with an error of 0.00%\n"
    (diameter, length) = each((10, "0.015"), (600, "0.605"), (10_000, "10.005"))
    expect run_command("plan in.pgm --nails 4 --hops 1 --darkness 10000 --ring {diameter}").stdout
      == "{first_line}It takes {length} m of thread on a {diameter} mm ring.\n"
  })
}

test "with a knot, plan and replay include the tail" with scenarios {
  set_time_limit(120s)
  with_tool(() => {
    report = """
      1,529 hops among 240 nails at darkness 1250, with an error of 24.79%
      It takes 813.013 m of thread on a 600 mm ring.
      That includes 0.654 m to go clockwise to nail 0 and tie off.

      """

    expect run_command("plan --ring 600 --thread 0.15 --knot 300")
      == CommandResult { stdout: report }
    expect run_command("replay nails.txt")
      == CommandResult { stdout: "{report}The residual matches the plan's exactly.\n" }
  })
}

test "a knot of 0 still has a tail, which adds no nail and no darkness" with scenarios {
  with_tool(() => {
    command = "plan cross.pgm --nails 8 --hops 1 --darkness 2000 --ring 10000"
    expect run_command(command).exit_code == 0
    (untied, preview) = (saved_text("nails.txt"), read_file_bytes("preview.png"))
    report = """
      1 hop among 8 nails at darkness 2000, with an error of 54.46%
      It takes 25.713 m of thread on a 10000 mm ring.
      That includes 15.708 m to go clockwise to nail 0 and tie off.

      """

    expect run_command("{command} --knot 0") == CommandResult { stdout: report }
    tied = untied.replace("plan 2", "plan 3").replace("length 10005", "length 25713\nknot 0")
    expect saved_outputs() == (tied.into_bytes(), preview)
  })
}

test "a thread that's already at nail 0 is just tied off" with scenarios {
  with_tool(() => {
    command = "plan cross.pgm --nails 8 --darkness 2000 --ring 200 --knot 300"
    report = """
      2 hops among 8 nails at darkness 2000, with an error of 47.95%
      It takes 0.710 m of thread on a 200 mm ring.
      That includes 0.300 m to tie off at nail 0.

      """

    expect run_command("{command} --hops 2") == CommandResult { stdout: report }
  })
}

// Advice on wasted hops.

fn wasted_hops(report: Str) -> Int? { number_after(report, "No chord helped at ") }

test "plan says when many hops are wasted" with scenarios {
  with_tool(() => {
    expect run_command("plan in.pgm --nails 4 --hops 3 --darkness 10000").stdout
      .ends_with("2 of the hops. Try a lower darkness, or fewer hops with --darkness 10000.\n")
  })
}

test "a white picture gets the palest thread, and no advice to lower it" with scenarios {
  with_tool(() => {
    write_file("white.pgm", "P2\n3 3\n9\n9 9 9\n9 9 9\n9 9 9\n")
    report = """
      3 hops among 4 nails at darkness 1, with an error of 0.01%
      No chord helped at 3 of the hops. Try fewer hops with --darkness 1.

      """

    expect run_command("plan white.pgm --nails 4 --hops 3") == CommandResult { stdout: report }
  })
}

// Nine of these threads are just enough for the one pixel.
test "a tenth of the hops may be wasted without a word" with scenarios {
  with_tool(() => {
    write_file("dot.pgm", "P2 1 1 10 1")
    expect run_command("plan dot.pgm --darkness 1000 --hops 10").stdout.ends_with("of 10.00%\n")
    expect run_command("plan dot.pgm --darkness 1000 --hops 11").stdout.contains("at 2 of the hops")
  })
}

test "the advice to try fewer hops doesn't waste more of the sample's" with scenarios {
  set_time_limit(120s)
  with_tool(() => {
    report = run_command("plan --hops 500").stdout
    expect wasted_hops(report) == 144 and report.contains("fewer hops")

    advised = darkness_option(number_after(report, "--darkness "))
    expect (wasted_hops(run_command("plan --hops 250{advised}").stdout) else 0) <= 144
  })
}

test "all advice can be followed, and fewer hops never waste more" (
  side: Few,
  nails: Few,
  hops: Few,
  darkness: ThreadDarkness?,
) with scenarios {
  with_tool(() => {
    write_file("dog.pgm", pgm.encode(dog.draw(side)))
    command = "plan dog.pgm --nails {nails}"
    report = run_command("{command} --hops {hops}{darkness_option(darkness)}").stdout
    wasted = wasted_hops(report) else return

    if report.contains("fewer hops") {
      advised = darkness_option(number_after(report, "--darkness ") else darkness)
      for fewer in [hops - 1, hops / 2] {
        again = run_command("{command} --hops {fewer}{advised}")
        expect again.exit_code == 0 and (wasted_hops(again.stdout) else 0) <= wasted
      }
    }

    if report.contains("lower darkness") {
      used = number_after(report, "at darkness ") else panic("a report gives the darkness")
      expect run_command("{command} --hops {hops} --darkness {used - 1}").exit_code == 0
    }
  })
}

// Advice on the picture's size.

test "the advice for a real thread is to choose the count, and shrink the picture" with scenarios {
  with_tool(() => {
    expect run_command(coarse_cross) == CommandResult { stdout: coarse_cross_report }
  })
}

test "only a real thread that's darker than 2,500 calls for a smaller picture" with scenarios {
  with_tool(() => {
    command = "plan in.pgm --max-hops 0 --ring 30"
    expect run_command("{command} --thread 2.501").stdout
      .ends_with("ring.\nShrink the picture to about 2 pixels for this thread.\n")
    expect run_command("{command} {each("--thread 2.5", "--darkness 2501")}").stdout
      .ends_with("It takes 0.000 m of thread on a 30 mm ring.\n")
  })
}

test "a side of one is \"1 pixel\"" with scenarios {
  with_tool(() => {
    report = """
      1 hop among 8 nails at darkness 5000, with an error of 45.14%
      It takes 0.015 m of thread on a 10 mm ring.
      Shrink the picture to about 1 pixel for this thread.

      """

    expect run_command("plan cross.pgm --nails 8 --hops 1 --ring 10 --thread 1")
      == CommandResult { stdout: report }
  })
}

test "in any report, a noun is singular just when its count is 1" with scenarios {
  with_tool(() => {
    options = "--nails {each(2, 11)} --hops {each(0, 1, 21)} --ring {each(10, 11)} --thread 1"
    words = run_command("plan cross.pgm {options}").stdout.words().list()
    var counted = 0
    for at in 1..words.size {
      if words[at - 1].parse_digits(10) is some(count)
          and ["hop", "nail", "pixel"].any(noun => words[at].starts_with(noun)) {
        expect words[at].ends_with("s") == (count != 1)
        counted += 1
      }
    }

    expect counted == 3
  })
}

// Advice on the default limit.

const stopped = "The search stopped at 10,000 hops. Try a higher --max-hops.\n"

test "plan says when the count stopped at the default limit, and replay doesn't" with scenarios {
  set_time_limit(120s)
  with_tool(() => {
    report = """
      10,000 hops among 240 nails at darkness 100, with an error of 28.90%
      It takes 13,777.140 m of thread on a 1500 mm ring.

      """

    expect run_command("plan --ring 1500 --thread 0.03 --spool 100000")
      == CommandResult { stdout: report + stopped }
    expect run_command("replay nails.txt").stdout
      == "{report}The residual matches the plan's exactly.\n"
  })
}

// Each hop takes 1 from the one pixel's darkness, and 15 mm of thread.
test "the default limit is mentioned just when all of its hops are kept" with scenarios {
  set_time_limit(120s)
  with_tool(() => {
    darkness = each(9999, 10_000)
    write_file("dot.pgm", "P2 1 1 10000 {10_000 - darkness}")
    (options, most_kept, is_default) = each(
      ("--thread 0.001", 10_000, true),
      ("--thread 0.001 --knot 300", 10_000, true),
      ("--darkness 1 --spool 150", 10_000, true),
      ("--darkness 1 --spool 149.999", 9999, true),
      ("--thread 0.001 --max-hops 10000", 10_000, false),
      ("--thread 0.001 --max-hops 10001", 10_000, false),
    )

    report = run_command("plan dot.pgm --nails 2 --ring 10 {options}").stdout
    kept = min(darkness, most_kept)
    expect report.starts_with("{kept.with_commas()} hops")
    expect report.ends_with(stopped) == (is_default and kept == 10_000)
  })
}

test "an exact count of 10,000 isn't called a limit" with scenarios {
  with_tool(() => {
    write_file("dot.pgm", "P2 1 1 9 0")
    options = each("--darkness 1", "--thread 0.001 --hops 10000", "--spool 150 --hops 10000")
    report = run_command("plan dot.pgm --nails 2 --ring 10 {options}").stdout
    expect report.starts_with("10,000 hops") and not report.contains(stopped)
  })
}
