// Which plan a thread, a limit on hops, a spool and a knot lead to. These tests run the real main.
import server/scenarios { CommandResult, run_command, write_file }
import ./chord { ThreadDarkness }
import ./dog
import ./main {
  Few, coarse_cross, coarse_cross_report, darkness_option, number_after, refusal, saved_outputs,
  saved_text, with_tool,
}
import ./pgm

// A chosen count, and a real thread.

// The first hop only does harm, on the way to the bar.
test "--max-hops keeps the count with the least error, and gives no advice" with scenarios {
  with_tool(() => {
    expect run_command("plan bar.pgm --nails 4 --darkness 5000 --max-hops 12") == CommandResult {
      stdout: "2 hops among 4 nails at darkness 5000, with an error of 31.18%\n",
    }
  })
}

test "a chosen count has the plan and the preview that --hops gives for it" (
  side: Few,
  nails: Few,
  max_hops: Few,
  darkness: ThreadDarkness?,
) with scenarios {
  with_tool(() => {
    write_file("dog.pgm", pgm.encode(dog.draw(side)))
    command = "plan dog.pgm --nails {nails}"
    longest = run_command("{command} --hops {max_hops}{darkness_option(darkness)}").stdout
    used = darkness_option(number_after(longest, "at darkness "))

    report = run_command("{command} --max-hops {max_hops}{darkness_option(darkness)}").stdout
    chosen = saved_outputs()
    hops = number_after(saved_text("nails.txt"), "\nhops ") else panic("a plan gives its hops")
    expect report.lines().size == 1
    expect run_command("{command} --hops {hops}{used}").stdout.starts_with(report)
    expect saved_outputs() == chosen
  })
}

test "a real thread sets the darkness, and has the count chosen" with scenarios {
  set_time_limit(120s)
  with_tool(() => {
    report = """
      1,529 hops among 240 nails at darkness 1250, with an error of 24.79%
      It takes 812.359 m of thread on a 600 mm ring.

      """

    expect run_command("plan --ring 600 --thread 0.15") == CommandResult { stdout: report }
    expect run_command("replay nails.txt").stdout
      == "{report}The residual matches the plan's exactly.\n"
  })
}

test "a thread that's too fine or too thick for the picture is refused" with scenarios {
  with_tool(() => {
    expect run_command("plan in.pgm {each("--ring 61 --thread 0.001", "--ring 14 --thread 5")}")
      == refusal("on this ring and picture, that thread's darkness isn't from 1 to 10000")
    expect saved_outputs() == (none, none)
  })
}

// A spool.

test "a spool with a darkness has the count chosen" with scenarios {
  with_tool(() => {
    write_file("dog.pgm", pgm.encode(dog.draw(30)))
    command = "plan dog.pgm --nails 8 --ring 600 --darkness 100"
    chosen = run_command("{command} --spool 1000000")
    expect chosen.exit_code == 0 and chosen == run_command("{command} --max-hops 10000")
  })
}

test "a short spool changes the count, and the report says what more would do" with scenarios {
  set_time_limit(120s)
  with_tool(() => {
    report = """
      906 hops among 240 nails at darkness 1250, with an error of 30.34%
      It takes 499.814 m of thread on a 600 mm ring.
      With 812.359 m, the error would be 24.79%.

      """

    expect run_command("plan --ring 600 --thread 0.15 --spool 500")
      == CommandResult { stdout: report }
  })
}

// The one hop that fits would only do harm.
test "a spool may leave no hops, and its line comes before the advice" with scenarios {
  with_tool(() => {
    report = """
      0 hops among 4 nails at darkness 5000, with an error of 48.79%
      It takes 0.000 m of thread on a 50 mm ring.
      With 0.095 m, the error would be 31.18%.
      Shrink the picture to about 1 pixel for this thread.

      """

    expect run_command("plan bar.pgm --nails 4 --ring 50 --thread 5 --spool 0.094").stdout == report
    expect run_command("replay nails.txt bar.pgm").exit_code == 0
  })
}

test "--hops is refused if it doesn't fit the spool, and nothing is saved" with scenarios {
  with_tool(() => {
    expect run_command("{coarse_cross} --spool 0.702")
      == refusal("the plan takes 0.703 m of thread, which is more than the spool has")
    expect saved_outputs() == (none, none)

    expect run_command("{coarse_cross} --spool 0.703")
      == CommandResult { stdout: coarse_cross_report }
  })
}

// A spool and a knot.

test "a knot that's more than the spool has is refused, and nothing is saved" with scenarios {
  with_tool(() => {
    given = each(
      "in.pgm --ring 50 --darkness 500",
      "in.pgm --ring 50 --hops 0",
      "cross.pgm --nails 8 --ring 200 --darkness 2000",
    )

    expect run_command("plan {given} --knot 300 --spool 0.299")
      == refusal("the knot takes 0.300 m of thread, which is more than the spool has")
    expect saved_outputs() == (none, none)
  })
}

// The best plan has 95 mm of hops, and 40 mm to go home.
test "a knot may take the whole spool, and what more would do includes a tail" with scenarios {
  with_tool(() => {
    report = """
      0 hops among 4 nails at darkness 5000, with an error of 48.79%
      It takes 0.300 m of thread on a 50 mm ring.
      That includes 0.300 m to tie off at nail 0.
      With 0.435 m, the error would be 31.18%.

      """

    command = "plan bar.pgm --nails 4 --ring 50 --darkness 5000 --max-hops 12 --knot 300"
    expect run_command("{command} --spool {each("0.3", "0.434")}").stdout == report
    expect run_command("{command} --spool 0.435").stdout.contains("an error of 31.18%")
  })
}

test "a count whose hops fit the spool is passed over if its tail doesn't" with scenarios {
  with_tool(() => {
    report = """
      2 hops among 8 nails at darkness 2000, with an error of 47.95%
      It takes 0.460 m of thread on a 200 mm ring.
      That includes 0.050 m to tie off at nail 0.
      With 2.255 m, the error would be 16.01%.

      """

    command = "plan cross.pgm --nails 8 --max-hops 12 --darkness 2000 --ring 200 --knot 50"
    expect run_command("{command} --spool 100 --spool 0.885") == CommandResult { stdout: report }
  })
}

// One hop is best, but it's shorter to hop back across the ring than to go round it.
test "a short spool may get more hops than the best plan has" with scenarios {
  with_tool(() => {
    write_file("dot.pgm", "P2\n1 1\n10000\n9860\n")
    report = """
      2 hops among 2 nails at darkness 100, with an error of 0.60%
      It takes 1.210 m of thread on a 600 mm ring.
      That includes 0.000 m to tie off at nail 0.
      With 1.548 m, the error would be 0.40%.

      """

    command = "plan dot.pgm --nails 2 --max-hops 5 --darkness 100 --ring 600 --knot 0"
    expect run_command("{command} --spool 1.21") == CommandResult { stdout: report }
  })
}

test "--hops has to fit the spool with its tail, whose line comes before the advice"
    with scenarios {
  with_tool(() => {
    expect run_command("{coarse_cross} --knot 10000 --spool 10.785")
      == refusal("the plan takes 10.786 m of thread, which is more than the spool has")
    expect saved_outputs() == (none, none)

    report = """
      12 hops among 8 nails at darkness 3071, with an error of 44.38%
      It takes 10.786 m of thread on a 70 mm ring.
      That includes 10.083 m to go anticlockwise to nail 0 and tie off.
      No chord helped at 5 of the hops. Try --max-hops in place of --hops.
      Shrink the picture to about 2 pixels for this thread.

      """

    expect run_command("{coarse_cross} --knot 10000{each("", " --spool 10.786")}")
      == CommandResult { stdout: report }
  })
}
