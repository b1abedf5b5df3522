// Which command lines `plan` accepts. These tests run the real main.
import server/scenarios { CommandResult, run_command }
import ./main { coarse_cross, coarse_cross_report, refusal, saved_outputs, with_tool }

test "an option that's out of range is refused" with scenarios {
  with_tool(() => {
    for option in [
      "nails 1",
      "nails 4097",
      "hops 100001",
      "darkness 0",
      "darkness 10001",
      "workers 0",
      "ring 9",
      "ring 10001",
      "ring 600.5",
      "max-hops -1",
      "max-hops 100001",
      "ring 600 --knot -1",
      "ring 600 --knot 10001",
      "ring 600 --knot 0.5",
    ] {
      expect run_command("plan in.pgm --{option}").exit_code == 2
    }
  })
}

test "a thickness that's out of range or badly written is refused" with scenarios {
  with_tool(() => {
    for thickness in ["0", "0.000", "5.001", ".5", "1.", "0.1500", "+1", "1e0"] {
      expect run_command("plan in.pgm --ring 20 --thread {thickness}").exit_code == 2
    }

    for thickness in ["0.001", "5"] {
      expect run_command("plan in.pgm --ring 20 --thread {thickness} --hops 1").exit_code == 0
    }
  })
}

test "a spool that's out of range or badly written is refused" with scenarios {
  with_tool(() => {
    for metres in ["0", "1000000.001", ".5", "5.", "0.7030", "1,000"] {
      expect run_command("plan in.pgm --ring 20 --darkness 500 --spool {metres}").exit_code == 2
    }

    for metres in ["0.001", "1000000"] {
      command = "plan in.pgm --ring 20 --darkness 500 --spool {metres} --max-hops 1"
      expect run_command(command).exit_code == 0
    }
  })
}

test "options that can't go together, or that need a ring, are refused" with scenarios {
  with_tool(() => {
    for options in [
      "--hops 5 --max-hops 5",
      "--thread 0.15",
      "--ring 600 --thread 0.15 --darkness 1250",
      "--spool 500",
      "--spool 500 --hops 5",
      "--knot 300",
      "--knot 0",
    ] {
      refused = run_command("plan in.pgm {options}")
      expect refused.exit_code == 2 and refused.stdout == "" and saved_outputs() == (none, none)
    }
  })
}

test "a spool is refused without a thread, a darkness or a count" with scenarios {
  with_tool(() => {
    refused = run_command("plan --ring 600 --spool 500{each("", " --max-hops 5", " --knot 300")}")
    expect refused.exit_code == 2 and refused.stdout == "" and saved_outputs() == (none, none)
    expect refused.stderr.contains("--spool needs --thread, --darkness or --hops")
  })
}

test "an option that's given twice takes its last value" with scenarios {
  with_tool(() => {
    expect run_command("{coarse_cross} --spool 0.702 --spool 0.703")
      == CommandResult { stdout: coarse_cross_report }
    expect run_command("{coarse_cross} --spool 0.703 --spool 0.702")
      == refusal("the plan takes 0.703 m of thread, which is more than the spool has")
  })
}
