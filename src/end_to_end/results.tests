// Reading the results, starting them again, and the warning about an unfinished round.
import server/scenarios { CommandResult, run_command, write_file }
import ./tool { bad_result_refusal, refusal, two_bin_shots, with_tool, write_program }

fn round_warning(used: Int, size: Int) -> Text {
  "pulseq: warning: the last round of results used only {used} of {size} numbers\n"
}

const five_echoes = "wait 20; set r1, 5; again: measure r2, 4; wait 10; pulse r2, 3; wait 5;"
  + "sub r1, r1, 1; bne r1, r0, again; halt"

test "results are read in order, and only as far as they're needed" with scenarios {
  with_tool(() => {
    write_program("wait 9; measure r0, 5; measure r1, 5; wait 2; pulse r1, 1; halt")
    first = "9 measure length=5 phase=0x00000000 margin=7 instruction=1\n"
    expect run_command("run program --results -", input: "1 2 junk") == CommandResult {
      stdout: first
        + "14 measure length=5 phase=0x00000000 margin=11 instruction=2\n"
        + "21 pulse amplitude=2 length=1 phase=0x00000000 margin=1 instruction=4\n"
        + "played: 1 pulse, 2 measurements\n"
        + "smallest margin: 1 tick (instruction 4, due at tick 21)\n",
    }

    // What played before a mistake is printed, but there's no summary.
    expect run_command("run program --results -", input: "1 junk")
      == CommandResult { ..bad_result_refusal(1), stdout: first }
  })
}

test "replacing a result that's on its way drops it, with no stall" with scenarios {
  with_tool(() => {
    write_program("wait 10; measure r1, 50; set r1, 3; pulse r1, 5")
    expect run_command("run program --results -", input: "77\n") == CommandResult {
      exit_code: 3,
      stdout: "10 measure length=50 phase=0x00000000 margin=8 instruction=1\n"
        + "60 pulse amplitude=3 length=5 phase=0x00000000 margin=56 instruction=3\n"
        + "played: 1 pulse, 1 measurement\n"
        + "smallest margin: 8 ticks (instruction 1, due at tick 10)\n",
      stderr: "pulseq: the program ran off its end at instruction 4, with no halt\n",
    }
  })
}

test "a lone CR ends a line of results" with scenarios {
  with_tool(() => {
    write_program("wait 10; measure r1, 5; measure r2, 5; wait 20; pulse r1, 1; pulse r2, 1; halt")
    expect run_command("run program --results -", input: "1 # first\r2\n3\n") == CommandResult {
      stdout: "10 measure length=5 phase=0x00000000 margin=8 instruction=1\n"
        + "15 measure length=5 phase=0x00000000 margin=12 instruction=2\n"
        + "40 pulse amplitude=1 length=1 phase=0x00000000 margin=24 instruction=4\n"
        + "41 pulse amplitude=2 length=1 phase=0x00000000 margin=20 instruction=5\n"
        + "played: 2 pulses, 2 measurements\n"
        + "smallest margin: 8 ticks (instruction 1, due at tick 10)\n",
    }

    expect run_command("run program --results -", input: "# echo\r1\r\n\rx\r").stderr
      == bad_result_refusal(4).stderr
  })
}

test "a bad script is refused" with scenarios {
  with_tool(() => {
    write_program("wait 9; measure r1, 5; halt")
    expect run_command("run program --results -", input: "\n{each("yes", "2147483648")}\n")
      == bad_result_refusal(2)
    expect run_command("run program --results missing")
      == refusal("missing: no such file or folder")
  })
}

test "the results start again, which takes no ticks and adds nothing to the output" with scenarios {
  output = """
    20 measure length=4 phase=0x00000000 margin=17 instruction=2
    34 pulse amplitude=5 length=3 phase=0x00000000 margin=9 instruction=4
    42 measure length=4 phase=0x00000000 margin=11 instruction=2
    56 pulse amplitude=-7 length=3 phase=0x00000000 margin=9 instruction=4
    64 measure length=4 phase=0x00000000 margin=11 instruction=2
    78 pulse amplitude=12 length=3 phase=0x00000000 margin=9 instruction=4
    86 measure length=4 phase=0x00000000 margin=11 instruction=2
    100 pulse amplitude=5 length=3 phase=0x00000000 margin=9 instruction=4
    108 measure length=4 phase=0x00000000 margin=11 instruction=2
    122 pulse amplitude=-7 length=3 phase=0x00000000 margin=9 instruction=4
    played: 5 pulses, 5 measurements
    smallest margin: 9 ticks (instruction 4, due at tick 34)
    """

  with_tool(() => {
    write_program(five_echoes)
    write_file("results", "5 -7 12")
    expect run_command("run program --results results --repeat-results")
      == CommandResult { stdout: "{output}\n", stderr: round_warning(2, 3) }
    expect run_command("run program --results - --repeat-results", input: "5 -7 12")
      == CommandResult { stdout: "{output}\n", stderr: round_warning(2, 3) }

    // Without the option, they still run out.
    expect run_command("run program --results results --summary") == CommandResult {
      exit_code: 3,
      stdout: "played: 3 pulses, 3 measurements\n"
        + "smallest margin: 9 ticks (instruction 4, due at tick 34)\n",
      stderr: "pulseq: instruction 2 (measure r2, 4) needs a measurement result, "
        + "and --results has none for it\n",
    }
  })
}

test "one phase cycle of results feeds ten thousand shots" with scenarios {
  with_tool(() => {
    write_program(
      "wait 50; set r1, 10000; set r5, 2; set r6, 1; shot: weight r6; pulse r5, 4; set r4, 0;"
        + "echo: acquire r4, 8; add r4, r4, 1; bne r4, r5, echo;"
        + "wait 100; sub r6, r0, r6; sub r1, r1, 1; bne r1, r0, shot; halt"
    )

    write_file("results", "# first shot\n1640 1630\n# second, inverted\n360 370\n")
    expect run_command("run program --results results --repeat-results --summary")
      == CommandResult {
        stdout: "bin 0 sum=6400000 count=10000\nbin 1 sum=6300000 count=10000\n"
          + "played: 10,000 pulses, 20,000 measurements\n"
          + "smallest margin: 44 ticks (instruction 5, due at tick 50)\n",
      }
  })
}

test "the results can start again in the middle of a shot" with scenarios {
  with_tool(() => {
    write_program(
      "wait 30; set r1, 7; set r3, 1; shot: acquire r0, 6; measure r0, 6; acquire r3, 6;"
        + "sub r1, r1, 1; bne r1, r0, shot; halt"
    )

    write_file("results", "\u{feff}1 10\r\n100 1000 # the end")
    expect run_command("run program --results results --repeat-results --summary")
      == CommandResult {
        stdout: "bin 0 sum=2212 count=7\nbin 1 sum=1222 count=7\n"
          + "played: 0 pulses, 21 measurements\n"
          + "smallest margin: 26 ticks (instruction 3, due at tick 30)\n",
        stderr: round_warning(1, 4),
      }
  })
}

test "standard input repeats until a sum is large enough" with scenarios {
  var output = "20 acquire bin=0 length=10 phase=0x00000000 margin=17 instruction=2\n"
  for tick in 40..=140 by 20 {
    output.add("{tick} acquire bin=0 length=10 phase=0x00000000 margin=5 instruction=2\n")
  }

  with_tool(() => {
    write_program(
      "wait 20; set r2, 100; again: acquire r0, 10; wait 10; total r1, 0; blt r1, r2, again;"
        + "pulse r1, 5; halt"
    )

    expect run_command("run program --results - --repeat-results", input: "30 -4\n")
      == CommandResult {
        stdout: "{output}160 pulse amplitude=108 length=5 phase=0x00000000 margin=7 instruction=6\n"
          + "bin 0 sum=108 count=7\nplayed: 1 pulse, 7 measurements\n"
          + "smallest margin: 5 ticks (instruction 2, due at tick 40)\n",
        stderr: round_warning(1, 2),
      }
  })
}

test "a list with no numbers has nothing to repeat" with scenarios {
  with_tool(() => {
    write_program("wait 20; pulse r0, 5; acquire r0, 5; halt")
    write_file("results", "# nothing yet\n")
    expect run_command("run program --results {each("results", "-")} --repeat-results", input: "")
      == CommandResult {
        exit_code: 3,
        stdout: "20 pulse amplitude=0 length=5 phase=0x00000000 margin=18 instruction=1\n"
          + "played: 1 pulse, 0 measurements\n"
          + "smallest margin: 18 ticks (instruction 1, due at tick 20)\n",
        stderr: "pulseq: instruction 2 (acquire r0, 5) needs a measurement result, "
          + "and --results has none for it\n",
      }
  })
}

test "a mistake in a list that repeats is only reported if the run reaches it" with scenarios {
  command = "run program --results results --repeat-results --summary"
  with_tool(() => {
    write_program(five_echoes)
    write_file("results", "5\n-7\n1x\n")
    expect run_command(command) == bad_result_refusal(3)

    write_file("results", "1 2 3 4 5 1x")
    expect run_command(command).exit_code == 0
  })
}

test "a list that has lost a number gets a warning" with scenarios {
  with_tool(() => {
    write_program(two_bin_shots(4))
    write_file("results", "1 10\n100 # the fourth is lost\n")
    expect run_command("run program --results results --repeat-results --summary")
      == CommandResult {
        stdout: "bin 0 sum=112 count=4\nbin 1 sum=121 count=4\nplayed: 0 pulses, 8 measurements\n"
          + "smallest margin: 45 ticks (instruction 4, due at tick 50)\n",
        stderr: round_warning(2, 3),
      }
  })
}

test "the warning leaves the schedule as it is" with scenarios {
  output = """
    50 acquire bin=0 length=8 phase=0x00000000 margin=45 instruction=4
    78 acquire bin=1 length=8 phase=0x00000000 margin=67 instruction=4
    106 acquire bin=0 length=8 phase=0x00000000 margin=86 instruction=4
    134 acquire bin=1 length=8 phase=0x00000000 margin=108 instruction=4
    162 acquire bin=0 length=8 phase=0x00000000 margin=127 instruction=4
    190 acquire bin=1 length=8 phase=0x00000000 margin=149 instruction=4
    bin 0 sum=20 count=3
    bin 1 sum=38 count=3
    played: 0 pulses, 6 measurements
    smallest margin: 45 ticks (instruction 4, due at tick 50)
    """

  with_tool(() => {
    write_program(two_bin_shots(3))
    expect run_command("run program --results - --repeat-results", input: "5 -7 12 40 3\n")
      == CommandResult { stdout: "{output}\n", stderr: round_warning(1, 5) }
  })
}

test "a run warns exactly when it halts partway through a later round" with scenarios {
  size = each(1..=4)
  (ending, exit_code) =
    each(("halt", 0), ("mul r1, r1, 1;".repeat(20) + "pulse r0, 1", 1), ("wait -1", 3))
  with_tool(() => {
    write_file("results", "7\n".repeat(size))
    var round = 1, used = 0
    for count in 0..=3 * size {
      write_program("wait 20;" + "acquire r0, 2;".repeat(count) + ending)
      result = run_command("run program --results results --repeat-results")
      expect result.exit_code == exit_code
      if exit_code == 0 {
        expect result.stderr
          == if round > 1 and used < size { round_warning(used, size) } else { "" }
      } else {
        expect not result.stderr.contains("warning")
      }

      if used == size { (round, used) = (round + 1, 0) }
      used += 1
    }
  })
}
