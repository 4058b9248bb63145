// The schedule and the summary, and how a run stops.
import server/scenarios { CommandResult, run_command, write_file }
import ./tool { with_tool, write_program }

const endless_pulses = "wait 10; pulse r0, 9; jump 1"

test "the schedule has every kind of event, and then the summary" with scenarios {
  with_tool(() => {
    write_program(
      "wait 10; freq 0x100; set r1, -50; pulse r1, 16; rotate 0x40000000; measure r2, 8;"
        + "phase 5; wait 4; pulse r2, 1; halt"
    )

    summary = "played: 2 pulses, 1 measurement\n"
      + "smallest margin: 3 ticks (instruction 8, due at tick 38)\n"
    schedule = """
      10 freq step=0x00000100 phase=0x00000000 margin=8 instruction=1
      10 pulse amplitude=-50 length=16 phase=0x00000000 margin=6 instruction=3
      26 rotate angle=0x40000000 phase=0x40001000 margin=21 instruction=4
      26 measure length=8 phase=0x40001000 margin=20 instruction=5
      34 phase phase=0x00000005 margin=27 instruction=6
      38 pulse amplitude=77 length=1 phase=0x00000405 margin=3 instruction=8
      """

    write_file("results", "77  # the echo\n")
    expect run_command("run program --results results")
      == CommandResult { stdout: "{schedule}\n{summary}" }
    expect run_command("run program --summary --results -", input: "77")
      == CommandResult { stdout: summary }
  })
}

test "amplitudes show what the arithmetic gives, and a branch compares with signs" with scenarios {
  output = """
    100 pulse amplitude=-42 length=5 phase=0x00000000 margin=93 instruction=3
    105 pulse amplitude=2147483645 length=5 phase=0x00000000 margin=96 instruction=5
    110 pulse amplitude=0 length=5 phase=0x00000000 margin=99 instruction=7
    115 pulse amplitude=10 length=5 phase=0x00000000 margin=99 instruction=12
    played: 4 pulses, 0 measurements
    smallest margin: 93 ticks (instruction 3, due at tick 100)
    """

  with_tool(() => {
    write_program(
      "wait 100; sub r1, r0, 6; mul r2, r1, 7; pulse r2, 5; shr r3, r1, 33; pulse r3, 5;"
        + "shl r3, r1, 31; pulse r3, 5; and r4, r2, 15; or r4, r4, 9; xor r4, r4, 5;"
        + "bge r1, r0, end; pulse r4, 5; wait 1; end: halt"
    )

    expect run_command("run program") == CommandResult { stdout: "{output}\n" }
  })
}

test "a tick that needs more than 32 bits is printed in full" with scenarios {
  with_tool(() => {
    write_program("wait 0x7f7f7f7f;".repeat(3) + "pulse r0, 1; halt")
    expect run_command("run program") == CommandResult {
      stdout: "6417186429 pulse amplitude=0 length=1 phase=0x00000000 margin=6417186425 "
        + "instruction=3\nplayed: 1 pulse, 0 measurements\n"
        + "smallest margin: 6,417,186,425 ticks (instruction 3, due at tick 6417186429)\n",
    }
  })
}

test "a long program is run to its end" with scenarios {
  with_tool(() => {
    write_program("wait 0x20202020;".repeat(1024) + "pulse r0, 1; halt")
    expect run_command("run program") == CommandResult {
      stdout: "551911718912 pulse amplitude=0 length=1 phase=0x00000000 margin=551911717887 "
        + "instruction=1024\nplayed: 1 pulse, 0 measurements\n"
        + "smallest margin: 551,911,717,887 ticks (instruction 1024, due at tick 551911718912)\n",
    }
  })
}

test "a late pulse is named, and everything before it has played" with scenarios {
  with_tool(() => {
    write_program("wait 3; pulse r0, 2; mul r1, r1, 3; pulse r1, 20; halt")
    expect run_command("run program") == CommandResult {
      exit_code: 1,
      stdout: "3 pulse amplitude=0 length=2 phase=0x00000000 margin=1 instruction=1\n"
        + "played: 1 pulse, 0 measurements\n"
        + "smallest margin: -2 ticks (instruction 3, due at tick 5)\n",
      stderr: "pulseq: instruction 3 (pulse r1, 20) is late: "
        + "it was due at tick 5, but reached the queue at tick 7\n",
    }
  })
}

test "the ninth event on one tick is late" with scenarios {
  var schedule = ""
  for n in 1..=8 {
    schedule.add(
      "100 rotate angle=0x00000001 phase=0x0000000{n} margin={102 - 4 * n} instruction=1\n"
    )
  }

  with_tool(() => {
    write_program("wait 100; rotate 1; jump 1")
    expect run_command("run program") == CommandResult {
      exit_code: 1,
      stdout: "{schedule}played: 0 pulses, 0 measurements\n"
        + "smallest margin: -1 ticks (instruction 1, due at tick 100)\n",
      stderr: "pulseq: instruction 1 (rotate 1) is late: "
        + "it was due at tick 100, but reached the queue at tick 101\n",
    }
  })
}

test "a sweep of lengths stops when it reaches zero, and keeps its schedule" with scenarios {
  with_tool(() => {
    write_program("wait 20; set r1, 2; again: pulse r0, r1; wait 10; sub r1, r1, 1; jump again")
    expect run_command("run program") == CommandResult {
      exit_code: 3,
      stdout: "20 pulse amplitude=0 length=2 phase=0x00000000 margin=17 instruction=2\n"
        + "32 pulse amplitude=0 length=1 phase=0x00000000 margin=23 instruction=2\n"
        + "played: 2 pulses, 0 measurements\n"
        + "smallest margin: 17 ticks (instruction 2, due at tick 20)\n",
      stderr: "pulseq: instruction 2 (pulse r0, r1) can't last for 0 ticks\n",
    }
  })
}

test "the other ways that a run stops" with scenarios {
  (source, message) = each(
    ("wait -1", "instruction 0 (wait -1) can't last for -1 ticks"),
    ("wait 1", "the program ran off its end at instruction 1, with no halt"),
    ("jump 0", "--max-steps ran out before instruction 0 (jump 0)"),
    (
      "wait 9; measure r1, 5",
      "instruction 1 (measure r1, 5) needs a measurement result, and --results has none for it",
    ),
  )

  with_tool(() => {
    write_program(source)
    expect run_command("run program --max-steps 100") == CommandResult {
      exit_code: 3,
      stdout: "played: 0 pulses, 0 measurements\nsmallest margin: none\n",
      stderr: "pulseq: {message}\n",
    }
  })
}

test "--max-steps stops an endless loop, and keeps its schedule" with scenarios {
  with_tool(() => {
    write_program(endless_pulses)
    expect run_command("run program --max-steps 6") == CommandResult {
      exit_code: 3,
      stdout: "10 pulse amplitude=0 length=9 phase=0x00000000 margin=8 instruction=1\n"
        + "19 pulse amplitude=0 length=9 phase=0x00000000 margin=13 instruction=1\n"
        + "28 pulse amplitude=0 length=9 phase=0x00000000 margin=18 instruction=1\n"
        + "played: 3 pulses, 0 measurements\n"
        + "smallest margin: 8 ticks (instruction 1, due at tick 10)\n",
      stderr: "pulseq: --max-steps ran out before instruction 2 (jump 1)\n",
    }
  })
}

// The count of pulses and the next instruction together give the number of steps.
test "--max-steps N stops after exactly N instructions" with scenarios {
  steps = each(0, 1, 2, 3, 257, 65_538)
  next = if steps == 0 { 0 } else { 2 - steps % 2 }
  with_tool(() => {
    write_program(endless_pulses)
    result = run_command("run program --summary --max-steps {steps}")
    expect result.exit_code == 3
    expect result.stdout.starts_with("played: {(steps / 2).with_noun("pulse")},")
    expect result.stderr.starts_with("pulseq: --max-steps ran out before instruction {next} (")
  })
}

test "a --max-steps that's enough lets the program halt" with scenarios {
  with_tool(() => {
    write_program("wait 1; wait 1; halt")
    expect run_command("run program --max-steps {each(3, 1 << 32)}").exit_code == 0
  })
}
