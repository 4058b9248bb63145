// The receiver's bins: summing into them, reading them and printing them.
import server/scenarios { CommandResult, run_command }
import ./tool { bad_result_refusal, with_tool, write_program }

test "each bin that was used is printed before the summary, lowest first" with scenarios {
  with_tool(() => {
    write_program("wait 20; set r1, 1000; acquire r1, 4; acquire r0, 2; acquire r0, 1; halt")
    schedule = "20 acquire bin=1000 length=4 phase=0x00000000 margin=17 instruction=2\n"
      + "24 acquire bin=0 length=2 phase=0x00000000 margin=20 instruction=3\n"
      + "26 acquire bin=0 length=1 phase=0x00000000 margin=21 instruction=4\n"
    ending = "bin 0 sum=0 count=2\nbin 1000 sum=-12480 count=1\n"
      + "played: 0 pulses, 3 measurements\n"
      + "smallest margin: 17 ticks (instruction 2, due at tick 20)\n"
    expect run_command("run program --results -", input: "-12480 7 -7")
      == CommandResult { stdout: schedule + ending }
    expect run_command("run program --results - --summary", input: "-12480 7 -7")
      == CommandResult { stdout: ending }

    // After a mistake in the results, there are no sums either.
    expect run_command("run program --results - --summary", input: "-12480 7 x")
      == bad_result_refusal(1)
  })
}

test "a bin has one line after the schedule, however large its count" with scenarios {
  count = each(1000, 1001, 5000)
  with_tool(() => {
    write_program(
      "wait 20; set r1, {count}; again: acquire r0, 9; sub r1, r1, 1; bne r1, r0, again; halt"
    )

    lines = run_command("run program --results -", input: "3 ".repeat(count)).stdout.lines()
    expect lines[..count].all(line => line.contains(" acquire bin=0 "))
    expect lines[count..] == [
      "bin 0 sum={3 * count} count={count}",
      "played: 0 pulses, {count.with_commas()} measurements",
      "smallest margin: 17 ticks (instruction 2, due at tick 20)",
    ]
  })
}

test "a phase cycle is summed with its sign" with scenarios {
  with_tool(() => {
    write_program(
      "wait 30; set r1, 2; set r2, 50; set r6, 1; set r7, 2; freq 0x01000000;"
        + "shot: weight r6; pulse r2, 8; set r4, 0;"
        + "echo: acquire r4, 4; wait 2; add r4, r4, 1; bne r4, r7, echo;"
        + "wait 20; rotate 0x40000000; rotate 0x40000000; sub r6, r0, r6;"
        + "sub r1, r1, 1; bne r1, r0, shot; halt"
    )

    output = """
      30 freq step=0x01000000 phase=0x00000000 margin=24 instruction=5
      30 weight factor=1 phase=0x00000000 margin=23 instruction=6
      30 pulse amplitude=50 length=8 phase=0x00000000 margin=22 instruction=7
      38 acquire bin=0 length=4 phase=0x08000000 margin=28 instruction=9
      44 acquire bin=1 length=4 phase=0x0e000000 margin=28 instruction=9
      70 rotate angle=0x40000000 phase=0x68000000 margin=49 instruction=14
      70 rotate angle=0x40000000 phase=0xa8000000 margin=48 instruction=15
      70 weight factor=-1 phase=0xa8000000 margin=42 instruction=6
      70 pulse amplitude=50 length=8 phase=0xa8000000 margin=39 instruction=7
      78 acquire bin=0 length=4 phase=0xb0000000 margin=45 instruction=9
      84 acquire bin=1 length=4 phase=0xb6000000 margin=45 instruction=9
      110 rotate angle=0x40000000 phase=0x10000000 margin=66 instruction=14
      110 rotate angle=0x40000000 phase=0x50000000 margin=65 instruction=15
      bin 0 sum=80 count=2
      bin 1 sum=50 count=2
      played: 2 pulses, 4 measurements
      smallest margin: 22 ticks (instruction 7, due at tick 30)
      """

    expect run_command("run program --results -", input: "140 125 60 75\n")
      == CommandResult { stdout: "{output}\n" }
  })
}

test "a weight of 0 still counts, and a late acquisition adds nothing" with scenarios {
  with_tool(() => {
    write_program("wait 7; weight 0; acquire r0, 2; weight 3; acquire r0, 1; jump 4")
    output = """
      7 weight factor=0 phase=0x00000000 margin=5 instruction=1
      7 acquire bin=0 length=2 phase=0x00000000 margin=4 instruction=2
      9 weight factor=3 phase=0x00000000 margin=5 instruction=3
      9 acquire bin=0 length=1 phase=0x00000000 margin=4 instruction=4
      10 acquire bin=0 length=1 phase=0x00000000 margin=1 instruction=4
      bin 0 sum=90 count=3
      played: 0 pulses, 3 measurements
      smallest margin: -2 ticks (instruction 4, due at tick 11)
      """

    expect run_command("run program --results -", input: "5 10 20 40 80\n") == CommandResult {
      exit_code: 1,
      stdout: "{output}\n",
      stderr: "pulseq: instruction 4 (acquire r0, 1) is late: "
        + "it was due at tick 11, but reached the queue at tick 13\n",
    }
  })
}

test "`total` waits for its own bin, and no other" with scenarios {
  with_tool(() => {
    write_program(
      "wait 20; set r1, 1; acquire r0, 10; acquire r1, 40; total r2, 5; pulse r2, 5;"
        + "total r2, 0; pulse r2, 5; total r2, 1; pulse r2, 5; halt"
    )

    output = """
      20 acquire bin=0 length=10 phase=0x00000000 margin=17 instruction=2
      30 acquire bin=1 length=40 phase=0x00000000 margin=26 instruction=3
      70 pulse amplitude=0 length=5 phase=0x00000000 margin=64 instruction=5
      75 pulse amplitude=7 length=5 phase=0x00000000 margin=43 instruction=7
      80 pulse amplitude=-9 length=5 phase=0x00000000 margin=8 instruction=9
      bin 0 sum=7 count=1
      bin 1 sum=-9 count=1
      played: 3 pulses, 2 measurements
      smallest margin: 8 ticks (instruction 9, due at tick 80)
      """

    expect run_command("run program --results -", input: "7 -9\n")
      == CommandResult { stdout: "{output}\n" }
  })
}

test "a program averages until its signal is strong enough" with scenarios {
  with_tool(() => {
    write_program(
      "wait 20; set r1, 3; set r2, 100; weight 2;"
        + "again: measure r4, 5; acquire r1, 10; wait 8; total r3, r1; blt r3, r2, again;"
        + "acquire r0, 1; pulse r4, 1; halt"
    )

    results = "1000 30 2000 15 3000 5 -4 999\n"
    expect run_command("run program --results - --summary", input: results) == CommandResult {
      stdout: "bin 0 sum=-8 count=1\nbin 3 sum=100 count=3\nplayed: 1 pulse, 7 measurements\n"
        + "smallest margin: 3 ticks (instruction 4, due at tick 43)\n",
    }
  })
}

test "a bin that doesn't exist stops the run, and the sums so far are printed" with scenarios {
  with_tool(() => {
    write_program("wait 20; set r1, 16384; sub r2, r1, 1; acquire r2, 4; acquire r1, 4; halt")
    expect run_command("run program --results -", input: "-6 8\n") == CommandResult {
      exit_code: 3,
      stdout: "20 acquire bin=16383 length=4 phase=0x00000000 margin=16 instruction=3\n"
        + "bin 16383 sum=-6 count=1\n"
        + "played: 0 pulses, 1 measurement\n"
        + "smallest margin: 16 ticks (instruction 3, due at tick 20)\n",
      stderr: "pulseq: instruction 4 (acquire r1, 4) names bin 16384, "
        + "but the bins are numbered from 0 to 16383\n",
    }
  })
}

test "a sum can reach the end of 64 bits, and going past it stops the run" with scenarios {
  with_tool(() => {
    write_program("wait 50; set r1, 1; shl r1, r1, 31; weight r1; acquire r0, 10; jump 4")
    expect run_command("run program --results - --summary", input: "2147483647 2147483647 2 1\n")
      == CommandResult {
        exit_code: 3,
        stdout: "bin 0 sum=-9223372036854775808 count=3\nplayed: 0 pulses, 3 measurements\n"
          + "smallest margin: 45 ticks (instruction 4, due at tick 50)\n",
        stderr: "pulseq: instruction 4 (acquire r0, 10) would take the sum of bin 0 "
          + "outside signed 64 bits\n",
      }
  })
}

test "a sum that's too wide for a register stops the run that reads it" with scenarios {
  with_tool(() => {
    write_program(
      "wait 20; acquire r0, 5; total r1, 0; wait 10; pulse r1, 5; acquire r0, 5; total r1, 0; halt"
    )

    output = """
      20 acquire bin=0 length=5 phase=0x00000000 margin=18 instruction=1
      35 pulse amplitude=2147483647 length=5 phase=0x00000000 margin=7 instruction=4
      40 acquire bin=0 length=5 phase=0x00000000 margin=11 instruction=5
      bin 0 sum=2147483648 count=2
      played: 1 pulse, 2 measurements
      smallest margin: 7 ticks (instruction 4, due at tick 35)
      """

    expect run_command("run program --results -", input: "2147483647 1\n") == CommandResult {
      exit_code: 3,
      stdout: "{output}\n",
      stderr: "pulseq: instruction 6 (total r1, 0) reads the sum of bin 0, "
        + "which doesn't fit in signed 32 bits\n",
    }
  })
}
