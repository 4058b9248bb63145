// Assembling and listing a program, and refusing a bad source or bad bytes.
import server/scenarios { CommandResult, run_command, write_file }
import ./tool { refusal, with_tool, write_program }

test "a program is assembled, and listed" with scenarios {
  with_tool(() => {
    write_file("source", "top: pulse r1, 20\njump top\n")
    bytes: List<u8> = [0x21, 0, 1, 0, 20, 0, 0, 0, 0x10, 0, 0, 0, 0, 0, 0, 0]
    expect run_command("assemble source").stdout.bytes == bytes

    write_file("program", bytes)
    expect run_command("list program") == CommandResult {
      stdout: "pulse r1, 20                # 0\njump 0                      # 1\n",
    }
  })
}

test "the receiver's instructions are assembled, and listed" with scenarios {
  with_tool(() => {
    write_file("source", "wait 20\nweight r3+1\nacquire r4, 16\ntotal r5, r4+2\nhalt\n")
    bytes = " \0\0\0\u{14}\0\0\0"
      + "'\0\0\u{3}\u{1}\0\0\0"
      + "&\0\u{4}\0\u{10}\0\0\0"
      + "(\u{5}\0\u{4}\u{2}\0\0\0"
      + "\0\0\0\0\0\0\0\0"
    expect run_command("assemble source") == CommandResult { stdout: bytes }

    write_file("program", bytes)
    expect run_command("list program").stdout.lines().map(line => line.cut('#').0.trim())
      == ["wait 20", "weight r3+1", "acquire r4, 16", "total r5, r4+2", "halt"]
  })
}

test "a listing has each form of x, and gives targets as addresses" with scenarios {
  listing = """
    wait 20                     # 0
    add r1, r2, r3+4            # 1
    set r15, r1                 # 2
    pulse r0, 0                 # 3
    bge r1, r15, 1              # 4
    jump 6                      # 5
    halt                        # 6
    """

  with_tool(() => {
    write_program(
      "wait 20; top: add r1, r2, r3+4; set r15, r1+0; pulse r0, r0; bge r1, r15, top;"
        + "jump end; end: halt"
    )

    expect run_command("list program") == CommandResult { stdout: "{listing}\n" }
  })
}

test "blanks, signs after a plus, labels and a colon in a comment all assemble" with scenarios {
  source = """
    top:
    \twait r1 + 0x10  # a: b
    set r2,r1++5
    rotate r1+-0xffffffff
    beq r1, r2, end_1
    jump top
    end_1: halt
    """

  bytes = " \0\0\u{1}\u{10}\0\0\0"
    + "\u{1}\u{2}\0\u{1}\u{5}\0\0\0"
    + "%\0\0\u{1}\u{1}\0\0\0"
    + "\u{11}\0\u{1}\u{2}\u{5}\0\0\0"
    + "\u{10}\0\0\0\0\0\0\0"
    + "\0\0\0\0\0\0\0\0"
  with_tool(() => {
    write_file("source", "{source}\n")
    expect run_command("assemble source") == CommandResult { stdout: bytes }
  })
}

test "a lone CR ends a line of source" with scenarios {
  with_tool(() => {
    write_file("source", "wait 10\n# excite\rpulse r1, 5\nhalt\n")
    expect run_command("assemble source")
      == CommandResult { stdout: " \0\0\0\n\0\0\0" + "!\0\u{1}\0\u{5}\0\0\0" + "\0\0\0\0\0\0\0\0" }

    write_file("source", "# echo\rwait 10\r\n\rplay 1\r")
    expect run_command("assemble source") == refusal("source: line 4: there's no such instruction")
  })
}

test "a hexadecimal number may have a plus sign, and a decimal angle any 32 bits" with scenarios {
  with_tool(() => {
    write_file("source", "rotate +0x40000000\nwait +0x10\nfreq -4294967295\nphase r1-3221225472\n")
    expect run_command("assemble source") == CommandResult {
      stdout: "%\0\0\0\0\0\0@" + " \0\0\0\u{10}\0\0\0" + "#\0\0\0\u{1}\0\0\0" + "$\0\0\u{1}\0\0\0@",
    }

    write_file("source", "phase 2147483648\nfreq r2+4294967295\nrotate 4294967296\n")
    expect run_command("assemble source")
      == refusal("source: line 3: expected an angle from -4294967295 to 4294967295")
  })
}

test "a negative number that doesn't fit is refused, unless it's an angle" with scenarios {
  with_tool(() => {
    write_file("source", "set r1, -0x80000000\nwait {each("", "r1")}-0xffffffff\nhalt\n")
    expect run_command("assemble source")
      == refusal("source: line 2: expected a number from -0x80000000 to 0xffffffff")

    write_file("source", "rotate -0xc0000000\nfreq -0xffffffff\nphase r1-0xc0000000\n")
    expect run_command("assemble source")
      == CommandResult { stdout: "%\0\0\0\0\0\0@" + "#\0\0\0\u{1}\0\0\0" + "$\0\0\u{1}\0\0\0@" }
  })
}

test "a number that's refused gets its range, or the forms that work" with scenarios {
  with_tool(() => {
    write_file("source", "wait 2147483648\n")
    expect run_command("assemble source")
      == refusal("source: line 1: expected a number from -2147483648 to 2147483647")

    write_file("source", "wait {each("0X10", "20+r1", "30+r2")}\n")
    expect run_command("assemble source") == refusal(
      "source: line 1: expected a number, a register or their sum, as in 20, 0x10, r1 or r1+20"
    )
  })
}

test "a bad file is refused, with the place of the mistake" with scenarios {
  with_tool(() => {
    write_file("source", "wait 5\nplay 1\n")
    expect run_command("assemble source") == refusal("source: line 2: there's no such instruction")
    write_file("program", [u8(0); 9])
    expect run_command("list program")
      == refusal("program: instruction 1: the file ends partway through it")
    expect run_command("list missing") == refusal("missing: no such file or folder")
  })
}

test "a mistake in a label is reported before one in an earlier instruction" with scenarios {
  with_tool(() => {
    write_file("source", "wait r1-+5\ntop: halt\ntop: halt\n")
    expect run_command("assemble source") == refusal("source: line 3: the label is already in use")
  })
}

test "a flaw that the run would never reach is refused before anything plays" with scenarios {
  with_tool(() => {
    playable = " \0\0\0\u{14}\0\0\0" + "!\0\0\0\u{5}\0\0\0" + "\0\0\0\0\0\0\0\0"
    write_file("program", playable + " \u{1}\0\0\u{5}\0\0\0")
    expect run_command("run program")
      == refusal("program: instruction 3: a field that it doesn't use isn't zero")
  })
}

test "a file that's too large is refused, with the place and the limit" with scenarios {
  with_tool(() => {
    write_file("zeros", List.filled(8_388_616, u8(0)))
    expect run_command("{each("run", "list")} zeros") == refusal(
      "zeros: instruction 65536: a program holds at most 65,536 instructions (524,288 bytes)"
    )

    expect run_command("assemble zeros")
      == refusal("zeros: line 1: a source holds at most 8,388,608 bytes")
  })
}

test "source that isn't UTF-8 is refused, with its line" with scenarios {
  with_tool(() => {
    // A micro sign, as an editor would save it in Latin-1.
    write_file("source", concat(["wait 5  # 5 µs\r\n\nhalt  # 5 ", [u8(0xb5)], "s\nhalt\n"]))
    expect run_command("assemble source") == refusal("source: line 3: it isn't UTF-8 text")
  })
}
