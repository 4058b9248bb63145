// These tests run the real main on a simulated machine.
import server/scenarios { CommandResult, run_command, write_file }

fn with_tool(scene: fn()) { scenarios.run(main, autostart: false, scene) }

fn refusal(message: Str) -> CommandResult {
  CommandResult { exit_code: 2, stderr: "pulseq: {message}\n" }
}

test "a program is assembled, and listed" with scenarios {
  with_tool(() => {
    write_file("source", "top: pulse r1, 20\njump top\n")
    bytes: List<u8> = [0x21, 0, 1, 0, 20, 0, 0, 0, 0x10, 0, 0, 0, 0, 0, 0, 0]
    expect run_command("assemble source").stdout.bytes == bytes

    write_file("program", bytes)
    expect run_command("list program") == CommandResult {
      stdout: "pulse r1, 20                # 0\njump 0                      # 1\n",
    }
  })
}

test "a bad file is refused, with the place of the mistake" with scenarios {
  with_tool(() => {
    write_file("source", "wait 5\nplay 1\n")
    expect run_command("assemble source") == refusal("source: line 2: there's no such instruction")
    write_file("program", [u8(0); 9])
    expect run_command("list program")
      == refusal("program: instruction 1: the file ends partway through it")
    expect run_command("list missing") == refusal("missing: no such file or folder")
  })
}
