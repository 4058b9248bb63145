// The command line. The tests of what each command does are in end_to_end/, by subject.
import server/scenarios { CommandResult, run_command, write_file }
import ./end_to_end/tool { refusal, two_bin_shots, with_tool, write_program }

table Argument | text: Str       | name: Str {
  file         | "--results one" | "--results"
  other_file   | "--results=two" | "--results"
  input        | "--results -"   | "--results"
  few_steps    | "--max-steps 1" | "--max-steps"
  many_steps   | "--max-steps=9" | "--max-steps"
  summary      | "--summary"     | "--summary"
}

type Arguments = List<Argument> where it.size <= 4

test "help goes to standard output, and is for the command that was named" with scenarios {
  with_tool(() => {
    expect run_command(each("list --help", "list -h", "help list")) == CommandResult {
      stdout: "usage: pulseq list PROGRAM\n"
        + "print a program's bytes as text, with their addresses\n  -h, --help\n",
    }
  })
}

test "a bad command line isn't taken for a late or a stopped run" with scenarios {
  with_tool(() => {
    write_program("halt")
    result = run_command(each("run", "run program --max-steps -1", "play program"))
    expect result.exit_code == 2 and result.stdout == "" and result.stderr.starts_with("pulseq: ")
  })
}

test "--repeat-results needs --results" with scenarios {
  with_tool(() => {
    write_program("wait 20; pulse r0, 5; halt")
    result = run_command("run program --repeat-results")
    expect result.exit_code == 2 and result.stdout == ""
    expect result.stderr.starts_with("pulseq: --repeat-results needs --results")
  })
}

test "a second --results or --max-steps is refused" with scenarios {
  with_tool(() => {
    write_program(two_bin_shots(2))
    write_file("shot1", "640 630\n")
    write_file("shot2", "600 590\n")
    expect run_command("run program --results shot1 --results shot2 --repeat-results --summary")
      == refusal("--results was given twice (see --help)")

    write_program("wait 10; pulse r0, 5; halt")
    expect run_command("run program --max-steps 3 --max-steps 3")
      == refusal("--max-steps was given twice (see --help)")
  })
}

test "every results file and step limit is used, or nothing runs" (given: Arguments)
    with scenarios {
  repeated = ["--results", "--max-steps"].filter(name => given.count(it => it.name == name) > 1)
  with_tool(() => {
    write_program("wait 10; acquire r0, 5; halt")
    write_file("one", "1")
    write_file("two", "2")
    result = run_command("run program {given.map(it => it.text).join(" ")}", input: "3")
    if not repeated.is_empty() {
      expect repeated.any(name => result == refusal("{name} was given twice (see --help)"))
    } else if given.has(:few_steps) {
      expect result.stderr.starts_with("pulseq: --max-steps ran out before instruction 1 ")
    } else {
      for (source, sum) in [(Argument.file, 1), (:other_file, 2), (:input, 3)] {
        expect result.stdout.contains("bin 0 sum={sum} count=1\n") == given.has(source)
      }
    }
  })
}
