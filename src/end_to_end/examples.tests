// The sequences in examples/ do what README.md says.
import server/scenarios { CommandResult, read_file, run_command, write_file }
import ./tool { with_tool, write_program }

const examples = embed "../../examples/"

// Puts the files of examples/ on the machine, and returns the source of the one that's named.
fn load_example(name: Str) -> Text {
  for (file, bytes) in examples { write_file(file, bytes) }
  read_file("{name}.seq") else panic("no such example")
}

test "the examples end as README.md says" with scenarios {
  (name, exit_code, margin) = each(
    ("echo", 0, "44 ticks (instruction 5, due at tick 50)"),
    ("feedback", 0, "3 ticks (instruction 3, due at tick 128)"),
    ("too_fast", 1, "-2 ticks (instruction 3, due at tick 50)"),
  )

  with_tool(() => {
    write_program(load_example(name))
    result = run_command("run program --results feedback.results")
    expect result.exit_code == exit_code and result.stdout.ends_with("smallest margin: {margin}\n")
  })
}

test "the echo train keeps up, and its phase cycle cancels the offset" with scenarios {
  var sums = ""
  for echo in 0..64 { sums.add("bin {echo} sum={2 * (640 - 10 * echo)} count=2\n") }
  with_tool(() => {
    write_program(load_example("echo_train"))
    expect run_command("run program --results echo_train.results --summary") == CommandResult {
      stdout: "{sums}played: 130 pulses, 128 measurements\n"
        + "smallest margin: 42 ticks (instruction 7, due at tick 50)\n",
    }
  })
}

test "with its results repeated, the echo train runs for any number of shots" with scenarios {
  var sums = ""
  for echo in 0..64 {
    sums.add("bin {echo} sum={1002 * (640 - 10 * echo)} count=1002\n")
  }

  with_tool(() => {
    write_program(load_example("echo_train").replace("set r1, 2 ", "set r1, 1002 "))
    expect run_command("run program --results echo_train.results --repeat-results --summary")
      == CommandResult {
        stdout: "{sums}played: 65,130 pulses, 64,128 measurements\n"
          + "smallest margin: 42 ticks (instruction 7, due at tick 50)\n",
      }
  })
}
