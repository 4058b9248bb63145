// The command line: reads the files, and turns each failure into a message and an exit code.

import cli
import io
import system
import ./assembly
import ./instructions { Instruction }

// Emulates a laboratory pulse sequencer.
type Command =
  | assemble(source: cli.File)  // write a program's bytes to standard output
  | list(program: cli.File)     // print a program's bytes as text, with their addresses

Command is cli.Cli

const bad_input_code: u8 = 2

data Failure { exit_code: u8, message: Text }

fn bad_input(take message: Text) -> Failure { Failure { exit_code: bad_input_code, message } }

fn assemble(file: cli.File) {
  source = io.read_text(file.path())
  program = assembly.assemble(source) catch bad {
    fail bad_input("{file.text()}: line {bad.line_number}: {bad.mistake.message}")
  }

  io.with_stdout(add => add(instructions.encode(program)))
}

fn read_program(file: cli.File) -> List<Instruction> {
  bytes = io.read(file.path())
  instructions.decode(bytes) catch bad {
    fail bad_input("{file.text()}: instruction {bad.address}: {bad.flaw.message}")
  }
}

fn list(file: cli.File) {
  program = read_program(file)
  io.with_stdout(add => add(assembly.listing(program)))
}

fn perform(command: Command) {
  match command {
    :assemble(source) => assemble(source)
    :list(program) => list(program)
  }
}

fn main() -> u8 {
  command = cli.read<Command>("pulseq") catch e { return cli.report(e) }
  perform(command) catch e {
    failure = match e {
      Failure(failure) => failure
      io.Error(error) => bad_input(error.unquoted())
    }

    return io.report(failure.exit_code, "pulseq: {system.unquoted_line(failure.message)}")
  }

  0
}
