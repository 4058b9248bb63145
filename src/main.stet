// The command line: runs its command, and turns each failure into a message and an exit code.

must only panic explicitly

import cli
import io
import system
import ./assembly
import ./experiment
import ./input { BadProgram, BadSource }
import ./instructions
import ./output
import ./report
import ./scanner { BadResult }
import ./script { Script, TooLongToRepeat }

// Emulates a laboratory pulse sequencer.
type Command =
  | run(program: cli.File, RunOptions)  // print a program's schedule, sums and smallest margin
  | assemble(source: cli.File)          // write a program's bytes to standard output
  | list(program: cli.File)             // print a program's bytes as text, with their addresses

data RunOptions {
  results: cli.FileOrDash?,  // the measurement results, in order
  repeat_results: Bool,      // start the results again when they run out
  summary: Bool,             // leave out the schedule
  max_steps: Size?,          // stop after this many instructions
} where not repeat_results or results is not none, "--repeat-results needs --results"

Command is cli.Cli
RunOptions is cli.Cli { results as "--results FILE", max_steps as "--max-steps N" }

const late_code: u8 = 1
const bad_input_code: u8 = 2
const stopped_code: u8 = 3

data Failure { exit_code: u8, message: Text }

fn bad_input(take message: Text) -> Failure { Failure { exit_code: bad_input_code, message } }

fn assemble(file: cli.File) {
  program = input.assemble_source(file)
  io.with_stdout(add => add(instructions.encode(program)))
}

fn list(file: cli.File) {
  program = input.read_program(file)
  io.with_stdout(add => add(assembly.listing(program)))
}

fn run(file: cli.File, options: RunOptions) {
  // It prints nothing but what output.stet claims, and only prints that once.
  claim never uses Stdout except [output.print_run]
  claim output.print_run.calls.size <= 1
  claim before output.print_run(_, _, _, skips_schedule) { skips_schedule == options.summary }

  // A run that halts has been printed, and has its last round of results checked.
  claim if succeeds {
    output.print_run returned none and warn_if_unfinished.calls.size == 1
  }

  program = input.read_program(file)
  var results = input.open_results(options.results, options.repeat_results)
  if output.print_run(program, options.max_steps, edit results, options.summary) is some(stopped) {
    fail Failure {
      exit_code: if stopped.reason is :late(_) { late_code } else { stopped_code },
      message: report.stop_text(stopped.reason, program, stopped.address),
    }
  }

  warn_if_unfinished(results)
}

// A list that has lost or gained a number drifts across the bins, and seldom ends on a whole round.
fn warn_if_unfinished(results: Script?) {
  claim Log.line.calls.size
    == if results is some(script) and script.rounds.unfinished() is not none { 1 } else { 0 }

  if results is some(script) and script.rounds.unfinished() is some(round) {
    Log.line("pulseq: {system.unquoted_line(report.unfinished_round_text(round))}")
  }
}

fn perform_command_line() {
  // If `cli` printed the help itself, the exit code for losing it would be 101.
  command = cli.read<Command>("pulseq", reject_repeats: true, prints_help: false) catch e {
    if e.reason is not :help { fail e }
    return io.with_stdout(add => for line in e.help { add("{line}\n") })
  }

  match command {
    :run(program, options) => run(program, options)
    :assemble(source) => assemble(source)
    :list(program) => list(program)
  }
}

fn main() -> u8 {
  // Output that couldn't be written is never passed off as a run that halted, was late or stopped.
  // That covers all output, since there's no other way to print.
  claim if io.with_stdout failed _ { result == bad_input_code }
  claim never uses Stdout except [io.with_stdout, Console]
  claim Console.print never called and Console.line never called

  // What's run is the whole of the program that the command line names, with its options.
  claim before run(file, options) {
    any cli.read<Command>(_, _, _, _, _) returned command { command == :run(file, options) }
  }

  claim before experiment.run(program, max_steps, _, _) {
    any cli.read<Command>(_, _, _, _, _) returned command {
      command is :run(file, options)
        and max_steps == options.max_steps
        and any input.read_program(from) returned whole { from == file and program == whole }
    }
  }

  // Unless the exit code is 2, a run's output is complete, and nothing is printed after it.
  claim result == bad_input_code or not (experiment.run returned _) or output.print_run returned _
  claim before Stdout.write(_) { output.print_run never returned _ }

  // Nothing that exits with another code has a warning.
  claim result == 0 or warn_if_unfinished never called

  perform_command_line() catch e {
    failure = match e {
      cli.Error(error) => return cli.report(error)
      Failure(failure) => failure
      BadSource(bad) => bad_input(report.bad_source_text(bad.file, bad.line))
      BadProgram(bad) => bad_input(report.bad_program_text(bad.file, bad.instruction))
      BadResult(bad) => bad_input(report.bad_result_text(bad))
      TooLongToRepeat(_) => bad_input(report.too_long_to_repeat_text())
      io.Error(error) => bad_input(error.unquoted())
    }

    return io.report(failure.exit_code, "pulseq: {system.unquoted_line(failure.message)}")
  }

  0
}
