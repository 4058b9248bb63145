// The command line: runs its command, and turns each failure into a message and an exit code.

must only panic explicitly

import cli
import io
import system
import ./assembly
import ./experiment
import ./input { BadProgram, BadSource }
import ./instructions
import ./processor { Processor }
import ./receiver { Bin, BinNumber, Receiver }
import ./report
import ./script { BadResult, Script, TooLongToRepeat }
import ./summary { Summary }

// Emulates a laboratory pulse sequencer.
type Command =
  | run(program: cli.File, RunOptions)  // print a program's schedule, sums and smallest margin
  | assemble(source: cli.File)          // write a program's bytes to standard output
  | list(program: cli.File)             // print a program's bytes as text, with their addresses

data RunOptions {
  results: cli.FileOrDash?,  // the measurement results, in order
  repeat_results: Bool,      // start the results again when they run out
  summary: Bool,             // leave out the schedule
  max_steps: Size?,          // stop after this many instructions
} where not repeat_results or results is not none, "--repeat-results needs --results"

Command is cli.Cli
RunOptions is cli.Cli { results as "--results FILE", max_steps as "--max-steps N" }

const late_code: u8 = 1
const bad_input_code: u8 = 2
const stopped_code: u8 = 3

data Failure { exit_code: u8, message: Text }

fn bad_input(take message: Text) -> Failure { Failure { exit_code: bad_input_code, message } }

fn assemble(file: cli.File) {
  program = input.assemble_source(file)
  io.with_stdout(add => add(instructions.encode(program)))
}

fn list(file: cli.File) {
  program = input.read_program(file)
  io.with_stdout(add => add(assembly.listing(program)))
}

// README.md's line for a bin. It shares nothing with the code that makes one.
spec fn bin_line(number: Int, bin: Bin) -> [u8] {
  "bin {number} sum={bin.sum} count={bin.count}\n".bytes
}

// Prints all that follows the schedule.
fn print_ending(sums: Receiver, used: [BinNumber], summary: Summary) {
  claim if succeeds {
    last report.summary_text returned text
      and io.printed() == used.flat_map(number => bin_line(number, sums.bins[number])) + text.bytes
  }

  io.with_stdout(add => {
    // These go out a line at a time, so that longer sums take no more memory.
    var line = ""
    for number in used {
      line.clear()
      report.add_bin(edit line, number, sums.bins[number])
      add(line)
    }

    add(report.summary_text(summary))
  })
}

// Whether a line has been made and written for each event that has been queued. `experiment.run`
// claims that `Summary.add` is called once for each, and those calls are quicker to count.
spec fn has_every_line() -> Bool {
  report.add_event.calls.size == Summary.add.calls.size
    and Stdout.write.calls.size == Summary.add.calls.size
}

fn run(file: cli.File, options: RunOptions) {
  // A line of the schedule is only made for the event that has just been queued, and only once.
  claim before report.add_event(_, address, event) {
    last Processor.execute(latest, _, _) returned queued
      and queued == event
      and address == latest.address - 1
  }

  claim before report.add_event(_, _, _) { not options.summary and has_every_line() }

  // No event is left out or held back, whether the program goes on, halts or is stopped.
  claim before Processor.execute(_, _, _) { options.summary or has_every_line() }
  claim before Receiver.used_bins(_) { options.summary or has_every_line() }

  // The sums come after the schedule, and the summary after them.
  claim before report.add_event(_, _, _) { Receiver.used_bins never called }
  claim before report.summary_text(_) { Receiver.used_bins.calls.size == 1 }
  claim if succeeds { report.summary_text.calls.size == 1 }

  // Nothing is printed but the schedule and then the ending, whose every byte is claimed above.
  claim never uses Stdout except [Stdout.write, Stdout.flush]
  claim before print_ending(_, _, _) {
    Stdout.write.calls.size == if options.summary { 0 } else { Summary.add.calls.size }
  }

  claim before Stdout.write(_) { print_ending never returned _ }
  claim if succeeds { print_ending.calls.size == 1 }

  // A run that halts has its last round of results checked.
  claim if succeeds { warn_if_unfinished.calls.size == 1 }

  program = input.read_program(file)
  var results = input.open_results(options.results, options.repeat_results)
  var stopped: Failure? = none
  io.with_stdout(add => {
    var line = ""
    outcome = experiment.run(
      program,
      options.max_steps,
      () => if edit results is some(script) { script.next() } else { none },
      (address, event) => if not options.summary {
        line.clear()
        report.add_event(edit line, address, event)
        add(line)
      },
    )

    print_ending(outcome.receiver, outcome.receiver.used_bins(), outcome.summary)
    if outcome.stop is some(stop) {
      exit_code = if stop is :late(_) { late_code } else { stopped_code }
      stopped = Failure { exit_code, message: report.stop_text(stop, program, outcome.address) }
    }
  })

  // Failing inside `with_stdout` would hide its own failure to write the last of the output.
  if stopped is some(failure) { fail failure }
  warn_if_unfinished(results)
}

// A list that has lost or gained a number drifts across the bins, and seldom ends on a whole round.
fn warn_if_unfinished(results: Script?) {
  claim Log.line.calls.size
    == if results is some(script) and script.unfinished_round() is not none { 1 } else { 0 }

  if results is some(script) and script.unfinished_round() is some(round) {
    Log.line("pulseq: {system.unquoted_line(report.unfinished_round_text(round))}")
  }
}

fn perform_command_line() {
  // If `cli` printed the help itself, the exit code for losing it would be 101.
  command = cli.read<Command>("pulseq", reject_repeats: true, prints_help: false) catch e {
    if e.reason is not :help { fail e }
    return io.with_stdout(add => for line in e.help { add("{line}\n") })
  }

  match command {
    :run(program, options) => run(program, options)
    :assemble(source) => assemble(source)
    :list(program) => list(program)
  }
}

spec fn ends_with_summary() -> Bool {
  last report.summary_text returned text
    and last Stdout.write(data) returned _
    and data == text.bytes
}

fn main() -> u8 {
  // Output that couldn't be written is never passed off as a run that halted, was late or stopped.
  // That covers all output, since there's no other way to print.
  claim if io.with_stdout failed _ { result == bad_input_code }
  claim never uses Stdout except [io.with_stdout, Console]
  claim Console.print never called and Console.line never called

  // What's run is the whole of the program that the command line names, with its options.
  claim before run(file, options) {
    any cli.read<Command>(_, _, _, _, _) returned command { command == :run(file, options) }
  }

  claim before experiment.run(program, max_steps, _, _) {
    any cli.read<Command>(_, _, _, _, _) returned command {
      command is :run(file, options)
        and max_steps == options.max_steps
        and any input.read_program(from) returned whole { from == file and program == whole }
    }
  }

  // Each bin that the run used gets one line before the summary, in order, and no other bin does.
  claim before Receiver.used_bins(sums) {
    last experiment.run returned outcome and sums == outcome.receiver
  }

  claim before print_ending(sums, used, _) {
    last Receiver.used_bins(from) returned listed and sums == from and used == listed
  }

  claim before report.add_bin(_, number, bin) {
    last Receiver.used_bins(sums) returned used
      and used.get(report.add_bin.calls.size) == number
      and bin == sums.bins[number]
  }

  claim before report.summary_text(_) {
    last Receiver.used_bins returned used and report.add_bin.calls.size == used.size
  }

  // The summary is the run's own, and its text is the last thing that's printed.
  claim before report.summary_text(summary) {
    last experiment.run returned outcome and summary == outcome.summary
  }

  claim result == bad_input_code or not (experiment.run returned _) or ends_with_summary()

  // Nothing that exits with another code has a warning.
  claim result == 0 or warn_if_unfinished never called

  perform_command_line() catch e {
    failure = match e {
      cli.Error(error) => return cli.report(error)
      Failure(failure) => failure
      BadSource(bad) => bad_input(report.bad_source_text(bad.file, bad.line))
      BadProgram(bad) => bad_input(report.bad_program_text(bad.file, bad.instruction))
      BadResult(bad) => bad_input(report.bad_result_text(bad))
      TooLongToRepeat(_) => bad_input(report.too_long_to_repeat_text())
      io.Error(error) => bad_input(error.unquoted())
    }

    return io.report(failure.exit_code, "pulseq: {system.unquoted_line(failure.message)}")
  }

  0
}
