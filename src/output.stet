// Prints a run: its schedule, then its sums, then its summary. All that's promised about that
// output is claimed here, by `print_run` and its helper `print_ending`.

must only panic explicitly

import io
import ./experiment { Stop }
import ./instructions { Instruction }
import ./processor { Processor }
import ./receiver { Bin, BinNumber, Receiver }
import ./report
import ./script { Script }
import ./summary { Summary }

// Why a run didn't reach a halt, and where.
pub data Stopped { reason: Stop, address: Int }

// Runs the program and prints its output. Returns none if it halted. A run that was late or stopped
// still succeeds here, so the claims cover its output too.
pub fn print_run(
  program: [Instruction],
  max_steps: Size?,
  edit results: Script?,
  skips_schedule: Bool,
) -> Stopped? {
  // The schedule. A line is only made for the event that has just been queued, and only once.
  claim before report.add_event(_, address, event) {
    last Processor.execute(latest, _, _) returned queued
      and queued == event
      and address == latest.address - 1
  }

  claim before report.add_event(_, _, _) { not skips_schedule and has_every_line() }

  // No event is left out or held back, whether the program goes on, halts or is stopped.
  claim before Processor.execute(_, _, _) { skips_schedule or has_every_line() }
  claim before Receiver.used_bins(_) { skips_schedule or has_every_line() }

  // The ending. It has the run's own sums and summary, and just the bins that the run used.
  claim before Receiver.used_bins(sums) {
    last experiment.run returned outcome and sums == outcome.receiver
  }

  claim before print_ending(sums, used, _) {
    last Receiver.used_bins(from) returned listed and sums == from and used == listed
  }

  claim before report.summary_text(summary) {
    last experiment.run returned outcome and summary == outcome.summary
  }

  // The order. The sums come after the schedule, and the summary comes last.
  claim before report.add_event(_, _, _) { Receiver.used_bins never called }
  claim before report.summary_text(_) { Receiver.used_bins.calls.size == 1 }
  claim if succeeds { report.summary_text.calls.size == 1 and ends_with_summary() }

  // Nothing is printed but the schedule and then one ending, whose every byte is claimed below.
  claim never uses Stdout except [Stdout.write, Stdout.flush]
  claim before print_ending(_, _, _) {
    Stdout.write.calls.size == if skips_schedule { 0 } else { Summary.add.calls.size }
  }

  claim before Stdout.write(_) { print_ending never returned _ }
  claim if succeeds { print_ending.calls.size == 1 and print_ending returned _ }

  // A stop is returned and isn't a failure, since failing inside `with_stdout` would hide its own
  // failure to write the last of the output.
  var stopped: Stopped? = none
  io.with_stdout(add => {
    var line = ""
    outcome = experiment.run(
      program,
      max_steps,
      () => if edit results is some(script) { script.next() } else { none },
      (address, event) => if not skips_schedule {
        line.clear()
        report.add_event(edit line, address, event)
        add(line)
      },
    )

    print_ending(outcome.receiver, outcome.receiver.used_bins(), outcome.summary)
    if outcome.stop is some(reason) { stopped = Stopped { reason, address: outcome.address } }
  })

  stopped
}

// Prints all that follows the schedule.
fn print_ending(sums: Receiver, used: [BinNumber], summary: Summary) {
  claim if succeeds {
    last report.summary_text returned text
      and io.printed() == used.flat_map(number => bin_line(number, sums.bins[number])) + text.bytes
  }

  // This is inside `print_run`'s own `with_stdout`, and shares its buffer. It doesn't take that
  // one's `add`, because a claim can't see what a function that's passed in prints. And it isn't
  // called afterward, because that would flush the schedule first, and split a short output in two.
  io.with_stdout(add => {
    // These go out a line at a time, so that longer sums take no more memory.
    var line = ""
    for number in used {
      line.clear()
      report.add_bin(edit line, number, sums.bins[number])
      add(line)
    }

    add(report.summary_text(summary))
  })
}

// Whether a line has been made and written for each event that has been queued. `experiment.run`
// claims that `Summary.add` is called once for each, and those calls are quicker to count.
spec fn has_every_line() -> Bool {
  report.add_event.calls.size == Summary.add.calls.size
    and Stdout.write.calls.size == Summary.add.calls.size
}

// README.md's line for a bin. It shares nothing with the code that makes one.
spec fn bin_line(number: Int, bin: Bin) -> [u8] {
  "bin {number} sum={bin.sum} count={bin.count}\n".bytes
}

spec fn ends_with_summary() -> Bool {
  last report.summary_text returned text
    and last Stdout.write(data) returned _
    and data == text.bytes
}
