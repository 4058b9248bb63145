// The words of the schedule, the sums, the summary and the messages. Nothing here prints.

import ./assembly { BadLine }
import ./experiment { Stop }
import ./instructions { BadInstruction, Instruction }
import ./receiver { Bin, BinNumber, bin_count }
import ./rounds { UnfinishedRound }
import ./scanner { BadResult }
import ./script { max_kept }
import ./summary { Summary }
import ./timeline { Event }

// Appends one line of the schedule.
pub fn add_event(edit out: Text, address: Int, event: Event) {
  out.add("{event.tick} ")
  match event.request {
    :pulse(amplitude, length) => out.add("pulse amplitude={amplitude} length={length}")
    :measure(length) => out.add("measure length={length}")
    :set_frequency(frequency) => out.add("freq step=0x{frequency.hex(8)}")
    :set_phase(_) => out.add("phase")
    :rotate(angle) => out.add("rotate angle=0x{angle.hex(8)}")
    :acquire(bin, length) => out.add("acquire bin={bin} length={length}")
    :set_weight(weight) => out.add("weight factor={weight}")
  }

  out.add(" phase=0x{event.phase.hex(8)} margin={event.margin()} instruction={address}\n")
}

// Appends one line of the sums.
pub fn add_bin(edit out: Text, number: BinNumber, bin: Bin) {
  out.add("bin {number} sum={bin.sum} count={bin.count}\n")
}

pub fn summary_text(summary: Summary) -> Text {
  claim result.starts_with("played: ")  // So no other line can come in ahead of it.

  counts = "{summary.pulses.with_noun("pulse")}, {summary.measurements.with_noun("measurement")}"
  margin = summary.smallest else return "played: {counts}\nsmallest margin: none\n"
  place = "instruction {margin.address}, due at tick {margin.tick}"
  "played: {counts}\nsmallest margin: {margin.ticks.with_noun("tick")} ({place})\n"
}

pub fn stop_text(stop: Stop, program: [Instruction], address: Int) -> Text {
  var name = "instruction {address}"
  if program.get(address) is some(instruction) {
    name.add(" ({assembly.disassemble(instruction)})")
  }

  match stop {
    :late(late) => {
      "{name} is late: it was due at tick {late.tick}, but reached the queue at tick {late.arrival}"
    }
    :bad_length(ticks) => "{name} can't last for {Int(ticks).with_noun("tick")}"
    :bad_bin(bin) => "{name} names bin {bin}, but the bins are numbered from 0 to {bin_count - 1}"
    :sum_overflow(bin) => "{name} would take the sum of bin {bin} outside signed 64 bits"
    :wide_sum(bin) => "{name} reads the sum of bin {bin}, which doesn't fit in signed 32 bits"
    :out_of_time => "{name} goes past the clock's last tick"
    :no_result => "{name} needs a measurement result, and --results has none for it"
    :no_halt => "the program ran off its end at {name}, with no halt"
    :step_limit => "--max-steps ran out before {name}"
  }
}

pub fn unfinished_round_text(round: UnfinishedRound) -> Text {
  "warning: the last round of results used only {round.used} of {round.size} numbers"
}

pub fn bad_result_text(bad: BadResult) -> Text {
  "--results: line {bad.line_number}: expected a decimal number that fits in 32 bits, "
    + "from -2147483648 to 2147483647"
}

pub fn too_long_to_repeat_text() -> Text {
  "--results: number {max_kept + 1}: this input can only be read once, so it can repeat "
    + "at most {max_kept.with_commas()} numbers; give --results a regular file's name"
}

pub fn bad_source_text(file: Str, bad: BadLine) -> Text {
  "{file}: line {bad.line_number}: {bad.mistake.message}"
}

pub fn bad_program_text(file: Str, bad: BadInstruction) -> Text {
  "{file}: instruction {bad.address}: {bad.flaw.message}"
}
