// The integer processor. It runs one instruction at a time, as far ahead of the timeline as it can.
// It stalls for three things: a slot in the queue, a register that a measurement has yet to fill,
// and a bin whose acquisitions haven't all ended.

must only panic explicitly

part processor_rules

import ./clock { OutOfTime, Tick }
import ./instructions { Instruction, Op, Register, register_count }
import ./receiver { BadBin, Bin, Receiver, SumOverflow, WideSum, bin_number, weighted_sum }
import ./timeline { Event, Late, Request, Timeline }

// What a jump, or a branch that's taken, costs on top of its own ticks.
const jump_ticks = 2

// A wait was negative, or a pulse or a measurement was shorter than one tick.
pub data BadLength { ticks: i32 }

pub type Processor {
  pub readonly address: Int = 0,  // The next instruction's, or after a failure, the failed one's.
  pub readonly now: Tick = 0,
  pub readonly timeline: Timeline = Timeline(),
  pub readonly receiver: Receiver = Receiver(),

  // A measurement's result is stored as soon as it's queued, but can't be read until `ready_at`.
  registers: [i32; register_count] = [0; register_count],
  ready_at: [Tick; register_count] = [0; register_count],
}
  claim @registers[0] == 0 and @ready_at[0] == 0

  // It's never more than eight events ahead of the timeline: all but the last eight have started.
  claim every i in 0..@timeline.queue.history.size - queue_slots {
    @timeline.queue.history[i] <= @now
  }

  // The next acquisition can't start before the others have ended.
  claim every number in 0..receiver_bins { @receiver.bins[number].ready_at <= @timeline.cursor }

pub fn Processor.new() -> Processor {
  // Everything starts at zero but the weight, and the queue is empty.
  claim result.address == 0 and result.now == 0 and result.timeline.cursor == 0
  claim result.timeline.oscillator.frequency == 0 and result.timeline.oscillator.phase_at(0) == 0
  claim result.timeline.queue.history.size == 0
  claim result.receiver.weight == 1 and result.receiver.history.size == 0
  claim every bin in result.receiver.bins { bin.ready_at == 0 }
  claim every register in 0..register_count {
    result.registers[register] == 0 and result.ready_at[register] == 0
  }

  Processor {}
}

// Runs the instruction, and returns the event that it queued, if any. A measurement gets its result
// from `next_result`.
pub inline fn Processor.execute<E>(
  edit self,
  instruction: Instruction,
  next_result: fn() -> i32 fails E,
) -> Event? {
  require @address < Int.max_value()

  // Each rule is spelled out in processor_rules.stet, under the same heading.
  spec prior = old self

  // Exact ticks
  claim if succeeds { plays_as_asked(prior, self, instruction, result) }
  claim if succeeds { moves_cursor_as_asked(prior, self, instruction) }
  claim (fails Late) == is_late(prior, instruction)
  claim if fails Late(late) {
    late.tick == prior.timeline.cursor and late.arrival == finish_of(prior, instruction)
  }

  // Phase
  claim if succeeds {
    changes_oscillator_as_asked(prior, self, instruction, result)
  }

  // The queue
  claim if succeeds { takes_one_slot(prior, self, result) }
  claim if succeeds { waits_for_slot(prior, self, instruction) }

  // Measurements
  claim if succeeds { waits_for_registers(prior, self, instruction) }
  claim if succeeds { holds_register_until_end(prior, self, instruction, result) }
  claim keeps_other_registers(prior, self, instruction)

  // Sums
  claim if succeeds { changes_weight_as_asked(prior, self, instruction) }
  claim if succeeds and instruction.op is :acquire {
    adds_one_acquisition(prior, self, instruction)
  } else {
    keeps_every_bin(prior, self)
  }

  claim keeps_other_bins(prior, self, instruction)
  claim if succeeds and instruction.op is :total { reads_finished_sum(prior, self, instruction) }

  // The processor
  claim if succeeds { @now == finish_of(prior, instruction) }
  claim if succeeds { computes_as_asked(prior, self, instruction) }
  claim @address == if succeeds { next_address(prior, instruction) } else { prior.address }

  // Other stops
  claim (fails BadLength) == stops_for_length(prior, instruction)
  claim if fails BadLength(bad) { bad.ticks == x_of(prior, instruction) }
  claim (fails BadBin) == stops_for_bin(prior, instruction)
  claim if fails BadBin(bad) { bad.number == bin_of(prior, instruction) }
  claim (fails WideSum) == stops_for_wide_sum(prior, instruction)
  claim if fails WideSum(wide) { wide.number == x_of(prior, instruction) }
  claim if fails OutOfTime(_) { reaches_end_of_clock(prior, instruction) }
  claim succeeds
    or fails Late
    or fails BadLength
    or fails BadBin
    or fails WideSum
    or fails OutOfTime
    or instruction.op is :measure | :acquire

  // Being late is the timeline's refusal. A caller's claims name it there, since they can't read
  // the failure of a generic function.
  claim if fails Late(late) {
    any Timeline.submit failed Late(refusal) { refusal == late }
  } else {
    Timeline.submit never failed Late(_)
  }

  Instruction { op, destination, left, right, immediate } = instruction

  // A field that isn't used names r0, which is always ready.
  var start = max(@now, max(@ready_at[left], @ready_at[right]))
  if op.is_queued() { start = max(start, @timeline.queue.room_at()) }
  @now = clock.after(start, op.ticks)

  a = @registers[left]
  b = @registers[right]
  value = b +% immediate
  var event: Event? = none, jumps = false
  match op {
    :halt => {}
    :set => @write(destination, value)
    :add => @write(destination, a +% value)
    :subtract => @write(destination, a -% value)
    :multiply => @write(destination, a *% value)
    :bit_and => @write(destination, a & value)
    :bit_or => @write(destination, a | value)
    :bit_xor => @write(destination, a ^ value)
    :shift_left => @write(destination, i32.wrap(u32.wrap(a) <<% (value & 31)))
    :shift_right => @write(destination, i32.wrap(u32.wrap(a) >> (value & 31)))
    :jump => jumps = true
    :if_equal => jumps = a == b
    :if_not_equal => jumps = a != b
    :if_less => jumps = a < b
    :if_not_less => jumps = a >= b
    :wait => @timeline.wait(length_of(value, shortest: 0))
    :pulse => event = @timeline.submit(:pulse(a, length_of(value, shortest: 1)), @now)
    :measure => {
      event = @timeline.submit(:measure(length_of(value, shortest: 1)), @now)
      @write(destination, next_result(), ready_at: @timeline.cursor)
    }
    :set_frequency => event = @timeline.submit(:set_frequency(u32.wrap(value)), @now)
    :set_phase => event = @timeline.submit(:set_phase(u32.wrap(value)), @now)
    :rotate => event = @timeline.submit(:rotate(u32.wrap(value)), @now)
    :acquire => {
      length = length_of(value, shortest: 1)
      bin = bin_number(a)
      event = @timeline.submit(:acquire(u16(bin), length), @now)
      @receiver.add(bin, next_result(), end: @timeline.cursor)
    }
    :set_weight => {
      event = @timeline.submit(:set_weight(value), @now)
      @receiver.set_weight(value)
    }
    :total => {
      // It stalls for its bin here, so that other instructions don't pay for the test.
      bin = bin_number(value)
      @now = clock.after(max(start, @receiver.bins[bin].ready_at), op.ticks)
      @write(destination, @receiver.total(bin))
    }
  }

  if jumps { @now = clock.after(@now, jump_ticks) }
  @address = if jumps { immediate } else { @address + 1 }
  event
}

// Replacing a result that's still on its way doesn't stall, and the result is dropped.
fn Processor.write(edit self, register: Register, value: i32, ready_at: Tick = 0) {
  if register == 0 { return }
  @registers[register] = value
  @ready_at[register] = ready_at
}

fn length_of(value: i32, shortest: u8) -> u32 fails BadLength {
  if value < shortest { fail BadLength { ticks: value } }
  u32(value)
}
