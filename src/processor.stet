// The integer processor. It runs one instruction at a time, as far ahead of the timeline as it can.
// It stalls for three things: a slot in the queue, a register that a measurement has yet to fill,
// and a bin whose acquisitions haven't all ended.

must only panic explicitly

part processor_rules

import ./clock { OutOfTime, Tick }
import ./instructions { Instruction, Op, Register, register_count }
import ./receiver { BadBin, Bin, Receiver, SumOverflow, WideSum, bin_number, weighted_sum }
import ./timeline { Event, Late, Request, Timeline }

// What a jump, or a branch that's taken, costs on top of its own ticks.
const jump_ticks = 2

// A wait was negative, or a pulse or a measurement was shorter than one tick.
pub data BadLength { ticks: i32 }

pub type Processor {
  pub readonly address: Int = 0,  // The next instruction's, or after a failure, the failed one's.
  pub readonly now: Tick = 0,
  pub readonly timeline: Timeline = Timeline(),
  pub readonly receiver: Receiver = Receiver(),

  // A measurement's result is stored as soon as it's queued, but can't be read until `ready_at`.
  registers: [i32; register_count] = [0; register_count],
  ready_at: [Tick; register_count] = [0; register_count],
}
  claim @registers[0] == 0 and @ready_at[0] == 0

  // It's never more than eight events ahead of the timeline: all but the last eight have started.
  claim every i in 0..@timeline.queue.history.size - queue_slots {
    @timeline.queue.history[i] <= @now
  }

  // The next acquisition can't start before the others have ended.
  claim every number in 0..receiver_bins { @receiver.bins[number].ready_at <= @timeline.cursor }

pub fn Processor.new() -> Processor {
  // Everything starts at zero but the weight, and the queue is empty.
  claim result.address == 0 and result.now == 0 and result.timeline.cursor == 0
  claim result.timeline.oscillator.frequency == 0 and result.timeline.oscillator.phase_at(0) == 0
  claim result.timeline.queue.history.size == 0
  claim result.receiver.weight == 1 and result.receiver.history.size == 0
  claim every bin in result.receiver.bins { bin.ready_at == 0 }
  claim every register in 0..register_count {
    result.registers[register] == 0 and result.ready_at[register] == 0
  }

  Processor {}
}

// Runs the instruction, and returns the event that it queued, if any. A measurement gets its result
// from `next_result`.
pub inline fn Processor.execute<E>(
  edit self,
  instruction: Instruction,
  next_result: fn() -> i32 fails E,
) -> Event? {
  require @address < Int.max_value()

  spec prior = old self
  spec x = x_of(prior, instruction)
  spec moved = if instruction.op is :wait | :pulse | :measure | :acquire { x } else { 0 }
  spec writes = instruction.op is :measure or computed(prior, instruction) is not none
  spec finish = earliest_start(prior, instruction) + ticks_of(prior, instruction)

  // An instruction for the timeline is never dropped, changed or moved. It plays where the program
  // had put the cursor, which the processor hadn't passed by the time that it was queued.
  claim if succeeds { (result is not none) == makes_event(instruction.op) }
  claim if succeeds and result is some(event) { asks_for(prior, instruction, event.request) }
  claim if succeeds and result is some(event) {
    event.tick == prior.timeline.cursor and event.arrival == @now and @now <= event.tick
  }

  // A wait, a pulse or a measurement moves the cursor on by x, and nothing else moves it.
  claim if succeeds {
    moved >= 0 and @timeline.cursor == prior.timeline.cursor + moved
  }

  // Each event takes one place in the queue.
  claim if succeeds {
    @timeline.queue.history == match result {
      some(event) => prior.timeline.queue.history + [event.tick]
      none => prior.timeline.queue.history
    }
  }

  // Only `freq`, `phase` and `rotate` change the oscillator, each by its x and on its own tick. An
  // event has the phase that follows its change.
  claim if succeeds and instruction.op is not (:set_frequency | :set_phase | :rotate) {
    @timeline.oscillator == prior.timeline.oscillator
  }

  claim if succeeds and result is some(event) {
    phase = prior.timeline.oscillator.phase_at(event.tick)
    frequency = prior.timeline.oscillator.frequency
    event.phase == @timeline.oscillator.phase_at(event.tick)
      and (event.phase, @timeline.oscillator.frequency) == match instruction.op {
        :set_frequency => (phase, u32.wrap(x))
        :set_phase => (u32.wrap(x), frequency)
        :rotate => (phase +% u32.wrap(x), frequency)
        else => (phase, frequency)
      }
  }

  // Nothing that reads a register, whether to branch or to compute, begins before it's ready.
  claim if succeeds {
    began = @now - ticks_of(prior, instruction)
    began >= prior.ready_at[instruction.left] and began >= prior.ready_at[instruction.right]
  }

  // Nothing begins to queue an event until enough of the others have started to free a slot.
  claim if succeeds and makes_event(instruction.op) {
    began = @now - ticks_of(prior, instruction)
    ticks = prior.timeline.queue.history
    every i in 0..=ticks.size - queue_slots { ticks[i] <= began }
  }

  // It stalls no longer than it has to, and then takes exactly its own time.
  claim if succeeds { @now == finish }

  // A measurement's register is ready when the measurement ends, and no other instruction can bring
  // that forward, except by replacing the result.
  claim if succeeds and instruction.op is :measure and instruction.destination != 0 {
    result is some(event) and @ready_at[instruction.destination] == event.tick + x
  }

  claim every register in 0..register_count {
    if register != instruction.destination or not writes {
      @registers[register] == prior.registers[register]
        and @ready_at[register] == prior.ready_at[register]
    }
  }

  // It computes what README.md says, which is ready at once, and goes on to the right instruction.
  claim if succeeds and instruction.destination != 0 and computed(prior, instruction) is some(n) {
    @registers[instruction.destination] == n and @ready_at[instruction.destination] == 0
  }

  claim if succeeds {
    @address
      == if takes_jump(prior, instruction) { instruction.immediate } else { prior.address + 1 }
  }

  // Only `weight` changes the weight.
  claim if succeeds {
    @receiver.weight == if instruction.op is :set_weight { x } else { prior.receiver.weight }
  }

  // An `acquire` that succeeds adds one acquisition, for its own bin and with the weight so far.
  // That bin is ready when it ends. Nothing else changes a bin, not even an `acquire` that fails.
  claim if succeeds and instruction.op is :acquire {
    @receiver.history.last() is some(added)
      and @receiver.history == prior.receiver.history + [added]
      and added.bin == prior.registers[instruction.left]
      and added.weight == prior.receiver.weight
      and added.end == prior.timeline.cursor + x
      and @receiver.bins[added.bin].ready_at == added.end
  } else {
    @receiver.history == prior.receiver.history and @receiver.bins == prior.receiver.bins
  }

  claim every number in 0..receiver_bins {
    if number != prior.registers[instruction.left] {
      @receiver.bins[number] == prior.receiver.bins[number]
    }
  }

  // A `total` gives the exact sum of its bin's acquisitions, and doesn't begin until they end.
  claim if succeeds and instruction.op is :total and instruction.destination != 0 {
    @registers[instruction.destination] == weighted_sum(prior.receiver.history, x)
  }

  claim if succeeds and instruction.op is :total {
    every each in prior.receiver.history {
      if each.bin == x { each.end <= @now - 1 }
    }
  }

  // It's called late exactly when its event, with no needless stall, would miss its tick.
  claim (fails Late)
    == (makes_event(instruction.op)
      and has_valid_length(instruction.op, x)
      and has_valid_bin(prior, instruction)
      and prior.timeline.cursor < finish < end_of_clock)
  claim if fails Late(late) {
    late.tick == prior.timeline.cursor and late.arrival == finish
  }

  // That refusal is the timeline's. A caller's claims name it there, since they can't read the
  // failure of a generic function.
  claim if fails Late(late) {
    any Timeline.submit failed Late(refusal) { refusal == late }
  } else {
    Timeline.submit never failed Late(_)
  }

  // Otherwise it only fails for a bad length, a bad bin, a sum that's too wide to read, the end of
  // the clock or a measurement's result.
  claim (fails BadLength) == (not has_valid_length(instruction.op, x) and finish < end_of_clock)
  claim if fails BadLength(bad) { bad.ticks == x }
  claim (fails BadBin)
    == (not has_valid_bin(prior, instruction)
      and has_valid_length(instruction.op, x)
      and finish < end_of_clock)
  claim if fails BadBin(bad) { bad.number == bin_of(prior, instruction) }
  claim (fails WideSum)
    == (bin_read(prior, instruction) is some(bin)
      and not (-(1 << 31) <= bin.sum < 1 << 31)
      and finish < end_of_clock)
  claim if fails WideSum(wide) { wide.number == x }
  claim if fails OutOfTime(_) {
    finish >= end_of_clock or prior.timeline.cursor + moved >= end_of_clock
  }

  claim succeeds
    or fails Late
    or fails BadLength
    or fails BadBin
    or fails WideSum
    or fails OutOfTime
    or instruction.op is :measure | :acquire

  // A failure leaves the address at the instruction that caused it.
  claim if fails { @address == old @address }

  Instruction { op, destination, left, right, immediate } = instruction

  // A field that isn't used names r0, which is always ready.
  var start = max(@now, max(@ready_at[left], @ready_at[right]))
  if op.is_queued() { start = max(start, @timeline.queue.room_at()) }
  @now = clock.after(start, op.ticks)

  a = @registers[left]
  b = @registers[right]
  value = b +% immediate
  var event: Event? = none, jumps = false
  match op {
    :halt => {}
    :set => @write(destination, value)
    :add => @write(destination, a +% value)
    :subtract => @write(destination, a -% value)
    :multiply => @write(destination, a *% value)
    :bit_and => @write(destination, a & value)
    :bit_or => @write(destination, a | value)
    :bit_xor => @write(destination, a ^ value)
    :shift_left => @write(destination, i32.wrap(u32.wrap(a) <<% (value & 31)))
    :shift_right => @write(destination, i32.wrap(u32.wrap(a) >> (value & 31)))
    :jump => jumps = true
    :if_equal => jumps = a == b
    :if_not_equal => jumps = a != b
    :if_less => jumps = a < b
    :if_not_less => jumps = a >= b
    :wait => @timeline.wait(length_of(value, shortest: 0))
    :pulse => event = @timeline.submit(:pulse(a, length_of(value, shortest: 1)), @now)
    :measure => {
      event = @timeline.submit(:measure(length_of(value, shortest: 1)), @now)
      @write(destination, next_result(), ready_at: @timeline.cursor)
    }
    :set_frequency => event = @timeline.submit(:set_frequency(u32.wrap(value)), @now)
    :set_phase => event = @timeline.submit(:set_phase(u32.wrap(value)), @now)
    :rotate => event = @timeline.submit(:rotate(u32.wrap(value)), @now)
    :acquire => {
      length = length_of(value, shortest: 1)
      bin = bin_number(a)
      event = @timeline.submit(:acquire(u16(bin), length), @now)
      @receiver.add(bin, next_result(), end: @timeline.cursor)
    }
    :set_weight => {
      event = @timeline.submit(:set_weight(value), @now)
      @receiver.set_weight(value)
    }
    :total => {
      // It stalls for its bin here, so that other instructions don't pay for the test.
      bin = bin_number(value)
      @now = clock.after(max(start, @receiver.bins[bin].ready_at), op.ticks)
      @write(destination, @receiver.total(bin))
    }
  }

  if jumps { @now = clock.after(@now, jump_ticks) }
  @address = if jumps { immediate } else { @address + 1 }
  event
}

// Replacing a result that's still on its way doesn't stall, and the result is dropped.
fn Processor.write(edit self, register: Register, value: i32, ready_at: Tick = 0) {
  if register == 0 { return }
  @registers[register] = value
  @ready_at[register] = ready_at
}

fn length_of(value: i32, shortest: u8) -> u32 fails BadLength {
  if value < shortest { fail BadLength { ticks: value } }
  u32(value)
}
