// README.md's rules for one instruction, in the words that the processor's claims use. They share
// no helper, table or constant with the code, so that one slip can't change both. None of it runs.
// `prior` is the processor before the instruction, and `next` is the processor after it.

part of processor

const queue_slots = 8
const receiver_bins = 16_384
const end_of_clock = 1 << 62  // The first tick that a clock can't reach.

// ---- Terms that several rules use

spec fn x_of(processor: Processor, instruction: Instruction) -> i32 {
  processor.registers[instruction.right] +% instruction.immediate
}

spec fn makes_event(op: Op) -> Bool {
  op is :pulse | :measure | :set_frequency | :set_phase | :rotate | :acquire | :set_weight
}

// How far it moves the cursor.
spec fn cursor_step(processor: Processor, instruction: Instruction) -> Int {
  if instruction.op is :wait | :pulse | :measure | :acquire {
    x_of(processor, instruction)
  } else {
    0
  }
}

// The tick that it began on, which is after any stall.
spec fn began_at(prior: Processor, next: Processor, instruction: Instruction) -> Int {
  next.now - ticks_of(prior, instruction)
}

// ---- Exact ticks

// An instruction for the timeline is never dropped, changed or moved. It plays where the program
// had put the cursor, which the processor hadn't passed by the time that it was queued.
spec fn plays_as_asked(
  prior: Processor,
  next: Processor,
  instruction: Instruction,
  queued: Event?,
) -> Bool {
  event = queued else return not makes_event(instruction.op)
  makes_event(instruction.op)
    and asks_for(prior, instruction, event.request)
    and event.tick == prior.timeline.cursor
    and event.arrival == next.now
    and next.now <= event.tick
}

spec fn asks_for(processor: Processor, instruction: Instruction, request: Request) -> Bool {
  op = instruction.op
  x = x_of(processor, instruction)
  match request {
    :pulse(amplitude, length) => {
      op is :pulse and amplitude == processor.registers[instruction.left] and length == x
    }
    :measure(length) => op is :measure and length == x
    :set_frequency(frequency) => op is :set_frequency and frequency == u32.wrap(x)
    :set_phase(phase) => op is :set_phase and phase == u32.wrap(x)
    :rotate(angle) => op is :rotate and angle == u32.wrap(x)
    :set_weight(weight) => op is :set_weight and weight == x
    :acquire(bin, length) => {
      op is :acquire and bin == processor.registers[instruction.left] and length == x
    }
  }
}

// A wait, a pulse or a measurement moves the cursor on by x, and nothing else moves it.
spec fn moves_cursor_as_asked(prior: Processor, next: Processor, instruction: Instruction) -> Bool {
  step = cursor_step(prior, instruction)
  step >= 0 and next.timeline.cursor == prior.timeline.cursor + step
}

// It's late exactly when its event, with no needless stall, would miss its tick.
spec fn is_late(processor: Processor, instruction: Instruction) -> Bool {
  makes_event(instruction.op)
    and has_valid_length(processor, instruction)
    and has_valid_bin(processor, instruction)
    and processor.timeline.cursor < finish_of(processor, instruction) < end_of_clock
}

// ---- Phase

// Only `freq`, `phase` and `rotate` change the oscillator, each by its x and on its own tick. An
// event has the phase that follows its change.
spec fn changes_oscillator_as_asked(
  prior: Processor,
  next: Processor,
  instruction: Instruction,
  queued: Event?,
) -> Bool {
  (was, oscillator) = (prior.timeline.oscillator, next.timeline.oscillator)
  may_change = instruction.op is :set_frequency | :set_phase | :rotate
  if not may_change and oscillator != was { return false }

  event = queued else return true
  x = u32.wrap(x_of(prior, instruction))
  phase = was.phase_at(event.tick)
  event.phase == oscillator.phase_at(event.tick)
    and (event.phase, oscillator.frequency) == match instruction.op {
      :set_frequency => (phase, x)
      :set_phase => (x, was.frequency)
      :rotate => (phase +% x, was.frequency)
      else => (phase, was.frequency)
    }
}

// ---- The queue

// Each event takes one place in the queue.
spec fn takes_one_slot(prior: Processor, next: Processor, queued: Event?) -> Bool {
  next.timeline.queue.history == match queued {
    some(event) => prior.timeline.queue.history + [event.tick]
    none => prior.timeline.queue.history
  }
}

// Nothing begins to queue an event until enough of the others have started to free a slot.
spec fn waits_for_slot(prior: Processor, next: Processor, instruction: Instruction) -> Bool {
  began = began_at(prior, next, instruction)
  ticks = prior.timeline.queue.history
  not makes_event(instruction.op) or every i in 0..=ticks.size - queue_slots { ticks[i] <= began }
}

// ---- Measurements

// Nothing that reads a register, whether to branch or to compute, begins before it's ready.
spec fn waits_for_registers(prior: Processor, next: Processor, instruction: Instruction) -> Bool {
  began = began_at(prior, next, instruction)
  began >= prior.ready_at[instruction.left] and began >= prior.ready_at[instruction.right]
}

// A measurement's register is ready when the measurement ends.
spec fn holds_register_until_end(
  prior: Processor,
  next: Processor,
  instruction: Instruction,
  queued: Event?,
) -> Bool {
  if instruction.op is not :measure or instruction.destination == 0 { return true }
  queued is some(event)
    and next.ready_at[instruction.destination] == event.tick + x_of(prior, instruction)
}

// No other instruction can bring that forward or change the result, except by replacing it.
spec fn keeps_other_registers(prior: Processor, next: Processor, instruction: Instruction) -> Bool {
  writes = instruction.op is :measure or computed(prior, instruction) is not none
  every register in 0..register_count {
    if register != instruction.destination or not writes {
      next.registers[register] == prior.registers[register]
        and next.ready_at[register] == prior.ready_at[register]
    }
  }
}

// A measurement's register, or an acquisition's bin, gets the result that it was given. Only the
// prover uses this.
pub fn measurement_keeps_its_result(
  edit processor: Processor,
  instruction: Instruction,
  measured: i32,
) {
  require processor.address < Int.max_value()
  claim if succeeds and instruction.op is :measure and instruction.destination != 0 {
    processor.registers[instruction.destination] == measured
  }

  claim if succeeds and instruction.op is :acquire {
    processor.receiver.history.last() is some(added) and added.measured == measured
  }

  // A sum is only called too large if that result would have taken it outside 64 bits.
  claim if fails SumOverflow(overflow) {
    sum = weighted_sum(old processor.receiver.history, overflow.number)
      + Int(measured) * old processor.receiver.weight
    instruction.op is :acquire
      and overflow.number == old processor.registers[instruction.left]
      and not (-(1 << 63) <= sum < 1 << 63)
  }

  _ = processor.execute(instruction, () => measured)
}

// ---- Sums

// Only `weight` changes the weight.
spec fn changes_weight_as_asked(
  prior: Processor,
  next: Processor,
  instruction: Instruction,
) -> Bool {
  next.receiver.weight
    == if instruction.op is :set_weight { x_of(prior, instruction) } else { prior.receiver.weight }
}

// An `acquire` that succeeds adds one acquisition, for its own bin and with the weight so far. That
// bin is ready when it ends.
spec fn adds_one_acquisition(prior: Processor, next: Processor, instruction: Instruction) -> Bool {
  next.receiver.history.last() is some(added)
    and next.receiver.history == prior.receiver.history + [added]
    and added.bin == prior.registers[instruction.left]
    and added.weight == prior.receiver.weight
    and added.end == prior.timeline.cursor + x_of(prior, instruction)
    and next.receiver.bins[added.bin].ready_at == added.end
}

// Nothing else changes a bin, not even an `acquire` that fails.
spec fn keeps_every_bin(prior: Processor, next: Processor) -> Bool {
  next.receiver.history == prior.receiver.history and next.receiver.bins == prior.receiver.bins
}

spec fn keeps_other_bins(prior: Processor, next: Processor, instruction: Instruction) -> Bool {
  every number in 0..receiver_bins {
    if number != prior.registers[instruction.left] {
      next.receiver.bins[number] == prior.receiver.bins[number]
    }
  }
}

// A `total` gives the exact sum of its bin's acquisitions, and doesn't begin until they end.
spec fn reads_finished_sum(prior: Processor, next: Processor, instruction: Instruction) -> Bool {
  bin = x_of(prior, instruction)
  sum = weighted_sum(prior.receiver.history, bin)
  (instruction.destination == 0 or next.registers[instruction.destination] == sum)
    and every each in prior.receiver.history {
      if each.bin == bin { each.end <= began_at(prior, next, instruction) }
    }
}

// The bin that a `total` reads, if it exists.
spec fn bin_read(processor: Processor, instruction: Instruction) -> Bin? {
  if instruction.op is :total {
    processor.receiver.bins.get(x_of(processor, instruction))
  } else {
    none
  }
}

// ---- The processor

// It stalls no longer than it has to, and then takes exactly its own time.
spec fn finish_of(processor: Processor, instruction: Instruction) -> Int {
  earliest_start(processor, instruction) + ticks_of(processor, instruction)
}

// The queue has a free slot once the eighth event from its end has started.
spec fn earliest_start(processor: Processor, instruction: Instruction) -> Int {
  ticks = processor.timeline.queue.history
  may_be_full = makes_event(instruction.op) and ticks.size >= queue_slots
  slot_at = if may_be_full { ticks[ticks.size - queue_slots] } else { 0 }
  inputs_at = max(processor.ready_at[instruction.left], processor.ready_at[instruction.right])
  sum_at = bin_read(processor, instruction)?.ready_at else 0
  max(max(processor.now, slot_at), max(inputs_at, sum_at))
}

spec fn ticks_of(processor: Processor, instruction: Instruction) -> Int {
  if instruction.op is :multiply { 4 } else if takes_jump(processor, instruction) { 3 } else { 1 }
}

// It computes what README.md says, which is ready at once.
spec fn computes_as_asked(prior: Processor, next: Processor, instruction: Instruction) -> Bool {
  value = computed(prior, instruction) else return true
  register = instruction.destination
  register == 0 or (next.registers[register] == value and next.ready_at[register] == 0)
}

spec fn computed(processor: Processor, instruction: Instruction) -> i32? {
  a = processor.registers[instruction.left]
  x = x_of(processor, instruction)
  shift = Int(x).floor_mod(32)
  match instruction.op {
    :set => x
    :add => i32.wrap(Int(a) + x)
    :subtract => i32.wrap(Int(a) - x)
    :multiply => i32.wrap(Int(a) * x)
    :bit_and => a & x
    :bit_or => a | x
    :bit_xor => a ^ x
    :shift_left => i32.wrap(Int(u32.wrap(a)) << shift)
    :shift_right => i32.wrap(u32.wrap(a) >> shift)
    :total => i32.of((try bin_read(processor, instruction)).sum)
    else => none
  }
}

spec fn next_address(processor: Processor, instruction: Instruction) -> Int {
  if takes_jump(processor, instruction) { instruction.immediate } else { processor.address + 1 }
}

spec fn takes_jump(processor: Processor, instruction: Instruction) -> Bool {
  a = processor.registers[instruction.left]
  b = processor.registers[instruction.right]
  match instruction.op {
    :jump => true
    :if_equal => a == b
    :if_not_equal => a != b
    :if_less => a < b
    :if_not_less => a >= b
    else => false
  }
}

// ---- Other stops
// If it isn't late, an instruction only fails for one of these, or for a measurement's result.

spec fn stops_for_length(processor: Processor, instruction: Instruction) -> Bool {
  not has_valid_length(processor, instruction) and finish_of(processor, instruction) < end_of_clock
}

spec fn has_valid_length(processor: Processor, instruction: Instruction) -> Bool {
  match instruction.op {
    :wait => x_of(processor, instruction) >= 0
    :pulse | :measure | :acquire => x_of(processor, instruction) >= 1
    else => true
  }
}

spec fn stops_for_bin(processor: Processor, instruction: Instruction) -> Bool {
  not has_valid_bin(processor, instruction)
    and has_valid_length(processor, instruction)
    and finish_of(processor, instruction) < end_of_clock
}

spec fn has_valid_bin(processor: Processor, instruction: Instruction) -> Bool {
  if bin_of(processor, instruction) is some(bin) { 0 <= bin < receiver_bins } else { true }
}

spec fn bin_of(processor: Processor, instruction: Instruction) -> i32? {
  match instruction.op {
    :acquire => processor.registers[instruction.left]
    :total => x_of(processor, instruction)
    else => none
  }
}

spec fn stops_for_wide_sum(processor: Processor, instruction: Instruction) -> Bool {
  bin_read(processor, instruction) is some(bin)
    and not (-(1 << 31) <= bin.sum < 1 << 31)
    and finish_of(processor, instruction) < end_of_clock
}

spec fn reaches_end_of_clock(processor: Processor, instruction: Instruction) -> Bool {
  finish_of(processor, instruction) >= end_of_clock
    or processor.timeline.cursor + cursor_step(processor, instruction) >= end_of_clock
}

// ---- Stalls change nothing

// Two processors that differ only in how they've stalled: in their clocks, in when their registers
// are ready, and in what their queues hold.
spec fn agree(a: Processor, b: Processor) -> Bool {
  a.address == b.address
    and a.registers == b.registers
    and a.timeline.cursor == b.timeline.cursor
    and a.timeline.oscillator == b.timeline.oscillator
    and a.receiver.weight == b.receiver.weight
    and a.receiver.history == b.receiver.history
}

// Two such processors play the same event, on the same tick and with the same phase, and then still
// agree. So a stall can stop a run, but can't change what it plays or sums.
// Only the prover uses this.
pub fn stalls_change_nothing(
  edit a: Processor,
  edit b: Processor,
  instruction: Instruction,
  measured: i32,
) -> Bool {
  require a.address < Int.max_value(), b.address < Int.max_value()
  claim if succeeds and agree(old a, old b) { result and agree(a, b) }

  first = a.execute(instruction, () => measured)
  second = b.execute(instruction, () => measured)
  first.map(event => (event.request, event.tick, event.phase))
    == second.map(event => (event.request, event.tick, event.phase))
}
