// README.md's rules for one instruction, in the words that the processor's claims use. They share
// no helper, table or constant with the code, so that one slip can't change both. None of it runs.

part of processor

const queue_slots = 8
const receiver_bins = 16_384
const end_of_clock = 1 << 62  // The first tick that a clock can't reach.

spec fn x_of(processor: Processor, instruction: Instruction) -> i32 {
  processor.registers[instruction.right] +% instruction.immediate
}

spec fn makes_event(op: Op) -> Bool {
  op is :pulse | :measure | :set_frequency | :set_phase | :rotate | :acquire | :set_weight
}

spec fn has_valid_length(op: Op, x: i32) -> Bool {
  match op {
    :wait => x >= 0
    :pulse | :measure | :acquire => x >= 1
    else => true
  }
}

spec fn bin_of(processor: Processor, instruction: Instruction) -> i32? {
  match instruction.op {
    :acquire => processor.registers[instruction.left]
    :total => x_of(processor, instruction)
    else => none
  }
}

spec fn has_valid_bin(processor: Processor, instruction: Instruction) -> Bool {
  if bin_of(processor, instruction) is some(bin) { 0 <= bin < receiver_bins } else { true }
}

// The bin that a `total` reads, if it exists.
spec fn bin_read(processor: Processor, instruction: Instruction) -> Bin? {
  if instruction.op is :total {
    processor.receiver.bins.get(x_of(processor, instruction))
  } else {
    none
  }
}

spec fn asks_for(processor: Processor, instruction: Instruction, request: Request) -> Bool {
  op = instruction.op
  x = x_of(processor, instruction)
  match request {
    :pulse(amplitude, length) => {
      op is :pulse and amplitude == processor.registers[instruction.left] and length == x
    }
    :measure(length) => op is :measure and length == x
    :set_frequency(frequency) => op is :set_frequency and frequency == u32.wrap(x)
    :set_phase(phase) => op is :set_phase and phase == u32.wrap(x)
    :rotate(angle) => op is :rotate and angle == u32.wrap(x)
    :set_weight(weight) => op is :set_weight and weight == x
    :acquire(bin, length) => {
      op is :acquire and bin == processor.registers[instruction.left] and length == x
    }
  }
}

spec fn computed(processor: Processor, instruction: Instruction) -> i32? {
  a = processor.registers[instruction.left]
  x = x_of(processor, instruction)
  shift = Int(x).floor_mod(32)
  match instruction.op {
    :set => x
    :add => i32.wrap(Int(a) + x)
    :subtract => i32.wrap(Int(a) - x)
    :multiply => i32.wrap(Int(a) * x)
    :bit_and => a & x
    :bit_or => a | x
    :bit_xor => a ^ x
    :shift_left => i32.wrap(Int(u32.wrap(a)) << shift)
    :shift_right => i32.wrap(u32.wrap(a) >> shift)
    :total => i32.of((try bin_read(processor, instruction)).sum)
    else => none
  }
}

spec fn takes_jump(processor: Processor, instruction: Instruction) -> Bool {
  a = processor.registers[instruction.left]
  b = processor.registers[instruction.right]
  match instruction.op {
    :jump => true
    :if_equal => a == b
    :if_not_equal => a != b
    :if_less => a < b
    :if_not_less => a >= b
    else => false
  }
}

spec fn ticks_of(processor: Processor, instruction: Instruction) -> Int {
  if instruction.op is :multiply { 4 } else if takes_jump(processor, instruction) { 3 } else { 1 }
}

// The queue has a free slot once the eighth event from its end has started.
spec fn earliest_start(processor: Processor, instruction: Instruction) -> Int {
  ticks = processor.timeline.queue.history
  waits_for_slot = makes_event(instruction.op) and ticks.size >= queue_slots
  slot_at = if waits_for_slot { ticks[ticks.size - queue_slots] } else { 0 }
  inputs_at = max(processor.ready_at[instruction.left], processor.ready_at[instruction.right])
  sum_at = bin_read(processor, instruction)?.ready_at else 0
  max(max(processor.now, slot_at), max(inputs_at, sum_at))
}

// Two processors that differ only in how they've stalled: in their clocks, in when their registers
// are ready, and in what their queues hold.
spec fn agree(a: Processor, b: Processor) -> Bool {
  a.address == b.address
    and a.registers == b.registers
    and a.timeline.cursor == b.timeline.cursor
    and a.timeline.oscillator == b.timeline.oscillator
    and a.receiver.weight == b.receiver.weight
    and a.receiver.history == b.receiver.history
}

// Two such processors play the same event, on the same tick and with the same phase, and then still
// agree. So a stall can stop a run, but can't change what it plays or sums.
// Only the prover uses this.
pub fn stalls_change_nothing(
  edit a: Processor,
  edit b: Processor,
  instruction: Instruction,
  measured: i32,
) -> Bool {
  require a.address < Int.max_value(), b.address < Int.max_value()
  claim if succeeds and agree(old a, old b) { result and agree(a, b) }

  first = a.execute(instruction, () => measured)
  second = b.execute(instruction, () => measured)
  first.map(event => (event.request, event.tick, event.phase))
    == second.map(event => (event.request, event.tick, event.phase))
}

// A measurement's register, or an acquisition's bin, gets the result that it was given. Only the
// prover uses this.
pub fn measurement_keeps_its_result(
  edit processor: Processor,
  instruction: Instruction,
  measured: i32,
) {
  require processor.address < Int.max_value()
  claim if succeeds and instruction.op is :measure and instruction.destination != 0 {
    processor.registers[instruction.destination] == measured
  }

  claim if succeeds and instruction.op is :acquire {
    processor.receiver.history.last() is some(added) and added.measured == measured
  }

  // A sum is only called too large if that result would have taken it outside 64 bits.
  claim if fails SumOverflow(overflow) {
    sum = weighted_sum(old processor.receiver.history, overflow.number)
      + Int(measured) * old processor.receiver.weight
    instruction.op is :acquire
      and overflow.number == old processor.registers[instruction.left]
      and not (-(1 << 63) <= sum < 1 << 63)
  }

  _ = processor.execute(instruction, () => measured)
}
