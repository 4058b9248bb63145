// The integer processor. It runs one instruction at a time, as far ahead of the timeline as it can.
// It stalls for two things: a slot in the queue, and a register that a measurement has yet to fill.

must only panic explicitly

import ./clock { Tick }
import ./instructions { Instruction, Register, register_count }
import ./timeline { Event, Request, Timeline }

// What a jump, or a branch that's taken, costs on top of its own ticks.
const jump_ticks = 2

// A wait was negative, or a pulse or a measurement was shorter than one tick.
pub data BadLength { ticks: i32 }

pub type Processor {
  pub readonly address: Int = 0,  // The next instruction's, or after a failure, the failed one's.
  pub readonly now: Tick = 0,
  pub readonly timeline: Timeline = Timeline(),

  // A measurement's result is stored as soon as it's queued, but can't be read until `ready_at`.
  registers: [i32; register_count] = [0; register_count],
  ready_at: [Tick; register_count] = [0; register_count],
}
  claim @registers[0] == 0 and @ready_at[0] == 0

pub fn Processor.new() -> Processor { Processor {} }

// Runs the instruction, and returns the event that it queued, if any. A measurement gets its result
// from `next_result`.
pub inline fn Processor.execute<E>(
  edit self,
  instruction: Instruction,
  next_result: fn() -> i32 fails E,
) -> Event? {
  require @address < Int.max_value()

  // An instruction for the timeline is never dropped or moved. It plays where the program had put
  // the cursor, which the processor hadn't passed by the time that it was queued.
  claim if succeeds { (result is not none) == instruction.op.is_queued() }
  claim if succeeds and result is some(event) {
    event.tick == old @timeline.cursor and event.arrival == @now and @now <= event.tick
  }

  // The cursor moves by an event's length or a wait's, and nothing else touches the timeline.
  claim if succeeds {
    moved = @timeline.cursor - old @timeline.cursor
    waited = (old @registers)[instruction.right] +% instruction.immediate
    match result {
      some(event) => moved == event.request.length()
      none => {
        moved >= 0
          and moved == (if instruction.op is :wait { waited } else { 0 })
          and @timeline.oscillator == old @timeline.oscillator
          and @timeline.queue.history == old @timeline.queue.history
      }
    }
  }

  // A failure leaves the address at the instruction that caused it.
  claim if fails { @address == old @address }

  // Nothing reads a register, whether to branch or to compute, before it's ready.
  claim if succeeds {
    @now > (old @ready_at)[instruction.left] and @now > (old @ready_at)[instruction.right]
  }

  // A measurement's register is ready when the measurement ends, and no other instruction can bring
  // that forward, except by replacing the result.
  claim if succeeds and instruction.op is :measure and instruction.destination != 0 {
    result is some(event)
      and @ready_at[instruction.destination] == event.tick + event.request.length()
  }

  claim every register in 0..register_count {
    if register != instruction.destination {
      @registers[register] == (old @registers)[register]
        and @ready_at[register] == (old @ready_at)[register]
    }
  }

  Instruction { op, destination, left, right, immediate } = instruction

  // A field that isn't used names r0, which is always ready.
  var start = max(@now, max(@ready_at[left], @ready_at[right]))
  if op.is_queued() { start = max(start, @timeline.queue.room_at()) }
  @now = clock.after(start, op.ticks)

  a = @registers[left]
  b = @registers[right]
  value = b +% immediate
  var event: Event? = none, jumps = false
  match op {
    :halt => {}
    :set => @write(destination, value)
    :add => @write(destination, a +% value)
    :subtract => @write(destination, a -% value)
    :multiply => @write(destination, a *% value)
    :bit_and => @write(destination, a & value)
    :bit_or => @write(destination, a | value)
    :bit_xor => @write(destination, a ^ value)
    :shift_left => @write(destination, i32.wrap(u32.wrap(a) <<% (value & 31)))
    :shift_right => @write(destination, i32.wrap(u32.wrap(a) >> (value & 31)))
    :jump => jumps = true
    :if_equal => jumps = a == b
    :if_not_equal => jumps = a != b
    :if_less => jumps = a < b
    :if_not_less => jumps = a >= b
    :wait => @timeline.wait(length_of(value, shortest: 0))
    :pulse => event = @timeline.submit(:pulse(a, length_of(value, shortest: 1)), @now)
    :measure => {
      event = @timeline.submit(:measure(length_of(value, shortest: 1)), @now)
      @write(destination, next_result(), ready_at: @timeline.cursor)
    }
    :set_frequency => event = @timeline.submit(:set_frequency(u32.wrap(value)), @now)
    :set_phase => event = @timeline.submit(:set_phase(u32.wrap(value)), @now)
    :rotate => event = @timeline.submit(:rotate(u32.wrap(value)), @now)
  }

  if jumps { @now = clock.after(@now, jump_ticks) }
  @address = if jumps { immediate } else { @address + 1 }
  event
}

// Replacing a result that's still on its way doesn't stall, and the result is dropped.
fn Processor.write(edit self, register: Register, value: i32, ready_at: Tick = 0) {
  if register == 0 { return }
  @registers[register] = value
  @ready_at[register] = ready_at
}

fn length_of(value: i32, shortest: u8) -> u32 fails BadLength {
  if value < shortest { fail BadLength { ticks: value } }
  u32(value)
}

// Two processors that differ only in how they've stalled: in their clocks, in when their registers
// are ready, and in what their queues hold.
spec fn agree(a: Processor, b: Processor) -> Bool {
  a.address == b.address
    and a.registers == b.registers
    and a.timeline.cursor == b.timeline.cursor
    and a.timeline.oscillator == b.timeline.oscillator
}

// Two such processors play the same event, on the same tick and with the same phase, and then still
// agree. So a stall can stop a run, but can't change what it plays. Only the prover uses this.
pub fn stalls_change_nothing(
  edit a: Processor,
  edit b: Processor,
  instruction: Instruction,
  measured: i32,
) -> Bool {
  require a.address < Int.max_value(), b.address < Int.max_value()
  claim if succeeds and agree(old a, old b) { result and agree(a, b) }

  first = a.execute(instruction, () => measured)
  second = b.execute(instruction, () => measured)
  first.map(event => (event.request, event.tick, event.phase))
    == second.map(event => (event.request, event.tick, event.phase))
}
