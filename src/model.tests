// Compares the emulator with a slow model of the machine, which steps one tick at a time. The model
// has a real queue that a timeline drains, an accumulator for the phase, and results that only
// reach their registers and bins when their measurements end. It calls none of the emulator's code.
import random
import ./assembly
import ./experiment { Stop }
import ./helpers { well_formed }
import ./instructions { Instruction, Op, Register }
import ./receiver { BinNumber }
import ./timeline { Event, Late, Request }

data Queued { address: Int, request: Request, tick: Int, arrival: Int }

// A measurement that has been queued, and hasn't ended.
data Listening { register: Int, end: Int, result: Int }

// The same for an acquisition. It has no weight until it starts.
data Acquiring { bin: Int, end: Int, result: Int, weight: Int? = none }

type Model {
  tick: Int = 0,
  phase: Int = 0,
  frequency: Int = 0,
  weight: Int = 1,
  queue: List<Queued> = [],
  listening: List<Listening> = [],
  acquiring: List<Acquiring> = [],
  bins: Map<Int, List<Int>> = Map(),  // What each acquisition that has ended added to its bin.
  played: List<(Int, Event)> = [],
  registers: [Int; 16] = [0; 16],
  cursor: Int = 0,
  address: Int = 0,
  results: List<i32>,
}

const turn = 1 << 32

fn unsigned(n: Int) -> Int { n.floor_mod(turn) }
fn signed(n: Int) -> Int { unsigned(n + turn / 2) - turn / 2 }

// The timeline's work for the current tick.
fn Model.play_due(edit self) {
  if @acquiring.first() is some(first) and first.end == @tick {
    Acquiring { bin, result, weight, .. } = @acquiring.remove(0)
    @bins.get_or_insert(bin, []).push(result * (weight else panic("it never started")))
  }

  while @queue.first() is some(first) and first.tick == @tick {
    Queued { address, request, tick, arrival } = @queue.remove(0)
    match request {
      :pulse(_, _) | :measure(_) => {}
      :set_frequency(frequency) => @frequency = frequency
      :set_phase(phase) => @phase = phase
      :rotate(angle) => @phase = unsigned(@phase + angle)
      :acquire(_, _) => @acquiring[0].weight = @weight
      :set_weight(weight) => @weight = weight
    }

    @played.push((address, Event { request, tick, arrival, phase: u32(@phase) }))
  }

  for each in @listening {
    if each.end == @tick { @registers[each.register] = each.result }
  }

  now = @tick
  @listening.retain(each => each.end > now)
}

fn Model.pass(edit self, ticks: Int) {
  for _ in 0..ticks {
    @tick += 1
    @phase = unsigned(@phase + @frequency)
    @play_due()
  }
}

// Lets all that's queued play, and every acquisition end.
fn Model.finish(edit self) {
  while not @queue.is_empty() or not @acquiring.is_empty() { @pass(1) }
}

fn Model.sum_of(self, bin: Int) -> i128 {
  @bins.get(bin).map(terms => terms.sum(term => i128(term))) else 0
}

// Whether one more acquisition would overflow its bin, once all that's before it has played.
fn Model.would_overflow(self, bin: Int, result: Int) -> Bool {
  var ahead = copy self
  ahead.finish()
  Int.of(ahead.sum_of(bin) + result * ahead.weight) is none
}

fn Model.store(edit self, register: Int, value: Int) {
  @listening.retain(each => each.register != register)
  if register != 0 { @registers[register] = signed(value) }
}

// An event that's late is refused before it can ask for a result.
fn Model.enqueue(edit self, request: Request, length: Int) fails Stop {
  if @tick > @cursor { fail :late(Late { tick: @cursor, arrival: @tick }) }
  if request is :measure(_) | :acquire(_, _) and @results.is_empty() { fail :no_result }
  if request is :acquire(bin, _) {
    if @would_overflow(bin, @results[0]) { fail :sum_overflow(BinNumber(bin)) }
    @acquiring.push(Acquiring { bin, end: @cursor + length, result: @results.remove(0) })
  }

  @queue.push(Queued { address: @address, request, tick: @cursor, arrival: @tick })
  expect @queue.size <= 8
  @cursor += length
  @play_due()
}

fn Model.execute(edit self, instruction: Instruction) fails Stop {
  Instruction { op, destination, left, right, immediate } = instruction
  needs_slot = 0x21 <= op.code <= 0x27
  while @listening.any(each => each.register == left or each.register == right)
      or (needs_slot and @queue.size == 8) {
    @pass(1)
  }

  (a, b) = (@registers[left], @registers[right])
  value = signed(b + immediate)
  while op is :total and @acquiring.any(each => each.bin == value) { @pass(1) }
  @pass(if op is :multiply { 4 } else { 1 })
  if (op is :wait and value < 0) or (op is :pulse | :measure | :acquire and value < 1) {
    fail :bad_length(i32(value))
  }

  if op is :acquire and not (0 <= a <= 16_383) { fail :bad_bin(i32(a)) }
  if op is :total and not (0 <= value <= 16_383) { fail :bad_bin(i32(value)) }

  var is_taken = false
  match op {
    :halt => panic("a halt isn't executed")
    :set => @store(destination, value)
    :add => @store(destination, a + value)
    :subtract => @store(destination, a - value)
    :multiply => @store(destination, a * value)
    :bit_and => @store(destination, a & value)
    :bit_or => @store(destination, a | value)
    :bit_xor => @store(destination, a ^ value)
    :shift_left => @store(destination, a * Int(2).pow(value.floor_mod(32)))
    :shift_right => @store(destination, unsigned(a) / Int(2).pow(value.floor_mod(32)))
    :jump => is_taken = true
    :if_equal => is_taken = a == b
    :if_not_equal => is_taken = a != b
    :if_less => is_taken = a < b
    :if_not_less => is_taken = a >= b
    :wait => @cursor += value
    :pulse => @enqueue(:pulse(i32(a), u32(value)), value)
    :measure => {
      @enqueue(:measure(u32(value)), value)
      result = Int(@results.remove(0))
      @store(destination, 0)
      if destination != 0 {
        @listening.push(Listening { register: destination, end: @cursor, result })
      }
    }
    :set_frequency => @enqueue(:set_frequency(u32(unsigned(value))), 0)
    :set_phase => @enqueue(:set_phase(u32(unsigned(value))), 0)
    :rotate => @enqueue(:rotate(u32(unsigned(value))), 0)
    :acquire => @enqueue(:acquire(u16(a), u32(value)), value)
    :set_weight => @enqueue(:set_weight(i32(value)), 0)
    :total => @store(destination, i32.of(@sum_of(value)) else fail :wide_sum(BinNumber(value)))
  }

  if is_taken { @pass(2) }
  @address = if is_taken { immediate } else { @address + 1 }
}

fn Model.run(edit self, program: [Instruction], max_steps: Int) -> Stop? {
  for step in 0..=max_steps {
    instruction = program.get(@address) else return :no_halt
    if step == max_steps { break }
    if instruction.op is :halt { return none }
    @execute(instruction) catch stop { return stop }
  }

  :step_limit
}

// The model can only step through so many ticks.
const longest_schedule = 20_000

// Returns how many events played, or none if the schedule is too long for the model.
fn compare(program: [Instruction], results: [i32], max_steps: Size) -> Int? {
  var used = 0, played = List<(Int, Event)>()
  outcome = experiment.run(
    program,
    max_steps,
    () => {
      used += 1
      results.get(used - 1)
    },
    (address, event) => played.push((address, event)),
  )

  if played.any(((_, event)) => event.tick + event.request.length() > longest_schedule) {
    return none
  }

  var model = Model { results: copy results }
  stop = model.run(program, max_steps)
  model.finish()
  expect played == model.played
  expect outcome.stop == stop and outcome.address == model.address

  var margins = model.played.map(((address, event)) => (event.tick - event.arrival, address))
  if stop is some(:late(late)) { margins.push((late.tick - late.arrival, model.address)) }
  expect outcome.summary.smallest.map(margin => (margin.ticks, margin.address))
    == margins.min_by(margin => margin.0)
  expect outcome.summary.pulses == model.played.count(((_, event)) => event.request is :pulse(_, _))
  expect outcome.summary.measurements == results.size - model.results.size

  for number, bin in outcome.receiver.bins {
    if model.bins.get(number) is some(terms) {
      expect bin.sum == model.sum_of(number) and bin.count == terms.size
    } else {
      expect bin.sum == 0 and bin.count == 0
    }
  }

  played.size
}

test "any program runs as it does on the model" (drawn: List<Instruction>, results: List<i32>) {
  _ = compare(well_formed([Instruction { op: :wait, immediate: 20 }] + drawn), results, 200)
}

// Most generated programs stop within a few instructions. These are endless loops, with few
// registers and short lengths, so they fill the queue and wait for measurements before they stop.
fn busy_loop(edit rng: random.Rng) -> List<Instruction> {
  var program: List<Instruction> = [Instruction { op: :wait, immediate: i32(rng.below(200)) }]
  size = 2 + rng.below(10)
  for _ in 0..size {
    timed: List<Op> = [
      :wait,
      :wait,
      :pulse,
      :measure,
      :rotate,
      :set_frequency,
      :acquire,
      :set_weight,
    ]
    op = if rng.below(2) == 0 {
      timed[rng.below(timed.size)]
    } else {
      Op.all[1 + rng.below(Op.all.size - 1)]
    }

    program.push(Instruction {
      op,
      destination: Register(rng.below(4)),
      left: Register(rng.below(4)),
      right: if rng.below(4) == 0 { Register(rng.below(4)) } else { 0 },
      immediate: i32(1 + rng.below(if op.operands.has(:target) { size } else { 30 })),
    })
  }

  well_formed(program + [Instruction { op: :jump, immediate: 1 }])
}

test "busy loops run as they do on the model" (seed: u32) {
  var rng = random.new(seed), long_runs = 0
  for _ in 0..40 {
    program = busy_loop(edit rng)
    results = List.filled_by(100, _ => i32(rng.below(3)))
    if compare(program, results, 150) is some(events) and events > 16 { long_runs += 1 }
  }

  // Otherwise this test would say nothing about a full queue.
  expect long_runs > 0
}

// These loops are all about the receiver. Their few bins are read while acquisitions for them are
// queued, and their weights and results are sometimes large enough to overflow a sum.
fn averaging_loop(edit rng: random.Rng) -> List<Instruction> {
  lines = [
    "acquire r0, 3", "acquire r1, 9", "acquire r2, 20", "acquire r2, 1", "set r2, 16383",
    "total r0, 1", "total r3, 0", "total r3, r1", "total r3, r2", "total r1, 1",
    "weight -1", "weight 0", "weight r3", "weight -0x80000000", "weight 0x7fffffff",
    "measure r1, 6", "measure r3, 6", "xor r1, r1, 1", "pulse r3, 5", "blt r3, r0, 1",
  ]

  var source = "wait {rng.below(100)}\n"
  for _ in 0..2 + rng.below(8) {
    source.add("{lines[rng.below(lines.size)]}\n")
    if rng.below(2) == 0 { source.add("wait {rng.below(15)}\n") }
  }

  assembly.assemble(source + "jump 1")
}

test "averaging loops run as they do on the model" (seed: u32) {
  small: List<i32> = [0, 1, 2]
  extreme: List<i32> = [-2147483648, -2147483648, 2147483647, -1, 1]
  var rng = random.new(seed), long_runs = 0
  for round in 0..40 {
    program = averaging_loop(edit rng)
    choices = if round % 2 == 0 { small } else { extreme }
    results = List.filled_by(100, _ => choices[rng.below(choices.size)])
    if compare(program, results, 150) is some(events) and events > 16 { long_runs += 1 }
  }

  expect long_runs > 0
}
