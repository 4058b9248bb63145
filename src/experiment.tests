import ./helpers { assembled }
import ./summary { Margin }

// Returns the outcome, and the tick of each event.
fn run_source(source: Str, results: [i32] = [], max_steps: Size? = none) -> (Outcome, List<Int>) {
  var used = 0, ticks = List<Int>()
  outcome = run(
    assembled(source),
    max_steps,
    () => {
      used += 1
      results.get(used - 1)
    },
    (_, event) => ticks.push(event.tick),
  )

  (outcome, ticks)
}

// Each pass takes the processor 5 ticks, and the timeline `length`.
fn pulse_train(length: Int) -> Text {
  "wait 10; set r1, 100; again: pulse r0, {length}; sub r1, r1, 1; bne r1, r0, again; halt"
}

test "a loop that just keeps up" {
  (outcome, ticks) = run_source(pulse_train(5))
  expect ticks == List.filled_by(100, i => 10 + 5 * i)
  expect outcome.stop is none and outcome.summary.pulses == 100
  expect outcome.summary.smallest == Margin { ticks: 7, address: 2, tick: 10 }
}

test "a loop that's a tick too slow uses up its head start" {
  (outcome, ticks) = run_source(pulse_train(4))
  expect ticks == List.filled_by(8, i => 10 + 4 * i)
  expect outcome.stop == :late(Late { tick: 42, arrival: 43 }) and outcome.address == 2
  expect outcome.summary.smallest == Margin { ticks: -1, address: 2, tick: 42 }
}

test "no head start lets nine events share a tick" {
  (outcome, ticks) = run_source("wait 1000000; again: rotate 1; jump again")
  expect ticks.size == 8
  expect outcome.stop == :late(Late { tick: 1000000, arrival: 1000001 })
}

test "a branch follows the scripted results" {
  source = "again: wait 10; measure r1, 20; beq r1, r0, again; halt"
  (outcome, ticks) = run_source(source, [0, 0, 1, 0])
  expect ticks == [10, 40, 70] and outcome.stop is none and outcome.summary.measurements == 3
  expect outcome.summary.smallest == Margin { ticks: 5, address: 1, tick: 40 }
}

fn stop_of(source: Str) -> (Stop?, Int) {
  (outcome, _) = run_source(source, max_steps: 3)
  (outcome.stop, outcome.address)
}

test stop_of {
  "wait 1; wait 1; halt"         => (none, 2)
  "wait 1; wait 1; wait 1; halt" => (:step_limit, 3)
  ""                             => (:no_halt, 0)
  "wait 1"                       => (:no_halt, 1)
  "wait 1; wait -2"              => (:bad_length(-2), 1)
  "wait 5; measure r1, 1"        => (:no_result, 1)
  "wait 1; measure r1, 1"        => (:late(Late { tick: 1, arrival: 2 }), 1)
}

// Each of these has no result, as well as the faults that are shown.
fn first_fault(head_start: Int, bin: Int, length: Int) -> Stop? {
  run_source("wait {head_start}; set r1, {bin}; acquire r1, {length}").0.stop
}

test first_fault {
  0, -1, 0    => :bad_length(0)
  0, -1, 1    => :bad_bin(-1)
  0, 16384, 1 => :bad_bin(16384)
  0, 65536, 1 => :bad_bin(65536)
  0, 16383, 1 => :late(Late { tick: 0, arrival: 3 })
  3, 16383, 1 => :no_result
}

test "`measure` and `acquire` share the results, and only an acquisition is summed" {
  source = "wait 9; measure r1, 5; acquire r0, 5; acquire r1, 5; measure r2, 5; acquire r1, 5; halt"
  (outcome, ticks) = run_source(source, [3, 10, 200, 4000, -50])
  expect ticks == [9, 14, 19, 24, 29] and outcome.summary.measurements == 5
  expect outcome.receiver.bins[..4].map(bin => (bin.sum, bin.count))
    == [(10, 1), (0, 0), (0, 0), (150, 2)]
}

test "an acquisition that overflows isn't played, counted or summed, and has no margin" {
  source = "wait 6; set r1, 5; weight -0x80000000; acquire r1, 1; wait 0; acquire r1, 1; halt"
  (outcome, ticks) = run_source(source, [-2147483648, -2147483648])
  expect outcome.stop == :sum_overflow(5) and outcome.address == 5
  expect ticks == [6, 6] and outcome.summary.measurements == 1
  expect outcome.receiver.bins[5].sum == 1 << 62 and outcome.receiver.bins[5].count == 1
  expect outcome.summary.smallest == Margin { ticks: 2, address: 3, tick: 6 }
}

test "a weight takes a slot, and can be late" {
  (outcome, ticks) = run_source("wait 1000; again: weight 2; jump again")
  expect ticks.size == 8 and outcome.stop == :late(Late { tick: 1000, arrival: 1001 })
}

fn stop_of_total(register: Str, bin: Int, results: [i32]) -> Stop? {
  run_source("wait 9; acquire r0, 1; acquire r0, 1; total {register}, {bin}; halt", results).0.stop
}

test stop_of_total {
  "r1", 0, [2147483647, 0]     => none
  "r1", 0, [2147483647, 1]     => :wide_sum(0)
  "r1", 0, [-2147483648, 0]    => none
  "r1", 0, [-2147483648, -1]   => :wide_sum(0)
  "r0", 0, [2147483647, 1]     => :wide_sum(0)
  "r1", 16383, [2147483647, 1] => none
  "r1", 16384, [0, 0]          => :bad_bin(16384)
  "r0", -1, [0, 0]             => :bad_bin(-1)
}
