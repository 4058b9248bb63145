// Runs a program from its first instruction until it halts or has to stop.

must only panic explicitly

import ./clock { OutOfTime }
import ./instructions { Instruction }
import ./processor { BadLength, Processor }
import ./receiver { BadBin, BinNumber, Receiver, SumOverflow, WideSum }
import ./summary { Summary }
import ./timeline { Event, Late, Timeline }

pub type Stop =
  | late(Late)
  | bad_length(i32)
  | bad_bin(i32)
  | sum_overflow(BinNumber)
  | wide_sum(BinNumber)
  | out_of_time
  | no_result
  | no_halt
  | step_limit

pub data Outcome {
  summary: Summary,
  receiver: Receiver,
  stop: Stop?,   // It's none if the program halted.
  address: Int,  // Where the program halted or stopped.
}

data NoResult {}

// Calls `play` with each event, in order, and the address of the instruction that queued it.
// `next_result` gives the result of each measurement, or none if there are no more.
pub fn run<E>(
  program: [Instruction],
  max_steps: Size?,
  next_result: fn() -> i32? fails E,
  play: fn(Int, Event) fails E,
) -> Outcome fails E {
  // It runs the program's own instructions on one processor, which starts new and which nothing
  // else changes. So the claims on `Processor.execute` carry from each instruction to the next.
  claim before Processor.execute(processor, instruction, _) {
    program.get(processor.address) == instruction and is_current(processor)
  }

  claim before Processor.execute(_, _, _) { Processor.execute never failed }

  // It goes on until it reaches a halt, the program's end, `max_steps` or an instruction that
  // fails, and gives the address where that happened.
  claim before Processor.execute(_, instruction, _) {
    instruction.op is not :halt and Processor.execute.calls.size != max_steps
  }

  claim if succeeds {
    next = program.get(result.address)
    match result.stop {
      none => next is some(instruction) and instruction.op is :halt and has_reached(result.address)
      some(:no_halt) => next is none and has_reached(result.address)
      some(:step_limit) => Processor.execute.calls.size == max_steps and has_reached(result.address)
      else => any Processor.execute(processor, _, _) failed { processor.address == result.address }
    }
  }

  // Each queued event is added to the summary once, before the next instruction. So a caller can
  // count what `play` does against those calls.
  claim before Summary.add(_, _, _) { Summary.add.calls.size == queued_count() - 1 }
  claim before Processor.execute(_, _, _) { Summary.add.calls.size == queued_count() }
  claim if succeeds { Summary.add.calls.size == queued_count() }

  // It counts each pulse and each measurement that it queued, once.
  claim if succeeds { has_every_count(result.summary) }

  // The sums are that processor's, as its last instruction left them.
  claim if succeeds {
    (Processor.execute never called and result.receiver.history.size == 0)
      or (last Processor.execute(latest, _, _) returned _ and result.receiver == latest.receiver)
      or any Processor.execute(latest, _, _) failed { result.receiver == latest.receiver }
  }

  // The run never looks safer than it was: no event had less to spare than the margin it reports.
  claim if succeeds {
    every Processor.execute returned queued {
      if queued is some(event) {
        result.summary.smallest is some(smallest) and smallest.ticks <= event.tick - event.arrival
      }
    }
  }

  // Nor does it look less safe. Unless it was late, the margin is that of an event which it queued,
  // and names that event's tick and instruction.
  claim if succeeds
      and result.stop is not some(:late(_))
      and result.summary.smallest is some(smallest) {
    any Processor.execute(processor, _, _) returned queued {
      queued is some(event)
        and smallest.ticks == event.tick - event.arrival
        and smallest.tick == event.tick
        and smallest.address == processor.address - 1
    }
  }

  // Of the events that share that margin, it names the earliest.
  claim if succeeds and result.summary.smallest is some(smallest) {
    every Processor.execute returned queued {
      if queued is some(event) and event.tick - event.arrival == smallest.ticks {
        smallest.tick <= event.tick
      }
    }
  }

  // It stops as late exactly when an instruction was, and then the margin is that instruction's.
  claim if succeeds {
    (result.stop is some(:late(_))) == (Timeline.submit failed Late(_))
  }

  claim if succeeds and result.stop is some(:late(late)) {
    any Timeline.submit failed Late(refusal) { refusal == late }
  }

  claim if succeeds and result.stop is some(:late(late)) {
    result.summary.smallest is some(smallest)
      and smallest.ticks == late.tick - late.arrival
      and smallest.tick == late.tick
      and smallest.address == result.address
  }

  var processor = Processor(), summary = Summary(), steps = 0
  loop {
    // This keeps the proof about `max_steps` quick.
    invariant steps == Processor.execute.calls.size
    invariant Summary.add.calls.size == queued_count()
    invariant has_every_count(summary)
    invariant Timeline.submit never failed Late(_)
    invariant if summary.smallest is some(smallest) {
      smallest.ticks >= 0 and smallest.tick <= processor.timeline.cursor
    }

    invariant every Processor.execute returned queued {
      if queued is some(event) {
        summary.smallest is some(smallest)
          and smallest.ticks <= event.tick - event.arrival
          and (smallest.ticks < event.tick - event.arrival or smallest.tick <= event.tick)
      }
    }

    address = processor.address
    instruction = program.get(address) else return outcome(processor, summary, :no_halt)
    if steps == max_steps { return outcome(processor, summary, :step_limit) }
    if instruction.op is :halt { return outcome(processor, summary, none) }
    steps += 1

    queued = processor.execute(instruction, () => next_result() else fail NoResult {}) catch e {
      stop: Stop = match e {
        Late(late) => :late(late)
        BadLength(bad) => :bad_length(bad.ticks)
        BadBin(bad) => :bad_bin(bad.number)
        SumOverflow(overflow) => :sum_overflow(overflow.number)
        WideSum(wide) => :wide_sum(wide.number)
        OutOfTime(_) => :out_of_time
        NoResult(_) => :no_result
        else => fail e
      }

      if stop is :late(late) { summary.add_late(address, late) }
      return outcome(processor, summary, stop)
    }

    if queued is some(event) {
      // In this order, a caller's count of events is the same here as at the top of the loop, which
      // keeps its proofs steady.
      play(address, event)
      summary.add(address, event)
    }
  }
}

fn outcome(processor: Processor, summary: Summary, stop: Stop?) -> Outcome {
  Outcome { summary, receiver: processor.receiver, stop, address: processor.address }
}

// How many events have been queued so far.
spec fn queued_count() -> Int {
  Processor.execute.calls.count(call => call.result is some(some(_)))
}

// Whether the summary has the numbers of pulses and measurements that have been queued so far.
spec fn has_every_count(summary: Summary) -> Bool {
  pulses = Processor.execute.calls.count(call => {
    call.result is some(some(event)) and event.request is :pulse(_, _)
  })

  measurements = Processor.execute.calls.count(call => {
    call.result is some(some(event)) and event.request is :measure(_) | :acquire(_, _)
  })

  summary.pulses == pulses and summary.measurements == measurements
}

// Whether the processor is as the last instruction left it, or new if there hasn't been one.
spec fn is_current(processor: Processor) -> Bool {
  (Processor.execute never called and processor == Processor())
    or (last Processor.execute(latest, _, _) returned _ and processor == latest)
}

// Whether the instructions so far have all succeeded, and have led to this address.
spec fn has_reached(address: Int) -> Bool {
  (Processor.execute never called and address == 0)
    or (last Processor.execute(latest, _, _) returned _ and address == latest.address)
}

// Apart from what its two closures do, a run never touches the heap, so it can't keep anything for
// each repetition. Only the prover uses this.
pub fn run_allocates_nothing(program: [Instruction], max_steps: Size?, measured: i32?) -> Outcome {
  claim never allocates

  run(program, max_steps, () => measured, (_, _) => {})
}
