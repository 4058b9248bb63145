// The timeline plays events on exact ticks. The program asks for a tick through the cursor: each
// event is due at the cursor, and moves it on by its own length. So the schedule is set by the
// program alone, and the processor's speed only decides whether it can be met.

must not panic

import ./clock { OutOfTime, Tick }
import ./oscillator { Oscillator, Phase }
import ./queue { Queue }

pub type Request =
  | pulse(amplitude: i32, length: u32)
  | measure(length: u32)
  | set_frequency(Phase)
  | set_phase(Phase)
  | rotate(Phase)
  | acquire(bin: u16, length: u32)
  | set_weight(i32)

pub fn Request.length(self) -> u32 {
  match self {
    :pulse(_, length) | :measure(length) | :acquire(_, length) => length
    :set_frequency(_) | :set_phase(_) | :rotate(_) | :set_weight(_) => 0
  }
}

pub data Event {
  request: Request,
  tick: Tick,
  arrival: Tick,  // When it reached the queue.
  phase: Phase,   // The oscillator's at `tick`, after any change that this event makes.
}

pub fn Event.margin(self) -> Int { @tick - @arrival }

// An event was due at `tick`, but didn't reach the queue until `arrival`.
pub data Late { tick: Tick, arrival: Tick }

pub type Timeline {
  pub readonly cursor: Tick = 0,
  pub readonly oscillator: Oscillator = Oscillator(),
  pub readonly queue: Queue = Queue(),
}
  claim every tick in @queue.history { tick <= @cursor }

pub fn Timeline.new() -> Timeline { Timeline {} }

pub fn Timeline.wait(edit self, ticks: u32) fails OutOfTime {
  @cursor = clock.after(@cursor, ticks)
}

pub fn Timeline.submit(edit self, request: Request, arrival: Tick) -> Event fails Late | OutOfTime {
  proved require arrival > @queue.room_at()

  // It plays on the tick that was asked for, or it's refused as late.
  claim (fails Late) == (arrival > old @cursor)
  claim if succeeds {
    result.request == request and result.tick == old @cursor and result.arrival == arrival
  }

  // The next event can't overlap this one.
  claim if succeeds { @cursor == result.tick + request.length() }

  // It takes a slot in the queue.
  claim if succeeds { @queue.history == old @queue.history + [result.tick] }

  // Only a request for it changes the phase or the frequency.
  claim if succeeds {
    phase = (old @oscillator).phase_at(result.tick)
    frequency = old @oscillator.frequency
    result.phase == @oscillator.phase_at(result.tick)
      and (result.phase, @oscillator.frequency) == match request {
        :pulse(_, _) | :measure(_) | :acquire(_, _) | :set_weight(_) => (phase, frequency)
        :set_frequency(new) => (phase, new)
        :set_phase(new) => (new, frequency)
        :rotate(angle) => (phase +% angle, frequency)
      }
  }

  tick = @cursor
  if arrival > tick { fail Late { tick, arrival } }
  @cursor = clock.after(tick, request.length())
  @queue.push(arrival, tick)
  match request {
    :pulse(_, _) | :measure(_) | :acquire(_, _) | :set_weight(_) => {}
    :set_frequency(frequency) => @oscillator.set_frequency(tick, frequency)
    :set_phase(phase) => @oscillator.set_phase(tick, phase)
    :rotate(angle) => @oscillator.rotate(tick, angle)
  }

  Event { request, tick, arrival, phase: @oscillator.phase_at(tick) }
}
