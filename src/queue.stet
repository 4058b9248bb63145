// The short queue between the processor and the timeline. An event holds a slot until the tick that
// it starts on. Nothing can cancel an event that's queued, so the emulator reports it at once, and
// all that's kept here is when each slot comes free.

must not panic

import ./clock { Tick }

pub const capacity = 8

type Slot = Int where 0 <= it < capacity

pub type Queue {
  free_at: [Tick; capacity] = [0; capacity],
  next: Slot = 0,

  // The tick of every event that was ever queued.
  pub readonly history: ProofOnly<List<Tick>> = proof_only([]),
}
  claim every i in 0..@history.size {
    every j in i..@history.size { @history[i] <= @history[j] }
  }
  claim every age in 1..=capacity {
    @free_at[(@next + capacity - age) % capacity]
      == if age <= @history.size { @history[@history.size - age] } else { 0 }
  }

pub fn Queue.new() -> Queue { Queue {} }

// Returns the first tick at which there's room for another event.
pub fn Queue.room_at(self) -> Tick {
  // By then, all the events have started, but for some of the last seven.
  claim every i in 0..=@history.size - capacity { @history[i] <= result }

  // It's never later than it has to be.
  claim result == if @history.size < capacity { 0 } else { @history[@history.size - capacity] }

  @free_at[@next]
}

// Adds an event that arrives at `arrival`, and starts at `tick`.
pub fn Queue.push(edit self, arrival: Tick, tick: Tick) {
  proved require arrival > @room_at()
  proved require every earlier in @history { earlier <= tick }
  claim @history == old @history + [tick]

  @free_at[@next] = tick
  @next = (@next + 1) % capacity
  @history = proof_only(@history + [tick])
}
