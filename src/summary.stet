// What's remembered of a run. It stays the same size however long the run is.

must only panic explicitly

import ./clock { Tick }
import ./timeline { Event, Late }

// The instruction at `address` was queued with `ticks` to spare for `tick`. If it was late, that's
// negative.
pub data Margin { ticks: Int, address: Int, tick: Tick }

pub type Summary {
  pub readonly pulses: Int = 0,
  pub readonly measurements: Int = 0,
  pub readonly smallest: Margin? = none,

  // Every margin that it has been given.
  pub readonly margins: ProofOnly<List<Margin>> = proof_only([]),
}
  claim match @smallest {
    none => @margins.size == 0
    some(smallest) => {
      @margins.has(smallest) and every margin in @margins { smallest.ticks <= margin.ticks }
    }
  }

pub fn Summary.new() -> Summary { Summary {} }

pub fn Summary.add(edit self, address: Int, event: Event) {
  claim @margins
    == old @margins + [Margin { ticks: event.tick - event.arrival, address, tick: event.tick }]

  if event.request is :pulse(_, _) { @pulses += 1 }
  if event.request is :measure(_) | :acquire(_, _) { @measurements += 1 }
  @add_margin(Margin { ticks: event.margin(), address, tick: event.tick })
}

pub fn Summary.add_late(edit self, address: Int, late: Late) {
  @add_margin(Margin { ticks: late.tick - late.arrival, address, tick: late.tick })
}

// Of equal margins, the first is kept.
fn Summary.add_margin(edit self, margin: Margin) {
  if not (@smallest is some(smallest) and smallest.ticks <= margin.ticks) { @smallest = margin }
  @margins = proof_only(@margins + [margin])
}
