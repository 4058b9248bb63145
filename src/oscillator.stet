// The oscillator's phase is worked out from the tick, and not stepped along with it, so a long wait
// costs nothing. Nothing here knows the processor's clock.

must not panic

import ./clock { Tick, last_tick }

// A fraction of a turn, which has 2^32 steps. It wraps, as an angle does.
pub type Phase = u32

pub type Oscillator {
  pub readonly frequency: Phase = 0,  // How far it turns in each tick.

  // What the phase would have been at tick 0, had there been no changes since.
  origin: Phase = 0,
}

pub fn Oscillator.new() -> Oscillator { Oscillator {} }

pub fn Oscillator.phase_at(self, tick: Tick) -> Phase { @origin +% @frequency *% u32.wrap(tick) }

pub proof fn turns_by_its_frequency(oscillator: Oscillator, tick: Tick) {
  require tick < last_tick
  claim oscillator.phase_at(tick + 1) == oscillator.phase_at(tick) +% oscillator.frequency
}

pub fn Oscillator.set_phase(edit self, tick: Tick, phase: Phase) {
  claim @phase_at(tick) == phase and @frequency == old @frequency

  @origin = phase -% @frequency *% u32.wrap(tick)
}

pub fn Oscillator.rotate(edit self, tick: Tick, angle: Phase) {
  claim @phase_at(tick) == (old self).phase_at(tick) +% angle and @frequency == old @frequency

  @set_phase(tick, @phase_at(tick) +% angle)
}

pub fn Oscillator.set_frequency(edit self, tick: Tick, frequency: Phase) {
  // The phase carries on from where it was, with no jump.
  claim @phase_at(tick) == (old self).phase_at(tick) and @frequency == frequency

  phase = @phase_at(tick)
  @frequency = frequency
  @set_phase(tick, phase)
}
