// The processor and the timeline count the same ticks. At 1 ns each, they last for 146 years.
pub const last_tick = (1 << 62) - 1

pub type Tick = Int where 0 <= it <= last_tick

// A clock would have passed its last tick.
pub data OutOfTime {}

pub fn after(tick: Tick, ticks: u32) -> Tick fails OutOfTime {
  Tick.of(tick + ticks) else fail OutOfTime {}
}
