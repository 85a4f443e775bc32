// The colony as a person meets it. This runs it by the clock, and knows nothing of the GPU.
import ./colony { Colony, ticks_per_second }
import ./founding

// `tick_part` is how far the clock has got toward the next tick, from 0 to 1.
pub type World { pub readonly colony: Colony, pub readonly tick_part: F32 = 0 }

pub fn World.new(seed: Int) -> World { World { colony: founding.found_colony(seed) } }

// This changes whenever the ground may have.
pub fn World.revision(self) -> Int { @colony.ticks }

pub fn World.advance(edit self, seconds: F32) {
  @tick_part += seconds * F32(ticks_per_second)
  while @tick_part >= 1 {
    @tick_part -= 1
    @tick()
  }
}

fn World.tick(edit self) {
  @colony.tick()
  if @colony.ticks % (2 * ticks_per_second) == 0 { @colony.feed() }
}
