// Decides when a device may start a round of probes.

import random
import ./timing { Timing }

pub type Pacer { pub readonly timing: Timing, rng: random.Rng }

pub fn Pacer.new(timing: Timing, take rng: random.Rng) -> Pacer { Pacer { timing, rng } }

pub fn Pacer.start_delay(edit self) -> Duration {
  claim 0s <= result <= @timing.max_jitter

  @rng.between(0, @timing.max_jitter.micros()) * 1us
}
