// Decides when a device may start a round of probes. All its claims share one pacer, since they
// share the channel.

import random
import ./timing { Timing, slowed_wait }

pub type Pacer {
  pub readonly timing: Timing,
  rng: random.Rng,
  // The conflicts in the latest row, counted up to the limit, and when they're forgotten.
  pub readonly conflicts: Int,
  pub readonly forget_at: MonotonicTime,
}
  claim 0 <= @conflicts <= @timing.conflict_limit

pub fn Pacer.new(timing: Timing, take rng: random.Rng) -> Pacer {
  Pacer { timing, rng, conflicts: 0, forget_at: MonotonicTime.distant_past() }
}

pub fn Pacer.note_conflict(edit self, now: MonotonicTime) {
  if now >= @forget_at { @conflicts = 0 }
  if @conflicts < @timing.conflict_limit { @conflicts += 1 }

  // The silence that a slowdown enforces isn't a sign that the channel has calmed down.
  enforced = if @conflicts >= @timing.conflict_limit { slowed_wait(@timing) } else { 0s }
  @forget_at = now + enforced + @timing.quiet_period
}

pub fn Pacer.is_slowed(self, now: MonotonicTime) -> Bool {
  @conflicts >= @timing.conflict_limit and now < @forget_at
}

pub fn Pacer.start_delay(edit self, now: MonotonicTime) -> Duration {
  claim if @is_slowed(now) {
    result >= slowed_wait(@timing)
  } else {
    0s <= result <= @timing.max_jitter
  }

  jitter = @jitter()
  if @is_slowed(now) { slowed_wait(@timing) + jitter } else { jitter }
}

pub fn Pacer.jitter(edit self) -> Duration { @rng.between(0, @timing.max_jitter.micros()) * 1us }
