// One device's effort to get and keep one set of names. The set has a single phase, so it can't be
// partly held.

import ./contest { Contender }
import ./messages { DeviceId }
import ./name_set { NameSet }
import ./pacer { Pacer }
import ./timing { Timing }

// Refers to a claim, whichever names it ends up with. It only means something to the device that
// returned it.
pub type ClaimId = distinct Int

// probing has the number of probes sent so far, and holding the latest wait between announcements.
pub type Phase = probing(Int) | holding(Duration)

// A step that the channel or the caller has to be told about.
pub type Action = probe | gain | announce

pub type Bid {
  pub readonly id: ClaimId,
  pub readonly set: NameSet,
  pub readonly phase: Phase,
  // When the next step is taken.
  pub readonly due: MonotonicTime,
}

pub fn Bid.new(id: ClaimId, preferred: [Text], start: MonotonicTime) -> Bid {
  Bid { id, set: NameSet(preferred), phase: :probing(0), due: start }
}

pub fn Bid.is_held(self) -> Bool { @phase is :holding(_) }

// Takes at most one step, and counts the next wait from now. So a caller that oversleeps can't cut
// short the time that rivals have to object.
pub fn Bid.tick(edit self, timing: Timing, now: MonotonicTime) -> Action? {
  if now < @due { return none }

  match @phase {
    :probing(sent) if sent < timing.probe_count => {
      @phase = :probing(sent + 1)
      @due = now + timing.probe_interval
      :probe
    }
    :probing(_) => {
      @hold_for(timing.announce_interval, now)
      :gain
    }
    :holding(wait) => {
      @hold_for(min(wait * 2, timing.max_announce_interval), now)
      :announce
    }
  }
}

fn Bid.hold_for(edit self, wait: Duration, now: MonotonicTime) {
  @phase = :holding(wait)
  @due = now + wait
}

// Reacts to another device that wants or holds these names.
pub fn Bid.meet(
  edit self,
  device: DeviceId,
  rival: Contender,
  names: NameSet,
  edit pacer: Pacer,
  now: MonotonicTime,
) -> Action? {
  if not @set.overlaps(names) { return none }

  own = Contender { device, is_holder: @is_held() }
  if own.beats(rival) {
    // A prober needn't answer, since its next probe or its announcement is about to go out.
    return if own.is_holder { :announce } else { none }
  }

  @phase = :probing(0)
  @due = max(@due, now + pacer.timing.deferral + pacer.start_delay())
  none
}
