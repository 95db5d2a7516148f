// Laws about several calls. This file is only here for its proofs, and users can't import it.

import ./alternatives { Alternatives }
import ./bid as bids { Bid, ClaimId }
import ./contest { Contender }
import ./messages { DeviceId }
import ./name_set { NameSet }
import ./pacer as pacers { Pacer }

// Everything that a device can do to a bid.
pub type Step = choose(Set<Text>) | tick | meet(Contender, NameSet) | reprobe

// An onlooker counts the probes since the bid's names last changed or were contested. Whatever
// happens, and whenever, the bid only comes to hold them after all its probes and all their waits.
pub fn names_are_held_only_after_uncontested_probes(
  device: DeviceId,
  alternatives: Alternatives,
  edit pacer: Pacer,
  start: MonotonicTime,
  steps: [(Step, MonotonicTime)],
) -> Bool {
  claim result

  timing = pacer.timing
  var bid = Bid(ClaimId(0), alternatives, start)
  var probes = 0, last_probe = start
  for (step, now) in steps {
    invariant if bid.phase is :probing(sent) { sent <= probes }
    invariant probes >= 0
    invariant if bid.phase is :probing(_) and probes > 0 {
      bid.due >= last_probe + timing.probe_interval
    }

    invariant if bid.phase is not :probing(_) { probes == 0 }

    before = copy bid
    has_waited = now >= last_probe + timing.probe_interval
    match step {
      :choose(keys) => {
        var in_use = copy keys
        _ = bid.choose(edit in_use, edit pacer, now)
      }
      :tick => if bid.tick(timing, now) == :probe {
        if probes > 0 and not has_waited { return false }
        probes += 1
        last_probe = now
      }
      :meet(rival, names) => {
        if bid.set.overlaps(names) and (rival.is_holder or rival.device >= device) { probes = 0 }
        _ = bid.meet(device, rival, names, edit pacer, now)
      }
      :reprobe => {
        probes = 0
        _ = bid.reprobe(edit pacer, now)
      }
    }

    is_renamed = bid.set.names != before.set.names
    if is_renamed { probes = 0 }
    if bid.is_held() and (is_renamed or not before.is_held()) {
      if probes < timing.probe_count or not has_waited { return false }
      probes = 0
    }
  }

  true
}
