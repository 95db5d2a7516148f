// Laws about several calls. This file is only here for its proofs, and users can't import it.

import random
import ./alternatives { Alternatives }
import ./bid { Bid, ClaimId }
import ./contest { Contender }
import ./messages { DeviceId }
import ./name_set { NameSet }
import ./pacer { Pacer }
import ./timing { Timing }

// Everything that a device can do to a bid.
pub type Step = choose(Set<Text>) | tick | meet(Contender, NameSet) | reprobe

// An onlooker counts the probes since the bid's names last changed or were contested. Whatever
// happens, and whenever, the bid only comes to hold them after all its probes and all their waits.
pub fn names_are_held_only_after_uncontested_probes(
  device: DeviceId,
  alternatives: Alternatives,
  edit pacer: Pacer,
  start: MonotonicTime,
  steps: [(Step, MonotonicTime)],
) -> Bool {
  claim result

  timing = pacer.timing
  var bid = Bid(ClaimId(0), alternatives, start)
  var probes = 0, last_probe = start
  for (step, now) in steps {
    invariant if bid.phase is :probing(sent) { sent <= probes }
    invariant probes >= 0
    invariant if bid.phase is :probing(_) and probes > 0 {
      bid.due >= last_probe + timing.probe_interval
    }

    invariant if bid.phase is not :probing(_) { probes == 0 }

    before = copy bid
    has_waited = now >= last_probe + timing.probe_interval
    match step {
      :choose(keys) => {
        var in_use = copy keys
        _ = bid.choose(edit in_use, edit pacer, now)
      }
      :tick => if bid.tick(timing, now) == :probe {
        if probes > 0 and not has_waited { return false }
        probes += 1
        last_probe = now
      }
      :meet(rival, names) => {
        if bid.set.overlaps(names) and (rival.is_holder or rival.device >= device) { probes = 0 }
        _ = bid.meet(device, rival, names, edit pacer, now)
      }
      :reprobe => {
        probes = 0
        _ = bid.reprobe(edit pacer, now)
      }
    }

    is_renamed = bid.set.names != before.set.names
    if is_renamed { probes = 0 }
    if bid.is_held() and (is_renamed or not before.is_held()) {
      if probes < timing.probe_count or not has_waited { return false }
      probes = 0
    }
  }

  true
}

// When two bids for a name meet each other, one is untouched and the other starts over.
pub fn exactly_one_rival_gives_way(
  bids_before: [Bid; 2],
  devices: [DeviceId; 2],
  edit pacer_of: [Pacer; 2],
  times: [MonotonicTime; 2],
) -> Bool {
  require devices[0] != devices[1]
  require bids_before.all(bid => is_under_way(bid))
  require bids_before[0].set.overlaps(bids_before[1].set)

  claim result

  var first = copy bids_before[0], second = copy bids_before[1]
  first_as_heard = Contender { device: devices[0], is_holder: first.is_held() }
  second_as_heard = Contender { device: devices[1], is_holder: second.is_held() }
  _ = first.meet(devices[0], second_as_heard, second.set, edit pacer_of[0], times[0])
  _ = second.meet(devices[1], first_as_heard, first.set, edit pacer_of[1], times[1])
  is_under_way(first) != is_under_way(second)
}

fn is_under_way(bid: Bid) -> Bool { bid.is_held() or (bid.phase is :probing(sent) and sent > 0) }

// Enough conflicts in a row always bring a slowdown.
pub fn repeated_conflicts_slow_a_device(
  timing: Timing,
  rng: random.Rng,
  times: [MonotonicTime],
) -> Bool {
  require times.size >= timing.conflict_limit
  require every i in 1..times.size { times[i] < times[i - 1] + timing.quiet_period }
  require times[times.size - 1] < MonotonicTime.distant_future()

  claim result

  var pacer = Pacer(timing, rng)
  for done, now in times {
    invariant pacer.timing == timing and pacer.conflicts >= min(done, timing.conflict_limit)
    invariant if done > 0 { pacer.forget_at >= times[done - 1] + timing.quiet_period }

    pacer.note_conflict(now)
  }

  pacer.start_delay(times[times.size - 1]) >= timing.slowdown
}
