// Laws about several calls. This file is only here for its proofs, and users can't import it.

import random
import ./alternatives { Alternatives, Rename }
import ./bid { Bid, ClaimId }
import ./contest { Contender }
import ./messages { DeviceId, Kind, Message }
import ./name_set { NameSet }
import ./nameclaim { Device }
import ./output { Event, Output }
import ./pacer { Pacer }
import ./rules
import ./timing { Timing }

pub type Names = List<Text> where not it.is_empty()

// Everything that a caller can do to a device.
pub type Call = start_claim(Names, Rename) | hear(Message) | tick | release(ClaimId) | rejoin

fn perform(edit device: Device, call: Call, now: MonotonicTime) -> Output {
  match call {
    :start_claim(names, rename) => {
      _ = device.claim(names, rename, now)
      Output {}
    }
    :hear(message) => device.hear(message, now)
    :tick => device.tick(now)
    :release(claim_id) => device.release(claim_id)
    :rejoin => device.rejoin(now)
  }
}

// An onlooker sees only what goes into a device and what comes out. It counts the probes that are
// broadcast for one set, and starts again after a contest, a rejoin, a gain or a wait cut short.
type Onlooker { device: Device, names: Names, probes: Int, last_probe: MonotonicTime }
  claim @probes >= 0 and every bid in @device.bids {
    if bid.set.names == @names and bid.phase is :probing(sent) and sent > 0 {
      sent <= @probes and bid.due >= @last_probe + @device.pacer.timing.probe_interval
    }
  }

// Whatever the calls, and whenever they're made, no set is gained before its probes and waits.
pub fn a_set_is_gained_only_after_uncontested_broadcasts(
  id: DeviceId,
  rng: random.Rng,
  timing: Timing,
  names: Names,
  calls: [(Call, MonotonicTime)],
) -> Bool {
  claim result

  device = Device(id, rng, timing)
  var onlooker = Onlooker { device, names, probes: 0, last_probe: MonotonicTime.distant_past() }
  for (call, now) in calls {
    is_in_order = if call is :tick {
      onlooker.watch_tick(now)
    } else {
      onlooker.watch_other(call, now)
    }

    if not is_in_order { return false }
  }

  true
}

fn Onlooker.watch_tick(edit self, now: MonotonicTime) -> Bool {
  claim result

  timing = @device.pacer.timing
  has_waited = now >= @last_probe + timing.probe_interval
  spec before = @device.bids
  output = @device.tick(now)
  gained = is_gained(output, @names)
  probed = is_probed(output, @device.id, @names)
  prove rules.share_a_name(@names, @names)
  prove if gained {
    any was in before {
      was.set.names == @names and rules.has_earned(was, timing, now)
    }
  }

  prove probed == any bid in @device.bids {
    bid.set.names == @names
      and bid.phase is :probing(sent)
      and sent > 0
      and rules.was_due(bid.id, before, now)
  }

  if gained {
    if @probes < timing.probe_count or not has_waited { return false }
    @probes = 0
  }

  if probed {
    @probes = if has_waited { @probes + 1 } else { 1 }
    @last_probe = now
  }

  true
}

fn Onlooker.watch_other(edit self, call: Call, now: MonotonicTime) -> Bool {
  proved require call is not :tick

  claim result

  output = perform(edit @device, call, now)
  if call is :rejoin or is_contest(call, @device.id, @names) { @probes = 0 }
  not is_gained(output, @names) and not is_probed(output, @device.id, @names)
}

fn is_gained(output: Output, names: [Text]) -> Bool {
  output.events.any(event => event.change is :gained and event.names == names)
}

fn is_probed(output: Output, id: DeviceId, names: [Text]) -> Bool {
  output.broadcasts.any(sent => sent.sender == id and sent.kind is :probe and sent.names == names)
}

fn is_contest(call: Call, id: DeviceId, names: [Text]) -> Bool {
  :hear(heard) = call else return false
  is_stronger = match heard.kind {
    :announcement => heard.sender != id
    :probe => heard.sender > id
    :goodbye => false
  }

  is_stronger and NameSet(names).overlaps(NameSet(heard.names))
}

// A caller that uses a set from gained until lost or released is using just what the device holds.
pub fn events_say_what_a_claim_holds(
  edit device: Device,
  claim_id: ClaimId,
  call: Call,
  now: MonotonicTime,
) -> Bool {
  claim result

  had = device.held_names(claim_id)
  spec before = device.bids
  spec timing = device.pacer.timing
  output = perform(edit device, call, now)
  has = device.held_names(claim_id)
  spec after = device.bids
  spec events = output.events
  prove if call is :tick {
    every event in events {
      if event.change is :gained {
        any gain in rules.gains(before, timing, now) { gain == event }
      }
    }
  }

  prove if call is :tick {
    every event in events {
      if event.change is :gained {
        any was in before {
          rules.has_earned(was, timing, now) and event == rules.event_for(was, :gained)
        }
      }
    }
  }

  prove if call is :tick {
    every was in before {
      if rules.has_earned(was, timing, now) {
        any gain in rules.gains(before, timing, now) { gain.claim_id == was.id }
      }
    }
  }

  prove every was in before {
    if was.phase is :holding(_) {
      holds(after, was.id, was.set.names) or mentions(events, was.id)
    }
  } by {
    cases call
  }

  (has == had or output.events.any(event => event.claim_id == claim_id))
    and output.events.all(event => event.claim_id != claim_id or is_true(event, had, has))
}

spec fn holds(bids: [Bid], id: ClaimId, names: [Text]) -> Bool {
  any bid in bids {
    bid.id == id and bid.phase is :holding(_) and bid.set.names == names
  }
}

spec fn mentions(events: [Event], id: ClaimId) -> Bool {
  any event in events { event.claim_id == id }
}

fn is_true(event: Event, had: List<Text>?, has: List<Text>?) -> Bool {
  match event.change {
    :gained => had is none and has == event.names
    :lost | :released => had == event.names and has is none
    :gave_up => had is none and has is none
  }
}

// Everything that a device can do to a bid.
pub type Step = choose(Set<Text>) | tick | meet(Contender, NameSet) | reprobe

// An onlooker counts the probes since the bid's names last changed or were contested. Whatever
// happens, and whenever, the bid only comes to hold them after all its probes and all their waits.
pub fn names_are_held_only_after_uncontested_probes(
  device: DeviceId,
  alternatives: Alternatives,
  edit pacer: Pacer,
  start: MonotonicTime,
  steps: [(Step, MonotonicTime)],
) -> Bool {
  claim result

  timing = pacer.timing
  var bid = Bid(ClaimId(0), alternatives, start)
  var probes = 0, last_probe = start
  for (step, now) in steps {
    invariant if bid.phase is :probing(sent) { sent <= probes }
    invariant probes >= 0
    invariant if bid.phase is :probing(_) and probes > 0 {
      bid.due >= last_probe + timing.probe_interval
    }

    invariant if bid.phase is not :probing(_) { probes == 0 }

    before = copy bid
    has_waited = now >= last_probe + timing.probe_interval
    match step {
      :choose(keys) => {
        var in_use = copy keys
        _ = bid.choose(edit in_use, edit pacer, now)
      }
      :tick => if bid.tick(timing, now) == :probe {
        if probes > 0 and not has_waited { return false }
        probes += 1
        last_probe = now
      }
      :meet(rival, names) => {
        if bid.set.overlaps(names) and (rival.is_holder or rival.device >= device) { probes = 0 }
        _ = bid.meet(device, rival, names, edit pacer, now)
      }
      :reprobe => {
        probes = 0
        _ = bid.reprobe(edit pacer, now)
      }
    }

    is_renamed = bid.set.names != before.set.names
    if is_renamed { probes = 0 }
    if bid.is_held() and (is_renamed or not before.is_held()) {
      if probes < timing.probe_count or not has_waited { return false }
      probes = 0
    }
  }

  true
}

// Two devices want or hold a name, and each hears what the other sends for it. They agree on the
// winner, whose bid is untouched. The other neither holds the name nor is about to probe for it.
// That's so however many probes each has sent, even none.
pub fn two_devices_pick_the_same_winner(
  edit first: Device,
  edit second: Device,
  at: [Size; 2],
  times: [MonotonicTime; 2],
) {
  proved require first.id != second.id and at[0] < first.bids.size and at[1] < second.bids.size
  proved require rules.is_active(first.bids[at[0]]) and rules.is_active(second.bids[at[1]])
  proved require rules.share_a_name(first.bids[at[0]].set.names, second.bids[at[1]].set.names)

  spec first_before = (old first).bids[at[0]]
  spec second_before = (old second).bids[at[1]]

  claim first.bids.size == old first.bids.size and second.bids.size == old second.bids.size
  claim if rules.gives_way(first_before, first.id, next_message(second_before, second.id)) {
    has_given_way(first, at[0], times[0]) and identical(second.bids[at[1]], second_before)
  } else {
    has_given_way(second, at[1], times[1]) and identical(first.bids[at[0]], first_before)
  }

  from_first = next_message(first.bids[at[0]], first.id)
  from_second = next_message(second.bids[at[1]], second.id)
  _ = first.hear(from_second, times[0])
  _ = second.hear(from_first, times[1])
}

fn next_message(bid: Bid, sender: DeviceId) -> Message {
  kind: Kind = if bid.phase is :holding(_) { :announcement } else { :probe }
  Message { sender, kind, names: bid.set.names }
}

spec fn has_given_way(device: Device, at: Size, now: MonotonicTime) -> Bool {
  device.bids.get(at) is some(bid)
    and (bid.phase is :choosing
      or (bid.phase is :probing(0) and bid.due >= now + device.pacer.timing.deferral))
}

// When two bids for a name meet each other, one is untouched and the other starts over.
pub fn exactly_one_rival_gives_way(
  bids_before: [Bid; 2],
  devices: [DeviceId; 2],
  edit pacer_of: [Pacer; 2],
  times: [MonotonicTime; 2],
) -> Bool {
  require devices[0] != devices[1]
  require bids_before.all(bid => is_under_way(bid))
  require bids_before[0].set.overlaps(bids_before[1].set)

  claim result

  var first = copy bids_before[0], second = copy bids_before[1]
  first_as_heard = Contender { device: devices[0], is_holder: first.is_held() }
  second_as_heard = Contender { device: devices[1], is_holder: second.is_held() }
  _ = first.meet(devices[0], second_as_heard, second.set, edit pacer_of[0], times[0])
  _ = second.meet(devices[1], first_as_heard, first.set, edit pacer_of[1], times[1])
  is_under_way(first) != is_under_way(second)
}

fn is_under_way(bid: Bid) -> Bool { bid.is_held() or (bid.phase is :probing(sent) and sent > 0) }

// Enough conflicts in a row always bring a slowdown.
pub fn repeated_conflicts_slow_a_device(
  timing: Timing,
  rng: random.Rng,
  times: [MonotonicTime],
) -> Bool {
  require times.size >= timing.conflict_limit
  require every i in 1..times.size { times[i] < times[i - 1] + timing.quiet_period }
  require times[times.size - 1] < MonotonicTime.distant_future()

  claim result

  var pacer = Pacer(timing, rng)
  for done, now in times {
    invariant pacer.timing == timing and pacer.conflicts >= min(done, timing.conflict_limit)
    invariant if done > 0 { pacer.forget_at >= times[done - 1] + timing.quiet_period }

    pacer.note_conflict(now)
  }

  pacer.start_delay(times[times.size - 1]) >= timing.slowdown
}

// A neighbor keeps its own count of a device's conflicts in a row. Once that reaches the limit, it
// expects a whole slowdown without a probe after each rejoin, and after each conflict that leaves
// no other claim still probing.
type Neighbor {
  device: Device,
  now: MonotonicTime,
  conflicts: Int,
  row_ends: MonotonicTime,
  quiet_until: MonotonicTime,
}
  claim @conflicts >= 0 and @row_ends <= @now + @device.pacer.timing.quiet_period
  claim if @now < @row_ends { knows_of_row(@device.pacer, @conflicts, @row_ends) }
  claim if @now < @quiet_until { is_quiet(@device, @now, @quiet_until) }

spec fn knows_of_row(pacer: Pacer, conflicts: Int, row_ends: MonotonicTime) -> Bool {
  limit = pacer.timing.conflict_limit
  pacer.conflicts >= min(conflicts, limit)
    and pacer.forget_at >= row_ends + if conflicts >= limit { pacer.timing.slowdown } else { 0s }
}

spec fn is_quiet(device: Device, now: MonotonicTime, end: MonotonicTime) -> Bool {
  device.pacer.conflicts >= device.pacer.timing.conflict_limit
    and end <= device.pacer.forget_at
    and end <= now + device.pacer.timing.slowdown
    and every bid in device.bids { bid.phase is not :probing(_) or bid.due >= end }
}

// No calls get a probe out of a device early, as long as its clock doesn't go back.
pub fn a_slowed_device_keeps_quiet(
  id: DeviceId,
  rng: random.Rng,
  timing: Timing,
  calls: [(Call, MonotonicTime)],
) -> Bool {
  claim result

  start = MonotonicTime.distant_past()
  device = Device(id, rng, timing)
  var neighbor = Neighbor { device, now: start, conflicts: 0, row_ends: start, quiet_until: start }
  for (call, now) in calls {
    if not neighbor.listen(call, max(now, neighbor.now)) { return false }
  }

  true
}

fn Neighbor.listen(edit self, call: Call, now: MonotonicTime) -> Bool {
  proved require now >= @now

  claim result

  timing = @device.pacer.timing
  conflicts = if call is :hear(heard) { conflicts_from(heard, @device) } else { 0 }
  output = perform(edit @device, call, now)
  is_early = now < @quiet_until and output.broadcasts.any(sent => sent.kind is :probe)

  @now = now
  if now >= @row_ends { @conflicts = 0 }
  @conflicts += conflicts
  if conflicts > 0 { @row_ends = now + timing.quiet_period }

  is_probing = @device.bids.any(bid => bid.phase is :probing(_))
  if @conflicts >= timing.conflict_limit
      and (call is :rejoin or (conflicts > 0 and not is_probing)) {
    @quiet_until = now + timing.slowdown
  }

  not is_early
}

// The sets that an announcement takes from a device, or keeps it from having.
fn conflicts_from(heard: Message, device: Device) -> Int {
  claim result == rules.conflicts(device.bids, device.id, heard)

  if heard.kind is not :announcement or heard.sender == device.id { return 0 }

  names = NameSet(heard.names)
  prove every bid in device.bids {
    bid.set.overlaps(names) == rules.share_a_name(bid.set.names, heard.names)
  }

  device.bids.count(
    bid => bid.set.overlaps(names)
      and (bid.phase is :probing(_) or (bid.phase is :holding(_) and heard.sender > device.id))
  )
}
