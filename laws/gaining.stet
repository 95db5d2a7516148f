// A name is used only after all its probes go uncontested.

part of proved

// An onlooker sees only what goes into a device and what comes out. It counts the probes that are
// broadcast for one set, and starts again after a contest, a rejoin, a gain or a wait cut short.
type Onlooker { device: Device, names: Names, probes: Int, last_probe: MonotonicTime }
  claim @probes >= 0 and every bid in @device.bids {
    if bid.set.names == @names and bid.phase is :probing(sent) and sent > 0 {
      sent <= @probes and bid.due >= @last_probe + @device.pacer.timing.probe_interval
    }
  }

// Whatever the calls, and whenever they're made, no set is gained before its probes and waits.
pub fn a_set_is_gained_only_after_uncontested_broadcasts(
  id: DeviceId,
  rng: random.Rng,
  timing: Timing,
  names: Names,
  calls: [(Call, MonotonicTime)],
) -> Bool {
  claim result

  device = Device(id, rng, timing)
  var onlooker = Onlooker { device, names, probes: 0, last_probe: MonotonicTime.distant_past() }
  for (call, now) in calls {
    is_in_order = if call is :tick {
      onlooker.watch_tick(now)
    } else {
      onlooker.watch_other(call, now)
    }

    if not is_in_order { return false }
  }

  true
}

fn Onlooker.watch_tick(edit self, now: MonotonicTime) -> Bool {
  claim result

  timing = @device.pacer.timing
  has_waited = now >= @last_probe + timing.probe_interval
  spec before = @device.bids
  output = @device.tick(now)
  gained = is_gained(output, @names)
  probed = is_probed(output, @device.id, @names)
  prove rules.share_a_name(@names, @names)
  prove if gained {
    any was in before {
      was.set.names == @names and rules.has_earned(was, timing, now)
    }
  }

  prove probed == any bid in @device.bids {
    bid.set.names == @names
      and bid.phase is :probing(sent)
      and sent > 0
      and rules.was_due(bid.id, before, now)
  }

  if gained {
    if @probes < timing.probe_count or not has_waited { return false }
    @probes = 0
  }

  if probed {
    @probes = if has_waited { @probes + 1 } else { 1 }
    @last_probe = now
  }

  true
}

fn Onlooker.watch_other(edit self, call: Call, now: MonotonicTime) -> Bool {
  proved require call is not :tick

  claim result

  output = perform(edit @device, call, now)
  if call is :rejoin or is_contest(call, @device.id, @names) { @probes = 0 }

  // The answer to a weaker probe is an extra one, and doesn't count toward a gain.
  may_answer = call is :hear(heard) and heard.kind is :probe and heard.sender < @device.id
  not is_gained(output, @names) and (may_answer or not is_probed(output, @device.id, @names))
}

fn is_gained(output: Output, names: [Text]) -> Bool {
  output.events.any(event => event.change is :gained and event.names == names)
}

fn is_probed(output: Output, id: DeviceId, names: [Text]) -> Bool {
  output.broadcasts.any(sent => sent.sender == id and sent.kind is :probe and sent.names == names)
}

fn is_contest(call: Call, id: DeviceId, names: [Text]) -> Bool {
  :hear(heard) = call else return false
  is_stronger = match heard.kind {
    :announcement => heard.sender != id
    :probe => heard.sender > id
    :goodbye | :roll_call => false
  }

  is_stronger and NameSet(names).overlaps(NameSet(heard.names))
}

// Everything that a device can do to a bid.
pub type Step = choose(Set<Text>, Directory) | tick | meet(Contender, NameSet) | reprobe

// An onlooker counts the probes since the bid's names last changed or were contested. Whatever
// happens, and whenever, the bid only comes to hold them after all its probes and all their waits.
pub fn names_are_held_only_after_uncontested_probes(
  device: DeviceId,
  alternatives: Alternatives,
  edit pacer: Pacer,
  start: MonotonicTime,
  steps: [(Step, MonotonicTime)],
) -> Bool {
  claim result

  timing = pacer.timing
  var bid = Bid(ClaimId(0), alternatives, start)
  var probes = 0, last_probe = start
  for (step, now) in steps {
    invariant if bid.phase is :probing(sent) { sent <= probes }
    invariant probes >= 0  // The proof needs a long search without this.
    invariant if bid.phase is :probing(_) and probes > 0 {
      bid.due >= last_probe + timing.probe_interval
    }

    invariant if bid.phase is not :probing(_) { probes == 0 }

    before = copy bid
    has_waited = now >= last_probe + timing.probe_interval
    match step {
      :choose(keys, directory) => {
        var in_use = copy keys
        _ = bid.choose(edit in_use, directory, edit pacer, now)
      }
      :tick => if bid.tick(timing, now) == :probe {
        if probes > 0 and not has_waited { return false }
        probes += 1
        last_probe = now
      }
      :meet(rival, names) => {
        if bid.set.overlaps(names) and (rival.is_holder or rival.device >= device) { probes = 0 }
        _ = bid.meet(device, rival, names, edit pacer, now)
      }
      :reprobe => {
        probes = 0
        _ = bid.reprobe(edit pacer, now)
      }
    }

    is_renamed = bid.set.names != before.set.names
    if is_renamed { probes = 0 }
    if bid.is_held() and (is_renamed or not before.is_held()) {
      if probes < timing.probe_count or not has_waited { return false }
      probes = 0
    }
  }

  true
}
