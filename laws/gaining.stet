// A name is used only after all its probes go uncontested.

part of proved

// An onlooker sees only what goes into a device and what comes out. It counts the probes that are
// broadcast for one set, and starts again after a contest, a rejoin, a gain or a wait cut short.
type Onlooker { device: Device, names: Names, probes: Int, last_probe: MonotonicTime }
  claim @probes >= 0 and every bid in @device.bids {
    if bid.set.names == @names and bid.phase is :probing(sent) and sent > 0 {
      sent <= @probes and bid.due >= @last_probe + @device.pacer.timing.probe_interval
    }
  }

// Whatever the calls, and whenever they're made, no set is gained before its probes and waits.
pub fn a_set_is_gained_only_after_uncontested_broadcasts(
  id: DeviceId,
  rng: random.Rng,
  timing: Timing,
  names: Names,
  calls: [(Call, MonotonicTime)],
) -> Bool {
  claim result

  device = Device(id, rng, timing)
  var onlooker = Onlooker { device, names, probes: 0, last_probe: MonotonicTime.distant_past() }
  for (call, now) in calls {
    is_in_order = if call is :tick {
      onlooker.watch_tick(now)
    } else {
      onlooker.watch_other(call, now)
    }

    if not is_in_order { return false }
  }

  true
}

fn Onlooker.watch_tick(edit self, now: MonotonicTime) -> Bool {
  claim result

  timing = @device.pacer.timing
  has_waited = now >= @last_probe + timing.probe_interval
  spec before = @device.bids
  output = @device.tick(now)
  gained = is_gained(output, @names)
  probed = is_probed(output, @device.id, @names)
  prove rules.share_a_name(@names, @names)
  prove if gained {
    any was in before {
      was.set.names == @names and rules.has_earned(was, timing, now)
    }
  }

  prove probed == any bid in @device.bids {
    bid.set.names == @names
      and bid.phase is :probing(sent)
      and sent > 0
      and rules.was_due(bid.id, before, now)
  }

  if gained {
    if @probes < timing.probe_count or not has_waited { return false }
    @probes = 0
  }

  if probed {
    @probes = if has_waited { @probes + 1 } else { 1 }
    @last_probe = now
  }

  true
}

fn Onlooker.watch_other(edit self, call: Call, now: MonotonicTime) -> Bool {
  proved require call is not :tick

  claim result

  output = perform(edit @device, call, now)
  if call is :rejoin or is_contest(call, @device.id, @names) { @probes = 0 }

  // The answer to a weaker probe is an extra one, and doesn't count toward a gain.
  may_answer = call is :hear(heard) and heard.kind is :probe and heard.sender < @device.id
  not is_gained(output, @names) and (may_answer or not is_probed(output, @device.id, @names))
}

fn is_probed(output: Output, id: DeviceId, names: [Text]) -> Bool {
  output.broadcasts.any(sent => sent.sender == id and sent.kind is :probe and sent.names == names)
}

fn is_contest(call: Call, id: DeviceId, names: [Text]) -> Bool {
  :hear(heard) = call else return false
  is_stronger = match heard.kind {
    :announcement => heard.sender != id
    :probe => heard.sender > id
    :goodbye | :roll_call => false
  }

  is_stronger and NameSet(names).overlaps(NameSet(heard.names))
}
