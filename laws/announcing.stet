// Roll calls can't make a holder flood the channel.

part of proved

// A timekeeper notes when a tick last announced one set. Those are its routine announcements, since
// an answer to a rival comes from hear.
type Timekeeper { device: Device, names: Names, announced_at: MonotonicTime }
  claim every bid in @device.bids {
    if bid.set.names == @names and bid.phase is :holding(routine) {
      routine.sent_at == @announced_at
        and bid.due >= @announced_at + @device.pacer.timing.announce_interval
    }
  }

// Whatever the calls, a tick that announces a set either gains it, or comes a full interval after
// the last tick that announced it.
pub fn routine_announcements_are_an_interval_apart(
  id: DeviceId,
  rng: random.Rng,
  timing: Timing,
  names: Names,
  calls: [(Call, MonotonicTime)],
) -> Bool {
  claim result

  device = Device(id, rng, timing)
  var timekeeper = Timekeeper { device, names, announced_at: MonotonicTime.distant_past() }
  for (call, now) in calls {
    if call is not :tick {
      timekeeper.watch_other(call, now)
    } else if not timekeeper.watch_tick(now) {
      return false
    }
  }

  true
}

fn Timekeeper.watch_tick(edit self, now: MonotonicTime) -> Bool {
  claim result

  timing = @device.pacer.timing
  spec before = @device.bids
  output = @device.tick(now)
  announced = output.broadcasts.any(sent => sent.kind is :announcement and sent.names == @names)
  prove rules.share_a_name(@names, @names)
  prove announced == any bid in @device.bids {
    bid.set.names == @names and bid.phase is :holding(_) and rules.was_due(bid.id, before, now)
  }

  if not announced { return true }

  has_waited = now >= @announced_at + timing.announce_interval
  prove has_waited or any was in before {
    was.set.names == @names and rules.has_earned(was, timing, now)
  }

  prove has_waited or any gain in rules.gains(before, timing, now) { gain.names == @names }
  @announced_at = now
  has_waited or is_gained(output, @names)
}

fn Timekeeper.watch_other(edit self, call: Call, now: MonotonicTime) {
  proved require call is not :tick

  _ = perform(edit @device, call, now)
}
