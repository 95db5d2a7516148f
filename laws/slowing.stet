// A device that keeps meeting conflicts slows down.

part of proved

// Enough conflicts in a row always bring a slowdown. For what a whole device does, rely on
// a_slowed_device_keeps_quiet. This adds the cases that it leaves out: a clock that goes back, and
// a conflict while another claim is still probing.
pub fn repeated_conflicts_slow_a_device(
  timing: Timing,
  rng: random.Rng,
  times: [MonotonicTime],
) -> Bool {
  require times.size >= timing.conflict_limit
  require every i in 1..times.size { times[i] < times[i - 1] + timing.quiet_period }
  require times[times.size - 1] < MonotonicTime.distant_future()

  claim result

  var pacer = Pacer(timing, rng)
  for done, now in times {
    invariant pacer.timing == timing and pacer.conflicts >= min(done, timing.conflict_limit)
    invariant if done > 0 { pacer.forget_at >= times[done - 1] + timing.quiet_period }

    pacer.note_conflict(now)
  }

  pacer.start_delay(times[times.size - 1]) >= rules.slowed_wait(timing)
}

// A device's probe makes a rival with the same timing defer, and the device then waits out a
// slowdown. If the rival ticks on time and nobody else objects, it holds the names by the end.
pub fn a_slowdown_leaves_a_rival_time_to_gain(
  edit slowed: Pacer,
  edit unslowed: Pacer,
  edit bid: Bid,
  stronger: DeviceId,
  weaker: DeviceId,
  start: MonotonicTime,
) -> Bool {
  proved require stronger > weaker and slowed.timing == unslowed.timing
  proved require slowed.is_slowed(start) and not unslowed.is_slowed(start)
  proved require is_probing_unslowed(bid, unslowed.timing, start) and not bid.set.names.is_empty()

  claim result

  timing = unslowed.timing
  next_probe = start + slowed.start_delay(start)
  prober = Contender { device: stronger, is_holder: false }
  _ = bid.meet(weaker, prober, bid.set, edit unslowed, start)
  spec resumed = bid.due
  for sent in 0..timing.probe_count {
    invariant bid.phase == :probing(sent) and bid.due <= resumed + timing.probe_interval * sent

    _ = bid.tick(timing, bid.due)
  }

  bid.due <= next_probe and bid.tick(timing, bid.due) == :gain
}

// The bid may have just sent a probe, or just deferred, but has no wait left from a slowdown.
spec fn is_probing_unslowed(bid: Bid, timing: Timing, now: MonotonicTime) -> Bool {
  bid.phase is :probing(_)
    and bid.due <= now + max(timing.probe_interval, timing.deferral + timing.max_jitter)
}

// A neighbor keeps its own count of a device's conflicts in a row. Once that reaches the limit, it
// expects a whole slowdown without a probe after each rejoin, and after each conflict that leaves
// no other claim still probing.
type Neighbor {
  device: Device,
  now: MonotonicTime,
  conflicts: Int,
  row_ends: MonotonicTime,
  quiet_until: MonotonicTime,
}
  claim @conflicts >= 0 and @row_ends <= @now + @device.pacer.timing.quiet_period
  claim if @now < @row_ends { knows_of_row(@device.pacer, @conflicts, @row_ends) }
  claim if @now < @quiet_until { is_quiet(@device, @now, @quiet_until) }

spec fn knows_of_row(pacer: Pacer, conflicts: Int, row_ends: MonotonicTime) -> Bool {
  limit = pacer.timing.conflict_limit
  pacer.conflicts >= min(conflicts, limit)
    and pacer.forget_at
      >= row_ends + if conflicts >= limit { rules.slowed_wait(pacer.timing) } else { 0s }
}

spec fn is_quiet(device: Device, now: MonotonicTime, end: MonotonicTime) -> Bool {
  device.pacer.conflicts >= device.pacer.timing.conflict_limit
    and end <= device.pacer.forget_at
    and end <= now + rules.slowed_wait(device.pacer.timing)
    and every bid in device.bids {
      if bid.phase is :probing(sent) { sent == 0 and bid.due >= end }
    }
}

// No calls get a probe out of a device early, as long as its clock doesn't go back.
pub fn a_slowed_device_keeps_quiet(
  id: DeviceId,
  rng: random.Rng,
  timing: Timing,
  calls: [(Call, MonotonicTime)],
) -> Bool {
  claim result

  start = MonotonicTime.distant_past()
  device = Device(id, rng, timing)
  var neighbor = Neighbor { device, now: start, conflicts: 0, row_ends: start, quiet_until: start }
  for (call, now) in calls {
    if not neighbor.listen(call, max(now, neighbor.now)) { return false }
  }

  true
}

fn Neighbor.listen(edit self, call: Call, now: MonotonicTime) -> Bool {
  proved require now >= @now

  claim result

  timing = @device.pacer.timing
  conflicts = if call is :hear(heard) { conflicts_from(heard, @device) } else { 0 }
  output = perform(edit @device, call, now)
  is_early = now < @quiet_until and output.broadcasts.any(sent => sent.kind is :probe)

  @now = now
  if now >= @row_ends { @conflicts = 0 }
  @conflicts += conflicts
  if conflicts > 0 { @row_ends = now + timing.quiet_period }

  is_probing = @device.bids.any(bid => bid.phase is :probing(_))
  if @conflicts >= timing.conflict_limit
      and (call is :rejoin or (conflicts > 0 and not is_probing)) {
    @quiet_until = now + rules.slowed_wait(timing)
  }

  not is_early
}

// The sets that an announcement takes from a device, or keeps it from having.
fn conflicts_from(heard: Message, device: Device) -> Int {
  claim result == rules.conflicts(device.bids, device.id, heard)

  if heard.kind is not :announcement or heard.sender == device.id { return 0 }

  names = NameSet(heard.names)
  prove every bid in device.bids {
    bid.set.overlaps(names) == rules.share_a_name(bid.set.names, heard.names)
  }

  device.bids.count(
    bid => bid.set.overlaps(names)
      and (bid.phase is :probing(_) or (bid.phase is :holding(_) and heard.sender > device.id))
  )
}
