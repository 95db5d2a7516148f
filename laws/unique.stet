// Two devices that hear each other's probes never hold the same name.

part of proved

// Each probe that a tick returns reaches the other device, and its answers come back, before the
// next call. Any other message may be lost or late, since the calls can pass either device any
// message or none. Nothing depends on their timings, or on when they tick.
pub fn two_devices_never_hold_the_same_name(
  edit first: Device,
  edit second: Device,
  calls: [(Bool, Call, MonotonicTime)],
) {
  proved require first.id != second.id and second.bids.is_empty()

  claim every ours in first.bids {
    every theirs in second.bids {
      if ours.phase is :holding(_) and theirs.phase is :holding(_) {
        not rules.share_a_name(ours.set.names, theirs.set.names)
      }
    }
  }

  for (is_for_first, call, now) in calls {
    invariant first.id != second.id and are_apart(first, second)

    if is_for_first {
      perform_within_earshot(edit first, edit second, call, now)
    } else {
      perform_within_earshot(edit second, edit first, call, now)
    }
  }
}

// Whether a bid holds its names, or would gain them without another probe.
spec fn is_past_asking(bid: Bid, timing: Timing) -> Bool {
  bid.phase is :holding(_) or (bid.phase is :probing(sent) and sent >= timing.probe_count)
}

spec fn collide(device: Device, ours: Bid, rival: Device, theirs: Bid) -> Bool {
  is_past_asking(ours, device.pacer.timing)
    and is_past_asking(theirs, rival.pacer.timing)
    and rules.share_a_name(ours.set.names, theirs.set.names)
}

spec fn are_apart(device: Device, rival: Device) -> Bool {
  every ours in device.bids {
    every theirs in rival.bids { not collide(device, ours, rival, theirs) }
  }
}

// Whether it's the same device, and none of its bids has come any closer to its names.
spec fn has_not_advanced(before: Device, after: Device) -> Bool {
  after.id == before.id
    and after.pacer.timing == before.pacer.timing
    and after.bids.size == before.bids.size
    and every i, bid in after.bids {
      (rules.keeps_names(before.bids[i], bid) and bid.phase == before.bids[i].phase)
        or not is_past_asking(bid, after.pacer.timing)
    }
}

fn perform_within_earshot(edit device: Device, edit rival: Device, call: Call, now: MonotonicTime) {
  proved require device.id != rival.id and are_apart(device, rival)

  claim device.id != rival.id and are_apart(device, rival)

  if call is not :tick {
    _ = perform(edit device, call, now)
    return
  }

  broadcasts = device.tick(now).broadcasts
  for done, sent in broadcasts {
    invariant device.id != rival.id

    // Two bids only collide while the last probe for one of them is on its way.
    invariant every ours in device.bids {
      every theirs in rival.bids {
        if collide(device, ours, rival, theirs) {
          ours.phase is :probing(_)
            and broadcasts[done..].has(rules.message_for(ours, device.id, :probe))
        }
      }
    }

    if sent.kind is :probe { ask(edit device, edit rival, sent, now) }
  }
}

// A probe and its answers settle every collision over its names.
fn ask(edit device: Device, edit rival: Device, probe: Message, now: MonotonicTime) {
  proved require device.id != rival.id

  claim has_not_advanced(old device, device) and has_not_advanced(old rival, rival)
  claim every ours in device.bids {
    if ours.phase is :probing(_) and probe == rules.message_for(ours, device.id, :probe) {
      every theirs in rival.bids { not collide(device, ours, rival, theirs) }
    }
  }

  answers = rival.hear(probe, now).broadcasts
  hear_all(edit device, answers, now)
}

fn hear_all(edit device: Device, inbox: [Message], now: MonotonicTime) {
  claim has_not_advanced(old device, device)
  claim every bid in device.bids {
    if is_past_asking(bid, device.pacer.timing) {
      every heard in inbox { not rules.gives_way(bid, device.id, heard) }
    }
  }

  for done, message in inbox {
    invariant every bid in device.bids {
      if is_past_asking(bid, device.pacer.timing) {
        every i in 0..done { not rules.gives_way(bid, device.id, inbox[i]) }
      }
    }

    _ = device.hear(message, now)
  }
}
