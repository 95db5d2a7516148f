// The caller is told whenever a set comes or goes.

part of proved

// A caller that uses a set from gained until lost or released is using just what the device holds.
pub fn events_say_what_a_claim_holds(
  edit device: Device,
  claim_id: ClaimId,
  call: Call,
  now: MonotonicTime,
) -> Bool {
  claim result

  had = device.held_names(claim_id)
  spec before = device.bids
  spec timing = device.pacer.timing
  output = perform(edit device, call, now)
  has = device.held_names(claim_id)
  spec after = device.bids
  spec events = output.events
  prove if call is :tick {
    every event in events {
      if event.change is :gained {
        any gain in rules.gains(before, timing, now) { gain == event }
      }
    }
  }

  prove if call is :tick {
    every event in events {
      if event.change is :gained {
        any was in before {
          rules.has_earned(was, timing, now) and event == rules.event_for(was, :gained)
        }
      }
    }
  }

  prove if call is :tick {
    every was in before {
      if rules.has_earned(was, timing, now) {
        any gain in rules.gains(before, timing, now) { gain.claim_id == was.id }
      }
    }
  }

  prove every was in before {
    if was.phase is :holding(_) {
      holds(after, was.id, was.set.names) or mentions(events, was.id)
    }
  } by {
    cases call
  }

  (has == had or output.events.any(event => event.claim_id == claim_id))
    and output.events.all(event => event.claim_id != claim_id or is_true(event, had, has))
}

spec fn holds(bids: [Bid], id: ClaimId, names: [Text]) -> Bool {
  any bid in bids {
    bid.id == id and bid.phase is :holding(_) and bid.set.names == names
  }
}

spec fn mentions(events: [Event], id: ClaimId) -> Bool {
  any event in events { event.claim_id == id }
}

fn is_true(event: Event, had: List<Text>?, has: List<Text>?) -> Bool {
  match event.change {
    :gained => had is none and has == event.names
    :lost | :released => had == event.names and has is none
    :gave_up => had is none and has is none
  }
}
