// Two rivals that hear each other pick the same winner.

part of proved

// Two devices want or hold a name, and each hears what the other sends for it. They agree on the
// winner, whose bid is untouched. The other neither holds the name nor is about to probe for it.
// That's so however many probes each has sent, even none.
pub fn two_devices_pick_the_same_winner(
  edit first: Device,
  edit second: Device,
  at: [Size; 2],
  times: [MonotonicTime; 2],
) {
  proved require first.id != second.id and at[0] < first.bids.size and at[1] < second.bids.size
  proved require rules.is_active(first.bids[at[0]]) and rules.is_active(second.bids[at[1]])
  proved require rules.share_a_name(first.bids[at[0]].set.names, second.bids[at[1]].set.names)

  spec first_before = (old first).bids[at[0]]
  spec second_before = (old second).bids[at[1]]

  claim first.bids.size == old first.bids.size and second.bids.size == old second.bids.size
  claim if rules.gives_way(first_before, first.id, next_message(second_before, second.id)) {
    has_given_way(first, at[0], times[0]) and identical(second.bids[at[1]], second_before)
  } else {
    has_given_way(second, at[1], times[1]) and identical(first.bids[at[0]], first_before)
  }

  from_first = next_message(first.bids[at[0]], first.id)
  from_second = next_message(second.bids[at[1]], second.id)
  _ = first.hear(from_second, times[0])
  _ = second.hear(from_first, times[1])
}

fn next_message(bid: Bid, sender: DeviceId) -> Message {
  kind: Kind = if bid.phase is :holding(_) { :announcement } else { :probe }
  Message { sender, kind, names: bid.set.names }
}

spec fn has_given_way(device: Device, at: Size, now: MonotonicTime) -> Bool {
  device.bids.get(at) is some(bid)
    and (bid.phase is :choosing
      or (bid.phase is :probing(0) and bid.due >= now + device.pacer.timing.deferral))
}
