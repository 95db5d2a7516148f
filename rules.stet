// The words that the package's claims are written in. They read fields and call none of its
// code, so that a slip in that code can't change what's claimed of it.
//
// For the same reason, claims here and beside the code give each limit as a bare number, and never
// by the code's constant. 10 is the unusable sets in a row that end the alternatives, with 9 and 11
// as the ends of ranges of ten. 1000 is how far a claim looks ahead, and 10_000 the directory's
// size. Changing a limit means changing both.

part proofs/rules

import unicode
import ./alternatives { Alternatives }
import ./bid { Bid, ClaimId, Routine }
import ./contest { Contender }
import ./directory { Entry, Listing }
import ./messages { DeviceId, Kind, Message }
import ./name_set { NameSet }
import ./output { Change, Event }
import ./pacer { Pacer }
import ./timing { Timing }

pub spec fn share_a_name(ours: [Text], theirs: [Text]) -> Bool {
  opaque

  any one in ours {
    any other in theirs { unicode.name_key(one) == unicode.name_key(other) }
  }
}

// Whether two sets have the same name in each place.
pub spec fn are_the_same(ours: [Text], theirs: [Text]) -> Bool {
  ours.size == theirs.size
    and every i, name in ours { unicode.name_key(name) == unicode.name_key(theirs[i]) }
}

// Whether names that differ in the preferred set also differ in the same places of another.
pub spec fn keeps_apart(preferred: [Text], names: [Text]) -> Bool {
  opaque

  names.size == preferred.size and every i in 0..names.size {
    every j in 0..i {
      if unicode.name_key(preferred[i]) != unicode.name_key(preferred[j]) {
        unicode.name_key(names[i]) != unicode.name_key(names[j])
      }
    }
  }
}

// Whether remembered names could stand in for the preferred ones, and aren't just those.
pub spec fn is_worth_trying(preferred: [Text], remembered: [Text]) -> Bool {
  remembered.size == preferred.size
    and keeps_apart(preferred, remembered)
    and any i, name in preferred { unicode.name_key(name) != unicode.name_key(remembered[i]) }
}

pub spec fn message_for(bid: Bid, sender: DeviceId, kind: Kind) -> Message {
  Message { sender, kind, names: bid.set.names }
}

pub spec fn event_for(bid: Bid, change: Change) -> Event {
  Event { claim_id: bid.id, change, names: bid.set.names }
}

pub spec fn is_same_claim(before: Bid, after: Bid) -> Bool {
  after.id == before.id
    and after.alternatives.preferred == before.alternatives.preferred
    and after.alternatives.remembered == before.alternatives.remembered
    and identical(after.alternatives.rename, before.alternatives.rename)
}

// Whether two bids are for the same claim, and the second has got further through its alternatives,
// or has made its one return to those that it skipped.
pub spec fn has_moved_on(before: Bid, after: Bid) -> Bool {
  is_same_claim(before, after)
    and match (before.alternatives.skipping, after.alternatives.skipping) {
      (:since(first), :gone_back) => latest_attempt(after.alternatives) >= first
      (:gone_back, :not_yet | :since(_)) => false
      else => is_further(after.alternatives, before.alternatives)
    }
}

// Whether two bids are for the same claim, and have got to the same names.
pub spec fn keeps_names(before: Bid, after: Bid) -> Bool {
  after.id == before.id
    and identical(after.set, before.set)
    and identical(after.alternatives, before.alternatives)
}

pub spec fn ids_differ(bids: [Bid]) -> Bool {
  every i in 0..bids.size {
    every j in 0..i { bids[i].id != bids[j].id }
  }
}

pub spec fn is_active(bid: Bid) -> Bool { bid.phase is :probing(_) | :holding(_) }

// Whether each name is probed for or held by one bid at most.
pub spec fn names_differ(bids: [Bid]) -> Bool {
  every i in 0..bids.size {
    every j in 0..bids.size {
      if i != j and is_active(bids[i]) and is_active(bids[j]) {
        not share_a_name(bids[i].set.names, bids[j].set.names)
      }
    }
  }
}

pub spec fn is_in_use(bid: Bid, in_use: Set<Text>) -> Bool {
  if is_active(bid) {
    every key in bid.set.keys { in_use.has(key) }
  } else {
    true
  }
}

// A claim's alternatives

// The number of the latest alternative, or the one before the first if there's been none.
pub spec fn latest_attempt(sets: Alternatives) -> Int {
  if sets.position is :renamed(attempt) { attempt } else { 1 }
}

pub spec fn is_further(after: Alternatives, before: Alternatives) -> Bool {
  match after.position {
    :not_started => false
    :remembered => before.position is :not_started
    :preferred => before.position is :not_started | :remembered
    :renamed(attempt) => attempt > latest_attempt(before)
  }
}

// Whether these are the names of the latest set, each in its place.
pub spec fn offers(sets: Alternatives, names: [Text]) -> Bool {
  match sets.position {
    :not_started => false
    :remembered => sets.remembered == names
    :preferred => sets.preferred == names
    :renamed(attempt) => renames_to(sets, attempt, names)
  }
}

// Whether an attempt gives just these names, spelled this way.
pub spec fn renames_to(sets: Alternatives, attempt: Int, names: [Text]) -> Bool {
  1 < attempt <= Int.max_value()
    and names.size == sets.preferred.size
    and every i, name in sets.preferred { sets.rename(name, attempt) == names[i] }
}

pub spec fn has_no_names(sets: Alternatives, attempt: Int) -> Bool {
  1 < attempt <= Int.max_value()
    and any name in sets.preferred { sets.rename(name, attempt) is none }
}

// Whether an attempt gives one name for two preferred names that differ.
pub spec fn is_unusable(sets: Alternatives, attempt: Int) -> Bool {
  1 < attempt <= Int.max_value() and any one in sets.preferred {
    any other in sets.preferred {
      unicode.name_key(one) != unicode.name_key(other)
        and sets.rename(one, attempt) is some(first)
        and sets.rename(other, attempt) is some(second)
        and unicode.name_key(first) == unicode.name_key(second)
    }
  }
}

// The last attempt that the claim has got to without the directory's help.
spec fn reached(sets: Alternatives) -> Int {
  if sets.skipping is :since(first) { first - 1 } else { latest_attempt(sets) }
}

// Whether the device can tell by itself that an attempt is no good.
spec fn is_ruled_out(sets: Alternatives, attempt: Int, in_use: Set<Text>) -> Bool {
  if is_unusable(sets, attempt) { return true }

  1 < attempt <= Int.max_value() and any name in sets.preferred {
    sets.rename(name, attempt) is some(renamed) and in_use.has(unicode.name_key(renamed))
  }
}

// Whether the latest attempt has no names, or is the tenth unusable one in a row.
spec fn has_run_out(sets: Alternatives) -> Bool {
  latest = latest_attempt(sets)
  has_no_names(sets, latest)
    or every attempt in latest - 9..latest + 1 { is_unusable(sets, attempt) }
}

// On the way to the next set, only unusable attempts are passed over, and only the tenth of them or
// the caller's function ends the search.
pub spec fn has_taken_next(before: Alternatives, after: Alternatives, next: NameSet?) -> Bool {
  start = latest_attempt(before)
  end = latest_attempt(after)
  has_reason_to_stop = if next is some(set) {
    offers(after, set.names) and keeps_apart(after.preferred, set.names)
  } else {
    (end == start + 10 and is_unusable(after, end)) or has_no_names(after, end)
  }

  is_further(after, before)
    and end <= start + 10
    and has_reason_to_stop
    and every passed in start + 1..end { is_unusable(after, passed) }
}

// Whether the next usable attempt gives the same names as these, place by place.
spec fn is_about_to_repeat(sets: Alternatives, names: [Text]) -> Bool {
  latest = latest_attempt(sets)
  any next in latest + 1..latest + 11 {
    gives(sets, next, names) and every between in latest + 1..next { is_unusable(sets, between) }
  }
}

// Whether an attempt gives these names, however they're spelled.
spec fn gives(sets: Alternatives, attempt: Int, names: [Text]) -> Bool {
  1 < attempt <= Int.max_value()
    and names.size == sets.preferred.size
    and every i, name in sets.preferred {
      sets.rename(name, attempt) is some(renamed)
        and unicode.name_key(renamed) == unicode.name_key(names[i])
    }
}

// Choosing names

// Whether in_use has kept its keys, and gained those of any set that the bid picked, all as new
// ones.
pub spec fn has_reserved(
  before: Bid,
  after: Bid,
  was_in_use: Set<Text>,
  in_use: Set<Text>,
) -> Bool {
  has_picked = is_active(after) and not is_active(before)
  (every key in was_in_use { in_use.has(key) })
    and (not has_picked
      or every key in after.set.keys { in_use.has(key) and not was_in_use.has(key) })
}

// A bid picks the remembered set first and the preferred one next, whatever the directory lists.
// Only a name in use on the device takes it past either.
pub spec fn has_started_in_order(
  before: Bid,
  after: Bid,
  in_use: Set<Text>,
  is_picked: Bool,
) -> Bool {
  start = before.alternatives
  end = after.alternatives.position
  if start.position is :not_started
      and start.remembered is some(names)
      and are_free(names, in_use) {
    return is_picked and after.set.names == names and end is :remembered
  }

  if start.position is :not_started | :remembered and are_free(start.preferred, in_use) {
    return is_picked and after.set.names == start.preferred and end is :preferred
  }

  true
}

spec fn are_free(names: [Text], in_use: Set<Text>) -> Bool {
  every name in names { not in_use.has(unicode.name_key(name)) }
}

// Whether each alternative that the bid has left for good was ruled out by the device itself. That
// includes the latest, unless the bid has settled on it, by picking it or by giving up there.
pub spec fn has_missed_nothing(
  before: Bid,
  after: Bid,
  in_use: Set<Text>,
  is_settled: Bool,
) -> Bool {
  every attempt in reached(before.alternatives) + 1..reached(after.alternatives) + 1 {
    is_ruled_out(after.alternatives, attempt, in_use)
      or (attempt == latest_attempt(after.alternatives) and is_settled)
  }
}

// Whether a bid is about to be offered its set again, with a skipped alternative still untried.
pub spec fn would_insist(bid: Bid) -> Bool {
  bid.alternatives.skipping is :since(_) and is_about_to_repeat(bid.alternatives, bid.set.names)
}

// Whether a bid has no more alternatives, and no skipped one to go back to.
pub spec fn has_nothing_left(bid: Bid) -> Bool {
  bid.alternatives.skipping is not :since(_) and has_run_out(bid.alternatives)
}

// Slowing down

// This isn't a spec function, since the laws call it too.
pub fn slowed_wait(timing: Timing) -> Duration {
  probes = timing.probe_interval * timing.probe_count + timing.probe_interval
  max(timing.slowdown, timing.deferral + timing.max_jitter + probes)
}

// The least that a round of probes has to wait, if it's scheduled now.
pub spec fn enforced_wait(pacer: Pacer, now: MonotonicTime) -> Duration {
  is_slowed = pacer.conflicts >= pacer.timing.conflict_limit and now < pacer.forget_at
  if is_slowed { slowed_wait(pacer.timing) } else { 0s }
}

pub spec fn keeps_conflicts(before: Pacer, after: Pacer) -> Bool {
  after.timing == before.timing
    and after.conflicts == before.conflicts
    and after.forget_at == before.forget_at
}

// Whether the pacer has added this many conflicts to its row, and forgotten none early.
pub spec fn has_counted(before: Pacer, after: Pacer, count: Int, now: MonotonicTime) -> Bool {
  timing = before.timing
  if after.timing != timing { return false }
  if count == 0 { return keeps_conflicts(before, after) }

  // At the clock's very last reading, there's no later time to remember a conflict until.
  if now == MonotonicTime.distant_future() { return after.conflicts >= 1 }

  row = count + if now < before.forget_at { before.conflicts } else { 0 }
  wait = if row >= timing.conflict_limit { slowed_wait(timing) } else { 0s }
  after.conflicts == min(row, timing.conflict_limit)
    and after.forget_at == now + wait + timing.quiet_period
}

// Whether a bid is about to send the first of its probes, at the given time plus any slowdown and
// some jitter. It doesn't cut short a wait that it already has to keep.
pub spec fn is_scheduled(
  bid: Bid,
  start: MonotonicTime,
  not_before: MonotonicTime,
  pacer: Pacer,
  now: MonotonicTime,
) -> Bool {
  earliest = start + enforced_wait(pacer, now)
  latest = earliest + pacer.timing.max_jitter
  bid.phase is :probing(0) and max(not_before, earliest) <= bid.due <= max(not_before, latest)
}

// Claiming and rejoining

pub spec fn is_new(
  bid: Bid,
  id: ClaimId,
  preferred: [Text],
  remembered: [Text],
  now: MonotonicTime,
) -> Bool {
  has_remembered = if is_worth_trying(preferred, remembered) {
    bid.alternatives.remembered == remembered
  } else {
    bid.alternatives.remembered is none
  }

  bid.id == id
    and bid.alternatives.preferred == preferred
    and has_remembered
    and bid.alternatives.position is :not_started
    and bid.phase is :choosing
    and bid.due == now
}

pub spec fn has_started_over(before: Bid, after: Bid, pacer: Pacer, now: MonotonicTime) -> Bool {
  match before.phase {
    :probing(_) => keeps_names(before, after) and is_scheduled(after, now, before.due, pacer, now)
    :holding(_) => keeps_names(before, after) and is_scheduled(after, now, now, pacer, now)
    :choosing | :exhausted => identical(after, before)
  }
}

// Hearing a message

// Another device's roll call is answered. Any other message only affects a bid that gives way to
// it.
pub spec fn has_heard(
  before: Bid,
  after: Bid,
  device: DeviceId,
  heard: Message,
  pacer: Pacer,
  now: MonotonicTime,
) -> Bool {
  if heard.kind is :roll_call and heard.sender != device {
    has_answered_roll_call(before, after, pacer.timing, now)
  } else {
    is_fair_outcome(before, after, device, heard, pacer, now)
  }
}

// The message that shows a rival to want or hold a set.
pub spec fn message_from(rival: Contender, set: NameSet) -> Message {
  kind: Kind = if rival.is_holder { :announcement } else { :probe }
  Message { sender: rival.device, kind, names: set.names }
}

// Whether another device wants or holds one of the bid's names.
pub spec fn is_challenged(bid: Bid, device: DeviceId, heard: Message) -> Bool {
  heard.sender != device
    and heard.kind is :probe | :announcement
    and share_a_name(bid.set.names, heard.names)
}

pub spec fn gives_way(bid: Bid, device: DeviceId, heard: Message) -> Bool {
  is_challenged(bid, device, heard) and match bid.phase {
    :probing(_) => heard.kind is :announcement or heard.sender > device
    :holding(_) => heard.kind is :announcement and heard.sender > device
    :choosing | :exhausted => false
  }
}

// A bid that gives way to a holder looks for other names. One that gives way to a probe starts its
// count again after a wait, even if it hasn't sent a probe yet. Any other is untouched.
pub spec fn is_fair_outcome(
  before: Bid,
  after: Bid,
  device: DeviceId,
  heard: Message,
  pacer: Pacer,
  now: MonotonicTime,
) -> Bool {
  if not gives_way(before, device, heard) { return identical(after, before) }
  if not keeps_names(before, after) { return false }
  if heard.kind is :announcement { return after.phase is :choosing and after.due == now }
  is_scheduled(after, now + pacer.timing.deferral, before.due, pacer, now)
}

// A roll call changes nothing but when a held set is next announced, and never puts that off.
pub spec fn has_answered_roll_call(
  before: Bid,
  after: Bid,
  timing: Timing,
  now: MonotonicTime,
) -> Bool {
  :holding(routine) = before.phase else return identical(after, before)
  earliest = routine.sent_at + timing.announce_interval
  keeps_names(before, after)
    and after.phase == before.phase
    and after.due >= min(before.due, max(now, earliest))
    and after.due <= min(before.due, max(now + timing.max_jitter, earliest))
}

pub spec fn answers(bid: Bid, device: DeviceId, heard: Message, timing: Timing) -> [Message] {
  if not is_challenged(bid, device, heard) { return [] }

  wins = not gives_way(bid, device, heard)
  match bid.phase {
    :holding(_) => [message_for(bid, device, if wins { :announcement } else { :goodbye })]
    :probing(sent) if wins and sent >= timing.probe_count => [message_for(bid, device, :probe)]
    else => []
  }
}

pub spec fn losses(bid: Bid, device: DeviceId, heard: Message) -> [Event] {
  if bid.phase is :holding(_) and gives_way(bid, device, heard) {
    [event_for(bid, :lost)]
  } else {
    []
  }
}

pub spec fn conflicts(bids: [Bid], device: DeviceId, heard: Message) -> Int {
  bids.count(bid => heard.kind is :announcement and gives_way(bid, device, heard))
}

// The directory

// Whether a message with this sender and these names takes a listing back.
pub spec fn is_withdrawn(listing: Listing, sender: DeviceId, names: [Text]) -> Bool {
  listing.device == sender and share_a_name(listing.set.names, names)
}

pub spec fn has_withdrawn(
  before: Map<Int, Listing>,
  after: Map<Int, Listing>,
  sender: DeviceId,
  names: [Text],
) -> Bool {
  (every serial, listing in after {
    identical(before.get(serial), listing) and not is_withdrawn(listing, sender, names)
  })
    and every serial, listing in before {
      after.has(serial) or is_withdrawn(listing, sender, names)
    }
}

// Whether a listing is the one that an announcement adds, if it's heard now.
pub spec fn is_fresh(
  listing: Listing,
  sender: DeviceId,
  names: [Text],
  timing: Timing,
  now: MonotonicTime,
) -> Bool {
  listing.device == sender
    and listing.set.names == names
    and listing.expires == now + timing.max_announce_interval * 3
}

// An announcement withdraws what it overlaps and adds its own set, with a later serial number than
// any before. Only a full directory drops anything else.
pub spec fn has_recorded(
  before: Map<Int, Listing>,
  after: Map<Int, Listing>,
  sender: DeviceId,
  names: [Text],
  timing: Timing,
  now: MonotonicTime,
) -> Bool {
  is_added = any serial, listing in after {
    is_fresh(listing, sender, names, timing, now)
      and every earlier, _ in before { earlier < serial }
  }

  has_nothing_else = every serial, listing in after {
    is_fresh(listing, sender, names, timing, now)
      or (identical(before.get(serial), listing) and not is_withdrawn(listing, sender, names))
  }

  keeps_the_rest = every serial, listing in before {
    identical(after.get(serial), listing) or is_withdrawn(listing, sender, names)
  }

  (is_added or names.is_empty()) and has_nothing_else and (keeps_the_rest or before.size >= 10_000)
}

pub spec fn is_entry_for(entry: Entry, listing: Listing) -> Bool {
  entry.device == listing.device and entry.names == listing.set.names
}

pub spec fn lists_the_live(
  entries: [Entry],
  listings: Map<Int, Listing>,
  now: MonotonicTime,
) -> Bool {
  has_only_live = every entry in entries {
    any _, listing in listings { now < listing.expires and is_entry_for(entry, listing) }
  }

  has_only_live and every _, listing in listings {
    now >= listing.expires or any entry in entries { is_entry_for(entry, listing) }
  }
}

pub spec fn has_key(names: [Text], key: Text) -> Bool {
  any name in names { unicode.name_key(name) == key }
}

// Whether this is the device of the last live listing with a name, or none if there's no such one.
pub spec fn is_last_heard(
  holder: DeviceId?,
  listings: Map<Int, Listing>,
  key: Text,
  now: MonotonicTime,
) -> Bool {
  device = holder else return every _, listing in listings { not vouches_for(listing, key, now) }
  any last, listing in listings {
    listing.device == device
      and vouches_for(listing, key, now)
      and every serial, other in listings { serial <= last or not vouches_for(other, key, now) }
  }
}

spec fn vouches_for(listing: Listing, key: Text, now: MonotonicTime) -> Bool {
  now < listing.expires and has_key(listing.set.names, key)
}

// Ticking

// A bid that needs names may find some, and send its first probe in the same tick if it has no wait
// to keep. Any other bid takes its next step.
pub spec fn has_ticked(before: Bid, after: Bid, pacer: Pacer, now: MonotonicTime) -> Bool {
  if not needs_names(before, now) { return has_stepped(before, after, pacer.timing, now) }
  if after.phase is not :probing(1) { return has_chosen(before, after, pacer, now) }

  has_moved_on(before, after)
    and enforced_wait(pacer, now) == 0s
    and after.due == now + pacer.timing.probe_interval
}

pub spec fn needs_names(bid: Bid, now: MonotonicTime) -> Bool {
  bid.phase is :choosing and now >= bid.due
}

pub spec fn has_chosen(before: Bid, after: Bid, pacer: Pacer, now: MonotonicTime) -> Bool {
  if not needs_names(before, now) { return identical(after, before) }
  if not has_moved_on(before, after) { return false }

  match after.phase {
    :choosing => after.due == now + pacer.timing.slowdown
    :probing(_) => is_scheduled(after, now, now, pacer, now)
    :holding(_) => false
    :exhausted => true
  }
}

pub spec fn has_stepped(before: Bid, after: Bid, timing: Timing, now: MonotonicTime) -> Bool {
  if now < before.due or before.phase is :choosing | :exhausted { return identical(after, before) }
  if not keeps_names(before, after) { return false }

  if before.phase is :probing(sent) and sent < timing.probe_count {
    return after.phase is :probing(next)
      and next == sent + 1
      and after.due == now + timing.probe_interval
  }

  wait = if before.phase is :holding(last) {
    min(last.wait * 2, timing.max_announce_interval)
  } else {
    timing.announce_interval
  }

  after.phase == :holding(Routine { sent_at: now, wait }) and after.due == now + wait
}

pub spec fn has_claim(bids: [Bid], id: ClaimId) -> Bool {
  any bid in bids { bid.id == id }
}

pub spec fn has_given_up(events: [Event], id: ClaimId) -> Bool {
  any event in events { event.claim_id == id and event.change is :gave_up }
}

pub spec fn is_giving_up(event: Event, before: [Bid], now: MonotonicTime) -> Bool {
  event.change is :gave_up and before.any(bid => bid.id == event.claim_id and needs_names(bid, now))
}

// What a tick has to broadcast, judged by where it has left the bids that were due.
pub spec fn sent_for(
  after: [Bid],
  before: [Bid],
  device: DeviceId,
  now: MonotonicTime,
) -> [Message] {
  after.flat_map(bid => if was_due(bid.id, before, now) { latest_message(bid, device) } else { [] })
}

pub spec fn was_due(id: ClaimId, before: [Bid], now: MonotonicTime) -> Bool {
  any bid in before { bid.id == id and now >= bid.due }
}

pub spec fn latest_message(bid: Bid, device: DeviceId) -> [Message] {
  match bid.phase {
    :probing(0) | :choosing | :exhausted => []
    :probing(_) => [message_for(bid, device, :probe)]
    :holding(_) => [message_for(bid, device, :announcement)]
  }
}

pub spec fn has_earned(bid: Bid, timing: Timing, now: MonotonicTime) -> Bool {
  bid.phase is :probing(sent) and sent >= timing.probe_count and now >= bid.due
}

pub spec fn gains(bids: [Bid], timing: Timing, now: MonotonicTime) -> [Event] {
  bids.flat_map(bid => if has_earned(bid, timing, now) { [event_for(bid, :gained)] } else { [] })
}
