// Lets devices on a shared channel claim unique names, without a server.
//
// A Device does no input or output. Tell it what it overhears and what time it is, send the
// broadcasts that it returns, and act on its events.

pub module

must only panic explicitly

import random
import unicode
import ./alternatives { Alternatives }
import ./bid as bids { Bid }
import ./contest { Contender }
import ./directory as directories { Directory }
import ./messages
import ./name_set { NameSet }
import ./output as outputs { report }
import ./pacer { Pacer }
import ./rules
import ./timing as timings

pub type Change = outputs.Change
pub type ClaimId = bids.ClaimId
pub type DeviceId = messages.DeviceId
pub type Entry = directories.Entry
pub type Event = outputs.Event
pub type Kind = messages.Kind
pub type Message = messages.Message
pub type Output = outputs.Output
pub type Rename = alternatives.Rename
pub type Timing = timings.Timing

// The usual way to rename: "Kitchen (2)", "Kitchen (3)" and so on. Whitespace around the name is
// dropped, since comparing names only ignores it at the ends.
pub fn numbered(name: Str, attempt: Int) -> Text? { "{unicode.trim(name)} ({attempt})" }

pub type Device {
  pub readonly id: DeviceId,
  internal readonly pacer: Pacer,
  internal readonly bids: List<Bid>,
  internal readonly directory: Directory,
  claims_made: Int,
}
  // No two claims ever get the same id.
  claim every bid in @bids { Int(bid.id) < @claims_made }
  claim rules.ids_differ(@bids)

  // A device ignores its own probes, so its claims mustn't compete for a name.
  claim rules.names_differ(@bids)

  // A claim that has given up doesn't linger.
  claim every bid in @bids { bid.phase is not :exhausted }

  // A holder neither floods the channel with announcements, nor lets a merge go unnoticed.
  claim every bid in @bids {
    if bid.phase is :holding(routine) {
      @pacer.timing.announce_interval <= routine.wait <= @pacer.timing.max_announce_interval
    }
  }

  // Only a message adds to the conflicts, and only time makes a device forget them.
  claim every pub method except [hear] { rules.keeps_conflicts(old @pacer, @pacer) }
  claim every pub method { @id == old @id and @claims_made >= old @claims_made }
  claim every pub method except [hear, rejoin] { identical(@directory, old @directory) }

// The generator only spreads probes out in time, so it needn't be secret.
pub fn Device.new(take id: DeviceId, take rng: random.Rng, timing: Timing = Timing {}) -> Device {
  claim result.id == old id and result.pacer.timing == timing
  claim result.bids.is_empty() and result.pacer.conflicts == 0
  claim result.directory.listings.is_empty()

  Device { id, pacer: Pacer(timing, rng), bids: [], directory: Directory(), claims_made: 0 }
}

// Starts to claim a set of related names. Don't use them until an event says that they're gained.
//
// To keep the same names after a restart, pass the last that were gained as remembered, and they're
// tried before the preferred ones. They're ignored unless there's one for each preferred name, and
// also if they're just the preferred names, or give one name to two that differ. Leave them out if
// the preferred names have changed since, or the old names will be gained again.
pub fn Device.claim(
  edit self,
  preferred: [Text],
  take rename: Rename,
  now: MonotonicTime,
  remembered: [Text] = [],
) -> ClaimId {
  require not preferred.is_empty()

  // It adds a bid that has made no progress, under a new id, and leaves the others alone.
  claim Int(result) == old @claims_made
  claim @bids.size == old @bids.size + 1 and identical(@bids[..old @bids.size], old @bids)
  claim rules.is_new(@bids[old @bids.size], result, preferred, remembered, now)
  claim identical(@bids[old @bids.size].alternatives.rename, old rename)

  id = ClaimId(@claims_made)
  @claims_made += 1
  @bids.push(Bid(id, Alternatives(preferred, remembered, rename), now))
  id
}

// Takes in a message from the channel, which may be this device's own.
pub fn Device.hear(edit self, message: Message, now: MonotonicTime) -> Output {
  // An echo changes nothing.
  claim if message.sender == @id { identical(self, old self) and result == Output {} }

  spec before = old @bids
  spec timing = old @pacer.timing

  // The bids that meet a stronger rival give way, those that are held answer a roll call, and the
  // rest are untouched.
  claim @bids.size == before.size
  claim every i, bid in before {
    rules.has_heard(bid, @bids[i], @id, message, old @pacer, now)
  }

  // A challenge to a held set is always answered, and so is a weaker probe after a set's last. The
  // caller is told of each set that's lost.
  claim result.broadcasts == before.flat_map(bid => rules.answers(bid, @id, message, timing))
  claim result.events == before.flat_map(bid => rules.losses(bid, @id, message))

  // Each set that gives way to a holder is a conflict, whether or not it was held.
  claim rules.has_counted(old @pacer, @pacer, rules.conflicts(before, @id, message), now)

  // The directory takes the sender at its word.
  spec listings = old @directory.listings

  claim message.sender == @id or match message.kind {
    :announcement =>
      rules.has_recorded(listings, @directory.listings, message.sender, message.names, timing, now)
    :probe | :goodbye =>
      rules.has_withdrawn(listings, @directory.listings, message.sender, message.names)
    :roll_call => identical(@directory, old @directory)
  }

  if message.sender == @id { return Output {} }

  match message.kind {
    :probe => {
      names = NameSet(message.names)
      @directory.withdraw(message.sender, names)
      @meet_rival(Contender { device: message.sender, is_holder: false }, names, now)
    }
    :announcement => {
      names = NameSet(message.names)
      @directory.record(message.sender, names, @pacer.timing, now)
      @meet_rival(Contender { device: message.sender, is_holder: true }, names, now)
    }
    :goodbye => {
      @directory.withdraw(message.sender, NameSet(message.names))
      Output {}
    }
    :roll_call => {
      for edit bid in @bids { bid.announce_soon(edit @pacer, now) }
      Output {}
    }
  }
}

// Has each bid react to another device that wants or holds these names.
fn Device.meet_rival(edit self, rival: Contender, names: NameSet, now: MonotonicTime) -> Output {
  proved require rival.device != @id

  spec before = old @bids
  spec timing = old @pacer.timing
  spec message = rules.message_from(rival, names)

  claim @id == old @id and @claims_made == old @claims_made and @bids.size == before.size
  claim every i, bid in before {
    rules.is_fair_outcome(bid, @bids[i], @id, message, old @pacer, now)
  }

  claim result.broadcasts == before.flat_map(bid => rules.answers(bid, @id, message, timing))
  claim result.events == before.flat_map(bid => rules.losses(bid, @id, message))
  claim rules.has_counted(old @pacer, @pacer, rules.conflicts(before, @id, message), now)

  var output = Output {}
  for done, edit bid in @bids {
    spec seen = before[..done]

    invariant every i in 0..done {
      rules.is_fair_outcome(before[i], @bids[i], @id, message, old @pacer, now)
    }

    invariant output.broadcasts == seen.flat_map(each => rules.answers(each, @id, message, timing))
    invariant output.events == seen.flat_map(each => rules.losses(each, @id, message))
    invariant rules.has_counted(old @pacer, @pacer, rules.conflicts(seen, @id, message), now)

    prove identical(bid, before[done])
    prove bid.set.overlaps(names) == rules.share_a_name(bid.set.names, message.names)
    prove identical(before[..done + 1], seen + [bid])
    spec earlier = output
    if bid.meet(@id, rival, names, edit @pacer, now) is some(action) {
      report(edit output, @id, bid, action)
    }

    prove output.broadcasts
      == earlier.broadcasts + rules.answers(before[done], @id, message, timing)
    prove output.events == earlier.events + rules.losses(before[done], @id, message)
  }

  output
}

// Does whatever has come due. It's harmless to call this early or late, but first pass every
// message that has arrived to hear, since silence is taken for consent.
pub fn Device.tick(edit self, now: MonotonicTime) -> Output {
  spec before = old @bids
  spec timing = old @pacer.timing

  // Each bid that's due takes one step, and a claim only ends if it says that it gave up.
  claim every bid in @bids {
    any was in before { rules.has_ticked(was, bid, old @pacer, now) }
  }

  claim every was in before {
    rules.has_claim(@bids, was.id) != rules.has_given_up(result.events, was.id)
  }

  // Each probe that's counted is broadcast with its whole set, and so is each announcement.
  claim result.broadcasts == rules.sent_for(@bids, before, @id, now)

  // A set is reported as gained, whole and once, just when its probes and waits are complete.
  claim result.events.filter(event => event.change is :gained) == rules.gains(before, timing, now)
  claim every event in result.events {
    event.change is :gained or rules.is_giving_up(event, before, now)
  }

  var output = Output {}
  if @bids.any(bid => bid.needs_names(now)) { @choose_names(now, edit output) }

  spec chosen = @bids
  spec given_up = output.events
  prove every bid in chosen {
    any was in before { rules.has_chosen(was, bid, old @pacer, now) }
  }

  prove rules.gains(chosen, timing, now) == rules.gains(before, timing, now)
  for done, edit bid in @bids {
    invariant every i in 0..done { rules.has_stepped(chosen[i], @bids[i], timing, now) }
    invariant output.broadcasts == rules.sent_for(@bids[..done], before, @id, now)
    invariant output.events == given_up + rules.gains(chosen[..done], timing, now)

    spec earlier = @bids[..done]
    prove rules.was_due(bid.id, before, now) or now < bid.due
    prove if now < bid.due and bid.phase is not :probing(0) | :choosing {
      not rules.was_due(bid.id, before, now)
    }

    if bid.tick(@pacer.timing, now) is some(action) { report(edit output, @id, bid, action) }
    prove identical(@bids[..done + 1], earlier + [bid])
  }

  output
}

fn Device.choose_names(edit self, now: MonotonicTime, edit output: Output) {
  proved require output.broadcasts.is_empty() and output.events.is_empty()

  spec before = old @bids

  claim @id == old @id and @claims_made == old @claims_made
  claim rules.keeps_conflicts(old @pacer, @pacer)
  claim every bid in @bids {
    any was in before { rules.has_chosen(was, bid, old @pacer, now) }
  }

  claim every was in before {
    rules.has_claim(@bids, was.id) != rules.has_given_up(output.events, was.id)
  }

  claim output.broadcasts.is_empty()
  claim every event in output.events { rules.is_giving_up(event, before, now) }
  claim rules.gains(@bids, @pacer.timing, now) == rules.gains(before, @pacer.timing, now)

  var in_use = Set<Text>()
  for done, bid in @bids {
    invariant every i in 0..done { rules.is_in_use(@bids[i], in_use) }

    if bid.is_active() { in_use.add_all(bid.set.keys) }
  }

  for done, edit bid in @bids {
    invariant rules.keeps_conflicts(old @pacer, @pacer)
    invariant every i in 0..done { rules.has_chosen(before[i], @bids[i], old @pacer, now) }
    invariant every each in @bids { rules.is_in_use(each, in_use) }
    invariant rules.names_differ(@bids)
    invariant output.broadcasts.is_empty()
    invariant every event in output.events { rules.is_giving_up(event, before, now) }
    invariant every i, was in before {
      rules.has_given_up(output.events, was.id) == (i < done and @bids[i].phase is :exhausted)
    }

    spec earlier = @bids
    spec taken = in_use
    if bid.choose(edit in_use, @directory, edit @pacer, now) is some(action) {
      report(edit output, @id, bid, action)
    }

    proof rules.a_choice_keeps_names_apart(earlier, @bids, done, taken)
  }

  proof rules.gains_are_kept(before, @bids, @pacer.timing, now)
  @bids.retain(bid => bid.phase is not :exhausted)
}

// Ends a claim. If it holds no names, or has already ended, there's nothing to report.
pub fn Device.release(edit self, claim_id: ClaimId) -> Output {
  spec held = (old @bids).filter(bid => bid.id == claim_id and bid.phase is :holding(_))

  // Only this claim ends, and if it held its names then the channel and the caller are told.
  claim identical(@bids, (old @bids).filter(bid => bid.id != claim_id))
  claim result.broadcasts == held.map(bid => rules.message_for(bid, @id, :goodbye))
  claim result.events == held.map(bid => rules.event_for(bid, :released))

  var output = Output {}
  index = @bids.find_where(each => each.id == claim_id) else return output
  bid = @bids.remove(index)
  if bid.is_held() { report(edit output, @id, bid, :release) }
  output
}

// Call this when the device joins another network, or may have missed messages while it slept or
// its link was down. It loses its names and probes for them as a newcomer, so that it doesn't take
// one from a device that's using it. It also empties its directory.
pub fn Device.rejoin(edit self, now: MonotonicTime) -> Output {
  spec held = (old @bids).filter(bid => bid.phase is :holding(_))

  // No earlier probe counts, and the new ones wait out any slowdown.
  claim @bids.size == old @bids.size
  claim every i, bid in old @bids { rules.has_started_over(bid, @bids[i], old @pacer, now) }

  // The channel and the caller are told of each set that was held.
  claim result.broadcasts == held.map(bid => rules.message_for(bid, @id, :goodbye))
  claim result.events == held.map(bid => rules.event_for(bid, :lost))

  claim @directory.listings.is_empty()

  @directory = Directory()
  var output = Output {}
  for edit bid in @bids {
    if bid.reprobe(edit @pacer, now) is some(action) { report(edit output, @id, bid, action) }
  }

  output
}

// Asks the other devices to announce their sets soon, which fills the directory. Call it at
// start-up, and after rejoin.
pub fn Device.roll_call(self) -> Output {
  Output { broadcasts: [Message { sender: @id, kind: :roll_call, names: [] }] }
}

// When to call tick next, or none if the device has no claims. Any call that edits it may change
// this.
pub fn Device.next_tick(self) -> MonotonicTime? {
  claim (result is none) == @bids.is_empty()
  claim if result is some(due) {
    @bids.all(bid => due <= bid.due) and @bids.any(bid => due == bid.due)
  }

  @bids.min_by(bid => bid.due)?.due
}

// The names that a claim may use right now, or none if it has none.
pub fn Device.held_names(self, claim_id: ClaimId) -> List<Text>? {
  claim (result is not none) == @bids.any(bid => bid.id == claim_id and bid.is_held())
  claim if result is some(names) {
    any bid in @bids {
      bid.id == claim_id and bid.phase is :holding(_) and bid.set.names == names
    }
  }

  bid = try @bids.first_where(each => each.id == claim_id and each.is_held())
  bid.set.names
}

// The sets that other devices hold, as far as this one has heard, sorted by id and then by first
// name.
pub fn Device.entries(self, now: MonotonicTime) -> List<Entry> {
  claim rules.lists_the_live(result, @directory.listings, now)

  @directory.entries(now)
}

// This device if it holds the name, or else the listed holder whose announcement of it was passed
// to hear last, if there is one.
pub fn Device.holder_of(self, name: Str, now: MonotonicTime) -> DeviceId? {
  spec wanted = unicode.name_key(name)

  claim if @bids.any(bid => bid.phase is :holding(_) and rules.has_key(bid.set.names, wanted)) {
    result == @id
  } else {
    rules.is_last_heard(result, @directory.listings, wanted, now)
  }

  key = unicode.name_key(name)
  if @bids.any(bid => bid.is_held() and bid.set.keys.has(key)) { return @id }

  @directory.holder_of(key, now)
}
