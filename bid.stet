// One device's effort to get and keep one set of names. The set has a single phase, so it can't be
// partly held.

import ./alternatives { Alternatives }
import ./contest { Contender }
import ./directory { Directory }
import ./messages { DeviceId }
import ./name_set { NameSet }
import ./pacer { Pacer }
import ./rules
import ./timing { Timing }

// Refers to a claim, whichever names it ends up with. It only means something to the device that
// returned it.
pub type ClaimId = distinct Int

// A bid is choosing while it has no names to try, and exhausted once there are no more. probing has
// the number of probes sent so far.
pub type Phase = choosing | probing(Int) | holding(Routine) | exhausted

// A held set's latest routine announcement, and the wait after it, which a roll call may cut short.
pub data Routine { sent_at: MonotonicTime, wait: Duration }

// A step that the channel or the caller has to be told about.
pub type Action = probe | gain | announce | lose | release | give_up

pub type Bid {
  pub readonly id: ClaimId,
  pub readonly alternatives: Alternatives,
  pub readonly set: NameSet,
  pub readonly phase: Phase,
  // When the next step is taken.
  pub readonly due: MonotonicTime,
}
  // Renaming never leaves a name out.
  claim @set.names.size == @alternatives.preferred.size
  claim if @phase is :probing(sent) { sent >= 0 }

  // It only probes for or holds names that the caller offered.
  claim if @phase is :probing(_) | :holding(_) { @alternatives.offers(@set.names) }

  // Two things never get one name. That holds in every phase, since any of them may be reported.
  claim rules.keeps_apart(@alternatives.preferred, @set.names)

pub fn Bid.new(id: ClaimId, take alternatives: Alternatives, now: MonotonicTime) -> Bid {
  set = NameSet(alternatives.preferred)
  Bid { id, alternatives, set, phase: :choosing, due: now }
}

pub fn Bid.is_held(self) -> Bool { @phase is :holding(_) }

// Whether the bid is after the names in its set. Otherwise they're only the last that it tried.
pub fn Bid.is_active(self) -> Bool { @phase is :probing(_) | :holding(_) }

pub fn Bid.needs_names(self, now: MonotonicTime) -> Bool { @phase is :choosing and now >= @due }

// Moves on to the next names to try, and adds their keys to those that the device's bids are using.
// It passes over those, since the device ignores its own probes and would never see the clash.
pub fn Bid.choose(
  edit self,
  edit in_use: Set<Text>,
  directory: Directory,
  edit pacer: Pacer,
  now: MonotonicTime,
) -> Action? {
  claim every key in old in_use { in_use.has(key) }
  claim if @is_active() and not (old self).is_active() {
    every key in @set.keys { in_use.has(key) and not (old in_use).has(key) }
  }

  claim rules.has_chosen(old self, self, old pacer, now)

  // It picks the remembered set first and the preferred one next, whatever the directory lists.
  // Only a name in use on the device takes it past either.
  spec start = old @alternatives
  spec picks_remembered = start.attempt < 0 and not start.is_ruled_out(0, old in_use)
  spec picks_preferred =
    start.attempt < 1 and not picks_remembered and not start.is_ruled_out(1, old in_use)

  claim if rules.needs_names(old self, now) and picks_remembered {
    @phase is :probing(0) and start.remembered == @set.names and @alternatives.attempt == 0
  }

  claim if rules.needs_names(old self, now) and picks_preferred {
    @phase is :probing(0) and start.preferred == @set.names and @alternatives.attempt == 1
  }

  // The directory can put an attempt off, but never rules one out, and a bid only gives up when
  // nothing is still put off.
  claim every attempt in (old @alternatives).reached() + 1..@alternatives.reached() + 1 {
    @alternatives.is_ruled_out(attempt, old in_use)
      or (attempt == @alternatives.attempt and @phase is :probing(0) | :exhausted)
  }

  // Nor does it insist on a set while anything is still put off.
  spec would_insist = start.skipping is :since(_) and start.is_about_to_repeat(old @set.names)

  claim if rules.needs_names(old self, now) and would_insist {
    @alternatives.skipping is :gone_back
  }

  claim (result == :give_up) == (@phase is :exhausted and old @phase is not :exhausted)
  claim if result == :give_up {
    @alternatives.reached() == @alternatives.attempt and @alternatives.has_run_out()
  }

  if not @needs_names(now) { return none }

  // An entry may be stale, so what was skipped is tried before the claim gives up or insists.
  var search = @search(in_use)
  prove if start.attempt < 1 < @alternatives.attempt { @alternatives.is_ruled_out(1, in_use) }
  if search is :ran_out and @alternatives.go_back() { search = @search(in_use) }

  match search {
    :picked => {
      if directory.lists_any(@set, now)
          and @alternatives.look_ahead(in_use, directory, now) is some(unlisted) {
        @set = unlisted
      }

      in_use.add_all(@set.keys)
      @phase = :probing(0)
      @due = now + pacer.start_delay(now)
      none
    }
    :paused => {
      @due = now + pacer.timing.slowdown
      none
    }
    :ran_out => {
      @phase = :exhausted
      :give_up
    }
  }
}

type Search = picked | paused | ran_out

// Moves the bid's set on to the next usable one with no name in use. While there are skipped
// alternatives to go back to, a rename that repeats itself counts as having run out.
fn Bid.search(edit self, in_use: Set<Text>) -> Search {
  proved require @phase is :choosing

  spec start = old @alternatives.attempt
  spec has_skipped = old @alternatives.skipping is :since(_)
  spec would_insist = has_skipped and (old @alternatives).is_about_to_repeat(old @set.names)

  claim @id == old @id and @phase is :choosing
  claim @alternatives.preferred == old @alternatives.preferred
  claim identical(@alternatives.remembered, old @alternatives.remembered)
  claim identical(@alternatives.rename, old @alternatives.rename)
  claim @alternatives.skipping == old @alternatives.skipping and @alternatives.attempt > start
  claim every passed in start + 1..@alternatives.attempt {
    @alternatives.is_ruled_out(passed, in_use)
  }

  // It always gets as far as the preferred set, unless it picks the remembered one.
  claim if @alternatives.attempt < 1 {
    result is :picked and not (old @alternatives).is_ruled_out(0, in_use)
  }

  claim match result {
    :picked => @alternatives.offers(@set.names) and every key in @set.keys { not in_use.has(key) }
    :paused => @alternatives.is_ruled_out(@alternatives.attempt, in_use)
    :ran_out => @alternatives.attempt > 1 and (has_skipped or @alternatives.has_run_out())
  }

  claim if would_insist { result is :ran_out }

  // A rename function may offer the same name forever, so the search stops after a while, and
  // resumes later. It has enough tries to get past every name in use, if no name is offered twice.
  // An alternative may well repeat the remembered names, so those get a try of their own.
  tries = in_use.size + if @alternatives.is_remembered_next() { 2 } else { 1 }
  for done in 0..tries {
    invariant every passed in start + 1..@alternatives.attempt + 1 {
      @alternatives.is_ruled_out(passed, in_use)
    }

    invariant if would_insist { done == 0 and identical(self, old self) }

    next = @alternatives.next_usable() else return :ran_out
    prove if would_insist { rules.are_the_same(next.names, @set.names) } by {
      (old @alternatives).the_repeat_comes_next(@alternatives, @set.names, next.names)
    }

    if @alternatives.skipping is :since(_) and next.is_same_as(@set) { return :ran_out }
    @set = next
    if not in_use.has_any(@set.keys) { return :picked }
  }

  :paused
}

// Takes at most one step, and counts the next wait from now. So a caller that oversleeps can't cut
// short the time that rivals have to object.
pub fn Bid.tick(edit self, timing: Timing, now: MonotonicTime) -> Action? {
  // Uncontested probes do lead to the names.
  claim if now >= old @due and old @phase is :probing(sent) {
    if sent < timing.probe_count {
      result == :probe and @phase is :probing(next) and next == sent + 1
    } else {
      result == :gain and @is_held()
    }
  }

  if now < @due { return none }

  match @phase {
    :probing(sent) if sent < timing.probe_count => {
      @phase = :probing(sent + 1)
      @due = now + timing.probe_interval
      :probe
    }
    :probing(_) => {
      @hold_for(timing.announce_interval, now)
      :gain
    }
    :holding(routine) => {
      @hold_for(min(routine.wait * 2, timing.max_announce_interval), now)
      :announce
    }
    :choosing | :exhausted => none
  }
}

fn Bid.hold_for(edit self, wait: Duration, now: MonotonicTime) {
  proved require @is_active()

  @phase = :holding(Routine { sent_at: now, wait })
  @due = now + wait
}

// Brings a held set's next routine announcement forward, in answer to a roll call.
pub fn Bid.announce_soon(edit self, edit pacer: Pacer, now: MonotonicTime) {
  :holding(routine) = @phase else return
  earliest = routine.sent_at + pacer.timing.announce_interval
  @due = min(@due, max(now + pacer.jitter(), earliest))
}

// Reacts to another device that wants or holds these names.
pub fn Bid.meet(
  edit self,
  device: DeviceId,
  rival: Contender,
  names: NameSet,
  edit pacer: Pacer,
  now: MonotonicTime,
) -> Action? {
  if not @is_active() or not @set.overlaps(names) { return none }

  own = Contender { device, is_holder: @is_held() }
  if own.beats(rival) {
    if own.is_holder { return :announce }

    // A probe that's still to come will stop the rival, or draw its objection. An announcement
    // leaves no time for either, so a bid that has sent its last probe repeats it.
    return if @phase is :probing(sent) and sent >= pacer.timing.probe_count { :probe } else { none }
  }

  if not rival.is_holder {
    // The probe may be stale, or its sender may yet lose to someone else, so keep the names.
    @phase = :probing(0)
    @due = max(@due, now + pacer.timing.deferral + pacer.start_delay(now))
    return none
  }

  pacer.note_conflict(now)
  @phase = :choosing
  @due = now
  if own.is_holder { :lose } else { none }
}

// Probes for the same names from the start, since the earlier probes went to another audience.
pub fn Bid.reprobe(edit self, edit pacer: Pacer, now: MonotonicTime) -> Action? {
  if not @is_active() { return none }

  was_held = @is_held()
  start = now + pacer.start_delay(now)
  @phase = :probing(0)
  @due = if was_held { start } else { max(@due, start) }
  if was_held { :lose } else { none }
}
