// One device's effort to get and keep one set of names. Users call that a claim, but here it's a
// Bid, since Stet's own claims are all around it. The set has a single phase, so it can't be partly
// held.

import ./alternatives { Alternatives }
import ./contest { Contender }
import ./directory { Directory }
import ./messages { DeviceId }
import ./name_set { NameSet }
import ./pacer { Pacer }
import ./rules
import ./timing { Timing }

// Refers to a claim, whichever names it ends up with. It only means something to the device that
// returned it.
pub type ClaimId = distinct Int

// A bid is choosing while it has no names to try, and exhausted once there are no more. probing has
// the number of probes sent so far.
pub type Phase = choosing | probing(Int) | holding(Routine) | exhausted

// A held set's latest routine announcement, and the wait after it, which a roll call may cut short.
pub data Routine { sent_at: MonotonicTime, wait: Duration }

// A step that the channel or the caller has to be told about.
pub type Action = probe | gain | announce | lose | release | give_up

pub type Bid {
  pub readonly id: ClaimId,
  pub readonly alternatives: Alternatives,
  pub readonly set: NameSet,
  pub readonly phase: Phase,
  // When the next step is taken.
  pub readonly due: MonotonicTime,
}
  // Renaming never leaves a name out.
  claim @set.names.size == @alternatives.preferred.size
  claim if @phase is :probing(sent) { sent >= 0 }

  // It only probes for or holds names that the caller offered.
  claim if @phase is :probing(_) | :holding(_) { rules.offers(@alternatives, @set.names) }

  // Two things never get one name. That holds in every phase, since any of them may be reported.
  claim rules.keeps_apart(@alternatives.preferred, @set.names)

pub fn Bid.new(id: ClaimId, take alternatives: Alternatives, now: MonotonicTime) -> Bid {
  set = NameSet(alternatives.preferred)
  Bid { id, alternatives, set, phase: :choosing, due: now }
}

pub fn Bid.is_held(self) -> Bool { @phase is :holding(_) }

// Whether the bid is after the names in its set. Otherwise they're only the last that it tried.
pub fn Bid.is_active(self) -> Bool { @phase is :probing(_) | :holding(_) }

pub fn Bid.needs_names(self, now: MonotonicTime) -> Bool { @phase is :choosing and now >= @due }

// Moves on to the next names to try, and adds their keys to those that the device's bids are using.
// It passes over those, since the device ignores its own probes and would never see the clash.
pub fn Bid.choose(
  edit self,
  edit in_use: Set<Text>,
  directory: Directory,
  edit pacer: Pacer,
  now: MonotonicTime,
) -> Action? {
  spec is_due = rules.needs_names(old self, now)

  claim rules.has_chosen(old self, self, old pacer, now)
  claim rules.has_reserved(old self, self, old in_use, in_use)
  claim if is_due {
    rules.has_started_in_order(old self, self, old in_use, is_picked: @phase is :probing(0))
  }

  // The directory can put an attempt off, but not for good.
  claim rules.has_missed_nothing(
    old self,
    self,
    old in_use,
    is_settled: @phase is :probing(0) | :exhausted,
  )
  claim if is_due and rules.would_insist(old self) { @alternatives.skipping is :gone_back }
  claim if result == :give_up { rules.has_nothing_left(self) }
  claim (result == :give_up) == (@phase is :exhausted and old @phase is not :exhausted)

  if not @needs_names(now) { return none }

  match @search(in_use) {
    :picked => {
      if directory.lists_any(@set, now)
          and @alternatives.look_ahead(in_use, directory, now) is some(unlisted) {
        @set = unlisted
      }

      in_use.add_all(@set.keys)
      @phase = :probing(0)
      @due = now + pacer.start_delay(now)
      none
    }
    :paused => {
      @due = now + pacer.timing.slowdown
      none
    }
    :ran_out => {
      @phase = :exhausted
      :give_up
    }
  }
}

// A search pauses if it only meets names that are in use, and runs out if no sets are left.
type Search = picked | paused | ran_out

// Moves the bid's set on to the next usable one with no name in use.
fn Bid.search(edit self, in_use: Set<Text>) -> Search {
  proved require @phase is :choosing

  claim rules.has_moved_on(old self, self) and @phase is :choosing
  claim rules.has_started_in_order(old self, self, in_use, is_picked: result is :picked)
  claim rules.has_missed_nothing(old self, self, in_use, is_settled: result is not :paused)
  claim if rules.would_insist(old self) { @alternatives.skipping is :gone_back }
  claim if result is :ran_out { rules.has_nothing_left(self) }
  claim if result is :picked {
    rules.offers(@alternatives, @set.names) and every key in @set.keys { not in_use.has(key) }
  }

  // A rename function may offer the same name forever, so the search stops after a while, and
  // resumes later. It has enough tries to get past every name in use, if no name is offered twice.
  // An alternative may well repeat the remembered names, so those get a try of their own.
  tries = in_use.size + if @alternatives.is_remembered_next() { 2 } else { 1 }

  // Going back, which happens once at most, gives it all those tries again.
  var tried = 0
  for done in 0..2 * tries {
    invariant tried < tries
    invariant done == tried or (@alternatives.skipping is :gone_back and done <= tries + tried)
    invariant rules.is_searching(old self, self, in_use, tried)

    match @advance() {
      :moved_on if not in_use.has_any(@set.keys) => return :picked
      :moved_on => tried += 1
      :went_back => tried = 0
      :ran_out => return :ran_out
    }

    if tried == tries { break }
  }

  :paused
}

type Advance = moved_on | went_back | ran_out

// Moves the bid's set on to the next usable one. The directory may be out of date, so if there's
// none, or it's a repeat, the bid first goes back to anything that it skipped.
fn Bid.advance(edit self) -> Advance {
  proved require @phase is :choosing

  claim if rules.would_insist(old self) { result is :went_back }

  next = @alternatives.next_usable()
  proof rules.the_repeat_comes_next(old @alternatives, @alternatives, @set.names, next)
  if @alternatives.can_go_back() and not @is_new_set(next) {
    @alternatives.go_back()
    return :went_back
  }

  @set = next else return :ran_out
  :moved_on
}

// Whether there's a next set, and it isn't a repeat of the last.
fn Bid.is_new_set(self, next: NameSet?) -> Bool { next is some(set) and not set.is_same_as(@set) }

// Takes at most one step, and counts the next wait from now. So a caller that oversleeps can't cut
// short the time that rivals have to object.
pub fn Bid.tick(edit self, timing: Timing, now: MonotonicTime) -> Action? {
  // Uncontested probes do lead to the names.
  claim if now >= old @due and old @phase is :probing(sent) {
    if sent < timing.probe_count {
      result == :probe and @phase is :probing(next) and next == sent + 1
    } else {
      result == :gain and @is_held()
    }
  }

  if now < @due { return none }

  match @phase {
    :probing(sent) if sent < timing.probe_count => {
      @phase = :probing(sent + 1)
      @due = now + timing.probe_interval
      :probe
    }
    :probing(_) => {
      @hold_for(timing.announce_interval, now)
      :gain
    }
    :holding(routine) => {
      @hold_for(min(routine.wait * 2, timing.max_announce_interval), now)
      :announce
    }
    :choosing | :exhausted => none
  }
}

fn Bid.hold_for(edit self, wait: Duration, now: MonotonicTime) {
  proved require @is_active()

  @phase = :holding(Routine { sent_at: now, wait })
  @due = now + wait
}

// Brings a held set's next routine announcement forward, in answer to a roll call.
pub fn Bid.announce_soon(edit self, edit pacer: Pacer, now: MonotonicTime) {
  :holding(routine) = @phase else return
  earliest = routine.sent_at + pacer.timing.announce_interval
  @due = min(@due, max(now + pacer.jitter(), earliest))
}

// Reacts to another device that wants or holds these names.
pub fn Bid.meet(
  edit self,
  device: DeviceId,
  rival: Contender,
  names: NameSet,
  edit pacer: Pacer,
  now: MonotonicTime,
) -> Action? {
  if not @is_active() or not @set.overlaps(names) { return none }

  own = Contender { device, is_holder: @is_held() }
  if own.beats(rival) {
    if own.is_holder { return :announce }

    // A probe that's still to come will stop the rival, or draw its objection. An announcement
    // leaves no time for either, so a bid that has sent its last probe repeats it.
    return if @phase is :probing(sent) and sent >= pacer.timing.probe_count { :probe } else { none }
  }

  if not rival.is_holder {
    // The probe may be stale, or its sender may yet lose to someone else, so keep the names.
    @phase = :probing(0)
    @due = max(@due, now + pacer.timing.deferral + pacer.start_delay(now))
    return none
  }

  pacer.note_conflict(now)
  @phase = :choosing
  @due = now
  if own.is_holder { :lose } else { none }
}

// Probes for the same names from the start, since the earlier probes went to another audience.
pub fn Bid.reprobe(edit self, edit pacer: Pacer, now: MonotonicTime) -> Action? {
  if not @is_active() { return none }

  was_held = @is_held()
  start = now + pacer.start_delay(now)
  @phase = :probing(0)
  @due = if was_held { start } else { max(@due, start) }
  if was_held { :lose } else { none }
}
