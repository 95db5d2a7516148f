// The names that a claim tries, one set after another.

import unicode
import ./directory { Directory }
import ./name_set { NameSet }
import ./rules

// Claims repeat these as bare numbers, so that they don't follow a slip here (rules.stet).

// The alternatives have run out when this many in a row are unusable.
const unusable_limit = 10

// How many attempts a claim looks through for a set that isn't in the directory.
const look_limit = 1000

// The number of the first alternative, as in "Kitchen (2)".
const first_attempt = 2

// Derives an alternative from a preferred name and the number of the attempt, which starts at 2.
// It returns none when there are no more.
pub type Rename = fn(Str, Int) -> Text?

// The latest set that a claim has come to, in the order that it takes them. renamed has the number
// of the attempt.
pub type Position = not_started | remembered | preferred | renamed(Int)

// Whether a claim has skipped alternatives on the directory's word. since has the first attempt
// that it skipped.
pub type Skipping = not_yet | since(Int) | gone_back

pub type Alternatives {
  pub readonly preferred: List<Text>,
  pub readonly remembered: List<Text>?,
  pub readonly rename: Rename,
  pub readonly position: Position,
  pub readonly skipping: Skipping,
}
  claim if @position is :remembered { @remembered is not none }
  claim if @position is :renamed(attempt) { attempt >= 2 }
  claim if @remembered is some(names) { rules.keeps_apart(@preferred, names) }

  // Only alternatives are ever skipped.
  claim if @skipping is :since(first) { @position is :renamed(attempt) and 2 <= first < attempt }

pub fn Alternatives.new(
  take preferred: List<Text>,
  remembered: [Text],
  take rename: Rename,
) -> Alternatives {
  to_try: List<Text>? = if is_worth_trying(preferred, remembered) { remembered } else { none }
  Alternatives { preferred, remembered: to_try, rename, position: :not_started, skipping: :not_yet }
}

// Another version of the caller may have saved the names, so they needn't fit the preferred ones.
fn is_worth_trying(preferred: [Text], remembered: [Text]) -> Bool {
  claim result == rules.is_worth_trying(preferred, remembered)

  remembered.size == preferred.size
    and remembered.map(unicode.name_key) != preferred.map(unicode.name_key)
    and NameSet(remembered).keeps_apart(preferred)
}

pub fn Alternatives.is_remembered_next(self) -> Bool {
  @position is :not_started and @remembered is not none
}

// Returns the next set that doesn't give two things one name, or none if they've run out. The claim
// then goes back to any that it skipped, or else gives up.
pub fn Alternatives.next_usable(edit self) -> NameSet? {
  claim @preferred == old @preferred and identical(@rename, old @rename)
  claim rules.has_taken_next(old self, self, result)

  match @position {
    :not_started if @remembered is some(names) => {
      @position = :remembered
      NameSet(names)
    }
    :not_started | :remembered => {
      @position = :preferred
      NameSet(@preferred)
    }
    :preferred => @rename_after(first_attempt - 1)
    :renamed(latest) => @rename_after(latest)
  }
}

fn Alternatives.rename_after(edit self, latest: Int) -> NameSet? {
  proved require latest == rules.latest_attempt(self)

  var attempt = latest
  set = @find_usable(edit attempt, max_attempts: unusable_limit)
  @position = :renamed(attempt)
  set
}

// Skips from the latest alternative to the first usable set with no name that's listed or in use.
// If it finds none, it stays where it is.
pub fn Alternatives.look_ahead(
  edit self,
  in_use: Set<Text>,
  directory: Directory,
  now: MonotonicTime,
) -> NameSet? {
  spec start = rules.latest_attempt(old self)

  claim @preferred == old @preferred and identical(@rename, old @rename)
  claim if result is some(set) {
    rules.offers(self, set.names)
      and rules.keeps_apart(@preferred, set.names)
      and every key in set.keys { not in_use.has(key) }
  } else {
    identical(self, old self)
  }

  // It remembers the first attempt that it skipped, and never skips once it has gone back.
  claim if result is not none {
    start < rules.latest_attempt(self) <= start + 1000 and match old @skipping {
      :not_yet => @skipping is :since(first) and first == start
      :since(_) => @skipping == old @skipping
      :gone_back => false
    }
  }

  :renamed(picked) = @position else return none
  if @skipping is :gone_back { return none }

  var attempt = picked
  for _ in 0..look_limit {
    attempts_left = look_limit - (attempt - picked)
    if attempts_left == 0 { break }

    set = try @find_usable(edit attempt, max_attempts: attempts_left)
    if not in_use.has_any(set.keys) and not directory.lists_any(set, now) {
      @position = :renamed(attempt)
      if @skipping is :not_yet { @skipping = :since(picked) }
      return set
    }
  }

  none
}

pub fn Alternatives.can_go_back(self) -> Bool { @skipping is :since(_) }

// Makes the first alternative that was skipped the next one.
pub fn Alternatives.go_back(edit self) {
  :since(first) = @skipping else return
  @position = if first == first_attempt { :preferred } else { :renamed(first - 1) }
  @skipping = :gone_back
}

// Counts attempt on to the next usable alternative, and returns that. It returns none where rename
// does, or once it has passed over unusable_limit attempts, or max_attempts if that's fewer.
fn Alternatives.find_usable(self, edit attempt: Int, max_attempts: Int) -> NameSet? {
  proved require attempt >= 1 and max_attempts >= 1

  spec last = old attempt + min(10, max_attempts)

  claim old attempt < attempt <= last
  claim every skipped in old attempt + 1..attempt { rules.is_unusable(self, skipped) }
  claim if result is some(set) {
    rules.renames_to(self, attempt, set.names) and rules.keeps_apart(@preferred, set.names)
  } else {
    (attempt == last and rules.is_unusable(self, attempt)) or rules.has_no_names(self, attempt)
  }

  for done in 0..min(unusable_limit, max_attempts) {
    invariant attempt == old attempt + done

    attempt += 1
    set = NameSet(try @names_at(attempt))
    if set.keeps_apart(@preferred) { return set }
  }

  none
}

// Every name is renamed, even one that nobody else wanted, so that related names go on matching.
fn Alternatives.names_at(self, attempt: Int) -> List<Text>? {
  var names = List<Text>()
  for name in @preferred { names.push(try @rename(name, attempt)) }
  names
}
