// The names that a claim tries, one set after another.

import unicode
import ./directory { Directory }
import ./name_set { NameSet }
import ./rules

// Claims repeat these limits as bare numbers, so that they don't follow a slip here (rules.stet).

// The alternatives have run out when this many in a row are unusable.
const unusable_limit = 10

// How many attempts a claim looks through for a set that isn't in the directory.
const look_limit = 1000

// Derives an alternative from a preferred name and the number of the attempt, which starts at 2.
// It returns none when there are no more.
pub type Rename = fn(Str, Int) -> Text?

// Whether a claim has skipped alternatives on the directory's word. since has the first attempt
// that it skipped.
pub type Skipping = not_yet | since(Int) | gone_back

pub type Alternatives {
  pub readonly preferred: List<Text>,
  pub readonly remembered: List<Text>?,
  pub readonly rename: Rename,
  // The number of the latest set, where a remembered one is 0 and the preferred one is 1. It starts
  // one below the first that the claim has.
  pub readonly attempt: Int,
  pub readonly skipping: Skipping,
}
  claim @attempt >= if @remembered is none { 0 } else { -1 }
  claim if @remembered is some(names) { rules.keeps_apart(@preferred, names) }

  // The preferred set is never skipped.
  claim if @skipping is :since(first) { 1 < first < @attempt }

pub fn Alternatives.new(
  take preferred: List<Text>,
  remembered: [Text],
  take rename: Rename,
) -> Alternatives {
  if is_worth_trying(preferred, remembered) {
    Alternatives { preferred, remembered, rename, attempt: -1, skipping: :not_yet }
  } else {
    Alternatives { preferred, remembered: none, rename, attempt: 0, skipping: :not_yet }
  }
}

// Another version of the caller may have saved the names, so they needn't fit the preferred ones.
fn is_worth_trying(preferred: [Text], remembered: [Text]) -> Bool {
  claim result == rules.is_worth_trying(preferred, remembered)

  remembered.size == preferred.size
    and remembered.map(unicode.name_key) != preferred.map(unicode.name_key)
    and NameSet(remembered).keeps_apart(preferred)
}

pub fn Alternatives.is_remembered_next(self) -> Bool { @attempt < 0 }

// Returns the next set that doesn't give two things one name, or none if they've run out. The claim
// then goes back to any that it skipped, or else gives up.
pub fn Alternatives.next_usable(edit self) -> NameSet? {
  claim @preferred == old @preferred and identical(@rename, old @rename)

  // Only unusable attempts are passed over, and only the tenth of them or the caller's function
  // ends the search.
  claim old @attempt < @attempt <= old @attempt + 10
  claim every skipped in old @attempt + 1..@attempt { rules.is_unusable(self, skipped) }
  claim if result is some(set) {
    rules.offers(self, set.names) and rules.keeps_apart(@preferred, set.names)
  } else {
    (@attempt == old @attempt + 10 and rules.is_unusable(self, @attempt))
      or (@attempt > 1 and any name in @preferred { @rename(name, @attempt) is none })
  }

  for done in 0..unusable_limit {
    invariant @attempt == old @attempt + done

    set = NameSet(try @next())
    if set.keeps_apart(@preferred) { return set }
  }

  none
}

// Skips from the latest alternative to the first usable set with no name that's listed or in use.
// If it finds none, it stays where it is.
pub fn Alternatives.look_ahead(
  edit self,
  in_use: Set<Text>,
  directory: Directory,
  now: MonotonicTime,
) -> NameSet? {
  claim @preferred == old @preferred and identical(@rename, old @rename)
  claim if result is some(set) {
    rules.offers(self, set.names)
      and rules.keeps_apart(@preferred, set.names)
      and every key in set.keys { not in_use.has(key) }
  } else {
    identical(self, old self)
  }

  // It remembers the first attempt that it skipped, and never skips once it has gone back.
  claim if result is not none {
    old @attempt < @attempt <= old @attempt + 1000 and match old @skipping {
      :not_yet => @skipping == :since(old @attempt)
      :since(_) => @skipping == old @skipping
      :gone_back => false
    }
  }

  if @attempt <= 1 or @skipping is :gone_back { return none }

  var attempt = @attempt, unusable = 0
  for done in 0..look_limit {
    invariant attempt == @attempt + done

    attempt += 1
    set = NameSet(try @names_at(attempt))
    if not set.keeps_apart(@preferred) {
      unusable += 1
      if unusable == unusable_limit { return none }
    } else if in_use.has_any(set.keys) or directory.lists_any(set, now) {
      unusable = 0
    } else {
      if @skipping is :not_yet { @skipping = :since(@attempt) }
      @attempt = attempt
      return set
    }
  }

  none
}

pub fn Alternatives.can_go_back(self) -> Bool { @skipping is :since(_) }

// Makes the first alternative that was skipped the next one.
pub fn Alternatives.go_back(edit self) {
  :since(first) = @skipping else return
  @attempt = first - 1
  @skipping = :gone_back
}

// Returns any remembered names first, and then the preferred ones. After that every name is
// renamed, even one that nobody else wanted, so that related names go on matching.
fn Alternatives.next(edit self) -> List<Text>? {
  // No attempt is skipped, each name keeps its place, and only the caller's function ends the
  // search.
  claim @attempt == old @attempt + 1
  claim if result is some(names) {
    rules.offers(self, names)
  } else {
    @attempt > 1 and any name in @preferred { @rename(name, @attempt) is none }
  }

  @attempt += 1
  @names_at(@attempt)
}

fn Alternatives.names_at(self, attempt: Int) -> List<Text>? {
  if attempt == 0 { return @remembered }
  if attempt == 1 { return @preferred }

  var names = List<Text>()
  for name in @preferred { names.push(try @rename(name, attempt)) }
  names
}
