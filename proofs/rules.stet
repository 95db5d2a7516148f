// Lemmas and invariants for the proofs about choosing names.

part of rules

// Choosing names, and dropping the bids that found none, neither adds a gain nor takes one away.
pub proof fn gains_are_kept(before: [Bid], after: [Bid], timing: Timing, now: MonotonicTime) {
  require after.size == before.size
  require every i, was in before {
    identical(after[i], was)
      or not (has_earned(was, timing, now) or has_earned(after[i], timing, now))
  }

  claim gains(after.filter(bid => bid.phase is not :exhausted), timing, now)
    == gains(before, timing, now)

  if before.size > 0 {
    gains_are_kept(before[..before.size - 1], after[..after.size - 1], timing, now)
  }
}

// A bid that takes only names that aren't in use clashes with no other.
pub proof fn a_choice_keeps_names_apart(before: [Bid], after: [Bid], at: Int, in_use: Set<Text>) {
  require names_differ(before) and before.all(bid => is_in_use(bid, in_use))
  require after.size == before.size and 0 <= at < after.size
  require every i, was in before { i == at or identical(after[i], was) }
  require identical(after[at], before[at])
    or not is_active(after[at])
    or every key in after[at].set.keys { not in_use.has(key) }

  claim names_differ(after)
}

// Whether a bid is partway through a search, and has found this many sets in use since it began or
// went back.
pub spec fn is_searching(before: Bid, bid: Bid, in_use: Set<Text>, tried: Int) -> Bool {
  start = before.alternatives
  current = bid.alternatives
  is_on_course = if start.skipping is :since(first) and current.skipping is :gone_back {
    current.position is :preferred | :renamed(_) and latest_attempt(current) + 1 >= first
  } else {
    current.skipping == start.skipping
      and if tried == 0 { identical(bid, before) } else { not would_insist(before) }
  }

  is_in_order = if current.position is :remembered {
    tried == 1 and start.remembered is some(names) and not are_free(names, in_use)
  } else {
    has_started_in_order(before, bid, in_use, is_picked: false)
  }

  is_same_claim(before, bid)
    and is_on_course
    and has_missed_nothing(before, bid, in_use, is_settled: false)
    and (tried == 0 or (tried > 0 and has_moved_on(before, bid) and is_in_order))
}

// A repeat of a usable set is usable too, so it's where a search for the next usable one stops.
pub proof fn the_repeat_comes_next(
  before: Alternatives,
  after: Alternatives,
  last: [Text],
  next: NameSet?,
) {
  require keeps_apart(before.preferred, last) and has_taken_next(before, after, next)
  require after.preferred == before.preferred and identical(after.rename, before.rename)

  claim if before.position is :renamed(_)
      and is_about_to_repeat(before, last)
      and next is some(set) {
    are_the_same(set.names, last)
  }

  if before.position is :renamed(_) and is_about_to_repeat(before, last) and next is not none {
    prove not is_unusable(before, latest_attempt(after))
    prove gives(before, latest_attempt(after), last)
  }
}
