// Lemmas for the proof of Device.choose_names.

part of rules

// Choosing names, and dropping the bids that found none, neither adds a gain nor takes one away.
pub proof fn gains_are_kept(before: [Bid], after: [Bid], timing: Timing, now: MonotonicTime) {
  require after.size == before.size
  require every i, was in before {
    identical(after[i], was)
      or not (has_earned(was, timing, now) or has_earned(after[i], timing, now))
  }

  claim gains(after.filter(bid => bid.phase is not :exhausted), timing, now)
    == gains(before, timing, now)

  if before.size > 0 {
    gains_are_kept(before[..before.size - 1], after[..after.size - 1], timing, now)
  }
}

// A bid that takes only names that aren't in use clashes with no other.
pub proof fn a_choice_keeps_names_apart(before: [Bid], after: [Bid], at: Int, in_use: Set<Text>) {
  require names_differ(before) and before.all(bid => is_in_use(bid, in_use))
  require after.size == before.size and 0 <= at < after.size
  require every i, was in before { i == at or identical(after[i], was) }
  require identical(after[at], before[at])
    or not is_active(after[at])
    or every key in after[at].set.keys { not in_use.has(key) }

  claim names_differ(after)
}
