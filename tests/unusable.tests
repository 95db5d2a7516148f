// Alternatives that would give two things the same name.

import nameclaim { Device, Rename, Timing, numbered }
import ./helpers {
  at, claim_and_lose, exact, gain_from, message, new_device, run_until, spare_between,
}

fn cut_short(name: Str, attempt: Int) -> Text? { "{name.first_bytes(12)}({attempt})" }

fn spare_in_two_cases(name: Str, attempt: Int) -> Text? {
  if attempt > 2 { numbered(name, attempt) } else if name == "Left" { "Spare" } else { "SPARE" }
}

test "a claim gives up if its rename always cuts two names down to one" {
  var device = new_device()
  claim_and_lose(edit device, ["Living Room Left", "Living Room Right"], cut_short)
  expect run_until(edit device, 1s) == ["100 gave_up Living Room Left+Living Room Right"]
  expect device.next_tick() is none
}

test "an alternative whose names differ only in case is passed over at once" {
  var device = new_device()
  claim_and_lose(edit device, ["Left", "Right"], spare_in_two_cases)
  expect run_until(edit device, 850ms) == gain_from(100, "Left (3)+Right (3)")
}

test "nine unusable alternatives in a row are passed over" {
  var device = new_device()
  claim_and_lose(edit device, ["Left", "Right"], spare_between(_, _, 2, 10))
  expect run_until(edit device, 850ms) == gain_from(100, "Left (11)+Right (11)")
}

test "a claim gives up at the tenth unusable alternative in a row" {
  var device = new_device()
  claim_and_lose(edit device, ["Left", "Right"], spare_between(_, _, 2, 11))
  expect run_until(edit device, 1s) == ["100 gave_up Left+Right"]
  expect device.next_tick() is none
}

fn usable_twice(name: Str, attempt: Int) -> Text? {
  if attempt is 11 | 21 { numbered(name, attempt) } else { "Spare" }
}

test "a usable alternative starts the count again, even if another claim has it" {
  var device = new_device()
  for _ in 0..4 { _ = device.claim(["Left", "Right"], usable_twice, at(0s)) }
  expect run_until(edit device, 0s) == [
    "0 probe Left+Right",
    "0 probe Left (11)+Right (11)",
    "0 probe Left (21)+Right (21)",
    "0 gave_up Left (21)+Right (21)",
  ]
}

test "a name that the preferred set repeats may be repeated in the same places" {
  var device = new_device()
  claim_and_lose(edit device, ["Kitchen", "kitchen"], numbered)
  expect run_until(edit device, 850ms) == gain_from(100, "Kitchen (2)+kitchen (2)")
}

// The first two of each are one name.
const wishes: List<Text> = ["Left", "left ", "Right", "Center"]
const spares: List<Text> = ["Café", " CAFE\u{301}", "Cafe", "Spare"]

type Pick = Int where 0 <= it < 4
type Picks = List<Pick> where 1 <= it.size <= 4

fn is_one_name(a: Pick, b: Pick) -> Bool { a == b or (a < 2 and b < 2) }

// Which spare an attempt gives for each wish.
type Offer = [Pick; 4]
type Repeats = Int where 1 <= it <= 10
type Runs = List<(Offer, Repeats)> where it.size <= 8

fn from_offers(name: Str, attempt: Int, offers: List<Offer>) -> Text? {
  offer = try offers.get(attempt - 2)
  spares[offer[try wishes.find_where(wish => wish == name)]]
}

test "a claim probes for just the usable sets, and gives up with the last" (
  preferred: Picks,
  runs: Runs,
) {
  names = preferred.map(wish => wishes[wish])
  offers = runs.flat_map(((offer, repeats)) => List.filled(repeats, offer))
  var sets: List<List<Text>> = [names], unusable = 0
  for offer in offers {
    if preferred.any(
      a => preferred.any(b => is_one_name(offer[a], offer[b]) and not is_one_name(a, b))
    ) {
      unusable += 1
      if unusable == 10 { break }
    } else {
      unusable = 0
      sets.push(preferred.map(wish => spares[offer[wish]]))
    }
  }

  // Every probe is disputed at once. Only the third dispute brings a slowdown.
  var device = new_device(Timing { ..exact, conflict_limit: 3 }), now = 0s
  _ = device.claim(names, from_offers(_, _, offers), at(now))
  for conflicts, set in sets {
    if conflicts >= 3 { now += 5s }
    expect run_until(edit device, now) == ["{now.ms()} probe {set.join("+")}"]
    _ = device.hear(message("h", :announcement, set), at(now))
    _ = device.hear(message("h", :goodbye, set), at(now))  // So the directory skips nothing.
  }

  expect run_until(edit device, now + 10s) == ["{now.ms()} gave_up {sets[sets.size - 1].join("+")}"]
  expect device.next_tick() is none
}
