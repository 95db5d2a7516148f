// A device that finds its names taken. Its id is "m".

import nameclaim { ClaimId, numbered }
import ./helpers {
  at, gain_from, hear_taken, lines, message, new_device, no_alternatives, run_until, unchanged,
}

test "one taken name renames the whole set, even at the last moment" {
  var device = new_device()
  kitchen = device.claim(["Kitchen", "Oven"], numbered, at(0s))
  _ = run_until(edit device, 749ms)
  taken = message(each("a", "z"), :announcement, [each("kitchen", "Oven")])
  expect lines(device.hear(taken, at(750ms))) == []
  expect run_until(edit device, 1499ms)
    == [750, 1000, 1250].map(ms => "{ms} probe Kitchen (2)+Oven (2)")
  _ = run_until(edit device, 1500ms)
  expect device.held_names(kitchen) == ["Kitchen (2)", "Oven (2)"]
}

test "copies of an announcement skip no alternative, and numbers don't pile up" {
  var device = new_device()
  kitchen = device.claim(["Kitchen"], numbered, at(0s))
  for name in ["Kitchen", "Kitchen", "Kitchen (2)"] {
    _ = run_until(edit device, 0s)
    for _ in 0..2 { _ = device.hear(message("a", :announcement, [name]), at(0s)) }
  }

  _ = run_until(edit device, 750ms)
  expect device.held_names(kitchen) == ["Kitchen (3)"]
}

test "the weaker of two holders loses its whole set at once, and probes for another" {
  var device = new_device()
  kitchen = device.claim(["Kitchen", "Oven"], numbered, at(0s))
  hall = device.claim(["Hall"], numbered, at(0s))
  _ = run_until(edit device, 5s)
  expect lines(device.hear(message("z", :announcement, ["Oven"]), at(5s)))
    == ["goodbye Kitchen+Oven", "lost Kitchen+Oven"]
  _ = run_until(edit device, 5749ms)
  expect device.held_names(kitchen) is none and device.held_names(hall) == ["Hall"]
  _ = run_until(edit device, 5750ms)
  expect device.held_names(kitchen) == ["Kitchen (2)", "Oven (2)"]
}

test "the stronger of two holders keeps its names, and tells the other" {
  var device = new_device()
  kitchen = device.claim(["Kitchen"], numbered, at(0s))
  _ = run_until(edit device, 5s)
  expect lines(device.hear(message("a", :announcement, ["Kitchen"]), at(5s)))
    == ["announcement Kitchen"]
  expect device.held_names(kitchen) == ["Kitchen"]
}

fn only_galley(name: Str, attempt: Int) -> Text? {
  if name == "Kitchen" and attempt == 2 { "Galley" } else { none }
}

test "a claim gives up when its alternatives run out" {
  var device = new_device()
  _ = device.claim(["Kitchen"], only_galley, at(0s))
  for name in ["Kitchen", "Galley"] {
    expect run_until(edit device, 0s) == ["0 probe {name}"]
    _ = device.hear(message("a", :announcement, [name]), at(0s))
  }

  expect run_until(edit device, 60s) == ["0 gave_up Galley"]
  expect device.next_tick() is none
}

test "a set isn't claimed in part when only some of its names have alternatives" {
  var device = new_device()
  _ = device.claim(["Kitchen", "Oven"], only_galley, at(0s))
  _ = run_until(edit device, 0s)
  _ = device.hear(message("a", :announcement, ["Kitchen"]), at(0s))
  expect run_until(edit device, 60s) == ["0 gave_up Kitchen+Oven"]
}

test "claims on one device never share a name, and the first one made gets it" {
  var device = new_device()
  var speakers = List<ClaimId>()
  for _ in 0..20 { speakers.push(device.claim(["Speaker"], numbered, at(0s))) }
  _ = run_until(edit device, 750ms)
  expect device.held_names(speakers[0]) == ["Speaker"]
  for i in 1..20 {
    expect device.held_names(speakers[i]) == ["Speaker ({i + 1})"]
  }
}

test "a claim gives up on a name that another of the device's claims is only probing for" {
  var device = new_device()
  _ = device.claim(["A", "B"], numbered, at(0s))
  _ = device.claim(["A"], no_alternatives, at(0s))
  expect run_until(edit device, 100ms) == ["0 probe A+B", "0 gave_up A"]
  hear_taken(edit device, "B", 100ms)
  expect run_until(edit device, 850ms) == gain_from(100, "A (2)+B (2)")
}

test "a larger set is renamed in order" {
  var device = new_device()
  kitchen = device.claim(["Kitchen", "Oven", "Fridge", "Sink"], numbered, at(0s))
  _ = run_until(edit device, 0s)
  _ = device.hear(message("a", :announcement, ["Sink"]), at(0s))
  _ = run_until(edit device, 750ms)
  expect device.held_names(kitchen) == ["Kitchen (2)", "Oven (2)", "Fridge (2)", "Sink (2)"]
}

test "a claim gets past any number of the device's own names in one tick" {
  var device = new_device()
  _ = device.claim(["Speaker"] + List.filled_by(1999, i => "Speaker ({i + 2})"), numbered, at(0s))
  last = device.claim(["Speaker"], numbered, at(0s))
  _ = run_until(edit device, 750ms)
  expect device.held_names(last) == ["Speaker (2001)"]
}

test "an alternative that the device already holds is passed over" {
  var device = new_device()
  first = device.claim(["Kitchen"], numbered, at(0s))
  second = device.claim(["kitchen (2)"], numbered, at(0s))
  _ = run_until(edit device, 1s)
  hear_taken(edit device, "Kitchen", 1s)
  _ = run_until(edit device, 2s)
  expect device.held_names(first) == ["Kitchen (3)"]
  expect device.held_names(second) == ["kitchen (2)"]
}

test "a set whose alternatives overlap each other still gets past a name in use" {
  var device = new_device()
  _ = device.claim(["A (2)"], numbered, at(0s))
  pair = device.claim(["A", "A (2)"], numbered, at(0s))
  _ = run_until(edit device, 5750ms)
  expect device.held_names(pair) == ["A (3)", "A (2) (3)"]
}

fn numbered_up_to(name: Str, attempt: Int, limit: Int) -> Text? {
  if attempt <= limit { "{name} ({attempt})" } else { none }
}

const wishes: List<List<Text>> = [["A"], ["a (2)"], ["B", "A"], ["b"], ["A", "A (2)"]]

type Wish = Int where 0 <= it < 5
type Limit = Int where 1 <= it <= 5
type Step = want(Wish, Limit) | release_oldest
type Steps = List<Step> where it.size <= 16

test "a claim takes the first set that's free, or gives up with the last" (steps: Steps) {
  var device = new_device(), held = List<(ClaimId, List<Text>)>()
  for minute, step in steps {
    :want(wish, limit) = step else {
      if not held.is_empty() { _ = device.release(held.remove(0).0) }
      continue
    }

    var offers: List<List<Text>> = [wishes[wish]]
    for attempt in 2..=limit { offers.push(wishes[wish].map(name => "{name} ({attempt})")) }
    in_use = held.flat_map(((_, names)) => names.map(name => name.lower_ascii()))
    free = offers.first_where(names => not names.any(name => in_use.has(name.lower_ascii())))

    id = device.claim(wishes[wish], numbered_up_to(_, _, limit), at(1m * minute))
    log = run_until(edit device, 1m * (minute + 1))
    if free is some(names) {
      expect device.held_names(id) == names
      held.push((id, names))
    } else {
      expect log.any(line => line.ends_with(" gave_up {offers[limit - 1].join("+")}"))
    }
  }
}

test "a claim that insists on its name waits for the device's other claim to end" {
  var device = new_device()
  first = device.claim(["Kitchen"], numbered, at(0s))
  second = device.claim(["Kitchen"], unchanged, at(0s))
  _ = run_until(edit device, 60s)
  expect device.held_names(second) is none
  _ = device.release(first)
  _ = run_until(edit device, 66s)
  expect device.held_names(second) == ["Kitchen"]
}
