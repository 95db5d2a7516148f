// A claim that's given the names it had before a restart. Its device's id is "m".

import nameclaim { Device, Timing, numbered }
import ./helpers {
  at, exact, gain_from, hear_taken, lines, message, new_device, no_alternatives, run_until,
}

// Returns a device that claimed "Kitchen" at 0.
fn remembering(names: [Text], timing: Timing = exact) -> Device {
  var device = new_device(timing)
  _ = device.claim(["Kitchen"], numbered, at(0s), remembered: names)
  device
}

test "a claim gains its remembered name though the preferred one is free, and rejoins with it" {
  var device = remembering(["Kitchen (7)"])
  expect run_until(edit device, 750ms) == gain_from(0, "Kitchen (7)")
  expect run_until(edit device, 10s)
    == [1750, 3750, 7750].map(ms => "{ms} announcement Kitchen (7)")
  expect lines(device.rejoin(at(10s))) == ["goodbye Kitchen (7)", "lost Kitchen (7)"]
  expect run_until(edit device, 10750ms) == gain_from(10_000, "Kitchen (7)")
}

test "a remembered name is defended" {
  var device = remembering(["Kitchen (7)"])
  _ = run_until(edit device, 1s)
  challenge = message("a", each(:probe, :announcement), ["kitchen (7)"])
  expect lines(device.hear(challenge, at(1s))) == ["announcement Kitchen (7)"]
}

test "a taken remembered name leads to the preferred one, and then to its alternatives" {
  (remembered, gained) = each(("Kitchen (7)", "Kitchen (2)"), ("Kitchen (2)", "Kitchen (3)"))
  var device = remembering([remembered])
  expect run_until(edit device, 100ms) == ["0 probe {remembered}"]
  hear_taken(edit device, remembered, 100ms)
  expect run_until(edit device, 200ms) == ["100 probe Kitchen"]
  hear_taken(edit device, "Kitchen", 200ms)
  expect run_until(edit device, 950ms) == gain_from(200, gained)
}

test "an alternative that repeats the remembered name is tried once that's free" {
  var device = remembering(["Kitchen (2)"])
  for name in ["Kitchen (2)", "Kitchen"] {
    expect run_until(edit device, 0s) == ["0 probe {name}"]
    hear_taken(edit device, name, 0s)
  }

  _ = device.hear(message("z", :goodbye, ["Kitchen (2)"]), at(0s))
  expect run_until(edit device, 750ms) == gain_from(0, "Kitchen (2)")
}

test "a claim gives up without returning to its remembered name, though that's free again" {
  var device = new_device()
  _ = device.claim(["Kitchen"], no_alternatives, at(0s), remembered: ["Den"])
  expect run_until(edit device, 100ms) == ["0 probe Den"]
  hear_taken(edit device, "Den", 100ms)
  expect run_until(edit device, 150ms) == ["100 probe Kitchen"]
  _ = device.hear(message("z", :goodbye, ["Den"]), at(150ms))
  expect run_until(edit device, 200ms) == []
  hear_taken(edit device, "Kitchen", 200ms)
  expect run_until(edit device, 60s) == ["200 gave_up Kitchen"]
}

test "the directory skips neither the remembered set nor the preferred one" {
  var device = new_device()
  hear_taken(edit device, "Kitchen (7)", 0s)
  _ = device.hear(message("y", :announcement, ["Kitchen"]), at(0s))
  _ = device.claim(["Kitchen"], numbered, at(0s), remembered: ["Kitchen (7)"])
  is_announced_again = each(false, true)
  if is_announced_again {
    expect run_until(edit device, 100ms) == ["0 probe Kitchen (7)"]
    hear_taken(edit device, "Kitchen (7)", 100ms)
    expect run_until(edit device, 850ms) == gain_from(100, "Kitchen")
  } else {
    expect run_until(edit device, 750ms) == gain_from(0, "Kitchen (7)")
  }
}

test "a claim defers to a stronger probe, and tries its remembered name again" {
  var device = remembering(["Kitchen (7)"])
  _ = run_until(edit device, 100ms)
  _ = device.hear(message("z", :probe, ["Kitchen (7)"]), at(100ms))
  expect run_until(edit device, 1850ms) == gain_from(1100, "Kitchen (7)")
}

test "a remembered set is gained as it's spelled, and lost whole" {
  var device = new_device()
  _ = device.claim(["Den", "den.local"], numbered, at(0s), remembered: ["Study", "STUDY.local"])
  expect run_until(edit device, 750ms) == gain_from(0, "Study+STUDY.local")
  _ = run_until(edit device, 5s)
  expect lines(device.hear(message("z", :announcement, ["study.local"]), at(5s)))
    == ["goodbye Study+STUDY.local", "lost Study+STUDY.local"]
  expect run_until(edit device, 5750ms) == gain_from(5000, "Den+den.local")
}

test "a remembered set that gives way is one conflict, whether or not it was gained" {
  (conflict_limit, wait) = each((1, 5s), (2, 0s))
  taken_at = each(100ms, 1s)
  var device = remembering(["Kitchen (7)"], Timing { ..exact, conflict_limit })
  _ = run_until(edit device, taken_at)
  hear_taken(edit device, "Kitchen (7)", taken_at)
  start = taken_at + wait
  expect run_until(edit device, start + 750ms) == gain_from(start.ms(), "Kitchen")
}

const ignored: List<List<Text>> = [[], ["kitchen"], [" KITCHEN "], ["Hall", "Shed"]]

test "too few or too many remembered names are ignored, and so are the preferred ones" {
  var device = remembering(ignored[each(0..ignored.size)])
  is_taken = each(false, true)
  if is_taken {
    expect run_until(edit device, 100ms) == ["0 probe Kitchen"]
    hear_taken(edit device, "Kitchen", 100ms)
    expect run_until(edit device, 850ms) == gain_from(100, "Kitchen (2)")
  } else {
    expect run_until(edit device, 750ms) == gain_from(0, "Kitchen")
  }
}

test "remembered names are tried if any differs from the preferred one in its place" {
  (left, right) = each(("Right", "Left"), ("left", "Spare"))
  var device = new_device()
  _ = device.claim(["Left", "Right"], numbered, at(0s), remembered: [left, right])
  expect run_until(edit device, 750ms) == gain_from(0, "{left}+{right}")
}

test "remembered names may only repeat where the preferred ones do" {
  (second, gained) = each(("Right", "Left+Right"), ("left", "Spare+SPARE"))
  var device = new_device()
  _ = device.claim(["Left", second], numbered, at(0s), remembered: ["Spare", "SPARE"])
  expect run_until(edit device, 750ms) == gain_from(0, gained)
}

test "of two claims that remember one name, the second takes its preferred name" {
  var device = new_device()
  first = device.claim(["Kitchen"], numbered, at(0s), remembered: ["Kitchen (7)"])
  second = device.claim(["Kitchen"], numbered, at(0s), remembered: ["Kitchen (7)"])
  expect run_until(edit device, 750ms).filter(line => line.contains("gained"))
    == ["750 gained Kitchen (7)", "750 gained Kitchen"]
  expect device.held_names(first) == ["Kitchen (7)"] and device.held_names(second) == ["Kitchen"]
}

test "an earlier claim's remembered name can cost a later claim its preferred one" {
  var device = new_device()
  first = device.claim(["Kitchen"], numbered, at(0s), remembered: ["Den"])
  second = device.claim(["Den"], numbered, at(0s))
  expect run_until(edit device, 750ms).filter(line => line.contains("gained"))
    == ["750 gained Den", "750 gained Den (2)"]
  expect device.held_names(first) == ["Den"] and device.held_names(second) == ["Den (2)"]
}

test "a remembered name that the device is using doesn't make the search pause" {
  var device = new_device()
  _ = device.claim(["Kitchen", "Kitchen (2)"], numbered, at(0s))
  last = device.claim(["Kitchen"], numbered, at(0s), remembered: ["Kitchen (2)"])
  _ = run_until(edit device, 750ms)
  expect device.held_names(last) == ["Kitchen (3)"]
}

// The first two are one name, and the last two are alternatives of others.
const spellings: List<Text> = ["A", "a", "B", "C", "A (2)", "b (3)"]

type Pick = Int where 0 <= it < 6
type Picks = List<Pick> where it.size <= 3

// Each place has a preferred name and a remembered one.
type Places = List<(Pick, Pick)> where 1 <= it.size <= 3
type Style = counting | insisting | up_to_third | all_alike

fn renamed(name: Str, attempt: Int, style: Style, preferred: List<Text>) -> Text? {
  if not preferred.any(each => each == name) { panic("only a preferred name may be renamed") }

  match style {
    :counting => numbered(name, attempt)
    :insisting => name
    :up_to_third => if attempt <= 3 { numbered(name, attempt) } else { none }
    :all_alike => if attempt <= 10 { "Spare" } else { numbered(name, attempt) }
  }
}

fn is_one_name(a: Pick, b: Pick) -> Bool { a == b or (a < 2 and b < 2) }

fn should_try(places: Places, own: Picks) -> Bool {
  places.any(place => not is_one_name(place.0, place.1))
    and places.all(a => places.all(b => is_one_name(a.0, b.0) or not is_one_name(a.1, b.1)))
    and not places.any(place => own.any(pick => is_one_name(pick, place.1)))
}

test "once it's past its remembered names, a claim does just what one without them does" (
  places: Places,
  style: Style,
  own: Picks,
  listed: Picks,
) {
  var device = new_device()
  for pick in listed { hear_taken(edit device, spellings[pick], 0s) }
  if not own.is_empty() {
    _ = device.claim(own.map(pick => spellings[pick]), numbered, at(0s))
  }

  _ = run_until(edit device, 1s)

  preferred = places.map(place => spellings[place.0])
  remembered = places.map(place => spellings[place.1])
  var twin = copy device, now = 1s
  id = device.claim(preferred, renamed(_, _, style, preferred), at(now), remembered)
  if should_try(places, own) {
    expect run_until(edit device, now) == ["1000 probe {remembered.join("+")}"]
    hear_taken(edit device, remembered[0], now)
    hear_taken(edit twin, remembered[0], now)
  }

  _ = twin.claim(preferred, renamed(_, _, style, preferred), at(now))
  for _ in 0..6 {
    now += 3s
    expect run_until(edit device, now) == run_until(edit twin, now)
    if twin.held_names(id) is some(names) {
      hear_taken(edit device, names[0], now)
      hear_taken(edit twin, names[0], now)
    }
  }
}
