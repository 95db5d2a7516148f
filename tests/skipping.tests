// A claim that uses the directory to pass over taken alternatives. Its device's id is "m".

import nameclaim { Device, Rename, Timing, numbered }
import ./helpers { at, exact, listed, message, new_device, run_until }

// Each name has a holder of its own.
fn hear_taken(edit device: Device, name: Str, elapsed: Duration = 0s) {
  _ = device.hear(message("owner of {name}", :announcement, [name]), at(elapsed))
}

// Returns a device that heard "Kitchen", "Kitchen (2)" and so on announced at 0.
fn among_kitchens(count: Int, timing: Timing = exact) -> Device {
  var device = new_device(timing)
  hear_taken(edit device, "Kitchen")
  for number in 2..=count { hear_taken(edit device, "Kitchen ({number})") }
  device
}

// Claims the names at 0, and hears the first of them announced at 100 ms.
fn claim_and_lose(edit device: Device, names: [Text], take rename: Rename) {
  _ = device.claim(names, rename, at(0s))
  expect run_until(edit device, 100ms).last() == "0 probe {names.join("+")}"
  hear_taken(edit device, names[0], 100ms)
}

// What a device does if it probes for a set from this millisecond, and nobody objects.
fn gain_from(start: Int, set: Str) -> List<Text> {
  [0, 250, 500].map(ms => "{start + ms} probe {set}")
    + ["{start + 750} announcement {set}", "{start + 750} gained {set}"]
}

test "a new Kitchen among fifty probes for its preferred name, and then for the first free one" {
  has_gap = each(false, true)
  var device = among_kitchens(50)
  _ = device.claim(["Kitchen"], numbered, at(0s))
  expect run_until(edit device, 50ms) == ["0 probe Kitchen"]
  if has_gap {
    _ = device.hear(message("owner of Kitchen (7)", :goodbye, ["Kitchen (7)"]), at(50ms))
  }

  hear_taken(edit device, "Kitchen", 100ms)
  expect run_until(edit device, 850ms)
    == gain_from(100, if has_gap { "Kitchen (7)" } else { "Kitchen (51)" })
}

test "a claim counts on from where it skipped to, and skipped sets aren't conflicts" {
  var device = among_kitchens(50, Timing { ..exact, conflict_limit: 3 })
  claim_and_lose(edit device, ["Kitchen"], numbered)
  expect run_until(edit device, 200ms) == ["100 probe Kitchen (51)"]
  _ = device.hear(message("owner of Kitchen (7)", :goodbye, ["Kitchen (7)"]), at(200ms))
  hear_taken(edit device, "Kitchen (51)", 200ms)
  expect run_until(edit device, 950ms) == gain_from(200, "Kitchen (52)")
}

test "a claim looks through 1,000 attempts after the one that it picked" {
  (count, probed) = each((1001, 1002), (1002, 2))
  var device = among_kitchens(count)
  claim_and_lose(edit device, ["Kitchen"], numbered)
  expect run_until(edit device, 100ms) == ["100 probe Kitchen ({probed})"]
}

fn spare_from_third(name: Str, attempt: Int, last: Int) -> Text? {
  if 3 <= attempt <= last { "Spare" } else { numbered(name, attempt) }
}

test "the look stops at the tenth unusable set in a row" {
  (last_spare, probed) = each((11, 12), (12, 2))
  var device = among_kitchens(2)
  claim_and_lose(edit device, ["Kitchen", "Oven"], spare_from_third(_, _, last_spare))
  expect run_until(edit device, 100ms) == ["100 probe Kitchen ({probed})+Oven ({probed})"]
}

fn up_to_third(name: Str, attempt: Int) -> Text? {
  if attempt <= 3 { "{name}-{attempt}" } else { none }
}

// Returns a device whose claim skipped A-2, and lost its last alternative at 200 ms.
fn out_of_alternatives(timing: Timing = exact) -> Device {
  var device = new_device(timing)
  hear_taken(edit device, "A-2")
  claim_and_lose(edit device, ["A"], up_to_third)
  expect run_until(edit device, 200ms) == ["100 probe A-3"]
  hear_taken(edit device, "A-3", 200ms)
  device
}

test "a claim that would give up goes back to the alternative that it skipped" {
  var device = out_of_alternatives()
  expect run_until(edit device, 950ms) == gain_from(200, "A-2")
}

test "a claim only goes back once" {
  var device = out_of_alternatives()
  expect run_until(edit device, 300ms) == ["200 probe A-2"]
  hear_taken(edit device, "A-2", 300ms)
  expect run_until(edit device, 400ms) == ["300 probe A-3"]
  hear_taken(edit device, "A-3", 400ms)
  expect run_until(edit device, 60s) == ["400 gave_up A-3"]
}

test "going back doesn't get a claim past a slowdown" {
  var device = out_of_alternatives(Timing { ..exact, conflict_limit: 2 })
  expect run_until(edit device, 5950ms) == gain_from(5200, "A-2")
}

fn unchanged(name: Str, _attempt: Int) -> Text? { name }

test "a claim that insists gains a listed name whose holder has gone" {
  var device = new_device()
  _ = device.claim(["Kitchen"], unchanged, at(0s))
  _ = run_until(edit device, 100ms)
  _ = device.hear(message("z", :announcement, ["Kitchen"]), at(100ms))
  expect run_until(edit device, 1s) == gain_from(100, "Kitchen")
  expect listed(device, 1s) == ["z has Kitchen"] and device.holder_of("Kitchen", at(1s)) == "m"
}
