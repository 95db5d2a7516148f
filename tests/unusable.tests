// Alternatives that would give two things the same name.

import nameclaim { Device, Rename, numbered }
import ./helpers { at, lines, message, new_device, run_until }

// Returns a device that claimed the names at 0, and heard the first of them announced at 100 ms.
fn after_a_conflict(names: [Text], take rename: Rename) -> Device {
  var device = new_device()
  _ = device.claim(names, rename, at(0s))
  _ = run_until(edit device, 100ms)
  expect lines(device.hear(message("h", :announcement, [names[0]]), at(100ms))) == []
  device
}

// What a device does if it probes for a set from 100 ms, and nobody objects.
fn prompt_gain(set: Str) -> List<Text> {
  [100, 350, 600].map(ms => "{ms} probe {set}") + ["850 announcement {set}", "850 gained {set}"]
}

fn cut_short(name: Str, attempt: Int) -> Text? { "{name.first_bytes(12)}({attempt})" }

fn spare_in_two_cases(name: Str, attempt: Int) -> Text? {
  if attempt > 2 { numbered(name, attempt) } else if name == "Left" { "Spare" } else { "SPARE" }
}

fn spare_up_to(name: Str, attempt: Int, last: Int) -> Text? {
  if attempt > last { numbered(name, attempt) } else { "Spare" }
}

test "a claim gives up if its rename always cuts two names down to one" {
  var device = after_a_conflict(["Living Room Left", "Living Room Right"], cut_short)
  expect run_until(edit device, 1s) == ["100 gave_up Living Room Left+Living Room Right"]
  expect device.next_tick() is none
}

test "an alternative whose names differ only in case is passed over at once" {
  var device = after_a_conflict(["Left", "Right"], spare_in_two_cases)
  expect run_until(edit device, 850ms) == prompt_gain("Left (3)+Right (3)")
}

test "nine unusable alternatives in a row are passed over" {
  var device = after_a_conflict(["Left", "Right"], spare_up_to(_, _, 10))
  expect run_until(edit device, 850ms) == prompt_gain("Left (11)+Right (11)")
}

test "a claim gives up at the tenth unusable alternative in a row" {
  var device = after_a_conflict(["Left", "Right"], spare_up_to(_, _, 11))
  expect run_until(edit device, 1s) == ["100 gave_up Left+Right"]
  expect device.next_tick() is none
}

test "a name that the preferred set repeats may be repeated in the same places" {
  var device = after_a_conflict(["Kitchen", "kitchen"], numbered)
  expect run_until(edit device, 850ms) == prompt_gain("Kitchen (2)+kitchen (2)")
}
