// A device that overhears probes. Its id is "m", so between equals it beats "a" and loses to "z".

import nameclaim { Device, Kind, Timing, numbered }
import random
import ./helpers { at, exact, lines, message, new_device, run_until }

test "a holder answers any probe for any of its names, with the whole set" {
  var device = new_device()
  kitchen = device.claim(["Kitchen", "Oven"], numbered, at(0s))
  _ = run_until(edit device, 1s)
  probe = message(each("a", "z"), :probe, ["Hall", each("Kitchen", "OVEN")])
  for _ in 0..3 {
    expect lines(device.hear(probe, at(1s))) == ["announcement Kitchen+Oven"]
  }

  expect device.held_names(kitchen) == ["Kitchen", "Oven"]
}

test "a probe that touches two held sets is answered for both" {
  var device = new_device()
  for name in ["Hall", "Attic", "Porch"] { _ = device.claim([name], numbered, at(0s)) }
  _ = run_until(edit device, 1s)
  expect lines(device.hear(message("z", :probe, ["Porch", "Hall"]), at(1s)))
    == ["announcement Hall", "announcement Porch"]
}

test "a stronger probe starts the count again, and a rival that goes away costs no name" {
  var device = new_device()
  _ = device.claim(["Kitchen", "Oven"], numbered, at(0s))
  _ = run_until(edit device, 700ms)
  expect lines(device.hear(message("z", :probe, ["Oven"]), at(700ms))) == []
  expect run_until(edit device, 3s) == [
    "1700 probe Kitchen+Oven",
    "1950 probe Kitchen+Oven",
    "2200 probe Kitchen+Oven",
    "2450 announcement Kitchen+Oven",
    "2450 gained Kitchen+Oven",
  ]
}

test "a device that hasn't sent a probe yet gives way to a stronger rival, and only to that" {
  (sender, kind, first_probe) = each(
    ("a", Kind.probe, "5000 probe Kitchen"),
    ("z", Kind.probe, "6000 probe Kitchen"),
    ("a", Kind.announcement, "5000 probe Kitchen (2)"),
  )

  var device = new_device()
  _ = device.claim(["Kitchen"], numbered, at(0s))
  _ = run_until(edit device, 5s)
  _ = device.rejoin(at(5s))
  expect lines(device.hear(message(sender, kind, ["Kitchen"]), at(5s))) == []
  expect run_until(edit device, 6s).first() == first_probe
}

test "a weaker probe doesn't delay a claim, and is answered once no probe is left to send" {
  (elapsed, answers) = each((499ms, 0), (500ms, 1), (749ms, 1))
  var device = new_device()
  _ = device.claim(["Kitchen", "Oven"], numbered, at(0s))
  _ = run_until(edit device, elapsed)
  expect lines(device.hear(message("a", :probe, ["Oven"]), at(elapsed)))
    == List.filled(answers, "probe Kitchen+Oven")
  _ = run_until(edit device, 749ms)
  expect run_until(edit device, 1s) == ["750 announcement Kitchen+Oven", "750 gained Kitchen+Oven"]
}

test "an echo, a goodbye and other names don't delay a claim" {
  var device = new_device()
  _ = device.claim(["Kitchen"], numbered, at(0s))
  _ = run_until(edit device, 700ms)
  harmless = [message("z", :goodbye, ["Kitchen"])]
    + Kind.all.map(kind => message("m", kind, ["Kitchen"]))
    + Kind.all.map(kind => message("z", kind, ["Hall"]))
    + Kind.all.map(kind => message("z", kind, []))

  for heard in harmless { expect lines(device.hear(heard, at(700ms))) == [] }
  expect run_until(edit device, 1s) == ["750 announcement Kitchen", "750 gained Kitchen"]
}

test "a holder doesn't answer its own echo" {
  var device = new_device()
  kitchen = device.claim(["Kitchen"], numbered, at(0s))
  _ = run_until(edit device, 1s)
  expect lines(device.hear(message("m", each(Kind.all), ["Kitchen"]), at(1s))) == []
  expect device.held_names(kitchen) == ["Kitchen"]
}

// Ticks a device, passes what it sends to its rival, and passes the answers back.
fn tick_within_earshot(edit device: Device, edit rival: Device, now: MonotonicTime) {
  for sent in device.tick(now).broadcasts {
    for answer in rival.hear(sent, now).broadcasts { _ = device.hear(answer, now) }
  }
}

// In these two tests the rivals' waits end together, so that their announcements would cross on the
// channel. The weaker starts after the stronger's last probe, and no message is lost.
test "only the stronger rival gains the name, even if it ticks late" {
  var strong = Device("z", random.new(1), exact), weak = Device("a", random.new(2), exact)
  strong_claim = strong.claim(["Kitchen"], numbered, at(0s))
  _ = run_until(edit strong, 500ms)
  weak_claim = weak.claim(["Kitchen"], numbered, at(600ms))
  for elapsed in [600ms, 850ms, 1100ms] { tick_within_earshot(edit weak, edit strong, at(elapsed)) }

  _ = strong.tick(at(1350ms))
  _ = weak.tick(at(1350ms))
  expect strong.held_names(strong_claim) == ["Kitchen"]
  expect weak.held_names(weak_claim) is none
}

test "only the stronger rival gains the name, even if each sends just one probe" {
  timing = Timing { ..exact, probe_count: 1 }
  var strong = Device("z", random.new(1), timing), weak = Device("a", random.new(2), timing)
  strong_claim = strong.claim(["Kitchen"], numbered, at(0s))
  _ = run_until(edit strong, 0s)
  weak_claim = weak.claim(["Kitchen"], numbered, at(5ms))
  tick_within_earshot(edit weak, edit strong, at(5ms))

  _ = strong.tick(at(250ms))
  _ = weak.tick(at(255ms))
  expect strong.held_names(strong_claim) == ["Kitchen"]
  expect weak.held_names(weak_claim) is none
}
