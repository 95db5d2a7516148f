// A device that's alone on its channel.

import nameclaim { Device, Event, Timing, numbered }
import random
import ./helpers { at, exact, expect_spread, lines, message, new_device, run_until }

test "a set is probed three times, and gained after one more wait" {
  var device = new_device()
  kitchen = device.claim(["Kitchen", "Oven"], numbered, at(0s))
  expect run_until(edit device, 749ms)
    == ["0 probe Kitchen+Oven", "250 probe Kitchen+Oven", "500 probe Kitchen+Oven"]
  expect lines(device.tick(at(749_999us))) == [] and device.held_names(kitchen) is none

  output = device.tick(at(750ms))
  expect output.broadcasts == [message("m", :announcement, ["Kitchen", "Oven"])]
  expect output.events == [Event { claim_id: kitchen, change: :gained, names: ["Kitchen", "Oven"] }]
  expect device.held_names(kitchen) == ["Kitchen", "Oven"]
}

test "announcements thin out, but never stop" {
  var device = new_device()
  _ = device.claim(["Kitchen"], numbered, at(0s))
  _ = run_until(edit device, 750ms)
  expect run_until(edit device, 100s)
    == [1, 3, 7, 15, 31, 61, 91].map(second => "{second}750 announcement Kitchen")
}

test "a caller that oversleeps skips no probe and no wait" {
  var device = new_device()
  _ = device.claim(["Kitchen"], numbered, at(0s))
  expect run_until(edit device, 0s) == ["0 probe Kitchen"]
  expect lines(device.tick(at(60s))) == ["probe Kitchen"]
  expect lines(device.tick(at(each(60s, 1s)))) == []
  expect run_until(edit device, 60_500ms)
    == ["60250 probe Kitchen", "60500 announcement Kitchen", "60500 gained Kitchen"]
}

test "the timing can be changed for a slow channel" {
  var device = new_device(Timing { ..exact, probe_count: 2, probe_interval: 5s })
  _ = device.claim(["Barn"], numbered, at(0s))
  expect run_until(edit device, 10s)
    == ["0 probe Barn", "5000 probe Barn", "10000 announcement Barn", "10000 gained Barn"]
}

test "announcements follow the timing that's given" {
  var device = new_device(Timing { ..exact, announce_interval: 25s, max_announce_interval: 120s })
  _ = device.claim(["Barn"], numbered, at(0s))
  _ = run_until(edit device, 750ms)
  expect run_until(edit device, 500s)
    == [25, 75, 175, 295, 415].map(second => "{second}750 announcement Barn")
}

test "first probes are spread over a quarter of a second, or as long as the timing says" {
  (timing, spread) = each((Timing {}, 250ms), (Timing { max_jitter: 10s }, 10s))
  var waits = List<Duration>()
  for seed in 0..100 {
    var device = Device("m", random.new(seed), timing)
    _ = device.claim(["Kitchen"], numbered, at(0s))
    expect lines(device.tick(at(0s))) == []
    waits.push((device.next_tick() else panic("it has a claim")) - at(0s))
  }

  expect_spread(waits, 0s, spread)
}

test "each claim keeps its own time" {
  var device = new_device()
  expect device.next_tick() is none
  hall = device.claim(["Hall"], numbered, at(0s))
  _ = run_until(edit device, 100ms)
  porch = device.claim(["Porch"], numbered, at(100ms))
  _ = run_until(edit device, 849ms)
  expect device.held_names(hall) == ["Hall"] and device.held_names(porch) is none
  expect run_until(edit device, 850ms) == ["850 announcement Porch", "850 gained Porch"]
}
