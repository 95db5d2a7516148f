// A device with the id "m" that sends a roll call, or hears one.

import nameclaim { Device, Output, Timing, numbered }
import random
import ./helpers {
  at, exact, expect_spread, hear_taken, lines, listed, message, new_device, overhear, run_until,
}

fn hear_roll_call(edit device: Device, elapsed: Duration, sender: Str = "z") {
  overhear(edit device, sender, :roll_call, [], elapsed)
}

// Returns a device that gained Hall at 750 ms, and has ticked up to the given time.
fn holding_hall(end: Duration, timing: Timing = exact) -> Device {
  var device = new_device(timing)
  _ = device.claim(["Hall"], numbered, at(0s))
  expect run_until(edit device, end).has("750 gained Hall")
  device
}

fn announcements(times: [Int]) -> List<Text> { times.map(ms => "{ms} announcement Hall") }

test "a roll call is one broadcast with no names" {
  device = new_device()
  expect device.roll_call() == Output { broadcasts: [message("m", :roll_call, [])] }
  expect device.next_tick() is none
}

test "another device's roll call brings an announcement forward, and the next wait is as usual" {
  var device = holding_hall(750ms)
  expect run_until(edit device, 9s) == announcements([1750, 3750, 7750])
  hear_roll_call(edit device, 9s, "m")
  expect run_until(edit device, 10s) == []
  hear_roll_call(edit device, 10s)
  expect run_until(edit device, 26s) == announcements([10_000, 26_000])
}

test "a thousand roll calls draw one announcement, a full interval after the last" {
  var device = holding_hall(10s)
  hear_roll_call(edit device, 10s)
  expect run_until(edit device, 10.5s) == announcements([10_000])
  for _ in 0..1000 { hear_roll_call(edit device, 10.5s) }
  expect run_until(edit device, 41s) == announcements([11_000, 41_000])
}

test "the announcement on gaining is routine, and an answer to a rival isn't" {
  var device = holding_hall(800ms)
  hear_roll_call(edit device, 800ms)
  expect run_until(edit device, 10s) == announcements([1750, 3750, 7750])
  expect lines(device.hear(message("a", :probe, ["Hall"]), at(10s))) == ["announcement Hall"]
  hear_roll_call(edit device, 10s)
  expect run_until(edit device, 11s) == announcements([10_000])
}

test "a roll call never puts an announcement off" {
  var device = holding_hall(1s)
  hear_roll_call(edit device, 5s)
  expect device.next_tick() == at(1750ms)
}

test "a slowed device answers a roll call, and its probes still wait" {
  var device = holding_hall(10s, Timing { ..exact, conflict_limit: 1 })
  _ = device.claim(["Shed"], numbered, at(10s))
  _ = run_until(edit device, 10s)
  _ = device.hear(message("a", :announcement, ["Shed"]), at(10s))
  _ = run_until(edit device, 11s)
  hear_roll_call(edit device, 11s)
  expect run_until(edit device, 15s) == ["11000 announcement Hall", "15000 probe Shed (2)"]
}

test "a roll call that carries names contests nothing and changes no entry" {
  var device = holding_hall(750ms)
  hear_taken(edit device, "Attic", 750ms)
  _ = device.claim(["Shed"], numbered, at(750ms))
  _ = run_until(edit device, 1300ms)
  heard = message(each("a", "z"), :roll_call, ["Hall", "Shed", "Attic"])
  expect lines(device.hear(heard, at(1300ms))) == []
  expect run_until(edit device, 1500ms) == ["1500 announcement Shed", "1500 gained Shed"]
  expect listed(device, 2s) == ["z has Attic"] and listed(device, 90_750ms) == []
}

test "each held set answers, and the answers are spread over the jitter" {
  var waits = List<Duration>()
  for seed in 0..100 {
    var device = Device("m", random.new(seed))
    for name in ["Hall", "Shed"] { _ = device.claim([name], numbered, at(0s)) }
    _ = run_until(edit device, 10s)
    hear_roll_call(edit device, 10s)
    while device.next_tick() is some(now) and now <= at(10_250ms) {
      for _ in device.tick(now).broadcasts { waits.push(now - at(10s)) }
    }
  }

  expect waits.size == 200
  expect_spread(waits, 0s, 250ms)
}
