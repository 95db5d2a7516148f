// A device whose every name is disputed.

import nameclaim { Device, Kind, Timing, numbered }
import random
import ./helpers { at, exact, expect_spread, hear_taken, lines, message, new_device, run_until }

// Answers each probe at once with an announcement, and returns the second of each.
fn dispute_until(edit device: Device, end: Duration) -> List<Int> {
  var seconds = List<Int>()
  while device.next_tick() is some(now) and now <= at(end) {
    for sent in device.tick(now).broadcasts.filter(each => each.kind is :probe) {
      seconds.push((now - at(0s)).seconds())
      _ = device.hear(message("a", :announcement, sent.names), now)
    }
  }

  seconds
}

test "after fifteen conflicts, it tries once every five seconds for as long as they last" {
  var device = new_device()
  _ = device.claim(["Kitchen"], numbered, at(0s))
  expect dispute_until(edit device, 30s) == List.filled(15, 0) + [5, 10, 15, 20, 25, 30]
  expect run_until(edit device, 36s).last() == "35750 gained Kitchen (22)"
}

test "a long slowdown isn't mistaken for a quiet channel" {
  var device = new_device(Timing { ..exact, conflict_limit: 2, slowdown: 60s })
  _ = device.claim(["Kitchen"], numbered, at(0s))
  expect dispute_until(edit device, 180s) == [0, 0, 60, 120, 180]
}

test "a new claim is slowed too, until the channel has been quiet" {
  (start, first_probe) = each((14_999, 19_999), (15_000, 15_000))
  var device = new_device()
  _ = device.claim(["Kitchen"], numbered, at(0s))
  _ = dispute_until(edit device, 0s)
  _ = run_until(edit device, start * 1ms)
  _ = device.claim(["Hall"], numbered, at(start * 1ms))
  expect run_until(edit device, 60s).first_where(line => line.ends_with("Hall"))
    == "{first_probe} probe Hall"
}

test "conflicts that are far apart don't add up" {
  var device = new_device()
  kitchen = device.claim(["Kitchen"], numbered, at(0s))
  for round in 1..=30 {
    _ = run_until(edit device, 10s * round)
    names = device.held_names(kitchen) else panic("nobody objected")
    _ = device.hear(message("z", :announcement, names), at(10s * round))
    expect run_until(edit device, 10s * round) == ["{round}0000 probe Kitchen ({round + 1})"]
  }
}

test "a rival's probe doesn't cut a slowdown short" {
  var device = new_device()
  _ = device.claim(["Kitchen"], numbered, at(0s))
  _ = dispute_until(edit device, 0s)
  _ = device.hear(message("z", :probe, ["Kitchen (16)"]), at(1s))
  expect run_until(edit device, 7s) == ["7000 probe Kitchen (16)"]
}

test "a rival's probe doesn't cut a slowdown short, even once the conflicts are forgotten" {
  var device = new_device()
  _ = device.claim(["Kitchen"], numbered, at(0s))
  _ = dispute_until(edit device, 0s)
  _ = run_until(edit device, 14s)
  _ = device.rejoin(at(14s))
  _ = device.hear(message("z", :probe, ["Kitchen (16)"]), at(15s))
  expect run_until(edit device, 19s) == ["19000 probe Kitchen (16)"]
}

test "a slowed device still defends its names at once" {
  var device = new_device()
  _ = device.claim(["Hall"], numbered, at(0s))
  _ = run_until(edit device, 1s)
  _ = device.claim(["Kitchen"], numbered, at(1s))
  expect dispute_until(edit device, 1s).size == 15
  expect lines(device.hear(message("z", :probe, ["Hall"]), at(1s))) == ["announcement Hall"]
}

test "conflicts that cost a held name count toward a slowdown" {
  var device = new_device(Timing { ..exact, conflict_limit: 3 })
  kitchen = device.claim(["Kitchen"], numbered, at(0s))
  for (second, next_probe) in [(1, 1), (2, 2), (3, 8)] {
    _ = run_until(edit device, 1s * second)
    names = device.held_names(kitchen) else panic("nobody objected")
    _ = device.hear(message("z", :announcement, names), at(1s * second))
    expect run_until(edit device, 1s * next_probe)
      == ["{next_probe}000 probe Kitchen ({second + 1})"]
  }
}

test "one announcement is a conflict for each set that it takes, and a probe is none" {
  (conflict_limit, kind, start, suffix) = each(
    (2, Kind.announcement, 5100ms, " (2)"),
    (3, Kind.announcement, 100ms, " (2)"),
    (2, Kind.probe, 1100ms, ""),
  )

  var device = new_device(Timing { ..exact, conflict_limit })
  for name in ["Hall", "Shed"] { _ = device.claim([name], numbered, at(0s)) }
  _ = run_until(edit device, 100ms)
  _ = device.hear(message("z", kind, ["Hall", "Shed"]), at(100ms))
  expect run_until(edit device, start)
    == ["Hall", "Shed"].map(name => "{start.ms()} probe {name}{suffix}")
}

test "rejoining doesn't get a held set or a waiting one past a slowdown" {
  var device = new_device()
  _ = device.claim(["Hall"], numbered, at(0s))
  _ = run_until(edit device, 1s)
  _ = device.claim(["Kitchen"], numbered, at(1s))
  _ = dispute_until(edit device, 1s)
  expect lines(device.rejoin(at(2s))) == ["goodbye Hall", "lost Hall"]
  expect run_until(edit device, 7s) == ["7000 probe Hall", "7000 probe Kitchen (16)"]
}

test "a row of conflicts goes on through a rejoin, and through a release and a new claim" {
  var device = new_device(Timing { ..exact, conflict_limit: 2 })
  kitchen = device.claim(["Kitchen"], numbered, at(0s))
  _ = run_until(edit device, 0s)
  _ = device.hear(message("a", :announcement, ["Kitchen"]), at(0s))
  if each(true, false) {
    _ = device.rejoin(at(0s))
  } else {
    _ = device.release(kitchen)
    _ = device.claim(["Hall"], numbered, at(0s))
  }

  expect dispute_until(edit device, 10s) == [0, 5, 10]
}

test "probes that are already under way when a slowdown starts go on" {
  var device = new_device()
  _ = device.claim(["Hall"], numbered, at(0s))
  _ = run_until(edit device, 0s)
  _ = device.claim(["Kitchen"], numbered, at(0s))
  expect dispute_until(edit device, 0s).size == 15
  expect run_until(edit device, 500ms) == ["250 probe Hall", "500 probe Hall"]
}

const slow_channel = Timing { ..exact, probe_interval: 5s, conflict_limit: 1 }

// Returns a device that claimed Barn at 0, and heard it announced at 1 s.
fn after_losing_barn(timing: Timing) -> Device {
  var device = new_device(timing)
  _ = device.claim(["Barn"], numbered, at(0s))
  _ = run_until(edit device, 1s)
  hear_taken(edit device, "Barn", 1s)
  device
}

test "on a slow channel, a slowed device waits for longer than a rival's round of probes" {
  var device = after_losing_barn(slow_channel)
  expect run_until(edit device, 37s)
    == [22, 27, 32].map(second => "{second}000 probe Barn (2)")
      + ["37000 announcement Barn (2)", "37000 gained Barn (2)"]
}

test "on a slow channel, a slowdown lasts for that longer wait and the quiet period" {
  (start, first_probe) = each((31_000, 52_000), (31_999, 52_999), (32_000, 32_000))
  var device = after_losing_barn(slow_channel)
  _ = run_until(edit device, start * 1ms)
  _ = device.claim(["Shed"], numbered, at(start * 1ms))
  expect run_until(edit device, 60s).first_where(line => line.ends_with("Shed"))
    == "{first_probe} probe Shed"
}

test "a slowdown that's long enough for a rival isn't made longer" {
  (timing, second) =
    each((Timing { ..slow_channel, slowdown: 60s }, 61), (Timing { ..exact, conflict_limit: 1 }, 6))

  var device = after_losing_barn(timing)
  expect run_until(edit device, 1s * second) == ["{second}000 probe Barn (2)"]
}

test "the longer wait allows for a rival's jitter, and has its own added" {
  var waits = List<Duration>()
  for seed in 0..100 {
    var device = Device("m", random.new(seed), Timing { ..slow_channel, max_jitter: 2s })
    _ = device.claim(["Barn"], numbered, at(0s))
    _ = device.tick(at(0s))
    hear_taken(edit device, "Barn", 0s)
    _ = device.tick(at(0s))
    waits.push((device.next_tick() else panic("it has a claim")) - at(0s))
  }

  expect_spread(waits, 23s, 25s)
}

test "the largest probe_count makes a slowdown endless, and doesn't overflow" {
  var device = after_losing_barn(Timing { ..slow_channel, probe_count: Int.max_value() })
  expect run_until(edit device, 24h) == []
  expect device.next_tick() == MonotonicTime.distant_future()
}

test "a search among the device's own names pauses for just the slowdown on a slow channel" {
  var device = new_device(slow_channel)
  _ = device.claim(["A (2)"], numbered, at(0s))
  _ = device.claim(["A", "A (2)"], numbered, at(0s))
  expect run_until(edit device, 5s).last() == "5000 probe A (3)+A (2) (3)"
}

type Restart = rejoined | renamed | deferred

test "devices that start over together spread their probes, whether or not they're slowed" {
  (restart, is_slowed) = (each(Restart.all), each(false, true))
  least = (if is_slowed { 5s } else { 0s }) + if restart is :deferred { 1s } else { 0s }
  var waits = List<Duration>()
  for seed in 0..100 {
    var device = Device("m", random.new(seed), Timing { conflict_limit: 3 })
    kitchen = device.claim(["Kitchen"], numbered, at(0s))
    _ = run_until(edit device, 2s)
    if is_slowed {
      hall = device.claim(["Hall"], numbered, at(2s))
      expect dispute_until(edit device, 3s).size == 3
      _ = device.release(hall)
    }

    expect device.held_names(kitchen) == ["Kitchen"]
    _ = match restart {
      :rejoined | :deferred => device.rejoin(at(3s))
      :renamed => device.hear(message("z", :announcement, ["Kitchen"]), at(3s))
    }

    if restart is :deferred { _ = device.hear(message("z", :probe, ["Kitchen"]), at(3s)) }
    expect lines(device.tick(at(3s))) == []
    waits.push((device.next_tick() else panic("it has a claim")) - at(3s) - least)
  }

  expect_spread(waits, 0s, 250ms)
}
