// A device whose every name is disputed.

import nameclaim { Device, Timing, numbered }
import ./helpers { at, exact, lines, message, new_device, run_until }

// Answers each probe at once with an announcement, and returns the second of each.
fn dispute_until(edit device: Device, end: Duration) -> List<Int> {
  var seconds = List<Int>()
  while device.next_tick() is some(now) and now <= at(end) {
    for sent in device.tick(now).broadcasts.filter(each => each.kind is :probe) {
      seconds.push((now - at(0s)).seconds())
      _ = device.hear(message("a", :announcement, sent.names), now)
    }
  }

  seconds
}

test "after fifteen conflicts, it tries once every five seconds for as long as they last" {
  var device = new_device()
  _ = device.claim(["Kitchen"], numbered, at(0s))
  expect dispute_until(edit device, 30s) == List.filled(15, 0) + [5, 10, 15, 20, 25, 30]
  expect run_until(edit device, 36s).last() == "35750 gained Kitchen (22)"
}

test "a long slowdown isn't mistaken for a quiet channel" {
  var device = new_device(Timing { ..exact, conflict_limit: 2, slowdown: 60s })
  _ = device.claim(["Kitchen"], numbered, at(0s))
  expect dispute_until(edit device, 180s) == [0, 0, 60, 120, 180]
}

test "a new claim is slowed too, until the channel has been quiet" {
  (start, first_probe) = each((14_999, 19_999), (15_000, 15_000))
  var device = new_device()
  _ = device.claim(["Kitchen"], numbered, at(0s))
  _ = dispute_until(edit device, 0s)
  _ = run_until(edit device, start * 1ms)
  _ = device.claim(["Hall"], numbered, at(start * 1ms))
  expect run_until(edit device, 60s).first_where(line => line.ends_with("Hall"))
    == "{first_probe} probe Hall"
}

test "conflicts that are far apart don't add up" {
  var device = new_device()
  kitchen = device.claim(["Kitchen"], numbered, at(0s))
  for round in 1..=30 {
    _ = run_until(edit device, 10s * round)
    names = device.held_names(kitchen) else panic("nobody objected")
    _ = device.hear(message("z", :announcement, names), at(10s * round))
    expect run_until(edit device, 10s * round) == ["{round}0000 probe Kitchen ({round + 1})"]
  }
}

test "a rival's probe doesn't cut a slowdown short" {
  var device = new_device()
  _ = device.claim(["Kitchen"], numbered, at(0s))
  _ = dispute_until(edit device, 0s)
  _ = device.hear(message("z", :probe, ["Kitchen (16)"]), at(1s))
  expect run_until(edit device, 7s) == ["7000 probe Kitchen (16)"]
}

test "a slowed device still defends its names at once" {
  var device = new_device()
  _ = device.claim(["Hall"], numbered, at(0s))
  _ = run_until(edit device, 1s)
  _ = device.claim(["Kitchen"], numbered, at(1s))
  expect dispute_until(edit device, 1s).size == 15
  expect lines(device.hear(message("z", :probe, ["Hall"]), at(1s))) == ["announcement Hall"]
}
