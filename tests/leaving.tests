// A device that releases its names, or moves to another network.

import nameclaim { Timing, numbered }
import ./helpers { at, exact, gain_from, lines, message, new_device, run_until }

test "a released set is given up whole and once, and isn't defended" {
  var device = new_device()
  kitchen = device.claim(["Kitchen", "Oven"], numbered, at(0s))
  hall = device.claim(["Hall"], numbered, at(0s))
  _ = run_until(edit device, 1s)
  expect lines(device.release(kitchen)) == ["goodbye Kitchen+Oven", "released Kitchen+Oven"]
  expect lines(device.release(kitchen)) == []
  expect lines(device.hear(message("a", :probe, ["Kitchen"]), at(1s))) == []
  expect device.held_names(kitchen) is none and device.held_names(hall) == ["Hall"]
}

test "a claim that's released before it's gained ends silently" {
  var device = new_device()
  kitchen = device.claim(["Kitchen"], numbered, at(0s))
  _ = run_until(edit device, each(-1s, 600ms))
  expect lines(device.release(kitchen)) == [] and device.next_tick() is none
}

test "an ended claim's id never refers to a later claim" {
  var device = new_device()
  first = device.claim(["Kitchen"], numbered, at(0s))
  _ = device.release(first)
  second = device.claim(["Kitchen"], numbered, at(0s))
  _ = run_until(edit device, 1s)
  expect lines(device.release(first)) == [] and device.held_names(second) == ["Kitchen"]
}

test "a device that rejoins probes again for the names that it had" {
  var device = new_device()
  kitchen = device.claim(["Kitchen"], numbered, at(0s))
  _ = run_until(edit device, 0s)
  _ = device.hear(message("a", :announcement, ["Kitchen"]), at(0s))
  _ = run_until(edit device, 5s)
  expect lines(device.rejoin(at(5s))) == ["goodbye Kitchen (2)", "lost Kitchen (2)"]
  expect run_until(edit device, 5749ms) == [5000, 5250, 5500].map(ms => "{ms} probe Kitchen (2)")
  expect device.held_names(kitchen) is none
  expect run_until(edit device, 5750ms).last() == "5750 gained Kitchen (2)"
}

test "a set that's gained again is announced at once, however recent its last announcement" {
  var device = new_device(Timing { ..exact, announce_interval: 10s })
  _ = device.claim(["Kitchen"], numbered, at(0s))
  expect run_until(edit device, 800ms) == gain_from(0, "Kitchen")
  _ = device.rejoin(at(800ms))
  expect run_until(edit device, 11_550ms)
    == gain_from(800, "Kitchen") + ["11550 announcement Kitchen"]
}

test "a device that rejoins gives way to a holder that it would have beaten" {
  var device = new_device()
  kitchen = device.claim(["Kitchen"], numbered, at(0s))
  _ = run_until(edit device, 5s)
  _ = device.rejoin(at(5s))
  expect lines(device.hear(message("a", :announcement, ["Kitchen"]), at(5s))) == []
  _ = run_until(edit device, 6s)
  expect device.held_names(kitchen) == ["Kitchen (2)"]
}

test "probes that went to the old network don't count" {
  var device = new_device()
  _ = device.claim(["Kitchen"], numbered, at(0s))
  _ = run_until(edit device, 700ms)
  expect lines(device.rejoin(at(700ms))) == []
  expect run_until(edit device, 1499ms) == [750, 1000, 1250].map(ms => "{ms} probe Kitchen")
}
