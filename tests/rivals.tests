// A device that overhears probes. Its id is "m", so between equals it beats "a" and loses to "z".

import nameclaim { Kind, numbered }
import ./helpers { at, lines, message, new_device, run_until }

test "a holder answers any probe for any of its names, with the whole set" {
  var device = new_device()
  kitchen = device.claim(["Kitchen", "Oven"], numbered, at(0s))
  _ = run_until(edit device, 1s)
  probe = message(each("a", "z"), :probe, ["Hall", each("Kitchen", "OVEN")])
  for _ in 0..3 {
    expect lines(device.hear(probe, at(1s))) == ["announcement Kitchen+Oven"]
  }

  expect device.held_names(kitchen) == ["Kitchen", "Oven"]
}

test "a probe that touches two held sets is answered for both" {
  var device = new_device()
  for name in ["Hall", "Attic", "Porch"] { _ = device.claim([name], numbered, at(0s)) }
  _ = run_until(edit device, 1s)
  expect lines(device.hear(message("z", :probe, ["Porch", "Hall"]), at(1s)))
    == ["announcement Hall", "announcement Porch"]
}

test "a stronger probe starts the count again, and a rival that goes away costs no name" {
  var device = new_device()
  _ = device.claim(["Kitchen", "Oven"], numbered, at(0s))
  _ = run_until(edit device, 700ms)
  expect lines(device.hear(message("z", :probe, ["Oven"]), at(700ms))) == []
  expect run_until(edit device, 3s) == [
    "1700 probe Kitchen+Oven",
    "1950 probe Kitchen+Oven",
    "2200 probe Kitchen+Oven",
    "2450 announcement Kitchen+Oven",
    "2450 gained Kitchen+Oven",
  ]
}

test "a device that hasn't sent a probe yet gives way to a stronger rival, and only to that" {
  (sender, kind, first_probe) = each(
    ("a", Kind.probe, "5000 probe Kitchen"),
    ("z", Kind.probe, "6000 probe Kitchen"),
    ("a", Kind.announcement, "5000 probe Kitchen (2)"),
  )

  var device = new_device()
  _ = device.claim(["Kitchen"], numbered, at(0s))
  _ = run_until(edit device, 5s)
  _ = device.rejoin(at(5s))
  expect lines(device.hear(message(sender, kind, ["Kitchen"]), at(5s))) == []
  expect run_until(edit device, 6s).first() == first_probe
}

test "a weaker probe doesn't delay a claim, and is answered once no probe is left to send" {
  (elapsed, answers) = each((499ms, 0), (500ms, 1), (749ms, 1))
  var device = new_device()
  _ = device.claim(["Kitchen", "Oven"], numbered, at(0s))
  _ = run_until(edit device, elapsed)
  expect lines(device.hear(message("a", :probe, ["Oven"]), at(elapsed)))
    == List.filled(answers, "probe Kitchen+Oven")
  _ = run_until(edit device, 749ms)
  expect run_until(edit device, 1s) == ["750 announcement Kitchen+Oven", "750 gained Kitchen+Oven"]
}

test "an echo, a goodbye and other names don't delay a claim" {
  var device = new_device()
  _ = device.claim(["Kitchen"], numbered, at(0s))
  _ = run_until(edit device, 700ms)
  harmless = [message("z", :goodbye, ["Kitchen"])]
    + Kind.all.map(kind => message("m", kind, ["Kitchen"]))
    + Kind.all.map(kind => message("z", kind, ["Hall"]))
    + Kind.all.map(kind => message("z", kind, []))

  for heard in harmless { expect lines(device.hear(heard, at(700ms))) == [] }
  expect run_until(edit device, 1s) == ["750 announcement Kitchen", "750 gained Kitchen"]
}

test "a holder doesn't answer its own echo" {
  var device = new_device()
  kitchen = device.claim(["Kitchen"], numbered, at(0s))
  _ = run_until(edit device, 1s)
  expect lines(device.hear(message("m", each(Kind.all), ["Kitchen"]), at(1s))) == []
  expect device.held_names(kitchen) == ["Kitchen"]
}
