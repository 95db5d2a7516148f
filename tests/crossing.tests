// Two rivals whose waits end together, so that their announcements would cross on the channel. The
// weaker starts after the stronger's last probe, and no message is lost.

import nameclaim { Device, Timing, numbered }
import random
import ./helpers { at, exact, run_until }

// Ticks a device, passes what it sends to its rival, and passes the answers back.
fn tick_within_earshot(edit device: Device, edit rival: Device, now: MonotonicTime) {
  for sent in device.tick(now).broadcasts {
    for answer in rival.hear(sent, now).broadcasts { _ = device.hear(answer, now) }
  }
}

test "only the stronger rival gains the name, even if it ticks late" {
  var strong = Device("z", random.new(1), exact), weak = Device("a", random.new(2), exact)
  strong_claim = strong.claim(["Kitchen"], numbered, at(0s))
  _ = run_until(edit strong, 500ms)
  weak_claim = weak.claim(["Kitchen"], numbered, at(600ms))
  for elapsed in [600ms, 850ms, 1100ms] { tick_within_earshot(edit weak, edit strong, at(elapsed)) }

  _ = strong.tick(at(1350ms))
  _ = weak.tick(at(1350ms))
  expect strong.held_names(strong_claim) == ["Kitchen"]
  expect weak.held_names(weak_claim) is none
}

test "only the stronger rival gains the name, even if each sends just one probe" {
  timing = Timing { ..exact, probe_count: 1 }
  var strong = Device("z", random.new(1), timing), weak = Device("a", random.new(2), timing)
  strong_claim = strong.claim(["Kitchen"], numbered, at(0s))
  _ = run_until(edit strong, 0s)
  weak_claim = weak.claim(["Kitchen"], numbered, at(5ms))
  tick_within_earshot(edit weak, edit strong, at(5ms))

  _ = strong.tick(at(250ms))
  _ = weak.tick(at(255ms))
  expect strong.held_names(strong_claim) == ["Kitchen"]
  expect weak.held_names(weak_claim) is none
}
