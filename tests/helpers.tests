import nameclaim { Device, Kind, Message, Output, Rename, Timing, numbered }
import random

// With no jitter, a test can say exactly when each step happens.
pub const exact = Timing { max_jitter: 0s }

pub fn at(elapsed: Duration) -> MonotonicTime { MonotonicTime.distant_past() + 24h + elapsed }

pub fn new_device(timing: Timing = exact) -> Device { Device("m", random.new(1), timing) }

pub fn message(sender: Str, kind: Kind, names: [Text]) -> Message {
  Message { sender, kind, names }
}

// Returns a line for each broadcast, and then one for each event.
pub fn lines(output: Output) -> List<Text> {
  output.broadcasts.map(sent => "{sent.kind} {sent.names.join("+")}")
    + output.events.map(event => "{event.change} {event.names.join("+")}")
}

// Ticks whenever the device asks to, up to the given time, and returns what it did and when.
pub fn run_until(edit device: Device, end: Duration) -> List<Text> {
  var log = List<Text>()
  while device.next_tick() is some(now) and now <= at(end) {
    for line in lines(device.tick(now)) { log.push("{(now - at(0s)).ms()} {line}") }
  }

  log
}

// What a device does if it probes for a set from this millisecond, and nobody objects.
pub fn gain_from(start: Int, set: Str) -> List<Text> {
  [0, 250, 500].map(ms => "{start + ms} probe {set}")
    + ["{start + 750} announcement {set}", "{start + 750} gained {set}"]
}

// Returns a line for each entry in the device's directory.
pub fn listed(device: Device, elapsed: Duration) -> List<Text> {
  device.entries(at(elapsed)).map(entry => "{entry.device} has {entry.names.join("+")}")
}

// Passes the device a message, and expects no answer and no event.
pub fn overhear(
  edit device: Device,
  sender: Str,
  kind: Kind,
  names: [Text],
  elapsed: Duration = 0s,
) {
  expect lines(device.hear(message(sender, kind, names), at(elapsed))) == []
}

// Has a holder announce a name. By default it's one that takes the name even if the device holds
// it.
pub fn hear_taken(edit device: Device, name: Str, elapsed: Duration = 0s, holder: Str = "z") {
  _ = device.hear(message(holder, :announcement, [name]), at(elapsed))
}

// Claims the names at 0, and hears the first of them announced at 100 ms.
pub fn claim_and_lose(edit device: Device, names: [Text], take rename: Rename) {
  _ = device.claim(names, rename, at(0s))
  expect run_until(edit device, 100ms).last() == "0 probe {names.join("+")}"
  overhear(edit device, "z", :announcement, [names[0]], 100ms)
}

// Expects every wait to be in the range, and some to be within a tenth of each end.
pub fn expect_spread(waits: [Duration], least: Duration, most: Duration) {
  tenth = (most - least) / 10
  expect waits.all(wait => least <= wait <= most)
  expect waits.any(wait => wait < least + tenth) and waits.any(wait => wait > most - tenth)
}

// Ways to rename

pub fn no_alternatives(_name: Str, _attempt: Int) -> Text? { none }

pub fn unchanged(name: Str, _attempt: Int) -> Text? { name }

// Numbers a name, except that these attempts give every name the same one.
pub fn spare_between(name: Str, attempt: Int, first: Int, last: Int) -> Text? {
  if first <= attempt <= last { "Spare" } else { numbered(name, attempt) }
}
