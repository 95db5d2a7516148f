import nameclaim { Device, Kind, Message, Output, Timing }
import random

// With no jitter, a test can say exactly when each step happens.
pub const exact = Timing { max_jitter: 0s }

pub fn at(elapsed: Duration) -> MonotonicTime { MonotonicTime.distant_past() + 24h + elapsed }

pub fn new_device(timing: Timing = exact) -> Device { Device("m", random.new(1), timing) }

pub fn message(sender: Str, kind: Kind, names: [Text]) -> Message {
  Message { sender, kind, names }
}

pub fn no_alternatives(_name: Str, _attempt: Int) -> Text? { none }

// Returns a line for each broadcast, and then one for each event.
pub fn lines(output: Output) -> List<Text> {
  output.broadcasts.map(sent => "{sent.kind} {sent.names.join("+")}")
    + output.events.map(event => "{event.change} {event.names.join("+")}")
}

// Ticks whenever the device asks to, up to the given time, and returns what it did and when.
pub fn run_until(edit device: Device, end: Duration) -> List<Text> {
  var log = List<Text>()
  while device.next_tick() is some(now) and now <= at(end) {
    for line in lines(device.tick(now)) { log.push("{(now - at(0s)).ms()} {line}") }
  }

  log
}

// What a device does if it probes for a set from this millisecond, and nobody objects.
pub fn gain_from(start: Int, set: Str) -> List<Text> {
  [0, 250, 500].map(ms => "{start + ms} probe {set}")
    + ["{start + 750} announcement {set}", "{start + 750} gained {set}"]
}

// Returns a line for each entry in the device's directory.
pub fn listed(device: Device, elapsed: Duration) -> List<Text> {
  device.entries(at(elapsed)).map(entry => "{entry.device} has {entry.names.join("+")}")
}
