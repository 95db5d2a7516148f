// Checks that a device with a full directory hears a message in under a millisecond, on average.

import nameclaim { Device, Kind, Message }
import random

type Crowd = all_different | one_sender | one_shared_name

fn message_from(crowd: Crowd, kind: Kind, number: Int) -> Message {
  sender = "serial-{if crowd is :one_sender { 0 } else { number }}"
  room = "Room {if crowd is :one_shared_name { 0 } else { number }}"
  Message { sender, kind, names: [room, "Speaker {number}", "speaker-{number}.local"] }
}

// Passes the device 10,000 messages, numbered from first, and returns the mean time that they took.
fn hear_many(edit device: Device, crowd: Crowd, kind: Kind, first: Int) -> Duration {
  start = Clock.monotonic()
  for number in first..first + 10_000 {
    _ = device.hear(message_from(crowd, kind, number), MonotonicTime.distant_past())
  }

  (Clock.monotonic() - start) / 10_000
}

fn main() -> u8 {
  for crowd in Crowd.all {
    var device = Device("m", random.new(1))
    _ = hear_many(edit device, crowd, :announcement, 0)
    known = hear_many(edit device, crowd, :announcement, 0)
    unknown = hear_many(edit device, crowd, :announcement, 10_000)
    probe = hear_many(edit device, crowd, :probe, 0)
    goodbye = hear_many(edit device, crowd, :goodbye, 10_000)
    Console.print("{crowd}: known set {known}, new set {unknown}, probe {probe}, goodbye {goodbye}")
    if [known, unknown, probe, goodbye].any(mean => mean >= 1ms) { return 1 }
  }

  0
}
