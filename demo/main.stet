// Three speakers all want to be called Kitchen. Two start together, and the third is on a network
// of its own until the two networks merge. The channel and the passing of time are simulated.

import nameclaim { ClaimId, Device, Message, Output }
import random
import unicode

// Each speaker has a name for people and a host name, which take their number in different ways.
fn rename(name: Str, attempt: Int) -> Text? {
  host = unicode.trim(name).strip_suffix(".local") else return nameclaim.numbered(name, attempt)
  "{host}-{attempt}.local"
}

type Speaker { device: Device, kitchen: ClaimId, network: Int }

type House {
  start: MonotonicTime,
  now: MonotonicTime,
  speakers: List<Speaker> = [],
  // Each packet that's on its way, with the network that it was sent on.
  packets: Deque<(Int, List<u8>)> = Deque(),
}

fn House.plug_in(edit self, id: Str, network: Int) {
  var device = Device(id, random.new(@speakers.size))
  kitchen = device.claim(["Kitchen", "kitchen.local"], rename, @now)
  @speakers.push(Speaker { device, kitchen, network })
}

// Every Output is handled in the same way, whichever call returned it.
fn House.handle(edit self, index: Int, output: Output) {
  speaker = @speakers[index]
  for event in output.events {
    @say("{speaker.device.id} {event.change} {event.names.join(" and ")}")
  }

  for message in output.broadcasts { @packets.push_back((speaker.network, message.encode())) }
}

fn House.deliver_packets(edit self) {
  while @packets.pop_front() is some((network, packet)) {
    message = Message.decode(packet) else continue
    for index in 0..@speakers.size {
      if @speakers[index].network != network { continue }
      output = @speakers[index].device.hear(message, @now)
      @handle(index, output)
    }
  }
}

fn House.run_for(edit self, duration: Duration) {
  end = @now + duration
  while @now < end {
    // A real device would wait for a packet here, but only until its next tick.
    @now = min(@speakers.filter_map(speaker => speaker.device.next_tick()).min() else end, end)
    for index in 0..@speakers.size {
      output = @speakers[index].device.tick(@now)
      @handle(index, output)
    }

    @deliver_packets()
  }
}

fn House.say(self, line: Str) {
  Console.print("{(@now - @start).float_seconds().to_fixed(2).pad_start(5)}s  {line}")
}

fn main() {
  start = Clock.monotonic()
  var house = House { start, now: start }
  house.say("amber and birch are plugged in together, and cedar on another network")
  for (id, network) in [("amber", 1), ("birch", 1), ("cedar", 2)] { house.plug_in(id, network) }
  house.run_for(10s)

  house.say("the networks merge")
  for edit speaker in house.speakers { speaker.network = 1 }
  house.run_for(20s)

  house.say("everyone shuts down")
  for index in 0..house.speakers.size {
    edit speaker = house.speakers[index]
    output = speaker.device.release(speaker.kitchen)
    house.handle(index, output)
  }
}
