# nameclaim

A Stet package that lets devices on a shared channel claim unique names without a server. A device probes for a set of names, announces and defends them, and renames if someone else has one, even after two networks merge. It does no input or output: you give it messages, the time and random numbers, and it returns broadcasts and events.

    stet add PATH/TO/nameclaim local/nameclaim

## Example

```stet
import random
import local/nameclaim { Device, Message, Output, numbered }

fn handle(output: Output) {
  // A real program sends message.encode() to everyone on the channel.
  for message in output.broadcasts { Console.print("send {message.kind} {message.names}") }
  for event in output.events { Console.print("{event.change} {event.names}") }
}

fn main() {
  var device = Device("serial-0042", random.new(Random.below(1 << 62)))
  var now = Clock.monotonic()
  kitchen = device.claim(["Kitchen", "Kitchen Speaker"], numbered, now)

  // A real program gets these from Message.decode(packet).
  var inbox = List<Message>()
  handle(device.tick(now))
  inbox.push(Message { sender: "serial-0007", kind: :announcement, names: ["kitchen"] })

  // A real program keeps this loop going after it gains the names, in order to defend them.
  while device.held_names(kitchen) is none and device.next_tick() is some(due) {
    now = due  // It would wait for a packet or until due, and then read the clock.
    for message in replace(edit inbox, []) { handle(device.hear(message, now)) }
    handle(device.tick(now))
  }

  handle(device.release(kitchen))
}
```

This finds that Kitchen is taken, and gains "Kitchen (2)" and "Kitchen Speaker (2)". demo/main.stet runs three devices through a simultaneous start and a merge. Build it with `stet build demo/main.stet -o tmp/demo`.

## Calls

| Call | What it does |
|-|-|
| `Device(id, rng, timing)` | Makes a device. `timing` is optional. |
| `claim(names, rename, now)` | Starts to claim one or more names as a set, and returns a `ClaimId`. |
| `hear(message, now)` | Takes in a message from the channel. The device's own are ignored. |
| `tick(now)` | Does whatever has come due. |
| `next_tick()` | Says when to call `tick`. Ask again after each of the other calls. |
| `held_names(claim_id)` | Returns the names that a claim may use now, if any. |
| `release(claim_id)` | Ends a claim. |
| `rejoin(now)` | Loses every name and probes for it again. Call it after a sleep, or a change of network. |

`hear`, `tick`, `release` and `rejoin` return an `Output` of broadcasts and events. Use a set from its `gained` event until it's `lost` or `released`. After a loss, the claim goes on trying.

`rename(name, attempt)` is your way to derive an alternative from a preferred name, with attempts numbered from 2. `numbered` gives "Kitchen (2)". If yours returns none, the claim ends with a `gave_up` event. A crowd that counts through the same numbers settles about one device to a round, so for hundreds of identical devices, put something of each one's own in its alternatives.

A holder beats a device that's still probing, and between equals the id that sorts later wins. By default, a device sends three probes 250 ms apart, and waits 5 s between attempts after 15 conflicts in a row. Holders announce every 30 s at the longest, which is how a merge is noticed. timing.stet has all the settings.

## What it needs from you

- **A different id for each device.** Two with the same id take each other's messages for echoes.
- **Every waiting message passed to `hear` before `tick`,** and broadcasts sent promptly. Silence is taken for consent, so if messages are lost or late, two devices can hold a name until the weaker hears the stronger.
- **A channel that you trust.** Messages aren't authenticated, so anyone who can send one can take a name.
- **Names that suit your channel.** Any text is accepted, and a set has to fit in one packet.

Each call looks at all the device's claims. With 10,000 of them, `hear` takes about 35 µs.

## What's proved

- A set comes to be held only after all its probes, each with its full wait, with no holder or stronger prober heard for any of its names in between. A `gained` event is only ever for such a set, and lists all of it.
- When two devices that are probing for or holding a name hear each other, exactly one gives way.
- A device's own echo changes nothing and produces nothing.
- A set is held whole or not at all, and renaming leaves no name out.
- A rival's probe never takes a held name, and is always answered with the whole set.
- Once enough conflicts in a row have been counted, the delay before probing is at least the slowdown. That each conflict is counted, and that the delay is obeyed, is only tested.
- A message decodes to what was encoded.

## What's only tested

That a whole network settles on unique names after splits, merges and lost, repeated or delayed messages; that a device's own claims never share a name; that each probe is broadcast with its whole set; the `lost`, `released` and `gave_up` events; which spellings count as one name; and the schedule of announcements.

An empty set, an empty id and a `Timing` that makes no sense are checked at run time, and panic.
