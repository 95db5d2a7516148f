# nameclaim

A Stet package that lets devices on a shared channel claim unique names without a server. A device probes for a set of names, announces and defends them, and renames if someone else has one, even after two networks merge. It does no input or output: you give it messages, the time and random numbers, and it returns broadcasts and events. It borrows ideas and timing from multicast DNS (RFC 6762), but has its own messages and doesn't speak that protocol.

    stet add PATH/TO/nameclaim local/nameclaim

## Example

```stet
import random
import local/nameclaim { Device, Message, Output, numbered }

fn handle(output: Output) {
  // A real program sends message.encode() to everyone on the channel.
  for message in output.broadcasts { Console.print("send {message.kind} {message.names}") }
  for event in output.events { Console.print("{event.change} {event.names}") }
}

fn main() {
  var device = Device("serial-0042", random.new(Random.below(1 << 62)))
  var now = Clock.monotonic()
  kitchen = device.claim(["Kitchen", "Kitchen Speaker"], numbered, now)

  // A real program gets these from Message.decode(packet).
  var inbox = List<Message>()
  handle(device.tick(now))
  inbox.push(Message { sender: "serial-0007", kind: :announcement, names: ["kitchen"] })

  // A real program keeps this loop going after it gains the names, in order to defend them.
  while device.held_names(kitchen) is none and device.next_tick() is some(due) {
    now = due  // It would wait for a packet or until due, and then read the clock.
    for message in replace(edit inbox, []) { handle(device.hear(message, now)) }
    handle(device.tick(now))
  }

  handle(device.release(kitchen))
}
```

This finds that Kitchen is taken, and gains "Kitchen (2)" and "Kitchen Speaker (2)". demo/main.stet runs three devices through a simultaneous start and a merge. Build it with `stet build demo/main.stet -o tmp/demo`.

## Calls

| Call | What it does |
|-|-|
| `Device(id, rng, timing)` | Makes a device. `timing` is optional. |
| `claim(names, rename, now)` | Starts to claim one or more names as a set, and returns a `ClaimId`. |
| `hear(message, now)` | Takes in a message from the channel. The device's own are ignored. |
| `tick(now)` | Does whatever has come due. |
| `next_tick()` | Says when to call `tick`. Ask again after each of the other calls. |
| `held_names(claim_id)` | Returns the names that a claim may use now, if any. |
| `release(claim_id)` | Ends a claim. |
| `rejoin(now)` | Loses every name and probes for it again. Call it after a sleep, or a change of network. |

`hear`, `tick`, `release` and `rejoin` return an `Output` of broadcasts and events. Use a set from its `gained` event until it's `lost` or `released`. After a loss, the claim goes on trying.

`rename(name, attempt)` is your way to derive an alternative from a preferred name, with attempts numbered from 2. `numbered` gives "Kitchen (2)". If yours returns none, the claim ends with a `gave_up` event. A crowd that counts through the same numbers settles about one device to a round, so for hundreds of identical devices, put something of each one's own in its alternatives.

An alternative is unusable if two of its names are the same, though the preferred names in those places weren't, as can happen when `rename` cuts names short. It's passed over at once, with no probe, wait or conflict. The claim gives up at the tenth in a row, and `gave_up` lists the last usable set. A preferred set may repeat a name, such as "Kitchen" and "kitchen", and its alternatives may repeat it in the same places.

A holder beats a device that's still probing, and between equals the id that sorts later wins. By default, a device sends three probes 250 ms apart, and waits 5 s between attempts after 15 conflicts in a row. Holders announce every 30 s at the longest, which is how a merge is noticed. timing.stet has all the settings.

That slowed wait is the longer of `slowdown` and `deferral + max_jitter + probe_interval * (probe_count + 1)`, with jitter added. So on a slow channel it grows, to let a weaker rival finish its probes.

## What it needs from you

- **A different id for each device.** Two with the same id take each other's messages for echoes.
- **Every waiting message passed to `hear` before `tick`,** and broadcasts sent promptly. Silence is taken for consent, so if messages are lost or late, two devices can hold a name until the weaker hears the stronger.
- **A channel that you trust.** Messages aren't authenticated, so anyone who can send one can take a name.
- **Names that suit your channel.** Any text is accepted, and a set has to fit in one packet.

Each call looks at all the device's claims. With 10,000 of them, `hear` takes under 0.1 ms. Claims that prefer the same name each count past the others, so 1,000 of those make one `tick` take 65 ms, and 10,000 make it take 7 s.

## Where a free name can still be kept from a device

A claim insists if its `rename` keeps offering the same names. If one of them is taken, it goes on probing for the whole set, and each probe makes a weaker device that wants one of the others start over. The slowed wait leaves that device time to finish, but a device can't know its neighbors' timings. So the weaker one may still get no name, and no event, if:

- **Its timing is slower than the insisting device's.** Give every device the same timing, or a `slowdown` that's as long as the longest slowed wait among them.
- **It's slowed itself,** as when another of its own claims keeps meeting conflicts.
- **Several claims insist,** each on a different name of its set. Each waits by itself, so together they may leave no gap that's long enough.
- **The insisting device never slows down,** because its conflicts come at least `quiet_period` apart, or its `conflict_limit` is never reached.
- **It ticks so late** that its round of probes outlasts the wait.

A claim that insists also keeps its free names from the other claims on its own device, which look for alternatives.

## What's proved

These are about the calls on a `Device`, made in any order and with any `Timing`. Each call's claims are in nameclaim.stet, in words that rules.stet defines, and those about several calls are in laws/.

- **Probing.** A set is gained only after the device has returned all its probes as broadcasts, each with the whole set and its full wait, and with no rejoin, and no holder or stronger prober heard for any of its names, since the first. Once that's so for a claim, its next tick does gain the set.
- **Events.** `held_names` never changes without a `gained`, `lost` or `released` event for the whole set, and those events never come without that change. A claim only ends by `release` or with a `gave_up` event, and its id is never reused.
- **Rivals.** When two devices that want or hold a name each hear the other's probe or announcement, they pick the same winner. The winner's claim is untouched. The loser stops holding the set, or drops its probes so far, and then either waits or looks for other names. That includes a device that has picked its names but not yet sent a probe. That covers one exchange, in which neither has moved on since it spoke.
- **Unique names.** Two devices never hold the same name at once, if from the start each probe that one's `tick` returns reaches the other, and the answers come back before either makes another call. That's so however their timings differ, however late they tick, and whatever becomes of their other messages.
- **Echoes.** A device's own message changes nothing and produces nothing.
- **Sets.** A set is held whole or not at all, and has as many names as were asked for. They're the preferred ones, or what your `rename` returned for one attempt, in the same order. Names that differ in the preferred set differ in every set that's probed for or held. No two of a device's claims probe for or hold the same name.
- **Defending.** A rival's probe never takes a held name, and is always answered with the whole set. A holder's announcements come due at waits that double from `announce_interval` to `max_announce_interval`, and `next_tick` is never later than anything that's due.
- **Slowing down.** Every set that gives way to an announcement is counted as a conflict, held or not, and nothing but time clears the count. While a device is slowed, each round of probes that it schedules keeps the whole slowed wait given above, whether that follows a new claim, a rename, a rival's probe or a rejoin. Probes that were already scheduled go on, and so do answers.
- **Time for a rival.** That wait is long enough for a rival with the same timing to defer, send all its probes and gain its set. That's counted from when the rival hears the probe, and supposes that it ticks on time, hears no other objection, and is neither slowed nor still keeping a slowed wait.
- **Messages.** A message decodes to what was encoded.

The proofs cover calls that return, and take Stet's `unicode.name_key` as the meaning of "the same name". They stop at the `Output`, so they can't show that you send it.

## What's only tested

- That a whole network settles on unique names after splits, merges and lost, repeated or delayed messages. Also that nobody has to give a name back on a channel that only delays messages, by less than half a `probe_interval`. Both are simulated, and haven't been run over real sockets.
- That a claim picks the first usable alternative that the device isn't using, without waiting for the unusable ones. Also that it gives up just when there are no more or ten in a row are unusable, and which names `gave_up` lists.
- That a weaker device really gets the free name of a partly taken set that one claim insists on. That's simulated with three devices that share a timing.
- That the jitter is really spread out. Only its limits are proved.
- Which spellings count as one name, the bytes on the wire, and that other packets are refused.

An empty set, an empty id and a `Timing` that makes no sense are checked at run time, and panic.
