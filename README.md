# nameclaim

This Stet package lets devices on a shared channel agree on unique names without a server. If two speakers both want to be called Kitchen, one gets that name and the other becomes "Kitchen (2)", even if they only meet when two networks merge.

The package does no input or output. You give it the messages that you receive, the time and random numbers, and it returns messages to broadcast and events to act on. It borrows ideas and timing from multicast DNS (RFC 6762), but doesn't speak that protocol.

## Claiming a name

Add the package to your project:

    stet add PATH/TO/nameclaim local/nameclaim

This program claims "Kitchen", finds that another device has it, and takes the next name. It plays the other device itself, so it runs without a network.

```stet
import random
import local/nameclaim { Device, Message, Output, numbered }

fn handle(output: Output) {
  // A real program sends message.encode() to everyone on the channel.
  for message in output.broadcasts { Console.print("send {message.kind} {message.names}") }
  for event in output.events { Console.print("{event.change} {event.names}") }
}

fn main() {
  var device = Device("serial-0042", random.new(Random.below(1 << 62)))
  kitchen = device.claim(["Kitchen"], numbered, Clock.monotonic())

  // A real program keeps this loop going after it gains the name, in order to defend it.
  while device.held_names(kitchen) is none and device.next_tick() is some(due) {
    now = due  // It would wait for a packet or until due, and then read the clock.
    output = device.tick(now)
    handle(output)

    // The other device objects. A real program gets each message from Message.decode(packet).
    if output.broadcasts.any(sent => sent.names == ["Kitchen"]) {
      objection = Message { sender: "serial-0007", kind: :announcement, names: ["Kitchen"] }
      handle(device.hear(objection, now))
    }
  }

  handle(device.release(kitchen))
}
```

It prints this:

```text
send probe ["Kitchen"]
send probe ["Kitchen (2)"]
send probe ["Kitchen (2)"]
send probe ["Kitchen (2)"]
send announcement ["Kitchen (2)"]
gained ["Kitchen (2)"]
send goodbye ["Kitchen (2)"]
released ["Kitchen (2)"]
```

A *probe* asks whether anyone has a name. If nobody objects to three of them, the device gains the name, says so in an *announcement*, and answers anyone who probes for it later. Use a name from its `gained` event until it's `lost` or `released`. After a loss, the claim goes on trying.

To claim related names together, pass them as one *set*, such as `["Kitchen", "Kitchen Speaker"]`. You get all of them or none, and if one is taken they're all renamed, so that they go on matching. Two names are the same if they differ only in case, surrounding whitespace or the encoding of an accent.

Your program has three jobs:

- Give each device a different id, such as its serial number. Two with the same id take each other's messages for their own echoes.
- Pass every waiting message to `hear` before you call `tick`, since silence is taken for consent.
- Send the broadcasts promptly, and call `tick` when `next_tick` says to.

demo/main.stet runs three devices through a simultaneous start and a merge. Build it with `stet build demo/main.stet -o tmp/demo`.

## Calls

| Call | What it does |
|-|-|
| `Device(id, rng, timing)` | Makes a device. `timing` is optional. |
| `claim(names, rename, now, remembered)` | Starts to claim one or more names as a set, and returns a `ClaimId`. `remembered` is optional. |
| `hear(message, now)` | Takes in a message from the channel. The device's own are ignored. |
| `tick(now)` | Does whatever has come due. |
| `next_tick()` | Says when to call `tick`. Ask again after each of the other calls. |
| `held_names(claim_id)` | Returns the names that a claim may use now, if any. |
| `release(claim_id)` | Ends a claim. |
| `rejoin(now)` | Loses every name and probes for it again, and empties the directory. Call it after a sleep, or a change of network. |
| `roll_call()` | Asks the other devices to announce soon. Call it at start-up and after `rejoin`, since a device never sends one by itself. |
| `entries(now)` | Lists the directory. Each `Entry` has another `device` and one whole set of its `names`, spelled as announced. They're sorted by id and then by first name, both by their bytes. |
| `holder_of(name, now)` | Returns this device's id if it holds the name, or else that of the listed holder whose announcement of that name was passed to `hear` last, or else none. |

`hear`, `tick`, `release`, `rejoin` and `roll_call` return an `Output` of broadcasts and events.

## Choosing other names

You supply `rename(name, attempt)`, which derives an *alternative* from a preferred name. The attempts are numbered from 2. The package's `numbered` gives "Kitchen (2)", and drops any whitespace from both ends of the name first. What yours returns is used just as it's spelled, so have it do the same, with `unicode.trim`.

Have `rename` return none when it has no new names to offer. The claim then ends with a `gave_up` event, once it has tried any alternatives that it skipped (see "The directory"). If `rename` keeps offering the same names instead, the claim *insists*, and goes on probing for them.

An alternative is *unusable* if two of its names are the same, though the preferred names in those places weren't, as can happen when `rename` cuts names short. It's passed over at once, with no probe, wait or conflict. The tenth in a row ends the claim as none does, and `gave_up` lists the last usable set. A preferred set may repeat a name, such as "Kitchen" and "kitchen", and its alternatives may repeat it in the same places.

## Who wins, and how long it takes

A holder beats a device that's still probing, and between equals the id that sorts later wins. By default, a device sends three probes 250 ms apart, after a short random wait called *jitter*. Holders announce at least every 30 s, which is how a merge is noticed.

Giving way to a holder is a *conflict*. After 15 in a row, a device slows down, and waits 5 s between attempts. That slowed wait is the longer of `slowdown` and `deferral + max_jitter + probe_interval * (probe_count + 1)`, with jitter added. So on a slow channel it grows, to let a weaker rival finish its probes. timing.stet explains all the settings.

## Keeping names after a restart

Save the names of each `gained` event, and give the latest back as `remembered`. A claim tries those whatever it prefers, so save the preferred names too, and don't give anything back once they've changed:

```stet
import io
import json { Json }
import local/nameclaim { ClaimId, Device, Output, numbered }

const preferred: List<Text> = ["Kitchen", "Kitchen Speaker"]

data Saved is Json { preferred: List<Text>, gained: List<Text> }

// Returns no names if the file is missing or unreadable, or is for other preferred names.
fn saved_names() -> List<Text> {
  saved = json.decode<Saved>(io.read("kitchen.json")) catch _ { return [] }
  if saved.preferred == preferred { saved.gained } else { [] }
}

// Call this at start-up.
fn claim_kitchen(edit device: Device, now: MonotonicTime) -> ClaimId {
  device.claim(preferred, numbered, now, remembered: saved_names())
}

// Call this with each Output, after you've sent its broadcasts.
fn save_names(output: Output, kitchen: ClaimId) {
  for event in output.events {
    if event.claim_id == kitchen and event.change is :gained {
      io.save("kitchen.json", json.encode(Saved { preferred, gained: event.names }))
    }
  }
}
```

This example needs the line `may edit kitchen.json` in your app's limits, which are in its package.stet.

The claim tries the remembered set first, spelled as given, even if the preferred set is free, and treats it as any other. If it gives way to a holder, before or after it's gained, that's one conflict, and the claim goes on to the preferred set and then to attempt 2. `rename` is only given preferred names, so you never get "Kitchen (2) (2)". An alternative that repeats the remembered names is like any other.

The claim goes on as one without remembered names, with no panic or event, if:

- There isn't exactly one for each preferred name.
- Each is the same name as the preferred one in its place.
- They're unusable: two are the same, though the preferred names in those places aren't.
- Another of the device's claims is using one when this claim picks its set.

## The directory

Every device keeps a directory of who holds which names, from the announcements that it hears, even if it has no claims. You can read it with `entries` and `holder_of`, and claims use it to skip alternatives that are taken.

A probe, announcement or goodbye removes each of its sender's entries that shares a name with it, and an announcement with any names then adds its own. An entry expires when three times this device's `max_announce_interval` has passed since it was last announced, which is 90 s by default and needs no tick. There are at most 10,000, and one more drops the one whose last announcement was heard first. No event tells you of a change.

**Skipping.** A claim never skips its remembered or preferred set, and the directory never interrupts its probes. But if it picks an alternative with a listed name, it looks through the next 1,000 attempts for the first usable set with no name that's listed or that the device is using, and goes straight there. The look stops early where `rename` returns none, or at the tenth unusable set in a row. If it finds nothing, the claim probes for the set that it picked.

**Going back.** A claim that has skipped goes back if it would give up, or if its `rename` repeats itself. That's when the next usable alternative has the same names, place by place, as the usable one before it, even if the device is using them. It doesn't probe for the repeat, and repeats that it meets while looking ahead don't count. It goes back only once, to the first alternative that it skipped, and carries on from there without looking ahead again.

**Roll calls.** Hearing one brings each held set's next routine announcement forward to now plus jitter, but to no sooner than `announce_interval` after its last. So by default everyone answers within a second. A device with an older version of this package refuses the packet and doesn't answer, but its routine announcements are still listed.

## Limits

### Names and the channel

- Messages aren't authenticated, so anyone who can send one can take a name, or fill the directory.
- If messages are lost or late, two devices can hold a name until the weaker hears the stronger. So a newcomer whose probes go unanswered can take an established name, through packet loss alone.
- Every copy of a probe is answered, so a channel that repeats packets draws more answers.
- A remembered name has no priority, so one newcomer that starts first can rename a whole row of devices.
- Inner or invisible spaces tell names apart, so two devices can hold names that look alike. Turkish capitals aren't followed either, so "IŞIK" and "Işık" are different names.
- Any text is accepted as a name, and it's up to you that a set fits in one packet.
- An empty set, an empty id and a `Timing` that makes no sense are checked at run time, and panic.

### A claim can miss a free name

A device's overlapping claims can cost each other a name that's preferred or ends up free. One claim may take a remembered name that a later one prefers, or give up on a name that another was only probing for. A claim that insists keeps its free names from the device's other claims too.

If a claim insists on a set that's partly taken, each of its probes makes a weaker device that wants one of the free names start over. The slowed wait leaves that device time to finish, but a device can't know its neighbors' timings. So the weaker one may still get no name, and no event, if:

- Its timing is slower than the insisting device's. Give every device the same timing, or a `slowdown` that's as long as the longest slowed wait among them.
- It's slowed itself, as when another of its own claims keeps meeting conflicts.
- Several claims insist, each on a different name of its set. Each waits by itself, so together they may leave no gap that's long enough.
- The insisting device never slows down, because its conflicts come at least `quiet_period` apart, or its `conflict_limit` is never reached.
- It ticks so late that its round of probes outlasts the wait.

A claim can't know what `rename` will offer later, so it only notices one set that's offered twice in a row. It never goes back if `rename` goes round several sets forever, or keeps one name of a set while it goes on changing another. If those sets are all taken, it gets no name and no event, even if one that it skipped before them is free.

### The directory can be wrong

The directory is only what this device has overheard, so don't take it for permission to use a name.

- It can list a set that's no longer held, until the entry expires. That follows a lost goodbye, a holder that crashed or went out of range, or an announcement that arrived after its goodbye. A claim may then skip a free alternative, and keep a later one.
- It can miss a neighbor that announces less often. One whose announcements are over three of this device's `max_announce_interval` apart drops out between them. Give every device the same timing.
- It can miss any held set until its next announcement. That follows a start-up, a rejoin, a merge, lost announcements or a lost roll call, or an old probe or goodbye that arrived late. With over 10,000 sets on the channel, some are always missing.
- It can list two holders of a name, after a merge or if one entry is stale. `holder_of` picks the one that it heard last. After a merge, that may be the one that's about to lose the name, and other devices may pick differently.
- `holder_of` can name a device that has gone, until its entry expires. A device can't know who has gone, so that happens if no new holder has been heard yet, if the old holder's announcement arrived after the new one's, or if the new holder has since let the name go.

### Crowds and many claims are slow

- Devices that count through the same numbers settle about one to a round, so fifty numbered Kitchens that start together for the first time take nearly four minutes. For a crowd, put something of each device's own in its alternatives.
- Skipping stops helping just past 1,000 taken names.
- Most calls look at all the device's claims. With 10,000 of them, `hear` takes under 0.1 ms.
- Claims that prefer the same name each count past the others, so 1,000 of those make one `tick` take 65 ms, and 10,000 make it take 7 s.
- Claims that insist on their own device's names make a tick costly for as long as they wait. With 1,000 of those, one `tick` in every 5 s takes 0.2 s.
- With a full directory, `hear` takes about 0.01 ms more, and `entries` takes 2 ms. If new sets keep pushing old ones out, about one call in 70,000 takes 1.5 ms. An expired entry keeps its memory until it's replaced or its room is needed.
- A look through all 1,000 attempts takes 0.3 ms for one name, and 5 ms for a set of 100.

## What's proved

Stet's prover has shown that these rules hold for calls made in any order, and with any `Timing`.

- **Probing.** A set is gained only after all its probes have been broadcast, each with the whole set and its full wait. The count starts again after a rejoin, or on hearing a holder or a stronger prober of any of its names. Once the last wait is over, the next tick does gain the set.
- **Events.** `held_names` never changes without a `gained`, `lost` or `released` event for the whole set, and those events never come without that change. A claim only ends by `release` or with a `gave_up` event, and its id is never reused.
- **Rivals.** When two devices want or hold a name, and each hears the other before either has moved on, they pick the same winner. The winner's claim is untouched. The loser stops holding the set, or drops any probes so far, and then either waits or looks for other names.
- **Unique names.** Two devices never hold the same name at once, provided that every probe from a `tick` reaches the other device, and its answers come back, before either makes another call. That's so however their timings differ, however late they tick, and whatever becomes of their other messages.
- **Echoes.** A device's own message changes nothing and produces nothing.
- **Sets.** A set is held whole or not at all, and has as many names as were asked for. They're the remembered ones, the preferred ones, or what your `rename` returned for the preferred ones at one attempt, in the same order. Names that differ in the preferred set differ in every set that's probed for or held. No two of a device's claims probe for or hold the same name.
- **Defending.** A rival's probe never takes a held name, and is always answered with the whole set. A holder's announcements come due at waits that double from `announce_interval` to `max_announce_interval`, unless a roll call brings one forward, and `next_tick` is never later than anything that's due.
- **Slowing down.** Every set that gives way to an announcement is counted as a conflict, held or not, and nothing but time clears the count. While a device is slowed, each new round of probes keeps the whole slowed wait. Probes that were already scheduled go on, and so do answers.
- **Time for a rival.** The slowed wait is long enough for a rival with the same timing to defer, send all its probes and gain its set. That supposes that the rival hears the probe at once, ticks on time, hears no other objection, and isn't held back by a slowdown of its own.
- **The directory.** `entries` lists a set only if another device announced just those names, that announcement hasn't expired, and there's been no withdrawal or rejoin since. An announced set stays listed until one of those happens, unless an announcement arrives while 10,000 entries are stored, counting expired ones. No more than that are ever stored.
- **Who holds a name.** `holder_of` returns this device if it holds the name, or else the listed holder whose announcement of it was heard last. It returns none just when there's neither.
- **Skipping.** The directory never skips the preferred set, and a claim never gives up on its word alone. A claim only gives up where `rename` returns none or ten sets in a row are unusable. By then each earlier attempt has been chosen for probing, was unusable, or had a name in use on the device. A claim that has skipped goes back if the next usable alternative repeats the last set that it came to.
- **Remembered names.** They're the first set that a claim picks, spelled as given, and the preferred set is the next, whatever the directory lists. Only a name in use on the device takes the claim past either. They're ignored just when there are too few or too many, they match the preferred names, or they're unusable.
- **Roll calls.** Hearing one changes only when held sets are next announced, and never puts that off. However many arrive, a held set's routine announcements are at least `announce_interval` apart.
- **Messages.** A message decodes to what was encoded.

The rules on skipping and on the order of sets are proved of the step that chooses a claim's names. That `tick` tells that step only of names that the device is really using is only tested.

The proofs cover calls that return, and stop at the `Output`, so they can't show that you send it. They take Stet's `unicode.name_key` as the meaning of "the same name".

AGENTS.md says where to find the proofs and the tests.

## What's only tested

- A whole network settles on unique names after splits, merges and lost, repeated or delayed messages. Nobody has to give a name back on a channel that only delays messages, by less than half a `probe_interval`. Both tests use a simulated channel, and not real sockets.
- A claim picks the first usable alternative that the device isn't using, without waiting for the unusable ones, and then skips to the right set.
- A claim goes back or gives up as soon as there are no more alternatives or ten in a row are unusable, and `gave_up` lists the right names. A repeat is its only other reason to go back, and it goes back in the same tick even if the repeated set is one that the device is using.
- `rename` is never called with anything but a preferred name.
- A claim that's past its remembered names takes the same steps, at the same times, as one without them. Fifty simulated devices get their old names back within a second.
- `entries` is in order and lists nothing twice, a full directory drops the right entry, and `roll_call` returns the right message. With a full directory, `hear` takes under a millisecond on average.
- A weaker device really gets the free name of a partly taken set that one claim insists on. That's simulated with three devices that share a timing.
- The jitter is really spread out. Only its limits are proved.
- Spellings count as one name as described above, and `numbered` keeps them one name.
- The bytes on the wire stay the same, and other packets are refused.
- Both examples are built from this page. The first prints what's shown, and the second is restarted with good and damaged files, and with other preferred names.
