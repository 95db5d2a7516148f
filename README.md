# nameclaim

A Stet package that lets devices on a shared channel claim unique names without a server. A device probes for a set of names, announces and defends them, and renames if someone else has one, even after two networks merge. It also keeps a directory of who holds which name. It does no input or output: you give it messages, the time and random numbers, and it returns broadcasts and events. It borrows ideas and timing from multicast DNS (RFC 6762), but has its own messages and doesn't speak that protocol.

    stet add PATH/TO/nameclaim local/nameclaim

## Example

```stet
import random
import local/nameclaim { Device, Message, Output, numbered }

fn handle(output: Output) {
  // A real program sends message.encode() to everyone on the channel.
  for message in output.broadcasts { Console.print("send {message.kind} {message.names}") }
  for event in output.events { Console.print("{event.change} {event.names}") }
}

fn main() {
  var device = Device("serial-0042", random.new(Random.below(1 << 62)))
  var now = Clock.monotonic()
  handle(device.roll_call())
  kitchen = device.claim(["Kitchen", "Kitchen Speaker"], numbered, now)

  // A real program gets these from Message.decode(packet).
  var inbox = List<Message>()
  handle(device.tick(now))
  inbox.push(Message { sender: "serial-0007", kind: :announcement, names: ["kitchen"] })
  inbox.push(Message { sender: "serial-0008", kind: :announcement, names: ["Kitchen (2)"] })

  // A real program keeps this loop going after it gains the names, in order to defend them.
  while device.held_names(kitchen) is none and device.next_tick() is some(due) {
    now = due  // It would wait for a packet or until due, and then read the clock.
    for message in replace(edit inbox, []) { handle(device.hear(message, now)) }
    handle(device.tick(now))
  }

  for entry in device.entries(now) { Console.print("{entry.device} holds {entry.names}") }
  if device.holder_of("Kitchen", now) is some(holder) { Console.print("Kitchen is {holder}") }

  handle(device.release(kitchen))
}
```

This finds that Kitchen is taken, skips "Kitchen (2)" without a probe, and gains "Kitchen (3)" and "Kitchen Speaker (3)". demo/main.stet runs three devices through a simultaneous start and a merge. Build it with `stet build demo/main.stet -o tmp/demo`.

## Calls

| Call | What it does |
|-|-|
| `Device(id, rng, timing)` | Makes a device. `timing` is optional. |
| `claim(names, rename, now, remembered)` | Starts to claim one or more names as a set, and returns a `ClaimId`. `remembered` is optional. |
| `hear(message, now)` | Takes in a message from the channel. The device's own are ignored. |
| `tick(now)` | Does whatever has come due. |
| `next_tick()` | Says when to call `tick`. Ask again after each of the other calls. |
| `held_names(claim_id)` | Returns the names that a claim may use now, if any. |
| `release(claim_id)` | Ends a claim. |
| `rejoin(now)` | Loses every name and probes for it again, and empties the directory. Call it after a sleep, or a change of network. |
| `roll_call()` | Asks the other devices to announce soon. Call it at start-up and after `rejoin`, since a device never sends one by itself. |
| `entries(now)` | Lists the directory. Each `Entry` has another `device` and one whole set of its `names`, spelled as announced. They're sorted by id and then by first name, both by their bytes. |
| `holder_of(name, now)` | Returns this device's id if it holds the name, or else that of the listed holder whose announcement of that name was passed to `hear` last, or else none. |

`hear`, `tick`, `release`, `rejoin` and `roll_call` return an `Output` of broadcasts and events. Use a set from its `gained` event until it's `lost` or `released`. After a loss, the claim goes on trying.

`rename(name, attempt)` is your way to derive an alternative from a preferred name, with attempts numbered from 2. `numbered` gives "Kitchen (2)", and drops any whitespace from both ends of the name first. What yours returns is used just as it's spelled, so have it do the same, with `unicode.trim`. If it returns none, the claim ends with a `gave_up` event, once it has tried any alternatives that it skipped (see below). A crowd that counts through the same numbers settles about one device to a round, so for hundreds of identical devices, put something of each one's own in its alternatives.

An alternative is unusable if two of its names are the same, though the preferred names in those places weren't, as can happen when `rename` cuts names short. It's passed over at once, with no probe, wait or conflict. The tenth in a row ends the claim as none does, and `gave_up` lists the last usable set. A preferred set may repeat a name, such as "Kitchen" and "kitchen", and its alternatives may repeat it in the same places.

A holder beats a device that's still probing, and between equals the id that sorts later wins. By default, a device sends three probes 250 ms apart, and waits 5 s between attempts after 15 conflicts in a row. Holders announce every 30 s at the longest, which is how a merge is noticed. timing.stet has all the settings.

That slowed wait is the longer of `slowdown` and `deferral + max_jitter + probe_interval * (probe_count + 1)`, with jitter added. So on a slow channel it grows, to let a weaker rival finish its probes.

## Keeping names after a restart

Save the names of each `gained` event, and give the latest back as `remembered`. A claim tries those whatever it prefers, so save the preferred names too, and don't give anything back once they've changed:

```stet
import io
import json { Json }
import local/nameclaim { ClaimId, Device, Output, numbered }

const preferred: List<Text> = ["Kitchen", "Kitchen Speaker"]

data Saved is Json { preferred: List<Text>, gained: List<Text> }

// Returns no names if the file is missing or unreadable, or is for other preferred names.
fn saved_names() -> List<Text> {
  saved = json.decode<Saved>(io.read("kitchen.json")) catch _ { return [] }
  if saved.preferred == preferred { saved.gained } else { [] }
}

// Call this at start-up.
fn claim_kitchen(edit device: Device, now: MonotonicTime) -> ClaimId {
  device.claim(preferred, numbered, now, remembered: saved_names())
}

// Call this with each Output, after you've sent its broadcasts.
fn save_names(output: Output, kitchen: ClaimId) {
  for event in output.events {
    if event.claim_id == kitchen and event.change is :gained {
      io.save("kitchen.json", json.encode(Saved { preferred, gained: event.names }))
    }
  }
}
```

The claim tries the remembered set first, spelled as given, even if the preferred set is free, and treats it as any other. If it gives way to a holder, before or after it's gained, that's one conflict, and the claim goes on to the preferred set and then to attempt 2. `rename` is only given preferred names, so you never get "Kitchen (2) (2)". An alternative that repeats the remembered names is like any other.

The claim goes on as one without remembered names, with no panic or event, if:

- There isn't exactly one for each preferred name.
- Each is the same name as the preferred one in its place.
- They're unusable: two are the same, though the preferred names in those places aren't.
- Another of the device's claims is using one when this claim picks its set.

## The directory

Every device remembers the announcements that it hears, even if it has no claims. A probe, announcement or goodbye removes each of its sender's entries that shares a name with it, and an announcement with any names then adds its own. An entry expires when three times this device's `max_announce_interval` has passed since it was last announced, which is 90 s by default and needs no tick. There are at most 10,000, and one more drops the one whose last announcement was heard first. No event tells you of a change.

**Skipping.** A claim never skips its remembered or preferred set, and the directory never interrupts its probes. But if it picks an alternative with a listed name, it looks through the next 1,000 attempts for the first usable set with no name that's listed or that the device is using, and goes straight there. The look stops early where `rename` returns none, or at the tenth unusable set in a row. If it finds nothing, the claim probes for the set that it picked.

**Going back.** A claim that has skipped goes back if it would give up, or if its `rename` repeats itself. That's when the next usable alternative has the same names, place by place, as the usable one before it, even if the device is using them. It doesn't probe for the repeat, and repeats that it meets while looking ahead don't count. It goes back only once, to the first alternative that it skipped, and carries on from there without looking ahead again.

**Roll calls.** Hearing one brings each held set's next routine announcement forward to now plus jitter, but to no sooner than `announce_interval` after its last. So by default everyone answers within a second. A device with an older version of this package refuses the packet and doesn't answer, but its routine announcements are still listed.

### Where it can be wrong

The directory is only what this device has overheard, so don't take it for permission to use a name.

- **It can list a set that's no longer held,** until the entry expires. That follows a lost goodbye, a holder that crashed or went out of range, or an announcement that arrived after its goodbye. A claim may then skip a free alternative, and keep a later one.
- **It can miss a neighbor that announces less often.** One whose announcements are over three of this device's `max_announce_interval` apart drops out between them. Give every device the same timing.
- **It can miss any held set until its next announcement.** That follows a start-up, a rejoin, a merge, lost announcements or a lost roll call, or an old probe or goodbye that arrived late. With over 10,000 sets on the channel, some are always missing.
- **It can list two holders of a name,** after a merge or if one entry is stale. `holder_of` picks the one that it heard last. After a merge, that may be the one that's about to lose the name, and other devices may pick differently.
- **`holder_of` can name a device that has gone,** until its entry expires. A device can't know who has gone, so that happens if no new holder has been heard yet, if the old holder's announcement arrived after the new one's, or if the new holder has since let the name go.

## What it needs from you

- **A different id for each device.** Two with the same id take each other's messages for echoes.
- **Every waiting message passed to `hear` before `tick`,** and broadcasts sent promptly. Silence is taken for consent, so if messages are lost or late, two devices can hold a name until the weaker hears the stronger.
- **A channel that you trust.** Messages aren't authenticated, so anyone who can send one can take a name, or fill the directory.
- **Names that suit your channel.** Any text is accepted, and a set has to fit in one packet.

Most calls look at all the device's claims. With 10,000 of them, `hear` takes under 0.1 ms. Claims that prefer the same name each count past the others, so 1,000 of those make one `tick` take 65 ms, and 10,000 make it take 7 s.

With a full directory, `hear` takes about 0.01 ms more, and `entries` takes 2 ms. If new sets keep pushing old ones out, about one call in 70,000 takes 1.5 ms. A look through all 1,000 attempts takes 0.3 ms for one name, and 5 ms for a set of 100. An expired entry keeps its memory until it's replaced or its room is needed.

## Where a free name can still be kept from a device

A claim insists if its `rename` keeps offering the same names. If one of them is taken, it goes on probing for the whole set, and each probe makes a weaker device that wants one of the others start over. The slowed wait leaves that device time to finish, but a device can't know its neighbors' timings. So the weaker one may still get no name, and no event, if:

- **Its timing is slower than the insisting device's.** Give every device the same timing, or a `slowdown` that's as long as the longest slowed wait among them.
- **It's slowed itself,** as when another of its own claims keeps meeting conflicts.
- **Several claims insist,** each on a different name of its set. Each waits by itself, so together they may leave no gap that's long enough.
- **The insisting device never slows down,** because its conflicts come at least `quiet_period` apart, or its `conflict_limit` is never reached.
- **It ticks so late** that its round of probes outlasts the wait.

A claim that insists also keeps its free names from the other claims on its own device, which look for alternatives.

A claim can't know what `rename` will offer later, so it only notices one set that's offered twice in a row. It never goes back if `rename` goes round several sets forever, or keeps one name of a set while it goes on changing another. If those sets are all taken, it gets no name and no event, even if one that it skipped before them is free. So have `rename` return none when it has no new names to offer.

## What's proved

These hold for calls made in any order, and with any `Timing`.

- **Probing.** A set is gained only after all its probes have been broadcast, each with the whole set and its full wait. The count starts again after a rejoin, or on hearing a holder or a stronger prober of any of its names. Once the last wait is over, the next tick does gain the set.
- **Events.** `held_names` never changes without a `gained`, `lost` or `released` event for the whole set, and those events never come without that change. A claim only ends by `release` or with a `gave_up` event, and its id is never reused.
- **Rivals.** When two devices want or hold a name, and each hears the other before either has moved on, they pick the same winner. The winner's claim is untouched. The loser stops holding the set, or drops any probes so far, and then either waits or looks for other names.
- **Unique names.** Two devices never hold the same name at once, provided that every probe from a `tick` reaches the other device, and its answers come back, before either makes another call. That's so however their timings differ, however late they tick, and whatever becomes of their other messages.
- **Echoes.** A device's own message changes nothing and produces nothing.
- **Sets.** A set is held whole or not at all, and has as many names as were asked for. They're the remembered ones, the preferred ones, or what your `rename` returned for the preferred ones at one attempt, in the same order. Names that differ in the preferred set differ in every set that's probed for or held. No two of a device's claims probe for or hold the same name.
- **Defending.** A rival's probe never takes a held name, and is always answered with the whole set. A holder's announcements come due at waits that double from `announce_interval` to `max_announce_interval`, unless a roll call brings one forward, and `next_tick` is never later than anything that's due.
- **Slowing down.** Every set that gives way to an announcement is counted as a conflict, held or not, and nothing but time clears the count. While a device is slowed, each new round of probes keeps the whole slowed wait. Probes that were already scheduled go on, and so do answers.
- **Time for a rival.** The slowed wait is long enough for a rival with the same timing to defer, send all its probes and gain its set. That supposes that the rival hears the probe at once, ticks on time, hears no other objection, and isn't held back by a slowdown of its own.
- **The directory.** `entries` lists a set only if another device announced just those names, that announcement hasn't expired, and there's been no withdrawal or rejoin since. An announced set stays listed until one of those happens, unless an announcement arrives while 10,000 entries are stored, counting expired ones. No more than that are ever stored.
- **Who holds a name.** `holder_of` returns this device if it holds the name, or else the listed holder whose announcement of it was heard last. It returns none just when there's neither.
- **Skipping.** The directory never skips the preferred set, and a claim never gives up on its word alone. A claim only gives up where `rename` returns none or ten sets in a row are unusable. By then each earlier attempt has been chosen for probing, was unusable, or had a name in use on the device. A claim that has skipped goes back if the next usable alternative repeats the last set that it came to.
- **Remembered names.** They're the first set that a claim picks, spelled as given, and the preferred set is the next, whatever the directory lists. Only a name in use on the device takes the claim past either. They're ignored just when there are too few or too many, they match the preferred names, or they're unusable.
- **Roll calls.** Hearing one changes only when held sets are next announced, and never puts that off. However many arrive, a held set's routine announcements are at least `announce_interval` apart.
- **Messages.** A message decodes to what was encoded.

The rules on skipping and on the order of sets are proved of the step that chooses a claim's names. That `tick` tells that step only of names that the device is really using is only tested.

The proofs cover calls that return, and stop at the `Output`, so they can't show that you send it. They take Stet's `unicode.name_key` as the meaning of "the same name". It doesn't follow Turkish capitals, so two devices can hold "IŞIK" and "Işık".

Each call's claims are in nameclaim.stet, in words that rules.stet defines, and those about several calls are in laws/. The ones about choosing names are in bid.stet and alternatives.stet.

## What's only tested

- That a whole network settles on unique names after splits, merges and lost, repeated or delayed messages. Also that nobody has to give a name back on a channel that only delays messages, by less than half a `probe_interval`. Both are simulated, and haven't been run over real sockets.
- That a claim picks the first usable alternative that the device isn't using, without waiting for the unusable ones, and which set it then skips to. Also that it does go back or give up as soon as there are no more or ten in a row are unusable, and which names `gave_up` lists. Also that a repeat is its only other reason to go back, and that it goes back in the same tick even if the repeated set is one that the device is using.
- That `rename` is never called with anything but a preferred name, and that a claim that's past its remembered names takes the same steps, at the same times, as one without them. Also that 50 simulated devices get their old names back within a second.
- The order of `entries` and that it lists nothing twice, which entry a full directory drops, and the message that `roll_call` returns. test/full_directory.stet times `hear` with a full directory.
- That a weaker device really gets the free name of a partly taken set that one claim insists on. That's simulated with three devices that share a timing.
- The example of saving names. test/saving_names.py builds it from this page, and restarts it with good and damaged files, and with other preferred names.
- That the jitter is really spread out. Only its limits are proved.
- Which spellings count as one name, that `numbered` keeps them one name, the bytes on the wire, and that other packets are refused.

An empty set, an empty id and a `Timing` that makes no sense are checked at run time, and panic.
