// The directory lists only what another device announced, and hasn't withdrawn or let expire.

part of proved

// An eavesdropper hears what a device hears, and keeps track of one entry that it might list.
type Eavesdropper { device: Device, entry: Entry, announced_at: MonotonicTime? }
  claim every _, listing in @device.directory.listings {
    if rules.is_entry_for(@entry, listing) {
      @announced_at is some(then)
        and listing.expires <= then + @device.pacer.timing.max_announce_interval * 3
    }
  }

// Whatever the calls, an entry is only listed if another device announced just that set less than
// three longest waits ago, and there's been no withdrawal or rejoin since.
pub fn only_a_standing_announcement_is_listed(
  id: DeviceId,
  rng: random.Rng,
  timing: Timing,
  entry: Entry,
  calls: [(Call, MonotonicTime)],
  end: MonotonicTime,
) -> Bool {
  claim result

  var eavesdropper = Eavesdropper { device: Device(id, rng, timing), entry, announced_at: none }
  for (call, now) in calls { eavesdropper.listen(call, now) }

  not eavesdropper.device.entries(end).has(entry)
    or (eavesdropper.announced_at is some(then) and end < then + timing.max_announce_interval * 3)
}

fn Eavesdropper.listen(edit self, call: Call, now: MonotonicTime) {
  claim @device.pacer.timing == old @device.pacer.timing and @entry == old @entry

  _ = perform(edit @device, call, now)
  if call is :rejoin { @announced_at = none }
  :hear(heard) = call else return
  if heard.sender != @entry.device or heard.sender == @device.id or heard.kind is :roll_call {
    return
  }

  if heard.kind is :announcement and heard.names == @entry.names {
    prove heard.names.is_empty() or rules.share_a_name(@entry.names, heard.names)
    @announced_at = now
  } else if NameSet(@entry.names).overlaps(NameSet(heard.names)) {
    prove rules.share_a_name(@entry.names, heard.names)
    @announced_at = none
  }
}
