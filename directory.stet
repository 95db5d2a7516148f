// What a device has overheard about who holds which names.

import ./messages { DeviceId }
import ./name_set { NameSet }
import ./rules
import ./timing { Timing }

const max_entries = 10_000

// Another device, and a whole set of names, spelled as it announced them.
pub data Entry { device: DeviceId, names: List<Text> }

pub data Listing { device: DeviceId, set: NameSet, expires: MonotonicTime }

fn Listing.is_live(self, now: MonotonicTime) -> Bool { now < @expires }

// An expired listing is only hidden, and stays until it's replaced or its room is needed. Sweeping
// them all out would make the first message after a long silence slow.
pub type Directory {
  // Each has a serial number, in the order that they were heard.
  pub readonly listings: Map<Int, Listing>,
  next_serial: Int,
  // For each name's key, the devices that announced it and the serial numbers of their listings.
  index: Map<Text, Map<DeviceId, Int>>,
}
  claim @listings.size <= 10_000
  claim every serial, listing in @listings {
    serial < @next_serial and not listing.set.names.is_empty()
  }

  // The index has every listed name, and nothing else.
  claim every serial, listing in @listings {
    every key in listing.set.keys { indexed(@index, key, listing.device) == serial }
  }

  claim every key: Text {
    every device: DeviceId {
      if indexed(@index, key, device) is some(serial) {
        @listings.get(serial) is some(listing)
          and listing.device == device
          and listing.set.keys.has(key)
      }
    }
  }

spec fn indexed(index: Map<Text, Map<DeviceId, Int>>, key: Text, device: DeviceId) -> Int? {
  holders = try index.get(key)
  try holders.get(device)
}

pub fn Directory.new() -> Directory { Directory { listings: Map(), next_serial: 0, index: Map() } }

// Removes each of a device's listings that shares a name with the set.
pub fn Directory.withdraw(edit self, device: DeviceId, set: NameSet) {
  claim rules.has_withdrawn(old @listings, @listings, device, set.names)
  claim @listings.size <= old @listings.size

  for key in set.keys {
    invariant @listings.size <= old @listings.size
    invariant every serial, listing in @listings { identical((old @listings).get(serial), listing) }
    invariant every _, listing in @listings {
      listing.device != device
        or every each in listing.set.keys { _rest.has(each) or not set.keys.has(each) }
    }

    invariant every serial, listing in old @listings {
      @listings.has(serial)
        or (listing.device == device and any each in listing.set.keys { set.keys.has(each) })
    }

    spec earlier = @listings
    spec found = indexed(@index, key, device)
    prove every serial, listing in earlier {
      if listing.device == device and listing.set.keys.has(key) { found == serial }
    }

    if @serial_of(key, device) is some(serial) { @remove(serial) }
    prove every serial, listing in @listings {
      identical(earlier.get(serial), listing) and found != serial
    }
  }
}

// Lists an announced set, in place of any of the device's that share a name with it.
pub fn Directory.record(
  edit self,
  device: DeviceId,
  set: NameSet,
  timing: Timing,
  now: MonotonicTime,
) {
  claim rules.has_recorded(old @listings, @listings, device, set.names, timing, now)

  if set.names.is_empty() { return }

  @withdraw(device, set)
  if @listings.size >= max_entries { @remove(@first_to_drop(now)) }
  @add(Listing { device, set, expires: now + timing.max_announce_interval * 3 })
}

pub fn Directory.entries(self, now: MonotonicTime) -> List<Entry> {
  claim rules.lists_the_live(result, @listings, now)

  var entries = List<Entry>()
  for _, listing in @listings {
    if listing.is_live(now) {
      entries.push(Entry { device: listing.device, names: listing.set.names })
    }
  }

  // No two of a device's sets have the same first name, so the later names never decide.
  entries.sort_by(entry => (entry.device[..], entry.names[..]))
  entries
}

// Of the devices that are listed with a name's key, returns the one that announced it last.
pub fn Directory.holder_of(self, key: Text, now: MonotonicTime) -> DeviceId? {
  claim rules.is_last_heard(result, @listings, key, now)

  holders = try @index.get(key)
  var last: Int? = none
  for _, serial in holders {
    invariant if last is some(best) {
      @listings.get(best) is some(listing) and listing.is_live(now) and listing.set.keys.has(key)
    }

    invariant every each, listing in @listings {
      if listing.is_live(now) and listing.set.keys.has(key) and not _rest.has(listing.device) {
        last is some(best) and each <= best
      }
    }

    is_later = if last is some(best) { serial > best } else { true }
    if is_later and @listings[serial].is_live(now) { last = serial }
  }

  @listings[try last].device
}

pub fn Directory.lists_any(self, set: NameSet, now: MonotonicTime) -> Bool {
  for key in set.keys {
    holders = @index.get(key) else continue
    if holders.any((_, serial) => @listings[serial].is_live(now)) { return true }
  }

  false
}

fn Directory.serial_of(self, key: Text, device: DeviceId) -> Int? {
  holders = try @index.get(key)
  try holders.get(device)
}

// Returns the serial number of an expired listing, or else of the one that was heard first.
fn Directory.first_to_drop(self, now: MonotonicTime) -> Int {
  var first = @next_serial
  for serial, listing in @listings {
    if not listing.is_live(now) { return serial }
    first = min(first, serial)
  }

  first
}

fn Directory.add(edit self, take listing: Listing) {
  proved require @listings.size < max_entries and not listing.set.names.is_empty()
  proved require every _, other in @listings {
    not rules.is_withdrawn(other, listing.device, listing.set.names)
  }

  claim identical(@listings.get(old @next_serial), old listing)
  claim every other: Int {
    other == old @next_serial or identical(@listings.get(other), (old @listings).get(other))
  }

  serial = @next_serial
  @next_serial += 1
  for key in listing.set.keys {
    invariant every each: Text {
      every device: DeviceId {
        is_done = device == listing.device and listing.set.keys.has(each) and not _rest.has(each)
        indexed(@index, each, device)
          == if is_done { serial } else { indexed(old @index, each, device) }
      }
    }

    @index.get_or_insert(key, Map()).put(listing.device, serial)
  }

  @listings[serial] = listing
}

fn Directory.remove(edit self, serial: Int) {
  claim not @listings.has(serial) and @listings.size == old @listings.size - 1
  claim every other: Int {
    other == serial or identical(@listings.get(other), (old @listings).get(other))
  }

  listing = @listings.swap_remove(serial) else panic("only a listing's serial number is passed")
  for key in listing.set.keys {
    invariant every each: Text {
      every device: DeviceId {
        is_done = device == listing.device and listing.set.keys.has(each) and not _rest.has(each)
        indexed(@index, each, device)
          == if is_done { none } else { indexed(old @index, each, device) }
      }
    }

    edit holders = @index.get(key) else panic("every listed name is in the index")
    holders.swap_remove(listing.device)
    if holders.is_empty() { @index.swap_remove(key) }
  }
}
