// What a device with the id "m" remembers of the messages that it overhears.

import nameclaim { Device, Kind, Timing, numbered }
import ./helpers { at, exact, lines, listed, new_device, overhear, run_until }

test "a device with no claims lists what it hears, until that expires without a tick" {
  var device = new_device()
  overhear(edit device, "b", :announcement, ["Hall", "hall.local"])
  overhear(edit device, "a", :announcement, ["Shed"], 1s)
  expect listed(device, each(1s, 89_999ms)) == ["a has Shed", "b has Hall+hall.local"]
  expect device.next_tick() is none
  expect device.holder_of("HALL", at(89_999ms)) == "b"
  expect device.holder_of("HALL", at(90s)) is none and listed(device, 90s) == ["a has Shed"]
}

test "an entry lasts for three of the device's own longest waits after its last announcement" {
  var device = new_device(Timing { ..exact, max_announce_interval: 2s })
  overhear(edit device, "a", :announcement, ["Shed"])
  overhear(edit device, "a", :announcement, ["SHED"], 5s)
  expect listed(device, 10_999ms) == ["a has SHED"] and listed(device, 11s) == []
}

test "a message only removes its own sender's entries, and a rejoin removes them all" {
  var device = new_device()
  for sender in ["b", "a"] { overhear(edit device, sender, :announcement, ["Hall"]) }
  expect listed(device, 0s) == ["a has Hall", "b has Hall"]
  expect device.holder_of("Hall", at(0s)) == "a"
  overhear(edit device, "c", :goodbye, ["Hall"])
  expect listed(device, 0s) == ["a has Hall", "b has Hall"]
  overhear(edit device, "b", :goodbye, ["hall"])
  expect listed(device, 0s) == ["a has Hall"] and device.holder_of("Hall", at(0s)) == "a"
  overhear(edit device, "a", :probe, ["Hall"])
  expect listed(device, 0s) == [] and device.holder_of("Hall", at(0s)) is none

  overhear(edit device, "a", :announcement, ["A", "B"])
  overhear(edit device, "a", :announcement, ["B", "C"])
  expect listed(device, 0s) == ["a has B+C"]
  expect lines(device.rejoin(at(0s))) == [] and listed(device, 0s) == []
}

test "one message removes every set that it touches, whole" {
  var device = new_device()
  for name in ["A", "B", "C"] {
    overhear(edit device, "a", :announcement, [name, "{name}.local"])
  }

  overhear(edit device, "a", each(Kind.probe, Kind.goodbye), ["a", "c.local"])
  expect listed(device, 0s) == ["a has B+B.local"]
}

test "an echo and a message with no names change no entry" {
  var device = new_device()
  overhear(edit device, "a", :announcement, ["Hall"])
  overhear(edit device, "m", each(Kind.all), ["Hall"])
  overhear(edit device, "a", each(Kind.all), [])
  expect listed(device, 0s) == ["a has Hall"]
}

test "first names sort as ids do, by their spelling" {
  var device = new_device()
  for (sender, first) in [("a", "attic"), ("a", "Room 2"), ("a", "Room 10"), ("B", "shed")] {
    overhear(edit device, sender, :announcement, [first, "{first.size}"])
  }

  expect listed(device, 0s)
    == ["B has shed+4", "a has Room 10+7", "a has Room 2+6", "a has attic+5"]
}

test "the holder is the listed one that announced the name last" {
  var device = new_device()
  overhear(edit device, "z", :announcement, ["Kitchen"])
  overhear(edit device, "a", :announcement, ["kitchen"], 5s)
  expect listed(device, 5s) == ["a has kitchen", "z has Kitchen"]
  expect device.holder_of("Kitchen", at(5s)) == "a"
  overhear(edit device, "a", :announcement, ["kitchen"], 6s)
  overhear(edit device, "z", :announcement, ["Kitchen"], 6s)
  expect device.holder_of("Kitchen", at(6s)) == "z"
  overhear(edit device, "a", :announcement, ["Hall"], 7s)
  expect device.holder_of("Kitchen", at(7s)) == "z"
  overhear(edit device, "z", :goodbye, ["Kitchen"], 8s)
  expect device.holder_of("Kitchen", at(each(8s, 95_999ms))) == "a"
  expect device.holder_of("Kitchen", at(96s)) is none
}

test "the last announcement is the last that was passed in, even if its time was earlier" {
  var device = new_device()
  overhear(edit device, "z", :announcement, ["Kitchen"], 5s)
  overhear(edit device, "a", :announcement, ["Kitchen"], 1s)
  expect device.holder_of("Kitchen", at(5s)) == "a"
  expect device.holder_of("Kitchen", at(91s)) == "z"
}

test "a holder is found by any spelling of its name, after another's entry has expired" {
  var device = new_device()
  overhear(edit device, "b", :announcement, ["Café"])
  overhear(edit device, "a", :announcement, ["Café"], 1s)
  expect device.holder_of(" CAFE\u{301}", at(90s)) == "a"
}

test "the device is the holder of a name just while it holds it" {
  var device = new_device()
  overhear(edit device, "z", :announcement, ["Hall"])
  hall = device.claim(["Hall"], numbered, at(0s))
  _ = run_until(edit device, 749ms)
  expect device.holder_of("hall", at(749ms)) == "z"
  _ = run_until(edit device, 750ms)
  expect device.holder_of("hall", at(750ms)) == "m"
  _ = device.release(hall)
  expect device.holder_of("hall", at(750ms)) == "z"
}

// Returns a device that has heard 10,000 others announce a name each, all at 0.
fn with_a_full_directory() -> Device {
  var device = new_device()
  for number in 1..=10_000 {
    overhear(edit device, "d{number}", :announcement, ["Room {number}"])
  }

  device
}

fn missing_rooms(device: Device, last: Int, elapsed: Duration) -> List<Int> {
  List
    .filled_by(last, i => i + 1)
    .filter(number => device.holder_of("Room {number}", at(elapsed)) != "d{number}")
}

test "a full directory drops the entry whose last announcement was heard first" {
  var device = with_a_full_directory()
  overhear(edit device, "d1", :announcement, ["Room 1"])
  overhear(edit device, "nameless", :announcement, [])
  expect missing_rooms(device, 10_000, 0s) == []
  overhear(edit device, "d10001", :announcement, ["Room 10001"])
  expect device.entries(at(0s)).size == 10_000 and missing_rooms(device, 10_001, 0s) == [2]
  overhear(edit device, "d10002", :announcement, ["Room 10002"])
  expect missing_rooms(device, 10_002, 0s) == [2, 3]
}

test "expired entries never push out a live one, even if the times came out of order" {
  var device = new_device()
  overhear(edit device, "a", :announcement, ["Hall"], 1s)
  for number in 1..10_000 { overhear(edit device, "d{number}", :announcement, ["Room"]) }
  overhear(edit device, "b", :announcement, ["Shed"], 90s)
  expect listed(device, 90s) == ["a has Hall", "b has Shed"]
}

const senders: List<Text> = ["a", "b", "m"]
const spellings: List<Text> = ["Hall", "hall", "Shed", "attic", "Porch"]

type Sender = Int where 0 <= it < 3
type Spelling = Int where 0 <= it < 5
type Spellings = List<Spelling> where it.size <= 3
type Pause = Int where 0 <= it <= 3
type Step = hear(Sender, Kind, Spellings) | announce(Sender, Spellings) | wait(Pause) | rejoin
type Steps = List<Step> where it.size <= 64

test "the directory agrees with a plain list" (steps: Steps) {
  var device = new_device(), model = List<(Text, List<Text>, Duration)>(), now = 0s
  for step in steps {
    (sender, kind, picks) = match step {
      :hear(from, heard, some_names) => (senders[from], heard, some_names)
      :announce(from, some_names) => (senders[from], Kind.announcement, some_names)
      :wait(pause) => {
        now += 30s * pause
        continue
      }
      :rejoin => {
        _ = device.rejoin(at(now))
        model.clear()
        continue
      }
    }

    names = picks.map(pick => spellings[pick])
    overhear(edit device, sender, kind, names, now)
    if sender != "m" and kind is :probe | :announcement | :goodbye {
      model.retain(((id, set, _)) => id != sender or not names.any(name => has_name(set, name)))
      if kind is :announcement and not names.is_empty() { model.push((sender, names, now)) }
    }

    for later in [now, now + 30s, now + 60s] {
      live = model.filter(((_, _, heard)) => later - heard < 90s)
      sorted = live.sorted_by(((id, set, _)) => (id[..], set[0][..]))
      expect listed(device, later) == sorted.map(((id, set, _)) => "{id} has {set.join("+")}")
      for name in spellings {
        holders = live.filter(((_, set, _)) => has_name(set, name)).map(((id, _, _)) => id)
        expect device.holder_of(name, at(later)) == holders.last()
      }
    }
  }
}

fn has_name(set: [Text], name: Str) -> Bool { set.any(each => each.equals_no_case_ascii(name)) }
