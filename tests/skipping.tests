// A claim that uses the directory to pass over taken alternatives. Its device's id is "m".

import nameclaim { Device, Rename, Timing, numbered }
import ./helpers {
  at, claim_and_lose, exact, gain_from, hear_taken, lines, listed, message, new_device, run_until,
  spare_between, unchanged,
}

fn owner_of(name: Str) -> Text { "owner of {name}" }

// Returns a device that heard "Kitchen", "Kitchen (2)" and so on announced at 0, each by its own
// holder.
fn among_kitchens(count: Int, timing: Timing = exact) -> Device {
  var device = new_device(timing)
  for number in 1..=count {
    name: Text = if number == 1 { "Kitchen" } else { "Kitchen ({number})" }
    hear_taken(edit device, name, holder: owner_of(name))
  }

  device
}

test "a new Kitchen among fifty probes for its preferred name, and then for the first free one" {
  has_gap = each(false, true)
  var device = among_kitchens(50)
  _ = device.claim(["Kitchen"], numbered, at(0s))
  expect run_until(edit device, 50ms) == ["0 probe Kitchen"]
  if has_gap {
    _ = device.hear(message(owner_of("Kitchen (7)"), :goodbye, ["Kitchen (7)"]), at(50ms))
  }

  hear_taken(edit device, "Kitchen", 100ms)
  expect run_until(edit device, 850ms)
    == gain_from(100, if has_gap { "Kitchen (7)" } else { "Kitchen (51)" })
}

test "a claim counts on from where it skipped to, and skipped sets aren't conflicts" {
  var device = among_kitchens(50, Timing { ..exact, conflict_limit: 3 })
  claim_and_lose(edit device, ["Kitchen"], numbered)
  expect run_until(edit device, 200ms) == ["100 probe Kitchen (51)"]
  _ = device.hear(message(owner_of("Kitchen (7)"), :goodbye, ["Kitchen (7)"]), at(200ms))
  hear_taken(edit device, "Kitchen (51)", 200ms)
  expect run_until(edit device, 950ms) == gain_from(200, "Kitchen (52)")
}

test "a claim looks through 1,000 attempts after the one that it picked" {
  (count, probed) = each((1001, 1002), (1002, 2))
  var device = among_kitchens(count)
  claim_and_lose(edit device, ["Kitchen"], numbered)
  expect run_until(edit device, 100ms) == ["100 probe Kitchen ({probed})"]
}

fn numbered_from_third(name: Str, attempt: Int) -> Text? {
  if attempt == 2 { name } else { numbered(name, attempt) }
}

test "an alternative that repeats the preferred name can be skipped" {
  var device = new_device()
  claim_and_lose(edit device, ["Kitchen"], numbered_from_third)
  expect run_until(edit device, 850ms) == gain_from(100, "Kitchen (3)")
}

test "the look stops at the tenth unusable set in a row" {
  (last_spare, probed) = each((11, 12), (12, 2))
  var device = among_kitchens(2)
  claim_and_lose(edit device, ["Kitchen", "Oven"], spare_between(_, _, 3, last_spare))
  expect run_until(edit device, 100ms) == ["100 probe Kitchen ({probed})+Oven ({probed})"]
}

fn up_to_third(name: Str, attempt: Int) -> Text? {
  if attempt <= 3 { "{name}-{attempt}" } else { none }
}

// Returns a device whose claim skipped A-2, and lost its last alternative at 200 ms.
fn out_of_alternatives(timing: Timing = exact) -> Device {
  var device = new_device(timing)
  hear_taken(edit device, "A-2")
  claim_and_lose(edit device, ["A"], up_to_third)
  expect run_until(edit device, 200ms) == ["100 probe A-3"]
  hear_taken(edit device, "A-3", 200ms)
  device
}

test "a claim that would give up goes back to the alternative that it skipped" {
  var device = out_of_alternatives()
  expect run_until(edit device, 950ms) == gain_from(200, "A-2")
}

test "a claim only goes back once" {
  var device = out_of_alternatives()
  expect run_until(edit device, 300ms) == ["200 probe A-2"]
  hear_taken(edit device, "A-2", 300ms)
  expect run_until(edit device, 400ms) == ["300 probe A-3"]
  hear_taken(edit device, "A-3", 400ms)
  expect run_until(edit device, 60s) == ["400 gave_up A-3"]
}

test "going back doesn't get a claim past a slowdown" {
  var device = out_of_alternatives(Timing { ..exact, conflict_limit: 2 })
  expect run_until(edit device, 5950ms) == gain_from(5200, "A-2")
}

test "a claim that insists gains a listed name whose holder has gone" {
  var device = new_device()
  claim_and_lose(edit device, ["Kitchen"], unchanged)
  expect run_until(edit device, 1s) == gain_from(100, "Kitchen")
  expect listed(device, 1s) == ["z has Kitchen"] and device.holder_of("Kitchen", at(1s)) == "m"
}

test "a claim that goes back gets past the device's own names again without a pause" {
  var device = new_device()
  hear_taken(edit device, "A-2")
  claim_and_lose(edit device, ["A"], up_to_third)
  _ = device.claim(["A-2"], unchanged, at(100ms))
  expect run_until(edit device, 200ms) == ["100 probe A-3", "100 probe A-2"]
  hear_taken(edit device, "A-3", 200ms)
  expect run_until(edit device, 200ms) == ["200 probe A-3"]
}

fn counting_to(name: Str, attempt: Int, last: Int) -> Text? { numbered(name, min(attempt, last)) }

// Has the device skip "Kitchen (2)" at 100 ms, and hear "Kitchen (3)" announced at 200 ms.
fn skip_and_lose(edit device: Device, take rename: Rename) {
  hear_taken(edit device, "Kitchen (2)")
  claim_and_lose(edit device, ["Kitchen"], rename)
  expect run_until(edit device, 200ms) == ["100 probe Kitchen (3)"]
  hear_taken(edit device, "Kitchen (3)", 200ms)
}

test "a claim goes back to the alternative that it skipped if its rename repeats itself" {
  var device = new_device()
  skip_and_lose(edit device, counting_to(_, _, 3))
  expect run_until(edit device, 950ms) == gain_from(200, "Kitchen (2)")
}

test "a claim doesn't go back while its rename has new names" {
  var device = new_device()
  skip_and_lose(edit device, numbered)
  expect run_until(edit device, 950ms) == gain_from(200, "Kitchen (4)")
}

fn swapping(name: Str, attempt: Int) -> Text? {
  if attempt == 2 { numbered(name, 2) } else if (name == "A") == (attempt == 3) { "X" } else { "Y" }
}

test "the same names in other places aren't a repeat" {
  var device = new_device()
  hear_taken(edit device, "A (2)")
  claim_and_lose(edit device, ["A", "B"], swapping)
  expect run_until(edit device, 200ms) == ["100 probe X+Y"]
  hear_taken(edit device, "X", 200ms)
  expect run_until(edit device, 300ms) == ["200 probe Y+X"]
  hear_taken(edit device, "X", 300ms)
  expect run_until(edit device, 300ms) == ["300 probe A (2)+B (2)"]
}

test "a claim that has gone back insists on a repeat" {
  var device = new_device()
  skip_and_lose(edit device, counting_to(_, _, 3))
  expect run_until(edit device, 300ms) == ["200 probe Kitchen (2)"]
  hear_taken(edit device, "Kitchen (2)", 300ms)
  expect run_until(edit device, 400ms) == ["300 probe Kitchen (3)"]
  hear_taken(edit device, "Kitchen (3)", 400ms)
  expect run_until(edit device, 1150ms) == gain_from(400, "Kitchen (3)")
}

test "a claim goes back at once if its rename repeats a name that the device is using" {
  var device = new_device()
  _ = device.claim(["Kitchen (4)"], numbered, at(0s))
  skip_and_lose(edit device, counting_to(_, _, 4))
  expect run_until(edit device, 950ms).filter(line => line.contains("gained"))
    == ["750 gained Kitchen (4)", "950 gained Kitchen (2)"]
}

// Numbers a name 2, 3, 4, 3, 4 and so on.
fn going_round(name: Str, attempt: Int) -> Text? {
  numbered(name, if attempt == 2 { 2 } else { 4 - attempt % 2 })
}

test "a claim doesn't go back if its rename goes round several sets" {
  var device = new_device()
  _ = device.claim(["Kitchen"], going_round, at(0s))
  hear_taken(edit device, "Kitchen (2)", 0s)
  for (start, name) in [(0ms, "Kitchen"), (100ms, "Kitchen (3)"), (200ms, "Kitchen (4)")] {
    expect run_until(edit device, start + 100ms) == ["{start.ms()} probe {name}"]
    hear_taken(edit device, name, start + 100ms)
  }

  expect run_until(edit device, 1050ms) == gain_from(300, "Kitchen (3)")
}

// An offer has a room for "Left" and one for "Right", so it's unusable if they're the same.
type Room = Int where 0 <= it < 7
type Offer = (Room, Room)
type Repeats = Int where 1 <= it <= 10
type Run = once(Offer) | twice(Offer) | unusable(Repeats)
type Runs = List<Run> where it.size <= 16
type Rooms = List<Room> where it.size <= 2

// What happens before the claim makes a choice.
type News { taken: Rooms, freed: Rooms, is_much_later: Bool }

fn room_name(room: Room) -> Text { "Room {room}" }

fn offers_in(runs: Runs) -> List<Offer> {
  runs.flat_map(run => match run {
    :once(offer) => List.filled(1, offer)
    :twice(offer) => List.filled(2, offer)
    :unusable(repeats) => List<Offer>.filled(repeats, (0, 0))
  })
}

fn from_offers(name: Str, attempt: Int, offers: List<Offer>) -> Text? {
  (left, right) = try offers.get(attempt - 2)
  room_name(if name == "Left" { left } else { right })
}

// A plain model of one claim's choices. Its positions are in offers.
type Model {
  offers: List<Offer>,
  own: Set<Room>,
  heard: Map<Room, Duration> = Map(),
  next: Int = 0,
  skipped: List<Int> = [],
  has_gone_back: Bool = false,
}

// The usable offers from a position on that the device isn't using, as far as a search can get.
fn Model.candidates(self, from: Int) -> List<Int> {
  var found = List<Int>(), last_usable = from - 1
  for position in from..@offers.size {
    if position - last_usable > 10 { break }
    (left, right) = @offers[position]
    if left == right { continue }
    last_usable = position
    if not @own.has(left) and not @own.has(right) { found.push(position) }
  }

  found
}

fn Model.is_listed(self, position: Int, now: Duration) -> Bool {
  (left, right) = @offers[position]
  [left, right].any(room => @heard.get(room) is some(then) and now - then < 90s)
}

// Whether a usable offer equals the one before it, from the last that was chosen to this position.
fn Model.repeats_by(self, position: Int) -> Bool {
  usable = @offers[@next - 1..position + 1].filter(((left, right)) => left != right)
  usable.chunks_by(offer => offer).any(run => run.size > 1)
}

// Returns none if the claim gives up.
fn Model.choose(edit self, now: Duration) -> Offer? {
  if not @has_gone_back and @skipped.first() is some(first_skipped) {
    goes_on = @candidates(@next).first() is some(position) and not @repeats_by(position)
    if not goes_on {
      @next = first_skipped
      @has_gone_back = true
    }
  }

  candidates = @candidates(@next)
  var chosen = try candidates.first()
  if @is_listed(chosen, now)
      and not @has_gone_back
      and candidates.first_where(position => not @is_listed(position, now)) is some(free) {
    @skipped.push(chosen)
    chosen = free
  }

  @next = chosen + 1
  @offers[chosen]
}

// Ticks through any pauses among the device's own names, until the claim probes or gives up.
fn next_step(edit device: Device, edit now: Duration) -> List<Text> {
  loop {
    steps = lines(device.tick(at(now))).filter(line => not line.starts_with("announcement"))
    if not steps.is_empty() { return steps }
    now += 5s
  }
}

test "a claim whose every probe is disputed skips and goes back as a plain model does" (
  runs: Runs,
  own: Room?,
  news: [News; 4],
) {
  offers = offers_in(runs)
  var device = new_device(Timing { ..exact, conflict_limit: 1000 }), now = 1s
  var model = Model { offers, own: Set() }
  if own is some(room) {
    _ = device.claim([room_name(room)], unchanged, at(0s))
    _ = run_until(edit device, now)
    model.own.add(room)
  }

  _ = device.claim(["Left", "Right"], from_offers(_, _, offers), at(now))
  expect next_step(edit device, edit now) == ["probe Left+Right"]
  hear_taken(edit device, "Left", now)

  var probed = List<Offer>()
  loop {
    latest = news[probed.size % 4]
    if latest.is_much_later { now += 45s }
    for room in latest.freed {
      name = room_name(room)
      _ = device.hear(message(owner_of(name), :goodbye, [name]), at(now))
      model.heard.swap_remove(room)
    }

    for room in latest.taken.filter(each => each != own) {
      hear_taken(edit device, room_name(room), now, owner_of(room_name(room)))
      model.heard[room] = now
    }

    before = now
    step = next_step(edit device, edit now)
    expect now == before or own is not none
    offer = model.choose(now) else {
      expect step.size == 1 and step[0].starts_with("gave_up")
      break
    }

    expect step == ["probe Room {offer.0}+Room {offer.1}"]
    probed.push(offer)
    hear_taken(edit device, room_name(offer.0), now, owner_of(room_name(offer.0)))
    model.heard[offer.0] = now
  }

  // Whatever was listed, it gave up only after a probe for everything that it could have had.
  expect model.candidates(0).all(position => probed.has(offers[position]))
}

// After the offers, it keeps to "Last Left" and "Last Right", though not at every attempt and not
// always spelled alike.
fn ending_in_one_set(name: Str, attempt: Int, offers: List<Offer>, every_nth: Int) -> Text? {
  if attempt - 2 < offers.size { return from_offers(name, attempt, offers) }
  if (attempt - 2 - offers.size) % every_nth != 0 { return "Spare" }
  if attempt % 3 == 0 { " LAST {name}" } else { "Last {name}" }
}

test "whatever is listed, a claim whose rename ends in one set probes for all the others" (
  runs: Runs,
  every_nth: Repeats,
  stale: [Room; 3],
  is_last_in_use: Bool,
) {
  offers = offers_in(runs)
  var device = new_device(Timing { ..exact, conflict_limit: 1000 })
  for room in stale { hear_taken(edit device, room_name(room)) }
  if is_last_in_use { _ = device.claim(["Last Right"], unchanged, at(0s)) }
  _ = device.claim(["Left", "Right"], ending_in_one_set(_, _, offers, every_nth), at(0s))

  // Every probe is disputed at once. It takes one pass over the offers, and at most one more.
  var probed = List<List<Text>>()
  for _ in 0..2 * offers.size + 4 {
    for sent in device.tick(at(0s)).broadcasts.filter(each => each.names.size == 2) {
      probed.push(sent.names)
      hear_taken(edit device, sent.names[0])
    }
  }

  for position in Model { offers, own: Set() }.candidates(0) {
    (left, right) = offers[position]
    expect probed.has([room_name(left), room_name(right)])
  }
}
