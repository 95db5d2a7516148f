// Many devices on a simulated channel. A referee checks the rules from what the devices send, hear
// and report, and uses none of the package's own logic.

import nameclaim { ClaimId, Device, Message, Output, Timing, numbered }
import random
import ./helpers { at, listed, unchanged }

// What the referee has seen of one device.
type Node {
  device: Device,
  timing: Timing,
  // How long after it's due each tick comes. Messages are still heard at once.
  lateness: Duration,
  segment: Int,
  claims: List<ClaimId> = [],
  held: Map<ClaimId, List<Text>> = Map(),
  // When each set was probed for, since it was last contested or gained.
  probes: Map<List<Text>, List<MonotonicTime>> = Map(),
}

fn share_a_name(a: [Text], b: [Text]) -> Bool {
  a.any(one => b.any(other => one.trim().equals_no_case_ascii(other.trim())))
}

fn Node.next_tick(self) -> MonotonicTime? { @device.next_tick().map(due => due + @lateness) }

fn Node.tick(edit self, now: MonotonicTime) -> Output {
  output = @device.tick(now)
  for sent in output.broadcasts.filter(each => each.kind is :probe) {
    edit times = @probes.get_or_insert(sent.names, [])
    times = times.last_items(@timing.probe_count - 1) + [now]
  }

  output
}

fn Node.hear(edit self, message: Message, now: MonotonicTime) -> Output {
  output = @device.hear(message, now)
  is_rival = message.sender != @device.id and message.kind is :probe | :announcement
  is_holder = message.kind is :announcement
  is_stronger = message.sender > @device.id
  if is_rival and (is_holder or is_stronger) {
    @probes.retain((names, _) => not share_a_name(names, message.names))
  }

  // Only a weaker probe is answered with a probe, and only for a set that has had all of its own.
  for sent in output.broadcasts.filter(each => each.kind is :probe) {
    expect is_rival and not is_holder and not is_stronger
    expect share_a_name(sent.names, message.names)
    expect @probes.get(sent.names)?.size == @timing.probe_count
  }

  // Each challenged set is either defended or lost to a stronger holder, and nothing else is said.
  rest = output.broadcasts.filter(sent => sent.kind is not :probe)
  challenged = @held.values().filter(names => is_rival and share_a_name(names, message.names))
  loses = is_holder and is_stronger
  expect rest.map(sent => sent.names).sorted() == challenged.sorted()
  expect rest.all(sent => sent.kind == if loses { :goodbye } else { :announcement })
  expect output.events.size == if loses { challenged.size } else { 0 }
  output
}

fn Node.referee(edit self, output: Output, now: MonotonicTime) {
  for event in output.events {
    match event.change {
      :gained => {
        times = (@probes.swap_remove(event.names) else []) + [now]
        expect times.size == @timing.probe_count + 1
        for i in 1..times.size { expect times[i] - times[i - 1] >= @timing.probe_interval }
        expect not @held.any(
          (id, names) => id == event.claim_id or share_a_name(names, event.names)
        )
        @held[event.claim_id] = event.names
      }
      :lost | :released => expect @held.swap_remove(event.claim_id) == event.names
      :gave_up => panic("numbers never run out")
    }
  }

  for sent in output.broadcasts {
    expect sent.sender == @device.id
    expect (sent.kind is :roll_call) == sent.names.is_empty()
    expect (sent.kind is :announcement) == @held.values().has(sent.names)
  }

  for id in @claims { expect @device.held_names(id) == @held.get(id) }
}

type Delivery { due: MonotonicTime, to: Int, packet: List<u8> }

fn is_sooner(a: Delivery, b: Delivery) -> Bool { a.due < b.due }

type Network {
  rng: random.Rng,
  now: MonotonicTime = at(0s),
  nodes: List<Node> = [],
  in_flight: Heap<Delivery> = Heap(),
  // A faulty channel loses and repeats messages, and delays them for longer than a round of probes.
  is_faulty: Bool = false,
  // A sound channel delays a message by less than this.
  delay_ms: Int = 100,
  losses: Int = 0,
}

fn Network.add_device(
  edit self,
  segment: Int,
  timing: Timing = Timing {},
  lateness: Duration = 0s,
) {
  device = Device("{@rng.below(1000)}-{@nodes.size}", random.new(@rng.next()), timing)
  @nodes.push(Node { device, timing, lateness, segment })
}

fn Network.claim(edit self, index: Int, names: [Text], remembered: [Text] = []) {
  edit node = @nodes[index]
  node.claims.push(node.device.claim(names, numbered, @now, remembered))
}

// Sends a device's broadcasts to its whole segment, itself included.
fn Network.send(edit self, from: Int, output: Output) {
  @nodes[from].referee(output, @now)
  @losses += output.events.count(event => event.change is :lost)
  for message in output.broadcasts {
    for to, node in @nodes {
      if node.segment != @nodes[from].segment { continue }
      (copies, max_delay) = if @is_faulty { (@rng.below(3), 2000) } else { (1, @delay_ms) }
      for _ in 0..copies {
        due = @now + @rng.below(max_delay) * 1ms
        @in_flight.push(Delivery { due, to, packet: message.encode() }, is_sooner)
      }
    }
  }
}

fn Network.run_for(edit self, duration: Duration) {
  end = @now + duration
  while @now < end {
    next_tick = @nodes.filter_map(node => node.next_tick()).min() else end
    @now = min(min(next_tick, @in_flight.peek()?.due else end), end)
    while @in_flight.peek()?.due == @now and @in_flight.pop(is_sooner) is some(delivery) {
      message = Message.decode(delivery.packet) else panic("packets aren't damaged")
      output = @nodes[delivery.to].hear(message, @now)
      @send(delivery.to, output)
    }

    for index in 0..@nodes.size {
      // A punctual device is ticked early too, which has to be harmless.
      if @nodes[index].lateness > 0s and @nodes[index].next_tick() != @now { continue }
      output = @nodes[index].tick(@now)
      @send(index, output)
    }
  }
}

fn Network.names(self) -> List<Text> {
  @nodes.flat_map(node => node.held.values().flat_map(names => names))
}

fn Network.expect_settled(self) {
  expect @nodes.all(node => node.claims.all(id => node.held.has(id)))
  expect Set.of(@names().map(name => name.lower_ascii())).size == @names().size
}

// These overlap in a circle, in spelling, and with each other's alternatives.
const wishes: List<List<Text>> = [["A"], ["a"], ["A", "B"], ["B", "C"], ["C", "A"], ["A (2)"]]

type Wish = Int where 0 <= it < 6
type Index = Int where 0 <= it < 4
type Pause = Int where 0 <= it <= 30

test "on a sound channel, nobody gains a name that it has to give back" (
  seed: u32,
  claims: [(Index, Wish, Pause)],
) {
  set_time_limit(120s)
  var network = Network { rng: random.new(seed) }
  for _ in 0..4 { network.add_device(0) }
  for (index, wish, pause) in claims {
    network.claim(index, wishes[wish])
    network.run_for(pause * 50ms)
  }

  network.run_for(10s * claims.size)
  network.expect_settled()
  expect network.losses == 0
}

type Claims = List<(Index, Wish, Pause)> where it.size <= 24

// Each probe_interval is above the 200 ms that a message and its answer can take.
test "nobody has to give a name back because of mixed timings or late ticks" (
  seed: u32,
  claims: Claims,
) {
  set_time_limit(120s)
  var rng = random.new(seed)
  var network = Network { rng: random.new(rng.next()) }
  for _ in 0..4 {
    timing = Timing {
      max_jitter: rng.below(2) * 250ms,
      probe_count: rng.between(1, 3),
      probe_interval: rng.between(1, 4) * 210ms,
      deferral: rng.between(1, 1000) * 1ms,
    }

    network.add_device(0, timing, lateness: rng.below(3) * 400ms)
  }

  for (index, wish, pause) in claims {
    network.claim(index, wishes[wish])
    network.run_for(pause * 50ms)
  }

  network.run_for(20s * claims.size)
  network.expect_settled()
  expect network.losses == 0
}

type Step =
  | want(Index, Wish)
  | release(Index)
  | switch_segment(Index)
  | rejoin(Index)
  | roll_call(Index)

test "names are unique again after any splits and faults" (seed: u32, steps: [(Step, Pause)]) {
  set_time_limit(120s)
  var network = Network { rng: random.new(seed), is_faulty: true }
  for index in 0..4 {
    network.add_device(index % 2)
    network.claim(index, wishes[index])
  }

  for (step, pause) in steps {
    match step {
      :want(index, wish) => network.claim(index, wishes[wish])
      :release(index) => if network.nodes[index].claims.pop() is some(id) {
        output = network.nodes[index].device.release(id)
        network.send(index, output)
        expect not network.nodes[index].held.has(id)
      }
      :switch_segment(index) => network.nodes[index].segment = 1 - network.nodes[index].segment
      :rejoin(index) => {
        network.nodes[index].probes.clear()
        output = network.nodes[index].device.rejoin(network.now)
        network.send(index, output)
      }
      :roll_call(index) => network.send(index, network.nodes[index].device.roll_call())
    }

    network.run_for(pause * 100ms)
  }

  network.is_faulty = false
  for edit node in network.nodes { node.segment = 0 }
  network.run_for(30s + 10s * network.nodes.sum(node => node.claims.size))
  network.expect_settled()
}

fn kitchens(count: Int) -> List<Text> {
  (["Kitchen"] + List.filled_by(count - 1, i => "Kitchen ({i + 2})")).sorted()
}

test "a crowd that's switched on together takes the numbers in turn, and wastes none" {
  count = each(2, 3, 30)
  var network = Network { rng: random.new(count) }
  for index in 0..count {
    network.add_device(0)
    network.claim(index, ["Kitchen"])
  }

  network.run_for(120s)
  expect network.names().sorted() == kitchens(count) and network.losses == 0
}

test "a stray space doesn't get a device a name that looks like another's" {
  var network = Network { rng: random.new(each(0..10)), delay_ms: 6 }
  for _ in 0..3 { network.add_device(0) }
  for index, name in ["Kitchen", "Kitchen", "Kitchen "] {
    network.claim(index, [name])
    network.run_for(10s)
  }

  expect network.names() == kitchens(3) and network.losses == 0
}

test "two quiet networks that merge unnoticed rename one holder of each name" {
  var network = Network { rng: random.new(each(0..5)) }
  for index in 0..6 {
    network.add_device(index % 2)
    network.claim(index, ["Kitchen"])
  }

  network.run_for(1h)
  expect network.names().sorted() == (kitchens(3) + kitchens(3)).sorted()
  for edit node in network.nodes { node.segment = 0 }
  network.run_for(40s)
  expect network.names().sorted() == kitchens(6) and network.losses == 3
}

test "a newcomer that sends a roll call to fifty Kitchens has a name within three seconds" {
  set_time_limit(120s)
  var network = Network { rng: random.new(each(0..3)), delay_ms: 6 }
  for index in 0..50 {
    network.add_device(0)
    network.claim(index, ["Kitchen"])
  }

  network.run_for(400s)
  others = network.holdings().sorted()
  network.add_device(0)
  network.send(50, network.nodes[50].device.roll_call())
  network.claim(50, ["Kitchen"])
  network.run_for(3s)
  expect network.nodes[50].held.values() == [["Kitchen (51)"]] and network.losses == 0
  expect others.size == 50 and listed(network.nodes[50].device, 403s) == others
}

test "after a power cut, fifty Kitchens have their old names back within a second" {
  set_time_limit(120s)
  var network = Network { rng: random.new(each(0..3)), delay_ms: 6 }
  for index, name in kitchens(50) {
    network.add_device(0)
    network.claim(index, ["Kitchen"], remembered: [name])
  }

  network.run_for(1s)
  expect network.names() == kitchens(50)
  network.run_for(59s)
  expect network.names() == kitchens(50) and network.losses == 0
}

type Restarts = List<(Index, Wish, Wish, Pause)> where it.size <= 16

test "devices that remember each other's names settle, and none has to give one back" (
  seed: u32,
  restarts: Restarts,
) {
  set_time_limit(120s)
  var network = Network { rng: random.new(seed) }
  for _ in 0..4 { network.add_device(0) }
  for (index, wish, saved, pause) in restarts {
    network.claim(index, wishes[wish], remembered: wishes[saved])
    network.run_for(pause * 50ms)
  }

  network.run_for(10s * restarts.size)
  network.expect_settled()
  expect network.losses == 0
}

// "h" claims B at once. After the pause "z" claims A and B, and insists. "a" has no claim yet.
fn with_an_insistent_claim(seed: Int, timing: Timing, pause: Duration) -> Network {
  var network = Network { rng: random.new(seed), delay_ms: 6 }
  for id in ["h", "z", "a"] {
    device = Device(id, random.new(network.rng.next()), timing)
    network.nodes.push(Node { device, timing, lateness: 0s, segment: 0 })
  }

  network.claim(0, ["B"])
  network.run_for(pause)
  edit insister = network.nodes[1]
  insister.claims.push(insister.device.claim(["A", "B"], unchanged, network.now))
  network
}

fn Network.holdings(self) -> List<Text> {
  @nodes.flat_map(node => node.held.map((_, names) => "{node.device.id} has {names.join("+")}"))
}

test "on a slow channel, a claim that insists on a taken name leaves the free one to others" {
  var network = with_an_insistent_claim(each(0..20), Timing { probe_interval: 5s }, 30s)
  network.run_for(30s)
  network.claim(2, ["A"])
  network.run_for(60s)
  expect network.holdings() == ["h has B", "a has A"] and network.losses == 0
}

// Each max_jitter is well below quiet_period, so that the conflicts of "z" make one row.
test "a claim that insists leaves the free name to a rival with the same timing" (seed: u32) {
  set_time_limit(120s)
  var rng = random.new(seed)

  // Each announcement of B restarts the wait of "z", so frequent ones could hide a short wait.
  (announce_interval, max_announce_interval) = if rng.below(2) == 0 { (1s, 30s) } else { (1h, 1h) }
  timing = Timing {
    max_jitter: rng.below(4) * 1s,
    probe_count: rng.between(1, 5),
    probe_interval: rng.between(1, 100) * 100ms,
    deferral: rng.between(1, 100) * 100ms,
    conflict_limit: rng.between(1, 15),
    slowdown: rng.between(1, 100) * 100ms,
    announce_interval,
    max_announce_interval,
  }

  var network = with_an_insistent_claim(seed, timing, 1m)
  network.run_for(rng.below(120_000) * 1ms)
  network.claim(2, ["A"])
  network.run_for(3m)
  expect network.holdings() == ["h has B", "a has A"] and network.losses == 0
}
