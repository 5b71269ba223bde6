// Tests that reach inside the network. Those that only call run are in tests/.

import random
import ./tests/scripts { Mix, random_events }

// The tests of the whole network rely on faults being counted, so these show that they are.
fn faults_after(sequences: [Int]) -> Int {
  var network = Network.new(Scenario { events: [] })
  for sequence in sequences {
    payload = payload_for(0, sequence)
    packet = Delivery { phone: 0, sequence, payload }
    network.phones[0].hear(packet, edit network.report)
  }

  network.finish().faults
}

test "a phone counts each packet that it hears twice or out of order, but not a gap" {
  expect faults_after([0, 1, 5]) == 0
  expect faults_after([0, 0]) == 1
  expect faults_after([0, 2, 1, 3]) == 1
  expect faults_after([5, 3, 4, 5]) == 3
}

// Runs a short scenario with no events, from whatever state the network is in.
fn Network.play_out(take self) -> Report {
  for _ in 0..50 {
    _ = @step()
    @now += tick
  }

  @finish()
}

test "a packet that a second tower also delivers shows in the report as a fault" {
  var network = Network.new(Scenario { events: [], duration: 10ms })
  stray = network.towers[1].attach(0)
  network.towers[1].receive(stray, :direct, 0, payload_for(0, 0), start_of_run())
  report = network.play_out()
  expect report.sent == 5 and report.received == 6 and report.faults == 1
}

test "another packet's payload, or another phone's, shows in the report as a fault" {
  var network = Network.new(Scenario { events: [], duration: 10ms })
  payload = each(payload_for(0, 1), payload_for(1, 0))
  network.towers[0].receive(network.phones[0].stay.stay, :direct, 0, payload, start_of_run())
  report = network.play_out()
  expect report.sent == 5 and report.received == 5 and report.faults == 1
}

fn Network.act_if_due(edit self, events: [Event]) {
  for event in events {
    if event.at == @now { @act(event.phone, event.action) }
  }
}

// A packet that a stay held, and the last time that it was seen to.
type Sighting { packet: Packet, last_held: Duration }

// Watches the towers' backlogs, and not the phones' records, to see which packets are held when.
type Watcher {
  network: Network,
  sightings: List<Sighting> = [],
  // A phone, and when a silence began that a held packet ended.
  waits: Set<(u32, Duration)> = Set(),
}

fn Network.held_at(self, address: Address) -> u32 {
  @towers[address.tower].backlog(address.stay)?.held else 0
}

// The radios have to send just one packet a tick, so that each one that's heard can be seen.
fn Watcher.step(edit self) {
  edit network = @network
  for edit sighting in @sightings {
    if network.held_at(sighting.packet.to) > 0 { sighting.last_held = network.now }
  }

  network.send_from_gateway()
  while network.in_flight.next_arrival(network.now) is some(message) {
    held_before = if message is :packet(packet) { network.held_at(packet.to) } else { 0 }
    network.handle(message)
    if message is :packet(packet) and network.held_at(packet.to) > held_before {
      @sightings.push(Sighting { packet, last_held: network.now })
    }
  }

  silences = network.phones.map(phone => phone.silence.began)
  _ = network.step()
  for sighting in @sightings {
    number = sighting.packet.phone
    is_heard = network.phones[number].last_received == sighting.packet.sequence
    if is_heard and sighting.last_held > silences[number] { @waits.add((number, silences[number])) }
  }

  network.now += tick
}

test "a silence on the air is a marker wait just if the packet that ends it was held during it" (
  seed: u64,
) {
  var rng = random.new(seed)
  mix = Mix {
    phones: 6,
    destinations: [0, 1],
    wake: 2.0,
    move_to: 2.0,
    cancel_move: 0.0,
    lose_marker: 1.0,
  }

  marker_timeout = rng.below(80) * 500us
  scenario = Scenario {
    events: random_events(edit rng, mix, count: 80, span: 400ms),
    phones: mix.phones,
    towers: 2,
    limits: Limits { slots: 256, slot_size: 12, share: 64, stays: 64, marker_timeout },
    packet_interval: 3ms,
    duration: 150ms,
    gateway_link: Link { delay: 5ms, loss: 0.2 },
    radio_packets_per_ms: 1,
    retune_time: 8ms,
    tolerance: 0s,
    seed,
  }

  var watcher = Watcher { network: Network.new(scenario) }
  for _ in 0..400 {
    watcher.network.act_if_due(scenario.events)
    watcher.step()
  }

  for gap in watcher.network.report.interruptions {
    if gap.cause is :marker_wait | :traffic {
      expect (gap.cause is :marker_wait) == watcher.waits.has((gap.phone, gap.began))
    }
  }
}

test "skipping the towers that have no stay changes nothing in the report" (seed: u64) {
  var rng = random.new(seed)
  mix = Mix { phones: 4, destinations: List.filled_by(12, n => u32(n)) }

  // Each send draws from one random series, so the towers' turns have to keep their order too.
  link = Link { delay: 5ms, jitter: 3ms, loss: 0.1, repeat: 0.1 }
  scenario = Scenario {
    events: random_events(edit rng, mix, count: 60, span: 300ms),
    phones: mix.phones,
    towers: 12,
    limits: Limits { slots: 64, slot_size: 12, share: 32, stays: 64, marker_timeout: 20ms },
    duration: 200ms,
    gateway_link: link,
    tower_link: link,
    retune_time: 8ms,
    seed,
  }

  var skipping = Network.new(scenario), plain = Network.new(scenario)
  for _ in 0..300 {
    skipping.act_if_due(scenario.events)
    plain.act_if_due(scenario.events)
    plain.rota = Rota.new(scenario.towers)
    expect skipping.step() == plain.step() and skipping.next_due(none) == plain.next_due(none)
    skipping.now += tick
    plain.now += tick
  }

  expect skipping.finish() == plain.finish()
}
