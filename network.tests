import random

fn scenario_of(script: [(Int, Action)]) -> Scenario {
  Scenario { events: script.map(((ms, action)) => Event { at: ms * 1ms, action }) }
}

// With the defaults, a packet leaves the gateway every 2 ms and reaches its tower 5 ms later. So
// the last one before an event at 100 ms is heard at 99 ms.
fn report_for(script: [(Int, Action)]) -> Report { run(scenario_of(script)) }

fn Report.summary(self) -> List<(Cause, Int, Int)> {
  @interruptions.map(gap => (gap.cause, gap.began.ms(), gap.length.ms()))
}

fn Report.is_lossless(self) -> Bool {
  @received == @sent and @faults == 0 and @lost_at_towers() == 0 and @still_buffered == 0
}

test "a phone that stays put isn't interrupted" {
  report = report_for([])
  expect report.sent == 500 and report.is_lossless() and report.summary() == []
}

test "a sleep lasts until the phone wakes, whatever order the events are listed in" {
  report = report_for([(300, :wake), (100, :sleep)])
  expect report.is_lossless() and report.summary() == [(:sleep, 99, 201)]
}

test "a move costs the time to retune" {
  report = report_for([(100, :move_to(1))])
  expect report.is_lossless() and report.summary() == [(:move, 99, 31)]
  expect report.towers.all(counts => counts.marker_timeouts == 0)
}

// The gateway switches at 140 ms. Its last packet by the old tower is heard at 155 ms, and its
// first direct one reaches the new tower at 147 ms.
test "a lost marker adds a wait, which ends at the timeout" {
  report = report_for([(0, :lose_marker(each(Route.all))), (100, :move_to(1))])
  expect report.is_lossless() and report.summary() == [(:move, 99, 31), (:marker_wait, 155, 92)]
}

test "losing both markers costs no more than losing one" {
  report =
    report_for([(0, :lose_marker(:direct)), (0, :lose_marker(:forwarded)), (100, :move_to(1))])
  expect report.received == 500 and report.summary() == [(:move, 99, 31), (:marker_wait, 155, 92)]
  expect report.towers.sum(counts => counts.marker_timeouts) == 2
}

test "a phone that moves in its sleep is only interrupted by the sleep" {
  report = report_for([(100, :sleep), (200, :move_to(1)), (300, :wake)])
  expect report.received == 500 and report.summary() == [(:sleep, 99, 201)]
}

test "a cancel with no move begun isn't an interruption" {
  report = report_for([(100, :cancel_move)])
  expect report.received == 500 and report.summary() == []
}

test "a busy radio isn't a wait for a marker, though the packets were once held" {
  var events: List<Event> = [Event { at: 100ms, action: :move_to(1) }]
  for phone in 0..u32(16) {
    events.push(Event { at: 0s, action: :sleep, phone })
    events.push(Event { at: 400ms, action: :wake, phone })
  }

  report = run(Scenario { events, phones: 16, towers: 2, radio_packets_per_ms: 1, duration: 200ms })
  expect report.interruptions.size == 907
  expect report.interruptions.count(gap => gap.cause is :marker_wait) == 0
  for began in [1030ms, 1039ms, 1048ms, 1057ms] {
    gap = Interruption { phone: 0, cause: :traffic, began, length: 9ms, has_ended: true }
    expect report.interruptions.has(gap)
  }
}

test "a canceled move costs only the time that the phone was away" {
  report = report_for([(100, :move_to(1)), (120, :cancel_move)])
  expect report.is_lossless() and report.summary() == [(:canceled_move, 99, 21)]
}

test "a change of course starts the retuning again" {
  report = report_for([(100, :move_to(1)), (120, :move_to(2))])
  expect report.is_lossless() and report.summary() == [(:move, 99, 51)]
}

test "a second move may come before the first one's marker, and may go back" {
  report = report_for([(100, :move_to(1)), (135, :move_to(each(0, 1, 2)))])
  expect report.is_lossless() and report.summary() == [(:move, 99, 31), (:move, 133, 32)]
}

test "a phone that never wakes fills its share, and its interruption never ends" {
  report = report_for([(100, :sleep)])
  expect report.summary() == [(:sleep, 99, 906)] and not report.interruptions[0].has_ended
  expect report.still_buffered == 256 and report.most_slots_for_one_phone == 256
  expect report.received == 48 and report.lost_at_towers() == 500 - 48 - 256
}

test "a phone that sleeps through the last of its traffic is interrupted, however late that is" {
  events: List<Event> = [Event { at: 1s, action: :sleep }]
  report = run(Scenario { events, gateway_link: Link { delay: 300ms } })
  expect report.still_buffered == 150 and report.summary() == [(:sleep, 998, 302)]
}

test "a phone that dozes off again, partway through its backlog, is interrupted again" {
  report = report_for([(500, :sleep), (2000, :wake), (2005, :sleep)])
  expect report.still_buffered == 212
  expect report.summary() == [(:sleep, 499, 1501), (:sleep, 2004, 0)]
  expect not report.interruptions[1].has_ended
}

test "a phone that was shut out while awake isn't said to have slept because it does later" {
  var events = List.filled_by(4, phone => Event { at: 0s, action: :sleep, phone: u32(phone) })
  events.push(Event { at: each(60s, 10_005ms), action: :sleep, phone: 4 })
  report = run(Scenario { events, phones: 5, towers: 1, duration: 10s })
  expect report.interruptions.filter(gap => gap.phone == 4)
    == [Interruption { phone: 4, cause: :traffic, began: 513ms, length: 9492ms, has_ended: false }]
}

test "a nap before a phone's last packet isn't blamed for its being shut out afterward" {
  var events = List.filled_by(5, phone => Event { at: 0s, action: :sleep, phone: u32(phone) })
  events.push(Event { at: 100ms, action: :wake, phone: 4 })
  report = run(Scenario { events, phones: 5, towers: 1 })
  gaps = report.interruptions.filter(gap => gap.phone == 4)
  expect gaps.map(gap => (gap.cause, gap.has_ended)) == [(:sleep, true), (:traffic, false)]
}

// The phone gets nothing, so its one interruption is measured from 5 to 1,005 ms.
fn cause_on_dead_link(script: [(Int, Action)]) -> Cause {
  report = run(Scenario { ..scenario_of(script), gateway_link: Link { delay: 5ms, loss: 1.0 } })
  expect report.interruptions.map(gap => (gap.began, gap.length, gap.has_ended))
    == [(5ms, 1s, false)]
  report.interruptions[0].cause
}

test "with nothing waiting, only what happened before the measured end counts toward the cause" {
  expect cause_on_dead_link([(60_000, :move_to(1))]) == :traffic
  expect cause_on_dead_link([(1005, :move_to(1))]) == :traffic
  expect cause_on_dead_link([(1004, :move_to(1))]) == :move
  expect cause_on_dead_link([(1004, :move_to(1)), (1005, :cancel_move)]) == :move
  expect cause_on_dead_link([(500, :sleep), (2000, :wake), (3000, :move_to(1))]) == :sleep
}

test "a nap that delays the first packet by more than the tolerance is an interruption" {
  wakes_at = each(900, 11, 10)
  nap = scenario_of([(0, :sleep), (wakes_at, :wake)])
  report = run(Scenario { ..nap, packet_interval: 1s, duration: 10s })
  expect report.summary() == match wakes_at {
    900 => [(:sleep, 5, 895)]
    11 => [(:sleep, 5, 6)]
    else => []
  }
}

test "a move that delays the first packet is an interruption, even if it's canceled" {
  move = scenario_of([(0, :move_to(1))])
  expect run(Scenario { ..move, packet_interval: 20ms }).summary() == [(:move, 5, 25)]
  canceled = scenario_of([(0, :move_to(1)), (20, :cancel_move)])
  expect run(Scenario { ..canceled, packet_interval: 20ms }).summary() == [(:canceled_move, 5, 15)]
}

// The last eight phones wait 7 ms for their first packet.
test "phones that share a radio aren't interrupted because they can't all be first" {
  report = run(Scenario { events: [], phones: 64, towers: 1, packet_interval: 20ms })
  expect report.is_lossless() and report.summary() == []
}

test "the report gives what each phone received, at whichever towers" {
  events: List<Event> = [
    Event { at: 100ms, action: :sleep, phone: 0 },
    Event { at: 100ms, action: :move_to(0), phone: 1 },
    Event { at: 0s, action: :sleep, phone: 2 },
  ]

  report = run(Scenario { events, phones: 3 })
  expect report.received_by_phone == [48, 500, 0] and report.received == 548
}

test "a tower with no stay to spare stops the run" {
  limits = Limits { slots: 8, share: 8, stays: 1, marker_timeout: 1s }
  events: List<Event> = [Event { at: 0s, action: :move_to(1) }]
  expect run(Scenario { events, phones: 2, limits }) fails :too_many_stays
}

test "a sleep or a timeout that lasts for years doesn't take years to simulate" {
  year = 365 * 24h
  report = report_for([(900, :sleep), (year.ms(), :wake)])
  expect report.is_lossless() and report.summary() == [(:sleep, 899, year.ms() - 899)]

  marker_timeout = each(year, Duration.from_ms(Int.max_value()))
  limits = Limits { slots: 500, share: 500, stays: 1, marker_timeout }
  events: List<Event> = [
    Event { at: 0s, action: :lose_marker(:forwarded) },
    Event { at: 100ms, action: :move_to(1) },
  ]

  expect run(Scenario { events, limits }).is_lossless()
}

test "a year of one packet a day doesn't take long to simulate" {
  report = run(Scenario { events: [], packet_interval: 24h, duration: 365 * 24h })
  expect report.sent == 365 and report.is_lossless() and report.summary() == []
}

// The tests of the whole network rely on faults being counted, so these show that they are.
fn faults_after(sequences: [Int]) -> Int {
  var network = Network.new(Scenario { events: [] })
  for sequence in sequences {
    payload = payload_for(0, sequence)
    packet = Delivery { phone: 0, sequence, payload }
    network.phones[0].hear(packet, 0s, network.scenario, edit network.report)
  }

  network.finish().faults
}

test "a phone counts each packet that it hears twice or out of order, but not a gap" {
  expect faults_after([0, 1, 5]) == 0
  expect faults_after([0, 0]) == 1
  expect faults_after([0, 2, 1, 3]) == 1
  expect faults_after([5, 3, 4, 5]) == 3
}

// Runs a short scenario with no events, from whatever state the network is in.
fn Network.play_out(take self) -> Report {
  for _ in 0..50 {
    _ = @step()
    @now += tick
  }

  @finish()
}

test "a packet that a second tower also delivers shows in the report as a fault" {
  var network = Network.new(Scenario { events: [], duration: 10ms })
  stray = network.towers[1].attach(0)
  network.towers[1].receive(stray, :direct, 0, payload_for(0, 0), start_of_run())
  report = network.play_out()
  expect report.sent == 5 and report.received == 6 and report.faults == 1
}

test "another packet's payload, or another phone's, shows in the report as a fault" {
  var network = Network.new(Scenario { events: [], duration: 10ms })
  payload = each(payload_for(0, 1), payload_for(1, 0))
  network.towers[0].receive(network.phones[0].stay.stay, :direct, 0, payload, start_of_run())
  report = network.play_out()
  expect report.sent == 5 and report.received == 5 and report.faults == 1
}

// A packet that a stay held, and the last time that it was seen to.
type Sighting { packet: Packet, last_held: Duration }

// Watches the towers' backlogs, and not the phones' records, to see which packets are held when.
type Watcher {
  network: Network,
  sightings: List<Sighting> = [],
  // A phone, and when a silence began that a held packet ended.
  waits: Set<(u32, Duration)> = Set(),
}

fn Network.held_at(self, address: Address) -> u32 {
  @towers[address.tower].backlog(address.stay)?.held else 0
}

// The radios have to send just one packet a tick, so that each one that's heard can be seen.
fn Watcher.step(edit self) {
  edit network = @network
  for edit sighting in @sightings {
    if network.held_at(sighting.packet.to) > 0 { sighting.last_held = network.now }
  }

  network.send_from_gateway()
  while network.in_flight.next_arrival(network.now) is some(message) {
    held_before = if message is :packet(packet) { network.held_at(packet.to) } else { 0 }
    network.handle(message)
    if message is :packet(packet) and network.held_at(packet.to) > held_before {
      @sightings.push(Sighting { packet, last_held: network.now })
    }
  }

  silences = network.phones.map(phone => phone.silent_since)
  _ = network.step()
  for sighting in @sightings {
    number = sighting.packet.phone
    is_heard = network.phones[number].last_received == sighting.packet.sequence
    if is_heard and sighting.last_held > silences[number] { @waits.add((number, silences[number])) }
  }

  network.now += tick
}

test "a silence on the air is a marker wait just if the packet that ends it was held during it" (
  seed: u64,
) {
  var rng = random.new(seed)
  actions: List<Action> = [
    :sleep,
    :wake,
    :wake,
    :move_to(0),
    :move_to(1),
    :lose_marker(:direct),
    :lose_marker(:forwarded),
  ]
  marker_timeout = rng.below(80) * 500us
  scenario = Scenario {
    events: [],
    phones: 6,
    towers: 2,
    limits: Limits { slots: 256, slot_size: 12, share: 64, stays: 64, marker_timeout },
    packet_interval: 3ms,
    duration: 150ms,
    gateway_link: Link { delay: 5ms, loss: 0.2 },
    radio_packets_per_ms: 1,
    retune_time: 8ms,
    tolerance: 0s,
    seed,
  }

  var watcher = Watcher { network: Network.new(scenario) }
  for _ in 0..400 {
    if rng.chance(0.2) {
      watcher.network.act(u32(rng.below(6)), actions[rng.below(actions.size)])
    }

    watcher.step()
  }

  for gap in watcher.network.report.interruptions {
    if gap.cause is :marker_wait | :traffic {
      expect (gap.cause is :marker_wait) == watcher.waits.has((gap.phone, gap.began))
    }
  }
}

test "skipping the towers that have no stay changes nothing in the report" (seed: u64) {
  // Each send draws from one random series, so the towers' turns have to keep their order too.
  link = Link { delay: 5ms, jitter: 3ms, loss: 0.1, repeat: 0.1 }
  scenario = Scenario {
    events: [],
    phones: 4,
    towers: 12,
    limits: Limits { slots: 64, slot_size: 12, share: 32, stays: 64, marker_timeout: 20ms },
    duration: 200ms,
    gateway_link: link,
    tower_link: link,
    retune_time: 8ms,
    seed,
  }

  var rng = random.new(seed), skipping = Network.new(scenario), plain = Network.new(scenario)
  for _ in 0..300 {
    if rng.chance(0.2) {
      actions: List<Action> = [
        :sleep,
        :wake,
        :cancel_move,
        :move_to(u32(rng.below(scenario.towers))),
      ]
      action = actions[rng.below(actions.size)]
      phone = u32(rng.below(scenario.phones))
      skipping.act(phone, action)
      plain.act(phone, action)
    }

    plain.towers_in_use = List.filled_by(scenario.towers, n => u32(n))
    plain.has_use_changed = false
    expect skipping.step() == plain.step() and skipping.next_due(none) == plain.next_due(none)
    skipping.now += tick
    plain.now += tick
  }

  expect skipping.finish() == plain.finish()
}
