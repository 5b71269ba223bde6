// Several phones act at once and at random, and the tests look only at what the phones got.

import handover { Limits }
import random
import ../network { Event, Link, Scenario }
import ./scripts { Mix, random_events }

const phones = 4

// Events come about 20 ms apart for each phone, so most moves overlap another or are canceled. All
// of the phones are awake in the end.
fn busy_scenario(seed: u64, loses_markers: Bool, marker_timeout: Duration) -> Scenario {
  lose_marker = if loses_markers { 1.0 } else { 0.0 }
  mix = Mix { phones, destinations: [0, 1, 2], wake: 2.0, move_to: 4.0, lose_marker }
  var rng = random.new(seed)
  var events = random_events(edit rng, mix, count: 60, span: 300ms)
  for phone in 0..phones {
    events.push(Event { at: 300ms, action: :wake, phone: u32(phone) })
  }

  Scenario {
    events,
    phones,
    limits: Limits { slots: 1600, slot_size: 12, share: 400, stays: 64, marker_timeout },
    duration: 400ms,
    packet_interval: 4ms,
    retune_time: 12ms,
    seed,
  }
}

test "with room, time and sound links, no mix of moves loses a packet" (seed: u64) {
  report = network.run(busy_scenario(seed, loses_markers: false, marker_timeout: 1s))
  expect report.faults == 0 and report.received == report.sent
  expect report.lost_at_towers() == 0 and report.still_buffered == 0
  expect report.towers.all(counts => counts.marker_timeouts == 0)
}

test "when markers are lost or late, each missing packet is a counted straggler" (seed: u64) {
  timeout = Int(seed % 60) * 1ms
  report = network.run(busy_scenario(seed, loses_markers: true, marker_timeout: timeout))
  expect report.faults == 0 and report.still_buffered == 0
  expect report.sent - report.received == report.towers.sum(counts => counts.stragglers)
}

test "on bad links and in a tight pool, no phone gets a packet twice or out of order" (seed: u64) {
  push_out = each(false, true)
  limits = Limits { slots: 20, slot_size: 12, share: 8, stays: 64, marker_timeout: 30ms, push_out }
  report = network.run(Scenario {
    ..busy_scenario(seed, loses_markers: true, marker_timeout: 30ms),
    limits,
    gateway_link: Link { delay: 3ms, jitter: 8ms, loss: 0.05, repeat: 0.1 },
    tower_link: Link { delay: 5ms, jitter: 25ms, loss: 0.1, repeat: 0.2 },
    radio_packets_per_ms: 1,
    forwarded_packets_per_ms: 1,
  })

  expect report.faults == 0 and report.received > 0
  expect report.most_slots_for_one_phone <= 8 and report.still_buffered == 0
  out_of_order = report.towers.sum(counts => counts.out_of_order)
  expect report.sent - report.received
    <= report.lost_on_links + report.lost_at_towers() + out_of_order
}

test "an unreachable phone doesn't disturb its neighbor" {
  limits = Limits { slots: 32, share: 16, stays: 2, marker_timeout: 100ms }
  report = network.run(Scenario {
    events: [Event { at: 0s, action: :sleep }],
    phones: 2,
    towers: 1,
    limits,
  })

  expect report.received == 500 and report.interruptions.all(gap => gap.phone == 0)
}

fn with_push_out(scenario: Scenario) -> Scenario {
  Scenario { ..scenario, limits: Limits { ..scenario.limits, push_out: true } }
}

test "four unreachable phones shut out a fifth, unless they have to give way" {
  events = List.filled_by(4, phone => Event { at: 0s, action: :sleep, phone: u32(phone) })
  scenario = Scenario { events, phones: 5, towers: 1, duration: 10s }
  expect network.run(scenario).received_by_phone == [0, 0, 0, 0, 255]

  report = network.run(with_push_out(scenario))
  expect report.received_by_phone == [0, 0, 0, 0, 5000]
  expect report.interruptions.all(gap => gap.phone != 4)
  expect report.towers[0].pushed_out == 18_977 and report.still_buffered == 1023
}

test "while there's room, the option to push out changes nothing" (seed: u64) {
  scenario = busy_scenario(seed, loses_markers: true, marker_timeout: 30ms)
  expect network.run(with_push_out(scenario)) == network.run(scenario)
}
