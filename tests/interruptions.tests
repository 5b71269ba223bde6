// Laws of the interruptions that the simulated network reports.

import handover { Limits }
import random
import ../network { Cause, Event, Interruption, Link, Scenario }
import ./scripts { Mix, random_events, scenario_of }

const naps = Mix { move_to: 0.0, cancel_move: 0.0 }
const naps_and_moves = Mix {}
const all_actions = Mix { lose_marker: 1.0 }

// It has up to 12 events, some of which come after the traffic has stopped.
fn random_scenario(seed: u64, mix: Mix) -> Scenario {
  var rng = random.new(seed)
  count = rng.below(13)
  Scenario {
    events: random_events(edit rng, mix, count, span: 150ms),
    duration: 100ms,
    packet_interval: (1 + rng.below(9)) * 1ms,
    gateway_link: Link { delay: rng.below(40) * 1ms },
    radio_packets_per_ms: 2,
  }
}

fn check_unended_interruptions(scenario: Scenario) {
  report = network.run(scenario)
  unended = report.interruptions.count(gap => not gap.has_ended)
  expect unended == Int(report.still_buffered > 0)
  expect report.interruptions.all(gap => gap.length >= 0s)

  // Unless the phone's share ran out, any packet that it lacks is still waiting.
  if report.towers.all(counts => counts.over_share == 0) {
    expect unended == Int(report.received < report.sent)
  }
}

test "a phone that's left waiting has an interruption that never ended, and no other does" (
  seed: u64,
) {
  check_unended_interruptions(random_scenario(seed, naps_and_moves))
}

// This phone keeps moving to the same tower, until the copies in its stays there fill its share.
test "a phone that only lost packets to its share isn't left waiting" {
  restless = scenario_of([
    (0, :cancel_move),
    (10, :wake),
    (12, :cancel_move),
    (18, :sleep),
    (24, :move_to(1)),
    (112, :move_to(1)),
    (128, :sleep),
    (147, :move_to(1)),
    (148, :wake),
  ])

  check_unended_interruptions(Scenario {
    ..restless,
    duration: 100ms,
    packet_interval: 1ms,
    gateway_link: Link { delay: 38ms },
    radio_packets_per_ms: 2,
  })
}

test "naps cost the same, however far away the gateway is" (seed: u64) {
  near = random_scenario(seed, naps)
  extra = 300ms
  far = Scenario {
    ..near,
    events: near.events.map(event => Event { ..event, at: event.at + extra }),
    gateway_link: Link { delay: near.gateway_link.delay + extra },
  }

  expect network.run(far).interruptions
    == network.run(near).interruptions.map(gap => Interruption { ..gap, began: gap.began + extra })
}

// Moves the script so that it begins just as this packet reaches the tower, with as much traffic
// still to come. Returns each interruption's cause, and how long after that it ended.
fn interruptions_from(packet: Int, scenario: Scenario) -> List<(Cause, Duration)> {
  lead_in = scenario.packet_interval * packet
  start = lead_in + scenario.gateway_link.delay
  earliest = scenario.events.map(event => event.at).min() else 0s
  events = scenario.events.map(event => Event { ..event, at: event.at - earliest + start })
  report = network.run(Scenario { ..scenario, events, duration: lead_in + scenario.duration })
  report.interruptions.map(gap => (gap.cause, gap.began + gap.length - start))
}

test "delaying a phone's first packet interrupts it just as delaying a later one does" (seed: u64) {
  scenario = Scenario {
    ..random_scenario(seed, naps_and_moves),
    packet_interval: each(2ms, 20ms, 1s),
  }

  expect interruptions_from(0, scenario) == interruptions_from(3, scenario)
}

test "once nothing more can reach a phone, nothing that it does changes its interruptions" (
  seed: u64,
  later_seed: u64,
) {
  var scenario = Scenario {
    ..random_scenario(seed, all_actions),
    gateway_link: Link { delay: 5ms, loss: each(0.0, 0.8, 1.0) },
    packet_interval: each(2ms, 1s),
    seed,
  }

  // The phone ends up awake, and so has had all that it will get long before an hour has passed.
  scenario.events.push(Event { at: 150ms, action: :wake })
  expected = network.run(scenario).interruptions
  for event in random_scenario(later_seed, all_actions).events {
    scenario.events.push(Event { ..event, at: event.at + 1h })
  }

  expect network.run(scenario).interruptions == expected
}

// A millisecond becomes more than a day, so this can't finish if any quiet time is stepped through.
test "slowing everything down gives the same report, slowed down, for the same work" (seed: u64) {
  factor = 100_000_000

  // These rates are per millisecond and can't be slowed, so they're too high to matter.
  quick = Scenario {
    ..random_scenario(seed, all_actions),
    radio_packets_per_ms: 1000,
    forwarded_packets_per_ms: 1000,
  }

  slow = Scenario {
    ..quick,
    events: quick.events.map(event => Event { ..event, at: event.at * factor }),
    limits: Limits { ..quick.limits, marker_timeout: quick.limits.marker_timeout * factor },
    packet_interval: quick.packet_interval * factor,
    duration: quick.duration * factor,
    gateway_link: Link { delay: quick.gateway_link.delay * factor },
    tower_link: Link { delay: quick.tower_link.delay * factor },
    retune_time: quick.retune_time * factor,
    switch_time: quick.switch_time * factor,
    tolerance: quick.tolerance * factor,
  }

  var expected = network.run(quick)
  for edit gap in expected.interruptions {
    gap.began *= factor
    gap.length *= factor
  }

  expect network.run(slow) == expected
}
