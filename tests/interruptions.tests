// Laws of the interruptions that the simulated network reports.

import random
import ../network { Action, Event, Interruption, Link, Scenario }

// Up to 12 of these actions, some of which come after the traffic has stopped.
fn random_scenario(seed: u64, actions: [Action]) -> Scenario {
  var rng = random.new(seed)
  events = List.filled_by(rng.below(13), _ => {
    Event { at: rng.below(150) * 1ms, action: actions[rng.below(actions.size)] }
  })

  Scenario {
    events,
    duration: 100ms,
    packet_interval: (1 + rng.below(9)) * 1ms,
    gateway_link: Link { delay: rng.below(40) * 1ms },
    radio_packets_per_ms: 2,
  }
}

test "a phone that's left waiting has an interruption that never ended, and no other does" (
  seed: u64,
) {
  report = network.run(random_scenario(seed, [:sleep, :wake, :move_to(1), :cancel_move]))
  expect report.interruptions.count(gap => not gap.has_ended) == Int(report.received < report.sent)
  expect report.interruptions.all(gap => gap.length >= 0s)
}

test "naps cost the same, however far away the gateway is" (seed: u64) {
  near = random_scenario(seed, [:sleep, :wake])
  extra = 300ms
  far = Scenario {
    ..near,
    events: near.events.map(event => Event { ..event, at: event.at + extra }),
    gateway_link: Link { delay: near.gateway_link.delay + extra },
  }

  expect network.run(far).interruptions
    == network.run(near).interruptions.map(gap => Interruption { ..gap, began: gap.began + extra })
}
