// Scripts of events, for the tests of the simulated network.

import random
import ../network { Action, Event, Scenario }

// The script's times are in milliseconds.
pub fn scenario_of(script: [(Int, Action)]) -> Scenario {
  Scenario { events: script.map(((ms, action)) => Event { at: ms * 1ms, action }) }
}

// Who acts in a random script, and how often each action comes up compared with the others.
pub data Mix {
  phones: u32 = 1,
  destinations: List<u32> = [1],
  sleep: F64 = 1.0,
  wake: F64 = 1.0,
  move_to: F64 = 1.0,
  cancel_move: F64 = 1.0,
  lose_marker: F64 = 0.0,  // For each route.
}

// Each event is at a whole millisecond before the end of the span. They're in no particular order.
pub fn random_events(edit rng: random.Rng, mix: Mix, count: Size, span: Duration) -> List<Event> {
  List.filled_by(count, _ => Event {
    at: rng.below(span.ms()) * 1ms,
    action: random_action(edit rng, mix),
    phone: u32(rng.below(mix.phones)),
  })
}

fn random_action(edit rng: random.Rng, mix: Mix) -> Action {
  destination = mix.destinations[rng.below(mix.destinations.size)]
  choices: List<(Action, F64)> = [
    (:sleep, mix.sleep),
    (:wake, mix.wake),
    (:move_to(destination), mix.move_to),
    (:cancel_move, mix.cancel_move),
    (:lose_marker(:direct), mix.lose_marker),
    (:lose_marker(:forwarded), mix.lose_marker),
  ]

  chosen = rng.weighted(choices.map(((_, weight)) => weight)) else panic("the mix has no actions")
  choices[chosen].0
}
