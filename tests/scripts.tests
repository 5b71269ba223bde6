// Scripts of events, for the tests of the simulated network.

import ../network { Action, Event, Scenario }

// The script's times are in milliseconds.
pub fn scenario_of(script: [(Int, Action)]) -> Scenario {
  Scenario { events: script.map(((ms, action)) => Event { at: ms * 1ms, action }) }
}
