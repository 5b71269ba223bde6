// Simulates one phone among many towers. These runs would take minutes if a tower with no stay had
// a turn in each tick.
import random
import ../handover { Limits }
import ../network { Action, Event, Scenario }

const time_allowed = 10s

fn main() {
  compare_tours()
  time_moves([Event { at: 100ms, action: :move_to(1) }], duration: 2h, packets: 3_600_000)
  tour = List.filled_by(999, n => Event { at: (n + 1) * 3.6s, action: :move_to(u32(n + 1)) })
  time_moves(tour, duration: 1h, packets: 1_800_000)
}

fn time_moves(events: [Event], duration: Duration, packets: Int) {
  start = Clock.monotonic()
  report = network.run(Scenario { events, towers: 1000, duration })
  if Clock.monotonic() - start >= time_allowed { panic("a run among 1,000 towers is slow") }
  if report.sent != packets or report.received != packets { panic("the phone missed packets") }
  if report.towers.size != 1000 { panic("some towers' counts are missing") }
  gaps = report.interruptions.map(gap => (gap.cause, gap.length))
  if gaps != List.filled(events.size, (network.Cause.move, 31ms)) {
    panic("the interruptions are wrong")
  }
}

// However a tower came to have no stay, it adds next to no time.
fn compare_tours() {
  few_time = time_random_tour(towers: 3)
  many_time = time_random_tour(towers: 10_000)
  if many_time > few_time * 5 + 1s { panic("towers with no stay slow a run") }
}

// The phone sets off for every other tower in turn. Its stays end by markers, timeouts, cancels and
// changes of course, and the traffic goes on long after the last.
fn time_random_tour(towers: u32) -> Duration {
  mishaps: List<Action> = [
    :sleep,
    :wake,
    :cancel_move,
    :lose_marker(:direct),
    :lose_marker(:forwarded),
  ]
  var rng = random.new(1), events = List<Event>(), at = 0s
  for n in 0..u32(5000) {
    events.push(Event { at, action: :move_to(2 * n % towers) })
    events.push(Event { at: at + 10ms, action: mishaps[rng.below(mishaps.size)] })
    at += (11 + rng.below(200)) * 1ms
  }

  // These towers are small, so that setting them up is quick.
  scenario = Scenario {
    events,
    towers,
    limits: Limits { slots: 64, slot_size: 12, share: 64, stays: 16, marker_timeout: 100ms },
    packet_interval: 50ms,
    duration: 1h,
  }

  start = Clock.monotonic()
  _ = network.run(scenario)
  Clock.monotonic() - start
}
