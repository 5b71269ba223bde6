// Simulates one phone among many towers. These runs would take minutes if a tower with no stay had
// a turn in each tick.
import ../network { Event, Scenario }

const time_allowed = 10s

fn main() {
  time_moves([Event { at: 100ms, action: :move_to(1) }], duration: 2h, packets: 3_600_000)
  tour = List.filled_by(999, n => Event { at: (n + 1) * 3.6s, action: :move_to(u32(n + 1)) })
  time_moves(tour, duration: 1h, packets: 1_800_000)
}

fn time_moves(events: [Event], duration: Duration, packets: Int) {
  start = Clock.monotonic()
  report = network.run(Scenario { events, towers: 1000, duration })
  if Clock.monotonic() - start >= time_allowed { panic("a run among 1,000 towers is slow") }
  if report.sent != packets or report.received != packets { panic("the phone missed packets") }
  if report.towers.size != 1000 { panic("some towers' counts are missing") }
  gaps = report.interruptions.map(gap => (gap.cause, gap.length))
  if gaps != List.filled(events.size, (network.Cause.move, 31ms)) {
    panic("the interruptions are wrong")
  }
}
