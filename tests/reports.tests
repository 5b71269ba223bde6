// Examples of what the simulated network reports.

import handover { Limits, Route }
import ../network { Action, Cause, Event, Interruption, Link, Report, Scenario, run }
import ./scripts { scenario_of }

// With the defaults, a packet leaves the gateway every 2 ms and reaches its tower 5 ms later. So
// the last one before an event at 100 ms is heard at 99 ms.
fn report_for(script: [(Int, Action)]) -> Report { run(scenario_of(script)) }

fn Report.summary(self) -> List<(Cause, Int, Int)> {
  @interruptions.map(gap => (gap.cause, gap.began.ms(), gap.length.ms()))
}

fn Report.is_lossless(self) -> Bool {
  @received == @sent and @faults == 0 and @lost_at_towers() == 0 and @still_buffered == 0
}

test "a phone that stays put isn't interrupted" {
  report = report_for([])
  expect report.sent == 500 and report.is_lossless() and report.summary() == []
}

test "a sleep lasts until the phone wakes, whatever order the events are listed in" {
  report = report_for([(300, :wake), (100, :sleep)])
  expect report.is_lossless() and report.summary() == [(:sleep, 99, 201)]
}

test "a move costs the time to retune" {
  report = report_for([(100, :move_to(1))])
  expect report.is_lossless() and report.summary() == [(:move, 99, 31)]
  expect report.towers.all(counts => counts.marker_timeouts == 0)
}

// The gateway switches at 140 ms. Its last packet by the old tower is heard at 155 ms, and its
// first direct one reaches the new tower at 147 ms.
test "a lost marker adds a wait, which ends at the timeout" {
  report = report_for([(0, :lose_marker(each(Route.all))), (100, :move_to(1))])
  expect report.is_lossless() and report.summary() == [(:move, 99, 31), (:marker_wait, 155, 92)]
}

test "losing both markers costs no more than losing one" {
  report =
    report_for([(0, :lose_marker(:direct)), (0, :lose_marker(:forwarded)), (100, :move_to(1))])
  expect report.received == 500 and report.summary() == [(:move, 99, 31), (:marker_wait, 155, 92)]
  expect report.towers.sum(counts => counts.marker_timeouts) == 2
}

test "a phone that moves in its sleep is only interrupted by the sleep" {
  report = report_for([(100, :sleep), (200, :move_to(1)), (300, :wake)])
  expect report.received == 500 and report.summary() == [(:sleep, 99, 201)]
}

test "falling asleep, or canceling while asleep, doesn't replace an earlier cause" {
  dozes_off = report_for([(100, :move_to(1)), (110, :sleep), (400, :wake)])
  expect dozes_off.summary() == [(:move, 99, 301)]
  turns_back = report_for([(100, :sleep), (200, :move_to(1)), (210, :cancel_move), (300, :wake)])
  expect turns_back.summary() == [(:sleep, 99, 201)]
}

test "a move once the traffic is over is blamed for delaying a backlog, but not for a later nap" {
  report = report_for([(500, :sleep), (2000, :wake), (2000, :move_to(1)), (2035, :sleep)])
  expect report.summary() == [(:move, 499, 1531), (:sleep, 2034, 0)]
}

test "a cancel with no move begun isn't an interruption" {
  report = report_for([(100, :cancel_move)])
  expect report.received == 500 and report.summary() == []
}

test "a busy radio isn't a wait for a marker, though the packets were once held" {
  var events: List<Event> = [Event { at: 100ms, action: :move_to(1) }]
  for phone in 0..u32(16) {
    events.push(Event { at: 0s, action: :sleep, phone })
    events.push(Event { at: 400ms, action: :wake, phone })
  }

  report = run(Scenario { events, phones: 16, towers: 2, radio_packets_per_ms: 1, duration: 200ms })
  expect report.interruptions.size == 907
  expect report.interruptions.count(gap => gap.cause is :marker_wait) == 0
  for began in [1030ms, 1039ms, 1048ms, 1057ms] {
    gap = Interruption { phone: 0, cause: :traffic, began, length: 9ms, has_ended: true }
    expect report.interruptions.has(gap)
  }
}

test "a canceled move costs only the time that the phone was away" {
  report = report_for([(100, :move_to(1)), (120, :cancel_move)])
  expect report.is_lossless() and report.summary() == [(:canceled_move, 99, 21)]
}

test "a change of course starts the retuning again" {
  report = report_for([(100, :move_to(1)), (120, :move_to(2))])
  expect report.is_lossless() and report.summary() == [(:move, 99, 51)]
}

test "a second move may come before the first one's marker, and may go back" {
  report = report_for([(100, :move_to(1)), (135, :move_to(each(0, 1, 2)))])
  expect report.is_lossless() and report.summary() == [(:move, 99, 31), (:move, 133, 32)]
}

test "a phone that never wakes fills its share, and its interruption never ends" {
  report = report_for([(100, :sleep)])
  expect report.summary() == [(:sleep, 99, 906)] and not report.interruptions[0].has_ended
  expect report.still_buffered == 256 and report.most_slots_for_one_phone == 256
  expect report.received == 48 and report.lost_at_towers() == 500 - 48 - 256
}

test "a phone that sleeps through the last of its traffic is interrupted, however late that is" {
  events: List<Event> = [Event { at: 1s, action: :sleep }]
  report = run(Scenario { events, gateway_link: Link { delay: 300ms } })
  expect report.still_buffered == 150 and report.summary() == [(:sleep, 998, 302)]
}

test "a phone that dozes off again, partway through its backlog, is interrupted again" {
  report = report_for([(500, :sleep), (2000, :wake), (2005, :sleep)])
  expect report.still_buffered == 212
  expect report.summary() == [(:sleep, 499, 1501), (:sleep, 2004, 0)]
  expect not report.interruptions[1].has_ended
}

test "a phone that was shut out while awake isn't said to have slept because it does later" {
  var events = List.filled_by(4, phone => Event { at: 0s, action: :sleep, phone: u32(phone) })
  events.push(Event { at: each(60s, 10_005ms), action: :sleep, phone: 4 })
  report = run(Scenario { events, phones: 5, towers: 1, duration: 10s })
  expect report.interruptions.filter(gap => gap.phone == 4)
    == [Interruption { phone: 4, cause: :traffic, began: 513ms, length: 9492ms, has_ended: false }]
}

test "a nap before a phone's last packet isn't blamed for its being shut out afterward" {
  var events = List.filled_by(5, phone => Event { at: 0s, action: :sleep, phone: u32(phone) })
  events.push(Event { at: 100ms, action: :wake, phone: 4 })
  report = run(Scenario { events, phones: 5, towers: 1 })
  gaps = report.interruptions.filter(gap => gap.phone == 4)
  expect gaps.map(gap => (gap.cause, gap.has_ended)) == [(:sleep, true), (:traffic, false)]
}

// The phone gets nothing, so its one interruption is measured from 5 to 1,005 ms.
fn cause_on_dead_link(script: [(Int, Action)]) -> Cause {
  report = run(Scenario { ..scenario_of(script), gateway_link: Link { delay: 5ms, loss: 1.0 } })
  expect report.interruptions.map(gap => (gap.began, gap.length, gap.has_ended))
    == [(5ms, 1s, false)]
  report.interruptions[0].cause
}

test "with nothing waiting, only what happened before the measured end counts toward the cause" {
  expect cause_on_dead_link([(60_000, :move_to(1))]) == :traffic
  expect cause_on_dead_link([(1005, :move_to(1))]) == :traffic
  expect cause_on_dead_link([(1004, :move_to(1))]) == :move
  expect cause_on_dead_link([(1004, :move_to(1)), (1005, :cancel_move)]) == :move
  expect cause_on_dead_link([(500, :sleep), (2000, :wake), (3000, :move_to(1))]) == :sleep
}

test "a nap that delays the first packet by more than the tolerance is an interruption" {
  wakes_at = each(900, 11, 10)
  nap = scenario_of([(0, :sleep), (wakes_at, :wake)])
  report = run(Scenario { ..nap, packet_interval: 1s, duration: 10s })
  expect report.summary() == match wakes_at {
    900 => [(:sleep, 5, 895)]
    11 => [(:sleep, 5, 6)]
    else => []
  }
}

test "a move that delays the first packet is an interruption, even if it's canceled" {
  move = scenario_of([(0, :move_to(1))])
  expect run(Scenario { ..move, packet_interval: 20ms }).summary() == [(:move, 5, 25)]
  canceled = scenario_of([(0, :move_to(1)), (20, :cancel_move)])
  expect run(Scenario { ..canceled, packet_interval: 20ms }).summary() == [(:canceled_move, 5, 15)]
}

// The last eight phones wait 7 ms for their first packet.
test "phones that share a radio aren't interrupted because they can't all be first" {
  report = run(Scenario { events: [], phones: 64, towers: 1, packet_interval: 20ms })
  expect report.is_lossless() and report.summary() == []
}

test "the report gives what each phone received, at whichever towers" {
  events: List<Event> = [
    Event { at: 100ms, action: :sleep, phone: 0 },
    Event { at: 100ms, action: :move_to(0), phone: 1 },
    Event { at: 0s, action: :sleep, phone: 2 },
  ]

  report = run(Scenario { events, phones: 3 })
  expect report.received_by_phone == [48, 500, 0] and report.received == 548
}

test "a tower with no stay to spare stops the run" {
  limits = Limits { slots: 8, share: 8, stays: 1, marker_timeout: 1s }
  events: List<Event> = [Event { at: 0s, action: :move_to(1) }]
  expect run(Scenario { events, phones: 2, limits }) fails :too_many_stays
}

test "a sleep or a timeout that lasts for years doesn't take years to simulate" {
  year = 365 * 24h
  report = report_for([(900, :sleep), (year.ms(), :wake)])
  expect report.is_lossless() and report.summary() == [(:sleep, 899, year.ms() - 899)]

  marker_timeout = each(year, Duration.from_ms(Int.max_value()))
  limits = Limits { slots: 500, share: 500, stays: 1, marker_timeout }
  events: List<Event> = [
    Event { at: 0s, action: :lose_marker(:forwarded) },
    Event { at: 100ms, action: :move_to(1) },
  ]

  expect run(Scenario { events, limits }).is_lossless()
}

test "a year of one packet a day doesn't take long to simulate" {
  report = run(Scenario { events: [], packet_interval: 24h, duration: 365 * 24h })
  expect report.sent == 365 and report.is_lossless() and report.summary() == []
}
