import handover { Address, Route, StayId }
import ./helpers { ann, at, bob, drain, new_tower, send }

test "after a restart, a phone gets its own packets and nobody else's" {
  var before_restart = new_tower(start_number: 1)
  var tower = new_tower(slots: 128, share: 128, start_number: 2)
  stale = before_restart.attach(ann)
  stay = tower.attach(bob)
  hundred = List.filled_by(100, n => n)
  verdicts = send(edit tower, stale, [5000])
  send(edit tower, stay, hundred)
  expect drain(edit tower) == hundred and verdicts == [:dropped(:straggler)]
  expect tower.counts.received == 101 and tower.counts.delivered == 100
  expect tower.counts.stragglers == 1 and tower.counts.lost() == 1
}

test "every call treats another buffer's id as that of a closed stay" {
  var before_restart = new_tower(start_number: 1), tower = new_tower(start_number: 2)
  stale = before_restart.prepare_arrival(ann)
  stay = tower.prepare_arrival(bob)
  tower.wake(stay, none)

  // This has to come before the first new packet, which starts the timeout anyway.
  tower.finish_arrival(stale, at(0))
  expect tower.next_deadline() is none
  send(edit tower, stay, [10])

  expect tower.detach(stale) fails :unknown_stay
  expect tower.sleep(stale) fails :unknown_stay
  expect tower.wake(stale, 10) fails :unknown_stay
  expect tower.begin_move(stale, Address { tower: 0, stay }) fails :unknown_stay
  expect tower.cancel_move(stale) fails :unknown_stay
  expect tower.cancel_arrival(stale) fails :unknown_stay
  expect tower.finish_move(stale, at(0)) succeeds
  for route in Route.all { tower.receive_marker(stale, route, at(0)) }
  expect not tower.deliver_to(stale, at(0), _ => {}) and tower.backlog(stale) is none
  expect tower.pushed_out(stale) is none

  expect drain(edit tower, ms: 99) == [] and tower.backlog(stay)?.held == 1
  expect not tower.deliver_to(stale, at(100), _ => {})
  expect drain(edit tower, ms: 100) == [10]
}

test "a packet for another buffer never counts as canceled" {
  var before_restart = new_tower(start_number: 1), tower = new_tower(start_number: 2)
  stale = before_restart.prepare_arrival(ann)
  stay = tower.prepare_arrival(bob)
  tower.cancel_arrival(stay)
  expect send(edit tower, stay, [0], :forwarded) == [:dropped(:canceled)]
  expect send(edit tower, stale, [0], :forwarded) == [:dropped(:straggler)]
  expect tower.counts.lost() == 1
}

test "buffers with different start numbers never give out the same id" {
  var ids = Set<StayId>()
  for start_number in [u64(0), 1, 1 << 32, u64.max_value()] {
    var tower = new_tower(slots: 1, share: 1, stays: 1, start_number: start_number)
    for _ in 0..1000 {
      id = tower.attach(ann)
      ids.add(id)
      tower.detach(id)
    }
  }

  expect ids.size == 4000
}
