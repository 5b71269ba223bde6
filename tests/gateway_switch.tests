// Telling the new tower that the gateway has switched.

import handover { Address, StayId }
import ./helpers { at, drain, new_tower, send, wake_and_drain }

test "a backlog whose marker is lost gives way one timeout after the switch" {
  var tower = new_tower(slots: 8, share: 8, push_out: true)
  stay = tower.prepare_arrival(7)
  send(edit tower, stay, [0, 1, 2, 3, 4, 5, 6, 7], :forwarded)
  expect tower.next_deadline() is none
  for ms in [10, 50] {
    tower.finish_arrival(stay, at(ms))
    expect tower.next_deadline() == at(110)
  }

  expect tower.cancel_arrival(stay) fails :too_late

  awake = tower.attach(9)
  expect send(edit tower, awake, [0], ms: 109) == [:dropped(:pool_full)]
  expect send(edit tower, awake, [1], ms: 110) == [:queued] and tower.pushed_out(stay) == 1
  expect send(edit tower, stay, [8], :forwarded, ms: 110) == [:dropped(:straggler)]
  expect wake_and_drain(edit tower, stay) == [1, 2, 3, 4, 5, 6, 7]
  expect tower.counts.marker_timeouts == 1 and tower.counts.lost() == 3
}

test "the timeout runs from the switch or the first new packet, whichever comes first" {
  var tower = new_tower(slots: 8, share: 8, push_out: true)
  stays = [tower.prepare_arrival(7), tower.prepare_arrival(8)]
  for stay in stays { tower.wake(stay, none) }
  expect send(edit tower, stays[0], [5], ms: 0) == [:held]
  for stay in stays { tower.finish_arrival(stay, at(10)) }
  expect send(edit tower, stays[1], [5], ms: 60) == [:held]

  expect drain(edit tower, ms: 99) == []
  expect drain(edit tower, ms: 100) == [5] and tower.slots_used_by(7) == 0
  expect drain(edit tower, ms: 109) == []
  expect drain(edit tower, ms: 110) == [5] and tower.slots_used_by(8) == 0
}

test "the switch starts a timeout only for a stay that's waiting, even one that's moving on" {
  var tower = new_tower(slots: 8, share: 8, push_out: true)
  attached = tower.attach(1)
  spliced = tower.prepare_arrival(2)
  tower.receive_marker(spliced, :forwarded, at(0))
  detached = tower.prepare_arrival(3)
  tower.detach(detached)
  waiting = tower.prepare_arrival(4)
  counts = tower.counts
  for stay in [attached, spliced, detached, StayId { ..waiting, start_number: 2 }] {
    tower.finish_arrival(stay, at(0))
    expect tower.counts == counts and tower.next_deadline() is none
  }

  tower.begin_move(waiting, Address { tower: 1, stay: waiting })
  tower.finish_arrival(waiting, at(10))
  expect tower.next_deadline() == at(110)
}
