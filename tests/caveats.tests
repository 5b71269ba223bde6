// What README.md warns callers of.

import handover { Address }
import ../network { Event, Scenario }
import ./helpers { LinkDown, ann, at, bob, carry, drain, new_tower, send, set_off, sleeper }

test "a buffer that reuses a start number takes the old buffer's packets as its own" {
  var before_restart = new_tower(start_number: 1), tower = new_tower(start_number: 1)
  stale = before_restart.attach(ann)
  _ = tower.attach(bob)
  expect send(edit tower, stale, [7]) == [:queued] and tower.slots_used_by(bob) == 1
}

test "an overtaken packet is counted as out of order, and not as lost" {
  var tower = new_tower()
  stay = tower.attach(ann)
  send(edit tower, stay, [1, 0])
  expect drain(edit tower) == [1] and tower.counts.out_of_order == 1 and tower.counts.lost() == 0
}

test "a packet counts as delivered even if the radio fails, and the rest still follow" {
  var tower = new_tower()
  stay = tower.attach(ann)
  send(edit tower, stay, [0, 1])
  if each(false, true) {
    expect tower.deliver_to(stay, at(0), _ => { fail LinkDown {} }) fails LinkDown {}
  } else {
    expect tower.deliver_next(at(0), _ => { fail LinkDown {} }) fails LinkDown {}
  }

  expect drain(edit tower) == [1] and tower.counts.delivered == 2 and tower.counts.lost() == 0
}

test "unless the tower is told of the switch, a lost marker's wait may never end" {
  var tower = new_tower()
  stay = tower.prepare_arrival(ann)
  send(edit tower, stay, [0], :forwarded)
  expect send(edit tower, stay, [1], :forwarded, ms: 24h.ms()) == [:queued]
  expect tower.next_deadline() is none
}

test "until finish_arrival or a new packet, only the old tower knows it's too late to cancel" {
  var a = new_tower(), b = new_tower()
  at_a = a.attach(ann)
  send(edit a, at_a, [0, 1])
  at_b = set_off(ann, edit a, at_a, edit b)
  _ = carry(edit a, edit b)
  a.finish_move(at_a, at(0))
  expect a.cancel_move(at_a) fails :too_late
  expect b.cancel_arrival(at_b) succeeds
  expect a.counts.handed_over == 2 and b.counts.canceled == 2
}

test "a move that's never finished keeps its slots at both towers, until it's canceled" {
  var a = new_tower(slots: 8, share: 8, slot_size: 4, push_out: true)
  var b = new_tower(slots: 8, share: 8, slot_size: 4, push_out: true)
  at_a = sleeper(edit a, 7, [0, 1, 2, 3, 4, 5, 6, 7])
  at_b = set_off(7, edit a, at_a, edit b)
  expect carry(edit a, edit b) == "0 1 2 3 4 5 6 7"

  day = 24h.ms()
  awake_at_a = a.attach(9)
  awake_at_b = b.attach(9)
  expect send(edit a, awake_at_a, [0], ms: day) == [:dropped(:pool_full)]
  expect send(edit b, awake_at_b, [0], ms: day) == [:dropped(:pool_full)]
  expect a.next_deadline() is none and b.next_deadline() is none

  a.cancel_move(at_a)
  b.cancel_arrival(at_b)
  expect send(edit a, awake_at_a, [1], ms: day) == [:queued]
  expect send(edit b, awake_at_b, [1], ms: day) == [:queued]
  expect a.counts.pushed_out == 1 and a.counts.lost() == 2
  expect b.counts.canceled == 8 and b.counts.lost() == 1
}

test "if a cancel crosses with the switch, moving again and then back loses nothing" {
  var a = new_tower(slots: 8, share: 8, slot_size: 4, push_out: true)
  var b = new_tower(slots: 8, share: 8, slot_size: 4, push_out: true)
  at_a = a.attach(7)
  send(edit a, at_a, [0, 1])
  at_b = set_off(7, edit a, at_a, edit b)
  expect carry(edit a, edit b) == "0 1" and send(edit b, at_b, [2]) == [:held]
  expect a.cancel_move(at_a) succeeds
  expect b.cancel_arrival(at_b) fails :too_late

  a.begin_move(at_a, Address { tower: 0, stay: at_b })
  a.receive_marker(at_a, :direct, at(0))
  back_at_a = set_off(7, edit b, at_b, edit a)
  b.receive_marker(at_b, :direct, at(0))
  a.wake(back_at_a, none)
  expect carry(edit a, edit b) == "0 1 end" and carry(edit b, edit a) == "0 1 2 end"
  expect drain(edit a) == [0, 1, 2]
  expect a.counts.lost() == 0 and b.counts.lost() == 0 and b.counts.out_of_order == 2
}

test "too high a number given to wake can't be taken back while the phone has a stay" {
  var tower = new_tower(slots: 8, share: 8, slot_size: 4, push_out: true)
  first = tower.attach(7)
  tower.wake(first, 1000)
  expect send(edit tower, first, [1]) == [:dropped(:already_received)]
  tower.wake(first, 0)
  expect send(edit tower, first, [2]) == [:dropped(:already_received)]

  tower.detach(first)
  second = tower.attach(7)
  expect send(edit tower, second, [3]) == [:queued]
  expect drain(edit tower) == [3] and tower.counts.lost() == 0
}

test "a time that's too far ahead stretches later waits" {
  var tower = new_tower()
  tower.advance(at(0) + 1h)
  stay = tower.prepare_arrival(ann)
  expect send(edit tower, stay, [0], ms: 0) == [:held]
  expect tower.next_deadline() == at(100) + 1h
}

test "a brief nap is named as the cause of a long wait for a marker" {
  events: List<Event> = [
    Event { at: 0s, action: :lose_marker(:forwarded) },
    Event { at: 100ms, action: :move_to(1) },
    Event { at: 200ms, action: :sleep },
    Event { at: 201ms, action: :wake },
  ]

  gaps = network.run(Scenario { events }).interruptions
  expect gaps.map(gap => (gap.cause, gap.length)) == [(:move, 31ms), (:sleep, 92ms)]
}
