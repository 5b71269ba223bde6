// What README.md warns callers of.

import ../network { Event, Scenario }
import ./helpers { LinkDown, ann, at, bob, carry, drain, new_tower, send, set_off }

test "a buffer that reuses a start number takes the old buffer's packets as its own" {
  var before_restart = new_tower(start_number: 1), tower = new_tower(start_number: 1)
  stale = before_restart.attach(ann)
  _ = tower.attach(bob)
  expect send(edit tower, stale, [7]) == [:queued] and tower.slots_used_by(bob) == 1
}

test "an overtaken packet is counted as out of order, and not as lost" {
  var tower = new_tower()
  stay = tower.attach(ann)
  send(edit tower, stay, [1, 0])
  expect drain(edit tower) == [1] and tower.counts.out_of_order == 1 and tower.counts.lost() == 0
}

test "a packet counts as delivered even if the radio fails, and the rest still follow" {
  var tower = new_tower()
  stay = tower.attach(ann)
  send(edit tower, stay, [0, 1])
  if each(false, true) {
    expect tower.deliver_to(stay, at(0), _ => { fail LinkDown {} }) fails LinkDown {}
  } else {
    expect tower.deliver_next(at(0), _ => { fail LinkDown {} }) fails LinkDown {}
  }

  expect drain(edit tower) == [1] and tower.counts.delivered == 2 and tower.counts.lost() == 0
}

test "unless the tower is told of the switch, a lost marker's wait may never end" {
  var tower = new_tower()
  stay = tower.prepare_arrival(ann)
  send(edit tower, stay, [0], :forwarded)
  expect send(edit tower, stay, [1], :forwarded, ms: 24h.ms()) == [:queued]
  expect tower.next_deadline() is none
}

test "until new traffic comes, only the old tower knows that it's too late to cancel" {
  var a = new_tower(), b = new_tower()
  at_a = a.attach(ann)
  send(edit a, at_a, [0, 1])
  at_b = set_off(ann, edit a, at_a, edit b)
  _ = carry(edit a, edit b)
  a.finish_move(at_a, at(0))
  expect a.cancel_move(at_a) fails :too_late
  expect b.cancel_arrival(at_b) succeeds
  expect a.counts.handed_over == 2 and b.counts.canceled == 2
}

test "a brief nap is named as the cause of a long wait for a marker" {
  events: List<Event> = [
    Event { at: 0s, action: :lose_marker(:forwarded) },
    Event { at: 100ms, action: :move_to(1) },
    Event { at: 200ms, action: :sleep },
    Event { at: 201ms, action: :wake },
  ]

  gaps = network.run(Scenario { events }).interruptions
  expect gaps.map(gap => (gap.cause, gap.length)) == [(:move, 31ms), (:sleep, 92ms)]
}
