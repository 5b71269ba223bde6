import ./helpers { ann, at, carry, drain, new_tower, send, set_off }

test "a canceled move loses nothing, and leaves nothing behind" {
  var a = new_tower(), b = new_tower()
  at_a = a.attach(ann)
  send(edit a, at_a, [0, 1])
  at_b = set_off(ann, edit a, at_a, edit b)
  expect carry(edit a, edit b) == "0 1" and a.backlog(at_a)?.forwarded == 2
  b.cancel_arrival(at_b)
  send(edit a, at_a, [2])
  expect carry(edit a, edit b) == "2"
  send(edit a, at_a, [3])
  a.cancel_move(at_a)
  expect carry(edit a, edit b) == ""
  a.wake(at_a, none)
  expect drain(edit a) == [0, 1, 2, 3]
  expect b.slots_used() == 0 and b.counts.canceled == 3 and b.counts.lost() == 0
}

test "a phone that got some packets at the new tower doesn't get them again at the old one" {
  var a = new_tower(), b = new_tower()
  at_a = a.attach(ann)
  send(edit a, at_a, [0, 1])
  at_b = set_off(ann, edit a, at_a, edit b)
  _ = carry(edit a, edit b)
  b.wake(at_b, none)
  expect drain(edit b) == [0, 1]
  send(edit a, at_a, [2])
  b.cancel_arrival(at_b)
  a.cancel_move(at_a)
  a.wake(at_a, 1)
  expect drain(edit a) == [2]
}

test "a phone that changes course has its whole backlog forwarded again" {
  var a = new_tower(), b = new_tower(), c = new_tower()
  at_a = a.attach(ann)
  send(edit a, at_a, [0, 1])
  _ = set_off(ann, edit a, at_a, edit b)
  _ = carry(edit a, edit b)
  a.cancel_move(at_a)
  _ = set_off(ann, edit a, at_a, edit c)
  expect carry(edit a, edit c) == "0 1"
}

test "canceling a second move leaves the first to finish" {
  var b = new_tower(), c = new_tower()
  at_b = b.prepare_arrival(ann)
  send(edit b, at_b, [0], :forwarded)
  send(edit b, at_b, [2])
  _ = set_off(ann, edit b, at_b, edit c)
  expect carry(edit b, edit c) == "0"
  b.cancel_move(at_b)
  b.wake(at_b, none)
  send(edit b, at_b, [1], :forwarded)
  expect drain(edit b) == [0, 1] and drain(edit b, ms: 100) == [2]
}

test "once the gateway has switched, it's too late to cancel, and the kept packets are freed" {
  var a = new_tower(), b = new_tower()
  at_a = a.attach(ann)
  expect a.cancel_move(at_a) fails :not_moving
  send(edit a, at_a, [0])
  at_b = set_off(ann, edit a, at_a, edit b)
  _ = carry(edit a, edit b)
  expect a.slots_used_by(ann) == 1
  if each(false, true) {
    a.finish_move(at_a, at(0))
  } else {
    a.receive_marker(at_a, :direct, at(0))
  }

  expect a.slots_used_by(ann) == 0
  expect a.cancel_move(at_a) fails :too_late
  send(edit b, at_b, [1])
  expect b.cancel_arrival(at_b) fails :too_late
}
