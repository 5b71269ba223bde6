import ./helpers { ann, at, carry, drain, new_tower, send, set_off }

test "the old backlog is forwarded, and the end marker follows it" {
  var a = new_tower(), b = new_tower()
  at_a = a.attach(ann)
  if each(false, true) { a.sleep(at_a) }
  send(edit a, at_a, [0, 1])
  at_b = set_off(ann, edit a, at_a, edit b)
  expect drain(edit a) == [] and carry(edit a, edit b) == "0 1"
  b.wake(at_b, none)
  send(edit b, at_b, [3])
  send(edit a, at_a, [2])
  a.receive_marker(at_a, :direct, at(0))
  expect carry(edit a, edit b) == "2 end" and drain(edit b) == [0, 1, 2, 3]
  expect a.backlog(at_a) is none and a.slots_used() == 0 and a.counts.handed_over == 3
  expect a.finish_move(at_a, at(0)) succeeds
}

test "the old stay closes even if the gateway's marker is lost" {
  var a = new_tower(), b = new_tower()
  at_a = a.attach(ann)
  _ = set_off(ann, edit a, at_a, edit b)
  a.finish_move(at_a, at(10))
  a.finish_move(at_a, at(50))
  send(edit a, at_a, [0], ms: 109)
  expect carry(edit a, edit b, ms: 109) == "0" and carry(edit a, edit b, ms: 110) == "end"
  expect send(edit a, at_a, [1], ms: 110) == [:dropped(:straggler)]
}

test "a second move during the first keeps all three towers' packets in order" {
  var a = new_tower(), b = new_tower(), c = new_tower()
  at_a = a.attach(ann)
  send(edit a, at_a, [0, 1])
  at_b = set_off(ann, edit a, at_a, edit b)
  send(edit b, at_b, [2, 3])
  at_c = set_off(ann, edit b, at_b, edit c)
  c.wake(at_c, none)
  send(edit c, at_c, [4])
  b.receive_marker(at_b, :direct, at(0))
  expect carry(edit b, edit c) == ""

  a.receive_marker(at_a, :direct, at(0))
  loses_marker = each(false, true)
  expect carry(edit a, edit b, loses_marker: loses_marker) == "0 1 end"
  if loses_marker {
    expect carry(edit b, edit c, ms: 99) == "0 1" and drain(edit c, ms: 99) == [0, 1]
    expect carry(edit b, edit c, ms: 100) == "2 3 end" and drain(edit c, ms: 100) == [4]
    expect c.counts.stragglers == 2
  } else {
    expect carry(edit b, edit c) == "0 1 2 3 end" and drain(edit c) == [0, 1, 2, 3, 4]
  }
}

test "a middle stay that gets no traffic and neither marker still closes" {
  var b = new_tower(), c = new_tower()
  at_b = b.prepare_arrival(ann)
  _ = set_off(ann, edit b, at_b, edit c)
  b.finish_move(at_b, at(0))
  expect carry(edit b, edit c, ms: 100) == "" and b.next_deadline() == at(200)
  expect carry(edit b, edit c, ms: 200) == "end" and b.counts.marker_timeouts == 2
}

test "a phone that comes straight back has two stays, but one share" {
  var a = new_tower(share: 4), b = new_tower()
  first = a.attach(ann)
  send(edit a, first, [0, 1])
  at_b = set_off(ann, edit a, first, edit b)
  send(edit b, at_b, [2])
  second = set_off(ann, edit b, at_b, edit a)
  a.wake(second, none)
  expect send(edit a, second, [3, 4, 5]) == [:held, :held, :dropped(:over_share)]
  a.receive_marker(first, :direct, at(0))
  b.receive_marker(at_b, :direct, at(0))
  expect carry(edit a, edit b) == "0 1 end"

  // The backlog comes home to two vacant slots, so its third packet displaces a held one.
  expect carry(edit b, edit a) == "0 1 2 end" and drain(edit a) == [0, 1, 2, 4]
  expect a.counts.over_share == 2
}

test "calls that make no sense during a move, or without one, are refused" {
  var a = new_tower(), b = new_tower()
  at_a = a.attach(ann)
  expect a.finish_move(at_a, at(0)) fails :not_moving
  a.receive_marker(at_a, :direct, at(0))
  _ = set_off(ann, edit a, at_a, edit b)
  expect carry(edit a, edit b) == ""
  expect a.wake(at_a, none) fails :moving
  expect a.sleep(at_a) fails :moving
}
