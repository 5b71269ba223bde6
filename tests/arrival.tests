import handover { Buffer, StayId }
import ./helpers { ann, at, bob, drain, new_tower, send }

fn arrive(edit tower: Buffer, phone: u64 = ann) -> StayId {
  stay = tower.prepare_arrival(phone)
  tower.wake(stay, none)
  stay
}

test "new traffic waits for the end marker, while forwarded packets go straight out" {
  var tower = new_tower()
  stay = tower.prepare_arrival(ann)
  send(edit tower, stay, [0], :forwarded)
  expect send(edit tower, stay, [3, 4]) == [:held, :held]
  expect drain(edit tower) == []
  tower.wake(stay, none)
  send(edit tower, stay, [1], :forwarded)
  expect drain(edit tower) == [0, 1] and tower.backlog(stay)?.held == 2
  send(edit tower, stay, [2], :forwarded)
  tower.receive_marker(stay, :forwarded, at(0))
  expect send(edit tower, stay, [5]) == [:queued]
  expect drain(edit tower) == [2, 3, 4, 5]
  expect tower.next_deadline() is none and tower.counts.lost() == 0
}

test "a lost marker holds new traffic for exactly the timeout, from the first new packet" {
  var tower = new_tower()
  stay = arrive(edit tower)
  send(edit tower, stay, [0], :forwarded, ms: 500)
  expect tower.next_deadline() is none
  send(edit tower, stay, [2], ms: 1000)
  send(edit tower, stay, [3], ms: 1050)
  send(edit tower, stay, [1], :forwarded, ms: 1099)
  expect tower.next_deadline() == at(1100)
  expect drain(edit tower, ms: 1099) == [0, 1]
  expect drain(edit tower, ms: 1100) == [2, 3] and tower.counts.marker_timeouts == 1
}

test "a straggler is lost, whether the marker or the timeout came before it" {
  var tower = new_tower()
  stay = arrive(edit tower)
  send(edit tower, stay, [5])
  ms = each(10, 100)
  if ms < 100 { tower.receive_marker(stay, :forwarded, at(ms)) }
  expect send(edit tower, stay, [4], :forwarded, ms) == [:dropped(:straggler)]
  tower.receive_marker(stay, :forwarded, at(ms))
  expect drain(edit tower, ms) == [5]
  expect tower.counts.stragglers == 1 and tower.counts.lost() == 1
}

test "a packet that comes by both routes is delivered once" {
  var tower = new_tower()
  stay = arrive(edit tower)
  send(edit tower, stay, [1], :forwarded)
  send(edit tower, stay, [1, 3])
  send(edit tower, stay, [1, 2, 3, 4], :forwarded)
  tower.receive_marker(stay, :forwarded, at(0))
  expect drain(edit tower) == [1, 2, 3] and tower.counts.out_of_order == 4
}

test "held traffic that fills the share doesn't shut out the backlog" {
  var tower = new_tower(share: 3)
  stay = arrive(edit tower)
  send(edit tower, stay, [10, 11, 12])
  for sequence in 0..10 {
    send(edit tower, stay, [sequence], :forwarded)
    expect tower.slots_used_by(ann) == 3 and drain(edit tower) == [sequence]
  }

  expect drain(edit tower, ms: 100) == [11, 12] and tower.counts.over_share == 1
}

test "each phone has its own deadline, and one that's closed has none" {
  var tower = new_tower()
  stays = [arrive(edit tower, ann), arrive(edit tower, bob), arrive(edit tower, 3)]
  for n, stay in stays { send(edit tower, stay, [n], ms: 10 * n) }
  tower.detach(stays[1])
  expect drain(edit tower, ms: 119) == [0] and tower.next_deadline() == at(120)
  expect drain(edit tower, ms: 120) == [2] and tower.slots_used() == 0
}

test "a stale time doesn't shorten a wait" {
  var tower = new_tower()
  stay = arrive(edit tower)
  tower.advance(at(500))
  send(edit tower, stay, [0], ms: 0)
  expect drain(edit tower, ms: 599) == [] and drain(edit tower, ms: 600) == [0]
}

test "with a timeout of 0, the first new packet ends the wait" {
  var tower = new_tower(slots: 8, share: 8, slot_size: 4, marker_timeout: 0s, push_out: true)
  stay = arrive(edit tower)
  expect send(edit tower, stay, [0], :forwarded) == [:queued]
  expect send(edit tower, stay, [2]) == [:held]
  expect send(edit tower, stay, [1], :forwarded) == [:dropped(:straggler)]
  expect drain(edit tower) == [0, 2] and tower.counts.marker_timeouts == 1
}

test "the first new packet starts the timeout, even if it's dropped" {
  var tower = new_tower(slots: 8, share: 8, slot_size: 4, push_out: true)
  stay = tower.prepare_arrival(ann)
  expect tower.receive(stay, :direct, 5, "12345", at(10)) == :dropped(:too_large)
  expect tower.next_deadline() == at(110)
  expect tower.cancel_arrival(stay) fails :too_late
  expect tower.receive(stay, :direct, 5, "1", at(50)) == :held
  expect tower.next_deadline() == at(110)
}
