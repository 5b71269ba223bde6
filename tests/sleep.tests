import handover { Backlog, StayId }
import ./helpers { ann, at, bob, drain, new_tower, send }

test "a sleeping phone's packets wait for it, in order" {
  var tower = new_tower()
  stay = tower.attach(ann)
  send(edit tower, stay, [0])
  tower.sleep(stay)
  send(edit tower, stay, [1, 5])
  expect drain(edit tower) == [] and not tower.deliver_to(stay, at(0), _ => {})
  expect tower.backlog(stay)?.ready == 3
  tower.wake(stay, none)
  expect drain(edit tower) == [0, 1, 5] and tower.slots_used() == 0
}

test "repeats and overtaken packets are dropped" {
  var tower = new_tower()
  stay = tower.attach(ann)
  send(edit tower, stay, [0, 0, 2, 1])
  expect drain(edit tower) == [0, 2]
  expect send(edit tower, stay, [2]) == [:dropped(:out_of_order)]
  expect tower.counts.out_of_order == 3
}

test "a phone isn't sent what it says it has, nor anything again if it forgets" {
  var tower = new_tower()
  stay = tower.attach(ann)
  send(edit tower, stay, [0, 1, 2])
  tower.wake(stay, 1)
  expect drain(edit tower) == [2] and tower.counts.already_received == 2

  second = tower.attach(ann)
  tower.wake(second, 0)
  send(edit tower, second, [1, 2, 3])
  expect drain(edit tower) == [3]
}

test "an unreachable phone stops at its share, and leaves the rest to others" {
  var tower = new_tower(slots: 5, share: 3)
  lost = tower.attach(ann)
  other = tower.attach(bob)
  tower.sleep(lost)
  send(edit tower, lost, List.filled_by(100, n => n))
  expect tower.slots_used_by(ann) == 3 and tower.counts.over_share == 97
  expect send(edit tower, other, [10, 11, 12]) == [:queued, :queued, :dropped(:pool_full)]
  expect drain(edit tower) == [10, 11]
  tower.wake(lost, none)
  expect drain(edit tower) == [0, 1, 2] and tower.counts.lost() == 98
}

test "phones take turns, unless the scheduler picks one" {
  var tower = new_tower()
  first = tower.attach(ann)
  second = tower.attach(bob)
  send(edit tower, first, [0, 1, 2])
  send(edit tower, second, [10, 11, 12])
  expect tower.deliver_to(second, at(0), packet => { expect packet.phone == bob })
  expect drain(edit tower) == [0, 11, 1, 12, 2]
}

test "a payload may be empty or fill its slot, and the numbers may go to the top" {
  var tower = new_tower()
  stay = tower.attach(ann)
  expect tower.receive(stay, :direct, 0, "", at(0)) == :queued
  expect tower.receive(stay, :direct, 1, "123456789", at(0)) == :dropped(:too_large)
  expect tower.receive(stay, :direct, Int.max_value(), "12345678", at(0)) == :queued
  expect tower.deliver_next(at(0), packet => { expect packet.payload.is_empty() })
  expect tower.deliver_next(at(0), packet => { expect packet.payload.utf8() == "12345678" })
}

test "a closed stay's id never reaches the phone that takes its place" {
  var tower = new_tower()
  gone = tower.attach(ann)
  for phone in 0..3 { _ = tower.attach(u64(phone)) }
  expect tower.attach(bob) fails :too_many_stays
  send(edit tower, gone, [0, 1])
  tower.detach(gone)
  expect tower.slots_used() == 0 and tower.counts.discarded == 2
  expect tower.attach(bob).index == gone.index

  stale = each(gone, StayId { ..gone, index: 4 })
  expect send(edit tower, stale, [2]) == [:dropped(:straggler)]
  expect tower.sleep(stale) fails :unknown_stay
  expect tower.backlog(stale) is none and drain(edit tower) == []
}

test "a tower forgets a phone with its last stay, unless the phone says what it has had" {
  var tower = new_tower()
  first = tower.attach(ann)
  send(edit tower, first, [0, 1])
  expect drain(edit tower) == [0, 1]
  tower.detach(first)

  second = tower.attach(ann)
  starts_over = each(false, true)
  if not starts_over { tower.wake(second, 1) }
  send(edit tower, second, [0, 1, 2])
  expected: List<Int> = if starts_over { [0, 1, 2] } else { [2] }
  expect drain(edit tower) == expected
}
