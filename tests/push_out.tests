import handover { Address, Counts, Limits, StayId }
import ./helpers { at, new_tower, send, sleeper, wake_and_drain }

test "the fullest sleeping phone gives way to one that's awake, or the lowest of equals" {
  var tower = new_tower(slots: 6, share: 4, push_out: true)
  two = sleeper(edit tower, 2, [0, 1, 2, 3])
  one = sleeper(edit tower, 1, [0, 1])
  three = tower.attach(3)
  for sequence, (from_one, from_two) in [(0, 1), (0, 2), (1, 2)] {
    expect send(edit tower, three, [sequence]) == [:queued]
    expect tower.pushed_out(one) == from_one and tower.pushed_out(two) == from_two
  }

  expect wake_and_drain(edit tower, one) == [1]
  expect wake_and_drain(edit tower, two) == [2, 3]
  expect wake_and_drain(edit tower, three) == [0, 1, 2]
  expect [one, two, three].map(stay => tower.pushed_out(stay)) == [1, 2, 0]
  expect tower.counts == Counts { received: 9, delivered: 6, pushed_out: 3 }
  expect tower.counts.lost() == 3
}

test "push_out is off by default, and then sleeping phones keep the pool" {
  expect not Limits { slots: 6, share: 4, stays: 4, marker_timeout: 100ms }.push_out
  var tower = new_tower(slots: 6, share: 4, push_out: false)
  two = sleeper(edit tower, 2, [0, 1, 2, 3])
  _ = sleeper(edit tower, 1, [0, 1])
  three = tower.attach(3)
  expect send(edit tower, three, [0, 1, 2]).all(verdict => verdict == :dropped(:pool_full))
  expect tower.counts == Counts { received: 9, pool_full: 3 }
  expect tower.pushed_out(two) == 0
}

test "a sleeping phone takes only from one that has at least two packets more" {
  var tower = new_tower(slots: 5, share: 5, push_out: true)
  one = sleeper(edit tower, 1, [0, 1, 2, 3, 4])
  two = sleeper(edit tower, 2, [0, 1, 2])
  expect wake_and_drain(edit tower, one) == [2, 3, 4]
  expect wake_and_drain(edit tower, two) == [1, 2]
}

test "a sleeping phone doesn't take another's only packet" {
  var tower = new_tower(slots: 2, share: 2, push_out: true)
  _ = sleeper(edit tower, 1, [0])
  _ = sleeper(edit tower, 2, [0])
  three = sleeper(edit tower, 3, [])
  expect send(edit tower, three, [0]) == [:dropped(:pool_full)] and tower.counts.pushed_out == 0
}

test "at its share, a sleeping phone keeps its newest packets, and one that's awake its oldest" {
  var tower = new_tower(slots: 6, share: 3, push_out: true)
  one = sleeper(edit tower, 1, [0, 1, 2, 3, 4])
  expect send(edit tower, one, [0]) == [:dropped(:out_of_order)]
  expect tower.receive(one, :direct, 5, "123456789", at(0)) == :dropped(:too_large)
  two = tower.attach(2)
  expect send(edit tower, two, [0, 1, 2, 3]) == [:queued, :queued, :queued, :dropped(:over_share)]
  expect wake_and_drain(edit tower, one) == [2, 3, 4]
  expect wake_and_drain(edit tower, two) == [0, 1, 2]
  expect tower.counts.pushed_out == 2 and tower.counts.lost() == 4
}

test "a forwarded packet takes an idle stay's slot before a held packet's" {
  var tower = new_tower(slots: 5, share: 5, push_out: true)
  one = sleeper(edit tower, 1, [0])
  three = tower.attach(3)
  send(edit tower, three, [0])
  two = tower.prepare_arrival(2)
  send(edit tower, two, [10, 11, 12])
  expect send(edit tower, two, [5], :forwarded) == [:queued]
  expect tower.pushed_out(one) == 1 and tower.backlog(two)?.held == 3
  expect send(edit tower, two, [6], :forwarded) == [:queued]
  tower.receive_marker(two, :forwarded, at(0))
  expect wake_and_drain(edit tower, two) == [5, 6, 11, 12]
  expect wake_and_drain(edit tower, three) == [0]
  expect wake_and_drain(edit tower, one) == []
  expect tower.counts.pushed_out == 1 and tower.counts.pool_full == 1 and tower.counts.lost() == 2
}

test "a stay isn't idle during a move, is again once that's canceled, and isn't once it wakes" {
  var tower = new_tower(slots: 3, share: 3, push_out: true)
  one = sleeper(edit tower, 1, [0, 1, 2])
  tower.begin_move(one, Address { tower: 1, stay: one })
  expect tower.forward_next(at(0), (_, _) => {})
  two = tower.attach(2)
  expect send(edit tower, two, [0]) == [:dropped(:pool_full)]
  tower.cancel_move(one)
  expect send(edit tower, two, [1]) == [:queued]
  tower.wake(one, none)
  expect send(edit tower, two, [2]) == [:dropped(:pool_full)]
  expect wake_and_drain(edit tower, one) == [1, 2]
  expect wake_and_drain(edit tower, two) == [1]
}

test "an arrival becomes idle at its timeout, and its count goes when it closes" {
  var tower = new_tower(slots: 3, share: 3, stays: 2, push_out: true)
  one = tower.prepare_arrival(1)
  send(edit tower, one, [0], :forwarded)
  send(edit tower, one, [10, 11])
  two = tower.attach(2)
  expect send(edit tower, two, [0], ms: 99) == [:dropped(:pool_full)]
  expect send(edit tower, two, [1], ms: 100) == [:queued]
  expect wake_and_drain(edit tower, one) == [10, 11]
  expect wake_and_drain(edit tower, two) == [1]
  expect tower.pushed_out(one) == 1
  expect tower.pushed_out(StayId { ..one, start_number: 2 }) is none
  tower.detach(one)
  expect tower.pushed_out(one) is none
  again = tower.attach(1)
  expect tower.pushed_out(again) == 0 and tower.pushed_out(one) is none
}

test "new traffic that pushes a packet out is still held" {
  var tower = new_tower(slots: 2, share: 2, push_out: true)
  one = sleeper(edit tower, 1, [0, 1])
  two = tower.prepare_arrival(2)
  expect send(edit tower, two, [10, 11]) == [:held, :held]
  expect wake_and_drain(edit tower, two) == [] and tower.pushed_out(one) == 2
}

test "a phone's other stay gives way to a full pool, but never to a full share" {
  var tower = new_tower(slots: 4, share: 3, push_out: true)
  first = sleeper(edit tower, 1, [0, 1, 2])
  other = tower.attach(2)
  send(edit tower, other, [0])
  second = tower.attach(1)
  if each(false, true) { tower.sleep(second) }
  expect send(edit tower, second, [3]) == [:dropped(:over_share)] and tower.counts.pushed_out == 0

  send(edit tower, other, [1])
  expect send(edit tower, second, [4]) == [:queued]
  expect wake_and_drain(edit tower, first) == [2]
}

test "once the fullest stay has closed, the next fullest gives way" {
  var tower = new_tower(slots: 3, share: 3, stays: 2, push_out: true)
  one = sleeper(edit tower, 1, [0, 1])
  last = sleeper(edit tower, u64.max_value(), [0])
  tower.detach(one)
  two = tower.attach(2)
  expect send(edit tower, two, [0, 1, 2]) == [:queued, :queued, :queued]
  expect wake_and_drain(edit tower, two) == [0, 1, 2] and tower.pushed_out(last) == 1
}
