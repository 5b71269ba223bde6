import handover { Address, Backlog, Counts }
import ./helpers { ann, at, carry, new_tower, send, set_off, sleeper, wake_and_drain }

test "a phone's share can be above or below the one in the limits" {
  var tower = new_tower(slots: 8, share: 3)
  one = tower.attach(1)
  two = tower.attach(2)
  three = tower.attach(3)
  tower.set_share(1, 4)
  tower.set_share(2, 1)
  expect tower.share_of(1) == 4 and tower.share_of(2) == 1 and tower.share_of(3) == 3
  for stay in [one, two, three] { send(edit tower, stay, [0, 1, 2, 3, 4]) }
  expect wake_and_drain(edit tower, one) == [0, 1, 2, 3]
  expect wake_and_drain(edit tower, two) == [0]
  expect wake_and_drain(edit tower, three) == [0, 1, 2]
  expect tower.counts == Counts { received: 15, delivered: 8, over_share: 7 }
}

test "a share takes effect at once, and can be set again" {
  var tower = new_tower(slots: 8, share: 3)
  stay = sleeper(edit tower, 1, [0, 1, 2])
  expect send(edit tower, stay, [3]) == [:dropped(:over_share)]
  tower.set_share(1, 5)
  expect send(edit tower, stay, [4, 5, 6]) == [:queued, :queued, :dropped(:over_share)]
  expect wake_and_drain(edit tower, stay) == [0, 1, 2, 4, 5]
  tower.set_share(1, 1)
  expect send(edit tower, stay, [7, 8]) == [:queued, :dropped(:over_share)]
}

test "a share is refused for a phone with no stay, or else if it's out of range" {
  var tower = new_tower(slots: 8, share: 3)
  _ = tower.attach(1)
  tower.set_share(1, 8)
  expect tower.set_share(1, each(0, 9, u32.max_value())) fails :share_out_of_range
  expect tower.share_of(1) == 8
  expect tower.set_share(2, each(4, 0)) fails :unknown_phone
  expect tower.share_of(2) is none
  _ = tower.attach(2)
  expect tower.share_of(2) == 3
}

test "a share covers all of a phone's stays, and is forgotten with the last" {
  var tower = new_tower(slots: 8, share: 3)
  first = tower.attach(1)
  tower.set_share(1, 4)
  send(edit tower, first, [0, 1])
  second = tower.prepare_arrival(1)
  expect send(edit tower, second, [10, 11, 12]) == [:held, :held, :dropped(:over_share)]
  tower.detach(first)
  expect tower.share_of(1) == 4
  tower.detach(second)
  expect tower.share_of(1) is none
  _ = tower.attach(2)
  _ = tower.attach(1)
  expect tower.share_of(2) == 3 and tower.share_of(1) == 3
}

test "a forwarded packet takes a held one's slot once the phone's own share is full" {
  var tower = new_tower(slots: 8, share: 3)
  stay = tower.prepare_arrival(1)
  tower.set_share(1, 5)
  expect send(edit tower, stay, [10, 11, 12, 13]).all(verdict => verdict is :held)
  expect send(edit tower, stay, [0], :forwarded) == [:queued] and tower.backlog(stay)?.held == 4
  expect send(edit tower, stay, [1], :forwarded) == [:queued] and tower.backlog(stay)?.held == 3
  tower.receive_marker(stay, :forwarded, at(0))
  expect wake_and_drain(edit tower, stay) == [0, 1, 11, 12, 13]
  expect tower.counts == Counts { received: 6, delivered: 5, over_share: 1 }
}

test "pushing out goes by each phone's own share, and a large one reserves nothing" {
  var tower = new_tower(slots: 8, share: 3, push_out: true)
  one = sleeper(edit tower, 1, [])
  two = sleeper(edit tower, 2, [])
  three = tower.attach(3)
  tower.set_share(1, 8)
  tower.set_share(2, 2)
  send(edit tower, one, [0, 1, 2, 3, 4])
  send(edit tower, two, [0, 1, 2, 3])
  expect tower.pushed_out(one) == 0 and tower.pushed_out(two) == 2
  send(edit tower, three, [0, 1, 2])
  expect wake_and_drain(edit tower, one) == [2, 3, 4]
  expect wake_and_drain(edit tower, two) == [2, 3]
  expect wake_and_drain(edit tower, three) == [0, 1, 2]
  expect tower.counts == Counts { received: 12, delivered: 8, pushed_out: 4 }
}

test "a share doesn't travel with a move, and outlasts one that's canceled" {
  var a = new_tower(slots: 8, share: 3), b = new_tower(slots: 8, share: 3)
  at_a = a.attach(ann)
  at_b = set_off(ann, edit a, at_a, edit b)
  a.set_share(ann, 5)
  expect b.share_of(ann) == 3
  send(edit a, at_a, [0, 1, 2, 3, 4])
  expect carry(edit a, edit b) == "0 1 2 3 4"
  expect b.backlog(at_b)?.ready == 3 and b.counts == Counts { received: 5, over_share: 2 }
  a.cancel_move(at_a)
  b.cancel_arrival(at_b)
  expect a.share_of(ann) == 5 and b.share_of(ann) is none
  expect wake_and_drain(edit a, at_a) == [0, 1, 2, 3, 4]
}

test "a share can be lowered to what the phone is using, but no further until that falls" {
  var tower = new_tower(slots: 8, share: 3, push_out: each(false, true))
  stay = sleeper(edit tower, 1, [0, 1])
  expect tower.set_share(1, 0) fails :share_out_of_range
  expect tower.set_share(1, 1) fails :share_below_use
  expect tower.share_of(1) == 3
  tower.set_share(1, 2)
  expect tower.share_of(1) == 2 and tower.counts == Counts { received: 2 }
  expect wake_and_drain(edit tower, stay) == [0, 1]
  expect tower.set_share(1, 1) succeeds
}

test "what a phone is using includes the held and forwarded packets of all its stays" {
  var tower = new_tower(slots: 8, share: 3)
  first = sleeper(edit tower, 1, [0, 1])
  tower.begin_move(first, Address { tower: 1, stay: first })
  expect tower.forward_next(at(0), (_, _) => {})
  expect tower.backlog(first) == Backlog { ready: 1, held: 0, forwarded: 1 }
  second = tower.prepare_arrival(1)
  expect send(edit tower, second, [10]) == [:held]
  expect tower.set_share(1, 2) fails :share_below_use
}
