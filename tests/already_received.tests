// A canceled move is forwarded again from the start, so a tower can be given packets that the phone
// got at the tower that it turned away from.

import random
import ./helpers { ann, at, drain, new_tower, send }

test "a forwarded packet that the phone already has doesn't displace a held one" {
  var tower = new_tower(share: 3)
  stay = tower.prepare_arrival(ann)
  tower.wake(stay, 1)
  send(edit tower, stay, [2, 3, 4])
  send(edit tower, stay, [0, 1], :forwarded)
  tower.receive_marker(stay, :forwarded, at(0))
  expect drain(edit tower) == [2, 3, 4]
  expect tower.counts.already_received == 2 and tower.counts.lost() == 0
}

test "a backlog that the phone turns out to have doesn't fill its share while it sleeps" {
  var tower = new_tower(share: 3)
  stay = tower.prepare_arrival(ann)
  send(edit tower, stay, [0, 1], :forwarded)
  tower.receive_marker(stay, :forwarded, at(0))
  tower.wake(stay, 1)
  tower.sleep(stay)
  send(edit tower, stay, [2, 3, 4])
  tower.wake(stay, 1)
  expect drain(edit tower) == [2, 3, 4]
  expect tower.counts.already_received == 2 and tower.counts.lost() == 0
}

const share = 4

test "a phone gets all that it lacks if that fits its share, whatever else it's sent" (seed: u64) {
  var rng = random.new(seed), tower = new_tower(slots: each(share, 2 * share), share: share)
  stay = tower.prepare_arrival(ann)
  last = rng.below(10)
  lacking = List.filled_by(share, n => last + 1 + n)

  // Some of what the phone has gets to the tower before the phone can say so.
  early = rng.below(last + 2)
  send(edit tower, stay, List.filled_by(early, n => n), :forwarded)
  tower.wake(stay, last)
  if rng.chance(0.5) { tower.sleep(stay) }

  // The gateway switches anywhere in the rest, and the two streams mingle.
  end = last + 1 + share
  switch = early + rng.below(end - early + 1)
  var forwarded = early, direct = switch
  while forwarded < switch or direct < end {
    if direct == end or (forwarded < switch and rng.chance(0.5)) {
      send(edit tower, stay, [forwarded], :forwarded)
      forwarded += 1
    } else {
      send(edit tower, stay, [direct])
      direct += 1
    }
  }

  tower.receive_marker(stay, :forwarded, at(0))
  tower.wake(stay, last)
  expect drain(edit tower) == lacking
}
