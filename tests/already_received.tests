// A canceled move is forwarded again from the start, so a tower can be given packets that the phone
// got at the tower that it turned away from.

import ./helpers { ann, at, drain, new_tower, send }

test "a forwarded packet that the phone already has doesn't displace a held one" {
  var tower = new_tower(share: 3)
  stay = tower.prepare_arrival(ann)
  tower.wake(stay, 1)
  send(edit tower, stay, [2, 3, 4])
  send(edit tower, stay, [0, 1], :forwarded)
  tower.receive_marker(stay, :forwarded, at(0))
  expect drain(edit tower) == [2, 3, 4]
  expect tower.counts.already_received == 2 and tower.counts.lost() == 0
}

test "a backlog that the phone turns out to have doesn't fill its share while it sleeps" {
  var tower = new_tower(share: 3)
  stay = tower.prepare_arrival(ann)
  send(edit tower, stay, [0, 1], :forwarded)
  tower.receive_marker(stay, :forwarded, at(0))
  tower.wake(stay, 1)
  tower.sleep(stay)
  send(edit tower, stay, [2, 3, 4])
  tower.wake(stay, 1)
  expect drain(edit tower) == [2, 3, 4]
  expect tower.counts.already_received == 2 and tower.counts.lost() == 0
}
