import ./helpers { ann, bob, drain, new_tower, send }

test "after a restart, a phone gets its own packets and nobody else's" {
  var before_restart = new_tower()
  var tower = new_tower(slots: 128, share: 128)
  stale = before_restart.attach(ann)
  stay = tower.attach(bob)
  hundred = List.filled_by(100, n => n)
  verdicts = send(edit tower, stale, [5000])
  send(edit tower, stay, hundred)
  expect drain(edit tower) == hundred and verdicts == [:dropped(:straggler)]
  expect tower.counts.received == 101 and tower.counts.delivered == 100
  expect tower.counts.stragglers == 1 and tower.counts.lost() == 1
}
