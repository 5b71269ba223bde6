import handover { Buffer, Limits, StayId }
import ./helpers { ann, bob, drain, new_tower, send }

test "after a restart, a phone gets its own packets and nobody else's" {
  var before_restart = new_tower(start_number: 1)
  var tower = new_tower(slots: 128, share: 128, start_number: 2)
  stale = before_restart.attach(ann)
  stay = tower.attach(bob)
  hundred = List.filled_by(100, n => n)
  verdicts = send(edit tower, stale, [5000])
  send(edit tower, stay, hundred)
  expect drain(edit tower) == hundred and verdicts == [:dropped(:straggler)]
  expect tower.counts.received == 101 and tower.counts.delivered == 100
  expect tower.counts.stragglers == 1 and tower.counts.lost() == 1
}

test "buffers with different start numbers never give out the same id" {
  limits = Limits { slots: 1, share: 1, stays: 1, marker_timeout: 100ms }
  var ids = Set<StayId>()
  for start_number in [u64(0), 1, 1 << 32, u64.max_value()] {
    var tower = Buffer.new(limits, start_number)
    for _ in 0..1000 {
      id = tower.attach(ann)
      ids.add(id)
      tower.detach(id)
    }
  }

  expect ids.size == 4000
}
