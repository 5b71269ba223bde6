import ./handover { Limits }

// A listener that heard nothing would meet the claims on order too.
test "the proofs' listener hears all that its phone is sent, and nothing else" {
  limits = Limits { slots: 8, share: 4, stays: 2, marker_timeout: 100ms }
  var tower = Buffer.new(limits, start_number: 1)
  now = MonotonicTime.distant_past()
  stay = tower.prepare_arrival(7)
  other = tower.attach(8)
  calls: List<Call> = [
    :receive(other, :direct, 9, [], now),
    :receive(stay, :direct, 3, [], now),
    :receive(stay, :forwarded, 1, [], now),
    :receive(stay, :forwarded, 2, [], now),
    :cancel_move(stay),  // This is refused, and the rest carry on.
    :deliver_next(now),
    :deliver_next(now),
    :receive_marker(stay, :forwarded, now),
    :deliver_to(stay, now),
  ]

  expect arrive_and_listen(edit tower, 7, stay, 1, calls) == [2, 3]
}
