import handover { Address, Backlog, Buffer }
import random
import ./helpers { LinkDown, ann, at, bob, drain, new_tower, send, set_off }

// A send can fail even though the other tower got it.
type Outcome = sent | failed | failed_but_arrived

// Calls forward_next once, and says what it offered, as in "3", "end" or "nothing".
fn offer(edit from: Buffer, edit to: Buffer, outcome: Outcome, ms: Int = 0) -> Text {
  var offered = "nothing"
  has_sent = from.forward_next(at(ms), (address, forward) => {
    match forward {
      :packet(sequence, payload) => {
        expect payload.utf8() == "#{sequence}"
        offered = "{sequence}"
        if outcome is not :failed {
          to.receive(address.stay, :forwarded, sequence, payload, at(ms))
        }
      }
      :end_marker => {
        offered = "end"
        if outcome is not :failed { to.receive_marker(address.stay, :forwarded, at(ms)) }
      }
    }

    if outcome is not :sent { fail LinkDown {} }
  }) catch LinkDown(_) {
    return offered
  }

  // A failure has to reach the caller.
  expect has_sent == (offered != "nothing") and (outcome is :sent or not has_sent)
  offered
}

test "a packet or an end marker whose send fails is offered again" {
  var a = new_tower(start_number: 1), b = new_tower(start_number: 2)
  at_a = a.attach(ann)
  send(edit a, at_a, [0, 1, 2])
  at_b = set_off(ann, edit a, at_a, edit b)
  a.receive_marker(at_a, :direct, at(0))
  b.wake(at_b, none)
  send(edit b, at_b, [3])

  failure = each(Outcome.failed, Outcome.failed_but_arrived)
  expect offer(edit a, edit b, :sent) == "0"
  expect offer(edit a, edit b, failure) == "1"
  expect offer(edit a, edit b, :sent) == "1"
  expect offer(edit a, edit b, :sent) == "2"
  expect offer(edit a, edit b, :failed) == "end" and a.backlog(at_a) is not none
  expect offer(edit a, edit b, :sent) == "end" and a.backlog(at_a) is none
  expect offer(edit a, edit b, :sent) == "nothing"

  expect drain(edit b) == [0, 1, 2, 3] and a.counts.handed_over == 3
  expect b.counts.out_of_order == Int(failure is :failed_but_arrived)
  for counts in [a.counts, b.counts] { expect counts.lost() == 0 and counts.marker_timeouts == 0 }
}

test "a packet whose send failed is still there when the move is canceled or finished" {
  var a = new_tower(start_number: 1), b = new_tower(start_number: 2)
  at_a = a.attach(ann)
  send(edit a, at_a, [0, 1, 2])
  _ = set_off(ann, edit a, at_a, edit b)
  expect offer(edit a, edit b, :sent) == "0" and offer(edit a, edit b, :failed) == "1"
  expect a.backlog(at_a) == Backlog { ready: 2, held: 0, forwarded: 1 }

  is_canceled = each(false, true)
  if is_canceled {
    a.cancel_move(at_a)
    a.wake(at_a, none)
    expect drain(edit a) == [0, 1, 2]
  } else {
    a.finish_move(at_a, at(0))
    expect a.counts.handed_over == 1 and a.slots_used_by(ann) == 2

    // These would write over packet 1 if its slot had been freed.
    other = a.attach(bob)
    send(edit a, other, [10, 11, 12])
    expect offer(edit a, edit b, :sent) == "1"
  }
}

test "a dead link doesn't hold up other stays, and detach gives up on it" {
  var a = new_tower(start_number: 1), b = new_tower(start_number: 2)
  stays = [a.attach(7), a.attach(8)]
  for n, stay in stays {
    send(edit a, stay, [0, 1])

    // Each phone moves to the tower with its own number.
    a.begin_move(stay, Address { tower: u32(7 + n), stay: b.prepare_arrival(u64(7 + n)) })
    a.receive_marker(stay, :direct, at(0))
  }

  var offered = List<Text>()
  for _ in 0..6 {
    _ = a.forward_next(at(0), (to, forward) => {
      offered.push(if forward is :packet(n, _) { "{to.tower}'s {n}" } else { "{to.tower}'s end" })
      if to.tower == 7 { fail LinkDown {} }
    }) catch LinkDown(_) {}
  }

  expect offered == ["7's 0", "8's 0", "7's 0", "8's 1", "7's 0", "8's end"]
  a.detach(stays[0])
  expect a.counts.handed_over == 2 and a.counts.discarded == 2 and a.counts.lost() == 2
  expect a.slots_used() == 0 and offer(edit a, edit b, :sent) == "nothing"
}

test "there's no limit on tries, and neither tower's deadline moves" {
  var a = new_tower(share: 1, start_number: 1), b = new_tower(start_number: 2)
  at_a = a.attach(ann)
  send(edit a, at_a, [0])
  at_b = set_off(ann, edit a, at_a, edit b)
  a.finish_move(at_a, at(0))
  send(edit b, at_b, [2])
  for ms in 0..1000 {
    expect offer(edit a, edit b, :failed, ms) == "0"
    expect a.next_deadline() == if ms < 100 { at(100) } else { none }
  }

  expect send(edit a, at_a, [1], ms: 1000) == [:dropped(:over_share)]
  expect offer(edit a, edit b, :sent, ms: 1000) == "0" and b.counts.stragglers == 1
  expect offer(edit a, edit b, :sent, ms: 1000) == "end"
}

test "whichever sends fail, the rest carry every packet in order, and then the marker" (seed: u64) {
  var rng = random.new(seed), carried = List<Text>()
  var a = new_tower(start_number: 1), b = new_tower(start_number: 2)
  at_a = a.attach(ann)
  at_b = set_off(ann, edit a, at_a, edit b)
  packets = List.filled_by(rng.below(9), n => n)
  switch_step = rng.below(12)

  // The packets and the gateway's marker come in while the link is unsound, and then it recovers.
  for step in 0..30 {
    if step < packets.size { send(edit a, at_a, [step]) }
    if step == packets.size { a.receive_marker(at_a, :direct, at(0)) }
    if step == switch_step { a.finish_move(at_a, at(0)) }
    outcome = if step < 20 { Outcome.all[rng.below(3)] } else { Outcome.sent }
    offered = offer(edit a, edit b, outcome)
    if outcome is :sent and offered != "nothing" { carried.push(offered) }
    expect (a.backlog(at_a) is none) == carried.has("end")
  }

  expect carried == packets.map(n => "{n}") + ["end"]
  b.wake(at_b, none)
  expect drain(edit b) == packets and a.counts.handed_over == packets.size
  expect a.counts.lost() == 0 and b.counts.lost() == 0
}
