import handover { Buffer }
import random
import ./helpers { LinkDown, ann, at, drain, move, new_tower, send }

// A send can fail even though the other tower got it.
type Outcome = sent | failed | failed_but_arrived

// Calls forward_next once, and says what it offered, as in "3", "end" or "nothing".
fn offer(edit from: Buffer, edit to: Buffer, outcome: Outcome, ms: Int = 0) -> Text {
  var offered = "nothing"
  has_sent = from.forward_next(at(ms), (address, forward) => {
    match forward {
      :packet(sequence, payload) => {
        expect payload.utf8() == "#{sequence}"
        offered = "{sequence}"
        if outcome is not :failed {
          to.receive(address.stay, :forwarded, sequence, payload, at(ms))
        }
      }
      :end_marker => {
        offered = "end"
        if outcome is not :failed { to.receive_marker(address.stay, :forwarded, at(ms)) }
      }
    }

    if outcome is not :sent { fail LinkDown {} }
  }) catch LinkDown(_) {
    return offered
  }

  // A failure has to reach the caller.
  expect has_sent == (offered != "nothing") and (outcome is :sent or not has_sent)
  offered
}

test "a packet or an end marker whose send fails is offered again" {
  var a = new_tower(start_number: 1), b = new_tower(start_number: 2)
  at_a = a.attach(ann)
  send(edit a, at_a, [0, 1, 2])
  at_b = move(edit a, at_a, edit b)
  a.receive_marker(at_a, :direct, at(0))
  b.wake(at_b, none)
  send(edit b, at_b, [3])

  failure = each(Outcome.failed, Outcome.failed_but_arrived)
  expect offer(edit a, edit b, :sent) == "0"
  expect offer(edit a, edit b, failure) == "1"
  expect offer(edit a, edit b, :sent) == "1"
  expect offer(edit a, edit b, :sent) == "2"
  expect offer(edit a, edit b, :failed) == "end" and a.backlog(at_a) is not none
  expect offer(edit a, edit b, :sent) == "end" and a.backlog(at_a) is none
  expect offer(edit a, edit b, :sent) == "nothing"

  expect drain(edit b) == [0, 1, 2, 3] and a.counts.handed_over == 3
  expect b.counts.out_of_order == Int(failure is :failed_but_arrived)
  for counts in [a.counts, b.counts] { expect counts.lost() == 0 and counts.marker_timeouts == 0 }
}

test "whichever sends fail, the rest carry every packet in order, and then the marker" (seed: u64) {
  var rng = random.new(seed), carried = List<Text>()
  var a = new_tower(start_number: 1), b = new_tower(start_number: 2)
  at_a = a.attach(ann)
  at_b = move(edit a, at_a, edit b)
  packets = List.filled_by(rng.below(9), n => n)
  switch_step = rng.below(12)

  // The packets and the gateway's marker come in while the link is unsound, and then it recovers.
  for step in 0..30 {
    if step < packets.size { send(edit a, at_a, [step]) }
    if step == packets.size { a.receive_marker(at_a, :direct, at(0)) }
    if step == switch_step { a.finish_move(at_a, at(0)) }
    outcome = if step < 20 { Outcome.all[rng.below(3)] } else { Outcome.sent }
    offered = offer(edit a, edit b, outcome)
    if outcome is :sent and offered != "nothing" { carried.push(offered) }
    expect (a.backlog(at_a) is none) == carried.has("end")
  }

  expect carried == packets.map(n => "{n}") + ["end"]
  b.wake(at_b, none)
  expect drain(edit b) == packets and a.counts.handed_over == packets.size
  expect a.counts.lost() == 0 and b.counts.lost() == 0
}
