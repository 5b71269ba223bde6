import handover { Buffer }
import ./helpers { ann, at, drain, move, new_tower, send }

type LinkDown {}

// A send can fail even though the other tower got it.
type Outcome = sent | failed | failed_but_arrived

// Calls forward_next once, and says what it offered, as in "3", "end" or "nothing".
fn offer(edit from: Buffer, edit to: Buffer, outcome: Outcome, ms: Int = 0) -> Text {
  var offered = "nothing"
  has_sent = from.forward_next(at(ms), (address, forward) => {
    match forward {
      :packet(sequence, payload) => {
        expect payload.utf8() == "#{sequence}"
        offered = "{sequence}"
        if outcome is not :failed {
          to.receive(address.stay, :forwarded, sequence, payload, at(ms))
        }
      }
      :end_marker => {
        offered = "end"
        if outcome is not :failed { to.receive_marker(address.stay, :forwarded, at(ms)) }
      }
    }

    if outcome is not :sent { fail LinkDown {} }
  }) catch LinkDown(_) {
    return offered
  }

  expect outcome is :sent and has_sent == (offered != "nothing")
  offered
}

test "a packet or an end marker whose send fails is offered again" {
  var a = new_tower(start_number: 1), b = new_tower(start_number: 2)
  at_a = a.attach(ann)
  send(edit a, at_a, [0, 1, 2])
  at_b = move(edit a, at_a, edit b)
  a.receive_marker(at_a, :direct, at(0))
  b.wake(at_b, none)
  send(edit b, at_b, [3])

  failure = each(Outcome.failed, Outcome.failed_but_arrived)
  expect offer(edit a, edit b, :sent) == "0"
  expect offer(edit a, edit b, failure) == "1"
  expect offer(edit a, edit b, :sent) == "1"
  expect offer(edit a, edit b, :sent) == "2"
  expect offer(edit a, edit b, :failed) == "end" and a.backlog(at_a) is not none
  expect offer(edit a, edit b, :sent) == "end" and a.backlog(at_a) is none
  expect offer(edit a, edit b, :sent) == "nothing"

  expect drain(edit b) == [0, 1, 2, 3] and a.counts.handed_over == 3
  expect b.counts.out_of_order == Int(failure is :failed_but_arrived)
  for counts in [a.counts, b.counts] { expect counts.lost() == 0 and counts.marker_timeouts == 0 }
}
