// Rules about what a tower passes to its caller, and about any series of calls. A method can't make
// claims about its own callback, so these functions call the real ones and record what comes out.
// The file is only here for its proofs, and the package's users can't import it.

import ./handover { Address, Buffer, Delivery, Forward, Refusal, Route, Sequence, StayId, Verdict }

pub data Heard { phone: u64, sequence: Sequence }

fn Heard.new(packet: Delivery) -> Heard { Heard { phone: packet.phone, sequence: packet.sequence } }

// Returns all that the tower transmits.
pub fn deliver_next(edit tower: Buffer, now: MonotonicTime) -> List<Heard> {
  claim is_in_order(old tower, result, tower)

  var heard = List<Heard>()
  _ = tower.deliver_next(now, packet => heard.push(Heard(packet)))
  heard
}

pub fn deliver_to(edit tower: Buffer, id: StayId, now: MonotonicTime) -> List<Heard> {
  claim is_in_order(old tower, result, tower)

  var heard = List<Heard>()
  _ = tower.deliver_to(id, now, packet => heard.push(Heard(packet)))
  heard
}

// At most one packet goes out, and it's counted. It's later than its phone's last one, and takes
// that one's place. No other phone's last number changes.
spec fn is_in_order(before: Buffer, heard: [Heard], tower: Buffer) -> Bool {
  heard.size <= 1
    and tower.counts.delivered == before.counts.delivered + heard.size
    and every phone: u64 {
      if heard.first() is some(packet) and packet.phone == phone {
        before.last_received(phone) is some(last)
          and last < packet.sequence
          and tower.last_received(phone) == packet.sequence
      } else {
        tower.last_received(phone) == before.last_received(phone)
      }
    }
}

// An end marker has no number.
pub data Offer { to: Address, sequence: Int?, payload: List<u8> }

fn Offer.new(to: Address, forward: Forward) -> Offer {
  match forward {
    :packet(sequence, payload) => Offer { to, sequence, payload }
    :end_marker => Offer { to, sequence: none, payload: [] }
  }
}

type LinkDown {}

// Returns all that the tower offers to its link. If the link is down, the send fails.
pub fn forward_next(edit tower: Buffer, now: MonotonicTime, is_link_up: Bool) -> List<Offer> {
  spec before = (old tower).advanced_to(now)

  claim result.size == Int(before.has_turn_to_forward())
  claim every offer in result {
    before.is_next_to_forward(offer.to, offer.sequence, offer.payload)
  }

  // Only a send that succeeds takes a packet from a stay, or closes one.
  claim if result.is_empty() {
    tower.differs_only_in_counts(before)
  } else if is_link_up {
    tower.has_forwarded_one(before)
  } else {
    tower.has_only_used_turn(before)
  }

  var offers = List<Offer>()
  _ = tower.forward_next(now, (to, forward) => {
    offers.push(Offer(to, forward))
    if not is_link_up { fail LinkDown {} }
  }) catch LinkDown(_) {}

  offers
}

// A stay may become idle as its wait runs out, so these rules start from once the time has passed.
pub fn receive(
  edit tower: Buffer,
  id: StayId,
  route: Route,
  sequence: Sequence,
  payload: [u8],
  now: MonotonicTime,
) -> Verdict {
  spec before = (old tower).advanced_to(now)

  // A stay that isn't idle loses nothing to a full pool while an idle one could give way.
  claim if before.is_current(id) { tower.has_spared_active_stay(before, id.index, result) }

  // Nothing is lost as over a share while the phone has some of its own left.
  claim tower.has_honored_share(before, id.index, result)

  // Only an idle stay has a packet pushed out, and just one goes for a packet that's taken in.
  claim tower.has_traded_at_most_one(before, id.index, result)
  claim every other in 0..tower.limits.stays {
    tower.has_only_given_way(before, other, to: id.index)
  }

  tower.receive(id, route, sequence, payload, now)
}

// There's a case for each method that changes a Buffer.
pub type Call =
  | attach(u64)
  | prepare_arrival(u64)
  | detach(StayId)
  | sleep(StayId)
  | wake(StayId, Sequence?)
  | begin_move(StayId, Address)
  | finish_move(StayId, MonotonicTime)
  | finish_arrival(StayId, MonotonicTime)
  | cancel_move(StayId)
  | cancel_arrival(StayId)
  | set_share(u64, u32)
  | receive(StayId, Route, Sequence, List<u8>, MonotonicTime)
  | receive_marker(StayId, Route, MonotonicTime)
  | advance(MonotonicTime)
  | deliver_next(MonotonicTime)
  | deliver_to(StayId, MonotonicTime)
  | forward_next(MonotonicTime, Bool)  // Whether the send succeeds.

// The stay that a call is addressed to, if any, and the time that it gives, if any.
spec fn Call.address(self) -> (StayId, MonotonicTime?)? {
  match self {
    :detach(id) | :sleep(id) | :wake(id, _) => (id, none)
    :begin_move(id, _) | :cancel_move(id) | :cancel_arrival(id) => (id, none)
    :receive(id, _, _, _, now) | :receive_marker(id, _, now) => (id, now)
    :finish_move(id, now) | :finish_arrival(id, now) | :deliver_to(id, now) => (id, now)
    :attach(_) | :prepare_arrival(_) | :set_share(_, _) => none
    :advance(_) | :deliver_next(_) | :forward_next(_, _) => none
  }
}

// Makes any calls at all, for as long as the phone has a stay at the tower, and returns the numbers
// of the packets that it's sent.
pub fn listen(edit tower: Buffer, phone: u64, calls: [Call]) -> List<Sequence> {
  // It never gets a packet twice or out of order, nor one that it had before.
  claim every j in 0..result.size {
    every i in 0..j { result[i] < result[j] }
  }

  claim every sequence in result {
    (old tower).last_received(phone) is some(last) and last < sequence
  }

  var heard = List<Sequence>()
  first = tower.last_received(phone) else return heard
  for call in calls {
    // What's been heard stays in order, since none of it is past the phone's last number.
    invariant every j in 0..heard.size {
      every i in 0..j { heard[i] < heard[j] }
    }

    invariant tower.last_received(phone) is some(last)
      and first <= last
      and every sequence in heard { first < sequence <= last }

    sent = make(edit tower, call) catch _ { none }
    if sent is some(packet) and packet.phone == phone { heard.push(packet.sequence) }
    if tower.last_received(phone) is none { break }
  }

  heard
}

// The same, for a phone that arrives from another tower, and says which packet it got last.
pub fn arrive_and_listen(
  edit tower: Buffer,
  phone: u64,
  id: StayId,
  last: Sequence,
  calls: [Call],
) -> List<Sequence> fails Refusal {
  claim if succeeds and (old tower).is_stay_of(id, phone) {
    every sequence in result { last < sequence }
  }

  tower.wake(id, last)
  listen(edit tower, phone, calls)
}

// Tells the tower that the gateway has switched to a stay, makes any calls at all for as long as
// that stay is open, and then lets a later time come.
pub fn tell_and_wait(
  edit tower: Buffer,
  id: StayId,
  now: MonotonicTime,
  calls: [Call],
  later: MonotonicTime,
) {
  spec limit = (old tower).timeout_from(now)

  // The stay waits at most one timeout more for the old tower's marker.
  claim if later >= limit { not tower.is_waiting(id) }

  tower.finish_arrival(id, now)
  for call in calls {
    invariant tower.ends_wait_by(id, limit)

    if tower.backlog(id) is none { break }
    _ = make(edit tower, call) catch _ { none }
  }

  tower.advance(later)
}

// Returns the packet that the call transmitted, if there was one.
fn make(edit tower: Buffer, call: Call) -> Heard? fails Refusal {
  claim every phone: u64 {
    if (old tower).last_received(phone) is some(before)
        and tower.last_received(phone) is some(last) {
      before <= last
    }
  }

  claim if succeeds and result is some(packet) {
    (old tower).last_received(packet.phone) is some(last)
      and last < packet.sequence
      and tower.last_received(packet.phone) == packet.sequence
  }

  claim tower.has_prolonged_no_wait(old tower)

  // A call that's addressed to a buffer with another start number transmits nothing, and changes no
  // stay. Time still passes.
  claim if call.address() is some((id, time)) and id.start_number != old tower.start_number {
    (fails or result is none)
      and tower.differs_only_in_counts(
        if time is some(now) { (old tower).advanced_to(now) } else { old tower }
      )
  }

  match call {
    :attach(phone) => _ = tower.attach(phone)
    :prepare_arrival(phone) => _ = tower.prepare_arrival(phone)
    :detach(id) => tower.detach(id)
    :sleep(id) => tower.sleep(id)
    :wake(id, last) => tower.wake(id, last)
    :begin_move(id, to) => tower.begin_move(id, to)
    :finish_move(id, now) => tower.finish_move(id, now)
    :finish_arrival(id, now) => tower.finish_arrival(id, now)
    :cancel_move(id) => tower.cancel_move(id)
    :cancel_arrival(id) => tower.cancel_arrival(id)
    :set_share(phone, share) => tower.set_share(phone, share)
    :receive(id, route, sequence, payload, now) => tower.receive(id, route, sequence, payload, now)
    :receive_marker(id, route, now) => tower.receive_marker(id, route, now)
    :advance(now) => tower.advance(now)
    :deliver_next(now) => return deliver_next(edit tower, now).first()
    :deliver_to(id, now) => return deliver_to(edit tower, id, now).first()
    :forward_next(now, is_link_up) => _ = forward_next(edit tower, now, is_link_up)
  }

  none
}
