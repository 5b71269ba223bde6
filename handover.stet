// A tower's buffer for packets that are on their way to phones.
//
// Each tower has a Buffer, and each visit of a phone to a tower is a *stay*. Packets are addressed
// to a stay, as they are to a tunnel in GTP. The buffer does no input or output: the caller passes
// in what arrives and the time, and asks what to send.
//
// A stay merges two streams. First come the packets that the phone's last tower forwards, and then
// the new ones that the gateway sends directly. Each stream ends with an end marker.
//
// Besides making the calls here, a caller can read a Buffer's limits, start_number and counts.

pub module

// The type Buffer with its claims, and the workings behind the calls.
part buffer/state, buffer/stays, buffer/timers, buffer/admission, buffer/push_out, buffer/sending

// The spec functions that the claims are written in.
part buffer/terms/stays, buffer/terms/holding, buffer/terms/admission, buffer/terms/order
part buffer/terms/shares, buffer/terms/push_out, buffer/terms/forwarding

import ./counts { add_drop }
import ./phones { Account, Phones, no_packet }
import ./storage/pool { Chain, Pool }
import ./storage/queue { Queue }
import ./storage/ranking { Entry, Ranking }

pub type Counts = counts.Counts
pub type Drop = counts.Drop

// The gateway numbers each phone's packets in rising order. Gaps are allowed, but the numbers can't
// wrap around or start over while the phone has a stay.
pub type Sequence = pool.Sequence

pub data Limits {
  slots: u32,             // How many packets the pool holds.
  slot_size: u32 = 1500,  // The most bytes in a packet.
  share: u32,             // The most slots that one phone may use, unless set_share says otherwise.
  stays: u32,             // The most stays that may be open at once.

  // The longest that a stay waits for an end marker.
  marker_timeout: Duration,

  // Whether a packet that finds no room may take the slot of an idle stay's oldest. A stay is idle
  // while its phone is asleep there, and it's neither waiting for an end marker nor moving.
  push_out: Bool = false,
} where 1 <= share <= slots and marker_timeout >= 0s

// Names a stay in the buffer that opened it. Once that stay closes, its id doesn't name a later
// one. Buffers with different start numbers never give out the same id.
pub data StayId { start_number: u64, index: u32, generation: u32 }

// A stay at some tower. The caller chooses the towers' numbers, and the buffer only repeats them.
pub data Address { tower: u32, stay: StayId }

// Whether something came straight from the gateway, or through the phone's last tower.
pub type Route = direct | forwarded

// A packet that's held is new traffic, which is waiting for the end marker.
pub type Verdict = queued | held | dropped(Drop)

// A packet to put on the air. The payload is borrowed from the pool.
pub data Delivery { phone: u64, sequence: Sequence, payload: [u8] }

// Something to send to a phone's next tower, which receives it by the forwarded route. The payload
// is borrowed from the pool.
pub type Forward = packet(Sequence, [u8]) | end_marker

// How many packets a stay has in the pool. If a sleeping phone has some ready, it's time to page
// it.
pub data Backlog { ready: u32, held: u32, forwarded: u32 }

// A call that's refused changes nothing, apart from advancing the clock.
pub type Refusal =
  | too_many_stays
  | unknown_stay
  | moving
  | not_moving
  | too_late
  | unknown_phone
  | share_out_of_range
  | share_below_use

Refusal is Shown {
  fn text(self) -> Text {
    match self {
      :too_many_stays => "the buffer has as many stays open as Limits.stays allows"
      :unknown_stay => "that stay isn't open"
      :moving => "the phone is moving to another tower"
      :not_moving => "the phone hasn't begun to move"
      :too_late => "the gateway has already switched, so the move can't be canceled"
      :unknown_phone => "that phone has no open stay"
      :share_out_of_range => "a share has to be from 1 to Limits.slots"
      :share_below_use => "the phone is already using more slots than that share"
    }
  }
}

// Reserves all of the memory that the buffer needs. Give each new buffer a different start number,
// such as a count of restarts or a random draw. The buffer can't check that you have.
pub fn Buffer.new(limits: Limits, start_number: u64) -> Buffer {
  claim result.start_number == start_number

  var vacant_stays = Queue.new(limits.stays)
  for index in 0..limits.stays { vacant_stays.add(index) }

  Buffer {
    limits,
    start_number,
    counts: Counts {},
    pool: Pool.new(limits.slots, limits.slot_size, chain_count: 3 * Int(limits.stays)),
    phones: Phones.new(limits.stays, limits.share),
    stays: List.filled_by(limits.stays, index => Stay.new(index)),
    vacant_stays,
    to_deliver: Queue.new(limits.stays),
    to_forward: Queue.new(limits.stays),
    timers: Queue.new(limits.stays),
    now: MonotonicTime.distant_past(),
    ranking: Ranking.new(if limits.push_out { limits.stays } else { 0 }),
  }
}

// Opens a stay for a phone that has just joined the network here, and is awake.
pub fn Buffer.attach(edit self, phone: u64) -> StayId fails Refusal {
  claim if succeeds {
    @is_stay_of(result, phone)
  } else {
    every stay in @stays { stay.is_open() }
  }

  @open(phone, :awake, is_holding: false)
}

// Opens a stay for a phone that's about to move here. Give the id to its old tower, and call wake
// when the phone arrives. New traffic is held until the old tower's end marker comes, or until the
// timeout has passed since finish_arrival or the first new packet, whichever came first.
pub fn Buffer.prepare_arrival(edit self, phone: u64) -> StayId fails Refusal {
  claim if succeeds {
    @is_stay_of(result, phone)
      and @stays[result.index].is_holding
      and @stays[result.index].deadline is none
  } else {
    every stay in @stays { stay.is_open() }
  }

  @open(phone, :asleep, is_holding: true)
}

// Closes the stay of a phone that has left the network. Whatever it had waiting is lost.
pub fn Buffer.detach(edit self, id: StayId) fails Refusal {
  claim if fails { identical(self, old self) } else { not @is_open(id.index) }
  claim every other in 0..@stays.size { other == id.index or @leaves_hold_alone(old self, other) }

  index = @find(id) else fail :unknown_stay
  @abandon(index)
}

// Keeps the phone's packets until it wakes, unless they're pushed out. Use this too when a phone is
// out of reach.
pub fn Buffer.sleep(edit self, id: StayId) fails Refusal {
  index = @find(id) else fail :unknown_stay
  if @stays[index].state.destination() is not none { fail :moving }
  @set_state(index, :asleep)
}

// Starts delivering to a phone that has woken or arrived. The phone says which packet it got last,
// if it has had any, and is only sent later ones. Earlier ones that were ready are freed.
pub fn Buffer.wake(edit self, id: StayId, last_received: Sequence?) fails Refusal {
  claim if succeeds and last_received is some(last) {
    @has_raised_last_number(old self, @stays[id.index].account, last)
  } else {
    @keeps_last_numbers(old self)
  }

  index = @find(id) else fail :unknown_stay
  if @stays[index].state.destination() is not none { fail :moving }
  if last_received is some(last) { _ = @phones.try_advance(@stays[index].account, last) }
  @set_state(index, :awake)
  @free_already_received(index)
}

// Stops delivering to a phone, and starts forwarding its packets to the stay that its next tower
// prepared. The phone may be asleep, and its last move needn't have finished: a stay that's still
// holding forwards its packets in the order that it would have delivered them.
pub fn Buffer.begin_move(edit self, id: StayId, to: Address) fails Refusal {
  index = @find(id) else fail :unknown_stay
  if @stays[index].state.destination() is not none { fail :moving }
  @set_state(index, :leaving(to))
}

// Records that the gateway has switched to the phone's next tower. The gateway's end marker says so
// too, but it may be lost, and after this call the stay will close even without it. The marker may
// also come first, so a stay that has already closed is no error.
pub fn Buffer.finish_move(edit self, id: StayId, now: MonotonicTime) fails Refusal {
  claim @keeps_holding(old self, id.index) and @keeps_held_slots(old self, id.index)
  claim every other in 0..@stays.size { other == id.index or @leaves_hold_alone(old self, other) }
  claim @now == max(old @now, now)

  @advance(now)
  index = @find(id) else return
  match @stays[index].state {
    :leaving(to) => {
      @hand_over(index)
      @set_state(index, :left(to))
      @start_timer(index)
    }
    :left(_) | :ending(_) => {}
    :closed | :asleep | :awake => fail :not_moving
  }
}

// Records that the gateway has switched to an arriving stay. If it's waiting for the old tower's
// end marker, its timeout starts now, unless it has already. Without this call, a stay whose marker
// is lost may wait for as long as no new packet comes. Any other stay, even a closed one, is no
// error.
pub fn Buffer.finish_arrival(edit self, id: StayId, now: MonotonicTime) {
  spec before = (old self).advanced_to(now)

  // A wait that had no deadline gets one. For any other stay, only time passes.
  claim if before.is_waiting(id) and before.stays[id.index].deadline is none {
    @is_waiting(id) and @stays[id.index].deadline == (old self).timeout_from(now)
  } else {
    @differs_only_in_counts(before)
  }

  // Telling moves no deadline, whichever marker it's for.
  claim every index, earlier in before.stays {
    earlier.deadline is none or @stays[index].deadline == earlier.deadline
  }

  claim @counts == before.counts
  claim @keeps_holding(old self, id.index) and @keeps_held_slots(old self, id.index)
  claim every other in 0..@stays.size { other == id.index or @leaves_hold_alone(old self, other) }
  claim @now == max(old @now, now)

  @advance(now)
  index = @find(id) else return
  if @stays[index].is_holding { @start_timer(index) }
}

// Calls off a move at the old tower, and splices what it had forwarded back in front of the rest.
// The phone is then asleep here, so call wake when it's back, or begin_move to send it somewhere
// else.
pub fn Buffer.cancel_move(edit self, id: StayId) fails Refusal {
  // What was forwarded is ready again, and the stay's packets are in the order that they were.
  claim if succeeds {
    @stays[id.index].forwarded.size == 0
      and @slots_of(@stays[id.index]) == (old self).slots_of((old @stays)[id.index])
  }

  index = @find(id) else fail :unknown_stay
  edit stay = @stays[index]
  match stay.state {
    :leaving(_) => {}
    :left(_) | :ending(_) => fail :too_late
    :closed | :asleep | :awake => fail :not_moving
  }

  // Chains can't be swapped, since each has its own number in the pool.
  @pool.splice(edit stay.forwarded, edit stay.ready)
  @pool.splice(edit stay.ready, edit stay.forwarded)
  @set_state(index, :asleep)
}

// Calls off a move at the new tower, and closes the stay. Its packets aren't counted as lost, since
// the old tower still has them. This tower can't check that, so call it only once the old tower's
// cancel_move has succeeded.
pub fn Buffer.cancel_arrival(edit self, id: StayId) fails Refusal {
  claim if fails { identical(self, old self) } else { not @is_open(id.index) }
  claim every other in 0..@stays.size { other == id.index or @leaves_hold_alone(old self, other) }

  index = @find(id) else fail :unknown_stay
  if not @stays[index].is_holding or @stays[index].deadline is not none { fail :too_late }
  @stays[index].was_canceled = true
  @abandon(index)
}

// Gives the phone a share of its own, from 1 to the size of the pool. It covers all of the phone's
// stays here, until the last one closes. It can't be less than slots_used_by(phone), since the
// phone would then either exceed its share or lose packets.
pub fn Buffer.set_share(edit self, phone: u64, share: u32) fails Refusal {
  claim if (old self).share_of(phone) is none {
    fails :unknown_phone
  } else if not (1 <= share <= @limits.slots) {
    fails :share_out_of_range
  } else if (old self).slots_used_by(phone) > share {
    fails :share_below_use
  } else {
    succeeds and @share_of(phone) == share
  }

  // No packet, count, deadline or other phone's share changes, and a refusal changes nothing.
  claim identical(self, Buffer { ..old self, phones: @phones })
  claim every other: u64 {
    other == phone or @share_of(other) == (old self).share_of(other)
  }

  claim if fails { identical(self, old self) }

  account = @phones.by_phone.get(phone) else fail :unknown_phone
  if share < 1 or share > @limits.slots { fail :share_out_of_range }
  if share < @phones.account(account).slots_used { fail :share_below_use }
  @phones.set_share(account, share)
}

// Takes in a packet, and copies its payload into the pool. A packet that's dropped is counted, and
// so is one that's pushed out to make room.
pub fn Buffer.receive(
  edit self,
  id: StayId,
  route: Route,
  sequence: Sequence,
  payload: [u8],
  now: MonotonicTime,
) -> ignorable Verdict {
  spec is_open = (old self).is_current(id)
  spec is_holding = is_open and (old @stays)[id.index].holds_at(max(old @now, now))

  // New traffic is held, if it's kept at all, until the wait is over, and never after that.
  claim if route is :direct {
    result != if is_holding { Verdict.queued } else { Verdict.held }
  }

  // During the wait, all that can become ready is a forwarded packet as it comes in.
  claim if is_holding { @has_readied_only(old self, id.index, result, sequence) }

  // After the wait, and no sooner, a forwarded packet is a straggler. Each one is counted.
  claim if route is :forwarded and is_open { (result == :dropped(:straggler)) == not is_holding }
  claim @counts.stragglers == old @counts.stragglers + Int(result == :dropped(:straggler))

  // A packet that was meant for a buffer with another start number is always a straggler.
  claim if id.start_number != @start_number { result == :dropped(:straggler) }

  // A packet that the phone is known to have takes no slot, and displaces nothing.
  claim if is_open and (old self).is_old_to_phone(id.index, sequence) {
    result is :dropped(_) and @keeps_held_slots(old self, id.index)
  }

  claim @keeps_holding(old self, id.index)
  claim every other in 0..@stays.size { other == id.index or @leaves_hold_alone(old self, other) }
  claim @now == max(old @now, now)
  claim @counts.received == old @counts.received + 1
  claim never allocates

  @advance(now)
  index = @find(id) else return @drop(@reason_for_closed(id, route))

  // Naming the route gives each its own inlined copy of admit, which is faster.
  match route {
    :direct => @admit(index, :direct, sequence, payload)
    :forwarded => @admit(index, :forwarded, sequence, payload)
  }
}

// Takes in an end marker. One that's repeated, late or unexpected does nothing.
pub fn Buffer.receive_marker(edit self, id: StayId, route: Route, now: MonotonicTime) {
  // Only the old tower's marker, for this very stay, ends its holding.
  claim if route is :forwarded and (old self).is_current(id) {
    not @stays[id.index].is_holding
  } else {
    @keeps_holding(old self, id.index) and @keeps_held_slots(old self, id.index)
  }

  claim every other in 0..@stays.size { other == id.index or @leaves_hold_alone(old self, other) }
  claim @now == max(old @now, now)
  claim never allocates

  @advance(now)
  index = @find(id) else return
  match route {
    :direct => @end_direct_stream(index)
    :forwarded => if @stays[index].is_holding { @stop_holding(index) }
  }
}

// Ends the waits that have run out. Every call that takes the time does this first. A time that's
// earlier than one before it counts as that one, since the buffer's clock never goes back.
pub fn Buffer.advance(edit self, now: MonotonicTime) {
  claim @has_only_waited(old self) and @keeps_last_numbers(old self)
  claim @has_reached(max(old @now, now))
  claim never allocates

  @now = max(@now, now)
  while @timers.first() is some(index) and @stays[index].deadline is some(due) and due <= @now {
    invariant @has_only_waited(old self) and @keeps_last_numbers(old self)
    invariant every other in 0..@stays.size { @leaves_hold_alone(old self, other) }

    @counts.marker_timeouts += 1
    if @stays[index].is_holding { @stop_holding(index) } else { @end_direct_stream(index) }
  }
}

// When a wait will next run out, and so when to ask again if there's nothing to send.
pub fn Buffer.next_deadline(self) -> MonotonicTime? {
  claim every stay in @stays {
    if stay.deadline is some(due) { result is some(next) and next <= due }
  }

  claim result is none or any stay in @stays { stay.deadline == result }

  @stays[try @timers.first()].deadline
}

// Passes the next packet for the radio to transmit, or returns false if there's none. Phones that
// are awake take turns, a packet at a time. The packet counts as delivered even if transmit fails.
pub fn Buffer.deliver_next<E>(edit self, now: MonotonicTime, transmit: fn(Delivery) fails E) -> Bool
    fails E {
  claim @has_reached(max(old @now, now))

  @advance(now)
  (index, slot) = @take_in_turn() else return false
  transmit(@delivery(index, slot))
  true
}

// The same for one phone, for a radio scheduler that chooses phones for itself. Returns false
// unless the stay is open, its phone is awake and a packet is ready.
pub fn Buffer.deliver_to<E>(
  edit self,
  id: StayId,
  now: MonotonicTime,
  transmit: fn(Delivery) fails E,
) -> Bool fails E {
  claim @has_reached(max(old @now, now))

  @advance(now)
  index = @find(id) else return false
  if @stays[index].state is not :awake { return false }
  @to_deliver.remove(index)
  slot = @take_for_radio(index) else return false
  transmit(@delivery(index, slot))
  true
}

// Passes send the next thing for another tower, or returns false if there's none. Stays take turns.
// A stay's end marker comes after all of its packets, and closes it once it's sent.
//
// If send fails, so does this call, and nothing counts as sent. The stay offers the same again on
// its next turn, with no limit on tries. To give up, call detach.
pub fn Buffer.forward_next<E>(
  edit self,
  now: MonotonicTime,
  send: fn(Address, Forward) fails E,
) -> Bool fails E {
  claim @has_reached(max(old @now, now))

  @advance(now)
  index = @to_forward.pop() else return false
  to = @stays[index].state.destination() else panic("only a stay that's moving waits to forward")
  send(to, @next_forward(index)) catch failure {
    @to_forward.add(index)
    fail failure
  }

  if @stays[index].ready.is_empty() { @close(index) } else { @mark_forwarded(index) }
  true
}

// Returns none if the stay isn't open.
pub fn Buffer.backlog(self, id: StayId) -> Backlog? {
  stay = @stays[try @find(id)]
  Backlog { ready: stay.ready.size, held: stay.held.size, forwarded: stay.forwarded.size }
}

// How many packets the stay has had pushed out since it opened. Returns none if it isn't open.
pub fn Buffer.pushed_out(self, id: StayId) -> Int? { @stays[try @find(id)].pushed_out }

pub fn Buffer.slots_used(self) -> u32 { @limits.slots - @pool.vacant_slots() }

// Counts all of the phone's stays here.
pub fn Buffer.slots_used_by(self, phone: u64) -> u32 {
  // The chains of a phone's stays never have more slots between them than its share.
  claim result == @stays.sum(stay => if @is_for(stay, phone) { @slots_of(stay).size } else { 0 })
  claim if @share_of(phone) is some(share) { result <= share } else { result == 0 }

  @phones.slots_used(phone)
}

// The most slots that the phone may use here. Returns none if it has no open stay.
pub fn Buffer.share_of(self, phone: u64) -> u32? {
  claim (result is not none) == any stay in @stays { @is_for(stay, phone) }

  @phones.share_of(phone)
}

// A tower with no open stay has nothing to send and no deadline, so the simulated network skips it.
internal fn Buffer.has_open_stay(self) -> Bool {
  claim result == any stay in @stays { stay.is_open() }

  not @phones.by_phone.is_empty()
}

// The highest number that the phone is known to have. It's for the proofs in proved.stet.
internal fn Buffer.last_received(self, phone: u64) -> Int? {
  claim (result is not none) == any stay in @stays { @is_for(stay, phone) }

  @phones.last_received(phone)
}
