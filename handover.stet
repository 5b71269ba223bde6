// A tower's buffer for packets that are on their way to phones.
//
// Each tower has a Buffer, and each visit of a phone to a tower is a *stay*. Packets are addressed
// to a stay, as they are to a tunnel in GTP. The buffer does no input or output: the caller passes
// in what arrives and the time, and asks what to send.
//
// A stay merges two streams. First come the packets that the phone's last tower forwards, and then
// the new ones that the gateway sends directly. Each stream ends with an end marker.

pub module

// The spec functions that the claims are written in.
part buffer/terms/stays, buffer/terms/holding, buffer/terms/admission, buffer/terms/order
part buffer/terms/shares, buffer/terms/push_out, buffer/terms/forwarding

import ./counts { add_drop }
import ./phones { Account, Phones, no_packet }
import ./storage/pool { Chain, Pool }
import ./storage/queue { Queue }
import ./storage/ranking { Entry, Ranking }

pub type Counts = counts.Counts
pub type Drop = counts.Drop

// The gateway numbers each phone's packets in rising order. Gaps are allowed, but the numbers can't
// wrap around or start over while the phone has a stay.
pub type Sequence = pool.Sequence

pub data Limits {
  slots: u32,             // How many packets the pool holds.
  slot_size: u32 = 1500,  // The most bytes in a packet.
  share: u32,             // The most slots that one phone may use, unless set_share says otherwise.
  stays: u32,             // The most stays that may be open at once.

  // The longest that a stay waits for an end marker.
  marker_timeout: Duration,

  // Whether a packet that finds no room may take the slot of an idle stay's oldest. A stay is idle
  // while its phone is asleep there, and it's neither waiting for an end marker nor moving.
  push_out: Bool = false,
} where 1 <= share <= slots and marker_timeout >= 0s

// Names a stay in the buffer that opened it. Once that stay closes, its id doesn't name a later
// one. Buffers with different start numbers never give out the same id.
pub data StayId { start_number: u64, index: u32, generation: u32 }

// A stay at some tower. The caller chooses the towers' numbers, and the buffer only repeats them.
pub data Address { tower: u32, stay: StayId }

// Whether something came straight from the gateway, or through the phone's last tower.
pub type Route = direct | forwarded

// A packet that's held is new traffic, which is waiting for the end marker.
pub type Verdict = queued | held | dropped(Drop)

// A packet to put on the air. The payload is borrowed from the pool.
pub data Delivery { phone: u64, sequence: Sequence, payload: [u8] }

// Something to send to a phone's next tower, which receives it by the forwarded route. The payload
// is borrowed from the pool.
pub type Forward = packet(Sequence, [u8]) | end_marker

// How many packets a stay has in the pool. If a sleeping phone has some ready, it's time to page
// it.
pub data Backlog { ready: u32, held: u32, forwarded: u32 }

// A call that's refused changes nothing, apart from advancing the clock.
pub type Refusal =
  | too_many_stays
  | unknown_stay
  | moving
  | not_moving
  | too_late
  | unknown_phone
  | share_out_of_range
  | share_below_use

Refusal is Shown {
  fn text(self) -> Text {
    match self {
      :too_many_stays => "the buffer has as many stays open as Limits.stays allows"
      :unknown_stay => "that stay isn't open"
      :moving => "the phone is moving to another tower"
      :not_moving => "the phone hasn't begun to move"
      :too_late => "the gateway has already switched, so the move can't be canceled"
      :unknown_phone => "that phone has no open stay"
      :share_out_of_range => "a share has to be from 1 to Limits.slots"
      :share_below_use => "the phone is already using more slots than that share"
    }
  }
}

type State =
  | closed
  | asleep
  | awake
  | leaving(Address)  // The gateway is still sending here, and the move can be canceled.
  | left(Address)     // The gateway has switched, and its end marker is on the way.
  // The gateway's stream has ended. The stay closes once it has forwarded it all.
  | ending(Address)

fn State.destination(self) -> Address? {
  match self {
    :leaving(to) | :left(to) | :ending(to) => to
    :closed | :asleep | :awake => none
  }
}

type Stay {
  generation: u32 = 0,
  account: u32 = 0,
  state: State = :closed,
  forwarded: Chain,          // Sent to the next tower, but kept in case the move is canceled.
  ready: Chain,              // Can go out now.
  held: Chain,               // New traffic, all of it later than what's ready.
  is_holding: Bool = false,  // More forwarded packets may still come.

  // For the old tower's end marker while the stay is holding, and after that for the gateway's.
  deadline: MonotonicTime? = none,

  last_forwarded: Int = no_packet,
  last_queued: Int = no_packet,  // The highest number from either route.
  was_canceled: Bool = false,    // It was closed by cancel_arrival.
  pushed_out: Int = 0,
}

fn Stay.new(index: Size) -> Stay {
  Stay {
    forwarded: Chain.new(3 * index + 1),
    ready: Chain.new(3 * index + 2),
    held: Chain.new(3 * index + 3),
  }
}

fn Stay.is_idle(self) -> Bool { @state is :asleep and not @is_holding }

// How many of its packets could be pushed out. All of an idle stay's are ready.
fn Stay.idle_packets(self) -> u32 {
  if @is_idle() { @ready.size } else { 0 }
}

pub type Buffer {
  pub readonly limits: Limits,
  pub readonly start_number: u64,
  pub readonly counts: Counts,
  pool: Pool,
  phones: Phones,
  stays: List<Stay>,

  // The entry that's been vacant longest is reused first, so that a canceled stay is remembered
  // while packets are still on their way to it.
  vacant_stays: Queue,

  to_deliver: Queue,  // The stays that have something for the radio, in turn.
  to_forward: Queue,  // The same, for other towers.

  // The stays that have a deadline. Every wait is equally long, so the oldest runs out first.
  timers: Queue,
  now: MonotonicTime,

  // Ranks the stays by their idle packets. With push_out off, it has no stays.
  ranking: Ranking,
}
  claim @stays.size == @limits.stays and @pool.slot_count() == @limits.slots

  // Every id that it gives out has the start number that it was made with.
  claim every pub method { @start_number == old @start_number }

  // Apart from the vacant one, the pool's chains are just those of the stays.
  claim @pool.chains.size == 3 * @stays.size + 1
  claim every index, stay in @stays {
    stay.forwarded.number == 3 * index + 1
      and stay.ready.number == 3 * index + 2
      and stay.held.number == 3 * index + 3
  }
  claim every stay in @stays {
    @pool.has(stay.forwarded) and @pool.has(stay.ready) and @pool.has(stay.held)
  }

  // No slot leaks: a chain has packets only while they have a way out of it.
  claim every stay in @stays {
    (stay.is_open() or stay.size() == 0)
      and (stay.is_holding or stay.held.size == 0)
      and (stay.state is :leaving(_) or stay.forwarded.size == 0)
  }

  // Each queue has only stays that belong in it, and every closed stay can be reused.
  claim @vacant_stays.ends == @stays.size and @timers.ends == @stays.size
  claim @to_deliver.ends == @stays.size and @to_forward.ends == @stays.size
  claim every index, stay in @stays { @vacant_stays.has(index) == not stay.is_open() }
  claim every index, stay in @stays { not @to_deliver.has(index) or stay.state is :awake }
  claim every index, stay in @stays { not @to_forward.has(index) or stay.can_forward() }
  claim every index, stay in @stays { @timers.has(index) == (stay.deadline is not none) }
  claim every stay in @stays { stay.is_open() or stay.deadline is none }

  // An account is charged for just the slots that its stays' chains hold, and its share starts as
  // the one in the limits.
  claim @phones.default_share == @limits.share
  claim every stay in @stays {
    not stay.is_open()
      or (stay.account < @phones.accounts.size and @phones.accounts[stay.account].stays > 0)
  }
  claim every index, account in @phones.accounts {
    account.stays == @stays.count(stay => stay.is_on(index))
  }
  claim every index, account in @phones.accounts {
    account.slots_used == @stays.sum(stay => if stay.is_on(index) { stay.size() } else { 0 })
  }

  // The ranking is never out of date.
  claim @ranking.stays == if @limits.push_out { @stays.size } else { 0 }
  claim every index, stay in @stays {
    if @limits.push_out { @ranking.entry(index).packets == stay.idle_packets() }
  }
  claim every index, stay in @stays {
    if @limits.push_out and stay.idle_packets() > 0 { @is_for(stay, @ranking.entry(index).phone) }
  }

  // Each packet that was passed to receive is either in a slot or counted once.
  claim @counts.received == @counts.settled() + @limits.slots - @pool.vacant_slots()
  claim @stays.sum(stay => stay.size()) + @pool.vacant_slots() == @limits.slots
  claim every pub method except [receive] { @counts.received == old @counts.received }

  // Only a delivery counts as one, and only a packet that's coming in can be a straggler.
  claim every pub method except [deliver_next, deliver_to] {
    @counts.delivered == old @counts.delivered
  }
  claim every pub method except [receive] { @counts.stragglers == old @counts.stragglers }

  // Only a packet that's coming in can push one out.
  claim every pub method except [receive] { @counts.pushed_out == old @counts.pushed_out }

  // Held traffic always has a deadline, which is at most the timeout away. The first timer is the
  // soonest.
  claim every stay in @stays { stay.held.size == 0 or stay.deadline is not none }
  claim every stay in @stays {
    if stay.deadline is some(due) { due <= @now + @limits.marker_timeout }
  }
  claim every j in 0..@timers.members.size {
    every i in 0..j {
      due_at(@stays, @timers.members[i]) <= due_at(@stays, @timers.members[j])
    }
  }

  // Only the caller's time moves the clock.
  claim every pub method except [
    advance,
    finish_move,
    finish_arrival,
    receive,
    receive_marker,
    deliver_next,
    deliver_to,
    forward_next,
  ] { @now == old @now }

  // A stay goes on holding until its deadline. The calls that are left out claim the same of every
  // stay but the one that they're given, and say what they do to that one.
  claim every pub method except [
    receive,
    receive_marker,
    finish_move,
    finish_arrival,
    detach,
    cancel_arrival,
  ] {
    every index in 0..@stays.size { @leaves_hold_alone(old self, index) }
  }

  // Once a stay has stopped holding, it never starts again, so no later call lets stragglers in.
  claim every pub method {
    every index, stay in @stays {
      earlier = (old @stays)[index]
      if earlier.is_open() and stay.is_holding { earlier.is_holding }
    }
  }

  // No call gives the old tower's marker more time.
  claim every pub method { @has_prolonged_no_wait(old self) }

  // While a phone has a stay here, only waking or a delivery changes its last number, and they only
  // raise it.
  claim every pub method except [wake, deliver_next, deliver_to] {
    every number: u64 {
      if (old self).last_received(number) is some(earlier)
          and @last_received(number) is some(latest) {
        earlier == latest
      }
    }
  }

  // A phone's first stay starts with the share in the limits, and only set_share changes it.
  claim every pub method except [set_share] {
    every number: u64 {
      if @phones.share_of(number) is some(share) {
        share == ((old @phones).share_of(number) else @limits.share)
      }
    }
  }

// Reserves all of the memory that the buffer needs. Give each new buffer a different start number,
// such as a count of restarts or a random draw. The buffer can't check that you have.
pub fn Buffer.new(limits: Limits, start_number: u64) -> Buffer {
  claim result.start_number == start_number

  var vacant_stays = Queue.new(limits.stays)
  for index in 0..limits.stays { vacant_stays.add(index) }

  Buffer {
    limits,
    start_number,
    counts: Counts {},
    pool: Pool.new(limits.slots, limits.slot_size, chain_count: 3 * Int(limits.stays)),
    phones: Phones.new(limits.stays, limits.share),
    stays: List.filled_by(limits.stays, index => Stay.new(index)),
    vacant_stays,
    to_deliver: Queue.new(limits.stays),
    to_forward: Queue.new(limits.stays),
    timers: Queue.new(limits.stays),
    now: MonotonicTime.distant_past(),
    ranking: Ranking.new(if limits.push_out { limits.stays } else { 0 }),
  }
}

// Opens a stay for a phone that has just joined the network here, and is awake.
pub fn Buffer.attach(edit self, phone: u64) -> StayId fails Refusal {
  claim if succeeds {
    @is_stay_of(result, phone)
  } else {
    every stay in @stays { stay.is_open() }
  }

  @open(phone, :awake, is_holding: false)
}

// Opens a stay for a phone that's about to move here. Give the id to its old tower, and call wake
// when the phone arrives. New traffic is held until the old tower's end marker comes, or until the
// timeout has passed since finish_arrival or the first new packet, whichever came first.
pub fn Buffer.prepare_arrival(edit self, phone: u64) -> StayId fails Refusal {
  claim if succeeds {
    @is_stay_of(result, phone)
      and @stays[result.index].is_holding
      and @stays[result.index].deadline is none
  } else {
    every stay in @stays { stay.is_open() }
  }

  @open(phone, :asleep, is_holding: true)
}

// Closes the stay of a phone that has left the network. Whatever it had waiting is lost.
pub fn Buffer.detach(edit self, id: StayId) fails Refusal {
  claim if fails { identical(self, old self) } else { not @is_open(id.index) }
  claim every other in 0..@stays.size { other == id.index or @leaves_hold_alone(old self, other) }

  index = @find(id) else fail :unknown_stay
  @abandon(index)
}

// Keeps the phone's packets until it wakes, unless they're pushed out. Use this too when a phone is
// out of reach.
pub fn Buffer.sleep(edit self, id: StayId) fails Refusal {
  index = @find(id) else fail :unknown_stay
  if @stays[index].state.destination() is not none { fail :moving }
  @set_state(index, :asleep)
}

// Starts delivering to a phone that has woken or arrived. The phone says which packet it got last,
// if it has had any, and is only sent later ones. Earlier ones that were ready are freed.
pub fn Buffer.wake(edit self, id: StayId, last_received: Sequence?) fails Refusal {
  claim if succeeds and last_received is some(last) {
    @has_noted(old self, @stays[id.index].account, last)
  } else {
    @has_numbers_of(old self)
  }

  index = @find(id) else fail :unknown_stay
  if @stays[index].state.destination() is not none { fail :moving }
  if last_received is some(last) { _ = @phones.try_advance(@stays[index].account, last) }
  @set_state(index, :awake)
  @free_already_received(index)
}

// Stops delivering to a phone, and starts forwarding its packets to the stay that its next tower
// prepared. The phone may be asleep, and its last move needn't have finished: a stay that's still
// holding forwards its packets in the order that it would have delivered them.
pub fn Buffer.begin_move(edit self, id: StayId, to: Address) fails Refusal {
  index = @find(id) else fail :unknown_stay
  if @stays[index].state.destination() is not none { fail :moving }
  @set_state(index, :leaving(to))
}

// Records that the gateway has switched to the phone's next tower. The gateway's end marker says so
// too, but it may be lost, and after this call the stay will close even without it. The marker may
// also come first, so a stay that has already closed is no error.
pub fn Buffer.finish_move(edit self, id: StayId, now: MonotonicTime) fails Refusal {
  claim @keeps_holding(old self, id.index) and @keeps_held_slots(old self, id.index)
  claim every other in 0..@stays.size { other == id.index or @leaves_hold_alone(old self, other) }
  claim @now == max(old @now, now)

  @advance(now)
  index = @find(id) else return
  match @stays[index].state {
    :leaving(to) => {
      @hand_over(index)
      @set_state(index, :left(to))
      @start_timer(index)
    }
    :left(_) | :ending(_) => {}
    :closed | :asleep | :awake => fail :not_moving
  }
}

// Records that the gateway has switched to an arriving stay. If it's waiting for the old tower's
// end marker, its timeout starts now, unless it has already. Without this call, a stay whose marker
// is lost may wait for as long as no new packet comes. Any other stay, even a closed one, is no
// error.
pub fn Buffer.finish_arrival(edit self, id: StayId, now: MonotonicTime) {
  spec before = (old self).advanced_to(now)

  // A wait that had no deadline gets one. For any other stay, only time passes.
  claim if before.is_waiting(id) and before.stays[id.index].deadline is none {
    @is_waiting(id) and @stays[id.index].deadline == (old self).timeout_from(now)
  } else {
    @has_state_of(before)
  }

  // Telling moves no deadline, whichever marker it's for.
  claim every index, earlier in before.stays {
    earlier.deadline is none or @stays[index].deadline == earlier.deadline
  }

  claim @counts == before.counts
  claim @keeps_holding(old self, id.index) and @keeps_held_slots(old self, id.index)
  claim every other in 0..@stays.size { other == id.index or @leaves_hold_alone(old self, other) }
  claim @now == max(old @now, now)

  @advance(now)
  index = @find(id) else return
  if @stays[index].is_holding { @start_timer(index) }
}

// Calls off a move at the old tower, and splices what it had forwarded back in front of the rest.
// The phone is then asleep here, so call wake when it's back, or begin_move to send it somewhere
// else.
pub fn Buffer.cancel_move(edit self, id: StayId) fails Refusal {
  // What was forwarded is ready again, and the stay's packets are in the order that they were.
  claim if succeeds {
    @stays[id.index].forwarded.size == 0
      and @slots_of(@stays[id.index]) == (old self).slots_of((old @stays)[id.index])
  }

  index = @find(id) else fail :unknown_stay
  edit stay = @stays[index]
  match stay.state {
    :leaving(_) => {}
    :left(_) | :ending(_) => fail :too_late
    :closed | :asleep | :awake => fail :not_moving
  }

  // Chains can't be swapped, since each has its own number in the pool.
  @pool.splice(edit stay.forwarded, edit stay.ready)
  @pool.splice(edit stay.ready, edit stay.forwarded)
  @set_state(index, :asleep)
}

// Calls off a move at the new tower, and closes the stay. Its packets aren't counted as lost, since
// the old tower still has them. This tower can't check that, so call it only once the old tower's
// cancel_move has succeeded.
pub fn Buffer.cancel_arrival(edit self, id: StayId) fails Refusal {
  claim if fails { identical(self, old self) } else { not @is_open(id.index) }
  claim every other in 0..@stays.size { other == id.index or @leaves_hold_alone(old self, other) }

  index = @find(id) else fail :unknown_stay
  if not @stays[index].is_holding or @stays[index].deadline is not none { fail :too_late }
  @stays[index].was_canceled = true
  @abandon(index)
}

// Gives the phone a share of its own, from 1 to the size of the pool. It covers all of the phone's
// stays here, until the last one closes. It can't be less than slots_used_by(phone), since the
// phone would then either exceed its share or lose packets.
pub fn Buffer.set_share(edit self, phone: u64, share: u32) fails Refusal {
  claim if (old self).share_of(phone) is none {
    fails :unknown_phone
  } else if not (1 <= share <= @limits.slots) {
    fails :share_out_of_range
  } else if (old self).slots_used_by(phone) > share {
    fails :share_below_use
  } else {
    succeeds and @share_of(phone) == share
  }

  // No packet, count, deadline or other phone's share changes, and a refusal changes nothing.
  claim identical(self, Buffer { ..old self, phones: @phones })
  claim every other: u64 {
    other == phone or @share_of(other) == (old self).share_of(other)
  }

  claim if fails { identical(self, old self) }

  account = @phones.by_phone.get(phone) else fail :unknown_phone
  if share < 1 or share > @limits.slots { fail :share_out_of_range }
  if share < @phones.account(account).slots_used { fail :share_below_use }
  @phones.set_share(account, share)
}

// Takes in a packet, and copies its payload into the pool. A packet that's dropped is counted, and
// so is one that's pushed out to make room.
pub fn Buffer.receive(
  edit self,
  id: StayId,
  route: Route,
  sequence: Sequence,
  payload: [u8],
  now: MonotonicTime,
) -> ignorable Verdict {
  spec is_open = (old self).is_current(id)
  spec is_holding = is_open and (old @stays)[id.index].holds_at(max(old @now, now))

  // New traffic is held, if it's kept at all, until the wait is over, and never after that.
  claim if route is :direct {
    result != if is_holding { Verdict.queued } else { Verdict.held }
  }

  // During the wait, all that can become ready is a forwarded packet as it comes in.
  claim if is_holding { @has_readied_only(old self, id.index, result, sequence) }

  // After the wait, and no sooner, a forwarded packet is a straggler. Each one is counted.
  claim if route is :forwarded and is_open { (result == :dropped(:straggler)) == not is_holding }
  claim @counts.stragglers == old @counts.stragglers + Int(result == :dropped(:straggler))

  // A packet that was meant for a buffer with another start number is always a straggler.
  claim if id.start_number != @start_number { result == :dropped(:straggler) }

  // A packet that the phone is known to have takes no slot, and displaces nothing.
  claim if is_open and (old self).is_old_to_phone(id.index, sequence) {
    result is :dropped(_) and @keeps_held_slots(old self, id.index)
  }

  claim @keeps_holding(old self, id.index)
  claim every other in 0..@stays.size { other == id.index or @leaves_hold_alone(old self, other) }
  claim @now == max(old @now, now)
  claim @counts.received == old @counts.received + 1
  claim never allocates

  @advance(now)
  index = @find(id) else return @drop(@reason_for_closed(id, route))
  match route {
    :direct => @receive_direct(index, sequence, payload)
    :forwarded => @receive_forwarded(index, sequence, payload)
  }
}

// Takes in an end marker. One that's repeated, late or unexpected does nothing.
pub fn Buffer.receive_marker(edit self, id: StayId, route: Route, now: MonotonicTime) {
  // Only the old tower's marker, for this very stay, ends its holding.
  claim if route is :forwarded and (old self).is_current(id) {
    not @stays[id.index].is_holding
  } else {
    @keeps_holding(old self, id.index) and @keeps_held_slots(old self, id.index)
  }

  claim every other in 0..@stays.size { other == id.index or @leaves_hold_alone(old self, other) }
  claim @now == max(old @now, now)
  claim never allocates

  @advance(now)
  index = @find(id) else return
  match route {
    :direct => @end_direct_stream(index)
    :forwarded => if @stays[index].is_holding { @stop_holding(index) }
  }
}

// Ends the waits that have run out. Every call that takes the time does this first. A time that's
// earlier than one before it counts as that one, since the buffer's clock never goes back.
pub fn Buffer.advance(edit self, now: MonotonicTime) {
  claim @has_only_waited(old self) and @has_numbers_of(old self)
  claim @has_reached(max(old @now, now))
  claim never allocates

  @now = max(@now, now)
  while @timers.first() is some(index) and @stays[index].deadline is some(due) and due <= @now {
    invariant @has_only_waited(old self) and @has_numbers_of(old self)
    invariant every other in 0..@stays.size { @leaves_hold_alone(old self, other) }

    @counts.marker_timeouts += 1
    if @stays[index].is_holding { @stop_holding(index) } else { @end_direct_stream(index) }
  }
}

// When a wait will next run out, and so when to ask again if there's nothing to send.
pub fn Buffer.next_deadline(self) -> MonotonicTime? {
  claim every stay in @stays {
    if stay.deadline is some(due) { result is some(next) and next <= due }
  }

  claim result is none or any stay in @stays { stay.deadline == result }

  @stays[try @timers.first()].deadline
}

// Passes the next packet for the radio to transmit, or returns false if there's none. Phones that
// are awake take turns, a packet at a time. The packet counts as delivered even if transmit fails.
pub fn Buffer.deliver_next<E>(edit self, now: MonotonicTime, transmit: fn(Delivery) fails E) -> Bool
    fails E {
  claim @has_reached(max(old @now, now))

  @advance(now)
  (index, slot) = @take_in_turn() else return false
  transmit(@delivery(index, slot))
  true
}

// The same for one phone, for a radio scheduler that chooses phones for itself. Returns false
// unless the stay is open, its phone is awake and a packet is ready.
pub fn Buffer.deliver_to<E>(
  edit self,
  id: StayId,
  now: MonotonicTime,
  transmit: fn(Delivery) fails E,
) -> Bool fails E {
  claim @has_reached(max(old @now, now))

  @advance(now)
  index = @find(id) else return false
  if @stays[index].state is not :awake { return false }
  @to_deliver.remove(index)
  slot = @take_for_radio(index) else return false
  transmit(@delivery(index, slot))
  true
}

// Passes send the next thing for another tower, or returns false if there's none. Stays take turns.
// A stay's end marker comes after all of its packets, and closes it once it's sent.
//
// If send fails, so does this call, and nothing counts as sent. The stay offers the same again on
// its next turn, with no limit on tries. To give up, call detach.
pub fn Buffer.forward_next<E>(
  edit self,
  now: MonotonicTime,
  send: fn(Address, Forward) fails E,
) -> Bool fails E {
  claim @has_reached(max(old @now, now))

  @advance(now)
  index = @to_forward.pop() else return false
  to = @stays[index].state.destination() else panic("only a stay that's moving waits to forward")
  send(to, @next_forward(index)) catch failure {
    @to_forward.add(index)
    fail failure
  }

  if @stays[index].ready.is_empty() { @close(index) } else { @mark_forwarded(index) }
  true
}

// Returns none if the stay isn't open.
pub fn Buffer.backlog(self, id: StayId) -> Backlog? {
  stay = @stays[try @find(id)]
  Backlog { ready: stay.ready.size, held: stay.held.size, forwarded: stay.forwarded.size }
}

// How many packets the stay has had pushed out since it opened. Returns none if it isn't open.
pub fn Buffer.pushed_out(self, id: StayId) -> Int? { @stays[try @find(id)].pushed_out }

pub fn Buffer.slots_used(self) -> u32 { @limits.slots - @pool.vacant_slots() }

// Counts all of the phone's stays here.
pub fn Buffer.slots_used_by(self, phone: u64) -> u32 {
  // The chains of a phone's stays never have more slots between them than its share.
  claim result == @stays.sum(stay => if @is_for(stay, phone) { @slots_of(stay).size } else { 0 })
  claim if @share_of(phone) is some(share) { result <= share } else { result == 0 }

  @phones.slots_used(phone)
}

// The most slots that the phone may use here. Returns none if it has no open stay.
pub fn Buffer.share_of(self, phone: u64) -> u32? {
  claim (result is not none) == any stay in @stays { @is_for(stay, phone) }

  @phones.share_of(phone)
}

// A tower with no open stay has nothing to send and no deadline, so the simulated network skips it.
internal fn Buffer.has_open_stay(self) -> Bool {
  claim result == any stay in @stays { stay.is_open() }

  not @phones.by_phone.is_empty()
}

// The highest number that the phone is known to have. It's for the proofs in proved.stet.
internal fn Buffer.last_received(self, phone: u64) -> Int? {
  claim (result is not none) == any stay in @stays { @is_for(stay, phone) }

  @phones.last_received(phone)
}

// Returns the index of a stay that's open.
fn Buffer.find(self, id: StayId) -> u32? {
  if @remembers(id) and @stays[id.index].state is not :closed { id.index } else { none }
}

// Why to drop a packet for a stay that isn't open.
fn Buffer.reason_for_closed(self, id: StayId, route: Route) -> Drop {
  is_spare = route is :forwarded and @remembers(id) and @stays[id.index].was_canceled
  if is_spare { :canceled } else { :straggler }
}

// Whether the id is this buffer's, and its entry hasn't been reused. The stay may have closed.
fn Buffer.remembers(self, id: StayId) -> Bool {
  stay = @stays.get(id.index) else return false
  id.start_number == @start_number and id.generation == stay.generation
}

fn Buffer.open(edit self, phone: u64, state: State, is_holding: Bool) -> StayId fails Refusal {
  proved require state is not :closed

  index = @vacant_stays.pop() else fail :too_many_stays
  vacant = @stays[index]

  // No packet is in flight for as long as it takes to reuse one entry 2^32 times.
  generation = vacant.generation +% 1
  @stays[index] = Stay {
    forwarded: vacant.forwarded,
    ready: vacant.ready,
    held: vacant.held,
    state,
    is_holding,
    generation,
    account: @phones.add_stay(phone),
  }

  StayId { start_number: @start_number, index, generation }
}

// Frees and counts all of the stay's packets, and closes it.
fn Buffer.abandon(edit self, index: u32) {
  proved require @is_open(index)

  @to_forward.remove(index)
  edit stay = @stays[index]
  var freed = @pool.free_all(edit stay.forwarded)
  freed += @pool.free_all(edit stay.ready)
  freed += @pool.free_all(edit stay.held)

  // Only this stay has changed, so the sums over all of them fall by just what it had.
  prove freed == (old @stays)[index].size() and stay.size() == 0
  prove identical(@stays, (old @stays).with_item_at(index, stay))
  @phones.refund(stay.account, freed)
  if stay.was_canceled { @counts.canceled += freed } else { @counts.discarded += freed }
  if @limits.push_out { rank(edit @ranking, index, stay, @phones) }
  @close(index)
}

// Frees the packets that were kept in case the move was canceled.
fn Buffer.hand_over(edit self, index: u32) {
  edit stay = @stays[index]
  freed = @pool.free_all(edit stay.forwarded)
  @phones.refund(stay.account, freed)
  @counts.handed_over += freed
}

fn Buffer.close(edit self, index: u32) {
  proved require @is_open(index), @stays[index].size() == 0

  @stop_timer(index)
  @stays[index].state = :closed
  @to_deliver.remove(index)
  @to_forward.remove(index)
  @phones.remove_stay(@stays[index].account)
  @vacant_stays.add(index)
}

// Unless this is inlined, having a call to rank in it slows a move even with push_out off.
inline fn Buffer.set_state(edit self, index: u32, state: State) {
  proved require @is_open(index), state is not :closed
  proved require state is :leaving(_) or @stays[index].forwarded.size == 0
  proved require state is :ending(_) or @stays[index].state is not :ending(_)

  @stays[index].state = state
  if state is not :awake { @to_deliver.remove(index) }
  if state.destination() is none { @to_forward.remove(index) }
  if @limits.push_out { rank(edit @ranking, index, @stays[index], @phones) }
  @schedule(index)
}

// Brings the ranking up to date, after a change to the stay's idle packets.
fn rank(edit ranking: Ranking, index: u32, stay: Stay, phones: Phones) {
  phone = phones.account(stay.account).phone
  ranking.update(Entry { phone, stay: index, packets: stay.idle_packets() })
}

// Gives the stay a turn to send, if it has anything to send.
fn Buffer.schedule(edit self, index: u32) {
  stay = @stays[index]
  has_packet = not stay.ready.is_empty()
  match stay.state {
    :awake => if has_packet { @to_deliver.add(index) }
    :leaving(_) | :left(_) => if has_packet { @to_forward.add(index) }
    :ending(_) => if has_packet or not stay.is_holding { @to_forward.add(index) }
    :closed | :asleep => {}
  }
}

// A timer that's already running isn't extended.
fn Buffer.start_timer(edit self, index: u32) {
  proved require @is_open(index)

  if @stays[index].deadline is not none { return }
  @stays[index].deadline = @now + @limits.marker_timeout
  @timers.add(index)
}

fn Buffer.stop_timer(edit self, index: u32) {
  proved require index < @stays.size and @stays[index].held.size == 0

  @stays[index].deadline = none
  @timers.remove(index)
}

// Splices the new traffic on behind what was forwarded.
fn Buffer.stop_holding(edit self, index: u32) {
  claim @slots_of(@stays[index]) == (old self).slots_of(old @stays[index])
  claim @stays[index].ready.size == old @stays[index].ready.size + old @stays[index].held.size

  edit stay = @stays[index]
  @pool.splice(edit stay.ready, edit stay.held)
  stay.is_holding = false
  if @limits.push_out { rank(edit @ranking, index, stay, @phones) }
  @stop_timer(index)
  if @stays[index].state is :left(_) { @start_timer(index) }
  @schedule(index)
}

fn Buffer.end_direct_stream(edit self, index: u32) {
  to = @stays[index].state.destination() else return
  @hand_over(index)
  @set_state(index, :ending(to))

  // If the stay is still holding, this marker has to wait like any other new traffic.
  if @stays[index].is_holding { @start_timer(index) } else { @stop_timer(index) }
}

fn Buffer.receive_direct(edit self, index: u32, sequence: Sequence, payload: [u8]) -> Verdict {
  proved require @is_open(index)

  claim @has_readied_only(old self, index, result, sequence)
  claim @has_counted(old self, result) and @has_numbers_of(old self)
  claim @keeps_holding(old self, index)
  claim every other, stay in @stays { stay.is_holding == (old @stays)[other].is_holding }
  claim if (old self).is_old_to_phone(index, sequence) {
    result is :dropped(_) and @keeps_held_slots(old self, index)
  }

  claim @has_honored_share(old self, index, result)
  claim @has_spared_active_stay(old self, index, result)
  claim @has_traded_at_most_one(old self, index, result)
  claim every other in 0..@stays.size { @has_only_given_way(old self, other, to: index) }
  claim every other in 0..@stays.size { other == index or @leaves_hold_alone(old self, other) }

  // New traffic isn't made ready while the stay is holding, and isn't held otherwise.
  claim if old @stays[index].is_holding {
    result is not :queued and identical(@stays[index].ready, old @stays[index].ready)
  } else {
    result is not :held
  }

  // The gateway has switched to this stay, so the end marker is on its way.
  if @stays[index].is_holding { @start_timer(index) }

  if sequence <= @stays[index].last_queued { return @drop(:out_of_order) }
  if @phone_has(index, sequence) { return @drop(:already_received) }
  if payload.size > @limits.slot_size { return @drop(:too_large) }
  if @limits.push_out { @make_room(index) }
  if charge_slot(edit @phones, @stays[index].account, @pool) is some(shortage) {
    return @drop(shortage)
  }

  @counts.received += 1
  edit stay = @stays[index]
  stay.last_queued = sequence
  if stay.is_holding {
    @pool.push(edit stay.held, sequence, payload)
    return :held
  }

  @pool.push(edit stay.ready, sequence, payload)
  if @limits.push_out { rank(edit @ranking, index, stay, @phones) }
  @schedule(index)
  :queued
}

fn Buffer.receive_forwarded(edit self, index: u32, sequence: Sequence, payload: [u8]) -> Verdict {
  proved require @is_open(index)

  claim @has_readied_only(old self, index, result, sequence)
  claim @has_counted(old self, result) and @has_numbers_of(old self)
  claim @keeps_holding(old self, index)
  claim every other, stay in @stays { stay.is_holding == (old @stays)[other].is_holding }
  claim if (old self).is_old_to_phone(index, sequence) {
    result is :dropped(_) and @keeps_held_slots(old self, index)
  }

  claim @has_honored_share(old self, index, result)
  claim @has_spared_active_stay(old self, index, result)
  claim @has_traded_at_most_one(old self, index, result)
  claim every other in 0..@stays.size { @has_only_given_way(old self, other, to: index) }
  claim every other in 0..@stays.size { other == index or @leaves_hold_alone(old self, other) }

  // Once the wait is over, a forwarded packet is counted as a straggler and is stored nowhere.
  claim (result == :dropped(:straggler)) == not old @stays[index].is_holding
  claim if not old @stays[index].is_holding {
    @counts.stragglers == old @counts.stragglers + 1 and identical(@pool, old @pool)
  }

  if not @stays[index].is_holding { return @drop(:straggler) }
  if not @fits_before_held(@stays[index], sequence) { return @drop(:out_of_order) }
  if @phone_has(index, sequence) { return @drop(:already_received) }
  if payload.size > @limits.slot_size { return @drop(:too_large) }
  if @limits.push_out { @make_room(index) }
  if charge_slot(edit @phones, @stays[index].account, @pool) is some(shortage) {
    if @stays[index].held.is_empty() { return @drop(shortage) }

    // It takes the slot of the oldest held packet. Otherwise new traffic, which can't go out yet,
    // would fill the share and shut out the whole of a backlog that can.
    _ = @pool.free_first(edit @stays[index].held)
    add_drop(edit @counts, shortage)
  }

  @counts.received += 1
  edit stay = @stays[index]
  stay.last_forwarded = sequence
  stay.last_queued = max(stay.last_queued, sequence)
  @pool.push(edit stay.ready, sequence, payload)
  @schedule(index)
  :queued
}

// Whether a forwarded packet would be in order at the end of what's ready, even after the splice.
fn Buffer.fits_before_held(self, stay: Stay, sequence: Sequence) -> Bool {
  if @pool.first_sequence(stay.held) is some(first_held) and sequence >= first_held { return false }
  sequence > stay.last_forwarded
}

fn Buffer.phone_has(self, index: u32, sequence: Sequence) -> Bool {
  sequence <= @phones.account(@stays[index].account).last_received
}

// Frees the ready packets that the phone turns out to have, so that they don't use up its share.
fn Buffer.free_already_received(edit self, index: u32) {
  proved require @is_open(index), @stays[index].state is :awake
  claim @has_holds_of(old self) and @has_numbers_of(old self)

  // No packet that the phone lacks is freed.
  claim every slot in (old @pool).slots_in(old @stays[index].ready) {
    if slot < @limits.slots and not @is_old_to_phone(index, (old @pool).sequence(slot)) {
      @pool.slots_in(@stays[index].ready).has(slot)
    }
  }

  edit stay = @stays[index]
  last = @phones.account(stay.account).last_received
  while @pool.first_sequence(stay.ready) is some(first) and first <= last {
    _ = @pool.free_first(edit stay.ready)
    @phones.refund(stay.account, 1)
    @counts.already_received += 1
  }

  if stay.ready.is_empty() { @to_deliver.remove(index) }
}

// If the stay has no room for a packet, pushes out the oldest one of whichever stay gives way.
fn Buffer.make_room(edit self, index: u32) {
  proved require @is_open(index), @limits.push_out

  // An active stay that's within its share gets a slot, unless no idle stay has one to give.
  claim if (old @stays)[index].is_active() and not (old self).is_at_share(index) {
    not @is_at_share(index)
      and (@pool.vacant_slots() > 0 or every other in old @stays { not other.can_give_way() })
  }

  // Whenever a packet goes, the stay has room for the new one.
  claim identical(self, old self) or (not @is_at_share(index) and @pool.vacant_slots() > 0)

  loser = @stay_to_give_way(index) else return
  edit stay = @stays[loser]
  _ = @pool.free_first(edit stay.ready)
  @phones.refund(stay.account, 1)
  stay.pushed_out += 1
  @counts.pushed_out += 1
  rank(edit @ranking, loser, stay, @phones)
}

// Which stay gives up a slot to a packet for this one. Returns none if there's room already, or if
// no stay may be made to.
fn Buffer.stay_to_give_way(self, index: u32) -> u32? {
  proved require @is_open(index)
  claim if result is some(loser) { loser < @stays.size and @stays[loser].idle_packets() > 0 }
  claim if result is some(loser) and loser != index { @is_fullest(loser) }

  stay = @stays[index]
  account = @phones.account(stay.account)
  itself: u32? = if stay.idle_packets() > 0 { index } else { none }
  if account.slots_used == account.share { return itself }
  if @pool.vacant_slots() > 0 { return none }

  // If an idle stay took from one that had just one packet more, they'd only swap places.
  fullest = try @ranking.leader()
  if stay.is_idle() and fullest.packets < Int(stay.ready.size) + 2 { itself } else { fullest.stay }
}

// Counts a slot against a phone's share, or returns why it can't have one.
fn charge_slot(edit phones: Phones, account: u32, pool: Pool) -> Drop? {
  if not phones.try_charge(account) { return :over_share }
  if pool.vacant_slots() > 0 { return none }
  phones.refund(account, 1)
  :pool_full
}

fn Buffer.drop(edit self, reason: Drop) -> Verdict {
  @counts.received += 1
  add_drop(edit @counts, reason)
  :dropped(reason)
}

// Takes a packet from the first stay in line that has one for the radio, and returns the stay's
// index and the slot.
fn Buffer.take_in_turn(edit self) -> (u32, u32)? {
  claim if result is some((index, slot)) {
    account = @stays[index].account
    @is_open(index)
      and slot < @limits.slots
      and (old @phones).accounts[account].last_received < @pool.sequence(slot)
      and @has_noted(old self, account, @pool.sequence(slot))
  } else {
    @has_numbers_of(old self)
  }

  claim @counts.delivered == old @counts.delivered + Int(result is not none)
  claim @has_holds_of(old self)

  while @to_deliver.pop() is some(index) {
    invariant @has_numbers_of(old self) and @counts.delivered == old @counts.delivered

    if @take_for_radio(index) is some(slot) { return (index, slot) }
  }

  none
}

// Frees packets from the front of the stay until it comes to one that's new to the phone, and
// returns the slot that it was in.
fn Buffer.take_for_radio(edit self, index: u32) -> u32? {
  proved require @is_open(index), @stays[index].state is :awake

  // What goes out is later than anything the phone has had, and becomes the packet to beat.
  spec account_index = old @stays[index].account
  spec ready_before = (old @pool).slots_in(old @stays[index].ready)
  spec last_before = (old self).phones.account(account_index).last_received

  claim if result is some(slot) {
    last_before < @pool.sequence(slot) == @phones.account(account_index).last_received
  } else {
    @phones.account(account_index).last_received == last_before
  }

  claim if result is some(slot) {
    @has_noted(old self, account_index, @pool.sequence(slot))
  } else {
    @has_numbers_of(old self)
  }

  claim @counts.delivered == old @counts.delivered + Int(result is not none)

  // It was ready, and so wasn't being held.
  claim if result is some(slot) { ready_before.has(slot) and slot < @limits.slots }
  claim @has_holds_of(old self)
  claim never allocates

  edit stay = @stays[index]
  while not stay.ready.is_empty() {
    invariant every waiting in @pool.slots_in(stay.ready) { ready_before.has(waiting) }

    slot = @pool.free_first(edit stay.ready)
    @phones.refund(stay.account, 1)
    if @phones.try_advance(stay.account, @pool.sequence(slot)) {
      @counts.delivered += 1
      @schedule(index)
      return slot
    }

    @counts.already_received += 1
  }

  none
}

// What a stay sends on its turn to forward.
fn Buffer.next_forward(self, index: u32) -> Forward {
  claim never allocates

  slot = @stays[index].ready.first_slot() else return :end_marker
  :packet(@pool.sequence(slot), @pool.payload(slot))
}

// Takes the packet at the front of the stay, now that it has been sent.
fn Buffer.mark_forwarded(edit self, index: u32) {
  proved require @is_open(index), not @to_forward.has(index), not @stays[index].is_idle()
  claim @has_holds_of(old self) and @pool.has_packets_of(old @pool)
  claim every other, stay in @stays {
    @pool.slots_in(stay.ready)
      == (old @pool).slots_in((old @stays)[other].ready)[Int(other == index)..]
  }

  claim never allocates

  edit stay = @stays[index]
  if stay.state is :leaving(_) {
    _ = @pool.move_first(edit stay.ready, edit stay.forwarded)
  } else {
    // The move can't be canceled now, so the packet isn't kept.
    @phones.refund(stay.account, 1)
    @counts.handed_over += 1
    _ = @pool.free_first(edit stay.ready)
  }

  @schedule(index)
}

fn Buffer.delivery(self, index: u32, slot: u32) -> Delivery {
  phone = @phones.account(@stays[index].account).phone
  Delivery { phone, sequence: @pool.sequence(slot), payload: @pool.payload(slot) }
}
