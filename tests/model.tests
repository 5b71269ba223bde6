// A slow, plain tower for comparison. It keeps one list of packets for each stay, marks each with
// where it stands, never reuses anything and works out every total by counting.

import handover { Backlog, Counts, Drop, Limits, Refusal, Route, Verdict }

type Standing = sent_on | ready | held
type Packet { sequence: Int, payload: List<u8>, standing: Standing }

type Visit {
  phone: u64,
  packets: List<Packet> = [],
  accepted: List<(Route, Int)> = [],
  is_open: Bool = true,
  is_awake: Bool = false,
  was_canceled: Bool = false,
  awaits_old_tower: Bool = false,
  is_moving: Bool = false,
  has_switched: Bool = false,
  gateway_has_ended: Bool = false,
  pushed_out: Int = 0,
}

pub type Model {
  limits: Limits,
  pub counts: Counts,
  visits: List<Visit>,
  phones_last: Map<u64, Int>,
  own_shares: Map<u64, u32>,
  waits: List<(Int, Int)>,  // A visit, and the millisecond at which its wait began.
  radio_turns: List<Int>,
  link_turns: List<Int>,
  now: Int,
}

pub fn Model.new(limits: Limits) -> Model {
  Model {
    limits,
    counts: Counts {},
    visits: [],
    phones_last: Map(),
    own_shares: Map(),
    waits: [],
    radio_turns: [],
    link_turns: [],
    now: 0,
  }
}

fn Visit.count(self, standing: Standing) -> u32 {
  u32(@packets.count(packet => packet.standing == standing))
}

fn Visit.first(self, standing: Standing) -> Int? {
  @packets.find_where(packet => packet.standing == standing)
}

fn Visit.is_idle(self) -> Bool {
  @is_open and not @is_awake and not @awaits_old_tower and not @is_moving
}

fn Visit.relabel(edit self, from: Standing, to: Standing) {
  for edit packet in @packets {
    if packet.standing == from { packet.standing = to }
  }
}

pub fn Model.slots_used(self) -> Int { @visits.sum(visit => visit.packets.size) }

pub fn Model.slots_used_by(self, phone: u64) -> Int {
  @visits.sum(visit => if visit.phone == phone { visit.packets.size } else { 0 })
}

fn Model.is_visiting(self, phone: u64) -> Bool {
  @visits.any(visit => visit.is_open and visit.phone == phone)
}

pub fn Model.share_of(self, phone: u64) -> u32? {
  if not @is_visiting(phone) { return none }
  @own_shares.get(phone) else @limits.share
}

pub fn Model.set_share(edit self, phone: u64, share: u32) -> Refusal? {
  if not @is_visiting(phone) { return :unknown_phone }
  if not (1 <= share <= @limits.slots) { return :share_out_of_range }
  if @slots_used_by(phone) > share { return :share_below_use }
  @own_shares[phone] = share
  none
}

pub fn Model.backlog(self, n: Int) -> Backlog? {
  visit = @visits[n]
  if not visit.is_open { return none }
  Backlog { ready: visit.count(:ready), held: visit.count(:held), forwarded: visit.count(:sent_on) }
}

pub fn Model.pushed_out(self, n: Int) -> Int? {
  if @visits[n].is_open { @visits[n].pushed_out } else { none }
}

pub fn Model.next_deadline(self) -> Int? {
  @waits.map(wait => wait.1 + @limits.marker_timeout.ms()).min()
}

pub fn Model.open(edit self, phone: u64, is_moving_in: Bool) -> Refusal? {
  if @visits.count(visit => visit.is_open) == @limits.stays { return :too_many_stays }
  if not @is_visiting(phone) { @phones_last[phone] = -1 }
  @visits.push(Visit { phone, is_awake: not is_moving_in, awaits_old_tower: is_moving_in })
  none
}

// A stay at a buffer with another start number is like one that closed, and wasn't canceled.
pub fn Model.add_foreign_stay(edit self) { @visits.push(Visit { phone: 0, is_open: false }) }

pub type Command =
  | sleep
  | wake(u8?)
  | begin_move
  | finish_move
  | finish_arrival
  | cancel_move
  | cancel_arrival
  | detach

pub fn Model.obey(edit self, n: Int, command: Command) -> Refusal? {
  edit visit = @visits[n]
  if not visit.is_open {
    return if command is :finish_move | :finish_arrival { none } else { :unknown_stay }
  }

  if command is :sleep | :wake(_) | :begin_move and visit.is_moving { return :moving }
  if command is :finish_move | :cancel_move and not visit.is_moving { return :not_moving }
  match command {
    :sleep => visit.is_awake = false
    :wake(last) => {
      visit.is_awake = true
      if last is some(sequence) { _ = @note_received(visit.phone, sequence) }
      @free_already_received(n)
    }
    :begin_move => {
      visit.is_awake = false
      visit.is_moving = true
    }
    :finish_move => if not visit.has_switched {
      @switch(n)
      @begin_wait(n)
    }
    :finish_arrival => if visit.awaits_old_tower { @begin_wait(n) }
    :cancel_move => {
      if visit.has_switched { return :too_late }
      visit.is_moving = false
      visit.relabel(:sent_on, :ready)
    }
    :cancel_arrival => {
      if not visit.awaits_old_tower or @waits.any(wait => wait.0 == n) { return :too_late }
      visit.was_canceled = true
      @counts.canceled += visit.packets.size
      @close(n)
    }
    :detach => {
      @counts.discarded += visit.packets.size
      @close(n)
    }
  }

  @update_turns()
  none
}

// Any of one phone's equally full visits may give way, so tie_break says which to prefer.
pub fn Model.receive(
  edit self,
  n: Int,
  route: Route,
  sequence: Int,
  payload: [u8],
  tie_break: Int?,
) -> Verdict {
  @counts.received += 1
  if route is :direct and @visits[n].is_open and @visits[n].awaits_old_tower { @begin_wait(n) }
  if @objection(@visits[n], route, sequence, payload) is some(reason) { return @drop(reason) }
  losers = @who_may_give_way(n)
  if losers.size > 0 {
    @push_out(losers.first_where(loser => loser == tie_break) else losers[0])
  } else if @shortage(@visits[n].phone) is some(reason) {
    verdict = @drop(reason)
    if route is :direct { return verdict }
    oldest = @visits[n].first(:held) else return verdict
    _ = @visits[n].packets.remove(oldest)
  }

  edit visit = @visits[n]
  is_held = route is :direct and visit.awaits_old_tower
  visit.packets.push(Packet { sequence, payload, standing: if is_held { :held } else { :ready } })
  visit.packets.sort_by(packet => packet.sequence)
  visit.accepted.push((route, sequence))
  @update_turns()
  if is_held { :held } else { :queued }
}

pub fn Model.receive_marker(edit self, n: Int, route: Route) {
  if not @visits[n].is_open { return }
  if route is :forwarded and @visits[n].awaits_old_tower {
    @visits[n].awaits_old_tower = false
    @visits[n].relabel(:held, :ready)
    @end_wait(n)
    if @visits[n].has_switched and not @visits[n].gateway_has_ended { @begin_wait(n) }
  }

  if route is :direct and @visits[n].is_moving {
    @switch(n)
    @visits[n].gateway_has_ended = true
    if @visits[n].awaits_old_tower { @begin_wait(n) } else { @end_wait(n) }
  }

  @update_turns()
}

// A timeout stands in for the marker that didn't come.
pub fn Model.advance(edit self, now: Int) {
  @now = now
  for (n, began) in copy @waits {
    if now - began < @limits.marker_timeout.ms() { continue }
    @counts.marker_timeouts += 1
    @receive_marker(n, if @visits[n].awaits_old_tower { :forwarded } else { :direct })
  }
}

pub data Sent { phone: u64, sequence: Int, payload: List<u8> }

pub fn Model.deliver_to(edit self, n: Int) -> Sent? {
  var sent: Sent? = none
  while sent is none and @visits[n].is_awake and @visits[n].first(:ready) is some(first) {
    packet = @visits[n].packets.remove(first)
    phone = @visits[n].phone
    if @note_received(phone, packet.sequence) {
      @counts.delivered += 1
      sent = Sent { phone, sequence: packet.sequence, payload: packet.payload }
    } else {
      @counts.already_received += 1
    }
  }

  @radio_turns.retain(other => other != n)
  @update_turns()
  sent
}

pub fn Model.deliver_next(edit self) -> Sent? {
  while @radio_turns.first() is some(n) {
    if @deliver_to(n) is some(sent) { return sent }
  }

  none
}

fn Model.can_forward(self, n: Int) -> Bool {
  visit = @visits[n]
  is_done = visit.gateway_has_ended and not visit.awaits_old_tower
  visit.is_open and visit.is_moving and (visit.count(:ready) > 0 or is_done)
}

// The end marker has no packet.
pub data Offer { visit: Int, packet: (Int, List<u8>)? }

pub fn Model.forward_next(edit self, is_link_up: Bool) -> Offer? {
  if @link_turns.is_empty() { return none }
  n = @link_turns.remove(0)
  first = @visits[n].first(:ready)
  packet = first.map(i => (@visits[n].packets[i].sequence, copy @visits[n].packets[i].payload))
  if is_link_up {
    if first is some(i) { @visits[n].packets[i].standing = :sent_on } else { @close(n) }
    if @visits[n].has_switched { @switch(n) }
  }

  @update_turns()
  Offer { visit: n, packet }
}

fn Model.objection(self, visit: Visit, route: Route, sequence: Int, payload: [u8]) -> Drop? {
  if route is :forwarded and visit.was_canceled { return :canceled }
  if not visit.is_open or (route is :forwarded and not visit.awaits_old_tower) { return :straggler }
  is_in_order = match route {
    :direct => visit.accepted.all(earlier => earlier.1 < sequence)
    :forwarded => visit.accepted.all(earlier => earlier.0 is :direct or earlier.1 < sequence)
      and visit.packets.all(packet => packet.standing is not :held or sequence < packet.sequence)
  }

  if not is_in_order {
    :out_of_order
  } else if sequence <= @last_received(visit.phone) {
    :already_received
  } else if payload.size > @limits.slot_size {
    :too_large
  } else {
    none
  }
}

fn Model.shortage(self, phone: u64) -> Drop? {
  share = @share_of(phone) else panic("an open visit's phone has a share")
  if @slots_used_by(phone) >= share { return :over_share }
  if @slots_used() >= @limits.slots { :pool_full } else { none }
}

fn Model.who_may_give_way(self, n: Int) -> List<Int> {
  if not @limits.push_out { return [] }
  visit = @visits[n]
  shortage = @shortage(visit.phone) else return []
  itself: List<Int> = if visit.is_idle() and visit.packets.size > 0 { [n] } else { [] }
  if shortage is :over_share { return itself }

  fullest = @fullest_idle_visits()
  is_far_fuller = fullest.any(other => @visits[other].packets.size - visit.packets.size >= 2)
  if not visit.is_idle() or is_far_fuller { fullest } else { itself }
}

// Of the idle visits that have the most packets, those of the lowest phone.
fn Model.fullest_idle_visits(self) -> List<Int> {
  var found = List.filled_by(@visits.size, n => n)
  found.retain(n => @visits[n].is_idle() and @visits[n].packets.size > 0)
  most = found.map(n => @visits[n].packets.size).max()
  found.retain(n => @visits[n].packets.size == most)
  lowest = found.map(n => @visits[n].phone).min()
  found.filter(n => @visits[n].phone == lowest)
}

fn Model.push_out(edit self, n: Int) {
  edit visit = @visits[n]
  oldest = visit.packets.find_min_by(packet => packet.sequence) else panic("it has a packet")
  _ = visit.packets.remove(oldest)
  visit.pushed_out += 1
  @counts.pushed_out += 1
}

fn Model.drop(edit self, reason: Drop) -> Verdict {
  @counts.stragglers += Int(reason is :straggler)
  @counts.over_share += Int(reason is :over_share)
  @counts.pool_full += Int(reason is :pool_full)
  @counts.too_large += Int(reason is :too_large)
  @counts.out_of_order += Int(reason is :out_of_order)
  @counts.already_received += Int(reason is :already_received)
  @counts.canceled += Int(reason is :canceled)
  :dropped(reason)
}

fn Model.last_received(self, phone: u64) -> Int {
  @phones_last.get(phone) else panic("an open visit's phone is known")
}

fn Model.note_received(edit self, phone: u64, sequence: Int) -> Bool {
  last = @last_received(phone)
  @phones_last[phone] = max(last, sequence)
  sequence > last
}

fn Model.free_already_received(edit self, n: Int) {
  last = @last_received(@visits[n].phone)
  before = @visits[n].packets.size
  @visits[n].packets.retain(packet => packet.standing is :held or packet.sequence > last)
  @counts.already_received += before - @visits[n].packets.size
}

fn Model.switch(edit self, n: Int) {
  @visits[n].has_switched = true
  @counts.handed_over += @visits[n].count(:sent_on)
  @visits[n].packets.retain(packet => packet.standing is not :sent_on)
}

fn Model.close(edit self, n: Int) {
  @visits[n].is_open = false
  @visits[n].is_awake = false
  @visits[n].packets.clear()
  if not @is_visiting(@visits[n].phone) { _ = @own_shares.swap_remove(@visits[n].phone) }
  @end_wait(n)
}

fn Model.begin_wait(edit self, n: Int) {
  if not @waits.any(wait => wait.0 == n) { @waits.push((n, @now)) }
}

fn Model.end_wait(edit self, n: Int) { @waits.retain(wait => wait.0 != n) }

fn Model.update_turns(edit self) {
  for n, visit in @visits {
    if visit.is_awake and visit.count(:ready) > 0 {
      @radio_turns.push_unique(n)
    } else {
      @radio_turns.retain(other => other != n)
    }

    if @can_forward(n) {
      @link_turns.push_unique(n)
    } else {
      @link_turns.retain(other => other != n)
    }
  }
}

// Once a stay's entry has been reused, a tower no longer knows that it was canceled.
pub fn Model.forget_cancellation(edit self, n: Int) { @visits[n].was_canceled = false }
