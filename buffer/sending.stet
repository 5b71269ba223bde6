// Taking packets from stays in turn, for the radio and for other towers.

part of handover

// Gives the stay a turn to send, if it has anything to send. Unless this is inlined, receive is
// slower.
inline fn Buffer.schedule(edit self, index: u32) {
  stay = @stays[index]
  has_packet = not stay.ready.is_empty()
  match stay.state {
    :awake => if has_packet { @to_deliver.add(index) }
    :leaving(_) | :left(_) => if has_packet { @to_forward.add(index) }
    :ending(_) => if has_packet or not stay.is_holding { @to_forward.add(index) }
    :closed | :asleep => {}
  }
}

// Takes a packet from the first stay in line that has one for the radio, and returns the stay's
// index and the slot.
fn Buffer.take_in_turn(edit self) -> (u32, u32)? {
  claim if result is some((index, slot)) {
    account = @stays[index].account
    @is_open(index)
      and slot < @limits.slots
      and (old @phones).accounts[account].last_received < @pool.sequence(slot)
      and @has_raised_last_number(old self, account, @pool.sequence(slot))
  } else {
    @keeps_last_numbers(old self)
  }

  claim @counts.delivered == old @counts.delivered + Int(result is not none)
  claim @stays_differ_only_in_ready_and_forwarded(old self)

  while @to_deliver.pop() is some(index) {
    invariant @keeps_last_numbers(old self) and @counts.delivered == old @counts.delivered

    if @take_for_radio(index) is some(slot) { return (index, slot) }
  }

  none
}

// Frees packets from the front of the stay until it comes to one that's new to the phone, and
// returns the slot that it was in.
fn Buffer.take_for_radio(edit self, index: u32) -> u32? {
  proved require @is_open(index), @stays[index].state is :awake

  // What goes out is later than anything the phone has had, and becomes the packet to beat.
  spec account_index = old @stays[index].account
  spec ready_before = (old @pool).slots_in(old @stays[index].ready)
  spec last_before = (old self).phones.account(account_index).last_received

  claim if result is some(slot) {
    last_before < @pool.sequence(slot) == @phones.account(account_index).last_received
  } else {
    @phones.account(account_index).last_received == last_before
  }

  claim if result is some(slot) {
    @has_raised_last_number(old self, account_index, @pool.sequence(slot))
  } else {
    @keeps_last_numbers(old self)
  }

  claim @counts.delivered == old @counts.delivered + Int(result is not none)

  // It was ready, and so wasn't being held.
  claim if result is some(slot) { ready_before.has(slot) and slot < @limits.slots }
  claim @stays_differ_only_in_ready_and_forwarded(old self)
  claim never allocates

  edit stay = @stays[index]
  while not stay.ready.is_empty() {
    invariant every waiting in @pool.slots_in(stay.ready) { ready_before.has(waiting) }

    slot = @pool.free_first(edit stay.ready)
    @phones.refund(stay.account, 1)
    if @phones.try_advance(stay.account, @pool.sequence(slot)) {
      @counts.delivered += 1
      @schedule(index)
      return slot
    }

    @counts.already_received += 1
  }

  none
}

fn Buffer.delivery(self, index: u32, slot: u32) -> Delivery {
  phone = @phones.account(@stays[index].account).phone
  Delivery { phone, sequence: @pool.sequence(slot), payload: @pool.payload(slot) }
}

// Frees the ready packets that the phone turns out to have, so that they don't use up its share.
fn Buffer.free_already_received(edit self, index: u32) {
  proved require @is_open(index), @stays[index].state is :awake
  claim @stays_differ_only_in_ready_and_forwarded(old self) and @keeps_last_numbers(old self)

  // No packet that the phone lacks is freed.
  claim every slot in (old @pool).slots_in(old @stays[index].ready) {
    if slot < @limits.slots and not @is_old_to_phone(index, (old @pool).sequence(slot)) {
      @pool.slots_in(@stays[index].ready).has(slot)
    }
  }

  edit stay = @stays[index]
  last = @phones.account(stay.account).last_received
  while @pool.first_sequence(stay.ready) is some(first) and first <= last {
    _ = @pool.free_first(edit stay.ready)
    @phones.refund(stay.account, 1)
    @counts.already_received += 1
  }

  if stay.ready.is_empty() { @to_deliver.remove(index) }
}

// What a stay sends on its turn to forward.
fn Buffer.next_forward(self, index: u32) -> Forward {
  claim never allocates

  slot = @stays[index].ready.first_slot() else return :end_marker
  :packet(@pool.sequence(slot), @pool.payload(slot))
}

// Takes the packet at the front of the stay, now that it has been sent.
fn Buffer.mark_forwarded(edit self, index: u32) {
  proved require @is_open(index), not @to_forward.has(index), not @stays[index].is_idle()
  claim @stays_differ_only_in_ready_and_forwarded(old self) and @pool.has_packets_of(old @pool)
  claim every other, stay in @stays {
    @pool.slots_in(stay.ready)
      == (old @pool).slots_in((old @stays)[other].ready)[Int(other == index)..]
  }

  claim never allocates

  edit stay = @stays[index]
  if stay.state is :leaving(_) {
    _ = @pool.move_first(edit stay.ready, edit stay.forwarded)
  } else {
    // The move can't be canceled now, so the packet isn't kept.
    @phones.refund(stay.account, 1)
    @counts.handed_over += 1
    _ = @pool.free_first(edit stay.ready)
  }

  @schedule(index)
}
