// Whether a packet that comes in is queued, held or dropped.

part of handover

fn Buffer.receive_direct(edit self, index: u32, sequence: Sequence, payload: [u8]) -> Verdict {
  proved require @is_open(index)

  claim @has_readied_only(old self, index, result, sequence)
  claim @has_counted(old self, result) and @keeps_last_numbers(old self)
  claim @keeps_holding(old self, index)
  claim every other, stay in @stays { stay.is_holding == (old @stays)[other].is_holding }
  claim if (old self).is_old_to_phone(index, sequence) {
    result is :dropped(_) and @keeps_held_slots(old self, index)
  }

  claim @has_honored_share(old self, index, result)
  claim @has_spared_active_stay(old self, index, result)
  claim @has_traded_at_most_one(old self, index, result)
  claim every other in 0..@stays.size { @has_only_given_way(old self, other, to: index) }
  claim every other in 0..@stays.size { other == index or @leaves_hold_alone(old self, other) }

  // New traffic isn't made ready while the stay is holding, and isn't held otherwise.
  claim if old @stays[index].is_holding {
    result is not :queued and identical(@stays[index].ready, old @stays[index].ready)
  } else {
    result is not :held
  }

  // The gateway has switched to this stay, so the end marker is on its way.
  if @stays[index].is_holding { @start_timer(index) }

  if sequence <= @stays[index].last_queued { return @drop(:out_of_order) }
  if @phone_has(index, sequence) { return @drop(:already_received) }
  if payload.size > @limits.slot_size { return @drop(:too_large) }
  if @limits.push_out { @make_room(index) }
  if charge_slot(edit @phones, @stays[index].account, @pool) is some(shortage) {
    return @drop(shortage)
  }

  @counts.received += 1
  edit stay = @stays[index]
  stay.last_queued = sequence
  if stay.is_holding {
    @pool.push(edit stay.held, sequence, payload)
    return :held
  }

  @pool.push(edit stay.ready, sequence, payload)
  rank(edit @ranking, index, stay, @phones, @limits)
  @schedule(index)
  :queued
}

fn Buffer.receive_forwarded(edit self, index: u32, sequence: Sequence, payload: [u8]) -> Verdict {
  proved require @is_open(index)

  claim @has_readied_only(old self, index, result, sequence)
  claim @has_counted(old self, result) and @keeps_last_numbers(old self)
  claim @keeps_holding(old self, index)
  claim every other, stay in @stays { stay.is_holding == (old @stays)[other].is_holding }
  claim if (old self).is_old_to_phone(index, sequence) {
    result is :dropped(_) and @keeps_held_slots(old self, index)
  }

  claim @has_honored_share(old self, index, result)
  claim @has_spared_active_stay(old self, index, result)
  claim @has_traded_at_most_one(old self, index, result)
  claim every other in 0..@stays.size { @has_only_given_way(old self, other, to: index) }
  claim every other in 0..@stays.size { other == index or @leaves_hold_alone(old self, other) }

  // Once the wait is over, a forwarded packet is counted as a straggler and is stored nowhere.
  claim (result == :dropped(:straggler)) == not old @stays[index].is_holding
  claim if not old @stays[index].is_holding {
    @counts.stragglers == old @counts.stragglers + 1 and identical(@pool, old @pool)
  }

  if not @stays[index].is_holding { return @drop(:straggler) }
  if not @fits_before_held(@stays[index], sequence) { return @drop(:out_of_order) }
  if @phone_has(index, sequence) { return @drop(:already_received) }
  if payload.size > @limits.slot_size { return @drop(:too_large) }
  if @limits.push_out { @make_room(index) }
  if charge_slot(edit @phones, @stays[index].account, @pool) is some(shortage) {
    if @stays[index].held.is_empty() { return @drop(shortage) }

    // It takes the slot of the oldest held packet. Otherwise new traffic, which can't go out yet,
    // would fill the share and shut out the whole of a backlog that can.
    _ = @pool.free_first(edit @stays[index].held)
    add_drop(edit @counts, shortage)
  }

  @counts.received += 1
  edit stay = @stays[index]
  stay.last_forwarded = sequence
  stay.last_queued = max(stay.last_queued, sequence)
  @pool.push(edit stay.ready, sequence, payload)
  @schedule(index)
  :queued
}

// Whether a forwarded packet would be in order at the end of what's ready, even after the splice.
fn Buffer.fits_before_held(self, stay: Stay, sequence: Sequence) -> Bool {
  if @pool.first_sequence(stay.held) is some(first_held) and sequence >= first_held { return false }
  sequence > stay.last_forwarded
}

fn Buffer.phone_has(self, index: u32, sequence: Sequence) -> Bool {
  sequence <= @phones.account(@stays[index].account).last_received
}

// Counts a slot against a phone's share, or returns why it can't have one.
fn charge_slot(edit phones: Phones, account: u32, pool: Pool) -> Drop? {
  if not phones.try_charge(account) { return :over_share }
  if pool.vacant_slots() > 0 { return none }
  phones.refund(account, 1)
  :pool_full
}

// Why to drop a packet for a stay that isn't open.
fn Buffer.reason_for_closed(self, id: StayId, route: Route) -> Drop {
  is_spare = route is :forwarded and @remembers(id) and @stays[id.index].was_canceled
  if is_spare { :canceled } else { :straggler }
}

fn Buffer.drop(edit self, reason: Drop) -> Verdict {
  @counts.received += 1
  add_drop(edit @counts, reason)
  :dropped(reason)
}
