// Whether a packet that comes in is queued, held or dropped.

part of handover

// Takes in a packet for a stay that's open.
inline fn Buffer.admit(
  edit self,
  index: u32,
  route: Route,
  sequence: Sequence,
  payload: [u8],
) -> Verdict {
  proved require @is_open(index)

  claim @has_readied_only(old self, index, result, sequence)
  claim @has_counted(old self, result) and @keeps_last_numbers(old self)
  claim @keeps_holding(old self, index)
  claim every other, stay in @stays { stay.is_holding == (old @stays)[other].is_holding }
  claim if (old self).is_old_to_phone(index, sequence) {
    result is :dropped(_) and @keeps_held_slots(old self, index)
  }

  claim @has_honored_share(old self, index, result)
  claim @has_spared_active_stay(old self, index, result)
  claim @has_traded_at_most_one(old self, index, result)
  claim every other in 0..@stays.size { @has_only_given_way(old self, other, to: index) }
  claim every other in 0..@stays.size { other == index or @leaves_hold_alone(old self, other) }

  // New traffic isn't made ready while the stay is holding, and isn't held otherwise.
  claim if route is :direct {
    if old @stays[index].is_holding {
      result is not :queued and identical(@stays[index].ready, old @stays[index].ready)
    } else {
      result is not :held
    }
  }

  // Once the wait is over, a forwarded packet is counted as a straggler and is stored nowhere.
  claim if route is :forwarded {
    (result == :dropped(:straggler)) == not old @stays[index].is_holding
  }

  claim if route is :forwarded and not old @stays[index].is_holding {
    @counts.stragglers == old @counts.stragglers + 1 and identical(@pool, old @pool)
  }

  // Even if it's dropped, new traffic shows that the gateway has switched to this stay.
  if route is :direct and @stays[index].is_holding { @start_timer(index) }

  if @reason_to_drop(index, route, sequence, payload) is some(reason) { return @drop(reason) }
  if @limits.push_out { @make_room(index) }
  if @shortage(index) is some(shortage) {
    if route is :direct or @stays[index].held.is_empty() { return @drop(shortage) }

    // It takes the slot of the oldest held packet. Otherwise new traffic, which can't go out yet,
    // would fill the share and shut out the whole of a backlog that can.
    @drop_oldest_held(index, shortage)
  }

  @store(index, route, sequence, payload)
}

// Why an open stay can't take a packet, even if there's room.
fn Buffer.reason_to_drop(
  self,
  index: u32,
  route: Route,
  sequence: Sequence,
  payload: [u8],
) -> Drop? {
  stay = @stays[index]
  match route {
    :direct => if sequence <= stay.last_queued { return :out_of_order }
    :forwarded => {
      if not stay.is_holding { return :straggler }
      if not @fits_before_held(stay, sequence) { return :out_of_order }
    }
  }

  if @phone_has(index, sequence) { return :already_received }
  if payload.size > @limits.slot_size { :too_large } else { none }
}

// Whether a forwarded packet would be in order at the end of what's ready, even after the splice.
fn Buffer.fits_before_held(self, stay: Stay, sequence: Sequence) -> Bool {
  if @pool.first_sequence(stay.held) is some(first_held) and sequence >= first_held { return false }
  sequence > stay.last_forwarded
}

fn Buffer.phone_has(self, index: u32, sequence: Sequence) -> Bool {
  sequence <= @phones.account(@stays[index].account).last_received
}

// Why the stay has no room for another packet, if it hasn't.
fn Buffer.shortage(self, index: u32) -> Drop? {
  account = @phones.account(@stays[index].account)
  if account.slots_used == account.share { return :over_share }
  if @pool.vacant_slots() == 0 { :pool_full } else { none }
}

fn Buffer.drop_oldest_held(edit self, index: u32, reason: Drop) {
  proved require @is_open(index), @stays[index].held.size > 0

  edit stay = @stays[index]
  _ = @pool.free_first(edit stay.held)
  @phones.refund(stay.account, 1)
  add_drop(edit @counts, reason)
}

// Copies an accepted packet into the pool, and charges it to its phone, which has room for it.
inline fn Buffer.store(
  edit self,
  index: u32,
  route: Route,
  sequence: Sequence,
  payload: [u8],
) -> Verdict {
  proved require @is_open(index), not @is_at_share(index)
  proved require match route {
    :direct => not @stays[index].is_holding or @stays[index].deadline is not none
    :forwarded => @stays[index].is_holding
  }

  @counts.received += 1
  edit stay = @stays[index]
  _ = @phones.try_charge(stay.account)
  stay.last_queued = max(stay.last_queued, sequence)
  if route is :forwarded {
    // The stay is holding, so it has no idle packets, and its rank doesn't change.
    stay.last_forwarded = sequence
    @pool.push(edit stay.ready, sequence, payload)
  } else if stay.is_holding {
    @pool.push(edit stay.held, sequence, payload)
    return :held
  } else {
    @pool.push(edit stay.ready, sequence, payload)
    rank(edit @ranking, index, stay, @phones, @limits)
  }

  // Only this stay has changed, so the sums over all of them rise by just one.
  prove stay.size() == (old @stays)[index].size() + 1
  prove identical(@stays, (old @stays).with_item_at(index, stay))
  @schedule(index)
  :queued
}

// Why to drop a packet for a stay that isn't open.
fn Buffer.reason_for_closed(self, id: StayId, route: Route) -> Drop {
  is_spare = route is :forwarded and @remembers(id) and @stays[id.index].was_canceled
  if is_spare { :canceled } else { :straggler }
}

fn Buffer.drop(edit self, reason: Drop) -> Verdict {
  @counts.received += 1
  add_drop(edit @counts, reason)
  :dropped(reason)
}
