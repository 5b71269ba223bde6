// Terms for claims about pushing packets out.

part of handover

// Whether it's awake, waiting for the old tower's end marker or moving. Any other open stay is
// idle.
spec fn Stay.is_active(self) -> Bool {
  @state is :awake or @is_holding or @state.destination() is not none
}

spec fn Stay.can_give_way(self) -> Bool { not @is_active() and @size() > 0 }

spec fn Buffer.phone_of(self, stay: Stay) -> Int {
  @phones.accounts.get(stay.account)?.phone else 0
}

// Whether no idle stay has more packets than this one, or as many and a lower phone number.
spec fn Buffer.is_fullest(self, index: Int) -> Bool {
  stay = @stays.get(index) else return false
  every other in @stays {
    not other.can_give_way()
      or other.size() < stay.size()
      or (other.size() == stay.size() and @phone_of(stay) <= @phone_of(other))
  }
}

// If an active stay was given a packet while an idle one could give way, nothing was lost to a full
// pool. And unless its share was full, the packet didn't take the slot of another of its own.
internal spec fn Buffer.has_spared_active_stay(
  self,
  before: Buffer,
  index: u32,
  verdict: Verdict,
) -> Bool {
  earlier = before.stays.get(index) else return false
  stay = @stays.get(index) else return false
  if not @limits.push_out or not earlier.is_active() { return true }
  if every other in before.stays { not other.can_give_way() } { return true }
  verdict != :dropped(:pool_full)
    and @counts.pool_full == before.counts.pool_full
    and (before.is_at_share(index)
      or stay.size() == earlier.size() + Int(verdict is not :dropped(_)))
}

// Whether nothing was pushed out, or else one packet was, for one that had no room and has taken
// its place. The stays' own counts rise by as much as the tower's.
internal spec fn Buffer.has_traded_at_most_one(
  self,
  before: Buffer,
  index: u32,
  verdict: Verdict,
) -> Bool {
  pushed_out = @counts.pushed_out - before.counts.pushed_out
  is_trade = @limits.push_out
    and (before.is_at_share(index) or before.pool.vacant_slots() == 0)
    and verdict is not :dropped(_)
    and @pool.vacant_slots() == before.pool.vacant_slots()

  (pushed_out == 0 or (pushed_out == 1 and is_trade))
    and @stays.sum(stay => stay.pushed_out)
      == before.stays.sum(stay => stay.pushed_out) + pushed_out
}

// Whether the stay had a packet pushed out only if it was idle. If the new packet was for another
// stay, this one has the slots that it had, except that the fullest may have lost its first one to
// a phone that was within its share.
internal spec fn Buffer.has_only_given_way(self, before: Buffer, index: Int, to: u32) -> Bool {
  earlier = before.stays.get(index) else return false
  stay = @stays.get(index) else return false
  lost = stay.pushed_out - earlier.pushed_out
  if lost != 0 and not (lost == 1 and earlier.can_give_way()) { return false }
  if index == to { return true }

  ready_before = before.pool.slots_in(earlier.ready)
  (lost == 0 or (before.is_fullest(index) and not before.is_at_share(to)))
    and lost <= ready_before.size
    and @pool.slots_in(stay.ready) == ready_before[lost..]
    and @pool.slots_in(stay.held) == before.pool.slots_in(earlier.held)
    and @pool.slots_in(stay.forwarded) == before.pool.slots_in(earlier.forwarded)
}
