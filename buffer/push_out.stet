// Making room for a packet, by pushing out an idle stay's oldest.

part of handover

fn Stay.is_idle(self) -> Bool { @state is :asleep and not @is_holding }

// How many of its packets could be pushed out. All of an idle stay's are ready.
fn Stay.idle_packets(self) -> u32 {
  if @is_idle() { @ready.size } else { 0 }
}

// If the stay has no room for a packet, pushes out the oldest one of whichever stay gives way.
fn Buffer.make_room(edit self, index: u32) {
  proved require @is_open(index), @limits.push_out

  // An active stay that's within its share gets a slot, unless no idle stay has one to give.
  claim if (old @stays)[index].is_active() and not (old self).is_at_share(index) {
    not @is_at_share(index)
      and (@pool.vacant_slots() > 0 or every other in old @stays { not other.can_give_way() })
  }

  // Whenever a packet goes, the stay has room for the new one.
  claim identical(self, old self) or (not @is_at_share(index) and @pool.vacant_slots() > 0)

  claim every other in 0..@stays.size { @has_only_given_way(old self, other, to: index) }

  loser = @stay_to_give_way(index) else return
  edit stay = @stays[loser]
  _ = @pool.free_first(edit stay.ready)
  @phones.refund(stay.account, 1)
  stay.pushed_out += 1
  @counts.pushed_out += 1
  rank(edit @ranking, loser, stay, @phones, @limits)
}

// Which stay gives up a slot to a packet for this one. Returns none if there's room already, or if
// no stay may be made to.
fn Buffer.stay_to_give_way(self, index: u32) -> u32? {
  proved require @is_open(index)
  claim if result is some(loser) { loser < @stays.size and @stays[loser].idle_packets() > 0 }
  claim if result is some(loser) and loser != index { @is_fullest(loser) }

  stay = @stays[index]
  account = @phones.account(stay.account)
  itself: u32? = if stay.idle_packets() > 0 { index } else { none }
  if account.slots_used == account.share { return itself }
  if @pool.vacant_slots() > 0 { return none }

  // If an idle stay took from one that had just one packet more, they'd only swap places.
  fullest = try @ranking.leader()
  if stay.is_idle() and fullest.packets < Int(stay.ready.size) + 2 { itself } else { fullest.stay }
}

// Brings the ranking up to date, after a change to the stay's idle packets. If a call is missing,
// Buffer's claims can't be proved. A method can't do this, since they have to hold when it starts.
inline fn rank(edit ranking: Ranking, index: u32, stay: Stay, phones: Phones, limits: Limits) {
  if not limits.push_out { return }
  phone = phones.account(stay.account).phone
  ranking.update(Entry { phone, stay: index, packets: stay.idle_packets() })
}
