// Terms for claims about stays, their ids and their slots, and about the buffer as a whole.

part of handover

spec fn Stay.is_open(self) -> Bool { @state is not :closed }

spec fn Stay.is_on(self, account: Int) -> Bool { @is_open() and @account == account }

spec fn Stay.size(self) -> Int { @forwarded.size + @ready.size + @held.size }

spec fn Buffer.is_open(self, index: u32) -> Bool { index < @stays.size and @stays[index].is_open() }

internal spec fn Buffer.is_current(self, id: StayId) -> Bool {
  id.start_number == @start_number
    and @is_open(id.index)
    and @stays[id.index].generation == id.generation
}

spec fn Buffer.is_for(self, stay: Stay, phone: u64) -> Bool {
  stay.is_open() and @phones.accounts.get(stay.account) is some(account) and account.phone == phone
}

internal spec fn Buffer.is_stay_of(self, id: StayId, phone: u64) -> Bool {
  @is_current(id) and @is_for(@stays[id.index], phone)
}

// All of a stay's slots, from its earliest packet to its latest.
spec fn Buffer.slots_of(self, stay: Stay) -> [u32] {
  @pool.slots_in(stay.forwarded) + @pool.slots_in(stay.ready) + @pool.slots_in(stay.held)
}

// Whether the two differ in nothing but their counts.
internal spec fn Buffer.differs_only_in_counts(self, other: Buffer) -> Bool {
  @differs_only_in_counts_and_forward_turns(other) and identical(@to_forward, other.to_forward)
}

// Whether the two differ in nothing but their counts, and which stays are in line to forward.
spec fn Buffer.differs_only_in_counts_and_forward_turns(self, other: Buffer) -> Bool {
  identical(@stays, other.stays)
    and identical(@pool, other.pool)
    and identical(@phones, other.phones)
    and identical(@vacant_stays, other.vacant_stays)
    and identical(@to_deliver, other.to_deliver)
    and identical(@timers, other.timers)
    and identical(@ranking, other.ranking)
    and @now == other.now
}
