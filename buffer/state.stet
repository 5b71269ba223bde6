// What a buffer holds, and the claims that every call has to keep true.

part of handover

pub type Buffer {
  pub readonly limits: Limits,
  pub readonly start_number: u64,
  pub readonly counts: Counts,
  pool: Pool,
  phones: Phones,
  stays: List<Stay>,

  // The entry that's been vacant longest is reused first, so that a canceled stay is remembered
  // while packets are still on their way to it.
  vacant_stays: Queue,

  to_deliver: Queue,  // The stays that have something for the radio, in turn.
  to_forward: Queue,  // The same, for other towers.

  // The stays that have a deadline. Every wait is equally long, so the oldest runs out first.
  timers: Queue,
  now: MonotonicTime,

  // Ranks the stays by their idle packets. With push_out off, it has no stays.
  ranking: Ranking,
}
  claim @stays.size == @limits.stays and @pool.slot_count() == @limits.slots

  // Every id that it gives out has the start number that it was made with.
  claim every pub method { @start_number == old @start_number }

  // Apart from the vacant one, the pool's chains are just those of the stays.
  claim @pool.chains.size == 3 * @stays.size + 1
  claim every index, stay in @stays {
    stay.forwarded.number == 3 * index + 1
      and stay.ready.number == 3 * index + 2
      and stay.held.number == 3 * index + 3
  }
  claim every stay in @stays {
    @pool.has(stay.forwarded) and @pool.has(stay.ready) and @pool.has(stay.held)
  }

  // No slot leaks: a chain has packets only while they have a way out of it.
  claim every stay in @stays {
    (stay.is_open() or stay.size() == 0)
      and (stay.is_holding or stay.held.size == 0)
      and (stay.state is :leaving(_) or stay.forwarded.size == 0)
  }

  // Each queue has only stays that belong in it, and every closed stay can be reused.
  claim @vacant_stays.ends == @stays.size and @timers.ends == @stays.size
  claim @to_deliver.ends == @stays.size and @to_forward.ends == @stays.size
  claim every index, stay in @stays { @vacant_stays.has(index) == not stay.is_open() }
  claim every index, stay in @stays { not @to_deliver.has(index) or stay.state is :awake }
  claim every index, stay in @stays { not @to_forward.has(index) or stay.can_forward() }
  claim every index, stay in @stays { @timers.has(index) == (stay.deadline is not none) }
  claim every stay in @stays { stay.is_open() or stay.deadline is none }

  // An account is charged for just the slots that its stays' chains hold, and its share starts as
  // the one in the limits.
  claim @phones.default_share == @limits.share
  claim every stay in @stays {
    not stay.is_open()
      or (stay.account < @phones.accounts.size and @phones.accounts[stay.account].stays > 0)
  }
  claim every index, account in @phones.accounts {
    account.stays == @stays.count(stay => stay.is_on(index))
  }
  claim every index, account in @phones.accounts {
    account.slots_used == @stays.sum(stay => if stay.is_on(index) { stay.size() } else { 0 })
  }

  // The ranking is never out of date.
  claim @ranking.stays == if @limits.push_out { @stays.size } else { 0 }
  claim every index, stay in @stays {
    if @limits.push_out { @ranking.entry(index).packets == stay.idle_packets() }
  }
  claim every index, stay in @stays {
    if @limits.push_out and stay.idle_packets() > 0 { @is_for(stay, @ranking.entry(index).phone) }
  }

  // Each packet that was passed to receive is either in a slot or counted once.
  claim @counts.received == @counts.settled() + @limits.slots - @pool.vacant_slots()
  claim @stays.sum(stay => stay.size()) + @pool.vacant_slots() == @limits.slots
  claim every pub method except [receive] { @counts.received == old @counts.received }

  // Only a delivery counts as one, and only a packet that's coming in can be a straggler.
  claim every pub method except [deliver_next, deliver_to] {
    @counts.delivered == old @counts.delivered
  }
  claim every pub method except [receive] { @counts.stragglers == old @counts.stragglers }

  // Only a packet that's coming in can push one out.
  claim every pub method except [receive] { @counts.pushed_out == old @counts.pushed_out }

  // Held traffic always has a deadline, which is at most the timeout away. The first timer is the
  // soonest.
  claim every stay in @stays { stay.held.size == 0 or stay.deadline is not none }
  claim every stay in @stays {
    if stay.deadline is some(due) { due <= @now + @limits.marker_timeout }
  }
  claim every j in 0..@timers.members.size {
    every i in 0..j {
      due_at(@stays, @timers.members[i]) <= due_at(@stays, @timers.members[j])
    }
  }

  // Only the caller's time moves the clock.
  claim every pub method except [
    advance,
    finish_move,
    finish_arrival,
    receive,
    receive_marker,
    deliver_next,
    deliver_to,
    forward_next,
  ] { @now == old @now }

  // A stay goes on holding until its deadline. The calls that are left out claim the same of every
  // stay but the one that they're given, and say what they do to that one.
  claim every pub method except [
    receive,
    receive_marker,
    finish_move,
    finish_arrival,
    detach,
    cancel_arrival,
  ] {
    every index in 0..@stays.size { @leaves_hold_alone(old self, index) }
  }

  // No call gives the old tower's marker more time, or lets stragglers in once the wait is over.
  claim every pub method { @has_prolonged_no_wait(old self) }

  // While a phone has a stay here, only waking or a delivery changes its last number, and they only
  // raise it.
  claim every pub method except [wake, deliver_next, deliver_to] {
    every number: u64 {
      if (old self).last_received(number) is some(earlier)
          and @last_received(number) is some(latest) {
        earlier == latest
      }
    }
  }

  // A phone's first stay starts with the share in the limits, and only set_share changes it.
  claim every pub method except [set_share] {
    every number: u64 {
      if @phones.share_of(number) is some(share) {
        share == ((old @phones).share_of(number) else @limits.share)
      }
    }
  }
