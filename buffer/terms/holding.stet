// Terms for claims about time, and about holding new traffic for an end marker.

part of handover

spec fn Stay.is_overdue(self, now: MonotonicTime) -> Bool { @deadline is some(due) and due <= now }

spec fn due_at(stays: [Stay], index: u32) -> MonotonicTime {
  stays.get(index)?.deadline else MonotonicTime.distant_future()
}

// One timeout after a call that gives this time.
internal spec fn Buffer.timeout_from(self, now: MonotonicTime) -> MonotonicTime {
  max(@now, now) + @limits.marker_timeout
}

// Whether the clock has come to this time, and every wait that's run out by then has ended.
spec fn Buffer.has_reached(self, time: MonotonicTime) -> Bool {
  @now == time and every stay in @stays { not stay.is_overdue(time) }
}

// The buffer as it would be if only time had passed.
internal spec fn Buffer.advanced_to(self, now: MonotonicTime) -> Buffer {
  var later = self
  later.advance(now)
  later
}

// What the passing of time leaves as it was.
spec fn Buffer.has_only_waited(self, before: Buffer) -> Bool {
  @counts.stragglers == before.counts.stragglers
    and @counts.delivered == before.counts.delivered
    and @counts.pushed_out == before.counts.pushed_out
    and @stays.size == before.stays.size
    and every index, stay in @stays {
      earlier = before.stays[index]
      stay.is_open() == earlier.is_open()
        and stay.generation == earlier.generation
        and stay.account == earlier.account
        and (not stay.is_holding
          or (earlier.is_holding
            and stay.deadline == earlier.deadline
            and @pool.slots_in(stay.ready) == before.pool.slots_in(earlier.ready)))
    }
}

spec fn Stay.holds_at(self, now: MonotonicTime) -> Bool {
  @is_open() and @is_holding and not @is_overdue(now)
}

// Whether the stay is open, and is waiting for the old tower's marker.
internal spec fn Buffer.is_waiting(self, id: StayId) -> Bool {
  @is_current(id) and @stays[id.index].is_holding
}

// Whether that wait is over, or will have run out by this time.
internal spec fn Buffer.ends_wait_by(self, id: StayId, time: MonotonicTime) -> Bool {
  not @is_waiting(id) or @stays[id.index].is_overdue(time)
}

// If the stay was holding and its deadline hasn't come, it's still holding. Its deadline hasn't
// moved, and if it's just been given one, that's a whole timeout away.
spec fn Buffer.keeps_holding(self, before: Buffer, index: Int) -> Bool {
  earlier = before.stays.get(index) else return true
  stay = @stays.get(index) else return false
  is_new_wait = earlier.deadline is none and stay.deadline == @now + @limits.marker_timeout
  not earlier.holds_at(@now)
    or (stay.is_open() and stay.is_holding and (stay.deadline == earlier.deadline or is_new_wait))
}

// If the stay was holding and its deadline hasn't come, it holds just the slots that it did.
spec fn Buffer.keeps_held_slots(self, before: Buffer, index: Int) -> Bool {
  earlier = before.stays.get(index) else return true
  stay = @stays.get(index) else return false
  not earlier.holds_at(@now) or @pool.slots_in(stay.held) == before.pool.slots_in(earlier.held)
}

// Both keeps_holding and keeps_held_slots are true, and the stay hasn't been given a deadline.
spec fn Buffer.leaves_hold_alone(self, before: Buffer, index: Int) -> Bool {
  earlier = before.stays.get(index) else return true
  stay = @stays.get(index) else return false
  not earlier.holds_at(@now)
    or (stay.is_open()
      and stay.is_holding
      and stay.deadline == earlier.deadline
      and @pool.slots_in(stay.held) == before.pool.slots_in(earlier.held))
}

// Whether no open stay has gone back to holding, and each that's still waiting has the deadline
// that it had, if it had one. A stay loses its deadline as it closes.
internal spec fn Buffer.has_prolonged_no_wait(self, before: Buffer) -> Bool {
  @stays.size == before.stays.size and every index, stay in @stays {
    earlier = before.stays[index]
    keeps_deadline = earlier.deadline is none or stay.deadline == earlier.deadline
    if earlier.is_open() and stay.is_holding {
      earlier.is_holding and (keeps_deadline or not stay.is_open())
    }
  }
}

// Whether the stays differ only in what's ready or forwarded.
spec fn Buffer.stays_differ_only_in_ready_and_forwarded(self, before: Buffer) -> Bool {
  @stays.size == before.stays.size and every index, stay in @stays {
    earlier = before.stays[index]
    identical(stay, Stay { ..earlier, ready: stay.ready, forwarded: stay.forwarded })
      and @pool.slots_in(stay.held) == before.pool.slots_in(earlier.held)
  }
}
