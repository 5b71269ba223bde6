// Terms for claims about what's sent to other towers.

part of handover

// Whether it has a packet or its end marker to send to the next tower.
spec fn Stay.can_forward(self) -> Bool {
  if @ready.size > 0 {
    @state is :leaving(_) | :left(_) | :ending(_)
  } else {
    @state is :ending(_) and not @is_holding
  }
}

internal spec fn Buffer.has_turn_to_forward(self) -> Bool { @to_forward.members.size > 0 }

// Whether this is what the first stay in line has to send next: its earliest ready packet, or its
// end marker once both streams have ended and it has nothing left. The marker has no number.
internal spec fn Buffer.is_next_to_forward(
  self,
  to: Address,
  sequence: Int?,
  payload: [u8],
) -> Bool {
  index = @to_forward.members.first() else return false
  stay = @stays.get(index) else return false
  if sequence is none {
    return stay.state == :ending(to) and not stay.is_holding and stay.size() == 0
  }

  slot = @pool.slots_in(stay.ready).first() else return false
  stay.state.destination() == to
    and slot < @pool.slot_count()
    and sequence == @pool.sequence(slot)
    and payload == @pool.bytes_of(slot)
}

// Whether the first stay in line has gone to the back, and nothing else has changed.
internal spec fn Buffer.has_only_used_turn(self, before: Buffer) -> Bool {
  line = before.to_forward.members
  index = line.first() else return false
  @differs_only_in_counts_and_forward_turns(before)
    and @counts == before.counts
    and @to_forward.members == line[1..] + [index]
}

// Whether the first stay in line has given up its earliest ready packet, or has closed if it had
// none. Every other packet is still waiting where it was.
internal spec fn Buffer.has_forwarded_one(self, before: Buffer) -> Bool {
  sender = before.to_forward.members.first() else return false
  @pool.has_packets_of(before.pool)
    and @stays.size == before.stays.size
    and every index, stay in @stays {
      earlier = before.stays[index]
      ready_before = before.pool.slots_in(earlier.ready)
      has_sent_packet = index == sender and ready_before.size > 0
      has_sent_marker = index == sender and ready_before.size == 0
      stay.state == (if has_sent_marker { State.closed } else { earlier.state })
        and @pool.slots_in(stay.ready) == ready_before[Int(has_sent_packet)..]
        and @pool.slots_in(stay.held) == before.pool.slots_in(earlier.held)
    }
}
