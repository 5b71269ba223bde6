// Terms for claims about what becomes of a packet that comes in.

part of handover

// Whether the stay has the same slots ready, and after them this packet if it was queued. An idle
// stay may have had the first one pushed out.
spec fn Buffer.has_readied_only(
  self,
  before: Buffer,
  index: u32,
  verdict: Verdict,
  sequence: Int,
) -> Bool {
  earlier = before.stays.get(index) else return false
  stay = @stays.get(index) else return false
  has_given_way = earlier.can_give_way() and stay.pushed_out > earlier.pushed_out
  ready_before = before.pool.slots_in(earlier.ready)[Int(has_given_way)..]
  ready = @pool.slots_in(stay.ready)
  if verdict is not :queued { return ready == ready_before }
  ready.last() is some(slot)
    and ready == ready_before + [slot]
    and slot < @pool.slot_count()
    and @pool.sequence(slot) == sequence
}

// Whether one more packet has been received, and is a straggler only if its verdict says so.
spec fn Buffer.has_counted(self, before: Buffer, verdict: Verdict) -> Bool {
  @counts.received == before.counts.received + 1
    and @counts.delivered == before.counts.delivered
    and @counts.stragglers == before.counts.stragglers + Int(verdict == :dropped(:straggler))
}
