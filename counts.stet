// What became of the packets that a tower was given.

// Why a packet was dropped as it came in.
pub type Drop =
  | straggler   // It was forwarded after the end marker or its timeout, or its stay had closed.
  | over_share  // Its phone had used all of its share.
  | pool_full
  | too_large  // It didn't fit in a slot.
  | out_of_order  // It was a repeat, or a later packet had overtaken it.
  | already_received  // It's new to its stay, but the phone has it or a later one.
  | canceled  // It was forwarded for a move that's been canceled, so the old tower still has it.

// Each packet that was received is either still in the pool or in exactly one of the other counts
// of packets.
pub data Counts {
  received: Int = 0,
  delivered: Int = 0,

  // It was forwarded, and the move can no longer be canceled.
  handed_over: Int = 0,

  // The phone already had this packet or a later one, whether that was known as it came in or only
  // once it was in the pool.
  already_received: Int = 0,

  // It was waiting when its stay was closed.
  discarded: Int = 0,

  // It was waiting in an idle stay, and gave its slot to a packet that had no room.
  pushed_out: Int = 0,

  // One for each other kind of Drop.
  stragglers: Int = 0,
  over_share: Int = 0,
  pool_full: Int = 0,
  too_large: Int = 0,
  out_of_order: Int = 0,
  canceled: Int = 0,  // This includes those that were already in the pool.

  // How many times the wait for an end marker ran out.
  marker_timeouts: Int = 0,
}

// The packets that this tower gave up on. It leaves out those that were out of order, since a tower
// can't tell which of them were only repeats.
pub fn Counts.lost(self) -> Int {
  @stragglers + @over_share + @pool_full + @too_large + @discarded + @pushed_out
}

// The packets that have left the pool, or never got in.
pub spec fn Counts.settled(self) -> Int {
  @delivered
    + @handed_over
    + @already_received
    + @discarded
    + @pushed_out
    + @stragglers
    + @over_share
    + @pool_full
    + @too_large
    + @out_of_order
    + @canceled
}

pub fn add_drop(edit counts: Counts, reason: Drop) {
  match reason {
    :straggler => counts.stragglers += 1
    :over_share => counts.over_share += 1
    :pool_full => counts.pool_full += 1
    :too_large => counts.too_large += 1
    :out_of_order => counts.out_of_order += 1
    :already_received => counts.already_received += 1
    :canceled => counts.canceled += 1
  }
}
