// A fixed pool of packet slots, and the chains that are threaded through it.
//
// A chain is a singly linked list that knows both of its ends, so joining or freeing one touches at
// most one slot. The vacant slots are a chain too. A packet's bytes are copied in once, and stay
// where they are as it moves from chain to chain.

// A packet's place in its phone's traffic.
pub type Sequence = Int where it >= 0

// Links are kept apart from the bytes, so that four of them fit in a cache line.
type Slot { sequence: Sequence, next: u32, size: u32 }

// The size says where a chain ends, so its last slot's link means nothing, and nor do the ends of
// an empty chain.
pub type Chain { first: u32 = 0, last: u32 = 0, pub readonly size: u32 = 0 }

pub type Pool { slots: List<Slot>, bytes: List<u8>, slot_size: u32, vacant: Chain }

pub fn Chain.new() -> Chain { Chain {} }

pub fn Chain.is_empty(self) -> Bool { @size == 0 }

pub fn Pool.new(slot_count: u32, slot_size: u32) -> Pool {
  require slot_count > 0

  Pool {
    slots: List.filled_by(slot_count, i => Slot { sequence: 0, next: u32(i + 1), size: 0 }),
    bytes: List.filled(Int(slot_count) * Int(slot_size), u8(0)),
    slot_size,
    vacant: Chain { first: 0, last: slot_count - 1, size: slot_count },
  }
}

pub fn Pool.vacant_slots(self) -> u32 { @vacant.size }

pub fn Pool.sequence(self, slot: u32) -> Sequence { @slots[slot].sequence }

pub fn Pool.first_sequence(self, chain: Chain) -> Sequence? {
  if chain.is_empty() { none } else { @sequence(chain.first) }
}

// A slot that was freed keeps its bytes until the next push.
pub fn Pool.payload(self, slot: u32) -> [u8] {
  start = Int(slot) * Int(@slot_size)
  @bytes[start..start + @slots[slot].size]
}

// Copies a packet into a vacant slot, at the end of the chain.
pub fn Pool.push(edit self, edit chain: Chain, sequence: Sequence, payload: [u8]) {
  require @vacant.size > 0, payload.size <= @slot_size

  taken = cut_first(@slots, edit @vacant)
  start = Int(taken.first) * Int(@slot_size)
  @bytes[start..start + payload.size].copy_from(payload)
  @slots[taken.first].sequence = sequence
  @slots[taken.first].size = u32(payload.size)
  chain = join(edit @slots, chain, taken)
}

// Frees the chain's first packet, and returns the slot that it was in.
pub fn Pool.free_first(edit self, edit chain: Chain) -> u32 {
  require chain.size > 0

  freed = cut_first(@slots, edit chain)

  // It goes in front, so that the next packet gets a slot that's still in the cache.
  @vacant = join(edit @slots, freed, @vacant)
  freed.first
}

// Moves the first packet of one chain to the end of another, and returns its slot.
pub fn Pool.move_first(edit self, edit from: Chain, edit to: Chain) -> u32 {
  require from.size > 0

  moved = cut_first(@slots, edit from)
  to = join(edit @slots, to, moved)
  moved.first
}

// Moves all of back's packets to the end of front.
pub fn Pool.splice(edit self, edit front: Chain, edit back: Chain) {
  claim front.size == old front.size + old back.size and back.size == 0
  claim every i, slot in @slots { i == old front.last or slot == old @slots[i] }

  front = join(edit @slots, front, back)
  back = Chain {}
}

// Frees all of the chain's packets, and returns how many there were.
pub fn Pool.free_all(edit self, edit chain: Chain) -> u32 {
  claim result == old chain.size and chain.size == 0
  claim every i, slot in @slots { i == old chain.last or slot == old @slots[i] }

  freed = replace(edit chain, Chain {})
  @vacant = join(edit @slots, freed, @vacant)
  freed.size
}

fn cut_first(slots: [Slot], edit chain: Chain) -> Chain {
  slot = chain.first
  chain.first = slots[slot].next
  chain.size -= 1
  Chain { first: slot, last: slot, size: 1 }
}

fn join(edit slots: [Slot], front: Chain, back: Chain) -> Chain {
  if front.is_empty() { return back }
  if back.is_empty() { return front }
  slots[front.last].next = back.first
  Chain { first: front.first, last: back.last, size: front.size + back.size }
}
