// A fixed pool of packet slots, and the chains that are threaded through it.
//
// A chain is a singly linked list that knows both of its ends, so joining or freeing one touches at
// most one slot. The vacant slots are a chain too. A packet's bytes are copied in once, and stay
// where they are as it moves from chain to chain.

part proofs/pool

// A packet's place in its phone's traffic.
pub type Sequence = Int where it >= 0

// Links are kept apart from the bytes, so that four of them fit in a cache line.
type Slot { sequence: Sequence, next: u32, size: u32 }

// The size says where a chain ends, so its last slot's link means nothing, and nor do the ends of
// an empty chain.
pub type Chain {
  first: u32 = 0,
  last: u32 = 0,
  pub readonly size: u32 = 0,
  pub readonly number: ProofOnly<Size>,  // Its place in Pool.chains.
}

pub type Pool {
  slots: List<Slot>,
  bytes: List<u8>,
  slot_size: u32,
  vacant: Chain,

  // Each chain's slots, in order. Chain 0 has the vacant ones.
  pub readonly chains: ProofOnly<List<List<u32>>>,
}
  // Each slot is in just one chain, and is there once.
  claim every slot: u32 {
    @chains.sum(chain => chain.count_of(slot)) == Int(slot < @slots.size)
  }
  claim @chains.sum(chain => chain.size) == @slots.size

  // Those lists are what the real links spell out.
  claim every chain in @chains { is_linked(@slots, chain) }
  claim @vacant.number == 0 and @chains.size > 0 and @vacant.spans(@chains[0])

  // No packet reaches into the next slot's bytes.
  claim every slot in @slots { slot.size <= @slot_size }

// A new pool's chains are empty, and are numbered from 1.
pub fn Chain.new(number: Size) -> Chain { Chain { number: proof_only(number) } }

pub fn Chain.is_empty(self) -> Bool { @size == 0 }

pub fn Chain.first_slot(self) -> u32? {
  if @is_empty() { none } else { @first }
}

pub fn Pool.new(slot_count: u32, slot_size: u32, chain_count: Size) -> Pool {
  require slot_count > 0
  claim result.slot_count() == slot_count and result.vacant_slots() == slot_count
  claim result.chains.size == chain_count + 1
  claim every number in 1..=chain_count { result.chains[number].size == 0 }

  Pool {
    slots: List.filled_by(slot_count, i => Slot { sequence: 0, next: u32(i + 1), size: 0 }),
    bytes: List.filled(Int(slot_count) * Int(slot_size), u8(0)),
    slot_size,
    vacant: Chain { first: 0, last: slot_count - 1, size: slot_count, number: proof_only(0) },
    chains: proof_only(first_chains(slot_count, chain_count)),
  }
}

pub fn Pool.vacant_slots(self) -> u32 { @vacant.size }

pub fn Pool.sequence(self, slot: u32) -> Sequence { @slots[slot].sequence }

pub fn Pool.first_sequence(self, chain: Chain) -> Sequence? {
  if chain.is_empty() { none } else { @sequence(chain.first) }
}

// A slot that was freed keeps its bytes until the next push.
pub fn Pool.payload(self, slot: u32) -> [u8] {
  claim result == @bytes_of(slot)

  start = Int(slot) * Int(@slot_size)
  @bytes[start..start + @slots[slot].size]
}

// Copies a packet into a vacant slot, at the end of the chain.
pub fn Pool.push(edit self, edit chain: Chain, sequence: Sequence, payload: [u8]) {
  require @vacant.size > 0, payload.size <= @slot_size
  proved require @has(chain)
  claim @has(chain) and chain.number == old chain.number
  claim @chains == after_moving(old @chains, 1, from: 0, to: chain.number)
  claim old @vacant.first < @slots.size
    and @slots_in(chain) == (old self).slots_in(old chain) + [old @vacant.first]

  // That slot gets the packet, and every other slot keeps its own.
  claim every i, slot in @slots {
    if i == old @vacant.first {
      slot.sequence == sequence and @bytes_of(i) == payload
    } else {
      slot.sequence == old @slots[i].sequence and @bytes_of(i) == (old self).bytes_of(i)
    }
  }

  proof chains_are_apart(self)
  taken = cut_first(@slots, edit @vacant)
  start = Int(taken.first) * Int(@slot_size)
  @bytes[start..start + payload.size].copy_from(payload)
  @slots[taken.first].sequence = sequence
  @slots[taken.first].size = u32(payload.size)
  append(edit @slots, edit chain, taken)
  @chains = proof_only(after_moving(@chains, 1, from: 0, to: chain.number))
}

// Frees the chain's first packet, and returns the slot that it was in.
pub fn Pool.free_first(edit self, edit chain: Chain) -> u32 {
  require chain.size > 0
  proved require @has(chain)
  claim @has(chain) and chain.number == old chain.number and @has_packets_of(old self)
  claim result == (old @chains)[chain.number][0] and result < @slot_count()
  claim @chains == after_freeing(old @chains, 1, from: chain.number)

  proof chains_are_apart(self)
  freed = cut_first(@slots, edit chain)

  // It goes in front, so that the next packet gets a slot that's still in the cache.
  prepend(edit @slots, freed, edit @vacant)
  @chains = proof_only(after_freeing(@chains, 1, from: chain.number))
  freed.first
}

// Moves the first packet of one chain to the end of another, and returns its slot.
pub fn Pool.move_first(edit self, edit from: Chain, edit to: Chain) -> u32 {
  require from.size > 0
  proved require @has(from), @has(to), from.number != to.number
  claim @has(from) and from.number == old from.number
  claim @has(to) and to.number == old to.number and @has_packets_of(old self)
  claim result == (old @chains)[from.number][0]
  claim @chains == after_moving(old @chains, 1, from.number, to.number)

  proof chains_are_apart(self)
  moved = cut_first(@slots, edit from)
  append(edit @slots, edit to, moved)
  @chains = proof_only(after_moving(@chains, 1, from.number, to.number))
  moved.first
}

// Moves all of back's packets to the end of front.
pub fn Pool.splice(edit self, edit front: Chain, edit back: Chain) {
  proved require @has(front), @has(back), front.number != back.number

  // Front's packets come first and then back's, each in the order that they had.
  claim @slots_in(front) == (old self).slots_in(old front) + (old self).slots_in(old back)
  claim @has_packets_of(old self)

  claim @has(front) and front.number == old front.number
  claim @has(back) and back.number == old back.number
  claim @chains == after_moving(old @chains, old back.size, from: back.number, to: front.number)
  claim front.size == old front.size + old back.size and back.size == 0
  claim every i, slot in @slots { i == old front.last or slot == old @slots[i] }

  proof chains_are_apart(self)
  append(edit @slots, edit front, back)
  @chains = proof_only(after_moving(@chains, back.size, from: back.number, to: front.number))
  back.size = 0
}

// Frees all of the chain's packets, and returns how many there were.
pub fn Pool.free_all(edit self, edit chain: Chain) -> u32 {
  proved require @has(chain)
  claim @has(chain) and chain.number == old chain.number and @has_packets_of(old self)
  claim @chains == after_freeing(old @chains, old chain.size, from: chain.number)
  claim result == old chain.size and chain.size == 0
  claim every i, slot in @slots { i == old chain.last or slot == old @slots[i] }

  proof chains_are_apart(self)
  prepend(edit @slots, chain, edit @vacant)
  @chains = proof_only(after_freeing(@chains, chain.size, from: chain.number))
  replace(edit chain.size, 0)
}

fn cut_first(slots: [Slot], edit chain: Chain) -> Chain {
  slot = chain.first
  chain.first = slots[slot].next
  chain.size -= 1
  Chain { ..chain, first: slot, last: slot, size: 1 }
}

fn append(edit slots: [Slot], edit chain: Chain, back: Chain) {
  if back.is_empty() { return }
  if chain.is_empty() { chain.first = back.first } else { slots[chain.last].next = back.first }
  chain.last = back.last
  chain.size += back.size
}

fn prepend(edit slots: [Slot], front: Chain, edit chain: Chain) {
  if front.is_empty() { return }
  if chain.is_empty() { chain.last = front.last } else { slots[front.last].next = chain.first }
  chain.first = front.first
  chain.size += front.size
}

// Whether this is one of the pool's chains of packets, and its ends and size are up to date.
pub spec fn Pool.has(self, chain: Chain) -> Bool {
  0 < chain.number < @chains.size and chain.spans(@chains[chain.number])
}

pub spec fn Pool.slots_in(self, chain: Chain) -> [u32] { @chains.get(chain.number) else [] }

pub spec fn Pool.slot_count(self) -> Int { @slots.size }

// Whether each slot has the same packet as it had before.
pub spec fn Pool.has_packets_of(self, before: Pool) -> Bool {
  @bytes == before.bytes
    and @slot_size == before.slot_size
    and @slots.size == before.slots.size
    and every i, slot in @slots {
      slot.sequence == before.slots[i].sequence and slot.size == before.slots[i].size
    }
}

pub spec fn Pool.bytes_of(self, slot: Int) -> [u8] {
  start = slot * @slot_size
  end = start + (@slots.get(slot)?.size else 0)
  if 0 <= start and end <= @bytes.size { @bytes[start..end] } else { [] }
}

spec fn is_linked(slots: [Slot], chain: [u32]) -> Bool {
  every i in 1..chain.size {
    chain[i - 1] < slots.size and slots[chain[i - 1]].next == chain[i]
  }
}

spec fn Chain.spans(self, slots: [u32]) -> Bool {
  @size == slots.size and (@size == 0 or (@first == slots[0] and @last == slots[@size - 1]))
}

// The chains after the first few slots of one have gone to the end of another.
pub spec fn after_moving(chains: [List<u32>], count: Int, from: Int, to: Int) -> List<List<u32>> {
  require 0 <= from < chains.size, 0 <= to < chains.size, 0 <= count <= chains[from].size

  chains
    .with_item_at(from, chains[from][count..])
    .with_item_at(to, chains[to] + chains[from][..count])
}

// The chains after the first few slots of one have gone to the front of the vacant ones.
pub spec fn after_freeing(chains: [List<u32>], count: Int, from: Int) -> List<List<u32>> {
  require 0 < from < chains.size, 0 <= count <= chains[from].size

  chains
    .with_item_at(from, chains[from][count..])
    .with_item_at(0, chains[from][..count] + chains[0])
}
