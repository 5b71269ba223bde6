part of pool

// The chains of a new pool, in which every slot is vacant.
spec fn first_chains(slot_count: u32, chain_count: Size) -> List<List<u32>> {
  claim result.size == chain_count + 1 and result[0] == first_slots(slot_count)
  claim every number in 1..=chain_count { result[number].size == 0 }
  claim every slot: u32 {
    result.sum(chain => chain.count_of(slot)) == Int(slot < slot_count)
  }

  claim result.sum(chain => chain.size) == slot_count

  if chain_count == 0 {
    [first_slots(slot_count)]
  } else {
    first_chains(slot_count, chain_count - 1) + [[]]
  }
}

spec fn first_slots(count: u32) -> List<u32> {
  claim result.size == count and every i, slot in result { slot == i }
  claim every slot: u32 { result.count_of(slot) == Int(slot < count) }

  if count == 0 { [] } else { first_slots(count - 1) + [count - 1] }
}

// No slot is in two places, so writing the link of one chain's last slot can't break any chain.
proof fn chains_are_apart(pool: Pool) {
  spec chains = pool.chains

  claim every n, chain in chains { chain.all_distinct(slot => slot) } by { has_no_repeats(pool, n) }
  claim every b in 0..chains.size {
    every a in 0..b {
      every slot in chains[a] { not chains[b].has(slot) }
    }
  } by {
    sum_covers_two(chains, a, b, slot)
  }
}

proof fn sum_covers_two(chains: [List<u32>], a: Int, b: Int, slot: u32) {
  require 0 <= a < b < chains.size
  claim chains[a].count_of(slot) + chains[b].count_of(slot)
    <= chains.sum(chain => chain.count_of(slot))
}

proof fn has_no_repeats(pool: Pool, number: Int) {
  require 0 <= number < pool.chains.size

  spec chain = pool.chains[number]
  claim every j in 0..chain.size {
    every i in 0..j { chain[i] != chain[j] }
  } by {
    repeat_counts_twice(chain, i, j)
  }
}

proof fn repeat_counts_twice(chain: [u32], i: Int, j: Int) {
  require 0 <= i < j < chain.size
  claim if chain[i] == chain[j] { chain.count_of(chain[i]) >= 2 }
}
