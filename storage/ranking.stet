// Keeps track of which stay has the most packets to give up.
//
// It's a tournament tree. Each stay has a leaf, and each node above is a copy of whichever of its
// two children is ahead. So the leader is at the root, and a change takes one step for each level.

pub data Entry { phone: u64, stay: u32, packets: u32 }

// More packets come first, and then the lower phone number.
pub fn Entry.is_ahead_of(self, other: Entry) -> Bool {
  @packets > other.packets or (@packets == other.packets and @phone < other.phone)
}

// The root is node 1, node n's children are 2n and 2n + 1, and the second half are the leaves.
pub type Ranking { nodes: List<Entry>, pub readonly stays: Size }
  claim @nodes.size == 2 * @stays
  claim every n in @stays..@nodes.size { @nodes[n].packets == 0 or @nodes[n].stay == n - @stays }
  claim every n in 1..@stays { has_winner(@nodes, n) }

// Makes a ranking in which no stay has a packet.
pub fn Ranking.new(stays: u32) -> Ranking {
  claim result.stays == stays and every stay in 0..stays { result.entry(stay).packets == 0 }

  Ranking { nodes: List.filled(2 * Int(stays), blank), stays }
}

// Replaces the entry of the stay that this one names.
pub fn Ranking.update(edit self, entry: Entry) {
  require entry.stay < @stays
  claim every stay in 0..@stays {
    @entry(stay) == if stay == entry.stay { entry } else { (old self).entry(stay) }
  }

  var changed = @stays + entry.stay
  if @nodes[changed] == entry { return }
  @nodes[changed] = entry
  while changed > 1 {
    invariant every n in 1..@stays { n == changed / 2 or has_winner(@nodes, n) }

    // The climb writes to no leaf, so only this stay's entry has changed.
    invariant every n in @stays..@nodes.size {
      @nodes[n] == if n == @stays + entry.stay { entry } else { (old @nodes)[n] }
    }

    changed /= 2
    @nodes[changed] = winner(@nodes[2 * changed], @nodes[2 * changed + 1])
  }
}

// Returns an entry that no other is ahead of, or none if no stay has a packet.
pub fn Ranking.leader(self) -> Entry? {
  claim if result is some(leader) {
    leader.packets > 0
      and leader.stay < @stays
      and leader == @entry(leader.stay)
      and every stay in 0..@stays { not @entry(stay).is_ahead_of(leader) }
  } else {
    every stay in 0..@stays { @entry(stay).packets == 0 }
  }

  root = try @nodes.get(1)
  proof comes_from_leaf(self, 1)
  prove every stay in 0..@stays { not @entry(stay).is_ahead_of(root) } by {
    is_not_ahead_of_root(self, @stays + stay)
  }

  if root.packets == 0 { none } else { root }
}

const blank = Entry { phone: 0, stay: 0, packets: 0 }

fn winner(left: Entry, right: Entry) -> Entry {
  if right.is_ahead_of(left) { right } else { left }
}

pub spec fn Ranking.entry(self, stay: Int) -> Entry { @nodes.get(@stays + stay) else blank }

spec fn has_winner(nodes: [Entry], n: Int) -> Bool {
  0 < n and 2 * n + 1 < nodes.size and nodes[n] == winner(nodes[2 * n], nodes[2 * n + 1])
}

proof fn comes_from_leaf(ranking: Ranking, n: Int) {
  require 1 <= n < ranking.nodes.size
  decreases ranking.nodes.size - n

  spec node = ranking.nodes[n]
  claim node.packets == 0 or (node.stay < ranking.stays and node == ranking.entry(node.stay))

  if n < ranking.stays {
    comes_from_leaf(ranking, 2 * n)
    comes_from_leaf(ranking, 2 * n + 1)
  }
}

proof fn is_not_ahead_of_root(ranking: Ranking, n: Int) {
  require 1 <= n < ranking.nodes.size
  claim not ranking.nodes[n].is_ahead_of(ranking.nodes[1])

  if n > 1 { is_not_ahead_of_root(ranking, n / 2) }
}
