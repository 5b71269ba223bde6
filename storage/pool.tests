fn Pool.slots_of(self, chain: Chain) -> List<u32> {
  var found = List<u32>(), slot = chain.first
  for _ in 0..chain.size {
    found.push(slot)
    slot = @slots[slot].next
  }

  found
}

fn Pool.packets_of(self, chain: Chain) -> List<(Int, List<u8>)> {
  @slots_of(chain).map(slot => (Int(@sequence(slot)), copy @payload(slot)))
}

test "a splice keeps both chains' order, and writes one link" {
  var pool = Pool.new(2000, 1, chain_count: 2), front = Chain.new(1), back = Chain.new(2)
  for n in 0..1000 {
    pool.push(edit front, n, [])
    pool.push(edit back, 1000 + n, [])
  }

  before = copy pool.slots
  pool.splice(edit front, edit back)
  expect pool.packets_of(front).map(packet => packet.0) == List.filled_by(2000, n => n)
  expect back.is_empty()
  expect List.filled_by(2000, i => pool.slots[i] != before[i]).count(changed => changed) == 1
}

type PayloadSize = Int where 0 <= it <= 3
type Step = push(PayloadSize) | free_first | move_first | splice | free_all | swap_chains

test "chains behave like lists, and each slot is in exactly one" (steps: List<Step>) {
  var pool = Pool.new(5, 3, chain_count: 2), a = Chain.new(1), b = Chain.new(2)
  var list_a = List<(Int, List<u8>)>(), list_b = List<(Int, List<u8>)>()
  for n, step in steps {
    match step {
      :push(size) => if list_a.size + list_b.size < 5 {
        payload = List.filled(size, u8.wrap(n))
        pool.push(edit a, n, payload)
        list_a.push((n, payload))
      }
      :free_first => if list_a.size > 0 {
        slot = pool.free_first(edit a)
        expect (Int(pool.sequence(slot)), copy pool.payload(slot)) == list_a.remove(0)
      }
      :move_first => if list_a.size > 0 {
        expect pool.sequence(pool.move_first(edit a, edit b)) == list_a[0].0
        list_b.push(list_a.remove(0))
      }
      :splice => {
        pool.splice(edit a, edit b)
        list_a.append(replace(edit list_b, []))
      }
      :free_all => {
        expect pool.free_all(edit a) == list_a.size
        list_a.clear()
      }
      :swap_chains => {
        swap(edit a, edit b)
        swap(edit list_a, edit list_b)
      }
    }

    expect pool.packets_of(a) == list_a and pool.packets_of(b) == list_b
    every_slot = pool.slots_of(a) + pool.slots_of(b) + pool.slots_of(pool.vacant)
    expect every_slot.sorted() == [0, 1, 2, 3, 4]
  }
}
