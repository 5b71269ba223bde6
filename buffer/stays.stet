// A stay's life: how it opens, is found by its id, changes state and closes.

part of handover

type State =
  | closed
  | asleep
  | awake
  | leaving(Address)  // The gateway is still sending here, and the move can be canceled.
  | left(Address)     // The gateway has switched, and its end marker is on the way.
  // The gateway's stream has ended. The stay closes once it has forwarded it all.
  | ending(Address)

fn State.destination(self) -> Address? {
  match self {
    :leaving(to) | :left(to) | :ending(to) => to
    :closed | :asleep | :awake => none
  }
}

type Stay {
  generation: u32 = 0,
  account: u32 = 0,
  state: State = :closed,
  forwarded: Chain,          // Sent to the next tower, but kept in case the move is canceled.
  ready: Chain,              // Can go out now.
  held: Chain,               // New traffic, all of it later than what's ready.
  is_holding: Bool = false,  // More forwarded packets may still come.

  // For the old tower's end marker while the stay is holding, and after that for the gateway's.
  deadline: MonotonicTime? = none,

  last_forwarded: Int = no_packet,
  last_queued: Int = no_packet,  // The highest number from either route.
  was_canceled: Bool = false,    // It was closed by cancel_arrival.
  pushed_out: Int = 0,
}

fn Stay.new(index: Size) -> Stay {
  Stay {
    forwarded: Chain.new(3 * index + 1),
    ready: Chain.new(3 * index + 2),
    held: Chain.new(3 * index + 3),
  }
}

fn Buffer.open(edit self, phone: u64, state: State, is_holding: Bool) -> StayId fails Refusal {
  proved require state is not :closed

  index = @vacant_stays.pop() else fail :too_many_stays
  vacant = @stays[index]

  // No packet is in flight for as long as it takes to reuse one entry 2^32 times.
  generation = vacant.generation +% 1
  @stays[index] = Stay {
    forwarded: vacant.forwarded,
    ready: vacant.ready,
    held: vacant.held,
    state,
    is_holding,
    generation,
    account: @phones.add_stay(phone),
  }

  StayId { start_number: @start_number, index, generation }
}

// Returns the index of a stay that's open.
fn Buffer.find(self, id: StayId) -> u32? {
  if @remembers(id) and @stays[id.index].state is not :closed { id.index } else { none }
}

// Whether the id is this buffer's, and its entry hasn't been reused. The stay may have closed.
fn Buffer.remembers(self, id: StayId) -> Bool {
  stay = @stays.get(id.index) else return false
  id.start_number == @start_number and id.generation == stay.generation
}

// Unless this is inlined, having a call to rank in it slows a move even with push_out off.
inline fn Buffer.set_state(edit self, index: u32, state: State) {
  proved require @is_open(index), state is not :closed
  proved require state is :leaving(_) or @stays[index].forwarded.size == 0
  proved require state is :ending(_) or @stays[index].state is not :ending(_)

  @stays[index].state = state
  if state is not :awake { @to_deliver.remove(index) }
  if state.destination() is none { @to_forward.remove(index) }
  rank(edit @ranking, index, @stays[index], @phones, @limits)
  @schedule(index)
}

// Frees the packets that were kept in case the move was canceled.
fn Buffer.hand_over(edit self, index: u32) {
  edit stay = @stays[index]
  freed = @pool.free_all(edit stay.forwarded)
  @phones.refund(stay.account, freed)
  @counts.handed_over += freed
}

// Frees and counts all of the stay's packets, and closes it.
fn Buffer.abandon(edit self, index: u32) {
  proved require @is_open(index)

  @to_forward.remove(index)
  edit stay = @stays[index]
  var freed = @pool.free_all(edit stay.forwarded)
  freed += @pool.free_all(edit stay.ready)
  freed += @pool.free_all(edit stay.held)

  // Only this stay has changed, so the sums over all of them fall by just what it had.
  prove freed == (old @stays)[index].size() and stay.size() == 0
  prove identical(@stays, (old @stays).with_item_at(index, stay))
  @phones.refund(stay.account, freed)
  if stay.was_canceled { @counts.canceled += freed } else { @counts.discarded += freed }
  rank(edit @ranking, index, stay, @phones, @limits)
  @close(index)
}

fn Buffer.close(edit self, index: u32) {
  proved require @is_open(index), @stays[index].size() == 0

  @stop_timer(index)
  @stays[index].state = :closed
  @to_deliver.remove(index)
  @to_forward.remove(index)
  @phones.remove_stay(@stays[index].account)
  @vacant_stays.add(index)
}
