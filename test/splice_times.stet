// Times each call that joins or frees whole chains, with one packet in each chain and then with a
// million. Following a million links takes a millisecond or so, and these calls take about a
// microsecond.
import ../handover { Address, Backlog, Buffer, Limits, StayId }

const long_chain: u32 = 1_000_000
const marker_timeout = 1s

// Filling long chains empties the caches, so the call that follows is a little slower.
const allowance = 100us

// A busy machine can only make a call slower, so one quick try settles it.
const tries = 5

type Occasion = end_marker | end_marker_asleep | timeout | canceled_move | finished_move | detach

fn main() {
  for occasion in Occasion.all {
    for push_out in [false, true] {
      if not is_constant_time(occasion, push_out) {
        panic("{occasion.name} takes longer with long chains, when push_out is {push_out}")
      }
    }
  }
}

fn is_constant_time(occasion: Occasion, push_out: Bool) -> Bool {
  short_times = List.filled_by(tries, _ => time_once(occasion, 1, push_out))
  short = short_times.min() else panic("there are tries")
  for _ in 0..tries {
    if time_once(occasion, long_chain, push_out) <= short + allowance { return true }
  }

  false
}

fn time_once(occasion: Occasion, length: u32, push_out: Bool) -> Duration {
  slots = 3 * length
  limits = Limits { slots, slot_size: 0, share: slots, stays: 1, marker_timeout, push_out }
  var tower = Buffer.new(limits, start_number: 1)
  now = MonotonicTime.distant_past()
  stay = fill_chains(edit tower, length, now)

  // With the move called off, the marker leaves the stay idle.
  if occasion is :end_marker_asleep { tower.cancel_move(stay) }

  start = Clock.monotonic()
  match occasion {
    :end_marker | :end_marker_asleep => tower.receive_marker(stay, :forwarded, now)
    :timeout => tower.advance(now + marker_timeout)
    :canceled_move => tower.cancel_move(stay)
    :finished_move => tower.finish_move(stay, now)
    :detach => tower.detach(stay)
  }

  elapsed = Clock.monotonic() - start
  if tower.backlog(stay) != backlog_after(occasion, length) {
    panic("{occasion.name} didn't do the work that was to be timed")
  }

  elapsed
}

// Opens a stay whose phone is already moving on, so that all three of its chains have this length.
fn fill_chains(edit tower: Buffer, length: u32, now: MonotonicTime) -> StayId {
  stay = tower.prepare_arrival(7)
  tower.begin_move(stay, Address { tower: 1, stay })
  for sequence in 0..2 * length { tower.receive(stay, :forwarded, sequence, "", now) }
  for sequence in 2 * length..3 * length { tower.receive(stay, :direct, sequence, "", now) }
  for _ in 0..length {
    _ = tower.forward_next(now, (_, _) => {})
  }

  if tower.backlog(stay) != (Backlog { ready: length, held: length, forwarded: length }) {
    panic("the chains weren't filled")
  }

  stay
}

fn backlog_after(occasion: Occasion, length: u32) -> Backlog? {
  match occasion {
    :end_marker | :timeout => Backlog { ready: 2 * length, held: 0, forwarded: length }
    :end_marker_asleep => Backlog { ready: 3 * length, held: 0, forwarded: 0 }
    :canceled_move => Backlog { ready: 2 * length, held: length, forwarded: 0 }
    :finished_move => Backlog { ready: length, held: length, forwarded: 0 }
    :detach => none
  }
}
