// Pushes a million packets out of a pool that 100,000 sleeping phones keep full, and then a million
// out of one long backlog. Each would take minutes if making room went through the stays or along
// the backlog.
import ../handover { Buffer, Counts, Limits }

const sleepers = 100_000
const rounds = 1_000_000
const time_allowed = 10s

fn main() {
  push_out_of_many_stays()
  push_out_of_long_backlog()
}

fn new_tower(slots: u32, share: u32, stays: u32) -> Buffer {
  limits = Limits { slots, slot_size: 1, share, stays, marker_timeout: 100ms, push_out: true }
  Buffer.new(limits, start_number: 1)
}

fn push_out_of_many_stays() {
  start = Clock.monotonic()
  var tower = new_tower(slots: 2 * sleepers, share: 256, stays: sleepers + 1)
  stays = List.filled_by(sleepers, phone => tower.attach(u64(phone)))
  for stay in stays {
    tower.sleep(stay)
    for sequence in 0..2 { tower.receive(stay, :direct, sequence, "x", start) }
  }

  awake = tower.attach(sleepers)
  for round in 0..rounds {
    tower.receive(awake, :direct, round, "x", start)
    _ = tower.deliver_next(start, _ => {})
    tower.receive(stays[round % sleepers], :direct, 2 + round / sleepers, "x", start)
    if Clock.monotonic() - start > time_allowed { panic("making room is slow among many stays") }
  }

  expected = Counts { received: 2 * sleepers + 2 * rounds, delivered: rounds, pushed_out: rounds }
  if tower.counts != expected or tower.counts.lost() != rounds { panic("the counts are wrong") }
}

fn push_out_of_long_backlog() {
  start = Clock.monotonic()
  var tower = new_tower(slots: rounds, share: rounds, stays: 1)
  stay = tower.attach(7)
  tower.sleep(stay)
  for sequence in 0..2 * rounds {
    tower.receive(stay, :direct, sequence, "x", start)
    if Clock.monotonic() - start > time_allowed { panic("making room is slow in a long backlog") }
  }

  if tower.pushed_out(stay) != rounds { panic("the stay's count is wrong") }
}
