// Splices a backlog of a million packets a million times. That takes a fraction of a second, and
// would take most of an hour if a splice walked its chains.
import ../handover { Address, Buffer, Limits }

const backlog = 1_000_000

fn main() {
  limits = Limits { slots: backlog, slot_size: 0, share: backlog, stays: 1, marker_timeout: 1s }
  cancel_moves(limits)
  cancel_moves(Limits { ..limits, push_out: true })
}

fn cancel_moves(limits: Limits) {
  var tower = Buffer.new(limits, start_number: 1)
  start = Clock.monotonic()
  stay = tower.attach(7)
  for sequence in 0..backlog { tower.receive(stay, :direct, sequence, "", start) }
  for _ in 0..backlog {
    tower.begin_move(stay, Address { tower: 1, stay })
    _ = tower.forward_next(start, (_, _) => {})
    tower.cancel_move(stay)
    if Clock.monotonic() - start > 30s { panic("splicing doesn't take constant time") }
  }

  if tower.backlog(stay)?.ready != backlog { panic("the backlog changed") }
}
