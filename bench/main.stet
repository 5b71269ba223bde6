// Times the buffer with many phones, and with backlogs of very different lengths.
import random
import ../handover { Address, Buffer, Limits }

const packets = 10_000_000
const burst = 32

fn nanoseconds_each(elapsed: Duration, count: Int) -> Text {
  "{(F64(elapsed.micros()) * 1000.0 / F64(count)).to_fixed(1)} ns"
}

// Packets come in bursts, for phones that are chosen at random, and go straight out again.
fn time_traffic(phones: u32, payload_size: Size) {
  limits = Limits { slots: 65_536, share: 256, stays: phones, marker_timeout: 100ms }
  var tower = Buffer.new(limits, start_number: 1)
  var rng = random.new(1), bytes = 0
  stays = List.filled_by(phones, phone => tower.attach(u64(phone)))
  payload = List.filled(payload_size, u8(1))
  start = Clock.monotonic()
  for first in 0..packets by burst {
    for sequence in first..first + burst {
      tower.receive(stays[rng.below(phones)], :direct, sequence, payload, start)
    }

    while tower.deliver_next(start, packet => { bytes += packet.payload.size }) {}
  }

  each_packet = nanoseconds_each(Clock.monotonic() - start, packets)
  if bytes != packets * payload_size { panic("some packets weren't delivered") }
  Console.print(
    "{payload_size}-byte packets for {Int(phones).with_commas()} phones: {each_packet} each"
  )
}

// Each round forwards one packet and cancels the move, which splices it back onto the backlog.
fn time_splices(backlog: u32) {
  limits = Limits { slots: backlog, slot_size: 1, share: backlog, stays: 1, marker_timeout: 100ms }
  var tower = Buffer.new(limits, start_number: 1)
  now = Clock.monotonic()
  stay = tower.attach(7)
  for sequence in 0..backlog { tower.receive(stay, :direct, sequence, "x", now) }

  rounds = 10_000_000
  start = Clock.monotonic()
  for _ in 0..rounds {
    tower.begin_move(stay, Address { tower: 1, stay })
    _ = tower.forward_next(now, (_, _) => {})
    tower.cancel_move(stay)
  }

  each_round = nanoseconds_each(Clock.monotonic() - start, rounds)
  if tower.backlog(stay)?.ready != backlog { panic("the backlog changed") }
  Console.print("A canceled move with {Int(backlog).with_commas()} packets waiting: {each_round}")
}

// Packets come for sleeping phones that are chosen at random, and nearly all find the pool full.
fn time_pushing_out(phones: u32) {
  limits = Limits {
    slots: 2 * phones,
    slot_size: 64,
    share: 256,
    stays: phones,
    marker_timeout: 100ms,
    push_out: true,
  }

  var tower = Buffer.new(limits, start_number: 1), rng = random.new(1)
  stays = List.filled_by(phones, phone => tower.attach(u64(phone)))
  for stay in stays { tower.sleep(stay) }
  payload = List.filled(64, u8(1))
  start = Clock.monotonic()
  for sequence in 0..packets {
    tower.receive(stays[rng.below(phones)], :direct, sequence, payload, start)
  }

  each_packet = nanoseconds_each(Clock.monotonic() - start, packets)
  Console.print("Pushing out among {Int(phones).with_commas()} sleeping phones: {each_packet} each")
}

fn main() {
  for phones in [u32(1000), 100_000] {
    for payload_size in [64, 1500] { time_traffic(phones, payload_size) }
  }

  for backlog in [u32(10), 10_000_000] { time_splices(backlog) }
  for phones in [u32(1000), 100_000] { time_pushing_out(phones) }
}
