// Fills a pool of two million slots from 100,000 sleeping phones, and moves them all at once. Every
// third send between the towers fails, and every other phone's end marker is lost.
import ../handover { Address, Buffer, Limits }

const phones = 100_000
const backlog = 10
const share = 2 * backlog

type LinkBusy {}

fn main() {
  limits = Limits {
    slots: phones * share,
    slot_size: 8,
    share,
    stays: phones,
    marker_timeout: 100ms,
  }

  var north = Buffer.new(limits, start_number: 1), south = Buffer.new(limits, start_number: 2)
  now = Clock.monotonic()
  for phone in 0..phones {
    at_north = north.attach(u64(phone))
    north.sleep(at_north)
    at_south = south.prepare_arrival(u64(phone))
    for n in 0..backlog {
      north.receive(at_north, :direct, n, stamp(u64(phone), n), now)
      south.receive(at_south, :direct, backlog + n, stamp(u64(phone), backlog + n), now)
    }

    north.begin_move(at_north, Address { tower: u32(phone % 2), stay: at_south })
    north.receive_marker(at_north, :direct, now)
    south.wake(at_south, none)
  }

  forward_all(edit north, edit south, now)
  check(north.slots_used() == 0 and south.slots_used() == limits.slots, "every packet has moved")

  var next_due = List.filled(phones, 0)
  deliver_all(edit south, edit next_due, now + 99ms)
  check(south.slots_used() == phones / 2 * backlog, "new traffic waits where the marker was lost")
  deliver_all(edit south, edit next_due, now + 100ms)
  check(next_due.all(next => next == share), "every phone got every packet")
}

fn forward_all(edit north: Buffer, edit south: Buffer, now: MonotonicTime) {
  var sends = 0
  loop {
    sends += 1
    has_sent = north.forward_next(now, (to, forward) => {
      if sends % 3 == 0 { fail LinkBusy {} }
      match forward {
        :packet(sequence, payload) => south.receive(to.stay, :forwarded, sequence, payload, now)
        :end_marker => if to.tower == 0 { south.receive_marker(to.stay, :forwarded, now) }
      }
    }) catch LinkBusy(_) {
      continue
    }

    if not has_sent { return }
  }
}

fn deliver_all(edit tower: Buffer, edit next_due: [Int], now: MonotonicTime) {
  while tower.deliver_next(now, packet => {
    edit next = next_due[Int(packet.phone)]
    check(
      packet.sequence == next and packet.payload == stamp(packet.phone, next),
      "packets are in order",
    )
    next += 1
  }) {}
}

fn stamp(phone: u64, sequence: Int) -> [u8; 8] { (phone * share + u64(sequence)).le_bytes() }

fn check(holds: Bool, what: Str) {
  if not holds { panic("it's not true that {what}") }
}
