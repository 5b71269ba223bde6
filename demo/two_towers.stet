// Moves one phone from a tower to the next, by calling their buffers directly.
import ../handover { Address, Buffer, Limits }

fn main() {
  limits = Limits { slots: 4096, share: 256, stays: 1000, marker_timeout: 100ms }
  now = Clock.monotonic()

  // A buffer needs a different start number each time that its tower starts.
  var north = Buffer.new(limits, start_number: u64(Random.below(Int.max_value())))
  var south = Buffer.new(limits, start_number: u64(Random.below(Int.max_value())))

  // Packet 0 is still waiting in the north when the phone heads south.
  at_north = north.attach(phone: 7)
  north.receive(at_north, :direct, 0, "old", now)
  at_south = south.prepare_arrival(phone: 7)
  north.begin_move(at_north, Address { tower: 2, stay: at_south })
  south.wake(at_south, last_received: none)

  // The gateway switches. Packet 1 gets to the south first, and is held.
  south.receive(at_south, :direct, 1, "new", now)
  south.finish_arrival(at_south, now)
  north.finish_move(at_north, now)
  north.receive_marker(at_north, :direct, now)

  // A real tower would send these over its link to the other.
  while north.forward_next(now, (to, forward) => match forward {
    :packet(sequence, payload) => south.receive(to.stay, :forwarded, sequence, payload, now)
    :end_marker => south.receive_marker(to.stay, :forwarded, now)
  }) {}

  // This prints "old" and then "new".
  while south.deliver_next(now, packet => Console.print(packet.payload.utf8_lossy())) {}
}
