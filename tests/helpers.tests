import handover { Address, Buffer, Delivery, Limits, Route, StayId, Verdict }

pub const ann: u64 = 1001
pub const bob: u64 = 1002

pub data LinkDown {}

pub fn at(ms: Int) -> MonotonicTime { MonotonicTime.distant_past() + ms * 1ms }

pub fn new_tower(
  slots: u32 = 16,
  share: u32 = 8,
  stays: u32 = 4,
  slot_size: u32 = 8,
  marker_timeout: Duration = 100ms,
  push_out: Bool = false,
  start_number: u64 = 1,
) -> Buffer {
  Buffer.new(Limits { slots, slot_size, share, stays, marker_timeout, push_out }, start_number)
}

// Each packet's payload spells its number, so that a mix-up of slots shows.
pub fn send(
  edit tower: Buffer,
  stay: StayId,
  sequences: [Int],
  route: Route = :direct,
  ms: Int = 0,
) -> ignorable List<Verdict> {
  sequences.map(sequence => tower.receive(stay, route, sequence, "#{sequence}", at(ms)))
}

// Returns the number of a packet from send, once it has checked the payload.
fn number_of(packet: Delivery) -> Int {
  expect packet.payload.utf8() == "#{packet.sequence}"
  packet.sequence
}

// Delivers all that the tower can, or all for one stay, and returns the packets' numbers.
pub fn drain(edit tower: Buffer, ms: Int = 0, only: StayId? = none) -> List<Int> {
  var sequences = List<Int>()
  loop {
    has_delivered = if only is some(stay) {
      tower.deliver_to(stay, at(ms), packet => sequences.push(number_of(packet)))
    } else {
      tower.deliver_next(at(ms), packet => sequences.push(number_of(packet)))
    }

    if not has_delivered { return sequences }
  }
}

pub fn wake_and_drain(edit tower: Buffer, stay: StayId) -> List<Int> {
  tower.wake(stay, none)
  drain(edit tower, only: stay)
}

// Opens a stay for a sleeping phone, and gives it these packets, which all have to be queued.
pub fn sleeper(edit tower: Buffer, phone: u64, sequences: [Int]) -> StayId {
  stay = tower.attach(phone)
  tower.sleep(stay)
  expect send(edit tower, stay, sequences).all(verdict => verdict is :queued)
  stay
}

// Begins a move at both towers, and returns the stay at the new tower.
pub fn set_off(phone: u64, edit from: Buffer, stay: StayId, edit to: Buffer) -> StayId {
  next = to.prepare_arrival(phone)
  from.begin_move(stay, Address { tower: 0, stay: next })
  next
}

// Carries all that one tower has to forward to another, and says what that was, as in "3 4 end".
pub fn carry(edit from: Buffer, edit to: Buffer, ms: Int = 0, loses_marker: Bool = false) -> Text {
  var carried = List<Text>()
  while from.forward_next(at(ms), (address, forward) => match forward {
    :packet(sequence, payload) => {
      to.receive(address.stay, :forwarded, sequence, payload, at(ms))
      carried.push("{sequence}")
    }
    :end_marker => {
      if not loses_marker { to.receive_marker(address.stay, :forwarded, at(ms)) }
      carried.push("end")
    }
  }) {}

  carried.join(" ")
}
