// A simulated network of one gateway, some towers and their phones, which reports how long each
// interruption lasts. Every tower has a real Buffer. The same scenario always gives the same
// report.

pub module

import ./handover { Address, Buffer, Counts, Delivery, Limits, Refusal, Route }
import ./simulation/links { InFlight }
import ./simulation/rota { Rota }
import ./simulation/silence { Silence }

pub type Chance = links.Chance

pub type Link = links.Link

// Time passes in steps of this length, as it does on an LTE radio.
const tick = 1ms

pub type Action =
  | sleep
  | wake

  // The phone is off the air for Scenario.retune_time, and then reaches this tower. If it was
  // already between towers, it changes course. A phone that's asleep arrives asleep.
  | move_to(u32)

  // A phone that's between towers returns to its old one. Any other phone carries on.
  | cancel_move

  // Loses the phone's next end marker on this route.
  | lose_marker(Route)

pub data Event { at: Duration, action: Action, phone: u32 = 0 }

// Phones and towers are numbered from 0. Phone p starts awake at tower p % towers.
pub data Scenario {
  events: List<Event>,
  phones: u32 = 1,
  towers: u32 = 3,
  limits: Limits = Limits { slots: 1024, share: 256, stays: 64, marker_timeout: 100ms },

  // The gateway sends each phone a packet of 12 bytes at this interval, until the duration is over.
  packet_interval: Duration = 2ms,
  duration: Duration = 1s,

  gateway_link: Link = Link { delay: 5ms },
  tower_link: Link = Link { delay: 10ms },
  radio_packets_per_ms: u32 = 8,      // For each tower.
  forwarded_packets_per_ms: u32 = 8,  // For each tower.
  retune_time: Duration = 30ms,
  switch_time: Duration = 10ms,  // From a phone's arrival until the gateway sends to its new tower.

  // A silence is an interruption if it's more than this much longer than the packet interval, or if
  // the run ends with packets still waiting for the phone. Before a phone's first packet, it only
  // has to be longer than this, unless its cause is traffic.
  tolerance: Duration = 5ms,
  seed: u64 = 0,
}
  where towers > 0
    and packet_interval > 0s
    and radio_packets_per_ms > 0
    and forwarded_packets_per_ms > 0

pub type Cause =
  | sleep
  | move
  | canceled_move
  | marker_wait  // The phone was on the air, but its next packet was held during the silence.
  | traffic      // None of those: packets were lost or slow, or the radio was busy.

// It runs from the last packet that the phone got before it to the first one after it. If the phone
// has had none, it runs from when its first was due, which is after the gateway link's delay.
//
// One that never ended is measured to when the traffic stops reaching the towers, which is the
// scenario's duration plus that delay. If it began after that, its length is 0.
pub data Interruption {
  phone: u32,
  cause: Cause,
  began: Duration,
  length: Duration,
  has_ended: Bool,
}

pub data Report {
  interruptions: List<Interruption> = [],  // In the order they began.
  sent: Int = 0,                           // By the gateway.
  received: Int = 0,                       // By the phones.
  received_by_phone: List<Int> = [],       // The same, for each phone's number.

  // Packets that reached a phone twice, out of order or with another's payload, as the phones saw
  // it.
  faults: Int = 0,

  lost_on_links: Int = 0,
  still_buffered: Int = 0,  // For phones that never woke.
  most_slots_for_one_phone: u32 = 0,
  towers: List<Counts> = [],
}

pub fn Report.lost_at_towers(self) -> Int { @towers.sum(counts => counts.lost()) }

// Runs until the duration and the events are over, and the network has gone quiet. It fails if a
// tower needs more stays than the limits allow.
pub fn run(scenario: Scenario) -> Report fails Refusal {
  require scenario.events.all(event => is_possible(event, scenario))

  var network = Network.new(scenario), next_event = 0
  events = scenario.events.sorted_by(event => event.at)
  loop {
    while next_event < events.size and events[next_event].at <= network.now {
      network.act(events[next_event].phone, events[next_event].action)
      next_event += 1
    }

    is_busy = network.step()
    network.now += tick
    if not is_busy {
      // Skip the quiet time, since a timeout, a sleep or the gap between packets may last for days.
      due = network.next_due(events.get(next_event)?.at) else return network.finish()
      network.now = max(network.now, due.round_up(tick))
    }
  }
}

fn is_possible(event: Event, scenario: Scenario) -> Bool {
  if event.action is :move_to(tower) and tower >= scenario.towers { return false }
  event.phone < scenario.phones
}

type Phone {
  stay: Address,
  moving_to: Address? = none,
  gateway_sends_to: Address,
  is_asleep: Bool = false,
  markers_to_lose: List<Route> = [],
  received: Int = 0,
  last_received: Int? = none,
  silence: Silence,
}

type Packet { to: Address, route: Route, phone: u32, sequence: Int, payload: List<u8> }

// The last three are signaling, which is never lost.
type Message =
  | packet(Packet)
  | end_marker(Address, Route)
  | phone_arrives(u32, Address)
  | switch_gateway(u32, Address)
  | gateway_switched(Address)

type Network {
  scenario: Scenario,
  towers: List<Buffer>,
  rota: Rota,
  phones: List<Phone> = [],
  phone_of: Map<Address, u32> = Map(),  // For each stay that a phone has moved to.
  in_flight: InFlight<Message>,
  report: Report = Report {},
  next_sequence: Int = 0,
  now: Duration = 0s,
}

fn Network.new(scenario: Scenario) -> Network fails Refusal {
  var network = Network {
    scenario,
    towers: List.filled_by(scenario.towers, n => Buffer.new(scenario.limits, start_number: u64(n))),
    rota: Rota.new(scenario.towers),
    in_flight: InFlight<Message>.new(scenario.seed),
  }

  for phone in 0..scenario.phones {
    tower = phone % scenario.towers
    stay = Address { tower, stay: network.towers[tower].attach(phone) }
    network.phones.push(Phone {
      stay,
      gateway_sends_to: stay,
      silence: Silence.new(phone, scenario),
    })
  }

  network
}

fn start_of_run() -> MonotonicTime { MonotonicTime.distant_past() }

fn Network.clock(self) -> MonotonicTime { start_of_run() + @now }

fn Network.act(edit self, number: u32, action: Action) fails Refusal {
  edit phone = @phones[number]
  is_between_towers = phone.moving_to is not none
  phone.silence.note_action(action, phone.is_asleep, is_between_towers, @now, @scenario)
  match action {
    :sleep => phone.is_asleep = true
    :wake => phone.is_asleep = false
    :move_to(tower) => {
      @call_off_move(number)
      @begin_move(number, tower)
    }
    :cancel_move => @call_off_move(number)
    :lose_marker(route) => phone.markers_to_lose.push(route)
  }

  @tell_tower(number)
}

// A phone that's at a tower tells it whether it's awake.
fn Network.tell_tower(edit self, number: u32) fails Refusal {
  phone = @phones[number]
  if phone.moving_to is not none { return }
  edit tower = @towers[phone.stay.tower]
  if phone.is_asleep {
    tower.sleep(phone.stay.stay)
  } else {
    tower.wake(phone.stay.stay, phone.last_received)
  }
}

fn Network.begin_move(edit self, number: u32, tower: u32) fails Refusal {
  @rota.enroll(tower, @towers[tower])
  from = @phones[number].stay
  to = Address { tower, stay: @towers[tower].prepare_arrival(number) }
  @towers[from.tower].begin_move(from.stay, to)
  @phones[number].moving_to = to
  @phone_of[to] = number
  @in_flight.schedule(:phone_arrives(number, to), @now + @scenario.retune_time)
}

fn Network.call_off_move(edit self, number: u32) fails Refusal {
  from = @phones[number].stay
  to = @phones[number].moving_to.take() else return
  @towers[from.tower].cancel_move(from.stay)
  @towers[to.tower].cancel_arrival(to.stay)
}

// Runs one tick, and returns whether there may be more to send in the next.
fn Network.step(edit self) -> Bool fails Refusal {
  @send_from_gateway()
  while @in_flight.next_arrival(@now) is some(message) { @handle(message) }
  @rota.tidy(@towers)

  now = @clock()
  var is_busy = false
  for position in 0..@rota.numbers.size {
    tower = @rota.numbers[position]
    is_busy |= @use_radio(tower, now)
    is_busy |= @forward(tower, now)
    @rota.end_turn(@towers[tower])
  }

  is_busy
}

// The time of the next event, packet, arrival or timeout, if there is one.
fn Network.next_due(self, next_event: Duration?) -> Duration? {
  var times = @rota.numbers.filter_map(
    tower => @towers[tower].next_deadline().map(due => due - start_of_run())
  )
  if @in_flight.next_due() is some(due) { times.push(due) }
  if @next_packet_due() is some(due) { times.push(due) }
  if next_event is some(due) { times.push(due) }
  times.min()
}

// When the gateway sends next, unless it has finished.
fn Network.next_packet_due(self) -> Duration? {
  due = @scenario.packet_interval * @next_sequence
  if due < @scenario.duration { due } else { none }
}

fn Network.send_from_gateway(edit self) {
  while @next_packet_due() is some(due) and due <= @now {
    for phone in 0..@scenario.phones {
      to = @phones[phone].gateway_sends_to
      payload = payload_for(phone, @next_sequence)
      @send_packet(Packet { to, route: :direct, phone, sequence: @next_sequence, payload })
      @report.sent += 1
    }

    @next_sequence += 1
  }
}

// Each packet's payload is different, so that a phone can tell if it gets the wrong one.
fn payload_for(phone: u32, sequence: Int) -> List<u8> {
  concat([phone.le_bytes(), u64(sequence).le_bytes()])
}

fn Network.link(self, route: Route) -> Link {
  match route {
    :direct => @scenario.gateway_link
    :forwarded => @scenario.tower_link
  }
}

fn Network.send_packet(edit self, take packet: Packet) {
  link = @link(packet.route)
  if not @in_flight.send(:packet(packet), link, @now) { @report.lost_on_links += 1 }
}

fn Network.send_marker(edit self, number: u32, to: Address, route: Route) {
  if @phones[number].markers_to_lose.find(route) is some(position) {
    _ = @phones[number].markers_to_lose.remove(position)
  } else {
    _ = @in_flight.send(:end_marker(to, route), @link(route), @now)
  }
}

fn Network.handle(edit self, message: Message) fails Refusal {
  match message {
    :packet(packet) => @receive_at_tower(packet)
    :end_marker(to, route) => @towers[to.tower].receive_marker(to.stay, route, @clock())
    :phone_arrives(number, stay) => if @phones[number].moving_to == stay {
      @phones[number].moving_to = none
      @phones[number].stay = stay
      @tell_tower(number)
      @in_flight.schedule(:switch_gateway(number, stay), @now + @scenario.switch_time)
    }
    :switch_gateway(number, stay) => {
      previous = replace(edit @phones[number].gateway_sends_to, stay)
      @send_marker(number, previous, :direct)
      @in_flight.schedule(:gateway_switched(previous), @now + @scenario.gateway_link.delay)
    }
    :gateway_switched(previous) => @towers[previous.tower].finish_move(previous.stay, @clock())
  }
}

fn Network.receive_at_tower(edit self, packet: Packet) {
  now = @clock()
  edit tower = @towers[packet.to.tower]
  verdict = tower.receive(packet.to.stay, packet.route, packet.sequence, packet.payload, now)
  if verdict is :held {
    @phones[packet.phone].silence.note_held(packet.to, packet.sequence)
  }

  @report.most_slots_for_one_phone =
    max(@report.most_slots_for_one_phone, tower.slots_used_by(packet.phone))
}

// Sends to phones. Returns true if the tower used all of the tick's capacity on its radio.
fn Network.use_radio(edit self, tower: Int, now: MonotonicTime) -> Bool {
  for _ in 0..@scenario.radio_packets_per_ms {
    var heard: (u32, Int)? = none
    _ = @towers[tower].deliver_next(now, packet => {
      heard = (u32(packet.phone), packet.sequence)
      @phones[u32(packet.phone)].hear(packet, edit @report)
    })

    (phone, sequence) = heard else return false
    @end_silence(phone, sequence)
  }

  true
}

fn Network.end_silence(edit self, number: u32, sequence: Int) {
  ended = @phones[number].silence.end(sequence, @now, @scenario, holder => {
    // The wait may run out just now, at a tower that hasn't had its turn in this tick.
    edit tower = @towers[holder.tower]
    tower.advance(start_of_run() + @now)
    tower.backlog(holder.stay) is some(backlog) and backlog.held > 0
  })

  if ended is some(interruption) { @report.interruptions.push(interruption) }
}

// Sends to other towers. Returns true if this one used all of the tick's capacity on its link.
fn Network.forward(edit self, tower: Int, now: MonotonicTime) -> Bool {
  for _ in 0..@scenario.forwarded_packets_per_ms {
    var destination: Address? = none, contents: (Int, List<u8>)? = none
    _ = @towers[tower].forward_next(now, (to, forward) => {
      destination = to
      if forward is :packet(sequence, payload) { contents = (sequence, copy payload) }
    })

    to = destination else return false
    phone = @phone_of.get(to) else panic("begin_move recorded each destination")
    if contents is some((sequence, payload)) {
      @send_packet(Packet { to, route: :forwarded, phone, sequence, payload })
    } else {
      @send_marker(phone, to, :forwarded)
    }
  }

  true
}

fn Phone.hear(edit self, packet: Delivery, edit report: Report) {
  number = u32(packet.phone)
  is_stale = @last_received is some(last) and packet.sequence <= last
  if is_stale or packet.payload != payload_for(number, packet.sequence) { report.faults += 1 }
  @received += 1
  if not is_stale { @last_received = packet.sequence }
}

fn Network.finish(take self) -> Report {
  var report = take @report
  for number, phone in @phones {
    has_packets_waiting = @towers[phone.stay.tower].slots_used_by(u64(number)) > 0
    unended = phone.silence.unended(has_packets_waiting, @scenario)
    if unended is some(interruption) { report.interruptions.push(interruption) }
  }

  report.interruptions.sort_by(interruption => interruption.began)
  report.received_by_phone = @phones.map(phone => phone.received)
  report.received = report.received_by_phone.sum()
  report.still_buffered = @towers.sum(tower => Int(tower.slots_used()))
  report.towers = @towers.map(tower => tower.counts)
  report
}
