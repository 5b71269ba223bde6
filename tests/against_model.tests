import handover { Address, Buffer, Limits, Refusal, Route, StayId }
import random
import ./helpers { LinkDown, at }
import ./model { Command, Model, Offer, Sent }

// A real tower and a plain one, which are given the same calls and have to answer alike.
type Pair { tower: Buffer, model: Model, crowd: Crowd, stays: List<StayId> = [], now: Int = 0 }

// How many phones there are, and how they behave.
type Crowd { phones: Int, arrival_chance: F64, sleep_weight: F64 }

const travelers = Crowd { phones: 2, arrival_chance: 0.8, sleep_weight: 1.0 }
const sleepers = Crowd { phones: 4, arrival_chance: 0.4, sleep_weight: 20.0 }

const small_tower = Limits { slots: 7, slot_size: 3, share: 5, stays: 3, marker_timeout: 20ms }

fn Pair.open(edit self, phone: u64, is_moving_in: Bool) {
  @tower.advance(at(@now))
  expected = @model.open(phone, is_moving_in)
  id = (if is_moving_in { @tower.prepare_arrival(phone) } else { @tower.attach(phone) }) catch e {
    expect expected == e
    return
  }

  expect expected is none and not @stays.has(id)
  for n, earlier in @stays {
    if earlier.index == id.index { @model.forget_cancellation(n) }
  }

  @stays.push(id)
}

// Adds an id that differs from stay n's in just one bit of the start number.
fn Pair.add_foreign_twin(edit self, n: Int, bit: Int) {
  @stays.push(StayId { ..@stays[n], start_number: @tower.start_number ^ (u64(1) << bit) })
  @model.add_foreign_stay()
}

fn Pair.obey(edit self, n: Int, command: Command) -> Refusal? {
  // The calls that take the time have to notice a timeout for themselves.
  if command is not :finish_move | :finish_arrival { @tower.advance(at(@now)) }
  id = @stays[n]
  {
    match command {
      :sleep => @tower.sleep(id)
      :wake(last) => @tower.wake(id, last.map(sequence => Int(sequence)))
      :begin_move => @tower.begin_move(id, Address { tower: u32(n), stay: id })
      :finish_move => @tower.finish_move(id, at(@now))
      :finish_arrival => @tower.finish_arrival(id, at(@now))
      :cancel_move => @tower.cancel_move(id)
      :cancel_arrival => @tower.cancel_arrival(id)
      :detach => @tower.detach(id)
    }
  } catch e {
    return e
  }

  none
}

fn Pair.set_share(edit self, phone: u64, share: u32) {
  expected = @model.set_share(phone, share)
  @tower.set_share(phone, share) catch e {
    expect expected == e
    return
  }

  expect expected is none
}

fn Pair.receive(edit self, n: Int, route: Route, sequence: Int, payload: [u8]) {
  verdict = @tower.receive(@stays[n], route, sequence, payload, at(@now))
  var loser: Int? = none
  for other, id in @stays {
    if @tower.pushed_out(id) != @model.pushed_out(other) { loser = other }
  }

  expect verdict == @model.receive(n, route, sequence, payload, tie_break: loser)
}

fn Pair.deliver(edit self, only: Int?) {
  var sent: Sent? = none
  has_sent = if only is some(n) {
    @tower.deliver_to(@stays[n], at(@now), packet => {
      sent = Sent { phone: packet.phone, sequence: packet.sequence, payload: packet.payload }
    })
  } else {
    @tower.deliver_next(at(@now), packet => {
      sent = Sent { phone: packet.phone, sequence: packet.sequence, payload: packet.payload }
    })
  }

  expect has_sent == (sent is not none)
  expect sent == if only is some(n) { @model.deliver_to(n) } else { @model.deliver_next() }
}

fn Pair.forward(edit self, is_link_up: Bool) {
  var offer: Offer? = none
  has_sent = @tower.forward_next(at(@now), (to, forward) => {
    expect to.stay == @stays[to.tower]
    offer = match forward {
      :packet(sequence, payload) => Offer { visit: to.tower, packet: (sequence, copy payload) }
      :end_marker => Offer { visit: to.tower, packet: none }
    }

    if not is_link_up { fail LinkDown {} }
  }) catch LinkDown(_) {
    false
  }

  expect has_sent == (is_link_up and offer is not none)
  expect offer == @model.forward_next(is_link_up)
}

// The numbers drift upward, with new traffic mostly ahead of what's forwarded, but they often
// clash.
fn Pair.take_step(edit self, edit rng: random.Rng, step: Int) {
  open = List.filled_by(@stays.size, n => n).filter(n => @model.backlog(n) is not none)
  if open.is_empty() or rng.chance(0.05) {
    return @open(u64(rng.below(@crowd.phones)), rng.chance(@crowd.arrival_chance))
  }

  var n = if rng.chance(0.9) { open[rng.below(open.size)] } else { rng.below(@stays.size) }
  if rng.chance(0.05) {
    @add_foreign_twin(n, bit: rng.below(64))
    n = @stays.size - 1
  }

  route: Route = if rng.chance(0.5) { :direct } else { :forwarded }
  match rng.below(20) {
    0..=7 => {
      sequence = step / 4 + rng.below(4) + if route is :direct { 8 } else { 0 }
      payload = rng.bytes(if rng.chance(0.05) { 4 } else { rng.below(4) })
      @receive(n, route, sequence, payload)
    }
    8 => {
      @tower.receive_marker(@stays[n], route, at(@now))
      @model.receive_marker(n, route)
    }
    9..=10 => @deliver(none)
    11 => @deliver(n)
    12..=14 => @forward(is_link_up: rng.chance(0.7))
    else => {
      commands: List<Command> = [
        :wake(none),
        :wake(u8(step / 4)),
        :sleep,
        :begin_move,
        :finish_move,
        :finish_arrival,
        :cancel_move,
        :cancel_arrival,
        :detach,
      ]

      weights = [4.0, 2.0, @crowd.sleep_weight, 3.0, 2.0, 2.0, 2.0, 0.5, 0.5]
      command = commands[rng.weighted(weights) else panic("there are weights")]
      expect @obey(n, command) == @model.obey(n, command)
    }
  }
}

fn Pair.compare(self) {
  counts = @tower.counts
  expect counts == @model.counts and @tower.slots_used() == @model.slots_used()
  expect @tower.next_deadline() == @model.next_deadline().map(ms => at(ms))
  for n, id in @stays {
    expect @tower.backlog(id) == @model.backlog(n) and @tower.pushed_out(id) == @model.pushed_out(n)
  }

  for phone in 0..u64(@crowd.phones) {
    expect @tower.slots_used_by(phone) == @model.slots_used_by(phone)
    expect @tower.share_of(phone) == @model.share_of(phone)
    expect @tower.slots_used_by(phone) <= (@model.share_of(phone) else 0)
  }

  passed_on = counts.delivered + counts.handed_over
  unneeded = counts.already_received + counts.out_of_order + counts.canceled
  expect counts.received == passed_on + unneeded + counts.lost() + @tower.slots_used()
}

fn check_agreement(seed: u64, limits: Limits, crowd: Crowd, sets_shares: Bool = false) {
  var rng = random.new(seed)
  var pair = Pair { tower: Buffer.new(limits, start_number: seed), model: Model.new(limits), crowd }
  for step in 0..600 {
    pair.now += rng.below(3)
    pair.model.advance(pair.now)
    pair.take_step(edit rng, step)
    if sets_shares and rng.chance(0.1) {
      pair.set_share(u64(rng.below(crowd.phones)), u32(rng.below(limits.slots + 2)))
    }

    pair.compare()
  }
}

test "a tower agrees with the plain one, whatever it's told and in whatever order" (seed: u64) {
  check_agreement(seed, small_tower, travelers)
}

test "a tower that pushes packets out agrees with the plain one" (seed: u64) {
  check_agreement(seed, Limits { ..small_tower, push_out: true }, travelers)
}

test "a tower whose sleeping phones compete for its pool agrees with the plain one" (seed: u64) {
  check_agreement(seed, Limits { ..small_tower, stays: 5, push_out: true }, sleepers)
}

test "a tower whose phones have shares of their own agrees with the plain one" (seed: u64) {
  limits = Limits { ..small_tower, share: 3, stays: 4, push_out: each(false, true) }
  check_agreement(seed, limits, each(travelers, sleepers), sets_shares: true)
}
