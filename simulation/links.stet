// Simulated links, and the messages that are in flight on them.

import random

pub type Chance = F64 where 0.0 <= it <= 1.0

pub data Link {
  delay: Duration,
  jitter: Duration = 0s,  // Each message takes up to this much longer, so one can overtake another.
  loss: Chance = 0.0,
  repeat: Chance = 0.0,
} where delay >= 0s and jitter >= 0s

type Flight<M: Owned> { due: Duration, order: Int, message: M }

pub type InFlight<M: Owned + Copy> { flights: Heap<Flight<M>>, launched: Int, rng: random.Rng }

pub fn InFlight.new(seed: u64) -> InFlight<M> {
  InFlight { flights: Heap(), launched: 0, rng: random.new(seed) }
}

pub fn InFlight.next_due(self) -> Duration? { @flights.peek()?.due }

// Sends a message that's sure to arrive, once and on time.
pub fn InFlight.schedule(edit self, take message: M, due: Duration) {
  @flights.push(Flight { due, order: @launched, message }, lands_before)
  @launched += 1
}

// Sends a message over a link, and returns false if the link loses it.
pub fn InFlight.send(edit self, take message: M, link: Link, now: Duration) -> Bool {
  if @rng.chance(link.loss) { return false }
  if @rng.chance(link.repeat) { @schedule(message, now + @travel_time(link)) }
  @schedule(message, now + @travel_time(link))
  true
}

// Messages that are due together arrive in the order they were sent.
pub fn InFlight.next_arrival(edit self, now: Duration) -> M? {
  if (try @flights.peek()).due > now { return none }
  flight = try @flights.pop(lands_before)
  flight.message
}

fn InFlight.travel_time(edit self, link: Link) -> Duration {
  link.delay + @rng.below(link.jitter.micros() + 1) * 1us
}

fn lands_before<M: Owned>(a: Flight<M>, b: Flight<M>) -> Bool {
  (a.due, a.order) < (b.due, b.order)
}
