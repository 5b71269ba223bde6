// The rules on interruptions: which of a phone's silences are reported, and what each is blamed on.

import ../handover { Address }
import ../network { Action, Cause, Interruption, Scenario }

// The time since a phone's last packet, and what has happened in it.
pub type Silence {
  phone: u32,
  pub readonly began: Duration,
  is_first: Bool = true,

  // What took the phone off the air while the traffic was running, and what did once it was over.
  outage_in_traffic: Cause? = none,
  outage_after_traffic: Cause? = none,

  // The phone's packets that have been held during this silence, by the stay that held them.
  held: Map<Address, Set<Int>> = Map(),
}

// A phone's first silence begins when its first packet is due at its tower.
pub fn Silence.new(phone: u32, scenario: Scenario) -> Silence {
  Silence { phone, began: scenario.gateway_link.delay }
}

// Records what a phone in this state is about to do. A sleep is only blamed if nothing else is yet.
// A move or a cancel replaces any earlier cause, unless the phone sleeps through it.
pub fn Silence.note_action(
  edit self,
  action: Action,
  is_asleep: Bool,
  is_between_towers: Bool,
  now: Duration,
  scenario: Scenario,
) {
  cause: Cause = match action {
    :sleep if @outage() is none => :sleep
    :move_to(_) if not is_asleep => :move
    :cancel_move if is_between_towers and not is_asleep => :canceled_move
    :sleep | :move_to(_) | :cancel_move | :wake | :lose_marker(_) => return
  }

  if now < end_of_traffic(scenario) {
    @outage_in_traffic = cause
  } else {
    @outage_after_traffic = cause
  }
}

pub fn Silence.note_held(edit self, holder: Address, sequence: Int) {
  @held.get_or_insert(holder, Set()).add(sequence)
}

// Ends the silence with this packet, and begins the next. Returns the one that ended, if it was an
// interruption. Only a hold that's still going on can be to blame for the next.
pub fn Silence.end(
  edit self,
  sequence: Int,
  now: Duration,
  scenario: Scenario,
  is_still_holding: fn(Address) -> Bool,
) -> Interruption? {
  was_held = @held.any((_, sequences) => sequences.has(sequence))
  cause = @outage() else if was_held { Cause.marker_wait } else { Cause.traffic }
  gap = @measure(now, cause, has_ended: true)
  is_interruption = @is_noticeable(gap, scenario)

  @began = now
  @is_first = false
  @outage_in_traffic = none
  @outage_after_traffic = none
  if not @held.is_empty() { @held.retain((holder, _) => is_still_holding(holder)) }
  if is_interruption { gap } else { none }
}

// Returns the silence that the run ended in, if it's an interruption. What the phone did once the
// traffic was over only matters if that left packets waiting.
pub fn Silence.unended(self, has_packets_waiting: Bool, scenario: Scenario) -> Interruption? {
  outage = if has_packets_waiting { @outage() } else { @outage_in_traffic }
  gap = @measure(max(end_of_traffic(scenario), @began), outage else :traffic, has_ended: false)
  if has_packets_waiting or @is_noticeable(gap, scenario) { gap } else { none }
}

fn Silence.outage(self) -> Cause? { @outage_after_traffic else @outage_in_traffic }

fn Silence.measure(self, until: Duration, cause: Cause, has_ended: Bool) -> Interruption {
  Interruption { phone: @phone, cause, began: @began, length: until - @began, has_ended }
}

fn Silence.is_noticeable(self, gap: Interruption, scenario: Scenario) -> Bool {
  // The first silence begins when a packet is due, so all of it is delay. But phones that share a
  // radio can't all be first.
  if @is_first and gap.cause is not :traffic { return gap.length > scenario.tolerance }
  gap.length > scenario.packet_interval + scenario.tolerance
}

fn end_of_traffic(scenario: Scenario) -> Duration {
  scenario.duration + scenario.gateway_link.delay
}
