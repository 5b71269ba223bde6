// Gives 100,000 sleeping meters a share of one slot, and then raises a streaming phone's share a
// million times, until it has the whole pool. That would take minutes if setting a share went
// through the stays or along a backlog.
import ../handover { Buffer, Counts, Limits }

const meters = 100_000
const streamer = meters  // The next phone number after the meters'.
const slots = 1_000_000
const time_allowed = 10s

fn main() {
  start = Clock.monotonic()
  limits = Limits {
    slots,
    slot_size: 1,
    share: 256,
    stays: meters + 1,
    marker_timeout: 100ms,
    push_out: true,
  }

  var tower = Buffer.new(limits, start_number: 1)
  for phone in 0..u64(meters) {
    stay = tower.attach(phone)
    tower.sleep(stay)
    tower.set_share(phone, 1)
    for sequence in 0..2 { tower.receive(stay, :direct, sequence, "x", start) }
  }

  if tower.slots_used() != meters { panic("the meters don't have one slot each") }

  stream = tower.attach(streamer)
  for share in 1..=u32(slots) {
    tower.set_share(streamer, share)
    tower.receive(stream, :direct, share, "x", start)
    if tower.share_of(streamer) != share { panic("the share wasn't set") }
    if Clock.monotonic() - start > time_allowed { panic("setting a share is slow") }
  }

  expected = Counts { received: 2 * meters + slots, pushed_out: 2 * meters }
  if tower.counts != expected { panic("the counts are wrong") }
  if tower.slots_used_by(streamer) != slots { panic("the stream doesn't have the whole pool") }
}
