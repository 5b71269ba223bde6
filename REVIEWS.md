# Reviews

## 2027-01-07, at aa0d07d
One small bug, in the simulation's report. None was found in the buffer.

### Bug: a busy radio is reported as a wait for an end marker
```stet
var events: List<Event> = [Event { at: 100ms, action: :move_to(1) }]
for phone in 0..16 {
  events.push(Event { at: 0s, action: :sleep, phone: u32(phone) })
  events.push(Event { at: 400ms, action: :wake, phone: u32(phone) })
}
report = network.run(Scenario { events, phones: 16, towers: 2, radio_packets_per_ms: 1, duration: 200ms })
```
- **Right answer:** no interruption has the cause `marker_wait`. Phone 0 moves in its sleep, and its marker arrives on time, over 200 ms before it wakes. From then on it shares a radio with eight other phones, and hears a packet every 9 ms. `Cause` says that a busy radio is `traffic`, and that `marker_wait` is for a phone that's on the air while its next packet is held.
- **What it did:** it reports four `marker_wait` interruptions of 9 ms for phone 0, beginning at 1030, 1039, 1048 and 1057 ms, when no tower is holding anything. The same silences just before and after are `traffic`. The lengths are right. It also happens at the default radio speed, with 140 phones that wake together.

### Gaps for the owner to decide
README.md or NOTES.md gives the rule behind each. All were tried, and could hurt a user.

Packets that a phone never gets, and that `counts.lost()` leaves out:
1. **Overtaken packets.** In the default scenario, a phone sleeps at 100 ms, and wakes and moves at 500 ms. With just 100 µs of jitter between the towers, it misses 140 of 500 packets, and the towers count 1 as lost. The rest are `out_of_order`. With no jitter it misses none.
2. **A second stay that gets ahead of the first.** A sleeping phone has 0 to 2 waiting. It attaches again at the same tower, and gets 3 there. Waking the first stay frees 0 to 2 as `already_received`.
3. **Numbers that wrap or start over during a stay.** After 65535, packets 0, 1 and 2 are dropped as `out_of_order`.
4. **`cancel_arrival` after the gateway has switched.** It succeeds until new traffic comes, and by then the old tower has freed its copies. Both packets of a backlog were gone, and neither tower counted a loss.
5. **A failed radio callback.** The packet counts as delivered.

Others:

6. **A share can't be lowered below what's in use,** though TICKET.md lists no such refusal (the open question in NOTES.md). A sleeping phone with 5 packets and a share of 8 was refused a share of 2, and went on to take all 8 slots.
7. **A lost marker can pin the pool, even with `push_out` on.** A sleeping phone's forwarded backlog fills a pool of 8, its marker is lost, and no new packet comes for it. So its stay has no deadline, and never becomes idle. A day later, an awake phone's packet was still dropped as `pool_full`.
8. **A share doesn't travel.** A phone with a share of 8 moved to a tower whose limit is 3, and lost 5 of its 8 packets.
9. **The timeout cuts off a backlog that's still crossing.** The demo's slow link loses 86 of 500 packets. A lost marker and a second move 35 ms after the first lose 17, if the towers are 40 ms apart.
10. **With `push_out` on, an awake phone can take a napping phone's only packet,** which may be the one that announces a call.
11. **A reused start number** sent one phone's packet to another.

### What was tried
All from a separate project that added the package, as README.md says.
- README.md's two programs and the demo, which print what it says.
- 20,000 random runs of three phones among three towers, with naps, canceled and overlapping moves, and sends that fail before or after getting through. With room and time, nothing was lost. With tiny pools, changing shares, short timeouts and lost gateway markers, every missing packet was counted. Order, bytes and shares always held, and no slot or stay leaked.
- The edges: one slot, no stays, empty packets, a timeout of 0, a made-up id, the largest phone and packet numbers, and the latest time.
- The simulation with no delays, endless delays and timeouts, no phones, no traffic, events before 0, and links that repeat everything.
- Size: 500,000 sleeping phones opened, filled and closed three times took under 2 s, also with phone numbers that differ only in their high bits. Simulating 100,000 phones and 5 million packets took 5 s, and 100,000 moves of one phone took 0.6 s.
- Slips planted in a scratch copy, to check what README.md calls proved. Every claim was still proved when `finish_move` didn't wait for the gateway's marker, `begin_move` named the wrong tower or did nothing, `sleep` left the phone awake, or forwarded packets weren't kept for a cancel. The tests caught each one.
