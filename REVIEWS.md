# Reviews

## 2027-01-07, at aa0d07d
One small bug, in the simulation's report. None was found in the buffer.

### Bug: a busy radio is reported as a wait for an end marker
```stet
var events: List<Event> = [Event { at: 100ms, action: :move_to(1) }]
for phone in 0..16 {
  events.push(Event { at: 0s, action: :sleep, phone: u32(phone) })
  events.push(Event { at: 400ms, action: :wake, phone: u32(phone) })
}
report = network.run(Scenario { events, phones: 16, towers: 2, radio_packets_per_ms: 1, duration: 200ms })
```
- **Right answer:** no interruption has the cause `marker_wait`. Phone 0 moves in its sleep, and its marker arrives on time, over 200 ms before it wakes. From then on it shares a radio with eight other phones, and hears a packet every 9 ms. `Cause` says that a busy radio is `traffic`, and that `marker_wait` is for a phone that's on the air while its next packet is held.
- **What it did:** it reports four `marker_wait` interruptions of 9 ms for phone 0, beginning at 1030, 1039, 1048 and 1057 ms, when no tower is holding anything. The same silences just before and after are `traffic`. The lengths are right. It also happens at the default radio speed, with 140 phones that wake together.

### Gaps for the owner to decide
README.md or NOTES.md gives the rule behind each. All were tried, and could hurt a user.

Packets that a phone never gets, and that `counts.lost()` leaves out:
1. **Overtaken packets.** In the default scenario, a phone sleeps at 100 ms, and wakes and moves at 500 ms. With just 100 µs of jitter between the towers, it misses 140 of 500 packets, and the towers count 1 as lost. The rest are `out_of_order`. With no jitter it misses none.
2. **A second stay that gets ahead of the first.** A sleeping phone has 0 to 2 waiting. It attaches again at the same tower, and gets 3 there. Waking the first stay frees 0 to 2 as `already_received`.
3. **Numbers that wrap or start over during a stay.** After 65535, packets 0, 1 and 2 are dropped as `out_of_order`.
4. **`cancel_arrival` after the gateway has switched.** It succeeds until new traffic comes, and by then the old tower has freed its copies. Both packets of a backlog were gone, and neither tower counted a loss.
5. **A failed radio callback.** The packet counts as delivered.

Others:

6. **A share can't be lowered below what's in use,** though TICKET.md lists no such refusal (the open question in NOTES.md). A sleeping phone with 5 packets and a share of 8 was refused a share of 2, and went on to take all 8 slots.
7. **A lost marker can pin the pool, even with `push_out` on.** A sleeping phone's forwarded backlog fills a pool of 8, its marker is lost, and no new packet comes for it. So its stay has no deadline, and never becomes idle. A day later, an awake phone's packet was still dropped as `pool_full`.
8. **A share doesn't travel.** A phone with a share of 8 moved to a tower whose limit is 3, and lost 5 of its 8 packets.
9. **The timeout cuts off a backlog that's still crossing.** The demo's slow link loses 86 of 500 packets. A lost marker and a second move 35 ms after the first lose 17, if the towers are 40 ms apart.
10. **With `push_out` on, an awake phone can take a napping phone's only packet,** which may be the one that announces a call.
11. **A reused start number** sent one phone's packet to another.

### What was tried
All from a separate project that added the package, as README.md says.
- README.md's two programs and the demo, which print what it says.
- 20,000 random runs of three phones among three towers, with naps, canceled and overlapping moves, and sends that fail before or after getting through. With room and time, nothing was lost. With tiny pools, changing shares, short timeouts and lost gateway markers, every missing packet was counted. Order, bytes and shares always held, and no slot or stay leaked.
- The edges: one slot, no stays, empty packets, a timeout of 0, a made-up id, the largest phone and packet numbers, and the latest time.
- The simulation with no delays, endless delays and timeouts, no phones, no traffic, events before 0, and links that repeat everything.
- Size: 500,000 sleeping phones opened, filled and closed three times took under 2 s, also with phone numbers that differ only in their high bits. Simulating 100,000 phones and 5 million packets took 5 s, and 100,000 moves of one phone took 0.6 s.
- Slips planted in a scratch copy, to check what README.md calls proved. Every claim was still proved when `finish_move` didn't wait for the gateway's marker, `begin_move` named the wrong tower or did nothing, `sleep` left the phone awake, or forwarded packets weren't kept for a cancel. The tests caught each one.

## 2027-01-07, second review, at 00e376f
Three small bugs, all in the simulated network. None was found in the buffer. The code hasn't changed since the review above, so its bug and gaps still stand.

### Bug 1: an interruption that delays a phone's first packet can go unreported
```stet
events: List<Event> = [Event { at: 0s, action: :sleep }, Event { at: 900ms, action: :wake }]
report = network.run(Scenario { events, packet_interval: 1s, duration: 10s })
```
- **Right answer:** one `sleep` interruption. The first packet waits at the tower for 895 ms, the tolerance is 5 ms, and SPEC.md says that each interruption's length is reported. The same nap a second later delays its packet just as long, and is reported.
- **What it did:** it reports no interruption. Moves are missed too: with a packet every 20 ms, a move at 100 ms is reported and the same move at 0 ms isn't.

### Bug 2: an interruption is blamed on something that happened long afterward
```stet
var events = List.filled_by(4, phone => Event { at: 0s, action: :sleep, phone: u32(phone) })
events.push(Event { at: 60s, action: :sleep, phone: 4 })
report = network.run(Scenario { events, phones: 5, towers: 1, duration: 10s })
```
- **Right answer:** phone 4's interruption, from 513 ms to 10.005 s, has the cause `traffic`, as it does without the last event. The phone was awake throughout, and lost its packets to a pool that the other four had filled. Nothing is waiting for it when it falls asleep, 50 s later.
- **What it did:** it gives the cause as `sleep`, which hides that an awake phone was shut out. Likewise, if the gateway's link loses everything in a run of 1 s, a move at 60 s turns the cause into `move`. The lengths are right.

### Bug 3: towers that are never used make a run take minutes
```stet
events: List<Event> = [Event { at: 100ms, action: :move_to(1) }]
report = network.run(Scenario { events, towers: 1000, duration: 2h })
```
- **Right answer:** about a second, as with 3 towers (0.8 s). The traffic is the same, and 998 of the towers never see a phone or a packet.
- **What it did:** it took 141 s in an optimized build, for the same packets and interruption. One phone that passes through 1,000 towers in an hour took 88 s, against 0.5 s for as many moves among 3.

### More gaps for the owner to decide
Each follows from a rule in README.md, NOTES.md or a call's comment. All were tried.

12. **A move that's never finished or canceled pins both towers' pools, even with `push_out` on.** A phone with 8 packets began a move, and was never heard from again. A day later, an awake phone's packet was dropped as `pool_full` at each tower's pool of 8. Neither has a deadline to alert the caller, and the old one refuses `sleep`. Unlike gap 7, no marker has to be lost.
13. **A phone that comes straight back is charged twice for its backlog.** A phone sleeps from 100 to 500 ms, and moves from tower 0 to 1 at 400 ms and back at 435 ms, with a `switch_time` of 50 ms. It loses 114 of 500 packets as over its share, on sound links. Going on to tower 2 loses none. A move within one tower after a 400 ms nap loses 130.
14. **An ordinary move can overrun a fast stream's share,** since the copies that are kept for a cancel count toward it. At 4,000 packets a second, an awake phone lost 48 with a `switch_time` of 40 ms, and none with 10 ms.
15. **A phone's own stale stay can shut it out, even with `push_out` on.** A sleeping phone filled its share, and then attached again at the same tower. Its new packets were all dropped as `over_share`, with 5 of 8 slots free.
16. **One wrong number from a phone silences it while it has a stay there.** After `wake` with 1,000,000, packets 1 to 3 were dropped as `already_received`, and `counts.lost()` was 0. Waking it again with the right number doesn't help.
17. **One wrong time stretches later waits.** After a single call with a time an hour ahead, a packet was held for that hour, in place of 100 ms.
18. **A cancel can succeed at the old tower and be refused at the new one,** if it crosses with the gateway's switch. The phone is then back at the old tower while its new packets wait at the other. README.md doesn't say what to do next.
19. **A brief event can take the blame for a long silence.** A nap of 1 ms during a lost marker's wait turns all 92 ms into `sleep`. A sleep of 395 ms is reported as a `canceled_move` of 401 ms, if the phone set off while asleep, and canceled just after it woke.

### What was tried
All from a separate project that added the package.
- 50,000 random runs of 300 calls with `push_out` on, against a new model written from README.md's table of who gives way. They had 1 to 11 stays, changing shares, naps, holds and canceled moves, and pushed out 2.25 million packets. Every acceptance, delivery, backlog and `pushed_out` count agreed.
- 60,000 random scenarios with times that fall between ticks, and delays from 0 to a day. Half also had jitter, lost markers, tiny shares, and endless or negative times where those are allowed. None panicked, was refused, misdelivered or left a packet buffered, and the other half lost nothing.
- A pool of 4.5 GB, filled with 3 million packets of about 1,500 bytes, spliced, and compared byte for byte.
- 10 million phones passing through a tower with every stay in use (under 3 s), and 500,000 waits that run out at the same instant (0.2 s).
- The causes and lengths of interruptions at the start and end of a run, with sparse traffic, and where a nap, a move and a cancel overlap.
