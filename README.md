# handover
This Stet package is a packet buffer for a mobile tower. It holds a phone's packets while the phone sleeps or changes towers, and then sends them on in order. It does no input or output: you pass in what arrives and the time, and ask what to send. The package also has a simulated network, which reports how long each interruption lasts.

A phone's packets come from the *gateway*, the part of the network that numbers them and sends them to the phone's tower. When the phone moves, the old tower forwards what it still has to the new tower, and the gateway *switches* to sending there directly. The new packets can get there before the older, forwarded ones, so the new tower holds them back.

An *end marker* is a message that says that no more packets will come by its route. The gateway sends one to the old tower as it switches, and the old tower sends one to the new tower after the last packet that it forwards. The new tower then releases what it has held. A marker can be lost, so the wait for one has a timeout. A forwarded packet that comes after the wait is over is a *straggler*. It's dropped, and counted as lost.

## How to move a phone
Add the package to your project:

    stet add PATH/TO/THIS/FOLDER mobile/handover

Each tower has a `Buffer`, with a fixed *pool* of slots that hold one packet each. A phone's packets form *chains* of slots, and its *share* is the most slots that it may use. Each visit of a phone to a tower is a *stay*, and packets are addressed to a stay's id. This program moves one phone:

```stet
import mobile/handover { Address, Buffer, Limits }

fn main() {
  limits = Limits { slots: 4096, share: 256, stays: 1000, marker_timeout: 100ms }
  now = Clock.monotonic()

  // A buffer needs a different start number each time that its tower starts.
  var north = Buffer.new(limits, start_number: u64(Random.below(Int.max_value())))
  var south = Buffer.new(limits, start_number: u64(Random.below(Int.max_value())))

  // Packet 0 is still waiting in the north when the phone heads south.
  at_north = north.attach(phone: 7)
  north.receive(at_north, :direct, 0, "old", now)
  at_south = south.prepare_arrival(phone: 7)
  north.begin_move(at_north, Address { tower: 2, stay: at_south })
  south.wake(at_south, last_received: none)

  // The gateway switches. Packet 1 gets to the south first, and is held.
  south.receive(at_south, :direct, 1, "new", now)
  south.finish_arrival(at_south, now)
  north.finish_move(at_north, now)
  north.receive_marker(at_north, :direct, now)

  // A real tower would send these over its link to the other.
  while north.forward_next(now, (to, forward) => match forward {
    :packet(sequence, payload) => south.receive(to.stay, :forwarded, sequence, payload, now)
    :end_marker => south.receive_marker(to.stay, :forwarded, now)
  }) {}

  // This prints "old" and then "new".
  while south.deliver_next(now, packet => Console.print(packet.payload.utf8_lossy())) {}
}
```

These are the calls that the towers make at each point in a move:

| When | The old tower calls | The new tower calls |
|-|-|-|
| A move begins | `begin_move`, with the new stay's address | `prepare_arrival`, first |
| The phone arrives | | `wake`, with the last packet that the phone got |
| The gateway has switched | `finish_move` | `finish_arrival` |
| The move is canceled before that | `cancel_move`, then `wake` | `cancel_arrival`, once `cancel_move` has succeeded |
| The phone moves on before the marker has come | | `begin_move`, as for any move |

## What's proved, and what's only tested
These rules are proved for one tower, whatever calls you make and in whatever order:
- While a phone has a stay at the tower, it's never sent a packet twice or out of order.
- An arriving stay holds new traffic back until the old tower's end marker comes or its timeout runs out, and no longer.
- A forwarded packet that reaches an open stay after that is counted as a straggler, and isn't stored.
- A phone never uses more than its share of the pool.
- No slot leaks, and every packet that comes in is either in the pool or counted.

The rest of a move is only tested. That includes that packets get through at all, that they stay in order from one tower to the next or after your radio fails, and that a move loses nothing if it has sound links, room and time. It's also only tested that each call puts a stay in the right state, that no call panics, and that joining two backlogs takes constant time. The whole simulated network is only tested.

[The proofs and tests in detail](#the-proofs-and-tests-in-detail) gives the other proved rules, and says where each proof stops.

## What you have to get right
A buffer can't check these things for you.

**Give each new `Buffer` a different start number.** It can be any `u64`, such as a count of restarts or a random draw. A stay's id includes it, so put the whole id on the stay's packets. If a tower restarts with the same start number, a packet for its old buffer may reach the wrong phone.

**Number each phone's packets in rising order, without wrapping.** If your gateway uses 16 or 32 bits, widen the number before you pass it in.

**Give `wake` the number of the last packet that the phone really got.** A tower forgets a phone with its last stay, so this is what keeps the order from one visit to the next. Too high a number can't be taken back while the phone has a stay there. Every packet up to that number is dropped as already received, and none counts as lost. To recover, detach all of the phone's stays at that tower, and attach it again.

**Never pass a time that's too far ahead.** That can't be taken back either, since a buffer's clock never goes back, and it stretches later waits. After one call that's an hour ahead, a wait of 100 ms can last for that hour too.

**Call `finish_arrival` as soon as the gateway has switched, and no sooner.** If you call it early, the timeout starts early, and whatever is forwarded after it runs out is a straggler. The call is optional, but without it a wait may never end, since a stay has no deadline if its marker is lost and no new packet comes. A sleeping phone's backlog then keeps its slots, and can shut every other phone out of the pool. That's so even with `push_out` on, the [option that makes sleeping phones give way](#when-room-runs-out).

**Time each move, and cancel one that doesn't finish.** A move that's never finished keeps its slots at both towers, even with `push_out` on, and neither tower has a deadline to alert you.

**Cancel at the old tower first.** Once the gateway has switched, a move can't be canceled, and going back is a second move. So call `cancel_arrival` only once `cancel_move` has succeeded. The new tower may not know yet that it's too late, and would then free the only copies of the phone's packets without counting them as lost.

**If a cancel crosses with the gateway's switch, begin the move again.** In that case `cancel_move` succeeds, but `cancel_arrival` is refused as `too_late`, and the phone's new packets are going to the new tower. Call `begin_move` with the same address as before, let that move finish, and bring the phone back by a second move.

**Set a phone's own share again at each tower.** A share doesn't travel with a move. Set it straight after `prepare_arrival`, or a backlog that fitted at the old tower may be dropped at the new one.

**Decide what should happen when the pool is full.** If the shares add up to more than the pool, a few unreachable phones can shut everyone else out. Turning `push_out` on makes them give way, but it can cost a phone that's only napping its packets.

**Watch more than `counts.lost()`.** It leaves out a packet that was overtaken on its link, which is dropped and counted in `counts.out_of_order` with the repeats. And if your callback for the radio fails, the packet still counts as delivered, and is never offered again.

## The calls in detail
handover.stet has all of the calls, with their comments.

### Stays and packets
`attach` and `detach` open and close a stay with no move, and `sleep` and `wake` pause and resume delivery. Every call treats an id with another start number as that of a closed stay, except that a packet for it is always a straggler, and never counts as canceled.

Pass in what arrives with `receive` and `receive_marker`. Take out what's ready with `forward_next` and `deliver_next`, or with `deliver_to` for one phone. When there's nothing to send, ask again at `next_deadline()`.

`backlog` says what a stay has waiting, and `counts` says what became of every packet. `counts.lost()` is this tower's view, so it also counts a straggler that was only a repeat, or a packet that had no room here during a move that was then canceled.

### When a send between towers fails
If your callback for `forward_next` fails, you get the failure, and nothing counts as sent. The packet keeps its slot, and it or the end marker is offered again once the other stays have had their turns. If it did get through, the new tower won't deliver it twice.

You choose when to try again, since `next_deadline()` doesn't cover that. **There's no limit on tries,** so pause between them, and give up on a dead link with `detach`. No deadline moves, so a packet that gets through after the new tower's timeout is a straggler.

### Telling the new tower of the switch
The new tower can't know by itself that the gateway has switched, until a new packet comes. So call `finish_arrival(id, now)` there when you call `finish_move` at the old tower.

If the stay is waiting for the old tower's end marker and has no deadline, its timeout starts then, just as if a first new packet had come. The phone may be asleep, awake or moving on. From then on, `cancel_arrival` is refused as `too_late`. The call never moves a deadline, so it's safe to repeat. For any other stay, even a closed one, it only advances the clock.

### A phone's own share
A phone starts with the share in the limits. To give a stream more, or a meter less, call `set_share(phone, share)`. It takes effect at once, whether the phone is awake, asleep, arriving or moving, and you can call it again. It never drops or reorders a packet. `share_of(phone)` returns the phone's share, or none if it has no open stay at this tower.

The share covers all of the phone's stays at the tower, including one that opens later, and it's forgotten when the last one closes. Every rule about a full share uses the phone's own, with `push_out` on or off. A larger share reserves nothing.

A call of `set_share` that's refused changes nothing, and fails with the first of these that applies:

| Refusal | Why |
|-|-|
| `unknown_phone` | The phone has no open stay here. |
| `share_out_of_range` | The share isn't from 1 to `Limits.slots`. |
| `share_below_use` | The phone is already using more slots than that, and would exceed its share. To stop its backlog from growing, set the share to `slots_used_by(phone)`, and lower it again once packets have gone out. |

### When room runs out
By default, a packet that finds no room is dropped, unless it was forwarded and can take the slot of its stay's oldest held one. Set `push_out: true` in the limits to make idle stays give way first.

A stay is *idle* while its phone is asleep there, it isn't waiting for the old tower's end marker, and it isn't moving to another tower. Only an idle stay gives way, and it loses its oldest packet, one for each that's taken in.

| What's full | If the new packet's stay is idle | If it isn't |
|-|-|-|
| Its phone's share | Its own stay gives way. | No stay does. |
| Only the pool | The fullest idle stay gives way if it has at least two packets more. Otherwise its own does. | The fullest idle stay gives way. |

The fullest stay is the one with the most packets, whatever its share, and among equals it's the one with the lowest phone number. If the table leaves no packet to push out, it's as if the option were off. A packet that's dropped for any other reason pushes nothing out.

`counts.pushed_out` is part of `counts.lost()`. `pushed_out(id)` gives a stay's own count since it opened. It returns none once the stay has closed, so ask before you `detach` it or forward its end marker.

**Pushing out has a cost for a phone that's only napping,** since a tower can't tell that from one that's unreachable. A packet that was `queued` may now be lost before the phone wakes. After a nap that outlasts its share, the phone gets its newest packets, with a gap before them. And while the pool is full, even a short nap can cost it packets, though it's well within its share. Stays that aren't idle can take every one, including a packet that announces a call, but another idle stay never takes its last.

## The simulated network
`network.run` plays a script of sleeps, moves, cancellations and lost markers against real buffers, on links that can delay, lose, repeat and reorder. The towers take their limits from the scenario, including `push_out`, and the simulation never calls `finish_arrival`. It reports each interruption's length, to the millisecond, and how many packets each phone got, in `received_by_phone`.

```stet
import mobile/handover/network { Event, Scenario }

fn main() {
  report = network.run(Scenario { events: [Event { at: 100ms, action: :move_to(1) }] })
  for gap in report.interruptions { Console.print("{gap.cause.name}: {gap.length}") }  // move: 31ms
}
```

**An interruption has just one cause,** so a brief nap or a cancel may be named for a long silence. A nap of 1 ms during the wait for a lost marker makes the whole wait a `sleep`.

`stet run demo/main.stet` prints:

```text
                                sent  received  lost  interruptions
A nap                            500       500     0  201ms (sleep)
A move                           500       500     0  31ms (move)
A lost end marker                500       500     0  31ms (move), 92ms (marker wait)
A canceled move                  500       500     0  21ms (canceled move)
A second move during the first   500       500     0  31ms (move), 32ms (move)
A long backlog on a slow link    500       414    86  431ms (move)
An unreachable phone             500        48   196  906ms+ (sleep)
```

## Speed
`stet build bench/main.stet -o tmp/bench && tmp/bench` times it. On one core of a shared machine, a 64-byte packet went in and out in about 50 ns among 1,000 phones, and about 200 ns among 100,000, where cache misses dominate. Beginning a move, forwarding a packet and canceling took about 15 ns, whether 10 packets were waiting or 10 million.

With `push_out` on, the tower keeps its stays ranked, in 32 bytes for each. Any change to what an idle stay has takes about log2(`Limits.stays`) more steps, and so does a change of state, however long the backlog is. A packet that pushed another out took about 100 ns among 1,000 sleeping phones, and 500 to 800 ns among 100,000.

In the simulated network, each tower reserves its whole pool at the start, which comes to 1.5 GB for 1,000 towers with the default limits. After that, a tower adds next to no time while it has no stay.

## The proofs and tests in detail
The proofs are about one tower, under any calls in any order. These things are only tested, whichever rule they touch:
- **That each call puts a stay in the right state.** The proofs take the tower's word for whether a stay is asleep, awake or moving, where it's moving to, and whether the gateway has finished with it. They don't show that `sleep` stops delivery, that `begin_move` forwards to the address that you gave, or when a stay closes.
- **That packets get through:** that one is accepted when there's room, is kept until it's sent, and does go out, with the phone, number and bytes that it came in with.
- **That a call is quick, and never panics or loops forever.** Indexes and sums are checked at run time.

| Rule | Proved | Only tested |
|-|-|-|
| Never twice or out of order | While a phone has a stay at the tower, each packet that it's sent has a higher number than the one before, and than any that was given to a `wake` that succeeded. | The order from one tower or visit to the next. A tower forgets a phone with its last stay, so this depends on your passing the phone's last number to `wake`. What happens if the radio's callback fails. |
| New traffic waits | An arriving stay waits until the old tower's marker or its deadline, unless `detach` or `cancel_arrival` closes it. Until then, new packets are held or dropped. The deadline is a whole timeout away when it's set, and doesn't move. | Which packet or call sets the deadline, apart from `finish_arrival`. |
| And no longer | Held packets always have a deadline, and `next_deadline` returns the soonest. The marker ends the wait. Once the deadline has come, so does `advance`, or any call that delivers or forwards. | |
| Telling of the switch | After `finish_arrival`, the stay waits at most one timeout more for the old tower's marker, whatever calls follow. The call moves no deadline. Unless the stay was waiting with no deadline, it does just what `advance` does. | That `cancel_arrival` is then refused. |
| Stragglers | A forwarded packet for an open stay is a straggler exactly when the wait is over, and a wait never starts again. A straggler is counted, and isn't stored. | Packets for a stay that has closed. |
| Shares | A phone's stays never use more than `share_of(phone)` slots between them, and `slots_used_by` is the true number. `receive` loses no packet as over a share unless that phone's is full. It drops a packet that the phone is known to have, and takes no held one's slot for it. | That `wake` frees the packets that the phone turns out to have. |
| Setting a share | `set_share` is refused for just the three reasons above, in that order, and then changes nothing. Otherwise the phone has the new share, and no packet, count, deadline or other phone's share changes. A phone has a share exactly while it has an open stay. It starts as the one in the limits, and no other call changes it. | |
| Making room | With `push_out` on, and while any idle stay has a packet, a packet for a stay that isn't idle is never dropped for a full pool. It takes a held one's slot only if its phone's share is full. | When a packet for an idle stay pushes one out, and whether that's its own or the fullest stay's. |
| Who gives way | Only `receive` pushes a packet out, and only with `push_out` on. It takes just one, from an idle stay, for a packet that had no room and is then accepted. If it takes another stay's, that's the first packet of the fullest idle stay (the lowest phone among equals), and the new packet's phone was within its share. The other stays lose nothing. | That a stay's first packet is its oldest, and what `pushed_out` returns. |
| Nothing vanishes uncounted | Each slot is either free or belongs to one open stay. `counts.received` is the number of calls of `receive`, and equals the slots in use plus the other counts of packets. | Which count a packet goes in, apart from `delivered` and `stragglers`, and the sum in `counts.lost()`. |
| Sends between towers | `forward_next` offers a stay's first ready packet, unchanged. It offers the end marker only if the stay is empty and isn't waiting for an earlier tower's marker. A send that succeeds takes just that packet, or closes that stay. One that fails only puts the stay's turn after the others'. | That the end marker also waits for the gateway's, or for its timeout. That forwarded packets are kept in case the move is canceled. That every stay gets its turn, that a failure reaches you, and that a series of sends carries every packet in order. |
| Restarts | Every id that a buffer gives out has its start number. A call whose id has another one transmits nothing, and changes no stay beyond ending the waits that have run out. A packet with such an id is counted as a straggler. | What the other calls return for such an id. |
| Splicing | Joining two chains of packets keeps them in order and unchanged, and writes to at most one slot. | That it takes constant time. |

The compiler also checks that `receive`, `receive_marker` and `advance` never allocate. In the calls that send, it checks that only for choosing a packet and taking it off its chain. The claims are beside the code, and in proved.stet.

Besides their examples, the tests do these things:
- The chains are compared with lists, and a tower with a plain model under random calls, which include failed sends, changes of share and other buffers' ids, with `push_out` on and off.
- The whole network runs random moves by several phones at once. Other tests plant repeated, late and mixed-up packets, to show that its phones notice them.
- The reported interruptions are compared between random scripts and the same ones delayed, slowed down, begun at a later packet or followed by more events once the traffic is over. Waits for a marker are checked against what the towers were holding.
- test/splice_times.stet times an end marker, a timeout, a canceled move, a finished move and a detach, with a million packets in each of the stay's chains. test/long_splices.stet cancels a million moves in a row. Both run with `push_out` on and off.
- test/crowded_pool.stet pushes a million packets out of 100,000 sleeping phones' stays, and a million out of one long backlog.
- test/many_shares.stet sets 100,000 phones' shares, and raises another's a million times, until it has the whole pool.
- test/full_pool.stet moves 100,000 phones and two million packets, on a link where every third send fails.
- test/many_towers.stet times hours of one phone's traffic among 1,000 and 10,000 towers.

NOTES.md has the rules that must always hold, and the finer ones that aren't given here. AGENTS.md says where everything is.
