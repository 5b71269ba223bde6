# handover
A mobile tower's packet buffer, as a Stet package. It holds a phone's packets while the phone sleeps or changes towers, and splices forwarded and new traffic back together in order. Packets live in per-phone chains in a fixed pool. The buffer does no input or output: you pass in what arrives and the time, and ask what to send.

    stet add PATH/TO/THIS/FOLDER mobile/handover

Each tower has a `Buffer`, and each visit of a phone to a tower is a *stay*, whose id goes on its packets like a GTP tunnel's. This program moves one phone:

```stet
import mobile/handover { Address, Buffer, Limits }

fn main() {
  limits = Limits { slots: 4096, share: 256, stays: 1000, marker_timeout: 100ms }
  var north = Buffer.new(limits), south = Buffer.new(limits)
  now = Clock.monotonic()

  // Packet 0 is still waiting in the north when the phone heads south.
  at_north = north.attach(phone: 7)
  north.receive(at_north, :direct, 0, "old", now)
  at_south = south.prepare_arrival(phone: 7)
  north.begin_move(at_north, Address { tower: 2, stay: at_south })
  south.wake(at_south, last_received: none)

  // The gateway switches. Packet 1 gets to the south first, and is held.
  south.receive(at_south, :direct, 1, "new", now)
  north.finish_move(at_north, now)
  north.receive_marker(at_north, :direct, now)

  // A real tower would send these over its link to the other.
  while north.forward_next(now, (to, forward) => match forward {
    :packet(sequence, payload) => south.receive(to.stay, :forwarded, sequence, payload, now)
    :end_marker => south.receive_marker(to.stay, :forwarded, now)
  }) {}

  // This prints "old" and then "new".
  while south.deliver_next(now, packet => Console.print(packet.payload.utf8_lossy())) {}
}
```

| When | The old tower calls | The new tower calls |
|-|-|-|
| A move begins | `begin_move`, with the new stay's address | `prepare_arrival`, first |
| The phone arrives | | `wake`, with the last packet that the phone got |
| The gateway has switched | `finish_move` | |
| The move is canceled before that | `cancel_move`, then `wake` | `cancel_arrival` |
| The phone moves on before the marker has come | | `begin_move`, as for any move |

- `attach` and `detach` open and close a stay with no move. `sleep` and `wake` pause and resume delivery.
- Pass in what arrives with `receive` and `receive_marker`. Take out what's ready with `forward_next` and `deliver_next`, or `deliver_to` for one phone. When there's nothing to send, ask again at `next_deadline()`.
- `backlog` says what a stay has waiting, and `counts` what became of every packet. `counts.lost()` is this tower's view, so it also counts a straggler that was only a repeat, or a packet that had no room here during a move that was then canceled.
- The gateway has to number each phone's packets in rising order, without wrapping. Widen a 16- or 32-bit number before you pass it in.

## The simulated network
`network.run` plays a script of sleeps, moves, cancellations and lost markers against real buffers, on links that can delay, lose, repeat and reorder. It reports each interruption's length, to the millisecond.

```stet
import mobile/handover/network { Event, Scenario }

fn main() {
  report = network.run(Scenario { events: [Event { at: 100ms, action: :move_to(1) }] })
  for gap in report.interruptions { Console.print("{gap.cause.name}: {gap.length}") }  // move: 31ms
}
```

`stet run demo/main.stet` prints:

```text
                                sent  received  lost  interruptions
A nap                            500       500     0  201ms (sleep)
A move                           500       500     0  31ms (move)
A lost end marker                500       500     0  31ms (move), 92ms (marker wait)
A canceled move                  500       500     0  21ms (canceled move)
A second move during the first   500       500     0  31ms (move), 32ms (move)
A long backlog on a slow link    500       414    86  431ms (move)
An unreachable phone             500        48   196  901ms+ (sleep)
```

## Speed
`stet build bench/main.stet -o tmp/bench && tmp/bench` times it. On one core of a shared machine, a 64-byte packet went in and out in about 50 ns among 1,000 phones, and about 200 ns among 100,000, where cache misses dominate. Beginning a move, forwarding a packet and canceling took 20 to 45 ns, whether 10 packets were waiting or 10 million.

## What's proved, and what's tested
Proved:
- A packet that's taken out for the radio has a higher number than the last one on the phone's account, and the account then records it. That a phone keeps one account at a tower, and that the number carries over to its next tower, are only tested.
- A phone's account is never charged more than its share. That the charges match the slots really used is only tested.
- A new packet that arrives while a stay is holding isn't made ready. A forwarded one that arrives at an open stay after that is counted as a straggler, and isn't stored. When the holding ends is only tested.
- Splicing or freeing a chain changes at most one slot, however long the chain is. That a splice takes constant time is only tested, by test/long_splices.stet.

The compiler also checks that `receive`, `receive_marker`, `advance` and taking a packet out never allocate. Indexes and sums are checked at run time.

Everything else is tested: the chains against lists, a tower against a plain model under random calls, and the whole network under random moves by several phones at once. Those tests check that no phone gets a packet twice or out of order, that no move loses one given sound links, room and time, and that every packet is counted. test/full_pool.stet moves 100,000 phones and two million packets.

NOTES.md has the choices that were made where the spec is silent.
