# Notes

## Rules that must always hold
1. A phone never gets a packet twice or out of order.
2. New traffic waits for the end marker or its timeout, and no longer. Once a tower is told that the gateway has switched to a stay, that stay waits at most one timeout more, and telling never moves a deadline.
3. A forwarded packet that comes after that wait is never delivered, even if it would still be in order, and is counted as lost.
4. One phone never takes more than its share of a tower's pool. That's its own share if one is set, and otherwise the one in the limits.
5. If the links lose nothing and there's room and time, no move loses a packet, even one that's canceled or overtaken by a second move.
6. No packet vanishes uncounted, and no slot of the pool leaks.
7. Splicing a backlog and making room each take the same time however long the backlog is. Making room doesn't go through all of the stays, and doesn't allocate.
8. Nothing that's addressed to a buffer with another start number reaches a phone or changes a stay.
9. However often sends between towers fail, the ones that succeed carry a stay's packets in order, with none left out, and then its end marker, unless the caller cancels the move or detaches the stay first. A held packet that loses its slot to a forwarded one is counted as lost, and doesn't break this rule.
10. Only an idle stay, as README.md defines it, ever has a packet pushed out, and just one goes for each packet that's taken in its place. With `push_out` on, a stay that isn't idle never loses a packet to a full pool while any idle stay has one.
11. Setting a share changes nothing but that phone's share, and a refused call changes nothing at all.
12. Once a simulation's traffic is over, and nothing is waiting or on its way for a phone, nothing that it does changes its interruptions. So if one never ended, and the run leaves nothing waiting for the phone, only what happened before the traffic was over counts toward its cause. The traffic is over at the scenario's duration plus the gateway link's delay.
13. A silence is blamed on a marker only if some tower was holding the packet that ends it, at a time after the silence began.

## Other rules of a buffer
- A packet that's pushed out counts as `pushed_out` even if its phone has had a copy through another stay.
- The gateway may start a phone's numbers over once its last stay at the tower has closed. If it does so sooner, the packets are dropped until they pass the old number.
- A phone is taken to have every packet up to the last one that it got, through any of its stays at the tower. Those that `wake` frees count as `already_received`, and not as lost.
- The first new packet starts the end marker's timeout even if that packet is dropped.
- Forwarded packets don't extend the timeout, so a backlog that takes longer than that to cross loses its tail as stragglers. And if a marker is lost just before a second move, the middle tower may release its packets too late for the third.
- A wait runs out at its deadline exactly, so a forwarded packet that comes at that instant is a straggler.
- A tower that the phone has left waits the same timeout for the gateway's end marker, and then sends its own anyway. If it's still waiting for an earlier tower's marker, that wait comes first, and starts no later than the news that the phone has left.
- The old tower keeps what it has forwarded until the gateway switches, and those packets count toward the phone's share.

## Other rules of the simulated network
- If a phone set off for another tower while it was awake, that's the cause of its interruption, even if it slept for most of the silence.
- The silence before a phone's first packet begins when that packet was due at its tower. It's an interruption if it's longer than the tolerance alone, even if no packet ever comes. But one whose cause is `traffic` has to be longer than the packet interval plus the tolerance, like any later silence.
- An event that falls between two whole milliseconds happens at the later one.
