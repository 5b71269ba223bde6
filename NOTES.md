# Notes

## Open questions
None.

## Rules that must always hold
1. A phone never gets a packet twice or out of order.
2. New traffic waits for the end marker or its timeout, and no longer.
3. A forwarded packet that comes after that is never delivered, even if it would still be in order, and is counted as lost.
4. One phone never takes more than its share of a tower's pool. That's its own share if one is set, and otherwise the one in the limits.
5. If the links lose nothing and there's room and time, no move loses a packet, even one that's canceled or overtaken by a second move.
6. No packet vanishes uncounted, and no slot of the pool leaks.
7. Splicing a backlog takes the same time however long it is.
8. Nothing that's addressed to a buffer with another start number reaches a phone or changes a stay.
9. However often sends between towers fail, the ones that succeed carry a stay's packets in order, with none left out, and then its end marker, unless the caller cancels the move or detaches the stay first. A held packet that loses its slot to a forwarded one is counted as lost, and doesn't break this rule.
10. With `push_out` on, a stay that isn't idle never loses a packet to a full pool while any idle stay has one. A stay is *idle* while its phone is asleep there, it isn't waiting for the old tower's end marker, and it isn't moving to another tower.
11. Only an idle stay ever has a packet pushed out, and just one goes for each packet that's taken in its place.
12. Making room doesn't go through all of the stays or along a backlog, and doesn't allocate.
13. Setting a share never drops or reorders a packet, and changes no count, no deadline and no other phone's share.
14. A refused call to set a share changes nothing.
15. Once a tower is told that the gateway has switched to a stay, that stay waits at most one timeout more for the old tower's marker. Telling never moves a deadline.
16. Once a simulation's traffic is over, and nothing is waiting or on its way for a phone, nothing that it does changes its interruptions. The traffic is over at the scenario's duration plus the gateway link's delay.
17. No silence is blamed on a marker unless a packet for that phone was held during it.

## Other rules
- When there's no room and nothing is pushed out, the packet that's arriving is dropped. The exception is a forwarded packet, which takes the slot of its stay's oldest held one, so that new traffic can't shut out the backlog.
- A share is a limit and not a reservation. If the shares add up to more than the pool, unreachable phones can fill it between them, and then a phone that's awake gets nothing, unless `push_out` is on.
- With `push_out` on, a packet that would otherwise be accepted but finds no room pushes out an idle stay's oldest, which is counted as `pushed_out` and as lost:
  - If its phone's share is full, only its own stay can give way.
  - If only the pool is full, the idle stay with the most packets does, and among equals the one with the lowest phone number.
  - But if its own stay is idle, the fullest has to have at least two packets more. Otherwise its own stay gives way, or it's dropped if that's empty.
- A packet that's pushed out counts as `pushed_out` even if its phone has had a copy through another stay.
- A packet that was overtaken on its link is dropped, and isn't sorted back into place.
- The gateway may start a phone's numbers over once its last stay at the tower has closed. If it does so sooner, the packets are dropped until they pass the old number.
- A packet that the phone is known to have is dropped as it comes in, and `wake` frees any that were ready in its stay. They count as `already_received`, and not as lost.
- The end marker's timeout starts with the first new packet to reach the new tower, or with `finish_arrival` if that's sooner, and forwarded packets don't extend it. So a backlog that takes longer than that to cross loses its tail as stragglers. And if a marker is lost just before a second move, the middle tower may release its packets too late for the third.
- A tower that the phone has left waits the same timeout for the gateway's end marker, and then sends its own anyway. If it's still waiting for an earlier tower's marker, that wait comes first, and starts no later than the news that the phone has left.
- The old tower keeps what it has forwarded until the gateway switches, and those packets count toward the phone's share. After the switch a move can't be canceled, and going back is a second move.
- A wait runs out at its deadline exactly, so a forwarded packet that comes at that instant is a straggler.
- An interruption has one cause. If the phone set off for another tower while it was awake, that's the cause, even if it slept for most of the silence.
- The silence before a phone's first packet begins when that packet was due at its tower. It's an interruption if it's longer than the tolerance alone, even if no packet ever comes. But one whose cause is `traffic` has to be longer than the packet interval plus the tolerance, like any later silence.
- If an interruption never ended, and the run leaves nothing waiting for the phone, only what happened before the traffic was over counts toward its cause. An event that falls between two whole milliseconds happens at the later one.
- A silence can be a `marker_wait` only if some tower was holding the packet that ends it, at a time after the silence began.
