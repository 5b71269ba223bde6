# Notes

## Open questions
- **Should stay ids differ after a tower restarts?** They don't, so a packet that's still on its way to the old buffer is accepted for whichever phone now has that id. `Buffer.new` could take a number for each start, which the caller would have to keep or draw.
- **Should `counts.lost()` include packets that were out of order?** It doesn't, since some are only repeats. So with 5 ms of jitter on the gateway's link, a phone gets 399 of 500 packets while `lost()` is 0. Including them would count each repeat as a loss.
- **Should a packet be offered again if the caller fails to send it?** It isn't, and it counts as delivered or handed over. A second try on the radio could break rule 1, but one between towers would be safe.
- **Who makes sure that both towers cancel a move?** The caller does, by calling `cancel_move` first. The new tower doesn't know that the gateway has switched until its traffic comes. If it cancels in between, the forwarded backlog is gone, and neither tower counts it as lost. Counting canceled packets as lost would show that, but would also count every harmless cancellation.
- **Should a tower remember a phone that has left?** It can't in fixed memory, so it forgets the phone's last number when its last stay closes, and the gateway may then start the numbers over. If they carry on instead, rule 1 depends on the caller passing the phone's last number to `wake`, even straight after `attach`. If they start over while an earlier stay is still open, the new packets are dropped as `already_received` until they pass the old number.
- **When does the end marker's timeout start?** SPEC.md doesn't say. It starts with the first new packet to reach the new tower, so that a slow move doesn't use it up, and forwarded packets don't extend it. A backlog that takes longer than the timeout to cross loses its tail as stragglers. And if a marker is lost just before a second move, the middle tower may release its packets too late for the third. Starting the wait again with each forwarded packet would save a slow backlog, but could hold new traffic for longer than the timeout.
- **Is a straggler lost even if it could still be delivered in order?** SPEC.md says that stragglers are lost, so it is.
- **Is a share a limit or a reservation?** It's a limit, and the same for every phone. If the shares add up to more than the pool, many unreachable phones can fill the pool between them, and then a phone that's awake gets nothing.
- **Should packets that a link reorders be sorted again?** They aren't, since that can't be done in constant time in a chain. A packet that was overtaken on its path is dropped and counted. A backlog is forwarded in bursts, so even 0.1 ms of jitter between towers cost a simulated phone 106 packets, when it moved after a nap of 300 ms.

## Rules that must always hold
1. A phone never gets a packet twice or out of order.
2. New traffic waits for the end marker or its timeout, and no longer.
3. A forwarded packet that comes after that is never delivered, and is counted as lost.
4. One phone never takes more than its share of a tower's pool.
5. If the links lose nothing and there's room and time, no move loses a packet, even one that's canceled or overtaken by a second move.
6. No packet vanishes uncounted, and no slot of the pool leaks.
7. Splicing a backlog takes the same time however long it is.

## Other rules
- When there's no room, the packet that's arriving is dropped. The exception is a forwarded packet, which takes the slot of its stay's oldest held one, so that new traffic can't shut out the backlog.
- A packet that the phone is known to have is dropped as it comes in, and `wake` frees any that were ready in its stay. They count as `already_received`, and not as lost.
- A tower that the phone has left waits the same timeout for the gateway's end marker, and then sends its own anyway. If it's still waiting for an earlier tower's marker, that wait comes first, and starts no later than the news that the phone has left.
- The old tower keeps what it has forwarded until the gateway switches, and those packets count toward the phone's share. After the switch a move can't be canceled, and going back is a second move.
- A wait runs out at its deadline exactly, so a forwarded packet that comes at that instant is a straggler.
- An interruption has one cause. If the phone set off for another tower while it was awake, that's the cause, even if it slept for most of the silence.
