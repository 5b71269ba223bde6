# Notes

## Open questions
- **Should a tower remember a phone that has left?** It can't in fixed memory, so it forgets the phone's last number when its last stay closes, and the gateway may then start the numbers over. If they carry on instead, rule 1 depends on the caller passing the phone's last number to `wake`, even straight after `attach`.
- **When does the end marker's timeout start?** SPEC.md doesn't say. It starts with the first new packet to reach the new tower, so that a slow move doesn't use it up, and forwarded packets don't extend it. A backlog that takes longer than the timeout to cross loses its tail as stragglers.
- **Is a straggler lost even if it could still be delivered in order?** SPEC.md says that stragglers are lost, so it is.
- **Is a share a limit or a reservation?** It's a limit, and the same for every phone. If the shares add up to more than the pool, many unreachable phones can fill the pool between them.
- **Should packets that a link reorders be sorted again?** They aren't, since that can't be done in constant time in a chain. A packet that was overtaken on its path is dropped and counted.

## Rules that must always hold
1. A phone never gets a packet twice or out of order.
2. New traffic waits for the end marker or its timeout, and no longer.
3. A forwarded packet that comes after that is never delivered, and is counted as lost.
4. One phone never takes more than its share of a tower's pool.
5. If the links lose nothing and there's room and time, no move loses a packet, even one that's canceled or overtaken by a second move.
6. No packet vanishes uncounted, and no slot of the pool leaks.
7. Splicing a backlog takes the same time however long it is.

## Other rules
- When there's no room, the packet that's arriving is dropped. The exception is a forwarded packet, which takes the slot of its stay's oldest held one, so that new traffic can't shut out the backlog.
- A packet that the phone is known to have is dropped as it comes in, and `wake` frees any that were ready in its stay. They count as `already_received`, and not as lost.
- A tower that the phone has left waits the same timeout for the gateway's end marker, and then sends its own anyway. If it's still waiting for an earlier tower's marker, that wait comes first, and starts no later than the news that the phone has left.
- The old tower keeps what it has forwarded until the gateway switches, and those packets count toward the phone's share. After the switch a move can't be canceled, and going back is a second move.
- A wait runs out at its deadline exactly, so a forwarded packet that comes at that instant is a straggler.
