# Notes

## Open questions
None.

## Rules that must always hold
1. A partition goes only to a consumer that subscribes to its topic.
2. While the group is unchanged, nothing moves.
3. A new owner starts exactly at the last saved position, so no message is skipped.
4. A former owner can never change the saved position.
5. No two consumers read a partition at once: it's withdrawn before it's granted.
6. A rebalance never stops me reading a partition that stays mine.
7. Once the group and the network are calm, every partition that a member subscribes to is being read, and the load is as even as it can be.
8. Of the assignments with the most even load, one with the fewest moves is chosen, and the report counts every one of those moves.
9. A consumer that gets a partition back starts exactly at the last saved position, and nothing that it says of its earlier time as owner can change that position.

## Other rules
The owner has settled these five:
- The coordinator doesn't crash. It can be unreachable, but forgets nothing.
- A member that hasn't been heard for a timeout has left the group, even if only the network hid it, and so its partitions move.
- A join happens at its scripted time, and doesn't wait for the same consumer's goodbye.
- An even load comes before staying put. The load is made as even as the subscriptions allow.
- Planning is fast enough, and there's no limit on consumers.

The rest:
- Every partition's log starts at #0 and never runs out. A consumer reads one message from each of its partitions at every `pace`, however many it has.
- A member's load is its number of partitions, of all topics together.
- The coordinator drops silent members and makes its plan once per `heartbeat`, so changes within one interval share a rebalance.
- A consumer that crashes and joins again before it's dropped gets the same partitions back, from their saved positions. That's no change to the group.
- A consumer that leaves repeats its goodbye until it's answered, or until it joins again. If no goodbye arrives before word of the new join does, that's like a crash, and what it hadn't saved is reread.
- A consumer that was dropped comes back only when it has had a reply since the drop, which takes one extra heartbeat, or when it joins again. So a late packet can't bring back one that has died.
- A consumer whose lease ran out, but that wasn't dropped, carries on where it stopped and rereads nothing.
- If a later assignment calls a move off after the withdrawal was sent, the owner may still release the partition, and gets it back after a short pause.
- A partition whose subscribers have all gone keeps its saved position until one joins.
- A pause is a time when nobody reads a partition after somebody has. The wait for its first reader isn't one.
- Of the assignments with the fewest moves, one that takes the fewest partitions from their owners is chosen, not counting those already on their way to a member. So a member gives up a partition that it's waiting for before one that it's reading, and a partition that was on its way to a member who has gone stays put if it can.
- A move is a partition that one assignment gives to one member and the next gives to another. If the previous assignment gave it to nobody, it's a move when it goes to anyone but its last owner, even if that isn't a member. One that has never been granted is then no move wherever it goes.
- A partition's last owner is the consumer that the coordinator last granted it to, however that consumer went, and for the rest of the run. An assignment that never led to a grant doesn't count.
- A refused save is reported only if it differs from the saved position.
- A cut lasts until `heal`, even through a crash and a new join. Cutting a cut link, or healing a whole one, does nothing.
- A scenario is refused if it uses a name before listing it, lists a name or a setting twice, joins a consumer that's running, crashes or leaves one that isn't, has a step out of order or not before `end`, or has a `timeout` no longer than its `heartbeat`. Times are whole milliseconds.
- A scenario may have at most 100,000 partitions, of all its topics together. The `topic` line that takes the total past that is refused at once, however long its number is.
- Nothing else limits a scenario's size, and one that doesn't fit in memory exits with 102.
