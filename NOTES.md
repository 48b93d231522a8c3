# Notes

## Open questions
None.

## Rules that must always hold
1. A partition goes only to a consumer that subscribes to its topic.
2. While the group is unchanged, nothing moves.
3. A new owner starts exactly at the last saved position, so no message is skipped.
4. A former owner can never change the saved position.
5. No two consumers read a partition at once: it's withdrawn before it's granted.
6. A rebalance never stops me reading a partition that stays mine.
7. Once the group and the network are calm, every partition that a member subscribes to is being read, and the load is as even as it can be.
8. Of the assignments with the most even load, one with the fewest moves is chosen, and the report counts every one of those moves.
9. A consumer that gets a partition back starts exactly at the last saved position, and nothing that it says of its earlier time as owner can change that position.
10. No message is read before it's written, and no saved position is past the end of its log.
11. A consumer with a speed reads at most one message a turn, and a busy partition never keeps a quiet one waiting for more than one round.
12. `traffic` and `speed` change no assignment, pause or packet count, and a scenario with neither has nothing about them in its report.
13. Messages that nobody reads cost no time or memory.
14. A member is never dropped before it has been silent for the timeout that's then in force.
15. In a scenario with no `timeout` step, no lease is cut short or longer than the timeout, and a dropped member's partitions are free at once.
16. A save is never reported as refused if that position stood saved when its grant ended.
17. No packet is sent before the last step of its millisecond.
18. A settled group's time follows its reads, its packets and the positions in them, and not consumers times partitions.

## Other rules
The owner has settled these six:
- The coordinator doesn't crash. It can be unreachable, but forgets nothing.
- A member that hasn't been heard for a timeout has left the group, even if only the network hid it, and so its partitions move.
- A join happens at its scripted time, and doesn't wait for the same consumer's goodbye.
- An even load comes before staying put. The load is made as even as the subscriptions allow.
- Planning is fast enough, and there's no limit on consumers.
- A lowered timeout drops a member on time, and only its partitions wait for the old lease.

The rest:
- Every partition's log starts at #0. If any `traffic` step names a topic or one of its partitions, all that topic's partitions start the run empty, at 0/s. The others never run out.
- A rate of N/s from time T means one at T + k/N seconds, for k = 0, 1, 2 and so on, rounded down to the millisecond. A later step replaces the rate and starts the count again, even if the rate is the same.
- Within a millisecond, steps come first, then writes, then reads, and then packets arrive. So a grant that arrives in the millisecond of a turn is too late for it. Nothing happens at `end` itself.
- `traffic` is a whole number from 0 to 100,000 a second, for each partition that it names, and `speed` is one from 1 to 1,000. They're written without commas.
- A name in a `traffic` step is a topic if one of that name is listed above the step. Otherwise it's a partition, spelled as in the report, so `orders/01` is a mistake.
- A consumer with no speed reads one message at every `pace` from each of its partitions that has one for it, however many it has.
- A consumer with a speed reads one message in all at each turn. It goes round its partitions in the order of "At the end", from the one after the last that it read in a turn, and passes over any that it isn't reading or that has no message for it. A turn with nothing to read is lost, and a reread takes a turn.
- A speed may be set while the consumer isn't running, and lasts through crashes and leaves. Each join starts the count again, and the round from the first partition. A new speed or a rebalance keeps the place in the round.
- A partition's backlog is its messages that have been written and never read, counted after each millisecond's reads. A message waits from its writing to its first read, or to `end`.
- A member's load is its number of partitions, of all topics together.
- The coordinator drops silent members and makes its plan once per `heartbeat`, so changes within one interval share a rebalance.
- A `timeout` step counts for a check or a reply in its own millisecond.
- Each reply's lease replaces the one before, even if it ends sooner. If it has already ended when the reply arrives, the consumer runs out of lease then.
- The coordinator takes it that a consumer may have any lease that it was offered as a member, until that ends, or a heartbeat shows that the consumer has had a later reply, restarted or left.
- A member that's dropped while it may have a lease is left out of the assignment, but is still the owner of its partitions, and can save their positions. They're withdrawn, and each is free once it's released, when the consumer restarts or leaves, or at the first check at which it can have no lease.
- A consumer that crashes and joins again before it's dropped gets the same partitions back, from their saved positions. That's no change to the group.
- A consumer that leaves repeats its goodbye until it's answered, or until it joins again. If no goodbye arrives before word of the new join does, that's like a crash, and what it hadn't saved is reread.
- If a consumer joins again in the millisecond that a goodbye of its own is due, that goodbye meets the network as all of that millisecond's steps leave it. Such goodbyes are sent in the order of their joins, before any other packet.
- A dropped consumer is admitted by a heartbeat, however late, that shows a reply since the drop or a restart since it was last heard. The first takes one extra heartbeat. Goodbyes, duplicates and overtaken heartbeats admit nobody. If it has died, it's dropped again like any silent member.
- A consumer whose lease ran out, but that wasn't dropped, carries on where it stopped and rereads nothing.
- If a later assignment calls a move off after the withdrawal was sent, the owner may still release the partition, and gets it back after a short pause.
- A partition whose subscribers have all gone keeps its saved position until one joins.
- A pause is a time when nobody reads a partition after somebody has. The wait for its first reader isn't one, and a reader that has caught up is still the reader.
- Of the assignments with the fewest moves, one that takes the fewest partitions from their owners is chosen, not counting those already on their way to a member. So a member gives up a partition that it's waiting for before one that it's reading, and a partition that was on its way to a member who has gone stays put if it can.
- A move is a partition that one assignment gives to one member and the next gives to another. If the previous assignment gave it to nobody, it's a move when it goes to anyone but its last owner, even if that isn't a member. One that has never been granted is then no move wherever it goes.
- A partition's last owner is the consumer that the coordinator last granted it to, however that consumer went, and for the rest of the run. An assignment that never led to a grant doesn't count.
- A partition is left out of the line about a refused save if its position is the saved one now, or is the one that stood saved when the grant that it's reported under ended, however that ended. With no partition left, there's no line. The save is still refused.
- A cut lasts until `heal`, even through a crash and a new join. Cutting a cut link, or healing a whole one, does nothing.
- A scenario is refused if it uses a name before listing it, lists a name or a setting twice, joins a consumer that's running, crashes or leaves one that isn't, has a step out of order or not before `end`, has three dots in a row in a delay, or has a `timeout` no longer than its `heartbeat`. Times are whole milliseconds.
- `timeout` steps are compared with the heartbeat once every line has been read. So the first that's too short is reported after any other mistake on a line, and before one in the file as a whole.
- A scenario may have at most 100,000 partitions, of all its topics together. The `topic` line that takes the total past that is refused at once, however long its number is.
- Nothing else limits a scenario's size, and one that doesn't fit in memory exits with 102.
