# Notes

## Open questions
None.

## Rules that must always hold
Tests cite these by number.

1. A partition goes only to a consumer that subscribes to its topic.
2. While the group is unchanged, nothing moves.
3. A new owner starts exactly at the last saved position, even if it has owned the partition before, so no message is skipped.
4. A former owner can never change the saved position. If it gets the partition back, nothing that it says of its earlier time as owner can.
5. No two consumers read a partition at once: it's withdrawn before it's granted.
6. A rebalance never stops a member reading a partition that stays with it.
7. Once the group and the network are calm, every partition that a member subscribes to is being read, and the load is as even as the subscriptions allow.
8. Of the assignments with the most even load, one with the fewest moves is chosen, and the report counts every one of those moves.
9. No message is read before it's written, and no saved position is past the end of its log.
10. A consumer with a speed reads at most one message a turn, and a busy partition never keeps a quiet one waiting for more than one round.
11. `traffic` and `speed` change no assignment, pause or packet count, and a scenario with neither has nothing about them in its report.
12. Messages that nobody reads cost no time or memory.
13. A member is dropped at the first check at which it has been silent for the timeout that's then in force, even if only the network hid it, and never before.
14. In a scenario with no `timeout` step, no lease is cut short or longer than the timeout, and a dropped member's partitions are free at once.
15. A refused save is never reported if its position is the saved one now, or stood saved when the grant that it's under ended, however that ended. If that leaves no partition to report, there's no line.
16. Within a millisecond, steps come first, then writes, then reads, and then packets arrive. No packet is sent before the last step, not even a goodbye that's due as its consumer joins again. Such goodbyes go first, in the order of their joins. So a `timeout` step counts for a check or a reply in its own millisecond, and a grant that arrives in the millisecond of a turn is too late for it. Nothing happens at `end` itself.
17. A settled group's time follows its reads, its packets and the positions in them, and not consumers times partitions.

## Other rules
These are the ones that neither SPEC.md nor README.md gives.

### Scenarios
- A scenario is refused if it uses a name before listing it, lists a name or a setting twice, joins a consumer that's running, crashes or leaves one that isn't, or has a step out of order or not before `end`.
- Times are whole milliseconds. Rates are whole numbers, written without commas.
- A name in a `traffic` step is a topic only if one of that name is listed above the step. A partition is spelled as in the report, so `orders/01` is a mistake.
- `timeout` steps are compared with the heartbeat once every line has been read. So the first that's too short is reported after any other mistake on a line, and before one in the file as a whole.
- A cut lasts until `heal`, even through a crash and a new join. Cutting a cut link, or healing a whole one, does nothing.

### Members and leases
- The coordinator's check, at which it drops silent members and makes its plan, comes once per `heartbeat`. So changes within one interval share a rebalance.
- A consumer that crashes and joins again before it's dropped gets the same partitions back, from their saved positions. That's no change to the group.
- A consumer that leaves repeats its goodbye until it's answered, or until it joins again.
- A dropped consumer that hasn't restarted takes one extra heartbeat to be admitted, since it needs a reply first.
- A reply's lease replaces the one before even if it ends sooner. If it has already ended when the reply arrives, the consumer runs out of lease then.
- A consumer whose lease ran out, but that wasn't dropped, carries on where it stopped and rereads nothing.
- The coordinator takes it that a consumer may have any lease that it was offered as a member, until that ends, or a heartbeat shows that the consumer has had a later reply, restarted or left.
- A member that's dropped while it may have a lease is left out of the assignment, but can still save its partitions' positions. If it doesn't give them up, they're free at the first check at which it can have no lease.

### Assignments
- Of the assignments with the fewest moves, one that takes the fewest partitions from their owners is chosen, not counting those already on their way to a member. So a member gives up a partition that it's waiting for before one that it's reading, and a partition that was on its way to a member who has gone stays put if it can.
- If a later assignment calls a move off after the withdrawal was sent, the owner may still release the partition, and gets it back after a short pause.
- A partition whose subscribers have all gone keeps its saved position until one joins.
- A partition's last owner is remembered for the rest of the run, even if it isn't a member, and an assignment that never led to a grant doesn't change it. A partition that has never been granted, and that the previous assignment gave to nobody, is no move wherever it goes.

### Reading
- The wait for a partition's first reader isn't a pause, and a reader that has caught up is still the reader.
- A rate of N/s from time T means one at T + k/N seconds, for k = 0, 1, 2 and so on, rounded down to the millisecond. A later step starts the count again, even if the rate is the same.
- A consumer with a speed goes round its partitions in the order of "At the end", from the one after the last that it read in a turn. A turn with nothing to read is lost.
- A speed may be set while the consumer isn't running, and lasts through crashes and leaves. Each join starts the count again, and the round from the first partition. A new speed or a rebalance keeps the place in the round.
- A backlog is counted after each millisecond's reads.
- Every partition's log starts at #0.
