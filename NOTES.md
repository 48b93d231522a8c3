# Notes

## Open questions
- **Can the coordinator crash?** SPEC.md speaks of members that come and go, so here only consumers crash. The coordinator, which holds the saved positions, can be unreachable but forgets nothing.
- **Is a group "unchanged" when the network hides a live member?** The coordinator can't tell that from a crash. So a member that it hasn't heard for a whole timeout has left the group, and its partitions move.
- **Does an even load come before staying put?** Here it does. The load is made as even as the subscriptions allow, and of the assignments that are that even, one with the fewest moves is chosen.

## Rules that must always hold
1. A partition goes only to a consumer that subscribes to its topic.
2. While the group is unchanged, nothing moves.
3. A new owner starts exactly at the last saved position, so no message is skipped.
4. A former owner can never change the saved position.
5. No two consumers read a partition at once: it's withdrawn before it's granted.
6. A rebalance never stops me reading a partition that stays mine.
7. Once the group and the network are calm, every partition that a member subscribes to is being read, and the load is as even as it can be.
