# Reviews

## 2027-01-06, at eca6461
Two small bugs. Neither skips a message, loses a saved position or gives a partition two readers.

Each scenario below begins with these lines:

    topic o 2
    consumer ann o
    consumer bob o
    at 0s join ann bob

### Bug 1: a late packet brings back a consumer that was dead when it was dropped

    network delay 400ms
    at 2s   crash bob
    at 4.7s join bob
    at 4.9s crash bob
    end 12s

**The right answer:** bob is dropped at 5.000s, when he's dead, and never joins after that. So he stays out, and ann keeps o/1, with 1 move in all. NOTES.md says "a late packet can't bring back one that has died", and README.md says "A process that had ended when it was dropped never comes back".

**What it did:** `5.100s coordinator admits bob`. It withdraws o/1 from ann for him, and drops him again at 8.500s. That makes 3 moves, and a second pause of 2.800s. It also happens with a heartbeat that's 5s late, 3.1s after the drop.

The coordinator can't tell this packet from a live restart's first heartbeat. So the owner may prefer to narrow the promise, and not slow down every return after a drop.

### Bug 2: a goodbye escapes a `network` step in its own millisecond

    network delay 10ms
    at 2.3s leave bob
    at 2.3s join bob
    at 2.3s network loss 100%
    at 3s   network delay 10ms
    end 6s

**The right answer:** the goodbye is lost, since NOTES.md says "Within a millisecond, steps come first". That gives 1 assignment, 0 moves and 2 rereads, which is what the program reports if the `loss` line is above the `join`. With no second `join`, it does lose the goodbye.

**What it did:** the goodbye gets through at 100% loss (`2.310s coordinator lets bob go`), and it reports 3 assignments, 2 moves and 0 rereads.

### For the owner to decide
- **A crash just after the timeout is lowered still costs the old timeout.** With `network delay 10ms`, `at 1s timeout 10m`, `at 5s timeout 3s`, `at 5.4s crash bob` and `end 11m`, bob is dropped at 8.500s, but o/1 pauses for 599.120s. Nothing in the report says that it's waiting for a lease. This is the open question in NOTES.md.
- **A timeout that's shorter than the round trip stops all reading, and drops nobody.** With `timeout 10s`, `network delay 10ms`, `at 2s network delay 600ms`, `at 3s timeout 1s` and `end 20s`, both consumers stop for good at 3.700s, and stay owners. That follows from the ticket's rule for leases.
- **Planning is also slow with few consumers, if there are thousands of topics.** You've accepted its speed, but README.md only warns of hundreds of consumers. In these runs everyone subscribes to everything, half join at 0s and half at 2s, and the end is at 5s. Each makes 50,000 moves.

  | topics | partitions in each | consumers | time |
  |-:|-:|-:|-:|
  | 1 | 100,000 | 50 | 0.6s |
  | 1,000 | 100 | 50 | 24s |
  | 5,000 | 20 | 20 | 54s |
  | 10,000 | 10 | 10 | 41s |
  | 100,000 | 1 | 2 | 173s |

### What else was tried, with nothing found
- The 23 given cases, and README.md's three example files.
- 6,000 random scenarios of up to 4 consumers and 9 partitions, with every kind of step, many ties, and lost, duplicated and slow packets. A separate script replayed each timeline a millisecond at a time, and checked the readers, positions, pauses, rereads and Backlog table. It compared each assignment with every possible one, and checked that a calm group settles. It didn't check when drops and lease ends fall.
- By hand: a drop at exactly the timeout and 1ms short of it, two timeouts at one time, a heartbeat set further down, an overtaken heartbeat, and a member that's healed after its drop while it's still reading.
- Odd and huge times, names such as `timeout/0` and `注文`, a byte-order mark, CR LF, empty input, a link, a pipe, a folder, a full disk, and a report as input.
- 100,000 partitions through a cut and a lowered timeout (1.6s), and a run of 24 hours (2.6s).

## 2027-01-06, second review, at ba711a7
No new kind of bug, but there's another way into bug 1 above. The code hasn't changed, so both bugs above are still open.

The scenarios with ann and bob begin with the same four lines as above.

### Bug 1 again: a late packet brings back a dead consumer that never restarted

    network delay 10ms
    at 2s   cut bob
    at 6s   heal bob
    at 6.4s network delay 2s
    at 6.6s crash bob
    at 6.6s network delay 10ms
    end 15s

**The right answer:** bob is dropped at 5.000s, and dies at 6.600s while he's still out. NOTES.md says "a late packet can't bring back one that has died", so ann keeps o/1, with 1 move in all.

**What it did:** `8.500s coordinator admits bob`, 1.9s after his crash. That makes 3 moves, and a second pause of 3.020s.

README.md's narrower promise holds here, since bob was alive when he was dropped. No coordinator could tell that he had died since, so the sentence in NOTES.md will stay false even if restarts are mended.

### For the owner to decide
- **A pause of 0.000s can cost reads, and even all of them.** With `timeout 1s`, `network delay 250ms` and `end 60s`, each reply arrives in the millisecond that the lease ends. The report has 234 pauses of `0.000s`, and 944 messages read, against 1,180 at `delay 249ms`. Add `pace 500ms`, and it reads 0 messages against 236, though the pauses add up to no time at all. That follows from NOTES.md's order within a millisecond, but the report doesn't explain it.
- **A third dot in a delay can make it ten times shorter.** `network delay 100ms...5s` is read as 100ms to `.5s`. With `end 60s`, it reports 0 moves and 0 pauses, where `100ms..5s` gives 3 moves and 25 pauses. Only the delay in the report's first line gives it away. `5ms...20ms` and `1s...5s` are refused.
- **A large group is slow even when nothing moves.** You've accepted the speed of planning, and README.md only warns of rebalances. But these runs have one topic of 100,000 partitions, everyone joins at 0s, and the end is at 60s. Each makes 1 assignment and 0 moves, and reads the same 59,400,000 messages. With `end 1s`, which includes the planning, the last takes 3.4s.

  | consumers | time |
  |-:|-:|
  | 10 | 2.7s |
  | 1,000 | 40s |
  | 5,000 | 189s |

- **The limit on partitions doesn't keep memory small.** NOTES.md says that nothing else limits a scenario's size. These are unusual, but each takes more than the 1 GB that led to the limit:
  - 6.6 GB and 83s: 100,000 partitions that each have a `traffic` step at 0s, and then a step for the whole topic every minute for 24 hours. Nobody joins. Either kind of step alone takes under 0.2s and 130 MB.
  - 3.1 GB: 10,000 topics of 1 partition, each with a consumer of its own. Only one joins, and the end is at 1s.
  - 2.6 GB: one consumer with 100,000 partitions, `at 2s network delay 1m duplicates 100%` and `end 3m`.

### What else was tried, with nothing found
- **When drops and lease ends fall,** which the first review only checked by hand. 20,000 random scenarios were compared with a separate model that visits every millisecond. They had changing timeouts, heartbeats down to 1ms, delays down to 0ms, overtaken packets and many ties. Every admission, drop, grant, withdrawal, refused save, start and stop matched, and so did the packet counts. The model took the assignments from the report, used only 0% or 100% for loss and duplicates, and copied bug 2. It was written after reading the code, so it could share a misreading of the rules.
- **The ticket's "same report as today".** 10,000 random lossy scenarios with no `timeout` step gave the same report, byte for byte, as a build of 4f40dc4, from before the ticket.
- **Groups too large for brute force.** In 3,000 random scenarios of up to 40 consumers and 15 topics of 25 partitions, no chain of swaps made any assignment more even, or as even with fewer moves. Each heading counted its moves correctly.
- The rates of loss and duplicates over runs of 10 hours, and examples/restarts.txt with 200 seeds, which all make 2 moves.
- Negative, huge and repeated seeds, bad options, odd delays, names with emoji, joiners, combining marks and direction marks, and a run of 290 years at 100000/s.
- A rolling restart of 200 consumers (2.2s), and README.md's 100,000 empty partitions at 1000/s (19s).
