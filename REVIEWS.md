# Reviews

## 2027-01-06, at eca6461
Two small bugs. Neither skips a message, loses a saved position or gives a partition two readers.

Each scenario below begins with these lines:

    topic o 2
    consumer ann o
    consumer bob o
    at 0s join ann bob

### Bug 1: a late packet brings back a consumer that was dead when it was dropped

    network delay 400ms
    at 2s   crash bob
    at 4.7s join bob
    at 4.9s crash bob
    end 12s

**The right answer:** bob is dropped at 5.000s, when he's dead, and never joins after that. So he stays out, and ann keeps o/1, with 1 move in all. NOTES.md says "a late packet can't bring back one that has died", and README.md says "A process that had ended when it was dropped never comes back".

**What it did:** `5.100s coordinator admits bob`. It withdraws o/1 from ann for him, and drops him again at 8.500s. That makes 3 moves, and a second pause of 2.800s. It also happens with a heartbeat that's 5s late, 3.1s after the drop.

The coordinator can't tell this packet from a live restart's first heartbeat. So the owner may prefer to narrow the promise, and not slow down every return after a drop.

### Bug 2: a goodbye escapes a `network` step in its own millisecond

    network delay 10ms
    at 2.3s leave bob
    at 2.3s join bob
    at 2.3s network loss 100%
    at 3s   network delay 10ms
    end 6s

**The right answer:** the goodbye is lost, since NOTES.md says "Within a millisecond, steps come first". That gives 1 assignment, 0 moves and 2 rereads, which is what the program reports if the `loss` line is above the `join`. With no second `join`, it does lose the goodbye.

**What it did:** the goodbye gets through at 100% loss (`2.310s coordinator lets bob go`), and it reports 3 assignments, 2 moves and 0 rereads.

### For the owner to decide
- **A crash just after the timeout is lowered still costs the old timeout.** With `network delay 10ms`, `at 1s timeout 10m`, `at 5s timeout 3s`, `at 5.4s crash bob` and `end 11m`, bob is dropped at 8.500s, but o/1 pauses for 599.120s. Nothing in the report says that it's waiting for a lease. This is the open question in NOTES.md.
- **A timeout that's shorter than the round trip stops all reading, and drops nobody.** With `timeout 10s`, `network delay 10ms`, `at 2s network delay 600ms`, `at 3s timeout 1s` and `end 20s`, both consumers stop for good at 3.700s, and stay owners. That follows from the ticket's rule for leases.
- **Planning is also slow with few consumers, if there are thousands of topics.** You've accepted its speed, but README.md only warns of hundreds of consumers. In these runs everyone subscribes to everything, half join at 0s and half at 2s, and the end is at 5s. Each makes 50,000 moves.

  | topics | partitions in each | consumers | time |
  |-:|-:|-:|-:|
  | 1 | 100,000 | 50 | 0.6s |
  | 1,000 | 100 | 50 | 24s |
  | 5,000 | 20 | 20 | 54s |
  | 10,000 | 10 | 10 | 41s |
  | 100,000 | 1 | 2 | 173s |

### What else was tried, with nothing found
- The 23 given cases, and README.md's three example files.
- 6,000 random scenarios of up to 4 consumers and 9 partitions, with every kind of step, many ties, and lost, duplicated and slow packets. A separate script replayed each timeline a millisecond at a time, and checked the readers, positions, pauses, rereads and Backlog table. It compared each assignment with every possible one, and checked that a calm group settles. It didn't check when drops and lease ends fall.
- By hand: a drop at exactly the timeout and 1ms short of it, two timeouts at one time, a heartbeat set further down, an overtaken heartbeat, and a member that's healed after its drop while it's still reading.
- Odd and huge times, names such as `timeout/0` and `注文`, a byte-order mark, CR LF, empty input, a link, a pipe, a folder, a full disk, and a report as input.
- 100,000 partitions through a cut and a lowered timeout (1.6s), and a run of 24 hours (2.6s).
