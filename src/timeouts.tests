// Reports of scenarios that change the timeout, or have one that's too short for the network.
import ./runs { report_of }

test "a raised timeout lets a member restart with no moves" {
  input = """
    topic orders 2
    consumer ann orders
    consumer bob orders
    network delay 10ms
    at 0s join ann bob
    at 2s timeout 10s
    at 3s crash bob
    at 9s join bob
    at 11s timeout 3s
    end 14s
    """

  expect report_of(input) == """
    Seed 1. The network starts with loss 0%, duplicates 0%, delay 10ms..10ms.

    Timeline
        0.000s  * ann joins
        0.000s  * bob joins
        0.010s  coordinator admits ann
        0.010s  coordinator admits bob
        0.500s  ASSIGNMENT 1, with 0 moves
                  ann  +orders/0
                  bob  +orders/1
        0.510s  coordinator grants to ann: orders/0 at #0
        0.510s  coordinator grants to bob: orders/1 at #0
        0.520s  ann starts reading: orders/0 at #0
        0.520s  bob starts reading: orders/1 at #0
        2.000s  * the timeout is now 10.000s
        3.000s  * bob crashes
        3.000s  bob stops reading: orders/1 at #24
        9.000s  * bob joins
        9.010s  coordinator sees that bob has restarted
        9.010s  coordinator grants to bob: orders/1 at #20
        9.020s  bob starts reading: orders/1 at #20
       11.000s  * the timeout is now 3.000s

    Pauses
      partition    from     for  because      next reader
      orders/1   3.000s  6.020s  bob crashed  bob

    Reread messages
      partition    from  by   messages
      orders/1   9.100s  bob  #20 to #23

    At the end, 14.000s
      partition  owner  reader  saved  first unread
      orders/0   ann    ann      #130          #134
      orders/1   bob    bob       #65           #69

    Totals
      1 assignment, 0 moves, 1 pause
      203 messages read, 4 rereads
      88 packets sent, 0 lost, 0 duplicated

    """
}

test "a lowered timeout hands a crashed member's partition over sooner" {
  input = """
    topic orders 2
    consumer ann orders
    consumer bob orders
    network delay 10ms
    timeout 10s
    at 0s join ann bob
    at 0s traffic orders 5/s
    at 3s timeout 1s
    at 6s crash bob
    end 11s
    """

  expect report_of(input) == """
    Seed 1. The network starts with loss 0%, duplicates 0%, delay 10ms..10ms.

    Timeline
        0.000s  * ann joins
        0.000s  * bob joins
        0.000s  * traffic to orders is now 5/s
        0.010s  coordinator admits ann
        0.010s  coordinator admits bob
        0.500s  ASSIGNMENT 1, with 0 moves
                  ann  +orders/0
                  bob  +orders/1
        0.510s  coordinator grants to ann: orders/0 at #0
        0.510s  coordinator grants to bob: orders/1 at #0
        0.520s  ann starts reading: orders/0 at #0
        0.520s  bob starts reading: orders/1 at #0
        3.000s  * the timeout is now 1.000s
        6.000s  * bob crashes
        6.000s  bob stops reading: orders/1 at #30
        7.000s  coordinator drops bob, who has gone silent
        7.000s  ASSIGNMENT 2, with 1 move
                  ann  orders/0 +orders/1
        7.010s  coordinator grants to ann: orders/1 at #28
        7.020s  ann starts reading: orders/1 at #28

    Pauses
      partition    from     for  because      next reader
      orders/1   6.000s  1.020s  bob crashed  ann

    Reread messages
      partition    from  by   messages
      orders/1   7.100s  ann  #28 to #29

    Backlog
      partition  written  unread  peak      at  cleared  longest wait
      orders/0        55       0     3  0.400s   1.100s        0.600s
      orders/1        55       0     7  7.200s   8.500s        1.300s

    At the end, 11.000s
      partition  owner  reader  saved  first unread
      orders/0   ann    ann       #53           #55
      orders/1   ann    ann       #53           #55

    Totals
      2 assignments, 1 move, 1 pause
      110 messages read, 2 rereads
      110 messages written, 0 unread, longest wait 1.300s
      68 packets sent, 0 lost, 0 duplicated

    """
}

test "a member that's cut off doesn't learn of a raised timeout, but isn't dropped" {
  input = """
    topic orders 2
    consumer ann orders
    consumer bob orders
    network delay 10ms
    at 0s join ann bob
    at 2s cut bob
    at 3s timeout 8s
    at 7s heal bob
    end 10s
    """

  expect report_of(input) == """
    Seed 1. The network starts with loss 0%, duplicates 0%, delay 10ms..10ms.

    Timeline
        0.000s  * ann joins
        0.000s  * bob joins
        0.010s  coordinator admits ann
        0.010s  coordinator admits bob
        0.500s  ASSIGNMENT 1, with 0 moves
                  ann  +orders/0
                  bob  +orders/1
        0.510s  coordinator grants to ann: orders/0 at #0
        0.510s  coordinator grants to bob: orders/1 at #0
        0.520s  ann starts reading: orders/0 at #0
        0.520s  bob starts reading: orders/1 at #0
        2.000s  * bob is cut off
        3.000s  * the timeout is now 8.000s
        4.500s  bob runs out of lease and stops: orders/1 at #39
        7.000s  * bob is reconnected
        7.020s  bob starts reading: orders/1 at #39

    Pauses
      partition    from     for  because               next reader
      orders/1   4.500s  2.520s  bob ran out of lease  bob

    Reread messages
      none

    At the end, 10.000s
      partition  owner  reader  saved  first unread
      orders/0   ann    ann       #90           #94
      orders/1   bob    bob       #64           #68

    Totals
      1 assignment, 0 moves, 1 pause
      162 messages read, 0 rereads
      70 packets sent, 10 lost, 0 duplicated

    """
}

test "a consumer that joins later has the new timeout" {
  input = """
    topic orders 2
    consumer ann orders
    consumer bob orders
    network delay 10ms
    at 0s join ann
    at 1s timeout 5s
    at 2s join bob
    at 5s cut bob
    end 12s
    """

  expect report_of(input) == """
    Seed 1. The network starts with loss 0%, duplicates 0%, delay 10ms..10ms.

    Timeline
        0.000s  * ann joins
        0.010s  coordinator admits ann
        0.500s  ASSIGNMENT 1, with 0 moves
                  ann  +orders/0 +orders/1
        0.510s  coordinator grants to ann: orders/0 at #0, orders/1 at #0
        0.520s  ann starts reading: orders/0 at #0, orders/1 at #0
        1.000s  * the timeout is now 5.000s
        2.000s  * bob joins
        2.010s  coordinator admits bob
        2.500s  ASSIGNMENT 2, with 1 move
                  ann  orders/0
                  bob  +orders/1
        2.500s  coordinator withdraws from ann: orders/1
        2.520s  ann releases: orders/1 at #20
        3.010s  coordinator grants to bob: orders/1 at #20
        3.020s  bob starts reading: orders/1 at #20
        5.000s  * bob is cut off
        9.500s  bob runs out of lease and stops: orders/1 at #84
       10.000s  coordinator drops bob, who has gone silent
       10.000s  ASSIGNMENT 3, with 1 move
                  ann  orders/0 +orders/1
       10.030s  coordinator grants to ann: orders/1 at #35
       10.040s  ann starts reading: orders/1 at #35

    Pauses
      partition    from     for  because               next reader
      orders/1   2.520s  0.500s  ann released it       bob
      orders/1   9.500s  0.540s  bob ran out of lease  ann

    Reread messages
      partition     from  by   messages
      orders/1   10.100s  ann  #35 to #53

    At the end, 12.000s
      partition  owner  reader  saved  first unread
      orders/0   ann    ann      #110          #114
      orders/1   ann    ann       #50           #84

    Totals
      3 assignments, 2 moves, 2 pauses
      198 messages read, 19 rereads
      76 packets sent, 14 lost, 0 duplicated

    """
}

test "the later of two steps stands, and a raised timeout brings nobody back" {
  input = """
    topic orders 2
    consumer ann orders
    consumer bob orders
    network delay 10ms
    at 0s join ann bob
    at 2s crash bob
    at 4s timeout 1m
    at 4s timeout 4500ms
    at 8s timeout 20s
    at 9s timeout 20s
    end 10s
    """

  expect report_of(input) == """
    Seed 1. The network starts with loss 0%, duplicates 0%, delay 10ms..10ms.

    Timeline
        0.000s  * ann joins
        0.000s  * bob joins
        0.010s  coordinator admits ann
        0.010s  coordinator admits bob
        0.500s  ASSIGNMENT 1, with 0 moves
                  ann  +orders/0
                  bob  +orders/1
        0.510s  coordinator grants to ann: orders/0 at #0
        0.510s  coordinator grants to bob: orders/1 at #0
        0.520s  ann starts reading: orders/0 at #0
        0.520s  bob starts reading: orders/1 at #0
        2.000s  * bob crashes
        2.000s  bob stops reading: orders/1 at #14
        4.000s  * the timeout is now 60.000s
        4.000s  * the timeout is now 4.500s
        6.500s  coordinator drops bob, who has gone silent
        6.500s  ASSIGNMENT 2, with 1 move
                  ann  orders/0 +orders/1
        6.510s  coordinator grants to ann: orders/1 at #10
        6.520s  ann starts reading: orders/1 at #10
        8.000s  * the timeout is now 20.000s
        9.000s  * the timeout is now 20.000s

    Pauses
      partition    from     for  because      next reader
      orders/1   2.000s  4.520s  bob crashed  ann

    Reread messages
      partition    from  by   messages
      orders/1   6.600s  ann  #10 to #13

    At the end, 10.000s
      partition  owner  reader  saved  first unread
      orders/0   ann    ann       #90           #94
      orders/1   ann    ann       #40           #44

    Totals
      2 assignments, 1 move, 1 pause
      138 messages read, 4 rereads
      48 packets sent, 0 lost, 0 duplicated

    """
}

// Ann and bob each read a partition under a 10s lease. Returns the timeline from then on.
fn timeline_after(steps: Str) -> List<Text> {
  output = report_of("""
    topic orders 2
    consumer ann orders
    consumer bob orders
    network delay 10ms
    timeout 10s
    at 0s join ann bob
    {steps}
    end 14s
    """)

  rest = output.cut_text("bob starts reading: orders/1 at #0\n").1 else panic("bob gets a share")
  rest.cut_text("\n\n").0.lines().map(line => "{line.trim()}")
}

// Rule 5. Bob's last answered heartbeat was sent at 1.5s, so his lease lasts until 11.5s.
test "a lowered timeout drops a member at once, but its partition waits for its lease" {
  expect timeline_after("at 2s cut bob\nat 3s timeout 1s") == [
    "2.000s  * bob is cut off",
    "3.000s  * the timeout is now 1.000s",
    "3.000s  coordinator drops bob, who has gone silent",
    "3.000s  ASSIGNMENT 2, with 1 move",
    "ann  orders/0 +orders/1",
    "3.000s  coordinator withdraws from bob: orders/1",
    "11.500s  bob runs out of lease and stops: orders/1 at #109",
    "11.510s  coordinator grants to ann: orders/1 at #10",
    "11.520s  ann starts reading: orders/1 at #10",
  ]
}

test "a shorter lease only ends the wait once a heartbeat shows that it arrived" {
  // The reply with the shorter lease arrives at 2.020s, and the next heartbeat at 2.510s.
  (cut, grant) = each(("2015ms", "11.510s"), ("2510ms", "11.510s"), ("2511ms", "4.010s"))
  lines = timeline_after("at 2s timeout 1s\nat {cut} cut bob")
  expect lines.any(line => line.starts_with("{grant}  coordinator grants to ann: orders/1"))
}

test "a crash just after the timeout is lowered is dropped on time, and waits for the old lease" {
  input = """
    topic o 2
    consumer ann o
    consumer bob o
    network delay 10ms
    at 0s join ann bob
    at 1s timeout 20s
    at 5s timeout 3s
    at 5.4s crash bob
    end 26s
    """

  expect report_of(input) == """
    Seed 1. The network starts with loss 0%, duplicates 0%, delay 10ms..10ms.

    Timeline
        0.000s  * ann joins
        0.000s  * bob joins
        0.010s  coordinator admits ann
        0.010s  coordinator admits bob
        0.500s  ASSIGNMENT 1, with 0 moves
                  ann  +o/0
                  bob  +o/1
        0.510s  coordinator grants to ann: o/0 at #0
        0.510s  coordinator grants to bob: o/1 at #0
        0.520s  ann starts reading: o/0 at #0
        0.520s  bob starts reading: o/1 at #0
        1.000s  * the timeout is now 20.000s
        5.000s  * the timeout is now 3.000s
        5.400s  * bob crashes
        5.400s  bob stops reading: o/1 at #48
        8.500s  coordinator drops bob, who has gone silent
        8.500s  ASSIGNMENT 2, with 1 move
                  ann  o/0 +o/1
        8.500s  coordinator withdraws from bob: o/1
       24.510s  coordinator grants to ann: o/1 at #45
       24.520s  ann starts reading: o/1 at #45

    Pauses
      partition    from      for  because      next reader
      o/1        5.400s  19.120s  bob crashed  ann

    Reread messages
      partition     from  by   messages
      o/1        24.600s  ann  #45 to #47

    At the end, 26.000s
      partition  owner  reader  saved  first unread
      o/0        ann    ann      #250          #254
      o/1        ann    ann       #55           #59

    Totals
      2 assignments, 1 move, 1 pause
      313 messages read, 3 rereads
      126 packets sent, 0 lost, 0 duplicated

    """
}

test "a member that's dropped under a longer lease can still release, and gets its partition back" {
  input = """
    topic o 2
    consumer ann o
    consumer bob o
    network delay 10ms
    timeout 10s
    at 0s join ann bob
    at 2s cut bob
    at 3s timeout 1s
    at 5s heal bob
    end 8s
    """

  expect report_of(input) == """
    Seed 1. The network starts with loss 0%, duplicates 0%, delay 10ms..10ms.

    Timeline
        0.000s  * ann joins
        0.000s  * bob joins
        0.010s  coordinator admits ann
        0.010s  coordinator admits bob
        0.500s  ASSIGNMENT 1, with 0 moves
                  ann  +o/0
                  bob  +o/1
        0.510s  coordinator grants to ann: o/0 at #0
        0.510s  coordinator grants to bob: o/1 at #0
        0.520s  ann starts reading: o/0 at #0
        0.520s  bob starts reading: o/1 at #0
        2.000s  * bob is cut off
        3.000s  * the timeout is now 1.000s
        3.000s  coordinator drops bob, who has gone silent
        3.000s  ASSIGNMENT 2, with 1 move
                  ann  o/0 +o/1
        3.000s  coordinator withdraws from bob: o/1
        5.000s  * bob is reconnected
        5.020s  bob releases: o/1 at #45
        5.030s  coordinator admits bob
        5.500s  ASSIGNMENT 3, with 1 move
                  ann  o/0
                  bob  +o/1
        5.530s  coordinator grants to bob: o/1 at #45
        5.540s  bob starts reading: o/1 at #45

    Pauses
      partition    from     for  because          next reader
      o/1        5.020s  0.520s  bob released it  bob

    Reread messages
      none

    At the end, 8.000s
      partition  owner  reader  saved  first unread
      o/0        ann    ann       #70           #74
      o/1        bob    bob       #65           #69

    Totals
      3 assignments, 2 moves, 1 pause
      143 messages read, 0 rereads
      60 packets sent, 6 lost, 0 duplicated

    """
}

test "a timeout of just a heartbeat and a round trip can cost every read, in pauses of 0.000s" {
  input = """
    topic o 2
    consumer ann o
    consumer bob o
    network delay 250ms
    timeout 1s
    pace 500ms
    at 0s join ann bob
    end 2.6s
    """

  expect report_of(input) == """
    Seed 1. The network starts with loss 0%, duplicates 0%, delay 250ms..250ms.

    Timeline
        0.000s  * ann joins
        0.000s  * bob joins
        0.250s  coordinator admits ann
        0.250s  coordinator admits bob
        0.500s  ASSIGNMENT 1, with 0 moves
                  ann  +o/0
                  bob  +o/1
        0.750s  coordinator grants to ann: o/0 at #0
        0.750s  coordinator grants to bob: o/1 at #0
        1.000s  ann starts reading: o/0 at #0
        1.000s  bob starts reading: o/1 at #0
        1.500s  ann runs out of lease and stops: o/0 at #0
        1.500s  bob runs out of lease and stops: o/1 at #0
        1.500s  ann starts reading: o/0 at #0
        1.500s  bob starts reading: o/1 at #0
        2.000s  ann runs out of lease and stops: o/0 at #0
        2.000s  bob runs out of lease and stops: o/1 at #0
        2.000s  ann starts reading: o/0 at #0
        2.000s  bob starts reading: o/1 at #0
        2.500s  ann runs out of lease and stops: o/0 at #0
        2.500s  bob runs out of lease and stops: o/1 at #0
        2.500s  ann starts reading: o/0 at #0
        2.500s  bob starts reading: o/1 at #0

    Pauses
      partition    from     for  because               next reader
      o/0        1.500s  0.000s  ann ran out of lease  ann
      o/1        1.500s  0.000s  bob ran out of lease  bob
      o/0        2.000s  0.000s  ann ran out of lease  ann
      o/1        2.000s  0.000s  bob ran out of lease  bob
      o/0        2.500s  0.000s  ann ran out of lease  ann
      o/1        2.500s  0.000s  bob ran out of lease  bob

    Reread messages
      none

    At the end, 2.600s
      partition  owner  reader  saved  first unread
      o/0        ann    ann        #0            #0
      o/1        bob    bob        #0            #0

    Totals
      1 assignment, 0 moves, 6 pauses
      0 messages read, 0 rereads
      22 packets sent, 0 lost, 0 duplicated

    """
}

test "a timeout that's shorter than the round trip stops all reading, and drops nobody" {
  input = """
    topic o 2
    consumer ann o
    consumer bob o
    network delay 10ms
    timeout 10s
    at 0s join ann bob
    at 2s network delay 600ms
    at 3s timeout 1s
    end 8s
    """

  expect report_of(input) == """
    Seed 1. The network starts with loss 0%, duplicates 0%, delay 10ms..10ms.

    Timeline
        0.000s  * ann joins
        0.000s  * bob joins
        0.010s  coordinator admits ann
        0.010s  coordinator admits bob
        0.500s  ASSIGNMENT 1, with 0 moves
                  ann  +o/0
                  bob  +o/1
        0.510s  coordinator grants to ann: o/0 at #0
        0.510s  coordinator grants to bob: o/1 at #0
        0.520s  ann starts reading: o/0 at #0
        0.520s  bob starts reading: o/1 at #0
        2.000s  * the network now has loss 0%, duplicates 0%, delay 600ms..600ms
        3.000s  * the timeout is now 1.000s
        3.700s  ann runs out of lease and stops: o/0 at #32
        3.700s  bob runs out of lease and stops: o/1 at #32

    Pauses
      partition    from         for  because               next reader
      o/0        3.700s  to the end  ann ran out of lease  (nobody)
      o/1        3.700s  to the end  bob ran out of lease  (nobody)

    Reread messages
      none

    At the end, 8.000s
      partition  owner  reader    saved  first unread
      o/0        ann    (nobody)    #32           #32
      o/1        bob    (nobody)    #32           #32

    Totals
      1 assignment, 0 moves, 2 pauses
      64 messages read, 0 rereads
      62 packets sent, 0 lost, 0 duplicated

    """
}
