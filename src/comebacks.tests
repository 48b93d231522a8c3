// Reports of consumers that are heard from again, after a cut, a leave or a crash.
import ./runs { report_of }

test "a release that was saved isn't reported as refused once the next owner has moved on" {
  input = """
    topic o 2
    consumer ann o
    consumer bob o
    network delay 10ms
    at 0s join ann
    at 2.2s join bob
    at 2.535s cut ann
    at 4s heal ann
    end 6s
    """

  expect report_of(input) == """
    Seed 1. The network starts with loss 0%, duplicates 0%, delay 10ms..10ms.

    Timeline
        0.000s  * ann joins
        0.010s  coordinator admits ann
        0.500s  ASSIGNMENT 1, with 0 moves
                  ann  +o/0 +o/1
        0.510s  coordinator grants to ann: o/0 at #0, o/1 at #0
        0.520s  ann starts reading: o/0 at #0, o/1 at #0
        2.200s  * bob joins
        2.210s  coordinator admits bob
        2.500s  ASSIGNMENT 2, with 1 move
                  ann  o/0
                  bob  +o/1
        2.500s  coordinator withdraws from ann: o/1
        2.520s  ann releases: o/1 at #20
        2.535s  * ann is cut off
        2.710s  coordinator grants to bob: o/1 at #20
        2.720s  bob starts reading: o/1 at #20
        4.000s  * ann is reconnected

    Pauses
      partition    from     for  because          next reader
      o/1        2.520s  0.200s  ann released it  bob

    Reread messages
      none

    At the end, 6.000s
      partition  owner  reader  saved  first unread
      o/0        ann    ann       #50           #54
      o/1        bob    bob       #50           #52

    Totals
      2 assignments, 1 move, 1 pause
      106 messages read, 0 rereads
      40 packets sent, 3 lost, 0 duplicated

    """
}

test "after a drop, only the positions that hadn't been saved are reported as refused" {
  input = """
    topic o 4
    consumer ann o
    consumer bob o
    network delay 10ms
    at 0s traffic o 5/s
    at 0s join ann bob
    at 1s traffic o/2 0/s
    at 2.2s cut bob
    at 5.2s traffic o/2 5/s
    at 11s heal bob
    end 11.4s
    """

  expect report_of(input) == """
    Seed 1. The network starts with loss 0%, duplicates 0%, delay 10ms..10ms.

    Timeline
        0.000s  * traffic to o is now 5/s
        0.000s  * ann joins
        0.000s  * bob joins
        0.010s  coordinator admits ann
        0.010s  coordinator admits bob
        0.500s  ASSIGNMENT 1, with 0 moves
                  ann  +o/0 +o/1
                  bob  +o/2 +o/3
        0.510s  coordinator grants to ann: o/0 at #0, o/1 at #0
        0.510s  coordinator grants to bob: o/2 at #0, o/3 at #0
        0.520s  ann starts reading: o/0 at #0, o/1 at #0
        0.520s  bob starts reading: o/2 at #0, o/3 at #0
        1.000s  * traffic to o/2 is now 0/s
        2.200s  * bob is cut off
        5.000s  bob runs out of lease and stops: o/2 at #5, o/3 at #25
        5.200s  * traffic to o/2 is now 5/s
        5.500s  coordinator drops bob, who has gone silent
        5.500s  ASSIGNMENT 2, with 2 moves
                  ann  o/0 o/1 +o/2 +o/3
        5.510s  coordinator grants to ann: o/2 at #5, o/3 at #11
        5.520s  ann starts reading: o/2 at #5, o/3 at #11
       11.000s  * bob is reconnected
       11.010s  coordinator refuses to save for former owner bob: o/3 at #25

    Pauses
      partition    from     for  because               next reader
      o/2        5.000s  0.520s  bob ran out of lease  ann
      o/3        5.000s  0.520s  bob ran out of lease  ann

    Reread messages
      partition    from  by   messages
      o/3        5.600s  ann  #11 to #24

    Backlog
      partition  written  unread  peak      at  cleared  longest wait
      o/0             57       0     3  0.400s   1.100s        0.600s
      o/1             57       0     3  0.400s   1.100s        0.600s
      o/2             36       0     3  0.400s   1.000s        0.600s
      o/3             57       0    10  6.800s   8.900s        2.000s

    At the end, 11.400s
      partition  owner  reader  saved  first unread
      o/0        ann    ann       #56           #57
      o/1        ann    ann       #56           #57
      o/2        ann    ann       #35           #36
      o/3        ann    ann       #56           #57

    Totals
      2 assignments, 2 moves, 2 pauses
      207 messages read, 14 rereads
      207 messages written, 0 unread, longest wait 2.000s
      75 packets sent, 17 lost, 0 duplicated

    """
}

test "a goodbye is lost to a later network step in its millisecond" {
  input = """
    topic o 2
    consumer ann o
    consumer bob o
    network delay 10ms
    at 0s join ann bob
    at 2.3s leave bob
    at 2.3s join bob
    at 2.3s network loss 100% delay 10ms
    at 3s network delay 10ms
    end 6s
    """

  expect report_of(input) == """
    Seed 1. The network starts with loss 0%, duplicates 0%, delay 10ms..10ms.

    Timeline
        0.000s  * ann joins
        0.000s  * bob joins
        0.010s  coordinator admits ann
        0.010s  coordinator admits bob
        0.500s  ASSIGNMENT 1, with 0 moves
                  ann  +o/0
                  bob  +o/1
        0.510s  coordinator grants to ann: o/0 at #0
        0.510s  coordinator grants to bob: o/1 at #0
        0.520s  ann starts reading: o/0 at #0
        0.520s  bob starts reading: o/1 at #0
        2.300s  * bob leaves
        2.300s  bob stops reading: o/1 at #17
        2.300s  * bob joins
        2.300s  * the network now has loss 100%, duplicates 0%, delay 10ms..10ms
        3.000s  * the network now has loss 0%, duplicates 0%, delay 10ms..10ms
        3.310s  coordinator sees that bob has restarted
        3.310s  coordinator grants to bob: o/1 at #15
        3.320s  bob starts reading: o/1 at #15

    Pauses
      partition    from     for  because   next reader
      o/1        2.300s  1.020s  bob left  bob

    Reread messages
      partition    from  by   messages
      o/1        3.400s  bob  #15 to #16

    At the end, 6.000s
      partition  owner  reader  saved  first unread
      o/0        ann    ann       #50           #54
      o/1        bob    bob       #40           #41

    Totals
      1 assignment, 0 moves, 1 pause
      95 messages read, 2 rereads
      48 packets sent, 4 lost, 0 duplicated

    """
}

test "a goodbye gets through if a later step in its millisecond heals the link" {
  input = """
    topic o 2
    consumer ann o
    consumer bob o
    network delay 10ms
    at 0s join ann bob
    at 2.2s cut bob
    at 2.3s leave bob
    at 2.3s join bob
    at 2.3s heal bob
    end 4s
    """

  expect report_of(input) == """
    Seed 1. The network starts with loss 0%, duplicates 0%, delay 10ms..10ms.

    Timeline
        0.000s  * ann joins
        0.000s  * bob joins
        0.010s  coordinator admits ann
        0.010s  coordinator admits bob
        0.500s  ASSIGNMENT 1, with 0 moves
                  ann  +o/0
                  bob  +o/1
        0.510s  coordinator grants to ann: o/0 at #0
        0.510s  coordinator grants to bob: o/1 at #0
        0.520s  ann starts reading: o/0 at #0
        0.520s  bob starts reading: o/1 at #0
        2.200s  * bob is cut off
        2.300s  * bob leaves
        2.300s  bob stops reading: o/1 at #17
        2.300s  * bob joins
        2.300s  * bob is reconnected
        2.310s  coordinator lets bob go
        2.310s  coordinator admits bob
        2.310s  coordinator grants to bob: o/1 at #17
        2.320s  bob starts reading: o/1 at #17

    Pauses
      partition    from     for  because   next reader
      o/1        2.300s  0.020s  bob left  bob

    Reread messages
      none

    At the end, 4.000s
      partition  owner  reader  saved  first unread
      o/0        ann    ann       #30           #34
      o/1        bob    bob       #32           #33

    Totals
      1 assignment, 0 moves, 1 pause
      67 messages read, 0 rereads
      36 packets sent, 0 lost, 0 duplicated

    """
}

test "a restart's late heartbeat admits a consumer that has died, and it's dropped again" {
  input = """
    topic o 2
    consumer ann o
    consumer bob o
    network delay 400ms
    at 0s join ann bob
    at 2s crash bob
    at 4.7s join bob
    at 4.9s crash bob
    end 12s
    """

  expect report_of(input) == """
    Seed 1. The network starts with loss 0%, duplicates 0%, delay 400ms..400ms.

    Timeline
        0.000s  * ann joins
        0.000s  * bob joins
        0.400s  coordinator admits ann
        0.400s  coordinator admits bob
        0.500s  ASSIGNMENT 1, with 0 moves
                  ann  +o/0
                  bob  +o/1
        0.900s  coordinator grants to ann: o/0 at #0
        0.900s  coordinator grants to bob: o/1 at #0
        1.300s  ann starts reading: o/0 at #0
        1.300s  bob starts reading: o/1 at #0
        2.000s  * bob crashes
        2.000s  bob stops reading: o/1 at #6
        4.700s  * bob joins
        4.900s  * bob crashes
        5.000s  coordinator drops bob, who has gone silent
        5.000s  ASSIGNMENT 2, with 1 move
                  ann  o/0 +o/1
        5.100s  coordinator admits bob
        5.400s  coordinator grants to ann: o/1 at #2
        5.500s  ASSIGNMENT 3, with 1 move
                  ann  o/0
                  bob  +o/1
        5.500s  coordinator withdraws from ann: o/1
        5.800s  ann starts reading: o/1 at #2
        6.300s  ann releases: o/1 at #7
        8.500s  coordinator drops bob, who has gone silent
        8.500s  ASSIGNMENT 4, with 1 move
                  ann  o/0 +o/1
        8.700s  coordinator grants to ann: o/1 at #7
        9.100s  ann starts reading: o/1 at #7

    Pauses
      partition    from     for  because          next reader
      o/1        2.000s  3.800s  bob crashed      ann
      o/1        6.300s  2.800s  ann released it  ann

    Reread messages
      partition    from  by   messages
      o/1        5.900s  ann  #2 to #5

    At the end, 12.000s
      partition  owner  reader  saved  first unread
      o/0        ann    ann      #100          #106
      o/1        ann    ann       #29           #35

    Totals
      4 assignments, 3 moves, 2 pauses
      141 messages read, 4 rereads
      59 packets sent, 0 lost, 0 duplicated

    """
}

test "a consumer that's cut, dropped and healed, and then crashes, is admitted too" {
  text = report_of("""
    topic o 2
    consumer ann o
    consumer bob o
    network delay 10ms
    at 0s join ann bob
    at 2s cut bob
    at 6s heal bob
    at 6.4s network delay 2s
    at 6.6s crash bob
    at 6.6s network delay 10ms
    end 15s
    """)

  expect text.lines().filter(line => line.contains("admits bob") or line.contains("drops bob")) == [
    "    0.010s  coordinator admits bob",
    "    5.000s  coordinator drops bob, who has gone silent",
    "    8.500s  coordinator admits bob",
    "   11.500s  coordinator drops bob, who has gone silent",
  ]

  expect text.contains("o/1        8.520s  3.020s  ann released it")
  expect text.contains("4 assignments, 3 moves, 2 pauses")
}
