// Rule 15: which of a former owner's saves the report shows as refused.
import ./runs { report_of }

test "a release that was saved isn't reported as refused once the next owner has moved on" {
  input = """
    topic o 2
    consumer ann o
    consumer bob o
    network delay 10ms
    at 0s join ann
    at 2.2s join bob
    at 2.535s cut ann
    at 4s heal ann
    end 6s
    """

  expect report_of(input) == """
    Seed 1. The network starts with loss 0%, duplicates 0%, delay 10ms..10ms.

    Timeline
        0.000s  * ann joins
        0.010s  coordinator admits ann
        0.500s  ASSIGNMENT 1, with 0 moves
                  ann  +o/0 +o/1
        0.510s  coordinator grants to ann: o/0 at #0, o/1 at #0
        0.520s  ann starts reading: o/0 at #0, o/1 at #0
        2.200s  * bob joins
        2.210s  coordinator admits bob
        2.500s  ASSIGNMENT 2, with 1 move
                  ann  o/0
                  bob  +o/1
        2.500s  coordinator withdraws from ann: o/1
        2.520s  ann releases: o/1 at #20
        2.535s  * ann is cut off
        2.710s  coordinator grants to bob: o/1 at #20
        2.720s  bob starts reading: o/1 at #20
        4.000s  * ann is reconnected

    Pauses
      partition    from     for  because          next reader
      o/1        2.520s  0.200s  ann released it  bob

    Reread messages
      none

    At the end, 6.000s
      partition  owner  reader  saved  first unread
      o/0        ann    ann       #50           #54
      o/1        bob    bob       #50           #52

    Totals
      2 assignments, 1 move, 1 pause
      106 messages read, 0 rereads
      40 packets sent, 3 lost, 0 duplicated

    """
}

test "after a drop, only the positions that hadn't been saved are reported as refused" {
  input = """
    topic o 4
    consumer ann o
    consumer bob o
    network delay 10ms
    at 0s traffic o 5/s
    at 0s join ann bob
    at 1s traffic o/2 0/s
    at 2.2s cut bob
    at 5.2s traffic o/2 5/s
    at 11s heal bob
    end 11.4s
    """

  expect report_of(input) == """
    Seed 1. The network starts with loss 0%, duplicates 0%, delay 10ms..10ms.

    Timeline
        0.000s  * traffic to o is now 5/s
        0.000s  * ann joins
        0.000s  * bob joins
        0.010s  coordinator admits ann
        0.010s  coordinator admits bob
        0.500s  ASSIGNMENT 1, with 0 moves
                  ann  +o/0 +o/1
                  bob  +o/2 +o/3
        0.510s  coordinator grants to ann: o/0 at #0, o/1 at #0
        0.510s  coordinator grants to bob: o/2 at #0, o/3 at #0
        0.520s  ann starts reading: o/0 at #0, o/1 at #0
        0.520s  bob starts reading: o/2 at #0, o/3 at #0
        1.000s  * traffic to o/2 is now 0/s
        2.200s  * bob is cut off
        5.000s  bob runs out of lease and stops: o/2 at #5, o/3 at #25
        5.200s  * traffic to o/2 is now 5/s
        5.500s  coordinator drops bob, who has gone silent
        5.500s  ASSIGNMENT 2, with 2 moves
                  ann  o/0 o/1 +o/2 +o/3
        5.510s  coordinator grants to ann: o/2 at #5, o/3 at #11
        5.520s  ann starts reading: o/2 at #5, o/3 at #11
       11.000s  * bob is reconnected
       11.010s  coordinator refuses to save for former owner bob: o/3 at #25

    Pauses
      partition    from     for  because               next reader
      o/2        5.000s  0.520s  bob ran out of lease  ann
      o/3        5.000s  0.520s  bob ran out of lease  ann

    Reread messages
      partition    from  by   messages
      o/3        5.600s  ann  #11 to #24

    Backlog
      partition  written  unread  peak      at  cleared  longest wait
      o/0             57       0     3  0.400s   1.100s        0.600s
      o/1             57       0     3  0.400s   1.100s        0.600s
      o/2             36       0     3  0.400s   1.000s        0.600s
      o/3             57       0    10  6.800s   8.900s        2.000s

    At the end, 11.400s
      partition  owner  reader  saved  first unread
      o/0        ann    ann       #56           #57
      o/1        ann    ann       #56           #57
      o/2        ann    ann       #35           #36
      o/3        ann    ann       #56           #57

    Totals
      2 assignments, 2 moves, 2 pauses
      207 messages read, 14 rereads
      207 messages written, 0 unread, longest wait 2.000s
      75 packets sent, 17 lost, 0 duplicated

    """
}
