// Reports of moves that take more than one release and one grant.
import ./runs { report_of }

test "an even load can take a chain of moves, through a member that shares a topic with each end" {
  input = """
    topic a 3
    topic b 3
    consumer ann a
    consumer bob a b
    consumer cy b
    network delay 10ms
    at 0s join ann bob
    at 2s join cy
    end 4s
    """

  expect report_of(input) == """
    Seed 1. The network starts with loss 0%, duplicates 0%, delay 10ms..10ms.

    Timeline
        0.000s  * ann joins
        0.000s  * bob joins
        0.010s  coordinator admits ann
        0.010s  coordinator admits bob
        0.500s  ASSIGNMENT 1, with 0 moves
                  ann  +a/0 +a/1 +a/2
                  bob  +b/0 +b/1 +b/2
        0.510s  coordinator grants to ann: a/0 at #0, a/1 at #0, a/2 at #0
        0.510s  coordinator grants to bob: b/0 at #0, b/1 at #0, b/2 at #0
        0.520s  ann starts reading: a/0 at #0, a/1 at #0, a/2 at #0
        0.520s  bob starts reading: b/0 at #0, b/1 at #0, b/2 at #0
        2.000s  * cy joins
        2.010s  coordinator admits cy
        2.500s  ASSIGNMENT 2, with 3 moves
                  ann  a/0 a/1
                  bob  +a/2 b/0
                  cy   +b/1 +b/2
        2.500s  coordinator withdraws from ann: a/2
        2.500s  coordinator withdraws from bob: b/1, b/2
        2.520s  ann releases: a/2 at #20
        2.520s  bob releases: b/1 at #20, b/2 at #20
        2.530s  coordinator grants to bob: a/2 at #20
        2.540s  bob starts reading: a/2 at #20
        3.010s  coordinator grants to cy: b/1 at #20, b/2 at #20
        3.020s  cy starts reading: b/1 at #20, b/2 at #20

    Pauses
      partition    from     for  because          next reader
      a/2        2.520s  0.020s  ann released it  bob
      b/1        2.520s  0.500s  bob released it  cy
      b/2        2.520s  0.500s  bob released it  cy

    Reread messages
      none

    At the end, 4.000s
      partition  owner  reader  saved  first unread
      a/0        ann    ann       #30           #34
      a/1        ann    ann       #30           #34
      a/2        bob    bob       #30           #34
      b/0        bob    bob       #30           #34
      b/1        cy     cy        #25           #29
      b/2        cy     cy        #25           #29

    Totals
      2 assignments, 3 moves, 3 pauses
      194 messages read, 0 rereads
      44 packets sent, 0 lost, 0 duplicated

    """
}

test "a move that's called off too late is released, and granted back to the same owner" {
  input = """
    topic o 2
    consumer ann o
    consumer bob o
    network delay 200ms
    at 0s join ann
    at 2s join bob
    at 2.6s leave bob
    end 5s
    """

  expect report_of(input) == """
    Seed 1. The network starts with loss 0%, duplicates 0%, delay 200ms..200ms.

    Timeline
        0.000s  * ann joins
        0.200s  coordinator admits ann
        0.500s  ASSIGNMENT 1, with 0 moves
                  ann  +o/0 +o/1
        0.700s  coordinator grants to ann: o/0 at #0, o/1 at #0
        0.900s  ann starts reading: o/0 at #0, o/1 at #0
        2.000s  * bob joins
        2.200s  coordinator admits bob
        2.500s  ASSIGNMENT 2, with 1 move
                  ann  o/0
                  bob  +o/1
        2.500s  coordinator withdraws from ann: o/1
        2.600s  * bob leaves
        2.800s  coordinator lets bob go
        2.900s  ann releases: o/1 at #20
        3.000s  ASSIGNMENT 3, with 1 move
                  ann  o/0 +o/1
        3.100s  coordinator grants to ann: o/1 at #20
        3.300s  ann starts reading: o/1 at #20

    Pauses
      partition    from     for  because          next reader
      o/1        2.900s  0.400s  ann released it  ann

    Reread messages
      none

    At the end, 5.000s
      partition  owner  reader  saved  first unread
      o/0        ann    ann       #35           #40
      o/1        ann    ann       #31           #36

    Totals
      3 assignments, 2 moves, 1 pause
      76 messages read, 0 rereads
      27 packets sent, 0 lost, 0 duplicated

    """
}
