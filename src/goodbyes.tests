// Rule 16, for a consumer that leaves and joins again in one millisecond.
import ./runs { report_of }

test "a goodbye is lost to a later network step in its millisecond" {
  input = """
    topic o 2
    consumer ann o
    consumer bob o
    network delay 10ms
    at 0s join ann bob
    at 2.3s leave bob
    at 2.3s join bob
    at 2.3s network loss 100% delay 10ms
    at 3s network delay 10ms
    end 6s
    """

  expect report_of(input) == """
    Seed 1. The network starts with loss 0%, duplicates 0%, delay 10ms..10ms.

    Timeline
        0.000s  * ann joins
        0.000s  * bob joins
        0.010s  coordinator admits ann
        0.010s  coordinator admits bob
        0.500s  ASSIGNMENT 1, with 0 moves
                  ann  +o/0
                  bob  +o/1
        0.510s  coordinator grants to ann: o/0 at #0
        0.510s  coordinator grants to bob: o/1 at #0
        0.520s  ann starts reading: o/0 at #0
        0.520s  bob starts reading: o/1 at #0
        2.300s  * bob leaves
        2.300s  bob stops reading: o/1 at #17
        2.300s  * bob joins
        2.300s  * the network now has loss 100%, duplicates 0%, delay 10ms..10ms
        3.000s  * the network now has loss 0%, duplicates 0%, delay 10ms..10ms
        3.310s  coordinator sees that bob has restarted
        3.310s  coordinator grants to bob: o/1 at #15
        3.320s  bob starts reading: o/1 at #15

    Pauses
      partition    from     for  because   next reader
      o/1        2.300s  1.020s  bob left  bob

    Reread messages
      partition    from  by   messages
      o/1        3.400s  bob  #15 to #16

    At the end, 6.000s
      partition  owner  reader  saved  first unread
      o/0        ann    ann       #50           #54
      o/1        bob    bob       #40           #41

    Totals
      1 assignment, 0 moves, 1 pause
      95 messages read, 2 rereads
      48 packets sent, 4 lost, 0 duplicated

    """
}

test "a goodbye gets through if a later step in its millisecond heals the link" {
  input = """
    topic o 2
    consumer ann o
    consumer bob o
    network delay 10ms
    at 0s join ann bob
    at 2.2s cut bob
    at 2.3s leave bob
    at 2.3s join bob
    at 2.3s heal bob
    end 4s
    """

  expect report_of(input) == """
    Seed 1. The network starts with loss 0%, duplicates 0%, delay 10ms..10ms.

    Timeline
        0.000s  * ann joins
        0.000s  * bob joins
        0.010s  coordinator admits ann
        0.010s  coordinator admits bob
        0.500s  ASSIGNMENT 1, with 0 moves
                  ann  +o/0
                  bob  +o/1
        0.510s  coordinator grants to ann: o/0 at #0
        0.510s  coordinator grants to bob: o/1 at #0
        0.520s  ann starts reading: o/0 at #0
        0.520s  bob starts reading: o/1 at #0
        2.200s  * bob is cut off
        2.300s  * bob leaves
        2.300s  bob stops reading: o/1 at #17
        2.300s  * bob joins
        2.300s  * bob is reconnected
        2.310s  coordinator lets bob go
        2.310s  coordinator admits bob
        2.310s  coordinator grants to bob: o/1 at #17
        2.320s  bob starts reading: o/1 at #17

    Pauses
      partition    from     for  because   next reader
      o/1        2.300s  0.020s  bob left  bob

    Reread messages
      none

    At the end, 4.000s
      partition  owner  reader  saved  first unread
      o/0        ann    ann       #30           #34
      o/1        bob    bob       #32           #33

    Totals
      1 assignment, 0 moves, 1 pause
      67 messages read, 0 rereads
      36 packets sent, 0 lost, 0 duplicated

    """
}
