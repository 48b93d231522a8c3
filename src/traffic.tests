// Whole reports of scenarios with traffic or speeds.
import ./runs { report_of }

test "a group catches up on what was written before its first assignment" {
  input = """
    topic orders 2
    consumer ann orders
    network delay 10ms
    at 0s traffic orders 4/s
    at 0s join ann
    at 3s traffic orders 0/s
    end 5s
    """

  expect report_of(input) == """
    Seed 1. The network starts with loss 0%, duplicates 0%, delay 10ms..10ms.

    Timeline
        0.000s  * traffic to orders is now 4/s
        0.000s  * ann joins
        0.010s  coordinator admits ann
        0.500s  ASSIGNMENT 1, with 0 moves
                  ann  +orders/0 +orders/1
        0.510s  coordinator grants to ann: orders/0 at #0, orders/1 at #0
        0.520s  ann starts reading: orders/0 at #0, orders/1 at #0
        3.000s  * traffic to orders is now 0/s

    Pauses
      none

    Reread messages
      none

    Backlog
      partition  written  unread  peak      at  cleared  longest wait
      orders/0        12       0     3  0.500s   0.900s        0.600s
      orders/1        12       0     3  0.500s   0.900s        0.600s

    At the end, 5.000s
      partition  owner  reader  saved  first unread
      orders/0   ann    ann       #12           #12
      orders/1   ann    ann       #12           #12

    Totals
      1 assignment, 0 moves, 0 pauses
      24 messages read, 0 rereads
      24 messages written, 0 unread, longest wait 0.600s
      20 packets sent, 0 lost, 0 duplicated

    """
}

test "a single message, and a partition with none" {
  output = report_of("topic t 2\nat 0s traffic t/1 1/s\nend 1s")
  expect output.contains("  t/0              0       0     0       -        -        0.000s\n")
  expect output.contains("  t/1              1       1     1  0.000s    never        1.000s\n")
  expect output.contains("  1 message written, 1 unread, longest wait 1.000s\n")
}

test "unread messages cost nothing, even if there are more than an Int can count" {
  output = report_of("""
    topic t 100
    heartbeat 100000000000s
    timeout 200000000000s
    at 0s traffic t 100000/s
    end 1000000000000s
    """)

  total = "10,000,000,000,000,000,000"
  expect output.contains("  999999999999.999s    never  1000000000000.000s\n")
  expect output.contains(
    "  {total} messages written, {total} unread, longest wait 1000000000000.000s\n"
  )
}

test "one consumer falls behind, and a second clears the backlog" {
  input = """
    topic orders 4
    consumer ann orders
    consumer bob orders
    network delay 10ms
    at 0s traffic orders 10/s
    at 0s speed ann bob 30/s
    at 0s join ann
    at 10s join bob
    end 25s
    """

  expect report_of(input) == """
    Seed 1. The network starts with loss 0%, duplicates 0%, delay 10ms..10ms.

    Timeline
        0.000s  * traffic to orders is now 10/s
        0.000s  * ann now reads 30/s
        0.000s  * bob now reads 30/s
        0.000s  * ann joins
        0.010s  coordinator admits ann
        0.500s  ASSIGNMENT 1, with 0 moves
                  ann  +orders/0 +orders/1 +orders/2 +orders/3
        0.510s  coordinator grants to ann: orders/0 at #0, orders/1 at #0, orders/2 at #0, orders/3 at #0
        0.520s  ann starts reading: orders/0 at #0, orders/1 at #0, orders/2 at #0, orders/3 at #0
       10.000s  * bob joins
       10.010s  coordinator admits bob
       10.500s  ASSIGNMENT 2, with 2 moves
                  ann  orders/0 orders/1
                  bob  +orders/2 +orders/3
       10.500s  coordinator withdraws from ann: orders/2, orders/3
       10.520s  ann releases: orders/2 at #75, orders/3 at #75
       11.010s  coordinator grants to bob: orders/2 at #75, orders/3 at #75
       11.020s  bob starts reading: orders/2 at #75, orders/3 at #75

    Pauses
      partition     from     for  because          next reader
      orders/2   10.520s  0.500s  ann released it  bob
      orders/3   10.520s  0.500s  ann released it  bob

    Reread messages
      none

    Backlog
      partition  written  unread  peak       at  cleared  longest wait
      orders/0       250       0    31  10.500s  16.466s        3.033s
      orders/1       250       0    31  10.400s  16.566s        3.066s
      orders/2       250       0    36  11.000s  17.966s        3.533s
      orders/3       250       0    36  11.000s  18.066s        3.566s

    At the end, 25.000s
      partition  owner  reader  saved  first unread
      orders/0   ann    ann      #246          #250
      orders/1   ann    ann      #245          #250
      orders/2   bob    bob      #246          #250
      orders/3   bob    bob      #245          #250

    Totals
      2 assignments, 2 moves, 2 pauses
      1,000 messages read, 0 rereads
      1,000 messages written, 0 unread, longest wait 3.566s
      162 packets sent, 0 lost, 0 duplicated

    """
}

test "a crash makes a backlog, and rereads take turns but don't clear it" {
  input = """
    topic orders 4
    consumer ann orders
    consumer bob orders
    network delay 10ms
    at 0s traffic orders 10/s
    at 0s speed ann 60/s
    at 0s speed bob 45/s
    at 0s join ann bob
    at 5.4s crash bob
    at 12.05s join bob
    end 20s
    """

  expect report_of(input) == """
    Seed 1. The network starts with loss 0%, duplicates 0%, delay 10ms..10ms.

    Timeline
        0.000s  * traffic to orders is now 10/s
        0.000s  * ann now reads 60/s
        0.000s  * bob now reads 45/s
        0.000s  * ann joins
        0.000s  * bob joins
        0.010s  coordinator admits ann
        0.010s  coordinator admits bob
        0.500s  ASSIGNMENT 1, with 0 moves
                  ann  +orders/0 +orders/1
                  bob  +orders/2 +orders/3
        0.510s  coordinator grants to ann: orders/0 at #0, orders/1 at #0
        0.510s  coordinator grants to bob: orders/2 at #0, orders/3 at #0
        0.520s  ann starts reading: orders/0 at #0, orders/1 at #0
        0.520s  bob starts reading: orders/2 at #0, orders/3 at #0
        5.400s  * bob crashes
        5.400s  bob stops reading: orders/2 at #54, orders/3 at #54
        8.500s  coordinator drops bob, who has gone silent
        8.500s  ASSIGNMENT 2, with 2 moves
                  ann  orders/0 orders/1 +orders/2 +orders/3
        8.510s  coordinator grants to ann: orders/2 at #51, orders/3 at #50
        8.520s  ann starts reading: orders/2 at #51, orders/3 at #50
       12.050s  * bob joins
       12.060s  coordinator admits bob
       12.500s  ASSIGNMENT 3, with 2 moves
                  ann  orders/0 orders/1
                  bob  +orders/2 +orders/3
       12.500s  coordinator withdraws from ann: orders/2, orders/3
       12.520s  ann releases: orders/2 at #125, orders/3 at #125
       12.560s  coordinator grants to bob: orders/2 at #125, orders/3 at #125
       12.570s  bob starts reading: orders/2 at #125, orders/3 at #125

    Pauses
      partition     from     for  because          next reader
      orders/2    5.400s  3.120s  bob crashed      ann
      orders/3    5.400s  3.120s  bob crashed      ann
      orders/2   12.520s  0.050s  ann released it  bob
      orders/3   12.520s  0.050s  ann released it  bob

    Reread messages
      partition    from  by   messages
      orders/2   8.533s  ann  #51 to #53
      orders/3   8.550s  ann  #50 to #53

    Backlog
      partition  written  unread  peak      at  cleared  longest wait
      orders/0       200       0     6  0.500s   0.766s        0.533s
      orders/1       200       0     6  0.500s   0.783s        0.550s
      orders/2       200       0    33  8.600s  11.866s        3.266s
      orders/3       200       0    34  8.700s  11.966s        3.350s

    At the end, 20.000s
      partition  owner  reader  saved  first unread
      orders/0   ann    ann      #196          #200
      orders/1   ann    ann      #196          #200
      orders/2   bob    bob      #196          #200
      orders/3   bob    bob      #196          #200

    Totals
      3 assignments, 4 moves, 4 pauses
      800 messages read, 7 rereads
      800 messages written, 0 unread, longest wait 3.350s
      136 packets sent, 0 lost, 0 duplicated

    """
}

test "a busy partition takes turns with quiet ones, and with one that never runs out" {
  input = """
    topic orders 3
    topic refunds 2
    topic audit 1
    consumer ann orders refunds audit
    network delay 10ms
    at 0s traffic orders 2/s
    at 0s traffic orders/1 50/s
    at 0s join ann
    at 2s speed ann 7/s
    at 3s traffic refunds/0 3/s
    at 4.5s speed ann 300/s
    at 6s traffic orders 1/s
    end 8s
    """

  expect report_of(input) == """
    Seed 1. The network starts with loss 0%, duplicates 0%, delay 10ms..10ms.

    Timeline
        0.000s  * traffic to orders is now 2/s
        0.000s  * traffic to orders/1 is now 50/s
        0.000s  * ann joins
        0.010s  coordinator admits ann
        0.500s  ASSIGNMENT 1, with 0 moves
                  ann  +orders/0 +orders/1 +orders/2 +refunds/0 +refunds/1 +audit/0
        0.510s  coordinator grants to ann: orders/0 at #0, orders/1 at #0, orders/2 at #0, refunds/0 at #0, refunds/1 at #0, audit/0 at #0
        0.520s  ann starts reading: orders/0 at #0, orders/1 at #0, orders/2 at #0, refunds/0 at #0, refunds/1 at #0, audit/0 at #0
        2.000s  * ann now reads 7/s
        3.000s  * traffic to refunds/0 is now 3/s
        4.500s  * ann now reads 300/s
        6.000s  * traffic to orders is now 1/s

    Pauses
      none

    Reread messages
      none

    Backlog
      partition  written  unread  peak      at  cleared  longest wait
      orders/0        14       0     2  0.500s   0.700s        0.600s
      orders/1       302       0   208  4.500s   6.443s        4.146s
      orders/2        14       0     2  0.500s   0.700s        0.785s
      refunds/0       15       0     3  4.333s   4.530s        0.762s
      refunds/1        0       0     0       -        -        0.000s

    At the end, 8.000s
      partition  owner  reader  saved  first unread
      orders/0   ann    ann       #14           #14
      orders/1   ann    ann      #302          #302
      orders/2   ann    ann       #14           #14
      refunds/0  ann    ann       #14           #15
      refunds/1  ann    ann        #0            #0
      audit/0    ann    ann      #611          #759

    Totals
      1 assignment, 0 moves, 0 pauses
      1,104 messages read, 0 rereads
      345 messages written, 0 unread, longest wait 4.146s
      32 packets sent, 0 lost, 0 duplicated

    """
}

test "a speed with no traffic has no backlog to report" {
  input = """
    topic orders 3
    consumer ann orders
    consumer bob orders
    network delay 10ms
    at 0s speed ann 10/s
    at 0s join ann
    at 2s join bob
    at 4s cut ann
    at 9s heal ann
    end 12s
    """

  expect report_of(input) == """
    Seed 1. The network starts with loss 0%, duplicates 0%, delay 10ms..10ms.

    Timeline
        0.000s  * ann now reads 10/s
        0.000s  * ann joins
        0.010s  coordinator admits ann
        0.500s  ASSIGNMENT 1, with 0 moves
                  ann  +orders/0 +orders/1 +orders/2
        0.510s  coordinator grants to ann: orders/0 at #0, orders/1 at #0, orders/2 at #0
        0.520s  ann starts reading: orders/0 at #0, orders/1 at #0, orders/2 at #0
        2.000s  * bob joins
        2.010s  coordinator admits bob
        2.500s  ASSIGNMENT 2, with 1 move
                  ann  orders/0 orders/1
                  bob  +orders/2
        2.500s  coordinator withdraws from ann: orders/2
        2.520s  ann releases: orders/2 at #6
        3.010s  coordinator grants to bob: orders/2 at #6
        3.020s  bob starts reading: orders/2 at #6
        4.000s  * ann is cut off
        6.520s  ann runs out of lease and stops: orders/0 at #27, orders/1 at #27
        7.000s  coordinator drops ann, who has gone silent
        7.000s  ASSIGNMENT 3, with 2 moves
                  bob  +orders/0 +orders/1 orders/2
        7.010s  coordinator grants to bob: orders/0 at #12, orders/1 at #12
        7.020s  bob starts reading: orders/0 at #12, orders/1 at #12
        9.000s  * ann is reconnected
        9.030s  coordinator refuses to save for former owner ann: orders/0 at #27, orders/1 at #27
        9.530s  coordinator admits ann
       10.000s  ASSIGNMENT 4, with 1 move
                  ann  +orders/2
                  bob  orders/0 orders/1
       10.000s  coordinator withdraws from bob: orders/2
       10.020s  bob releases: orders/2 at #76
       10.530s  coordinator grants to ann: orders/2 at #76
       10.540s  ann starts reading: orders/2 at #76

    Pauses
      partition     from     for  because               next reader
      orders/2    2.520s  0.500s  ann released it       bob
      orders/0    6.520s  0.500s  ann ran out of lease  bob
      orders/1    6.520s  0.500s  ann ran out of lease  bob
      orders/2   10.020s  0.520s  bob released it       ann

    Reread messages
      partition    from  by   messages
      orders/0   7.100s  bob  #12 to #26
      orders/1   7.100s  bob  #12 to #26

    At the end, 12.000s
      partition  owner  reader  saved  first unread
      orders/0   bob    bob       #57           #61
      orders/1   bob    bob       #57           #61
      orders/2   ann    ann       #86           #90

    Totals
      4 assignments, 4 moves, 4 pauses
      212 messages read, 30 rereads
      82 packets sent, 10 lost, 0 duplicated

    """
}

test "the highest rates for ten minutes, and a topic that nobody reads" {
  input = """
    topic clicks 4
    topic audit 1
    consumer ann clicks
    network delay 10ms
    at 0s traffic clicks 100000/s
    at 0s traffic audit 1/s
    at 0s speed ann 1000/s
    at 0s join ann
    end 600s
    """

  expect report_of(input) == """
    Seed 1. The network starts with loss 0%, duplicates 0%, delay 10ms..10ms.

    Timeline
        0.000s  * traffic to clicks is now 100,000/s
        0.000s  * traffic to audit is now 1/s
        0.000s  * ann now reads 1,000/s
        0.000s  * ann joins
        0.010s  coordinator admits ann
        0.500s  ASSIGNMENT 1, with 0 moves
                  ann       +clicks/0 +clicks/1 +clicks/2 +clicks/3
                  (nobody)  audit/0
        0.510s  coordinator grants to ann: clicks/0 at #0, clicks/1 at #0, clicks/2 at #0, clicks/3 at #0
        0.520s  ann starts reading: clicks/0 at #0, clicks/1 at #0, clicks/2 at #0, clicks/3 at #0

    Pauses
      none

    Reread messages
      none

    Backlog
      partition     written      unread        peak        at  cleared  longest wait
      clicks/0   60,000,000  59,850,130  59,850,130  599.999s    never      598.502s
      clicks/1   60,000,000  59,850,130  59,850,130  599.999s    never      598.502s
      clicks/2   60,000,000  59,850,130  59,850,130  599.999s    never      598.502s
      clicks/3   60,000,000  59,850,131  59,850,131  599.999s    never      598.502s
      audit/0           600         600         600  599.000s    never      600.000s

    At the end, 600.000s
      partition  owner     reader      saved  first unread
      clicks/0   ann       ann       #149745       #149870
      clicks/1   ann       ann       #149745       #149870
      clicks/2   ann       ann       #149745       #149870
      clicks/3   ann       ann       #149745       #149869
      audit/0    (nobody)  (nobody)       #0            #0

    Totals
      1 assignment, 0 moves, 0 pauses
      599,479 messages read, 0 rereads
      240,000,600 messages written, 239,401,121 unread, longest wait 600.000s
      2,400 packets sent, 0 lost, 0 duplicated

    """
}
