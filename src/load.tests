// Whole reports of scenarios with traffic or speeds.
import ./parser
import ./report

fn report_of(input: Str) -> Text {
  (scenario, names) = parser.parse(input)
  report.run(scenario, names)
}

test "a group catches up on what was written before its first assignment" {
  input = """
    topic orders 2
    consumer ann orders
    network delay 10ms
    at 0s traffic orders 4/s
    at 0s join ann
    at 3s traffic orders 0/s
    end 5s
    """

  expect report_of(input) == """
    Seed 1. The network starts with loss 0%, duplicates 0%, delay 10ms..10ms.

    Timeline
        0.000s  * traffic to orders is now 4/s
        0.000s  * ann joins
        0.010s  coordinator admits ann
        0.500s  ASSIGNMENT 1, with 0 moves
                  ann  +orders/0 +orders/1
        0.510s  coordinator grants to ann: orders/0 at #0, orders/1 at #0
        0.520s  ann starts reading: orders/0 at #0, orders/1 at #0
        3.000s  * traffic to orders is now 0/s

    Pauses
      none

    Reread messages
      none

    Backlog
      partition  written  unread  peak      at  cleared  longest wait
      orders/0        12       0     3  0.500s   0.900s        0.600s
      orders/1        12       0     3  0.500s   0.900s        0.600s

    At the end, 5.000s
      partition  owner  reader  saved  first unread
      orders/0   ann    ann       #12           #12
      orders/1   ann    ann       #12           #12

    Totals
      1 assignment, 0 moves, 0 pauses
      24 messages read, 0 rereads
      24 messages written, 0 unread, longest wait 0.600s
      20 packets sent, 0 lost, 0 duplicated

    """
}

test "a single message, and a partition with none" {
  output = report_of("topic t 2\nat 0s traffic t/1 1/s\nend 1s")
  expect output.contains("  t/0              0       0     0       -        -        0.000s\n")
  expect output.contains("  t/1              1       1     1  0.000s    never        1.000s\n")
  expect output.contains("  1 message written, 1 unread, longest wait 1.000s\n")
}

test "unread messages cost nothing, even if there are more than an Int can count" {
  output = report_of("""
    topic t 100
    heartbeat 100000000000s
    timeout 200000000000s
    at 0s traffic t 100000/s
    end 1000000000000s
    """)

  total = "10,000,000,000,000,000,000"
  expect output.contains("  999999999999.999s    never  1000000000000.000s\n")
  expect output.contains(
    "  {total} messages written, {total} unread, longest wait 1000000000000.000s\n"
  )
}

test "one consumer falls behind, and a second clears the backlog" {
  input = """
    topic orders 4
    consumer ann orders
    consumer bob orders
    network delay 10ms
    at 0s traffic orders 10/s
    at 0s speed ann bob 30/s
    at 0s join ann
    at 10s join bob
    end 25s
    """

  expect report_of(input) == """
    Seed 1. The network starts with loss 0%, duplicates 0%, delay 10ms..10ms.

    Timeline
        0.000s  * traffic to orders is now 10/s
        0.000s  * ann now reads 30/s
        0.000s  * bob now reads 30/s
        0.000s  * ann joins
        0.010s  coordinator admits ann
        0.500s  ASSIGNMENT 1, with 0 moves
                  ann  +orders/0 +orders/1 +orders/2 +orders/3
        0.510s  coordinator grants to ann: orders/0 at #0, orders/1 at #0, orders/2 at #0, orders/3 at #0
        0.520s  ann starts reading: orders/0 at #0, orders/1 at #0, orders/2 at #0, orders/3 at #0
       10.000s  * bob joins
       10.010s  coordinator admits bob
       10.500s  ASSIGNMENT 2, with 2 moves
                  ann  orders/0 orders/1
                  bob  +orders/2 +orders/3
       10.500s  coordinator withdraws from ann: orders/2, orders/3
       10.520s  ann releases: orders/2 at #75, orders/3 at #75
       11.010s  coordinator grants to bob: orders/2 at #75, orders/3 at #75
       11.020s  bob starts reading: orders/2 at #75, orders/3 at #75

    Pauses
      partition     from     for  because          next reader
      orders/2   10.520s  0.500s  ann released it  bob
      orders/3   10.520s  0.500s  ann released it  bob

    Reread messages
      none

    Backlog
      partition  written  unread  peak       at  cleared  longest wait
      orders/0       250       0    31  10.500s  16.466s        3.033s
      orders/1       250       0    31  10.400s  16.566s        3.066s
      orders/2       250       0    36  11.000s  17.966s        3.533s
      orders/3       250       0    36  11.000s  18.066s        3.566s

    At the end, 25.000s
      partition  owner  reader  saved  first unread
      orders/0   ann    ann      #246          #250
      orders/1   ann    ann      #245          #250
      orders/2   bob    bob      #246          #250
      orders/3   bob    bob      #245          #250

    Totals
      2 assignments, 2 moves, 2 pauses
      1,000 messages read, 0 rereads
      1,000 messages written, 0 unread, longest wait 3.566s
      162 packets sent, 0 lost, 0 duplicated

    """
}
