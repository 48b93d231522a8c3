// Whole reports of scenarios with traffic or speeds.
import ./parser
import ./report

fn report_of(input: Str) -> Text {
  (scenario, names) = parser.parse(input)
  report.run(scenario, names)
}

test "a group catches up on what was written before its first assignment" {
  input = """
    topic orders 2
    consumer ann orders
    network delay 10ms
    at 0s traffic orders 4/s
    at 0s join ann
    at 3s traffic orders 0/s
    end 5s
    """

  expect report_of(input) == """
    Seed 1. The network starts with loss 0%, duplicates 0%, delay 10ms..10ms.

    Timeline
        0.000s  * traffic to orders is now 4/s
        0.000s  * ann joins
        0.010s  coordinator admits ann
        0.500s  ASSIGNMENT 1, with 0 moves
                  ann  +orders/0 +orders/1
        0.510s  coordinator grants to ann: orders/0 at #0, orders/1 at #0
        0.520s  ann starts reading: orders/0 at #0, orders/1 at #0
        3.000s  * traffic to orders is now 0/s

    Pauses
      none

    Reread messages
      none

    Backlog
      partition  written  unread  peak      at  cleared  longest wait
      orders/0        12       0     3  0.500s   0.900s        0.600s
      orders/1        12       0     3  0.500s   0.900s        0.600s

    At the end, 5.000s
      partition  owner  reader  saved  first unread
      orders/0   ann    ann       #12           #12
      orders/1   ann    ann       #12           #12

    Totals
      1 assignment, 0 moves, 0 pauses
      24 messages read, 0 rereads
      24 messages written, 0 unread, longest wait 0.600s
      20 packets sent, 0 lost, 0 duplicated

    """
}

test "a single message, and a partition with none" {
  output = report_of("topic t 2\nat 0s traffic t/1 1/s\nend 1s")
  expect output.contains("  t/0              0       0     0       -        -        0.000s\n")
  expect output.contains("  t/1              1       1     1  0.000s    never        1.000s\n")
  expect output.contains("  1 message written, 1 unread, longest wait 1.000s\n")
}

test "unread messages cost nothing, even if there are more than an Int can count" {
  output = report_of("""
    topic t 100
    heartbeat 100000000000s
    timeout 200000000000s
    at 0s traffic t 100000/s
    end 1000000000000s
    """)

  total = "10,000,000,000,000,000,000"
  expect output.contains("  999999999999.999s    never  1000000000000.000s\n")
  expect output.contains(
    "  {total} messages written, {total} unread, longest wait 1000000000000.000s\n"
  )
}
