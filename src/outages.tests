// Who gets a partition after a time when no member could read it, and whether that's a move.
import ./runs { report_of }

// Returns the timeline from its last assignment on, and then the line that totals the moves.
fn last_rebalance(input: Str) -> Text {
  output = report_of(input)
  lines = output.lines()
  start = lines.find_last_where(line => line.contains("ASSIGNMENT")) else panic("there's a plan")
  end = lines.find("Pauses") else panic("every section has its title")
  totals = lines.find("Totals") else panic("every section has its title")
  "{lines[start..end].join("\n")}\n{lines[totals + 1]}"
}

test "after an outage, each member gets its own partitions back, at their saved positions" {
  input = """
    topic orders 4
    consumer ann orders
    consumer bob orders
    network delay 10ms
    at 0s join bob
    at 2s join ann
    at 5s cut ann bob
    at 10s heal ann bob
    end 12s
    """

  expect report_of(input) == """
    Seed 1. The network starts with loss 0%, duplicates 0%, delay 10ms..10ms.

    Timeline
        0.000s  * bob joins
        0.010s  coordinator admits bob
        0.500s  ASSIGNMENT 1, with 0 moves
                  bob  +orders/0 +orders/1 +orders/2 +orders/3
        0.510s  coordinator grants to bob: orders/0 at #0, orders/1 at #0, orders/2 at #0, orders/3 at #0
        0.520s  bob starts reading: orders/0 at #0, orders/1 at #0, orders/2 at #0, orders/3 at #0
        2.000s  * ann joins
        2.010s  coordinator admits ann
        2.500s  ASSIGNMENT 2, with 2 moves
                  ann  +orders/2 +orders/3
                  bob  orders/0 orders/1
        2.500s  coordinator withdraws from bob: orders/2, orders/3
        2.520s  bob releases: orders/2 at #20, orders/3 at #20
        3.010s  coordinator grants to ann: orders/2 at #20, orders/3 at #20
        3.020s  ann starts reading: orders/2 at #20, orders/3 at #20
        5.000s  * ann is cut off
        5.000s  * bob is cut off
        7.500s  ann runs out of lease and stops: orders/2 at #64, orders/3 at #64
        7.520s  bob runs out of lease and stops: orders/0 at #70, orders/1 at #70
        8.000s  coordinator drops ann, who has gone silent
        8.000s  coordinator drops bob, who has gone silent
        8.000s  ASSIGNMENT 3, with 0 moves
                  (nobody)  orders/0 orders/1 orders/2 orders/3
       10.000s  * ann is reconnected
       10.000s  * bob is reconnected
       10.010s  coordinator refuses to save for former owner ann: orders/2 at #64, orders/3 at #64
       10.030s  coordinator refuses to save for former owner bob: orders/0 at #70, orders/1 at #70
       10.510s  coordinator admits ann
       10.530s  coordinator admits bob
       11.000s  ASSIGNMENT 4, with 0 moves
                  ann  +orders/2 +orders/3
                  bob  +orders/0 +orders/1
       11.010s  coordinator grants to ann: orders/2 at #35, orders/3 at #35
       11.020s  ann starts reading: orders/2 at #35, orders/3 at #35
       11.030s  coordinator grants to bob: orders/0 at #40, orders/1 at #40
       11.040s  bob starts reading: orders/0 at #40, orders/1 at #40

    Pauses
      partition    from     for  because               next reader
      orders/2   2.520s  0.500s  bob released it       ann
      orders/3   2.520s  0.500s  bob released it       ann
      orders/2   7.500s  3.520s  ann ran out of lease  ann
      orders/3   7.500s  3.520s  ann ran out of lease  ann
      orders/0   7.520s  3.520s  bob ran out of lease  bob
      orders/1   7.520s  3.520s  bob ran out of lease  bob

    Reread messages
      partition     from  by   messages
      orders/2   11.100s  ann  #35 to #43
      orders/3   11.100s  ann  #35 to #43
      orders/0   11.100s  bob  #40 to #48
      orders/1   11.100s  bob  #40 to #48

    At the end, 12.000s
      partition  owner  reader  saved  first unread
      orders/0   bob    bob       #45           #70
      orders/1   bob    bob       #45           #70
      orders/2   ann    ann       #40           #64
      orders/3   ann    ann       #40           #64

    Totals
      4 assignments, 2 moves, 6 pauses
      268 messages read, 36 rereads
      70 packets sent, 20 lost, 0 duplicated

    """
}

test "an assignment that led to no grant doesn't change the last owner" {
  input = """
    topic orders 4
    consumer ann orders
    consumer bob orders
    network delay 10ms
    at 0s join bob
    at 2s join ann
    at 5s cut ann
    at 6s cut bob
    at 10s heal ann bob
    end 12s
    """

  expect last_rebalance(input) == """
       11.000s  ASSIGNMENT 5, with 0 moves
                  ann  +orders/2 +orders/3
                  bob  +orders/0 +orders/1
       11.010s  coordinator grants to ann: orders/2 at #35, orders/3 at #35
       11.020s  ann starts reading: orders/2 at #35, orders/3 at #35
       11.030s  coordinator grants to bob: orders/0 at #50, orders/1 at #50
       11.040s  bob starts reading: orders/0 at #50, orders/1 at #50

      5 assignments, 4 moves, 6 pauses
    """
}

test "an owner that can't have all its partitions back gets the lowest-numbered" {
  input = """
    topic orders 3
    consumer ann orders
    consumer bob orders
    consumer cy orders
    network delay 10ms
    at 0s join cy
    at 1s join bob
    at 3s leave bob cy
    at 4s join ann bob cy
    end 5s
    """

  expect last_rebalance(input) == """
        4.500s  ASSIGNMENT 4, with 1 move
                  ann  +orders/1
                  bob  +orders/2
                  cy   +orders/0
        4.510s  coordinator grants to ann: orders/1 at #24
        4.510s  coordinator grants to bob: orders/2 at #19
        4.510s  coordinator grants to cy: orders/0 at #24
        4.520s  ann starts reading: orders/1 at #24
        4.520s  bob starts reading: orders/2 at #19
        4.520s  cy starts reading: orders/0 at #24

      4 assignments, 2 moves, 4 pauses
    """
}

test "a partition moves even if its last owner is gone, unless it has never had one" {
  input = """
    topic orders 2
    topic audit 1
    consumer ann orders
    consumer bob orders audit
    network delay 10ms
    at 0s join ann
    at 2s leave ann
    at 3s join bob
    end 4s
    """

  expect last_rebalance(input) == """
        3.500s  ASSIGNMENT 3, with 2 moves
                  bob  +orders/0 +orders/1 +audit/0
        3.510s  coordinator grants to bob: orders/0 at #14, orders/1 at #14, audit/0 at #0
        3.520s  bob starts reading: orders/0 at #14, orders/1 at #14, audit/0 at #0

      3 assignments, 2 moves, 2 pauses
    """
}

test "an even load comes before giving partitions back" {
  input = """
    topic audit 2
    topic orders 2
    consumer ann audit orders
    consumer bob audit
    network delay 10ms
    at 0s join ann
    at 2s leave ann
    at 3s join ann bob
    end 4s
    """

  expect last_rebalance(input) == """
        3.500s  ASSIGNMENT 3, with 2 moves
                  ann  +orders/0 +orders/1
                  bob  +audit/0 +audit/1
        3.510s  coordinator grants to ann: orders/0 at #14, orders/1 at #14
        3.510s  coordinator grants to bob: audit/0 at #14, audit/1 at #14
        3.520s  ann starts reading: orders/0 at #14, orders/1 at #14
        3.520s  bob starts reading: audit/0 at #14, audit/1 at #14

      3 assignments, 2 moves, 4 pauses
    """
}

test "a topic's readers get their partitions back while the rest of the group carries on" {
  input = """
    topic orders 2
    topic audit 1
    consumer ann orders
    consumer bob orders
    consumer cy audit
    network delay 10ms
    at 0s join bob cy
    at 1s join ann
    at 3s leave ann bob
    at 4s join ann bob
    end 5s
    """

  expect last_rebalance(input) == """
        4.500s  ASSIGNMENT 4, with 0 moves
                  ann  +orders/1
                  bob  +orders/0
                  cy   audit/0 (unchanged)
        4.510s  coordinator grants to ann: orders/1 at #19
        4.510s  coordinator grants to bob: orders/0 at #24
        4.520s  ann starts reading: orders/1 at #19
        4.520s  bob starts reading: orders/0 at #24

      4 assignments, 1 move, 3 pauses
    """
}
