// These tests run the real main on a simulated machine.
import server/scenarios { CommandResult, run_command, start_command }

const crash = """
  topic orders 3
  topic audits 1
  consumer ann orders
  consumer bob orders
  network delay 10ms
  at 0s join ann
  at 2s join bob
  at 4350ms crash bob
  end 10s
  """

fn with_tool(scene: fn()) {
  lossy = crash.replace("delay 10ms", "loss 30%")
  scenarios.run(main, autostart: false, files: [("crash", crash), ("lossy", lossy)], scene)
}

// Worked out by hand from the timings: a heartbeat every 500ms, which takes 10ms each way, a
// timeout of 3s, and a message every 100ms.
const crash_report = """
  Seed 1. The network starts with loss 0%, duplicates 0%, delay 10ms..10ms.

  Timeline
      0.000s  * ann joins
      0.010s  coordinator admits ann
      0.500s  ASSIGNMENT 1, with 0 moves
                ann       +orders/0 +orders/1 +orders/2
                (nobody)  audits/0
      0.510s  coordinator grants to ann: orders/0 at #0, orders/1 at #0, orders/2 at #0
      0.520s  ann starts reading: orders/0 at #0, orders/1 at #0, orders/2 at #0
      2.000s  * bob joins
      2.010s  coordinator admits bob
      2.500s  ASSIGNMENT 2, with 1 move
                ann       orders/0 orders/1
                bob       +orders/2
                (nobody)  audits/0
      2.500s  coordinator withdraws from ann: orders/2
      2.520s  ann releases: orders/2 at #20
      3.010s  coordinator grants to bob: orders/2 at #20
      3.020s  bob starts reading: orders/2 at #20
      4.350s  * bob crashes
      4.350s  bob stops reading: orders/2 at #33
      7.500s  coordinator drops bob, who has gone silent
      7.500s  ASSIGNMENT 3, with 1 move
                ann       orders/0 orders/1 +orders/2
                (nobody)  audits/0
      7.530s  coordinator grants to ann: orders/2 at #30
      7.540s  ann starts reading: orders/2 at #30

  Pauses
    partition    from     for  because          next reader
    orders/2   2.520s  0.500s  ann released it  bob
    orders/2   4.350s  3.190s  bob crashed      ann

  Reread messages
    partition    from  by   messages
    orders/2   7.600s  ann  #30 to #32

  At the end, 10.000s
    partition  owner     reader    saved  first unread
    orders/0   ann       ann         #90           #94
    orders/1   ann       ann         #90           #94
    orders/2   ann       ann         #50           #54
    audits/0   (nobody)  (nobody)     #0            #0

  Totals
    3 assignments, 2 moves, 2 pauses
    242 messages read, 3 rereads
    52 packets sent, 0 lost, 0 duplicated

  """

test "the report of a join and a crash, from a file or standard input" with scenarios {
  with_tool(() => {
    expect run_command("crash") == CommandResult { stdout: crash_report }
    expect run_command("", input: crash) == CommandResult { stdout: crash_report }
  })
}

test "a seed repeats a run, and another changes it" with scenarios {
  with_tool(() => {
    first = run_command("lossy").stdout
    expect run_command("lossy --seed 1").stdout == first
    expect run_command("lossy --seed 2").stdout.lines()[1..] != first.lines()[1..]
  })
}

test "--seed replaces the scenario's seed, and a spare member waits idle" with scenarios {
  spare = """
    # One partition, so bob waits.
    topic o 1
    consumer ann o
    consumer bob o
    network duplicates 100% delay 0ms
    heartbeat 200ms
    timeout 1s
    pace 50ms
    seed 3
    at 0s join ann bob
    at 1.1s crash ann
    end 3s
    """

  expected = """
    Seed 9. The network starts with loss 0%, duplicates 100%, delay 0ms..0ms.

    Timeline
        0.000s  * ann joins
        0.000s  * bob joins
        0.000s  coordinator admits ann
        0.000s  coordinator admits bob
        0.200s  ASSIGNMENT 1, with 0 moves
                  ann  +o/0
                  bob  (idle)
        0.400s  coordinator grants to ann: o/0 at #0
        0.400s  ann starts reading: o/0 at #0
        1.100s  * ann crashes
        1.100s  ann stops reading: o/0 at #13
        2.000s  coordinator drops ann, who has gone silent
        2.000s  ASSIGNMENT 2, with 1 move
                  bob  +o/0
        2.200s  coordinator grants to bob: o/0 at #12
        2.200s  bob starts reading: o/0 at #12

    Pauses
      partition    from     for  because      next reader
      o/0        1.100s  1.100s  ann crashed  bob

    Reread messages
      partition    from  by   messages
      o/0        2.250s  bob  #12

    At the end, 3.000s
      partition  owner  reader  saved  first unread
      o/0        bob    bob       #24           #27

    Totals
      2 assignments, 1 move, 1 pause
      27 messages read, 1 reread
      42 packets sent, 0 lost, 42 duplicated

    """

  scenarios.run(main, autostart: false, files: [("spare.txt", spare)], () => {
    expect run_command("spare.txt --seed 9") == CommandResult { stdout: expected }
  })
}

test "on a network that loses everything, nothing is read" with scenarios {
  with_tool(() => {
    output = run_command("", input: crash.replace("delay 10ms", "loss 100%")).stdout
    expect output.contains("0 assignments, 0 moves, 0 pauses\n  0 messages read, 0 rereads\n")
  })
}

test "a partition that nobody takes over is paused to the end" with scenarios {
  with_tool(() => {
    output = run_command("", input: crash.replace("crash bob", "leave ann bob")).stdout
    expect output.contains("  orders/0   4.350s  to the end  ann left         (nobody)\n")
    expect output.contains("Reread messages\n  none\n")
  })
}

test "the report of a quick restart, and then a cut that outlasts the timeout" with scenarios {
  input = """
    topic t 1
    consumer ann t
    consumer bob t
    network delay 10ms
    at 0s join ann bob
    at 1150ms crash ann
    at 1500ms join ann
    at 2250ms cut ann
    at 8s heal ann
    at 9s network loss 5%
    end 10s
    """

  with_tool(() => {
    lines = run_command("", input: input).stdout.lines().map(line => line.words().list().join(" "))
    for expected in [
      "bob (idle)",
      "1.510s coordinator sees that ann has restarted",
      "2.250s * ann is cut off",
      "5.000s ann runs out of lease and stops: t/0 at #39",
      "8.000s * ann is reconnected",
      "8.010s coordinator refuses to save for former owner ann: t/0 at #39",
      "9.000s * the network now has loss 5%, duplicates 0%, delay 5ms..20ms",
      "t/0 5.000s 0.520s ann ran out of lease bob",
      "t/0 1.600s ann #5",
      "t/0 5.600s bob #10 to #38",
    ] {
      expect lines.has(expected)
    }
  })
}

test "each exit code" with scenarios {
  with_tool(() => {
    expect run_command("", input: "\nat 1s join ann") == CommandResult {
      exit_code: 1,
      stderr: "rebalance: line 2: no consumer named 'ann' is listed above\n",
    }

    expect run_command("", input: "") == CommandResult {
      exit_code: 1,
      stderr: "rebalance: the scenario needs an end, such as: end 30s\n",
    }

    expect run_command("x")
      == CommandResult { exit_code: 2, stderr: "rebalance: \"x\": no such file or folder\n" }
    expect run_command("crash --seed many").exit_code == 2
    expect run_command("--help").stdout.contains("usage")
  })
}

test "the topic that takes the partitions past 100,000 is a mistake" with scenarios {
  with_tool(() => {
    message = "a scenario can have at most 100,000 partitions, of all its topics together\n"
    input = "topic orders 60000\ntopic audit 40000\ntopic refunds 1\nconsumer ann orders\nend 1s\n"
    expect run_command("", input: input)
      == CommandResult { exit_code: 1, stderr: "rebalance: line 3: {message}" }

    mistyped = "topic orders 6000000000\nconsumer ann orders\nat 0s join ann\nend 1s\n"
    expect run_command("", input: mistyped)
      == CommandResult { exit_code: 1, stderr: "rebalance: line 1: {message}" }
  })
}

test "an unknown partition or a bad rate is a mistake on its line" with scenarios {
  with_tool(() => {
    start = "topic orders 2\nconsumer ann orders\nat 0s join ann\n"
    expect run_command("", input: "{start}at 1s traffic orders/2 10/s\nend 5s\n") == CommandResult {
      exit_code: 1,
      stderr: "rebalance: line 4: no topic or partition named 'orders/2' is listed above\n",
    }

    input = "{start}at 1s traffic orders 0/s\nat 1s speed ann 0/s\nend 5s\n"
    expect run_command("", input: input) == CommandResult {
      exit_code: 1,
      stderr: "rebalance: line 5: '0/s' isn't a whole rate from 1/s to 1000/s\n",
    }
  })
}

test "a timeout step that's too short is reported after a later line's mistake" with scenarios {
  input = """
    topic o 2
    consumer ann o
    consumer bob o
    at 0s join ann
    at 1s timeout 500ms
    at 2s join ann
    end 5s
    """

  with_tool(() => {
    expect run_command("", input: input)
      == CommandResult { exit_code: 1, stderr: "rebalance: line 6: ann is already running\n" }
  })
}

test "a reader that goes away ends the tool with 141" with scenarios {
  with_tool(() => {
    process = start_command("crash")
    process.close_output()
    expect process.wait_for_exit(1m) == 141
  })
}
