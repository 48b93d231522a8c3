import ./events { PartitionEvent }
import ./roster { Roster }
import ./scenario { Names }

fn new_timeline() -> Timeline {
  roster = Roster { topic_count: 2, topic_of: [0, 0, 0, 1], subscriptions: [[0], [0], [0]] }
  Timeline(Labels(roster, Names { topics: ["t", "u"], consumers: ["ann", "bob", "cy"] }))
}

test "an assignment marks what's new to each member, and who is unchanged" {
  var timeline = new_timeline()
  timeline.add(5ms, :assigned(Assignment { members: [0, 1], owners: [0, 0, 1, none] }))
  timeline.add(61s, :assigned(Assignment { members: [0, 1, 2], owners: [0, 2, 1, none] }))
  expect timeline.text().lines() == [
    "    0.005s  ASSIGNMENT 1, with 0 moves",
    "              ann       +t/0 +t/1",
    "              bob       +t/2",
    "              (nobody)  u/0",
    "   61.000s  ASSIGNMENT 2, with 1 move",
    "              ann       t/0",
    "              bob       t/2 (unchanged)",
    "              cy        +t/1",
    "              (nobody)  u/0",
  ]
}

test "only what one node does at one time shares a line" {
  var timeline = new_timeline()
  for (now, consumer, partition) in [(1s, 0, 0), (1s, 0, 1), (1s, 1, 2), (2s, 1, 3)] {
    timeline.add(now, :partition(PartitionEvent {
      kind: :started,
      partition,
      consumer,
      position: 7,
    }))
  }

  expect timeline.text().lines() == [
    "    1.000s  ann starts reading: t/0 at #7, t/1 at #7",
    "    1.000s  bob starts reading: t/2 at #7",
    "    2.000s  bob starts reading: u/0 at #7",
  ]
}

test "a traffic step names its topic or its partition" {
  var timeline = new_timeline()
  timeline.add(1s, :scripted(:traffic(:topic(1), 100_000)))
  timeline.add(1s, :scripted(:traffic(:partition(1), 0)))
  expect timeline.text().lines()
    == ["    1.000s  * traffic to u is now 100,000/s", "    1.000s  * traffic to t/1 is now 0/s"]
}
