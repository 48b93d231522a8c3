import ./events { Kind, PartitionEvent }
import ./network { Conditions, Delay }
import ./roster { Roster }
import ./runs
import ./scenario { Step, Verb }

const ann = 0
const bob = 1

fn at(time: Time, verb: Verb, consumer: ConsumerId) -> Step {
  Step { time, action: :consumer(verb, consumer) }
}

// Runs two consumers of two partitions for 20s, with every packet taking 10ms. Returns when each
// consumer started and stopped, and at which position.
fn handovers(script: List<Step>) -> List<(Time, PartitionEvent)> {
  recording = runs.record(Scenario {
    roster: Roster { topic_count: 1, topic_of: [0, 0], subscriptions: [[0], [0]] },
    conditions: Conditions { delay: Delay { least: 10ms, most: 10ms } },
    script,
    end: 20s,
  })

  var found = List<(Time, PartitionEvent)>()
  for (time, event) in recording.events {
    if event is :partition(change) and change.kind is :started | :stopped(_) | :refused {
      found.push((time, change))
    }
  }

  found
}

fn did(
  time: Time,
  consumer: ConsumerId,
  kind: Kind,
  partition: Size,
  position: Size,
) -> (Time, PartitionEvent) {
  (time, PartitionEvent { kind, partition, consumer, position })
}

test "a join moves one partition, with nothing reread, and the other is never paused" {
  expect handovers([at(0s, :join, ann), at(2s, :join, bob)]) == [
    did(520ms, ann, :started, 0, 0),
    did(520ms, ann, :started, 1, 0),
    did(2520ms, ann, :stopped(:released), 1, 20),
    did(3020ms, bob, :started, 1, 20),
  ]
}

test "after a crash, the new owner starts at the last saved position" {
  expect handovers([at(0s, :join, ann), at(0s, :join, bob), at(2350ms, :crash, bob)])[2..]
    == [did(2350ms, bob, :stopped(:crashed), 1, 18), did(5520ms, ann, :started, 1, 15)]
}

test "a consumer that's cut off stops first, and is refused when it comes back" {
  script = [at(0s, :join, ann), at(0s, :join, bob), at(2350ms, :cut, bob), at(8s, :heal, bob)]
  expect handovers(script)[2..5] == [
    did(5s, bob, :stopped(:lease_ended), 1, 44),
    did(5520ms, ann, :started, 1, 15),
    did(8010ms, bob, :refused, 1, 44),
  ]
}

test "a consumer that leaves saves its exact position, and needs no timeout" {
  expect handovers([at(0s, :join, ann), at(0s, :join, bob), at(2350ms, :leave, bob)])[2..]
    == [did(2350ms, bob, :stopped(:left), 1, 18), did(2520ms, ann, :started, 1, 18)]
}

fn delay_from(time: Time, delay: Duration) -> Step {
  Step { time, action: :network(Conditions { delay: Delay { least: delay, most: delay } }) }
}

test "a late heartbeat that shows no reply since the drop, and no restart, stops nobody" {
  // The heartbeats that are sent at 2.5s arrive at 8.5s.
  script = [
    at(0s, :join, ann),
    at(0s, :join, bob),
    delay_from(2100ms, 6s),
    delay_from(2600ms, 10ms),
    at(2600ms, :crash, bob),
  ]

  expect handovers(script)[2..] == [
    did(2600ms, bob, :stopped(:crashed), 1, 20),
    did(5520ms, ann, :started, 1, 15),
    did(8500ms, bob, :refused, 1, 20),
  ]
}

test "a consumer that leaves and joins at the same time carries on from its exact position" {
  script = [at(0s, :join, ann), at(0s, :join, bob), at(2350ms, :leave, bob), at(2350ms, :join, bob)]
  expect handovers(script)[2..]
    == [did(2350ms, bob, :stopped(:left), 1, 18), did(2370ms, bob, :started, 1, 18)]
}
