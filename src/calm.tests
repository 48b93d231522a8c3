// The storms allow a pause or a reread at any time, since a bad network can cause one. These check
// that on a network which loses nothing, only the script does.
import random
import ./network { Conditions, Delay }
import ./protocol { Timing }
import ./roster { Roster }
import ./runs
import ./scenario { Scenario, Step, Verb }

const consumer_count = 3

// Consumers come and go, often at the same time, and each stops in one of the given ways. The
// timeout is the shortest that outlasts a heartbeat and its slowest round trip.
fn random_scenario(edit rng: random.Rng, delay: Delay, stops: [Verb]) -> Scenario {
  heartbeat = [50ms, 200ms, 500ms][rng.below(3)]
  var script = List<Step>(), time = 0s, running = Set<Size>()
  for _ in 0..20 {
    id = rng.below(consumer_count)
    verb: Verb = if running.swap_remove(id) { stops[rng.below(stops.size)] } else { :join }
    if verb is :join { running.add(id) }
    script.push(Step { time, action: :consumer(verb, id) })
    time += [0s, 0s, 1ms, 330ms, 2s][rng.below(5)]
  }

  Scenario {
    roster: Roster {
      topic_count: 1,
      topic_of: List.filled(5, 0),
      subscriptions: List.filled(consumer_count, [0]),
    },
    timing: Timing { heartbeat, pace: 70ms },
    starting_timeout: heartbeat + delay.most * 2 + 1ms,
    conditions: Conditions { duplicates: 30, delay },
    seed: rng.below(1000),
    script,
    end: time + 5s,
  }
}

fn random_delay(edit rng: random.Rng) -> Duration { [0ms, 10ms, 300ms][rng.below(3)] }

test "if nobody crashes and packets keep their order, each message is read once" (seed: u32) {
  var rng = random.new(seed)
  delay = random_delay(edit rng)
  scenario = random_scenario(edit rng, Delay { least: delay, most: delay }, [:leave])
  var next = List.filled(scenario.roster.topic_of.size, 0)
  for (_, event) in runs.record(scenario).events {
    if event is :partition(change) and change.kind is :consumed {
      expect change.position == next[change.partition]
      next[change.partition] += 1
    }
  }
}

test "if the timeout outlasts a round trip, no lease ends and only the crashed are dropped" (
  seed: u32,
) {
  var rng = random.new(seed)
  delay = Delay { least: 0s, most: random_delay(edit rng) }
  scenario = random_scenario(edit rng, delay, [:leave, :leave, :crash])
  var undropped_crashes = List.filled(consumer_count, 0)
  for (_, event) in runs.record(scenario).events {
    match event {
      :scripted(:consumer(:crash, id)) => undropped_crashes[id] += 1
      :membership(id, :expired) => {
        expect undropped_crashes[id] > 0
        undropped_crashes[id] -= 1
      }
      :partition(change) => expect change.kind != :stopped(:lease_ended)
      else => {}
    }
  }
}
