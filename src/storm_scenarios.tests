// Makes the random scenarios for storms.tests. Each has a storm, and then a calm.
import random
import ./ids { ConsumerId }
import ./network { Conditions, Delay }
import ./protocol { Timing }
import ./roster { Roster }
import ./scenario { Action, Names, Scenario, Step, Verb }

// A small group fights over each partition, and a large one has long chains of moves.
pub table Scale | consumers: Size | topics: Size | most_partitions: Size | interest: F64 {
  small         | 4               | 3            | 8                     | 0.7
  large         | 16              | 8            | 60                    | 0.3
}

pub fn up_to(count: Size) -> List<Size> { List.filled_by(count, index => index) }

// The storm is over by `calm_from`. The wait after it outlasts the slowest packet and a timeout.
const calm_from = 20s
pub const settled_from = 32s

fn random_conditions(edit rng: random.Rng) -> Conditions {
  most = [0ms, 30ms, 400ms, 2s, 6s][rng.below(5)]
  Conditions {
    loss: [0, 10, 40, 80][rng.below(4)],
    duplicates: [0, 30][rng.below(2)],
    delay: Delay { least: 0s, most },
  }
}

// Times fall on a coarse grid, so that steps, heartbeats and deadlines often tie.
fn random_script(edit rng: random.Rng, consumers: [ConsumerId]) -> List<Step> {
  var script = List<Step>(), time = 0s, running = Set<ConsumerId>()
  while time < calm_from {
    id = rng.below(consumers.size)
    verbs: List<Verb> = if running.has(id) { [:leave, :crash, :cut, :heal, :heal] } else { [:join] }
    verb = verbs[rng.below(verbs.size)]
    if verb is :join { running.add(id) }
    if verb is :leave | :crash { running.swap_remove(id) }
    script.push(Step { time, action: :consumer(verb, id) })
    if rng.chance(0.1) {
      script.push(Step { time, action: :network(random_conditions(edit rng)) })
    }

    // Each consumer acts about as often, however many there are.
    if rng.below(consumers.size) < 4 { time += [0s, 100ms, 500ms, 1s, 3s][rng.below(5)] }
  }

  then_calm(script, consumers)
}

// Twice, the whole group goes, each in its own way. Most come back together, and the rest come a
// little later, or sit that round out.
fn outage_script(edit rng: random.Rng, consumers: [ConsumerId]) -> List<Step> {
  var script = List<Step>()
  for id in consumers {
    var way_back: Verb = :join
    for start in [0s, 8s, 16s] {
      if rng.chance(0.25) { continue }
      arrival = start + [0s, 0s, 0s, 1s][rng.below(4)]
      script.push(Step { time: arrival, action: :consumer(way_back, id) })
      if start == 16s { break }

      way_out = [Verb.leave, Verb.crash, Verb.cut][rng.below(3)]
      departure = start + [3s, 3s, 3500ms, 4s][rng.below(4)]
      script.push(Step { time: departure, action: :consumer(way_out, id) })
      way_back = if way_out is :cut { :heal } else { :join }
    }
  }

  then_calm(script.sorted_by(step => step.time), consumers)
}

fn then_calm(take script: List<Step>, consumers: [ConsumerId]) -> List<Step> {
  script.push(Step { time: calm_from, action: :network(Conditions {}) })
  for id in consumers {
    script.push(Step { time: calm_from, action: :consumer(:heal, id) })
  }

  script
}

pub fn random_scenario(seed: Int, scale: Scale) -> Scenario {
  var rng = random.new(seed)
  consumers = up_to(scale.consumers)
  topics = up_to(scale.topics)
  Scenario {
    roster: Roster {
      topic_count: topics.size,
      topic_of: List.filled_by(rng.between(1, scale.most_partitions), _ => rng.below(topics.size)),
      subscriptions: consumers.map(_ => topics.filter(_ => rng.chance(scale.interest))),
    },
    timing: Timing { heartbeat: [200ms, 500ms][rng.below(2)], pace: 200ms },
    starting_timeout: [1s, 3s][rng.below(2)],
    conditions: random_conditions(edit rng),
    seed,
    script: random_script(edit rng, consumers),
    end: settled_from + 3s,
  }
}

pub fn outage_scenario(seed: Int, scale: Scale) -> Scenario {
  var rng = random.new(seed + 1)
  Scenario {
    ..random_scenario(seed, scale),
    script: outage_script(edit rng, up_to(scale.consumers)),
  }
}

// Mixes traffic and speeds into the script, often at the same time as its other steps.
pub fn with_traffic_and_speeds(scenario: Scenario) -> Scenario {
  var rng = random.new(scenario.seed + 2), script = List<Step>()
  roster = scenario.roster
  for _ in 0..rng.between(1, 20) {
    rate = [0, 1, 3, 10, 70, 1500][rng.below(6)]
    speed = [1, 7, 30, 300, 1000][rng.below(5)]
    actions: List<Action> = [
      :traffic(:topic(rng.below(roster.topic_count)), rate),
      :traffic(:partition(rng.below(roster.topic_of.size)), rate),
      :speed(rng.below(roster.subscriptions.size), speed),
    ]

    times = [0s, scenario.script[rng.below(scenario.script.size)].time, rng.below(20_000) * 1ms]
    script.push(Step { time: times[rng.below(3)], action: actions[rng.below(3)] })
  }

  half = script.size / 2
  mixed = script[..half] + scenario.script + script[half..]
  Scenario { ..scenario, script: mixed.sorted_by(step => step.time) }
}

// Raises and lowers the timeout, often at the same time as other steps, and puts it back for the
// calm.
pub fn with_timeouts(scenario: Scenario) -> Scenario {
  var rng = random.new(scenario.seed + 3), script = copy scenario.script
  for _ in 0..rng.between(1, 20) {
    times = [scenario.script[rng.below(scenario.script.size)].time, rng.below(200) * 100ms]
    timeout = [501ms, 1s, 3s, 8s][rng.below(4)]
    script.push(Step { time: times[rng.below(2)], action: :timeout(timeout) })
  }

  script.push(Step { time: calm_from, action: :timeout(scenario.starting_timeout) })
  Scenario { ..scenario, script: script.sorted_by(step => step.time) }
}

// Each consumer that leaves first leaves and joins again, in the same millisecond.
pub fn with_rejoins(scenario: Scenario) -> Scenario {
  var script = List<Step>()
  for step in scenario.script {
    if step.action is :consumer(:leave, id) {
      script.extend([step, Step { ..step, action: :consumer(:join, id) }])
    }

    script.push(step)
  }

  Scenario { ..scenario, script }
}

pub fn names_for(roster: Roster) -> Names {
  Names {
    topics: List.filled_by(roster.topic_count, topic => "t{topic}"),
    consumers: List.filled_by(roster.subscriptions.size, id => "c{id}"),
  }
}
