// Checks the rules in NOTES.md from outside, after every step of random runs on bad networks.
import random
import ./best_plan
import ./coordinator { Coordinator }
import ./events { Cause, Event, Kind, PartitionEvent }
import ./ids { ConsumerId }
import ./load_model
import ./network { Conditions, Delay }
import ./protocol { Stamp, Timing }
import ./report
import ./roster { Roster }
import ./runs { Recording }
import ./scenario { Action, Names, Scenario, Step, Verb }
import ./simulation { Simulation }

// A small group fights over each partition, and a large one has long chains of moves.
table Scale | consumers: Size | topics: Size | most_partitions: Size | interest: F64 {
  small     | 4               | 3            | 8                     | 0.7
  large     | 16              | 8            | 60                    | 0.3
}

fn up_to(count: Size) -> List<Size> { List.filled_by(count, index => index) }

// The storm is over by `calm_from`. The wait after it outlasts the slowest packet and a timeout.
const calm_from = 20s
const settled_from = 32s

fn random_conditions(edit rng: random.Rng) -> Conditions {
  most = [0ms, 30ms, 400ms, 2s, 6s][rng.below(5)]
  Conditions {
    loss: [0, 10, 40, 80][rng.below(4)],
    duplicates: [0, 30][rng.below(2)],
    delay: Delay { least: 0s, most },
  }
}

// Times fall on a coarse grid, so that steps, heartbeats and deadlines often tie.
fn random_script(edit rng: random.Rng, consumers: [ConsumerId]) -> List<Step> {
  var script = List<Step>(), time = 0s, running = Set<ConsumerId>()
  while time < calm_from {
    id = rng.below(consumers.size)
    verbs: List<Verb> = if running.has(id) { [:leave, :crash, :cut, :heal, :heal] } else { [:join] }
    verb = verbs[rng.below(verbs.size)]
    if verb is :join { running.add(id) }
    if verb is :leave | :crash { running.swap_remove(id) }
    script.push(Step { time, action: :consumer(verb, id) })
    if rng.chance(0.1) {
      script.push(Step { time, action: :network(random_conditions(edit rng)) })
    }

    // Each consumer acts about as often, however many there are.
    if rng.below(consumers.size) < 4 { time += [0s, 100ms, 500ms, 1s, 3s][rng.below(5)] }
  }

  then_calm(script, consumers)
}

// Twice, the whole group goes, each in its own way. Most come back together, and the rest come a
// little later, or sit that round out.
fn outage_script(edit rng: random.Rng, consumers: [ConsumerId]) -> List<Step> {
  var script = List<Step>()
  for id in consumers {
    var way_back: Verb = :join
    for start in [0s, 8s, 16s] {
      if rng.chance(0.25) { continue }
      arrival = start + [0s, 0s, 0s, 1s][rng.below(4)]
      script.push(Step { time: arrival, action: :consumer(way_back, id) })
      if start == 16s { break }

      way_out = [Verb.leave, Verb.crash, Verb.cut][rng.below(3)]
      departure = start + [3s, 3s, 3500ms, 4s][rng.below(4)]
      script.push(Step { time: departure, action: :consumer(way_out, id) })
      way_back = if way_out is :cut { :heal } else { :join }
    }
  }

  then_calm(script.sorted_by(step => step.time), consumers)
}

fn then_calm(take script: List<Step>, consumers: [ConsumerId]) -> List<Step> {
  script.push(Step { time: calm_from, action: :network(Conditions {}) })
  for id in consumers {
    script.push(Step { time: calm_from, action: :consumer(:heal, id) })
  }

  script
}

fn random_scenario(seed: Int, scale: Scale) -> Scenario {
  var rng = random.new(seed)
  consumers = up_to(scale.consumers)
  topics = up_to(scale.topics)
  Scenario {
    roster: Roster {
      topic_count: topics.size,
      topic_of: List.filled_by(rng.between(1, scale.most_partitions), _ => rng.below(topics.size)),
      subscriptions: consumers.map(_ => topics.filter(_ => rng.chance(scale.interest))),
    },
    timing: Timing {
      heartbeat: [200ms, 500ms][rng.below(2)],
      timeout: [1s, 3s][rng.below(2)],
      pace: 200ms,
    },
    conditions: random_conditions(edit rng),
    seed,
    script: random_script(edit rng, consumers),
    end: settled_from + 3s,
  }
}

fn outage_scenario(seed: Int, scale: Scale) -> Scenario {
  var rng = random.new(seed + 1)
  Scenario {
    ..random_scenario(seed, scale),
    script: outage_script(edit rng, up_to(scale.consumers)),
  }
}

// Mixes traffic and speeds into the script, often at the same time as its other steps.
fn with_load(scenario: Scenario) -> Scenario {
  var rng = random.new(scenario.seed + 2), script = List<Step>()
  roster = scenario.roster
  for _ in 0..rng.between(1, 20) {
    rate = [0, 1, 3, 10, 70, 1500][rng.below(6)]
    speed = [1, 7, 30, 300, 1000][rng.below(5)]
    actions: List<Action> = [
      :traffic(:topic(rng.below(roster.topic_count)), rate),
      :traffic(:partition(rng.below(roster.topic_of.size)), rate),
      :speed(rng.below(roster.subscriptions.size), speed),
    ]

    times = [0s, scenario.script[rng.below(scenario.script.size)].time, rng.below(20_000) * 1ms]
    script.push(Step { time: times[rng.below(3)], action: actions[rng.below(3)] })
  }

  half = script.size / 2
  mixed = script[..half] + scenario.script + script[half..]
  Scenario { ..scenario, script: mixed.sorted_by(step => step.time) }
}

// Raises and lowers the timeout, often at the same time as other steps, and puts it back for the
// calm.
fn with_timeouts(scenario: Scenario) -> Scenario {
  var rng = random.new(scenario.seed + 3), script = copy scenario.script
  for _ in 0..rng.between(1, 20) {
    times = [scenario.script[rng.below(scenario.script.size)].time, rng.below(200) * 100ms]
    timeout = [501ms, 1s, 3s, 8s][rng.below(4)]
    script.push(Step { time: times[rng.below(2)], action: :timeout(timeout) })
  }

  script.push(Step { time: calm_from, action: :timeout(scenario.timing.timeout) })
  Scenario { ..scenario, script: script.sorted_by(step => step.time) }
}

// What an onlooker knows about one partition.
type Watch {
  owner: ConsumerId? = none,
  last_granted_to: ConsumerId? = none,
  is_reassigned: Bool = false,  // Since the grant, some assignment has named another consumer.
  is_being_read: Bool = false,
  is_given_up: Bool = false,  // Since the grant, the owner has released it, left or crashed.
  reached: Int? = none,       // Where the present owner has got to, once it has begun.
  saved: Int = 0,
  read_up_to: Int = 0,
}

// Rule 4: the saved position only moves up, and only over what the present owner has read.
fn Watch.see_saved(edit self, position: Int) {
  if position == @saved { return }
  expect @owner is not none and @reached is some(reached) and @saved < position <= reached
  @saved = position
}

fn Watch.see(edit self, event: PartitionEvent, roster: Roster) {
  match event.kind {
    :granted => {
      expect roster.subscriptions[event.consumer].has(roster.topic_of[event.partition])  // Rule 1
      expect not @is_being_read                                                          // Rule 5
      @see_saved(event.position)
      @owner = event.consumer
      @last_granted_to = event.consumer
      @is_reassigned = false
      @is_given_up = false
      @reached = none
    }
    :started => {
      expect @owner == event.consumer and not @is_being_read  // Rule 5
      expect not @is_given_up  // Rule 5, since word of it may reach the coordinator at any time.
      expect event.position == (@reached else @saved)  // Rule 3
      @is_being_read = true
      @reached = event.position
    }
    :consumed => {
      expect @owner == event.consumer and @is_being_read                   // Rule 5
      expect event.position == @reached and event.position <= @read_up_to  // Rule 3
      @reached = event.position + 1
      @read_up_to = max(@read_up_to, event.position + 1)
    }
    :stopped(cause) => {
      expect @owner == event.consumer and @is_being_read
      expect cause != :released or @is_reassigned  // Rule 6
      @is_being_read = false
      @is_given_up = cause != :lease_ended
    }
    :withdrawn | :refused => {}
  }
}

// Rule 7. A more even load may need a chain of moves, so this follows every chain from each member.
fn expect_settled(scenario: Scenario, watches: [Watch]) {
  roster = scenario.roster
  consumers = up_to(roster.subscriptions.size)
  members = consumers.filter(id => {
    last = scenario.script.last_where(
      step => step.action is :consumer(:join | :leave | :crash, who) and who == id
    )
    last?.action == :consumer(:join, id)
  })

  for partition, watch in watches {
    expect watch.is_being_read
      == members.any(id => roster.subscriptions[id].has(roster.topic_of[partition]))
  }

  loads = consumers.map(id => watches.count(watch => watch.owner == id))
  for member in members {
    var chain: List<ConsumerId> = [member]
    for _ in members {
      for partition, watch in watches {
        if watch.owner is some(owner) and chain.has(owner) {
          for id in members {
            if roster.subscriptions[id].has(roster.topic_of[partition]) { chain.push_unique(id) }
          }
        }
      }
    }

    expect chain.all(id => loads[id] >= loads[member] - 1)
  }
}

// A new plan reports a withdrawal just where the last plan left a partition with its owner, and
// this one doesn't.
fn expect_withdrawals(coordinator: Coordinator, previous: [ConsumerId?], events: [Event]) {
  for partition, record in coordinator.partitions {
    is_withdrawn = record.owner is not none
      and previous[partition] == record.owner
      and coordinator.plan.owners[partition] != record.owner
    reports = events.count(event => {
      event is :partition(change) and change.kind is :withdrawn and change.partition == partition
    })

    expect reports == if is_withdrawn { 1 } else { 0 }
  }
}

// Rule 8, for the choice of a plan. Returns how many moves it makes.
fn expect_fewest_moves(
  coordinator: Coordinator,
  previous: [ConsumerId?],
  watches: [Watch],
  edit reach: Reach,
) -> Int {
  (roster, plan) = (coordinator.roster, coordinator.plan)
  sources = List.filled_by(previous.size, at => previous[at] else watches[at].last_granted_to)
  present = coordinator.partitions.map(record => record.owner)
  expect best_plan.is_best(roster, plan.members, sources, present, plan.owners)

  var moves = 0, passed_over = Set<(ConsumerId, Size)>()
  for partition, topic in roster.topic_of {
    source = sources[partition] else continue
    owner = plan.owners[partition] else continue
    if owner != source { moves += 1 }
    if previous[partition] is not none { continue }

    // Whoever gets only some of its partitions of a topic back gets the lowest-numbered.
    if owner == source {
      expect not passed_over.has((source, topic))
      reach.has_given_one_back = true
    } else {
      passed_over.add((source, topic))
      if plan.members.has(source) { reach.has_passed_over_a_last_owner = true }
    }
  }

  moves
}

fn names_for(roster: Roster) -> Names {
  Names {
    topics: List.filled_by(roster.topic_count, topic => "t{topic}"),
    consumers: List.filled_by(roster.subscriptions.size, id => "c{id}"),
  }
}

// Rule 8, for the report. It has to count each assignment's moves, and add them up.
fn expect_reported(scenario: Scenario, moves: [Int]) {
  text = report.run(scenario, names_for(scenario.roster))
  for index, count in moves {
    expect text.contains("ASSIGNMENT {index + 1}, with {count.with_noun("move", "moves")}\n")
  }

  assignments = moves.size.with_noun("assignment", "assignments")
  expect text.contains("Totals\n  {assignments}, {moves.sum().with_noun("move", "moves")},")
}

// Rule 2. If the process that was last heard had ended by the drop, it can have had no reply since.
// So it takes a later process's heartbeat to admit that consumer, though that may have died too.
type Graveyard { processes: Set<(ConsumerId, Size)> = Set() }

fn last_heard_incarnation(coordinator: Coordinator, id: ConsumerId) -> Size {
  coordinator.peers[id].newest_stamp?.incarnation else panic("a member has been heard")
}

fn Graveyard.see_drop(edit self, simulation: Simulation, id: ConsumerId) {
  incarnation = last_heard_incarnation(simulation.coordinator, id)
  is_running = simulation.processes.slots[id] is some(consumer)
    and consumer.phase is :running
    and consumer.newest_sent.incarnation == incarnation
  if not is_running { @processes.add((id, incarnation)) }
}

fn Graveyard.expect_no_ghost(self, coordinator: Coordinator) {
  for id in coordinator.members() {
    expect not @processes.has((id, last_heard_incarnation(coordinator, id)))
  }
}

// Rule 13. This goes by the script's timeouts, and by when each consumer's newest stamp changed.
type Silences { heard: Map<ConsumerId, (Stamp, Duration)> = Map() }

fn Silences.see(edit self, simulation: Simulation, scenario: Scenario, events: [Event]) {
  (now, coordinator) = (simulation.now, simulation.coordinator)
  var timeout = scenario.timing.timeout
  for step in scenario.script {
    if step.time <= now and step.action is :timeout(later) { timeout = later }
  }

  is_check = now.ms() % scenario.timing.heartbeat.ms() == 0
  for id, peer in coordinator.peers {
    stamp = peer.newest_stamp else continue
    edit heard = @heard.get_or_insert(id, (stamp, now))
    if heard.0 != stamp { heard = (stamp, now) }
    if is_check and now - heard.1 >= timeout {
      expect not coordinator.members().has(id)
    } else {
      expect not events.has(:membership(id, :expired))
    }
  }
}

// What runs have reached, to show that their checks had something to find.
type Reach {
  kinds: List<Kind> = [],
  has_called_off_a_release: Bool = false,  // The plan gave it back before the release had arrived.
  has_given_one_back: Bool = false,
  has_passed_over_a_last_owner: Bool = false,  // It was a member, but the load had to be even.
  has_read_while_dropped: Bool = false,
}

fn check_run(scenario: Scenario, edit reach: Reach) {
  var simulation = Simulation(scenario), has_group_changed = false, moves = List<Int>()
  var watches = List.filled(scenario.roster.topic_of.size, Watch {})
  var planned = simulation.coordinator.plan.owners, graveyard = Graveyard {}, silences = Silences {}
  has_timeout_step = scenario.script.any(step => step.action is :timeout(_))
  while simulation.advance() is some(events) {
    silences.see(simulation, scenario, events)
    for event in events {
      // Rule 2, once the storm is over.
      expect simulation.now < settled_from
        or event is :partition(PartitionEvent { kind: :consumed, .. })
      match event {
        :scripted(_) => {}
        :membership(id, change) => {
          if change != :restarted { has_group_changed = true }
          if change is :expired { graveyard.see_drop(simulation, id) }
        }
        :assigned(assignment) => {
          expect has_group_changed  // Rule 2
          has_group_changed = false
          expect assignment == simulation.coordinator.plan
          moves.push(expect_fewest_moves(simulation.coordinator, planned, watches, edit reach))
          expect_withdrawals(simulation.coordinator, planned, events)
          planned = assignment.owners
          for partition, edit watch in watches {
            if assignment.owners[partition] != watch.owner { watch.is_reassigned = true }
            if watch.owner is some(owner)
                and assignment.owners[partition] == owner
                and simulation.processes.slots[owner] is some(consumer)
                and consumer.phase is :running
                and consumer.holdings.get(partition)?.state == :released {
              reach.has_called_off_a_release = true
            }
          }
        }
        :partition(change) => {
          watches[change.partition].see(change, scenario.roster)
          reach.kinds.push_unique(change.kind)
        }
      }
    }

    graveyard.expect_no_ghost(simulation.coordinator)
    for partition, record in simulation.coordinator.partitions {
      watches[partition].see_saved(record.saved)
      if record.owner is none { watches[partition].owner = none }
      if record.owner is some(owner) and not simulation.coordinator.peers[owner].is_member() {
        expect has_timeout_step  // Rule 14
        if watches[partition].is_being_read { reach.has_read_while_dropped = true }
      }
    }
  }

  expect_settled(scenario, watches)
  expect_reported(scenario, moves)
}

test "every rule holds through a storm, and the group settles after it" (seed: u32) {
  var reach = Reach {}
  check_run(random_scenario(seed, :small), edit reach)
}

test "the same holds for a large group" (seed: u32) {
  var reach = Reach {}
  check_run(random_scenario(seed, :large), edit reach)
}

test "the same holds through outages of the whole group" (seed: u32, scale: Scale) {
  var reach = Reach {}
  check_run(outage_scenario(seed, scale), edit reach)
}

test "the outages give some partitions back, and can't give back others" {
  var reach = Reach {}
  scale = each(Scale.all)
  for seed in 0..20 { check_run(outage_scenario(seed, scale), edit reach) }
  expect reach.has_given_one_back and reach.has_passed_over_a_last_owner
}

test "the storms reach every kind of event" {
  var reach = Reach {}
  scale = each(Scale.all)
  for seed in 0..20 { check_run(random_scenario(seed, scale), edit reach) }
  expect reach.kinds.has(:withdrawn) and reach.kinds.has(:refused)
  expect Cause.all.all(cause => reach.kinds.has(:stopped(cause)))
  expect reach.has_called_off_a_release
}

test "every rule holds through a storm with traffic and speeds" (seed: u32) {
  var reach = Reach {}
  check_run(with_load(random_scenario(seed, :small)), edit reach)
}

// Rules 9 and 10.
test "a storm's reads and backlogs are those of the plain model" (seed: u32) {
  scenario = with_load(random_scenario(seed, :small))
  load_model.expect_same_as_model(scenario, names_for(scenario.roster))
}

test "every rule holds while the timeout changes" (seed: u32, scale: Scale, has_outages: Bool) {
  var reach = Reach {}
  scenario = if has_outages { outage_scenario(seed, scale) } else { random_scenario(seed, scale) }
  check_run(with_timeouts(scenario), edit reach)
}

test "the changes of timeout drop some members that are still reading" {
  var reach = Reach {}
  scale = each(Scale.all)
  for seed in 0..20 {
    check_run(with_timeouts(random_scenario(seed, scale)), edit reach)
  }

  expect reach.has_read_while_dropped
}

test "reads and backlogs are those of the plain model while the timeout changes" (seed: u32) {
  scenario = with_timeouts(with_load(random_scenario(seed, :small)))
  load_model.expect_same_as_model(scenario, names_for(scenario.roster))
}

test "a reply that cuts a lease short comes after that millisecond's reads" {
  scenario = with_timeouts(with_load(random_scenario(375_000, :small)))
  var kinds = List<Kind>()
  for (time, event) in runs.record(scenario).events {
    if time == 19_114ms and event is :partition(change) and change.consumer == 2 {
      kinds.push_unique(change.kind)
    }
  }

  expect kinds == [:consumed, :stopped(:lease_ended)]
  load_model.expect_same_as_model(scenario, names_for(scenario.roster))
}

// Returns all that happens in a run and when, apart from reads and positions, and its packet
// counts. A refusal is left out too, since whether it's reported depends on its position.
fn rebalancing_of(scenario: Scenario) -> Recording {
  recording = runs.record(scenario)
  var kept = List<(Duration, Event)>()
  for (time, event) in recording.events {
    match event {
      :scripted(_) => {}
      :partition(change) => if change.kind is not :consumed | :refused {
        kept.push((time, :partition(PartitionEvent { ..change, position: 0 })))
      }
      :membership(_, _) | :assigned(_) => kept.push((time, event))
    }
  }

  Recording { ..recording, events: kept }
}

// Rule 11.
test "traffic and speeds change no assignment, pause or packet count" (seed: u32) {
  scenario = random_scenario(seed, :small)
  expect rebalancing_of(with_load(scenario)) == rebalancing_of(scenario)
}

// Each consumer that leaves first leaves and joins again, in the same millisecond.
fn with_rejoins(scenario: Scenario) -> Scenario {
  var script = List<Step>()
  for step in scenario.script {
    if step.action is :consumer(:leave, id) {
      script.extend([step, Step { ..step, action: :consumer(:join, id) }])
    }

    script.push(step)
  }

  Scenario { ..scenario, script }
}

// Rule 16.
test "a step that changes the network does the same wherever it is in its millisecond" (seed: u32) {
  scenario = with_rejoins(random_scenario(seed, :small))
  script = scenario.script.sorted_by(
    step => (step.time, step.action is not :network(_) | :consumer(:cut | :heal, _))
  )
  expect rebalancing_of(Scenario { ..scenario, script }) == rebalancing_of(scenario)
}
