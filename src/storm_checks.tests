// Checks the rules in NOTES.md from outside, after every step of a run.
import ./best_plan
import ./coordinator { Coordinator }
import ./events { Event, Kind, PartitionEvent }
import ./ids { ConsumerId }
import ./protocol { Stamp }
import ./report
import ./roster { Roster }
import ./scenario { Scenario }
import ./simulation { Simulation }
import ./storm_scenarios { names_for, settled_from, up_to }

// Something that a run reached, which shows that a check had something to find.
pub type Sighting =
  | event(Kind)
  | called_off_release      // The plan gave it back before the release had arrived.
  | given_back              // to its last owner
  | passed_over_last_owner  // It was a member, but the load had to be even.
  | read_while_dropped

pub fn check_run(scenario: Scenario) -> ignorable Set<Sighting> {
  var simulation = Simulation(scenario), sightings = Set<Sighting>()
  var group = Group {}, silences = Silences {}, readmissions = Readmissions {}
  var plans = Plans(scenario.roster), readers = Readers(scenario.roster)
  while simulation.advance() is some(events) {
    group.see(simulation.now, events)
    silences.see(simulation, scenario, events)
    readmissions.see(simulation, events)
    plans.see(simulation.coordinator, events, edit sightings)
    readers.see(simulation, events, edit sightings)
    expect_owners_are_members(scenario, simulation.coordinator, readers.watches, edit sightings)
  }

  expect_settled(scenario, readers.watches)
  expect_reported(scenario, plans.moves)
  sightings
}

// Rule 2. Only a change to the group brings a new plan, and once it has settled, it only reads.
type Group { has_changed: Bool = false }

fn Group.see(edit self, now: Duration, events: [Event]) {
  for event in events {
    expect now < settled_from or event is :partition(PartitionEvent { kind: :consumed, .. })
    if event is :membership(_, change) and change != :restarted { @has_changed = true }
    if event is :assigned(_) {
      expect @has_changed
      @has_changed = false
    }
  }
}

// Rule 13. This goes by the script's timeouts, and by when each consumer's newest stamp changed.
type Silences { heard: Map<ConsumerId, (Stamp, Duration)> = Map() }

fn Silences.see(edit self, simulation: Simulation, scenario: Scenario, events: [Event]) {
  (now, coordinator) = (simulation.now, simulation.coordinator)
  var timeout = scenario.starting_timeout
  for step in scenario.script {
    if step.time <= now and step.action is :timeout(later) { timeout = later }
  }

  is_check = now.ms() % scenario.timing.heartbeat.ms() == 0
  for id, peer in coordinator.peers {
    stamp = peer.newest_stamp else continue
    edit heard = @heard.get_or_insert(id, (stamp, now))
    if heard.0 != stamp { heard = (stamp, now) }
    if is_check and now - heard.1 >= timeout {
      expect not coordinator.members().has(id)
    } else {
      expect not events.has(:membership(id, :expired))
    }
  }
}

// Rule 2. If the process that was last heard had ended by the drop, it can have had no reply since.
// So it takes a later process's heartbeat to admit that consumer, though that may have died too.
type Readmissions { ended_before_drop: Set<(ConsumerId, Size)> = Set() }

fn Readmissions.see(edit self, simulation: Simulation, events: [Event]) {
  for event in events {
    :membership(id, :expired) = event else continue
    incarnation = last_heard_incarnation(simulation.coordinator, id)
    is_running = simulation.processes.slots[id] is some(consumer)
      and consumer.phase is :running
      and consumer.newest_sent.incarnation == incarnation
    if not is_running { @ended_before_drop.add((id, incarnation)) }
  }

  for id in simulation.coordinator.members() {
    expect not @ended_before_drop.has((id, last_heard_incarnation(simulation.coordinator, id)))
  }
}

fn last_heard_incarnation(coordinator: Coordinator, id: ConsumerId) -> Size {
  coordinator.peers[id].newest_stamp?.incarnation else panic("a member has been heard")
}

// Rule 8, for the choice of each plan.
type Plans {
  planned: List<ConsumerId?>,  // by partition, in the last plan
  last_granted_to: List<ConsumerId?>,
  moves: List<Int> = [],  // by plan
}

fn Plans.new(roster: Roster) -> Plans {
  nobody: List<ConsumerId?> = List.filled(roster.topic_of.size, none)
  Plans { planned: nobody, last_granted_to: nobody }
}

fn Plans.see(edit self, coordinator: Coordinator, events: [Event], edit sightings: Set<Sighting>) {
  for event in events {
    if event is :partition(change) and change.kind is :granted {
      @last_granted_to[change.partition] = change.consumer
    }

    :assigned(assignment) = event else continue
    expect assignment == coordinator.plan
    moves = @expect_fewest_moves(coordinator, edit sightings)
    @moves.push(moves)
    expect_withdrawals(coordinator, @planned, events)
    @planned = assignment.owners
  }
}

// Returns how many moves the coordinator's new plan makes.
fn Plans.expect_fewest_moves(self, coordinator: Coordinator, edit sightings: Set<Sighting>) -> Int {
  (roster, plan) = (coordinator.roster, coordinator.plan)
  homes = List.filled_by(@planned.size, at => @planned[at] else @last_granted_to[at])
  present = coordinator.partitions.map(record => record.owner)
  expect best_plan.is_best(roster, plan.members, homes, present, plan.owners)

  var moves = 0, passed_over = Set<(ConsumerId, Size)>()
  for partition, topic in roster.topic_of {
    home = homes[partition] else continue
    owner = plan.owners[partition] else continue
    if owner != home { moves += 1 }
    if @planned[partition] is not none { continue }

    // Whoever gets only some of its partitions of a topic back gets the lowest-numbered.
    if owner == home {
      expect not passed_over.has((home, topic))
      sightings.add(:given_back)
    } else {
      passed_over.add((home, topic))
      if plan.members.has(home) { sightings.add(:passed_over_last_owner) }
    }
  }

  moves
}

// A new plan reports a withdrawal just where the last plan left a partition with its owner, and
// this one doesn't.
fn expect_withdrawals(coordinator: Coordinator, planned: [ConsumerId?], events: [Event]) {
  for partition, record in coordinator.partitions {
    is_withdrawn = record.owner is not none
      and planned[partition] == record.owner
      and coordinator.plan.owners[partition] != record.owner
    reports = events.count(event => {
      event is :partition(change) and change.kind is :withdrawn and change.partition == partition
    })

    expect reports == if is_withdrawn { 1 } else { 0 }
  }
}

// Rule 8, for the report. It has to count each assignment's moves, and add them up.
fn expect_reported(scenario: Scenario, moves: [Int]) {
  text = report.run(scenario, names_for(scenario.roster))
  for index, count in moves {
    expect text.contains("ASSIGNMENT {index + 1}, with {count.with_noun("move", "moves")}\n")
  }

  assignments = moves.size.with_noun("assignment", "assignments")
  expect text.contains("Totals\n  {assignments}, {moves.sum().with_noun("move", "moves")},")
}

// Rules 1 and 3 to 6: who owns and reads each partition, and from which position.
type Readers { watches: List<Watch> }

fn Readers.new(roster: Roster) -> Readers {
  Readers { watches: List.filled(roster.topic_of.size, Watch {}) }
}

fn Readers.see(edit self, simulation: Simulation, events: [Event], edit sightings: Set<Sighting>) {
  for event in events {
    match event {
      :assigned(assignment) => @see_plan(simulation, assignment.owners, edit sightings)
      :partition(change) => {
        @watches[change.partition].see(change, simulation.coordinator.roster)
        sightings.add(:event(change.kind))
      }
      :scripted(_) | :membership(_, _) => {}
    }
  }

  for partition, record in simulation.coordinator.partitions {
    @watches[partition].see_saved(record.saved)
    if record.owner is none { @watches[partition].owner = none }
  }
}

fn Readers.see_plan(
  edit self,
  simulation: Simulation,
  planned: [ConsumerId?],
  edit sightings: Set<Sighting>,
) {
  for partition, edit watch in @watches {
    if planned[partition] != watch.owner { watch.is_reassigned = true }
    if watch.owner is some(owner)
        and planned[partition] == owner
        and simulation.processes.slots[owner] is some(consumer)
        and consumer.phase is :running
        and consumer.holdings.get(partition)?.state == :released {
      sightings.add(:called_off_release)
    }
  }
}

// What an onlooker knows about one partition.
type Watch {
  owner: ConsumerId? = none,
  is_reassigned: Bool = false,  // Since the grant, some assignment has named another consumer.
  is_being_read: Bool = false,
  is_given_up: Bool = false,  // Since the grant, the owner has released it, left or crashed.
  reached: Int? = none,       // Where the present owner has got to, once it has begun.
  saved: Int = 0,
  read_up_to: Int = 0,
}

// Rule 4: the saved position only moves up, and only over what the present owner has read.
fn Watch.see_saved(edit self, position: Int) {
  if position == @saved { return }
  expect @owner is not none and @reached is some(reached) and @saved < position <= reached
  @saved = position
}

fn Watch.see(edit self, event: PartitionEvent, roster: Roster) {
  match event.kind {
    :granted => {
      expect roster.subscriptions[event.consumer].has(roster.topic_of[event.partition])  // Rule 1
      expect not @is_being_read                                                          // Rule 5
      @see_saved(event.position)
      @owner = event.consumer
      @is_reassigned = false
      @is_given_up = false
      @reached = none
    }
    :started => {
      expect @owner == event.consumer and not @is_being_read  // Rule 5
      expect not @is_given_up  // Rule 5, since word of it may reach the coordinator at any time.
      expect event.position == (@reached else @saved)  // Rule 3
      @is_being_read = true
      @reached = event.position
    }
    :consumed => {
      expect @owner == event.consumer and @is_being_read                   // Rule 5
      expect event.position == @reached and event.position <= @read_up_to  // Rule 3
      @reached = event.position + 1
      @read_up_to = max(@read_up_to, event.position + 1)
    }
    :stopped(cause) => {
      expect @owner == event.consumer and @is_being_read
      expect cause != :released or @is_reassigned  // Rule 6
      @is_being_read = false
      @is_given_up = cause != :lease_ended
    }
    :withdrawn | :refused => {}
  }
}

// Rule 14. It takes a `timeout` step for a dropped member to keep a partition.
fn expect_owners_are_members(
  scenario: Scenario,
  coordinator: Coordinator,
  watches: [Watch],
  edit sightings: Set<Sighting>,
) {
  for partition, record in coordinator.partitions {
    if record.owner is some(owner) and not coordinator.peers[owner].is_member() {
      expect scenario.script.any(step => step.action is :timeout(_))
      if watches[partition].is_being_read { sightings.add(:read_while_dropped) }
    }
  }
}

// Rule 7. A more even load may need a chain of moves, so this follows every chain from each member.
fn expect_settled(scenario: Scenario, watches: [Watch]) {
  roster = scenario.roster
  consumers = up_to(roster.subscriptions.size)
  members = consumers.filter(id => {
    last = scenario.script.last_where(
      step => step.action is :consumer(:join | :leave | :crash, who) and who == id
    )
    last?.action == :consumer(:join, id)
  })

  for partition, watch in watches {
    expect watch.is_being_read
      == members.any(id => roster.subscriptions[id].has(roster.topic_of[partition]))
  }

  loads = consumers.map(id => watches.count(watch => watch.owner == id))
  for member in members {
    var chain: List<ConsumerId> = [member]
    for _ in members {
      for partition, watch in watches {
        if watch.owner is some(owner) and chain.has(owner) {
          for id in members {
            if roster.subscriptions[id].has(roster.topic_of[partition]) { chain.push_unique(id) }
          }
        }
      }
    }

    expect chain.all(id => loads[id] >= loads[member] - 1)
  }
}
