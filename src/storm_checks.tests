// Checks the rules in NOTES.md from outside, after every step of a run.
import ./best_plan
import ./coordinator { Coordinator }
import ./events { Event, Kind, PartitionEvent }
import ./ids { ConsumerId }
import ./protocol { Stamp }
import ./report
import ./roster { Roster }
import ./scenario { Scenario }
import ./simulation { Simulation }
import ./storm_scenarios { names_for, settled_from, up_to }

// What an onlooker knows about one partition.
type Watch {
  owner: ConsumerId? = none,
  last_granted_to: ConsumerId? = none,
  is_reassigned: Bool = false,  // Since the grant, some assignment has named another consumer.
  is_being_read: Bool = false,
  is_given_up: Bool = false,  // Since the grant, the owner has released it, left or crashed.
  reached: Int? = none,       // Where the present owner has got to, once it has begun.
  saved: Int = 0,
  read_up_to: Int = 0,
}

// Rule 4: the saved position only moves up, and only over what the present owner has read.
fn Watch.see_saved(edit self, position: Int) {
  if position == @saved { return }
  expect @owner is not none and @reached is some(reached) and @saved < position <= reached
  @saved = position
}

fn Watch.see(edit self, event: PartitionEvent, roster: Roster) {
  match event.kind {
    :granted => {
      expect roster.subscriptions[event.consumer].has(roster.topic_of[event.partition])  // Rule 1
      expect not @is_being_read                                                          // Rule 5
      @see_saved(event.position)
      @owner = event.consumer
      @last_granted_to = event.consumer
      @is_reassigned = false
      @is_given_up = false
      @reached = none
    }
    :started => {
      expect @owner == event.consumer and not @is_being_read  // Rule 5
      expect not @is_given_up  // Rule 5, since word of it may reach the coordinator at any time.
      expect event.position == (@reached else @saved)  // Rule 3
      @is_being_read = true
      @reached = event.position
    }
    :consumed => {
      expect @owner == event.consumer and @is_being_read                   // Rule 5
      expect event.position == @reached and event.position <= @read_up_to  // Rule 3
      @reached = event.position + 1
      @read_up_to = max(@read_up_to, event.position + 1)
    }
    :stopped(cause) => {
      expect @owner == event.consumer and @is_being_read
      expect cause != :released or @is_reassigned  // Rule 6
      @is_being_read = false
      @is_given_up = cause != :lease_ended
    }
    :withdrawn | :refused => {}
  }
}

// Rule 7. A more even load may need a chain of moves, so this follows every chain from each member.
fn expect_settled(scenario: Scenario, watches: [Watch]) {
  roster = scenario.roster
  consumers = up_to(roster.subscriptions.size)
  members = consumers.filter(id => {
    last = scenario.script.last_where(
      step => step.action is :consumer(:join | :leave | :crash, who) and who == id
    )
    last?.action == :consumer(:join, id)
  })

  for partition, watch in watches {
    expect watch.is_being_read
      == members.any(id => roster.subscriptions[id].has(roster.topic_of[partition]))
  }

  loads = consumers.map(id => watches.count(watch => watch.owner == id))
  for member in members {
    var chain: List<ConsumerId> = [member]
    for _ in members {
      for partition, watch in watches {
        if watch.owner is some(owner) and chain.has(owner) {
          for id in members {
            if roster.subscriptions[id].has(roster.topic_of[partition]) { chain.push_unique(id) }
          }
        }
      }
    }

    expect chain.all(id => loads[id] >= loads[member] - 1)
  }
}

// A new plan reports a withdrawal just where the last plan left a partition with its owner, and
// this one doesn't.
fn expect_withdrawals(coordinator: Coordinator, previous: [ConsumerId?], events: [Event]) {
  for partition, record in coordinator.partitions {
    is_withdrawn = record.owner is not none
      and previous[partition] == record.owner
      and coordinator.plan.owners[partition] != record.owner
    reports = events.count(event => {
      event is :partition(change) and change.kind is :withdrawn and change.partition == partition
    })

    expect reports == if is_withdrawn { 1 } else { 0 }
  }
}

// Rule 8, for the choice of a plan. Returns how many moves it makes.
fn expect_fewest_moves(
  coordinator: Coordinator,
  previous: [ConsumerId?],
  watches: [Watch],
  edit reach: Reach,
) -> Int {
  (roster, plan) = (coordinator.roster, coordinator.plan)
  sources = List.filled_by(previous.size, at => previous[at] else watches[at].last_granted_to)
  present = coordinator.partitions.map(record => record.owner)
  expect best_plan.is_best(roster, plan.members, sources, present, plan.owners)

  var moves = 0, passed_over = Set<(ConsumerId, Size)>()
  for partition, topic in roster.topic_of {
    source = sources[partition] else continue
    owner = plan.owners[partition] else continue
    if owner != source { moves += 1 }
    if previous[partition] is not none { continue }

    // Whoever gets only some of its partitions of a topic back gets the lowest-numbered.
    if owner == source {
      expect not passed_over.has((source, topic))
      reach.has_given_one_back = true
    } else {
      passed_over.add((source, topic))
      if plan.members.has(source) { reach.has_passed_over_a_last_owner = true }
    }
  }

  moves
}

// Rule 8, for the report. It has to count each assignment's moves, and add them up.
fn expect_reported(scenario: Scenario, moves: [Int]) {
  text = report.run(scenario, names_for(scenario.roster))
  for index, count in moves {
    expect text.contains("ASSIGNMENT {index + 1}, with {count.with_noun("move", "moves")}\n")
  }

  assignments = moves.size.with_noun("assignment", "assignments")
  expect text.contains("Totals\n  {assignments}, {moves.sum().with_noun("move", "moves")},")
}

// Rule 2. If the process that was last heard had ended by the drop, it can have had no reply since.
// So it takes a later process's heartbeat to admit that consumer, though that may have died too.
type Graveyard { processes: Set<(ConsumerId, Size)> = Set() }

fn last_heard_incarnation(coordinator: Coordinator, id: ConsumerId) -> Size {
  coordinator.peers[id].newest_stamp?.incarnation else panic("a member has been heard")
}

fn Graveyard.see_drop(edit self, simulation: Simulation, id: ConsumerId) {
  incarnation = last_heard_incarnation(simulation.coordinator, id)
  is_running = simulation.processes.slots[id] is some(consumer)
    and consumer.phase is :running
    and consumer.newest_sent.incarnation == incarnation
  if not is_running { @processes.add((id, incarnation)) }
}

fn Graveyard.expect_no_ghost(self, coordinator: Coordinator) {
  for id in coordinator.members() {
    expect not @processes.has((id, last_heard_incarnation(coordinator, id)))
  }
}

// Rule 13. This goes by the script's timeouts, and by when each consumer's newest stamp changed.
type Silences { heard: Map<ConsumerId, (Stamp, Duration)> = Map() }

fn Silences.see(edit self, simulation: Simulation, scenario: Scenario, events: [Event]) {
  (now, coordinator) = (simulation.now, simulation.coordinator)
  var timeout = scenario.timing.timeout
  for step in scenario.script {
    if step.time <= now and step.action is :timeout(later) { timeout = later }
  }

  is_check = now.ms() % scenario.timing.heartbeat.ms() == 0
  for id, peer in coordinator.peers {
    stamp = peer.newest_stamp else continue
    edit heard = @heard.get_or_insert(id, (stamp, now))
    if heard.0 != stamp { heard = (stamp, now) }
    if is_check and now - heard.1 >= timeout {
      expect not coordinator.members().has(id)
    } else {
      expect not events.has(:membership(id, :expired))
    }
  }
}

// What runs have reached, to show that their checks had something to find.
pub data Reach {
  kinds: List<Kind> = [],
  has_called_off_a_release: Bool = false,  // The plan gave it back before the release had arrived.
  has_given_one_back: Bool = false,
  has_passed_over_a_last_owner: Bool = false,  // It was a member, but the load had to be even.
  has_read_while_dropped: Bool = false,
}

pub fn check_run(scenario: Scenario, edit reach: Reach) {
  var simulation = Simulation(scenario), has_group_changed = false, moves = List<Int>()
  var watches = List.filled(scenario.roster.topic_of.size, Watch {})
  var planned = simulation.coordinator.plan.owners, graveyard = Graveyard {}, silences = Silences {}
  has_timeout_step = scenario.script.any(step => step.action is :timeout(_))
  while simulation.advance() is some(events) {
    silences.see(simulation, scenario, events)
    for event in events {
      // Rule 2, once the storm is over.
      expect simulation.now < settled_from
        or event is :partition(PartitionEvent { kind: :consumed, .. })
      match event {
        :scripted(_) => {}
        :membership(id, change) => {
          if change != :restarted { has_group_changed = true }
          if change is :expired { graveyard.see_drop(simulation, id) }
        }
        :assigned(assignment) => {
          expect has_group_changed  // Rule 2
          has_group_changed = false
          expect assignment == simulation.coordinator.plan
          moves.push(expect_fewest_moves(simulation.coordinator, planned, watches, edit reach))
          expect_withdrawals(simulation.coordinator, planned, events)
          planned = assignment.owners
          for partition, edit watch in watches {
            if assignment.owners[partition] != watch.owner { watch.is_reassigned = true }
            if watch.owner is some(owner)
                and assignment.owners[partition] == owner
                and simulation.processes.slots[owner] is some(consumer)
                and consumer.phase is :running
                and consumer.holdings.get(partition)?.state == :released {
              reach.has_called_off_a_release = true
            }
          }
        }
        :partition(change) => {
          watches[change.partition].see(change, scenario.roster)
          reach.kinds.push_unique(change.kind)
        }
      }
    }

    graveyard.expect_no_ghost(simulation.coordinator)
    for partition, record in simulation.coordinator.partitions {
      watches[partition].see_saved(record.saved)
      if record.owner is none { watches[partition].owner = none }
      if record.owner is some(owner) and not simulation.coordinator.peers[owner].is_member() {
        expect has_timeout_step  // Rule 14
        if watches[partition].is_being_read { reach.has_read_while_dropped = true }
      }
    }
  }

  expect_settled(scenario, watches)
  expect_reported(scenario, moves)
}
