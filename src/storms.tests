// Random runs on bad networks. storm_scenarios.tests makes them, and storm_checks.tests checks
// them.
import ./events { Cause, Event, Kind, PartitionEvent }
import ./runs { Recording }
import ./scenario { Scenario }
import ./storm_checks { Sighting, check_run }
import ./storm_scenarios {
  Scale, names_for, outage_scenario, random_scenario, with_traffic_and_speeds, with_rejoins,
  with_timeouts,
}
import ./traffic_model

test "every rule holds through a storm, and the group settles after it" (seed: u32) {
  check_run(random_scenario(seed, :small))
}

test "the same holds for a large group" (seed: u32) { check_run(random_scenario(seed, :large)) }

test "the same holds through outages of the whole group" (seed: u32, scale: Scale) {
  check_run(outage_scenario(seed, scale))
}

// Checks the scenarios that 20 seeds make, and returns all that their runs reached.
fn sightings_in(scenario_for: fn(Int) -> Scenario) -> Set<Sighting> {
  var sightings = Set<Sighting>()
  for seed in 0..20 { sightings.add_all(check_run(scenario_for(seed))) }
  sightings
}

test "the outages give some partitions back, and can't give back others" {
  scale = each(Scale.all)
  sightings = sightings_in(seed => outage_scenario(seed, scale))
  expect sightings.has(:given_back) and sightings.has(:passed_over_last_owner)
}

test "the storms reach every kind of event" {
  scale = each(Scale.all)
  sightings = sightings_in(seed => random_scenario(seed, scale))
  expect sightings.has(:event(:withdrawn)) and sightings.has(:event(:refused))
  expect Cause.all.all(cause => sightings.has(:event(:stopped(cause))))
  expect sightings.has(:called_off_release)
}

test "every rule holds through a storm with traffic and speeds" (seed: u32) {
  check_run(with_traffic_and_speeds(random_scenario(seed, :small)))
}

// Rules 9 and 10.
test "a storm's reads and backlogs are those of the plain model" (seed: u32) {
  scenario = with_traffic_and_speeds(random_scenario(seed, :small))
  traffic_model.expect_same_as_model(scenario, names_for(scenario.roster))
}

test "every rule holds while the timeout changes" (seed: u32, scale: Scale, has_outages: Bool) {
  scenario = if has_outages { outage_scenario(seed, scale) } else { random_scenario(seed, scale) }
  check_run(with_timeouts(scenario))
}

test "the changes of timeout drop some members that are still reading" {
  scale = each(Scale.all)
  expect sightings_in(seed => with_timeouts(random_scenario(seed, scale))).has(:read_while_dropped)
}

test "reads and backlogs are those of the plain model while the timeout changes" (seed: u32) {
  scenario = with_timeouts(with_traffic_and_speeds(random_scenario(seed, :small)))
  traffic_model.expect_same_as_model(scenario, names_for(scenario.roster))
}

test "a reply that cuts a lease short comes after that millisecond's reads" {
  scenario = with_timeouts(with_traffic_and_speeds(random_scenario(375_000, :small)))
  var kinds = List<Kind>()
  for (time, event) in runs.record(scenario).events {
    if time == 19_114ms and event is :partition(change) and change.consumer == 2 {
      kinds.push_unique(change.kind)
    }
  }

  expect kinds == [:consumed, :stopped(:lease_ended)]
  traffic_model.expect_same_as_model(scenario, names_for(scenario.roster))
}

// Returns all that happens in a run and when, apart from reads and positions, and its packet
// counts. A refusal is left out too, since whether it's reported depends on its position.
fn rebalancing_of(scenario: Scenario) -> Recording {
  recording = runs.record(scenario)
  var kept = List<(Duration, Event)>()
  for (time, event) in recording.events {
    match event {
      :scripted(_) => {}
      :partition(change) => if change.kind is not :consumed | :refused {
        kept.push((time, :partition(PartitionEvent { ..change, position: 0 })))
      }
      :membership(_, _) | :assigned(_) => kept.push((time, event))
    }
  }

  Recording { ..recording, events: kept }
}

// Rule 11.
test "traffic and speeds change no assignment, pause or packet count" (seed: u32) {
  scenario = random_scenario(seed, :small)
  expect rebalancing_of(with_traffic_and_speeds(scenario)) == rebalancing_of(scenario)
}

// Rule 16.
test "a step that changes the network does the same wherever it is in its millisecond" (seed: u32) {
  scenario = with_rejoins(random_scenario(seed, :small))
  script = scenario.script.sorted_by(
    step => (step.time, step.action is not :network(_) | :consumer(:cut | :heal, _))
  )
  expect rebalancing_of(Scenario { ..scenario, script }) == rebalancing_of(scenario)
}
