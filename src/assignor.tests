import random

fn one_topic(partition_count: Size, consumer_count: Size) -> Roster {
  Roster {
    topic_count: 1,
    topic_of: List.filled(partition_count, 0),
    subscriptions: List.filled(consumer_count, [0]),
  }
}

test "a newcomer takes one partition from each busy member" {
  expect assign(one_topic(6, 3), [0, 1, 2], [0, 0, 0, 1, 1, 1]) == [0, 0, 2, 1, 1, 2]
}

test "only a departed member's partitions move" {
  expect assign(one_topic(6, 3), [0, 2], [0, 1, 2, 0, 1, 2]) == [0, 0, 2, 0, 2, 2]
}

test "with more members than partitions, a newcomer stays idle" {
  expect assign(one_topic(2, 3), [0, 1, 2], [2, 1]) == [2, 1]
}

test "an empty group gets nothing" {
  expect assign(one_topic(2, 1), [], [0, none]) == [none, none]
}

// The loads from largest to smallest, and then the number of moves. Less is better.
fn cost(owners: [ConsumerId?], members: [ConsumerId], previous: [ConsumerId?]) -> (List<Int>, Int) {
  loads = members.map(member => owners.count(owner => owner == member)).sorted().reversed()
  var moves = 0
  for partition, owner in owners {
    if owner != previous[partition] { moves += 1 }
  }

  (loads, moves)
}

fn every_assignment(roster: Roster, members: [ConsumerId]) -> List<List<ConsumerId?>> {
  var found: List<List<ConsumerId?>> = [[]]
  for topic in roster.topic_of {
    var choices = List<ConsumerId?>()
    for member in members {
      if roster.subscriptions[member].has(topic) { choices.push(member) }
    }

    if choices.is_empty() { choices.push(none) }
    found = found.flat_map(start => choices.map(choice => start + [choice]))
  }

  found
}

test "no assignment is more even, or as even with fewer moves" (seed: u32) {
  var rng = random.new(seed)
  for _ in 0..10 {
    topics: List<TopicId> = [0, 1, 2, 3]
    consumers: List<ConsumerId> = [0, 1, 2, 3, 4]
    roster = Roster {
      topic_count: topics.size,
      topic_of: List.filled_by(rng.below(9), _ => rng.below(topics.size)),
      subscriptions: consumers.map(_ => topics.filter(_ => rng.chance(0.45))),
    }

    members = consumers.filter(_ => rng.chance(0.8))
    previous = roster.topic_of.map(_ => consumers.get(rng.below(consumers.size + 1)))

    owners = assign(roster, members, previous)
    candidates = every_assignment(roster, members)
    expect candidates.has(owners)
    expect cost(owners, members, previous)
      == candidates.map(candidate => cost(candidate, members, previous)).min()
    expect assign(roster, members, owners) == owners
  }
}
