import random
import ./best_plan

fn one_topic(partition_count: Size, consumer_count: Size) -> Roster {
  Roster {
    topic_count: 1,
    topic_of: List.filled(partition_count, 0),
    subscriptions: List.filled(consumer_count, [0]),
  }
}

// Plans again once the last plan has been carried out.
fn reassign(roster: Roster, members: [ConsumerId], owners: [ConsumerId?]) -> List<ConsumerId?> {
  assign(roster, members, owners, owners)
}

test "a newcomer takes one partition from each busy member" {
  expect reassign(one_topic(6, 3), [0, 1, 2], [0, 0, 0, 1, 1, 1]) == [0, 0, 2, 1, 1, 2]
}

test "only a departed member's partitions move" {
  expect reassign(one_topic(6, 3), [0, 2], [0, 1, 2, 0, 1, 2]) == [0, 0, 2, 0, 2, 2]
}

test "with more members than partitions, a newcomer stays idle" {
  expect reassign(one_topic(2, 3), [0, 1, 2], [2, 1]) == [2, 1]
}

test "an empty group gets nothing" {
  expect reassign(one_topic(2, 1), [], [0, none]) == [none, none]
}

test "a partition on its way to a member who has gone stays, unless that would move another" {
  expect assign(one_topic(3, 3), [0, 1], [2, 0, 1], [1, 0, 1]) == [1, 0, 1]
  expect assign(one_topic(2, 3), [0, 1], [2, 0], [0, 0]) == [1, 0]
}

// The loads from largest to smallest, and then the number of moves. Less is better.
fn cost(owners: [ConsumerId?], members: [ConsumerId], homes: [ConsumerId?]) -> (List<Int>, Int) {
  loads = members.map(member => owners.count(owner => owner == member)).sorted().reversed()
  var moves = 0
  for partition, owner in owners {
    if owner != homes[partition] { moves += 1 }
  }

  (loads, moves)
}

// Counts the partitions that leave their owners, apart from those already on their way to a member.
fn uprooted(
  roster: Roster,
  members: [ConsumerId],
  homes: [ConsumerId?],
  present: [ConsumerId?],
  owners: [ConsumerId?],
) -> Int {
  var count = 0
  for partition, topic in roster.topic_of {
    is_on_its_way = homes[partition] is some(id)
      and members.has(id)
      and roster.subscriptions[id].has(topic)
      and present[partition] != id
    if not is_on_its_way and owners[partition] != present[partition] { count += 1 }
  }

  count
}

fn every_assignment(roster: Roster, members: [ConsumerId]) -> List<List<ConsumerId?>> {
  var found: List<List<ConsumerId?>> = [[]]
  for topic in roster.topic_of {
    var choices = List<ConsumerId?>()
    for member in members {
      if roster.subscriptions[member].has(topic) { choices.push(member) }
    }

    if choices.is_empty() { choices.push(none) }
    found = found.flat_map(start => choices.map(choice => start + [choice]))
  }

  found
}

test "no assignment is more even, or as even with fewer moves" (seed: u32) {
  var rng = random.new(seed)
  for _ in 0..10 {
    topics: List<TopicId> = [0, 1, 2, 3]
    consumers: List<ConsumerId> = [0, 1, 2, 3, 4]
    roster = Roster {
      topic_count: topics.size,
      topic_of: List.filled_by(rng.below(9), _ => rng.below(topics.size)),
      subscriptions: consumers.map(_ => topics.filter(_ => rng.chance(0.45))),
    }

    members = consumers.filter(_ => rng.chance(0.8))
    homes = roster.topic_of.map(_ => consumers.get(rng.below(consumers.size + 1)))
    present = roster.topic_of.map(_ => consumers.get(rng.below(consumers.size + 1)))

    owners = assign(roster, members, homes, present)
    candidates = every_assignment(roster, members)
    expect candidates.has(owners)
    least = candidates.map(candidate => cost(candidate, members, homes)).min()
    expect cost(owners, members, homes) == least
    ties = candidates.filter(candidate => cost(candidate, members, homes) == least)
    fewest = ties.map(tie => uprooted(roster, members, homes, present, tie)).min()
    expect uprooted(roster, members, homes, present, owners) == fewest
    expect assign(roster, members, owners, present) == owners

    // The judge of larger plans has to agree, about bad plans too.
    others = List.filled_by(20, _ => candidates[rng.below(candidates.size)])
    for candidate in [owners] + others + ties.first_items(20) {
      expect best_plan.is_best(roster, members, homes, present, candidate)
        == (cost(candidate, members, homes) == least
          and uprooted(roster, members, homes, present, candidate) == fewest)
    }
  }
}
