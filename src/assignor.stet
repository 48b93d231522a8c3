// Decides who should own each partition.
import ./ids { ConsumerId, PartitionId, TopicId }
import ./quotas { Supply }
import ./roster { Roster }

// Returns who can be given a partition without that being a move: whoever the last plan gave it to,
// or if that was nobody, its last owner. If there's neither, it's no move wherever it goes.
pub fn home(planned: ConsumerId?, last_owner: ConsumerId?) -> ConsumerId? {
  planned else last_owner
}

// Shares the partitions out as evenly as the members' subscriptions allow, and subject to that,
// gives as many as possible to their `homes`. The last plan may not have been carried out yet, so a
// tie goes to the `present` owners. All the lists of owners are by partition.
pub fn assign(
  roster: Roster,
  members: [ConsumerId],
  homes: [ConsumerId?],
  present: [ConsumerId?],
) -> List<ConsumerId?> {
  claim result.size == roster.topic_of.size

  // A partition goes only to a member that subscribes to its topic.
  claim every partition, owner in result {
    if owner is some(consumer) {
      members.has(consumer) and roster.may_read(consumer, partition)
    }
  }

  // It's left out only if there's no such member.
  claim every partition, owner in result {
    if owner is none {
      every member in members { not roster.may_read(member, partition) }
    }
  }

  subscribers = subscribers_by_topic(roster, members)
  eligible_homes = eligible(roster, subscribers, homes)
  var settled = copy eligible_homes, stranded = eligible(roster, subscribers, present)
  for partition, member in eligible_homes {
    if member != present[partition] { settled[partition] = none }
    if member is not none { stranded[partition] = none }
  }

  by_topic = supplies(roster, subscribers, eligible_homes, settled, stranded)
  var room = quotas.balance(by_topic, roster.subscriptions.size)

  // Every partition that can stay has to be counted before any other is dealt.
  var keepers: List<ConsumerId?> = List.filled(roster.topic_of.size, none)
  keep_while_room(roster, settled, edit room, edit keepers)
  keep_while_room(roster, eligible_homes, edit room, edit keepers)
  keep_while_room(roster, stranded, edit room, edit keepers)

  var owners = List<ConsumerId?>()
  for partition, topic in roster.topic_of {
    owners.push(deal(subscribers[topic], keepers[partition], edit room[topic]))
  }

  owners
}

fn subscribers_by_topic(roster: Roster, members: [ConsumerId]) -> List<List<ConsumerId>> {
  List.filled_by(roster.topic_count, topic => {
    members.filter(member => roster.subscriptions[member].has(topic))
  })
}

// Leaves out each owner that isn't a member who subscribes to the partition's topic.
fn eligible(
  roster: Roster,
  subscribers: [List<ConsumerId>],
  owners: [ConsumerId?],
) -> List<ConsumerId?> {
  List.filled_by(roster.topic_of.size, partition => {
    owner = try owners[partition]
    if subscribers[roster.topic_of[partition]].has(owner) { owner } else { none }
  })
}

fn supplies(
  roster: Roster,
  subscribers: [List<ConsumerId>],
  homes: [ConsumerId?],
  settled: [ConsumerId?],
  stranded: [ConsumerId?],
) -> List<Supply> {
  zeros: List<Size> = List.filled(roster.subscriptions.size, 0)
  var by_topic = subscribers.map(each => {
    Supply { size: 0, subscribers: each, at_home: zeros, settled: zeros, stranded: zeros }
  })

  for partition, topic in roster.topic_of {
    by_topic[topic].size += 1
    if homes[partition] is some(owner) { by_topic[topic].at_home[owner] += 1 }
    if settled[partition] is some(owner) { by_topic[topic].settled[owner] += 1 }
    if stranded[partition] is some(owner) { by_topic[topic].stranded[owner] += 1 }
  }

  by_topic
}

fn keep_while_room(
  roster: Roster,
  owners: [ConsumerId?],
  edit room: [List<Size>],
  edit keepers: [ConsumerId?],
) {
  for partition, topic in roster.topic_of {
    if keepers[partition] is none and owners[partition] is some(owner) and room[topic][owner] > 0 {
      room[topic][owner] -= 1
      keepers[partition] = owner
    }
  }
}

// Picks one partition's owner: its keeper if it has one, or else a subscriber with room left.
fn deal(subscribers: [ConsumerId], keeper: ConsumerId?, edit room: [Size]) -> ConsumerId? {
  claim (result is none) == subscribers.is_empty()
  claim if result is some(owner) { subscribers.has(owner) }

  if keeper is some(owner) and subscribers.has(owner) { return owner }
  if subscribers.is_empty() { return none }
  owner = subscribers.first_where(subscriber => room[subscriber] > 0)
    else panic("a topic's quotas add up to its size")
  room[owner] -= 1
  owner
}
