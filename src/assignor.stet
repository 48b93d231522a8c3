// Decides who should own each partition.
import ./ids { ConsumerId, PartitionId, TopicId }
import ./quotas { Supply }
import ./roster { Roster }

// Shares the partitions out as evenly as the members' subscriptions allow, and subject to that,
// leaves as many as possible with their `previous` owners. Both lists of owners are by partition.
pub fn assign(roster: Roster, members: [ConsumerId], previous: [ConsumerId?]) -> List<ConsumerId?> {
  claim result.size == roster.topic_of.size

  // A partition goes only to a member that subscribes to its topic.
  claim every partition, owner in result {
    if owner is some(consumer) {
      members.has(consumer) and roster.may_read(consumer, partition)
    }
  }

  // It's left out only if there's no such member.
  claim every partition, owner in result {
    if owner is none {
      every member in members { not roster.may_read(member, partition) }
    }
  }

  subscribers = subscribers_by_topic(roster, members)
  var room = quotas.balance(supplies(roster, subscribers, previous), roster.subscriptions.size)

  // Every partition that can stay has to be counted before any other is dealt.
  var stays = List<Bool>()
  for partition, topic in roster.topic_of {
    if previous[partition] is some(owner) and room[topic][owner] > 0 {
      room[topic][owner] -= 1
      stays.push(true)
    } else {
      stays.push(false)
    }
  }

  var owners = List<ConsumerId?>()
  for partition, topic in roster.topic_of {
    keeper = if stays[partition] { previous[partition] } else { none }
    owners.push(deal(subscribers[topic], keeper, edit room[topic]))
  }

  owners
}

fn subscribers_by_topic(roster: Roster, members: [ConsumerId]) -> List<List<ConsumerId>> {
  List.filled_by(roster.topic_count, topic => {
    members.filter(member => roster.subscriptions[member].has(topic))
  })
}

fn supplies(
  roster: Roster,
  subscribers: [List<ConsumerId>],
  previous: [ConsumerId?],
) -> List<Supply> {
  var by_topic = subscribers.map(each => {
    Supply { size: 0, subscribers: each, held: List.filled(roster.subscriptions.size, 0) }
  })

  for partition, topic in roster.topic_of {
    by_topic[topic].size += 1
    if previous[partition] is some(owner) and subscribers[topic].has(owner) {
      by_topic[topic].held[owner] += 1
    }
  }

  by_topic
}

// Picks one partition's owner: its keeper if it has one, or else a subscriber with room left.
fn deal(subscribers: [ConsumerId], keeper: ConsumerId?, edit room: [Size]) -> ConsumerId? {
  claim (result is none) == subscribers.is_empty()
  claim if result is some(owner) { subscribers.has(owner) }

  if keeper is some(owner) and subscribers.has(owner) { return owner }
  if subscribers.is_empty() { return none }
  owner = subscribers.first_where(subscriber => room[subscriber] > 0)
    else panic("a topic's quotas add up to its size")
  room[owner] -= 1
  owner
}
