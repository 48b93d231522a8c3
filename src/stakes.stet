// A consumer's stake is the partitions that the plan gives it, or that it owned when the plan was
// made. It can have no others until the next plan, so the coordinator only has to look at these to
// grant, revoke or list its partitions.
import ./events { Event, PartitionEvent }
import ./ids { ConsumerId, PartitionId }
import ./ownership { Ownership }
import ./protocol { Grant }

// The stake is in order, and has every partition that the consumer owns or is planned to.
pub spec fn is_stake(
  stake: [PartitionId],
  partitions: [Ownership],
  planned: [ConsumerId?],
  consumer: ConsumerId,
) -> Bool {
  planned.size == partitions.size
    and is_ascending(stake)
    and every partition, record in partitions {
      if record.owner == consumer or planned[partition] == consumer { stake.has(partition) }
    }
}

spec fn is_ascending(stake: [PartitionId]) -> Bool {
  every later in 0..stake.size {
    every earlier in 0..later { stake[earlier] < stake[later] }
  }
}

pub fn find_all(
  partitions: [Ownership],
  planned: [ConsumerId?],
  consumer_count: Size,
) -> List<List<PartitionId>> {
  require planned.size == partitions.size
  claim result.size == consumer_count
  claim every consumer, stake in result { is_stake(stake, partitions, planned, consumer) }

  var stakes = List.filled(consumer_count, List<PartitionId>())
  for partition, record in partitions {
    invariant every stake in stakes {
      every done in stake { done < partition }
    }

    if record.owner is some(owner) { stakes[owner].push(partition) }
    if planned[partition] is some(next) and next != record.owner { stakes[next].push(partition) }
  }

  stakes
}

pub fn revoke_all(edit partitions: [Ownership], consumer: ConsumerId, stake: [PartitionId]) {
  proved require every partition, record in partitions {
    if record.owner == consumer { stake.has(partition) }
  }

  claim every partition, was in old partitions {
    if was.owner == consumer {
      partitions[partition].owner is none
        and partitions[partition].last_owner == was.last_owner
        and partitions[partition].saved == was.saved
        and partitions[partition].epoch == was.epoch
    } else {
      partitions[partition] == was
    }
  }

  for partition in stake {
    edit record = partitions[partition]
    if record.owner == consumer { record.revoke() }
  }
}

pub fn grant_free(
  edit partitions: [Ownership],
  planned: [ConsumerId?],
  consumer: ConsumerId,
  stake: [PartitionId],
  edit events: List<Event>,
) {
  proved require is_stake(stake, partitions, planned, consumer)
  claim every partition, was in old partitions {
    if was.owner is none and planned[partition] == consumer {
      partitions[partition].owner == consumer
        and partitions[partition].saved == was.saved
        and partitions[partition].epoch > was.epoch
    } else {
      partitions[partition] == was
    }
  }

  claim (old events).is_prefix_of(events)
  claim every index in (old events).size..events.size {
    events[index] is :partition(change) and change.kind is :granted
  }

  for partition in stake {
    edit record = partitions[partition]
    if record.owner is none and planned[partition] == consumer {
      record.grant(consumer)
      events.push(:partition(PartitionEvent {
        kind: :granted,
        partition,
        consumer,
        position: record.saved,
      }))
    }
  }
}

pub fn grants_of(
  partitions: [Ownership],
  planned: [ConsumerId?],
  consumer: ConsumerId,
  stake: [PartitionId],
) -> Map<PartitionId, Grant> {
  proved require is_stake(stake, partitions, planned, consumer)
  claim lists_owned(result, partitions, planned, consumer)
  claim protocol.is_in_order(result)

  var grants = Map<PartitionId, Grant>()
  for index, partition in stake {
    invariant every at in 0..grants.size {
      every later in index..stake.size { grants.key_at(at) < stake[later] }
    }

    record = partitions[partition]
    if record.owner == consumer {
      grants[partition] = Grant {
        epoch: record.epoch,
        saved: record.saved,
        is_withdrawn: planned[partition] != consumer,
      }
    }
  }

  grants
}

pub spec fn lists_owned(
  grants: Map<PartitionId, Grant>,
  partitions: [Ownership],
  planned: [ConsumerId?],
  consumer: ConsumerId,
) -> Bool {
  (every partition, record in partitions {
    if record.owner == consumer { grants.has(partition) }
  })
    and every partition, grant in grants {
      partition < partitions.size
        and partition < planned.size
        and partitions[partition].owner == consumer
        and grant.epoch == partitions[partition].epoch
        and grant.saved == partitions[partition].saved
        and grant.is_withdrawn == (planned[partition] != consumer)
    }
}
