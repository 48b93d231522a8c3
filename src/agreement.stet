// What stays true between the nodes, for the claims on Simulation. None of this runs. It speaks of
// every packet that was ever sent, so it holds however they're lost, repeated or reordered.
import ./consumer { Consumer }
import ./coordinator { Coordinator }
import ./ids { ConsumerId, PartitionId }
import ./network { History }
import ./protocol { Epoch, Heartbeat, Reply, Stamp, Time }

// Under this epoch, the coordinator has the consumer as the partition's owner.
pub spec fn owns(
  coordinator: Coordinator,
  id: ConsumerId,
  partition: PartitionId,
  epoch: Epoch,
) -> Bool {
  partition < coordinator.partitions.size
    and coordinator.partitions[partition].owner == id
    and coordinator.partitions[partition].epoch == epoch
}

spec fn has_begun(coordinator: Coordinator, partition: PartitionId, epoch: Epoch) -> Bool {
  partition < coordinator.partitions.size and epoch <= coordinator.partitions[partition].epoch
}

spec fn grants(reply: Reply, partition: PartitionId, epoch: Epoch) -> Bool {
  reply.grants.get(partition) is some(grant) and grant.epoch == epoch
}

spec fn follows(later: Reply, earlier: Reply) -> Bool {
  later.recipient == earlier.recipient and later.stamp >= earlier.stamp
}

// The coordinator remembers the stamp and the epochs of each reply.
pub spec fn remembers(coordinator: Coordinator, replies: [Reply]) -> Bool {
  every reply in replies {
    reply.recipient < coordinator.peers.size
      and coordinator.peers[reply.recipient].newest_stamp is some(newest)
      and reply.stamp <= newest
      and every partition, grant in reply.grants { has_begun(coordinator, partition, grant.epoch) }
  }
}

// Once a grant has been made, every later reply repeats it for as long as it stands.
pub spec fn repeats_standing_grants(coordinator: Coordinator, replies: [Reply]) -> Bool {
  every first in replies {
    every second in replies {
      every partition, grant in first.grants {
        if follows(second, first) and owns(coordinator, first.recipient, partition, grant.epoch) {
          grants(second, partition, grant.epoch)
        }
      }
    }
  }
}

// Once a reply has left a grant out, no later one brings it back.
pub spec fn revives_no_grant(replies: [Reply]) -> Bool {
  every first in replies {
    every second in replies {
      every third in replies {
        every partition, grant in first.grants {
          if follows(second, first)
              and follows(third, second)
              and grants(third, partition, grant.epoch) {
            grants(second, partition, grant.epoch)
          }
        }
      }
    }
  }
}

// No packet comes from the future, from a process that hasn't started, or from a later epoch.
pub spec fn is_past(
  history: History,
  coordinator: Coordinator,
  now: Time,
  start_count: Size,
) -> Bool {
  (every reply in history.replies { reply.sent_at <= now })
    and (every peer in coordinator.peers {
      if peer.newest_stamp is some(stamp) { stamp.incarnation <= start_count }
    })
    and every heartbeat in history.heartbeats {
      heartbeat.sent_at <= now
        and heartbeat.stamp.incarnation <= start_count
        and heartbeat.answered.incarnation <= start_count
        and every partition, progress in heartbeat.progress {
          has_begun(coordinator, partition, progress.epoch)
        }
    }
}

pub spec fn is_from(heartbeat: Heartbeat, consumer: Consumer) -> Bool {
  heartbeat.sender == consumer.id
    and heartbeat.stamp.incarnation == consumer.newest_sent.incarnation
}

pub spec fn would_heed(consumer: Consumer, reply: Reply) -> Bool {
  consumer.phase is :running
    and reply.recipient == consumer.id
    and reply.stamp > consumer.newest_answered
}

// The consumer's partitions are kept until this time, unless it has had a later reply than `stamp`.
spec fn keeps_until(coordinator: Coordinator, id: ConsumerId, stamp: Stamp, time: Time) -> Bool {
  id < coordinator.peers.size and any lease in coordinator.peers[id].leases.offered {
    stamp <= lease.stamp and time <= lease.end
  }
}

// No process of this consumer is newer, and it hasn't said goodbye while it's running.
pub spec fn is_newest(
  consumer: Consumer,
  coordinator: Coordinator,
  heartbeats: [Heartbeat],
) -> Bool {
  consumer.id < coordinator.peers.size
    and (if coordinator.peers[consumer.id].newest_stamp is some(newest) {
      newest.incarnation <= consumer.newest_sent.incarnation
    })
    and every heartbeat in heartbeats {
      (if heartbeat.sender == consumer.id {
        heartbeat.stamp.incarnation <= consumer.newest_sent.incarnation
      })
        and if is_from(heartbeat, consumer) and heartbeat.is_leaving {
          consumer.phase is not :running
        }
    }
}

// No heartbeat speaks of a later reply than the consumer has had.
pub spec fn has_had_answers(consumer: Consumer, heartbeats: [Heartbeat]) -> Bool {
  every heartbeat in heartbeats {
    if heartbeat.sender == consumer.id { heartbeat.answered <= consumer.newest_answered }
  }
}

// All that it holds was granted to this process, and while it's running, by the last reply.
pub spec fn holds_only_grants(consumer: Consumer, replies: [Reply]) -> Bool {
  every partition, holding in consumer.holdings {
    any reply in replies {
      reply.recipient == consumer.id
        and reply.stamp.incarnation == consumer.newest_sent.incarnation
        and (consumer.phase is not :running or reply.stamp == consumer.newest_answered)
        and grants(reply, partition, holding.epoch)
    }
  }
}

// While a grant stands, the consumer stands by whatever it has reported of it.
pub spec fn stands_by_reports(
  consumer: Consumer,
  coordinator: Coordinator,
  heartbeats: [Heartbeat],
) -> Bool {
  every heartbeat in heartbeats {
    every partition, progress in heartbeat.progress {
      if is_from(heartbeat, consumer)
          and owns(coordinator, consumer.id, partition, progress.epoch) {
        consumer.holdings.get(partition) is some(holding)
          and holding.epoch == progress.epoch
          and holding.position >= progress.position
          and if progress.is_released { holding.state is :released }
      }
    }
  }
}

// The coordinator keeps what the consumer is reading for it, at least until its lease ends.
pub spec fn has_backed_lease(consumer: Consumer, coordinator: Coordinator) -> Bool {
  every partition, holding in consumer.holdings {
    if holding.state is :reading {
      owns(coordinator, consumer.id, partition, holding.epoch)
        and consumer.lease_end is some(end)
        and keeps_until(coordinator, consumer.id, consumer.newest_answered, end)
    }
  }
}

// The same would be true if any reply arrived now, except of what's withdrawn or released.
pub spec fn has_backed_offers(
  consumer: Consumer,
  coordinator: Coordinator,
  replies: [Reply],
  now: Time,
) -> Bool {
  every reply in replies {
    every partition, grant in reply.grants {
      if would_heed(consumer, reply)
          and now < reply.lease_end()
          and not grant.is_withdrawn
          and not consumer.has_released(partition, grant.epoch) {
        owns(coordinator, consumer.id, partition, grant.epoch)
          and keeps_until(coordinator, consumer.id, reply.stamp, reply.lease_end())
      }
    }
  }
}

// Until the consumer takes a grant up, the saved position stays as the grant has it. After that it
// never passes the consumer's own.
pub spec fn follows_saved(consumer: Consumer, coordinator: Coordinator, replies: [Reply]) -> Bool {
  (every partition, holding in consumer.holdings {
    if owns(coordinator, consumer.id, partition, holding.epoch) {
      coordinator.partitions[partition].saved <= holding.position
    }
  })
    and every reply in replies {
      every partition, grant in reply.grants {
        if would_heed(consumer, reply)
            and owns(coordinator, consumer.id, partition, grant.epoch)
            and not consumer.holds(partition, grant.epoch) {
          grant.saved == coordinator.partitions[partition].saved
        }
      }
    }
}

// A consumer forgets a release when a reply leaves the partition out. This is why that's safe: no
// later reply has the grant either.
pub proof fn forgets_only_ended_grants(consumer: Consumer, reply: Reply, history: History) {
  require history.has(:reply(reply)), would_heed(consumer, reply)
  require revives_no_grant(history.replies), holds_only_grants(consumer, history.replies)
  claim every later in history.replies {
    every partition, holding in consumer.holdings {
      if follows(later, reply) and grants(later, partition, holding.epoch) {
        grants(reply, partition, holding.epoch)
      }
    }
  }
}

// Nor does it forget anything that it still owns, since the reply repeats that.
pub proof fn keeps_standing_grants(
  consumer: Consumer,
  coordinator: Coordinator,
  reply: Reply,
  history: History,
) {
  require history.has(:reply(reply)), would_heed(consumer, reply)
  require repeats_standing_grants(coordinator, history.replies)
  require holds_only_grants(consumer, history.replies)
  claim every partition, holding in consumer.holdings {
    if owns(coordinator, consumer.id, partition, holding.epoch) {
      grants(reply, partition, holding.epoch)
    }
  }
}

// The lease that a consumer takes from a reply is backed, since the offer was.
pub proof fn backs_new_lease(
  before: Consumer,
  after: Consumer,
  coordinator: Coordinator,
  reply: Reply,
  history: History,
  now: Time,
) {
  require history.has(:reply(reply)), would_heed(before, reply)
  require has_backed_offers(before, coordinator, history.replies, now)
  require after.id == before.id, after.newest_answered == reply.stamp
  require every partition, holding in after.holdings {
    if holding.state is :reading {
      now < reply.lease_end()
        and after.lease_end == reply.lease_end()
        and reply.grants.get(partition) is some(grant)
        and grant.epoch == holding.epoch
        and not grant.is_withdrawn
        and not before.has_released(partition, grant.epoch)
    }
  }

  claim has_backed_lease(after, coordinator)
}
