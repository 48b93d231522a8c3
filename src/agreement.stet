// What stays true between the nodes, for the claims on Simulation. None of this runs. It speaks of
// every packet that was ever sent, so it holds however they're lost, repeated or reordered.
import ./coordinator { Coordinator }
import ./ids { ConsumerId, PartitionId }
import ./protocol { Epoch, Reply }

// Under this epoch, the coordinator has the consumer as the partition's owner.
pub spec fn owns(
  coordinator: Coordinator,
  id: ConsumerId,
  partition: PartitionId,
  epoch: Epoch,
) -> Bool {
  partition < coordinator.partitions.size
    and coordinator.partitions[partition].owner == id
    and coordinator.partitions[partition].epoch == epoch
}

spec fn has_begun(coordinator: Coordinator, partition: PartitionId, epoch: Epoch) -> Bool {
  partition < coordinator.partitions.size and epoch <= coordinator.partitions[partition].epoch
}

spec fn grants(reply: Reply, partition: PartitionId, epoch: Epoch) -> Bool {
  reply.grants.get(partition) is some(grant) and grant.epoch == epoch
}

spec fn follows(later: Reply, earlier: Reply) -> Bool {
  later.recipient == earlier.recipient and later.stamp >= earlier.stamp
}

// The coordinator remembers the stamp and the epochs of each reply.
pub spec fn remembers(coordinator: Coordinator, replies: [Reply]) -> Bool {
  every reply in replies {
    reply.recipient < coordinator.newest_stamps.size
      and coordinator.newest_stamps[reply.recipient] is some(newest)
      and reply.stamp <= newest
      and every partition, grant in reply.grants { has_begun(coordinator, partition, grant.epoch) }
  }
}

// Once a grant has been made, every later reply repeats it for as long as it stands.
pub spec fn repeats_standing_grants(coordinator: Coordinator, replies: [Reply]) -> Bool {
  every first in replies {
    every second in replies {
      every partition, grant in first.grants {
        if follows(second, first) and owns(coordinator, first.recipient, partition, grant.epoch) {
          grants(second, partition, grant.epoch)
        }
      }
    }
  }
}

// Once a reply has left a grant out, no later one brings it back.
pub spec fn revives_no_grant(replies: [Reply]) -> Bool {
  every first in replies {
    every second in replies {
      every third in replies {
        every partition, grant in first.grants {
          if follows(second, first)
              and follows(third, second)
              and grants(third, partition, grant.epoch) {
            grants(second, partition, grant.epoch)
          }
        }
      }
    }
  }
}
