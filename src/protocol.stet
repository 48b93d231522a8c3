// The two messages that cross the network. Each states all that its sender has to say, so a lost
// one needs no retry: the next one replaces it.
import ./ids { ConsumerId, PartitionId }

// The number of the next message to read in a partition's log.
pub type Position = Size

// Counts the times that a partition has been granted, so it tells one ownership from another.
pub type Epoch = Size

// The time since the run began.
pub type Time = Duration

pub type Interval = Duration where it > 0s

// These never change in a run. The timeout can, so a consumer only knows it from each reply.
pub data Timing {
  heartbeat: Interval = 500ms,
  // How often a consumer with no speed reads a message from each of its partitions.
  pace: Interval = 100ms,
}

// Orders one consumer's heartbeats. Each time that its process starts, it's a new incarnation.
pub data Stamp { incarnation: Size, sequence: Size }

pub Stamp is Ordered

// From a consumer to the coordinator. It joins the group, stays in it, and saves positions.
pub data Heartbeat {
  sender: ConsumerId,
  stamp: Stamp,
  // The newest reply that the sender has had. Before its first, the sequence is 0.
  answered: Stamp,
  sent_at: Time,
  is_leaving: Bool = false,
  progress: Map<PartitionId, Progress> = Map(),
}

pub data Progress {
  epoch: Epoch,
  position: Position,
  is_released: Bool = false,  // The sender has stopped for good, so this position is its last.
}

// From the coordinator, in answer to a heartbeat. It lists all that the consumer owns.
pub data Reply {
  recipient: ConsumerId,
  stamp: Stamp,  // This and `sent_at` are the heartbeat's.
  sent_at: Time,
  timeout: Interval,  // The one that was in force when the coordinator replied.
  is_farewell: Bool = false,
  grants: Map<PartitionId, Grant> = Map(),  // in order of partition
}

pub fn Reply.lease_end(self) -> Time { @sent_at + @timeout }

pub data Grant {
  epoch: Epoch,
  saved: Position,
  is_withdrawn: Bool = false,  // The partition has to move, so its owner should release it.
}

pub spec fn is_in_order<V>(by_partition: Map<PartitionId, V>) -> Bool {
  every earlier in 0..by_partition.size {
    every later in earlier + 1..by_partition.size {
      by_partition.key_at(earlier) < by_partition.key_at(later)
    }
  }
}
