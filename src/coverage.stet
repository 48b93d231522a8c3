// Says that no message has been skipped, for the claims on Simulation. None of this runs.
import ./consumer { Consumer }
import ./coordinator { Coordinator }
import ./events { Event }
import ./ids { PartitionId }
import ./network { History }

spec fn is_read_of(event: Event, partition: PartitionId, position: Int) -> Bool {
  event is :partition(change)
    and change.kind is :consumed
    and change.partition == partition
    and change.position == position
}

// Somebody has read each of the partition's messages before this position.
pub spec fn is_read_up_to(events: [Event], partition: PartitionId, position: Int) -> Bool {
  every earlier in 0..position {
    any event in events { is_read_of(event, partition, earlier) }
  }
}

pub spec fn covers_saved(events: [Event], coordinator: Coordinator) -> Bool {
  every partition, record in coordinator.partitions {
    is_read_up_to(events, partition, record.saved)
  }
}

pub spec fn covers_holdings(events: [Event], consumer: Consumer) -> Bool {
  every partition, holding in consumer.holdings {
    is_read_up_to(events, partition, holding.position)
  }
}

pub spec fn covers_packets(events: [Event], history: History) -> Bool {
  (every heartbeat in history.heartbeats {
    every partition, progress in heartbeat.progress {
      is_read_up_to(events, partition, progress.position)
    }
  })
    and every reply in history.replies {
      every partition, grant in reply.grants { is_read_up_to(events, partition, grant.saved) }
    }
}
