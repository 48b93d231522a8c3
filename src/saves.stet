// Saves the positions in a heartbeat, and reports a former owner's as refused if that loses work.
import ./events { Event, PartitionEvent }
import ./ids { ConsumerId, PartitionId }
import ./ownership { Ownership }
import ./protocol { Heartbeat, Progress }

pub fn save_progress(edit partitions: [Ownership], heartbeat: Heartbeat, edit events: List<Event>) {
  claim every partition, was in old partitions {
    if heartbeat.progress.get(partition) is some(progress)
        and was.owner == heartbeat.sender
        and was.epoch == progress.epoch {
      partitions[partition].saved == max(was.saved, progress.position)
        and partitions[partition].epoch == was.epoch
        and partitions[partition].owner == if progress.is_released { none } else { was.owner }
    } else {
      partitions[partition] == was
    }
  }

  claim (old events).is_prefix_of(events)
  claim every index in (old events).size..events.size {
    is_no_false_refusal(events[index], heartbeat, old partitions)
  }

  claim reports_lost_work(events, heartbeat, old partitions)

  for partition, progress in heartbeat.progress {
    invariant every waiting, was in old partitions {
      if _rest.has(waiting) { partitions[waiting] == was }
    }

    invariant every index in (old events).size..events.size {
      is_no_false_refusal(events[index], heartbeat, old partitions)
    }

    is_saved = partitions[partition].save(heartbeat.sender, progress)

    // A consumer repeats its positions until it hears back. Refusing one that has been saved loses
    // nothing, so it isn't reported.
    if not is_saved and not partitions[partition].has_saved(progress) {
      events.push(:partition(PartitionEvent {
        kind: :refused,
        partition,
        consumer: heartbeat.sender,
        position: progress.position,
      }))
    }
  }
}

// What the present owner reports under the present epoch is saved, even as it releases the
// partition or leaves, unless the position would go back. Nothing else is.
pub spec fn position_after(was: Ownership, partition: PartitionId, heartbeat: Heartbeat) -> Int {
  if was.owner == heartbeat.sender
      and heartbeat.progress.get(partition) is some(progress)
      and progress.epoch == was.epoch {
    max(was.saved, progress.position)
  } else {
    was.saved
  }
}

// The grant is over, and the position is neither the one that stood saved when it ended, nor the
// one that's saved now.
spec fn is_lost_work(record: Ownership, sender: ConsumerId, progress: Progress) -> Bool {
  (record.owner != sender or record.epoch != progress.epoch)
    and record.endings.get(progress.epoch - 1) != progress.position
    and record.saved != progress.position
}

pub spec fn is_no_false_refusal(
  event: Event,
  heartbeat: Heartbeat,
  partitions: [Ownership],
) -> Bool {
  if event is :partition(change) and change.kind is :refused {
    change.consumer == heartbeat.sender
      and heartbeat.progress.get(change.partition) is some(progress)
      and change.position == progress.position
      and change.partition < partitions.size
      and is_lost_work(partitions[change.partition], heartbeat.sender, progress)
  }
}

pub spec fn reports_lost_work(
  events: [Event],
  heartbeat: Heartbeat,
  partitions: [Ownership],
) -> Bool {
  every partition, progress in heartbeat.progress {
    if partition < partitions.size
        and is_lost_work(partitions[partition], heartbeat.sender, progress) {
      events.has(:partition(PartitionEvent {
        kind: :refused,
        partition,
        consumer: heartbeat.sender,
        position: progress.position,
      }))
    }
  }
}
