// Works out a run's pauses and rereads from what the consumers did.
import ./events { Cause, PartitionEvent }
import ./ids { ConsumerId, PartitionId }
import ./protocol { Position, Time }

// A time when nobody read a partition, after somebody had.
pub data Pause {
  partition: PartitionId,
  from: Time,
  last_reader: ConsumerId,
  cause: Cause,
  resumed: Resumption? = none,
}

pub data Resumption { time: Time, reader: ConsumerId }

// Messages from `first` to `last` that one consumer read in a row, and had all been read before.
pub data Reread {
  partition: PartitionId,
  reader: ConsumerId,
  from: Time,
  first: Position,
  last: Position,
}

pub type Tally {
  pub readonly pauses: List<Pause> = [],
  pub readonly rereads: List<Reread> = [],
  pub readonly logs: List<LogState>,  // by partition
}

pub data LogState {
  reader: ConsumerId? = none,
  read_up_to: Position = 0,
  open_pause: Size? = none,   // an index in `pauses`
  open_reread: Size? = none,  // an index in `rereads`
}

pub fn Tally.new(partition_count: Size) -> Tally {
  Tally { logs: List.filled(partition_count, LogState {}) }
}

pub fn Tally.add(edit self, now: Time, event: PartitionEvent) {
  PartitionEvent { kind, partition, consumer, position } = event
  edit log = @logs[partition]
  match kind {
    :started => {
      log.reader = consumer
      if log.open_pause.take() is some(index) {
        @pauses[index].resumed = Resumption { time: now, reader: consumer }
      }
    }
    :stopped(cause) => {
      log.reader = none
      log.open_reread = none
      log.open_pause = @pauses.size
      @pauses.push(Pause { partition, from: now, last_reader: consumer, cause })
    }
    :consumed => if position >= log.read_up_to {
      log.read_up_to = position + 1
    } else if log.open_reread is some(index) {
      @rereads[index].last = position
    } else {
      log.open_reread = @rereads.size
      @rereads.push(Reread {
        partition,
        reader: consumer,
        from: now,
        first: position,
        last: position,
      })
    }
    :withdrawn | :granted | :refused => {}
  }
}
