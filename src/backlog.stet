// Works out how far each partition's readers fell behind. A backlog only grows between first reads,
// so it's enough to look at it around each of those, and at the end.
import ./events { PartitionEvent }
import ./feed { Feed, Feeds }
import ./ids { PartitionId }
import ./protocol { Position, Time }

// For the partitions that started empty, in order.
pub type Backlogs { pub readonly by_partition: Map<PartitionId, Backlog> }

pub fn Backlogs.new(feeds: Feeds) -> Backlogs {
  var by_partition = Map<PartitionId, Backlog>()
  for partition, slot in feeds.by_partition {
    if slot is some(feed) { by_partition[partition] = Backlog { feed } }
  }

  Backlogs { by_partition }
}

pub fn Backlogs.add(edit self, now: Time, event: PartitionEvent) {
  if event.kind is :consumed and edit @by_partition.get(event.partition) is some(backlog) {
    backlog.see_read(event.position, now)
  }
}

pub fn Backlogs.finish(edit self, end: Time) {
  for _, edit backlog in @by_partition { backlog.advance_to(end) }
}

pub type Backlog {
  feed: Frozen<Feed>,
  pub readonly written: Int = 0,  // when it was last looked at
  read_up_to: Position = 0,
  pub readonly peak: Int = 0,
  pub readonly peak_at: Time? = none,
  pub readonly cleared_at: Time? = none,  // the first time after the peak
  pub readonly longest_wait: Duration = 0s,
}

pub fn Backlog.unread(self) -> Int { @written - @read_up_to }

fn Backlog.see_read(edit self, position: Position, now: Time) {
  if position < @read_up_to { return }  // A reread changes nothing.
  @advance_to(now)
  @read_up_to = position + 1
  @written = @feed.written_before(now + 1ms)
  if @unread() == 0 and @peak > 0 and @cleared_at is none { @cleared_at = now }
}

// Takes in the messages that are written before this time, with no first read since the last one.
fn Backlog.advance_to(edit self, time: Time) {
  @written = @feed.written_before(time)
  if @unread() <= 0 { return }
  @longest_wait = max(@longest_wait, time - time_of_written(@feed, @read_up_to))
  if @unread() > @peak {
    @peak = @unread()
    @peak_at = time_of_written(@feed, @written - 1)
    @cleared_at = none
  }
}

fn time_of_written(feed: Feed, position: Int) -> Time {
  feed.time_of(position) else panic("a message that was counted has been written")
}
