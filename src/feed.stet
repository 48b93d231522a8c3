// When each of a partition's messages is written. That's worked out from the rates whenever it's
// asked for, so a message that nobody reads costs nothing.
import ./events { Event }
import ./ids { PartitionId, TopicId }
import ./protocol { Position, Time }
import ./rate { WriteRate }
import ./scenario { Scenario }

// It starts empty, at 0/s.
pub type Feed { stretches: List<Stretch> = [] }

// One rate, which lasts until the next stretch begins. `first` is the position of its first
// message.
type Stretch { from: Time, per_second: WriteRate, first: Int }

pub fn Feed.new() -> Feed { Feed {} }

// Rates have to be set in order of time.
pub fn Feed.set_rate(edit self, from: Time, per_second: WriteRate) {
  @stretches.push(Stretch { from, per_second, first: @written_before(from) })
}

// Returns how many messages are written before this time.
pub fn Feed.written_before(self, time: Time) -> Int {
  begun = @stretches.partition_point(stretch => stretch.from < time)
  stretch = @stretches[..begun].last() else return 0
  stretch.first + rate.count_within(stretch.per_second, time - stretch.from)
}

// Returns when the message at this position is written, or none if it never is.
pub fn Feed.time_of(self, position: Int) -> Time? {
  begun = @stretches.partition_point(stretch => stretch.first <= position)
  stretch = try @stretches[..begun].last()
  if stretch.per_second == 0 { return none }
  stretch.from + rate.offset_of(stretch.per_second, position - stretch.first)
}

// The feeds of the partitions that start empty. Any other partition never runs out.
pub data Feeds { by_partition: List<Frozen<Feed>?> = [] }

// A topic's partitions share one feed, apart from those that a step names by themselves. So a step
// for a large topic is stored once.
type TopicFeeds {
  common: Frozen<Feed> = Frozen.of(Feed()),
  own: Map<PartitionId, Frozen<Feed>> = Map(),
}

pub fn Feeds.new(scenario: Scenario) -> Feeds {
  var topics = Map<TopicId, TopicFeeds>()
  for step in scenario.script {
    :traffic(target, per_second) = step.action else continue
    match target {
      :topic(id) => {
        edit topic = topics.get_or_insert(id, TopicFeeds {})
        topic.common.edit_value(feed => feed.set_rate(step.time, per_second))
        for _, edit own in topic.own {
          own.edit_value(feed => feed.set_rate(step.time, per_second))
        }
      }
      :partition(id) => {
        edit topic = topics.get_or_insert(scenario.roster.topic_of[id], TopicFeeds {})
        edit own = topic.own.get_or_insert(id, topic.common)
        own.edit_value(feed => feed.set_rate(step.time, per_second))
      }
    }
  }

  var by_partition: List<Frozen<Feed>?> = List.filled(scenario.roster.topic_of.size, none)
  for partition, id in scenario.roster.topic_of {
    topic = topics.get(id) else continue
    by_partition[partition] = topic.own.get(partition) else topic.common
  }

  Feeds { by_partition }
}

// Says whether the message at this position has been written, by the end of this millisecond.
pub fn Feeds.is_written(self, partition: PartitionId, position: Position, now: Time) -> Bool {
  some(some(feed)) = @by_partition.get(partition) else return true
  feed.time_of(position) is some(time) and time <= now
}

// If this event is a read, its message has been written by now.
pub spec fn Feeds.allows(self, event: Event, now: Time) -> Bool {
  if event is :partition(change) and change.kind is :consumed {
    @is_written(change.partition, change.position, now)
  }
}
