// How the report writes partitions, consumers and times.
import ./ids { ConsumerId }
import ./protocol { Time }
import ./roster { Roster }
import ./scenario { Names, Target }

pub data Labels {
  topics: List<Text>,
  partitions: List<Text>,  // such as orders/2
  consumers: List<Text>,
}

pub fn Labels.new(roster: Roster, names: Names) -> Labels {
  var partitions = List<Text>(), counts = List.filled(roster.topic_count, 0)
  for topic in roster.topic_of {
    partitions.push("{names.topics[topic]}/{counts[topic]}")
    counts[topic] += 1
  }

  Labels { topics: names.topics, partitions, consumers: names.consumers }
}

pub fn Labels.consumer_or_nobody(self, consumer: ConsumerId?) -> Text {
  if consumer is some(id) { @consumers[id] } else { "(nobody)" }
}

pub fn Labels.target(self, target: Target) -> Text {
  match target {
    :topic(id) => @topics[id]
    :partition(id) => @partitions[id]
  }
}

pub fn seconds(time: Time) -> Text { "{time.ms() / 1000}.{(time.ms() % 1000).zero_pad(3)}s" }
