import ./ids { ConsumerId, PartitionId, TopicId }

// The partitions, and each consumer's subscriptions. These don't change during a run.
pub data Roster {
  topic_count: Size,
  topic_of: List<TopicId>,             // by partition
  subscriptions: List<List<TopicId>>,  // by consumer
}

pub spec fn Roster.may_read(self, consumer: ConsumerId, partition: PartitionId) -> Bool {
  consumer < @subscriptions.size
    and partition < @topic_of.size
    and @subscriptions[consumer].has(@topic_of[partition])
}
