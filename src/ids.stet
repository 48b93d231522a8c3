// Topics, partitions and consumers are numbered from 0, in the order that the scenario lists them.

pub type TopicId = Size
pub type ConsumerId = Size

// The numbering runs on from one topic to the next, so it identifies a partition by itself.
pub type PartitionId = Size
