// What the script and the nodes did, for the report. No node reads these.
import ./ids { ConsumerId, PartitionId }
import ./protocol { Position }
import ./scenario { Action }

pub type Event =
  | scripted(Action)
  | membership(ConsumerId, Membership)
  | assigned(Assignment)
  | partition(PartitionEvent)

pub type Membership = admitted | restarted | departed | expired

pub data Assignment {
  members: List<ConsumerId>,
  owners: List<ConsumerId?>,  // by partition
}

pub data PartitionEvent {
  kind: Kind,
  partition: PartitionId,
  consumer: ConsumerId,
  position: Position,
}

pub type Kind =
  | withdrawn
  | granted
  | refused  // A former owner tried to save this position.
  | started
  | consumed  // The consumer read the message at this position.
  | stopped(Cause)

pub type Cause = released | lease_ended | left | crashed
