// All that a run is made from.
import ./ids { ConsumerId, PartitionId, TopicId }
import ./network { Conditions }
import ./protocol { Interval, Time, Timing }
import ./rate { Speed, WriteRate }
import ./roster { Roster }

pub const default_timeout: Interval = 3s

pub data Scenario {
  roster: Roster,
  timing: Timing = Timing {},
  starting_timeout: Interval = default_timeout,  // A step can replace it.
  conditions: Conditions = Conditions {},
  seed: Int = 1,
  script: List<Step>,  // in order of time
  end: Time,
}

pub spec fn Scenario.has_fixed_timeout(self) -> Bool {
  every step in @script { step.action is not :timeout(_) }
}

pub data Step { time: Time, action: Action }

pub type Action =
  | consumer(Verb, ConsumerId)
  | network(Conditions)
  | traffic(Target, WriteRate)
  | speed(ConsumerId, Speed)
  | timeout(Interval)

pub type Target = topic(TopicId) | partition(PartitionId)
pub type Verb = join | leave | crash | cut | heal

// What the user calls each topic and consumer. Only the report needs these.
pub data Names { topics: List<Text> = [], consumers: List<Text> = [] }
