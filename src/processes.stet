// The consumers' processes, and which of them is due next.
import ./agenda { Agenda, Alarm }
import ./consumer { Consumer }
import ./ids { ConsumerId }
import ./protocol { Time }

pub type Processes {
  // By consumer, and none for one that has no process.
  pub readonly slots: List<Consumer?>,
  agenda: Agenda,
}
  // The agenda is never out of date.
  claim @agenda.times.size == @slots.size
  claim every id, slot in @slots { @agenda.times[id] == slot?.next_tick() }

pub fn Processes.new(consumer_count: Size) -> Processes {
  Processes { slots: List.filled(consumer_count, none), agenda: Agenda(consumer_count) }
}

// Returns the earliest, and in a tie, the consumer that's listed first.
pub fn Processes.first_due(self) -> Alarm? { @agenda.first() }

pub fn Processes.is_due(self, id: ConsumerId, now: Time) -> Bool {
  @agenda.times[id] is some(time) and time <= now
}

pub fn Processes.start(edit self, take consumer: Consumer) {
  id = consumer.id
  @agenda.set(id, consumer.next_tick())
  @slots[id] = consumer
}

// Does nothing if the consumer has no process, and removes one that the change ends. This is the
// only way to change one, so the agenda always hears of it.
pub inline fn Processes.change(edit self, id: ConsumerId, apply: fn(edit Consumer)) {
  edit consumer = @slots[id] else return
  apply(edit consumer)
  if consumer.phase is :gone { @slots[id] = none }
  @agenda.set(id, @slots[id]?.next_tick())
}
