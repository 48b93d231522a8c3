// When each consumer next has something to do, so that a run needn't look at those that haven't.
import ./ids { ConsumerId }
import ./protocol { Time }

pub data Alarm { time: Time, consumer: ConsumerId }

fn rings_first(a: Alarm, b: Alarm) -> Bool { (a.time, a.consumer) < (b.time, b.consumer) }

pub type Agenda {
  pub readonly times: List<Time?>,  // by consumer
  // An alarm that has been replaced stays here until it would come first.
  alarms: Heap<Alarm> = Heap(),
}
  claim is_heap(@alarms.items(), rings_first)
  claim every consumer, due in @times {
    if due is some(time) { @alarms.items().has(Alarm { time, consumer }) }
  }

pub fn Agenda.new(consumer_count: Size) -> Agenda {
  Agenda { times: List.filled(consumer_count, none) }
}

// Returns the earliest, and in a tie, the consumer that's listed first.
pub fn Agenda.first(self) -> Alarm? {
  claim every due in @times {
    if due is some(time) { result is some(first) and first.time <= time }
  }

  @alarms.peek()
}

// The time is none for a consumer that has no process.
pub fn Agenda.set(edit self, consumer: ConsumerId, due: Time?) {
  claim @times == (old @times).with_item_at(consumer, due)

  if @times[consumer] == due { return }
  @times[consumer] = due
  if due is some(time) {
    if @alarms.peek()?.consumer == consumer {
      @alarms.replace_first(Alarm { time, consumer }, rings_first)
    } else {
      @alarms.push(Alarm { time, consumer }, rings_first)
    }
  }

  while @alarms.peek() is some(first) and @times[first.consumer] != first.time {
    @alarms.pop(rings_first)
  }
}
