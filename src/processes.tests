import ./events { Event }
import ./feed { Feeds }
import ./protocol { Timing }

test "a change moves a process in the agenda, and one that ends it takes it out" {
  var processes = Processes(3), events = List<Event>()
  for id in [2, 1] { processes.start(Consumer(id, 1, Timing {}, 0s)) }
  expect processes.first_due() == Alarm { time: 0s, consumer: 1 }

  processes.change(1, (edit consumer) => { _ = consumer.tick(0s, Feeds {}, edit events) })
  expect processes.first_due() == Alarm { time: 0s, consumer: 2 }
  expect [0, 1, 2].map(id => processes.is_due(id, 0s)) == [false, false, true]

  processes.change(2, (edit consumer) => consumer.crash(edit events))
  expect processes.slots[2] is none
  expect processes.first_due() == Alarm { time: 100ms, consumer: 1 }
}
