import ./protocol { Stamp }

fn Network.send_numbered(edit self, sender: ConsumerId, count: Size) {
  for sequence in 0..count {
    stamp = Stamp { incarnation: 1, sequence }
    answered = Stamp { incarnation: 1, sequence: 0 }
    @post(:heartbeat(Heartbeat { sender, stamp, answered, sent_at: 0s }))
  }

  @flush(0s)
}

fn Network.numbers_received(edit self, now: Time) -> List<Int> {
  var numbers = List<Int>()
  while @receive(now) is some(:heartbeat(heartbeat)) { numbers.push(heartbeat.stamp.sequence) }
  numbers
}

test "with a fixed delay, packets arrive on time and in order" {
  var network = Network(Conditions { delay: Delay { least: 10ms, most: 10ms } }, 1)
  network.send_numbered(0, 5)
  expect network.numbers_received(9ms) == []
  expect network.numbers_received(10ms) == [0, 1, 2, 3, 4]
}

test "a bad network loses, duplicates and reorders about as often as asked" {
  var network = Network(Conditions { loss: 20, duplicates: 10 }, 1)
  network.send_numbered(0, 1000)
  numbers = network.numbers_received(20ms)
  traffic = network.traffic
  expect 160 <= traffic.lost <= 240 and 55 <= traffic.duplicated <= 105
  expect Set.of(numbers).size == 1000 - traffic.lost
  expect numbers.size == 1000 - traffic.lost + traffic.duplicated
  expect not numbers.is_sorted()
}

test "a cut loses one consumer's packets until it's healed" {
  var network = Network(Conditions {}, 1)
  network.send_numbered(0, 2)
  network.cut(0)
  network.send_numbered(0, 2)
  network.send_numbered(1, 1)
  expect network.numbers_received(1s) == [0] and network.traffic.lost == 4

  network.heal(0)
  network.send_numbered(0, 1)
  expect network.numbers_received(1s) == [0]
}
