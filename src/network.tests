import ./protocol { Stamp }
import ./runs { report_of }

fn Network.send_numbered(edit self, sender: ConsumerId, count: Size) {
  for sequence in 0..count {
    stamp = Stamp { incarnation: 1, sequence }
    answered = Stamp { incarnation: 1, sequence: 0 }
    @post(:heartbeat(Heartbeat { sender, stamp, answered, sent_at: 0s }))
  }

  @flush(0s)
}

fn Network.numbers_received(edit self, now: Time) -> List<Int> {
  var numbers = List<Int>()
  while @receive(now) is some(:heartbeat(heartbeat)) { numbers.push(heartbeat.stamp.sequence) }
  numbers
}

test "with a fixed delay, packets arrive on time and in order" {
  var network = Network(Conditions { delay: Delay { least: 10ms, most: 10ms } }, 1)
  network.send_numbered(0, 5)
  expect network.numbers_received(9ms) == []
  expect network.numbers_received(10ms) == [0, 1, 2, 3, 4]
}

test "a bad network loses, duplicates and reorders about as often as asked" {
  var network = Network(Conditions { loss: 20, duplicates: 10 }, 1)
  network.send_numbered(0, 1000)
  numbers = network.numbers_received(20ms)
  counts = network.counts
  expect 160 <= counts.lost <= 240 and 55 <= counts.duplicated <= 105
  expect Set.of(numbers).size == 1000 - counts.lost
  expect numbers.size == 1000 - counts.lost + counts.duplicated
  expect not numbers.is_sorted()
}

test "a cut loses one consumer's packets until it's healed" {
  var network = Network(Conditions {}, 1)
  network.send_numbered(0, 2)
  network.cut(0)
  network.send_numbered(0, 2)
  network.send_numbered(1, 1)
  expect network.numbers_received(1s) == [0] and network.counts.lost == 4

  network.heal(0)
  network.send_numbered(0, 1)
  expect network.numbers_received(1s) == [0]
}

// This pins the order of the random draws, so that a seed that a user has kept gives the same run.
test "a seed always loses, duplicates and delays the same packets" {
  input = """
    topic o 3
    consumer ann o
    consumer bob o
    network loss 30% duplicates 20% delay 5ms..700ms
    heartbeat 500ms
    timeout 3000ms
    pace 100ms
    seed 7
    at 0ms join ann
    at 0ms join bob
    at 4000ms leave bob
    at 4000ms join bob
    at 7000ms crash ann
    end 14000ms
    """

  expect report_of(input) == """
    Seed 7. The network starts with loss 30%, duplicates 20%, delay 5ms..700ms.

    Timeline
        0.000s  * ann joins
        0.000s  * bob joins
        0.589s  coordinator admits ann
        0.612s  coordinator admits bob
        1.000s  ASSIGNMENT 1, with 0 moves
                  ann  +o/0 +o/1
                  bob  +o/2
        1.329s  coordinator grants to ann: o/0 at #0, o/1 at #0
        1.700s  coordinator grants to bob: o/2 at #0
        1.733s  bob starts reading: o/2 at #0
        4.000s  * bob leaves
        4.000s  bob stops reading: o/2 at #22
        4.000s  * bob joins
        4.171s  ann starts reading: o/0 at #0, o/1 at #0
        4.559s  coordinator lets bob go
        5.000s  ASSIGNMENT 2, with 1 move
                  ann  o/0 o/1 +o/2
        5.029s  coordinator admits bob
        5.500s  ASSIGNMENT 3, with 1 move
                  ann  o/0 o/1
                  bob  +o/2
        5.550s  coordinator grants to bob: o/2 at #22
        6.170s  bob starts reading: o/2 at #22
        7.000s  * ann crashes
        7.000s  ann stops reading: o/0 at #28, o/1 at #28
        9.500s  coordinator drops ann, who has gone silent
        9.500s  ASSIGNMENT 4, with 2 moves
                  bob  +o/0 +o/1 o/2
        9.696s  coordinator grants to bob: o/0 at #19, o/1 at #19
       10.331s  bob starts reading: o/0 at #19, o/1 at #19

    Pauses
      partition    from     for  because      next reader
      o/2        4.000s  2.170s  bob left     bob
      o/0        7.000s  3.331s  ann crashed  bob
      o/1        7.000s  3.331s  ann crashed  bob

    Reread messages
      partition     from  by   messages
      o/0        10.400s  bob  #19 to #27
      o/1        10.400s  bob  #19 to #27

    At the end, 14.000s
      partition  owner  reader  saved  first unread
      o/0        bob    bob       #46           #55
      o/1        bob    bob       #46           #55
      o/2        bob    bob       #91          #100

    Totals
      4 assignments, 4 moves, 3 pauses
      210 messages read, 18 rereads
      73 packets sent, 23 lost, 9 duplicated

    """
}
