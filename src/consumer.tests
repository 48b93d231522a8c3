import ./feed { Feed }

type Bench {
  consumer: Consumer,
  feeds: Feeds = Feeds {},
  now: Time = 0s,
  sent: List<Heartbeat> = [],
  events: List<Event> = [],
}

fn Bench.run_until(edit self, end: Time) {
  while @consumer.next_tick() <= end {
    if @consumer.tick(@consumer.next_tick(), @feeds, edit @events) is some(heartbeat) {
      @sent.push(heartbeat)
    }
  }

  @now = end
}

fn Bench.last_sent(self) -> Heartbeat {
  @sent.last() else panic("a consumer begins with a heartbeat")
}

fn reply_to(heartbeat: Heartbeat, grants: List<(PartitionId, Grant)>) -> Reply {
  Reply {
    recipient: heartbeat.sender,
    stamp: heartbeat.stamp,
    sent_at: heartbeat.sent_at,
    timeout: 3s,
    is_farewell: heartbeat.is_leaving,
    grants: Map.of_pairs(grants),
  }
}

fn Bench.deliver(edit self, reply: Reply) { @consumer.receive(reply, @now, edit @events) }

fn Bench.answer(edit self, grants: List<(PartitionId, Grant)>) {
  @deliver(reply_to(@last_sent(), grants))
}

const first = Grant { epoch: 1, saved: 10 }

// Partitions 0 and 1 were granted at 0s, and have been read from position 10 up to 15.
fn reading_two() -> Bench {
  var bench = Bench { consumer: Consumer(0, 2, Timing { heartbeat: 500ms, pace: 100ms }, 0s) }

  bench.run_until(0s)
  bench.answer([(0, first), (1, first)])
  bench.run_until(500ms)
  expect bench.last_sent().progress.get(each(0, 1)) == Progress { epoch: 1, position: 15 }
  bench
}

test "it reads and checks in as often as its timing says" {
  timing = Timing { heartbeat: 70ms, pace: 30ms }
  var bench = Bench { consumer: Consumer(0, 1, timing, 0s) }
  bench.run_until(0s)
  bench.answer([(0, first)])
  bench.run_until(210ms)
  expect bench.sent.map(heartbeat => (heartbeat.sent_at, heartbeat.progress.get(0)?.position))
    == [(0s, none), (70ms, 12), (140ms, 14), (210ms, 17)]
}

test "it reads a message in the millisecond that it's written, and waits where it has caught up" {
  var feed = Feed()
  feed.set_rate(0s, 2)
  var bench = Bench {
    consumer: Consumer(0, 1, Timing {}, 0s),
    feeds: Feeds { by_partition: [Frozen.of(feed), none] },
  }

  bench.run_until(0s)
  bench.answer([(0, Grant { epoch: 1, saved: 0 }), (1, first)])
  bench.run_until(999ms)
  expect bench.consumer.holdings.get(0) == Holding { epoch: 1, position: 2, state: :reading }
  bench.run_until(1s)
  expect bench.consumer.holdings.values().map(holding => holding.position) == [3, 20]
}

// Returns the partitions that it reads by this time, in order.
fn Bench.reads_until(edit self, end: Time) -> List<PartitionId> {
  @events.clear()
  @run_until(end)
  @events.filter_map(event => {
    if event is :partition(change) and change.kind is :consumed { change.partition } else { none }
  })
}

test "with a speed it goes round its partitions, and keeps its place through any change" {
  var bench = reading_two()
  bench.answer([(0, first), (1, first), (3, first), (4, first)])
  bench.consumer.set_speed(3, 550ms)
  expect bench.reads_until(1215ms) == [0, 1]
  expect bench.reads_until(1216ms) == [3]

  // The last that it read is gone, and the next is withdrawn.
  withdrawn = Grant { ..first, is_withdrawn: true }
  bench.answer([(0, first), (2, first), (4, withdrawn), (5, first)])
  bench.consumer.set_speed(1000, 1300ms)
  expect bench.reads_until(1303ms) == [5, 0, 2, 5]
}

test "a withdrawn partition is released at once, while the other is still read" {
  var bench = reading_two()
  bench.answer([(0, first), (1, Grant { ..first, is_withdrawn: true })])
  bench.run_until(700ms)
  expect bench.last_sent().sent_at == 500ms
  expect bench.last_sent().progress.get(1) == Progress { epoch: 1, position: 15, is_released: true }
  expect bench.consumer.holdings.get(0) == Holding { epoch: 1, position: 17, state: :reading }

  // Calling the withdrawal off doesn't undo the release.
  bench.answer([(0, first), (1, first)])
  expect bench.consumer.holdings.get(1) == Holding { epoch: 1, position: 15, state: :released }
}

test "reading stops when the lease ends, and carries on in place under the same epoch" {
  var bench = reading_two()
  bench.run_until(5s)
  expect bench.consumer.holdings.get(0) == Holding { epoch: 1, position: 39, state: :waiting }

  bench.answer([(0, first), (1, Grant { epoch: 3, saved: 15 })])
  expect bench.consumer.holdings.get(0) == Holding { epoch: 1, position: 39, state: :reading }
  expect bench.consumer.holdings.get(1) == Holding { epoch: 3, position: 15, state: :reading }
}

test "a slow reply's lease still ends one timeout after its heartbeat was sent" {
  var bench = reading_two()
  slow = reply_to(bench.last_sent(), [(0, first)])
  bench.run_until(each(600ms, 2s, 3499ms))
  bench.deliver(slow)
  bench.run_until(3499ms)
  expect bench.consumer.holdings.get(0)?.state == :reading
  bench.run_until(3500ms)
  expect bench.consumer.holdings.get(0)?.state == :waiting
}

test "a reply that took a whole timeout gives no lease" {
  var bench = reading_two()
  slow = reply_to(bench.last_sent(), [(0, first)])
  bench.run_until(3500ms)
  bench.deliver(slow)
  expect bench.consumer.holdings.get(0)?.state == :waiting
}

test "a lease lasts for the timeout in its reply, whether that's longer or shorter than the last" {
  var bench = reading_two()
  timeout = each(1s, 10s)
  bench.deliver(Reply { ..reply_to(bench.last_sent(), [(0, first)]), timeout })
  bench.run_until(499ms + timeout)
  expect bench.consumer.holdings.get(0)?.state == :reading
  bench.run_until(500ms + timeout)
  expect bench.consumer.holdings.get(0)?.state == :waiting
}

test "a reply whose lease is already over ends a longer one, and releases nothing" {
  var bench = reading_two()
  slow = Reply { ..reply_to(bench.last_sent(), [(0, first), (1, first)]), timeout: 1s }
  bench.run_until(1500ms)
  bench.events.clear()
  bench.deliver(slow)
  stopped = Holding { epoch: 1, position: 25, state: :waiting }
  expect bench.consumer.lease_end is none and bench.consumer.holdings.values() == [stopped, stopped]
  expect bench.events == [0, 1].map(id => describe(:stopped(:lease_ended), 0, id, stopped))
}

test "an old reply, or one to an earlier incarnation, changes nothing" {
  var bench = reading_two()
  before = bench.consumer.holdings
  stamp = each(Stamp { incarnation: 2, sequence: 1 }, Stamp { incarnation: 1, sequence: 99 })
  bench.deliver(Reply { ..reply_to(bench.last_sent(), []), stamp })
  expect bench.consumer.holdings == before
}

test "a leaving consumer repeats its last positions until the farewell" {
  var bench = reading_two()
  overtaken = reply_to(bench.last_sent(), [(0, first), (2, first)])
  bench.consumer.leave(bench.now, edit bench.events)
  bench.deliver(overtaken)
  bench.run_until(2s)
  expect bench.consumer.phase == :leaving and bench.last_sent().is_leaving
  expect bench.last_sent().progress.values()
    == List.filled(2, Progress { epoch: 1, position: 15, is_released: true })

  bench.answer([])
  expect bench.consumer.phase == :gone
}
