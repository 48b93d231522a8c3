import ./protocol { Grant, Progress, Stamp }

const ann = 0
const bob = 1
const cy = 2

// A coordinator of two partitions, with a clock and a stamp for whoever speaks next.
type Bench {
  coordinator: Coordinator,
  now: Time = 0s,
  sequence: Size = 0,
  events: List<Event> = [],
}

fn Bench.new(roster: Roster) -> Bench {
  Bench { coordinator: Coordinator(roster, tick_interval: 500ms, timeout: 3s) }
}

fn Bench.heartbeat(
  edit self,
  sender: ConsumerId,
  progress: List<(PartitionId, Progress)> = [],
) -> Heartbeat {
  @sequence += 1
  Heartbeat {
    sender,
    stamp: Stamp { incarnation: 1, sequence: @sequence },
    answered: Stamp { incarnation: 1, sequence: 0 },
    sent_at: @now,
    progress: Map.of_pairs(progress),
  }
}

fn Bench.deliver(edit self, heartbeat: Heartbeat) -> Reply? {
  @coordinator.receive(heartbeat, @now, edit @events)
}

fn Bench.beat(
  edit self,
  sender: ConsumerId,
  progress: List<(PartitionId, Progress)> = [],
) -> ignorable List<(PartitionId, Grant)> {
  heartbeat = @heartbeat(sender, progress)
  reply = @deliver(heartbeat) else panic("a new heartbeat is answered")
  reply.grants.into_list()
}

fn Bench.tick_after(edit self, wait: Duration) {
  @now += wait
  @coordinator.tick(@now, edit @events)
}

fn ann_owns_both() -> Bench {
  roster = Roster { topic_count: 1, topic_of: [0, 0], subscriptions: [[0], [0]] }
  var bench = Bench(roster)
  expect bench.beat(ann) == []
  bench.tick_after(500ms)
  expect bench.beat(ann) == [(0, Grant { epoch: 1, saved: 0 }), (1, Grant { epoch: 1, saved: 0 })]
  bench
}

test "a partition is granted only after its release, at the released position" {
  var bench = ann_owns_both()
  bench.beat(bob)
  bench.tick_after(500ms)
  expect bench.beat(ann, [(1, Progress { epoch: 1, position: 4 })])
    == [(0, Grant { epoch: 1, saved: 0 }), (1, Grant { epoch: 1, saved: 4, is_withdrawn: true })]
  expect bench.beat(bob) == []

  expect bench.beat(ann, [(1, Progress { epoch: 1, position: 6, is_released: true })])
    == [(0, Grant { epoch: 1, saved: 0 })]
  expect bench.beat(bob) == [(1, Grant { epoch: 2, saved: 6 })]
}

test "a silent member is dropped at its deadline, and can't save afterward" {
  var bench = ann_owns_both()
  bench.beat(ann, [(0, Progress { epoch: 1, position: 4 })])
  bench.tick_after(2999ms)
  expect bench.coordinator.members() == [ann]

  bench.beat(bob)
  bench.tick_after(1ms)
  expect bench.beat(bob) == [(0, Grant { epoch: 2, saved: 4 }), (1, Grant { epoch: 2, saved: 0 })]
  expect bench.beat(ann, [(0, Progress { epoch: 1, position: 30 })]) == []
  expect bench.coordinator.partitions[0].saved == 4
  expect bench.events.last()
    == :partition(PartitionEvent { kind: :refused, partition: 0, consumer: ann, position: 30 })
}

test "a dropped member comes back once it has had a reply since, or as a new process" {
  var bench = ann_owns_both()
  before = Stamp { incarnation: 1, sequence: bench.sequence }
  bench.tick_after(3s)
  late = Heartbeat { ..bench.heartbeat(ann), answered: before }
  expect bench.deliver(late)?.grants.is_empty() == true
  expect bench.coordinator.members() == []

  answered = each(late.stamp, Stamp { incarnation: 2, sequence: 0 })
  stamp = Stamp { ..answered, sequence: answered.sequence + 1 }
  _ = bench.deliver(Heartbeat { ..late, stamp, answered })
  expect bench.coordinator.members() == [ann]
}

test "a member that gets a partition back can't save what it read before it was dropped" {
  var bench = ann_owns_both()
  bench.beat(ann, [(0, Progress { epoch: 1, position: 4 })])
  bench.tick_after(3s)
  earlier = Progress { epoch: 1, position: 30, is_released: each(false, true) }
  answered = Stamp { incarnation: 1, sequence: bench.sequence + 1 }
  bench.beat(ann, [(0, earlier)])
  _ = bench.deliver(Heartbeat { ..bench.heartbeat(ann, [(0, earlier)]), answered })
  bench.tick_after(500ms)

  // The first of these replies is lost, so she repeats herself when she's the owner again.
  for _ in 0..2 {
    expect bench.beat(ann, [(0, earlier)])
      == [(0, Grant { epoch: 2, saved: 4 }), (1, Grant { epoch: 2, saved: 0 })]
  }
}

test "a slow heartbeat's reply has the time that it was sent, but its deadline runs from arrival" {
  var bench = ann_owns_both()
  slow = bench.heartbeat(ann)
  bench.tick_after(2s)
  expect bench.deliver(slow)?.sent_at == 500ms
  bench.tick_after(2999ms)
  expect bench.coordinator.members() == [ann]
}

test "a quick restart gets the same partitions back, with no new plan" {
  var bench = ann_owns_both()
  reply = bench.deliver(Heartbeat {
    sender: ann,
    stamp: Stamp { incarnation: 2, sequence: 1 },
    answered: Stamp { incarnation: 2, sequence: 0 },
    sent_at: bench.now,
  })

  expect reply?.grants
    == Map.of_pairs([(0, Grant { epoch: 2, saved: 0 }), (1, Grant { epoch: 2, saved: 0 })])
  bench.tick_after(500ms)
  expect bench.events.count(event => event is :assigned(_)) == 1
}

test "after a restart, nothing from before it is saved" {
  var bench = ann_owns_both()
  delayed = bench.heartbeat(ann, [(0, Progress { epoch: 1, position: 9 })])
  _ = bench.deliver(Heartbeat {
    ..bench.heartbeat(ann),
    stamp: Stamp { incarnation: 2, sequence: 1 },
  })

  expect bench.deliver(delayed) is none
  expect bench.deliver(Heartbeat { ..delayed, stamp: Stamp { incarnation: 2, sequence: 2 } })
    is not none
  expect bench.coordinator.partitions[0].saved == 0
}

test "a delayed heartbeat doesn't bring back a member that left" {
  var bench = ann_owns_both()
  delayed = bench.heartbeat(ann)
  goodbye = Heartbeat { ..bench.heartbeat(ann), is_leaving: true }
  expect bench.deliver(goodbye)?.is_farewell == true
  expect bench.deliver(each(delayed, goodbye)) is none
  expect bench.coordinator.members() == []
  expect bench.coordinator.partitions.all(record => record.owner is none)
}

test "when a newcomer is replaced, only the partition that was on its way to it moves" {
  roster = Roster { topic_count: 2, topic_of: [0, 1], subscriptions: [[0, 1], [1], [0, 1]] }
  var bench = Bench(roster)
  bench.beat(ann)
  bench.tick_after(500ms)
  bench.beat(ann)
  bench.beat(bob)
  bench.tick_after(500ms)
  expect bench.coordinator.plan.owners == [ann, bob]

  _ = bench.deliver(Heartbeat { ..bench.heartbeat(bob), is_leaving: true })
  bench.beat(cy)
  bench.tick_after(500ms)
  expect bench.coordinator.plan.owners == [ann, cy]
}

test "if either member could take a departed newcomer's partition, its owner keeps it" {
  roster = Roster { topic_count: 2, topic_of: [0, 0, 1], subscriptions: [[0, 1], [0, 1], [1]] }
  var bench = Bench(roster)
  owner = each(ann, bob)
  bench.beat(owner)
  bench.tick_after(500ms)
  bench.beat(owner)
  for member in [ann, bob, cy] { bench.beat(member) }
  bench.tick_after(500ms)
  expect bench.coordinator.plan.owners[2] == cy

  _ = bench.deliver(Heartbeat { ..bench.heartbeat(cy), is_leaving: true })
  bench.tick_after(500ms)
  expect bench.coordinator.plan.owners[2] == owner
}

test "a member gives up a partition that it's still waiting for, and not one that it's reading" {
  roster = Roster { topic_count: 1, topic_of: [0, 0], subscriptions: [[0], [0], [0]] }
  var bench = Bench(roster)
  for _ in 0..2 {
    for member in [ann, bob] { bench.beat(member) }
    bench.tick_after(500ms)
  }

  _ = bench.deliver(Heartbeat { ..bench.heartbeat(ann), is_leaving: true })
  bench.tick_after(500ms)
  expect bench.coordinator.plan.owners == [bob, bob]

  // Bob's heartbeat is lost, so he hasn't been granted partition 0 by the next plan.
  bench.beat(cy)
  bench.tick_after(500ms)
  expect bench.beat(bob) == [(1, Grant { epoch: 1, saved: 0 })]
}

test "a release that's repeated isn't reported as refused" {
  var bench = ann_owns_both()
  for _ in 0..2 {
    bench.beat(ann, [(1, Progress { epoch: 1, position: 6, is_released: true })])
  }

  expect not bench.events.any(event => event is :partition(PartitionEvent { kind: :refused, .. }))
}

test "a position that stood saved isn't reported as refused, however its grant ended" {
  var bench = ann_owns_both()
  saved = Progress { epoch: 1, position: 6 }
  report = bench.heartbeat(ann, [(1, saved)])
  release = bench.heartbeat(ann, [(1, Progress { ..saved, is_released: true })])
  restart = Heartbeat { ..report, stamp: Stamp { incarnation: 2, sequence: 1 } }
  _ = bench.deliver(each(report, release, restart, Heartbeat { ..report, is_leaving: true }))
  bench.tick_after(3s)

  // Bob has it under two more grants, which end at #20 and #30.
  bench.beat(bob)
  bench.tick_after(500ms)
  bench.beat(bob)
  for epoch in 2..=3 {
    bench.beat(bob, [(1, Progress { epoch, position: epoch * 10, is_released: true })])
  }

  position = each(5, 6, 7, 20, 30)
  late = bench.heartbeat(ann, [(1, Progress { epoch: 1, position })])
  _ = bench.deliver(Heartbeat { ..late, stamp: Stamp { incarnation: 2, sequence: 2 } })
  refusal = PartitionEvent { kind: :refused, partition: 1, consumer: ann, position }
  expect bench.events.has(:partition(refusal)) == (position != 6 and position != 30)
  expect bench.coordinator.partitions[1].saved == 30
}

test "a withdrawal is called off if the newcomer leaves first" {
  var bench = ann_owns_both()
  bench.beat(bob)
  bench.tick_after(500ms)
  _ = bench.deliver(Heartbeat { ..bench.heartbeat(bob), is_leaving: true })
  bench.tick_after(500ms)
  expect bench.beat(ann) == [(0, Grant { epoch: 1, saved: 0 }), (1, Grant { epoch: 1, saved: 0 })]
}

test "in a large group, only the one silent member is dropped, and there's one new plan" {
  roster = Roster { topic_count: 1, topic_of: [0, 0], subscriptions: List.filled(12, [0]) }
  var bench = Bench(roster)
  silent = each(0..12)
  bench.beat(silent)
  for _ in 0..10 {
    for consumer in 0..12 {
      if consumer != silent { bench.beat(consumer) }
    }

    bench.tick_after(500ms)
    expect bench.coordinator.members().size == if bench.now < 3s { 12 } else { 11 }
  }

  expect not bench.coordinator.members().has(silent)
  expect bench.events.count(event => event is :assigned(_)) == 2
}

test "a new timeout counts from when the member was last heard" {
  var bench = ann_owns_both()
  timeout = each(1s, 10s)
  bench.tick_after(500ms)
  bench.coordinator.set_timeout(timeout)
  bench.tick_after(timeout - 501ms)
  expect bench.coordinator.members() == [ann]
  bench.tick_after(1ms)
  expect bench.coordinator.members() == []

  bench.coordinator.set_timeout(1h)
  bench.tick_after(500ms)
  expect bench.coordinator.members() == []
}

fn Bench.owners(self) -> List<ConsumerId?> { @coordinator.partitions.map(record => record.owner) }

test "a dropped member keeps its partitions for just the longest lease that it may have" {
  // Her second, third and fourth replies offer leases that end at 3.5s, 2.5s and 1.5s.
  var bench = ann_owns_both()
  bench.coordinator.set_timeout(2s)
  bench.beat(ann)
  bench.coordinator.set_timeout(1s)
  bench.beat(ann)
  (sequence, end) = each((2, 3500ms), (3, 2500ms), (4, 1500ms))
  _ = bench.deliver(Heartbeat {
    ..bench.heartbeat(ann),
    answered: Stamp { incarnation: 1, sequence },
  })

  bench.tick_after(end - bench.now - 1ms)
  expect bench.owners() == [ann, ann]
  bench.tick_after(1ms)
  expect bench.owners() == [none, none]
}

// It's 1.5s. Her lease may last until 3.5s, and the plan gives both partitions to bob.
fn ann_is_dropped_with_a_lease() -> Bench {
  var bench = ann_owns_both()
  bench.coordinator.set_timeout(1s)
  bench.tick_after(500ms)
  bench.beat(bob)
  bench.tick_after(500ms)
  expect bench.coordinator.members() == [bob] and bench.beat(bob) == []
  bench
}

test "a dropped member's release, goodbye or restart ends the wait for its lease" {
  var bench = ann_is_dropped_with_a_lease()
  progress = Progress { epoch: 1, position: 9 }
  report = bench.heartbeat(ann, [(0, progress)])
  release = bench.heartbeat(ann, [(0, Progress { ..progress, is_released: true })])
  fresh = Stamp { incarnation: 2, sequence: 0 }
  restart = Heartbeat { ..report, stamp: Stamp { ..fresh, sequence: 1 }, answered: fresh }
  _ = bench.deliver(each(release, Heartbeat { ..report, is_leaving: true }, restart))
  expect bench.beat(bob).first() == (0, Grant { epoch: 2, saved: 9 })
}

test "a reply to a dropped member withdraws all that it has, and doesn't lengthen the wait" {
  var bench = ann_is_dropped_with_a_lease()
  bench.coordinator.set_timeout(1h)
  withdrawn = Grant { epoch: 1, saved: 0, is_withdrawn: true }
  expect bench.beat(ann) == [(0, withdrawn), (1, withdrawn)]
  bench.tick_after(2s)
  expect bench.coordinator.members() == [bob] and bench.owners() == [none, none]
}
