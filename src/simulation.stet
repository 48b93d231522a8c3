// Runs the coordinator and the consumers through a scenario. They meet only through the network.
import ./agreement
import ./consumer { Consumer }
import ./coordinator { Coordinator }
import ./coverage
import ./events { Event }
import ./feed { Feeds }
import ./ids { ConsumerId, PartitionId }
import ./network { Network }
import ./processes { Processes }
import ./protocol { Heartbeat, Reply, Time }
import ./rate { Speed }
import ./scenario { Action, Scenario }

pub type Simulation {
  scenario: Scenario,
  steps_done: Size = 0,
  start_count: Size = 0,  // This only goes up, like the boot count that a real host would keep.
  pub readonly now: Time = 0s,
  pub readonly coordinator: Coordinator,
  pub readonly network: Network,
  pub readonly feeds: Feeds,
  pub readonly processes: Processes,
  speeds: List<Speed?>,  // By consumer. These outlast its processes.
  // For proofs, what has happened in the consumers' ticks. It includes every read.
  ticked: ProofOnly<List<Event>> = proof_only([]),
}
  // THE PROMISES, which README.md gives in a user's words. `advance`, `deliver_heartbeat` and
  // `deliver_reply` claim the ones that are about a single step.
  //
  // A consumer only reads what it subscribes to, and what the coordinator has it down as owning.
  claim every id, slot in @processes.slots {
    if slot is some(consumer) {
      every partition, holding in consumer.holdings {
        if holding.state is :reading {
          agreement.owns(@coordinator, id, partition, holding.epoch)
            and @scenario.roster.may_read(id, partition)
        }
      }
    }
  }
  // No two consumers read a partition at once.
  claim every first, one in @processes.slots {
    every second, other in @processes.slots {
      every partition: PartitionId {
        if one is some(a)
            and other is some(b)
            and a.is_reading(partition)
            and b.is_reading(partition) {
          first == second
        }
      }
    }
  }
  // No message is skipped: all that come before a saved position, or a consumer's, have been read.
  claim coverage.covers_saved(@ticked, @coordinator)
  claim every slot in @processes.slots {
    if slot is some(consumer) { coverage.covers_holdings(@ticked, consumer) }
  }
  // No message is read before it's written, and no saved position is past the end of its log.
  claim every event in @ticked { @feeds.allows(event, @now) }
  claim every partition, record in @coordinator.partitions {
    every position in 0..record.saved { @feeds.is_written(partition, position, @now) }
  }
  // Only a step changes the timeout.
  claim every method except [advance, perform] { @coordinator.timeout == old @coordinator.timeout }
  // With no `timeout` step, no lease is longer than the timeout, as it's offered or as it's held.
  claim if @scenario.has_fixed_timeout() {
    every reply in @network.history.replies { reply.timeout == @scenario.starting_timeout }
  }
  claim if @scenario.has_fixed_timeout() {
    every slot in @processes.slots {
      if slot is some(consumer) and consumer.lease_end is some(end) {
        end <= @now + @scenario.starting_timeout
      }
    }
  }
  // And a dropped member's partitions are free at once, since only a member ever owns one.
  claim if @scenario.has_fixed_timeout() { @coordinator.has_only_members_as_owners() }
  //
  // WHY THEY HOLD: what stays true between the nodes and their packets. Each is a claim of its own,
  // since that's much quicker to prove.
  claim coverage.covers_packets(@ticked, @network.history)
  claim agreement.is_past(@network.history, @coordinator, @now, @start_count)
  claim @coordinator.withdraws_from_dropped()
  claim if @scenario.has_fixed_timeout() {
    @coordinator.timeout == @scenario.starting_timeout and @coordinator.has_no_long_lease(@now)
  }
  claim agreement.remembers(@coordinator, @network.history.replies)
  claim agreement.repeats_standing_grants(@coordinator, @network.history.replies)
  claim agreement.revives_no_grant(@network.history.replies)
  claim every slot in @processes.slots {
    if slot is some(consumer) {
      agreement.holds_only_grants(consumer, @network.history.replies)
    }
  }
  claim every slot in @processes.slots {
    if slot is some(consumer) {
      agreement.is_newest(consumer, @coordinator, @network.history.heartbeats)
    }
  }
  claim every slot in @processes.slots {
    if slot is some(consumer) {
      agreement.stands_by_reports(consumer, @coordinator, @network.history.heartbeats)
    }
  }
  claim every slot in @processes.slots {
    if slot is some(consumer) {
      agreement.has_had_answers(consumer, @network.history.heartbeats)
    }
  }
  claim every slot in @processes.slots {
    if slot is some(consumer) { agreement.has_backed_lease(consumer, @coordinator) }
  }
  claim every slot in @processes.slots {
    if slot is some(consumer) {
      agreement.has_backed_offers(consumer, @coordinator, @network.history.replies, @now)
    }
  }
  claim every slot in @processes.slots {
    if slot is some(consumer) {
      agreement.follows_saved(consumer, @coordinator, @network.history.replies)
    }
  }
  //
  // BOOKKEEPING. The nodes were made from this scenario, and each process is in its own slot.
  claim @processes.slots.size == @coordinator.peers.size
    and @coordinator.tick_interval == @scenario.timing.heartbeat
    and @coordinator.roster == @scenario.roster
  claim every id, slot in @processes.slots {
    if slot is some(consumer) {
      consumer.id == id
        and consumer.timing == @scenario.timing
        and consumer.newest_answered.incarnation == consumer.newest_sent.incarnation
        and consumer.newest_sent.incarnation <= @start_count
    }
  }
  // Replies and consumers have their partitions in order, which the claims of a fair round need.
  claim every reply in @network.history.replies { protocol.is_in_order(reply.grants) }
  claim every slot in @processes.slots {
    if slot is some(consumer) { protocol.is_in_order(consumer.holdings) }
  }

pub fn Simulation.new(scenario: Scenario) -> Simulation {
  claim result.coordinator.timeout == scenario.starting_timeout

  Simulation {
    scenario,
    coordinator: Coordinator(scenario.roster, scenario.timing.heartbeat, scenario.starting_timeout),
    network: Network(scenario.conditions, scenario.seed),
    feeds: Feeds(scenario),
    processes: Processes(scenario.roster.subscriptions.size),
    speeds: List.filled(scenario.roster.subscriptions.size, none),
  }
}

// Moves on to the next time that anything is due, and returns what happened then. Returns none once
// the run is over.
pub fn Simulation.advance(edit self) -> List<Event>? {
  // No packet is sent before the last step of its millisecond: no step follows a sending here, and
  // none is left for a later call at the same time.
  claim before Simulation.perform { Network.send never called }
  claim if result is not none and @scenario.script.get(@steps_done) is some(step) {
    step.time > @now
  }

  next = @next_due()
  if next >= @scenario.end { return none }
  if next < @now { panic("nothing is ever due in the past") }
  @now = next

  var events = List<Event>()
  events.reserve(8)  // A small group would spend much of its time growing this.
  while @scenario.script.get(@steps_done) is some(step) and step.time <= @now {
    @steps_done += 1
    @perform(step.action, edit events)
  }

  // Consumers go first, so that a lease that ends just as its member expires is seen to end first.
  while @processes.first_due() is some(alarm) and alarm.time <= @now {
    @tick_consumer(alarm.consumer, edit events)
  }

  @exchange_packets(edit events)
  if @coordinator.next_tick <= @now { @tick_coordinator(edit events) }
  events
}

fn Simulation.next_due(self) -> Time {
  var next = @coordinator.next_tick
  if @scenario.script.get(@steps_done) is some(step) { next = min(next, step.time) }
  if @network.next_arrival() is some(arrival) { next = min(next, arrival) }
  if @processes.first_due() is some(alarm) { next = min(next, alarm.time) }
  next
}

fn Simulation.perform(edit self, action: Action, edit events: List<Event>) {
  proved require if @scenario.has_fixed_timeout() { action is not :timeout(_) }
  claim @coordinator.timeout
    == if action is :timeout(timeout) { timeout } else { old @coordinator.timeout }
  claim never uses Network.send

  events.push(:scripted(action))
  match action {
    :network(conditions) => @network.conditions = conditions
    :timeout(timeout) => @coordinator.set_timeout(timeout)
    :traffic(_, _) => {}  // The feeds have had every rate from the start.
    :speed(id, speed) => {
      @speeds[id] = speed
      @start_turns(id)
    }
    :consumer(:cut, id) => @network.cut(id)
    :consumer(:heal, id) => @network.heal(id)
    :consumer(:leave, id) => {
      @processes.change(id, (edit consumer) => consumer.leave(@now, edit events))
    }
    :consumer(:crash, id) => @kill(id, edit events)
    :consumer(:join, id) => @join(id, edit events)
  }
}

fn Simulation.join(edit self, id: ConsumerId, edit events: List<Event>) {
  // The last process may still be leaving. It can't wait for its farewell, but if it has only just
  // left, it still has its goodbye to post.
  if @processes.is_due(id, @now) { @tick_consumer(id, edit events) }
  @kill(id, edit events)
  @start_count += 1
  @processes.start(Consumer(id, @start_count, @scenario.timing, @now))
  @start_turns(id)
}

fn Simulation.start_turns(edit self, id: ConsumerId) {
  speed = @speeds[id] else return
  @processes.change(id, (edit consumer) => consumer.set_speed(speed, @now))
}

fn Simulation.kill(edit self, id: ConsumerId, edit events: List<Event>) {
  @processes.change(id, (edit consumer) => consumer.crash(edit events))
}

fn Simulation.tick_consumer(edit self, id: ConsumerId, edit events: List<Event>) {
  spec earlier_count = events.size
  @processes.change(id, (edit consumer) => {
    if consumer.tick(@now, @feeds, edit events) is some(heartbeat) {
      @network.post(:heartbeat(heartbeat))
    }
  })

  @ticked = proof_only(@ticked + events[earlier_count..])
}

// No consumer still holds a lease whose time is up.
spec fn Simulation.has_no_lapsed_lease(self) -> Bool {
  every slot in @processes.slots {
    if slot is some(consumer) and consumer.lease_end is some(end) { @now < end }
  }
}

fn Simulation.tick_coordinator(edit self, edit events: List<Event>) {
  proved require @has_no_lapsed_lease()

  @coordinator.tick(@now, edit events)
}

// Sends all that has been posted, and delivers all that has arrived. A packet can take no time, so
// each reply is sent before the next packet is delivered.
fn Simulation.exchange_packets(edit self, edit events: List<Event>) {
  claim if (old self).has_no_lapsed_lease() { @has_no_lapsed_lease() }

  loop {
    @network.flush(@now)
    packet = @network.receive(@now) else return
    match packet {
      :heartbeat(heartbeat) => @deliver_heartbeat(heartbeat, edit events)
      :reply(reply) => @deliver_reply(reply, edit events)
    }
  }
}

fn Simulation.deliver_heartbeat(edit self, heartbeat: Heartbeat, edit events: List<Event>) {
  proved require @network.history.has(:heartbeat(heartbeat))

  // While a partition is being read, no other consumer can change its saved position, and nor can
  // an earlier process of the same one.
  claim every slot in @processes.slots {
    if slot is some(consumer) and not agreement.is_from(heartbeat, consumer) {
      every partition, was in old @coordinator.partitions {
        if consumer.is_reading(partition) { @coordinator.partitions[partition].saved == was.saved }
      }
    }
  }

  reply = @coordinator.receive(heartbeat, @now, edit events) else return

  // These make the proof quicker. An earlier process is only heard before a later one is answered.
  prove every slot in @processes.slots {
    if slot is some(consumer)
        and heartbeat.sender == consumer.id
        and not agreement.is_from(heartbeat, consumer) {
      consumer.holdings.is_empty() and every earlier in @network.history.replies {
        not agreement.would_heed(consumer, earlier)
      }
    }
  }

  prove every slot in @processes.slots {
    if slot is some(consumer) {
      every partition, holding in consumer.holdings {
        if holding.state is :reading {
          agreement.owns(@coordinator, consumer.id, partition, holding.epoch)
        }
      }
    }
  }

  @network.post(:reply(reply))
}

fn Simulation.deliver_reply(edit self, reply: Reply, edit events: List<Event>) {
  proved require @network.history.has(:reply(reply))
  claim if (old self).has_no_lapsed_lease() { @has_no_lapsed_lease() }

  // A new owner starts at the position that's saved now, however long the reply was on its way.
  claim if (old @processes.slots)[reply.recipient] is some(was)
      and @processes.slots[reply.recipient] is some(consumer) {
    every partition, holding in consumer.holdings {
      if not was.holds(partition, holding.epoch)
          and agreement.owns(@coordinator, consumer.id, partition, holding.epoch) {
        holding.position == @coordinator.partitions[partition].saved
      }
    }
  }

  // A reply that's in time stops nothing that's being read, except what it withdraws.
  claim if (old @processes.slots)[reply.recipient] is some(was)
      and @now < reply.sent_at + reply.timeout {
    every partition, holding in was.holdings {
      if holding.state is :reading and reply.grants.get(partition)?.is_withdrawn != true {
        @processes.slots[reply.recipient] is some(consumer)
          and consumer.holdings.get(partition) == holding
      }
    }
  }

  @processes.change(reply.recipient, (edit consumer) => {
    prove reply.stamp.incarnation <= consumer.newest_sent.incarnation
    proof if agreement.would_heed(consumer, reply) {
      agreement.forgets_only_ended_grants(consumer, reply, @network.history)
      agreement.keeps_standing_grants(consumer, @coordinator, reply, @network.history)
    }

    spec before = consumer
    consumer.receive(reply, @now, edit events)
    proof if agreement.would_heed(before, reply) {
      agreement.backs_new_lease(before, consumer, @coordinator, reply, @network.history, @now)
    }

    prove agreement.has_backed_lease(consumer, @coordinator)
  })
}
