// A consumer's rules. It reads only under a lease, which runs from when it sent its latest answered
// heartbeat, for the timeout in the reply. The coordinator keeps its partitions for at least that
// long, so a consumer that's cut off has always stopped before they're given away.
import ./events { Cause, Event, Kind, PartitionEvent }
import ./feed { Feeds }
import ./ids { ConsumerId, PartitionId }
import ./protocol { Epoch, Grant, Heartbeat, Position, Progress, Reply, Stamp, Time, Timing }
import ./rate { Speed }

pub type Consumer {
  pub readonly id: ConsumerId,
  pub readonly timing: Timing,
  pub readonly newest_sent: Stamp,
  pub readonly newest_answered: Stamp,
  next_heartbeat: Time,
  next_read: Time,
  turns: Turns? = none,                // These replace the pace, once it has a speed.
  last_in_round: PartitionId? = none,  // The last that it read in a turn.
  pub readonly lease_end: Time? = none,
  pub readonly phase: Phase = :running,
  pub readonly holdings: Map<PartitionId, Holding> = Map(),  // in the order of the last reply
}
  // It only reads while it's running and has a lease.
  claim every _, holding in @holdings {
    if holding.state is :reading { @phase is :running and @lease_end is not none }
  }
  claim every method { @id == old @id and @timing == old @timing }
  // Only a new speed changes when its turns come, and only a turn moves it round its partitions.
  claim every method except [set_speed] { @turns == old @turns }
  claim every method except [tick, take_turn] { @last_in_round == old @last_in_round }
  // Only a reply can give it a lease, or lengthen one.
  claim every method except [receive] { @lease_end is none or @lease_end == old @lease_end }

data Turns { speed: Speed, since: Time }

fn Turns.next_after(self, now: Time) -> Time {
  // A turn can't be spent twice. Times are clamped at some 36,000 years, hence the bounds.
  claim if 0s <= @since <= now < 100_000_000h { result > now }

  @since + rate.offset_of(@speed, rate.count_within(@speed, now + 1ms - @since))
}

pub type Phase = running | leaving | gone

pub data Holding { epoch: Epoch, position: Position, state: State }

pub type State =
  | waiting  // for a lease
  | reading
  | released  // for good, though it's kept and reported until the coordinator has heard

pub spec fn Consumer.holds(self, partition: PartitionId, epoch: Epoch) -> Bool {
  @holdings.get(partition) is some(holding) and holding.epoch == epoch
}

pub spec fn Consumer.is_reading(self, partition: PartitionId) -> Bool {
  @holdings.get(partition) is some(holding) and holding.state is :reading
}

// Each start of the same consumer needs a higher incarnation than the last.
pub fn Consumer.new(id: ConsumerId, incarnation: Size, timing: Timing, now: Time) -> Consumer {
  stamp = Stamp { incarnation, sequence: 0 }
  Consumer {
    id,
    timing,
    newest_sent: stamp,
    newest_answered: stamp,
    next_heartbeat: now,
    next_read: now + timing.pace,
  }
}

// Starts the count of turns again, so the first is due at once. It keeps its place in the round.
pub fn Consumer.set_speed(edit self, speed: Speed, now: Time) {
  @turns = Turns { speed, since: now }
  @next_read = now
}

// Returns when `tick` next has something to do.
pub fn Consumer.next_tick(self) -> Time {
  claim result <= @next_heartbeat and result <= @next_read
  claim if @lease_end is some(end) { result <= end }

  next = min(@next_heartbeat, @next_read)
  if @lease_end is some(end) { min(next, end) } else { next }
}

// Reads if that's due, and returns a heartbeat if one is due.
pub fn Consumer.tick(edit self, now: Time, feeds: Feeds, edit events: List<Event>) -> Heartbeat? {
  spec has_lapsed = old @lease_end is some(end) and end <= now
  spec is_read_due = now >= old @next_read

  claim @lease_end == if has_lapsed { none } else { old @lease_end }

  // It keeps to the scenario's timing.
  claim @next_read
    == if not is_read_due {
      old @next_read
    } else if @turns is some(turns) {
      turns.next_after(now)
    } else {
      now + @timing.pace
    }

  claim @next_heartbeat
    == if result is none { old @next_heartbeat } else { now + @timing.heartbeat }

  // Under a live lease it moves on by just one message, and only where it's reading and that
  // message has been written. With a speed, that's only in the partition whose turn it was. Once
  // the lease is over it reads nothing.
  claim every partition, _ in @holdings { (old @holdings).has(partition) }
  claim every partition, was in old @holdings {
    is_chosen = is_read_due and not has_lapsed and (@turns is none or @last_in_round == partition)
    @holdings.get(partition) is some(holding)
      and holding.epoch == was.epoch
      and holding.state == (if was.state is :reading and has_lapsed { :waiting } else { was.state })
      and holding.position
        == was.position + (if is_chosen and can_read(was, partition, feeds, now) { 1 } else { 0 })
  }

  // It passes over no message without reading it, and reads no other.
  claim (old events).is_prefix_of(events)
  claim every partition, was in old @holdings {
    if @holdings.get(partition)?.position != was.position {
      events[(old events).size..].has(:partition(PartitionEvent {
        kind: :consumed,
        partition,
        consumer: @id,
        position: was.position,
      }))
    }
  }

  claim every index in (old events).size..events.size {
    if events[index] is :partition(change) and change.kind is :consumed {
      change.consumer == @id
        and (old @holdings).get(change.partition)?.position == change.position
        and @holdings.get(change.partition) is some(holding)
        and holding.state is :reading
        and holding.position == change.position + 1
    }
  }

  // No message is read before it's written.
  claim every index in (old events).size..events.size { feeds.allows(events[index], now) }

  // It reads at most one message a turn.
  claim if @turns is not none {
    every first in (old events).size..events.size {
      every second in (old events).size..events.size {
        if is_read(events[first]) and is_read(events[second]) { first == second }
      }
    }
  }

  // A turn goes to the first partition in the round that has a message, and is only lost if none
  // has. The round then goes on from there.
  spec is_turn = old @turns is not none and is_read_due and not has_lapsed
  claim @last_in_round == old @last_in_round
    or (is_turn and @last_in_round is some(chosen) and @has_moved_on(old self, chosen))
  claim if is_turn and protocol.is_in_order(old @holdings) {
    every partition, was in old @holdings {
      if can_read(was, partition, feeds, now) {
        @last_in_round is some(chosen)
          and @has_moved_on(old self, chosen)
          and not (old self).is_ahead(partition, chosen)
      }
    }
  }

  // So no partition is read twice while another waits. It goes behind the one that's waiting, and
  // whatever was behind that one stays there, unread.
  claim if is_turn and protocol.is_in_order(old @holdings) {
    every waiting, was in old @holdings {
      if can_read(was, waiting, feeds, now) and not @has_moved_on(old self, waiting) {
        every other: PartitionId {
          if (old self).is_ahead(waiting, other) {
            @is_ahead(waiting, other) and not @has_moved_on(old self, other)
          } else if @has_moved_on(old self, other) {
            @is_ahead(waiting, other)
          }
        }
      }
    }
  }

  // A heartbeat goes out whenever one is due, and reports exactly where each partition has got to.
  claim (result is none) == (now < old @next_heartbeat)
  claim if result is some(heartbeat) {
    heartbeat.sender == @id
      and heartbeat.answered == old @newest_answered
      and heartbeat.is_leaving == (@phase is not :running)
      and reports(heartbeat.progress, @holdings)
  }

  // A lease is counted from this time, so it mustn't be later than the real one.
  claim if result is some(heartbeat) {
    heartbeat.sent_at == now and heartbeat.stamp == @newest_sent and @newest_sent > old @newest_sent
  }

  @check_lease(now, edit events)
  if now >= @next_read {
    if @turns is some(turns) {
      @next_read = turns.next_after(now)
      @take_turn(now, feeds, edit events)
    } else {
      @next_read = now + @timing.pace
      for partition, edit holding in @holdings {
        if has_message(feeds, partition, holding, now) {
          read_message(@id, partition, edit holding, edit events)
        }
      }
    }
  }

  if now < @next_heartbeat { return none }
  @next_heartbeat = now + @timing.heartbeat
  @newest_sent.sequence += 1
  progress = @holdings.map((partition, holding) => {
    (
      partition,
      Progress {
        epoch: holding.epoch,
        position: holding.position,
        is_released: holding.state is :released,
      },
    )
  })

  Heartbeat {
    sender: @id,
    stamp: @newest_sent,
    answered: @newest_answered,
    sent_at: now,
    is_leaving: @phase is not :running,
    progress: Map.of_pairs(progress),
  }
}

spec fn is_read(event: Event) -> Bool { event is :partition(change) and change.kind is :consumed }

spec fn Consumer.has_moved_on(self, before: Consumer, partition: PartitionId) -> Bool {
  @holdings.get(partition)?.position != before.holdings.get(partition)?.position
}

// The round comes to `one` before `other`.
spec fn Consumer.is_ahead(self, one: PartitionId, other: PartitionId) -> Bool {
  if @last_in_round is some(last) and (one > last) != (other > last) {
    one > last
  } else {
    one < other
  }
}

fn Consumer.take_turn(edit self, now: Time, feeds: Feeds, edit events: List<Event>) {
  partition = @next_in_round(now, feeds) else return
  read_message(@id, partition, edit @holdings[partition], edit events)
  @last_in_round = partition
}

// Returns the first partition after the last one read that has a message, going round to the start.
fn Consumer.next_in_round(self, now: Time, feeds: Feeds) -> PartitionId? {
  claim if result is some(chosen) {
    @holdings.get(chosen) is some(holding) and can_read(holding, chosen, feeds, now)
  }

  claim every partition, holding in @holdings {
    if can_read(holding, partition, feeds, now) {
      result is some(chosen)
        and if protocol.is_in_order(@holdings) { not @is_ahead(partition, chosen) }
    }
  }

  start = @round_start()
  @first_with_message(start, @holdings.size, now, feeds)
    else @first_with_message(0, start, now, feeds)
}

// Returns the index in `holdings` that the round goes on from.
fn Consumer.round_start(self) -> Size {
  claim result <= @holdings.size
  claim if protocol.is_in_order(@holdings) {
    every index in 0..@holdings.size {
      (index < result) == (@last_in_round is some(last) and @holdings.key_at(index) <= last)
    }
  }

  last = @last_in_round else return 0
  if @holdings.position(last) is some(index) { return index + 1 }

  // That one has been taken away since.
  @holdings.keys().partition_point(partition => partition < last)
}

fn Consumer.first_with_message(
  self,
  start: Size,
  end: Size,
  now: Time,
  feeds: Feeds,
) -> PartitionId? {
  for index in start..end {
    partition = @holdings.key_at(index)
    if has_message(feeds, partition, @holdings.value_at(index), now) { return partition }
  }

  none
}

fn read_message(
  consumer: ConsumerId,
  partition: PartitionId,
  edit holding: Holding,
  edit events: List<Event>,
) {
  events.push(describe(:consumed, consumer, partition, holding))
  holding.position += 1
}

spec fn can_read(holding: Holding, partition: PartitionId, feeds: Feeds, now: Time) -> Bool {
  holding.state is :reading and feeds.is_written(partition, holding.position, now)
}

fn has_message(feeds: Feeds, partition: PartitionId, holding: Holding, now: Time) -> Bool {
  holding.state is :reading and feeds.is_written(partition, holding.position, now)
}

spec fn reports(progress: Map<PartitionId, Progress>, holdings: Map<PartitionId, Holding>) -> Bool {
  (every partition, _ in holdings { progress.has(partition) })
    and every partition, reported in progress {
      holdings.get(partition) is some(holding)
        and reported.epoch == holding.epoch
        and reported.position == holding.position
        and reported.is_released == (holding.state is :released)
    }
}

fn Consumer.check_lease(edit self, now: Time, edit events: List<Event>) {
  if @lease_end is some(end) and end <= now {
    @stop_all(:waiting, :lease_ended, edit events)
    @lease_end = none
  }
}

fn Consumer.stop_all(edit self, state: State, cause: Cause, edit events: List<Event>) {
  claim every partition, was in old @holdings {
    @holdings.get(partition) == if was.state is :reading { Holding { ..was, state } } else { was }
  }

  for partition, edit holding in @holdings {
    if holding.state is not :reading { continue }
    holding.state = state
    events.push(describe(:stopped(cause), @id, partition, holding))
  }
}

// Stops reading. Heartbeats go on, with the last positions, until the coordinator says farewell.
pub fn Consumer.leave(edit self, now: Time, edit events: List<Event>) {
  @stop_all(:released, :left, edit events)
  @phase = :leaving
  @next_heartbeat = now
}

// Ends the process, which tells the coordinator nothing.
pub fn Consumer.crash(edit self, edit events: List<Event>) {
  @stop_all(:released, :crashed, edit events)
  @phase = :gone
}

pub fn Consumer.receive(edit self, reply: Reply, now: Time, edit events: List<Event>) {
  spec is_heeded = old @phase is :running and reply.stamp > old @newest_answered
  spec offered_end = reply.sent_at + reply.timeout

  // The lease runs from when the heartbeat was sent, however long its reply took. It replaces the
  // one before, even if that would have lasted longer.
  claim if is_heeded {
    @lease_end == if now < offered_end { offered_end } else { none }
  }

  // It takes up every grant, and reads all that it hasn't released, unless the reply came too late.
  claim if is_heeded {
    every partition, grant in reply.grants {
      @holdings.get(partition) is some(holding)
        and holding.epoch == grant.epoch
        and holding.state
          == if grant.is_withdrawn or (old self).has_released(partition, grant.epoch) {
            :released
          } else if now < offered_end {
            :reading
          } else {
            :waiting
          }
    }
  }

  // A grant that's new to this consumer starts exactly at the saved position that came with it.
  claim every partition, holding in @holdings {
    if (old @holdings).get(partition) is some(was) and was.epoch == holding.epoch {
      holding.position == was.position
    } else {
      reply.grants.get(partition) is some(grant)
        and holding.epoch == grant.epoch
        and holding.position == grant.saved
    }
  }

  // Whatever else changes, a partition that's still granted is still being read.
  claim if is_heeded and now < offered_end {
    every partition, was in old @holdings {
      if was.state is :reading
          and reply.grants.get(partition) is some(grant)
          and grant.epoch == was.epoch
          and not grant.is_withdrawn {
        @holdings.get(partition) == was
      }
    }
  }

  claim if is_heeded and protocol.is_in_order(reply.grants) { protocol.is_in_order(@holdings) }
  claim @newest_sent == old @newest_sent
  claim @newest_answered
    == if reply.stamp > old @newest_answered { reply.stamp } else { old @newest_answered }
  claim (@phase is :running) == (old @phase is :running)
  claim if not is_heeded {
    identical(@holdings, old @holdings) and @lease_end == old @lease_end
  }

  // Nothing is read that has been withdrawn or is no longer granted.
  claim if is_heeded {
    every partition, holding in @holdings {
      reply.grants.get(partition) is some(grant)
        and (holding.state is :released or not grant.is_withdrawn)
    }
  }

  // Nothing is read again under the epoch that it was released in.
  claim every partition, was in old @holdings {
    if was.state is :released
        and @holdings.get(partition) is some(holding)
        and holding.epoch == was.epoch {
      holding.state is :released
    }
  }

  // This drops duplicates, overtaken replies and replies to an earlier incarnation.
  if reply.stamp <= @newest_answered { return }
  @newest_answered = reply.stamp
  if @phase is not :running {
    if reply.is_farewell { @phase = :gone }
    return
  }

  @check_lease(now, edit events)

  // If the timeout has been lowered, the new lease may be over though the old one wasn't.
  @lease_end = reply.lease_end()
  @check_lease(now, edit events)
  has_lease = @lease_end is not none

  var holdings = Map<PartitionId, Holding>()
  for partition, grant in reply.grants {
    invariant holdings.size + _rest.size() == reply.grants.size
    invariant every index in 0..holdings.size {
      holdings.key_at(index) == reply.grants.key_at(index)
    }

    invariant every done, granted in reply.grants {
      if not _rest.has(done) {
        holdings.get(done)
          == after_grant(holding_for(granted, @holdings.get(done)), granted, has_lease)
      }
    }

    was = holding_for(grant, @holdings.get(partition))
    holding = after_grant(was, grant, has_lease)
    holdings[partition] = holding
    if holding.state == was.state { continue }

    // The next owner is waiting for a release, so it goes out at once.
    if holding.state is :released { @next_heartbeat = now }
    if holding.state is :reading {
      events.push(describe(:started, @id, partition, holding))
    } else if was.state is :reading {
      events.push(describe(:stopped(:released), @id, partition, holding))
    }
  }

  @holdings = holdings
}

pub spec fn Consumer.has_released(self, partition: PartitionId, epoch: Epoch) -> Bool {
  @holdings.get(partition) is some(holding)
    and holding.epoch == epoch
    and holding.state is :released
}

// What was read under an earlier epoch doesn't count, since it may never have been saved.
fn holding_for(grant: Grant, current: Holding?) -> Holding {
  if current is some(holding) and holding.epoch == grant.epoch { return holding }
  Holding { epoch: grant.epoch, position: grant.saved, state: :waiting }
}

fn after_grant(holding: Holding, grant: Grant, has_lease: Bool) -> Holding {
  Holding { ..holding, state: next_state(holding.state, grant.is_withdrawn, has_lease) }
}

// A release is final even if the withdrawal is called off, since it may be on its way to the
// coordinator, which would then free the partition.
table next_state(state: State, is_withdrawn: Bool, has_lease: Bool) -> State {
  :released | _     | _     => :released
  _         | true  | _     => :released
  _         | false | true  => :reading
  _         | false | false => :waiting
}

fn describe(kind: Kind, consumer: ConsumerId, partition: PartitionId, holding: Holding) -> Event {
  :partition(PartitionEvent { kind, partition, consumer, position: holding.position })
}
