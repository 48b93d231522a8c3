// The coordinator's rules. It keeps a plan of who should own each partition, and moves toward it
// one partition at a time: the owner is asked to release it, and only then is it granted again.
import ./assignor
import ./events { Assignment, Event, PartitionEvent }
import ./ids { ConsumerId, PartitionId }
import ./ownership { Ownership }
import ./peer { Peer }
import ./protocol { Epoch, Heartbeat, Interval, Reply, Time }
import ./roster { Roster }
import ./saves
import ./stakes

pub type Coordinator {
  pub readonly roster: Roster,
  pub readonly tick_interval: Interval,
  pub readonly timeout: Interval,  // How long a silent member stays, as of now.
  pub readonly partitions: List<Ownership>,
  pub readonly plan: Assignment,
  pub readonly next_tick: Time,
  pub readonly peers: List<Peer>,  // by consumer
}
  claim @partitions.size == @roster.topic_of.size and @plan.owners.size == @partitions.size
  claim @peers.size == @roster.subscriptions.size
  claim every consumer, peer in @peers {
    stakes.is_stake(peer.stake, @partitions, @plan.owners, consumer)
  }
  claim every method {
    @roster == old @roster and @tick_interval == old @tick_interval
  }
  claim every method except [set_timeout] { @timeout == old @timeout }
  // Only a heartbeat can change a saved position, and only a tick can change the plan.
  claim every method except [receive] {
    every partition, was in old @partitions { @partitions[partition].saved == was.saved }
  }
  claim every method except [tick, replan] { @plan == old @plan }
  // A partition's last owner is whoever it was last granted to, however that consumer went.
  claim every method {
    every partition, was in old @partitions {
      @partitions[partition].last_owner == (@partitions[partition].owner else was.last_owner)
    }
  }
  // A partition is only ever planned for, or owned by, a consumer that subscribes to its topic.
  claim every partition, planned in @plan.owners {
    if planned is some(consumer) { @roster.may_read(consumer, partition) }
  }
  claim every partition, record in @partitions {
    if record.owner is some(consumer) { @roster.may_read(consumer, partition) }
  }
  // Every owner has a lease that can run out: the last that it was offered as a member.
  claim every record in @partitions {
    if record.owner is some(owner) { owner < @peers.size and @peers[owner].has_last_lease() }
  }
  // The plan names only its members.
  claim every planned in @plan.owners {
    if planned is some(consumer) { @plan.members.has(consumer) }
  }
  // The plan leaves a partition out only if none of its members subscribes to it.
  claim every partition, planned in @plan.owners {
    if planned is none {
      every member in @plan.members { not @roster.may_read(member, partition) }
    }
  }

pub fn Coordinator.new(roster: Roster, tick_interval: Interval, timeout: Interval) -> Coordinator {
  Coordinator {
    roster,
    tick_interval,
    timeout,
    partitions: List.filled(roster.topic_of.size, Ownership()),
    plan: Assignment { members: [], owners: List.filled(roster.topic_of.size, none) },
    next_tick: tick_interval,
    peers: List.filled(roster.subscriptions.size, Peer()),
  }
}

// All that a dropped member still owns is withdrawn, so no further reply lets it read.
pub spec fn Coordinator.withdraws_from_dropped(self) -> Bool {
  every partition, record in @partitions {
    if record.owner is some(owner) and @peers[owner].standing is :outsider {
      @plan.owners[partition] != owner
    }
  }
}

pub spec fn Coordinator.has_only_members_as_owners(self) -> Bool {
  every record in @partitions {
    if record.owner is some(owner) { @peers[owner].standing is :member(_) }
  }
}

pub spec fn Coordinator.has_no_long_lease(self, now: Time) -> Bool {
  every peer in @peers { peer.has_no_long_lease(now, @timeout) }
}

pub fn Coordinator.set_timeout(edit self, timeout: Interval) {
  claim identical(self, Coordinator { ..old self, timeout })

  @timeout = timeout
}

pub fn Coordinator.members(self) -> List<ConsumerId> {
  claim every consumer, peer in @peers { result.has(consumer) == (peer.standing is :member(_)) }

  // Their order is fixed, so the same group always gives the same list.
  claim every index in 1..result.size { result[index - 1] < result[index] }
  claim every member in result { member < @peers.size }

  var members = List<ConsumerId>()
  for consumer, peer in @peers {
    if peer.is_member() { members.push(consumer) }
  }

  members
}

// The list of members depends on nothing but who they are.
proof fn same_members(a: Coordinator, b: Coordinator) {
  claim if a.peers.size == b.peers.size
      and (every id, peer in a.peers { peer.standing == b.peers[id].standing }) {
    a.members() == b.members()
  } by {
    prove every member in a.members() {
      member < a.peers.size and a.peers[member].standing is :member(_)
    }

    prove every member in b.members() {
      member < b.peers.size and b.peers[member].standing is :member(_)
    }

    same_members_sorted(a.members(), b.members(), (x, y) => x < y)
  }
}

// Drops the members that have been silent too long, and makes a new plan if the group has changed.
// Planning here, and not at each heartbeat, lets members that join together share one rebalance.
pub fn Coordinator.tick(edit self, now: Time, edit events: List<Event>) {
  // It drops just the members that have been silent for the timeout that's in force now, and notes
  // the last that it had heard from each of them.
  claim every consumer, was in old @peers {
    peer = @peers[consumer]
    peer.newest_stamp == was.newest_stamp
      and if was.is_overdue(now, @timeout) {
        peer.standing is :outsider and peer.dropped_after == was.newest_stamp
      } else {
        peer.standing == was.standing and peer.dropped_after == was.dropped_after
      }
  }

  // The plan is for the present members, and an unchanged group keeps the one that it has.
  claim @plan.members == @members()
  claim if @members() == old @plan.members { @plan == old @plan }
  claim @withdraws_from_dropped()

  // No lease is forgotten before it's over.
  claim every consumer, was in old @peers {
    @peers[consumer].leases == was.leases
      or (@peers[consumer].leases.offered.is_empty()
        and every lease in was.leases.offered { lease.end <= now })
  }

  // No position changes, and a partition is freed just when its owner is out of the group and can
  // have no lease.
  claim every partition, was in old @partitions {
    if was.owner is some(owner)
        and @peers[owner].standing is :outsider
        and (every lease in (old @peers)[owner].leases.offered { lease.end <= now }) {
      @partitions[partition].owner is none
        and @partitions[partition].saved == was.saved
        and @partitions[partition].epoch == was.epoch
    } else {
      @partitions[partition] == was
    }
  }

  // So if no lease is left from a longer timeout, a dropped member's partitions are free at once.
  claim if (old self).has_no_long_lease(now) {
    @has_no_long_lease(now)
      and if (old self).has_only_members_as_owners() { @has_only_members_as_owners() }
  }

  // A group in which nobody has come, gone or fallen silent isn't disturbed at all. A partition
  // can only change if it was waiting for a member that had already been dropped.
  claim if (old self).members() == old @plan.members
      and (every was in old @peers { not was.is_overdue(now, @timeout) }) {
    @plan == old @plan
      and events.size == (old events).size
      and every partition, was in old @partitions {
        @partitions[partition] == was
          or (was.owner is some(owner) and (old @peers)[owner].standing is :outsider)
      }
  }

  claim @next_tick == now + @tick_interval

  @next_tick = now + @tick_interval
  for consumer, edit peer in @peers {
    if peer.drop_if_silent(now, @timeout) { events.push(:membership(consumer, :expired)) }
    if peer.forget_ended_leases(now) { stakes.revoke_all(edit @partitions, consumer, peer.stake) }
  }

  members = @members()
  spec checked = self
  proof same_members(old self, checked)
  if members != @plan.members { @replan(members, edit events) }
  proof same_members(checked, self)
}

fn Coordinator.replan(edit self, members: [ConsumerId], edit events: List<Event>) {
  claim @partitions == old @partitions and @plan.members == members
  claim every consumer, was in old @peers { @peers[consumer].differs_only_in_stake(was) }

  homes = List.filled_by(@partitions.size, partition => {
    assignor.home(@plan.owners[partition], @partitions[partition].last_owner)
  })

  present = @partitions.map(record => record.owner)
  plan = Assignment { members, owners: assignor.assign(@roster, members, homes, present) }
  events.push(:assigned(plan))
  for partition, record in @partitions {
    if record.owner is some(owner)
        and @plan.owners[partition] == owner
        and plan.owners[partition] != owner {
      events.push(:partition(PartitionEvent {
        kind: :withdrawn,
        partition,
        consumer: owner,
        position: record.saved,
      }))
    }
  }

  found = stakes.find_all(@partitions, plan.owners, @peers.size)
  for consumer, stake in take found { @peers[consumer].stake = stake }
  @plan = plan
}

// Returns none for a heartbeat that's a duplicate, or was overtaken by a later one.
pub fn Coordinator.receive(
  edit self,
  heartbeat: Heartbeat,
  now: Time,
  edit events: List<Event>,
) -> Reply? {
  spec sender = heartbeat.sender
  spec before = (old @peers)[sender]

  // Just a stale heartbeat is ignored, and it changes nothing.
  claim (result is none) == (before.newest_stamp is some(newest) and heartbeat.stamp <= newest)
  claim if result is none { identical(self, old self) }

  // Membership and leases change only for the sender.
  claim every id, was in old @peers {
    if id != sender { @peers[id] == was }
  }

  claim if result is not none { @peers[sender].has_heard(before, heartbeat, now) }
  claim if result is not none { @peers[sender].has_renewed(before, heartbeat, @timeout) }

  // Each partition's position and owner follow from the heartbeat and the plan.
  claim if result is not none {
    every partition, was in old @partitions {
      @partitions[partition].saved == saves.position_after(was, partition, heartbeat)
    }
  }

  claim if result is not none {
    every partition, was in old @partitions { @has_right_owner(partition, was, before, heartbeat) }
  }

  // A save is reported as refused just if work is lost by that.
  claim (old events).is_prefix_of(events)
  claim every index in (old events).size..events.size {
    saves.is_no_false_refusal(events[index], heartbeat, old @partitions)
  }

  claim if result is not none { saves.reports_lost_work(events, heartbeat, old @partitions) }

  // The reply lists just what the sender owns, in order, each with its saved position. It withdraws
  // just what the plan gives to someone else.
  claim if result is some(reply) {
    answers(reply, heartbeat, @timeout)
      and stakes.lists_owned(reply.grants, @partitions, @plan.owners, sender)
      and protocol.is_in_order(reply.grants)
  }

  // The simulation's claims rely on these staying true.
  claim if (old self).withdraws_from_dropped() { @withdraws_from_dropped() }
  claim if (old self).has_only_members_as_owners() { @has_only_members_as_owners() }
  claim if (old self).has_no_long_lease(now) and heartbeat.sent_at <= now {
    @has_no_long_lease(now)
  }

  consumer = heartbeat.sender
  edit peer = @peers[consumer]
  if peer.is_stale(heartbeat) { return none }
  has_restarted = peer.has_restarted(heartbeat)
  if peer.hear(heartbeat, now, @timeout) is some(change) {
    events.push(:membership(consumer, change))
  }

  saves.save_progress(edit @partitions, heartbeat, edit events)

  // A restarted member keeps its place in the plan, so it gets the same partitions under new
  // epochs.
  if has_restarted or heartbeat.is_leaving {
    stakes.revoke_all(edit @partitions, consumer, peer.stake)
  }

  if peer.is_member() {
    stakes.grant_free(edit @partitions, @plan.owners, consumer, peer.stake, edit events)
  }

  Reply {
    recipient: consumer,
    stamp: heartbeat.stamp,
    sent_at: heartbeat.sent_at,
    timeout: @timeout,
    is_farewell: heartbeat.is_leaving,
    grants: stakes.grants_of(@partitions, @plan.owners, consumer, peer.stake),
  }
}

// Says who owns a partition after a heartbeat, given its record and the sender's from before that.
spec fn Coordinator.has_right_owner(
  self,
  partition: PartitionId,
  was: Ownership,
  peer: Peer,
  heartbeat: Heartbeat,
) -> Bool {
  record = @partitions[partition]
  sender = heartbeat.sender
  gives_it_up = heartbeat.is_leaving
    or peer.is_restarted_by(heartbeat)
    or releases(heartbeat, partition, was.epoch)

  if was.owner is some(owner) and owner != sender {
    // Nothing is taken from another consumer.
    record == was
  } else if was.owner == sender and not gives_it_up {
    record.owner == sender and record.epoch == was.epoch
  } else if @plan.owners[partition] == sender and peer.stays_after(heartbeat) {
    // It's free, so it's granted as the plan says, under a new epoch.
    record.owner == sender and record.epoch > was.epoch
  } else {
    record.owner is none and record.epoch == was.epoch
  }
}

spec fn releases(heartbeat: Heartbeat, partition: PartitionId, epoch: Epoch) -> Bool {
  heartbeat.progress.get(partition) is some(progress)
    and progress.epoch == epoch
    and progress.is_released
}

// The reply carries the heartbeat's own stamp and time, which the sender's lease is counted from.
// That lasts for the timeout that's in force.
spec fn answers(reply: Reply, heartbeat: Heartbeat, timeout: Interval) -> Bool {
  reply.recipient == heartbeat.sender
    and reply.stamp == heartbeat.stamp
    and reply.sent_at == heartbeat.sent_at
    and reply.timeout == timeout
    and reply.is_farewell == heartbeat.is_leaving
}
