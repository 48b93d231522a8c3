// The coordinator's rules. It keeps a plan of who should own each partition, and moves toward it
// one partition at a time: the owner is asked to release it, and only then is it granted again.
import ./assignor
import ./events { Assignment, Event, Membership, PartitionEvent }
import ./ids { ConsumerId, PartitionId }
import ./leases { Lease, Leases }
import ./ownership { Ownership }
import ./protocol { Epoch, Heartbeat, Interval, Reply, Stamp, Time, Timing }
import ./roster { Roster }
import ./saves
import ./stakes

pub type Coordinator {
  pub readonly roster: Roster,
  pub readonly timing: Timing,
  pub readonly partitions: List<Ownership>,
  pub readonly plan: Assignment,
  pub readonly next_tick: Time,
  // By consumer. This outlasts membership, so that a delayed heartbeat can't undo a later one.
  pub readonly newest_stamps: List<Stamp?>,
  // By consumer, and none for one that isn't a member.
  pub readonly last_heard: List<Time?>,
  // By consumer. If the timeout is lowered, a lease can outlast its holder's membership.
  pub readonly leases: List<Leases>,
  // By consumer, what its newest stamp was when it was last dropped.
  pub readonly dropped_after: List<Stamp?>,
  stakes: List<List<PartitionId>>,  // by consumer
}
  claim @partitions.size == @roster.topic_of.size and @plan.owners.size == @partitions.size
  claim @newest_stamps.size == @last_heard.size and @dropped_after.size == @last_heard.size
  claim @leases.size == @last_heard.size and @stakes.size == @last_heard.size
  claim every consumer, stake in @stakes {
    stakes.is_stake(stake, @partitions, @plan.owners, consumer)
  }
  claim every method { @roster == old @roster }
  claim every method except [set_timeout] { @timing == old @timing }
  // Only a heartbeat can change a saved position, and only a tick can change the plan.
  claim every method except [receive] {
    every partition, was in old @partitions { @partitions[partition].saved == was.saved }
  }
  claim every method except [tick, replan] { @plan == old @plan }
  // A partition's last owner is whoever it was last granted to, however that consumer went.
  claim every method {
    every partition, was in old @partitions {
      @partitions[partition].last_owner == (@partitions[partition].owner else was.last_owner)
    }
  }
  // A partition is only ever planned for, or owned by, a consumer that subscribes to its topic.
  claim every partition, planned in @plan.owners {
    if planned is some(consumer) { @roster.may_read(consumer, partition) }
  }
  claim every partition, record in @partitions {
    if record.owner is some(consumer) { @roster.may_read(consumer, partition) }
  }
  // Every owner has a lease that can run out: the last that it was offered as a member.
  claim every record in @partitions {
    if record.owner is some(owner) {
      owner < @leases.size and any lease in @leases[owner].offered {
        lease.stamp
          == if @last_heard[owner] is none { @dropped_after[owner] } else { @newest_stamps[owner] }
      }
    }
  }
  // The plan names only its members.
  claim every planned in @plan.owners {
    if planned is some(consumer) { @plan.members.has(consumer) }
  }
  // The plan leaves a partition out only if none of its members subscribes to it.
  claim every partition, planned in @plan.owners {
    if planned is none {
      every member in @plan.members { not @roster.may_read(member, partition) }
    }
  }

pub fn Coordinator.new(roster: Roster, timing: Timing) -> Coordinator {
  Coordinator {
    roster,
    timing,
    partitions: List.filled(roster.topic_of.size, Ownership()),
    plan: Assignment { members: [], owners: List.filled(roster.topic_of.size, none) },
    next_tick: timing.heartbeat,
    newest_stamps: List.filled(roster.subscriptions.size, none),
    last_heard: List.filled(roster.subscriptions.size, none),
    leases: List.filled(roster.subscriptions.size, Leases()),
    dropped_after: List.filled(roster.subscriptions.size, none),
    stakes: List.filled(roster.subscriptions.size, []),
  }
}

// All that a dropped member still owns is withdrawn, so no further reply lets it read.
pub spec fn Coordinator.withdraws_from_dropped(self) -> Bool {
  every partition, record in @partitions {
    if record.owner is some(owner) and @last_heard[owner] is none {
      @plan.owners[partition] != owner
    }
  }
}

pub spec fn Coordinator.has_only_members_as_owners(self) -> Bool {
  every record in @partitions {
    if record.owner is some(owner) { @last_heard[owner] is not none }
  }
}

// Each lease ends within a timeout from now, and a member's by the time that it could be dropped.
pub spec fn Coordinator.has_no_long_lease(self, now: Time) -> Bool {
  every consumer, heard in @last_heard {
    every lease in @leases[consumer].offered {
      lease.end <= now + @timing.timeout
        and if heard is some(time) { lease.end <= time + @timing.timeout }
    }
  }
}

pub fn Coordinator.set_timeout(edit self, timeout: Interval) {
  claim identical(self, Coordinator { ..old self, timing: Timing { ..old @timing, timeout } })

  @timing.timeout = timeout
}

pub fn Coordinator.members(self) -> List<ConsumerId> {
  claim every consumer, heard in @last_heard { result.has(consumer) == (heard is not none) }

  // Their order is fixed, so the same group always gives the same list.
  claim every index in 1..result.size { result[index - 1] < result[index] }
  claim every member in result { member < @last_heard.size }

  var members = List<ConsumerId>()
  for consumer, heard in @last_heard {
    if heard is not none { members.push(consumer) }
  }

  members
}

// Drops the members that have been silent too long, and makes a new plan if the group has changed.
// Planning here, and not at each heartbeat, lets members that join together share one rebalance.
pub fn Coordinator.tick(edit self, now: Time, edit events: List<Event>) {
  // It drops just the members that have been silent for the timeout that's in force now.
  claim @last_heard.size == (old @last_heard).size
  claim every consumer, was in old @last_heard {
    @last_heard[consumer] == if (old self).is_overdue(consumer, now) { none } else { was }
  }

  // It notes the last that it had heard from each of them.
  claim every consumer, was in old @dropped_after {
    @dropped_after[consumer]
      == if (old self).is_overdue(consumer, now) { @newest_stamps[consumer] } else { was }
  }

  // The plan is for the present members, and an unchanged group keeps the one that it has.
  claim @plan.members == @members()
  claim if @members() == old @plan.members { @plan == old @plan }
  claim @withdraws_from_dropped()

  // No lease is forgotten before it's over.
  claim every consumer, was in old @leases {
    @leases[consumer] == was
      or (@leases[consumer].offered.is_empty() and every lease in was.offered { lease.end <= now })
  }

  // No position changes, and a partition is freed just when its owner is out of the group and can
  // have no lease.
  claim every partition, was in old @partitions {
    if was.owner is some(owner)
        and @last_heard[owner] is none
        and (every lease in (old @leases)[owner].offered { lease.end <= now }) {
      @partitions[partition].owner is none
        and @partitions[partition].saved == was.saved
        and @partitions[partition].epoch == was.epoch
    } else {
      @partitions[partition] == was
    }
  }

  // So if no lease is left from a longer timeout, a dropped member's partitions are free at once.
  claim if (old self).has_no_long_lease(now) {
    @has_no_long_lease(now)
      and if (old self).has_only_members_as_owners() { @has_only_members_as_owners() }
  }

  // A group in which nobody has come, gone or fallen silent isn't disturbed at all. A partition
  // can only change if it was waiting for a member that had already been dropped.
  claim if (old self).members() == old @plan.members
      and (every heard in old @last_heard {
        if heard is some(time) { now < time + @timing.timeout }
      }) {
    @plan == old @plan
      and events.size == (old events).size
      and every partition, was in old @partitions {
        @partitions[partition] == was
          or (was.owner is some(owner) and (old @last_heard)[owner] is none)
      }
  }

  claim @next_tick == now + @timing.heartbeat

  @next_tick = now + @timing.heartbeat
  for consumer in 0..@last_heard.size {
    if @last_heard[consumer] is some(heard) and heard + @timing.timeout <= now {
      @last_heard[consumer] = none
      @dropped_after[consumer] = @newest_stamps[consumer]
      events.push(:membership(consumer, :expired))
    }

    // A member that's dropped may still be reading, under a lease from a longer timeout.
    if @last_heard[consumer] is none and @leases[consumer].have_run_out(now) {
      @leases[consumer] = Leases()
      stakes.revoke_all(edit @partitions, consumer, @stakes[consumer])
    }
  }

  members = @members()
  if members != @plan.members { @replan(members, edit events) }
}

spec fn Coordinator.is_overdue(self, consumer: ConsumerId, now: Time) -> Bool {
  consumer < @last_heard.size
    and @last_heard[consumer] is some(heard)
    and heard + @timing.timeout <= now
}

fn Coordinator.replan(edit self, members: [ConsumerId], edit events: List<Event>) {
  homes = List.filled_by(@partitions.size, partition => {
    assignor.home(@plan.owners[partition], @partitions[partition].last_owner)
  })

  present = @partitions.map(record => record.owner)
  plan = Assignment { members, owners: assignor.assign(@roster, members, homes, present) }
  events.push(:assigned(plan))
  for partition, record in @partitions {
    if record.owner is some(owner)
        and @plan.owners[partition] == owner
        and plan.owners[partition] != owner {
      events.push(:partition(PartitionEvent {
        kind: :withdrawn,
        partition,
        consumer: owner,
        position: record.saved,
      }))
    }
  }

  @stakes = stakes.find_all(@partitions, plan.owners, @stakes.size)
  @plan = plan
}

// Returns none for a heartbeat that's a duplicate, or was overtaken by a later one.
pub fn Coordinator.receive(
  edit self,
  heartbeat: Heartbeat,
  now: Time,
  edit events: List<Event>,
) -> Reply? {
  spec sender = heartbeat.sender
  spec is_restart =
    old @newest_stamps[sender] is some(newest) and newest.incarnation != heartbeat.stamp.incarnation

  // The sender was dropped, and shows neither a reply since then nor a restart.
  spec is_kept_out = old @last_heard[sender] is none
    and old @dropped_after[sender] is some(last)
    and heartbeat.answered <= last
  spec stays = not heartbeat.is_leaving and not is_kept_out
  claim @plan == old @plan and @dropped_after == old @dropped_after
  claim (result is none)
    == (old @newest_stamps[sender] is some(newest) and heartbeat.stamp <= newest)

  // A stale heartbeat changes nothing, and any other makes itself and those before it stale.
  claim if result is none {
    identical(self, old self)
  } else {
    @newest_stamps == (old @newest_stamps).with_item_at(sender, heartbeat.stamp)
  }

  // Only the sender's membership changes. If it's staying, its silence counts from now.
  claim @last_heard
    == if result is none {
      old @last_heard
    } else {
      (old @last_heard).with_item_at(sender, if stays { now } else { none })
    }

  // A position only goes up, to what its present owner reports under the present epoch.
  claim every partition, was in old @partitions {
    @partitions[partition].saved == was.saved
      or (was.owner == sender
        and heartbeat.progress.get(partition) is some(progress)
        and progress.epoch == was.epoch
        and was.saved < progress.position
        and progress.position == @partitions[partition].saved)
  }

  // What the present owner reports is saved, even as it releases the partition or leaves.
  claim if result is not none {
    every partition, was in old @partitions {
      if was.owner == sender
          and heartbeat.progress.get(partition) is some(progress)
          and progress.epoch == was.epoch {
        @partitions[partition].saved == max(was.saved, progress.position)
      }
    }
  }

  // A save is reported as refused just if work is lost by that.
  claim (old events).is_prefix_of(events)
  claim every index in (old events).size..events.size {
    saves.is_no_false_refusal(events[index], heartbeat, old @partitions)
  }

  claim if result is not none { saves.reports_lost_work(events, heartbeat, old @partitions) }

  // A partition that's free, or that the sender gives up by releasing it, leaving or restarting, is
  // the sender's under a new epoch if it's staying and the plan says so. Otherwise it's left free.
  claim if result is not none {
    every partition, was in old @partitions {
      if was.owner is none
          or (was.owner == sender
            and (is_restart or heartbeat.is_leaving or releases(heartbeat, partition, was.epoch))) {
        if @plan.owners[partition] == sender and stays {
          @partitions[partition].owner == sender and @partitions[partition].epoch > was.epoch
        } else {
          @partitions[partition].owner is none and @partitions[partition].epoch == was.epoch
        }
      }
    }
  }

  // A partition is only granted to the consumer that the plan names, and under a new epoch.
  claim every partition, was in old @partitions {
    if @partitions[partition].owner is some(owner) and was.owner != owner {
      @plan.owners[partition] == owner and @partitions[partition].epoch > was.epoch
    }
  }

  // Nothing is taken from another consumer.
  claim every partition, was in old @partitions {
    if was.owner is some(owner) and owner != sender { @partitions[partition] == was }
  }

  // The sender keeps what it owns, unless it releases it, leaves or has restarted.
  claim if not heartbeat.is_leaving and not is_restart {
    every partition, was in old @partitions {
      if was.owner == sender and not releases(heartbeat, partition, was.epoch) {
        @partitions[partition].owner == sender and @partitions[partition].epoch == was.epoch
      }
    }
  }

  // The reply lists just what the sender owns, each with its saved position, and withdraws just
  // what the plan gives to someone else.
  claim if result is some(reply) {
    reply.recipient == sender
      and stakes.lists_owned(reply.grants, @partitions, @plan.owners, sender)
  }

  claim if result is some(reply) { protocol.is_in_order(reply.grants) }

  // The reply carries the heartbeat's own stamp and time, which the sender's lease is counted from.
  // That lasts for the timeout that's in force now.
  claim if result is some(reply) {
    reply.stamp == heartbeat.stamp
      and reply.sent_at == heartbeat.sent_at
      and reply.timeout == @timing.timeout
      and reply.is_farewell == heartbeat.is_leaving
  }

  // So that lease never outlasts the time for which the coordinator keeps the sender's partitions.
  // One that isn't a member is granted nothing new.
  claim if result is some(reply) {
    if stays {
      @leases[sender].offered.has(Lease { stamp: reply.stamp, end: reply.sent_at + reply.timeout })
    } else {
      every partition, _ in reply.grants {
        not heartbeat.is_leaving and (old @partitions)[partition].owner == sender
      }
    }
  }

  claim if (old self).withdraws_from_dropped() { @withdraws_from_dropped() }
  claim if (old self).has_only_members_as_owners() { @has_only_members_as_owners() }
  claim if (old self).has_no_long_lease(now) and heartbeat.sent_at <= now {
    @has_no_long_lease(now)
  }

  // An earlier lease still counts, unless the heartbeat shows that a later reply has replaced it.
  claim every id, was in old @leases {
    if id != sender { @leases[id] == was }
  }

  claim if result is not none {
    every was in (old @leases)[sender].offered {
      if was.stamp >= heartbeat.answered {
        any lease in @leases[sender].offered {
          lease == was or (lease.stamp == heartbeat.stamp and lease.end >= was.end)
        }
      }
    }
  }

  // No other lease counts, so none keeps a partition waiting for nothing.
  claim if result is some(reply) {
    every lease in @leases[sender].offered {
      ((old @leases)[sender].offered.has(lease) and lease.stamp >= heartbeat.answered)
        or (stays and lease.stamp == reply.stamp and lease.end == reply.sent_at + reply.timeout)
    }
  }

  consumer = heartbeat.sender
  newest = @newest_stamps[consumer]
  if newest is some(stamp) and heartbeat.stamp <= stamp { return none }
  @newest_stamps[consumer] = heartbeat.stamp
  has_restarted = newest is some(stamp) and stamp.incarnation != heartbeat.stamp.incarnation
  was_member = @last_heard[consumer] is not none
  is_member = not heartbeat.is_leaving and (was_member or @may_admit(heartbeat))
  if membership_change(was_member, is_member, has_restarted) is some(change) {
    events.push(:membership(consumer, change))
  }

  @last_heard[consumer] = if is_member { now } else { none }
  @leases[consumer].forget_before(heartbeat.answered)
  saves.save_progress(edit @partitions, heartbeat, edit events)

  // A restarted member keeps its place in the plan, so it gets the same partitions under new
  // epochs.
  if has_restarted or heartbeat.is_leaving {
    stakes.revoke_all(edit @partitions, consumer, @stakes[consumer])
  }

  if is_member {
    @leases[consumer].offer(Lease {
      stamp: heartbeat.stamp,
      end: heartbeat.sent_at + @timing.timeout,
    })

    stakes.grant_free(edit @partitions, @plan.owners, consumer, @stakes[consumer], edit events)
  }

  Reply {
    recipient: consumer,
    stamp: heartbeat.stamp,
    sent_at: heartbeat.sent_at,
    timeout: @timing.timeout,
    is_farewell: heartbeat.is_leaving,
    grants: stakes.grants_of(@partitions, @plan.owners, consumer, @stakes[consumer]),
  }
}

// A process that was dropped has to have had a reply since then. A newer process always passes,
// since its stamps are all higher. Either may have died since it sent the heartbeat.
fn Coordinator.may_admit(self, heartbeat: Heartbeat) -> Bool {
  if @dropped_after[heartbeat.sender] is some(last) { heartbeat.answered > last } else { true }
}

spec fn releases(heartbeat: Heartbeat, partition: PartitionId, epoch: Epoch) -> Bool {
  heartbeat.progress.get(partition) is some(progress)
    and progress.epoch == epoch
    and progress.is_released
}

table membership_change(was_member: Bool, is_member: Bool, has_restarted: Bool) -> Membership? {
  false | true  | _    => :admitted
  true  | false | _    => :departed
  true  | true  | true => :restarted
  _     | _     | _    => none
}
