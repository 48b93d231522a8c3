// All that the coordinator knows of one consumer, and the rules for whether it's a member.
import ./events { Membership }
import ./ids { PartitionId }
import ./leases { Lease, Leases }
import ./protocol { Heartbeat, Interval, Stamp, Time }

// An outsider has never joined, has left or has been dropped.
pub type Standing = outsider | member(last_heard: Time)

pub type Peer {
  pub readonly standing: Standing = :outsider,
  // This outlasts membership, so that a delayed heartbeat can't undo a later one.
  pub readonly newest_stamp: Stamp? = none,
  // What its newest stamp was when it was last dropped.
  pub readonly dropped_after: Stamp? = none,
  // If the timeout is lowered, a lease can outlast membership too.
  pub readonly leases: Leases = Leases(),
  pub stake: List<PartitionId> = [],  // See stakes.stet.
}

pub fn Peer.new() -> Peer { Peer {} }

pub fn Peer.is_member(self) -> Bool { @standing is :member(_) }

// A heartbeat is stale if it's a duplicate, or was overtaken by a later one.
pub fn Peer.is_stale(self, heartbeat: Heartbeat) -> Bool {
  @newest_stamp is some(newest) and heartbeat.stamp <= newest
}

pub fn Peer.has_restarted(self, heartbeat: Heartbeat) -> Bool {
  @newest_stamp is some(newest) and newest.incarnation != heartbeat.stamp.incarnation
}

// Takes in a heartbeat that isn't stale, and notes the lease that the reply will offer a member.
// Returns the change to report, if there is one.
pub fn Peer.hear(edit self, heartbeat: Heartbeat, now: Time, timeout: Interval) -> Membership? {
  stays = not heartbeat.is_leaving and (@is_member() or @may_admit(heartbeat))
  change = membership_change(@is_member(), stays, @has_restarted(heartbeat))
  @standing = if stays { :member(now) } else { :outsider }
  @newest_stamp = heartbeat.stamp
  @leases.forget_before(heartbeat.answered)
  if stays {
    @leases.offer(Lease { stamp: heartbeat.stamp, end: heartbeat.sent_at + timeout })
  }

  change
}

// A process that was dropped has to have had a reply since then. A newer process always passes,
// since its stamps are all higher. Either may have died since it sent the heartbeat.
fn Peer.may_admit(self, heartbeat: Heartbeat) -> Bool {
  if @dropped_after is some(last) { heartbeat.answered > last } else { true }
}

table membership_change(was_member: Bool, is_member: Bool, has_restarted: Bool) -> Membership? {
  false | true  | _    => :admitted
  true  | false | _    => :departed
  true  | true  | true => :restarted
  _     | _     | _    => none
}

// Returns whether it was dropped.
pub fn Peer.drop_if_silent(edit self, now: Time, timeout: Interval) -> Bool {
  :member(last_heard) = @standing else return false
  if now < last_heard + timeout { return false }
  @standing = :outsider
  @dropped_after = @newest_stamp
  true
}

// A member that's dropped may still be reading, under a lease from a longer timeout. Returns true
// once, when the last of an outsider's leases is over.
pub fn Peer.forget_ended_leases(edit self, now: Time) -> Bool {
  if @is_member() or not @leases.have_run_out(now) { return false }
  @leases = Leases()
  true
}

// The rest is for the coordinator's claims. It mustn't call the code above, which it checks.

pub spec fn Peer.is_overdue(self, now: Time, timeout: Interval) -> Bool {
  @standing is :member(last_heard) and last_heard + timeout <= now
}

pub spec fn Peer.is_restarted_by(self, heartbeat: Heartbeat) -> Bool {
  @newest_stamp is some(newest) and newest.incarnation != heartbeat.stamp.incarnation
}

// It's a member after this heartbeat, unless that's a goodbye, or it was dropped and shows neither
// a reply since then nor a restart.
pub spec fn Peer.stays_after(self, heartbeat: Heartbeat) -> Bool {
  is_kept_out =
    @standing is :outsider and @dropped_after is some(last) and heartbeat.answered <= last
  not heartbeat.is_leaving and not is_kept_out
}

// The heartbeat has made itself and those before it stale. If the consumer is staying, its silence
// counts from now.
pub spec fn Peer.has_heard(self, before: Peer, heartbeat: Heartbeat, now: Time) -> Bool {
  @newest_stamp == heartbeat.stamp
    and @dropped_after == before.dropped_after
    and @standing == if before.stays_after(heartbeat) { :member(now) } else { :outsider }
}

// Its leases are just those that it may have, once the heartbeat has been answered.
pub spec fn Peer.has_renewed(self, before: Peer, heartbeat: Heartbeat, timeout: Interval) -> Bool {
  stays = before.stays_after(heartbeat)
  offer = Lease { stamp: heartbeat.stamp, end: heartbeat.sent_at + timeout }

  // An earlier lease still counts, unless the heartbeat shows that a later reply has replaced it.
  forgets_none = every was in before.leases.offered {
    if was.stamp >= heartbeat.answered {
      any lease in @leases.offered {
        lease == was or (lease.stamp == heartbeat.stamp and lease.end >= was.end)
      }
    }
  }

  // No other lease counts, so none keeps a partition waiting for nothing.
  invents_none = every lease in @leases.offered {
    (before.leases.offered.has(lease) and lease.stamp >= heartbeat.answered)
      or (stays and lease == offer)
  }

  forgets_none and invents_none and if stays { @leases.offered.has(offer) }
}

pub spec fn Peer.differs_only_in_stake(self, other: Peer) -> Bool {
  identical(self, Peer { ..other, stake: @stake })
}

// It still has the last lease that it was offered as a member.
pub spec fn Peer.has_last_lease(self) -> Bool {
  any lease in @leases.offered {
    lease.stamp == if @standing is :outsider { @dropped_after } else { @newest_stamp }
  }
}

// Each lease ends within a timeout from now, and a member's by the time that it could be dropped.
pub spec fn Peer.has_no_long_lease(self, now: Time, timeout: Interval) -> Bool {
  every lease in @leases.offered {
    lease.end <= now + timeout
      and if @standing is :member(last_heard) { lease.end <= last_heard + timeout }
  }
}
