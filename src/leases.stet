// The coordinator's record of the leases that one consumer may have. Any reply can be lost, so
// offering a shorter lease doesn't end a longer one until the consumer shows that it has heard.
import ./protocol { Stamp, Time }

pub data Lease {
  stamp: Stamp,  // of the reply that offered it
  end: Time,
}

// There's only more than one after the timeout has been lowered.
pub type Leases { pub readonly offered: List<Lease> = [] }

pub fn Leases.new() -> Leases { Leases {} }

// The lease has to be the newest. It stands for any older one that it outlasts.
pub fn Leases.offer(edit self, lease: Lease) {
  @offered.retain(older => older.end > lease.end)
  @offered.push(lease)
}

// A consumer that has had this reply has given up its earlier leases, and ignores any that come
// late.
pub fn Leases.forget_before(edit self, answered: Stamp) {
  @offered.retain(lease => lease.stamp >= answered)
}

// Returns false if there are none.
pub fn Leases.have_run_out(self, now: Time) -> Bool {
  not @offered.is_empty() and @offered.all(lease => lease.end <= now)
}
