// The coordinator's record of one partition. Only this module can change it.
import ./ids { ConsumerId }
import ./protocol { Epoch, Position, Progress }

pub type Ownership {
  pub readonly owner: ConsumerId? = none,
  pub readonly last_owner: ConsumerId? = none,  // Who it was last granted to, even if that's over.
  pub readonly epoch: Epoch = 0,
  pub readonly saved: Position = 0,
  // The position that stood saved as each grant ended, from epoch 1 on.
  pub readonly endings: List<Position> = [],
}
  claim every method { @saved >= old @saved and @epoch >= old @epoch }
  claim if @owner is not none { @last_owner == @owner }
  claim every method except [grant] { @last_owner == old @last_owner }
  // Each new owner has a new epoch, and only gets a partition that nobody owns.
  claim every method {
    @owner is none or @owner == old @owner or (old @owner is none and @epoch > old @epoch)
  }
  // Each grant has an ending as soon as it's over, however it ends, and that never changes.
  claim @endings.size == if @owner is none { @epoch } else { @epoch - 1 }
  claim every method {
    @endings
      == if old @owner is not none and @owner is none {
        old @endings + [@saved]
      } else {
        old @endings
      }
  }

pub fn Ownership.new() -> Ownership { Ownership {} }

pub fn Ownership.grant(edit self, consumer: ConsumerId) {
  require @owner is none
  claim @owner == consumer and @epoch == old @epoch + 1 and @saved == old @saved

  @owner = consumer
  @last_owner = consumer
  @epoch += 1
}

pub fn Ownership.revoke(edit self) {
  claim @owner is none and @epoch == old @epoch and @saved == old @saved

  if @owner is not none { @endings.push(@saved) }
  @owner = none
}

// Saves the sender's position, and frees the partition if the sender has released it. Returns false
// for a former owner. That includes today's owner, if it speaks of an earlier time that it owned
// it.
pub fn Ownership.save(edit self, sender: ConsumerId, progress: Progress) -> Bool {
  claim result == (old @owner == sender and old @epoch == progress.epoch)
  claim if not result { self == old self }
  claim if result {
    @saved == max(old @saved, progress.position) and @epoch == old @epoch
  }

  claim if result {
    if progress.is_released { @owner is none } else { @owner == sender }
  }

  if @owner != sender or @epoch != progress.epoch { return false }
  @saved = max(@saved, progress.position)
  if progress.is_released { @revoke() }
  true
}

// Says whether this position is saved now, or stood saved when the grant that it's under ended.
pub fn Ownership.has_saved(self, progress: Progress) -> Bool {
  progress.position == @saved or progress.position == @endings.get(progress.epoch - 1)
}
