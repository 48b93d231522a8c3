fn one_a_second() -> Frozen<Feed> {
  var feed = Feed()
  feed.set_rate(0s, 1)
  Frozen.of(feed)
}

// Messages are written at 0s, 1s, 2s and 3s, and each pair is a read's time and position.
fn backlog_after(reads: [(Time, Position)]) -> Backlog {
  var backlog = Backlog { feed: one_a_second() }
  for (now, position) in reads { backlog.see_read(position, now) }
  backlog.advance_to(4s)
  backlog
}

test "a message that's read in the millisecond of its writing is never in the backlog" {
  expect backlog_after([(0s, 0), (1s, 1), (2s, 2), (3s, 3)])
    == Backlog { feed: one_a_second(), written: 4, read_up_to: 4 }
}

test "a peak that's reached again keeps its first time, and its first clearing" {
  expect backlog_after([(0s, 0), (1200ms, 1), (2700ms, 2)]) == Backlog {
    feed: one_a_second(),
    written: 4,
    read_up_to: 3,
    peak: 1,
    peak_at: 1s,
    cleared_at: 1200ms,
    longest_wait: 1s,
  }
}

test "a higher peak has yet to be cleared, and rereads don't clear it" {
  expect backlog_after([(500ms, 0), (1s, 1), (2500ms, 0), (3500ms, 1)]) == Backlog {
    feed: one_a_second(),
    written: 4,
    read_up_to: 2,
    peak: 2,
    peak_at: 3s,
    longest_wait: 2s,
  }
}
