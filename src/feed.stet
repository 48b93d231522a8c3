// When each of a partition's messages is written. That's worked out from the rates whenever it's
// asked for, so a message that nobody reads costs nothing.
import ./protocol { Time }
import ./rate { WriteRate }

// It starts empty, at 0/s.
pub type Feed { stretches: List<Stretch> = [] }

// One rate, which lasts until the next stretch begins. `first` is the position of its first
// message.
type Stretch { from: Time, per_second: WriteRate, first: Int }

pub fn Feed.new() -> Feed { Feed {} }

// Rates have to be set in order of time.
pub fn Feed.set_rate(edit self, from: Time, per_second: WriteRate) {
  @stretches.push(Stretch { from, per_second, first: @written_before(from) })
}

// Returns how many messages are written before this time.
pub fn Feed.written_before(self, time: Time) -> Int {
  begun = @stretches.partition_point(stretch => stretch.from < time)
  stretch = @stretches[..begun].last() else return 0
  stretch.first + rate.count_within(stretch.per_second, time - stretch.from)
}

// Returns when the message at this position is written, or none if it never is.
pub fn Feed.time_of(self, position: Int) -> Time? {
  begun = @stretches.partition_point(stretch => stretch.first <= position)
  stretch = try @stretches[..begun].last()
  if stretch.per_second == 0 { return none }
  stretch.from + rate.offset_of(stretch.per_second, position - stretch.first)
}
