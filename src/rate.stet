// A rate of N/s means one at k/N seconds from its start, for k = 0, 1, 2 and so on, rounded down to
// the millisecond. These work with any number of them at once, so that none has to be visited.

// How many messages are written to a partition in a second.
pub type WriteRate = Int where 0 <= it <= 100_000

// How many turns a consumer has in a second. There's at most one in a millisecond.
pub type Speed = Int where 1 <= it <= 1000

// Returns how long after the start the one with this number comes.
pub fn offset_of(per_second: WriteRate, number: Int) -> Duration {
  require per_second > 0, number >= 0

  // A longer time than this, some 30,000 years, may be clamped.
  claim if number * 1000 / per_second <= 1_000_000_000_000_000 {
    result.micros() == number * 1000 / per_second * 1000
  }

  // The whole seconds are taken out first, since a long run's number times 1000 could overflow.
  Duration.from_seconds(number / per_second)
    + Duration.from_ms(number % per_second * 1000 / per_second)
}

// Returns how many come before this much time has passed.
pub fn count_within(per_second: WriteRate, span: Duration) -> Int {
  require span >= 0s
  claim result >= 0
  claim if per_second == 0 {
    result == 0
  } else {
    every number: Int {
      if number >= 0 {
        (number < result) == (number * 1000 / per_second < span.ms())
      }
    }
  }

  span.ms() / 1000 * per_second + (span.ms() % 1000 * per_second).ceil_div(1000)
}
