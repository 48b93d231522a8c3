import random
import ./parser

test "a later rate starts the count again, and comes before the write that was due then" {
  var feed = Feed()
  feed.set_rate(1s, 2)
  feed.set_rate(2200ms, 2)
  feed.set_rate(3200ms, 0)
  times: List<Time?> = [1s, 1500ms, 2s, 2200ms, 2700ms, none]
  expect List.filled_by(6, position => feed.time_of(position)) == times
  expect feed.written_before(1s) == 0 and feed.written_before(1h) == 5
}

test "a feed agrees with a log that's written one message at a time" (seed: u32) {
  var rng = random.new(seed), feed = Feed(), steps = List<(Int, WriteRate)>(), from = 0
  for _ in 0..rng.below(8) {
    from += [0, 1, 20, 333][rng.below(4)]
    per_second = [0, 1, 3, 50, 999, 1000, 1001, 2500][rng.below(8)]
    steps.push((from, per_second))
    feed.set_rate(from * 1ms, per_second)
  }

  var start = 0, current = 0, count = 0, written = 0
  for ms in 0..from + 400 {
    expect feed.written_before(ms * 1ms) == written
    if steps.last_where(step => step.0 == ms) is some(step) {
      start = ms
      current = step.1
      count = 0
    }

    while current > 0 and start + count * 1000 / current == ms {
      expect feed.time_of(written) == ms * 1ms
      written += 1
      count += 1
    }
  }
}

test "a step for one partition empties its whole topic, and a step for a topic sets them all" {
  (scenario, _) = parser.parse("""
    topic orders 3
    topic refunds 2
    topic audit 1
    at 0s traffic orders 1/s
    at 1s traffic orders/1 refunds/0 10/s
    at 2s traffic orders 100/s
    end 3s
    """)

  counts: List<Int?> = [102, 111, 102, 20, 0, none]
  expect Feeds(scenario).by_partition.map(feed => feed?.written_before(3s)) == counts
}
