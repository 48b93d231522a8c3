test offset_of {
  3, 0         => 0s
  3, 1         => 333ms
  3, 2         => 666ms
  3, 3         => 1s
  100_000, 99  => 0s
  100_000, 100 => 1ms
}

test count_within {
  3, 0s        => 0
  3, 333ms     => 1
  3, 334ms     => 2
  0, 1h        => 0
  100_000, 1ms => 100
}

test "the longest run at the highest rate doesn't overflow" {
  span = Duration.from_seconds(1_000_000_000_000)
  expect count_within(100_000, span) == 100_000_000_000_000_000
  expect offset_of(100_000, 100_000_000_000_000_000 - 1) == span - 1ms
}
