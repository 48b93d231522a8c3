// A topic whose last plan has been carried out.
fn at_rest(size: Size, subscribers: [ConsumerId], at_home: [Size]) -> Supply {
  Supply { size, subscribers, at_home, settled: at_home, stranded: List.filled(at_home.size, 0) }
}

test "a newcomer gets its share, and the larger share stays where it was" {
  supply = at_rest(7, subscribers: [0, 1, 2], at_home: [0, 3, 4])
  [quotas] = balance([supply], 3) else panic("there's one topic")
  expect quotas[0] == 2 and quotas.sorted() == [2, 2, 3]
}

test "loads that differ by one are left alone" {
  expect balance([at_rest(3, subscribers: [0, 1], at_home: [1, 2])], 2) == [[1, 2]]
}

test "a topic with no subscribers goes to nobody" {
  expect balance([at_rest(3, subscribers: [], at_home: [0, 0])], 2) == [[0, 0]]
}

test "load passes through a consumer that shares a topic with each end" {
  // No single move helps here, since neighbors' loads of 3, 2 and 1 differ by just one.
  supplies: List<Supply> = [
    at_rest(3, subscribers: [0, 1], at_home: [3, 0, 0]),
    at_rest(3, subscribers: [1, 2], at_home: [0, 2, 1]),
  ]

  expect balance(supplies, 3) == [[2, 1, 0], [0, 1, 2]]
}

test "a partition with no home goes where it forces no move" {
  // Consumer 0 is the first choice for topic 0, but is the only one that can take topic 1.
  supplies: List<Supply> = [
    at_rest(3, subscribers: [0, 1], at_home: [1, 1]),
    at_rest(1, subscribers: [0], at_home: [0, 0]),
  ]

  expect balance(supplies, 2) == [[1, 2], [1, 0]]
}
