// The consumer reads partition 0 from `first` up to `end`, all at one time.
fn Tally.stint(edit self, now: Time, consumer: ConsumerId, first: Position, end: Position) {
  event = PartitionEvent { kind: :started, partition: 0, consumer, position: first }
  @add(now, event)
  for position in first..end {
    @add(now, PartitionEvent { ..event, kind: :consumed, position })
  }

  @add(now, PartitionEvent { ..event, kind: :stopped(:crashed), position: end })
}

test "a pause runs from one reader to the next, and the last one stays open" {
  var tally = Tally(1)
  tally.stint(1s, 0, 0, 5)
  tally.stint(4s, 1, 5, 9)
  expect tally.pauses == [
    Pause {
      partition: 0,
      from: 1s,
      last_reader: 0,
      cause: :crashed,
      resumed: Resumption { time: 4s, reader: 1 },
    },
    Pause { partition: 0, from: 4s, last_reader: 1, cause: :crashed },
  ]
  expect tally.rereads == []
}

test "each reading of a message but its first is listed, for the consumer that did it" (
  stints: List<(u8, u8)>,
) {
  var tally = Tally(1), seen = Set<Int>(), expected = List<(Int, Int)>()
  for consumer, (start, length) in stints {
    first = Int(start) % (seen.size + 1)
    end = first + length % 8
    tally.stint(0s, consumer, first, end)
    for position in first..end {
      if not seen.add(position) { expected.push((consumer, position)) }
    }
  }

  var listed = List<(Int, Int)>()
  for reread in tally.rereads {
    for position in reread.first..=reread.last { listed.push((reread.reader, position)) }
  }

  expect listed == expected
  expect tally.logs[0].read_up_to == seen.size
}
