// A slow, plain version of traffic, speeds and backlogs, which visits every millisecond and every
// message. All that it takes from the real run is when and where each reader starts and stops.
import ./events { Event }
import ./labels { seconds }
import ./report
import ./scenario { Action, Names, Scenario }
import ./simulation { Simulation }

type Beat { per_second: Int, since: Int, count: Int = 0 }

// Returns how many fall in this millisecond.
fn Beat.due(edit self, ms: Int) -> Int {
  var due = 0
  while @per_second > 0 and @since + @count * 1000 / @per_second <= ms {
    @count += 1
    due += 1
  }

  due
}

type Partition {
  writes: Beat? = none,  // This is none for one that never runs out.
  written_at: List<Int> = [],
  first_read_at: List<Int> = [],
  backlogs: List<Int> = [],  // by millisecond
  reader: Size? = none,
  position: Int = 0,
}

type Reader { joined_at: Int = 0, turns: Beat? = none, last: Int = -1 }
data Read { ms: Int, consumer: Size, partition: Size, position: Int }
type Model { partitions: List<Partition>, readers: List<Reader>, reads: List<Read> = [] }

fn new_model(scenario: Scenario) -> Model {
  topic_of = scenario.roster.topic_of
  partitions = topic_of.map(topic => {
    starts_empty = scenario.script.any(step => match step.action {
      :traffic(:topic(id), _) => id == topic
      :traffic(:partition(id), _) => topic_of[id] == topic
      else => false
    })

    Partition { writes: if starts_empty { Beat { per_second: 0, since: 0 } } else { none } }
  })

  Model { partitions, readers: List.filled(scenario.roster.subscriptions.size, Reader {}) }
}

fn Model.perform(edit self, action: Action, topic_of: [Size], ms: Int) {
  match action {
    :traffic(target, per_second) => for id, edit partition in @partitions {
      if target == :partition(id) or target == :topic(topic_of[id]) {
        partition.writes = Beat { per_second, since: ms }
      }
    }
    :speed(id, per_second) => @readers[id].turns = Beat { per_second, since: ms }
    :consumer(:join, id) => {
      turns = @readers[id].turns.map(beat => Beat { per_second: beat.per_second, since: ms })
      @readers[id] = Reader { joined_at: ms, turns }
    }
    else => {}
  }
}

fn Model.try_read(edit self, consumer: Size, id: Size, ms: Int) -> Bool {
  edit partition = @partitions[id]
  has_message = partition.writes is none or partition.position < partition.written_at.size
  if partition.reader != consumer or not has_message { return false }
  @reads.push(Read { ms, consumer, partition: id, position: partition.position })
  if partition.position == partition.first_read_at.size { partition.first_read_at.push(ms) }
  partition.position += 1
  true
}

fn Model.write_and_read(edit self, pace: Int, ms: Int) {
  for edit partition in @partitions {
    if edit partition.writes is some(beat) { partition.written_at.grow_by(beat.due(ms), ms) }
  }

  for consumer in 0..@readers.size {
    if edit @readers[consumer].turns is some(beat) {
      for _ in 0..beat.due(ms) { @take_turn(consumer, ms) }
    } else if ms > @readers[consumer].joined_at
        and (ms - @readers[consumer].joined_at) % pace == 0 {
      for id in 0..@partitions.size { _ = @try_read(consumer, id, ms) }
    }
  }

  for edit partition in @partitions {
    partition.backlogs.push(partition.written_at.size - partition.first_read_at.size)
  }
}

fn Model.take_turn(edit self, consumer: Size, ms: Int) {
  for step in 1..=@partitions.size {
    id = (@readers[consumer].last + step) % @partitions.size
    if @try_read(consumer, id, ms) {
      @readers[consumer].last = id
      return
    }
  }
}

// Returns the columns of the report's row, after the name.
fn Partition.row(self, end: Int) -> Text {
  peak = @backlogs.max() else panic("a run has a millisecond")
  at = @backlogs.find(peak) else panic("the peak is one of them")
  cleared = @backlogs[at..].find(0).map(later => seconds((at + later) * 1ms)) else "never"
  times = if peak == 0 { "- -" } else { "{seconds(at * 1ms)} {cleared}" }
  var wait = 0
  for position, ms in @written_at {
    wait = max(wait, (@first_read_at.get(position) else end) - ms)
  }

  counts = [@written_at.size, @backlogs[end - 1], peak].map(count => count.with_commas())
  "{counts.join(" ")} {times} {seconds(wait * 1ms)}"
}

// Returns the model after the same run, once it has checked that they made the same reads.
fn run_beside(scenario: Scenario) -> Model {
  var simulation = Simulation(scenario), by_ms = Map<Int, List<Event>>()
  var lapses = Set<(Int, Size)>()  // When whose lease reached its own end.
  loop {
    lease_ends = simulation.processes.slots.map(slot => slot?.lease_end)
    events = simulation.advance() else break
    by_ms.get_or_insert(simulation.now.ms(), []).extend(events)
    for consumer, end in lease_ends {
      if end == simulation.now { lapses.add((simulation.now.ms(), consumer)) }
    }
  }

  var model = new_model(scenario), reads = List<Read>()
  for ms in 0..scenario.end.ms() {
    events = by_ms.get(ms) else []
    for event in events {
      if event is :scripted(action) { model.perform(action, scenario.roster.topic_of, ms) }
      if event is :partition(change)
          and change.kind is :stopped(cause)
          and (cause is :left | :crashed or lapses.has((ms, change.consumer))) {
        model.partitions[change.partition].reader = none
      }
    }

    model.write_and_read(scenario.timing.pace.ms(), ms)

    // Packets arrive after the reads, and so does a reply that cuts a lease short.
    for event in events {
      :partition(change) = event else continue
      (consumer, partition, position) = (change.consumer, change.partition, change.position)
      match change.kind {
        :consumed => reads.push(Read { ms, consumer, partition, position })
        :stopped(_) => model.partitions[partition].reader = none
        :started => {
          model.partitions[partition].reader = consumer
          model.partitions[partition].position = position
        }
        else => {}
      }
    }
  }

  expect reads == model.reads
  model
}

// The run has to make just the reads that the model makes, and report the same backlogs.
pub fn expect_same_as_model(scenario: Scenario, names: Names) {
  model = run_beside(scenario)
  expected = model.partitions
    .filter(partition => partition.writes is not none)
    .map(partition => partition.row(scenario.end.ms()))
  rows = if report.run(scenario, names).cut_text("\nBacklog\n").1 is some(rest) {
    rest.cut_text("\n\n").0.lines()[1..].map(line => line.words().list()[1..].join(" "))
  } else {
    []
  }

  expect rows == expected
}
