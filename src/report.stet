// Runs a scenario, and writes up what happened.
import unicode
import ./backlog { Backlogs }
import ./events { Cause }
import ./labels { Labels, seconds }
import ./scenario { Names, Scenario }
import ./simulation { Simulation }
import ./tally { Tally }
import ./timeline { Timeline }

pub fn run(scenario: Scenario, names: Names) -> Text {
  labels = Labels(scenario.roster, names)
  var simulation = Simulation(scenario)
  var story = Timeline(labels)
  var tally = Tally(labels.partitions.size)
  var backlogs = Backlogs(simulation.feeds)
  while simulation.advance() is some(events) {
    for event in events {
      story.add(simulation.now, event)
      :partition(change) = event else continue
      tally.add(simulation.now, change)
      backlogs.add(simulation.now, change)
    }
  }

  backlogs.finish(scenario.end)
  var sections: List<Text> = [
    "Seed {scenario.seed}. The network starts with {timeline.describe(scenario.conditions)}.\n",
    "Timeline\n{story.text()}",
    pauses(tally, labels),
    rereads(tally, labels),
  ]

  if not backlogs.by_partition.is_empty() { sections.push(backlog_table(backlogs, labels)) }
  sections.push(final_state(simulation, tally, labels, scenario.end))
  sections.push(totals(simulation, tally, story, backlogs))
  sections.join("\n")
}

fn section(
  title: Str,
  take header: List<Text>,
  alignments: [unicode.Align],
  take rows: List<List<Text>>,
) -> Text {
  if rows.is_empty() { return "{title}\n  none\n" }
  rows.insert(0, header)
  var text = "{title}\n"
  for line in unicode.format_table(rows, alignments).lines() { text.add("  {line}\n") }
  text
}

table cause_phrase(cause: Cause) -> Str {
  :released    => "released it"
  :lease_ended => "ran out of lease"
  :left        => "left"
  :crashed     => "crashed"
}

fn pauses(tally: Tally, labels: Labels) -> Text {
  rows = tally.pauses.map(pause => {
    (length, reader) = if pause.resumed is some(resumed) {
      (seconds(resumed.time - pause.from), labels.consumers[resumed.reader])
    } else {
      ("to the end", labels.consumer_or_nobody(none))
    }

    row: List<Text> = [
      labels.partitions[pause.partition],
      seconds(pause.from),
      length,
      "{labels.consumers[pause.last_reader]} {cause_phrase(pause.cause)}",
      reader,
    ]
    row
  })

  section(
    "Pauses",
    ["partition", "from", "for", "because", "next reader"],
    [:left, :right, :right],
    rows,
  )
}

fn rereads(tally: Tally, labels: Labels) -> Text {
  rows: List<List<Text>> = tally.rereads.map(reread => [
    labels.partitions[reread.partition],
    seconds(reread.from),
    labels.consumers[reread.reader],
    if reread.first == reread.last {
      "#{reread.first}"
    } else {
      "#{reread.first} to #{reread.last}"
    },
  ])

  section("Reread messages", ["partition", "from", "by", "messages"], [:left, :right], rows)
}

fn backlog_table(backlogs: Backlogs, labels: Labels) -> Text {
  rows = backlogs.by_partition.map((partition, backlog) => {
    (at, cleared): (Text, Text) = if backlog.peak_at is some(time) {
      (seconds(time), backlog.cleared_at.map(seconds) else "never")
    } else {
      ("-", "-")
    }

    row: List<Text> = [
      labels.partitions[partition],
      backlog.written.with_commas(),
      backlog.unread().with_commas(),
      backlog.peak.with_commas(),
      at,
      cleared,
      seconds(backlog.longest_wait),
    ]
    row
  })

  section(
    "Backlog",
    ["partition", "written", "unread", "peak", "at", "cleared", "longest wait"],
    [:left, :right, :right, :right, :right, :right, :right],
    rows,
  )
}

fn final_state(simulation: Simulation, tally: Tally, labels: Labels, end: Duration) -> Text {
  var rows = List<List<Text>>()
  for partition, record in simulation.coordinator.partitions {
    log = tally.logs[partition]
    rows.push([
      labels.partitions[partition],
      labels.consumer_or_nobody(record.owner),
      labels.consumer_or_nobody(log.reader),
      "#{record.saved}",
      "#{log.read_up_to}",
    ])
  }

  section(
    "At the end, {seconds(end)}",
    ["partition", "owner", "reader", "saved", "first unread"],
    [:left, :left, :left, :right, :right],
    rows,
  )
}

fn totals(simulation: Simulation, tally: Tally, story: Timeline, backlogs: Backlogs) -> Text {
  assignments = story.assignment_count.with_noun("assignment", "assignments")
  moves = story.move_count.with_noun("move", "moves")
  messages = tally.logs.sum(log => log.read_up_to).with_noun("message", "messages")
  reread_count =
    tally.rereads.sum(reread => reread.last - reread.first + 1).with_noun("reread", "rereads")
  packets = simulation.network.counts
  """
    Totals
      {assignments}, {moves}, {tally.pauses.size.with_noun("pause", "pauses")}
      {messages} read, {reread_count}{backlog_total(backlogs)}
      {packets.sent.with_noun("packet", "packets")} sent, {packets.lost.with_commas()} lost, {packets.duplicated.with_commas()} duplicated

    """
}

// Returns a further line for the totals, or nothing if no partition started empty.
fn backlog_total(backlogs: Backlogs) -> Text {
  if backlogs.by_partition.is_empty() { return "" }

  // Writing costs nothing, so a long run's messages can add up to more than an Int holds.
  var written: i128 = 0, unread: i128 = 0, wait = 0s
  for _, backlog in backlogs.by_partition {
    written += backlog.written
    unread += backlog.unread()
    wait = max(wait, backlog.longest_wait)
  }

  messages = "{with_commas(written)} {if written == 1 { "message" } else { "messages" }}"
  "\n  {messages} written, {with_commas(unread)} unread, longest wait {seconds(wait)}"
}

fn with_commas(count: i128) -> Text {
  if count < 1000 { return "{count}" }
  "{with_commas(count / 1000)},{Int(count % 1000).zero_pad(3)}"
}
