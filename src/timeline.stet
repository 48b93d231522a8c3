// Tells a run's story, a line at a time.
import unicode
import ./assignor
import ./events { Assignment, Event, Kind, Membership }
import ./ids { ConsumerId }
import ./labels { Labels, seconds }
import ./network { Conditions }
import ./protocol { Time }
import ./scenario { Verb }

const time_width = 10

pub type Timeline {
  labels: Labels,
  lines: List<Line> = [],
  owners: List<ConsumerId?>,       // in the latest assignment
  last_owners: List<ConsumerId?>,  // in the latest grants
  pub readonly assignment_count: Size = 0,
  pub readonly move_count: Size = 0,
}

// A line with no time continues the one above it.
type Line { time: Time?, text: Text, items: List<Text> = [] }

pub fn Timeline.new(labels: Labels) -> Timeline {
  unowned: List<ConsumerId?> = List.filled(labels.partitions.size, none)
  Timeline { labels, owners: unowned, last_owners: unowned }
}

pub fn Timeline.add(edit self, now: Time, event: Event) {
  match event {
    :scripted(:consumer(verb, id)) => @say(now, "* {@labels.consumers[id]} {verb_phrase(verb)}")
    :scripted(:network(conditions)) => @say(now, "* the network now has {describe(conditions)}")
    :scripted(:traffic(target, rate)) => {
      @say(now, "* traffic to {@labels.target(target)} is now {rate.with_commas()}/s")
    }
    :scripted(:speed(id, speed)) => {
      @say(now, "* {@labels.consumers[id]} now reads {speed.with_commas()}/s")
    }
    :scripted(:timeout(timeout)) => @say(now, "* the timeout is now {seconds(timeout)}")
    :membership(id, change) => @say(now, membership_line(change, @labels.consumers[id]))
    :assigned(assignment) => @add_assignment(now, assignment)
    :partition(change) => {
      if change.kind is :granted { @last_owners[change.partition] = change.consumer }
      text = partition_line(change.kind, @labels.consumers[change.consumer]) else return
      label = @labels.partitions[change.partition]
      @list(
        now,
        text,
        if change.kind is :withdrawn { label } else { "{label} at #{change.position}" },
      )
    }
  }
}

table verb_phrase(verb: Verb) -> Str {
  :join  => "joins"
  :leave => "leaves"
  :crash => "crashes"
  :cut   => "is cut off"
  :heal  => "is reconnected"
}

pub fn describe(conditions: Conditions) -> Text {
  delay = "{conditions.delay.least.ms()}ms..{conditions.delay.most.ms()}ms"
  "loss {conditions.loss}%, duplicates {conditions.duplicates}%, delay {delay}"
}

fn membership_line(change: Membership, name: Str) -> Text {
  match change {
    :admitted => "coordinator admits {name}"
    :restarted => "coordinator sees that {name} has restarted"
    :departed => "coordinator lets {name} go"
    :expired => "coordinator drops {name}, who has gone silent"
  }
}

fn partition_line(kind: Kind, name: Str) -> Text? {
  match kind {
    :withdrawn => "coordinator withdraws from {name}"
    :granted => "coordinator grants to {name}"
    :refused => "coordinator refuses to save for former owner {name}"
    :started => "{name} starts reading"
    :stopped(:released) => "{name} releases"
    :stopped(:lease_ended) => "{name} runs out of lease and stops"
    :stopped(:left | :crashed) => "{name} stops reading"
    :consumed => none
  }
}

fn Timeline.say(edit self, now: Time, take text: Text) { @lines.push(Line { time: now, text }) }

// What one node does to several partitions at once shares a line.
fn Timeline.list(edit self, now: Time, text: Str, take item: Text) {
  if not (@lines.last() is some(last) and last.time == now and last.text == text) {
    @say(now, text)
  }

  @lines[@lines.size - 1].items.push(item)
}

fn Timeline.add_assignment(edit self, now: Time, assignment: Assignment) {
  var shares = List.filled(@labels.consumers.size, List<Text>()), unassigned = List<Text>()
  var is_changed = List.filled(@labels.consumers.size, false), moves = 0
  for partition, owner in assignment.owners {
    label = @labels.partitions[partition]
    previous = @owners[partition]
    if previous != owner and previous is some(id) { is_changed[id] = true }
    id = owner else {
      unassigned.push(label)
      continue
    }

    if previous != id { is_changed[id] = true }
    if assignor.home(previous, @last_owners[partition]) is some(home) and home != id { moves += 1 }
    shares[id].push(if previous == id { label } else { "+{label}" })
  }

  @owners = assignment.owners
  @assignment_count += 1
  @move_count += moves
  @say(now, "ASSIGNMENT {@assignment_count}, with {moves.with_noun("move", "moves")}")

  var rows = List<List<Text>>()
  for id in assignment.members {
    share = if shares[id].is_empty() {
      "(idle)"
    } else if is_changed[id] {
      shares[id].join(" ")
    } else {
      "{shares[id].join(" ")} (unchanged)"
    }

    rows.push([@labels.consumers[id], share])
  }

  if not unassigned.is_empty() { rows.push(["(nobody)", unassigned.join(" ")]) }
  for row in unicode.format_table(rows, []).lines() {
    @lines.push(Line { time: none, text: "  {row}" })
  }
}

pub fn Timeline.text(self) -> Text {
  var text = ""
  for line in @lines {
    clock = if line.time is some(time) { seconds(time) } else { "" }
    text.add("{clock.pad_start(time_width)}  {line.text}")
    if not line.items.is_empty() { text.add(": {line.items.join(", ")}") }
    text.add("\n")
  }

  text
}
