// Reads a scenario file. README.md describes the format.
import time
import ./ids { ConsumerId, TopicId }
import ./network { Conditions, Delay, Percent }
import ./protocol { Interval, Time, Timing }
import ./rate { Speed, WriteRate }
import ./roster { Roster }
import ./scenario { Names, Scenario, Step, Target, Verb, default_timeout }

const max_partitions = 100_000  // of all topics together

// The line is none for a mistake in the file as a whole.
pub data Mistake { line: Int?, message: Text }

type Problem { message: Text }

pub fn parse(text: Str) -> (Scenario, Names) {
  claim if succeeds { result.0.roster.topic_of.size <= 100_000 }

  var draft = Draft {}
  for index, line in text.trim_prefix("\u{feff}").lines() {
    words = line.cut('#').0.words().list()
    draft.read_line(words, index + 1) catch problem {
      fail Mistake { line: index + 1, message: problem.message }
    }
  }

  for line, timeout in draft.step_timeouts {
    draft.check_timeout(timeout) catch problem { fail Mistake { line, message: problem.message } }
  }

  draft.finish() catch problem { fail Mistake { line: none, message: problem.message } }
}

type Draft {
  topic_ids: Map<Text, TopicId> = Map(),
  consumer_ids: Map<Text, ConsumerId> = Map(),
  roster: Roster = Roster { topic_count: 0, topic_of: [], subscriptions: [] },
  timing: Timing = Timing {},
  starting_timeout: Interval = default_timeout,
  conditions: Conditions = Conditions {},
  seed: Int = 1,
  script: List<Step> = [],
  end: Time? = none,
  settings_seen: Set<Text> = Set(),
  running: Set<ConsumerId> = Set(),
  // By line. These are checked last, since the heartbeat may be set further down.
  step_timeouts: Map<Int, Interval> = Map(),
}
  // This holds after a line that's refused too, so a huge count is never given its memory.
  claim @roster.topic_of.size <= max_partitions

table Directive | form: Str                | is_setting: Bool {
  topic         | "topic NAME PARTITIONS"  | false
  consumer      | "consumer NAME TOPIC..." | false
  at            | step_forms               | false
  network       | "network [loss N%] [duplicates N%] [delay TIME..TIME]" | true
  heartbeat     | "heartbeat TIME"         | true
  timeout       | "timeout TIME"           | true
  pace          | "pace TIME"              | true
  seed          | "seed NUMBER"            | true
  end           | "end TIME"               | true
}

fn Directive.misused(self) -> Problem { Problem { message: "expected {@form}" } }

// What can follow the time on an `at` line.
table StepKind | form: Str {
  verb         | "at TIME join|leave|crash|cut|heal CONSUMER..."
  traffic      | "at TIME traffic NAME... N/s"
  speed        | "at TIME speed CONSUMER... N/s"
  timeout      | "at TIME timeout TIME"
  network      | "at TIME network ..."
}

const step_forms: Text = list_step_forms()

fn list_step_forms() -> Text {
  forms = StepKind.all.map(kind => kind.form)
  "{forms[..forms.size - 1].join(", ")}, or {forms[forms.size - 1]}"
}

fn StepKind.misused(self) -> Problem { Problem { message: "expected {@form}" } }

fn Draft.read_line(edit self, words: [Str], line: Int) {
  first = words.first() else return
  directive = Directive.from_name(first) else {
    choices = Directive.all.map(each => each.name).join(", ")
    fail Problem { message: "a line can't begin with '{first}', only with one of: {choices}" }
  }

  if directive.is_setting and not @settings_seen.add(first) {
    fail Problem { message: "{first} is set twice" }
  }

  rest = words[1..]
  match directive {
    :topic => @add_topic(rest)
    :consumer => @add_consumer(rest)
    :at => @add_steps(rest, line)
    :network => @conditions = read_conditions(rest)
    :heartbeat => @timing.heartbeat = read_interval(only_word(rest, directive))
    :timeout => @starting_timeout = read_interval(only_word(rest, directive))
    :pace => @timing.pace = read_interval(only_word(rest, directive))
    :seed => @seed = only_word(rest, directive).to_int() else fail directive.misused()
    :end => @end = read_interval(only_word(rest, directive))
  }
}

fn only_word(words: [Str], directive: Directive) -> Text {
  [word] = words else fail directive.misused()
  word
}

fn Draft.add_topic(edit self, words: [Str]) {
  [name, digits] = words else fail Directive.topic.misused()
  count = read_count(digits)
    else fail Problem { message: "'{digits}' isn't a number of partitions" }
  if count > max_partitions - @roster.topic_of.size {
    limit = max_partitions.with_commas()
    fail Problem {
      message: "a scenario can have at most {limit} partitions, of all its topics together",
    }
  }

  add_name(edit @topic_ids, name)
  @roster.topic_of.grow_by(count, @roster.topic_count)
  @roster.topic_count += 1
}

// A number that's too long for a Size comes back as the largest, so it's still over the limit.
fn read_count(word: Str) -> Size? {
  count = try word.trim_prefix("+").bytes.parse_size_clamped()
  if count >= 1 { count } else { none }
}

fn Draft.add_consumer(edit self, words: [Str]) {
  [name, _, ..] = words else fail Directive.consumer.misused()
  add_name(edit @consumer_ids, name)
  var topics = List<TopicId>()
  for topic in words[1..] { topics.push_unique(look_up(@topic_ids, topic, "topic")) }
  @roster.subscriptions.push(topics)
}

fn add_name(edit ids: Map<Text, Size>, name: Str) {
  if name.char_list().any(char => char.is_unsafe_to_print()) {
    fail Problem { message: "a name can't have control characters" }
  }

  if ids.has(name) { fail Problem { message: "'{name}' is listed twice" } }
  ids[name] = ids.size
}

fn look_up(ids: Map<Text, Size>, name: Str, kind: Str) -> Size {
  ids.get(name) else fail Problem { message: "no {kind} named '{name}' is listed above" }
}

fn Draft.add_steps(edit self, words: [Str], line: Int) {
  [when, what, ..] = words else fail Directive.at.misused()
  moment = read_time(when)
  if @script.last() is some(last) and moment < last.time {
    fail Problem { message: "{when} is earlier than the step above it" }
  }

  rest = words[2..]
  match StepKind.from_name(what) else :verb {
    :verb => @add_verb(moment, what, rest)
    :traffic => @add_traffic(moment, rest)
    :speed => @add_speeds(moment, rest)
    :timeout => @add_timeout(moment, rest, line)
    :network => @script.push(Step { time: moment, action: :network(read_conditions(rest)) })
  }
}

// A word that's no verb may have been meant for any kind of step, so the mistake lists them all.
fn Draft.add_verb(edit self, moment: Time, word: Str, names: [Str]) {
  verb = Verb.from_name(word) else fail Directive.at.misused()
  if names.is_empty() { fail Directive.at.misused() }
  for name in names {
    consumer = look_up(@consumer_ids, name, "consumer")
    match verb {
      :join => if not @running.add(consumer) {
        fail Problem { message: "{name} is already running" }
      }
      :leave | :crash => if not @running.swap_remove(consumer) {
        fail Problem { message: "{name} isn't running" }
      }
      :cut | :heal => {}
    }

    @script.push(Step { time: moment, action: :consumer(verb, consumer) })
  }
}

fn Draft.add_timeout(edit self, moment: Time, words: [Str], line: Int) {
  [word] = words else fail StepKind.timeout.misused()
  timeout = read_interval(word)
  @step_timeouts[line] = timeout
  @script.push(Step { time: moment, action: :timeout(timeout) })
}

fn Draft.check_timeout(self, timeout: Interval) {
  // Otherwise every lease would run out before it could be renewed.
  if timeout <= @timing.heartbeat {
    fail Problem {
      message: "the timeout, {timeout}, has to be longer than the heartbeat, {@timing.heartbeat}",
    }
  }
}

fn Draft.add_traffic(edit self, moment: Time, words: [Str]) {
  [_, .., last] = words else fail StepKind.traffic.misused()
  rate = read_write_rate(last)
  for name in words[..words.size - 1] {
    target = @find_target(name)
      else fail Problem { message: "no topic or partition named '{name}' is listed above" }
    @script.push(Step { time: moment, action: :traffic(target, rate) })
  }
}

// A topic's name may have a slash in it, and then it comes before a partition's.
fn Draft.find_target(self, name: Str) -> Target? {
  if @topic_ids.get(name) is some(topic) { return :topic(topic) }
  (topic_name, some(digits)) = name.cut_last('/') else return none
  topic = try @topic_ids.get(topic_name)
  number = try digits.to_int()
  first = @roster.topic_of.partition_point(each => each < topic)
  end = @roster.topic_of.partition_point(each => each <= topic)
  if 0 <= number < end - first and digits == "{number}" { :partition(first + number) } else { none }
}

fn Draft.add_speeds(edit self, moment: Time, words: [Str]) {
  [_, .., last] = words else fail StepKind.speed.misused()
  speed = read_speed(last)
  for name in words[..words.size - 1] {
    consumer = look_up(@consumer_ids, name, "consumer")
    @script.push(Step { time: moment, action: :speed(consumer, speed) })
  }
}

fn read_speed(word: Str) -> Speed {
  if read_per_second(word) is some(number) and Speed.of(number) is some(speed) { return speed }
  fail Problem { message: "'{word}' isn't a whole rate from 1/s to 1000/s" }
}

fn read_write_rate(word: Str) -> WriteRate {
  if read_per_second(word) is some(number) and WriteRate.of(number) is some(rate) { return rate }
  fail Problem { message: "'{word}' isn't a whole rate from 0/s to 100000/s" }
}

fn read_per_second(word: Str) -> Int? { (try word.strip_suffix("/s")).to_int() }

fn read_conditions(words: [Str]) -> Conditions {
  var conditions = Conditions {}, seen = Set<Text>()
  for pair in words.chunks(2) {
    [key, value] = pair else fail Directive.network.misused()
    if not seen.add(key) { fail Problem { message: "{key} is set twice" } }
    match key {
      "loss" => conditions.loss = read_percent(value)
      "duplicates" => conditions.duplicates = read_percent(value)
      "delay" => conditions.delay = read_delay(value)
      else => fail Directive.network.misused()
    }
  }

  conditions
}

fn read_percent(word: Str) -> Percent {
  if word.strip_suffix("%") is some(digits)
      and digits.to_int() is some(number)
      and Percent.of(number) is some(percent) {
    return percent
  }

  fail Problem { message: "'{word}' isn't a whole percentage from 0% to 100%" }
}

fn read_delay(word: Str) -> Delay {
  // A time can begin with a dot, so a third could be either a slip or a decimal point.
  if word.contains("...") {
    fail Problem {
      message: "the delay {word} has three dots in a row, but a range has two, as in 100ms..0.5s",
    }
  }

  (low, high) = word.cut_text("..")
  least = read_time(low)
  most = read_time(high else low)
  if most < least {
    fail Problem { message: "the delay {word} ends before it begins" }
  }

  Delay { least, most }
}

fn read_time(word: Str) -> Time {
  if time.parse_duration(word) is some(length) and length >= 0s and length.micros() % 1000 == 0 {
    return length
  }

  fail Problem { message: "'{word}' isn't a time in whole milliseconds, such as 250ms, 1.5s or 2m" }
}

fn read_interval(word: Str) -> Interval {
  Interval.of(read_time(word)) else fail Problem { message: "this time has to be more than 0" }
}

fn Draft.finish(self) -> (Scenario, Names) {
  end = @end else fail Problem { message: "the scenario needs an end, such as: end 30s" }
  if @script.last() is some(last) and last.time >= end {
    fail Problem { message: "the step at {last.time} isn't before the end, at {end}" }
  }

  @check_timeout(@starting_timeout)

  (
    Scenario {
      roster: @roster,
      timing: @timing,
      starting_timeout: @starting_timeout,
      conditions: @conditions,
      seed: @seed,
      script: @script,
      end,
    },
    Names { topics: @topic_ids.keys(), consumers: @consumer_ids.keys() },
  )
}
