import random
import ./scenario { Action }

const whole = """
  # Every kind of line.
  topic orders 2
  topic refunds 1   # a comment

  consumer ann refunds orders
  consumer bob orders
  network delay 1ms..1s duplicates 3% loss 100%
  heartbeat 1s
  timeout 1m
  pace 0.25s
  seed -7
  at 0s join ann bob
  at 2s network delay 0ms
  at 2s crash bob
  at 3s traffic orders refunds/0 10/s
  at 3s speed bob ann 30/s
  at 4s timeout 1.5s
  end 1h
  """

test "every kind of line is read" {
  (scenario, names) = parse(each(whole, "\u{feff}" + whole.replace("\n", "\r\n")))
  expect names == Names { topics: ["orders", "refunds"], consumers: ["ann", "bob"] }
  expect scenario == Scenario {
    roster: Roster { topic_count: 2, topic_of: [0, 0, 1], subscriptions: [[1, 0], [0]] },
    timing: Timing { heartbeat: 1s, pace: 250ms },
    starting_timeout: 1m,
    conditions: Conditions { loss: 100, duplicates: 3, delay: Delay { least: 1ms, most: 1s } },
    seed: -7,
    script: [
      Step { time: 0s, action: :consumer(:join, 0) },
      Step { time: 0s, action: :consumer(:join, 1) },
      Step { time: 2s, action: :network(Conditions { delay: Delay { least: 0s, most: 0s } }) },
      Step { time: 2s, action: :consumer(:crash, 1) },
      Step { time: 3s, action: :traffic(:topic(0), 10) },
      Step { time: 3s, action: :traffic(:partition(2), 10) },
      Step { time: 3s, action: :speed(1, 30) },
      Step { time: 3s, action: :speed(0, 30) },
      Step { time: 4s, action: :timeout(1500ms) },
    ],
    end: 1h,
  }
}

// Returns what's wrong with these lines, when they follow two good ones.
fn mistake_in(lines: Str) -> Text {
  _ = parse("topic t 1\nconsumer a t\n{lines}") catch mistake {
    return "{mistake.line else 0}: {mistake.message}"
  }

  "nothing"
}

test mistake_in {
  "end 1s"                      => "nothing"
  "topic t 2"                   => "3: 't' is listed twice"
  "topic u"                     => "3: expected topic NAME PARTITIONS"
  "topic u 0"                   => "3: '0' isn't a number of partitions"
  "topic u 9223372036854775807" => "3: a scenario can have at most 100,000 partitions, of all its topics together"
  "topic u -1"                  => "3: '-1' isn't a number of partitions"
  "topic u ++1"                 => "3: '++1' isn't a number of partitions"
  "topic u +1\nend 1s"          => "nothing"
  "topic \u{1b}[m 1"            => "3: a name can't have control characters"
  "consumer b"                  => "3: expected consumer NAME TOPIC..."
  "consumer b u"                => "3: no topic named 'u' is listed above"
  "at 1s join b"                => "3: no consumer named 'b' is listed above"
  "at 1s join a a"              => "3: a is already running"
  "at 1s join a\nat 1s leave a\nat 2s crash a" => "5: a isn't running"
  "at 2s join a\nat 1s crash a" => "4: 1s is earlier than the step above it"
  "at -1s join a"               => "3: '-1s' isn't a time in whole milliseconds, such as 250ms, 1.5s or 2m"
  "pace 1.5ms"                  => "3: '1.5ms' isn't a time in whole milliseconds, such as 250ms, 1.5s or 2m"
  "pace 0s"                     => "3: this time has to be more than 0"
  "seed 1\nseed 1"              => "4: seed is set twice"
  "network loss 101%"           => "3: '101%' isn't a whole percentage from 0% to 100%"
  "network loss 1% loss 2%"     => "3: loss is set twice"
  "network loss"                => "3: expected network [loss N%] [duplicates N%] [delay TIME..TIME]"
  "network delay 2s..1s"        => "3: the delay 2s..1s ends before it begins"
  ""                            => "0: the scenario needs an end, such as: end 30s"
  "at 1s join a\nend 1s"        => "0: the step at 1s isn't before the end, at 1s"
  "heartbeat 3s\nend 1s"        => "0: the timeout, 3s, has to be longer than the heartbeat, 3s"
}

test "a third dot in a delay is a mistake, in the setting or a step" {
  expect mistake_in("network delay 100ms...5s\nend 60s")
    == "3: the delay 100ms...5s has three dots in a row, but a range has two, as in 100ms..0.5s"
  valid = "network delay 100ms..0.5s\nat .5s network delay .5s..1s"
  expect mistake_in("{valid}\nend 5s") == "nothing"
  expect mistake_in("{valid}\nat 2s network delay 0ms...2m loss 5%\nend 5s").starts_with("5: ")
}

// Returns the delay of the setting or step that begins with these words, or none if it's refused.
fn delay_in(start: Str, word: Str) -> Delay? {
  (scenario, _) = parse("end 1s\n{start} delay {word}") catch mistake {
    expect mistake.line == 2
    return none
  }

  step = scenario.script.first() else return scenario.conditions.delay
  :network(conditions) = step.action else panic("the only step is the network's")
  conditions.delay
}

test "a range is accepted just if it's two times in order, with two dots between them" {
  times = [("0ms", 0s), ("100ms", 100ms), (".5s", 500ms), ("0.5s", 500ms), ("5s", 5s), ("2m", 2m)]
  start = each("network", "at 0s network")
  dots = ".".repeat(each(2..=4))
  for (low, least) in times {
    for (high, most) in times {
      is_range = dots == ".." and not high.starts_with(".") and least <= most
      expect delay_in(start, "{low}{dots}{high}")
        == if is_range { Delay { least, most } } else { none }
    }
  }
}

test "a step needs a time, a known verb and a consumer" {
  expect mistake_in(each("at 1s", "at 1s join", "at 1s dance a", "at 1s verb a"))
    == "3: expected at TIME join|leave|crash|cut|heal CONSUMER..., at TIME traffic NAME... N/s, at TIME speed CONSUMER... N/s, at TIME timeout TIME, or at TIME network ..."
}

test "traffic needs a name, and a whole rate from 0 to 100,000" {
  expect mistake_in("at 1s traffic t {each(0, 100_000)}/s\nend 2s") == "nothing"
  expect mistake_in("at 1s traffic {each("", "t", "1/s")}")
    == "3: expected at TIME traffic NAME... N/s"
  word = each("100001/s", "-1/s", "1.5/s", "1,000/s", "10", "10/m", "/s", "99999999999999999999/s")
  expect mistake_in("at 1s traffic t {word}")
    == "3: '{word}' isn't a whole rate from 0/s to 100000/s"
}

test "speed needs a listed consumer, which needn't be running, and a rate from 1 to 1,000" {
  expect mistake_in("at 1s speed a {each(1, 1000)}/s\nend 2s") == "nothing"
  expect mistake_in("at 1s speed {each("", "a", "1/s")}")
    == "3: expected at TIME speed CONSUMER... N/s"
  expect mistake_in("at 1s speed a t 1/s") == "3: no consumer named 't' is listed above"
  word = each("0/s", "1001/s", "0.5/s", "10")
  expect mistake_in("at 1s speed a {word}") == "3: '{word}' isn't a whole rate from 1/s to 1000/s"
}

test "a timeout step needs one time, written as for the setting" {
  expect mistake_in("at 0s join a\nat 1s timeout 5s\nat 2s timeout {each("", "1s 2s")}\nend 5s")
    == "5: expected at TIME timeout TIME"
  word = each("0s", "-1s", "1000.5ms", "5", "a")
  expect mistake_in("at 1s timeout {word}").starts_with("3: ")
  expect mistake_in("at 1s timeout {word}") == mistake_in("timeout {word}")
}

test "a timeout step has to be longer than the heartbeat, wherever that's set" {
  too_short = "4: the timeout, 1s, has to be longer than the heartbeat, 1s"
  expect mistake_in("at 0s join a\nat 2s timeout 1s\nheartbeat 1s\nend 5s") == too_short
  expect mistake_in("heartbeat 1s\nat 2s timeout 1s\nat 2s timeout {each("9s", "1ms")}\nend 5s")
    == too_short
  expect mistake_in("at 2s timeout 500ms\nend 5s")
    == "3: the timeout, 500ms, has to be longer than the heartbeat, 500ms"
  expect mistake_in("at 2s timeout 501ms\nend 5s") == "nothing"
  expect mistake_in("at 2s timeout 101ms\nheartbeat 100ms\nend 5s") == "nothing"
}

test "traffic to an unknown topic or partition is a mistake" {
  name = each("a", "t/1", "u/2", "u/-1", "u/01", "u/", "u/0/0", "v/0", "u/9223372036854775807")
  expect mistake_in("topic u 2\nat 1s traffic t {name} 1/s\ntopic v 1")
    == "4: no topic or partition named '{name}' is listed above"
}

test "a name that could be a topic or a partition is the topic" {
  (scenario, _) = parse("topic t 2\ntopic t/1 2\nat 0s traffic t/0 t/1 t/1/1 5/s\nend 1s")
  actions: List<Action> = [
    :traffic(:partition(0), 5),
    :traffic(:topic(1), 5),
    :traffic(:partition(3), 5),
  ]
  expect scenario.script.map(step => step.action) == actions
}

test "topics may add up to 100,000, and the line that goes past that is refused" (seed: u32) {
  var rng = random.new(seed), text = "end 1s\n", room = 100_000
  for topic in 0..rng.below(5) {
    count = [1, room, rng.between(1, room)][rng.below(3)]
    text.add("topic t{topic} {count}\n")
    room -= count
    if room == 0 { break }
  }

  expect parse(text).0.roster.topic_of.size == 100_000 - room
  if room > 0 {
    expect parse("{text}topic last {room}").0.roster.topic_of.size == 100_000
  }

  // One too many, and then numbers of every length, which needn't fit in an Int.
  line = text.lines().size + 1
  for zeros in 0..30 {
    count = "{["", "+", "00"][rng.below(3)]}{room + 1}{"0".repeat(zeros)}"
    expect parse("{text}topic last {count}\ntopic later 1") fails Mistake {
      line,
      message: "a scenario can have at most 100,000 partitions, of all its topics together",
    }
  }
}

test "a damaged file is read or refused, and never panics" (position: u16, new_byte: u8?) {
  var input = copy whole.bytes
  index = Int(position) % input.size
  if new_byte is some(byte) { input[index] = byte } else { input.truncate(index) }
  _ = parse(input.utf8_lossy()) catch mistake {
    expect not mistake.message.is_empty()
    return
  }
}
