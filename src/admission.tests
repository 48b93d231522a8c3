// Who's admitted after a drop.
import random
import ./consumer { Consumer }
import ./coordinator { Coordinator }
import ./events { Event }
import ./feed { Feeds }
import ./protocol { Heartbeat, Reply, Time, Timing }
import ./roster { Roster }
import ./runs { report_of }
import ./scenario { Scenario }

data Sent {
  heartbeat: Heartbeat,
  process: Size,
  is_goodbye: Bool,
  drops_answered: Size,  // How many drops came before the latest reply that its process has had.
}

data Answer { reply: Reply, process: Size, drop_count: Size }

type Verdict = replied | restarted | shows_neither | goodbye | stale

// One consumer whose packets are lost, repeated and reordered. Whether it should be admitted is
// worked out from what really happened, and not from the packets' stamps.
type Trial {
  coordinator: Coordinator,
  consumer: Consumer,
  feeds: Feeds,
  now: Time = 0s,
  process: Size = 1,
  drops_answered: Size = 0,
  sent: List<Sent> = [],
  answers: List<Answer> = [],
  last_heard: Size? = none,  // an index in `sent`
  drop_count: Size = 0,
  is_dropped: Bool = false,
  events: List<Event> = [],
  verdicts: Set<Verdict> = Set(),
}

fn Trial.send(edit self) {
  @now += 500ms
  heartbeat = @consumer.tick(@now, @feeds, edit @events) else panic("a heartbeat is due")
  @sent.push(Sent {
    heartbeat,
    process: @process,
    is_goodbye: @consumer.phase is not :running,
    drops_answered: @drops_answered,
  })
}

fn Trial.restart(edit self) {
  @process += 1
  @drops_answered = 0
  @consumer = Consumer(0, @process, Timing {}, @now)
}

fn Trial.fall_silent(edit self) {
  if not @coordinator.members().is_empty() {
    @drop_count += 1
    @is_dropped = true
  }

  @now += 3s
  @coordinator.tick(@now, edit @events)
  expect @coordinator.members() == []
}

fn Trial.verdict_on(self, index: Size) -> Verdict {
  last = @last_heard else panic("a consumer that was dropped has been heard")
  if index <= last { return :stale }
  if @sent[index].is_goodbye { return :goodbye }
  if @sent[index].process != @sent[last].process { return :restarted }
  if @sent[index].drops_answered == @drop_count { :replied } else { :shows_neither }
}

fn Trial.deliver_heartbeat(edit self, index: Size) {
  sent = @sent[index]
  reply = @coordinator.receive(sent.heartbeat, @now, edit @events)
  if @is_dropped {
    verdict = @verdict_on(index)
    @verdicts.add(verdict)
    @is_dropped = verdict is not :replied | :restarted
    expect @coordinator.members().is_empty() == @is_dropped
  }

  @last_heard = max(index, @last_heard else index)
  @answers.push(Answer { reply: reply else return, process: sent.process, drop_count: @drop_count })
}

fn Trial.deliver_reply(edit self, index: Size) {
  answer = @answers[index]
  @consumer.receive(answer.reply, @now, edit @events)
  if answer.process == @process { @drops_answered = max(@drops_answered, answer.drop_count) }
}

// Any packet may arrive at any time, though a recent one is likelier.
fn pick(edit rng: random.Rng, count: Size) -> Size {
  count - 1 - rng.below(min(count, [2, count][rng.below(2)]))
}

fn verdicts_in_trial(seed: Int) -> Set<Verdict> {
  roster = Roster { topic_count: 1, topic_of: [0], subscriptions: [[0]] }
  var rng = random.new(seed)
  var trial = Trial {
    coordinator: Coordinator(roster, tick_interval: 500ms, timeout: 3s),
    consumer: Consumer(0, 1, Timing {}, 0s),
    feeds: Feeds(Scenario { roster, script: [], end: 1h }),
  }

  trial.send()
  trial.deliver_heartbeat(0)
  for _ in 0..200 {
    match rng.below(16) {
      0 => trial.restart()
      1 => if rng.chance(0.3) { trial.consumer.leave(trial.now, edit trial.events) }
      2 | 3 => trial.fall_silent()
      4..=7 => trial.send()
      8..=12 => trial.deliver_heartbeat(pick(edit rng, trial.sent.size))
      else => trial.deliver_reply(pick(edit rng, trial.answers.size))
    }
  }

  trial.verdicts
}

test "a dropped consumer is admitted just by a heartbeat that shows a reply or a restart" (
  seed: u32,
) {
  _ = verdicts_in_trial(seed)
}

test "the trials reach every reason to admit a consumer or not" {
  var verdicts = Set<Verdict>()
  for seed in 0..20 { verdicts.add_all(verdicts_in_trial(seed)) }
  expect Verdict.all.all(verdict => verdicts.has(verdict))
}

test "a restart's late heartbeat admits a consumer that has died, and it's dropped again" {
  input = """
    topic o 2
    consumer ann o
    consumer bob o
    network delay 400ms
    at 0s join ann bob
    at 2s crash bob
    at 4.7s join bob
    at 4.9s crash bob
    end 12s
    """

  expect report_of(input) == """
    Seed 1. The network starts with loss 0%, duplicates 0%, delay 400ms..400ms.

    Timeline
        0.000s  * ann joins
        0.000s  * bob joins
        0.400s  coordinator admits ann
        0.400s  coordinator admits bob
        0.500s  ASSIGNMENT 1, with 0 moves
                  ann  +o/0
                  bob  +o/1
        0.900s  coordinator grants to ann: o/0 at #0
        0.900s  coordinator grants to bob: o/1 at #0
        1.300s  ann starts reading: o/0 at #0
        1.300s  bob starts reading: o/1 at #0
        2.000s  * bob crashes
        2.000s  bob stops reading: o/1 at #6
        4.700s  * bob joins
        4.900s  * bob crashes
        5.000s  coordinator drops bob, who has gone silent
        5.000s  ASSIGNMENT 2, with 1 move
                  ann  o/0 +o/1
        5.100s  coordinator admits bob
        5.400s  coordinator grants to ann: o/1 at #2
        5.500s  ASSIGNMENT 3, with 1 move
                  ann  o/0
                  bob  +o/1
        5.500s  coordinator withdraws from ann: o/1
        5.800s  ann starts reading: o/1 at #2
        6.300s  ann releases: o/1 at #7
        8.500s  coordinator drops bob, who has gone silent
        8.500s  ASSIGNMENT 4, with 1 move
                  ann  o/0 +o/1
        8.700s  coordinator grants to ann: o/1 at #7
        9.100s  ann starts reading: o/1 at #7

    Pauses
      partition    from     for  because          next reader
      o/1        2.000s  3.800s  bob crashed      ann
      o/1        6.300s  2.800s  ann released it  ann

    Reread messages
      partition    from  by   messages
      o/1        5.900s  ann  #2 to #5

    At the end, 12.000s
      partition  owner  reader  saved  first unread
      o/0        ann    ann      #100          #106
      o/1        ann    ann       #29           #35

    Totals
      4 assignments, 3 moves, 2 pauses
      141 messages read, 4 rereads
      59 packets sent, 0 lost, 0 duplicated

    """
}

test "a consumer that's cut, dropped and healed, and then crashes, is admitted too" {
  text = report_of("""
    topic o 2
    consumer ann o
    consumer bob o
    network delay 10ms
    at 0s join ann bob
    at 2s cut bob
    at 6s heal bob
    at 6.4s network delay 2s
    at 6.6s crash bob
    at 6.6s network delay 10ms
    end 15s
    """)

  expect text.lines().filter(line => line.contains("admits bob") or line.contains("drops bob")) == [
    "    0.010s  coordinator admits bob",
    "    5.000s  coordinator drops bob, who has gone silent",
    "    8.500s  coordinator admits bob",
    "   11.500s  coordinator drops bob, who has gone silent",
  ]

  expect text.contains("o/1        8.520s  3.020s  ann released it")
  expect text.contains("4 assignments, 3 moves, 2 pauses")
}
