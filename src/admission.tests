// Checks who's admitted after a drop, as one consumer's packets are lost, repeated and reordered.
// The rule is worked out from what really happened, and not from the packets' stamps.
import random
import ./consumer { Consumer }
import ./coordinator { Coordinator }
import ./events { Event }
import ./feed { Feeds }
import ./protocol { Heartbeat, Reply, Time, Timing }
import ./roster { Roster }
import ./scenario { Scenario }

data Sent {
  heartbeat: Heartbeat,
  process: Size,
  is_goodbye: Bool,
  drops_answered: Size,  // How many drops came before the latest reply that its process has had.
}

data Answer { reply: Reply, process: Size, drop_count: Size }

type Verdict = replied | restarted | shows_neither | goodbye | stale

type Trial {
  coordinator: Coordinator,
  consumer: Consumer,
  feeds: Feeds,
  now: Time = 0s,
  process: Size = 1,
  drops_answered: Size = 0,
  sent: List<Sent> = [],
  answers: List<Answer> = [],
  last_heard: Size? = none,  // an index in `sent`
  drop_count: Size = 0,
  is_dropped: Bool = false,
  events: List<Event> = [],
  verdicts: Set<Verdict> = Set(),
}

fn Trial.send(edit self) {
  @now += 500ms
  heartbeat = @consumer.tick(@now, @feeds, edit @events) else panic("a heartbeat is due")
  @sent.push(Sent {
    heartbeat,
    process: @process,
    is_goodbye: @consumer.phase is not :running,
    drops_answered: @drops_answered,
  })
}

fn Trial.restart(edit self) {
  @process += 1
  @drops_answered = 0
  @consumer = Consumer(0, @process, Timing {}, @now)
}

fn Trial.fall_silent(edit self) {
  if not @coordinator.members().is_empty() {
    @drop_count += 1
    @is_dropped = true
  }

  @now += 3s
  @coordinator.tick(@now, edit @events)
  expect @coordinator.members() == []
}

fn Trial.verdict_on(self, index: Size) -> Verdict {
  last = @last_heard else panic("a consumer that was dropped has been heard")
  if index <= last { return :stale }
  if @sent[index].is_goodbye { return :goodbye }
  if @sent[index].process != @sent[last].process { return :restarted }
  if @sent[index].drops_answered == @drop_count { :replied } else { :shows_neither }
}

fn Trial.deliver_heartbeat(edit self, index: Size) {
  sent = @sent[index]
  reply = @coordinator.receive(sent.heartbeat, @now, edit @events)
  if @is_dropped {
    verdict = @verdict_on(index)
    @verdicts.add(verdict)
    @is_dropped = verdict is not :replied | :restarted
    expect @coordinator.members().is_empty() == @is_dropped
  }

  @last_heard = max(index, @last_heard else index)
  @answers.push(Answer { reply: reply else return, process: sent.process, drop_count: @drop_count })
}

fn Trial.deliver_reply(edit self, index: Size) {
  answer = @answers[index]
  @consumer.receive(answer.reply, @now, edit @events)
  if answer.process == @process { @drops_answered = max(@drops_answered, answer.drop_count) }
}

// Any packet may arrive at any time, though a recent one is likelier.
fn pick(edit rng: random.Rng, count: Size) -> Size {
  count - 1 - rng.below(min(count, [2, count][rng.below(2)]))
}

fn verdicts_in_trial(seed: Int) -> Set<Verdict> {
  roster = Roster { topic_count: 1, topic_of: [0], subscriptions: [[0]] }
  var rng = random.new(seed)
  var trial = Trial {
    coordinator: Coordinator(roster, Timing {}),
    consumer: Consumer(0, 1, Timing {}, 0s),
    feeds: Feeds(Scenario { roster, script: [], end: 1h }),
  }

  trial.send()
  trial.deliver_heartbeat(0)
  for _ in 0..200 {
    match rng.below(16) {
      0 => trial.restart()
      1 => if rng.chance(0.3) { trial.consumer.leave(trial.now, edit trial.events) }
      2 | 3 => trial.fall_silent()
      4..=7 => trial.send()
      8..=12 => trial.deliver_heartbeat(pick(edit rng, trial.sent.size))
      else => trial.deliver_reply(pick(edit rng, trial.answers.size))
    }
  }

  trial.verdicts
}

test "a dropped consumer is admitted just by a heartbeat that shows a reply or a restart" (
  seed: u32,
) {
  _ = verdicts_in_trial(seed)
}

test "the trials reach every reason to admit a consumer or not" {
  var verdicts = Set<Verdict>()
  for seed in 0..20 { verdicts.add_all(verdicts_in_trial(seed)) }
  expect Verdict.all.all(verdict => verdicts.has(verdict))
}
