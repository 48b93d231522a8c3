// The proofs are about numbered partitions and consumers. This checks the way in and out: from the
// names in a scenario to the names in its report.
import random
import ./parser

test "by the names in the scenario, just a topic's subscribers read it" (seed: u32) {
  var rng = random.new(seed)
  sizes = List.filled_by(rng.between(1, 12), _ => rng.between(1, 12))
  var text = "", subscriptions = Map<Text, List<Text>>()
  for topic, size in sizes { text.add("topic t{topic} {size}\n") }
  for consumer in 0..rng.between(1, 12) {
    topics: List<Text> = List.filled_by(rng.between(1, 4), _ => "t{rng.below(sizes.size)}")
    text.add("consumer c{consumer} {topics.join(" ")}\nat {consumer}s join c{consumer}\n")
    subscriptions["c{consumer}"] = topics
  }

  (scenario, names) = parser.parse(text + "end 15s")
  var read = Set<Text>()
  for line in run(scenario, names).lines() {
    (start, some(items)) = line.cut_text(" starts reading: ") else continue
    reader = start.words().last() else panic("a line begins with its time")
    for item in items.split_text(", ") {
      partition = item.cut(' ').0
      expect subscriptions[reader].has(partition.cut('/').0)
      read.add(partition)
    }
  }

  var wanted = Set<Text>()
  for topic, size in sizes {
    if subscriptions.any((_, topics) => topics.has("t{topic}")) {
      for number in 0..size { wanted.add("t{topic}/{number}") }
    }
  }

  expect read == wanted
}
