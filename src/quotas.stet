// Decides how many partitions of each topic each consumer gets. The loads come out as even as the
// subscriptions allow, and subject to that, as few partitions as possible change hands.
//
// This is a minimum-cost flow. Each partition starts at its home, and then one at a time is passed
// along a chain of consumers. Chains matter because the busiest consumer may share no topic with
// the idlest, while a third consumer shares one with each.
import ./ids { ConsumerId, TopicId }

// One topic's partitions, and who could take them.
pub data Supply {
  size: Size,
  subscribers: List<ConsumerId>,
  // How many each consumer can have without a move. Only subscribers have any.
  at_home: List<Size>,
  // How many of those each already owns. Moving one stops its reader, so a tie spares them.
  settled: List<Size>,
  // How many each still owns that were on their way to a member who has gone. Those count as moves
  // wherever they go, so keeping them in place only breaks a tie.
  stranded: List<Size>,
}

fn Supply.in_place(self, consumer: ConsumerId) -> Size { @at_home[consumer] + @stranded[consumer] }

// Returns the quotas by topic, and then by consumer. A topic's quotas add up to its size, unless it
// has no subscribers.
pub fn balance(supplies: [Supply], consumer_count: Size) -> List<List<Size>> {
  var draft = Draft {
    quotas: supplies.map(
      supply => List.filled_by(consumer_count, consumer => supply.in_place(consumer))
    ),
    loads: List.filled_by(
      consumer_count,
      consumer => supplies.sum(supply => supply.in_place(consumer)),
    ),
    move_cost: 1 + supplies.sum(supply => supply.settled.sum() + supply.stranded.sum()),
  }

  for topic, supply in supplies { draft.share_out_homeless(topic, supply) }
  loop {
    chains = draft.best_chains(supplies)
    receiver = draft.best_receiver(chains) else break
    draft.pass_along(chains, receiver)
  }

  draft.quotas
}

type Draft {
  quotas: List<List<Size>>,
  loads: List<Int>,
  move_cost: Int,  // Taking a partition from its owner adds 1, and this outweighs all of those.
}

// Returns what it costs to lower a consumer's quota from `quota`, or saves to raise it to that.
fn Draft.cost_of_giving(self, supply: Supply, consumer: ConsumerId, quota: Int) -> Int {
  if quota <= supply.settled[consumer] { return @move_cost + 1 }
  if quota <= supply.at_home[consumer] { return @move_cost }
  if quota <= supply.in_place(consumer) { 1 } else { 0 }
}

// A way for a consumer to get one more partition. The chain's source ends up with one fewer, and
// everyone in between swaps one for another.
type Chain {
  source_load: Int,
  cost: Int = 0,  // This is negative if the chain mostly undoes earlier moves.
  last_link: Link? = none,
}

type Link { topic: TopicId, giver: ConsumerId }

fn Chain.is_better_than(self, other: Chain) -> Bool {
  (-@source_load, @cost) < (-other.source_load, other.cost)
}

// Any subscriber would do, since chains mend the result, but the idlest leaves them least to mend.
fn Draft.share_out_homeless(edit self, topic: TopicId, supply: Supply) {
  for _ in @quotas[topic].sum()..supply.size {
    idlest = supply.subscribers.min_by(consumer => @loads[consumer]) else return
    @quotas[topic][idlest] += 1
    @loads[idlest] += 1
  }
}

// Finds each consumer's best chain, by Bellman-Ford. That ends because no cycle of swaps lowers the
// cost, which is true at the start, and stays true as long as only best chains are followed.
fn Draft.best_chains(self, supplies: [Supply]) -> List<Chain> {
  var chains = @loads.map(load => Chain { source_load: load }), has_improved = true
  var offers: List<Chain?> = List.filled(supplies.size, none)  // by topic, the last that was made
  while has_improved {
    has_improved = false
    for topic, supply in supplies {
      offer = @best_offer(topic, supply, chains) else continue
      if offers[topic] is some(last) and not offer.is_better_than(last) { continue }
      offers[topic] = offer
      for taker in supply.subscribers {
        saving = @cost_of_giving(supply, taker, @quotas[topic][taker] + 1)
        chain = Chain { ..offer, cost: offer.cost - saving }
        if chain.is_better_than(chains[taker]) {
          chains[taker] = chain
          has_improved = true
        }
      }
    }
  }

  chains
}

// Returns the best chain whose last giver hands over a partition of this topic.
fn Draft.best_offer(self, topic: TopicId, supply: Supply, chains: [Chain]) -> Chain? {
  var best: Chain? = none
  for giver in supply.subscribers {
    quota = @quotas[topic][giver]
    if quota == 0 { continue }
    offer = Chain {
      source_load: chains[giver].source_load,
      cost: chains[giver].cost + @cost_of_giving(supply, giver, quota),
      last_link: Link { topic, giver },
    }

    if best is some(rival) and not offer.is_better_than(rival) { continue }
    best = offer
  }

  best
}

// Returns the consumer whose chain helps most, or none if the draft can't be improved.
fn Draft.best_receiver(self, chains: [Chain]) -> ConsumerId? {
  var best: ConsumerId? = none, best_gain = (0, 0)
  for consumer, chain in chains {
    // Across a gap of 1, the two loads just trade places, which only helps if it lowers the cost.
    gain = (chain.source_load - @loads[consumer] - 1, -chain.cost)
    if gain > best_gain {
      best = consumer
      best_gain = gain
    }
  }

  best
}

fn Draft.pass_along(edit self, chains: [Chain], receiver: ConsumerId) {
  var taker = receiver
  while chains[taker].last_link is some(link) {
    @quotas[link.topic][taker] += 1
    @quotas[link.topic][link.giver] -= 1
    @loads[taker] += 1
    @loads[link.giver] -= 1
    taker = link.giver
  }
}
