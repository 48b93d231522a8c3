// Judges a plan of any size, without the assignor's help. assignor.tests checks that this agrees
// with trying every possible plan.
import ./ids { ConsumerId }
import ./roster { Roster }

// Returns whether no plan is more even than `owners`, or as even with fewer moves from the `homes`,
// or failing that, uproots fewer partitions from their `present` owners. If one did better, some
// chain or ring of members could improve this one by each passing a partition on.
pub fn is_best(
  roster: Roster,
  members: [ConsumerId],
  homes: [ConsumerId?],
  present: [ConsumerId?],
  owners: [ConsumerId?],
) -> Bool {
  // The least extra cost at which one consumer can pass a partition's worth of load to another.
  move_cost = owners.size + 1
  count = roster.subscriptions.size
  var costs: List<List<Int?>> = List.filled(count, List.filled(count, none))
  for partition, owner in owners {
    giver = owner else continue
    takers = members.filter(id => roster.subscriptions[id].has(roster.topic_of[partition]))
    (home, present_owner) = (homes[partition], present[partition])
    is_on_its_way = home is some(id) and takers.has(id) and home != present_owner
    for taker in takers {
      extra_moves = moves(home, taker) - moves(home, giver)
      extra_uprooted = if is_on_its_way {
        0
      } else {
        moves(present_owner, taker) - moves(present_owner, giver)
      }

      lower(edit costs[giver][taker], extra_moves * move_cost + extra_uprooted)
    }
  }

  for middle in members {
    for giver in members {
      for taker in members {
        if costs[giver][middle] is some(first) and costs[middle][taker] is some(second) {
          lower(edit costs[giver][taker], first + second)
        }
      }
    }

    if members.any(member => costs[member][member] is some(ring) and ring < 0) { return false }
  }

  loads = List.filled_by(count, consumer => owners.count(owner => owner == consumer))
  for giver in members {
    for taker in members {
      cost = costs[giver][taker] else continue
      gap = loads[giver] - loads[taker]
      if gap > 1 or (gap == 1 and cost < 0) { return false }
    }
  }

  true
}

fn moves(from: ConsumerId?, to: ConsumerId) -> Int {
  if from == to { 0 } else { 1 }
}

fn lower(edit least: Int?, cost: Int) { least = min(least else cost, cost) }
