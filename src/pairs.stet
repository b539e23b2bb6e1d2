// Says which pairs of items a placement's cost comes from.
part pair_proofs

import ./problem { BadPlacement, Problem, cell }
import ./scans

// What the traffic between two items costs, in both directions together. first is less than second,
// unless this is an item's traffic with itself.
pub data Pair { first: Int, second: Int, cost: Int }

pub spec fn true_pair_cost(problem: Problem, slots: [Int], first: Int, second: Int) -> Int {
  back = if first == second { 0 } else { problem.traffic_cost(slots, second, first) }
  problem.traffic_cost(slots, first, second) + back
}

pub spec fn Pair.is_right(self, problem: Problem, slots: [Int]) -> Bool {
  0 <= @first <= @second < slots.size and @cost == true_pair_cost(problem, slots, @first, @second)
}

// The pairs are right, different and in order. One that costs anything is only left out of a full
// list, and then it costs no more than any that's listed.
pub spec fn are_costliest(pairs: [Pair], problem: Problem, slots: [Int], count: Int) -> Bool {
  pairs.size <= count
    and (every pair in pairs { pair.is_right(problem, slots) and pair.cost > 0 })
    and are_different(pairs)
    and (every at in 1..pairs.size { pairs[at - 1].cost >= pairs[at].cost })
    and every second in 0..slots.size {
      every first in 0..=second {
        cost = true_pair_cost(problem, slots, first, second)
        lists(pairs, first, second)
          or cost <= 0
          or (pairs.size == count and every pair in pairs { cost <= pair.cost })
      }
    }
}

spec fn are_different(pairs: [Pair]) -> Bool {
  pairs.all_distinct(pair => (pair.first, pair.second))
}

spec fn lists(pairs: [Pair], first: Int, second: Int) -> Bool {
  any pair in pairs { pair.first == first and pair.second == second }
}

// Up to count of the pairs that cost anything, costliest first, with ties in the order of the
// items.
pub fn costliest_pairs(problem: Problem, slots: [Int], count: Size) -> List<Pair>
    fails BadPlacement {
  claim succeeds == problem.is_valid(slots)
  claim if succeeds { are_costliest(result, problem, slots, count) }

  problem.check(slots)
  var pairs = List<Pair>(), least = 1
  for sender, receivers in scans.busy_cells(problem.traffic) {
    invariant is_shortlist(pairs, problem, slots, count, least, sender, 0)

    spec var seen = 0
    for at, receiver in receivers {
      invariant seen == if at == 0 { 0 } else { receivers[at - 1] + 1 }
      invariant is_shortlist(pairs, problem, slots, count, least, sender, seen)

      proof passes_quiet_cells(pairs, problem, slots, count, least, sender, seen, receiver)
      spec seen = receiver + 1

      // A pair with traffic both ways is taken at its first item.
      if receiver < sender and problem.traffic[receiver][sender] != 0 { continue }
      (first, second) = (min(sender, receiver), max(sender, receiver))
      cost = pair_cost(problem, slots, first, second)
      if cost >= least { pairs.push(Pair { first, second, cost }) }
    }

    proof passes_quiet_cells(pairs, problem, slots, count, least, sender, seen, slots.size)
    prove is_shortlist(pairs, problem, slots, count, least, sender + 1, 0)

    // Once there are enough, a cheaper pair needn't be kept.
    if pairs.size / 2 > count {
      keep_costliest(edit pairs, count)
      least = pairs.last()?.cost else Int.max_value()
    }
  }

  keep_costliest(edit pairs, count)
  pairs
}

fn keep_costliest(edit pairs: List<Pair>, count: Size) {
  claim pairs.size == min(old pairs.size, count)
  claim every pair in pairs { (old pairs).has(pair) }
  claim if are_different(old pairs) { are_different(pairs) }
  claim every j in 0..pairs.size {
    every i in 0..j { pairs[i].cost >= pairs[j].cost }
  }

  claim every before in old pairs {
    pairs.has(before) or (pairs.size == count and every pair in pairs { before.cost <= pair.cost })
  }

  pairs.sort_by(pair => (-pair.cost, pair.first, pair.second))
  pairs.truncate(count)
}

fn pair_cost(problem: Problem, slots: [Int], first: Int, second: Int) -> Int {
  here = slots[first]
  there = slots[second]
  outward = problem.traffic[first][second] * problem.distances[here][there]
  if first == second { return outward }
  outward + problem.traffic[second][first] * problem.distances[there][here]
}
