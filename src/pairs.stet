// Says which pairs of items a placement's cost comes from.
import ./problem { BadPlacement, Problem }
import ./scans

// What the traffic between two items costs, in both directions together. first is less than second,
// unless this is an item's traffic with itself.
pub data Pair { first: Int, second: Int, cost: Int }

pub spec fn true_pair_cost(problem: Problem, slots: [Int], first: Int, second: Int) -> Int {
  back = if first == second { 0 } else { problem.traffic_cost(slots, second, first) }
  problem.traffic_cost(slots, first, second) + back
}

pub spec fn Pair.is_right(self, problem: Problem, slots: [Int]) -> Bool {
  0 <= @first <= @second < slots.size and @cost == true_pair_cost(problem, slots, @first, @second)
}

// Up to count of the pairs that cost anything, costliest first, with ties in the order of the
// items.
pub fn costliest_pairs(problem: Problem, slots: [Int], count: Size) -> List<Pair>
    fails BadPlacement {
  claim succeeds == problem.is_valid(slots)
  claim if succeeds {
    every pair in result { pair.is_right(problem, slots) }
  }

  claim if succeeds {
    every at in 1..result.size { result[at - 1].cost >= result[at].cost }
  }

  problem.check(slots)
  var pairs = List<Pair>(), least = 1
  for sender, receivers in scans.busy_cells(problem.traffic) {
    invariant every pair in pairs { pair.is_right(problem, slots) }

    for receiver in receivers {
      // A pair with traffic both ways is taken at its first item.
      if receiver < sender and problem.traffic[receiver][sender] != 0 { continue }
      (first, second) = (min(sender, receiver), max(sender, receiver))
      cost = pair_cost(problem, slots, first, second)
      if cost >= least { pairs.push(Pair { first, second, cost }) }
    }

    // Once there are enough, a cheaper pair needn't be kept.
    if pairs.size / 2 > count {
      keep_costliest(edit pairs, count)
      least = pairs.last()?.cost else Int.max_value()
    }
  }

  keep_costliest(edit pairs, count)
  pairs
}

fn keep_costliest(edit pairs: List<Pair>, count: Size) {
  claim every pair in pairs { (old pairs).has(pair) }
  claim every at in 1..pairs.size { pairs[at - 1].cost >= pairs[at].cost }

  pairs.sort_by(pair => (-pair.cost, pair.first, pair.second))
  pairs.truncate(count)
}

fn pair_cost(problem: Problem, slots: [Int], first: Int, second: Int) -> Int {
  here = slots[first]
  there = slots[second]
  outward = problem.traffic[first][second] * problem.distances[here][there]
  if first == second { return outward }
  outward + problem.traffic[second][first] * problem.distances[there][here]
}
