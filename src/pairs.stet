// Says which pairs of items a placement's cost comes from.
import ./problem { BadPlacement, Problem }

// What the traffic between two items costs, in both directions together. first is less than second,
// unless this is an item's traffic with itself.
pub data Pair { first: Int, second: Int, cost: Int }

// Up to count of the pairs that cost anything, costliest first, with ties in the order of the
// items.
pub fn costliest_pairs(problem: Problem, slots: [Int], count: Size) -> List<Pair>
    fails BadPlacement {
  problem.check(slots)
  var pairs = List<Pair>()
  for first in 0..slots.size {
    for second in first..slots.size {
      cost = pair_cost(problem, slots, first, second)
      if cost > 0 { pairs.push(Pair { first, second, cost }) }
    }
  }

  pairs.sort_by_int(pair => -pair.cost)
  copy pairs.first_items(count)
}

fn pair_cost(problem: Problem, slots: [Int], first: Int, second: Int) -> Int {
  here = slots[first]
  there = slots[second]
  outward = problem.traffic[first][second] * problem.distances[here][there]
  if first == second { return outward }
  outward + problem.traffic[second][first] * problem.distances[there][here]
}
