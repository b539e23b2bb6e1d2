// Prices a change to a placement in a few steps for each item that moves and each other item.
// Neither placement has to be valid.
import ./problem { Problem }

pub fn saving(problem: Problem, before: [Int], after: [Int]) -> Int {
  var slots = copy before, total = 0
  for item, slot in after {
    if slot == slots[item] { continue }
    total += price(problem, slots, item, slots[item]) - price(problem, slots, item, slot)
    slots[item] = slot
  }

  total
}

// What an item would add to the cost in a slot, if nothing else moved.
fn price(problem: Problem, slots: [Int], item: Int, slot: Int) -> Int {
  var total = problem.cost_alone(item, slot)
  for other, there in slots {
    if other != item { total += link(problem, item, slot, other, there) }
  }

  total
}

// The cost of the traffic between two items, in both directions, when they're in these slots.
pub fn link(problem: Problem, a: Int, a_slot: Int, b: Int, b_slot: Int) -> Int {
  problem.traffic[a][b] * problem.distances[a_slot][b_slot]
    + problem.traffic[b][a] * problem.distances[b_slot][a_slot]
}
