// Prices a change to a placement in a few steps for each item that moves and each other item.
// Neither placement has to be valid.
import ./pricing
import ./problem { Problem }

pub fn saving(problem: Problem, before: [Int], after: [Int]) -> Int {
  require before.size == problem.item_count, after.size == problem.item_count
  claim result == problem.true_cost(before) - problem.true_cost(after)

  var slots = copy before, total = 0
  for item, slot in after {
    invariant total == problem.true_cost(before) - problem.true_cost(slots)

    if slot == slots[item] { continue }
    proof pricing.move_is_priced(problem, slots, item, slot)
    total += price(problem, slots, item, slots[item]) - price(problem, slots, item, slot)
    slots[item] = slot
  }

  total
}

// What an item would add to the cost in a slot, if nothing else moved.
fn price(problem: Problem, slots: [Int], item: Int, slot: Int) -> Int {
  proved require slots.size == problem.item_count
  claim result == pricing.price(problem, slots, item, slot)

  var total = problem.cost_alone(item, slot)
  for other, there in slots {
    invariant total == pricing.partial_price(problem, slots, item, slot, other)

    if other != item { total += link(problem, item, slot, other, there) }
  }

  total
}

// The cost of the traffic between two items, in both directions, when they're in these slots.
pub fn link(problem: Problem, a: Int, a_slot: Int, b: Int, b_slot: Int) -> Int {
  problem.traffic[a][b] * problem.distances[a_slot][b_slot]
    + problem.traffic[b][a] * problem.distances[b_slot][a_slot]
}
