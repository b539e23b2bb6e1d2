// The algebra behind the swap table. Nothing here is compiled.
//
// An item's price in a slot is what it would add to the cost there if nothing else moved. Moving
// one item changes the cost by the difference of two of its prices, and a swap is two such moves.
import ./problem { Problem, cell, entry }

// The traffic from one occupant to another. There's none for one that stands in an empty slot.
pub spec fn traffic_between(problem: Problem, from: Int, to: Int) -> Int {
  if from == to { 0 } else { cell(problem.traffic, from, to) }
}

pub spec fn distance(problem: Problem, from: Int, to: Int) -> Int {
  cell(problem.distances, from, to)
}

// The cost of the traffic between a and b, in both directions, when they're in these slots.
pub spec fn link(problem: Problem, a: Int, a_slot: Int, b: Int, b_slot: Int) -> Int {
  traffic_between(problem, a, b) * distance(problem, a_slot, b_slot)
    + traffic_between(problem, b, a) * distance(problem, b_slot, a_slot)
}

pub spec fn alone(problem: Problem, item: Int, slot: Int) -> Int {
  charge = if slot == entry(problem.start, item) { 0 } else { entry(problem.move_charges, item) }
  charge + cell(problem.traffic, item, item) * distance(problem, slot, slot)
}

// An item's price, counting only its links with the first count items.
pub spec fn partial_price(problem: Problem, slots: [Int], item: Int, slot: Int, count: Int) -> Int {
  if count <= 0 { return alone(problem, item, slot) }
  last = count - 1
  partial_price(problem, slots, item, slot, last)
    + link(problem, item, slot, last, entry(slots, last))
}

pub spec fn price(problem: Problem, slots: [Int], item: Int, slot: Int) -> Int {
  partial_price(problem, slots, item, slot, problem.item_count)
}

pub spec fn exchanged(slots: [Int], a: Int, b: Int) -> [Int] {
  require 0 <= a < slots.size, 0 <= b < slots.size

  slots.with_item_at(a, slots[b]).with_item_at(b, slots[a])
}

// What the table holds for two occupants.
pub spec fn predicted_saving(problem: Problem, slots: [Int], a: Int, b: Int) -> Int {
  here = entry(slots, a)
  there = entry(slots, b)
  price(problem, slots, a, here)
    - price(problem, slots, a, there)
    + price(problem, slots, b, there)
    - price(problem, slots, b, here)
    - overlap(problem, a, here, b, there)
}

// Each price supposes that the other occupant stays put, and this corrects their own link.
pub spec fn overlap(problem: Problem, a: Int, here: Int, b: Int, there: Int) -> Int {
  link(problem, a, here, b, there)
    + link(problem, a, there, b, here)
    - link(problem, a, here, b, here)
    - link(problem, a, there, b, there)
}

// The cost of the first count items, built up by adding one at a time.
spec fn built_up(problem: Problem, slots: [Int], count: Int) -> Int {
  if count <= 0 { return 0 }
  last = count - 1
  built_up(problem, slots, last) + partial_price(problem, slots, last, entry(slots, last), last)
}

// The terms of true_cost for the traffic from the first senders items to the first receivers items.
spec fn block_cost(problem: Problem, slots: [Int], senders: Int, receivers: Int) -> Int {
  if senders <= 0 { return 0 }
  last = senders - 1
  block_cost(problem, slots, last, receivers)
    + problem.charge_in(slots, last)
    + sent_cost(problem, slots, last, receivers)
}

spec fn sent_cost(problem: Problem, slots: [Int], item: Int, count: Int) -> Int {
  if count <= 0 { return 0 }
  sent_cost(problem, slots, item, count - 1) + problem.traffic_cost(slots, item, count - 1)
}

proof fn sent_cost_is_sum(problem: Problem, slots: [Int], item: Int, count: Int) {
  require count >= 0
  claim sent_cost(problem, slots, item, count)
    == range_list(0, count).sum(other => problem.traffic_cost(slots, item, other))

  if count > 0 { sent_cost_is_sum(problem, slots, item, count - 1) }
}

proof fn block_cost_is_sum(problem: Problem, slots: [Int], count: Int) {
  require count >= 0
  claim block_cost(problem, slots, count, problem.item_count) == range_list(0, count).sum(
    item => problem.charge_in(slots, item)
      + range_list(0, problem.item_count).sum(other => problem.traffic_cost(slots, item, other))
  )

  if count > 0 {
    block_cost_is_sum(problem, slots, count - 1)
    sent_cost_is_sum(problem, slots, count - 1, problem.item_count)
  }
}

// An item's links with the items before it are a column and a row of the block.
proof fn links_extend_block(problem: Problem, slots: [Int], item: Int, count: Int) {
  require 0 <= count <= item
  claim partial_price(problem, slots, item, entry(slots, item), count)
      - alone(problem, item, entry(slots, item))
    == block_cost(problem, slots, count, item + 1)
      - block_cost(problem, slots, count, item)
      + sent_cost(problem, slots, item, count)

  if count > 0 { links_extend_block(problem, slots, item, count - 1) }
}

proof fn built_up_is_block(problem: Problem, slots: [Int], count: Int) {
  require count >= 0
  claim built_up(problem, slots, count) == block_cost(problem, slots, count, count)

  if count > 0 {
    built_up_is_block(problem, slots, count - 1)
    links_extend_block(problem, slots, count - 1, count - 1)
  }
}

proof fn built_up_is_true_cost(problem: Problem, slots: [Int]) {
  claim built_up(problem, slots, problem.item_count) == problem.true_cost(slots)

  built_up_is_block(problem, slots, problem.item_count)
  block_cost_is_sum(problem, slots, problem.item_count)
}

// Whether two placements differ, among the items, at most in where one occupant is.
spec fn differ_only_at(problem: Problem, before: [Int], after: [Int], moved: Int) -> Bool {
  every item in 0..problem.item_count { item == moved or entry(after, item) == entry(before, item) }
}

// A move changes only one link in any price.
proof fn move_changes_price(
  problem: Problem,
  before: [Int],
  after: [Int],
  moved: Int,
  item: Int,
  slot: Int,
  count: Int,
) {
  require 0 <= count <= problem.item_count, differ_only_at(problem, before, after, moved)
  claim partial_price(problem, after, item, slot, count)
      - partial_price(problem, before, item, slot, count)
    == if 0 <= moved < count {
      link(problem, item, slot, moved, entry(after, moved))
        - link(problem, item, slot, moved, entry(before, moved))
    } else {
      0
    }

  if count > 0 {
    move_changes_price(problem, before, after, moved, item, slot, count - 1)
  }
}

// A move changes the cost by the difference between the item's two prices.
proof fn move_changes_cost(problem: Problem, before: [Int], after: [Int], moved: Int, count: Int) {
  require 0 <= count <= problem.item_count, differ_only_at(problem, before, after, moved)
  claim built_up(problem, after, count) - built_up(problem, before, count)
    == if 0 <= moved < count {
      partial_price(problem, before, moved, entry(after, moved), count)
        - partial_price(problem, before, moved, entry(before, moved), count)
    } else {
      0
    }

  if count > 0 {
    move_changes_cost(problem, before, after, moved, count - 1)
    move_changes_price(problem, before, after, moved, count - 1, entry(after, count - 1), count - 1)
  }
}

pub proof fn move_is_priced(problem: Problem, slots: [Int], item: Int, slot: Int) {
  require 0 <= item < problem.item_count, slots.size == problem.item_count

  spec after = slots.with_item_at(item, slot)
  claim problem.true_cost(slots) - problem.true_cost(after)
    == price(problem, slots, item, slots[item]) - price(problem, slots, item, slot)

  move_changes_cost(problem, slots, after, item, problem.item_count)
  built_up_is_true_cost(problem, slots)
  built_up_is_true_cost(problem, after)  // Both sides are built up in the same way.
}

// An occupant that stands in an empty slot costs nothing anywhere.
pub proof fn stand_in_is_free(
  problem: Problem,
  slots: [Int],
  occupant: Int,
  slot: Int,
  count: Int,
) {
  require occupant >= problem.item_count
  claim partial_price(problem, slots, occupant, slot, count) == 0

  if count > 0 { stand_in_is_free(problem, slots, occupant, slot, count - 1) }
}

// Where the stand-ins are makes no difference to the cost.
pub proof fn only_items_count(problem: Problem, slots: [Int]) {
  require slots.size >= problem.item_count
  claim problem.true_cost(slots[..problem.item_count]) == problem.true_cost(slots)

  items = slots[..problem.item_count]
  move_changes_cost(problem, slots, items, -1, problem.item_count)
  built_up_is_true_cost(problem, slots)
  built_up_is_true_cost(problem, items)  // Both sides are built up in the same way.
}

pub proof fn prediction_is_exact(problem: Problem, slots: [Int], a: Int, b: Int) {
  require 0 <= a < problem.item_count <= slots.size, 0 <= b < slots.size, a != b
  claim predicted_saving(problem, slots, a, b)
    == problem.true_cost(slots) - problem.true_cost(exchanged(slots, a, b))

  count = problem.item_count
  halfway = slots.with_item_at(a, slots[b])
  after = exchanged(slots, a, b)
  move_changes_cost(problem, slots, halfway, a, count)
  move_changes_cost(problem, halfway, after, b, count)
  move_changes_price(problem, slots, halfway, a, b, slots[a], count)
  move_changes_price(problem, slots, halfway, a, b, slots[b], count)
  if b >= count {
    stand_in_is_free(problem, halfway, b, slots[a], count)
    stand_in_is_free(problem, halfway, b, slots[b], count)
  }

  built_up_is_true_cost(problem, slots)
  built_up_is_true_cost(problem, after)  // The two moves add up to the change in the true cost.
}

// A swap changes each price by two products, one for each direction of the traffic.
pub proof fn swap_changes_price(
  problem: Problem,
  slots: [Int],
  a: Int,
  b: Int,
  item: Int,
  slot: Int,
) {
  require 0 <= a < problem.item_count <= slots.size, 0 <= b < slots.size, a != b
  claim price(problem, exchanged(slots, a, b), item, slot)
    == price(problem, slots, item, slot)
      + (traffic_between(problem, item, a) - traffic_between(problem, item, b)) * (
        distance(problem, slot, slots[b]) - distance(problem, slot, slots[a])
      )
      + (traffic_between(problem, a, item) - traffic_between(problem, b, item)) * (
        distance(problem, slots[b], slot) - distance(problem, slots[a], slot)
      )

  halfway = slots.with_item_at(a, slots[b])
  move_changes_price(problem, slots, halfway, a, item, slot, problem.item_count)
  move_changes_price(problem, halfway, exchanged(slots, a, b), b, item, slot, problem.item_count)
}
