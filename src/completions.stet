// What the exact search knows about a partial placement. Nothing here is compiled.
import ./pricing { alone, distance, link, traffic_between }
import ./problem { Problem, entry }

// A partial placement gives this in place of a slot for each item that has none yet.
pub const unplaced = -1

pub spec data Placement { slots: [Int] }

// Each item that's placed has a permitted slot of its own.
pub spec fn is_valid_so_far(problem: Problem, placed: [Int]) -> Bool {
  placed.size == problem.item_count and every item, slot in placed {
    slot == unplaced
      or (0 <= slot < problem.slot_count
        and problem.is_permitted[item][slot]
        and every other in 0..item { placed[other] != slot })
  }
}

pub spec fn completes(problem: Problem, placed: [Int], slots: [Int]) -> Bool {
  problem.is_valid(slots)
    and placed.size == slots.size
    and every item, slot in placed { slot == unplaced or slots[item] == slot }
}

// However the other items are placed, the whole costs at least this much.
pub spec fn costs_at_least(problem: Problem, placed: [Int], cost: Int) -> Bool {
  every each: Placement {
    if completes(problem, placed, each.slots) { problem.true_cost(each.slots) >= cost }
  }
}

// What an item would add in a slot, with its links to those of the first count items that are
// placed.
pub spec fn placed_price(problem: Problem, placed: [Int], item: Int, slot: Int, count: Int) -> Int {
  if count <= 0 { return alone(problem, item, slot) }
  there = entry(placed, count - 1)
  placed_price(problem, placed, item, slot, count - 1)
    + if there == unplaced { 0 } else { link(problem, item, slot, count - 1, there) }
}

pub spec fn sent_to(problem: Problem, slots: [Int], item: Int, other: Int) -> Int {
  traffic_between(problem, item, other) * distance(problem, entry(slots, item), entry(slots, other))
}

// An unplaced item's part in what those items add: its price, and what it sends to the others.
pub spec fn share(problem: Problem, placed: [Int], items: [Int], slots: [Int], item: Int) -> Int {
  placed_price(problem, placed, item, entry(slots, item), problem.item_count)
    + items.sum(other => sent_to(problem, slots, item, other))
}

pub spec fn remaining_cost(problem: Problem, placed: [Int], items: [Int], slots: [Int]) -> Int {
  opaque

  items.sum(item => share(problem, placed, items, slots, item))
}

// Each completion costs this much, plus what its unplaced items add.
pub spec fn has_spent(problem: Problem, placed: [Int], items: [Int], cost: Int) -> Bool {
  every each: Placement {
    if completes(problem, placed, each.slots) {
      problem.true_cost(each.slots) == cost + remaining_cost(problem, placed, items, each.slots)
    }
  }
}

pub proof fn first_price_is_alone(
  problem: Problem,
  placed: [Int],
  item: Int,
  slot: Int,
  count: Int,
) {
  require count <= placed.size, every there in placed { there == unplaced }
  claim placed_price(problem, placed, item, slot, count) == alone(problem, item, slot)

  if count > 0 { first_price_is_alone(problem, placed, item, slot, count - 1) }
}

pub proof fn everything_remains(problem: Problem, placed: [Int], slots: [Int]) {
  require placed.size == problem.item_count, every there in placed { there == unplaced }

  spec items = range_list(0, problem.item_count)
  claim remaining_cost(problem, placed, items, slots) == problem.true_cost(slots)

  prove every item in items {
    share(problem, placed, items, slots, item)
      == problem.charge_in(slots, item)
        + items.sum(other => problem.traffic_cost(slots, item, other))
  } by {
    first_price_is_alone(problem, placed, item, entry(slots, item), problem.item_count)
    sum_differs_at(
      items,
      item,
      other => sent_to(problem, slots, item, other),
      other => problem.traffic_cost(slots, item, other),
    )
  }
}

pub proof fn placing_adds_a_link(
  problem: Problem,
  placed: [Int],
  newest: Int,
  there: Int,
  item: Int,
  slot: Int,
  count: Int,
) {
  require 0 <= newest < placed.size, placed[newest] == unplaced, there != unplaced
  claim placed_price(problem, placed.with_item_at(newest, there), item, slot, count)
    == placed_price(problem, placed, item, slot, count)
      + if newest < count { link(problem, item, slot, newest, there) } else { 0 }

  if count > 0 {
    placing_adds_a_link(problem, placed, newest, there, item, slot, count - 1)
  }
}

// Placing an item takes its price out of what remains.
pub proof fn placing_spends_price(
  problem: Problem,
  placed: [Int],
  items: [Int],
  row: Int,
  slots: [Int],
) {
  require 0 <= row < items.size, 0 <= items[row] < placed.size, placed.size == problem.item_count
  require placed[items[row]] == unplaced, entry(slots, items[row]) != unplaced

  spec newest = items[row]
  spec there = entry(slots, newest)
  spec after = placed.with_item_at(newest, there)
  spec rest = items.without(row)
  claim remaining_cost(problem, placed, items, slots)
    == placed_price(problem, placed, newest, there, problem.item_count)
      + remaining_cost(problem, after, rest, slots)

  sum_without(items, row, item => share(problem, placed, items, slots, item))
  sum_without(items, row, other => sent_to(problem, slots, newest, other))
  prove every item in rest {
    share(problem, after, rest, slots, item)
      == share(problem, placed, items, slots, item) + sent_to(problem, slots, newest, item)
  } by {
    placing_adds_a_link(
      problem,
      placed,
      newest,
      there,
      item,
      entry(slots, item),
      problem.item_count,
    )
    sum_without(items, row, other => sent_to(problem, slots, item, other))
  }

  prove rest.sum(item => share(problem, after, rest, slots, item))
    == rest.sum(item => share(problem, placed, items, slots, item))
      + rest.sum(item => sent_to(problem, slots, newest, item))
}
