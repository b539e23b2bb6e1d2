// How large a cost or a price can be, given the limit that a Problem keeps. Nothing here is
// compiled.
import ./completions { Placement }
import ./pricing { link, partial_price, traffic_between }
import ./problem { Problem, cell, distance_limit, entry, max_cost, total_of }

// The longest distance that the problem's traffic and charges leave room for.
pub spec fn reach(problem: Problem) -> Int {
  opaque

  distance_limit(problem.traffic, problem.move_charges)
}

pub proof fn keeps_limits(problem: Problem) {
  claim reach(problem) >= 1 and total_of(problem.traffic) >= 0 and problem.move_charges.sum() >= 0
  claim max(total_of(problem.traffic), 1) * reach(problem) + problem.move_charges.sum() <= max_cost
  claim every row in problem.distances {
    every length in row { 0 <= length <= reach(problem) }
  }

  claim every row in problem.traffic {
    every amount in row { amount >= 0 }
  }

  claim every charge in problem.move_charges { charge >= 0 }
}

proof fn sent_cost_is_bounded(problem: Problem, slots: [Int], item: Int, count: Int) {
  require 0 <= item < problem.item_count, 0 <= count <= problem.item_count
  claim 0
    <= range_list(0, count).sum(other => problem.traffic_cost(slots, item, other))
    <= problem.traffic[item][..count].sum() * reach(problem)

  keeps_limits(problem)
  if count > 0 { sent_cost_is_bounded(problem, slots, item, count - 1) }
}

proof fn first_costs_are_bounded(problem: Problem, slots: [Int], count: Int) {
  require 0 <= count <= problem.item_count
  claim 0
    <= range_list(0, count).sum(
      item => problem.charge_in(slots, item)
        + range_list(0, problem.item_count).sum(other => problem.traffic_cost(slots, item, other))
    )
    <= total_of(problem.traffic[..count]) * reach(problem)
      + problem.move_charges[..min(count, problem.move_charges.size)].sum()

  keeps_limits(problem)
  if count > 0 {
    first_costs_are_bounded(problem, slots, count - 1)
    sent_cost_is_bounded(problem, slots, count - 1, problem.item_count)
  }
}

pub proof fn cost_is_bounded(problem: Problem, slots: [Int]) {
  claim 0 <= problem.true_cost(slots) <= max_cost

  keeps_limits(problem)
  first_costs_are_bounded(problem, slots, problem.item_count)
}

// An item's traffic with itself, and both ways with each of the first count items.
pub spec fn weight(problem: Problem, item: Int, count: Int) -> Int {
  if count <= 0 { return cell(problem.traffic, item, item) }
  weight(problem, item, count - 1)
    + traffic_between(problem, item, count - 1)
    + traffic_between(problem, count - 1, item)
}

proof fn weight_is_bounded(problem: Problem, item: Int, count: Int) {
  require 0 <= item < problem.item_count, 0 <= count <= problem.item_count

  spec row = problem.traffic[item]
  claim 0
    <= weight(problem, item, count)
    <= row[..count].sum()
      + total_of(problem.traffic[..count])
      + if item < count { -row.sum() } else { row[item] }

  keeps_limits(problem)
  if count > 0 {
    weight_is_bounded(problem, item, count - 1)
    prove problem.traffic[count - 1][item] <= problem.traffic[count - 1].sum()
  }
}

// All that one item could pay.
pub proof fn share_is_bounded(problem: Problem, item: Int) {
  require 0 <= item < problem.item_count

  spec charge = entry(problem.move_charges, item)
  claim charge >= 0
    and weight(problem, item, problem.item_count) * reach(problem) + charge <= max_cost

  keeps_limits(problem)
  weight_is_bounded(problem, item, problem.item_count)
  prove weight(problem, item, problem.item_count) <= total_of(problem.traffic)
  prove charge <= problem.move_charges.sum()
}

pub spec fn has_no_distance_over(problem: Problem, most: Int) -> Bool {
  every row in problem.distances {
    every length in row { length <= most }
  }
}

// An item's links with the others cost no more than all its traffic could, wherever they are.
proof fn links_are_bounded(
  problem: Problem,
  slots: [Int],
  item: Int,
  slot: Int,
  count: Int,
  other: Int,
  longest: Int,
) {
  require has_no_distance_over(problem, longest), longest >= 0, other >= 0

  spec between = if other < count {
    traffic_between(problem, item, other) + traffic_between(problem, other, item)
  } else {
    0
  }

  spec own = if other < count { link(problem, item, slot, other, entry(slots, other)) } else { 0 }
  claim 0
    <= partial_price(problem, slots, item, slot, count) - own
    <= (weight(problem, item, count) - between) * longest + entry(problem.move_charges, item)

  keeps_limits(problem)
  if count > 0 {
    links_are_bounded(problem, slots, item, slot, count - 1, other, longest)
  }
}

// A swap can't change the cost by more than all its two occupants' traffic and charges.
proof fn saving_is_bounded(problem: Problem, slots: [Int], a: Int, b: Int, longest: Int) {
  spec count = problem.item_count

  require has_no_distance_over(problem, longest), longest >= 0
  require 0 <= a < count <= slots.size, 0 <= b < slots.size, a != b

  spec most = (weight(problem, a, count) + weight(problem, b, count)) * longest
    + entry(problem.move_charges, a)
    + entry(problem.move_charges, b)
  claim -most
    <= problem.true_cost(slots) - problem.true_cost(pricing.exchanged(slots, a, b))
    <= most

  keeps_limits(problem)
  pricing.prediction_is_exact(problem, slots, a, b)
  links_are_bounded(problem, slots, a, slots[a], count, b, longest)
  links_are_bounded(problem, slots, a, slots[b], count, b, longest)
  links_are_bounded(problem, slots, b, slots[a], count, a, longest)
  links_are_bounded(problem, slots, b, slots[b], count, a, longest)
  spec between = traffic_between(problem, a, b) + traffic_between(problem, b, a)
  prove 0 <= link(problem, a, slots[a], b, slots[b]) <= between * longest
  prove 0 <= link(problem, a, slots[b], b, slots[a]) <= between * longest
}

// What an item receives from the first count items, itself included.
pub spec fn received_by(problem: Problem, item: Int, count: Int) -> Int {
  if count <= 0 {
    0
  } else {
    received_by(problem, item, count - 1) + cell(problem.traffic, count - 1, item)
  }
}

pub proof fn weight_is_sent_and_received(problem: Problem, item: Int, count: Int) {
  require 0 <= item < problem.item_count, 0 <= count <= problem.item_count

  spec own = problem.traffic[item][item]
  claim weight(problem, item, count)
    == problem.traffic[item][..count].sum()
      + received_by(problem, item, count)
      + if item < count { -own } else { own }

  if count > 0 { weight_is_sent_and_received(problem, item, count - 1) }
}

proof fn stand_in_has_no_weight(problem: Problem, occupant: Int, count: Int) {
  require occupant >= problem.item_count
  claim weight(problem, occupant, count) == 0

  if count > 0 { stand_in_has_no_weight(problem, occupant, count - 1) }
}

// No swap changes the cost by more than this, in either direction, wherever the occupants are.
pub spec fn has_no_saving_over(problem: Problem, most: Int) -> Bool {
  every each: Placement {
    every item in 0..min(problem.item_count, each.slots.size), other in item + 1..each.slots.size {
      if problem.item_count <= each.slots.size {
        after = pricing.exchanged(each.slots, item, other)
        -most <= problem.true_cost(each.slots) - problem.true_cost(after) <= most
      }
    }
  }
}

pub proof fn savings_are_bounded(problem: Problem, heaviest: Int, longest: Int, charge: Int) {
  spec count = problem.item_count

  require has_no_distance_over(problem, longest), longest >= 0, heaviest >= 0, charge >= 0
  require every item in 0..count { weight(problem, item, count) <= heaviest }
  require every amount in problem.move_charges { amount <= charge }

  spec most = 2 * heaviest * longest + 2 * charge
  claim has_no_saving_over(problem, most)

  prove every each: Placement {
    every item in 0..min(count, each.slots.size), other in item + 1..each.slots.size {
      if count <= each.slots.size {
        after = pricing.exchanged(each.slots, item, other)
        -most <= problem.true_cost(each.slots) - problem.true_cost(after) <= most
      }
    }
  } by {
    saving_is_bounded(problem, each.slots, item, other, longest)
    if other >= count { stand_in_has_no_weight(problem, other, count) }
    prove (weight(problem, item, count) + weight(problem, other, count)) * longest
      <= 2 * heaviest * longest
  }
}
