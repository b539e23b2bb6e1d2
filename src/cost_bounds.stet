// How large a cost or a price can be, given the limit that a Problem keeps. Nothing here is
// compiled.
import ./completions { Placement }
import ./pricing { link, partial_price, traffic_between }
import ./problem { Problem, cell, distance_limit, entry, max_cost, total_of }

// The longest distance that the problem's traffic and charges leave room for.
pub spec fn reach(problem: Problem) -> Int {
  opaque

  distance_limit(problem.traffic, problem.move_charges)
}

pub proof fn keeps_limits(problem: Problem) {
  claim reach(problem) >= 1 and total_of(problem.traffic) >= 0 and problem.move_charges.sum() >= 0
  claim max(total_of(problem.traffic), 1) * reach(problem) + problem.move_charges.sum() <= max_cost
  claim every row in problem.distances {
    every length in row { 0 <= length <= reach(problem) }
  }

  claim every row in problem.traffic {
    every amount in row { amount >= 0 }
  }

  claim every charge in problem.move_charges { charge >= 0 }
}

proof fn sent_cost_is_bounded(problem: Problem, slots: [Int], item: Int, count: Int) {
  require 0 <= item < problem.item_count, 0 <= count <= problem.item_count
  claim 0
    <= range_list(0, count).sum(other => problem.traffic_cost(slots, item, other))
    <= problem.traffic[item][..count].sum() * reach(problem)

  keeps_limits(problem)
  if count > 0 { sent_cost_is_bounded(problem, slots, item, count - 1) }
}

proof fn first_costs_are_bounded(problem: Problem, slots: [Int], count: Int) {
  require 0 <= count <= problem.item_count
  claim 0
    <= range_list(0, count).sum(
      item => problem.charge_in(slots, item)
        + range_list(0, problem.item_count).sum(other => problem.traffic_cost(slots, item, other))
    )
    <= total_of(problem.traffic[..count]) * reach(problem)
      + problem.move_charges[..min(count, problem.move_charges.size)].sum()

  if count > 0 {
    first_costs_are_bounded(problem, slots, count - 1)
    sent_cost_is_bounded(problem, slots, count - 1, problem.item_count)
  }
}

pub proof fn sent_cost_fits(problem: Problem, slots: [Int], item: Int, count: Int) {
  require 0 <= item < problem.item_count, 0 <= count <= problem.item_count
  claim 0 <= range_list(0, count).sum(other => problem.traffic_cost(slots, item, other)) <= max_cost

  keeps_limits(problem)
  sent_cost_is_bounded(problem, slots, item, count)
  prove problem.traffic[item][..count].sum()
    <= problem.traffic[item].sum()
    <= total_of(problem.traffic)
}

pub proof fn first_costs_fit(problem: Problem, slots: [Int], count: Int) {
  require 0 <= count <= problem.item_count
  claim 0
    <= range_list(0, count).sum(
      item => problem.charge_in(slots, item)
        + range_list(0, problem.item_count).sum(other => problem.traffic_cost(slots, item, other))
    )
    <= max_cost

  keeps_limits(problem)
  first_costs_are_bounded(problem, slots, count)
  prove total_of(problem.traffic[..count]) <= total_of(problem.traffic)
}

pub proof fn cost_is_bounded(problem: Problem, slots: [Int]) {
  claim 0 <= problem.true_cost(slots) <= max_cost

  first_costs_fit(problem, slots, problem.item_count)
}

// An item's traffic with itself, and both ways with each of the first count items.
pub spec fn weight(problem: Problem, item: Int, count: Int) -> Int {
  if count <= 0 { return cell(problem.traffic, item, item) }
  weight(problem, item, count - 1)
    + traffic_between(problem, item, count - 1)
    + traffic_between(problem, count - 1, item)
}

proof fn weight_is_bounded(problem: Problem, item: Int, count: Int) {
  require 0 <= item < problem.item_count, 0 <= count <= problem.item_count

  spec row = problem.traffic[item]
  claim 0
    <= weight(problem, item, count)
    <= row[..count].sum()
      + total_of(problem.traffic[..count])
      + if item < count { -row.sum() } else { row[item] }

  if count > 0 { weight_is_bounded(problem, item, count - 1) }
}

// All that one item could pay.
pub proof fn share_is_bounded(problem: Problem, item: Int) {
  require 0 <= item < problem.item_count

  spec charge = entry(problem.move_charges, item)
  claim charge >= 0
    and weight(problem, item, problem.item_count) * reach(problem) + charge <= max_cost

  keeps_limits(problem)
  weight_is_bounded(problem, item, problem.item_count)
  prove weight(problem, item, problem.item_count) <= total_of(problem.traffic)
}

pub spec fn has_no_distance_over(problem: Problem, most: Int) -> Bool {
  every row in problem.distances {
    every length in row { length <= most }
  }
}

// An item's links with the others cost no more than all its traffic could, wherever they are.
proof fn links_are_bounded(
  problem: Problem,
  slots: [Int],
  item: Int,
  slot: Int,
  count: Int,
  other: Int,
  longest: Int,
) {
  require has_no_distance_over(problem, longest), longest >= 0, other >= 0

  spec with_other = if other < count { between(problem, item, other) } else { 0 }

  spec own = if other < count { link(problem, item, slot, other, entry(slots, other)) } else { 0 }
  claim 0
    <= partial_price(problem, slots, item, slot, count) - own
    <= (weight(problem, item, count) - with_other) * longest + entry(problem.move_charges, item)

  keeps_limits(problem)
  if count > 0 {
    links_are_bounded(problem, slots, item, slot, count - 1, other, longest)
  }
}

// A swap can't change the cost by more than all its two occupants' traffic and charges.
proof fn saving_is_bounded(problem: Problem, slots: [Int], a: Int, b: Int, longest: Int) {
  spec count = problem.item_count

  require has_no_distance_over(problem, longest), longest >= 0
  require 0 <= a < count <= slots.size, 0 <= b < slots.size, a != b

  spec most = (weight(problem, a, count) + weight(problem, b, count)) * longest
    + entry(problem.move_charges, a)
    + entry(problem.move_charges, b)
  claim -most
    <= problem.true_cost(slots) - problem.true_cost(pricing.exchanged(slots, a, b))
    <= most

  keeps_limits(problem)
  pricing.prediction_is_exact(problem, slots, a, b)
  links_are_bounded(problem, slots, a, slots[a], count, b, longest)
  links_are_bounded(problem, slots, a, slots[b], count, b, longest)
  links_are_bounded(problem, slots, b, slots[a], count, a, longest)
  links_are_bounded(problem, slots, b, slots[b], count, a, longest)
  spec own = between(problem, a, b)
  prove 0 <= link(problem, a, slots[a], b, slots[b]) <= own * longest
  prove 0 <= link(problem, a, slots[b], b, slots[a]) <= own * longest
}

// What an item receives from the first count items, itself included.
pub spec fn received_by(problem: Problem, item: Int, count: Int) -> Int {
  if count <= 0 {
    0
  } else {
    received_by(problem, item, count - 1) + cell(problem.traffic, count - 1, item)
  }
}

pub proof fn weight_is_sent_and_received(problem: Problem, item: Int, count: Int) {
  require 0 <= item < problem.item_count, 0 <= count <= problem.item_count

  spec own = problem.traffic[item][item]
  claim weight(problem, item, count)
    == problem.traffic[item][..count].sum()
      + received_by(problem, item, count)
      + if item < count { -own } else { own }

  if count > 0 { weight_is_sent_and_received(problem, item, count - 1) }
}

proof fn stand_in_has_no_weight(problem: Problem, occupant: Int, count: Int) {
  require occupant >= problem.item_count
  claim weight(problem, occupant, count) == 0

  if count > 0 { stand_in_has_no_weight(problem, occupant, count - 1) }
}

// No swap changes the cost by more than this, in either direction, wherever the occupants are.
pub spec fn has_no_saving_over(problem: Problem, most: Int) -> Bool {
  every each: Placement {
    every item in 0..min(problem.item_count, each.slots.size), other in item + 1..each.slots.size {
      if problem.item_count <= each.slots.size {
        after = pricing.exchanged(each.slots, item, other)
        -most <= problem.true_cost(each.slots) - problem.true_cost(after) <= most
      }
    }
  }
}

pub proof fn savings_are_bounded(problem: Problem, heaviest: Int, longest: Int, charge: Int) {
  spec count = problem.item_count

  require has_no_distance_over(problem, longest), longest >= 0, heaviest >= 0, charge >= 0
  require every item in 0..count { weight(problem, item, count) <= heaviest }
  require every amount in problem.move_charges { amount <= charge }

  spec most = 2 * heaviest * longest + 2 * charge
  claim has_no_saving_over(problem, most)

  prove every each: Placement {
    every item in 0..min(count, each.slots.size), other in item + 1..each.slots.size {
      if count <= each.slots.size {
        after = pricing.exchanged(each.slots, item, other)
        -most <= problem.true_cost(each.slots) - problem.true_cost(after) <= most
      }
    }
  } by {
    saving_is_bounded(problem, each.slots, item, other, longest)
    if other >= count { stand_in_has_no_weight(problem, other, count) }
  }
}

// All the traffic between two occupants.
pub spec fn between(problem: Problem, a: Int, b: Int) -> Int {
  traffic_between(problem, a, b) + traffic_between(problem, b, a)
}

// An occupant's weight includes its traffic with any three others.
proof fn weight_has_three(problem: Problem, item: Int, x: Int, y: Int, z: Int, count: Int) {
  claim weight(problem, item, count)
    >= (if 0 <= x < count { between(problem, item, x) } else { 0 })
      + (if 0 <= y < count and y != x { between(problem, item, y) } else { 0 })
      + (if 0 <= z < count and z != x and z != y { between(problem, item, z) } else { 0 })

  if count > 0 { weight_has_three(problem, item, x, y, z, count - 1) }
}

proof fn two_are_within_sum(numbers: [Int], a: Int, b: Int) {
  require a != b, every number in numbers { number >= 0 }
  decreases numbers.size
  claim entry(numbers, a) + entry(numbers, b) <= numbers.sum()

  if numbers.size > 0 { two_are_within_sum(numbers[..numbers.size - 1], a, b) }
}

proof fn two_receive_from_others(problem: Problem, a: Int, b: Int, count: Int) {
  require 0 <= a < problem.item_count, 0 <= b < problem.item_count, a != b
  require 0 <= count <= problem.item_count

  spec (first, second) = (problem.traffic[a], problem.traffic[b])
  claim received_by(problem, a, count) + received_by(problem, b, count)
    <= total_of(problem.traffic[..count])
      + (if a < count { first[a] + first[b] - first.sum() } else { 0 })
      + (if b < count { second[a] + second[b] - second.sum() } else { 0 })

  if count > 0 { two_receive_from_others(problem, a, b, count - 1) }
}

// All that two occupants could pay, counting the traffic between them once.
proof fn two_shares_are_bounded(problem: Problem, a: Int, b: Int) {
  spec count = problem.item_count

  require 0 <= a < count, b >= 0, a != b

  spec both = weight(problem, a, count) + weight(problem, b, count) - between(problem, a, b)
  claim both * reach(problem) + entry(problem.move_charges, a) + entry(problem.move_charges, b)
    <= max_cost

  keeps_limits(problem)
  if b >= count {
    stand_in_has_no_weight(problem, b, count)
    share_is_bounded(problem, a)
  } else {
    weight_is_sent_and_received(problem, a, count)
    two_receive_from_others(problem, a, b, count)
    two_are_within_sum(problem.move_charges, a, b)
    prove both <= total_of(problem.traffic)
  }
}

pub proof fn price_is_bounded(problem: Problem, slots: [Int], item: Int, slot: Int, count: Int) {
  require 0 <= item < problem.item_count, 0 <= count <= problem.item_count
  claim 0 <= partial_price(problem, slots, item, slot, count) <= max_cost

  share_is_bounded(problem, item)
  weight_grows(problem, item, count, problem.item_count)
  links_are_bounded(problem, slots, item, slot, count, count, reach(problem))
}

proof fn weight_grows(problem: Problem, item: Int, count: Int, more: Int) {
  require 0 <= count <= more
  claim weight(problem, item, count) <= weight(problem, item, more)

  if count < more { weight_grows(problem, item, count, more - 1) }
}

// The traffic that a swap of a and b changes for another pair could all go the longest distance.
pub proof fn nearby_traffic_is_bounded(problem: Problem, a: Int, b: Int, item: Int, other: Int) {
  require 0 <= a < problem.item_count, b >= 0, a != b, 0 <= item < other

  spec with_a = between(problem, a, item) + between(problem, a, other)
  spec with_b = between(problem, b, item) + between(problem, b, other)
  claim if (item == a or item == b) and (other == a or other == b) {
    between(problem, a, b) * reach(problem) <= max_cost
  } else {
    (with_a + with_b) * reach(problem) <= max_cost
  }

  spec count = problem.item_count
  keeps_limits(problem)
  two_shares_are_bounded(problem, a, b)
  weight_has_three(problem, a, item, other, b, count)
  weight_has_three(problem, b, item, other, a, count)
  spec both = weight(problem, a, count) + weight(problem, b, count) - between(problem, a, b)
  if (item != a and item != b) or (other != a and other != b) { prove with_a + with_b <= both }
}

// What a swap saves apart from the traffic between its two occupants.
pub proof fn rest_of_saving_is_bounded(problem: Problem, slots: [Int], a: Int, b: Int) {
  spec count = problem.item_count

  require 0 <= a < count <= slots.size, 0 <= b < slots.size, a != b

  spec own = link(problem, a, slots[a], b, slots[b]) - link(problem, a, slots[b], b, slots[a])
  spec most = max_cost - between(problem, a, b) * reach(problem)
  claim -most <= pricing.predicted_saving(problem, slots, a, b) - own <= most

  two_shares_are_bounded(problem, a, b)
  links_are_bounded(problem, slots, a, slots[a], count, b, reach(problem))
  links_are_bounded(problem, slots, a, slots[b], count, b, reach(problem))
  links_are_bounded(problem, slots, b, slots[a], count, a, reach(problem))
  links_are_bounded(problem, slots, b, slots[b], count, a, reach(problem))
}

// Any one amount could go any one distance.
pub proof fn products_are_bounded(problem: Problem, a: Int, b: Int, length: Int) {
  require -reach(problem) <= length <= reach(problem)
  claim -max_cost <= cell(problem.traffic, a, b) * length <= max_cost
  claim 0 <= cell(problem.traffic, a, b)
    and cell(problem.traffic, a, b) * reach(problem) <= max_cost

  keeps_limits(problem)
  if 0 <= a < problem.item_count {
    prove cell(problem.traffic, a, b) <= problem.traffic[a].sum() <= total_of(problem.traffic)
  }
}
