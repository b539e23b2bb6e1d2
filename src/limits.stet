// How large a cost or a price can be, given the limit that a Problem keeps. Nothing here is
// compiled.
import ./pricing { traffic_between }
import ./problem { Problem, cell, distance_limit, entry, max_cost, total_of }

// The longest distance that the problem's traffic and charges leave room for.
pub spec fn reach(problem: Problem) -> Int {
  opaque

  distance_limit(problem.traffic, problem.move_charges)
}

pub proof fn keeps_limits(problem: Problem) {
  claim reach(problem) >= 1 and total_of(problem.traffic) >= 0 and problem.move_charges.sum() >= 0
  claim max(total_of(problem.traffic), 1) * reach(problem) + problem.move_charges.sum() <= max_cost
  claim every row in problem.distances {
    every length in row { 0 <= length <= reach(problem) }
  }

  claim every row in problem.traffic {
    every amount in row { amount >= 0 }
  }

  claim every charge in problem.move_charges { charge >= 0 }
}

proof fn sent_cost_is_bounded(problem: Problem, slots: [Int], item: Int, count: Int) {
  require 0 <= item < problem.item_count, 0 <= count <= problem.item_count
  claim 0
    <= range_list(0, count).sum(other => problem.traffic_cost(slots, item, other))
    <= problem.traffic[item][..count].sum() * reach(problem)

  keeps_limits(problem)
  if count > 0 { sent_cost_is_bounded(problem, slots, item, count - 1) }
}

proof fn first_costs_are_bounded(problem: Problem, slots: [Int], count: Int) {
  require 0 <= count <= problem.item_count
  claim 0
    <= range_list(0, count).sum(
      item => problem.charge_in(slots, item)
        + range_list(0, problem.item_count).sum(other => problem.traffic_cost(slots, item, other))
    )
    <= total_of(problem.traffic[..count]) * reach(problem)
      + problem.move_charges[..min(count, problem.move_charges.size)].sum()

  keeps_limits(problem)
  if count > 0 {
    first_costs_are_bounded(problem, slots, count - 1)
    sent_cost_is_bounded(problem, slots, count - 1, problem.item_count)
  }
}

pub proof fn cost_is_bounded(problem: Problem, slots: [Int]) {
  claim 0 <= problem.true_cost(slots) <= max_cost

  keeps_limits(problem)
  first_costs_are_bounded(problem, slots, problem.item_count)
}

// An item's traffic with itself, and both ways with each of the first count items.
pub spec fn weight(problem: Problem, item: Int, count: Int) -> Int {
  if count <= 0 { return cell(problem.traffic, item, item) }
  weight(problem, item, count - 1)
    + traffic_between(problem, item, count - 1)
    + traffic_between(problem, count - 1, item)
}

proof fn weight_is_bounded(problem: Problem, item: Int, count: Int) {
  require 0 <= item < problem.item_count, 0 <= count <= problem.item_count

  spec row = problem.traffic[item]
  claim 0
    <= weight(problem, item, count)
    <= row[..count].sum()
      + total_of(problem.traffic[..count])
      + if item < count { -row.sum() } else { row[item] }

  keeps_limits(problem)
  if count > 0 {
    weight_is_bounded(problem, item, count - 1)
    prove problem.traffic[count - 1][item] <= problem.traffic[count - 1].sum()
  }
}

// All that one item could pay.
pub proof fn share_is_bounded(problem: Problem, item: Int) {
  require 0 <= item < problem.item_count

  spec charge = entry(problem.move_charges, item)
  claim charge >= 0
    and weight(problem, item, problem.item_count) * reach(problem) + charge <= max_cost

  keeps_limits(problem)
  weight_is_bounded(problem, item, problem.item_count)
  prove weight(problem, item, problem.item_count) <= total_of(problem.traffic)
  prove charge <= problem.move_charges.sum()
}
