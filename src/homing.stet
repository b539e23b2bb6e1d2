// Sends items back to their starting slots, wherever that costs nothing.
//
// Only one swap for each item could do that. So those are priced one by one, which is far quicker
// than building a table of all swaps.
import ./candidate { Candidate }
import ./partners { Partner, are_strangers, partners_are_right, partners_of }
import ./pricing { partial_price }
import ./problem { Problem }
import ./scans
import ./seating { Seating, swap_is_move }
import ./swaps { after_swap, swap_moves_two }

// Each permitted swap that would leave fewer items moved would also cost more.
pub spec fn has_no_needless_move(problem: Problem, slots: [Int]) -> Bool {
  problem.start.is_empty() or every item in 0..slots.size, slot in 0..problem.slot_count {
    after = after_swap(slots, item, slot)
    if problem.is_valid(after) and problem.true_moves(after) < problem.true_moves(slots) {
      problem.true_cost(after) > problem.true_cost(slots)
    }
  }
}

// Makes swaps that leave fewer items moved, for as long as any of them costs nothing.
pub fn bring_home(problem: Problem, start: Candidate) -> Candidate {
  proved require start.is_right(problem)
  claim result.is_right(problem) and result.cost <= start.cost
  claim problem.true_moves(result.slots) <= problem.true_moves(start.slots)
  claim if start.slots == problem.start { result.slots == problem.start }
  claim has_no_needless_move(problem, result.slots)

  if problem.start.is_empty() or start.slots == problem.start { return start }
  count = problem.item_count
  partners = partners_of(problem, scans.busy_cells(problem.traffic))
  var seating = Seating(problem, start.slots), cost = start.cost
  loop {
    // No pass adds to the cost or to the moves.
    invariant seating.is_valid(problem) and is_no_worse(problem, seating, cost, start)

    var has_changed = false
    for item, home in problem.start {
      invariant seating.is_valid(problem) and is_no_worse(problem, seating, cost, start)
      invariant has_changed
        or every done in 0..item { not may_go_home(problem, seating.slot_of[..count], done) }

      saving = saving_at_home(problem, partners, seating, item) else continue
      seating.swap(item, seating.occupant_of[home])
      (cost, has_changed) = (cost - saving, true)
    }

    if not has_changed {
      proof only_going_home_saves_moves(problem, seating.slot_of[..count])
      return Candidate { slots: seating.slot_of[..count], cost }
    }
  }
}

spec fn is_no_worse(problem: Problem, seating: Seating, cost: Int, start: Candidate) -> Bool {
  require seating.is_valid(problem)

  slots = seating.slot_of[..problem.item_count]
  cost == problem.true_cost(slots)
    and cost <= start.cost
    and problem.true_moves(slots) <= problem.true_moves(start.slots)
}

// The swap that takes the item home is permitted, costs nothing and leaves fewer items moved.
spec fn may_go_home(problem: Problem, slots: [Int], item: Int) -> Bool {
  require 0 <= item < slots.size, item < problem.start.size

  after = after_swap(slots, item, problem.start[item])
  problem.is_valid(after)
    and problem.true_moves(after) < problem.true_moves(slots)
    and problem.true_cost(after) <= problem.true_cost(slots)
}

// What that swap saves, if it's such a one.
fn saving_at_home(
  problem: Problem,
  partners: [List<Partner>],
  seating: Seating,
  item: Int,
) -> Int? {
  proved require seating.is_valid(problem), partners_are_right(problem, partners)
  proved require 0 <= item < problem.start.size

  spec slots = seating.slot_of[..problem.item_count]
  claim (result is not none) == may_go_home(problem, slots, item)
  claim if result is some(saving) {
    slots[item] != problem.start[item]
      and saving
        == problem.true_cost(slots)
          - problem.true_cost(after_swap(slots, item, problem.start[item]))
  }

  (here, home) = (seating.slot_of[item], problem.start[item])
  other = seating.occupant_of[home]
  is_exchange = other < problem.item_count
  proof swap_is_move(problem, seating, item, other)
  proof swap_moves_two(problem, slots, item, home, if is_exchange { other } else { -1 }, slots.size)
  if here == home or not problem.is_permitted[item][home] { return none }

  // If both started in that slot, taking one back would only move the other.
  if is_exchange and (problem.start[other] == home or not problem.is_permitted[other][here]) {
    return none
  }

  proof pricing.prediction_is_exact(problem, seating.slot_of, item, other)
  saving = swap_saving(problem, partners, seating, item, other)
  if saving >= 0 { saving } else { none }
}

fn swap_saving(
  problem: Problem,
  partners: [List<Partner>],
  seating: Seating,
  item: Int,
  other: Int,
) -> Int {
  proved require seating.is_valid(problem), partners_are_right(problem, partners)
  proved require 0 <= item < problem.item_count, 0 <= other < problem.slot_count, item != other
  claim result == pricing.predicted_saving(problem, seating.slot_of, item, other)

  (here, there) = (seating.slot_of[item], seating.slot_of[other])
  item_gain = gain(problem, partners, seating, item, there)
  if other >= problem.item_count {
    proof pricing.stand_in_is_free(problem, seating.slot_of, other, here, problem.item_count)
    return item_gain
  }

  // Each gain supposes that the other item stays put, so their own traffic needs correcting.
  distances = problem.distances
  apart = distances[here][there] + distances[there][here]
  together = distances[here][here] + distances[there][there]
  between = problem.traffic[item][other] + problem.traffic[other][item]
  item_gain + gain(problem, partners, seating, other, here) - between * (apart - together)
}

// What an item would save by going to a slot, if nothing else moved.
fn gain(problem: Problem, partners: [List<Partner>], seating: Seating, item: Int, to: Int) -> Int {
  proved require seating.is_valid(problem), partners_are_right(problem, partners)
  proved require 0 <= item < problem.item_count, 0 <= to < problem.slot_count
  claim result == partial_gain(problem, seating.slot_of, item, to, problem.item_count)

  from = seating.slot_of[item]
  distances = problem.distances
  var total = problem.cost_alone(item, from) - problem.cost_alone(item, to)
  spec var seen = 0
  for at, partner in partners[item] {
    invariant seen == if at == 0 { 0 } else { partners[item][at - 1].item + 1 }
    invariant total == partial_gain(problem, seating.slot_of, item, to, seen)

    proof strangers_add_nothing(problem, seating.slot_of, item, to, seen, partner.item)
    spec seen = partner.item + 1
    there = seating.slot_of[partner.item]
    total += partner.received * (distances[from][there] - distances[to][there])
      + partner.sent * (distances[there][from] - distances[there][to])
  }

  proof strangers_add_nothing(problem, seating.slot_of, item, to, seen, problem.item_count)
  total
}

// The same, counting only its traffic with the first count items.
spec fn partial_gain(problem: Problem, slots: [Int], item: Int, to: Int, count: Int) -> Int {
  require 0 <= item < slots.size

  partial_price(problem, slots, item, slots[item], count)
    - partial_price(problem, slots, item, to, count)
}

proof fn strangers_add_nothing(
  problem: Problem,
  slots: [Int],
  item: Int,
  to: Int,
  first: Int,
  end: Int,
) {
  require 0 <= item < slots.size, 0 <= first <= end
  require every other in first..end { are_strangers(problem, item, other) }
  claim partial_gain(problem, slots, item, to, end) == partial_gain(problem, slots, item, to, first)

  if first < end {
    strangers_add_nothing(problem, slots, item, to, first, end - 1)
  }
}

// A swap that leaves fewer items moved takes one of its two home.
proof fn only_going_home_saves_moves(problem: Problem, slots: [Int]) {
  require problem.is_valid(slots), problem.start.size == slots.size
  require every item in 0..slots.size { not may_go_home(problem, slots, item) }
  claim has_no_needless_move(problem, slots)

  prove every item in 0..slots.size, slot in 0..problem.slot_count {
    after = after_swap(slots, item, slot)
    if problem.is_valid(after) and problem.true_moves(after) < problem.true_moves(slots) {
      problem.true_cost(after) > problem.true_cost(slots)
    }
  } by {
    swap_moves_two(problem, slots, item, slot, slots.find(slot) else -1, slots.size)
    if slots.find(slot) is some(other) {
      // It's the same swap, seen from the other item.
      prove after_swap(slots, other, slots[item]) == after_swap(slots, item, slot)
    }
  }
}
