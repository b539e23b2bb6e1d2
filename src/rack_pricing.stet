// The algebra behind the rack table. Nothing here is compiled.
//
// An item's price in a rack is what its traffic would cost in an empty slot there. Its gain is how
// much less that is than it pays now.
import ./cost_bounds { reach, weight }
import ./partners { are_strangers }
import ./pricing { distance, exchanged, partial_price, traffic_between }
import ./problem { Problem, cell, entry, max_cost }
import ./racks { Racks }

// The cost of the traffic between a and b, in both directions, when they're in these racks.
pub spec fn rack_link(
  problem: Problem,
  racks: Racks,
  a: Int,
  here: Int,
  b: Int,
  there: Int,
) -> Int {
  traffic_between(problem, a, b) * cell(racks.distances, here, there)
    + traffic_between(problem, b, a) * cell(racks.distances, there, here)
}

pub spec fn rack_holding(racks: Racks, slot_of: [Int], occupant: Int) -> Int {
  entry(racks.rack_of, entry(slot_of, occupant))
}

// It only counts the links with the first count items.
pub spec fn rack_price(
  problem: Problem,
  racks: Racks,
  slot_of: [Int],
  item: Int,
  rack: Int,
  count: Int,
) -> Int {
  first = entry(racks.first_slots, rack)
  if count <= 0 {
    return cell(problem.traffic, item, item) * distance(problem, first, first)
  }

  last = count - 1
  rack_price(problem, racks, slot_of, item, rack, last)
    + rack_link(problem, racks, item, rack, last, rack_holding(racks, slot_of, last))
}

// What an occupant is charged in every slot but this one.
pub spec fn refund(problem: Problem, occupant: Int, slot: Int) -> Int {
  if slot == entry(problem.start, occupant) { entry(problem.move_charges, occupant) } else { 0 }
}

pub spec fn true_gain(problem: Problem, racks: Racks, slot_of: [Int], item: Int, rack: Int) -> Int {
  count = problem.item_count
  rack_price(problem, racks, slot_of, item, rack_holding(racks, slot_of, item), count)
    - rack_price(problem, racks, slot_of, item, rack, count)
    - refund(problem, item, entry(slot_of, item))
}

// What the gains of two occupants leave out, since each supposes that the other stays put.
pub spec fn rack_overlap(
  problem: Problem,
  racks: Racks,
  a: Int,
  here: Int,
  b: Int,
  there: Int,
) -> Int {
  apart = cell(racks.distances, here, there) + cell(racks.distances, there, here)
  together = cell(racks.distances, here, here) + cell(racks.distances, there, there)
  (traffic_between(problem, a, b) + traffic_between(problem, b, a)) * (apart - together)
}

// Items that it has no traffic with add nothing to an item's price.
pub proof fn strangers_are_free(
  problem: Problem,
  racks: Racks,
  slot_of: [Int],
  item: Int,
  rack: Int,
  from: Int,
  to: Int,
) {
  require 0 <= from <= to, every other in from..to { are_strangers(problem, item, other) }
  claim rack_price(problem, racks, slot_of, item, rack, to)
    == rack_price(problem, racks, slot_of, item, rack, from)

  if from < to {
    strangers_are_free(problem, racks, slot_of, item, rack, from, to - 1)
  }
}

pub proof fn stand_in_gains_nothing(
  problem: Problem,
  racks: Racks,
  slot_of: [Int],
  occupant: Int,
  rack: Int,
) {
  require occupant >= problem.item_count
  claim true_gain(problem, racks, slot_of, occupant, rack) == 0

  spec here = rack_holding(racks, slot_of, occupant)
  strangers_are_free(problem, racks, slot_of, occupant, rack, 0, problem.item_count)
  strangers_are_free(problem, racks, slot_of, occupant, here, 0, problem.item_count)
}

proof fn move_changes_rack_price(
  problem: Problem,
  racks: Racks,
  slot_of: [Int],
  moved: Int,
  to: Int,
  item: Int,
  rack: Int,
  count: Int,
) {
  require 0 <= moved < slot_of.size, count >= 0
  claim rack_price(problem, racks, slot_of.with_item_at(moved, to), item, rack, count)
      - rack_price(problem, racks, slot_of, item, rack, count)
    == if moved < count {
      rack_link(problem, racks, item, rack, moved, entry(racks.rack_of, to))
        - rack_link(problem, racks, item, rack, moved, rack_holding(racks, slot_of, moved))
    } else {
      0
    }

  if count > 0 {
    move_changes_rack_price(problem, racks, slot_of, moved, to, item, rack, count - 1)
  }
}

// How an item's gain in a rack changes when another moves between two racks.
pub spec fn gain_change(
  problem: Problem,
  racks: Racks,
  item: Int,
  home: Int,
  rack: Int,
  moved: Int,
  from: Int,
  to: Int,
) -> Int {
  rack_link(problem, racks, item, home, moved, to)
    - rack_link(problem, racks, item, home, moved, from)
    - rack_link(problem, racks, item, rack, moved, to)
    + rack_link(problem, racks, item, rack, moved, from)
}

pub proof fn move_changes_gain(
  problem: Problem,
  racks: Racks,
  slot_of: [Int],
  moved: Int,
  slot: Int,
  item: Int,
  rack: Int,
) {
  require 0 <= moved < slot_of.size

  spec from = rack_holding(racks, slot_of, moved)
  spec to = entry(racks.rack_of, slot)
  spec home = rack_holding(racks, slot_of, item)
  claim true_gain(problem, racks, slot_of.with_item_at(moved, slot), item, rack)
      - true_gain(problem, racks, slot_of, item, rack)
    == if item == moved {
      -true_gain(problem, racks, slot_of, item, to) - refund(problem, item, slot)
    } else {
      gain_change(problem, racks, item, home, rack, moved, from, to)
    }

  move_changes_rack_price(problem, racks, slot_of, moved, slot, item, rack, problem.item_count)
  move_changes_rack_price(problem, racks, slot_of, moved, slot, item, home, problem.item_count)
  move_changes_rack_price(problem, racks, slot_of, moved, slot, item, to, problem.item_count)
}

// A price in a slot is the price in its rack, but for the charge and the occupant of that slot.
proof fn price_by_rack(
  problem: Problem,
  racks: Racks,
  slot_of: [Int],
  item: Int,
  occupant: Int,
  count: Int,
) {
  require racks.describe(problem), is_seating(problem, slot_of)
  require 0 <= occupant < slot_of.size, 0 <= count <= problem.item_count

  spec slot = slot_of[occupant]
  spec rack = rack_holding(racks, slot_of, occupant)
  claim partial_price(problem, slot_of, item, slot, count)
    == rack_price(problem, racks, slot_of, item, rack, count)
      + entry(problem.move_charges, item)
      - refund(problem, item, slot)
      + if occupant < count {
        pricing.link(problem, item, slot, occupant, slot)
          - rack_link(problem, racks, item, rack, occupant, rack)
      } else {
        0
      }

  if count > 0 {
    price_by_rack(problem, racks, slot_of, item, occupant, count - 1)
  }
}

pub spec fn is_seating(problem: Problem, slot_of: [Int]) -> Bool {
  problem.item_count <= slot_of.size
    and slot_of.all_distinct(slot => slot)
    and every slot in slot_of { 0 <= slot < problem.slot_count }
}

pub proof fn gains_give_the_saving(problem: Problem, racks: Racks, slot_of: [Int], a: Int, b: Int) {
  require racks.describe(problem), is_seating(problem, slot_of)
  require 0 <= a < problem.item_count, a < b < slot_of.size

  spec here = rack_holding(racks, slot_of, a)
  spec there = rack_holding(racks, slot_of, b)
  claim problem.true_cost(slot_of) - problem.true_cost(exchanged(slot_of, a, b))
    == true_gain(problem, racks, slot_of, a, there)
      + true_gain(problem, racks, slot_of, b, here)
      + refund(problem, a, slot_of[b])
      + refund(problem, b, slot_of[a])
      - rack_overlap(problem, racks, a, here, b, there)

  pricing.prediction_is_exact(problem, slot_of, a, b)
  price_by_rack(problem, racks, slot_of, a, a, problem.item_count)
  price_by_rack(problem, racks, slot_of, a, b, problem.item_count)
  price_by_rack(problem, racks, slot_of, b, a, problem.item_count)
  price_by_rack(problem, racks, slot_of, b, b, problem.item_count)
}

proof fn rack_price_is_bounded(
  problem: Problem,
  racks: Racks,
  slot_of: [Int],
  item: Int,
  rack: Int,
  count: Int,
) {
  require racks.describe(problem), count >= 0
  claim 0
    <= rack_price(problem, racks, slot_of, item, rack, count)
    <= weight(problem, item, count) * reach(problem)

  cost_bounds.keeps_limits(problem)
  if count > 0 {
    rack_price_is_bounded(problem, racks, slot_of, item, rack, count - 1)
  }
}

pub proof fn gain_is_bounded(problem: Problem, racks: Racks, slot_of: [Int], item: Int, rack: Int) {
  require racks.describe(problem), 0 <= item < problem.item_count
  claim -max_cost <= true_gain(problem, racks, slot_of, item, rack) <= max_cost

  spec home = rack_holding(racks, slot_of, item)
  cost_bounds.share_is_bounded(problem, item)
  rack_price_is_bounded(problem, racks, slot_of, item, rack, problem.item_count)
  rack_price_is_bounded(problem, racks, slot_of, item, home, problem.item_count)
}
