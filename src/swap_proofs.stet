// What the swap table's fields hold, and why a swap keeps that true. Nothing here is compiled.
part of swaps

pub spec fn are_inverses(slot_of: [Int], occupant_of: [Int], count: Int) -> Bool {
  slot_of.size == count
    and occupant_of.size == count
    and (every occupant, slot in slot_of { 0 <= slot < count and occupant_of[slot] == occupant })
    and (every slot, occupant in occupant_of {
      0 <= occupant < count and slot_of[occupant] == slot
    })
}

spec fn has_a_slot_for_each(problem: Problem, slot_of: [Int]) -> Bool {
  problem.item_count <= slot_of.size == problem.slot_count
    and every slot in slot_of { 0 <= slot < problem.slot_count }
}

spec fn is_grid(problem: Problem, prices: [List<Int>]) -> Bool {
  prices.size == problem.item_count and every row in prices { row.size == problem.slot_count }
}

spec fn is_triangle(problem: Problem, savings: [List<Int>]) -> Bool {
  savings.size == problem.slot_count
    and every occupant, row in savings { row.size == min(occupant, problem.item_count) }
}

spec fn prices_are_right(problem: Problem, slot_of: [Int], prices: [List<Int>]) -> Bool {
  is_grid(problem, prices) and every item in 0..prices.size {
    every slot in 0..prices[item].size { prices[item][slot] == price(problem, slot_of, item, slot) }
  }
}

spec fn savings_are_right(problem: Problem, slot_of: [Int], savings: [List<Int>]) -> Bool {
  is_triangle(problem, savings) and every occupant in 0..savings.size {
    every item in 0..savings[occupant].size {
      savings[occupant][item] == predicted_saving(problem, slot_of, item, occupant)
    }
  }
}

spec fn is_shift_for(problem: Problem, slot_of: [Int], a: Int, b: Int, shift: Shift) -> Bool {
  count = problem.slot_count
  from = entry(slot_of, a)
  to = entry(slot_of, b)
  shift.sent.size == count
    and shift.received.size == count
    and shift.outward.size == count
    and shift.inward.size == count
    and every at in 0..count {
      shift.sent[at] == traffic_between(problem, at, a) - traffic_between(problem, at, b)
        and shift.received[at] == traffic_between(problem, a, at) - traffic_between(problem, b, at)
        and shift.outward[at] == distance(problem, at, to) - distance(problem, at, from)
        and shift.inward[at] == distance(problem, to, at) - distance(problem, from, at)
    }
}

spec fn price_change(shift: Shift, occupant: Int, slot: Int) -> Int {
  entry(shift.sent, occupant) * entry(shift.outward, slot)
    + entry(shift.received, occupant) * entry(shift.inward, slot)
}

spec fn saving_change(shift: Shift, slot_of: [Int], a: Int, b: Int) -> Int {
  here = entry(slot_of, a)
  there = entry(slot_of, b)
  (entry(shift.sent, a) - entry(shift.sent, b)) * (
    entry(shift.outward, here) - entry(shift.outward, there)
  )
    + (entry(shift.received, a) - entry(shift.received, b)) * (
      entry(shift.inward, here) - entry(shift.inward, there)
    )
}

spec fn prices_were_shifted(before: [List<Int>], after: [List<Int>], shift: Shift) -> Bool {
  after.size == before.size and every item in 0..after.size {
    after[item].size == before[item].size and every slot in 0..after[item].size {
      after[item][slot] == before[item][slot] + price_change(shift, item, slot)
    }
  }
}

spec fn row_was_shifted(
  before: [Int],
  after: [Int],
  slot_of: [Int],
  shift: Shift,
  occupant: Int,
) -> Bool {
  after.size == before.size and every item in 0..after.size {
    after[item] == before[item] + saving_change(shift, slot_of, item, occupant)
  }
}

// Whether these items of a row have been shifted, and no others.
spec fn is_shifted_at(
  items: [Int],
  before: [Int],
  after: [Int],
  slot_of: [Int],
  shift: Shift,
  occupant: Int,
) -> Bool {
  after.size == before.size and every item in 0..after.size {
    after[item] - before[item]
      == if items.has(item) { saving_change(shift, slot_of, item, occupant) } else { 0 }
  }
}

spec fn savings_were_shifted(
  before: [List<Int>],
  after: [List<Int>],
  slot_of: [Int],
  shift: Shift,
) -> Bool {
  after.size == before.size and every occupant in 0..after.size {
    row_was_shifted(before[occupant], after[occupant], slot_of, shift, occupant)
  }
}

// Whether the savings of one occupant were worked out again in the first rows, and no others
// changed.
spec fn was_refreshed(
  problem: Problem,
  slot_of: [Int],
  before: [List<Int>],
  after: [List<Int>],
  moved: Int,
  rows: Int,
) -> Bool {
  is_triangle(problem, before) and is_triangle(problem, after) and every occupant in 0..after.size {
    every item in 0..after[occupant].size {
      if occupant < rows and (item == moved or occupant == moved) {
        after[occupant][item] == predicted_saving(problem, slot_of, item, occupant)
      } else {
        after[occupant][item] == before[occupant][item]
      }
    }
  }
}

// None of an occupant's swaps with the first count items is permitted, accepted and saves more.
spec fn SwapTable.none_saves_more(
  self,
  occupant: Int,
  count: Int,
  most: Int,
  accepts: fn(Swap) -> Bool,
) -> Bool {
  require 0 <= occupant < @savings.size, count <= @savings[occupant].size

  every item in 0..count {
    saving = @savings[occupant][item]
    saving <= most
      or not @may_swap(item, occupant)
      or not accepts(Swap { item, slot: @slot_of[occupant], saving })
  }
}

// A swap as the user sees it is an exchange of two occupants, and the table holds what that saves.
proof fn swap_is_exchange(table: SwapTable, item: Int, slot: Int) {
  require 0 <= item < table.problem.item_count, 0 <= slot < table.problem.slot_count

  spec problem = table.problem
  spec other = table.occupant_of[slot]
  spec before = table.slot_of[..problem.item_count]
  spec after = exchanged(table.slot_of, item, other)[..problem.item_count]
  claim after_swap(before, item, slot) == after
  claim if other == item {
    after == before
  } else {
    table.savings[max(item, other)][min(item, other)]
      == problem.true_cost(before) - problem.true_cost(after)
  }

  claim problem.is_valid(after) == table.may_swap(item, other)

  if other != item {
    pricing.prediction_is_exact(problem, table.slot_of, item, other)
    pricing.only_items_count(problem, table.slot_of)

    // The stand-ins don't count after the exchange either.
    pricing.only_items_count(problem, exchanged(table.slot_of, item, other))
    prove predicted_saving(problem, table.slot_of, item, other)
      == predicted_saving(problem, table.slot_of, other, item)
  }
}

proof fn shift_is_price_change(
  problem: Problem,
  slot_of: [Int],
  a: Int,
  b: Int,
  shift: Shift,
  occupant: Int,
  slot: Int,
) {
  require has_a_slot_for_each(problem, slot_of), is_shift_for(problem, slot_of, a, b, shift)
  require 0 <= a < problem.item_count, 0 <= b < slot_of.size, a != b
  require 0 <= occupant < slot_of.size, 0 <= slot < slot_of.size
  claim price(problem, exchanged(slot_of, a, b), occupant, slot)
    == price(problem, slot_of, occupant, slot) + price_change(shift, occupant, slot)

  pricing.swap_changes_price(problem, slot_of, a, b, occupant, slot)
}

proof fn shifted_prices_are_right(
  problem: Problem,
  slot_of: [Int],
  a: Int,
  b: Int,
  shift: Shift,
  before: [List<Int>],
  after: [List<Int>],
) {
  require has_a_slot_for_each(problem, slot_of), is_shift_for(problem, slot_of, a, b, shift)
  require 0 <= a < problem.item_count, 0 <= b < slot_of.size, a != b
  require prices_are_right(problem, slot_of, before), prices_were_shifted(before, after, shift)
  claim prices_are_right(problem, exchanged(slot_of, a, b), after)

  prove every item in 0..after.size {
    every slot in 0..after[item].size {
      after[item][slot] == price(problem, exchanged(slot_of, a, b), item, slot)
    }
  } by {
    shift_is_price_change(problem, slot_of, a, b, shift, item, slot)
  }
}

proof fn shift_is_saving_change(
  problem: Problem,
  slot_of: [Int],
  a: Int,
  b: Int,
  shift: Shift,
  item: Int,
  occupant: Int,
) {
  require has_a_slot_for_each(problem, slot_of), is_shift_for(problem, slot_of, a, b, shift)
  require 0 <= a < problem.item_count, 0 <= b < slot_of.size, a != b
  require 0 <= item < occupant < slot_of.size

  spec moved = exchanged(slot_of, a, b)
  claim if item != a and item != b and occupant != a and occupant != b {
    predicted_saving(problem, moved, item, occupant)
      == predicted_saving(problem, slot_of, item, occupant)
        + saving_change(shift, moved, item, occupant)
  }

  shift_is_price_change(problem, slot_of, a, b, shift, item, slot_of[item])
  shift_is_price_change(problem, slot_of, a, b, shift, item, slot_of[occupant])
  shift_is_price_change(problem, slot_of, a, b, shift, occupant, slot_of[item])
  shift_is_price_change(problem, slot_of, a, b, shift, occupant, slot_of[occupant])
}

// The shift puts right every saving but those of the two that moved.
proof fn shifted_savings_are_right(
  problem: Problem,
  slot_of: [Int],
  a: Int,
  b: Int,
  shift: Shift,
  before: [List<Int>],
  after: [List<Int>],
) {
  require has_a_slot_for_each(problem, slot_of), is_shift_for(problem, slot_of, a, b, shift)
  require 0 <= a < problem.item_count, 0 <= b < slot_of.size, a != b
  require savings_are_right(problem, slot_of, before),
    savings_were_shifted(before, after, exchanged(slot_of, a, b), shift)
  claim is_triangle(problem, after)
  claim every occupant in 0..after.size {
    every item in 0..after[occupant].size {
      item == a
        or item == b
        or occupant == a
        or occupant == b
        or after[occupant][item]
          == predicted_saving(problem, exchanged(slot_of, a, b), item, occupant)
    }
  } by {
    shift_is_saving_change(problem, slot_of, a, b, shift, item, occupant)
  }
}
