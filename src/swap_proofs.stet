// What the swap table's fields hold, and why a swap keeps that true. Nothing here is compiled.
part of swaps

pub spec fn are_inverses(slot_of: [Int], occupant_of: [Int], count: Int) -> Bool {
  slot_of.size == count
    and occupant_of.size == count
    and (every occupant, slot in slot_of { 0 <= slot < count and occupant_of[slot] == occupant })
    and (every slot, occupant in occupant_of {
      0 <= occupant < count and slot_of[occupant] == slot
    })
}

spec fn has_a_slot_for_each(problem: Problem, slot_of: [Int]) -> Bool {
  problem.item_count <= slot_of.size == problem.slot_count
    and every slot in slot_of { 0 <= slot < problem.slot_count }
}

spec fn is_grid(problem: Problem, prices: [List<Int>]) -> Bool {
  prices.size == problem.item_count and every row in prices { row.size == problem.slot_count }
}

spec fn is_triangle(problem: Problem, savings: [List<Int>]) -> Bool {
  savings.size == problem.slot_count
    and every occupant, row in savings { row.size == min(occupant, problem.item_count) }
}

spec fn prices_are_right(problem: Problem, slot_of: [Int], prices: [List<Int>]) -> Bool {
  is_grid(problem, prices) and every item in 0..prices.size {
    every slot in 0..prices[item].size { prices[item][slot] == price(problem, slot_of, item, slot) }
  }
}

spec fn savings_are_right(problem: Problem, slot_of: [Int], savings: [List<Int>]) -> Bool {
  is_triangle(problem, savings) and every occupant in 0..savings.size {
    every item in 0..savings[occupant].size {
      savings[occupant][item] == predicted_saving(problem, slot_of, item, occupant)
    }
  }
}

spec fn is_shift_for(problem: Problem, slot_of: [Int], a: Int, b: Int, shift: Shift) -> Bool {
  count = problem.slot_count
  from = entry(slot_of, a)
  to = entry(slot_of, b)
  shift.sent.size == count
    and shift.received.size == count
    and shift.outward.size == count
    and shift.inward.size == count
    and every at in 0..count {
      shift.sent[at] == traffic_between(problem, at, a) - traffic_between(problem, at, b)
        and shift.received[at] == traffic_between(problem, a, at) - traffic_between(problem, b, at)
        and shift.outward[at] == distance(problem, at, to) - distance(problem, at, from)
        and shift.inward[at] == distance(problem, to, at) - distance(problem, from, at)
    }
}

spec fn is_arrival(problem: Problem, partner: Int, there: Int, shift: Shift) -> Bool {
  shift.sent.size == problem.item_count
    and shift.received.size == problem.item_count
    and shift.outward.size == problem.slot_count
    and shift.inward.size == problem.slot_count
    and (every item in 0..problem.item_count {
      shift.sent[item] == traffic_between(problem, item, partner)
        and shift.received[item] == traffic_between(problem, partner, item)
    })
    and every slot in 0..problem.slot_count {
      shift.outward[slot] == distance(problem, slot, there)
        and shift.inward[slot] == distance(problem, there, slot)
    }
}

spec fn price_change(shift: Shift, occupant: Int, slot: Int) -> Int {
  entry(shift.sent, occupant) * entry(shift.outward, slot)
    + entry(shift.received, occupant) * entry(shift.inward, slot)
}

spec fn saving_change(shift: Shift, slot_of: [Int], a: Int, b: Int) -> Int {
  here = entry(slot_of, a)
  there = entry(slot_of, b)
  (entry(shift.sent, a) - entry(shift.sent, b)) * (
    entry(shift.outward, here) - entry(shift.outward, there)
  )
    + (entry(shift.received, a) - entry(shift.received, b)) * (
      entry(shift.inward, here) - entry(shift.inward, there)
    )
}

spec fn prices_were_shifted(before: [List<Int>], after: [List<Int>], shift: Shift) -> Bool {
  after.size == before.size and every item in 0..after.size {
    after[item].size == before[item].size and every slot in 0..after[item].size {
      after[item][slot] == before[item][slot] + price_change(shift, item, slot)
    }
  }
}

spec fn row_was_shifted(
  before: [Int],
  after: [Int],
  slot_of: [Int],
  shift: Shift,
  occupant: Int,
) -> Bool {
  after.size == before.size and every item in 0..after.size {
    after[item] == before[item] + saving_change(shift, slot_of, item, occupant)
  }
}

// Whether these items of a row have been shifted, and no others.
spec fn is_shifted_at(
  items: [Int],
  before: [Int],
  after: [Int],
  slot_of: [Int],
  shift: Shift,
  occupant: Int,
) -> Bool {
  after.size == before.size and every item in 0..after.size {
    after[item] - before[item]
      == if items.has(item) { saving_change(shift, slot_of, item, occupant) } else { 0 }
  }
}

spec fn savings_were_shifted(
  before: [List<Int>],
  after: [List<Int>],
  slot_of: [Int],
  shift: Shift,
) -> Bool {
  after.size == before.size and every occupant in 0..after.size {
    row_was_shifted(before[occupant], after[occupant], slot_of, shift, occupant)
  }
}

// Whether the savings of one occupant were worked out again in the first rows, and no others
// changed.
spec fn was_refreshed(
  problem: Problem,
  slot_of: [Int],
  before: [List<Int>],
  after: [List<Int>],
  moved: Int,
  rows: Int,
) -> Bool {
  is_triangle(problem, before) and is_triangle(problem, after) and every occupant in 0..after.size {
    every item in 0..after[occupant].size {
      if occupant < rows and (item == moved or occupant == moved) {
        after[occupant][item] == predicted_saving(problem, slot_of, item, occupant)
      } else {
        after[occupant][item] == before[occupant][item]
      }
    }
  }
}

// None of an occupant's swaps with the first count items is permitted, accepted either way, and
// saves more.
spec fn SwapTable.none_saves_more(
  self,
  occupant: Int,
  count: Int,
  most: Int,
  accepts: fn(Swap) -> Bool,
) -> Bool {
  require 0 <= occupant < @savings.size, count <= @savings[occupant].size

  every item in 0..count {
    @savings[occupant][item] <= most
      or not @may_swap(item, occupant)
      or not @passes_either_way(item, occupant, accepts)
  }
}

spec fn SwapTable.passes_either_way(
  self,
  item: Int,
  occupant: Int,
  accepts: fn(Swap) -> Bool,
) -> Bool {
  require 0 <= occupant < @savings.size, 0 <= item < @savings[occupant].size

  saving = @savings[occupant][item]
  accepts(Swap { item, slot: @slot_of[occupant], saving })
    or (occupant < @problem.item_count
      and accepts(Swap { item: occupant, slot: @slot_of[item], saving }))
}

// A swap as the user sees it is an exchange of two occupants, and the table holds what that saves.
proof fn swap_is_exchange(table: SwapTable, item: Int, slot: Int) {
  require 0 <= item < table.problem.item_count, 0 <= slot < table.problem.slot_count

  spec problem = table.problem
  spec other = table.occupant_of[slot]
  spec before = table.slot_of[..problem.item_count]
  spec after = exchanged(table.slot_of, item, other)[..problem.item_count]
  claim after_swap(before, item, slot) == after
  claim if other == item {
    after == before
  } else {
    table.savings[max(item, other)][min(item, other)]
      == problem.true_cost(before) - problem.true_cost(after)
  }

  claim problem.is_valid(after) == table.may_swap(item, other)

  if other != item {
    pricing.prediction_is_exact(problem, table.slot_of, item, other)
    pricing.only_items_count(problem, table.slot_of)

    // The stand-ins don't count after the exchange either.
    pricing.only_items_count(problem, exchanged(table.slot_of, item, other))
    prove predicted_saving(problem, table.slot_of, item, other)
      == predicted_saving(problem, table.slot_of, other, item)
  }
}

proof fn shift_is_price_change(
  problem: Problem,
  slot_of: [Int],
  a: Int,
  b: Int,
  shift: Shift,
  occupant: Int,
  slot: Int,
) {
  require has_a_slot_for_each(problem, slot_of), is_shift_for(problem, slot_of, a, b, shift)
  require 0 <= a < problem.item_count, 0 <= b < slot_of.size, a != b
  require 0 <= occupant < slot_of.size, 0 <= slot < slot_of.size
  claim price(problem, exchanged(slot_of, a, b), occupant, slot)
    == price(problem, slot_of, occupant, slot) + price_change(shift, occupant, slot)

  pricing.swap_changes_price(problem, slot_of, a, b, occupant, slot)
}

proof fn shifted_prices_are_right(
  problem: Problem,
  slot_of: [Int],
  a: Int,
  b: Int,
  shift: Shift,
  before: [List<Int>],
  after: [List<Int>],
) {
  require has_a_slot_for_each(problem, slot_of), is_shift_for(problem, slot_of, a, b, shift)
  require 0 <= a < problem.item_count, 0 <= b < slot_of.size, a != b
  require prices_are_right(problem, slot_of, before), prices_were_shifted(before, after, shift)
  claim prices_are_right(problem, exchanged(slot_of, a, b), after)

  prove every item in 0..after.size {
    every slot in 0..after[item].size {
      after[item][slot] == price(problem, exchanged(slot_of, a, b), item, slot)
    }
  } by {
    shift_is_price_change(problem, slot_of, a, b, shift, item, slot)
  }
}

proof fn shift_is_saving_change(
  problem: Problem,
  slot_of: [Int],
  a: Int,
  b: Int,
  shift: Shift,
  item: Int,
  occupant: Int,
) {
  require has_a_slot_for_each(problem, slot_of), is_shift_for(problem, slot_of, a, b, shift)
  require 0 <= a < problem.item_count, 0 <= b < slot_of.size, a != b
  require 0 <= item < occupant < slot_of.size

  spec moved = exchanged(slot_of, a, b)
  claim if item != a and item != b and occupant != a and occupant != b {
    predicted_saving(problem, moved, item, occupant)
      == predicted_saving(problem, slot_of, item, occupant)
        + saving_change(shift, moved, item, occupant)
  }

  shift_is_price_change(problem, slot_of, a, b, shift, item, slot_of[item])
  shift_is_price_change(problem, slot_of, a, b, shift, item, slot_of[occupant])
  shift_is_price_change(problem, slot_of, a, b, shift, occupant, slot_of[item])
  shift_is_price_change(problem, slot_of, a, b, shift, occupant, slot_of[occupant])
}

// The shift puts right every saving but those of the two that moved.
proof fn shifted_savings_are_right(
  problem: Problem,
  slot_of: [Int],
  a: Int,
  b: Int,
  shift: Shift,
  before: [List<Int>],
  after: [List<Int>],
) {
  require has_a_slot_for_each(problem, slot_of), is_shift_for(problem, slot_of, a, b, shift)
  require 0 <= a < problem.item_count, 0 <= b < slot_of.size, a != b
  require savings_are_right(problem, slot_of, before),
    savings_were_shifted(before, after, exchanged(slot_of, a, b), shift)
  claim is_triangle(problem, after)
  claim every occupant in 0..after.size {
    every item in 0..after[occupant].size {
      item == a
        or item == b
        or occupant == a
        or occupant == b
        or after[occupant][item]
          == predicted_saving(problem, exchanged(slot_of, a, b), item, occupant)
    }
  } by {
    shift_is_saving_change(problem, slot_of, a, b, shift, item, occupant)
  }
}

spec fn is_within(number: Int, most: Int) -> Bool { -most <= number <= most }

// A price can have two products added to it without overflow.
spec fn can_add(price: Int, first: Int, second: Int) -> Bool {
  is_within(price, max_cost) and is_within(first, max_cost) and is_within(second, max_cost)
}

spec fn has_room_to_shift(prices: [List<Int>], shift: Shift) -> Bool {
  prices.size <= min(shift.sent.size, shift.received.size) and every item, row in prices {
    row.size == shift.outward.size and row.size == shift.inward.size and every slot, price in row {
      can_add(
        price,
        shift.sent[item] * shift.outward[slot],
        shift.received[item] * shift.inward[slot],
      )
    }
  }
}

// A saving can be corrected without overflow.
spec fn can_correct(saving: Int, shift: Shift, slot_of: [Int], a: Int, b: Int) -> Bool {
  (here, there) = (entry(slot_of, a), entry(slot_of, b))
  sent = entry(shift.sent, a) - entry(shift.sent, b)
  received = entry(shift.received, a) - entry(shift.received, b)
  outward = entry(shift.outward, here) - entry(shift.outward, there)
  inward = entry(shift.inward, here) - entry(shift.inward, there)
  is_within(sent, max_cost)
    and is_within(received, max_cost)
    and is_within(outward, 2 * max_cost)
    and is_within(inward, 2 * max_cost)
    and is_within(sent * outward, 2 * max_cost)
    and is_within(received * inward, 2 * max_cost)
    and is_within(saving + sent * outward + received * inward, 4 * max_cost)
}

spec fn has_room_to_correct(savings: [List<Int>], slot_of: [Int], shift: Shift) -> Bool {
  savings.size == slot_of.size
    and slot_of.size <= min(shift.sent.size, shift.received.size)
    and (every occupant, row in savings {
      every stand_in in row.size..occupant {
        shift.sent[stand_in] == 0 and shift.received[stand_in] == 0
      }
    })
    and (every slot in slot_of { 0 <= slot < min(shift.outward.size, shift.inward.size) })
    and every occupant, row in savings {
      every item, saving in row { can_correct(saving, shift, slot_of, item, occupant) }
    }
}

proof fn product_is_bounded(a: Int, b: Int, most_a: Int, most_b: Int) {
  require is_within(a, most_a), is_within(b, most_b)
  claim is_within(a * b, most_a * most_b)
}

proof fn prices_can_shift(
  problem: Problem,
  slot_of: [Int],
  a: Int,
  b: Int,
  shift: Shift,
  prices: [List<Int>],
) {
  require has_a_slot_for_each(problem, slot_of), is_shift_for(problem, slot_of, a, b, shift)
  require prices_are_right(problem, slot_of, prices)
  claim has_room_to_shift(prices, shift)

  cost_bounds.keeps_limits(problem)
  prove every item in 0..problem.item_count, slot in 0..problem.slot_count {
    can_add(
      prices[item][slot],
      shift.sent[item] * shift.outward[slot],
      shift.received[item] * shift.inward[slot],
    )
  } by {
    spec reach = cost_bounds.reach(problem)
    cost_bounds.price_is_bounded(problem, slot_of, item, slot, problem.item_count)
    cost_bounds.products_are_bounded(problem, item, a, 0)
    cost_bounds.products_are_bounded(problem, item, b, 0)
    cost_bounds.products_are_bounded(problem, a, item, 0)
    cost_bounds.products_are_bounded(problem, b, item, 0)
    spec most_sent = max(traffic_between(problem, item, a), traffic_between(problem, item, b))
    spec most_received = max(traffic_between(problem, a, item), traffic_between(problem, b, item))
    product_is_bounded(shift.sent[item], shift.outward[slot], most_sent, reach)
    product_is_bounded(shift.received[item], shift.inward[slot], most_received, reach)
  }
}

// The pair that swapped is corrected by up to four times the largest cost, but only if its own
// traffic saved nothing.
proof fn own_traffic_offsets_correction(
  sent: Int,
  received: Int,
  there: Int,
  back: Int,
  together: Int,
  reach: Int,
) {
  require sent >= 0,
    received >= 0,
    0 <= there <= reach,
    0 <= back <= reach,
    0 <= together <= 2 * reach

  spec both = sent + received
  claim is_within(
    (sent - received) * (there - back) + 2 * both * (there + back - together),
    4 * both * reach,
  )
}

proof fn saving_can_shift(
  problem: Problem,
  slot_of: [Int],
  a: Int,
  b: Int,
  shift: Shift,
  item: Int,
  other: Int,
) {
  require has_a_slot_for_each(problem, slot_of), is_shift_for(problem, slot_of, a, b, shift)
  require 0 <= a < problem.item_count, 0 <= b < slot_of.size, a != b
  require 0 <= item < problem.item_count, item < other < slot_of.size

  spec after = exchanged(slot_of, a, b)
  spec saving = predicted_saving(problem, slot_of, item, other)
  claim can_correct(saving, shift, after, item, other)

  spec reach = cost_bounds.reach(problem)
  spec sent = shift.sent[item] - shift.sent[other]
  spec received = shift.received[item] - shift.received[other]
  spec outward = shift.outward[after[item]] - shift.outward[after[other]]
  spec inward = shift.inward[after[item]] - shift.inward[after[other]]
  cost_bounds.keeps_limits(problem)
  cost_bounds.nearby_traffic_is_bounded(problem, a, b, item, other)
  prove reach <= max_cost and is_within(outward, 2 * reach) and is_within(inward, 2 * reach)
  product_is_bounded(sent, outward, max(sent, -sent), 2 * reach)
  product_is_bounded(received, inward, max(received, -received), 2 * reach)
  if (item == a or item == b) and (other == a or other == b) {
    spec (here, there) = (slot_of[item], slot_of[other])
    spec both = cost_bounds.between(problem, item, other)
    spec together = distance(problem, here, here) + distance(problem, there, there)
    spec detour = distance(problem, here, there) + distance(problem, there, here) - together
    prove max(sent, -sent) == both and max(received, -received) == both
    prove sent * outward == both * detour and received * inward == both * detour
    cost_bounds.rest_of_saving_is_bounded(problem, slot_of, item, other)
    own_traffic_offsets_correction(
      traffic_between(problem, item, other),
      traffic_between(problem, other, item),
      distance(problem, here, there),
      distance(problem, there, here),
      together,
      reach,
    )
  } else {
    spec nearby = cost_bounds.between(problem, a, item)
      + cost_bounds.between(problem, a, other)
      + cost_bounds.between(problem, b, item)
      + cost_bounds.between(problem, b, other)
    spec moved = max(sent, -sent) + max(received, -received)
    prove moved <= moved * reach <= nearby * reach
    pricing.prediction_is_exact(problem, slot_of, item, other)
    cost_bounds.cost_is_bounded(problem, slot_of)
    cost_bounds.cost_is_bounded(problem, exchanged(slot_of, item, other))
  }
}

proof fn savings_can_shift(
  problem: Problem,
  slot_of: [Int],
  a: Int,
  b: Int,
  shift: Shift,
  savings: [List<Int>],
) {
  require has_a_slot_for_each(problem, slot_of), is_shift_for(problem, slot_of, a, b, shift)
  require 0 <= a < problem.item_count, 0 <= b < slot_of.size, a != b
  require savings_are_right(problem, slot_of, savings)
  claim has_room_to_correct(savings, exchanged(slot_of, a, b), shift)

  prove every occupant, row in savings {
    every item, saving in row {
      can_correct(saving, shift, exchanged(slot_of, a, b), item, occupant)
    }
  } by {
    saving_can_shift(problem, slot_of, a, b, shift, item, occupant)
  }
}

// Of the first count items, only the two that swap can leave home or come back.
pub proof fn swap_moves_two(
  problem: Problem,
  slots: [Int],
  item: Int,
  slot: Int,
  other: Int,
  count: Int,
) {
  require 0 <= item < slots.size, 0 <= count <= slots.size
  require every each, there in slots { (there == slot) == (each == other) }

  spec homes = problem.start
  spec after = after_swap(slots, item, slot)
  claim range_list(0, count).count(each => entry(after, each) != entry(homes, each))
      - range_list(0, count).count(each => entry(slots, each) != entry(homes, each))
    == (if item < count {
      Int(entry(homes, item) == slots[item]) - Int(entry(homes, item) == slot)
    } else {
      0
    })
      + if 0 <= other < count {
        Int(entry(homes, other) == slot) - Int(entry(homes, other) == slots[item])
      } else {
        0
      }

  if count > 0 { swap_moves_two(problem, slots, item, slot, other, count - 1) }
}
