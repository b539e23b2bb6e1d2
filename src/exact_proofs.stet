// Why the exact search only drops branches that can't beat the best. Nothing here is compiled.
part of exact

// The list has, once each, the numbers below count that pass a test.
spec fn lists_all(list: [Int], count: Int, passes: fn(Int) -> Bool) -> Bool {
  list.all_distinct(number => number)
    and (every number in list { 0 <= number < count and passes(number) })
    and every number in 0..count { not passes(number) or list.has(number) }
}

spec fn Branch.is_right(self, problem: Problem) -> Bool {
  completions.is_valid_so_far(problem, @placed)
    and lists_all(@items, problem.item_count, item => entry(@placed, item) == unplaced)
    and lists_all(@slots, problem.slot_count, slot => not @placed.has(slot))
    and @items.size <= @slots.size
    and has_spent(problem, @placed, @items, @cost)
    and has_prices(problem, @placed, @items, @slots, @prices, @items.size, 0)
}

// The prices are right, and end at a row and a column.
spec fn has_prices(
  problem: Problem,
  placed: [Int],
  items: [Int],
  slots: [Int],
  prices: [Int],
  rows: Int,
  columns: Int,
) -> Bool {
  prices.size == rows * slots.size + columns and every row, item in items {
    every column, slot in slots {
      if row < rows or (row == rows and column < columns) {
        cost_at(prices, slots.size, row, column)
          == placed_price(problem, placed, item, slot, problem.item_count)
      }
    }
  }
}

spec fn are_orders(matrix: [List<Int>], orders: [List<Int>], is_rising: Bool) -> Bool {
  orders.size == matrix.size and every row, order in orders {
    lists_all(order, matrix.size, column => column != row)
      and is_in_order(matrix[row], order, is_rising)
  }
}

// What stays true for the whole search.
spec fn Search.is_set_up(self) -> Bool {
  are_orders(@problem.traffic, @partners, false)
    and are_orders(@problem.distances, @neighbors, true)
    and twins.are_sound(@problem, @earlier_twins)
    and @slot_of.size == @problem.item_count
    and @is_placed.size == @problem.item_count
    and @is_taken.size == @problem.slot_count
}

// The search has placed just what the branch has.
spec fn Search.is_at(self, branch: Branch) -> Bool {
  @is_set_up()
    and branch.is_right(@problem)
    and twins.fills_in_order(@earlier_twins, branch.placed)
    and (every item, slot in branch.placed { @is_placed[item] == (slot != unplaced) })
    and (every slot, is_taken in @is_taken { is_taken == branch.placed.has(slot) })
    and agrees(@slot_of, branch.placed)
}

spec fn agrees(slot_of: [Int], placed: [Int]) -> Bool {
  every item, slot in placed { slot == unplaced or entry(slot_of, item) == slot }
}

spec fn unused(order: [Int], is_used: [Bool]) -> [Int] {
  order.filter(column => 0 <= column < is_used.size and not is_used[column])
}

// What's left of an order is still in order, and is all the others that are left.
proof fn unused_are_in_order(
  numbers: [Int],
  order: [Int],
  is_rising: Bool,
  is_used: [Bool],
  left: [Int],
  at: Int,
) {
  require lists_all(left, is_used.size, number => not (is_used.get(number) else true)),
    0 <= at < left.size
  require lists_all(order, is_used.size, number => number != left[at]),
    is_in_order(numbers, order, is_rising)
  claim is_in_order(numbers, unused(order, is_used), is_rising)
  claim lists_all(
    unused(order, is_used),
    is_used.size,
    number => number != left[at] and left.has(number),
  )
  claim unused(order, is_used).size == left.size - 1

  rearranging.same_members_add_up(unused(order, is_used), left.without(at), _ => 0)
}

// The least that an item's traffic to the other unplaced items could cost, if it's in a slot.
spec fn Search.least_sent(self, item: Int, slot: Int, count: Int) -> Int {
  require @is_set_up(), 0 <= item < @problem.item_count, 0 <= slot < @problem.slot_count

  (partners, nearest) = (unused(@partners[item], @is_placed), unused(@neighbors[slot], @is_taken))
  paired(@problem.traffic[item], partners, @problem.distances[slot], nearest, count)
}

spec fn Search.true_estimate(self, branch: Branch, row: Int, column: Int) -> Int {
  require @is_at(branch), 0 <= row < branch.items.size, 0 <= column < branch.slots.size

  (item, slot) = (branch.items[row], branch.slots[column])
  if not @problem.is_permitted[item][slot] { return assignment.forbidden }
  cost_at(branch.prices, branch.slots.size, row, column)
    + @least_sent(item, slot, branch.items.size - 1)
}

spec fn Search.are_estimates(self, branch: Branch, estimates: [Int]) -> Bool {
  @is_at(branch)
    and (every estimate in estimates { estimate >= 0 })
    and every row in 0..branch.items.size, column in 0..branch.slots.size {
      cost_at(estimates, branch.slots.size, row, column) == @true_estimate(branch, row, column)
    }
}

proof fn pairing_is_sent(problem: Problem, slots: [Int], item: Int, partners: [Int], count: Int) {
  require problem.is_valid(slots),
    0 <= item < slots.size,
    0 <= count <= partners.size,
    not partners.has(item)
  claim paired(
    problem.traffic[item],
    partners,
    problem.distances[slots[item]],
    partners.map(other => entry(slots, other)),
    count,
  ) == partners[..count].sum(other => sent_to(problem, slots, item, other))

  if count > 0 { pairing_is_sent(problem, slots, item, partners, count - 1) }
}

proof fn estimate_is_no_more_than_share(
  state: Search,
  branch: Branch,
  slots: [Int],
  row: Int,
  column: Int,
) {
  spec problem = state.problem

  require state.is_at(branch), completes(problem, branch.placed, slots)
  require 0 <= row < branch.items.size, 0 <= column < branch.slots.size
  require slots[branch.items[row]] == branch.slots[column]

  claim state.true_estimate(branch, row, column)
    <= share(problem, branch.placed, branch.items, slots, branch.items[row])

  spec item = branch.items[row]
  spec slot = branch.slots[column]
  spec partners = unused(state.partners[item], state.is_placed)
  spec nearest = unused(state.neighbors[slot], state.is_taken)
  spec chosen = partners.map(other => entry(slots, other))
  unused_are_in_order(
    problem.traffic[item],
    state.partners[item],
    false,
    state.is_placed,
    branch.items,
    row,
  )
  unused_are_in_order(
    problem.distances[slot],
    state.neighbors[slot],
    true,
    state.is_taken,
    branch.slots,
    column,
  )

  rearranging.nearest_cost_least(
    problem.traffic[item],
    partners,
    problem.distances[slot],
    nearest,
    chosen,
  )
  pairing_is_sent(problem, slots, item, partners, partners.size)
  rearranging.same_members_add_up(
    partners,
    branch.items.without(row),
    other => sent_to(problem, slots, item, other),
  )
  sum_without(branch.items, row, other => sent_to(problem, slots, item, other))
}

// The column of each unplaced item's slot.
spec fn Branch.columns_in(self, slots: [Int]) -> [Int] {
  @items.map(item => @slots.find(entry(slots, item)) else -1)
}

spec fn Branch.has_columns(self, slots: [Int], chosen: [Int]) -> Bool {
  chosen.size == @items.size and every row, column in chosen {
    0 <= column < @slots.size and @slots[column] == entry(slots, @items[row])
  }
}

proof fn estimates_add_up_to_less(
  state: Search,
  branch: Branch,
  estimates: [Int],
  slots: [Int],
  chosen: [Int],
  count: Int,
) {
  spec width = branch.slots.size

  require state.are_estimates(branch, estimates), completes(state.problem, branch.placed, slots)
  require branch.has_columns(slots, chosen), 0 <= count <= chosen.size

  spec total = assignment.total_of(estimates, width, chosen, count)
  claim 0
    <= total
    <= branch.items[..count].sum(
      item => share(state.problem, branch.placed, branch.items, slots, item)
    )
  claim every row in 0..count { cost_at(estimates, width, row, chosen[row]) <= total }

  if count > 0 {
    estimates_add_up_to_less(state, branch, estimates, slots, chosen, count - 1)
    estimate_is_no_more_than_share(state, branch, slots, count - 1, chosen[count - 1])
  }
}

// Each completion is an assignment, and costs no less than its estimates.
proof fn completion_is_assignment(
  state: Search,
  branch: Branch,
  estimates: [Int],
  each: Placement,
) {
  require state.are_estimates(branch, estimates),
    completes(state.problem, branch.placed, each.slots)

  spec chosen = branch.columns_in(each.slots)
  claim branch.has_columns(each.slots, chosen)
  claim assignment.is_assignment(estimates, branch.items.size, branch.slots.size, chosen)
  claim branch.cost + assignment.total_of(estimates, branch.slots.size, chosen, chosen.size)
    <= state.problem.true_cost(each.slots)

  prove every item in branch.items { branch.slots.has(each.slots[item]) }

  estimates_add_up_to_less(state, branch, estimates, each.slots, chosen, chosen.size)
  cost_bounds.cost_is_bounded(state.problem, each.slots)
  prove branch.cost + assignment.total_of(estimates, branch.slots.size, chosen, chosen.size)
    <= state.problem.true_cost(each.slots)
}

proof fn total_bounds_branch(state: Search, branch: Branch, estimates: [Int], limit: Int) {
  require state.are_estimates(branch, estimates)
  require assignment.none_costs_less(estimates, branch.items.size, branch.slots.size, limit)
  claim costs_at_least(state.problem, branch.placed, branch.cost + limit)

  prove every each: Placement {
    if completes(state.problem, branch.placed, each.slots) {
      state.problem.true_cost(each.slots) >= branch.cost + limit
    }
  } by {
    completion_is_assignment(state, branch, estimates, each)
  }
}

// No completion that has a row's item in a column's slot costs less than this.
spec fn Branch.cell_costs_at_least(
  self,
  problem: Problem,
  row: Int,
  column: Int,
  cost: Int,
) -> Bool {
  item = entry(@items, row)
  0 <= item < @placed.size
    and costs_at_least(problem, @placed.with_item_at(item, entry(@slots, column)), cost)
}

spec fn Branch.least_with(self, estimates: [Int], bound: Bound, row: Int, column: Int) -> Int {
  bound.least_with(row, column, cost_at(estimates, @slots.size, row, column))
}

proof fn prices_bound_cell(
  state: Search,
  branch: Branch,
  estimates: [Int],
  bound: Bound,
  row: Int,
  column: Int,
) {
  require state.are_estimates(branch, estimates),
    bound.is_right(estimates, branch.items.size, branch.slots.size)
  require 0 <= row < branch.items.size, 0 <= column < branch.slots.size

  spec least = branch.cost + branch.least_with(estimates, bound, row, column)
  claim branch.cell_costs_at_least(state.problem, row, column, least)

  spec placed = branch.placed.with_item_at(branch.items[row], branch.slots[column])
  prove every each: Placement {
    if completes(state.problem, placed, each.slots) { state.problem.true_cost(each.slots) >= least }
  } by {
    completion_is_assignment(state, branch, estimates, each)
    spec chosen = branch.columns_in(each.slots)
    prove chosen[row] == column
    assignment.cell_bounds_assignment(bound, estimates, branch.slots.size, chosen, row)
  }
}

spec fn Search.waits_for_twin(self, slot: Int) -> Bool {
  0 <= slot < @earlier_twins.size
    and @earlier_twins[slot] is some(twin)
    and 0 <= twin < @is_taken.size
    and not @is_taken[twin]
}

// The choices are the columns before end that could give a new best, and don't wait for a twin.
spec fn Search.are_choices(
  self,
  branch: Branch,
  estimates: [Int],
  bound: Bound,
  row: Int,
  choices: [Choice],
  end: Int,
) -> Bool {
  (every choice in choices {
    0 <= choice.column < end
      and not @waits_for_twin(entry(branch.slots, choice.column))
      and choice.least_cost == branch.least_with(estimates, bound, row, choice.column)
  })
    and every column in 0..end {
      @waits_for_twin(entry(branch.slots, column))
        or branch.cost + branch.least_with(estimates, bound, row, column) >= @outcome.best.cost
        or any choice in choices { choice.column == column }
    }
}

// A slot that waits for its twin is covered by that one.
proof fn slot_is_covered(state: Search, branch: Branch, row: Int, slot: Int, cost: Int) {
  require state.is_at(branch), 0 <= row < branch.items.size, branch.slots.has(slot)
  require every column, each in branch.slots {
    state.waits_for_twin(each) or branch.cell_costs_at_least(state.problem, row, column, cost)
  }

  decreases slot
  claim costs_at_least(state.problem, branch.placed.with_item_at(branch.items[row], slot), cost)

  if state.waits_for_twin(slot) and state.earlier_twins[slot] is some(twin) {
    slot_is_covered(state, branch, row, twin, cost)
    twins.twin_is_as_good(
      state.problem,
      state.earlier_twins,
      branch.placed,
      branch.items[row],
      slot,
      twin,
      cost,
    )
  }
}

// If no choice beats a cost, then nothing in the branch does.
proof fn choices_cover_branch(
  state: Search,
  branch: Branch,
  estimates: [Int],
  bound: Bound,
  row: Int,
  choices: [Choice],
  cost: Int,
) {
  spec problem = state.problem

  require state.are_estimates(branch, estimates),
    bound.is_right(estimates, branch.items.size, branch.slots.size)
  require 0 <= row < branch.items.size, cost <= state.outcome.best.cost
  require state.are_choices(branch, estimates, bound, row, choices, branch.slots.size)
  require every choice in choices {
    branch.cost + choice.least_cost >= cost
      or branch.cell_costs_at_least(problem, row, choice.column, cost)
  }

  claim costs_at_least(problem, branch.placed, cost)

  prove every column, slot in branch.slots {
    state.waits_for_twin(slot) or branch.cell_costs_at_least(problem, row, column, cost)
  } by {
    prices_bound_cell(state, branch, estimates, bound, row, column)
  }

  spec item = branch.items[row]
  prove every each: Placement {
    if completes(problem, branch.placed, each.slots) { problem.true_cost(each.slots) >= cost }
  } by {
    slot_is_covered(state, branch, row, each.slots[item], cost)
  }
}

// The estimates are done up to a row and a column, and the rest are still the prices.
spec fn Search.has_estimated(
  self,
  branch: Branch,
  estimates: [Int],
  rows: Int,
  columns: Int,
) -> Bool {
  width = branch.slots.size
  @is_at(branch)
    and estimates.size == branch.prices.size
    and (every estimate in estimates { estimate >= 0 })
    and every row in 0..branch.items.size, column in 0..width {
      cost_at(estimates, width, row, column)
        == if row < rows or (row == rows and column < columns) {
          @true_estimate(branch, row, column)
        } else {
          cost_at(branch.prices, width, row, column)
        }
    }
}

spec fn has_unused_cells(
  matrix: [List<Int>],
  orders: [List<Int>],
  rows: [Int],
  is_used: [Bool],
  count: Int,
  cells: [Int],
) -> Bool {
  cells.size == rows.size * count and every at, row in rows {
    0 <= row < min(matrix.size, orders.size) and every rank in 0..count {
      cost_at(cells, count, at, rank)
        == entry(matrix[row], entry(unused(orders[row], is_used), rank))
    }
  }
}

spec fn dot_of(xs: [Int], ys: [Int], count: Int) -> Int {
  if count <= 0 {
    0
  } else {
    dot_of(xs, ys, count - 1) + entry(xs, count - 1) * entry(ys, count - 1)
  }
}

proof fn dot_is_pairing(
  amounts: [Int],
  partners: [Int],
  xs: [Int],
  lengths: [Int],
  slots: [Int],
  ys: [Int],
  count: Int,
) {
  require every at in 0..count { entry(xs, at) == entry(amounts, entry(partners, at)) }
  require every at in 0..count { entry(ys, at) == entry(lengths, entry(slots, at)) }
  claim dot_of(xs, ys, count) == paired(amounts, partners, lengths, slots, count)

  if count > 0 {
    dot_is_pairing(amounts, partners, xs, lengths, slots, ys, count - 1)
  }
}
