// Branch and bound. It places one item at a time, and drops each partial placement that can't beat
// the best so far, by the bound of Gilmore and Lawler.
part exact_proofs, limited_exact, limited_exact_proofs

import ./assignment { Bound, cost_at }
import ./candidate { Candidate }
import ./completions {
  Placement, completes, costs_at_least, has_spent, placed_price, sent_to, share, unplaced,
}
import ./cost_bounds
import ./levels { Route }
import ./problem { Problem, entry, has_no_negatives }
import ./rearranging { is_in_order, paired }
import ./survey { Survey }
import ./twins { Twins }

// If the search is complete, no valid placement costs less than best.
pub data Outcome { best: Candidate, is_complete: Bool }

pub spec fn is_cheapest(problem: Problem, cost: Int) -> Bool {
  every each: Placement {
    if problem.is_valid(each.slots) { problem.true_cost(each.slots) >= cost }
  }
}

// A partial placement.
type Branch {
  items: List<Int>,  // Those that are still to be placed.
  slots: List<Int>,  // Those that are still empty.
  cost: Int,         // Of the items that have been placed.
  // What each of the items would add to that cost in each of the slots, one item after another.
  prices: List<Int>,
  route: Route?,                 // None if the problem can't be surveyed.
  placed: ProofOnly<List<Int>>,  // Each item's slot, if it has one.
}
  claim @cost >= 0 and every price in @prices { price >= 0 }

type Search {
  problem: read Problem,
  partners: List<List<Int>>,   // For each item, the others, from the one it sends most to.
  neighbors: List<List<Int>>,  // For each slot, the others, from the nearest.
  earlier_twins: List<Int?>,
  slot_of: List<Int>,  // Only meaningful for the items that have been placed.
  is_placed: List<Bool>,
  is_taken: List<Bool>,
  survey: Survey?,
  branches_left: Size,
  outcome: Outcome,
}

// Looks for the cheapest placement, if it's cheaper than best, in at most max_branches branches.
pub fn search(problem: Problem, take best: Candidate, max_branches: Size) -> Outcome {
  proved require best.is_right(problem)
  claim result.best.keeps_or_beats(problem, (old best).slots)

  // What a survey rules out is only tested.
  claim if result.is_complete and not survey.suits(problem) {
    is_cheapest(problem, result.best.cost)
  }

  if max_branches == 0 { return Outcome { best, is_complete: false } }
  proof pigeonhole_in_range(best.slots, slot => slot, 0, problem.slot_count)
  var state = Search(problem, Twins(problem).earlier(), best, max_branches)
  state.explore(root(problem, if state.survey is none { none } else { Route {} }))
  take state.outcome
}

// Whether a survey alone shows that the search would be complete, and would find nothing cheaper.
pub fn confirms(problem: Problem, take best: Candidate, max_branches: Size) -> Bool {
  proved require problem.item_count <= problem.slot_count

  if max_branches == 0 { return false }
  var state = Search(problem, Twins(problem).earlier(), best, max_branches - 1)
  branch = root(problem, Route {})
  estimates = state.estimates(branch)
  allowance = state.allowance(branch)
  bound = assignment.least_total(estimates, problem.item_count, problem.slot_count, allowance)
    else return true
  (row, choices) = state.fewest_choices(branch, estimates, bound)
  state.skips(branch, row, choices)
}

fn Search.new(
  problem: Problem,
  take earlier_twins: List<Int?>,
  take best: Candidate,
  max_branches: Size,
) -> Search {
  proved require twins.are_sound(problem, earlier_twins)
  claim result.earlier_twins == old earlier_twins
  claim identical(result.problem, problem) and result.is_set_up()
  claim not result.is_placed.has(true) and not result.is_taken.has(true)
  claim identical(result.outcome.best, old best)
    and (survey.suits(problem) or result.survey is none)

  Search {
    problem,
    partners: others_in_order(problem.traffic, is_rising: false),
    neighbors: others_in_order(problem.distances, is_rising: true),
    survey: Survey.try_new(problem, earlier_twins, best.cost),
    earlier_twins,
    slot_of: List.filled(problem.item_count, 0),
    is_placed: List.filled(problem.item_count, false),
    is_taken: List.filled(problem.slot_count, false),
    branches_left: max_branches,
    outcome: Outcome { best, is_complete: true },
  }
}

// For each row, the columns other than its own, in order of their cells.
fn others_in_order(matrix: [List<Int>], is_rising: Bool) -> List<List<Int>> {
  proved require every row in matrix { row.size == matrix.size }, has_no_negatives(matrix)
  claim are_orders(matrix, result, is_rising)

  List.filled_by(matrix.size, row => order_of(matrix[row], row, matrix.size, is_rising))
}

fn order_of(cells: [Int], own: Int, count: Size, is_rising: Bool) -> List<Int> {
  proved require cells.size == count, every number in cells { number >= 0 }
  claim lists_all(result, count, column => column != own) and is_in_order(cells, result, is_rising)

  var others = List.filled_by(count, column => column)
  _ = others.remove(own)

  others.sort_by_int(column => if is_rising { cells[column] } else { -cells[column] })
  others
}

fn root(problem: Problem, route: Route?) -> Branch {
  proved require problem.item_count <= problem.slot_count
  claim result.is_right(problem) and identical(result.route, route)
  claim every slot in result.placed { slot == unplaced }
  claim result.items == range_list(0, problem.item_count)

  items = List.filled_by(problem.item_count, item => item)
  slots = List.filled_by(problem.slot_count, slot => slot)
  spec placed = items.map(_ => unplaced)
  proof cost_bounds.keeps_limits(problem)
  var prices = List<Int>()
  for item in 0..problem.item_count {
    for slot in 0..problem.slot_count {
      invariant has_prices(problem, placed, items, slots, prices, item, slot)

      proof completions.first_price_is_alone(problem, placed, item, slot, problem.item_count)
      prices.push(problem.cost_alone(item, slot))
    }
  }

  prove every each: Placement {
    completions.remaining_cost(problem, placed, items, each.slots) == problem.true_cost(each.slots)
  } by {
    completions.everything_remains(problem, placed, each.slots)
  }

  Branch { items, slots, cost: 0, prices, route, placed: proof_only(placed) }
}

// allow(may-not-terminate): each call places one more item.
fn Search.explore(edit self, branch: Branch) {
  spec start = old @outcome.best.slots
  proved require @outcome.best.is_right(@problem)
  claim identical(@problem, old @problem) and @outcome.best.keeps_or_beats(@problem, start)
  proved require @is_at(branch)
  claim @outcome.best.slots == start or completes(@problem, branch.placed, @outcome.best.slots)
  claim @is_placed == old @is_placed
    and @is_taken == old @is_taken
    and agrees(@slot_of, branch.placed)
  claim if @outcome.is_complete and branch.route is none {
    old @outcome.is_complete and costs_at_least(@problem, branch.placed, @outcome.best.cost)
  }

  if @branches_left == 0 {
    @outcome.is_complete = false
    return
  }

  @branches_left -= 1
  estimates = @estimates(branch)
  width = branch.slots.size
  bound = assignment.least_total(estimates, branch.items.size, width, @allowance(branch)) else {
    proof total_bounds_branch(self, branch, estimates, @outcome.best.cost - branch.cost)
    return
  }

  if branch.items.is_empty() {
    spec found = Placement { slots: @slot_of }
    prove completes(@problem, branch.placed, found.slots)
      and @problem.true_cost(found.slots) == branch.cost
    prove every each: Placement {
      not completes(@problem, branch.placed, each.slots) or each.slots == @slot_of
    }

    // Without this, the proof that the new best is cheaper is slow.
    prove branch.cost < @problem.true_cost(start)
    @outcome.best = Candidate { slots: @slot_of, cost: branch.cost }
    return
  }

  (row, choices) = @fewest_choices(branch, estimates, bound)
  spec entered = self
  is_root = branch.items.size == @problem.item_count
  if is_root and @skips(branch, row, choices) { return }
  item = branch.items[row]
  @is_placed[item] = true
  for at, choice in choices {
    invariant @outcome.best.keeps_or_beats(@problem, start)
      and @outcome.best.cost <= entered.outcome.best.cost
    invariant @outcome.best.slots == start
      or completes(@problem, branch.placed, @outcome.best.slots)
    invariant @is_placed == (old @is_placed).with_item_at(item, true) and @is_taken == old @is_taken
    invariant if @outcome.is_complete and branch.route is none {
      old @outcome.is_complete and every done in 0..at {
        branch.cell_costs_at_least(@problem, row, choices[done].column, @outcome.best.cost)
      }
    }

    if choice.least_cost >= @allowance(branch) or not @outcome.is_complete { break }
    if @skips(branch, row, [choice]) { continue }
    slot = branch.slots[choice.column]
    @slot_of[item] = slot
    @is_taken[slot] = true
    child = branch.after(@problem, row, choice.column)

    // The slot was empty, and any earlier twin of it wasn't. Without these, the proof is slow.
    prove every each, is_taken in @is_taken { is_taken == child.placed.has(each) }
    prove twins.fills_in_order(@earlier_twins, child.placed)
    @explore(child)
    @is_taken[slot] = false
  }

  @is_placed[item] = false
  proof if @outcome.is_complete and branch.route is none {
    choices_cover_branch(entered, branch, estimates, bound, row, choices, @outcome.best.cost)
  }
}

// Counts off the branches below some choices, if a survey shows that none of them is cheaper and
// that they wouldn't use up the search. Otherwise their order matters, and they have to be
// explored.
fn Search.skips(edit self, branch: Branch, row: Int, choices: [Choice]) -> Bool {
  if branch.items.size < survey.min_items { return false }
  route = branch.route else return false
  edit surveyor = @survey else return false
  routes = choices.map(choice => route.then(row, choice.column))
  count = surveyor.count(routes, @outcome.best.cost, @branches_left) else return false
  @branches_left -= count
  true
}

// The items that are left have to add less than this to give a new best.
fn Search.allowance(self, branch: Branch) -> Int { @outcome.best.cost - branch.cost }

// Adds to each price the least that the item's traffic to the other unplaced items could cost,
// which is when its heaviest traffic goes to the nearest empty slots.
fn Search.estimates(self, branch: Branch) -> List<Int> {
  proved require @is_at(branch)
  claim @are_estimates(branch, result)

  if branch.items.is_empty() { return [] }
  other_count = branch.items.size - 1
  prove every row, item in branch.items {
    unused(@partners[item], @is_placed).size >= other_count
  } by {
    unused_are_in_order(
      @problem.traffic[item],
      @partners[item],
      false,
      @is_placed,
      branch.items,
      row,
    )
  }

  prove every column, slot in branch.slots {
    unused(@neighbors[slot], @is_taken).size >= other_count
  } by {
    unused_are_in_order(
      @problem.distances[slot],
      @neighbors[slot],
      true,
      @is_taken,
      branch.slots,
      column,
    )
  }

  amounts = first_unused(@problem.traffic, @partners, branch.items, @is_placed, other_count)
  distances = first_unused(@problem.distances, @neighbors, branch.slots, @is_taken, other_count)
  var estimates = copy branch.prices
  for row, item in branch.items {
    for column, slot in branch.slots {
      invariant @has_estimated(branch, estimates, row, column)

      edit estimate = estimates[row * branch.slots.size + column]
      if @problem.is_permitted[item][slot] {
        (sent, lengths) = (amounts.chunk(row, other_count), distances.chunk(column, other_count))
        proof dot_is_pairing(
          @problem.traffic[item],
          unused(@partners[item], @is_placed),
          sent,
          @problem.distances[slot],
          unused(@neighbors[slot], @is_taken),
          lengths,
          other_count,
        )
        estimate += dot(sent, lengths)
      } else {
        estimate = assignment.forbidden
      }
    }
  }

  estimates
}

// For each of the rows in turn, the cells of the first count columns in its order that aren't used.
fn first_unused(
  matrix: [List<Int>],
  orders: [List<Int>],
  rows: [Int],
  is_used: [Bool],
  count: Int,
) -> List<Int> {
  proved require count >= 0, orders.size == matrix.size
  proved require every row in rows {
    0 <= row < orders.size and unused(orders[row], is_used).size >= count
  }

  claim has_unused_cells(matrix, orders, rows, is_used, count, result)
  claim if has_no_negatives(matrix) {
    every number in result { number >= 0 }
  }

  var cells = List<Int>()
  cells.reserve(rows.size * count)
  for row in rows {
    spec before = cells
    end = cells.size + count
    for seen, column in orders[row] {
      invariant cells.size <= end
      invariant cells
        == before + unused(orders[row][..seen], is_used).map(each => entry(matrix[row], each))

      if cells.size == end { break }
      if not is_used[column] { cells.push(matrix[row][column]) }
    }
  }

  cells
}

fn dot(xs: [Int], ys: [Int]) -> Int {
  require xs.size == ys.size
  claim result == dot_of(xs, ys, xs.size)
  claim if xs.all(x => x >= 0) and ys.all(y => y >= 0) { result >= 0 }

  var total = 0
  for at, x in xs { total += x * ys[at] }

  total
}

// A slot to try for an item, and the least that the unplaced items would then add to the cost.
data Choice { column: Int, least_cost: Int }

// Picks the item with the fewest slots that could give a new best, and lists those, likeliest
// first.
fn Search.fewest_choices(
  self,
  branch: Branch,
  estimates: [Int],
  bound: Bound,
) -> (Int, List<Choice>) {
  claim branch.items.is_empty()
    or (0 <= result.0 < branch.items.size
      and @are_choices(branch, estimates, bound, result.0, result.1, branch.slots.size))

  claim every j in 0..result.1.size {
    every i in 0..j { result.1[i].least_cost <= result.1[j].least_cost }
  }

  allowance = @allowance(branch)
  var best_row = 0, fewest = List<Choice>(), choices = List<Choice>()
  for row in 0..branch.items.size {
    invariant row == 0
      or (0 <= best_row < row
        and @are_choices(branch, estimates, bound, best_row, fewest, branch.slots.size))

    choices.clear()
    for column, estimate in estimates.chunk(row, branch.slots.size) {
      least_cost = bound.with_cell(row, column, estimate)
      if least_cost < allowance and not @has_empty_twin(branch.slots[column]) {
        choices.push(Choice { column, least_cost })
      }
    }

    if row == 0 or choices.size < fewest.size {
      best_row = row
      swap(edit fewest, edit choices)
    }
  }

  fewest.sort_by(choice => choice.least_cost)
  (best_row, fewest)
}

// Interchangeable slots are filled in order, since any other order would give the same costs.
fn Search.has_empty_twin(self, slot: Int) -> Bool {
  @earlier_twins[slot] is some(twin) and not @is_taken[twin]
}

// The branch in which one more item has been placed.
fn Branch.after(self, problem: Problem, placed_row: Int, taken_column: Int) -> Branch {
  proved require @is_right(problem), 0 <= placed_row < @items.size, 0 <= taken_column < @slots.size
  proved require problem.is_permitted[@items[placed_row]][@slots[taken_column]]
  claim result.is_right(problem) and (result.route is none) == (@route is none)
  claim result.placed == @placed.with_item_at(@items[placed_row], @slots[taken_column])
  claim result.items == @items.without(placed_row)

  (newest, taken) = (@items[placed_row], @slots[taken_column])
  (items, slots) = (without(@items, placed_row), without(@slots, taken_column))
  spec placed = @placed.with_item_at(newest, taken)
  proof cost_bounds.keeps_limits(problem)
  var prices = List<Int>()
  prices.reserve(@prices.size)
  for row, item in items {
    invariant has_prices(problem, placed, items, slots, prices, row, 0)

    sent = problem.traffic[item][newest]
    received = problem.traffic[newest][item]
    before = @prices.chunk(row + Int(row >= placed_row), @slots.size)
    for column, slot in slots {
      invariant has_prices(problem, placed, items, slots, prices, row, column)

      price = before[column + Int(column >= taken_column)]
      prove price == cost_at(
        @prices,
        @slots.size,
        row + Int(row >= placed_row),
        column + Int(column >= taken_column),
      )
      added = sent * problem.distances[slot][taken] + received * problem.distances[taken][slot]
      proof completions.placing_adds_a_link(
        problem, @placed, newest, taken, item, slot, problem.item_count,
      )
      prove price + added == placed_price(problem, placed, item, slot, problem.item_count)
      prices.push(price + added)
    }
  }

  cost = @cost + @prices[placed_row * @slots.size + taken_column]
  prove every each: Placement {
    if completes(problem, placed, each.slots) {
      problem.true_cost(each.slots)
        == cost + completions.remaining_cost(problem, placed, items, each.slots)
    }
  } by {
    prove completes(problem, @placed, each.slots)
    completions.placing_spends_price(problem, @placed, @items, placed_row, each.slots)
  }

  route = @route.map(route => route.then(placed_row, taken_column))
  Branch { items, slots, cost, prices, route, placed: proof_only(placed) }
}

fn without(numbers: [Int], at: Int) -> List<Int> {
  proved require 0 <= at < numbers.size
  claim result == numbers.without(at)

  var rest = copy numbers
  _ = rest.remove(at)
  rest
}
