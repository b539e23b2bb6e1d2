// Branch and bound. It places one item at a time, and drops each partial placement that can't beat
// the best so far, by the bound of Gilmore and Lawler.
import ./assignment { Bound }
import ./levels { Route }
import ./limits
import ./problem { Problem, has_no_negatives }
import ./survey { Survey }
import ./tabu { Candidate }
import ./twins

// If the search is complete, no valid placement costs less than best.
pub data Outcome { best: Candidate, is_complete: Bool }

// A partial placement.
type Branch {
  items: List<Int>,  // Those that are still to be placed.
  slots: List<Int>,  // Those that are still empty.
  cost: Int,         // Of the items that have been placed.
  // What each of the items would add to that cost in each of the slots, one item after another.
  prices: List<Int>,
  route: Route?,  // None if the problem can't be surveyed.
}
  claim every price in @prices { price >= 0 }

type Search {
  problem: read Problem,
  partners: List<List<Int>>,   // For each item, the others, from the one it sends most to.
  neighbors: List<List<Int>>,  // For each slot, the others, from the nearest.
  earlier_twins: List<Int?>,
  slot_of: List<Int>,  // Only meaningful for the items that have been placed.
  is_placed: List<Bool>,
  is_taken: List<Bool>,
  survey: Survey?,
  branches_left: Size,
  outcome: Outcome,
}

// Looks for the cheapest placement, if it's cheaper than best, in at most max_branches branches.
pub fn search(problem: Problem, take best: Candidate, max_branches: Size) -> Outcome {
  proved require problem.is_valid(best.slots), best.cost == problem.true_cost(best.slots)
  claim result.best.keeps_or_beats(problem, (old best).slots)

  if max_branches == 0 { return Outcome { best, is_complete: false } }
  var state = Search(problem, best, max_branches)
  state.explore(root(problem, if state.survey is none { none } else { Route {} }))
  take state.outcome
}

// Whether a survey alone shows that the search would be complete, and would find nothing cheaper.
pub fn confirms(problem: Problem, take best: Candidate, max_branches: Size) -> Bool {
  if max_branches == 0 { return false }
  var state = Search(problem, best, max_branches - 1)
  branch = root(problem, Route {})
  estimates = state.estimates(branch)
  allowance = state.allowance(branch)
  bound = assignment.least_total(estimates, problem.item_count, problem.slot_count, allowance)
    else return true
  (row, choices) = state.fewest_choices(branch, estimates, bound)
  state.skips(branch, row, choices)
}

fn Search.new(problem: Problem, take best: Candidate, max_branches: Size) -> Search {
  earlier_twins = twins.earlier_twins(problem)
  Search {
    problem,
    partners: others_in_order(problem.traffic, amount => -amount),
    neighbors: others_in_order(problem.distances, distance => distance),
    survey: Survey.try_new(problem, earlier_twins, best.cost),
    earlier_twins,
    slot_of: List.filled(problem.item_count, 0),
    is_placed: List.filled(problem.item_count, false),
    is_taken: List.filled(problem.slot_count, false),
    branches_left: max_branches,
    outcome: Outcome { best, is_complete: true },
  }
}

// For each row, the columns other than its own, in order of a key of their cells.
fn others_in_order(matrix: [List<Int>], key: fn(Int) -> Int) -> List<List<Int>> {
  List.filled_by(matrix.size, row => {
    var others = List.filled_by(matrix.size, column => column)
    _ = others.remove(row)
    others.sort_by_int(column => key(matrix[row][column]))
    others
  })
}

fn root(problem: Problem, route: Route?) -> Branch {
  proof limits.keeps_limits(problem)
  items = List.filled_by(problem.item_count, item => item)
  slots = List.filled_by(problem.slot_count, slot => slot)
  prices = items.flat_map(item => slots.map(slot => problem.cost_alone(item, slot)))
  Branch { items, slots, cost: 0, prices, route }
}

// allow(may-not-terminate): each call places one more item.
fn Search.explore(edit self, branch: Branch) {
  spec start = old @outcome.best.slots
  proved require @outcome.best.keeps_or_beats(@problem, @outcome.best.slots)
  claim identical(@problem, old @problem) and @outcome.best.keeps_or_beats(@problem, start)

  if @branches_left == 0 {
    @outcome.is_complete = false
    return
  }

  @branches_left -= 1
  estimates = @estimates(branch)
  width = branch.slots.size
  bound =
    assignment.least_total(estimates, branch.items.size, width, @allowance(branch)) else return
  if branch.items.is_empty() {
    cost = @problem.cost(@slot_of) catch e { panic("only permitted, empty slots are tried: {e}") }
    if cost >= @outcome.best.cost { panic("a placement that passes the bound is a new best") }
    @outcome.best = Candidate { slots: @slot_of, cost }
    return
  }

  (row, choices) = @fewest_choices(branch, estimates, bound)
  is_root = branch.items.size == @problem.item_count
  if is_root and @skips(branch, row, choices) { return }
  item = branch.items[row]
  @is_placed[item] = true
  for choice in choices {
    if choice.least_cost >= @allowance(branch) or not @outcome.is_complete { break }
    if @skips(branch, row, [choice]) { continue }
    slot = branch.slots[choice.column]
    @slot_of[item] = slot
    @is_taken[slot] = true
    @explore(branch.after(@problem, row, choice.column))
    @is_taken[slot] = false
  }

  @is_placed[item] = false
}

// Counts off the branches below some choices, if a survey shows that none of them is cheaper and
// that they wouldn't use up the search. Otherwise their order matters, and they have to be
// explored.
fn Search.skips(edit self, branch: Branch, row: Int, choices: [Choice]) -> Bool {
  if branch.items.size < survey.min_items { return false }
  route = branch.route else return false
  edit surveyor = @survey else return false
  routes = choices.map(choice => route.then(row, choice.column))
  count = surveyor.count(routes, @outcome.best.cost, @branches_left) else return false
  @branches_left -= count
  true
}

// The items that are left have to add less than this to give a new best.
fn Search.allowance(self, branch: Branch) -> Int { @outcome.best.cost - branch.cost }

// Adds to each price the least that the item's traffic to the other unplaced items could cost,
// which is when its heaviest traffic goes to the nearest empty slots.
fn Search.estimates(self, branch: Branch) -> List<Int> {
  claim every estimate in result { estimate >= 0 }

  if branch.items.is_empty() { return [] }
  proof limits.keeps_limits(@problem)
  other_count = branch.items.size - 1
  amounts = first_unused(@problem.traffic, @partners, branch.items, @is_placed, other_count)
  distances = first_unused(@problem.distances, @neighbors, branch.slots, @is_taken, other_count)
  var estimates = copy branch.prices
  for row, item in branch.items {
    for column, slot in branch.slots {
      edit estimate = estimates[row * branch.slots.size + column]
      if @problem.is_permitted[item][slot] {
        estimate += dot(amounts.chunk(row, other_count), distances.chunk(column, other_count))
      } else {
        estimate = assignment.forbidden
      }
    }
  }

  estimates
}

// For each of the rows in turn, the cells of the first count columns in its order that aren't used.
fn first_unused(
  matrix: [List<Int>],
  orders: [List<Int>],
  rows: [Int],
  is_used: [Bool],
  count: Int,
) -> List<Int> {
  claim if has_no_negatives(matrix) {
    every number in result { number >= 0 }
  }

  var cells = List<Int>()
  cells.reserve(rows.size * count)
  for row in rows {
    end = cells.size + count
    for column in orders[row] {
      if cells.size == end { break }
      if not is_used[column] { cells.push(matrix[row][column]) }
    }
  }

  cells
}

fn dot(xs: [Int], ys: [Int]) -> Int {
  require xs.size == ys.size
  claim if xs.all(x => x >= 0) and ys.all(y => y >= 0) { result >= 0 }

  var total = 0
  for at, x in xs { total += x * ys[at] }
  total
}

// A slot to try for an item, and the least that the unplaced items would then add to the cost.
data Choice { column: Int, least_cost: Int }

// Picks the item with the fewest slots that could give a new best, and lists those, likeliest
// first.
fn Search.fewest_choices(
  self,
  branch: Branch,
  estimates: [Int],
  bound: Bound,
) -> (Int, List<Choice>) {
  allowance = @allowance(branch)
  var best_row = 0, fewest = List<Choice>(), choices = List<Choice>()
  for row in 0..branch.items.size {
    choices.clear()
    for column, estimate in estimates.chunk(row, branch.slots.size) {
      least_cost = bound.with_cell(row, column, estimate)
      if least_cost < allowance and not @has_empty_twin(branch.slots[column]) {
        choices.push(Choice { column, least_cost })
      }
    }

    if row == 0 or choices.size < fewest.size {
      best_row = row
      swap(edit fewest, edit choices)
    }
  }

  fewest.sort_by(choice => choice.least_cost)
  (best_row, fewest)
}

// Interchangeable slots are filled in order, since any other order would give the same costs.
fn Search.has_empty_twin(self, slot: Int) -> Bool {
  @earlier_twins[slot] is some(twin) and not @is_taken[twin]
}

// The branch in which one more item has been placed.
fn Branch.after(self, problem: Problem, placed_row: Int, taken_column: Int) -> Branch {
  proof limits.keeps_limits(problem)
  placed = @items[placed_row]
  taken = @slots[taken_column]
  var prices = List<Int>()
  prices.reserve(@prices.size)
  for row, item in @items {
    if row == placed_row { continue }
    sent = problem.traffic[item][placed]
    received = problem.traffic[placed][item]
    for column, slot in @slots {
      if column == taken_column { continue }
      added = sent * problem.distances[slot][taken] + received * problem.distances[taken][slot]
      prices.push(@prices[row * @slots.size + column] + added)
    }
  }

  Branch {
    items: @items.filter(item => item != placed),
    slots: @slots.filter(slot => slot != taken),
    cost: @cost + @prices[placed_row * @slots.size + taken_column],
    prices,
    route: @route.map(route => route.then(placed_row, taken_column)),
  }
}
