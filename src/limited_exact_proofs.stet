// Why trying each set of stayers covers every placement within a limit. Nothing here is compiled.
part of exact

spec fn stayers_among(problem: Problem, items: [Int], slots: [Int]) -> Int {
  items.count(item => entry(slots, item) == entry(problem.start, item))
}

// While stayers are being chosen, there's no survey, and no slot waits for a twin.
spec fn Search.is_choosing_at(self, branch: Branch) -> Bool {
  @is_at(branch)
    and @problem.start.size == @problem.item_count
    and branch.route is none
    and every twin in @earlier_twins { twin is none }
}

// A placement completes the branch, and at least count of the items from a row on stay.
spec fn Branch.keeps(self, problem: Problem, row: Int, count: Int, slots: [Int]) -> Bool {
  completes(problem, @placed, slots)
    and 0 <= row <= @items.size
    and stayers_among(problem, @items[row..], slots) >= count
}

// The same, and that row's item is one of them.
spec fn Branch.keeps_first(self, problem: Problem, row: Int, count: Int, slots: [Int]) -> Bool {
  item = entry(@items, row)
  @keeps(problem, row, count, slots) and entry(slots, item) == entry(problem.start, item)
}

// No placement that keeps that many costs less than this.
spec fn Branch.keeping_costs(self, problem: Problem, row: Int, count: Int, cost: Int) -> Bool {
  every each: Placement {
    if @keeps(problem, row, count, each.slots) { problem.true_cost(each.slots) >= cost }
  }
}

// The same, unless it keeps that many from a later row on.
spec fn Branch.has_tried(
  self,
  problem: Problem,
  first: Int,
  later: Int,
  count: Int,
  cost: Int,
) -> Bool {
  every each: Placement {
    if @keeps(problem, first, count, each.slots) {
      problem.true_cost(each.slots) >= cost or @keeps(problem, later, count, each.slots)
    }
  }
}

// A row's item either stays, or leaves all the staying to the rows after it.
proof fn row_is_tried(
  branch: Branch,
  problem: Problem,
  first: Int,
  row: Int,
  count: Int,
  cost: Int,
) {
  require 0 <= row < branch.items.size, branch.has_tried(problem, first, row, count, cost)
  require every each: Placement {
    if branch.keeps_first(problem, row, count, each.slots) { problem.true_cost(each.slots) >= cost }
  }

  claim branch.has_tried(problem, first, row + 1, count, cost)
}

proof fn child_keeps_the_rest(
  branch: Branch,
  child: Branch,
  problem: Problem,
  first: Int,
  row: Int,
  count: Int,
  slots: [Int],
) {
  require 0 <= first <= row < branch.items.size, child.items == branch.items.without(row)

  spec item = branch.items[row]

  require 0 <= item < branch.placed.size, branch.placed[item] == unplaced
  require child.placed == branch.placed.with_item_at(item, entry(problem.start, item))

  claim child.keeps(problem, row, count - 1, slots)
    == branch.keeps_first(problem, row, count, slots)
  claim if branch.keeps(problem, row, count, slots) { branch.keeps(problem, first, count, slots) }

  prove branch.items[row..] == [item] + child.items[row..]
}
