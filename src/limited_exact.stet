// Branch and bound, within a limit on moves.
//
// A placement is within the limit just when enough items stay in their starting slots. So this
// tries each set of that many stayers, and leaves the other items to the usual search.
part of exact

// No valid placement within the limit costs less than this.
pub spec fn is_cheapest_within(problem: Problem, max_moves: Int, cost: Int) -> Bool {
  every each: Placement {
    if problem.is_valid(each.slots) and problem.true_moves(each.slots) <= max_moves {
      problem.true_cost(each.slots) >= cost
    }
  }
}

// Looks for the cheapest placement within the limit, if it's cheaper than best.
pub fn search_within(
  problem: Problem,
  take best: Candidate,
  max_moves: Int,
  max_branches: Size,
) -> Outcome {
  proved require problem.start.size == problem.item_count, 0 <= max_moves <= problem.item_count
  proved require best.is_right(problem)
  proved require problem.true_moves(best.slots) <= max_moves
  claim result.best.keeps_or_beats(problem, (old best).slots)
  claim problem.true_moves(result.best.slots) <= max_moves
  claim if result.is_complete { is_cheapest_within(problem, max_moves, result.best.cost) }

  if max_branches == 0 { return Outcome { best, is_complete: false } }
  proof pigeonhole_in_range(best.slots, slot => slot, 0, problem.slot_count)

  // An item only stays in its own slot, so twins don't count until the stayers have been chosen.
  var state = Search(problem, List.filled(problem.slot_count, none), best, max_branches)
  (branch, count) = (root(problem, none), problem.item_count - max_moves)
  prove every each: Placement {
    branch.keeps(problem, 0, count, each.slots)
      == (problem.is_valid(each.slots) and problem.true_moves(each.slots) <= max_moves)
  }

  state.choose_stayers(Twins(problem), branch, 0, count)
  take state.outcome
}

// Tries each way for count more items to stay, of those from a row of the branch on.
// allow(may-not-terminate): each call places one more item.
fn Search.choose_stayers(edit self, groups: Twins, branch: Branch, first_row: Int, count: Int) {
  spec start = old @outcome.best.slots
  proved require @outcome.best.is_right(@problem)
  proved require @is_choosing_at(branch), 0 <= first_row <= first_row + count <= branch.items.size
  proved require identical(groups.problem, @problem)
  claim identical(@problem, old @problem) and @outcome.best.keeps_or_beats(@problem, start)
  claim @is_choosing_at(branch)
  claim @outcome.best.slots == start
    or branch.keeps(@problem, first_row, count, @outcome.best.slots)
  claim if @outcome.is_complete {
    old @outcome.is_complete
      and branch.keeping_costs(@problem, first_row, count, @outcome.best.cost)
  }

  if count == 0 {
    // The slots that the stayers leave may be interchangeable.
    no_twins = replace(edit @earlier_twins, groups.earlier(@is_taken))
    @explore(branch)
    @earlier_twins = no_twins
    return
  }

  if @branches_left == 0 {
    @outcome.is_complete = false
    return
  }

  @branches_left -= 1
  estimates = @estimates(branch)
  width = branch.slots.size
  bound = assignment.least_total(estimates, branch.items.size, width, @allowance(branch)) else {
    proof total_bounds_branch(self, branch, estimates, @outcome.best.cost - branch.cost)
    return
  }

  spec entered = self
  for row in first_row..branch.items.size - count + 1 {
    invariant identical(@problem, old @problem) and @outcome.best.keeps_or_beats(@problem, start)
    invariant @is_choosing_at(branch)
    invariant @outcome.best.slots == start
      or branch.keeps(@problem, first_row, count, @outcome.best.slots)
    invariant if @outcome.is_complete {
      old @outcome.is_complete
        and branch.has_tried(@problem, first_row, row, count, @outcome.best.cost)
    }

    if not @outcome.is_complete { return }
    item = branch.items[row]
    home = @problem.start[item]
    column = branch.slots.find(home) else {
      proof row_is_tried(branch, @problem, first_row, row, count, @outcome.best.cost)
      continue
    }

    proof prices_bound_cell(entered, branch, estimates, bound, row, column)
    prove cost_at(estimates, width, row, column) == entered.true_estimate(branch, row, column)
    proof cost_bounds.cost_is_bounded(@problem, @outcome.best.slots)
    least_cost = bound.with_cell(row, column, estimates[row * width + column])
    if least_cost < @allowance(branch) {
      (@slot_of[item], @is_placed[item], @is_taken[home]) = (home, true, true)
      child = branch.after(@problem, row, column)
      @choose_stayers(groups, child, row, count - 1)
      (@is_placed[item], @is_taken[home]) = (false, false)
      proof child_keeps_the_rest(
        branch, child, @problem, first_row, row, count, @outcome.best.slots,
      )
      prove every each: Placement {
        if branch.keeps_first(@problem, row, count, each.slots) {
          child.keeps(@problem, row, count - 1, each.slots)
        }
      } by {
        child_keeps_the_rest(branch, child, @problem, first_row, row, count, each.slots)
      }
    }

    proof if @outcome.is_complete {
      row_is_tried(branch, @problem, first_row, row, count, @outcome.best.cost)
    }
  }
}
