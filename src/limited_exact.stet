// Branch and bound, within a limit on moves.
//
// A placement is within the limit just when enough items stay in their starting slots. So this
// tries each set of that many stayers, and leaves the other items to the usual search.
part of exact

// Looks for the cheapest placement within the limit, if it's cheaper than best.
pub fn search_within(
  problem: Problem,
  take best: Candidate,
  max_moves: Int,
  max_branches: Size,
) -> Outcome {
  proved require problem.start.size == problem.item_count, 0 <= max_moves <= problem.item_count
  proved require problem.is_valid(best.slots), best.cost == problem.true_cost(best.slots)

  if max_branches == 0 { return Outcome { best, is_complete: false } }
  proof pigeonhole_in_range(best.slots, slot => slot, 0, problem.slot_count)
  var state = Search(problem, best, max_branches)
  state.choose_stayers(root(problem, none), 0, problem.item_count - max_moves)
  take state.outcome
}

// Tries each way for count more items to stay, of those from a row of the branch on.
// allow(may-not-terminate): each call places one more item.
fn Search.choose_stayers(edit self, branch: Branch, first_row: Int, count: Int) {
  if count == 0 {
    // Only the slots that the stayers leave are interchangeable.
    @earlier_twins = twins.earlier_twins(@problem, @is_taken)
    @explore(branch)
    return
  }

  if @branches_left == 0 {
    @outcome.is_complete = false
    return
  }

  @branches_left -= 1
  estimates = @estimates(branch)
  width = branch.slots.size
  bound =
    assignment.least_total(estimates, branch.items.size, width, @allowance(branch)) else return

  for row in first_row..branch.items.size - count + 1 {
    if not @outcome.is_complete { break }
    item = branch.items[row]
    home = @problem.start[item]
    column = branch.slots.find(home) else continue
    if bound.with_cell(row, column, estimates[row * width + column]) >= @allowance(branch) {
      continue
    }

    (@slot_of[item], @is_placed[item], @is_taken[home]) = (home, true, true)
    @choose_stayers(branch.after(@problem, row, column), row, count - 1)
    (@is_placed[item], @is_taken[home]) = (false, false)
  }
}
