// A placement and its cost, as one search hands them to the next.
import ./problem { Problem }

pub data Candidate { slots: List<Int>, cost: Int }

// The placement is valid, and the cost is its real one. Each search relies on this, so that it can
// compare with a candidate without pricing it again.
pub spec fn Candidate.is_right(self, problem: Problem) -> Bool {
  problem.is_valid(@slots) and @cost == problem.true_cost(@slots)
}

// The same, and it's either the start or cheaper than it.
pub spec fn Candidate.keeps_or_beats(self, problem: Problem, start: [Int]) -> Bool {
  @is_right(problem) and (@slots == start or @cost < problem.true_cost(start))
}

pub fn priced(problem: Problem, slots: [Int]) -> Candidate {
  proved require problem.is_valid(slots)
  claim result.slots == slots and result.cost == problem.true_cost(slots)

  cost = problem.cost(slots) catch e { panic("the search keeps its placement valid: {e}") }
  Candidate { slots, cost }
}

// Checks what a search found on a table whose savings aren't proved, and keeps the start unless
// that's cheaper.
pub fn repriced(problem: Problem, start: Candidate, found: Candidate) -> Candidate {
  proved require start.is_right(problem)
  claim result.keeps_or_beats(problem, start.slots)

  if found.cost >= start.cost { return start }
  cost = problem.cost(found.slots) catch e { panic("only permitted swaps are made: {e}") }
  if cost != found.cost { panic("each swap saves what its table says") }
  found
}
