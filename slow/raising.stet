// Checks that solve_within usually does as well as raising every charge by trial until the moves
// fit, and is never far behind. Build it with `stet build`, since it takes 40 s even then.
import closepairs { Problem, solve, solve_within }
import random
import /test/common/matrices { hollow_matrix, rack_distance, steps_apart }

type Kind = dense | mesh | racks

fn generate(kind: Kind, items: Int, slots: Int) -> Problem {
  var rng = random.new(1), cells = List.filled_by(items, cell => cell)
  rng.shuffle(edit cells)
  traffic = hollow_matrix(items, (from, to) => match kind {
    :dense => rng.below(100)
    :mesh => 10 * Int(steps_apart(cells[from], cells[to], items.isqrt()) == 1)
    :racks => if rng.below(items) < 4 { rng.below(1000) } else { 0 }
  })

  distances = hollow_matrix(slots, (from, to) => match kind {
    :dense => rng.below(100)
    :mesh => steps_apart(from, to, slots.isqrt())
    :racks => rack_distance(from, to, 4)
  })

  var start = List.filled_by(slots, slot => slot)
  rng.shuffle(edit start)
  Problem(traffic, distances, start: start[..items])
}

// The least real cost that fits, of those found while halving the range of charges.
fn by_raising_charges(problem: Problem, limit: Int) -> Int {
  var best = problem.cost(problem.start), low = 0, high = 1 << 16, charge = 0
  while low < high {
    charges = problem.start.map(_ => charge)
    raised = Problem(copy problem.traffic, copy problem.distances, [], copy problem.start, charges)
    solution = solve(raised)
    if solution.moved.size <= limit {
      (best, high) = (min(best, problem.cost(solution.slots)), charge)
    } else {
      low = charge + 1
    }

    charge = (low + high) / 2
  }

  best
}

data Loss { kind: Kind, items: Int, limit: Int, saved: Int, could_save: Int }
data SpentBadly { losses: List<Loss> }

fn main() {
  sizes = [(30, 30, 6), (30, 30, 15), (40, 50, 32), (100, 100, 20), (1000, 1000, 50)]
  var losses = List<Loss>()
  for (items, slots, limit) in sizes {
    for kind in Kind.all {
      problem = generate(kind, items, slots)
      before = problem.cost(problem.start)
      saved = before - solve_within(problem, limit).cost
      could_save = before - by_raising_charges(problem, limit)
      if saved < could_save { losses.push(Loss { kind, items, limit, saved, could_save }) }
    }
  }

  is_far_behind = losses.any(loss => 100 * loss.saved < 97 * loss.could_save)
  if is_far_behind or 5 * losses.size > sizes.size * Kind.all.size { fail SpentBadly { losses } }
}
