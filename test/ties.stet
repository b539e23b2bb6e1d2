// Twelve items in a row each send 1 to every later one, so all placements cost the same. The start
// is kept within any limit, but it's only called optimal if the exact search finishes.
import closepairs { Problem, solve_within }
import /test/common/matrices { matrix }

data Wrong { limit: Int }

fn main() {
  problem = Problem(
    matrix(12, (from, to) => Int(from < to)),
    matrix(12, (from, to) => (from - to).abs()),
    start: List.filled_by(12, item => item),
  )

  for (limit, finishes) in [(6, true), (11, false)] {
    solution = solve_within(problem, limit)
    is_kept = solution.slots == problem.start and solution.cost == 286
    if not is_kept or solution.is_optimal != finishes { fail Wrong { limit } }
  }
}
