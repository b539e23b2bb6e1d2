// Places services in racks with the default options, where the best cost is known.
import closepairs { Problem, Solution, solve, solve_within }
import /test/common/matrices { matrix, racks }

data Miss { name: Text, cost: Int, most: Int }
data PlacedPoorly { misses: List<Miss> }

// The services start dealt out among the racks.
fn dealt(take traffic: List<List<Int>>, rack_count: Int) -> Problem {
  start = List.filled_by(traffic.size, item => 40 * (item % rack_count) + item / rack_count)
  Problem(traffic, racks(rack_count, 40), start: start)
}

// 1,000 services in teams of 20, whose numbers are multiplied by stride. At best they cost 300,000.
fn teams(stride: Int) -> List<List<Int>> {
  var traffic = matrix(1000, (_, _) => 0)
  for from in 0..1000 {
    for step in [1, 3, 7] {
      to = from / 20 * 20 + (from + step) % 20
      traffic[stride * from % 1000][stride * to % 1000] = 100
    }
  }

  traffic
}

fn pipeline(count: Int) -> List<List<Int>> { matrix(count, (a, b) => 100 * Int(b == a + 1)) }

fn judge(name: Str, solution: Solution, most: Int) -> Miss? {
  if solution.cost > most { Miss { name, cost: solution.cost, most } } else { none }
}

fn main() {
  forty = dealt(pipeline(40), 10)
  tries = [
    judge("teams", solve(dealt(teams(1), 30)), 330_000),
    judge("teams with no start", solve(Problem(teams(37), racks(30, 40))), 330_000),
    judge("a pipeline of 40", solve(forty), 3900),
    judge("a pipeline of 40, within 39", solve_within(forty, 39), 3900),
    judge("a pipeline of 40, within 40", solve_within(forty, 40), 3900),
    judge("a pipeline of 17", solve(dealt(pipeline(17), 10)), 1600),

    // At best this fills 10 racks, for 48,000.
    judge("a pipeline of 400, within 399", solve_within(dealt(pipeline(400), 12), 399), 52_800),
  ]

  misses = tries.filter_map(miss => miss)
  if not misses.is_empty() { fail PlacedPoorly { misses } }
}
