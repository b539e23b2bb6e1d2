// By default, the exact search takes seconds at most, with or without a limit. Scripts run side by
// side, so each call is timed against a search that uses up its branches in a second or two.
import closepairs { Problem, Solution, solve, solve_within }
import random
import /test/common/matrices { hollow_matrix, racks }

const most_slowdown = 6

pub data TooSlow { name: Text, took: Duration, usual: Duration }
data Wrong { name: Text, cost: Int, moved: Int }

fn usual_time() -> Duration {
  var rng = random.new(1)
  problem = Problem(
    hollow_matrix(12, (_, _) => rng.below(100)),
    hollow_matrix(32, (_, _) => rng.below(100)),
  )
  began = Clock.monotonic()
  _ = solve(problem)
  Clock.monotonic() - began
}

fn timed(problem: Problem, limit: Int) -> (Solution, Duration) {
  began = Clock.monotonic()
  solution = solve_within(problem, limit)
  (solution, Clock.monotonic() - began)
}

pub type Timer { usual: Duration }

pub fn Timer.new() -> Timer { Timer { usual: usual_time() } }

pub fn Timer.solve(edit self, name: Str, problem: Problem, limit: Int) -> Solution {
  (solution, first) = timed(problem, limit)
  if first <= @usual * most_slowdown { return solution }

  // One slow run may only be the machine's doing.
  took = timed(problem, limit).1
  @usual = usual_time()
  if took > @usual * most_slowdown { fail TooSlow { name, took, usual: @usual } }
  solution
}

fn Timer.check(edit self, name: Str, problem: Problem, limit: Int, cost: Int, moved: Int) {
  solution = @solve(name, problem, limit)
  if solution.cost != cost or solution.moved.size != moved {
    fail Wrong { name, cost: solution.cost, moved: solution.moved.size }
  }
}

// Sixteen services each send 1 to all the others, and start in different racks.
fn sixteen(rack_count: Int) -> Problem {
  start = List.filled_by(16, item => 40 * item)
  Problem(hollow_matrix(16, (_, _) => 1), racks(rack_count, 40), start: start)
}

// Twelve items in a row each send 1 to every later one, so all placements cost the same.
fn twelve() -> Problem {
  start = List.filled_by(12, item => item)
  Problem(
    hollow_matrix(12, (a, b) => Int(a < b)),
    hollow_matrix(12, (a, b) => (a - b).abs()),
    start: start,
  )
}

fn main() {
  var timer = Timer()
  timer.check("50 racks", sixteen(50), limit: 8, cost: 1752, moved: 8)
  timer.check("100 racks", sixteen(100), limit: 4, cost: 2220, moved: 4)
  timer.check("twelve in a row", twelve(), limit: 11, cost: 286, moved: 0)
}
