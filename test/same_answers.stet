// Solves a large problem on each of the search's fast paths, and compares the solution with the one
// that the plain search gave before it was tuned. The one in racks has then been annealed.
import closepairs { Options, Problem, solve }
import random
import /test/common/matrices { matrix, racks }

data Changed { name: Text, expected: Text, found: Text }

// It has a start, move charges, and a run of forbidden slots for every tenth item.
fn generate(items: Int, partners: Int, most: Int, distances: [List<Int>]) -> Problem {
  var rng = random.new(items)
  traffic = matrix(items, (_, _) => if rng.below(items) < partners { rng.below(most) } else { 0 })
  var start = List.filled_by(distances.size, slot => slot)
  rng.shuffle(edit start)
  start.truncate(items)
  run = distances.size / 10
  var forbidden = List<(Int, Int)>()
  for item in 0..items by 10 {
    first = rng.below(10) * run
    for slot in first..first + run { forbidden.push((item, slot)) }
  }

  Problem(traffic, distances, forbidden, start, List.filled_by(items, _ => rng.below(most)))
}

fn uneven(slots: Int) -> List<List<Int>> {
  var rng = random.new(slots)
  matrix(slots, (_, _) => rng.below(100))
}

fn compare(name: Str, problem: Problem, options: Options, expected: Str) {
  solution = solve(problem, options)
  var digest = 0
  for slot in solution.slots { digest = (digest * 10_007 + slot) % 1_000_000_007 }
  found = "cost {solution.cost}, slots {digest}, optimal {solution.is_optimal}"
  if found != expected { fail Changed { name, expected, found } }
}

fn main() {
  usual = Options {}
  compare(
    "racks",
    generate(1000, 5, 1000, racks(30, 40, between_racks: 20)),
    usual,
    "cost 29825189, slots 687181408, optimal false",
  )
  compare(
    "dense",
    generate(150, 120, 1000, uneven(160)),
    usual,
    "cost 397538788, slots 735168834, optimal false",
  )
  compare(
    "heavy",
    generate(150, 120, 100_000_000, uneven(160)),
    usual,
    "cost 39757706291909, slots 387111200, optimal false",
  )
  compare(
    "large",
    generate(600, 600, 100, uneven(700)),
    usual,
    "cost 843622913, slots 87082011, optimal false",
  )
  compare(
    "exact",
    generate(12, 10, 200, uneven(13)),
    usual,
    "cost 399717, slots 3659950, optimal true",
  )
  compare(
    "cut off",
    generate(15, 15, 200, uneven(16)),
    Options { swaps: 5, branches: 50_000 },
    "cost 964474, slots 69538552, optimal false",
  )
}
