// Compares each solution that's said to be the cheapest with the answer of brute force. The
// problems have 6 to 10 items, which is enough for a survey, and more than the unit tests can try
// in full.
import closepairs { Options, Problem, solve }
import random
import /test/common/matrices { matrix, rack_distance, steps_apart }

const case_count = 200

data Wrong { seed: Int, what: Text }

data Case {
  traffic: List<List<Int>>,
  distances: List<List<Int>>,
  forbidden: List<(Int, Int)>,
  is_permitted: List<List<Bool>>,
  start: List<Int>,
  charges: List<Int>,
}

// Small numbers make for many placements that are within 1 of the best.
fn generate(edit rng: random.Rng) -> Case {
  (items, most_slots) = [(6, 17), (7, 12), (8, 10), (9, 10), (10, 10)][rng.below(5)]
  slots = rng.between(items, most_slots)
  (most, share) = ([2, 10, 100][rng.below(3)], [0.3, 1.0][rng.below(2)])
  size = rng.between(2, 4)
  distances = match rng.below(3) {
    0 => matrix(slots, (_, _) => rng.below(most))
    1 => matrix(slots, (a, b) => steps_apart(a, b, size))
    else => matrix(slots, (a, b) => rack_distance(a, b, size, between_racks: 5))
  }

  var start = List.filled_by(slots, slot => slot)
  rng.shuffle(edit start)
  start.truncate(items)
  forbidden = List
    .filled_by([0, 2, 30][rng.below(3)], _ => (rng.below(items), rng.below(slots)))
    .filter(((item, slot)) => start[item] != slot)
  is_charged = rng.chance(0.4)
  Case {
    traffic: matrix(items, (_, _) => if rng.chance(share) { rng.below(most) } else { 0 }),
    distances,
    forbidden,
    is_permitted: List.filled_by(items, item => {
      List.filled_by(slots, slot => not forbidden.has((item, slot)))
    }),
    charges: start.map(_ => if is_charged { rng.below(most) } else { 0 }),
    start,
  }
}

// What an item adds in a slot to the cost of the items before it.
fn Case.added_cost(self, placed: [Int], slot: Int) -> Int {
  item = placed.size
  var cost = @traffic[item][item] * @distances[slot][slot]
  if slot != @start[item] { cost += @charges[item] }
  for other, there in placed {
    cost += @traffic[item][other] * @distances[slot][there]
      + @traffic[other][item] * @distances[there][slot]
  }

  cost
}

// The least that the other items can add to those that are placed, or limit if that's less. It only
// skips a placement whose first items already reach the limit. taken has a bit for each used slot.
// allow(may-not-terminate): each call places one more item.
fn Case.least_cost(self, edit placed: List<Int>, taken: Int, limit: Int) -> Int {
  if placed.size == @traffic.size { return 0 }
  var least = limit
  for slot in 0..@distances.size {
    if (taken >> slot) & 1 != 0 or not @is_permitted[placed.size][slot] { continue }
    cost = @added_cost(placed, slot)
    if cost >= least { continue }
    placed.push(slot)
    least = cost + @least_cost(edit placed, taken | (1 << slot), least - cost)
    _ = placed.pop()
  }

  least
}

// The same problem, but every placement costs more by one amount. That's item 0's traffic with
// itself, so no item of the case may have any such traffic already.
fn Case.surcharged(self, amount: Int) -> Problem {
  var traffic = copy @traffic, distances = copy @distances
  for slot, edit row in distances { row[slot] = 1 }
  traffic[0][0] = amount
  Problem(traffic, distances, @forbidden, @start, @charges)
}

fn expect_cheapest(seed: Int, problem: Problem, least: Int) {
  // With no swaps to spare, the exact search often has to find the best by itself.
  for options in [Options {}, Options { swaps: 0 }] {
    solution = solve(problem, options)
    if not solution.is_optimal { fail Wrong { seed, what: "the exact search gave up" } }
    if solution.cost != least {
      fail Wrong { seed, what: "cost {solution.cost}, not {least}" }
    }
  }
}

fn main() {
  for seed in 0..case_count {
    var rng = random.new(seed)
    var case = generate(edit rng), placed = List<Int>()
    is_surcharged = seed % 2 == 0
    if is_surcharged {
      for item, edit row in case.traffic { row[item] = 0 }
    }

    least = case.least_cost(edit placed, 0, Int.max_value())
    problem = Problem(case.traffic, case.distances, case.forbidden, case.start, case.charges)
    expect_cheapest(seed, problem, least)
    if not is_surcharged { continue }

    // A survey's floats are exact up to 2^24 or 2^53, so these put the best cost on each side.
    for edge in [1 << 24, 1 << 25, 1 << 53, 1 << 54] {
      target = edge + rng.between(-3, 3)
      expect_cheapest(seed, case.surcharged(target - least), target)
    }
  }
}
