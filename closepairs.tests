import random
import ./src/annealing
import ./src/budgets
import ./src/model {
  Case, case_at_the_limit, dense_case, forbid_all_but, grid, hub, no_traffic, random_case,
  random_case_up_to,
}
import ./src/plain_tabu
import ./src/tabu
import /test/common/matrices { matrix, racks }

// The README's first problem, unless a part is changed. Items 0 and 2 are busy partners, and start
// at opposite ends of a corridor.
fn readme_problem(
  slot_count: Int = 3,
  forbidden: [(Int, Int)] = [(1, 2)],
  start: [Int] = [0, 1, 2],
  charges: [Int] = [2, 3, 100],
) -> Problem {
  Problem([[0, 1, 10], [0, 0, 0], [5, 0, 0]], grid(1, slot_count), forbidden, start, charges)
}

type Answer = solved(Solution) | refused(Text)

fn answer(problem: Problem, limit: Int?, options: Options) -> Answer {
  most = limit else return :solved(solve(problem, options) catch e { return :refused("{e}") })
  :solved(solve_within(problem, most, options) catch e { return :refused("{e}") })
}

test "busy partners are brought together, by moving those who charge least" {
  problem = readme_problem(forbidden: [])
  expect solve(problem) == Solution {
    slots: [1, 0, 2],
    cost: 21,
    is_optimal: true,
    start_cost: 31,
    moved: [0, 1],
    costliest_pairs: [
      Pair { first: 0, second: 2, cost: 15 },
      Pair { first: 0, second: 1, cost: 1 },
    ],
  }
}

test "nobody moves for a saving that only pays the charges" {
  problem = readme_problem(forbidden: [], charges: [7, 8, 100])
  expect solve(problem).slots == [0, 1, 2]
}

test "an item leaves a slot that's now forbidden, whatever the charge" {
  solution = solve(readme_problem(slot_count: 4, forbidden: [(2, 2)], charges: [900, 900, 900]))
  expect solution.slots == [0, 1, 3] and solution.cost == 946 and solution.start_cost is none
}

// Four items with no traffic, which may each use only some of six slots in a row. With no swaps
// and no branches, only the repair can keep the charges down.
fn repaired(permitted: [List<Int>], start: [Int], charges: [Int]) -> Solution {
  problem = Problem(no_traffic(4), grid(1, 6), forbid_all_but(permitted, 6), start, charges)
  solve(problem, Options { swaps: 0, branches: 0 })
}

test "closing two slots moves one item that's dear to move, and not two" {
  solution = repaired([[2, 3], [3, 4], [2, 4], [3, 5]], [0, 1, 2, 3], [0, 0, 1_000_000, 1_000_000])
  expect solution.slots == [3, 4, 2, 5] and solution.cost == 1_000_000
  expect solution.moved == [0, 1, 3]
}

test "so does sharing two slots" {
  solution = repaired([[2, 3], [3, 4], [2, 4], [3, 5]], [2, 3, 2, 3], [1, 1, 1000, 1000])
  expect solution.slots == [3, 4, 2, 5] and solution.cost == 1002
}

test "an item that made way goes home again, once a dearer one has to move anyway" {
  solution = repaired([[2, 3], [2, 5], [2, 4], [2, 3, 5]], [0, 1, 2, 3], [0, 0, 2000, 1000])
  expect solution.slots == [2, 5, 4, 3] and solution.cost == 2000
}

test "a start that can't be repaired names the items that don't fit" {
  expect repaired(
    [[2, 3], [3, 4], [2, 4], [3]],
    [0, 1, 2, 3],
    [0, 0, 1_000_000, 1_000_000],
  ) fails NoRoom { items: [0, 1, 2, 3], slots: [2, 3, 4] }
}

test "no items need no slots" {
  solution = solve(Problem([], grid(1, each(0, 2))))
  expect solution.slots.is_empty() and solution.cost == 0
}

test "more items than slots don't fit" {
  expect solve(Problem(no_traffic(2), [[0]])) fails NoRoom { items: [0, 1], slots: [0] }
}

// The search may be given no swaps, and the exact search may be cut short.
fn random_options(seed: Int, swap_count: Size, pair_count: Size = 99) -> Options {
  branches: Size? = if seed % 3 == 0 { none } else { seed.floor_mod(11) }
  Options { swaps: [0, swap_count][seed.floor_mod(2)], branches, pair_count, seed }
}

// The rules that a solution keeps with or without a limit. It has to list all of its pairs.
fn expect_common_rules(case: Case, limit: Int?, options: Options, solution: Solution) {
  expect case.is_valid(solution.slots) and solution.cost == case.cost(solution.slots)
  if case.is_valid(case.start) {
    expect solution.start_cost == case.cost(case.start)
    expect solution.slots == case.start or solution.cost < case.cost(case.start)
  } else {
    expect solution.start_cost is none
  }

  expect not case.has_saving_swap(solution.slots, limit)
  expect not case.has_needless_move(solution.slots)
  if options.branches is none { expect solution.is_optimal }
  if solution.is_optimal {
    for slots in case.valid_placements() {
      is_over_limit = limit is some(most) and case.moves(slots) > most
      expect is_over_limit or case.cost(slots) >= solution.cost
    }
  }

  charges = case.charges(solution.slots)
  expect solution.moved.sum(item => case.move_charges.get(item) else 0) == charges
  expect solution.costliest_pairs.sum(pair => pair.cost) + charges == solution.cost
  expect answer(case.problem(), limit, options) == :solved(solution)
}

test "a solution keeps the spec's rules" (seed: Int) {
  (case, options) = (random_case(seed, 6), random_options(seed, swap_count: 200))
  problem = case.problem()
  solution = solve(problem, options) catch _ {
    expect case.valid_placements().is_empty()
    return
  }

  expect_common_rules(case, none, options, solution)
  expect solution.cost <= case.cost(matching.first_placement(problem))
}

test "a charge may be as large as all the traffic's cost" {
  amount = 900_000_000
  problem = Problem([[amount]], [[amount]], start: [0], move_charges: [amount * amount])
  expect solve(problem).cost == amount * amount
}

test "nothing overflows when a cost reaches the limit" {
  // All the traffic is in one cell or two, and each distance is either nothing or the longest.
  billion = 1_000_000_000
  var case = Case { traffic: no_traffic(2), distances: no_traffic(3) }
  case.traffic[0][1] = billion
  (from, to) = each((0, 0), (0, 1), (1, 0))
  case.traffic[from][to] += billion
  for pattern in 0..512 {
    for cell in 0..9 {
      case.distances[cell / 3][cell % 3] = ((pattern >> cell) & 1) * billion
    }

    solution = solve(case.problem(), Options { swaps: 4 })
    expect solution.cost == case.valid_placements().map(slots => case.cost(slots)).min()
  }
}

test "stopping early gives the answer of all the swaps and then the exact search" (seed: Int) {
  problem = random_case_up_to(seed, 9, [2, 100][seed.floor_mod(2)]).problem()
  first = matching.first_placement(problem) catch _ { return }
  branches = [1, 30, 100_000][seed.floor_mod(3)]
  swapped = plain_tabu.improve(problem, first, 720, seed)
  good = annealing.improve(problem, swapped, budgets.annealing_work(problem, 720), seed)
  expected = exact.search(problem, good, branches)
  solution = solve(problem, Options { swaps: 720, branches, seed })
  expect solution.is_optimal == expected.is_complete
  if expected.is_complete or expected.best == good { expect solution.slots == expected.best.slots }
}

test "an item's savings may be large from what it receives alone, or from what it sends" {
  (sent, received) = each((0, 16_000), (16_000, 0))
  solution = solve(hub(40, sent, received, 2000).problem(), Options { swaps: 20 })
  expect solution.slots[0] == 0 and solution.cost == 39 * 16_000
}

test "no swap improves a placement that the exact search found before it gave up" {
  var left_improvable = 0
  for seed in 0..300 {
    case = dense_case(seed, 4 + seed % 3, 6)
    (problem, branches) = (case.problem(), 4 + seed % 12)
    expect not case.has_saving_swap(solve(problem, Options { swaps: 0, branches }).slots)
    good = tabu.improve(problem, matching.first_placement(problem), 0, 0)
    if case.has_saving_swap(exact.search(problem, good, branches).best.slots) {
      left_improvable += 1
    }
  }

  expect left_improvable >= 5  // So these cases do need the last swaps.
}

test "nothing overflows when traffic and charges share the limit" (seed: Int) {
  case = case_at_the_limit(seed, 6)
  least = case.valid_placements().map(slots => case.cost(slots)).min() else return
  solution = solve(case.problem(), Options { swaps: [0, 30][seed.floor_mod(2)], pair_count: 99 })
  expect solution.is_optimal and solution.cost == least
}

test "by default, the exact search is tried on up to 16 items" {
  count = each(16, 17)
  problem = Problem(no_traffic(count), grid(1, count))
  expect solve(problem, Options { swaps: 0 }).is_optimal == (count == 16)
  expect solve(problem, Options { swaps: 0, branches: 1 }).is_optimal
}

test "an exchange counts as two moves" {
  problem = readme_problem()
  kept = solve_within(problem, each(0, 1))
  expect kept.slots == [0, 1, 2] and kept.cost == 31 and kept.moved.is_empty() and kept.is_optimal
  changed = solve_within(problem, each(2, 3))
  expect changed.slots == [1, 0, 2] and changed.cost == 21 and changed.is_optimal
}

test "three moves can save where no two do" {
  distances: List<List<Int>> = [[0, 5, 9], [9, 0, 1], [6, 9, 0]]
  problem = Problem([[0, 10, 0], [0, 0, 1], [0, 0, 0]], distances, start: [0, 1, 2])
  (two, three) = (solve_within(problem, 2), solve_within(problem, 3))
  expect two.slots == [0, 1, 2] and two.cost == 51 and two.is_optimal
  expect three.slots == [1, 2, 0] and three.cost == 16
}

test "a limit needs a start, unless there are no items" {
  limit = each(0, 2, 3, Int.max_value())
  expect solve_within(readme_problem(start: [], charges: []), limit) fails NoStart {}
  expect solve_within(Problem([], grid(1, 2)), limit) == solve(Problem([], grid(1, 2)))
}

test "a negative limit is too low" {
  problem = each(Problem([], []), readme_problem(forbidden: [], charges: []))
  expect solve_within(problem, each(-1, Int.min_value())) fails TooFewMoves { needed: 0 }
}

// Item 0 has to leave its slot. Either one item that's dear to move makes way, or two cheap ones
// do.
fn crowded(closed: [(Int, Int)] = []) -> Problem {
  forbidden = forbid_all_but([[1, 2], [1, 4], [2, 3], [3, 4]], 5) + closed
  Problem(no_traffic(4), grid(1, 5), forbidden, [0, 1, 2, 3], [1, 1000, 1, 1])
}

test "a repair's moves count" {
  (three, two) = (solve_within(crowded(), 3), solve_within(crowded(), 2))
  expect three.slots == [2, 1, 3, 4] and three.cost == 3
  expect two.slots == [1, 4, 2, 3] and two.cost == 1001
  expect solve_within(crowded(), each(0, 1)) fails TooFewMoves { needed: 2 }
}

test "having no room isn't blamed on the limit" {
  problem = crowded([(0, 4), (1, 4), (2, 4), (3, 4)])
  expect solve_within(problem, each(0..6)) fails NoRoom { items: [0, 1, 2, 3], slots: [1, 2, 3] }
}

fn expect_rules_within(case: Case, limit: Int, options: Options) {
  (problem, all) = (case.problem(), case.valid_placements())
  if case.start.size != case.traffic.size {
    expect solve_within(problem, limit, options) fails NoStart {}
    return
  }

  fewest = all.map(slots => case.moves(slots)).min() else {
    expect solve_within(problem, limit, options) fails NoRoom { .. }
    return
  }

  if fewest > limit {
    expect solve_within(problem, limit, options) fails TooFewMoves { needed: fewest }
    return
  }

  solution = solve_within(problem, limit, options)
  expect_common_rules(case, limit, options, solution)
  expect solution.moved.size == case.moves(solution.slots) and solution.moved.size <= limit
  expect solution.cost <= case.cost(matching.first_placement_within(problem, limit))
  if limit >= case.traffic.size { expect solution == solve(problem, options) }
}

test "a solution within a limit keeps the README's rules" (seed: Int) {
  case = if seed % 5 == 0 { case_at_the_limit(seed, 6) } else { random_case(seed, 6) }
  options = random_options(seed, swap_count: 60)
  for limit in 0..=case.traffic.size { expect_rules_within(case, limit, options) }
}

test "a limit that the usual search happens to fit makes nothing worse" (seed: Int) {
  var case = dense_case(seed, 14, 14)
  case.start = List.filled_by(14, item => item)
  case.move_charges = case.start.map(_ => 2000)
  options = Options { swaps: 40, branches: 0, seed }
  usual = solve(case.problem(), options)
  expect solve_within(case.problem(), usual.moved.size, options).cost <= usual.cost
}

test "a chain of steps begins with the item whose slot is empty" {
  steps: List<Step> = [
    Step { item: 3, from: 3, to: 4 },
    Step { item: 2, from: 2, to: 3 },
    Step { item: 0, from: 0, to: 2 },
  ]

  expect steps_to(crowded(), [2, 1, 3, 4]) == [Stage { steps, cost: 3 }]
}

test "steps need a valid placement, and a start unless there are no items" {
  expect steps_to(crowded(), [0, 1, 2, 3]) fails BadPlacement.forbidden(0)
  expect steps_to(crowded(), [2, 1, 3]) fails BadPlacement.not_one_per_item
  expect steps_to(readme_problem(start: [], charges: []), [1, 0, 2]) fails NoStart {}
  expect steps_to(Problem([], grid(1, 2)), []).is_empty()
}

test "with no empty slot, one of a ring is set aside" {
  problem = readme_problem()
  steps: List<Step> = [
    Step { item: 0, from: 0, to: none },
    Step { item: 1, from: 1, to: 0 },
    Step { item: 0, from: none, to: 1 },
  ]

  expect steps_to(problem, [1, 0, 2]) == [Stage { steps, cost: 21 }]
  expect steps_to(problem, [0, 1, 2]).is_empty()
}

test "otherwise one waits in an empty slot that it may use" {
  problem = readme_problem(slot_count: 4, forbidden: [(1, 2), (0, 3)])
  steps: List<Step> = [
    Step { item: 1, from: 1, to: 3 },
    Step { item: 0, from: 0, to: 1 },
    Step { item: 1, from: 3, to: 0 },
  ]

  expect steps_to(problem, [1, 0, 2]) == [Stage { steps, cost: 21 }]
}

// Takes three items to slots 5, 6 and 7. Returns each stage's one item, and the cost after it.
fn stages_from(start: [Int], forbidden: [(Int, Int)] = []) -> List<(Int, Int?)> {
  problem = Problem([[0, 5, 0], [0, 0, 1], [0, 0, 0]], grid(1, 8), forbidden, start)
  steps_to(problem, [5, 6, 7]).map(stage => {
    item = stage.steps[0].item
    expect stage.steps == [Step { item, from: start[item], to: 5 + item }]
    (item, stage.cost)
  })
}

test "the next stage is the one that saves most, even if that's a loss" {
  expect stages_from([0, 1, 2]) == [(2, 11), (0, 26), (1, 6)]
}

test "stages that repair the start come first, and give no cost until it's valid" {
  expect stages_from([0, 0, 2]) == [(0, 27), (1, 9), (2, 6)]
  expect stages_from([0, 1, 2], [(0, 0), (1, 1)]) == [(0, none), (1, 9), (2, 6)]
}

test "a saving of exactly the least amount is enough" {
  problem = readme_problem()
  solution = solve(problem, Options { min_saving: each(0, 10) })
  expect solution.slots == [1, 0, 2] and solution.cost == 21 and solution.start_cost == 31
}

test "a start that's kept for too small a saving has its own pairs, and isn't optimal" {
  problem = readme_problem()
  expect solve(problem, Options { min_saving: 11 }) == Solution {
    slots: [0, 1, 2],
    cost: 31,
    is_optimal: false,
    start_cost: 31,
    moved: [],
    costliest_pairs: [
      Pair { first: 0, second: 2, cost: 30 },
      Pair { first: 0, second: 1, cost: 1 },
    ],
  }
}

test "a start that nothing beats is optimal, whatever the least saving" {
  problem = readme_problem(forbidden: [], start: [1, 0, 2], charges: [])
  options = Options { min_saving: each(1, Int.max_value()) }
  expect solve(problem, options).is_optimal and solve_within(problem, 2, options).is_optimal
}

test "an invalid start is repaired, whatever the least saving" {
  options = Options { min_saving: each(1, Int.max_value()) }
  expect solve(crowded(), options).slots == [2, 1, 3, 4]
  expect solve_within(crowded(), 2, options).slots == [1, 4, 2, 3]
  expect solve_within(crowded(), 1, options) fails TooFewMoves { needed: 2 }
}

// Twenty slots are in pairs, and so are the items, but in each group of four the pairs are crossed.
fn crossed_pairs(charges: [Int] = []) -> Problem {
  var amounts = no_traffic(20)
  for pair in 0..10 { amounts[2 * pair][2 * pair + 1] = pair + 1 }
  start = List.filled_by(20, item => item + [0, 1, -1, 0][item % 4])
  Problem(amounts, racks(10, 2), start: start, move_charges: charges)
}

fn expect_crossed_start(solution: Solution) {
  expect solution.slots == crossed_pairs().start and solution.moved.is_empty()
  expect solution.cost == 550 and solution.start_cost == 550 and not solution.is_optimal
}

test "the saving is the whole solution's, and not a swap's" {
  problem = crossed_pairs()
  expect SwapTable(problem, problem.start).best_swap()?.saving == 171
  expect solve(problem, Options { min_saving: 495 }).cost == 55
  kept = solve(problem, Options { min_saving: 496 })
  expect_crossed_start(kept)
  expect steps_to(problem, kept.slots).is_empty()
}

test "charges come out of the saving" {
  problem = crossed_pairs(List.filled(20, 5))
  expect solve(problem, Options { min_saving: 445 }).cost == 105
  expect_crossed_start(solve(problem, Options { min_saving: 446 }))
}

test "with a limit, the saving is that of the solution within it" {
  expect solve_within(crossed_pairs(), 2, Options { min_saving: 171 }).cost == 379
  expect_crossed_start(solve_within(crossed_pairs(), 2, Options { min_saving: 172 }))
  expect solve_within(crossed_pairs(), 4, Options { min_saving: 172 }).cost == 244
}

test "the least saving may be far more than any cost" {
  options = Options { min_saving: each(9_000_000_000_000_000_000, Int.max_value()) }
  expect_crossed_start(solve(crossed_pairs(), options))
  for limit in [4, 20] {
    expect_crossed_start(solve_within(crossed_pairs(), limit, options))
  }
}

test "with no start, the least saving does nothing" {
  problem = Problem(crossed_pairs().traffic, crossed_pairs().distances)
  options = Options { min_saving: 1000 }
  solution = solve(problem, options)
  expect solution == solve(problem) and solution.cost == 55
  expect solve_within(problem, each(4, 20), options) fails NoStart {}
  expect solve(Problem([], []), options) == solve(Problem([], []))
}

fn expect_least_saving_rules(case: Case, limit: Int?, options: Options) {
  problem = case.problem()
  usual = answer(problem, limit, options)
  saving = if usual is :solved(solution) and case.is_valid(case.start) {
    case.cost(case.start) - solution.cost
  } else {
    0
  }

  for amount in [1, saving, saving + 1, Int.max_value()] {
    given = answer(problem, limit, Options { ..options, min_saving: amount })
    if saving == 0 or saving >= amount {
      expect given == usual
    } else {
      expect given == :solved(Solution {
        slots: case.start,
        cost: case.cost(case.start),
        is_optimal: false,
        start_cost: case.cost(case.start),
        moved: [],
        costliest_pairs: pairs.costliest_pairs(problem, case.start, options.pair_count),
      })
    }
  }
}

test "a least saving changes only the solutions that save too little" (seed: Int) {
  case = if seed % 5 == 0 { case_at_the_limit(seed, 6) } else { random_case(seed, 6) }
  options = random_options(seed, swap_count: 60, pair_count: 3)
  expect_least_saving_rules(case, none, options)
  for limit in -1..=case.traffic.size { expect_least_saving_rules(case, limit, options) }
}

test "moves beyond a repair needn't save the least saving" {
  crossed = crossed_pairs()
  problem = Problem(crossed.traffic, crossed.distances, [(0, 0)], crossed.start)
  expect solve(problem, Options { min_saving: 9_000_000_000_000_000_000 }).cost == 55
}

test "an optimal solution doesn't move an item that could stay" {
  var amounts = no_traffic(5)
  (amounts[0][2], amounts[0][3], amounts[1][4]) = (5, 1, 2)
  problem = Problem(amounts, grid(1, 5), start: [0, 1, 2, 3, 4])
  for solution in [solve(problem), solve_within(problem, 4)] {
    expect solution.slots == [1, 3, 2, 0, 4] or solution.slots == [3, 1, 2, 4, 0]
    expect solution.cost == 8 and solution.is_optimal and solution.moved.size == 3
  }
}

test "items with no traffic only move to make way" {
  var case = Case { traffic: no_traffic(30), distances: grid(6, 6) }
  case.start = List.filled_by(30, item => item)
  for link in 0..=8 { case.traffic[3 * link][3 * link + 3] = 10 }
  for solution in [solve(case.problem()), solve_within(case.problem(), 15)] {
    expect solution.cost == 90
    expect solution.moved.all(item => case.cost(model.swapped(solution.slots, item, item)) > 90)
  }
}

test "of two items that start in one slot, just one moves" {
  problem = Problem([[0, 1], [0, 0]], grid(1, 2), start: [0, 0])
  for solution in [solve(problem), solve_within(problem, 1)] {
    expect solution.slots == [0, 1] or solution.slots == [1, 0]
    expect solution.cost == 1 and solution.moved.size == 1
  }
}

test "where many placements tie, no swap saves a cost, or a move at the same cost" (seed: Int) {
  var case = random_case_up_to(seed, 10, 1), rng = random.new(seed)
  (items, slots) = (case.traffic.size, case.distances.size)
  if case.start.is_empty() { case.start = List.filled_by(items, _ => rng.below(slots)) }
  if rng.chance(0.5) { case.distances = [racks(4, 3), grid(3, 4)][rng.below(2)] }
  options = Options { swaps: [0, 5, 300][rng.below(3)], branches: [0, 20, 500][rng.below(3)], seed }
  for limit in 0..=items {
    :solved(solution) = answer(case.problem(), limit, options) else continue
    expect not case.has_needless_move(solution.slots)
    expect not case.has_saving_swap(solution.slots, limit)
  }
}

test "with no room and no start, each call gives its own reason" {
  problem = Problem(no_traffic(2), [[0]])
  expect answer(problem, none, Options {})
    == :refused("there's no room for items [0, 1], which may only use slots [0]")
  expect answer(problem, -1, Options {})
    == :refused("the problem needs a start to count moves from")
  expect steps_to(problem, [0, 0]) fails NoStart {}
}

test "of three items that start in one slot, two have to move" {
  amounts: List<List<Int>> = [[0, 0, 20], [0, 0, 0], [0, 0, 0]]
  problem = Problem(amounts, grid(1, 3), start: [1, 1, 1], move_charges: [5, 9, 1])
  for solution in [solve(problem), solve_within(problem, 2)] {
    expect solution.moved == [1, 2] and solution.cost == 30
    expect solution.is_optimal and solution.start_cost is none
  }

  expect answer(problem, 1, Options {})
    == :refused("the limit on moves is too low, and has to be at least 2")
}

test "an item stays if its move would only pay its charge, though another moves" {
  var amounts = no_traffic(4)
  (amounts[0][1], amounts[2][3]) = (5, 1)
  problem = Problem(amounts, grid(1, 9), start: [0, 3, 5, 8], move_charges: [100, 1, 2, 100])
  for solution in [solve(problem), solve_within(problem, 2)] {
    expect solution.slots == [0, 1, 5, 8] and solution.cost == 9
    expect solution.is_optimal and solution.start_cost == 18
  }
}

test "a ring is broken only when the rest of its stage has moved" {
  var amounts = no_traffic(4)
  amounts[0][3] = 1
  problem = Problem(amounts, grid(1, 6), [(0, 4), (0, 4), (0, 5)], [0, 1, 2, 2])
  steps: List<Step> = [
    Step { item: 3, from: 2, to: 3 },
    Step { item: 1, from: 1, to: 4 },
    Step { item: 0, from: 0, to: 1 },
    Step { item: 2, from: 2, to: 0 },
    Step { item: 1, from: 4, to: 2 },
  ]

  expect steps_to(problem, [1, 2, 0, 3]) == [Stage { steps, cost: 2 }]
}

test "a pipeline joins its pinned item's rack, unless that saves too little" {
  set_time_limit(120s)
  problem = Problem(
    matrix(17, (from, to) => 100 * Int(to == from + 1)),
    racks(10, 40),
    forbidden: List.filled_by(400, slot => (9, slot)).filter(pair => pair != (9, 360)),
    start: List.filled_by(17, item => 40 * (item % 10) + item / 10),
    move_charges: List.filled(17, 10),
  )

  limit: Int? = each(none, 16)
  expect answer(problem, limit, Options { min_saving: 14_240 }) is :solved(joined)
    and joined.cost == 1760
    and joined.moved.size == 16
    and joined.moved.all(item => joined.slots[item] > 360)
  expect answer(problem, limit, Options { min_saving: 14_241 }) is :solved(kept)
    and kept.slots == problem.start
    and kept.cost == 16_000
    and not kept.is_optimal
}
