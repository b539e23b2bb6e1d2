import random
import ./model { Case, grid, random_case, shuffled, swapped }

test "a swap's saving depends on the direction of the traffic" {
  problem = Problem([[0, 3], [1, 0]], [[0, 10], [100, 0]])
  var table = SwapTable(problem, [1, 0])
  expect table.cost == 310 and table.saving(0, 0) == 180
  table.swap(0, 0)
  expect table.slots() == [0, 1] and table.cost == 130 and table.saving(0, 1) == -180
}

test "moving to an empty slot pays the charge, and moving back refunds it" {
  problem = Problem([[0, 9], [0, 0]], grid(1, 3), start: [0, 2], move_charges: [4, 6])
  var table = SwapTable(problem, problem.start)
  expect table.best_swap() == Swap { item: 0, slot: 1, saving: 5 }
  table.swap(0, 1)
  expect table.slots() == [1, 2] and table.saving(0, 0) == -5
}

test "a swap is refused if it's forbidden to either item" {
  problem = Problem([[0, 1], [1, 0]], grid(1, 2), forbidden: [(1, 0)])
  var table = SwapTable(problem, [0, 1])
  expect table.saving(0, 1) is none and table.saving(1, 0) is none and table.best_swap() is none
  expect table.swap(0, 1) fails :forbidden(1)
  expect table.swap(1, 0) fails :forbidden(1)
  expect table.slots() == [0, 1]
  expect SwapTable(problem, [1, 0]) fails :forbidden(1)
}

// The README's example.
fn three_in_a_row() -> Problem {
  Problem([[0, 1, 10], [0, 0, 0], [5, 0, 0]], grid(1, 3), [(1, 2)], [0, 1, 2], [2, 3, 100])
}

test "an exchange is found as a move of either item, and comes back the way that passed" {
  problem = three_in_a_row()
  table = SwapTable(problem, problem.start)
  expect table.best_swap_where(swap => swap.item == 1) == Swap { item: 1, slot: 0, saving: 10 }
  expect table.best_swap_where(swap => swap.slot == 0) == Swap { item: 1, slot: 0, saving: 10 }
  expect table.best_swap_where(swap => swap.item == 2) == Swap { item: 2, slot: 0, saving: -102 }
}

test "a test can't get a forbidden swap, or a move to the item's own slot" {
  problem = three_in_a_row()
  table = SwapTable(problem, problem.start)
  expect table.best_swap_where(swap => swap.item == 1 and swap.slot == 2) is none
  expect table.best_swap_where(swap => swap.item == 1 and swap.slot == 1) is none
}

test "a test keeps an item still by refusing both the item and its slot" {
  problem = three_in_a_row()
  table = SwapTable(problem, problem.start)
  expect table.best_swap_where(swap => swap.item != 1) == Swap { item: 0, slot: 1, saving: 10 }
  expect table.best_swap_where(swap => swap.item != 1 and table.item_in(swap.slot) != 1)
    == Swap { item: 0, slot: 2, saving: -102 }
}

test "an exchange that passes both ways is a move of the item with the lower number" {
  problem = three_in_a_row()
  table = SwapTable(problem, problem.start)
  expect table.best_swap_where(_ => true) == Swap { item: 0, slot: 1, saving: 10 }
  expect table.best_swap() == Swap { item: 0, slot: 1, saving: 10 }
}

fn expect_right_savings(case: Case, table: SwapTable) {
  slots = table.slots()
  cost = case.cost(slots)
  expect case.is_valid(slots) and table.cost == cost
  var real_savings = List<Int>()
  for item in 0..slots.size {
    for slot in 0..case.distances.size {
      after = swapped(slots, item, slot)
      if case.is_valid(after) {
        expect table.saving(item, slot) == cost - case.cost(after)
        if after != slots { real_savings.push(cost - case.cost(after)) }
      } else {
        expect table.saving(item, slot) is none
      }
    }
  }

  expect table.best_swap()?.saving == real_savings.max()
  if table.best_swap() is some(best) { expect table.saving(best.item, best.slot) == best.saving }
}

test "every predicted saving is the real one, after any swaps" (seed: Int) {
  var case = random_case(seed, 9), rng = random.new(seed)
  var slots = copy shuffled(edit rng, case.distances.size)[..case.traffic.size]
  if slots.is_empty() { return }
  case.forbidden.retain(((item, slot)) => slots[item] != slot)
  problem = case.problem()
  var table = SwapTable(problem, slots)
  for _ in 0..8 {
    expect_right_savings(case, table)
    item = rng.below(slots.size)
    slot = rng.below(case.distances.size)
    if case.is_valid(swapped(slots, item, slot)) {
      table.swap(item, slot)
      slots = swapped(slots, item, slot)
    } else {
      expect table.swap(item, slot) fails :forbidden(_)
    }

    expect table.slots() == slots
  }
}

test "the best swap that passes any test is found, written the way that passes" (seed: Int) {
  var case = random_case(seed, 7), rng = random.new(seed)
  slots = copy shuffled(edit rng, case.distances.size)[..case.traffic.size]
  case.forbidden.retain(((item, slot)) => slots[item] != slot)
  problem = case.problem()
  share = [0.1, 0.5, 0.9][rng.below(3)]
  passes = slots.map(_ => case.distances.map(_ => rng.chance(share)))
  var passing = List<Swap>()
  for item in 0..slots.size {
    for slot in 0..case.distances.size {
      after = swapped(slots, item, slot)
      if passes[item][slot] and after != slots and case.is_valid(after) {
        passing.push(Swap { item, slot, saving: case.cost(slots) - case.cost(after) })
      }
    }
  }

  found = SwapTable(problem, slots).best_swap_where(swap => passes[swap.item][swap.slot])
  expect found?.saving == passing.map(swap => swap.saving).max()
  best = found else return
  expect passing.has(best)
  if slots.find(best.slot) is some(other) and other < best.item {
    expect not passes[other][slots[best.item]]
  }
}
