import random
import ./model { Case, no_traffic }

test "a row gives up its cheapest column to one that needs it more" {
  costs = [1, 2, 9, 1, 8, forbidden]
  expect least_total(costs, 2, 3, 99)?.total == 3
  expect least_total(costs, 2, 3, 3) is none
  expect least_total([1, forbidden, 1, forbidden], 2, 2, 99) is none
}

test "the total is the least, and a cell's bound is never too high" (seed: Int) {
  var rng = random.new(seed)
  rows = rng.below(6)
  columns = rng.between(max(rows, 1), 6)
  largest = [3, 100, 100_000_000_000_000_000][rng.below(3)]
  var shape = Case { traffic: no_traffic(rows), distances: no_traffic(columns) }
  var costs = List<Int>()
  for cell in 0..rows * columns {
    is_forbidden = rng.chance(0.25)
    if is_forbidden { shape.forbidden.push((cell / columns, cell % columns)) }
    costs.push(if is_forbidden { forbidden } else { rng.below(largest) })
  }

  bound = least_total(costs, rows, columns, Int.max_value())
  var totals = List<Int>()
  for chosen in shape.valid_placements() {
    total = List.filled_by(rows, row => costs[row * columns + chosen[row]]).sum()
    totals.push(total)
    for row, column in chosen {
      expect bound is some(found)
        and found.with_cell(row, column, costs[row * columns + column]) <= total
    }
  }

  expect bound?.total == totals.min()
}
