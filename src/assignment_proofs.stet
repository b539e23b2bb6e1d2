// Why the Hungarian method's prices bound every assignment. Nothing here is compiled.
part of assignment

// No cell costs less than its two prices, and no column's price is above 0.
spec fn are_prices(costs: [Int], row_prices: [Int], column_prices: [Int]) -> Bool {
  (every price in column_prices { price <= 0 })
    and every row in 0..row_prices.size, column in 0..column_prices.size {
      cost = cost_at(costs, column_prices.size, row, column)
      cost == forbidden or cost >= row_prices[row] + column_prices[column]
    }
}

// Different columns' prices add up to no less than all of them do.
proof fn chosen_prices_are_some(prices: [Int], chosen: [Int]) {
  require chosen.all_distinct(column => column),
    every column in chosen { 0 <= column < prices.size }
  require every price in prices { price <= 0 }
  decreases chosen.size
  claim chosen.sum(column => entry(prices, column)) >= prices.sum()

  if chosen.size > 0 {
    spec rest = chosen[..chosen.size - 1]
    spec others = prices.with_item_at(chosen[chosen.size - 1], 0)
    chosen_prices_are_some(others, rest)
  }
}

// An assignment pays the prices, and whatever one of its cells is over them.
proof fn first_rows_pay(
  costs: [Int],
  row_prices: [Int],
  column_prices: [Int],
  chosen: [Int],
  row: Int,
  count: Int,
) {
  spec columns = column_prices.size

  require are_prices(costs, row_prices, column_prices), 0 <= count <= row_prices.size
  require is_assignment(costs, row_prices.size, columns, chosen)

  claim total_of(costs, columns, chosen, count)
    >= row_prices[..count].sum()
      + chosen[..count].sum(column => entry(column_prices, column))
      + if 0 <= row < count {
        cost_at(costs, columns, row, chosen[row]) - row_prices[row] - column_prices[chosen[row]]
      } else {
        0
      }

  if count > 0 {
    first_rows_pay(costs, row_prices, column_prices, chosen, row, count - 1)
  }
}

proof fn prices_bound_all(costs: [Int], row_prices: [Int], column_prices: [Int]) {
  require are_prices(costs, row_prices, column_prices)
  claim every each: Assignment {
    if is_assignment(costs, row_prices.size, column_prices.size, each.chosen) {
      total_of(costs, column_prices.size, each.chosen, row_prices.size)
        >= row_prices.sum() + column_prices.sum()
    }
  } by {
    first_rows_pay(costs, row_prices, column_prices, each.chosen, -1, row_prices.size)
    chosen_prices_are_some(column_prices, each.chosen)
  }
}

// Each row before one is in at most one column, leaving aside a column that's being filled.
spec fn has_each_row_once(row_in: [Int?], new_row: Int, but: Int) -> Bool {
  every column, holder in row_in {
    if holder is some(row) and column != but {
      0 <= row < new_row and every other in 0..row_in.size {
        other == column or other == but or row_in[other] != row
      }
    }
  }
}

// What holds before each row is added.
spec fn Solver.is_ready(self, costs: [Int], rows: Int, columns: Int, new_row: Int) -> Bool {
  @bound.is_right(costs, rows, columns)
    and @row_in.size == columns
    and @extra.size == columns
    and @is_settled.size == columns
    and has_each_row_once(@row_in, new_row, -1)
    and 0 <= new_row <= rows
    and every later in new_row..rows { @bound.row_prices[later] == 0 }
}

// No column before end costs more to free than by way of a row that was reached at this cost.
spec fn Solver.has_tried(self, costs: [Int], row: Int, so_far: Int, end: Int) -> Bool {
  every column in 0..end {
    cost = cost_at(costs, @row_in.size, row, column)
    prices = entry(@bound.row_prices, row) + entry(@bound.column_prices, column)
    cost == forbidden or entry(@extra, column) <= so_far + cost - prices
  }
}

// The settled columns have rows, and they're the nearest: the line between the two is at level.
spec fn Solver.has_settled(self, level: Int) -> Bool {
  @extra.size == @row_in.size
    and @is_settled.size == @row_in.size
    and level >= 0
    and every column, is_settled in @is_settled {
      if is_settled {
        @extra[column] <= level and @row_in[column] is not none
      } else {
        @extra[column] >= level
      }
    }
}

// The new row and each settled column's row have been tried, apart from the one that's next.
spec fn Solver.has_tried_all(self, costs: [Int], new_row: Int, next: Int) -> Bool {
  @is_settled.size == @row_in.size
    and (next == new_row or @has_tried(costs, new_row, 0, @row_in.size))
    and every column, holder in @row_in {
      if @is_settled[column] and holder is some(row) and row != next {
        @has_tried(costs, row, entry(@extra, column), @row_in.size)
      }
    }
}

// How much a column's price falls, and its row's rises.
spec fn Solver.slack(self, column: Int, level: Int) -> Int {
  if 0 <= column < @is_settled.size and @is_settled[column] {
    level - entry(@extra, column)
  } else {
    0
  }
}

spec data Prices { rows: [Int], columns: [Int] }

spec fn Solver.has_prices(self, prices: Prices) -> Bool {
  @bound.row_prices == prices.rows and @bound.column_prices == prices.columns
}

// The prices once the first count columns have been repriced.
spec fn Solver.repriced(self, new_row: Int, level: Int, count: Int) -> Prices {
  require 0 <= new_row < @bound.row_prices.size, count <= @row_in.size == @bound.column_prices.size
  claim result.rows.size == @bound.row_prices.size and result.columns.size == @row_in.size

  if count <= 0 {
    return Prices {
      rows: @bound.row_prices.with_item_at(new_row, level),
      columns: @bound.column_prices,
    }
  }

  last = count - 1
  before = @repriced(new_row, level, last)
  row = @row_in[last] else return before
  if not (0 <= row < before.rows.size) { return before }
  Prices {
    rows: before.rows.with_item_at(row, before.rows[row] + @slack(last, level)),
    columns: before.columns.with_item_at(last, before.columns[last] - @slack(last, level)),
  }
}

proof fn repricing_shifts_slack(
  solver: Solver,
  costs: [Int],
  new_row: Int,
  level: Int,
  count: Int,
) {
  spec rows = solver.bound.row_prices
  spec columns = solver.bound.column_prices

  require solver.is_ready(costs, rows.size, columns.size, new_row), new_row < rows.size
  require solver.has_settled(level), 0 <= count <= columns.size

  spec after = solver.repriced(new_row, level, count)
  claim after.rows.sum() + after.columns.sum() == solver.bound.total + level
  claim after.rows[new_row] == level
  claim every column, price in after.columns {
    price == columns[column] - if column < count { solver.slack(column, level) } else { 0 }
  }

  claim every row, price in after.rows {
    row == new_row or price == rows[row] or any column in 0..count {
      solver.row_in[column] == row and price == rows[row] + solver.slack(column, level)
    }
  }

  if count > 0 {
    repricing_shifts_slack(solver, costs, new_row, level, count - 1)
  }
}

// Once no column that isn't settled is nearer than level, the prices can rise by that much.
proof fn prices_can_rise(solver: Solver, costs: [Int], new_row: Int, level: Int) {
  spec rows = solver.bound.row_prices.size
  spec columns = solver.row_in.size

  require solver.is_ready(costs, rows, columns, new_row), new_row < rows
  require solver.has_settled(level), solver.has_tried_all(costs, new_row, -1)

  spec after = solver.repriced(new_row, level, columns)
  claim are_prices(costs, after.rows, after.columns)
  claim after.rows.sum() + after.columns.sum() == solver.bound.total + level
  claim every later in new_row + 1..rows { after.rows[later] == 0 }

  repricing_shifts_slack(solver, costs, new_row, level, columns)
}
