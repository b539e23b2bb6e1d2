// The linear assignment problem: give each row of a matrix its own column, at the least total cost.
//
// The graph library solves this too, but only for 32-bit costs, with no forbidden cells, and
// without the prices that let the exact search rule out a branch before it enters it.
part assignment_proofs

import ./problem { entry }

// Marks a cell that can't be chosen.
pub const forbidden = Int.max_value()

pub type Bound { pub readonly total: Int, row_prices: List<Int>, column_prices: List<Int> }

pub spec fn cost_at(costs: [Int], columns: Int, row: Int, column: Int) -> Int {
  entry(costs, row * columns + column)
}

// Each row's column.
pub spec data Assignment { chosen: [Int] }

pub spec fn is_assignment(costs: [Int], rows: Int, columns: Int, chosen: [Int]) -> Bool {
  chosen.size == rows and chosen.all_distinct(column => column) and every row, column in chosen {
    0 <= column < columns and cost_at(costs, columns, row, column) != forbidden
  }
}

// What the first count rows cost.
pub spec fn total_of(costs: [Int], columns: Int, chosen: [Int], count: Int) -> Int {
  if count <= 0 { return 0 }
  total_of(costs, columns, chosen, count - 1)
    + cost_at(costs, columns, count - 1, entry(chosen, count - 1))
}

pub spec fn none_costs_less(costs: [Int], rows: Int, columns: Int, limit: Int) -> Bool {
  every each: Assignment {
    if is_assignment(costs, rows, columns, each.chosen) {
      total_of(costs, columns, each.chosen, rows) >= limit
    }
  }
}

pub spec fn Bound.is_right(self, costs: [Int], rows: Int, columns: Int) -> Bool {
  @row_prices.size == rows
    and @column_prices.size == columns
    and @total == @row_prices.sum() + @column_prices.sum()
    and are_prices(costs, @row_prices, @column_prices)
}

pub spec fn Bound.least_with(self, row: Int, column: Int, cost: Int) -> Int {
  if cost == forbidden { return forbidden }
  @total + cost - entry(@row_prices, row) - entry(@column_prices, column)
}

pub proof fn cell_bounds_assignment(
  bound: Bound,
  costs: [Int],
  columns: Int,
  chosen: [Int],
  row: Int,
) {
  require bound.is_right(costs, chosen.size, columns), 0 <= row < chosen.size
  require is_assignment(costs, chosen.size, columns, chosen)
  claim total_of(costs, columns, chosen, chosen.size)
    >= bound.least_with(row, chosen[row], cost_at(costs, columns, row, chosen[row]))

  first_rows_pay(costs, bound.row_prices, bound.column_prices, chosen, row, chosen.size)
  chosen_prices_are_some(bound.column_prices, chosen)
}

// No assignment that uses this cell costs less than the result.
pub fn Bound.with_cell(self, row: Int, column: Int, cost: Int) -> Int {
  claim result == @least_with(row, column, cost)

  if cost == forbidden { return forbidden }
  @total + cost - @row_prices[row] - @column_prices[column]
}

// The Hungarian method. No cell costs less than the prices of its row and column together, and each
// chosen cell costs exactly that.
type Solver {
  bound: Bound,
  row_in: List<Int?>,  // For each column.
  // The search for one row's path. For each column: how much it adds to the total to free it, the
  // column before it on that path, and whether that's final.
  extra: List<Int>,
  previous: List<Int?>,
  is_settled: List<Bool>,
}

// Finds the least total, or returns none if no assignment costs less than limit. costs holds one
// row after another, and has no negative number.
pub fn least_total(costs: [Int], rows: Size, columns: Size, limit: Int) -> Bound? {
  require costs.size == rows * columns
  proved require every cost in costs { cost >= 0 }
  claim if result is some(bound) { bound.is_right(costs, rows, columns) and bound.total < limit }
  claim result is none or limit > 0
  claim if result is none { none_costs_less(costs, rows, columns, limit) }

  if limit <= 0 { return none }

  var solver = Solver {
    bound: Bound {
      total: 0,
      row_prices: List.filled(rows, 0),
      column_prices: List.filled(columns, 0),
    },
    row_in: List.filled(columns, none),
    extra: List.filled(columns, forbidden),
    previous: List.filled(columns, none),
    is_settled: List.filled(columns, false),
  }

  for row in 0..rows {
    // The prices bound every assignment at each step, so the search can stop at any row.
    invariant solver.is_ready(costs, rows, columns, row) and solver.bound.total < limit

    room = limit - solver.bound.total
    end = solver.find_path(costs, row, room) else {
      spec risen = solver.repriced(row, room, columns)
      proof prices_can_rise(solver, costs, row, room)
      proof prices_bound_all(costs, risen.rows, risen.columns)
      return none
    }

    proof prices_can_rise(solver, costs, row, solver.extra[end])
    solver.reprice(row, solver.extra[end])
    solver.follow_path(row, end)
  }

  take solver.bound
}

// Dijkstra's search from a new row to the nearest unused column, if that's nearer than limit.
fn Solver.find_path(edit self, costs: [Int], new_row: Int, limit: Int) -> Int? {
  proved require @is_ready(costs, @bound.row_prices.size, @row_in.size, new_row)
  proved require new_row < @bound.row_prices.size, limit > 0
  claim @has_tried_all(costs, new_row, -1)
  claim if result is some(end) {
    0 <= end < @extra.size and @extra[end] < limit and @has_settled(@extra[end])
  } else {
    @has_settled(limit)
  }

  @extra.fill(forbidden)
  @is_settled.fill(false)
  var row = new_row, via: Int? = none, so_far = 0
  loop {
    invariant so_far < limit and @has_settled(so_far) and @has_tried_all(costs, new_row, row)
    invariant if via is some(last) {
      0 <= last < @row_in.size
        and @is_settled[last]
        and @row_in[last] == row
        and @extra[last] == so_far
    } else {
      row == new_row and so_far == 0
    }

    spec before = @extra
    var nearest: Int? = none, least = limit
    base = so_far - @bound.row_prices[row]
    for column, cost in costs.chunk(row, @row_in.size) {
      invariant @has_settled(so_far) and @has_tried(costs, row, so_far, column)
      invariant every each, extra in @extra {
        extra <= before[each]
          and if @is_settled[each] {
            extra == before[each]
          } else {
            each >= column or extra >= least
          }
      }

      invariant if nearest is some(at) {
        0 <= at < column and not @is_settled[at] and @extra[at] == least and least < limit
      } else {
        least == limit
      }

      if @is_settled[column] { continue }
      if cost != forbidden {
        extra = base + cost - @bound.column_prices[column]
        if extra < @extra[column] { (@extra[column], @previous[column]) = (extra, via) }
      }

      if @extra[column] < least { (nearest, least) = (column, @extra[column]) }
    }

    reached = try nearest
    row = @row_in[reached] else return reached
    @is_settled[reached] = true
    (via, so_far) = (reached, least)
  }
}

// Changes the prices so that each cell on the path costs exactly its prices.
fn Solver.reprice(edit self, new_row: Int, path_cost: Int) {
  proved require 0 <= new_row < @bound.row_prices.size, @row_in.size == @bound.column_prices.size
  proved require @is_settled.size == @row_in.size
  claim @bound.total == old @bound.total + path_cost
  claim @has_prices((old self).repriced(new_row, path_cost, @row_in.size))

  @bound.total += path_cost
  @bound.row_prices[new_row] = path_cost
  for column, is_settled in @is_settled {
    if is_settled and @row_in[column] is some(row) {
      @bound.row_prices[row] += path_cost - @extra[column]
      @bound.column_prices[column] -= path_cost - @extra[column]
    }
  }
}

fn Solver.follow_path(edit self, new_row: Int, end: Int) {
  proved require has_each_row_once(@row_in, new_row, -1), new_row >= 0
  claim has_each_row_once(@row_in, new_row + 1, -1)

  var column = end
  while @previous[column] is some(before) {
    @row_in[column] = @row_in[before]
    column = before
  }

  @row_in[column] = new_row
}
