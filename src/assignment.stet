// The linear assignment problem: give each row of a matrix its own column, at the least total cost.
//
// The graph library solves this too, but only for 32-bit costs, with no forbidden cells, and
// without the prices that let the exact search rule out a branch before it enters it.

// Marks a cell that can't be chosen.
pub const forbidden = Int.max_value()

pub type Bound { pub readonly total: Int, row_prices: List<Int>, column_prices: List<Int> }

// No assignment that uses this cell costs less than the result.
pub fn Bound.with_cell(self, row: Int, column: Int, cost: Int) -> Int {
  if cost == forbidden { return forbidden }
  @total + cost - @row_prices[row] - @column_prices[column]
}

// The Hungarian method. No cell costs less than the prices of its row and column together, and each
// chosen cell costs exactly that.
type Solver {
  bound: Bound,
  row_in: List<Int?>,  // For each column.
  // The search for one row's path. For each column: how much it adds to the total to free it, the
  // column before it on that path, and whether that's final.
  extra: List<Int>,
  previous: List<Int?>,
  is_settled: List<Bool>,
}

// Finds the least total, or returns none if no assignment costs less than limit. costs holds one
// row after another, and has no negative number.
pub fn least_total(costs: [Int], rows: Size, columns: Size, limit: Int) -> Bound? {
  require costs.size == rows * columns

  if limit <= 0 { return none }
  var solver = Solver {
    bound: Bound {
      total: 0,
      row_prices: List.filled(rows, 0),
      column_prices: List.filled(columns, 0),
    },
    row_in: List.filled(columns, none),
    extra: List.filled(columns, forbidden),
    previous: List.filled(columns, none),
    is_settled: List.filled(columns, false),
  }

  for row in 0..rows {
    end = try solver.find_path(costs, row, limit - solver.bound.total)
    solver.reprice(row, solver.extra[end])
    solver.follow_path(row, end)
  }

  take solver.bound
}

// Dijkstra's search from a new row to the nearest unused column, if that's nearer than limit.
fn Solver.find_path(edit self, costs: [Int], new_row: Int, limit: Int) -> Int? {
  @extra.fill(forbidden)
  @is_settled.fill(false)
  var row = new_row, via: Int? = none, so_far = 0
  loop {
    var nearest: Int? = none, least = limit
    base = so_far - @bound.row_prices[row]
    for column, cost in costs.chunk(row, @row_in.size) {
      if @is_settled[column] { continue }
      if cost != forbidden {
        extra = base + cost - @bound.column_prices[column]
        if extra < @extra[column] { (@extra[column], @previous[column]) = (extra, via) }
      }

      if @extra[column] < least { (nearest, least) = (column, @extra[column]) }
    }

    reached = try nearest
    row = @row_in[reached] else return reached
    @is_settled[reached] = true
    (via, so_far) = (reached, least)
  }
}

// Changes the prices so that each cell on the path costs exactly its prices.
fn Solver.reprice(edit self, new_row: Int, path_cost: Int) {
  @bound.total += path_cost
  @bound.row_prices[new_row] = path_cost
  for column, is_settled in @is_settled {
    if is_settled and @row_in[column] is some(row) {
      @bound.row_prices[row] += path_cost - @extra[column]
      @bound.column_prices[column] -= path_cost - @extra[column]
    }
  }
}

fn Solver.follow_path(edit self, new_row: Int, end: Int) {
  var column = end
  while @previous[column] is some(before) {
    @row_in[column] = @row_in[before]
    column = before
  }

  @row_in[column] = new_row
}
