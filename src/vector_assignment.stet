// Solves 16 assignment problems side by side, one in each lane of a vector. It takes the same steps
// as assignment.least_total, and so ends with the same prices.
//
// The numbers are whole, and a forbidden cell is infinite. Any number that's too large for T to
// hold exactly may be rounded, since it's over the limit either way.
import masks
import cpu/simd512
import ./rows { chosen, higher, lower, minus, plus }

// For each problem, the row that has the fewest cells that could be in an assignment below the
// limit, and a bit for the column of each of those. There are none if there's no such assignment.
pub data Choices { solved: u16 = 0, rows: [u32; 16] = [0; 16], columns: [u32; 16] = [0; 16] }

// A column's tag has its own bit, and the row that's in it. Its trail has its tag, the bits of the
// columns on the path to it, and the row that the path would move into it.
const column_bits: u32 = 0xffff
const row_shift = 16
const mover_shift = 24
const no_row: u32 = 16

// costs has the cells of each row in turn. Only the cells in each problem's usable columns are
// counted as choices.
pub simd fn fewest_choices<T: Float + Ordered, width>(
  costs: [[T; 16]],
  limits: [T; 16],
  usable: [u32; 16],
) -> Choices {
  require costs.size <= 16 * width

  simd512.enable()
  (zeros, endless) = ([T(0); 16], [T.infinity(); 16])
  row_count = min(costs.size / width, 16)
  var left = limits, solved = masks.bitmask_x16(k => limits[k] > T(0))
  var row_prices = [zeros; 16], entered = [zeros; 16], surcharges = [zeros; width]
  var tags = [[u32(0); 16]; width]
  for j in 0..width { tags[j] = [(u32(1) << j) | (no_row << row_shift); 16] }
  for new_row in 0..row_count {
    // Dijkstra's search, until each lane has found an unused column or reached its limit.
    var extra = [endless; width], trails = copy tags, cells = [zeros; width]
    var trail = [u32(new_row) << mover_shift; 16], settled = [u32(0); 16], base = zeros
    var path = [u32(0); 16], path_cost = zeros, searching = solved
    for j in 0..width { cells[j] = costs[new_row * width + j] }
    for i in 0..new_row { entered[i] = endless }
    loop {
      var least = copy left, nearest = [u32(0); 16]
      for j in 0..width {
        for k in 0..16 {
          cost = cells[j][k] + surcharges[j][k] + base[k]
          trails[j][k] = if cost < extra[j][k] { trail[k] | tags[j][k] } else { trails[j][k] }
          extra[j][k] = if cost < extra[j][k] { cost } else { extra[j][k] }
          is_nearer = (settled[k] & (u32(1) << j) == 0) & (extra[j][k] < least[k])
          nearest[k] = if is_nearer { trails[j][k] } else { nearest[k] }
          least[k] = if is_nearer { extra[j][k] } else { least[k] }
        }
      }

      var row = [no_row; 16]
      for k in 0..16 { row[k] = (nearest[k] >> row_shift) & 31 }
      over = searching & masks.bitmask_x16(k => nearest[k] == 0)
      ended = searching & masks.bitmask_x16(k => row[k] == no_row)
      solved &= ~over
      searching &= ~(over | ended)
      for k in 0..16 {
        path[k] = if (ended >> k) & 1 != 0 { nearest[k] } else { path[k] }
      }

      for k in 0..16 {
        path_cost[k] = if (ended >> k) & 1 != 0 { least[k] } else { path_cost[k] }
      }

      if searching == 0 { break }

      // A lane that has stopped gets an infinite base, so it finds nothing more.
      for k in 0..16 {
        row[k] = if (searching >> k) & 1 != 0 { row[k] } else { no_row }
      }

      for k in 0..16 { settled[k] |= nearest[k] }
      for k in 0..16 {
        trail[k] = (nearest[k] & column_bits) | (row[k] << mover_shift)
      }

      base = endless
      for i in 0..new_row {
        lanes = masks.bitmask_x16(k => row[k] == u32(i))
        line = costs.chunk(i, width)
        base = chosen(lanes, minus(least, row_prices[i]), base)
        entered[i] = chosen(lanes, least, entered[i])
        for j in 0..width { cells[j] = chosen(lanes, line[j], cells[j]) }
      }
    }

    if solved == 0 { return Choices {} }
    left = minus(left, path_cost)
    row_prices[new_row] = path_cost
    for i in 0..new_row {
      row_prices[i] = plus(row_prices[i], higher(minus(path_cost, entered[i]), zeros))
    }

    for j in 0..width {
      surcharges[j] = plus(surcharges[j], higher(minus(path_cost, extra[j]), zeros))
      for k in 0..16 {
        moved = (u32(1) << j) | ((trails[j][k] >> mover_shift) << row_shift)
        tags[j][k] = if path[k] & (u32(1) << j) != 0 { moved } else { tags[j][k] }
      }
    }
  }

  choose<T, width>(costs, solved, left, row_prices[..row_count], surcharges, usable)
}

// The same for small square problems, with no search. Those prices are the only ones in which each
// column's is as near to 0 as it can be, so a row's is just what the total would fall by without
// it.
pub simd fn fewest_choices_in_square<T: Float + Ordered, width>(
  costs: [[T; 16]],
  limits: [T; 16],
  usable: [u32; 16],
) -> Choices {
  require costs.size == width * width

  simd512.enable()
  (zeros, endless) = ([T(0); 16], [T.infinity(); 16])

  // For each set of rows, the least that they cost in as many of the first columns, or in one more.
  var tight = [zeros; 1 << width], loose = [zeros; 1 << width]
  for high in 0..1 << (width - 4) {
    for low in 0..16 {
      set = 16 * high + low
      if set == 0 { continue }
      size = u32(set).count_ones()
      var least = endless, looser = endless
      for i in 0..width {
        if (set >> i) & 1 == 0 { continue }
        least = lower(least, plus(tight[set ^ (1 << i)], costs[i * width + size - 1]))
        if size < width {
          looser = lower(looser, plus(loose[set ^ (1 << i)], costs[i * width + size]))
        }
      }

      (tight[set], loose[set]) = (least, lower(least, looser))
    }
  }

  all = (1 << width) - 1
  total = tight[all]
  solved = masks.bitmask_x16(k => total[k] < limits[k])
  if solved == 0 { return Choices {} }
  var row_prices = [zeros; width], surcharges = [zeros; width]
  for i in 0..width {
    row_prices[i] = minus(total, loose[all ^ (1 << i)])
    for j in 0..width {
      surcharges[j] = higher(surcharges[j], minus(row_prices[i], costs[i * width + j]))
    }
  }

  choose<T, width>(costs, solved, minus(limits, total), row_prices, surcharges, usable)
}

// A cell is a choice if it's over its prices by less than what's left of the limit.
inline fn choose<T: Float + Ordered, width>(
  costs: [[T; 16]],
  solved: u16,
  left: [T; 16],
  row_prices: [[T; 16]],
  all_surcharges: [[T; 16]; width],
  usable: [u32; 16],
) -> Choices {
  var surcharges = copy all_surcharges
  for j in 0..width {
    for k in 0..16 {
      surcharges[j][k] = if usable[k] & (u32(1) << j) != 0 {
        surcharges[j][k]
      } else {
        T.infinity()
      }
    }
  }

  var fewest = [T.infinity(); 16], rows = [u32(0); 16], columns = [u32(0); 16]
  for i in 0..row_prices.size {
    var count = [T(0); 16], bits = [u32(0); 16]
    line = costs.chunk(i, width)
    room = plus(left, row_prices[i])
    for j in 0..width {
      for k in 0..16 {
        is_choice = line[j][k] + surcharges[j][k] < room[k]
        count[k] = if is_choice { count[k] + T(1) } else { count[k] }
        bits[k] = if is_choice { bits[k] | (u32(1) << j) } else { bits[k] }
      }
    }

    lanes = solved & masks.bitmask_x16(k => count[k] < fewest[k])
    fewest = chosen(lanes, count, fewest)
    rows = chosen(lanes, [u32(i); 16], rows)
    columns = chosen(lanes, bits, columns)
  }

  Choices { solved, rows, columns }
}
