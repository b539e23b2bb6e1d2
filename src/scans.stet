// Passes over a row of a matrix, in vectors. A large problem's traffic is mostly zeros.
import masks
import parallel

// One core can't read memory as fast as several, but with fewer rows than this they're in its
// cache.
const min_shared_rows = 500

// Works something out for each row of a square matrix, on several cores if it's large.
pub inline fn for_each_row<T>(count: Size, pass: pure fn(Int) -> T) -> List<T> {
  if count < min_shared_rows {
    List.filled_by(count, pass)
  } else {
    parallel.filled_by(count, pass)
  }
}

pub const run_size = 32

// Whether a whole run of numbers starts at a position, and they're all 0.
pub inline fn is_quiet_run(row: [Int], at: Size) -> Bool {
  claim if result {
    at + run_size <= row.size and every k in at..at + run_size { row[k] == 0 }
  }

  at + run_size <= row.size and masks.bitmask_x32(k => row[at + k] != 0) == 0
}

// Whether these are the positions, in order, of the numbers before end that aren't 0.
pub spec fn lists_busy(positions: [u32], row: [Int], end: Int) -> Bool {
  end <= row.size
    and (every at in positions { at < end and row[at] != 0 })
    and (every at in 0..end {
      row[at] == 0 or any listed in positions { listed == at }
    })
    and every j in 0..positions.size {
      every i in 0..j { positions[i] < positions[j] }
    }
}

pub spec fn are_busy_cells(cells: [List<u32>], rows: [List<Int>]) -> Bool {
  cells.size == rows.size and every at, row in rows { lists_busy(cells[at], row, row.size) }
}

// For each row, the positions of the numbers that aren't 0.
pub fn busy_cells(rows: [List<Int>]) -> List<List<u32>> {
  claim are_busy_cells(result, rows)

  for_each_row(rows.size, at => find_busy(rows[at]))
}

simd fn find_busy(row: [Int]) -> List<u32> {
  claim lists_busy(result, row, row.size)

  var positions = List<u32>()
  var at: Size = 0
  while at + run_size <= row.size {
    var busy = u64(masks.bitmask_x32(k => row[at + k] != 0))
    spec var seen = 0
    while busy != 0 {
      invariant 0 <= seen <= run_size and lists_busy(positions, row, at + seen)
      invariant every k in 0..64 {
        has_bit(busy, k) == (seen <= k < run_size and row[at + k] != 0)
      }

      spec seen = masks.first_set_bit(busy) + 1
      positions.push(u32(at + masks.first_set_bit(busy)))
      busy = masks.clear_first_set_bit(busy)
    }

    at += run_size
  }

  for position in at..row.size {
    invariant lists_busy(positions, row, position)

    if row[position] != 0 { positions.push(u32(position)) }
  }

  positions
}

pub simd fn count_busy(row: [Int]) -> Int { row.count(number => number != 0) }

// The least and the greatest of a row's numbers and 0.
pub simd fn extremes(row: [Int]) -> (Int, Int) {
  claim result.0 <= 0 <= result.1 and every number in row { result.0 <= number <= result.1 }
  claim (result.0 == 0 or row.has(result.0)) and (result.1 == 0 or row.has(result.1))

  var least = 0, most = 0
  for number in row { (least, most) = (min(least, number), max(most, number)) }
  (least, most)
}

pub simd fn total(row: [Int]) -> i128 {
  claim result == row.sum()

  var sum = i128(0)
  for at in 0..row.size by run_size {
    invariant sum == row[..at].sum()

    if is_quiet_run(row, at) { continue }
    for number in row[at..min(at + run_size, row.size)] { sum += number }
  }

  sum
}
