// Passes over a row of a matrix, in vectors. A large problem's traffic is mostly zeros.
import masks

pub const run_size = 32

// Whether a whole run of numbers starts at a position, and they're all 0.
pub inline fn is_quiet_run(row: [Int], at: Size) -> Bool {
  claim if result {
    at + run_size <= row.size and every k in at..at + run_size { row[k] == 0 }
  }

  at + run_size <= row.size and masks.bitmask_x32(k => row[at + k] != 0) == 0
}

// Lists the positions of the numbers that aren't 0.
pub simd fn find_busy(row: [Int], edit positions: List<Size>) {
  positions.clear()
  var at: Size = 0
  while at + run_size <= row.size {
    var busy = u64(masks.bitmask_x32(k => row[at + k] != 0))
    while busy != 0 {
      positions.push(at + masks.first_set_bit(busy))
      busy = masks.clear_first_set_bit(busy)
    }

    at += run_size
  }

  for position in at..row.size {
    if row[position] != 0 { positions.push(position) }
  }
}

pub simd fn count_busy(row: [Int]) -> Int { row.count(number => number != 0) }

// The least and the greatest of a row's numbers and 0.
pub simd fn extremes(row: [Int]) -> (Int, Int) {
  var least = 0, most = 0
  for number in row { (least, most) = (min(least, number), max(most, number)) }
  (least, most)
}

pub simd fn total(row: [Int]) -> i128 {
  var sum = i128(0)
  for at in 0..row.size by run_size {
    if is_quiet_run(row, at) { continue }
    for number in row[at..min(at + run_size, row.size)] { sum += number }
  }

  sum
}
