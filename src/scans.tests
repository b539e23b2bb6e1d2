import random

test "each pass agrees with a plain one" (seed: Int) {
  var rng = random.new(seed)
  share = [0.0, 0.02, 0.9][rng.below(3)]
  row = List.filled_by(rng.below(140), _ => if rng.chance(share) {
    rng.between(-50, 50)
  } else {
    0
  })

  positions = find_busy(row).map(at => Int(at))
  expect positions == List.filled_by(row.size, at => at).filter(at => row[at] != 0)
  expect count_busy(row) == positions.size and total(row) == row.sum()
  expect extremes(row) == ((row + [0]).min() else 1, (row + [0]).max() else 1)
}

test "each row gets its own result, however many there are" {
  count = each(0, 3, min_shared_rows + 1)
  expect for_each_row(count, at => 2 * at) == List.filled_by(count, at => 2 * at)
}
