import random
import ./model { Case, floors, hub, no_traffic, random_case_up_to }
import ./narrow { Narrow }
import ./tabu_table { expect_general_moves }
import ./wide { Wide }
import ./width { Extent }

test "narrow tiles offer the general table's moves" (seed: Int) {
  problem =
    random_case_up_to(seed, [9, 40][seed.floor_mod(2)], [1, 9, 1000][seed.floor_mod(3)]).problem()
  expect_general_moves(TileTable<Narrow>.new(problem), problem, 25, seed)
}

test "wide tiles offer the general table's moves" (seed: Int) {
  problem = random_case_up_to(
    seed,
    [9, 40][seed.floor_mod(2)],
    [1, 9, 1_000_000][seed.floor_mod(3)],
  ).problem()
  expect_general_moves(TileTable<Wide>.new(problem), problem, 25, seed)
}

test "tiles and partners that a swap doesn't affect are rightly skipped" {
  var rng = random.new(each(1, 2))
  var case = Case { traffic: no_traffic(70), distances: floors(16, 5) }
  for _ in 0..each(30, 2000) { case.traffic[rng.below(70)][rng.below(70)] = rng.below(50) }
  problem = case.problem()
  expect_general_moves(TileTable<Narrow>.new(problem), problem, 100, 0)
  expect_general_moves(TileTable<Wide>.new(problem), problem, 100, 1)
}

// Every amount, distance and charge is either 0 or the largest.
fn extreme_case(seed: Int, traffic: Int, distance: Int, charge: Int) -> Case {
  var case = random_case_up_to(seed, 20, 1)
  case.traffic = case.traffic.map(row => row.map(amount => amount * traffic))
  case.distances = case.distances.map(row => row.map(length => length * distance))
  case.move_charges = case.move_charges.map(amount => amount * charge)
  case
}

// The case with the largest factor that an arithmetic accepts.
fn at_the_limit(case_for: fn(Int) -> Case, most: Int, fits: fn(Extent) -> Bool) -> Problem {
  var low = 0, high = most
  while low < high {
    middle = high - (high - low) / 2
    if fits(Extent(case_for(middle).problem())) { low = middle } else { high = middle - 1 }
  }

  case_for(low).problem()
}

test "narrow tiles have room for the largest numbers that they accept" (seed: Int) {
  problem = at_the_limit(
    factor => match seed.floor_mod(3) {
      0 => extreme_case(seed, 16_383, factor, 5)
      1 => extreme_case(seed, factor, 8191, 5)
      else => extreme_case(seed, 3, 3, factor)
    },
    1 << 30,
    narrow.fits,
  )

  expect_general_moves(TileTable<Narrow>.new(problem), problem, 25, seed)
}

test "wide tiles round nothing at the largest numbers that they accept" (seed: Int) {
  problem = at_the_limit(
    factor => match seed.floor_mod(3) {
      0 => extreme_case(seed, 3, factor, 5)
      1 => extreme_case(seed, factor, 3, 5)
      else => extreme_case(seed, 3, 3, factor)
    },
    1 << 50,
    wide.fits,
  )

  expect_general_moves(TileTable<Wide>.new(problem), problem, 25, seed)
}

// Each bit of a pattern says whether a cell is 0 or the largest.
fn patterned(size: Int, pattern: Int, largest: Int) -> List<List<Int>> {
  List.filled_by(size, from => List.filled_by(size, to => {
    ((pattern >> (size * from + to)) & 1) * largest
  }))
}

// An unfinished update is farthest from the real saving when one pair has all the traffic.
test "narrow tiles have room for a saving that's partway through an update" {
  (traffic, distances) = (each(0..16), each(0..16))
  problem = at_the_limit(
    factor => Case {
      traffic: patterned(2, traffic, 16_383),
      distances: patterned(2, distances, factor),
    },
    1 << 30,
    narrow.fits,
  )

  expect_general_moves(TileTable<Narrow>.new(problem), problem, 4, 0)
}

test "narrow tiles have room for an item that all the others send to, or receive from" {
  (sent, received) = each((16_383, 0), (0, 16_383), (16_383, 16_383))
  problem = at_the_limit(factor => hub(40, sent, received, factor), 1 << 30, narrow.fits)
  expect_general_moves(TileTable<Narrow>.new(problem), problem, 10, 0)
}

// Item 0 sends from the only slot that's far to leave, and item 1 receives in the only one that's
// far to reach.
test "narrow tiles have room for a swap that saves all the traffic of both its items" {
  traffic = List.filled_by(40, from => List.filled_by(40, to => {
    if (from == 0 and to > 1) or (from > 1 and to == 1) { 16_383 } else { 0 }
  }))

  problem = at_the_limit(
    factor => Case {
      traffic,
      distances: traffic.map(row => row.map(cell => cell.sign() * factor)),
    },
    1 << 30,
    narrow.fits,
  )

  expect_general_moves(TileTable<Narrow>.new(problem), problem, 10, 0)
}
