import random
import ./model { Case, floors, no_traffic, random_case_up_to }
import ./narrow { Narrow }
import ./tabu_table { expect_general_moves }
import ./wide { Wide }
import ./width { Extent }

test "narrow tiles offer the general table's moves" (seed: Int) {
  problem =
    random_case_up_to(seed, [9, 40][seed.floor_mod(2)], [1, 9, 1000][seed.floor_mod(3)]).problem()
  expect_general_moves(TileTable<Narrow>.new(problem), problem, 25, seed)
}

test "wide tiles offer the general table's moves" (seed: Int) {
  problem = random_case_up_to(
    seed,
    [9, 40][seed.floor_mod(2)],
    [1, 9, 1_000_000][seed.floor_mod(3)],
  ).problem()
  expect_general_moves(TileTable<Wide>.new(problem), problem, 25, seed)
}

test "tiles and partners that a swap doesn't affect are rightly skipped" {
  var rng = random.new(each(1, 2))
  var case = Case { traffic: no_traffic(70), distances: floors(16, 5) }
  for _ in 0..each(30, 2000) { case.traffic[rng.below(70)][rng.below(70)] = rng.below(50) }
  problem = case.problem()
  expect_general_moves(TileTable<Narrow>.new(problem), problem, 100, 0)
  expect_general_moves(TileTable<Wide>.new(problem), problem, 100, 1)
}

// Every amount, distance and charge is either 0 or the largest.
fn extreme_case(seed: Int, traffic: Int, distance: Int, charge: Int) -> Case {
  var case = random_case_up_to(seed, 20, 1)
  case.traffic = case.traffic.map(row => row.map(amount => amount * traffic))
  case.distances = case.distances.map(row => row.map(length => length * distance))
  case.move_charges = case.move_charges.map(amount => amount * charge)
  case
}

// The case with the largest factor that an arithmetic accepts.
fn at_the_limit(case_for: fn(Int) -> Case, most: Int, fits: fn(Extent) -> Bool) -> Problem {
  var low = 0, high = most
  while low < high {
    middle = high - (high - low) / 2
    if fits(Extent(case_for(middle).problem())) { low = middle } else { high = middle - 1 }
  }

  case_for(low).problem()
}

test "narrow tiles have room for the largest numbers that they accept" (seed: Int) {
  problem = at_the_limit(
    factor => match seed.floor_mod(3) {
      0 => extreme_case(seed, 16_383, factor, 5)
      1 => extreme_case(seed, factor, 8191, 5)
      else => extreme_case(seed, 3, 3, factor)
    },
    1 << 30,
    narrow.fits,
  )

  expect_general_moves(TileTable<Narrow>.new(problem), problem, 25, seed)
}

test "wide tiles round nothing at the largest numbers that they accept" (seed: Int) {
  problem = at_the_limit(
    factor => match seed.floor_mod(3) {
      0 => extreme_case(seed, 3, factor, 5)
      1 => extreme_case(seed, factor, 3, 5)
      else => extreme_case(seed, 3, 3, factor)
    },
    1 << 50,
    wide.fits,
  )

  expect_general_moves(TileTable<Wide>.new(problem), problem, 25, seed)
}
