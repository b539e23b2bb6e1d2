// Repairs the start of a problem that's too large for the search to shake, so that a needless move
// made by the repair would still be there in the solution.
import closepairs { Options, Problem, solve }
import random
import /test/common/matrices { matrix, racks }

const item_count = 1000
const slot_count = 1200
const dear = 1
const dear_charge = 1_000_000_000

data NeedlessMove { name: Text, cost: Int, could_cost: Int }

// Services in racks of four. Each starts in the slot of its own number, apart from the first, which
// is free to move. permitted gives the only slots that each of the first few may use, and repair is
// a way to place those without moving the one that's dear to move.
fn try_repair(name: Str, first_start: Int, permitted: [List<Int>], repair: [Int]) -> NeedlessMove? {
  var rng = random.new(1), forbidden = List<(Int, Int)>()
  for item, slots in permitted {
    for slot in 0..slot_count {
      if not slots.has(slot) { forbidden.push((item, slot)) }
    }
  }

  var start = List.filled_by(item_count, item => item), charges = List.filled(item_count, 10)
  (start[0], charges[0], charges[dear]) = (first_start, 0, dear_charge)
  problem = Problem(
    matrix(item_count, (_, _) => if rng.below(item_count) < 4 { rng.below(1000) } else { 0 }),
    racks(slot_count / 4, 4),
    forbidden,
    start,
    charges,
  )

  (cost, could_cost) = (solve(problem).cost, problem.cost(repair + start[repair.size..]))
  if cost > could_cost { NeedlessMove { name, cost, could_cost } } else { none }
}

// Slots 0 and 1 of a corridor are closed. Their items can only go to the slots of two that are dear
// to move, or to one that's empty, so just one of those two has to make way.
fn close_two_slots() -> NeedlessMove? {
  permitted: List<List<Int>> = [[2, 3], [3, 4], [2, 4], [3, 5]]
  var forbidden = List<(Int, Int)>()
  for item in 0..item_count {
    for slot in 0..item_count + 2 {
      is_permitted = if item < 4 { permitted[item].has(slot) } else { slot >= 6 }
      if not is_permitted { forbidden.push((item, slot)) }
    }
  }

  others = List.filled_by(item_count - 4, at => at + 6)
  solution = solve(
    Problem(
      matrix(item_count, (from, to) => Int(from >= 4 and to == from + 1)),
      matrix(item_count + 2, (a, b) => (a - b).abs()),
      forbidden,
      [0, 1, 2, 3] + others,
      [0, 0, 1_000_000, 1_000_000] + others.map(_ => 10),
    )
  )

  if solution.slots == [3, 4, 2, 5] + others and solution.cost == 1_000_995 { return none }
  NeedlessMove { name: "two slots are closed", cost: solution.cost, could_cost: 1_000_995 }
}

// The slowest kind of repair that's known. The first half of 2,000 items have lost their slots, and
// may only use those of the rest, so each search looks at 1,000 rows or more.
fn close_half() -> NeedlessMove? {
  var forbidden = List<(Int, Int)>()
  for item in 0..2000 {
    for slot in 0..3000 {
      if slot < 1000 or (item < 1000 and slot >= 2000) { forbidden.push((item, slot)) }
    }
  }

  // One of the first half may also take the last slot, which lets the dearest item stay.
  forbidden.retain(pair => pair != (0, 2999))
  start = List.filled_by(2000, item => item)
  problem = Problem(matrix(2000, (_, _) => 0), matrix(3000, (_, _) => 0), forbidden, start, start)
  (cost, could_cost) = (solve(problem, Options { swaps: 0 }).cost, start.sum() - 1999)
  if cost > could_cost { NeedlessMove { name: "half are closed", cost, could_cost } } else { none }
}

data Failed { moves: List<NeedlessMove> }

fn main() {
  tries = [
    try_repair("a new item starts in a used slot", 1, [[1, 1100], [1, 1150]], [1100, 1]),
    try_repair("a slot is closed", 0, [[1, 2], [1, 1150], [2, 1100]], [2, 1, 1100]),
    close_two_slots(),
    close_half(),
  ]

  moves = tries.filter_map(move => move)
  if not moves.is_empty() { fail Failed { moves } }
}
