// Repairs the start of a problem that's too large for the search to shake, so that a needless move
// made by the repair would still be there in the solution.
import closepairs { Problem, solve }
import random

const item_count = 1000
const slot_count = 1200
const dear = 1
const dear_charge = 1_000_000_000

data NeedlessMove { name: Text, cost: Int, could_cost: Int }

fn matrix(size: Int, cell: fn(Int, Int) -> Int) -> List<List<Int>> {
  List.filled_by(size, from => List.filled_by(size, to => cell(from, to)))
}

// Services in racks of four. Each starts in the slot of its own number, apart from the first, which
// is free to move. permitted gives the only slots that each of the first few may use, and repair is
// a way to place those without moving the one that's dear to move.
fn try_repair(name: Str, first_start: Int, permitted: [List<Int>], repair: [Int]) -> NeedlessMove? {
  var rng = random.new(1), forbidden = List<(Int, Int)>()
  for item, slots in permitted {
    for slot in 0..slot_count {
      if not slots.has(slot) { forbidden.push((item, slot)) }
    }
  }

  var start = List.filled_by(item_count, item => item), charges = List.filled(item_count, 10)
  (start[0], charges[0], charges[dear]) = (first_start, 0, dear_charge)
  problem = Problem(
    matrix(item_count, (_, _) => if rng.below(item_count) < 4 { rng.below(1000) } else { 0 }),
    matrix(slot_count, (a, b) => if a == b { 0 } else if a / 4 == b / 4 { 1 } else { 10 }),
    forbidden,
    start,
    charges,
  )

  (cost, could_cost) = (solve(problem).cost, problem.cost(repair + start[repair.size..]))
  if cost > could_cost { NeedlessMove { name, cost, could_cost } } else { none }
}

data Failed { moves: List<NeedlessMove> }

fn main() {
  tries = [
    try_repair("a new item starts in a used slot", 1, [[1, 1100], [1, 1150]], [1100, 1]),
    try_repair("a slot is closed", 0, [[1, 2], [1, 1150], [2, 1100]], [2, 1, 1100]),
  ]

  moves = tries.filter_map(move => move)
  if not moves.is_empty() { fail Failed { moves } }
}
