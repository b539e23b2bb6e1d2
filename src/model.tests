// Random problems, and the spec's rules in their plainest form, for tests to compare with. The
// rules read only what the user gave, and call none of the package's code.
import random
import ./problem { Problem, max_cost }
import /test/common/matrices { matrix, steps_apart }

pub data Case {
  traffic: List<List<Int>>,
  distances: List<List<Int>>,
  forbidden: List<(Int, Int)> = [],
  start: List<Int> = [],
  move_charges: List<Int> = [],
}

pub fn Case.problem(self) -> Problem {
  Problem(@traffic, @distances, @forbidden, @start, @move_charges)
}

pub fn Case.is_valid(self, slots: [Int]) -> Bool {
  slots.size == @traffic.size
    and Set.of(slots).size == slots.size
    and slots.all(slot => 0 <= slot < @distances.size)
    and @forbidden.all(((item, slot)) => slots[item] != slot)
}

pub fn Case.cost(self, slots: [Int]) -> Int {
  var total = 0
  for from, row in @traffic {
    for to, amount in row { total += amount * @distances[slots[from]][slots[to]] }
  }

  for item, charge in @move_charges {
    if slots[item] != @start[item] { total += charge }
  }

  total
}

pub fn Case.moves(self, slots: [Int]) -> Int {
  List.filled_by(slots.size, item => item).count(item => slots[item] != @start[item])
}

pub fn Case.charges(self, slots: [Int]) -> Int {
  List
    .filled_by(@move_charges.size, item => @move_charges[item] * Int(slots[item] != @start[item]))
    .sum()
}

// A problem with up to max_slots slots. It may be sparse, lopsided, full of ties, close to the
// limit on costs, or impossible, and its start may be missing or invalid.
pub fn random_case(seed: Int, max_slots: Int) -> Case { random_case_up_to(seed, max_slots, none) }

// The same, but it can be given the largest amount and distance.
pub fn random_case_up_to(seed: Int, max_slots: Int, largest_number: Int?) -> Case {
  var rng = random.new(seed)
  slot_count = max(rng.below(max_slots + 1), rng.below(max_slots + 1))
  item_count = if rng.chance(0.5) { slot_count } else { rng.below(slot_count + 1) }
  largest = largest_number else [1, 9, 1000, 900_000_000 / max(item_count, 1)][rng.below(4)]
  var case = Case {
    traffic: random_matrix(edit rng, item_count, largest),
    distances: random_matrix(edit rng, slot_count, largest),
  }

  forbidden_share = [0.0, 0.2, 0.55][rng.below(3)]
  for item in 0..item_count {
    for slot in 0..slot_count {
      if rng.chance(forbidden_share) { case.forbidden.push((item, slot)) }
    }
  }

  if rng.chance(0.3) { return case }
  case.start = shuffled(edit rng, slot_count)[..item_count]
  if item_count > 0 and rng.chance(0.2) { case.start[0] = rng.below(slot_count) }
  if rng.chance(0.5) {
    case.forbidden.retain(((item, slot)) => case.start[item] != slot)
  }

  if rng.chance(0.6) {
    for _ in 0..item_count { case.move_charges.push(rng.below(largest * largest + 1)) }
  }

  case
}

fn random_matrix(edit rng: random.Rng, size: Int, largest: Int) -> List<List<Int>> {
  density = [0.2, 0.7, 1.0][rng.below(3)]
  is_symmetric = rng.chance(0.3)
  var rows = List.filled(size, List.filled(size, 0))
  for from in 0..size {
    for to in 0..size {
      if is_symmetric and to < from {
        rows[from][to] = rows[to][from]
      } else if rng.chance(density) {
        rows[from][to] = rng.below(largest + 1)
      }
    }
  }

  rows
}

pub fn shuffled(edit rng: random.Rng, count: Int) -> List<Int> {
  var numbers = List.filled_by(count, number => number)
  rng.shuffle(edit numbers)
  numbers
}

// The distances between the cells of a grid, along its rows and columns.
pub fn grid(rows: Int, columns: Int) -> List<List<Int>> {
  matrix(rows * columns, (from, to) => steps_apart(from, to, columns))
}

// The placement after an item goes to a slot, and whatever is there goes to the item's old slot.
pub fn swapped(slots: [Int], item: Int, slot: Int) -> List<Int> {
  var after = slots.map(each => if each == slot { slots[item] } else { each })
  after[item] = slot
  after
}

// Whether any permitted swap, or move to an empty slot, makes a placement cheaper.
pub fn Case.has_saving_swap(self, slots: [Int], max_moves: Int? = none) -> Bool {
  cost = @cost(slots)
  any item in 0..slots.size, slot in 0..@distances.size {
    after = swapped(slots, item, slot)
    @is_valid(after)
      and @cost(after) < cost
      and (if max_moves is some(most) { @moves(after) <= most } else { true })
  }
}

// Whether any permitted swap, or move to an empty slot, leaves fewer items moved at the same cost.
pub fn Case.has_needless_move(self, slots: [Int]) -> Bool {
  if @start.is_empty() { return false }
  (cost, moves) = (@cost(slots), @moves(slots))
  any item in 0..slots.size, slot in 0..@distances.size {
    after = swapped(slots, item, slot)
    @moves(after) < moves and @is_valid(after) and @cost(after) == cost
  }
}

pub fn Case.valid_placements(self) -> List<List<Int>> {
  var placements: List<List<Int>> = [[]]
  for item in 0..@traffic.size {
    var longer = List<List<Int>>()
    for slots in placements {
      for slot in 0..@distances.size {
        if not slots.has(slot) and not @forbidden.has((item, slot)) { longer.push(slots + [slot]) }
      }
    }

    placements = longer
  }

  placements
}

pub fn no_traffic(item_count: Int) -> List<List<Int>> {
  List.filled(item_count, List.filled(item_count, 0))
}

// The pairs to forbid, so that each item may only use the slots in its own list.
pub fn forbid_all_but(permitted: [List<Int>], slot_count: Int) -> List<(Int, Int)> {
  var forbidden = List<(Int, Int)>()
  for item, slots in permitted {
    for slot in 0..slot_count {
      if not slots.has(slot) { forbidden.push((item, slot)) }
    }
  }

  forbidden
}

// Traffic between the neighbors of a shuffled grid. At best, all of it goes a distance of 1.
pub fn hidden_grid(rows: Int, columns: Int, seed: Int) -> List<List<Int>> {
  var rng = random.new(seed)
  cells = shuffled(edit rng, rows * columns)
  distances = grid(rows, columns)
  cells.map(from => cells.map(to => if distances[from][to] == 1 { 1 + (from + to) % 5 } else { 0 }))
}

// From Nugent, Vollmann and Ruml (1968). On a grid of 3 by 4, its least cost is known to be 578.
pub const nugent_12: List<List<Int>> = [
  [0, 5, 2, 4, 1, 0, 0, 6, 2, 1, 1, 1],
  [5, 0, 3, 0, 2, 2, 2, 0, 4, 5, 0, 0],
  [2, 3, 0, 0, 0, 0, 0, 5, 5, 2, 2, 2],
  [4, 0, 0, 0, 5, 2, 2, 10, 0, 0, 5, 5],
  [1, 2, 0, 5, 0, 10, 0, 0, 0, 5, 1, 1],
  [0, 2, 0, 2, 10, 0, 5, 1, 1, 5, 4, 0],
  [0, 2, 0, 2, 0, 5, 0, 10, 5, 2, 3, 3],
  [6, 0, 5, 10, 0, 1, 10, 0, 0, 0, 5, 0],
  [2, 4, 5, 0, 0, 1, 5, 0, 0, 0, 10, 10],
  [1, 5, 2, 0, 5, 5, 2, 0, 0, 0, 5, 0],
  [1, 0, 2, 5, 1, 4, 3, 5, 10, 5, 0, 2],
  [1, 0, 2, 5, 1, 0, 3, 0, 10, 0, 2, 0],
]

// Corridors that are joined by stairs at one end, which take longer to go up than down.
pub fn floors(count: Int, rooms: Int) -> List<List<Int>> {
  matrix(count * rooms, (from, to) => {
    climb = to / rooms - from / rooms
    if climb == 0 {
      (from - to).abs()
    } else {
      from % rooms + to % rooms + max(5 * climb, -3 * climb)
    }
  })
}

// Item 0 sends one amount to every other item, and receives another from each. Slot 0 is 1 from
// every other slot, and the rest are far apart.
pub fn hub(count: Int, sent: Int, received: Int, far: Int) -> Case {
  Case {
    traffic: matrix(count, (from, to) => {
      if from == to { 0 } else if from == 0 { sent } else if to == 0 { received } else { 0 }
    }),
    distances: matrix(count, (from, to) => {
      if from == to { 0 } else if from == 0 or to == 0 { 1 } else { far }
    }),
  }
}

// All the traffic and distances are random, and nothing is forbidden.
pub fn dense_case(seed: Int, item_count: Int, slot_count: Int) -> Case {
  var rng = random.new(seed)
  Case {
    traffic: matrix(item_count, (_, _) => rng.below(100)),
    distances: matrix(slot_count, (_, _) => rng.below(100)),
  }
}

// A random case with new numbers, whose traffic and charges use up the whole limit on costs.
// They're in a few large lumps, and each distance is either nothing or the longest.
pub fn case_at_the_limit(seed: Int, max_slots: Int) -> Case {
  var case = random_case_up_to(seed, max_slots, 1), rng = random.new(seed)
  items = case.traffic.size
  if items == 0 { return case }
  longest = [1, 1_000_000_000, max_cost / 4][rng.below(3)]
  case.distances = case.distances.map(row => row.map(length => length * longest))
  case.traffic = no_traffic(items)
  case.move_charges.fill(0)
  for lump in 0..4 {
    if lump > 0 and not case.move_charges.is_empty() and rng.chance(0.5) {
      case.move_charges[rng.below(items)] += max_cost / 4
    } else {
      case.traffic[rng.below(items)][rng.below(items)] += max_cost / 4 / longest
    }
  }

  case
}

// A random case whose slots are in a few racks, of any sizes and in any order. The racks may be
// farther across than they are apart, and the numbers may use up the limit on costs.
pub fn case_in_racks(seed: Int, max_slots: Int) -> Case {
  var rng = random.new(seed)
  var case = if seed % 4 == 0 {
    case_at_the_limit(seed, max_slots)
  } else {
    random_case(seed, max_slots)
  }

  (between, count) = (case.distances, case.distances.size)
  rack_of = List.filled_by(count, _ => rng.below(count.ceil_div(2)))
  case.distances = matrix(count, (from, to) => {
    between[rack_of[from]][if from == to { count - 1 } else { rack_of[to] }]
  })

  case
}
