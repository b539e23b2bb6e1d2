// Makes the exact search's branches and bounds them, 16 at a time. The estimates are the same as in
// exact.stet, but the slots are the lanes of a vector, and the sorted lists are kept up to date.
import masks
import cpu/simd512
import ./problem { Problem }
import ./rows { Lane, chosen }
import ./vector_assignment { Choices }

pub const max_slots = 16

type Row<T> = [T; 16]

// The way to a branch. For each item that was placed, it has four bits for its position among the
// items that were left, and four for its slot's, with the latest ones lowest.
pub data Route { depth: Size = 0, rows: u64 = 0, columns: u64 = 0 }

pub fn Route.then(self, row: Int, column: Int) -> Route {
  Route { depth: @depth + 1, rows: (@rows << 4) | u64(row), columns: (@columns << 4) | u64(column) }
}

// The row and the column that were chosen at a depth.
fn Route.turn(self, depth: Int) -> (Lane, Lane) {
  shift = 4 * (@depth - 1 - depth)
  (Int((@rows >> shift) & 15), Int((@columns >> shift) & 15))
}

// The problem, as floats.
pub type Sheet<T> {
  pub readonly item_count: Size,
  slot_count: Size,
  sent_to: [Row<T>; 16],  // For each item, what each item sends to it.
  received_from: [Row<T>; 16],
  distance_to: [Row<T>; 16],  // For each slot, how far it is to there from each slot.
  distance_from: [Row<T>; 16],
  twins: [u32; 16],                            // For each slot, the bit of its earlier twin.
  first_forks: List<(Fork<T>, List<Row<T>>)>,  // For each item that could be placed first.
}

// A branch whose next item has been chosen, which has all that its children share.
data Fork<T> {
  prices: Row<T>,  // Of the chosen item, in each slot.
  sent: Row<T>,    // What each of the other unplaced items sends to it.
  received: Row<T>,
  items: [u32; 16],  // Those other items.
  slots: [u32; 16],  // Those that are empty.
  empty: u32,        // A bit for each of those.
  cost: T,           // Of the items that have been placed.
  route: Route,
  row: Lane,  // The chosen item's position among the unplaced ones.
}

// Branches of one depth, which wait until there are 16 of them.
pub type Level<T> {
  pub readonly rows: Size,  // How many items are left.
  columns: Size,
  width: Size,  // The columns, rounded up to a size that there's code for.

  fork_count: Size = 0,
  forks: List<Fork<T>>,  // The branches' parents, and a spare.
  // For each fork, three lists that are each one longer than the width. The first has each unplaced
  // item's prices. The second has, in each one's lane, what it sends to the others, from the most.
  // The third has, in each slot's lane, its distances to the other empty ones, from the least.
  lists: List<Row<T>>,

  pub readonly count: Size = 0,
  fork_of: [u8; 16] = [0; 16],
  column_of: [u8; 16] = [0; 16],
  usable: [u32; 16] = [0; 16],  // A bit for each column whose slot has no empty twin.
  spent: Row<T>,  // The cost of the items that have been placed.
  estimates: List<[Row<T>; 16]>,  // For each row and then each branch, with a lane for each column.
  costs: List<Row<T>>,  // The same, for each row and then each column, with a lane for each branch.

  // Once the branches are bounded, the children that are still to be made.
  choices: Choices = Choices {},
}

const spare = 16

pub fn Sheet.new<T: Float + Ordered>(problem: Problem, earlier_twins: [Int?]) -> Sheet<T> {
  require 2 <= problem.item_count <= problem.slot_count <= max_slots

  (traffic, distances) = (problem.traffic, problem.distances)
  var twins = [u32(0); 16]
  for slot, earlier in earlier_twins {
    if earlier is some(twin) { twins[slot] = u32(1) << twin }
  }

  Sheet {
    item_count: traffic.size,
    slot_count: distances.size,
    sent_to: square<T>(traffic.size, (to, from) => traffic[from][to]),
    received_from: square<T>(traffic.size, (from, to) => traffic[from][to]),
    distance_to: square<T>(distances.size, (to, from) => distances[from][to]),
    distance_from: square<T>(distances.size, (from, to) => distances[from][to]),
    twins,
    first_forks: List.filled_by(traffic.size, item => first_fork<T>(problem, item)),
  }
}

fn square<T: Float + Ordered>(size: Size, cell: fn(Int, Int) -> Int) -> [Row<T>; 16] {
  var cells = [[T(0); 16]; 16]
  for row in 0..size {
    for column in 0..size { cells[row][column] = T(cell(row, column)) }
  }

  cells
}

fn first_fork<T: Float + Ordered>(problem: Problem, first: Lane) -> (Fork<T>, List<Row<T>>) {
  stride = width_for<T>(problem.slot_count - 1) + 1
  var fork = blank_fork<T>(), lists = List.filled(3 * stride, [T(0); 16])
  (fork.prices, fork.row) = (prices_alone<T>(problem, first), first)
  others = List.filled_by(problem.item_count, item => item).filter(item => item != first)
  for at, item in others {
    fork.items[at] = u32(item)
    fork.sent[at] = T(problem.traffic[item][first])
    fork.received[at] = T(problem.traffic[first][item])
    lists[at] = prices_alone<T>(problem, item)
    amounts = others.filter(other => other != item).map(other => problem.traffic[item][other])
    for rank, amount in amounts.sorted().reversed() { lists[stride + rank][at] = T(amount) }
  }

  for slot, row in problem.distances {
    fork.slots[slot] = u32(slot)
    fork.empty |= u32(1) << slot
    for rank, length in (row[..slot] + row[slot + 1..]).sorted() {
      lists[2 * stride + rank][slot] = T(length)
    }
  }

  (fork, lists)
}

fn blank_fork<T: Float + Ordered>() -> Fork<T> {
  zeros = [T(0); 16]
  Fork {
    prices: zeros,
    sent: zeros,
    received: zeros,
    items: [0; 16],
    slots: [0; 16],
    empty: 0,
    cost: T(0),
    route: Route {},
    row: 0,
  }
}

fn prices_alone<T: Float + Ordered>(problem: Problem, item: Int) -> Row<T> {
  var prices = [T.infinity(); 16]
  for slot, is_permitted in problem.is_permitted[item] {
    if is_permitted { prices[slot] = T(problem.cost_alone(item, slot)) }
  }

  prices
}

// Each width has its own copy of the vector code. Large costs are rare, so they make do with two,
// which keeps a program smaller and quicker to build.
inline fn has_every_width<T: Float + Ordered>() -> Bool { T.float_bits() == 32 }

fn width_for<T: Float + Ordered>(columns: Size) -> Size {
  if not has_every_width<T>() { return columns.round_up(8) }
  if columns <= 8 { max(columns, 4) } else if columns <= 12 { columns.round_up(2) } else { 16 }
}

// The levels from one item placed, down to one item left.
pub fn new_levels<T: Float + Ordered>(sheet: Sheet<T>) -> List<Level<T>> {
  zeros = [T(0); 16]
  List.filled_by(sheet.item_count - 1, at => {
    (rows, columns) = (sheet.item_count - 1 - at, sheet.slot_count - 1 - at)
    width = width_for<T>(columns)
    Level<T> {
      rows,
      columns,
      width,
      forks: List.filled(spare + 1, blank_fork<T>()),
      lists: List.filled((spare + 1) * 3 * (width + 1), zeros),
      spent: zeros,
      estimates: List.filled(rows, [zeros; 16]),
      costs: List.filled(rows * width, zeros),
    }
  })
}

// Adds a branch to its level, by way of the spare forks above that.
pub fn follow<T: Float + Ordered>(sheet: Sheet<T>, edit levels: [Level<T>], route: Route) {
  var from = 0
  for at in 0..route.depth {
    (row, _) = route.turn(at)
    to = if at + 1 == route.depth { levels[at].fork_count } else { spare }
    if at == 0 {
      (fork, lists) = sheet.first_forks[row]
      levels[0].forks[to] = fork
      levels[0].lists.chunk(to, lists.size).copy_from(lists)
    } else {
      fork_for_width(sheet, levels[at - 1], from, route.turn(at - 1).1, row, edit levels[at], to)
    }

    from = to
  }

  (_, column) = route.turn(route.depth - 1)
  _ = add_for_width(sheet, edit levels[route.depth - 1], 1 << column)
}

pub inline fn Level.has_children(self) -> Bool { @choices.solved != 0 }
pub inline fn Level.is_busy(self) -> Bool { @count > 0 or @has_children() }

// Makes the children of bounded branches, until there are no more or their level is full.
pub fn Level.make_children<T: Float + Ordered>(
  edit self,
  sheet: Sheet<T>,
  edit children: Level<T>,
) {
  while @choices.solved != 0 and children.count < 16 {
    at = masks.first_set_bit(@choices.solved)
    var columns = u64(@choices.columns[at])
    if columns != 0 {
      fork_for_width(
        sheet,
        self,
        @fork_of[at],
        @column_of[at],
        @choices.rows[at],
        edit children,
        children.fork_count,
      )
      columns = add_for_width(sheet, edit children, columns)
      @choices.columns[at] = u32(columns)
    }

    @choices.solved ^= u16(columns == 0) << at
  }
}

// Empties the level, leaving the route to each branch that was still to be looked at.
pub fn Level.hand_back<T: Float + Ordered>(edit self, edit routes: List<Route>) {
  for at in 0..16 {
    fork = @forks[Int(@fork_of[at])]
    if at < @count { routes.push(fork.route.then(fork.row, @column_of[at])) }
    if (@choices.solved >> at) & 1 == 0 { continue }
    route = fork.route.then(fork.row, @column_of[at])
    for column in 0..@columns {
      if (@choices.columns[at] >> column) & 1 != 0 {
        routes.push(route.then(@choices.rows[at], column))
      }
    }
  }

  @clear()
}

pub fn Level.clear(edit self) { (@count, @fork_count, @choices.solved) = (0, 0, 0) }

// Finds the children of each waiting branch that could cost less than best.
pub fn Level.bound<T: Float + Ordered>(edit self, best: T) {
  @spent[@count..].fill(T.infinity())
  (@count, @fork_count) = (0, 0)
  match @width {
    4 if has_every_width<T>() => bound<T, 4>(edit self, best)
    5 if has_every_width<T>() => bound<T, 5>(edit self, best)
    6 if has_every_width<T>() => bound<T, 6>(edit self, best)
    7 if has_every_width<T>() => bound<T, 7>(edit self, best)
    8 => bound<T, 8>(edit self, best)
    10 if has_every_width<T>() => bound<T, 10>(edit self, best)
    12 if has_every_width<T>() => bound<T, 12>(edit self, best)
    else => bound<T, 16>(edit self, best)
  }
}

inline fn fork_for_width<T: Float + Ordered>(
  sheet: Sheet<T>,
  above: Level<T>,
  from: Int,
  column: Lane,
  row: Lane,
  edit level: Level<T>,
  to: Int,
) {
  match level.width {
    4 if has_every_width<T>() => make_fork<T, 4>(sheet, above, from, column, row, edit level, to)
    5 if has_every_width<T>() => make_fork<T, 5>(sheet, above, from, column, row, edit level, to)
    6 if has_every_width<T>() => make_fork<T, 6>(sheet, above, from, column, row, edit level, to)
    7 if has_every_width<T>() => make_fork<T, 7>(sheet, above, from, column, row, edit level, to)
    8 => make_fork<T, 8>(sheet, above, from, column, row, edit level, to)
    10 if has_every_width<T>() => make_fork<T, 10>(sheet, above, from, column, row, edit level, to)
    12 if has_every_width<T>() => make_fork<T, 12>(sheet, above, from, column, row, edit level, to)
    else => make_fork<T, 16>(sheet, above, from, column, row, edit level, to)
  }
}

inline fn add_for_width<T: Float + Ordered>(
  sheet: Sheet<T>,
  edit level: Level<T>,
  columns: u64,
) -> u64 {
  match level.width {
    4 if has_every_width<T>() => add_branches<T, 4>(sheet, edit level, columns)
    5 if has_every_width<T>() => add_branches<T, 5>(sheet, edit level, columns)
    6 if has_every_width<T>() => add_branches<T, 6>(sheet, edit level, columns)
    7 if has_every_width<T>() => add_branches<T, 7>(sheet, edit level, columns)
    8 => add_branches<T, 8>(sheet, edit level, columns)
    10 if has_every_width<T>() => add_branches<T, 10>(sheet, edit level, columns)
    12 if has_every_width<T>() => add_branches<T, 12>(sheet, edit level, columns)
    else => add_branches<T, 16>(sheet, edit level, columns)
  }
}

simd fn bound<T: Float + Ordered, width>(edit level: Level<T>, best: T) {
  simd512.enable()
  for row, branches in level.estimates {
    var across = [[T(0); 16]; 16], down = [[T(0); 16]; 16]
    for at in 0..16 { across[at] = branches[at] }
    for j in 0..16 {
      for k in 0..16 { down[j][k] = across[k][j] }
    }

    edit costs = level.costs.chunk(row, width)
    for j in 0..width { costs[j] = down[j] }
    costs[level.columns..].fill([T.infinity(); 16])
  }

  limits = rows.minus([best; 16], level.spent)
  if width <= 7 {
    if level.rows == width {
      level.choices =
        vector_assignment.fewest_choices_in_square<T, width>(level.costs, limits, level.usable)
      return
    }
  }

  level.choices = vector_assignment.fewest_choices<T, width>(level.costs, limits, level.usable)
}

// Makes a fork from one above it, whose item goes in a column, and in which a row is chosen next.
simd fn make_fork<T: Float + Ordered, width>(
  sheet: Sheet<T>,
  above: Level<T>,
  from: Int,
  column: Lane,
  row: Lane,
  edit level: Level<T>,
  to: Int,
) {
  simd512.enable()
  parent = above.forks[from]
  (item, slot) = (Int(parent.items[row] & 15), Int(parent.slots[column] & 15))
  (outward, inward) = (sheet.distance_to[slot], sheet.distance_from[slot])
  stride = above.width + 1
  before = above.lists.chunk(from, 3 * stride)
  edit after = level.lists.chunk(to, 3 * (width + 1))
  for at in 0..min(level.rows, width) {
    source = (at + Int(at >= row)) & 15
    after[at] =
      priced(before[source], parent.sent[source], outward, parent.received[source], inward)
  }

  // Each sorted list loses one number, and those after it move up.
  (amounts, lengths) = (before[stride..][..width], before[2 * stride..][..width + 1])
  sent = picked(sheet.sent_to[item], parent.items)
  for t in 0..width - 1 {
    var kept = amounts[t]
    for k in 0..16 {
      kept[k] = if kept[k] > sent[k] { kept[k] } else { amounts[t + 1][k] }
    }

    after[width + 1 + t] = without(kept, row)
  }

  for t in 0..width {
    after[2 * (width + 1) + t] = closed_up(lengths[t], lengths[t + 1], outward)
  }

  items = without(parent.items, row)
  level.forks[to] = Fork {
    prices: priced(before[row], parent.sent[row], outward, parent.received[row], inward),
    sent: without(sent, row),
    received: picked(sheet.received_from[item], items),
    items,
    slots: without(parent.slots, column),
    empty: parent.empty ^ (u32(1) << slot),
    cost: parent.cost + parent.prices[slot],
    route: parent.route.then(parent.row, column),
    row,
  }
}

// Adds a child of the newest fork for each of some columns, and returns those that didn't fit.
simd fn add_branches<T: Float + Ordered, width>(
  sheet: Sheet<T>,
  edit level: Level<T>,
  columns: u64,
) -> u64 {
  simd512.enable()
  from = level.fork_count
  level.fork_count += 1
  fork = level.forks[from]
  lists = level.lists.chunk(from, 3 * (width + 1))
  var left = columns, at = level.count
  while left != 0 and at < 16 {
    column = masks.first_set_bit(left) & 15
    left = masks.clear_first_set_bit(left)
    slot = Int(fork.slots[column] & 15)
    slots = without(fork.slots, column)
    (outward, inward) = (sheet.distance_to[slot], sheet.distance_from[slot])
    var lengths = [[T(0); 16]; width]
    for t in 0..width - 1 {
      lengths[t] = closed_up(lists[2 * (width + 1) + t], lists[2 * (width + 1) + t + 1], outward)
    }

    for row in 0..width {
      if row >= level.estimates.size { break }
      var sum = priced(lists[row], fork.sent[row], outward, fork.received[row], inward)
      for t in 0..width - 1 {
        for k in 0..16 {
          sum[k] = lengths[t][k].mul_add(lists[width + 1 + t][row], sum[k])
        }
      }

      level.estimates[row][at] = picked(sum, slots)
    }

    twins = picked(sheet.twins, slots)
    empty = fork.empty ^ (u32(1) << slot)
    level.usable[at] = masks.bitmask_x16(k => twins[k] & empty == 0)
    level.spent[at] = fork.cost + fork.prices[slot]
    (level.fork_of[at], level.column_of[at]) = (u8(from), u8(column))
    at += 1
  }

  level.count = at
  left
}

// An item's prices, with its traffic to and from one more that has been placed.
inline fn priced<T: Float + Ordered>(
  prices: Row<T>,
  sent: T,
  outward: Row<T>,
  received: T,
  inward: Row<T>,
) -> Row<T> {
  var row = prices
  for k in 0..16 {
    row[k] = inward[k].mul_add(received, outward[k].mul_add(sent, prices[k]))
  }

  row
}

// One place in each lane's rising list of distances, once one of them has been removed.
inline fn closed_up<T: Float + Ordered>(here: Row<T>, next: Row<T>, removed: Row<T>) -> Row<T> {
  var row = here
  for k in 0..16 {
    row[k] = if here[k] < removed[k] { here[k] } else { next[k] }
  }

  row
}

inline fn picked<T: Plain>(row: [T; 16], lanes: [u32; 16]) -> [T; 16] {
  var picks = row
  for k in 0..16 { picks[k] = row[Int(lanes[k] & 15)] }
  picks
}

// The lanes after the one that's left out move down.
inline fn without<T: Plain>(row: [T; 16], lane: Lane) -> [T; 16] {
  var next = row
  for k in 0..16 { next[k] = row[(k + 1) & 15] }
  chosen(u16((1 << lane) - 1), row, next)
}
