// What the user asks for: which placements are valid, and what each one costs.
import ./cost_bounds
import ./pricing
import ./scans { run_size }

// Updating a saving passes through up to four times the largest cost, which has to fit in an Int.
pub const max_cost = 2_000_000_000_000_000_000

pub type Problem {
  pub readonly item_count: Size,
  pub readonly slot_count: Size,
  pub readonly traffic: List<List<Int>>,        // traffic[from][to], between items
  pub readonly distances: List<List<Int>>,      // distances[from][to], between slots
  pub readonly is_permitted: List<List<Bool>>,  // is_permitted[item][slot]
  pub readonly start: List<Int>,                // Each item's slot today, or empty.
  pub readonly move_charges: List<Int>,         // What each item pays to leave that slot, or empty.
}
  claim is_square(@traffic, @item_count) and is_square(@distances, @slot_count)
  claim @is_permitted.size == @item_count and every row in @is_permitted { row.size == @slot_count }
  claim @start.size == 0 or @start.size == @item_count
  claim @move_charges.size == 0 or @move_charges.size == @start.size
  claim every slot in @start { 0 <= slot < @slot_count }
  claim is_within_limits(@traffic, @distances, @move_charges)

// No number is negative, and all the traffic could go any one distance, and every item move, for no
// more than max_cost.
pub spec fn is_within_limits(traffic: [List<Int>], distances: [List<Int>], charges: [Int]) -> Bool {
  opaque

  limit = distance_limit(traffic, charges)
  has_no_negatives(traffic)
    and has_no_negatives(distances)
    and (every charge in charges { charge >= 0 })
    and limit >= 1
    and every row in distances {
      every length in row { length <= limit }
    }
}

pub spec fn distance_limit(traffic: [List<Int>], charges: [Int]) -> Int {
  (max_cost - charges.sum()) / max(total_of(traffic), 1)
}

pub spec fn total_of(rows: [List<Int>]) -> Int { rows.sum(row => row.sum()) }

pub spec fn has_no_negatives(rows: [List<Int>]) -> Bool {
  every row in rows {
    every number in row { number >= 0 }
  }
}

pub spec fn is_square(rows: [List<Int>], size: Int) -> Bool {
  rows.size == size and every row in rows { row.size == size }
}

// Every item has one permitted slot, and no slot is used twice.
pub spec fn Problem.is_valid(self, slots: [Int]) -> Bool {
  slots.size == @item_count
    and (every item, slot in slots { 0 <= slot < @slot_count and @is_permitted[item][slot] })
    and every item in 0..slots.size {
      every other in 0..item { slots[other] != slots[item] }
    }
}

// What a placement costs. The claims about costs and savings are all in terms of this.
pub spec fn Problem.true_cost(self, slots: [Int]) -> Int {
  items = range_list(0, @item_count)
  items.sum(item => @charge_in(slots, item) + items.sum(other => @traffic_cost(slots, item, other)))
}

// How many items end outside their starting slots.
pub spec fn Problem.true_moves(self, slots: [Int]) -> Int {
  range_list(0, @item_count).count(item => entry(slots, item) != entry(@start, item))
}

pub spec fn Problem.charge_in(self, slots: [Int], item: Int) -> Int {
  if entry(slots, item) == entry(@start, item) { 0 } else { entry(@move_charges, item) }
}

pub spec fn Problem.traffic_cost(self, slots: [Int], from: Int, to: Int) -> Int {
  cell(@traffic, from, to) * cell(@distances, entry(slots, from), entry(slots, to))
}

// A spec function needs a value for every input, so these two give 0 for what's out of range.
pub spec fn entry(numbers: [Int], at: Int) -> Int {
  if 0 <= at < numbers.size { numbers[at] } else { 0 }
}

pub spec fn cell(rows: [List<Int>], row: Int, column: Int) -> Int {
  if 0 <= row < rows.size { entry(rows[row], column) } else { 0 }
}

// Names an argument of Problem.new.
pub type Part = traffic | distances | forbidden | start | move_charges

pub type BadProblem =
  | not_square(Part)
  | not_one_per_item(Part)
  | negative(Part)
  | unknown_item(Part, Int)
  | unknown_slot(Part, Int)
  | charges_without_start
  | too_costly

BadProblem is Shown {
  fn text(self) -> Text {
    match self {
      :not_square(part) => "{part.name} needs as many numbers in each row as it has rows"
      :not_one_per_item(part) => "{part.name} needs one number for each item, or none at all"
      :negative(part) => "{part.name} has a negative number"
      :unknown_item(part, item) => "{part.name} names item {item}, which doesn't exist"
      :unknown_slot(part, slot) => "{part.name} names slot {slot}, which doesn't exist"
      :charges_without_start => "move_charges needs a start to count moves from"
      :too_costly => "a cost could be over {max_cost.with_commas()}, so use larger units"
    }
  }
}

// Each number is the first item that's wrongly placed.
pub type BadPlacement = not_one_per_item | unknown_slot(Int) | forbidden(Int) | shared_slot(Int)

BadPlacement is Shown {
  fn text(self) -> Text {
    match self {
      :not_one_per_item => "a placement needs one slot for each item"
      :unknown_slot(item) => "item {item} would be in a slot that doesn't exist"
      :forbidden(item) => "item {item} would be in a slot that's forbidden to it"
      :shared_slot(item) => "item {item} would share a slot with another"
    }
  }
}

// Moves are counted from a start, and this problem has items but no start.
pub data NoStart {}

NoStart is Shown {
  fn text(self) -> Text { "the problem needs a start to count moves from" }
}

// Checks the user's data. Each pair in forbidden is an item and a slot that it must stay out of.
// The start may be invalid, as when a slot has just been closed, but its slots have to exist.
pub fn Problem.new(
  take traffic: List<List<Int>>,
  take distances: List<List<Int>>,
  forbidden: [(Int, Int)] = [],
  take start: List<Int> = [],
  take move_charges: List<Int> = [],
) -> Problem fails BadProblem {
  claim if succeeds {
    result.traffic == old traffic
      and result.distances == old distances
      and result.start == old start
      and result.move_charges == old move_charges
  }

  claim if succeeds { permits_all_but(result.is_permitted, forbidden) }

  // Only bad data is refused.
  claim succeeds
    == (is_square(old traffic, old traffic.size)
      and is_square(old distances, old distances.size)
      and names_what_exists(forbidden, old traffic.size, old distances.size)
      and is_good_start(old start, old move_charges, old traffic.size, old distances.size)
      and is_within_limits(old traffic, old distances, old move_charges))

  item_count = traffic.size
  slot_count = distances.size
  total_traffic = checked_total(traffic)
  longest = checked_longest(distances)
  check_start(start, move_charges, item_count, slot_count)
  if not costs_fit(total_traffic, longest, move_charges) { fail :too_costly }
  is_permitted = permitted_slots(forbidden, item_count, slot_count)
  Problem { item_count, slot_count, traffic, distances, is_permitted, start, move_charges }
}

// A problem with no traffic, which costs only its charges.
pub fn with_only_charges(
  take is_permitted: List<List<Bool>>,
  slot_count: Size,
  take start: List<Int>,
  take move_charges: List<Int>,
) -> Problem {
  proved require every row in is_permitted { row.size == slot_count }
  proved require start.size == is_permitted.size, move_charges.sum() < max_cost
  proved require is_good_start(start, move_charges, start.size, slot_count)
  claim result.is_permitted == old is_permitted and result.slot_count == slot_count
  claim result.start == old start and result.move_charges == old move_charges

  item_count = start.size
  traffic = List.filled(item_count, List.filled(item_count, 0))
  distances = List.filled(slot_count, List.filled(slot_count, 0))
  Problem { item_count, slot_count, traffic, distances, is_permitted, start, move_charges }
}

spec fn names_what_exists(forbidden: [(Int, Int)], item_count: Int, slot_count: Int) -> Bool {
  every pair in forbidden { 0 <= pair.0 < item_count and 0 <= pair.1 < slot_count }
}

spec fn is_good_start(start: [Int], charges: [Int], item_count: Int, slot_count: Int) -> Bool {
  (start.size == 0 or start.size == item_count)
    and (charges.size == 0 or charges.size == start.size)
    and (every slot in start { 0 <= slot < slot_count })
    and every charge in charges { charge >= 0 }
}

spec fn permits_all_but(is_permitted: [List<Bool>], forbidden: [(Int, Int)]) -> Bool {
  every item in 0..is_permitted.size {
    every slot in 0..is_permitted[item].size {
      is_permitted[item][slot] != forbidden.has((item, slot))
    }
  }
}

// These two read each row just once from memory, since a large problem doesn't fit in the cache.
fn checked_total(traffic: [List<Int>]) -> i128 fails BadProblem {
  claim succeeds == (is_square(traffic, traffic.size) and has_no_negatives(traffic))
  claim if succeeds { result == total_of(traffic) }

  if not traffic.all(row => row.size == traffic.size) { fail :not_square(:traffic) }
  rows = scans.for_each_row(
    traffic.size,
    at => (scans.extremes(traffic[at]).0, scans.total(traffic[at])),
  )
  if rows.any(((least, _)) => least < 0) { fail :negative(:traffic) }
  rows.sum(((_, total)) => total)
}

fn checked_longest(distances: [List<Int>]) -> Int fails BadProblem {
  claim succeeds == (is_square(distances, distances.size) and has_no_negatives(distances))
  claim if succeeds {
    (result == 0 or any row in distances { row.has(result) }) and every row in distances {
      every length in row { length <= result }
    }
  }

  if not distances.all(row => row.size == distances.size) { fail :not_square(:distances) }
  rows = scans.for_each_row(distances.size, at => scans.extremes(distances[at]))
  if rows.any(((least, _)) => least < 0) { fail :negative(:distances) }
  rows.map(((_, most)) => most).max() else 0
}

fn check_start(start: [Int], charges: [Int], item_count: Size, slot_count: Size) fails BadProblem {
  claim succeeds == is_good_start(start, charges, item_count, slot_count)

  if start.size != 0 and start.size != item_count { fail :not_one_per_item(:start) }
  for slot in start {
    if not (0 <= slot < slot_count) { fail :unknown_slot(:start, slot) }
  }

  if charges.is_empty() { return }
  if charges.size != item_count { fail :not_one_per_item(:move_charges) }
  if start.is_empty() { fail :charges_without_start }
  if charges.any(charge => charge < 0) { fail :negative(:move_charges) }
}

// Whether the cost is within max_cost even if all traffic goes the longest distance and every item
// moves. Each factor counts as at least 1, since the searches also add up the other one by itself.
fn costs_fit(total_traffic: i128, longest: Int, charges: [Int]) -> Bool {
  total_traffic <= max_cost
    and max(total_traffic, 1) * max(longest, 1) + scans.total(charges) <= max_cost
}

fn permitted_slots(forbidden: [(Int, Int)], item_count: Size, slot_count: Size) -> List<List<Bool>>
    fails BadProblem {
  claim if succeeds {
    result.size == item_count and every row in result { row.size == slot_count }
  }

  claim if succeeds { permits_all_but(result, forbidden) }
  claim succeeds == names_what_exists(forbidden, item_count, slot_count)

  var is_permitted = List.filled(item_count, List.filled(slot_count, true))
  for (item, slot) in forbidden {
    if not (0 <= item < item_count) { fail :unknown_item(:forbidden, item) }
    if not (0 <= slot < slot_count) { fail :unknown_slot(:forbidden, slot) }
    is_permitted[item][slot] = false
  }

  is_permitted
}

// Fails unless every item has one permitted slot, and no slot is used twice.
pub fn Problem.check(self, slots: [Int]) fails BadPlacement {
  claim succeeds == @is_valid(slots)

  if slots.size != @item_count { fail :not_one_per_item }
  var is_used = List.filled(@slot_count, false)
  for item, slot in slots {
    if not (0 <= slot < @slot_count) { fail :unknown_slot(item) }
    if not @is_permitted[item][slot] { fail :forbidden(item) }
    if is_used[slot] { fail :shared_slot(item) }
    is_used[slot] = true
  }
}

internal fn Problem.count_moves(self, slots: [Int]) -> Int {
  proved require @start.size == @item_count, slots.size == @item_count
  claim result == @true_moves(slots)

  var count = 0
  for item, slot in slots {
    if slot != @start[item] { count += 1 }
  }

  count
}

// What an item is charged for ending up in a slot.
internal fn Problem.move_charge(self, item: Int, slot: Int) -> Int {
  if @move_charges.is_empty() or @start[item] == slot { 0 } else { @move_charges[item] }
}

// What an occupant would be charged for leaving a slot.
pub fn leaving_charge(problem: Problem, occupant: Int, slot: Int) -> Int {
  is_home = occupant < problem.move_charges.size and problem.start[occupant] == slot
  if is_home { problem.move_charges[occupant] } else { 0 }
}

// The part of an item's cost in a slot that doesn't depend on where the others are.
internal fn Problem.cost_alone(self, item: Int, slot: Int) -> Int {
  require 0 <= item < @item_count, 0 <= slot < @slot_count
  claim result == pricing.alone(self, item, slot)
  claim never panics

  proof cost_bounds.price_is_bounded(self, [], item, slot, 0)
  @move_charge(item, slot) + @traffic[item][item] * @distances[slot][slot]
}

// The cost of a placement: all traffic times the distance that it goes, plus the move charges.
pub fn Problem.cost(self, slots: [Int]) -> Int fails BadPlacement {
  claim succeeds == @is_valid(slots)
  claim if succeeds { result == @true_cost(slots) }
  claim never panics

  @check(slots)
  sent = scans.for_each_row(slots.size, item => @sending_cost(slots, item))
  var total = 0
  for item, slot in slots {
    invariant total == range_list(0, item).sum(
      done => @charge_in(slots, done)
        + range_list(0, @item_count).sum(other => @traffic_cost(slots, done, other))
    )

    proof cost_bounds.first_costs_fit(self, slots, item + 1)
    proof cost_bounds.first_costs_fit(self, slots, item)
    proof cost_bounds.sent_cost_fits(self, slots, item, slots.size)
    total += @move_charge(item, slot) + sent[item]
  }

  total
}

// What all of an item's traffic to the items costs.
simd fn Problem.sending_cost(self, slots: [Int], item: Int) -> Int {
  proved require @is_valid(slots), 0 <= item < slots.size
  claim result == range_list(0, @item_count).sum(other => @traffic_cost(slots, item, other))
  claim never panics

  (amounts, distances) = (@traffic[item], @distances[slots[item]])
  var total = 0, at: Size = 0
  while at < slots.size {
    invariant total == range_list(0, at).sum(done => @traffic_cost(slots, item, done))

    end = min(at + run_size, slots.size)
    if scans.is_quiet_run(amounts, at) {
      proof no_traffic_is_free(self, slots, item, at, end)
    } else {
      for other in at..end {
        invariant total == range_list(0, other).sum(done => @traffic_cost(slots, item, done))

        proof cost_bounds.sent_cost_fits(self, slots, item, other + 1)
        proof cost_bounds.sent_cost_fits(self, slots, item, other)
        if amounts[other] != 0 { total += amounts[other] * distances[slots[other]] }
      }
    }

    at = end
  }

  total
}

proof fn no_traffic_is_free(problem: Problem, slots: [Int], item: Int, from: Int, to: Int) {
  require 0 <= from <= to, every other in from..to { cell(problem.traffic, item, other) == 0 }
  claim range_list(0, to).sum(other => problem.traffic_cost(slots, item, other))
    == range_list(0, from).sum(other => problem.traffic_cost(slots, item, other))

  if from < to { no_traffic_is_free(problem, slots, item, from, to - 1) }
}
