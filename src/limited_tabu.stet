// Tabu search within a limit on moves.
//
// Each move is given a price, and the search makes the swap that saves most after paying for the
// moves that it adds. The price rises while too many items have moved, and falls when no swap is
// worth it. So the search keeps crossing the limit, and trades its poorest moves for better ones.
import random
import ./candidate { Candidate, priced }
import ./cost_bounds
import ./matching
import ./problem { Problem, max_cost }
import ./swap_bans { SwapBans }
import ./swaps { Swap, SwapTable, after_swap, swap_moves_two }
import ./tabu

// The price changes by one part in this many. A quicker change hardly lets it settle.
const price_steps = 16

// The price has to settle again in each round, so these are longer than the usual search's.
const round_swaps_per_item = 50

// No permitted swap that stays within the limit makes the placement cheaper.
pub spec fn is_settled(problem: Problem, slots: [Int], max_moves: Int) -> Bool {
  every item in 0..slots.size, slot in 0..problem.slot_count {
    after = after_swap(slots, item, slot)
    if problem.is_valid(after) and problem.true_moves(after) <= max_moves {
      problem.true_cost(after) >= problem.true_cost(slots)
    }
  }
}

// Searches from a valid placement for swap_count swaps, and then for as long as a swap within the
// limit saves anything.
pub fn improve(
  problem: Problem,
  start: [Int],
  max_moves: Size,
  swap_count: Size,
  seed: Int,
) -> Candidate {
  proved require problem.start.size == problem.item_count
  proved require problem.is_valid(start), problem.true_moves(start) <= max_moves
  claim result.keeps_or_beats(problem, start) and problem.true_moves(result.slots) <= max_moves
  claim is_settled(problem, result.slots, max_moves)

  var best = priced(problem, start), rng = random.new(seed), done = 0
  while done < swap_count {
    // A round may start over the limit, but only a placement within it is kept.
    invariant best.keeps_or_beats(problem, start) and problem.true_moves(best.slots) <= max_moves

    // Where many slots are forbidden, a shake's chains reach placements that no swaps do.
    shake_size = if done == 0 { 0 } else { 1 + rng.below(1 + rng.below(1 + max_moves)) }
    shaken = matching.shaken(problem, best.slots, shake_size, edit rng)
    round_size = min(swap_count - done, round_swaps_per_item * problem.item_count)
    made = run_round(problem, shaken, max_moves, round_size, edit best, edit rng)
    done += max(made, problem.item_count + 1)  // Even a short round has to build its table.
  }

  make_last_swaps(problem, best.slots, max_moves)
}

// Replaces the best with any cheaper placement within the limit that it passes through. Returns how
// many swaps it made, since it stops early if they're all banned.
fn run_round(
  problem: Problem,
  start: [Int],
  max_moves: Size,
  swap_count: Int,
  edit best: Candidate,
  edit rng: random.Rng,
) -> Int {
  proved require problem.start.size == problem.item_count
  proved require best.is_right(problem), problem.true_moves(best.slots) <= max_moves
  claim best.keeps_or_beats(problem, (old best).slots)
    and problem.true_moves(best.slots) <= max_moves

  var table = SwapTable(problem, start) catch e {
    panic("a round starts from a valid placement: {e}")
  }

  var bans = SwapBans(problem)
  var price = max(table.best_swap()?.saving else 0, 0) / 2
  var step = 0
  loop {
    spare = max_moves - problem.count_moves(table.slots())
    if spare >= 0 and table.cost < best.cost {
      best = Candidate { slots: table.slots(), cost: table.cost }
    }

    if step >= swap_count { return step }
    if spare < 0 { price = min(price + price / price_steps + 1, max_cost) }

    // A swap that gives a new best is always allowed.
    swap = best_at_price(table, price, swap => {
      (table.cost - swap.saving < best.cost and added_moves(table, swap) <= spare)
        or not bans.is_banned(table, swap, step)
    }) else return step

    added = added_moves(table, swap)
    if added <= spare and swap.saving <= price * added { price -= price.ceil_div(price_steps) }
    from = table.slots()[swap.item]
    bans.until[swap.item][from] = step + tabu.ban_length(max_moves + 1, edit rng)
    if table.item_in(swap.slot) is some(other) {
      bans.until[other][swap.slot] = step + tabu.ban_length(max_moves + 1, edit rng)
    }

    table.swap(swap.item, swap.slot) catch e { panic("the table offers only permitted swaps: {e}") }
    step += 1
  }
}

// The permitted swap that passes a test, and saves most after paying for the moves that it adds.
fn best_at_price(table: SwapTable, price: Int, accepts: fn(Swap) -> Bool) -> Swap? {
  (homes, slots) = (table.problem.start, table.slots())
  var best: Swap? = none, to_beat = Int.min_value()

  // The few swaps that bring an item home earn its price back.
  for item, home in homes {
    if slots[item] == home { continue }
    saving = table.saving(item, home) else continue
    swap = Swap { item, slot: home, saving }
    gain = saving - price * added_moves(table, swap)
    if gain > to_beat and accepts(swap) { (best, to_beat) = (swap, gain) }
  }

  // The rest pay for each item that they take from home. Those that save exactly nothing are passed
  // over, or the search would only ever shuffle the items within each rack.
  tolls = List.filled_by(slots.size, item => if slots[item] == homes[item] { price } else { 0 })
  for slot in 0..table.problem.slot_count {
    savings = table.savings_into(slot)
    toll = if table.item_in(slot) is some(other) { tolls[other] } else { 0 }
    if highest_after(savings, tolls[..savings.size]) - toll <= to_beat { continue }
    for item, saving in savings {
      gain = saving - tolls[item] - toll
      if gain <= to_beat or saving == 0 or table.saving(item, slot) is none { continue }
      swap = Swap { item, slot, saving }
      if accepts(swap) { (best, to_beat) = (swap, gain) }
    }
  }

  best
}

// This runs in vectors, so it's much quicker than looking at each swap in turn.
simd fn highest_after(savings: [Int], tolls: [Int]) -> Int {
  require savings.size == tolls.size

  var most = -2 * max_cost
  for at, saving in savings { most = max(most, saving - tolls[at]) }
  most
}

// Makes the best swap that stays within the limit, for as long as that saves anything.
pub fn make_last_swaps(problem: Problem, start: [Int], max_moves: Int) -> Candidate {
  proved require problem.start.size == problem.item_count
  proved require problem.is_valid(start), problem.true_moves(start) <= max_moves
  claim result.keeps_or_beats(problem, start) and problem.true_moves(result.slots) <= max_moves
  claim is_settled(problem, result.slots, max_moves)

  var table = SwapTable(problem, start) catch e { panic("the start is valid: {e}") }
  while saving_swap(table, max_moves) is some(swap) {
    invariant table.slots() == start or table.cost < problem.true_cost(start)

    table.swap(swap.item, swap.slot) catch e { panic("the table offers only permitted swaps: {e}") }
  }

  Candidate { slots: table.slots(), cost: table.cost }
}

// The best swap that stays within the limit, if it saves anything.
fn saving_swap(table: SwapTable, max_moves: Int) -> Swap? {
  spec problem = table.problem
  proved require problem.start.size == problem.item_count
  claim if result is some(swap) {
    table.offers(swap)
      and swap.saving > 0
      and problem.true_moves(after_swap(table.slots(), swap.item, swap.slot)) <= max_moves
  } else {
    is_settled(problem, table.slots(), max_moves)
  }

  spare = max_moves - table.problem.count_moves(table.slots())
  best = table.best_swap_where(swap => added_moves(table, swap) <= spare)
  prove every item in 0..problem.item_count, slot in 0..problem.slot_count {
    if table.true_saving(item, slot) is some(saving)
        and problem.true_moves(after_swap(table.slots(), item, slot)) <= max_moves {
      best is some(found) and saving <= found.saving
    }
  } by {
    cost_bounds.cost_is_bounded(problem, table.slots())
    if table.true_saving(item, slot) is some(saving) {
      prove table.offers(Swap { item, slot, saving })
    }
  }

  prove every item in 0..problem.item_count {
    after_swap(table.slots(), item, table.slots()[item]) == table.slots()
  }

  if best is some(swap) and swap.saving > 0 { swap } else { none }
}

// How many more items are outside their starting slots after a swap, from -2 to 2.
fn added_moves(table: SwapTable, swap: Swap) -> Int {
  spec problem = table.problem
  require 0 <= swap.item < table.problem.start.size, 0 <= swap.slot < table.problem.slot_count
  claim result
    == problem.true_moves(after_swap(table.slots(), swap.item, swap.slot))
      - problem.true_moves(table.slots())

  (homes, from) = (table.problem.start, table.slots()[swap.item])
  added = Int(homes[swap.item] == from) - Int(homes[swap.item] == swap.slot)
  occupant = table.item_in(swap.slot)
  proof swap_moves_two(problem, table.slots(), swap.item, swap.slot, occupant else -1, homes.size)
  other = occupant else return added
  added + Int(homes[other] == swap.slot) - Int(homes[other] == from)
}
