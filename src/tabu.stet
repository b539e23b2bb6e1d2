// Iterated tabu search. Each round keeps making the best swap, even at a loss, but may not undo a
// recent one. The next round starts from a shaken copy of the best placement so far.
import random
import ./candidate { Candidate, priced, repriced }
import ./general_table { GeneralTable }
import ./matching
import ./narrow { Narrow }
import ./pricing
import ./problem { Problem }
import ./rack_table { RackTable }
import ./seating { Seating }
import ./tabu_table { Bans, Table }
import ./tile_table { TileTable }
import ./wide { Wide }
import ./width { Extent }

// Building a round's table takes as long as one swap for each item, so a round makes many more.
const round_swaps_per_item = 10

// Searches from a valid placement for about swap_count swaps, and then for as long as each swap
// gives a new best. So no single swap improves the result.
pub fn improve(problem: Problem, start: [Int], swap_count: Size, seed: Int) -> Candidate {
  proved require problem.is_valid(start)
  claim result.keeps_or_beats(problem, start)

  unchanged = priced(problem, start)
  if problem.item_count == 0 { return unchanged }
  if RackTable.if_quicker(problem) is some(racks) {
    return run_rounds(racks, problem, unchanged, swap_count, seed)
  }

  extent = Extent(problem)
  proof pigeonhole_in_range(start, slot => slot, 0, problem.slot_count)
  if narrow.fits(extent) {
    run_rounds(TileTable<Narrow>.new(problem), problem, unchanged, swap_count, seed)
  } else if wide.fits(extent) {
    found = run_rounds(TileTable<Wide>.new(problem), problem, unchanged, swap_count, seed)
    repriced(problem, unchanged, found)
  } else {
    run_rounds(GeneralTable(problem), problem, unchanged, swap_count, seed)
  }
}

// Makes the best swap, for as long as that saves anything.
pub fn make_last_swaps(problem: Problem, start: [Int]) -> Candidate {
  proved require problem.is_valid(start)
  claim result.keeps_or_beats(problem, start)

  // Each of these swaps gives a new best, which no ban stops. So the seed makes no difference.
  improve(problem, start, swap_count: 0, seed: 0)
}

// About a quarter of a search, in whole rounds, so that it makes the same swaps as the whole one
// begins with.
pub fn head_start(problem: Problem, swap_count: Size) -> Size {
  round_size = round_swaps_per_item * max(problem.item_count, 1)
  swap_count / 4 / round_size * round_size
}

fn run_rounds<T: Table>(
  take table: T,
  problem: Problem,
  start: Candidate,
  swap_count: Size,
  seed: Int,
) -> Candidate {
  proved require identical(table.subject(), problem), table.is_ready()
  proved require start.is_right(problem)
  claim problem.is_valid(result.slots)
  claim if T.is_exact() { result.keeps_or_beats(problem, start.slots) }

  var reused = table, rng = random.new(seed)
  round_size = round_swaps_per_item * problem.item_count
  var best = run_round(edit reused, problem, start, min(swap_count, round_size), edit rng)
  for done in round_size..swap_count by round_size {
    invariant problem.is_valid(best.slots)  // So it can be shaken.

    // A round may start from a worse placement, but only a better one is kept.
    invariant if T.is_exact() { best.keeps_or_beats(problem, start.slots) }

    slots = matching.shaken(problem, best.slots, shake_size(problem, edit rng), edit rng)
    shaken = priced(problem, slots)
    found = run_round(edit reused, problem, shaken, min(swap_count - done, round_size), edit rng)
    if found.cost < best.cost { best = found }
  }

  best
}

fn run_round<T: Table>(
  edit table: T,
  problem: Problem,
  start: Candidate,
  swap_count: Int,
  edit rng: random.Rng,
) -> Candidate {
  proved require identical(table.subject(), problem), table.is_ready()
  proved require start.is_right(problem)
  claim identical(table.subject(), problem) and table.is_ready()
  claim problem.is_valid(result.slots)
  claim if T.is_exact() { result.keeps_or_beats(problem, start.slots) }

  var seating = Seating(problem, start.slots), best = copy start, cost = start.cost, step = 0
  table.start_round(seating)
  proof pricing.only_items_count(problem, seating.slot_of)
  loop {
    // Only permitted swaps are made, and the table follows each one.
    invariant seating.is_valid(problem) and table.tracks(seating.slot_of)

    invariant if T.is_exact() {
      cost == problem.true_cost(seating.slot_of) and best.keeps_or_beats(problem, start.slots)
    }

    // A swap that saves more than this gives a new best, and is always allowed.
    record = cost - best.cost
    move = table.best_move(seating, step, record) else return best
    if step >= swap_count and move.saving <= record { return best }
    item_until = step + ban_length(problem.item_count, edit rng)
    other_until = if move.other < problem.item_count {
      step + ban_length(problem.item_count, edit rng)
    } else {
      0
    }

    seating.swap(move.item, move.other)
    proof pricing.only_items_count(problem, seating.slot_of)
    table.follow(seating, move, step, Bans { item_until, other_until })
    cost -= move.saving
    if cost < best.cost {
      best.slots.copy_from(seating.slot_of[..problem.item_count])
      best.cost = cost

      // Without these, the proof that the new best is right is slow.
      prove best.slots == seating.slot_of[..problem.item_count]
      prove if T.is_exact() { best.is_right(problem) }
    }

    step += 1
  }
}

// Bans vary in length, which keeps the search from going around in a fixed circle. Most are short,
// and the longest are in proportion to how many items may be on the move at once.
pub fn ban_length(mover_count: Int, edit rng: random.Rng) -> Int {
  2 + rng.below(1 + rng.below(1 + rng.below(8 * mover_count)))
}

// Most shakes are gentle, but a layout that's folded or twisted only comes right by starting over.
fn shake_size(problem: Problem, edit rng: random.Rng) -> Int {
  1 + rng.below(1 + rng.below(2 * problem.item_count))
}
