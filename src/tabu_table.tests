import random
import ./general_table { GeneralTable }
import ./matching
import ./model
import ./problem { Problem }

// Checks that a table offers the same move as the general one, at each step of two rounds. Some of
// the moves that are made are random ones, so that it also visits bad placements.
pub fn expect_general_moves<T: Table>(take table: T, problem: Problem, steps: Int, seed: Int) {
  var tried = table, general = GeneralTable(problem), rng = random.new(seed)
  var slots = matching.first_placement(problem) catch _ { return }
  if slots.is_empty() { return }
  for _ in 0..2 {
    var seating = Seating(problem, slots)
    tried.start_round(seating)
    general.start_round(seating)
    (longest_ban, wildness) = ([1, 6, 200][rng.below(3)], [0.0, 0.3][rng.below(2)])
    for step in 0..steps {
      record = [0, rng.below(20), 2_000_000_000_000_000_000][rng.below(3)]
      best = general.best_move(seating, step, record)
      expect tried.best_move(seating, step, record) == best
      move = (if rng.chance(wildness) { random_move(problem, seating, edit rng) } else { none })
        else (best else break)
      bans = Bans {
        item_until: step + 2 + rng.below(longest_ban),
        other_until: step + 2 + rng.below(longest_ban),
      }

      seating.swap(move.item, move.other)
      tried.follow(seating, move, step, bans)
      general.follow(seating, move, step, bans)
    }

    slots = matching.shaken(problem, slots, slots.size, edit rng)
  }
}

fn random_move(problem: Problem, seating: Seating, edit rng: random.Rng) -> Move? {
  (item, other) = (rng.below(problem.item_count), rng.below(problem.slot_count))
  if other <= item { return none }
  before = seating.slot_of[..problem.item_count]
  after = problem.cost(model.swapped(before, item, seating.slot_of[other])) catch _ { return none }
  Move { item, other, saving: problem.cost(before) - after }
}

test "a tie goes to the lower occupant, and then to the lower item" {
  first = Move { item: 3, other: 4, saving: 7 }
  expect first.beats(Move { item: 0, other: 5, saving: 7 }) and not first.beats(first)
  expect Move { item: 2, other: 4, saving: 7 }.beats(first)
  expect Move { item: 8, other: 9, saving: 8 }.beats(first)
}
