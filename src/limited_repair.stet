// Repairs a start within a limit on moves.
//
// That takes the least of charges and then of moves, or the other way around. One number that
// weighed both wouldn't fit in an Int, so the repair runs twice: the first run's rents show which
// placements tie, and the second chooses among those.
part of matching

// The limit is below the fewest moves that any valid placement needs.
pub data TooFewMoves { needed: Int }

TooFewMoves is Shown {
  fn text(self) -> Text {
    "the limit on moves is too low, and has to be at least {@needed}"
  }
}

// A repair that pays the least in charges, if one of those fits the limit. Otherwise it's one that
// moves the fewest items, and of those pays least. A valid start is returned as it is.
pub fn first_placement_within(problem: Problem, max_moves: Int) -> List<Int>
    fails NoRoom | TooFewMoves {
  proved require problem.start.size == problem.item_count

  usual = first_placement(problem)
  if problem.count_moves(usual) <= max_moves { return usual }

  charges = List.filled_by(usual.size, item => leaving_charge(problem, item, problem.start[item]))
  ones = List.filled(usual.size, 1)
  cheapest = least_by(problem, charges, ones)
  if problem.count_moves(cheapest) <= max_moves { return cheapest }

  shortest = least_by(problem, ones, charges)
  needed = problem.count_moves(shortest)
  if needed > max_moves { fail TooFewMoves { needed } }
  shortest
}

// Of the valid placements that would pay least under one list of charges, finds one that would pay
// least under another.
fn least_by(problem: Problem, charges: [Int], tie_breaks: [Int]) -> List<Int> {
  charged = with_only_charges(problem.is_permitted, problem.slot_count, problem.start, charges)
  repair = cheapest_repair(charged) else panic("there's a valid placement")
  slot_of = first_placement(repair.ties(charged, tie_breaks)) catch e {
    panic("the repair is one of its own ties: {e}")
  }

  copy slot_of[..problem.item_count]
}

// A problem with new charges, whose valid placements are those that pay no more than this repair.
// In those, each item pays just its outlay, and no slot with a rent is empty. So each empty slot
// gets a stand-in, which is free to go to any slot that has no rent.
fn Repair.ties(self, problem: Problem, charges: [Int]) -> Problem {
  count = problem.slot_count
  is_permitted = List.filled_by(count, occupant => {
    List.filled_by(count, slot => @may_tie(problem, occupant, slot))
  })

  zeros = List.filled(count - problem.item_count, 0)
  with_only_charges(is_permitted, count, problem.start + zeros, charges + zeros)
}

fn Repair.may_tie(self, problem: Problem, occupant: Int, slot: Int) -> Bool {
  if occupant >= problem.item_count { return @rents[slot] == 0 }
  problem.is_permitted[occupant][slot]
    and @outlays[occupant] == problem.move_charge(occupant, slot) + @rents[slot]
}
