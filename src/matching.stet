// Finds valid placements, with no regard to their cost.
import random
import ./problem { Problem }

// These items have only these slots to share, which are too few. Both lists are in order.
pub data NoRoom { items: List<Int>, slots: List<Int> }

NoRoom is Shown {
  fn text(self) -> Text {
    "there's no room for items {@items}, which may only use slots {@slots}"
  }
}

// A placement in which some items may have no slot yet.
type Matching { slot_of: List<Int?>, item_in: List<Int?> }

// Keeps each item in its starting slot where that's permitted and free, and then fits in the rest.
// So a valid start is returned as it is.
pub fn first_placement(problem: Problem) -> List<Int> fails NoRoom {
  claim if problem.is_valid(problem.start) { succeeds and result == problem.start }

  var matching = Matching(problem, problem.start)
  for item in 0..problem.item_count {
    invariant if problem.is_valid(problem.start) { matching.holds(problem.start) }

    if matching.slot_of[item] is none { matching.fit_in(problem, item) }
  }

  matching.placement()
}

// Tries to send some random items to random slots, starting from a valid placement. Other items
// make way in chains, so this reaches placements that no series of permitted swaps does.
pub fn shaken(problem: Problem, slots: [Int], move_count: Int, edit rng: random.Rng) -> List<Int> {
  var matching = Matching(problem, slots)
  for _ in 0..move_count {
    item = rng.below(problem.item_count)
    choices = List
      .filled_by(problem.slot_count, slot => slot)
      .filter(slot => problem.is_permitted[item][slot])
    matching.try_move(problem, item, choices[rng.below(choices.size)])
  }

  matching.placement()
}

fn Matching.new(problem: Problem, wanted: [Int]) -> Matching {
  claim if problem.is_valid(wanted) { result.holds(wanted) }

  var matching = Matching {
    slot_of: List.filled(problem.item_count, none),
    item_in: List.filled(problem.slot_count, none),
  }

  for item, slot in wanted {
    invariant if problem.is_valid(wanted) {
      (every done in 0..item { matching.slot_of[done] == wanted[done] })
        and every later in item..wanted.size { matching.item_in[wanted[later]] is none }
    }

    if problem.is_permitted[item][slot] and matching.item_in[slot] is none {
      matching.put(item, slot)
    }
  }

  matching
}

spec fn Matching.holds(self, slots: [Int]) -> Bool {
  @slot_of.size == slots.size and every item, slot in slots { @slot_of[item] == slot }
}

fn Matching.put(edit self, item: Int, slot: Int) {
  @slot_of[item] = slot
  @item_in[slot] = item
}

fn Matching.placement(self) -> List<Int> {
  @slot_of.map(slot => slot else panic("every item has been given a slot"))
}

// Moves an item to a permitted slot, unless the item that's there would have nowhere to go.
fn Matching.try_move(edit self, problem: Problem, item: Int, slot: Int) {
  home = @slot_of[item] else panic("every item has been given a slot")
  @item_in[home] = none
  displaced = @item_in[slot]
  @put(item, slot)
  other = displaced else return
  @slot_of[other] = none
  @fit_in(problem, other, off_limits: slot) catch _ {
    @put(item, home)
    @put(other, slot)
  }
}

// Gives a slot to an item that has none, by the shortest chain of items that each make way for the
// one before. If there's no such chain, nothing changes.
fn Matching.fit_in(edit self, problem: Problem, newcomer: Int, off_limits: Int? = none)
    fails NoRoom {
  var wanted_by: List<Int?> = List.filled(problem.slot_count, none)
  var items: List<Int> = [newcomer], next = 0
  while next < items.size {
    item = items[next]
    next += 1
    for slot, is_permitted in problem.is_permitted[item] {
      if not is_permitted or slot == off_limits or wanted_by[slot] is not none { continue }
      wanted_by[slot] = item
      occupant = @item_in[slot] else {
        @follow_chain(wanted_by, slot)
        return
      }

      items.push(occupant)
    }
  }

  // The search saw every slot that these items may use, and found another of them in each.
  fail NoRoom { items: items.sorted(), slots: items.filter_map(item => @slot_of[item]).sorted() }
}

// Moves each item of a chain along, starting with the one that gets an empty slot.
fn Matching.follow_chain(edit self, wanted_by: [Int?], empty_slot: Int) {
  var vacant: Int? = empty_slot
  while vacant is some(slot) {
    item = wanted_by[slot] else panic("the search reached each slot of the chain")
    left_behind = @slot_of[item]
    @put(item, slot)
    vacant = left_behind
  }
}
