// Repairs a start for the least in charges, by the Hungarian method.
//
// Slots that are in demand are given rents, so that no item could lower its charge and rent by
// going elsewhere. An empty slot has no rent. So once every item has a slot, no placement can pay
// less.
//
// assignment.least_total finds the same total, but starts from nothing, so it would take items that
// are free to move out of a good layout. This leaves every item at home until a chain needs it.
part of matching

// No valid placement pays this much.
const too_much = max_cost + 1

const unreached = Int.max_value()

type Money = Int where 0 <= it <= too_much

type Repair {
  matching: Matching,
  rents: List<Money>,    // For each slot.
  outlays: List<Money>,  // Each item's charge and rent, or 0 while it has no slot.
  paid: Money,           // The charges so far.
}

// The search for a newcomer's chain. For each slot: the least that a chain to it adds to the
// charges, counting the slot's rent; the item that would take the slot; and whether that's final.
type Chains { newcomer: Int, extras: List<Int>, takers: List<Int>, is_settled: List<Bool> }

// Returns none if there's no valid placement.
fn cheapest_repair(problem: Problem) -> Repair? {
  proved require problem.move_charges.size == problem.item_count
  claim if problem.is_valid(problem.start) {
    result is some(repair) and repair.matching.holds(problem.start)
  }

  claim if result is some(repair) {
    repair.is_balanced(problem) and repair.matching.is_full()
  } else {
    none_pays_less(problem, too_much)
  }

  claim never panics

  var repair = Repair {
    matching: Matching(problem, problem.start),
    rents: List.filled(problem.slot_count, 0),
    outlays: List.filled(problem.item_count, 0),
    paid: 0,
  }

  proof cost_bounds.keeps_limits(problem)
  for item in 0..problem.item_count {
    invariant if problem.is_valid(problem.start) { repair.matching.holds(problem.start) }
    invariant repair.is_balanced(problem)
    invariant every done in 0..item { repair.matching.slot_of[done] is not none }
    invariant repair.spares_the_rest()

    if repair.matching.slot_of[item] is none and not repair.fit_in(problem, item) { return none }
  }

  repair
}

// Gives a slot to an item that has none, by the cheapest chain. Returns false if there's none.
fn Repair.fit_in(edit self, problem: Problem, newcomer: Int) -> Bool {
  proved require @awaits(problem, newcomer)
  claim if result {
    @is_balanced(problem) and @spares_the_rest() and @matching.has_added(old @matching, newcomer)
  } else {
    none_pays_less(problem, too_much)
  }

  claim never panics

  var chains = Chains(problem, newcomer)
  end = chains.search(problem, self)
  level = if end is some(slot) { chains.extras[slot] } else { too_much - @paid }
  @raise_rents(problem, chains, level)

  // The new prices are still fair, so no placement pays less than they come to.
  proof raised_prices_hold(old self, self, problem, chains, level)
  proof prices_bound_charges(self, problem)
  empty_slot = end else return false
  wanted_by = chains.takers_within(level)
  proof takers_pay_prices(old self, self, problem, chains, level, wanted_by)
  @matching.follow_chain(problem, newcomer, wanted_by, empty_slot)
  true
}

// Raises the rent of each slot that's reached for less than level, so that it costs just that.
fn Repair.raise_rents(edit self, _problem: Problem, chains: Chains, level: Money) {
  proved require @awaits(_problem, chains.newcomer), chains.has_reached(_problem, self, level)
  claim @has_risen(old self, chains, level, @rents.size)
  claim never panics

  @paid += level
  @outlays[chains.newcomer] = level
  for slot, extra in chains.extras {
    invariant @has_risen(old self, chains, level, slot)

    if extra >= level { continue }
    occupant = @matching.item_in[slot] else panic("the search ends at the nearest empty slot")
    @rents[slot] += level - extra
    @outlays[occupant] += level - extra
  }
}

fn Chains.new(problem: Problem, newcomer: Int) -> Chains {
  Chains {
    newcomer,
    extras: List.filled(problem.slot_count, unreached),
    takers: List.filled(problem.slot_count, newcomer),
    is_settled: List.filled(problem.slot_count, false),
  }
}

// Dijkstra's search for the nearest empty slot. Slots that tie are settled together, so that a
// chain is no longer than it has to be.
fn Chains.search(edit self, problem: Problem, repair: Repair) -> Int? {
  proved require repair.awaits(problem, @newcomer), @has_sizes(problem)
  proved require every slot, extra in @extras { extra == unreached and not @is_settled[slot] }
  claim @newcomer == old @newcomer
  claim if result is some(end) {
    0 <= end < @extras.size
      and repair.matching.item_in[end] is none
      and @has_reached(problem, repair, @extras[end])
  } else {
    @has_reached(problem, repair, too_much - repair.paid)
  }

  claim never panics

  @try_slots(problem, repair.rents, @newcomer, 0)
  var level = 0
  loop {
    invariant @newcomer == old @newcomer and @is_at(problem, repair, level)

    level = @least_unsettled()
    if level > too_much - repair.paid { return none }
    nearest = @unsettled_at(level)
    for slot in nearest {
      if repair.matching.item_in[slot] is none { return slot }
    }

    for slot in nearest {
      invariant every each in nearest { @extras[each] == level }

      @settle(problem, repair, slot)
    }
  }
}

// Goes on from one of the nearest slots, whose occupant would have to make way.
fn Chains.settle(edit self, problem: Problem, repair: Repair, slot: Int) {
  proved require repair.awaits(problem, @newcomer), 0 <= slot < @extras.size
  proved require @is_at(problem, repair, @extras[slot]), repair.matching.item_in[slot] is not none
  claim @newcomer == old @newcomer and @is_at(problem, repair, (old @extras)[slot])
  claim every each, extra in old @extras { extra > (old @extras)[slot] or @extras[each] == extra }
  claim never panics

  occupant = repair.matching.item_in[slot] else panic("the search ends at an empty slot")
  @is_settled[slot] = true
  @try_slots(problem, repair.rents, occupant, @extras[slot] - repair.outlays[occupant])
}

// Notes each slot that's cheapest to reach by moving this item there. Nearly all of a hard repair's
// time goes here, so it runs in vectors.
simd fn Chains.try_slots(edit self, problem: Problem, rents: [Money], item: Int, base: Int) {
  require -too_much <= base <= too_much, 0 <= item < problem.move_charges.size
  require rents.size == problem.slot_count, @extras.size == rents.size, @takers.size == rents.size
  claim @has_offered(old self, problem, rents, item, base, rents.size)
  claim never panics

  simd512.enable()
  home = problem.start[item]
  charge: Money = problem.move_charges[item]
  for slot, is_permitted in problem.is_permitted[item][..rents.size] {
    extra = base + rents[slot] + if slot == home { 0 } else { charge }
    is_better = is_permitted & (extra < @extras[slot])
    @extras[slot] = if is_better { extra } else { @extras[slot] }
    @takers[slot] = if is_better { item } else { @takers[slot] }
  }
}

simd fn Chains.least_unsettled(self) -> Int {
  require @is_settled.size == @extras.size
  claim every slot, extra in @extras { @is_settled[slot] or extra >= result }
  claim result == unreached
    or any slot in 0..@extras.size { not @is_settled[slot] and @extras[slot] == result }

  claim never panics

  var least = unreached
  for slot, extra in @extras {
    least = min(least, if @is_settled[slot] { unreached } else { extra })
  }

  least
}

fn Chains.unsettled_at(self, level: Int) -> List<Int> {
  proved require @is_settled.size == @extras.size
  claim every slot in result { 0 <= slot < @extras.size and @extras[slot] == level }
  claim never panics

  var slots = List<Int>()
  for slot, extra in @extras {
    if extra == level and not @is_settled[slot] { slots.push(slot) }
  }

  slots
}

// The item that wants each slot, if that's reached for no more than level.
fn Chains.takers_within(self, level: Int) -> List<Int?> {
  List.filled_by(@extras.size, slot => if @extras[slot] <= level { @takers[slot] } else { none })
}
