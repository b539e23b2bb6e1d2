import random
import ./matching
import ./model { case_in_racks, grid, no_traffic, swapped }
import /test/common/matrices

test "neither a grid nor a single rack is a site" {
  expect Site.try_new(Problem(no_traffic(2), each(grid(3, 3), matrices.racks(1, 9)))) is none
}

test "each swap is the best that's permitted, saves what it says, and can be undone" (seed: Int) {
  case = case_in_racks(seed, 12)
  problem = case.problem()
  start = matching.first_placement(problem) catch _ { return }
  site = Site.try_new(problem) else return
  var table = AnnealingTable(site, start), rng = random.new(seed), work = 0
  for _ in 0..4 * start.size {
    before = copy table.slots()
    (item, slots) = (rng.below(start.size), site.slots_in[rng.below(site.racks.count)])
    options = slots.map(slot => swapped(before, item, slot)).filter(after => case.is_valid(after))
    best = table.best_swap(item, slots)
    expect best?.saving == options.map(after => case.cost(before) - case.cost(after)).max()
    swap = best else continue
    back = table.make(swap, edit work)
    expect table.slots() == swapped(before, item, swap.slot) and case.is_valid(table.slots())
    if rng.chance(0.3) {
      _ = table.make(back, edit work)
      expect table.slots() == before
    }

    expect table.saved == case.cost(start) - case.cost(table.slots())
    expect table.empty_slots.map(empty => empty.sorted())
      == site.slots_in.map(all => all.filter(slot => not table.slots().has(slot)))
  }
}
