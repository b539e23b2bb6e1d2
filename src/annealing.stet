// Simulated annealing, for slots in racks.
//
// A swap within a rack usually costs nothing, so a tabu search makes those for ever, and seldom
// takes the loss that bringing a group together begins with. This proposes swaps between racks, and
// takes their losses by chance, less and less often as it cools.
import parallel
import random
import ./annealing_table { AnnealingTable, Site }
import ./candidate { Candidate, repriced }
import ./problem { Problem }
import ./swaps { Swap }
import ./tabu

const run_count = 4  // It's fixed, so that the number of cores can't change the solution.
const temperature_count = 100
const most_slots_tried = 64

// Work is counted in steps of about the same length.
const work_per_proposal = 10
const work_per_slot = 6

type Run {
  site: read Site,
  table: AnnealingTable,
  rng: random.Rng,
  work: Int = 0,
  tried: List<Int> = [],  // The slots of one proposal. It's only kept for its memory.
}

// Makes several runs of so much work each. It returns the start, unless the slots are in racks and
// it finds something cheaper, which no single swap then improves.
pub fn improve(problem: Problem, start: Candidate, work: Size, seed: Int) -> Candidate {
  proved require start.is_right(problem)
  claim result.keeps_or_beats(problem, start.slots)

  if work == 0 or start.cost == 0 { return start }
  site = Site.try_new(problem) else return start
  table = AnnealingTable(site, start.slots)
  ends = parallel.filled_by(run_count, at => {
    var run = Run { site, table, rng: random.stream(seed, at) }
    run.cool(start, work)
  })

  cheapest = ends.min_by(end => end.cost) else panic("there's at least one run")
  best = repriced(problem, start, cheapest)
  if best.cost < start.cost { tabu.make_last_swaps(problem, best.slots) } else { best }
}

// Returns the cheapest of the start and the placements that each temperature ends at.
fn Run.cool(edit self, start: Candidate, work: Int) -> Candidate {
  var best = copy start
  share = work / temperature_count
  for temperature in @temperatures(share) {
    @work = 0
    while @work < share / 4 { @try_group(temperature, share) }
    while @work < share { @try_swap(temperature) }
    cost = start.cost - @table.saved
    if cost < best.cost { best = Candidate { slots: @table.slots(), cost } }
  }

  best
}

// Samples the losses that are proposed. The temperatures fall from where even a large one is
// sometimes taken, to where a small one never is.
fn Run.temperatures(edit self, until: Int) -> List<F64> {
  var losses = List<Int>()
  while @work < until {
    if @propose() is some(swap) and swap.saving < 0 { losses.push(-swap.saving) }
  }

  if losses.is_empty() { return [] }
  losses.sort()
  (hot, cold) = (F64(losses[losses.size * 9 / 10]) / 3.0, F64(losses[losses.size / 10]) / 40.0)
  List.filled_by(temperature_count, at => {
    hot * (cold / hot).pow(F64(at) / F64(temperature_count - 1))
  })
}

fn Run.accepts(edit self, saving: Int, temperature: F64) -> Bool {
  if saving >= 0 { return true }
  exponent = F64(saving) / temperature
  exponent > -20.0 and @rng.float() < exponent.exp()  // Most are too unlikely to be worth a draw.
}

fn Run.try_swap(edit self, temperature: F64) {
  swap = @propose() else return
  if @accepts(swap.saving, temperature) { _ = @table.make(swap, edit @work) }
}

// A close group hardly ever moves one item at a time. So this takes one item to another rack, with
// each partner that can follow for a smaller loss, and judges all those swaps as one.
fn Run.try_group(edit self, temperature: F64, until: Int) {
  leader = @rng.below(@site.problem.item_count)
  (from, before) = (@table.rack_of(leader), @table.saved)
  to = @pick_rack(leader)
  first = @swap_into(leader, to) else return
  var undoing: List<Swap> = [@table.make(first, edit @work)], next = 0
  while next < undoing.size and @work < until {
    mover = undoing[next].item
    next += 1
    @work += @site.partners[mover].size
    for at in 0..@site.partners[mover].size {
      partner = @site.partners[mover][at].item
      if @table.rack_of(partner) != from { continue }
      swap = @swap_into(partner, to) else continue
      if swap.saving <= min(first.saving, 0) { continue }

      // One that has just made way mustn't go back, or two items could take turns for ever.
      has_made_way = undoing.any(back => back.slot == @table.slots()[partner])
      if not has_made_way { undoing.push(@table.make(swap, edit @work)) }
    }
  }

  if @accepts(@table.saved - before, temperature) { return }
  for back in reverse undoing { _ = @table.make(back, edit @work) }
}

// Takes a random item to another rack or, now and then, home to have its charge back.
fn Run.propose(edit self) -> Swap? {
  problem = @site.problem
  item = @rng.below(problem.item_count)
  if problem.move_charge(item, @table.slots()[item]) > 0 and @rng.below(8) == 0 {
    @work += work_per_proposal
    return @table.best_swap(item, [problem.start[item]])
  }

  rack = @pick_rack(item)
  @swap_into(item, rack)
}

// Usually a partner's.
fn Run.pick_rack(edit self, item: Int) -> Int {
  @work += work_per_proposal
  partners = @site.partners[item]
  if partners.is_empty() or @rng.below(6) == 0 { return @rng.below(@site.racks.count) }
  @table.rack_of(partners[@rng.below(partners.size)].item)
}

// An item's best swap into one of another rack's empty slots, or a random part of that rack. Trying
// all of it would keep on displacing the same item.
fn Run.swap_into(edit self, item: Int, rack: Int) -> Swap? {
  if rack == @table.rack_of(item) { return none }
  (slots, empty) = (@site.slots_in[rack][..], @table.empty_slots[rack][..])
  @tried.clear()
  if @rng.choice(empty) is some(slot) { @tried.push(slot) }
  if empty.is_empty() or @rng.below(2) == 0 {
    (first, count) = (@rng.below(slots.size), 1 + @rng.below(min(slots.size, most_slots_tried)))
    @tried.extend(slots[first..].first_items(count))
    @tried.extend(slots[..max(first + count - slots.size, 0)])
  }

  @work += work_per_slot * @tried.size + work_per_proposal
  @table.best_swap(item, @tried)
}
