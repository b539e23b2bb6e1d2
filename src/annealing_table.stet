// A placement in racks, with what each item's traffic would cost in each rack. Unlike the tabu
// search's tables, it can't find the best of all swaps, and so a swap takes much less updating.
import parallel
import ./partners { Partner, partners_of }
import ./problem { Problem }
import ./racks { Racks }
import ./scans
import ./seating { Seating }
import ./swaps { Swap }

// What stays the same for a whole search.
pub data Site {
  problem: read Problem,
  racks: Racks,
  slots_in: List<List<Int>>,      // For each rack.
  inward: List<List<Int>>,        // For each rack, the distance to it from each.
  partners: List<List<Partner>>,  // For each item.
}

// Returns none unless there are several racks, with two slots or more on average.
pub fn Site.try_new(problem: Problem) -> Site? {
  claim if result is some(site) { identical(site.problem, problem) }

  racks = try racks.find_by_distance(problem, problem.slot_count.ceil_div(2))
  if racks.count < 2 { return none }
  var slots_in = List.filled(racks.count, List<Int>())
  for slot, rack in racks.rack_of { slots_in[rack].push(slot) }
  inward = List.filled_by(racks.count, to => racks.distances.map(row => row[to]))
  partners = partners_of(problem, scans.busy_cells(problem.traffic))
  Site { problem, racks, slots_in, inward, partners }
}

pub type AnnealingTable {
  site: read Site,
  seating: Seating,
  prices: List<List<Int>>,  // prices[rack][item] supposes that nothing else moves.
  pub readonly empty_slots: List<List<Int>>,  // For each rack.
  pub readonly saved: Int,  // By all the swaps so far.
}
  claim swaps.are_inverses(@seating.slot_of, @seating.occupant_of, @seating.slot_of.size)

pub fn AnnealingTable.new(site: Site, slots: [Int]) -> AnnealingTable {
  proved require site.problem.is_valid(slots)

  problem = site.problem
  prices = parallel.filled_by(site.racks.count, rack => {
    (first, outward, inward) =
      (site.racks.first_slots[rack], site.racks.distances[rack][..], site.inward[rack][..])
    List.filled_by(problem.item_count, item => {
      alone = problem.traffic[item][item] * problem.distances[first][first]
      alone + site.partners[item].sum(partner => {
        there = site.racks.rack_of[slots[partner.item]]
        partner.received * outward[there] + partner.sent * inward[there]
      })
    })
  })

  seating = Seating(problem, slots)
  empty_slots =
    site.slots_in.map(all => all.filter(slot => seating.occupant_of[slot] >= slots.size))
  AnnealingTable { site, seating, prices, empty_slots, saved: 0 }
}

pub fn AnnealingTable.slots(self) -> [Int] { @seating.slot_of[..@site.problem.item_count] }

pub fn AnnealingTable.rack_of(self, item: Int) -> Int {
  @site.racks.rack_of[@seating.slot_of[item]]
}

// An item's best permitted swap into any of some slots, which are all in one rack.
pub fn AnnealingTable.best_swap(self, item: Int, slots: [Int]) -> Swap? {
  problem = @site.problem
  (here, from, to) = (@seating.slot_of[item], @rack_of(item), @site.racks.rack_of[slots[0]])
  (left, entered, detour) = (@prices[from][..], @prices[to][..], @site.racks.detour(from, to))
  gain = left[item] - entered[item] + problem.move_charge(item, here)
  var best: Swap? = none, to_beat = Int.min_value()
  for slot in slots {
    other = @seating.occupant_of[slot]
    var saving = gain - problem.move_charge(item, slot)
    if other < problem.item_count {
      saving += entered[other]
        + problem.move_charge(other, slot)
        - (left[other] + problem.move_charge(other, here))

      // Each price supposes that the other item stays put, so their own traffic needs correcting.
      // That's slow to look up, and seldom matters.
      if (detour >= 0 and saving <= to_beat) or not problem.is_permitted[other][here] { continue }
      saving -= (problem.traffic[item][other] + problem.traffic[other][item]) * detour
    }

    if saving > to_beat and problem.is_permitted[item][slot] {
      (best, to_beat) = (Swap { item, slot, saving }, saving)
    }
  }

  best
}

// Returns the swap that would undo this one. Adds about as many steps as it takes to work.
pub fn AnnealingTable.make(edit self, swap: Swap, edit work: Int) -> Swap {
  (here, other) = (@seating.slot_of[swap.item], @seating.occupant_of[swap.slot])
  (from, to) = (@rack_of(swap.item), @rack_of(other))
  @seating.swap(swap.item, other)
  @saved += swap.saving
  if @empty_slots[to].find(swap.slot) is some(at) {
    _ = @empty_slots[to].swap_remove(at)
    @empty_slots[from].push(here)
  }

  site = @site
  (to_new, to_old) = (site.inward[to][..], site.inward[from][..])
  (from_new, from_old) = (site.racks.distances[to][..], site.racks.distances[from][..])
  work += @prices.size
  for rack, edit prices in @prices {
    // Most racks are as far from one of the two as from the other.
    (outward, inward) = (to_new[rack] - to_old[rack], from_new[rack] - from_old[rack])
    if outward == 0 and inward == 0 { continue }
    shift(edit prices, site.partners[swap.item], outward, inward, edit work)
    if other < prices.size {
      shift(edit prices, site.partners[other], -outward, -inward, edit work)
    }
  }

  Swap { item: swap.item, slot: here, saving: -swap.saving }
}

// Corrects one rack's prices, for an item that's now so much farther from it in each direction.
inline fn shift(
  edit prices: [Int],
  partners: [Partner],
  outward: Int,
  inward: Int,
  edit work: Int,
) {
  for partner in partners {
    prices[partner.item] += partner.sent * outward + partner.received * inward
  }

  work += partners.size
}
