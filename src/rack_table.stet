// The tabu search's table for slots in racks, when each item has only a few partners.
//
// It holds what each occupant would gain by moving to each rack. A swap saves the sum of two such
// gains, less the pair's own traffic, plus the charge of an item that it brings home. So the table
// is small, and a swap changes only its two items' rows and those of their partners.
//
// To find the best swap, it keeps a ceiling on the swaps between each two racks, and on each item's
// swap home. A ceiling is raised whenever it has to be, and lowered when it's looked into.
part rack_search

import masks
import ./problem { Problem, max_cost }
import ./racks { Racks }
import ./scans
import ./tabu_table { Bans, Move, Seating, Table }

// Added to the gain in a forbidden rack. That puts it below any real one, and two still fit an Int.
const blocked = -4_500_000_000_000_000_000

data Partner { item: Int, sent: Int, received: Int }  // What it sends and receives.

pub type RackTable {
  problem: read Problem,
  racks: Racks,
  partners: List<List<Partner>>,  // For each item, in order.
  first_owners: List<Int?>,       // For each slot, an item that's charged for leaving it.
  next_owners: List<Int?>,        // For each such item, another that started in the same slot.

  members: List<List<Int>>,  // For each rack, its occupants in order.
  rack_of: List<Int>,        // For each occupant.
  gains: List<Int>,          // For each occupant and then each rack.
  top_gains: List<Int>,      // For each two racks, no member of the first gains more in the second.

  ceilings: List<Int>,  // For each pair of racks, and then for each item's swap home.
  // For each ceiling, the other occupant in the first swap that could reach it.
  first_others: List<Int>,
  pairs: List<RackPair>,
  bans: RackBans,
}

// What's known about the swaps between two racks, apart from its ceiling.
data RackPair {
  high: Int,
  low: Int,
  first_item: Int = 0,  // Of the first swap that could reach the ceiling.
  // No swap that isn't banned beats this one, up to a step.
  best_unbanned: Move = no_move,
  until: Int = 0,
}

const no_move = Move { item: 0, other: 0, saving: -max_cost - 1 }

// The step at which each item may go back to each slot, which is only kept for the racks that it
// has left a slot in.
type RackBans {
  places: List<Int>,  // For each slot, its position in its rack.
  // For each item and then each rack, where its steps start. At 0 they're all 0.
  starts: List<u32>,
  steps: List<u32>,
  largest_rack: Size,
}

// Returns none unless the problem has such racks, and is large and sparse enough to gain by them.
pub fn RackTable.if_quicker(problem: Problem) -> RackTable? {
  (items, slots) = (problem.item_count, problem.slot_count)
  if slots < 64 { return none }
  receivers = scans.busy_cells(problem.traffic)
  partners_each = 1 + 2 * receivers.sum(list => list.size) / items
  if 8 * partners_each > items { return none }
  RackTable.try_new(problem, receivers, min(slots / 4, items * slots / (80 * partners_each)))
}

fn RackTable.try_new(problem: Problem, receivers: [List<u32>], most_racks: Size) -> RackTable? {
  racks = try racks.find(problem, most_racks)
  (items, slots, count) = (problem.item_count, problem.slot_count, racks.count)
  var pairs = List<RackPair>()
  for high in 0..count {
    for low in 0..=high {
      // The ceilings suppose that two items' own traffic never adds to what their swap saves.
      if racks.detour(high, low) < 0 { return none }
      pairs.push(RackPair { high, low })
    }
  }

  var first_owners: List<Int?> = List.filled(slots, none)
  var next_owners: List<Int?> = List.filled(items, none)
  for item, charge in problem.move_charges {
    if charge > 0 {
      next_owners[item] = replace(edit first_owners[problem.start[item]], item)
    }
  }

  var sizes = List.filled(count, 0), places = List<Int>()
  for rack in racks.rack_of {
    places.push(sizes[rack])
    sizes[rack] += 1
  }

  ceiling_count = (pairs.size + problem.move_charges.size).round_up(16)
  RackTable {
    problem,
    racks,
    partners: partners_of(problem, receivers),
    first_owners,
    next_owners,
    members: List.filled(count, []),
    rack_of: List.filled(slots, 0),
    gains: List.filled(slots * count, 0),
    top_gains: List.filled(count * count, 0),
    ceilings: List.filled(ceiling_count, blocked),
    first_others: List.filled(ceiling_count, 0),
    pairs,
    bans: RackBans {
      places,
      starts: List.filled(items * count, 0),
      steps: [],
      largest_rack: sizes.max() else 0,
    },
  }
}

fn partners_of(problem: Problem, receivers: [List<u32>]) -> List<List<Partner>> {
  var partners = List.filled(problem.item_count, List<Partner>())
  for from, row in problem.traffic {
    for to in receivers[from] {
      back = problem.traffic[to][from]
      if to <= from and back != 0 { continue }
      partners[from].push(Partner { item: to, sent: back, received: row[to] })
      partners[to].push(Partner { item: from, sent: row[to], received: back })
    }
  }

  for edit list in partners { list.sort_by(partner => partner.item) }
  partners
}

pub RackTable is Table {
  spec fn subject(self) -> Problem { @problem }
  spec fn is_exact() -> Bool { false }
  spec fn is_ready(self) -> Bool { true }
  spec fn tracks(self, _slot_of: [Int]) -> Bool { true }

  fn start_round(edit self, seating: Seating) {
    for edit members in @members { members.clear() }
    for occupant, slot in seating.slot_of {
      @rack_of[occupant] = @racks.rack_of[slot]
      @members[@rack_of[occupant]].push(occupant)
    }

    @top_gains.fill(blocked)
    @ceilings.fill(blocked)
    for edit pair in @pairs { pair.until = 0 }
    for item in 0..@problem.item_count { @fill_gains(item, seating.slot_of[item]) }
    for occupant in 0..@problem.slot_count { @raise_all(occupant) }
    for item in 0..@problem.move_charges.size { @price_homecoming(seating, item) }
    @bans.starts.fill(0)
    @bans.steps = List.filled(@bans.largest_rack, 0)
  }

  fn best_move(edit self, seating: Seating, step: Int, record: Int) -> Move? {
    @best(seating, step, record)
  }

  fn follow(edit self, seating: Seating, move: Move, _step: Int, bans: Bans) {
    (from, to) = (seating.slot_of[move.other], seating.slot_of[move.item])
    @ban(move.item, from, bans.item_until)
    if move.other < @problem.item_count { @ban(move.other, to, bans.other_until) }
    @relocate(move.item, from, to)
    @relocate(move.other, to, from)
    if @problem.move_charges.is_empty() { return }
    for mover in [move.item, move.other] {
      @price_homecomings(seating, mover)
      if mover >= @problem.item_count or @racks.rack_of[from] == @racks.rack_of[to] { continue }
      for at in 0..@partners[mover].size { @price_homecomings(seating, @partners[mover][at].item) }
    }
  }
}

fn RackTable.fill_gains(edit self, item: Int, slot: Int) {
  edit gains = @gains.chunk(item, @racks.count)
  for rack, first in @racks.first_slots {
    gains[rack] = -@problem.traffic[item][item] * @problem.distances[first][first]
  }

  for partner in @partners[item] {
    there = @rack_of[partner.item]
    for rack, edit gain in gains {
      gain -= partner.received * @racks.distances[rack][there]
        + partner.sent * @racks.distances[there][rack]
    }
  }

  here = gains[@rack_of[item]] + leaving_charge(@problem, item, slot)
  for rack, first in @racks.first_slots {
    gains[rack] += if @problem.is_permitted[item][first] { -here } else { blocked - here }
  }
}

// What an occupant would be charged for leaving a slot.
fn leaving_charge(problem: Problem, occupant: Int, slot: Int) -> Int {
  is_home = occupant < problem.move_charges.size and problem.start[occupant] == slot
  if is_home { problem.move_charges[occupant] } else { 0 }
}

// Moves one occupant, which is half of a swap.
fn RackTable.relocate(edit self, occupant: Int, from: Int, to: Int) {
  (old_rack, rack) = (@racks.rack_of[from], @racks.rack_of[to])
  edit gains = @gains.chunk(occupant, @racks.count)
  taken = gains[rack] + leaving_charge(@problem, occupant, to)
  for edit gain in gains { gain -= taken }
  if old_rack != rack {
    _ = @members[old_rack].remove(@members[old_rack].partition_point(member => member < occupant))
    @members[rack].insert(@members[rack].partition_point(member => member < occupant), occupant)
    @rack_of[occupant] = rack
    if occupant < @problem.item_count { @shift_partners(occupant, old_rack, rack) }
  }

  if old_rack != rack or taken < 0 { @raise_all(occupant) }

  // In another slot, other swaps of its are banned.
  for other in 0..@racks.count { @pairs[pair_of(rack, other)].until = 0 }
}

fn RackTable.shift_partners(edit self, item: Int, from: Int, to: Int) {
  distances = @racks.distances
  outward = distances.map(row => row[to] - row[from])
  inward = List.filled_by(@racks.count, rack => distances[to][rack] - distances[from][rack])
  for at in 0..@partners[item].size {
    Partner { item: partner, sent, received } = @partners[item][at]
    home = @rack_of[partner]
    at_home = sent * outward[home] + received * inward[home]
    for rack in 0..@racks.count {
      change = at_home - (sent * outward[rack] + received * inward[rack])
      edit gain = @gains[partner * @racks.count + rack]
      gain += change
      if change > 0 { @raise(home, rack, gain) }
    }
  }
}

fn RackTable.raise_all(edit self, occupant: Int) {
  for rack in 0..@racks.count {
    @raise(@rack_of[occupant], rack, @gains[occupant * @racks.count + rack])
  }
}

// Allows for a member of one rack having a higher gain in another than it had.
inline fn RackTable.raise(edit self, from: Int, to: Int, gain: Int) {
  if gain < -max_cost { return }
  edit top = @top_gains[from * @racks.count + to]
  top = max(top, gain)
  at = pair_of(from, to)
  most = gain + @top_gains[to * @racks.count + from]
  edit pair = @pairs[at]
  pair.until = 0
  if most >= @ceilings[at] {
    (@ceilings[at], @first_others[at], pair.first_item) = (most, 0, 0)
  }
}

inline fn pair_of(a: Int, b: Int) -> Int { max(a, b) * (max(a, b) + 1) / 2 + min(a, b) }

// Renews the ceilings on the swaps home that involve an occupant.
fn RackTable.price_homecomings(edit self, seating: Seating, occupant: Int) {
  if occupant < @problem.item_count { @price_homecoming(seating, occupant) }
  var next = @first_owners[seating.slot_of[occupant]]
  while next is some(owner) {
    @price_homecoming(seating, owner)
    next = @next_owners[owner]
  }
}

fn RackTable.price_homecoming(edit self, seating: Seating, item: Int) {
  @ceilings[@pairs.size + item] = @homecoming(seating, item)?.saving else blocked
}

// The swap that would refund an item's charge, without allowing for the pair's own traffic.
inline fn RackTable.homecoming(self, seating: Seating, item: Int) -> Move? {
  charge = @problem.move_charges[item]
  other = seating.occupant_of[@problem.start[item]]
  if charge == 0 or other == item { return none }
  (gain, other_gain) = (@gain(item, @rack_of[other]), @gain(other, @rack_of[item]))
  if min(gain, other_gain) < -max_cost { return none }
  refunds = charge + leaving_charge(@problem, other, seating.slot_of[item])
  Move { item: min(item, other), other: max(item, other), saving: gain + other_gain + refunds }
}

inline fn RackTable.gain(self, occupant: Int, rack: Int) -> Int {
  @gains[occupant * @racks.count + rack]
}

// Each gain supposes that the other item stays put, so their own traffic needs correcting.
fn RackTable.overlap(self, item: Int, other: Int) -> Int {
  if @rack_of[item] == @rack_of[other] { return 0 }
  partners = @partners[item]
  partner = partners.get(partners.partition_point(each => each.item < other)) else return 0
  if partner.item != other { return 0 }
  (partner.sent + partner.received) * @racks.detour(@rack_of[item], @rack_of[other])
}

fn RackTable.ban(edit self, item: Int, slot: Int, until: Int) {
  rack = @racks.rack_of[slot]
  edit start = @bans.starts[item * @racks.count + rack]
  if start == 0 {
    start = u32(@bans.steps.size)
    @bans.steps.grow_by(@members[rack].size, 0)
  }

  @bans.steps[Int(start) + @bans.places[slot]] = u32(until)
}

// The step from which a swap isn't banned.
inline fn RackTable.banned_until(self, seating: Seating, item: Int, other: Int) -> Int {
  until = @ban_on(item, seating.slot_of[other], @rack_of[other])
  if other >= @problem.item_count {
    until
  } else {
    min(until, @ban_on(other, seating.slot_of[item], @rack_of[item]))
  }
}

inline fn RackTable.ban_on(self, item: Int, slot: Int, rack: Int) -> Int {
  @bans.steps[Int(@bans.starts[item * @racks.count + rack]) + @bans.places[slot]]
}
