// The tabu search's table for slots in racks, when each item has only a few partners.
//
// It holds what each occupant would gain by moving to each rack. A swap saves the sum of two such
// gains, less the pair's own traffic, plus the charge of an item that it brings home. So the table
// is small, and a swap changes only its two items' rows and those of their partners.
//
// To find the best swap, it keeps a ceiling on the swaps between each two racks, and on each item's
// swap home. A ceiling is raised whenever it has to be, and lowered when it's looked into.
part rack_search, rack_table_proofs

import masks
import ./partners { Partner, are_strangers, partners_are_right, partners_of }
import ./pricing { exchanged }
import ./problem { Problem, entry, leaving_charge, max_cost }
import ./rack_pricing { gain_change, rack_price, true_gain }
import ./racks { Racks }
import ./scans
import ./seating { Seating }
import ./tabu_table { Bans, Move, Table, may_use }

// Added to the gain in a forbidden rack. That puts it below any real one, and two still fit an Int.
const blocked = -4_500_000_000_000_000_000

pub type RackTable {
  problem: read Problem,
  racks: Racks,
  partners: List<List<Partner>>,  // For each item, in order.
  first_owners: List<Int?>,       // For each slot, an item that's charged for leaving it.
  next_owners: List<Int?>,        // For each such item, another that started in the same slot.

  members: List<List<Int>>,  // For each rack, its occupants in order.
  rack_of: List<Int>,        // For each occupant.
  gains: List<Int>,          // For each occupant and then each rack.
  top_gains: List<Int>,      // For each two racks, no member of the first gains more in the second.

  ceilings: List<Int>,  // For each pair of racks, and then for each item's swap home.
  // For each ceiling, the other occupant in the first swap that could reach it.
  first_others: List<Int>,
  pairs: List<RackPair>,
  bans: RackBans,
}

// What's known about the swaps between two racks, apart from its ceiling.
data RackPair {
  high: Int,
  low: Int,
  first_item: Int = 0,  // Of the first swap that could reach the ceiling.
  // No swap that isn't banned beats this one, up to a step.
  best_unbanned: Move = no_move,
  until: Int = 0,
}

const no_move = Move { item: 0, other: 0, saving: -max_cost - 1 }

// The step at which each item may go back to each slot, which is only kept for the racks that it
// has left a slot in.
type RackBans {
  places: List<Int>,  // For each slot, its position in its rack.
  // For each item and then each rack, where its steps start. At 0 they're all 0.
  starts: List<u32>,
  steps: List<u32>,
  largest_rack: Size,
}

// Returns none unless the problem has such racks, and is large and sparse enough to gain by them.
pub fn RackTable.if_quicker(problem: Problem) -> RackTable? {
  claim if result is some(table) { identical(table.subject(), problem) and table.is_ready() }

  (items, slots) = (problem.item_count, problem.slot_count)
  if slots < 64 { return none }
  receivers = scans.busy_cells(problem.traffic)
  partners_each = 1 + 2 * receivers.sum(list => list.size) / items
  if 8 * partners_each > items { return none }
  RackTable.try_new(problem, receivers, min(slots / 4, items * slots / (80 * partners_each)))
}

fn RackTable.try_new(problem: Problem, receivers: [List<u32>], most_racks: Size) -> RackTable? {
  proved require scans.are_busy_cells(receivers, problem.traffic)
  claim if result is some(table) { identical(table.subject(), problem) and table.is_ready() }

  racks = try racks.find_and_divide(problem, most_racks)
  (items, slots, count) = (problem.item_count, problem.slot_count, racks.count)
  var pairs = List<RackPair>()
  for high in 0..count {
    for low in 0..=high {
      // The ceilings suppose that two items' own traffic never adds to what their swap saves.
      if racks.detour(high, low) < 0 { return none }
      pairs.push(RackPair { high, low })
    }
  }

  var first_owners: List<Int?> = List.filled(slots, none)
  var next_owners: List<Int?> = List.filled(items, none)
  for item, charge in problem.move_charges {
    if charge > 0 {
      next_owners[item] = replace(edit first_owners[problem.start[item]], item)
    }
  }

  var sizes = List.filled(count, 0), places = List<Int>()
  for rack in racks.rack_of {
    places.push(sizes[rack])
    sizes[rack] += 1
  }

  ceiling_count = (pairs.size + problem.move_charges.size).round_up(16)
  RackTable {
    problem,
    racks,
    partners: partners_of(problem, receivers),
    first_owners,
    next_owners,
    members: List.filled(count, []),
    rack_of: List.filled(slots, 0),
    gains: List.filled(slots * count, 0),
    top_gains: List.filled(count * count, 0),
    ceilings: List.filled(ceiling_count, blocked),
    first_others: List.filled(ceiling_count, 0),
    pairs,
    bans: RackBans {
      places,
      starts: List.filled(items * count, 0),
      steps: [],
      largest_rack: sizes.max() else 0,
    },
  }
}

pub RackTable is Table {
  spec fn subject(self) -> Problem { @problem }
  spec fn is_exact() -> Bool { true }

  spec fn is_ready(self) -> Bool {
    @is_built()
      and every occupant in @problem.item_count..@problem.slot_count, rack in 0..@racks.count {
        gain_at(@gains, @racks, occupant, rack) == 0
      }
  }

  spec fn tracks(self, slot_of: [Int]) -> Bool { @is_right(slot_of) }

  fn start_round(edit self, seating: Seating) {
    claim gains_are_right(@problem, @racks, seating.slot_of, @gains)

    @seat_all(seating)
    @top_gains.fill(blocked)
    @ceilings.fill(blocked)
    for edit pair in @pairs { pair.until = 0 }
    for item in 0..@problem.item_count {
      invariant @is_ready()
      invariant every done in 0..item, rack in 0..@racks.count {
        gain_at(@gains, @racks, done, rack)
          == held_gain(@problem, @racks, seating.slot_of, done, rack)
      }

      @fill_gains(seating, item)
    }

    prove gains_are_right(@problem, @racks, seating.slot_of, @gains) by {
      stand_ins_hold_nothing(@problem, @racks, seating.slot_of)
    }

    for occupant in 0..@problem.slot_count { @raise_all(occupant) }
    for item in 0..@problem.move_charges.size { @price_homecoming(seating, item) }
    @bans.starts.fill(0)
    @bans.steps = List.filled(@bans.largest_rack, 0)
  }

  fn best_move(edit self, seating: Seating, step: Int, record: Int) -> Move? {
    // The search leaves out a refund where that can't matter, so the move is priced by itself.
    Move { item, other, .. } = try @best(seating, step, record)
    Move { item, other, saving: @saving(seating, item, other) }
  }

  fn follow(edit self, seating: Seating, move: Move, _step: Int, bans: Bans) {
    claim gains_are_right(@problem, @racks, seating.slot_of, @gains)

    (from, to) = (seating.slot_of[move.other], seating.slot_of[move.item])
    @ban(move.item, from, bans.item_until)
    if move.other < @problem.item_count { @ban(move.other, to, bans.other_until) }
    spec before = exchanged(seating.slot_of, move.item, move.other)
    @relocate(proof_only(before), move.item, from, to)
    @relocate(proof_only(before.with_item_at(move.item, to)), move.other, to, from)
    prove before.with_item_at(move.item, to).with_item_at(move.other, from) == seating.slot_of
    proof stand_ins_hold_nothing(@problem, @racks, seating.slot_of)
    if @problem.move_charges.is_empty() { return }
    for mover in [move.item, move.other] {
      @price_homecomings(seating, mover)
      if mover >= @problem.item_count or @racks.rack_of[from] == @racks.rack_of[to] { continue }
      for at in 0..@partners[mover].size { @price_homecomings(seating, @partners[mover][at].item) }
    }
  }
}

fn RackTable.seat_all(edit self, seating: Seating) {
  proved require @is_built(), seating.is_valid(@problem)
  claim @members.size == @racks.count and @seats(seating.slot_of)

  for edit members in @members { members.clear() }
  for occupant, slot in seating.slot_of {
    invariant @members.size == @racks.count and members_are_right(@members, @rack_of, occupant)

    @rack_of[occupant] = @racks.rack_of[slot]
    @members[@rack_of[occupant]].push(occupant)
  }
}

fn RackTable.fill_gains(edit self, seating: Seating, item: Int) {
  spec slot_of = seating.slot_of
  proved require @is_built(), @seats(slot_of), 0 <= item < @problem.item_count
  claim @keeps_gains(old @gains, item)
  claim every rack in 0..@racks.count {
    gain_at(@gains, @racks, item, rack) == held_gain(@problem, @racks, slot_of, item, rack)
  }

  edit gains = @gains.chunk(item, @racks.count)
  for rack, first in @racks.first_slots {
    gains[rack] = -@problem.traffic[item][item] * @problem.distances[first][first]
  }

  spec var seen = 0
  for at, partner in @partners[item] {
    invariant seen == if at == 0 { 0 } else { @partners[item][at - 1].item + 1 }
    invariant every rack, gain in gains {
      gain == -rack_price(@problem, @racks, slot_of, item, rack, seen)
    }

    prove every rack, gain in gains {
      gain == -rack_price(@problem, @racks, slot_of, item, rack, partner.item)
    } by {
      rack_pricing.strangers_are_free(@problem, @racks, slot_of, item, rack, seen, partner.item)
    }

    spec seen = partner.item + 1
    there = @rack_of[partner.item]
    for rack, edit gain in gains {
      gain -= partner.received * @racks.distances[rack][there]
        + partner.sent * @racks.distances[there][rack]
    }
  }

  spec count = @problem.item_count
  prove every rack, gain in gains {
    gain == -rack_price(@problem, @racks, slot_of, item, rack, count)
  } by {
    rack_pricing.strangers_are_free(@problem, @racks, slot_of, item, rack, seen, count)
  }

  here = gains[@rack_of[item]] + leaving_charge(@problem, item, seating.slot_of[item])
  for rack, first in @racks.first_slots {
    gains[rack] += if @problem.is_permitted[item][first] { -here } else { blocked - here }
  }
}

// Moves one occupant, which is half of a swap.
fn RackTable.relocate(
  edit self,
  _slot_of: ProofOnly<List<Int>>,
  occupant: Int,
  from: Int,
  to: Int,
) {
  proved require @is_right(_slot_of), 0 <= occupant < _slot_of.size, _slot_of[occupant] == from
  proved require may_use(@problem, occupant, to)
  claim @is_right(_slot_of.with_item_at(occupant, to))

  (old_rack, rack) = (@racks.rack_of[from], @racks.rack_of[to])
  taken = @take_gain(occupant, rack, leaving_charge(@problem, occupant, to))
  spec rebased = @gains
  if old_rack != rack {
    move_member(edit @members, edit @rack_of, occupant, rack)
    if occupant < @problem.item_count { @shift_partners(occupant, old_rack, rack) }
  }

  prove @has_shifted(rebased, occupant, old_rack, rack, @problem.slot_count)
  prove every each in 0..@problem.slot_count, there in 0..@racks.count {
    gain_at(@gains, @racks, each, there)
      == held_gain(@problem, @racks, _slot_of.with_item_at(occupant, to), each, there)
  } by {
    rack_pricing.move_changes_gain(@problem, @racks, _slot_of, occupant, to, each, there)
  }

  if old_rack != rack or taken < 0 { @raise_all(occupant) }

  // In another slot, other swaps of its are banned.
  for other in 0..@racks.count { @pairs[pair_of(rack, other)].until = 0 }
}

// Once an occupant has had its gain in a rack, and a refund, it has that much less to gain in any.
inline fn RackTable.take_gain(edit self, occupant: Int, rack: Int, refund: Int) -> Int {
  proved require @is_built(), 0 <= occupant < @problem.slot_count, 0 <= rack < @racks.count
  claim result == gain_at(old @gains, @racks, occupant, rack) + refund
  claim @keeps_gains(old @gains, occupant) and every each in 0..@racks.count {
    gain_at(@gains, @racks, occupant, each) == gain_at(old @gains, @racks, occupant, each) - result
  }

  edit gains = @gains.chunk(occupant, @racks.count)
  taken = gains[rack] + refund
  for edit gain in gains { gain -= taken }
  taken
}

fn move_member(edit members: [List<Int>], edit rack_of: [Int], occupant: Int, rack: Int) {
  proved require members_are_right(members, rack_of, rack_of.size), 0 <= occupant < rack_of.size
  proved require 0 <= rack < members.size, rack != rack_of[occupant]
  claim rack_of == (old rack_of).with_item_at(occupant, rack)
  claim members_are_right(members, rack_of, rack_of.size)

  old_rack = replace(edit rack_of[occupant], rack)
  _ = members[old_rack].remove(members[old_rack].partition_point(member => member < occupant))
  members[rack].insert(members[rack].partition_point(member => member < occupant), occupant)
}

fn RackTable.shift_partners(edit self, item: Int, from: Int, to: Int) {
  proved require @is_built(), 0 <= item < @problem.item_count <= @problem.slot_count
  proved require 0 <= from < @racks.count, 0 <= to < @racks.count
  claim @has_shifted(old @gains, item, from, to, @problem.slot_count)

  distances = @racks.distances
  outward = distances.map(row => row[to] - row[from])
  inward = List.filled_by(@racks.count, rack => distances[to][rack] - distances[from][rack])
  spec var seen = 0
  for at in 0..@partners[item].size {
    invariant seen == if at == 0 { 0 } else { @partners[item][at - 1].item + 1 }
    invariant @has_shifted(old @gains, item, from, to, seen)

    Partner { item: partner, sent, received } = @partners[item][at]
    spec seen = partner + 1
    spec before = @gains
    home = @rack_of[partner]
    at_home = sent * outward[home] + received * inward[home]
    for rack in 0..@racks.count {
      invariant @keeps_gains(before, partner) and every each in 0..@racks.count {
        gain_at(@gains, @racks, partner, each) - gain_at(before, @racks, partner, each)
          == if each < rack {
            gain_change(@problem, @racks, partner, home, each, item, from, to)
          } else {
            0
          }
      }

      change = at_home - (sent * outward[rack] + received * inward[rack])
      edit gain = @gains[partner * @racks.count + rack]
      gain += change
      if change > 0 { @raise(home, rack, gain) }
    }
  }

  prove every other in seen..@problem.slot_count { are_strangers(@problem, item, other) }
}

fn RackTable.raise_all(edit self, occupant: Int) {
  for rack in 0..@racks.count {
    @raise(@rack_of[occupant], rack, @gains[occupant * @racks.count + rack])
  }
}

// Allows for a member of one rack having a higher gain in another than it had.
inline fn RackTable.raise(edit self, from: Int, to: Int, gain: Int) {
  if gain < -max_cost { return }
  edit top = @top_gains[from * @racks.count + to]
  top = max(top, gain)
  at = pair_of(from, to)
  most = gain + @top_gains[to * @racks.count + from]
  edit pair = @pairs[at]
  pair.until = 0
  if most >= @ceilings[at] {
    (@ceilings[at], @first_others[at], pair.first_item) = (most, 0, 0)
  }
}

inline fn pair_of(a: Int, b: Int) -> Int { max(a, b) * (max(a, b) + 1) / 2 + min(a, b) }

// Renews the ceilings on the swaps home that involve an occupant.
fn RackTable.price_homecomings(edit self, seating: Seating, occupant: Int) {
  if occupant < @problem.item_count { @price_homecoming(seating, occupant) }
  var next = @first_owners[seating.slot_of[occupant]]
  while next is some(owner) {
    @price_homecoming(seating, owner)
    next = @next_owners[owner]
  }
}

fn RackTable.price_homecoming(edit self, seating: Seating, item: Int) {
  @ceilings[@pairs.size + item] = @homecoming(seating, item)?.saving else blocked
}

// The swap that would refund an item's charge, without allowing for the pair's own traffic.
inline fn RackTable.homecoming(self, seating: Seating, item: Int) -> Move? {
  claim if @is_right(seating.slot_of) and seating.is_valid(@problem) and result is some(move) {
    move.is_permitted(@problem, seating.slot_of)
  } by {
    high_gain_is_permitted(self, seating.slot_of, item, seating.occupant_of[@problem.start[item]])
    high_gain_is_permitted(self, seating.slot_of, seating.occupant_of[@problem.start[item]], item)
  }

  charge = @problem.move_charges[item]
  other = seating.occupant_of[@problem.start[item]]
  if charge == 0 or other == item { return none }
  (gain, other_gain) = (@gain(item, @rack_of[other]), @gain(other, @rack_of[item]))
  if min(gain, other_gain) < -max_cost { return none }
  refunds = charge + leaving_charge(@problem, other, seating.slot_of[item])
  Move { item: min(item, other), other: max(item, other), saving: gain + other_gain + refunds }
}

inline fn RackTable.gain(self, occupant: Int, rack: Int) -> Int {
  @gains[occupant * @racks.count + rack]
}

fn RackTable.saving(self, seating: Seating, item: Int, other: Int) -> Int {
  spec slot_of = seating.slot_of
  proved require @is_right(slot_of), seating.is_valid(@problem)
  proved require tabu_table.may_swap(@problem, slot_of, item, other)
  claim result == @problem.true_cost(slot_of) - @problem.true_cost(exchanged(slot_of, item, other))

  proof high_gain_is_permitted(self, slot_of, item, other)
  proof high_gain_is_permitted(self, slot_of, other, item)
  proof rack_pricing.gains_give_the_saving(@problem, @racks, slot_of, item, other)
  refunds = leaving_charge(@problem, item, seating.slot_of[other])
    + leaving_charge(@problem, other, seating.slot_of[item])
  @gain(item, @rack_of[other]) + @gain(other, @rack_of[item]) + refunds - @overlap(item, other)
}

// Each gain supposes that the other item stays put, so their own traffic needs correcting.
fn RackTable.overlap(self, item: Int, other: Int) -> Int {
  claim if @is_built() {
    result
      == rack_pricing.rack_overlap(@problem, @racks, item, @rack_of[item], other, @rack_of[other])
  }

  if @rack_of[item] == @rack_of[other] { return 0 }
  partners = @partners[item]
  partner = partners.get(partners.partition_point(each => each.item < other)) else return 0
  if partner.item != other { return 0 }
  (partner.sent + partner.received) * @racks.detour(@rack_of[item], @rack_of[other])
}

fn RackTable.ban(edit self, item: Int, slot: Int, until: Int) {
  rack = @racks.rack_of[slot]
  edit start = @bans.starts[item * @racks.count + rack]
  if start == 0 {
    start = u32(@bans.steps.size)
    @bans.steps.grow_by(@members[rack].size, 0)
  }

  @bans.steps[Int(start) + @bans.places[slot]] = u32(until)
}

// The step from which a swap isn't banned.
inline fn RackTable.banned_until(self, seating: Seating, item: Int, other: Int) -> Int {
  until = @ban_on(item, seating.slot_of[other], @rack_of[other])
  if other >= @problem.item_count {
    until
  } else {
    min(until, @ban_on(other, seating.slot_of[item], @rack_of[item]))
  }
}

inline fn RackTable.ban_on(self, item: Int, slot: Int, rack: Int) -> Int {
  @bans.steps[Int(@bans.starts[item * @racks.count + rack]) + @bans.places[slot]]
}
