// Finds a RackTable's best swap, by looking into each ceiling that's as high as the best so far.
part of rack_table

data Turn { step: Int, record: Int }

simd fn RackTable.best(edit self, seating: Seating, step: Int, record: Int) -> Move? {
  proved require @is_right(seating.slot_of), seating.is_valid(@problem)
  claim if result is some(move) { move.is_permitted(@problem, seating.slot_of) }

  turn = Turn { step, record }
  var highest = no_move.saving
  for ceiling in @ceilings { highest = max(highest, ceiling) }
  if highest == no_move.saving { return none }

  // The likeliest goes first, since a good swap rules out most of the others.
  var likeliest: Int? = none, best = no_move
  for block in 0..@ceilings.size / 16 {
    var lanes = @reaching(
      block,
      if best.saving == highest {
        best
      } else {
        Move { item: 0, other: Int.max_value(), saving: highest }
      },
    )
    while lanes != 0 {
      at = 16 * block + masks.first_set_bit(lanes)
      lanes = masks.clear_first_set_bit(lanes)
      hope = @hope(at, turn)
      if hope.beats(best) { (likeliest, best) = (at, hope) }
    }
  }

  best = if likeliest is some(at) { @look_into(seating, at, turn, no_move) } else { no_move }
  for block in 0..@ceilings.size / 16 {
    invariant @allows(seating, best)

    var lanes = @reaching(block, best)
    while lanes != 0 {
      at = 16 * block + masks.first_set_bit(lanes)
      lanes = masks.clear_first_set_bit(lanes)
      if at != likeliest and @hope(at, turn).beats(best) {
        best = @look_into(seating, at, turn, best)
      }
    }
  }

  if best == no_move { none } else { best }
}

// Which of 16 ceilings could have a swap under them that beats one.
inline fn RackTable.reaching(self, block: Int, move: Move) -> u64 {
  (ceilings, others) = (@ceilings.chunk(block, 16), @first_others.chunk(block, 16))
  higher = masks.bitmask_x16(k => ceilings[k] > move.saving)
  u64(higher | masks.bitmask_x16(k => (ceilings[k] == move.saving) & (others[k] <= move.other)))
}

// No swap under a ceiling that's allowed beats this one.
inline fn RackTable.hope(self, at: Int, turn: Turn) -> Move {
  saving = @ceilings[at]
  pair = @pairs.get(at) else return Move { item: 0, other: 0, saving }
  if saving <= turn.record and turn.step < pair.until { return pair.best_unbanned }
  Move { item: pair.first_item, other: @first_others[at], saving }
}

// Returns the best swap that's allowed, of the best so far and those under a ceiling.
fn RackTable.look_into(edit self, seating: Seating, at: Int, turn: Turn, best: Move) -> Move {
  proved require @is_right(seating.slot_of), seating.is_valid(@problem)
  proved require @allows(seating, best)
  claim @allows(seating, result)

  if at < @pairs.size { return @look_into_racks(seating, at, turn, best) }
  var move = @homecoming(seating, at - @pairs.size) else return best
  move.saving -= @overlap(move.item, move.other)
  @ceilings[at] = move.saving
  is_allowed =
    move.saving > turn.record or turn.step >= @banned_until(seating, move.item, move.other)
  if is_allowed and move.beats(best) { move } else { best }
}

// What looking through some swaps has shown so far. The last two allow for those that were skipped.
data Findings {
  best: Move,
  highest: Move = no_move,
  unbanned: Move = no_move,
  until: Int = Int.max_value(),
}

// A swap home is seen here without its refund. That's harmless, since it also has its own ceiling.
fn RackTable.look_into_racks(edit self, seating: Seating, at: Int, turn: Turn, best: Move) -> Move {
  proved require @is_right(seating.slot_of), seating.is_valid(@problem)
  proved require @allows(seating, best)
  claim @allows(seating, result)

  (high, low) = (@pairs[at].high, @pairs[at].low)
  high_top = @renew_top_gain(high, low)
  low_top = if high == low { high_top } else { @renew_top_gain(low, high) }
  var found = Findings { best }
  if min(high_top, low_top) >= -max_cost {
    @look_through(seating, high, low, turn, edit found)
    if high != low { @look_through(seating, low, high, turn, edit found) }
  }

  (@ceilings[at], @first_others[at]) = (found.highest.saving, found.highest.other)
  @pairs[at] = RackPair {
    high,
    low,
    first_item: found.highest.item,
    best_unbanned: found.unbanned,
    until: found.until,
  }

  found.best
}

fn RackTable.renew_top_gain(edit self, from: Int, to: Int) -> Int {
  var top = blocked
  (gains, count) = (@gains[to..], @racks.count)
  for member in @members[from] { top = max(top, gains[member * count]) }
  @top_gains[from * @racks.count + to] = top
  top
}

// Looks through the swaps of each member of one rack with the items before it in another.
fn RackTable.look_through(
  self,
  seating: Seating,
  others: Int,
  items: Int,
  turn: Turn,
  edit found: Findings,
) {
  proved require @is_right(seating.slot_of), seating.is_valid(@problem)
  proved require @allows(seating, found.best)
  claim @allows(seating, found.best)

  top = @top_gains[items * @racks.count + others]
  most = top + @top_gains[others * @racks.count + items]
  for other in @members[others] {
    if found.skips(Move { item: 0, other, saving: most }) { return }
    other_gain = @gain(other, items)
    if other_gain < -max_cost { continue }
    if found.skips(Move { item: 0, other, saving: other_gain + top }) { continue }
    for item in @members[items] {
      if item >= min(other, @problem.item_count) { break }
      gain = @gain(item, others)
      if gain < -max_cost { continue }
      proof high_gain_is_permitted(self, seating.slot_of, item, other)
      proof high_gain_is_permitted(self, seating.slot_of, other, item)
      var move = Move { item, other, saving: other_gain + gain }
      if found.skips(move) { continue }
      move.saving -= @overlap(item, other)
      if found.skips(move) { continue }
      until = @banned_until(seating, item, other)
      if turn.step >= until or move.saving > turn.record { found.best = move }
      if move.beats(found.highest) { found.highest = move }
      if turn.step < until {
        found.until = min(found.until, until)
      } else if move.beats(found.unbanned) {
        found.unbanned = move
      }
    }
  }
}

// Skips some swaps if even the best that they could be doesn't beat the best so far.
inline fn Findings.skips(edit self, hope: Move) -> Bool {
  if hope.beats(@best) { return false }
  @skip(hope)
  true
}

inline fn Findings.skip(edit self, hope: Move) {
  if not hope.beats(@unbanned) { return }
  @unbanned = hope
  if hope.beats(@highest) { @highest = hope }
}
