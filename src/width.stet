// The arithmetic of a TileTable, which works on 16 occupants at a time, one in each lane of a
// vector. Most values come in pairs, one for each direction of the traffic.
import ./cost_bounds
import ./problem { Problem }
import ./rows { Lane }

pub trait Width {
  type Cell: Ordered + Plain  // A saving, as it's stored.
  type Sum: Plain             // A price, or a change in one.
  type Traffic: Plain         // What each of 16 occupants sends to an item, and receives from it.
  type Amounts: Plain         // The difference of two of those.
  type Span: Plain            // A distance to a slot, and the distance back.
  type Change: Plain          // The difference of two of those.
  type Lengths: Plain         // A Change for each of 16 occupants.

  // The numbers that those values stand for. An arithmetic that isn't proved leaves these out.
  spec is_exact() -> Bool { false }
  spec max_length() -> Int { 0 }
  spec max_weighed() -> Int { 0 }
  spec in_cell(_cell: Self.Cell) -> Int { 0 }
  spec in_sum(_sum: Self.Sum) -> Int { 0 }
  spec in_traffic(_traffic: Self.Traffic, _lane: Int) -> Ways { ways(0, 0) }
  spec in_amounts(_amounts: Self.Amounts, _lane: Int) -> Ways { ways(0, 0) }
  spec in_span(_span: Self.Span) -> Ways { ways(0, 0) }
  spec in_change(_change: Self.Change) -> Ways { ways(0, 0) }
  spec in_lengths(_lengths: Self.Lengths, _lane: Int) -> Ways { ways(0, 0) }

  cell(saving: Int) -> Self.Cell
    claim if Self.is_exact() { Self.in_cell(result) == saving }

  saving(cell: Self.Cell) -> Int
    claim if Self.is_exact() { result == Self.in_cell(cell) }

  lowest() -> Self.Cell  // This is below every saving.

  sum(price: Int) -> Self.Sum
    claim if Self.is_exact() { Self.in_sum(result) == price }

  plus(a: [Self.Sum; 16], b: [Self.Sum; 16]) -> [Self.Sum; 16]
    claim if Self.is_exact() {
      every k in 0..16 {
        Self.in_sum(result[k]) == Self.in_sum(a[k]) + Self.in_sum(b[k])
      }
    }

  // The same, for up to eight results of weigh. It has no test for overflow, which would slow a
  // comparison's busiest loops, so its caller proves that there's none.
  tally(a: [Self.Sum; 16], b: [Self.Sum; 16]) -> [Self.Sum; 16]
    proved require if Self.is_exact() {
      every k in 0..16 {
        (Self.in_sum(a[k]) + Self.in_sum(b[k])).abs() <= 8 * Self.max_weighed()
      }
    }
    claim if Self.is_exact() {
      every k in 0..16 {
        Self.in_sum(result[k]) == Self.in_sum(a[k]) + Self.in_sum(b[k])
      }
    }

  minus(a: [Self.Sum; 16], b: [Self.Sum; 16]) -> [Self.Sum; 16]
    claim if Self.is_exact() {
      every k in 0..16 {
        Self.in_sum(result[k]) == Self.in_sum(a[k]) - Self.in_sum(b[k])
      }
    }

  add(cell: Self.Cell, amount: Self.Sum) -> Self.Cell
    claim if Self.is_exact() {
      Self.in_cell(result) == Self.in_cell(cell) + Self.in_sum(amount)
    }

  add_row(cells: [Self.Cell; 16], amounts: [Self.Sum; 16]) -> [Self.Cell; 16]
    claim if Self.is_exact() {
      every k in 0..16 {
        Self.in_cell(result[k]) == Self.in_cell(cells[k]) + Self.in_sum(amounts[k])
      }
    }

  traffic(sent: [Int; 16], received: [Int; 16]) -> Self.Traffic
    claim if Self.is_exact() {
      every k in 0..16 { Self.in_traffic(result, k) == ways(sent[k], received[k]) }
    }

  amounts(more: Self.Traffic, less: Self.Traffic) -> Self.Amounts
    claim if Self.is_exact() {
      every k in 0..16 {
        Self.in_amounts(result, k) == Self.in_traffic(more, k).minus(Self.in_traffic(less, k))
      }
    }

  has_amounts(amounts: Self.Amounts) -> Bool
    claim if Self.is_exact() and not result {
      every k in 0..16 { Self.in_amounts(amounts, k) == ways(0, 0) }
    }

  span(to: Int, back: Int) -> Self.Span
    claim if Self.is_exact() and ways(to, back).are_within(0, Self.max_length()) {
      Self.in_span(result) == ways(to, back)
    }

  change(more: Self.Span, less: Self.Span) -> Self.Change
    claim if Self.is_exact() {
      (a, b, most) = (Self.in_span(more), Self.in_span(less), Self.max_length())
      if a.are_within(0, most) and b.are_within(0, most) { Self.in_change(result) == a.minus(b) }
    }

  lengths(changes: [Self.Change], slots: [u32; 16]) -> Self.Lengths
    claim if Self.is_exact() {
      every k in 0..16 {
        slot = Int(slots[k])
        if slot < changes.size and Self.in_change(changes[slot]).are_short(Self.max_length()) {
          Self.in_lengths(result, k) == Self.in_change(changes[slot])
        }
      }
    }

  crossed(lengths: Self.Lengths) -> Self.Lengths  // With each pair the other way around.
    claim if Self.is_exact() {
      every k in 0..16 {
        Self.in_lengths(result, k) == Self.in_lengths(lengths, k).crossed()
      }
    }

  changed_lanes(lengths: Self.Lengths) -> u16
    claim if Self.is_exact() {
      every k in 0..16 {
        has_bit(result, k) or Self.in_lengths(lengths, k) == ways(0, 0)
      }
    }

  set_length(edit lengths: Self.Lengths, lane: Lane, change: Self.Change)
    claim if Self.is_exact() and Self.in_change(change).are_short(Self.max_length()) {
      every k in 0..16 {
        Self.in_lengths(lengths, k)
          == if k == lane { Self.in_change(change) } else { Self.in_lengths(old lengths, k) }
      }
    }

  // Multiplies each pair of traffic by one lane's pair of lengths, and adds the two products.
  weigh(traffic: Self.Traffic, lengths: Self.Lengths, lane: Lane) -> [Self.Sum; 16]
    claim if Self.is_exact() {
      every k in 0..16 {
        Self.in_sum(result[k]) == Self.in_traffic(traffic, k).dot(Self.in_lengths(lengths, lane))
          and Self.in_sum(result[k]).abs() <= Self.max_weighed()
      }
    }

  // Both directions of each lane's traffic, times both of its lengths and an extra one.
  overlap(traffic: Self.Traffic, lengths: Self.Lengths, extra: Int) -> [Self.Sum; 16]
    claim if Self.is_exact() {
      every k in 0..16 {
        Self.in_sum(result[k])
          == Self.in_traffic(traffic, k).total() * (Self.in_lengths(lengths, k).total() + extra)
      }
    }

  // Adds to each cell the product of how its lane's amounts and lengths differ from those of one
  // lane of another block.
  shifted(
    cells: [Self.Cell; 16],
    amounts: Self.Amounts,
    lengths: Self.Lengths,
    other_amounts: Self.Amounts,
    other_lengths: Self.Lengths,
    lane: Lane,
  ) -> [Self.Cell; 16]
    claim if Self.is_exact() {
      every k in 0..16 {
        amount = Self.in_amounts(amounts, k).minus(Self.in_amounts(other_amounts, lane))
        length = Self.in_lengths(lengths, k).minus(Self.in_lengths(other_lengths, lane))
        Self.in_cell(result[k]) == Self.in_cell(cells[k]) + amount.dot(length)
      }
    }
}

// A number for each direction, as the claims see it.
pub spec data Ways { out: Int, back: Int }

pub spec fn ways(out: Int, back: Int) -> Ways { Ways { out, back } }
pub spec fn Ways.minus(self, less: Ways) -> Ways { ways(@out - less.out, @back - less.back) }
pub spec fn Ways.crossed(self) -> Ways { ways(@back, @out) }
pub spec fn Ways.total(self) -> Int { @out + @back }
pub spec fn Ways.dot(self, other: Ways) -> Int { @out * other.out + @back * other.back }

pub spec fn Ways.are_within(self, least: Int, most: Int) -> Bool {
  least <= @out <= most and least <= @back <= most
}

pub spec fn Ways.are_short(self, most: Int) -> Bool { @are_within(-most, most) }

// The largest numbers in a problem, which decide how wide the arithmetic has to be.
pub data Extent {
  traffic: Int,
  distance: Int,
  // No saving is as far from 0 as this, even partway through an update. The sums that go into an
  // update stay within four times as much.
  saving: i128,
}

pub fn Extent.new(problem: Problem) -> Extent {
  claim cost_bounds.has_no_distance_over(problem, result.distance)
  claim every row in problem.traffic {
    every amount in row { amount <= result.traffic }
  }

  // Every real saving is within the extent, with room for an update that isn't finished.
  claim cost_bounds.has_no_saving_over(
    problem,
    result.saving - 1 - 8 * result.traffic * result.distance,
  )

  var totals = problem.traffic.map(row => row.sum()), traffic = 0
  for from, row in problem.traffic {
    invariant every item, total in totals {
      total == problem.traffic[item].sum() + cost_bounds.received_by(problem, item, from)
    }

    for to, amount in row {
      totals[to] += amount
      traffic = max(traffic, amount)
    }
  }

  distance = problem.distances.map(row => row.max() else 0).max() else 0
  charge = problem.move_charges.max() else 0
  heaviest = totals.max() else 0
  proof cost_bounds.keeps_limits(problem)
  prove every item in 0..problem.item_count {
    cost_bounds.weight(problem, item, problem.item_count) <= heaviest
  } by {
    cost_bounds.weight_is_sent_and_received(problem, item, problem.item_count)
  }

  // A saving comes from two items' traffic and charges. Before an update is finished, it may be off
  // by two products of twice an amount and twice a distance.
  weight = 2 * i128(heaviest) + 12 * i128(traffic)
  saving = weight * distance + 2 * i128(charge) + 1
  proof cost_bounds.savings_are_bounded(problem, heaviest, distance, charge)
  Extent { traffic, distance, saving }
}
