// The arithmetic of a TileTable, which works on 16 occupants at a time, one in each lane of a
// vector. Most values come in pairs, one for each direction of the traffic.
import ./problem { Problem }
import ./rows { Lane }

pub trait Width {
  type Cell: Ordered + Plain  // A saving, as it's stored.
  type Sum: Number            // A price, or a change in one.
  type Traffic: Plain         // What each of 16 occupants sends to an item, and receives from it.
  type Amounts: Plain         // The difference of two of those.
  type Span: Plain            // A distance to a slot, and the distance back.
  type Change: Plain          // The difference of two of those.
  type Lengths: Plain         // A Change for each of 16 occupants.

  cell(saving: Int) -> Self.Cell
  saving(cell: Self.Cell) -> Int
  lowest() -> Self.Cell  // This is below every saving.
  sum(price: Int) -> Self.Sum
  add(cell: Self.Cell, amount: Self.Sum) -> Self.Cell
  add_row(cells: [Self.Cell; 16], amounts: [Self.Sum; 16]) -> [Self.Cell; 16]

  traffic(sent: [Int; 16], received: [Int; 16]) -> Self.Traffic
  amounts(more: Self.Traffic, less: Self.Traffic) -> Self.Amounts
  has_amounts(amounts: Self.Amounts) -> Bool

  span(to: Int, back: Int) -> Self.Span
  change(more: Self.Span, less: Self.Span) -> Self.Change
  lengths(changes: [Self.Change], slots: [u32; 16]) -> Self.Lengths
  crossed(lengths: Self.Lengths) -> Self.Lengths  // With each pair the other way around.
  changed_lanes(lengths: Self.Lengths) -> u16
  set_length(edit lengths: Self.Lengths, lane: Lane, change: Self.Change)

  // Multiplies each pair of traffic by one lane's pair of lengths, and adds the two products.
  weigh(traffic: Self.Traffic, lengths: Self.Lengths, lane: Lane) -> [Self.Sum; 16]

  // Both directions of each lane's traffic, times both of its lengths and an extra one.
  overlap(traffic: Self.Traffic, lengths: Self.Lengths, extra: Int) -> [Self.Sum; 16]

  // Adds to each cell the product of how its lane's amounts and lengths differ from those of one
  // lane of another block.
  shifted(
    cells: [Self.Cell; 16],
    amounts: Self.Amounts,
    lengths: Self.Lengths,
    other_amounts: Self.Amounts,
    other_lengths: Self.Lengths,
    lane: Lane,
  ) -> [Self.Cell; 16]
}

// The largest numbers in a problem, which decide how wide the arithmetic has to be.
pub data Extent {
  traffic: Int,
  distance: Int,
  // No saving is as far from 0 as this, even partway through an update. The sums that go into an
  // update stay within four times as much.
  saving: i128,
}

pub fn Extent.new(problem: Problem) -> Extent {
  var totals = problem.traffic.map(row => row.sum()), traffic = 0
  for row in problem.traffic {
    for to, amount in row {
      totals[to] += amount
      traffic = max(traffic, amount)
    }
  }

  distance = problem.distances.map(row => row.max() else 0).max() else 0
  charge = problem.move_charges.max() else 0

  // A saving comes from two items' traffic and charges. Before an update is finished, it may be off
  // by two products of twice an amount and twice a distance.
  weight = 2 * i128(totals.max() else 0) + 12 * i128(traffic)
  Extent { traffic, distance, saving: weight * distance + 2 * i128(charge) + 1 }
}
