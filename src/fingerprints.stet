// Tells most slots apart without reading all their distances. Two slots may differ in only a few
// of those, and looking for them in every pair of slots would take the cube of their number.
import random

pub type Fingerprints {
  distances: [List<Int>],
  // For each slot, a random weight for the distance to it, and one for the distance back.
  outward: List<u64>,
  inward: List<u64>,
  totals: List<u64>,  // For each slot, the sum of its weighted distances to and from every slot.
}

pub fn Fingerprints.new(distances: [List<Int>]) -> Fingerprints {
  var rng = random.new(0)
  outward = List.filled_by(distances.size, _ => rng.next())
  inward = List.filled_by(distances.size, _ => rng.next())
  Fingerprints { distances, totals: weighted_totals(distances, outward, inward), outward, inward }
}

simd fn weighted_totals(distances: [List<Int>], outward: [u64], inward: [u64]) -> List<u64> {
  var totals = List.filled(distances.size, u64(0))
  for from, row in distances {
    var total = u64(0)
    for to, length in row {
      total +%= outward[to] *% u64.wrap(length)
      totals[to] +%= inward[from] *% u64.wrap(length)
    }

    totals[from] +%= total
  }

  totals
}

// Whether the first slots of two separate groups may have the same distances to and from every slot
// that's in neither. It's never false if they have, and hardly ever true if they haven't.
pub fn Fingerprints.may_match(self, left: [Int], right: [Int]) -> Bool {
  @total_outside(left[0], left, right) == @total_outside(right[0], left, right)
}

fn Fingerprints.total_outside(self, slot: Int, left: [Int], right: [Int]) -> u64 {
  var total = @totals[slot]
  for other in left { total -%= @weighted(slot, other) }
  for other in right { total -%= @weighted(slot, other) }
  total
}

fn Fingerprints.weighted(self, slot: Int, other: Int) -> u64 {
  @outward[other] *% u64.wrap(@distances[slot][other])
    +% @inward[other] *% u64.wrap(@distances[other][slot])
}
