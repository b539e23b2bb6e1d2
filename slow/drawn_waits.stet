// Times the default exact search as test/waits.stet does, on drawn problems of each layout and
// size.
import closepairs { Problem }
import random
import /test/common/matrices { hollow_matrix, matrix, rack_distance, racks }
import /test/waits { Timer }

type Layout = racks_of_40 | pairs | row | scattered

// Equal traffic makes for many ties, which no bound can rule out.
fn generate(layout: Layout, items: Int, slots: Int, edit rng: random.Rng) -> Problem {
  most = [1, 100][rng.below(2)]
  distances = match layout {
    :racks_of_40 => matrix(slots, (a, b) => rack_distance(a, b, 40))
    :pairs => racks(slots / 2, 2)
    :row => hollow_matrix(slots, (a, b) => (a - b).abs())
    :scattered => hollow_matrix(slots, (_, _) => rng.below(100))
  }

  start = rng.sample(List.filled_by(slots, slot => slot), items)
  Problem(hollow_matrix(items, (_, _) => rng.between(1, most)), distances, start: start)
}

fn main() {
  var timer = Timer(), rng = random.new(1)
  for (items, slots) in [(11, 12), (16, 100), (14, 1000), (8, 2000)] {
    for layout in Layout.all {
      limit = rng.between(items / 2, items)
      name = "{items} items in {slots} slots, {layout}, within {limit}"
      _ = timer.solve(name, generate(layout, items, slots, edit rng), limit)
    }
  }
}
