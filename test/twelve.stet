// Checks that by default, the cheapest placement within each limit is shown for 12 items in 12
// slots, on every kind of layout.
import closepairs { Problem, solve_within }
import random
import /test/common/matrices { hollow_matrix, rack_distance, steps_apart }

type Layout = scattered | grid | corridor | racks_of_2 | racks_of_4 | racks_of_6
type Traffic = dense | sparse | even

data NotShown { layout: Layout, traffic: Traffic, charge: Int, limit: Int }

fn generate(layout: Layout, traffic: Traffic, charge: Int) -> Problem {
  var rng = random.new(1), start = List.filled_by(12, item => item)
  rng.shuffle(edit start)
  amounts = hollow_matrix(12, (_, _) => match traffic {
    :dense => rng.below(100)
    :sparse => if rng.below(5) == 0 { rng.below(100) } else { 0 }
    :even => 10 + rng.below(3)
  })

  distances = hollow_matrix(12, (a, b) => match layout {
    :scattered => rng.below(100)
    :grid => steps_apart(a, b, 4)
    :corridor => (a - b).abs()
    :racks_of_2 => rack_distance(a, b, 2)
    :racks_of_4 => rack_distance(a, b, 4)
    :racks_of_6 => rack_distance(a, b, 6)
  })

  Problem(amounts, distances, start: start, move_charges: List.filled(12, charge))
}

fn main() {
  for layout in Layout.all {
    for traffic in Traffic.all {
      for charge in [0, 1] {
        problem = generate(layout, traffic, charge)
        for limit in 0..12 {
          if not solve_within(problem, limit).is_optimal {
            fail NotShown { layout, traffic, charge, limit }
          }
        }
      }
    }
  }
}
