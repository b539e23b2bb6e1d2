// Checks that by default, the cheapest placement within each limit is shown for 12 items in 12
// slots, on every kind of layout.
import closepairs { Problem, solve_within }
import random

type Layout = scattered | grid | corridor | racks_of_2 | racks_of_4 | racks_of_6
type Traffic = dense | sparse | even

data NotShown { layout: Layout, traffic: Traffic, charge: Int, limit: Int }

fn matrix(cell: fn(Int, Int) -> Int) -> List<List<Int>> {
  List.filled_by(12, from => List.filled_by(12, to => if from == to { 0 } else { cell(from, to) }))
}

fn generate(layout: Layout, traffic: Traffic, charge: Int) -> Problem {
  var rng = random.new(1), start = List.filled_by(12, item => item)
  rng.shuffle(edit start)
  amounts = matrix((_, _) => match traffic {
    :dense => rng.below(100)
    :sparse => if rng.below(5) == 0 { rng.below(100) } else { 0 }
    :even => 10 + rng.below(3)
  })

  distances = matrix((a, b) => match layout {
    :scattered => rng.below(100)
    :grid => (a / 4 - b / 4).abs() + (a % 4 - b % 4).abs()
    :corridor => (a - b).abs()
    :racks_of_2 => if a / 2 == b / 2 { 1 } else { 10 }
    :racks_of_4 => if a / 4 == b / 4 { 1 } else { 10 }
    :racks_of_6 => if a / 6 == b / 6 { 1 } else { 10 }
  })

  Problem(amounts, distances, start: start, move_charges: List.filled(12, charge))
}

fn main() {
  for layout in Layout.all {
    for traffic in Traffic.all {
      for charge in [0, 1] {
        problem = generate(layout, traffic, charge)
        for limit in 0..12 {
          if not solve_within(problem, limit).is_optimal {
            fail NotShown { layout, traffic, charge, limit }
          }
        }
      }
    }
  }
}
