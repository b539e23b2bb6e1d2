// Rearranges a small clinic, so that its patients spend less time walking between departments.
import closepairs { Problem, SwapTable, solve }

const departments: List<Text> = ["Reception", "Doctors", "X-ray", "Lab", "Pharmacy", "Records"]
const rooms: List<Text> = ["G1", "G2", "G3", "G4", "U1", "U2", "U3"]

// Trips in a day, from each department to each other one.
const trips: List<List<Int>> = [
  [0, 90, 10, 20, 15, 5],
  [20, 0, 30, 25, 55, 5],
  [5, 35, 0, 0, 0, 0],
  [25, 10, 0, 0, 0, 5],
  [10, 0, 0, 0, 0, 0],
  [5, 5, 0, 0, 0, 0],
]

// Four rooms are on the ground floor and three are upstairs. The stairs are by each floor's first
// room, and take longer to go up than down.
fn seconds_between(from: Int, to: Int) -> Int {
  if from / 4 == to / 4 { return 10 * (from - to).abs() }
  10 * (from % 4 + to % 4) + if from < to { 40 } else { 25 }
}

fn main() {
  problem = Problem(
    trips,
    List.filled_by(rooms.size, from => List.filled_by(rooms.size, to => seconds_between(from, to))),
    // Reception has to be on the ground floor, and so does the heavy X-ray machine.
    forbidden: [(0, 4), (0, 5), (0, 6), (2, 4), (2, 5), (2, 6)],
    start: [0, 5, 3, 1, 6, 2],
    // A department only moves if that saves at least this many seconds a day.
    move_charges: [500, 200, 3000, 800, 200, 100],
  )

  today = SwapTable(problem, problem.start)
  Console.print("Today's layout costs {today.cost} seconds a day.")
  if today.best_swap() is some(swap) {
    Console.print(
      "The best single swap puts {departments[swap.item]} in {rooms[swap.slot]}, and saves {swap.saving}."
    )
  }

  solution = solve(problem)
  verdict = if solution.is_optimal { "The cheapest layout" } else { "The best layout found" }
  Console.print("{verdict} costs {solution.cost}, with its move charges:")
  for item in solution.moved {
    Console.print(
      "  {departments[item]} moves from {rooms[problem.start[item]]} to {rooms[solution.slots[item]]}"
    )
  }

  Console.print("Most of the walking is between:")
  for pair in solution.costliest_pairs.first_items(3) {
    Console.print("  {departments[pair.first]} and {departments[pair.second]}: {pair.cost}")
  }
}
