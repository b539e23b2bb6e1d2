// Times solve with its default options on generated problems. Give it a kind, a number of items and
// a number of slots, such as "dense 100 100", or nothing for a few of each kind.
import closepairs { Problem, solve }
import random
import /test/common/matrices { hollow_matrix, rack_distance, steps_apart }

// dense has random traffic and distances. mesh has traffic between the neighbors of a shuffled
// grid, and slots on a grid. racks has a few busy partners for each item, and slots in racks of
// four.
type Kind = dense | mesh | racks

fn generate(kind: Kind, items: Int, slots: Int) -> Problem {
  var rng = random.new(1)
  match kind {
    :dense => {
      traffic = hollow_matrix(items, (_, _) => rng.below(100))
      Problem(traffic, hollow_matrix(slots, (_, _) => rng.below(100)))
    }
    :mesh => {
      var cells = List.filled_by(items, cell => cell)
      rng.shuffle(edit cells)
      traffic = hollow_matrix(
        items,
        (from, to) => Int(steps_apart(cells[from], cells[to], items.isqrt()) == 1),
      )
      Problem(traffic, hollow_matrix(slots, (from, to) => steps_apart(from, to, slots.isqrt())))
    }
    :racks => {
      traffic =
        hollow_matrix(items, (_, _) => if rng.below(items) < 4 { rng.below(1000) } else { 0 })
      Problem(traffic, hollow_matrix(slots, (from, to) => rack_distance(from, to, 4)))
    }
  }
}

fn time(kind: Kind, items: Int, slots: Int) {
  problem = generate(kind, items, slots)
  start = Clock.monotonic()
  solution = solve(problem)
  elapsed = (Clock.monotonic() - start).ms()
  verdict = if solution.is_optimal { " (optimal)" } else { "" }
  Console.print("{kind.name} {items} {slots}: cost {solution.cost}{verdict} in {elapsed} ms")
}

fn main() -> u8 {
  args = Env.args().map(arg => arg.utf8_lossy())
  if args.is_empty() {
    for (items, slots) in [(12, 12), (12, 32), (16, 16), (49, 49), (100, 100), (400, 400)] {
      for kind in Kind.all { time(kind, items, slots) }
    }

    return 0
  }

  if args is [name, item_text, slot_text]
      and Kind.from_name(name) is some(kind)
      and item_text.to_int() is some(items)
      and slot_text.to_int() is some(slots)
      and 0 <= items <= slots {
    time(kind, items, slots)
    return 0
  }

  Log.line("usage: bench [dense|mesh|racks ITEMS SLOTS]")
  2
}
