// However some slots are laid out and numbered, solve has to get ready to search them about as
// quickly as it does for racks that are numbered in order.
import closepairs { Options, Problem, solve }
import random
import /test/common/matrices { matrix, steps_apart }

const slot_count = 1600

// Scripts run side by side, so this leaves room for a busy machine.
const most_slowdown = 5

// In the last two, the slots only differ in their distances to one hub, or from it.
type Layout = pairs | racks | rows_of_racks | grid | to_hub | from_hub

// dealt goes around the racks, giving each one slot at a time.
type Numbering = in_order | dealt | shuffled

data Slow { layout: Layout, numbering: Numbering, times: Int }
data TooSlow { slow: List<Slow> }

table rack_size(layout: Layout) -> Int {
  :pairs => 2
  :grid  => 40
  else   => 4
}

fn distance(layout: Layout, a: Int, b: Int) -> Int {
  if a == b { return 0 }
  size = rack_size(layout)
  match layout {
    :grid => steps_apart(a, b, size)
    :to_hub => if b == 0 { a } else { 1 }
    :from_hub => if a == 0 { b } else { 1 }
    _ if a / size == b / size => 1
    :rows_of_racks if a / 400 == b / 400 => 3
    else => 10
  }
}

// Where each slot comes in the layout's natural order.
fn places(layout: Layout, numbering: Numbering) -> List<Int> {
  size = if numbering is :dealt { rack_size(layout) } else { 1 }
  rack_count = slot_count / size
  var order = List.filled_by(slot_count, slot => slot % rack_count * size + slot / rack_count)
  var rng = random.new(1)
  if numbering is :shuffled { rng.shuffle(edit order) }
  order
}

// The options limit both searches, so this is mostly the work that no option does.
fn time(layout: Layout, numbering: Numbering) -> Duration {
  order = places(layout, numbering)
  var rng = random.new(1)
  problem = Problem(
    matrix(12, (_, _) => rng.below(100)),
    matrix(slot_count, (a, b) => distance(layout, order[a], order[b])),
  )

  began = Clock.monotonic()
  _ = solve(problem, Options { swaps: 0, branches: 1 })
  Clock.monotonic() - began
}

fn main() {
  var slow = List<Slow>()
  for layout in Layout.all {
    usual = time(:racks, :in_order)
    for numbering in Numbering.all {
      // One slow run may only be the machine's doing.
      if time(layout, numbering) <= usual * most_slowdown { continue }
      (again, usual_again) = (time(layout, numbering), time(:racks, :in_order))
      if again > usual_again * most_slowdown {
        slow.push(Slow { layout, numbering, times: again.micros() / usual_again.micros() })
      }
    }
  }

  if not slow.is_empty() { fail TooSlow { slow } }
}
