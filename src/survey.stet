// Counts the branches that the exact search would look at, supposing that it finds nothing cheaper.
//
// That's the usual case, since the tabu search has gone first. The order of the branches then
// doesn't matter, so they're bounded 16 at a time, in vectors, and on several cores.
import ./levels { Level, Route, Sheet, max_slots }
import ./problem { Problem }

// With fewer items to place than this, it's quicker just to explore.
pub const min_items = 6

const worker_count = 8
const min_turn = 1024
const min_routes = 32 * worker_count

// A float has to hold every whole number up to the cost to beat. The smaller kind is twice as
// quick.
pub type Survey = single(Surveyor<F32>) | double(Surveyor<F64>)

type Surveyor<T> { sheet: Sheet<T>, workers: List<Worker<T>> }

type Worker<T> {
  levels: List<Level<T>> = [],
  routes: List<Route> = [],  // The branches that it has still to look at.
  count: Int = 0,
  is_improved: Bool = false,
}

// Whether a problem is large enough to gain from a survey, and small enough for one.
pub fn suits(problem: Problem) -> Bool {
  min_items <= problem.item_count <= problem.slot_count <= max_slots
}

// Returns none if a survey doesn't suit the problem, or can't hold its costs.
pub fn Survey.try_new(problem: Problem, earlier_twins: [Int?], best: Int) -> Survey? {
  if not suits(problem) { return none }
  if best <= 1 << 24 { return :single(Surveyor<F32>.new(problem, earlier_twins)) }
  if best <= 1 << 53 { :double(Surveyor<F64>.new(problem, earlier_twins)) } else { none }
}

// How many branches there are from some on, with best as the cost to beat. It returns none if there
// are more than most, or if one of them might be cheaper. Each start has placed some of the items.
pub fn Survey.count(edit self, starts: [Route], best: Int, most: Size) -> Size? {
  match edit self {
    :single(surveyor) => surveyor.count(starts, best, most)
    :double(surveyor) => surveyor.count(starts, best, most)
  }
}

fn Surveyor.new<T: Float + Ordered>(problem: Problem, earlier_twins: [Int?]) -> Surveyor<T> {
  Surveyor {
    sheet: Sheet<T>.new(problem, earlier_twins),
    workers: List.filled(worker_count, Worker<T> {}),
  }
}

fn Surveyor.count<T: Float + Ordered>(edit self, starts: [Route], best: Int, most: Size) -> Size? {
  var routes = copy starts, total = 0
  while not routes.is_empty() or @workers.any(worker => worker.is_busy()) {
    // One worker takes the first turn, which is all that a small search needs.
    turn = min(max(min_turn, total / (2 * worker_count)), most - total)
    edit workers = @workers[..if total == 0 { 1 } else { worker_count }]
    for at, route in routes { workers[at % workers.size].routes.push(route) }
    routes.clear()
    sheet = @sheet

    // Made on this thread, they can reuse the memory that the caller has freed.
    for edit worker in workers {
      if worker.levels.is_empty() { worker.levels = levels.new_levels(sheet) }
    }

    workers.parallel_each((_, edit worker) => worker.work(sheet, T(best), turn))

    // What hasn't been started is dealt out again, since some branches have many more below them.
    for edit worker in workers {
      total += worker.count
      routes.extend(worker.routes)
      worker.routes.clear()
    }

    if total + routes.size > most or workers.any(worker => worker.is_improved) {
      for edit worker in workers { worker.give_up() }
      return none
    }

    for edit worker in workers {
      if routes.size < min_routes
          and edit worker.levels.first_where(level => level.is_busy()) is some(level) {
        level.hand_back(edit routes)
      }
    }
  }

  total
}

fn Worker.is_busy(self) -> Bool { @levels.any(level => level.is_busy()) }

fn Worker.give_up(edit self) {
  for edit level in @levels { level.clear() }
  @is_improved = false
}

// Looks at about as many branches as turn. A level is bounded as soon as it's full, and its
// children are all made before anything more is added to it.
fn Worker.work<T: Float + Ordered>(edit self, sheet: Sheet<T>, best: T, turn: Int) {
  @count = 0
  var at = @levels.size - 1
  while @count <= turn and not @is_improved {
    if @levels[at].has_children() {
      @levels.edit_two(
        at,
        at + 1,
        (edit level, edit below) => level.make_children(sheet, edit below),
      )
      if @levels[at + 1].count < 16 { continue }
      at += 1
    } else if at > 0 {
      at -= 1
      continue
    } else if @routes.pop() is some(route) {
      levels.follow(sheet, edit @levels, route)
      if @levels[route.depth - 1].count < 16 { continue }
      at = route.depth - 1
    } else {
      at = @levels.find_where(level => level.count > 0) else return
    }

    @count += @levels[at].count
    @levels[at].bound(best)

    // With one item left, the bound is the real cost.
    @is_improved = @levels[at].rows == 1 and @levels[at].has_children()
  }
}
