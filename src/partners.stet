// Lists the items that each item has traffic with, so that pricing it needn't read the rest.
import ./pricing { traffic_between }
import ./problem { Problem, cell }
import ./scans

pub data Partner { item: Int, sent: Int, received: Int }  // What it sends and receives.

pub spec fn are_strangers(problem: Problem, a: Int, b: Int) -> Bool {
  traffic_between(problem, a, b) == 0 and traffic_between(problem, b, a) == 0
}

pub spec fn partners_are_right(problem: Problem, partners: [List<Partner>]) -> Bool {
  partners.size == problem.item_count
    and every item, list in partners { lists_partners(problem, item, list) }
}

// The list has each item that has traffic with this one, in order.
spec fn lists_partners(problem: Problem, item: Int, list: [Partner]) -> Bool {
  (every partner in list { is_partner(problem, item, partner) })
    and (every j in 0..list.size {
      every i in 0..j { list[i].item < list[j].item }
    })
    and every other in 0..problem.item_count {
      are_strangers(problem, item, other) or any partner in list { partner.item == other }
    }
}

spec fn is_partner(problem: Problem, item: Int, partner: Partner) -> Bool {
  0 <= partner.item < problem.item_count
    and partner.item != item
    and partner.sent == traffic_between(problem, partner.item, item)
    and partner.received == traffic_between(problem, item, partner.item)
}

// Each item's partners, given the items that each one sends to.
pub fn partners_of(problem: Problem, receivers: [List<u32>]) -> List<List<Partner>> {
  proved require scans.are_busy_cells(receivers, problem.traffic)
  claim partners_are_right(problem, result)

  var partners = List.filled(problem.item_count, List<Partner>())
  for from, row in problem.traffic {
    invariant has_links(problem, partners, from, 0)

    spec var seen = 0
    for at, to in receivers[from] {
      invariant seen == if at == 0 { 0 } else { receivers[from][at - 1] + 1 }
      invariant has_links(problem, partners, from, seen)

      proof passes_quiet_cells(problem, partners, from, seen, to)
      spec seen = to + 1
      back = problem.traffic[to][from]
      if to <= from and back != 0 { continue }
      partners[from].push(Partner { item: to, sent: back, received: row[to] })
      partners[to].push(Partner { item: from, sent: row[to], received: back })
    }
  }

  spec unsorted = partners
  for item, edit list in partners {
    invariant every done in 0..item { lists_partners(problem, done, partners[done]) }
    invariant every later in item..partners.size { identical(partners[later], unsorted[later]) }

    list.sort_by(partner => partner.item)
  }

  partners
}

// Whether the scan of the traffic has linked two items by the time that it reaches a cell.
spec fn is_linked(problem: Problem, a: Int, b: Int, from: Int, to: Int) -> Bool {
  (low, high) = (min(a, b), max(a, b))
  if traffic_between(problem, low, high) != 0 {
    low < from or (low == from and high < to)
  } else {
    traffic_between(problem, high, low) != 0 and (high < from or (high == from and low < to))
  }
}

spec fn has_links(problem: Problem, partners: [List<Partner>], from: Int, to: Int) -> Bool {
  partners.size == problem.item_count and every item, list in partners {
    list.all_distinct(partner => partner.item)
      and (every partner in list {
        is_partner(problem, item, partner) and is_linked(problem, item, partner.item, from, to)
      })
      and every other in 0..problem.item_count {
        not is_linked(problem, item, other, from, to)
          or any partner in list { partner.item == other }
      }
  }
}

proof fn passes_quiet_cells(
  problem: Problem,
  partners: [List<Partner>],
  from: Int,
  seen: Int,
  end: Int,
) {
  require has_links(problem, partners, from, seen), seen <= end
  require every quiet in seen..end { cell(problem.traffic, from, quiet) == 0 }
  claim has_links(problem, partners, from, end)
}
