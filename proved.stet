// A function that takes a test is only proved for the tests that it's given. A table has only so
// many swaps, so any test of them amounts to a list of those that pass, and this covers every list.
import ./src/swaps { Swap, SwapTable }

pub fn best_swap_among(table: SwapTable, passing: [Swap]) -> Swap? {
  claim if result is some(best) { table.offers(best) and passing.has(best) }
  claim every swap in passing {
    if table.offers(swap) { result is some(best) and swap.saving <= best.saving }
  }

  table.best_swap_where(swap => passing.has(swap))
}
