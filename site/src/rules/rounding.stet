// Rounds the households' totals to sums that can be paid in cash.
import ./money { Money, cents_in }

pub table RoundingStep | size: Money {
  one_cent             | 0.01
  five_cents           | 0.05
  ten_cents            | 0.10
  fifty_cents          | 0.50
  whole                | 1.00
}

// `rounded` is a multiple of the step, and less than one step from `exact`.
pub spec fn is_rounded(rounded: Int, exact: Int, step: RoundingStep) -> Bool {
  rounded % step.size.units == 0 and -step.size.units < rounded - exact < step.size.units
}

// Nobody is rounded up while one with more odd cents, or as many and lower in the list, is rounded
// down.
pub spec fn is_fairly_rounded(rounded: [Int], exact: [Int], step: RoundingStep) -> Bool {
  every up in 0..exact.size {
    every down in 0..exact.size {
      if rounded[up] > exact[up] and rounded[down] < exact[down] {
        (exact[up] % step.size.units, up) > (exact[down] % step.size.units, down)
      }
    }
  }
}

// Taking each to its nearest step could collect more than the invoice, or many steps less. So each
// is rounded down, and those that lost the most go up instead, while a whole step is missing.
pub fn round_totals(exact: [Money], step: RoundingStep) -> List<Money> {
  require exact.all(total => total >= 0)
  claim result.size == exact.size
  claim every h, total in result { is_rounded(total.units, exact[h].units, step) and total >= 0 }
  claim 0 <= cents_in(exact) - cents_in(result) < step.size.units
  claim is_fairly_rounded(result.map(it => it.units), exact.map(it => it.units), step)

  size = step.size.units
  var lost = exact.map(total => total.units % size)
  spec odd = lost
  while lost.sum() >= size {
    decreases lost.sum()
    invariant lost.size == exact.size and lost.sum() >= 0
    invariant every h, cents in lost { cents == odd[h] or (odd[h] > 0 and cents == odd[h] - size) }
    invariant every up in 0..lost.size {
      every down in 0..lost.size {
        if lost[up] < 0 and lost[down] > 0 { (odd[up], up) > (odd[down], down) }
      }
    }

    most = lost.max() else panic("something was lost")
    lowest = lost.find_last_where(it => it == most) else panic("it's in the list")
    lost[lowest] -= size
  }

  List.filled_by(exact.size, h => exact[h] - Money.units(lost[h]))
}
