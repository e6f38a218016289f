// Rounds the households' totals to sums that can be paid in cash.
import ./money { Money, cents_in }

pub table RoundingStep | size: Money {
  one_cent             | 0.01
  five_cents           | 0.05
  ten_cents            | 0.10
  fifty_cents          | 0.50
  whole                | 1.00
}

// `rounded` is a multiple of the step, and less than one step from `exact`.
pub spec fn is_rounded(rounded: Int, exact: Int, step: RoundingStep) -> Bool {
  rounded % step.size.units == 0 and -step.size.units < rounded - exact < step.size.units
}

// Nobody is rounded up while one with more odd cents, or as many and lower in the list, is rounded
// down.
pub spec fn is_fairly_rounded(rounded: [Money], exact: [Money], step: RoundingStep) -> Bool {
  every up in 0..exact.size {
    every down in 0..exact.size {
      if rounded[up] > exact[up] and rounded[down] < exact[down] {
        (exact[up].units % step.size.units, up) > (exact[down].units % step.size.units, down)
      }
    }
  }
}

// Taking each to its nearest step could collect more than the invoice, or many steps less. So each
// is rounded down, and those that lost the most go up instead, while a whole step is missing.
pub fn round_totals(exact: [Money], step: RoundingStep) -> List<Money> {
  require exact.all(total => total >= 0)
  claim result.size == exact.size
  claim every h, total in result { is_rounded(total.units, exact[h].units, step) and total >= 0 }
  claim 0 <= cents_in(exact) - cents_in(result) < step.size.units
  claim is_fairly_rounded(result, exact, step)

  var lost = exact.map(total => total.units % step.size.units)
  while lost.sum() >= step.size.units {
    most = lost.max() else panic("something was lost")
    lowest = lost.find_last_where(it => it == most) else panic("it's in the list")
    lost[lowest] -= step.size.units
  }

  List.filled_by(exact.size, h => exact[h] - Money.units(lost[h]))
}
