test "the totals with the most odd cents go up, and the rest go down" {
  (step, rounded) = each<(RoundingStep, List<Money>)>(
    (:one_cent, [24.67, 12.33]),
    (:five_cents, [24.65, 12.35]),
    (:ten_cents, [24.70, 12.30]),
    (:fifty_cents, [24.50, 12.50]),
    (:whole, [25.00, 12.00]),
  )
  expect round_totals([24.67, 12.33], step) == rounded
}

test "a total leaves its nearest step if that would collect too much, or a step too little" {
  expect round_totals([10.60, 10.70, 10.80], :whole) == [10.00, 11.00, 11.00]
  expect round_totals([10.30, 10.40, 10.35], :whole) == [10.00, 11.00, 10.00]
  expect round_totals([10.99], :whole) == [10.00]
}

test "on a tie, the higher household is spared" {
  expect round_totals([12.50, 3.50, 12.50], :whole) == [12.00, 3.00, 13.00]
}

test "a total that's already round, or is nothing, doesn't move" {
  expect round_totals([0.90, 0, 5.00, 0.90, 0], :whole) == [0, 0, 5.00, 1.00, 0]
  expect round_totals([], :whole).is_empty()
}

test "sixty households that all have the most odd cents leave the club less than a step" {
  rounded = round_totals(List.filled<Money>(60, 4_000_000_000_000.99), :whole)
  expect rounded
    == List.filled<Money>(1, 4_000_000_000_000) + List.filled<Money>(59, 4_000_000_000_001)
}

type Cents = Int where 0 <= it <= 300
type FewTotals = List<Cents> where it.size <= 7

// A slow and obvious model. It tries every way of rounding that doesn't collect too much, and ranks
// them by what's collected, then by how little the totals move, then by sparing the higher ones.
fn best_rounding(exact: [Cents], step: Int) -> List<Int> {
  var ways = List<List<Int>>()
  for ups in 0..(1 << exact.size) {
    ways.push(List.filled_by(exact.size, h => {
      if ((ups >> h) & 1) == 1 { exact[h].ceil_div(step) * step } else { exact[h] / step * step }
    }))
  }

  ways.retain(way => way.sum() <= exact.sum(it => Int(it)))
  ways.min_by(way => {
    (-way.sum(), List.filled_by(way.size, h => (way[h] - exact[h]).abs()).sum(), way)
  }) else panic("rounding them all down is one way")
}

test "the totals are rounded as a plain model would" (exact: FewTotals) {
  for step in RoundingStep.all {
    expect round_totals(exact.map(it => Money.units(it)), step).map(it => it.units)
      == best_rounding(exact, step.size.units)
  }
}
