import ./helpers { Sketches, between, exactly, largest_group }

test "the order is the whole number of cases that's nearest to what's wanted" {
  expect plan([between(1, 9, 30), between(1, 8, 30)], 12).cases == 1
  expect plan([between(1, 9, 30), between(1, 9, 30)], 12).cases == 1
  expect plan([between(1, 9, 30), between(1, 10, 30)], 12).cases == 2
}

test "it goes further from what's wanted to keep everyone in" {
  expect plan([between(7, 7, 12), between(6, 6, 12)], 12).cases == 2
  expect plan([between(1, 11, 11), between(1, 12, 12)], 12).cases == 1
}

test "nothing is ordered for nobody, or for those who only offer to help" {
  expect plan([], 12).cases == 0 and gap([], 12) == 0
  expect plan([between(0, 0, 24)], 12).cases == 0
}

test "a case that can't be filled waits for a taker" {
  few = [between(2, 3, 4), between(2, 3, 5)]
  expect plan(few, 12).cases == 0 and gap(few, 12) == 3

  too_many = [exactly(6), exactly(6), between(4, 5, 7)]
  expect plan(too_many, 12).cases == 1 and gap(too_many, 12) == 5
  covered = plan(too_many, 12, covers_gap: true)
  expect covered == Plan { cases: 2, sharing: Sharing { shares: [6, 6, 7], surplus: 5 } }
}

test "no other number of cases serves more households" (sketches: Sketches) {
  asks = sketches.map(it => it.to_ask())
  for case_size in [1, 5, 8, 12] {
    served = largest_group(asks, plan(asks, case_size).cases * case_size) else panic("unfilled")
    for cases in 0..=asks.sum(it => it.most) / case_size {
      expect (largest_group(asks, cases * case_size) else 0) <= served
    }
  }
}

test "a taker for the gap gets everyone in" (sketches: Sketches, case_size: CaseSize) {
  var asks = sketches.map(it => it.to_ask())
  asks.push(exactly(gap(asks, case_size)))
  shares = plan(asks, case_size).sharing.shares
  for i, ask in asks { expect ask.allows(shares[i]) }
}
