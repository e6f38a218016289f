import ./helpers { Sketches, between, exactly, largest_group, winning_group }

test "what nobody will take is surplus" {
  expect share_out([between(1, 2, 3), exactly(4)], 10) == Sharing { shares: [3, 4], surplus: 3 }
  expect share_out([], 5) == Sharing { shares: [], surplus: 5 }
  expect share_out([exactly(4), no_ask], 3) == Sharing { shares: [0, 0], surplus: 3 }
}

test "a household gets nothing rather than less than its least" {
  asks = [between(4, 5, 6), between(4, 5, 6)]
  expect share_out(asks, 8).shares == [4, 4]
  expect share_out(asks, 7) == Sharing { shares: [6, 0], surplus: 1 }
  expect share_out(asks, 0) == Sharing { shares: [0, 0], surplus: 0 }
}

test "less surplus comes first, then more households, then the earlier ones" {
  expect share_out([exactly(4), exactly(5), exactly(10)], 10).shares == [0, 0, 10]
  expect share_out([exactly(10), exactly(5), exactly(5)], 10).shares == [0, 5, 5]
  expect share_out([exactly(5), exactly(5), exactly(5)], 10).shares == [5, 5, 0]
}

test "it does as well as trying every group" (sketches: Sketches) {
  asks = sketches.map(it => it.to_ask())
  var best = 0
  for units in 0..=asks.sum(it => it.most) + 1 {
    if largest_group(asks, units) is not none { best = units }
    sharing = share_out(asks, units)
    expect sharing.surplus == units - best
    is_satisfied = List.filled_by(asks.size, i => asks[i].allows(sharing.shares[i]))
    expect largest_group(asks, best) == is_satisfied.count(it => it)
  }
}

test "it serves the same households as trying every group" (sketches: Sketches) {
  asks = sketches.map(it => it.to_ask())
  for units in 0..=asks.sum(it => it.most) + 1 {
    shares = share_out(asks, units).shares
    is_served = List.filled_by(asks.size, i => asks[i].want > 0 and shares[i] > 0)
    expect (units, is_served) == (units, winning_group(asks, units))

    // An offer to help is only used once those who are served are at their most.
    for helper, offer in asks {
      if offer.want > 0 or shares[helper] == 0 { continue }
      for i, ask in asks { expect not is_served[i] or shares[i] == ask.most }
    }
  }
}
