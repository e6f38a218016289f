// Shares out a given number of units of one product.
import ./ask { Ask, are_acceptable, no_ask, passes_nobody_over, satisfied }
import ./reach { reach, serve_in_order, table_misses_nothing }
import ./stretch { is_spread_evenly, stretch, uses_offers_last }

// `shares` is in the order of the asks that it was made from.
pub data Sharing { shares: List<Int>, surplus: Int }

// No acceptable way to share `units` hands out more, or hands out as much to more households.
pub spec fn is_best(asks: [Ask], units: Int, shares: [Int]) -> Bool {
  shares.size == asks.size and every other: List<Int> {
    if are_acceptable(asks, other) and other.sum() <= units {
      other.sum() < shares.sum()
        or (other.sum() == shares.sum() and satisfied(asks, other) <= satisfied(asks, shares))
    }
  }
}

// No household goes without if it could be served with no more surplus, as many households served,
// and everyone above it who is served still served. An offer to help is within its range in every
// sharing, so it never tells two of them apart.
pub spec fn honors_list(asks: [Ask], units: Int, shares: [Int]) -> Bool {
  shares.size == asks.size and every other: List<Int> {
    if are_acceptable(asks, other)
        and shares.sum() <= other.sum() <= units
        and satisfied(asks, other) >= satisfied(asks, shares) {
      passes_nobody_over(asks, shares, other)
    }
  }
}

pub spec fn could_take_more(ask: Ask, share: Int, spare: Int) -> Bool {
  spare > 0 and share < ask.most and ask.least <= share + spare
}

pub fn share_out(asks: [Ask], units: Size) -> Sharing {
  claim are_acceptable(asks, result.shares)
  claim result.shares.sum() + result.surplus == units and result.surplus >= 0
  claim every i, ask in asks { not could_take_more(ask, result.shares[i], result.surplus) }
  claim honors_list(asks, units, result.shares)
  claim uses_offers_last(asks, result.shares) and is_spread_evenly(asks, result.shares)

  // If there's enough for everyone's least, nobody goes without, and only what's beyond everyone's
  // most is surplus.
  claim if asks.sum(it => it.least) <= units {
    result.surplus == max(units - asks.sum(it => it.most), 0)
      and every i, ask in asks { ask.allows(result.shares[i]) }
  } else {
    is_best(asks, units, result.shares)
  }

  if asks.sum(it => it.least) <= units {
    handed_out = min(units, asks.sum(it => it.most))
    return Sharing { shares: stretch(asks, handed_out), surplus: units - handed_out }
  }

  shares = even_out(asks, ration(asks, units))
  prove every i in 0..asks.size {
    not could_take_more(asks[i], shares[i], units - shares.sum())
  } by {
    best_wastes_nothing(asks, units, shares, i)
  }

  Sharing { shares, surplus: units - shares.sum() }
}

// If a household could take more, giving it that would be a better sharing.
proof fn best_wastes_nothing(asks: [Ask], units: Int, shares: [Int], i: Int) {
  require are_acceptable(asks, shares) and is_best(asks, units, shares) and 0 <= i < asks.size
  claim not could_take_more(asks[i], shares[i], units - shares.sum())

  spare = units - shares.sum()
  if could_take_more(asks[i], shares[i], spare) {
    better = shares.with_item_at(i, min(asks[i].most, shares[i] + spare))
    prove are_acceptable(asks, better) and shares.sum() < better.sum() <= units
  }
}

// Decides who goes without. The others' shares are within their ranges, but may be lopsided.
fn ration(asks: [Ask], units: Size) -> List<Int> {
  claim are_acceptable(asks, result) and result.sum() <= units
  claim is_best(asks, units, result)
  claim honors_list(asks, units, result)

  rows = reach(asks, units)
  total = rows[0].find_last_where(it => it >= 0) else panic("0 is always reached")
  prove every other: List<Int> {
    if are_acceptable(asks, other) and other.sum() <= units {
      other.sum() >= 0 and rows[0][other.sum()] >= satisfied(asks, other)
    }
  } by {
    table_misses_nothing(asks, rows, units, other)
  }

  serve_in_order(asks, rows, total, total, rows[0][total])
}

// Shares the same total among the same households, as close to what they want as it can.
fn even_out(asks: [Ask], rough: [Int]) -> List<Int> {
  proved require are_acceptable(asks, rough)
  claim are_acceptable(asks, result) and result.sum() == rough.sum()
  claim satisfied(asks, rough) <= satisfied(asks, result)
  claim every i, ask in asks { ask.allows(result[i]) == ask.allows(rough[i]) }
  claim uses_offers_last(asks, result) and is_spread_evenly(asks, result)

  included = List.filled_by(asks.size, i => if asks[i].allows(rough[i]) { asks[i] } else { no_ask })
  stretch(included, rough.sum())
}
