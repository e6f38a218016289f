// Stretches or trims what the households want until it comes to a given number of units.
import ./ask { Ask, max_amount }

// Nobody who only offered to help gets any while a household that's served could take more.
pub spec fn uses_offers_last(asks: [Ask], shares: [Int]) -> Bool {
  shares.size == asks.size and every helper, offer in asks {
    if offer.want == 0 and shares[helper] > 0 {
      every h, ask in asks {
        if ask.want > 0 and shares[h] > 0 { shares[h] == ask.most }
      }
    }
  }
}

// Among those who are served, no share has been stretched or trimmed by a unit that another
// household would have felt less.
pub spec fn is_spread_evenly(asks: [Ask], shares: [Int]) -> Bool {
  shares.size == asks.size and every a in 0..asks.size {
    every b in 0..asks.size {
      (a_over, b_over) = (shares[a] - asks[a].want, shares[b] - asks[b].want)
      if asks[a].allows(shares[a]) and asks[b].allows(shares[b]) {
        (if a_over > 0 and shares[b] < asks[b].most { moves_first(asks, a, a_over, b, b_over + 1) })
          and (if a_over < 0 and shares[b] > asks[b].least {
            moves_first(asks, a, -a_over, b, 1 - b_over)
          })
      }
    }
  }
}

// Whether household `a` should be moved `a_units` from what it wants before `b` is moved `b_units`.
// Halfway through that last unit, it has moved by a smaller part of what it wants, or by as much
// and it's lower in the list. Two offers to help weigh the same.
spec fn moves_first(asks: [Ask], a: Int, a_units: Int, b: Int, b_units: Int) -> Bool {
  require 0 <= a < asks.size and 0 <= b < asks.size

  are_offers = asks[a].want == 0 and asks[b].want == 0
  a_part = (2 * a_units - 1) * (if are_offers { 1 } else { asks[b].want })
  b_part = (2 * b_units - 1) * (if are_offers { 1 } else { asks[a].want })
  a_part < b_part or (a_part == b_part and a > b)
}

// There's only one even way to spread a total, so the same total is always shared the same way.
pub proof fn even_spreads_agree(asks: [Ask], one: [Int], other: [Int]) {
  require is_spread_evenly(asks, one) and is_spread_evenly(asks, other) and one.sum() == other.sum()
  require every h, ask in asks { ask.allows(one[h]) and ask.allows(other[h]) }
  claim one == other

  // Otherwise someone has more in one and someone else has less, and each should have moved first.
  prove every a in 0..asks.size {
    every b in 0..asks.size { not (one[a] > other[a] and one[b] < other[b]) }
  }
}

// The shares start at what's wanted, and move one unit at a time.
pub fn stretch(asks: [Ask], units: Int) -> List<Int> {
  require asks.sum(it => it.least) <= units <= asks.sum(it => it.most)
  claim result.size == asks.size and result.sum() == units
  claim every i, ask in asks { ask.least <= result[i] <= ask.most }
  claim uses_offers_last(asks, result)
  claim is_spread_evenly(asks, result)

  // Nobody is trimmed if there's enough for all, and nobody is stretched unless there's too much.
  claim if units >= asks.sum(it => it.want) {
    every i, ask in asks { result[i] >= ask.want }
  }

  claim if units <= asks.sum(it => it.want) {
    every i, ask in asks { result[i] <= ask.want }
  }

  var shares: List<Int> = asks.map(ask => ask.want)
  var total = shares.sum()
  step = if total < units { 1 } else { -1 }
  while total != units {
    decreases (units - total) * step
    invariant shares.size == asks.size and total == shares.sum()
    invariant (units - total) * step >= 0
    invariant every i, ask in asks { ask.allows(shares[i]) and (shares[i] - ask.want) * step >= 0 }
    invariant is_spread_evenly(asks, shares)

    next = next_to_move(asks, shares, step) else panic("the units are within the ranges")
    shares[next] += step
    total += step
  }

  shares
}

// Finds the household that would feel one more step the least. On a tie, the one that's earlier in
// the list is spared.
fn next_to_move(asks: [Ask], shares: [Int], step: Int) -> Size? {
  require shares.size == asks.size
  proved require every i, ask in asks { ask.allows(shares[i]) }
  claim if result is some(i) { i < asks.size and asks[i].allows(shares[i] + step) }
  claim every other, ask in asks {
    if ask.allows(shares[other] + step) {
      result is some(i)
        and (other == i
          or moves_first(
            asks,
            i,
            (shares[i] - asks[i].want).abs() + 1,
            other,
            (shares[other] - ask.want).abs() + 1,
          ))
    }
  } by {
    if result is some(i) { strain_is_exact(asks, i, shares[i], other, shares[other]) }
  }

  var best: Size? = none
  for i, ask in asks {
    invariant if best is some(b) { b < i and asks[b].allows(shares[b] + step) }
    invariant every other in 0..i {
      if asks[other].allows(shares[other] + step) {
        best is some(b)
          and (strain(asks[b], shares[b]) < strain(asks[other], shares[other])
            or (strain(asks[b], shares[b]) == strain(asks[other], shares[other]) and b >= other))
      }
    }

    if not ask.allows(shares[i] + step) { continue }
    if best is some(other) and strain(asks[other], shares[other]) < strain(ask, shares[i]) {
      continue
    }

    best = i
  }

  best
}

// How far a share would be from what's wanted, halfway through its next step, in billionths of
// what's wanted. That's Sainte-Laguë's method, which favors neither large nor small households.
// Those who only offered to help come after everyone else.
fn strain(ask: Ask, share: Int) -> (Bool, Int) {
  half_steps = 2 * (share - ask.want).abs() + 1
  (ask.want == 0, half_steps * 500_000_000 / max(ask.want, 1))
}

// Billionths are fine enough that rounding never changes which of two households moves first.
proof fn strain_is_exact(asks: [Ask], a: Int, a_share: Int, b: Int, b_share: Int) {
  require 0 <= a < asks.size and asks[a].allows(a_share)
  require 0 <= b < asks.size and asks[b].allows(b_share)

  spec a_strain = strain(asks[a], a_share)
  spec b_strain = strain(asks[b], b_share)
  claim moves_first(
    asks,
    a,
    (a_share - asks[a].want).abs() + 1,
    b,
    (b_share - asks[b].want).abs() + 1,
  ) == (a_strain < b_strain or (a_strain == b_strain and a > b))

  (a_halves, b_halves) =
    (2 * (a_share - asks[a].want).abs() + 1, 2 * (b_share - asks[b].want).abs() + 1)
  billionths_keep_order(a_halves, max(asks[a].want, 1), b_halves, max(asks[b].want, 1))
  billionths_keep_order(b_halves, max(asks[b].want, 1), a_halves, max(asks[a].want, 1))
}

proof fn billionths_keep_order(a: Int, a_whole: Int, b: Int, b_whole: Int) {
  require a >= 0 and b >= 0 and 1 <= a_whole <= max_amount and 1 <= b_whole <= max_amount
  claim (a * 500_000_000 / a_whole < b * 500_000_000 / b_whole) == (a * b_whole < b * a_whole)

  (a_rounded, b_rounded) = (a * 500_000_000 / a_whole, b * 500_000_000 / b_whole)
  both = a_whole * b_whole
  prove a_rounded * both <= a * b_whole * 500_000_000 < (a_rounded + 1) * both
  prove b_rounded * both <= b * a_whole * 500_000_000 < (b_rounded + 1) * both
}
