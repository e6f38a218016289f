// Stretches or trims what the households want until it comes to a given number of units.
import ./ask { Ask }

// The shares start at what's wanted, and move one unit at a time.
pub fn stretch(asks: [Ask], units: Int) -> List<Int> {
  require asks.sum(it => it.least) <= units <= asks.sum(it => it.most)
  claim result.size == asks.size and result.sum() == units
  claim every i, ask in asks { ask.least <= result[i] <= ask.most }

  // Nobody is trimmed if there's enough for all, and nobody is stretched unless there's too much.
  claim if units >= asks.sum(it => it.want) {
    every i, ask in asks { result[i] >= ask.want }
  }

  claim if units <= asks.sum(it => it.want) {
    every i, ask in asks { result[i] <= ask.want }
  }

  var shares: List<Int> = asks.map(ask => ask.want)
  var total = shares.sum()
  step = if total < units { 1 } else { -1 }
  while total != units {
    next = next_to_move(asks, shares, step) else panic("the units are within the ranges")
    shares[next] += step
    total += step
  }

  shares
}

// Finds the household that would feel one more step the least. On a tie, the one that's earlier in
// the list is spared.
fn next_to_move(asks: [Ask], shares: [Int], step: Int) -> Size? {
  require shares.size == asks.size
  claim if result is some(i) { i < asks.size and asks[i].allows(shares[i] + step) }

  var best: Size? = none
  for i, ask in asks {
    if not ask.allows(shares[i] + step) { continue }
    if best is some(other) and strain(asks[other], shares[other]) < strain(ask, shares[i]) {
      continue
    }

    best = i
  }

  best
}

// How far a share would be from what's wanted, halfway through its next step, in billionths of
// what's wanted. That's Sainte-Laguë's method, which favors neither large nor small households.
// Those who only offered to help come after everyone else.
fn strain(ask: Ask, share: Int) -> (Bool, Int) {
  half_steps = 2 * (share - ask.want).abs() + 1
  (ask.want == 0, half_steps * 500_000_000 / max(ask.want, 1))
}
