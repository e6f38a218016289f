// Decides how many cases of one product to order, and what another taker would have to take.
import ./ask { Ask, are_acceptable, max_amount, satisfied }
import ./club { max_households }
import ./reach { reach, table_invents_nothing, table_misses_nothing }
import ./sharing { Sharing, could_take_more, honors_list, share_out }
import ./stretch { is_spread_evenly, uses_offers_last }

pub type CaseSize = Int where 1 <= it <= max_amount

// Whether this many units can be shared out in full, with everyone inside their range.
spec fn suits_everyone(asks: [Ask], units: Int) -> Bool {
  asks.sum(it => it.least) <= units <= asks.sum(it => it.most)
}

// If any number of cases suits everyone, `cases` does, and is the nearest to what's wanted, or the
// smaller of two that are as near.
pub spec fn is_nearest_to_wanted(asks: [Ask], case_size: CaseSize, cases: Int) -> Bool {
  wanted = asks.sum(it => it.want)
  every other: Int {
    (miss, other_miss) = ((cases * case_size - wanted).abs(), (other * case_size - wanted).abs())
    if suits_everyone(asks, other * case_size) {
      suits_everyone(asks, cases * case_size)
        and (miss < other_miss or (miss == other_miss and cases <= other))
    }
  }
}

// No way to empty whole cases serves more than `served` households. If some go without, no way to
// empty more than `cases` serves as many.
pub spec fn leaves_out_fewest(asks: [Ask], case_size: CaseSize, cases: Int, served: Int) -> Bool {
  every other: List<Int> {
    if are_acceptable(asks, other) and other.sum() % case_size == 0 {
      satisfied(asks, other) <= served
        and if served < asks.size and other.sum() > cases * case_size {
          satisfied(asks, other) < served
        }
    }
  }
}

// The fewest cases that give everyone their least.
fn cases_for_everyone(asks: [Ask], case_size: CaseSize) -> Int {
  claim (result - 1) * case_size < asks.sum(it => it.least) <= result * case_size

  asks.sum(it => it.least).ceil_div(case_size)
}

// How many more units someone has to take before whole cases suit everyone.
pub fn gap(asks: [Ask], case_size: CaseSize) -> Int {
  spec least = asks.sum(it => it.least)
  spec most = asks.sum(it => it.most)
  claim 0 <= result < case_size

  // That much is enough, and nothing less is.
  claim least <= cases_for_everyone(asks, case_size) * case_size <= most + result
  claim every cases: Int {
    if least <= cases * case_size { result <= max(cases * case_size - most, 0) }
  }

  max(cases_for_everyone(asks, case_size) * case_size - asks.sum(it => it.most), 0)
}

pub data Plan { cases: Size, sharing: Sharing }

// Orders only what the households can take with nothing left over, unless the club `covers_gap` by
// buying the last case anyway.
pub fn plan(asks: [Ask], case_size: CaseSize, covers_gap: Bool = false) -> Plan {
  require asks.size <= max_households
  claim result.cases * case_size < asks.sum(it => it.most) + case_size
  claim are_acceptable(asks, result.sharing.shares)
  claim result.sharing.shares.sum() + result.sharing.surplus == result.cases * case_size
  claim result.sharing.surplus == (if covers_gap { gap(asks, case_size) } else { 0 })
  claim honors_list(asks, result.cases * case_size, result.sharing.shares)
  claim every h, ask in asks {
    not could_take_more(ask, result.sharing.shares[h], result.sharing.surplus)
  }

  claim uses_offers_last(asks, result.sharing.shares)
    and is_spread_evenly(asks, result.sharing.shares)
  claim is_nearest_to_wanted(asks, case_size, result.cases)
  claim leaves_out_fewest(asks, case_size, result.cases, satisfied(asks, result.sharing.shares))

  // Nobody goes without if there's any way to avoid it.
  claim if covers_gap or any cases: Int { suits_everyone(asks, cases * case_size) } {
    every i, ask in asks { ask.allows(result.sharing.shares[i]) }
  }

  cases = if gap(asks, case_size) == 0 {
    nearest_to_wanted(asks, case_size)
  } else if covers_gap {
    cases_for_everyone(asks, case_size)
  } else {
    serving_most(asks, case_size)
  }

  Plan { cases, sharing: share_out(asks, cases * case_size) }
}

// Halfway between two numbers of cases, the club buys the smaller.
fn nearest_to_wanted(asks: [Ask], case_size: CaseSize) -> Size {
  proved require asks.size <= max_households and gap(asks, case_size) == 0
  claim suits_everyone(asks, result * case_size)
  claim is_nearest_to_wanted(asks, case_size, result)

  nearest = (asks.sum(it => it.want) + (case_size - 1) / 2) / case_size
  nearest.clamp(cases_for_everyone(asks, case_size), asks.sum(it => it.most) / case_size)
}

// No number of cases suits everyone, so this finds the one that leaves out the fewest. They're all
// below what's wanted, so on a tie the largest is the nearest.
fn serving_most(asks: [Ask], case_size: CaseSize) -> Size {
  proved require asks.size <= max_households and gap(asks, case_size) > 0
  claim result * case_size < asks.sum(it => it.least)
  claim any shares: List<Int> {
    are_acceptable(asks, shares)
      and shares.sum() == result * case_size
      and leaves_out_fewest(asks, case_size, result, satisfied(asks, shares))
  }

  most_cases = asks.sum(it => it.least) / case_size
  rows = reach(asks, most_cases * case_size)
  served = rows[0]
  var best = 0
  for cases in 1..most_cases + 1 {
    invariant 0 <= best < cases and served[best * case_size] >= 0
    invariant every tried in 0..cases {
      served[tried * case_size] <= served[best * case_size]
        and if tried > best { served[tried * case_size] < served[best * case_size] }
    }

    if served[cases * case_size] >= served[best * case_size] { best = cases }
  }

  prove every other: List<Int> {
    if are_acceptable(asks, other) and other.sum() % case_size == 0 {
      0 <= other.sum() / case_size <= most_cases
        and satisfied(asks, other) <= served[other.sum() / case_size * case_size]
    }
  } by {
    prove other.sum() <= asks.sum(it => it.most)
    prove other.sum() / case_size <= most_cases
    table_misses_nothing(asks, rows, most_cases * case_size, other)
  }

  prove leaves_out_fewest(asks, case_size, best, served[best * case_size])
  proof table_invents_nothing(asks, rows, most_cases * case_size, best * case_size)
  best
}
