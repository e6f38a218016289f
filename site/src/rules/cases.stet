// Decides how many cases of one product to order, and what another taker would have to take.
import ./ask { Ask, are_acceptable, max_amount }
import ./reach { reach, table_invents_nothing }
import ./sharing { Sharing, honors_list, share_out }

pub type CaseSize = Int where 1 <= it <= max_amount, "Enter a whole number from 1 to 999."

// Whether this many units can be shared out in full, with everyone inside their range.
spec fn suits_everyone(asks: [Ask], units: Int) -> Bool {
  asks.sum(it => it.least) <= units <= asks.sum(it => it.most)
}

// The fewest cases that give everyone their least.
fn cases_for_everyone(asks: [Ask], case_size: CaseSize) -> Size {
  claim (result - 1) * case_size < asks.sum(it => it.least) <= result * case_size

  asks.sum(it => it.least).ceil_div(case_size)
}

// How many more units someone has to take before whole cases suit everyone.
pub fn gap(asks: [Ask], case_size: CaseSize) -> Int {
  spec least = asks.sum(it => it.least)
  spec most = asks.sum(it => it.most)
  claim 0 <= result < case_size

  // That much is enough, and nothing less is.
  claim least <= cases_for_everyone(asks, case_size) * case_size <= most + result
  claim every cases: Int {
    if least <= cases * case_size { result <= max(cases * case_size - most, 0) }
  }

  max(cases_for_everyone(asks, case_size) * case_size - asks.sum(it => it.most), 0)
}

pub data Plan { cases: Size, sharing: Sharing }

// Orders only what the households can take with nothing left over, unless the club `covers_gap` by
// buying the last case anyway.
pub fn plan(asks: [Ask], case_size: CaseSize, covers_gap: Bool = false) -> Plan {
  claim are_acceptable(asks, result.sharing.shares)
  claim result.sharing.shares.sum() + result.sharing.surplus == result.cases * case_size
  claim result.sharing.surplus == (if covers_gap { gap(asks, case_size) } else { 0 })
  claim honors_list(asks, result.cases * case_size, result.sharing.shares)

  // Nobody goes without if there's any way to avoid it.
  claim if covers_gap or any cases: Int { suits_everyone(asks, cases * case_size) } {
    every i, ask in asks { ask.allows(result.sharing.shares[i]) }
  }

  cases = if gap(asks, case_size) == 0 {
    nearest_to_wanted(asks, case_size)
  } else if covers_gap {
    cases_for_everyone(asks, case_size)
  } else {
    serving_most(asks, case_size)
  }

  Plan { cases, sharing: share_out(asks, cases * case_size) }
}

// Halfway between two numbers of cases, the club buys the smaller.
fn nearest_to_wanted(asks: [Ask], case_size: CaseSize) -> Size {
  proved require gap(asks, case_size) == 0
  spec all_wanted = asks.sum(it => it.want)
  claim suits_everyone(asks, result * case_size)
  claim every cases: Int {
    if suits_everyone(asks, cases * case_size) {
      (result * case_size - all_wanted).abs() <= (cases * case_size - all_wanted).abs()
    }
  }

  nearest = (asks.sum(it => it.want) + (case_size - 1) / 2) / case_size
  nearest.clamp(cases_for_everyone(asks, case_size), asks.sum(it => it.most) / case_size)
}

// No number of cases suits everyone, so this finds the one that leaves out the fewest. They're all
// below what's wanted, so on a tie the largest is the nearest.
fn serving_most(asks: [Ask], case_size: CaseSize) -> Size {
  proved require gap(asks, case_size) > 0
  claim result * case_size < asks.sum(it => it.least)
  claim any shares: List<Int> {
    are_acceptable(asks, shares) and shares.sum() == result * case_size
  }

  most_cases = asks.sum(it => it.least) / case_size
  rows = reach(asks, most_cases * case_size)
  served = rows[0]
  var best = 0
  for cases in 1..=most_cases {
    invariant 0 <= best <= most_cases and served[best * case_size] >= 0

    if served[cases * case_size] >= served[best * case_size] { best = cases }
  }

  proof table_invents_nothing(asks, rows, most_cases * case_size, best * case_size)
  best
}
