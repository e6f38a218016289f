// What one household asks for of one product, in whole units such as kilograms or bottles.
import json { Json }

// The search for who can be served takes time in proportion to the amounts, so they have a limit.
pub const max_amount = 999

pub type Amount = Int where 0 <= it <= max_amount

// A household that wants none, but has a `most`, is offering to help fill a case. Any other has a
// least of 1 or more, so that getting nothing never counts as being served.
pub type Ask { pub readonly least: Amount, pub readonly want: Amount, pub readonly most: Amount }
  claim @least <= @want <= @most
  claim (@least == 0) == (@want == 0)

pub const no_ask = Ask { least: 0, want: 0, most: 0 }

pub fn Ask.allows(self, share: Int) -> Bool { @least <= share <= @most }

// An ask as it's typed, or as a file has it.
pub data StatedAsk { least: Amount, want: Amount, most: Amount } where least <= want <= most
pub StatedAsk is Json

// Anyone may end up with none, so a least of 0 means the same as a least of 1.
pub fn StatedAsk.to_ask(self) -> Ask {
  claim result.want == @want and result.most == @most
  claim every share: Int {
    if share > 0 { result.allows(share) == (@least <= share <= @most) }
  }

  Ask { least: if @want > 0 { max(@least, 1) } else { 0 }, want: @want, most: @most }
}

pub Ask is StandIn {
  fn stand_in(self) -> StatedAsk { StatedAsk { least: @least, want: @want, most: @most } }

  fn from_stand_in(take stated: StatedAsk) -> Ask? { stated.to_ask() }
}

// The first rule of the club: everyone gets either nothing or an amount within their range.
pub spec fn are_acceptable(asks: [Ask], shares: [Int]) -> Bool {
  shares.size == asks.size
    and every i in 0..asks.size { shares[i] == 0 or asks[i].least <= shares[i] <= asks[i].most }
}

// How many households have a share that's within their range.
pub spec fn satisfied(asks: [Ask], shares: [Int]) -> Int {
  require shares.size == asks.size
  claim 0 <= result <= asks.size
  claim (result == asks.size) == every h, ask in asks { ask.least <= shares[h] <= ask.most }

  if asks.size == 0 { return 0 }
  is_satisfied = asks[0].least <= shares[0] <= asks[0].most
  (if is_satisfied { 1 } else { 0 }) + satisfied(asks[1..], shares[1..])
}

// If `other` serves a household that `shares` doesn't, that's at the cost of one that's above it.
pub spec fn passes_nobody_over(asks: [Ask], shares: [Int], other: [Int]) -> Bool {
  require shares.size == asks.size and other.size == asks.size

  every h in 0..asks.size {
    if shares[h] < asks[h].least <= other[h] {
      any above in 0..h { other[above] < asks[above].least <= shares[above] }
    }
  }
}
