// Shares out a given number of units of one product.
import ./ask { Ask, are_acceptable, no_ask }
import ./reach { reach, trace_back, unreachable }
import ./stretch { stretch }

// `shares` is in the order of the asks that it was made from.
pub data Sharing { shares: List<Int>, surplus: Int }

pub fn share_out(asks: [Ask], units: Size) -> Sharing {
  claim are_acceptable(asks, result.shares)
  claim result.shares.sum() + result.surplus == units and result.surplus >= 0

  included = if asks.sum(it => it.least) <= units { asks.list() } else { shortlist(asks, units) }
  handed_out = min(units, included.sum(it => it.most))
  Sharing { shares: stretch(included, handed_out), surplus: units - handed_out }
}

// There isn't enough for everyone's least, so this blanks the asks of those who go without.
fn shortlist(asks: [Ask], units: Size) -> List<Ask> {
  rows = reach(asks, units)
  total = rows[asks.size].find_last_where(it => it != unreachable) else panic("0 is always reached")
  shares = trace_back(asks, rows, total)
  List.filled_by(asks.size, i => if asks[i].allows(shares[i]) { asks[i] } else { no_ask })
}
