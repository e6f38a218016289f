// How each product's cases are coming along.
import ./ask { Amount, Ask, StatedAsk }
import ./cases { gap }
import ./club { Club, Household }
import ./lines { Line }

pub type Status =
  | unasked
  | full
  | needs_taker(units: Int)
  | has_surplus(units: Int)
  | short(units: Int)
  | over(units: Int)
  | not_ordered

pub fn status_of(ours: Club, line: Line) -> Status {
  spec asks = ours.asks_for(line.product.id)
  spec case_size = line.product.listing.case_size
  claim (result is :has_surplus(_)) == (line.surplus() > 0)
  claim if result is :has_surplus(units) { units == line.surplus() }

  // Before the order is placed, a taker is asked for just when no number of cases suits everyone.
  claim (result is :needs_taker(_))
    == (ours.order is none and line.surplus() <= 0 and gap(asks, case_size) > 0)
  claim if result is :needs_taker(units) { units == gap(asks, case_size) }

  if line.surplus() > 0 { return :has_surplus(line.surplus()) }
  if ours.order is not none {
    if line.missing() > 0 { return :short(line.missing()) }
    if line.missing() < 0 { return :over(-line.missing()) }
    return if line.delivery.arrived == 0 { :not_ordered } else { :full }
  }

  needed = gap(ours.asks_for(line.product.id), line.product.listing.case_size)
  if needed > 0 { return :needs_taker(needed) }
  if line.delivery.cases == 0 { :unasked } else { :full }
}

// The households that wanted some, and get none.
pub fn going_without(ours: Club, line: Line) -> List<Household> {
  claim result
    == range_list(0, ours.households.size)
      .filter(h => line.units[h] == 0 and ours.households[h].ask_for(line.product.id).least > 0)
      .map(h => ours.households[h])

  var found = List<Household>()
  for h, household in ours.households {
    if line.units[h] == 0 and household.ask_for(line.product.id).want > 0 { found.push(household) }
  }

  found
}

// How many units are waiting for someone to take them.
pub fn Status.untaken(self) -> Int {
  match self {
    :needs_taker(units) | :has_surplus(units) => units
    else => 0
  }
}

// What a household's ask becomes when it takes the untaken units, unless that's too large an
// amount.
pub fn after_taking(asked: Ask, share: Int, status: Status) -> Ask? {
  units = try Amount.of(status.untaken())

  // A household that has gone without is settling for what's left over.
  if status is :has_surplus(_) and share == 0 and asked.want > 0 {
    return StatedAsk { least: units, want: units, most: units }.to_ask()
  }

  most = try Amount.of(asked.most + units)
  StatedAsk { least: asked.least, want: asked.want, most }.to_ask()
}
