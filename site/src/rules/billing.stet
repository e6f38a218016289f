// An order's bills, with all that it takes to print them. This names no product or ask of the
// club's, so it stays as it is whatever becomes of those.
import time { Date }
import ./ask { Amount }
import ./club { Club, Color, Household, Listing, Name, Units }
import ./lines { Line, cost_of }
import ./money { Money, Price, split }
import ./settlement { Bill, Settlement }

// `wanted` has an entry for each household. `units` has those, and then one for the surplus.
pub data BilledLine {
  listing: Listing,
  case_price: Price,
  arrived: Units,
  wanted: List<Amount>,
  units: List<Units>,
}

pub data HouseholdBill { key id: Int, name: Name, color: Color, bill: Bill }

pub data BilledOrder {
  club_name: Name,
  date: Date?,
  lines: List<BilledLine>,
  households: List<HouseholdBill>,
  surplus: Bill,
  freight: Price,
  paper_total: Price?,
}

pub fn BilledLine.cost(self) -> Money { cost_of(@arrived, @case_price, @listing.case_size) }

// What each of the `units` cost. Keeping these would double the room that an order takes.
pub fn BilledLine.costs(self) -> List<Money> { split(@cost(), @units.map(it => Int(it))) }

pub fn HouseholdBill.household(self) -> Household {
  Household { id: @id, name: @name, color: @color }
}

pub fn BilledOrder.billed(self) -> Money { @households.sum(it => it.bill.total) }

pub fn BilledOrder.billed_to(self, id: Int) -> Money {
  @households.sum(it => if it.id == id { it.bill.total } else { 0 })
}

// A household that wanted something has a bill even if it got nothing.
pub fn BilledOrder.has_bill_for(self, id: Int) -> Bool {
  if @billed_to(id) != 0 { return true }
  h = @households.find_where(it => it.id == id) else return false
  @lines.any(it => it.units[h] > 0 or it.wanted[h] > 0)
}

pub fn BilledOrder.invoice(self) -> Money { @lines.sum(it => it.cost()) + @freight }

// A file may hold any amounts, so they're added up in a type that they can't overflow.
pub fn BilledOrder.is_damaged(self) -> Bool {
  totals = @households.map(it => it.bill.total) + [@surplus.total]
  totals.any(it => it < 0)
    or totals.sum(it => i128(it.units)) != @invoice().units
    or Set.of(@households.map(it => it.id)).size != @households.size
    or @lines.any(it => it.wanted.size != @households.size or it.units.size != @households.size + 1)
}

// `settled` is what `settle_club` gives for the club.
pub fn bill_order(ours: Club, settled: Settlement) -> BilledOrder {
  households = List.filled_by(ours.households.size, h => {
    payer = ours.households[h]
    HouseholdBill { id: payer.id, name: payer.name, color: payer.color, bill: settled.bills[h] }
  })

  BilledOrder {
    club_name: ours.name,
    date: ours.order?.date,
    lines: settled.lines.map(it => bill_line(ours, it)).filter(it => it.is_on_a_bill()),
    households,
    surplus: settled.surplus(),
    freight: settled.invoice.freight,
    paper_total: ours.order?.paper_total,
  }
}

fn bill_line(ours: Club, line: Line) -> BilledLine {
  BilledLine {
    listing: line.product.listing,
    case_price: line.delivery.case_price,
    arrived: line.delivery.arrived,
    wanted: ours.households.map(it => it.ask_for(line.product.id).want),
    units: line.units.map(it => Units(it)),
  }
}

fn BilledLine.is_on_a_bill(self) -> Bool { @arrived > 0 or @wanted.any(it => it > 0) }
