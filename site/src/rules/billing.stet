// An order's bills, with all that it takes to print them. This names no product or ask of the
// club's, so it stays as it is whatever becomes of those.
import time { Date }
import ./allocation { Allocation, Bill, allocate_club, unrounded_cents }
import ./ask { Amount }
import ./club { Club, Color, Delivery, Household, Listing, Name, Product, Units }
import ./lines { Line, cost_of, invoiced_cents, share_line }
import ./money { Money, Price, split }
import ./rounding { RoundingStep }

// `wanted` has an entry for each household. `units` has those, and then one for the surplus.
pub data BilledLine {
  listing: Listing,
  case_price: Price,
  arrived: Units,
  wanted: List<Amount>,
  units: List<Units>,
}

pub data HouseholdBill { key id: Int, name: Name, color: Color, bill: Bill }

pub data BilledOrder {
  club_name: Name,
  date: Date?,
  lines: List<BilledLine>,
  households: List<HouseholdBill>,
  surplus: Bill,
  freight: Price,
  paper_total: Price?,
}

// One bill's part of the order's line at that position.
pub data BilledItem { line: Size, wanted: Amount, units: Units, cost: Money }

// What's on each household's bill, and on the surplus's.
pub data BilledItems { households: List<List<BilledItem>>, surplus: List<BilledItem> }

// The wholesaler charges for the units that arrived, to the nearest cent, and half a cent goes up.
spec fn charged_cents(line: BilledLine) -> Int {
  (2 * line.case_price.units * line.arrived + line.listing.case_size) / (2 * line.listing.case_size)
}

pub spec fn invoice_cents(order: BilledOrder) -> Int {
  order.lines.sum(charged_cents) + order.freight.units
}

pub spec fn cents_billed(order: BilledOrder, id: Int) -> Int {
  order.households.sum(it => if it.id == id { it.bill.total.units } else { 0 })
}

// No part of the bill is a credit, and its rounding is less than the largest step.
spec fn is_possible(bill: Bill) -> Bool {
  bill.goods >= 0
    and bill.freight >= 0
    and bill.total >= 0
    and -100 < bill.total.units - unrounded_cents(bill) < 100
}

// The bills and the surplus come to the invoice, and each is possible and has its place in every
// line.
pub spec fn adds_up(order: BilledOrder) -> Bool {
  order.households.sum(it => it.bill.total.units) + order.surplus.total.units
      == invoice_cents(order)
    and is_possible(order.surplus)
    and (every payer in order.households { is_possible(payer.bill) })
    and order.households.all_distinct(it => it.id)
    and every line in order.lines {
      line.wanted.size == order.households.size and line.units.size == order.households.size + 1
    }
}

pub fn BilledLine.cost(self) -> Money {
  claim result.units == charged_cents(self)

  cost_of(@arrived, @case_price, @listing.case_size)
}

// What each of the `units` cost. Keeping these would double the room that an order takes.
pub fn BilledLine.costs(self) -> List<Money> { split(@cost(), @units.map(it => Int(it))) }

// A product that was wanted is listed even if none came, so that nobody wonders where it went.
pub fn BilledOrder.items(self) -> BilledItems {
  var households = List.filled(@households.size, List<BilledItem>()), surplus = List<BilledItem>()
  for position, line in @lines {
    costs = line.costs()
    for h, wanted in line.wanted {
      item = BilledItem { line: position, wanted, units: line.units[h], cost: costs[h] }
      if item.units > 0 or wanted > 0 { households[h].push(item) }
    }

    last = line.units.size - 1
    item = BilledItem { line: position, wanted: 0, units: line.units[last], cost: costs[last] }
    if item.units > 0 { surplus.push(item) }
  }

  BilledItems { households, surplus }
}

pub fn HouseholdBill.household(self) -> Household {
  Household { id: @id, name: @name, color: @color }
}

// What the households' bills come to.
pub fn BilledOrder.billed(self) -> Money {
  claim result.units == @households.sum(it => it.bill.total.units)

  @households.sum(it => it.bill.total)
}

pub fn BilledOrder.billed_to(self, id: Int) -> Money {
  claim result.units == cents_billed(self, id)

  @households.sum(it => if it.id == id { it.bill.total } else { 0 })
}

// A household that wanted something has a bill even if it got nothing.
pub fn BilledOrder.has_bill_for(self, id: Int) -> Bool {
  if @billed_to(id) != 0 { return true }
  h = @households.find_where(it => it.id == id) else return false
  @lines.any(it => it.units[h] > 0 or it.wanted[h] > 0)
}

pub fn BilledOrder.invoice(self) -> Money {
  claim result.units == invoice_cents(self)

  @lines.sum(it => it.cost()) + @freight
}

// A file may hold any amounts, so they're added up in a type that they can't overflow.
pub fn BilledOrder.is_damaged(self) -> Bool {
  claim result == not adds_up(self)

  is_damaged_bill(@surplus)
    or @households.any(it => is_damaged_bill(it.bill))
    or @households.sum(it => i128(it.bill.total.units)) + @surplus.total.units != @invoice().units
    or Set.of(@households.map(it => it.id)).size != @households.size
    or @lines.any(it => it.wanted.size != @households.size or it.units.size != @households.size + 1)
}

// A slip shows whatever its parts don't explain as Rounding.
fn is_damaged_bill(bill: Bill) -> Bool {
  claim result == not is_possible(bill)

  unexplained = i128(bill.total.units) - bill.goods.units - bill.freight.units
  bill.goods < 0
    or bill.freight < 0
    or bill.total < 0
    or unexplained.abs() >= RoundingStep.whole.size.units
}

// What `bill_order` relies on, which `allocate_club` sees to.
pub spec fn is_allocation(allocation: Allocation, ours: Club) -> Bool {
  allocation.households.size == ours.households.size
    and (every bill in allocation.households { is_possible(bill) })
    and is_possible(allocation.surplus)
    and (every line in allocation.lines { line.units.size == ours.households.size + 1 })
    and allocation.households.sum(it => it.total.units) + allocation.surplus.total.units
      == allocation.invoice.total.units
    and allocation.invoice.total.units
      == allocation.invoice.freight.units
        + allocation.lines.sum(it => invoiced_cents(it.delivery, it.product.listing.case_size))
}

// `allocation` is what `allocate_club` gives for the club.
pub fn bill_order(ours: Club, allocation: Allocation) -> BilledOrder {
  // It has the club's names and the allocation's figures.
  claim result.club_name == ours.name and result.date == ours.order?.date
  claim result.households.size == ours.households.size and every h, payer in result.households {
    (payer.id, payer.name) == (ours.households[h].id, ours.households[h].name)
      and payer.bill == allocation.households[h]
  }

  claim result.surplus == allocation.surplus
  claim if is_allocation(allocation, ours) {
    invoice_cents(result) == allocation.invoice.total.units
  }

  claim if is_allocation(allocation, ours) and ours.households.all_distinct(it => it.id) {
    adds_up(result)
  }

  households = List.filled_by(ours.households.size, h => {
    payer = ours.households[h]
    HouseholdBill {
      id: payer.id,
      name: payer.name,
      color: payer.color,
      bill: allocation.households[h],
    }
  })

  BilledOrder {
    club_name: ours.name,
    date: ours.order?.date,
    lines: bill_lines(ours, allocation.lines),
    households,
    surplus: allocation.surplus,
    freight: allocation.invoice.freight,
    paper_total: ours.order?.paper_total,
  }
}

// The three figures at the top of Bills add up, whether or not the order is placed.
pub proof fn bills_come_to_the_invoice(ours: Club) {
  require bill_order(ours, allocate_club(ours)) returns _

  spec order = bill_order(ours, allocate_club(ours))

  require order.billed() returns _ and order.invoice() returns _

  claim order.billed().units + order.surplus.total.units == order.invoice().units

  prove is_allocation(allocate_club(ours), ours)
}

// A product that nobody wanted and that didn't come is left out, since it costs nothing.
fn bill_lines(ours: Club, shared: [Line]) -> List<BilledLine> {
  claim result.sum(charged_cents)
    == shared.sum(it => invoiced_cents(it.delivery, it.product.listing.case_size))
  claim every line in result {
    shared.any(it => is_copy_of(line, it)) and line.wanted.size == ours.households.size
  }

  claim every line in shared {
    line.delivery.arrived == 0 or result.any(it => is_copy_of(it, line))
  }

  shared.map(it => bill_line(ours, it)).filter(it => it.is_on_a_bill())
}

spec fn is_copy_of(billed: BilledLine, line: Line) -> Bool {
  billed.listing == line.product.listing
    and (billed.case_price, billed.arrived) == (line.delivery.case_price, line.delivery.arrived)
    and billed.units.size == line.units.size
    and every i, units in line.units { billed.units[i] == units }
}

fn bill_line(ours: Club, line: Line) -> BilledLine {
  claim is_copy_of(result, line) and result.wanted.size == ours.households.size
  claim charged_cents(result) == invoiced_cents(line.delivery, line.product.listing.case_size)

  BilledLine {
    listing: line.product.listing,
    case_price: line.delivery.case_price,
    arrived: line.delivery.arrived,
    wanted: ours.households.map(it => it.ask_for(line.product.id).want),
    units: line.units.map(it => Units(it)),
  }
}

fn BilledLine.is_on_a_bill(self) -> Bool { @arrived > 0 or @wanted.any(it => it > 0) }

// The items' costs aren't kept, but they come out just as they did when the line was shared.
pub proof fn items_cost_the_same(ours: Club, product: Product, delivery: Delivery) {
  require bill_line(ours, share_line(ours.households, product, delivery)).costs() returns _

  spec line = share_line(ours.households, product, delivery)
  claim bill_line(ours, line).costs() == line.costs

  prove identical(bill_line(ours, line).units.map(it => Int(it)), line.units)
}
