// Allocates an order's goods and their cost among the households and the surplus. The cards and the
// sorting sheet are drawn from this. The slips are drawn from what billing.stet makes of it.
import ./club { Club, Delivery, Order, is_well_formed }
import ./lines {
  Line, breaks_ties_by_list, fitting_promises_are_kept, invoiced_cents, is_as_promised,
  is_priced_evenly, is_sound, is_stretched_fairly, serves_all_it_can, share_line,
  skips_the_left_out, wastes_nothing,
}
import ./money { Money, cents_in, is_in_proportion, split }
import ./promises { asks_of, is_planned, promised_shares, promises_fit }
import ./rounding { RoundingStep, is_fairly_rounded, is_rounded, round_totals }

// `total` is what's paid, after any rounding.
pub data Bill { goods: Money, freight: Money, total: Money }

pub fn Bill.rounding(self) -> Money {
  claim result.units == @total.units - unrounded_cents(self)

  @total - @goods - @freight
}

pub spec fn unrounded_cents(bill: Bill) -> Int { bill.goods.units + bill.freight.units }

// What the wholesaler charges.
pub data Invoice { goods: Money, freight: Money, total: Money }

// `lines` has one for each product, and `households` has a bill for each household.
pub data Allocation { lines: List<Line>, households: List<Bill>, surplus: Bill, invoice: Invoice }

// The bills in the order of each line's `units` and `costs`.
pub spec fn all_bills(allocation: Allocation) -> [Bill] {
  allocation.households + [allocation.surplus]
}

// Until the order is placed, this is an estimate, which supposes that it all arrives as quoted.
pub fn allocate_club(ours: Club) -> Allocation {
  claim terminates

  // All that's claimed of `allocate` holds of this too.
  claim if ours.order is some(placed) {
    identical(result, allocate(ours, placed))
  } else {
    identical(result, allocate(ours, ours.write_order()))
  }

  // The estimate shows just what placing the order would promise.
  claim if ours.order is none and is_well_formed(ours) {
    every line in result.lines {
      is_planned(line.delivery, ours.households, line.product)
        and is_as_promised(line, ours.households)
        and line.units[ours.households.size] <= line.product.allowed_surplus
    }
  }

  allocate(ours, ours.order else ours.write_order())
}

pub fn allocate(ours: Club, order: Order) -> Allocation {
  claim result.lines.size == ours.products.size and result.households.size == ours.households.size
  claim every p, product in ours.products {
    identical(result.lines[p].product, product)
      and identical(result.lines[p].delivery, order.delivery_of(product.id))
  }

  claim every line in result.lines { is_sound(line, ours.households) and is_priced_evenly(line) }
  claim every line in result.lines {
    line.surplus() == line.delivery.arrived - line.units[..ours.households.size].sum()
  }

  claim every line in result.lines { wastes_nothing(line, ours.households) }
  claim every line in result.lines { serves_all_it_can(line, ours.households) }
  claim every line in result.lines { breaks_ties_by_list(line, ours.households) }
  claim every line in result.lines { is_stretched_fairly(line, ours.households) }
  claim every line in result.lines { skips_the_left_out(line, ours.households) }

  claim every line in result.lines {
    if promises_fit(line.delivery, ours.households, line.product.id) {
      is_as_promised(line, ours.households)
    }
  } by {
    fitting_promises_are_kept(line, ours.households)
  }

  // The households' bills and the surplus come to the wholesaler's invoice, with its freight.
  claim result.households.sum(it => it.total.units) + result.surplus.total.units
    == result.invoice.total.units

  claim result.invoice.total.units
    == order.freight.units
      + result.lines.sum(it => invoiced_cents(it.delivery, it.product.listing.case_size))

  // A bill is its own items and its freight, and then its rounding, of which there's none at 0.01.
  // The surplus's isn't rounded, and rises by less than one step.
  claim every i, bill in all_bills(result) { bill.goods.units == cents_for(result.lines, i) }
  claim are_rounded(result.households, ours.rounding_step)
  claim 0
    <= result.surplus.total.units - unrounded_cents(result.surplus)
    < ours.rounding_step.size.units
  claim if ours.rounding_step == :one_cent {
    every bill in all_bills(result) { bill.total.units == bill.goods.units + bill.freight.units }
  }

  // No bill is a credit, and a household that gets nothing pays nothing.
  claim every bill in all_bills(result) {
    bill.goods >= 0 and bill.freight >= 0 and bill.total >= 0
  }

  claim every h in 0..ours.households.size {
    if every line in result.lines { line.units[h] == 0 } { result.households[h].total == 0 }
  }

  // Freight follows the value of the goods, to within a cent.
  claim result.invoice.goods.units == all_bills(result).sum(it => it.goods.units)
  claim if result.invoice.goods > 0 {
    every bill in all_bills(result) {
      is_in_proportion(bill.freight, order.freight, bill.goods.units, result.invoice.goods.units)
    }
  }

  claim if result.invoice.goods == 0 { result.surplus.freight == order.freight }

  // Nothing else decides who gets the freight's odd cents.
  claim if split(order.freight, all_bills(result).map(it => it.goods.units)) returns shares {
    every i, bill in all_bills(result) { bill.freight == shares[i] }
  }

  shared = ours.products.map(it => share_line(ours.households, it, order.delivery_of(it.id)))
  count = ours.households.size
  goods = add_up(shared, count + 1)
  freight = split(order.freight, goods.map(it => it.units))
  exact = List.filled_by(goods.size, i => bill_of(goods[i], freight[i]))
  households = round_bills(exact[..count], ours.rounding_step)

  // The club pays what's left over from rounding, so that the sum stays the same.
  left_over = exact[..count].sum(it => it.total) - households.sum(it => it.total)
  surplus = Bill { ..exact[count], total: exact[count].total + left_over }
  cost = shared.sum(it => it.cost)
  invoice = Invoice { goods: cost, freight: order.freight, total: cost + order.freight }
  spec bills = households + [surplus]
  prove cents_in(goods) == cost.units
  prove exact.sum(it => it.total.units) == cents_in(goods) + cents_in(freight)
  prove exact.sum(it => it.total.units)
    == exact[..count].sum(it => it.total.units) + exact[count].total.units
  prove every i, bill in bills { bill.goods == goods[i] and bill.freight == freight[i] }
  prove identical(bills.map(it => it.goods.units), goods.map(it => it.units))
  Allocation { lines: shared, households, surplus, invoice }
}

fn bill_of(goods: Money, freight: Money) -> Bill { Bill { goods, freight, total: goods + freight } }

spec fn are_rounded(bills: [Bill], step: RoundingStep) -> Bool {
  (every bill in bills { is_rounded(bill.total.units, unrounded_cents(bill), step) })
    and is_fairly_rounded(bills.map(it => it.total.units), bills.map(unrounded_cents), step)
}

fn round_bills(exact: [Bill], step: RoundingStep) -> List<Bill> {
  proved require every bill in exact {
    bill.total >= 0 and bill.total.units == unrounded_cents(bill)
  }

  claim result.size == exact.size and every i, bill in result {
    bill.goods == exact[i].goods and bill.freight == exact[i].freight and bill.total >= 0
  }

  claim 0 <= exact.sum(it => it.total.units) - result.sum(it => it.total.units) < step.size.units
  claim are_rounded(result, step)

  totals = round_totals(exact.map(it => it.total), step)
  List.filled_by(exact.size, i => Bill { ..exact[i], total: totals[i] })
}

spec fn cents_for(shared: [Line], position: Int) -> Int {
  shared.sum(line => line.costs.get(position)?.units else 0)
}

// What each payer owes for the goods in all the lines.
fn add_up(shared: [Line], payers: Size) -> List<Money> {
  proved require every line in shared { line.costs.size == payers }
  claim result.size == payers and cents_in(result) == shared.sum(line => cents_in(line.costs))
  claim every i, owed in result { owed.units == cents_for(shared, i) }

  var goods = List.filled(payers, Money.units(0))
  for line in shared {
    goods = List.filled_by(payers, i => goods[i] + line.costs[i])
  }

  goods
}

// The step moves nothing but the bills' totals, whether or not the order is placed.
pub proof fn step_only_moves_totals(ours: Club, rounding_step: RoundingStep) {
  require is_well_formed(ours)
  require allocate_club(ours) returns _ and allocate_club(Club { ..ours, rounding_step }) returns _

  spec was = allocate_club(ours)
  spec now = allocate_club(Club { ..ours, rounding_step })

  claim identical(now.lines, was.lines) and now.invoice == was.invoice
  claim all_bills(now).size == all_bills(was).size and every i, bill in all_bills(now) {
    (bill.goods, bill.freight) == (all_bills(was)[i].goods, all_bills(was)[i].freight)
  }

  spec order = ours.order else ours.write_order()
  maps_go_by_entries()
  prove if ours.order is none {
    identical(Club { ..ours, rounding_step }.write_order(), order)
  }

  prove identical(was, allocate(ours, order))
  prove identical(now, allocate(Club { ..ours, rounding_step }, order))
  prove identical(now.lines, was.lines)
  prove identical(
    all_bills(now).map(it => it.goods.units),
    all_bills(was).map(it => it.goods.units),
  )
}

// If a product arrives in full, and its asks and the list are as they were when the order was
// placed, everyone gets what they were promised, whatever has happened to prices or other products.
pub proof fn full_delivery_is_as_promised(then: Club, now: Club, order: Order, p: Int) {
  require is_well_formed(then) and then.write_order() returns _ and 0 <= p < then.products.size
  require identical(now.products, then.products) and allocate(now, order) returns _

  spec id = then.products[p].id
  spec sent = then.write_order().delivery_of(id)
  spec came = order.delivery_of(id)

  require identical(came, Delivery { ..sent, case_price: came.case_price, packed: came.packed })
  require now.households.size == then.households.size and every h, household in now.households {
    household.id == then.households[h].id
      and household.ask_for(id) == then.households[h].ask_for(id)
  }

  claim is_as_promised(allocate(now, order).lines[p], now.households)

  // The promises fitted the asks when they were made, and neither has changed.
  prove identical(asks_of(now.households, id), asks_of(then.households, id))
  prove promised_shares(came, now.households) == promised_shares(sent, then.households)
}
