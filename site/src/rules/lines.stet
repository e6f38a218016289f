// Shares out what came of one product, and what it cost.
import ./ask { Ask, no_ask }
import ./cases { CaseSize }
import ./club { Delivery, Household, Product, Units }
import ./money { Money, Price, cents_in, is_in_proportion, split }
import ./promises { promised_shares, promises_fit }
import ./sharing { could_take_more, honors_list, is_best, share_out }
import ./stretch { even_spreads_agree, is_spread_evenly, uses_offers_last }

// `units` and `costs` have an entry for each household, and then one for the surplus.
pub data Line {
  product: Product,
  delivery: Delivery,
  cost: Money,
  units: List<Int>,
  costs: List<Money>,
}

pub fn Line.surplus(self) -> Int { @units[@units.size - 1] }

pub fn Line.ordered(self) -> Int { @delivery.cases * @product.listing.case_size }

// This is negative if more came than was ordered.
pub fn Line.missing(self) -> Int { @ordered() - @delivery.arrived }

// The wholesaler charges for the units that arrived, to the nearest cent, and half a cent goes up.
pub spec fn invoiced_cents(delivery: Delivery, case_size: CaseSize) -> Int {
  (2 * delivery.case_price.units * delivery.arrived + case_size) / (2 * case_size)
}

// Each household has nothing or an amount in its range, and every unit and cent is accounted for.
pub spec fn is_sound(line: Line, households: [Household]) -> Bool {
  line.units.size == households.size + 1
    and line.costs.size == line.units.size
    and (every h, household in households {
      line.units[h] == 0
        or (household.asks.get(line.product.id) is some(asked)
          and asked.least <= line.units[h] <= asked.most)
    })
    and (every units in line.units { units >= 0 })
    and line.units.sum() == line.delivery.arrived
    and line.cost.units == invoiced_cents(line.delivery, line.product.listing.case_size)
    and cents_in(line.costs) == line.cost.units
}

// Nothing is surplus while a household that's in the order could take some of it.
pub spec fn wastes_nothing(line: Line, households: [Household]) -> Bool {
  line.units.size == households.size + 1 and every h, household in households {
    line.delivery.left_out.has(household.id)
      or not could_take_more(
        household.ask_for(line.product.id),
        line.units[h],
        line.units[households.size],
      )
  }
}

// The ranges of the households that are in the order. The others count as asking for none.
spec fn asks_in_order(line: Line, households: [Household]) -> [Ask] {
  households.map(it => if line.delivery.left_out.has(it.id) {
    no_ask
  } else {
    it.ask_for(line.product.id)
  })
}

// If enough arrived for everyone's least, nobody in the order goes without, and only what's beyond
// everyone's most is surplus. A shortage leaves the least surplus, and then serves the most.
pub spec fn serves_all_it_can(line: Line, households: [Household]) -> Bool {
  asks = asks_in_order(line, households)
  line.units.size == households.size + 1
    and if asks.sum(it => it.least) <= line.delivery.arrived {
      line.units[households.size] == max(line.delivery.arrived - asks.sum(it => it.most), 0)
        and every h, ask in asks { ask.allows(line.units[h]) }
    } else {
      is_best(asks, line.delivery.arrived, line.units[..households.size])
    }
}

// The list decides the ties among the households that are in the order.
pub spec fn breaks_ties_by_list(line: Line, households: [Household]) -> Bool {
  asks = asks_in_order(line, households)
  line.units.size == households.size + 1
    and honors_list(asks, line.delivery.arrived, line.units[..households.size])
}

// Shares move in proportion to what's wanted, and offers to help are used last.
pub spec fn is_stretched_fairly(line: Line, households: [Household]) -> Bool {
  asks = asks_in_order(line, households)
  line.units.size == households.size + 1
    and is_spread_evenly(asks, line.units[..households.size])
    and uses_offers_last(asks, line.units[..households.size])
}

// A household that was told that it would get none isn't handed any.
pub spec fn skips_the_left_out(line: Line, households: [Household]) -> Bool {
  line.units.size == households.size + 1 and every h, household in households {
    if line.delivery.left_out.has(household.id) { line.units[h] == 0 }
  }
}

pub spec fn is_as_promised(line: Line, households: [Household]) -> Bool {
  promised = promised_shares(line.delivery, households)
  line.units.size == households.size + 1
    and (every h, share in promised { line.units[h] == share })
    and line.units[households.size] == line.delivery.arrived - promised.sum()
}

// The shares are worked out afresh, without looking at the promises, and yet they come out the
// same.
pub proof fn fitting_promises_are_kept(line: Line, households: [Household]) {
  require is_sound(line, households)
  require serves_all_it_can(line, households) and is_stretched_fairly(line, households)
  require promises_fit(line.delivery, households, line.product.id)
  claim is_as_promised(line, households)

  asks = asks_in_order(line, households)
  promised = promised_shares(line.delivery, households)
  shares = line.units[..households.size]

  // The promises serve everyone who's in the order, so there's enough, and the same total is
  // shared.
  prove every h, ask in asks { ask.allows(promised[h]) }
  prove asks.sum(it => it.least) <= promised.sum() <= asks.sum(it => it.most)
  prove promised.sum() == min(line.delivery.arrived, asks.sum(it => it.most))
  even_spreads_agree(asks, shares, promised)
}

// Everyone pays the same for a unit, to within a cent, and nobody pays for what they didn't get.
pub spec fn is_priced_evenly(line: Line) -> Bool {
  line.costs.size == line.units.size and every i, units in line.units {
    if units == 0 {
      line.costs[i] == 0
    } else {
      is_in_proportion(line.costs[i], line.cost, units, line.delivery.arrived)
    }
  }
}

pub fn cost_of(arrived: Units, case_price: Price, case_size: CaseSize) -> Money {
  Money.units(case_price.units * arrived).div(case_size, :half_up)
}

pub fn share_line(households: [Household], product: Product, delivery: Delivery) -> Line {
  claim identical(result.product, product) and identical(result.delivery, delivery)
  claim is_sound(result, households)
  claim wastes_nothing(result, households)
  claim serves_all_it_can(result, households)
  claim breaks_ties_by_list(result, households)
  claim is_stretched_fairly(result, households)
  claim skips_the_left_out(result, households)
  claim is_priced_evenly(result)
  claim never panics except ["deep recursion"]

  asks =
    households.map(it => if delivery.left_out.has(it.id) { no_ask } else { it.ask_for(product.id) })
  shared = share_out(asks, delivery.arrived)
  spec shares = shared.shares
  units = shared.shares + [shared.surplus]
  cost = cost_of(delivery.arrived, delivery.case_price, product.listing.case_size)
  line = Line { product, delivery, cost, costs: split(cost, units), units }

  // The claims are about the same asks and shares that `share_out` made its claims of.
  prove identical(asks_in_order(line, households), asks[..])
  prove identical(line.units[..households.size], shares[..])
  line
}
