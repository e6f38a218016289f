// What an order has to say of each product as it's written: how many cases, who is promised what,
// and who is left out. These are only for claims.
import ./ask { Ask, are_acceptable, satisfied }
import ./cases { is_nearest_to_wanted, leaves_out_fewest }
import ./club { Delivery, Household, Product }
import ./sharing { could_take_more, honors_list }
import ./stretch { is_spread_evenly, uses_offers_last }

pub spec fn is_planned(delivery: Delivery, households: [Household], product: Product) -> Bool {
  asks = asks_of(households, product.id)
  promised = promised_shares(delivery, households)
  delivery.arrived == delivery.cases * product.listing.case_size
    and delivery.case_price == product.listing.case_price
    and covers_what_was_allowed(product, asks, promised, delivery.arrived)
    and is_nearest_to_wanted(asks, product.listing.case_size, delivery.cases)
    and leaves_out_fewest(
      asks,
      product.listing.case_size,
      delivery.cases,
      satisfied(asks, promised),
    )
    and honors_list(asks, delivery.arrived, promised)
    and uses_offers_last(asks, promised)
    and promises_fit(delivery, households, product.id)
}

// The promises share out what `arrived` among these asks, with nothing wasted. Those who are left
// out are just those who want some and were promised none.
pub spec fn promises_fit(delivery: Delivery, households: [Household], product_id: Int) -> Bool {
  asks = asks_of(households, product_id)
  promised = promised_shares(delivery, households)
  surplus = delivery.arrived - promised.sum()
  are_acceptable(asks, promised)
    and is_spread_evenly(asks, promised)
    and surplus >= 0
    and (every h, ask in asks { not could_take_more(ask, promised[h], surplus) })
    and every h, household in households {
      delivery.left_out.has(household.id) == (asks[h].want > 0 and promised[h] == 0)
    }
}

// The surplus is never more than the club allowed. If that's enough to get everyone in, then
// everyone is in, with as little surplus as that takes. Otherwise there's none.
spec fn covers_what_was_allowed(
  product: Product,
  asks: [Ask],
  promised: [Int],
  units: Int,
) -> Bool {
  (least, most) = (asks.sum(it => it.least), asks.sum(it => it.most))
  surplus = units - promised.sum()
  has_everyone = promised.size == asks.size and every h, ask in asks { ask.allows(promised[h]) }
  surplus <= product.allowed_surplus and (surplus == 0 or has_everyone) and every cases: Int {
    other_units = cases * product.listing.case_size
    if least <= other_units <= most + product.allowed_surplus {
      has_everyone and surplus <= max(other_units - most, 0)
    }
  }
}

pub spec fn asks_of(households: [Household], product_id: Int) -> [Ask] {
  households.map(it => it.ask_for(product_id))
}

pub spec fn promised_shares(delivery: Delivery, households: [Household]) -> [Int] {
  households.map(it => Int(delivery.promised_to(it.id)))
}
