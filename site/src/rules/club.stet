// Everything that the club has entered. The shares and the bills are worked out from this, and are
// only saved once their order is finished.
import json { Json }
import time { Date }
import ./ask { Amount, Ask, no_ask }
import ./books { Books, are_in_order }
import ./cases { CaseSize, gap, plan }
import ./money { Price }
import ./promises { asks_of, is_planned, promised_shares }
import ./rounding { RoundingStep }

pub const max_households = 60
pub const color_count = 12
pub const max_name_length = 60

pub type Name = Text where not it.is_blank() and it.char_count() <= max_name_length
pub type Color = Int where 0 <= it < color_count
pub type Units = Int where 0 <= it <= 99_999

pub table Unit | one: Str | many: Str {
  kg           | "kg"     | "kg"
  lb           | "lb"     | "lb"
  liter        | "liter"  | "liters"
  bottle       | "bottle" | "bottles"
  can          | "can"    | "cans"
  jar          | "jar"    | "jars"
  bag          | "bag"    | "bags"
  box          | "box"    | "boxes"
  pack         | "pack"   | "packs"
  piece        | "piece"  | "pieces"
}

// These all have two decimal places.
pub table Currency | code: Str {
  usd              | "USD"
  eur              | "EUR"
  gbp              | "GBP"
  cad              | "CAD"
  aud              | "AUD"
  nzd              | "NZD"
  chf              | "CHF"
  inr              | "INR"
  mxn              | "MXN"
  zar              | "ZAR"
}

// The keys of `asks` are products' ids.
pub data Household { key id: Int, name: Name, color: Color, asks: Map<Int, Ask> = Map() }

// A product as the wholesaler's catalog has it.
pub data Listing { name: Name, unit: Unit, case_size: CaseSize, case_price: Price }

// The club buys a last case that the households can't empty, if no more than `allowed_surplus` is
// left in it.
pub data Product { key id: Int, listing: Listing, allowed_surplus: Amount = 0 }

// What was ordered of one product, and what came. The maps' keys are households' ids.
pub data Delivery {
  cases: Units,
  promised: Map<Int, Units>,
  // These households were told that they'd get none, so they may have bought it elsewhere.
  left_out: List<Int>,
  arrived: Units,
  case_price: Price,
  // How much has been ticked off on the sorting sheet. A tick lapses if the share changes.
  packed: Map<Int, Int> = Map(),
}

// An order that has gone to the wholesaler. The keys of `deliveries` are products' ids.
pub data Order {
  deliveries: Map<Int, Delivery>,
  freight: Price,
  paper_total: Price? = none,
  // An estimate has no date, and nor does an order that was placed before the page kept them.
  date: Date? = none,
}

pub data Club {
  name: Name = "Our buying club",
  currency: Currency = :usd,
  households: List<Household> = [],
  products: List<Product> = [],
  quoted_freight: Price = 0,
  order: Order? = none,
  is_example: Bool = false,
  next_id: Size,
  books: Books = Books {},
  rounding_step: RoundingStep = :one_cent,
}

pub Club is Json

pub const empty_club = Club { next_id: 1 }

// Asks and promises are looked up by id, so no id is given to two things, now or later.
pub spec fn is_well_formed(ours: Club) -> Bool {
  ours.households.size <= max_households
    and ours.households.all_distinct(it => it.id)
    and ours.products.all_distinct(it => it.id)
    and (every household in ours.households { household.id < ours.next_id })
    and (every product in ours.products { product.id < ours.next_id })
    and (every household in ours.households {
      every product in ours.products { household.id != product.id }
    })
    and (every household in ours.households {
      every product_id, _ in household.asks { product_id < ours.next_id }
    })
    and has_closed_ids(ours)
    and are_in_order(ours.books, ours.households)
    and if ours.order is some(order) { has_known_ids(order, ours.products, ours.next_id) }
}

// A removed household's id stays its own.
spec fn has_closed_ids(ours: Club) -> Bool {
  ours.books.former.all_distinct(it => it.id) and every gone in ours.books.former {
    gone.id < ours.next_id
      and (every household in ours.households { household.id != gone.id })
      and every product in ours.products { product.id != gone.id }
  }
}

// Each delivery is of a listed product, and is for households that are in the club or once were.
pub spec fn has_known_ids(order: Order, products: [Product], next_id: Int) -> Bool {
  every product_id, delivery in order.deliveries {
    products.any(it => it.id == product_id) and every id: Int {
      if delivery.promised.has(id) or delivery.left_out.has(id) or delivery.packed.has(id) {
        id < next_id
      }
    }
  }
}

pub fn Club.is_damaged(self) -> Bool {
  claim result == not is_well_formed(self)

  ids = @households.map(it => it.id) + @products.map(it => it.id) + @books.former.map(it => it.id)
  if Set.of(ids).size != ids.size or @households.size > max_households { return true }
  if ids.any(id => id >= @next_id) { return true }
  if @households.any(it => it.asks.any((id, _) => id >= @next_id)) { return true }
  if @books.is_damaged(@households) { return true }
  order = @order else return false
  order.deliveries.any((product_id, delivery) => {
    not @products.any(it => it.id == product_id) or delivery.has_id_from(@next_id)
  })
}

fn Delivery.has_id_from(self, first: Int) -> Bool {
  @promised.any((id, _) => id >= first)
    or @left_out.any(id => id >= first)
    or @packed.any((id, _) => id >= first)
}

pub fn Household.ask_for(self, product_id: Int) -> Ask {
  claim if @asks.get(product_id) is some(asked) { result == asked } else { result.most == 0 }

  @asks.get(product_id) else no_ask
}

pub fn Club.asks_for(self, product_id: Int) -> List<Ask> {
  @households.map(household => household.ask_for(product_id))
}

pub fn Delivery.promised_to(self, household_id: Int) -> Units {
  claim if @promised.has(household_id) {
    @promised.get(household_id) == result
  } else {
    result == 0
  }

  @promised.get(household_id) else 0
}

pub fn Order.delivery_of(self, product_id: Int) -> Delivery {
  claim if @deliveries.get(product_id) is some(delivery) {
    identical(result, delivery)
  } else {
    result.cases == 0 and result.arrived == 0
  }

  @deliveries.get(product_id)
    else Delivery { cases: 0, promised: Map(), left_out: [], arrived: 0, case_price: 0 }
}

// Fixes the number of cases, and expects them all to arrive at the catalog's prices.
pub fn Club.write_order(self) -> Order {
  require @households.size <= max_households
  claim never panics except ["deep recursion"]

  claim if is_well_formed(self) {
    every product in @products {
      result.deliveries.get(product.id) is some(delivery)
        and is_planned(delivery, @households, product)
    }
  }

  claim if is_well_formed(self) { has_known_ids(result, @products, @next_id) }

  // There's no freight while there's nothing to order.
  claim if is_well_formed(self) {
    if @products.any(it => result.delivery_of(it.id).cases > 0) {
      result.freight == @quoted_freight
    } else {
      result.freight == 0
    }
  }

  deliveries = Map.of(@products, product => (product.id, @expected_delivery(product)))
  is_empty = deliveries.all((_, delivery) => delivery.cases == 0)
  Order { deliveries, freight: if is_empty { 0 } else { @quoted_freight } }
}

fn Club.expected_delivery(self, product: Product) -> Delivery {
  proved require @households.size <= max_households
  claim if @households.all_distinct(it => it.id) { is_planned(result, @households, product) }
  claim result.packed.size == 0 and every id: Int {
    if result.promised.has(id) or result.left_out.has(id) { @households.any(it => it.id == id) }
  }

  listing = product.listing
  asks = @asks_for(product.id)
  covers_gap = gap(asks, listing.case_size) <= product.allowed_surplus
  planned = plan(asks, listing.case_size, covers_gap: covers_gap)
  var promised = Map<Int, Units>(), left_out = List<Int>()
  for i, household in @households {
    invariant if @households.all_distinct(it => it.id) {
      every h, other in @households {
        (promised.get(other.id) else 0) == (if h < i { planned.sharing.shares[h] } else { 0 })
          and left_out.has(other.id) == (h < i and not asks[h].allows(planned.sharing.shares[h]))
      }
    }

    share = planned.sharing.shares[i]
    if share > 0 { promised[household.id] = share }
    if not asks[i].allows(share) { left_out.push(household.id) }
  }

  arrived = planned.cases * listing.case_size
  delivery = Delivery {
    cases: planned.cases,
    promised,
    left_out,
    arrived,
    case_price: listing.case_price,
  }

  prove identical(asks_of(@households, product.id), asks[..])
  prove if @households.all_distinct(it => it.id) {
    promised_shares(delivery, @households) == planned.sharing.shares
  }

  delivery
}
