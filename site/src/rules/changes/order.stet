// Placing the order, correcting it as it's delivered, and finishing it.
part of changes

spec fn keeps_order_rules(before: Club, after: Club, change: Change, is_made: Bool) -> Bool {
  // An open order can always be placed, and no other change places it.
  is_placed_as_written = if before.order is none {
    if change is :place_order(date) {
      is_made and identical(after, Club { ..before, order: Order { ..before.write_order(), date } })
    } else {
      after.order is none
    }
  }

  // A placed order stays as it was sent, until it's reopened or the club moves on.
  stays_as_sent = if is_made and before.order is some(placed) {
    change is :reopen_order | :start_next_order
      or (identical(after.products, before.products)
        and after.order is some(order)
        and is_only_corrected(placed, order, change))
  }

  // A delivery can always be corrected.
  delivery_can_be_corrected = if change is :set_arrived(id, _) | :reprice(id, _) {
    is_made == (before.order is some(placed) and placed.deliveries.has(id))
  }

  freight_can_be_corrected = if change is :set_freight(_) { is_made }
  date_can_be_corrected = if change is :set_order_date(_) { is_made == (before.order is not none) }

  // The quoted freight is as it was last entered before the order was placed.
  quote_is_as_entered = after.quoted_freight == match change {
    :set_freight(quoted) if before.order is none => quoted
    else => before.quoted_freight
  }

  // Only starting the next order finishes one, and that's with the bills that were counting.
  is_finished_as_billed = if is_made {
    if change is :start_next_order {
      identical(after.books, books_now(before).finished())
    } else {
      identical(after.books.orders, before.books.orders)
    }
  }

  is_placed_as_written
    and stays_as_sent
    and delivery_can_be_corrected
    and freight_can_be_corrected
    and date_can_be_corrected
    and quote_is_as_entered
    and is_finished_as_billed
}

// The cases and the promises stay fixed. The rest is as it was last entered, and a household that
// was left out stays out until it asks again.
spec fn is_only_corrected(placed: Order, order: Order, change: Change) -> Bool {
  order.freight == (if change is :set_freight(freight) { freight } else { placed.freight })
    and order.paper_total
      == (if change is :set_paper_total(total) { total } else { placed.paper_total })
    and order.date == (if change is :set_order_date(date) { some(date) } else { placed.date })
    and every product_id: Int {
      (was, now) = (placed.delivery_of(product_id), order.delivery_of(product_id))
      arrived = match change {
        :set_arrived(id, units) if id == product_id => units
        else => was.arrived
      }

      case_price = match change {
        :reprice(id, price) if id == product_id => price
        else => was.case_price
      }

      (now.cases, now.arrived, now.case_price) == (was.cases, arrived, case_price)
        and identical(now.promised, was.promised)
        and every household_id: Int {
          asks_again =
            change is :set_ask(asker, id, _) and (asker, id) == (household_id, product_id)
          packed = match change {
            :set_packed(owner, id, units) if (owner, id) == (household_id, product_id) =>
              some(units)
            else => was.packed.get(household_id)
          }

          now.left_out.has(household_id) == (was.left_out.has(household_id) and not asks_again)
            and now.packed.get(household_id) == packed
        }
    }
}

fn place_order(edit to: Club, date: Date) {
  check_open(to)
  to.order = Order { ..to.write_order(), date }
}

fn set_freight(edit to: Club, freight: Price) {
  if edit to.order is some(order) { order.freight = freight } else { to.quoted_freight = freight }
}

fn change_order(edit to: Club, change: fn(edit Order)) {
  edit order = to.order else fail Refusal.not_placed
  change(edit order)
}

fn change_delivery(edit to: Club, product_id: Int, change: fn(edit Delivery)) {
  edit order = to.order else fail Refusal.not_placed
  edit delivery = order.deliveries.get(product_id) else fail Refusal.gone
  change(edit delivery)
}

fn set_packed(edit to: Club, household_id: Int, product_id: Int, units: Int) {
  _ = household_at(to, household_id)
  change_delivery(edit to, product_id, it => it.packed[household_id] = units)
}

// The bills are kept as they stand, and the catalog takes on the invoice's prices. The last
// household has been losing the ties, so it goes first next time.
fn start_next_order(edit to: Club) {
  order = to.order else fail Refusal.not_placed
  to.books = books_now(to).finished()
  to.order = none
  for edit product in to.products {
    product.allowed_surplus = 0
    if order.deliveries.get(product.id) is some(delivery) {
      product.listing.case_price = delivery.case_price
    }
  }

  for edit household in to.households { household.asks = Map() }
  if to.households.pop() is some(last) { to.households.insert(0, last) }
}
