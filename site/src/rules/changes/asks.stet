// What each household asks for.
part of changes

spec fn keeps_ask_rules(before: Club, after: Club, change: Change, is_made: Bool) -> Bool {
  // A household can always change its ask.
  anyone_can_ask = if change is :set_ask(household_id, product_id, _) {
    is_made == (is_member(before, household_id) and before.products.any(it => it.id == product_id))
  }

  // Nobody's range is changed or lost by a change to something else.
  no_ask_is_lost = if is_made and is_well_formed(before) {
    every was in before.households {
      every now in after.households {
        if now.id == was.id { keeps_asks(was, now, change) }
      }
    }
  }

  // Nobody is down for a product that has just been added, and a newcomer is down for nothing.
  newcomers_start_afresh = if is_well_formed(before) {
    every now in after.households {
      every product in after.products {
        if max(now.id, product.id) >= before.next_id { has_no_part(after, now, product.id) }
      }
    }
  }

  anyone_can_ask and no_ask_is_lost and newcomers_start_afresh
}

spec fn keeps_asks(was: Household, now: Household, change: Change) -> Bool {
  every product_id: Int {
    now.ask_for(product_id) == match change {
      :set_ask(asker, id, asked) if (asker, id) == (was.id, product_id) => asked
      :remove_product(id) if id == product_id => no_ask
      :start_next_order => no_ask
      else => was.ask_for(product_id)
    }
  }
}

spec fn has_no_part(ours: Club, household: Household, product_id: Int) -> Bool {
  household.ask_for(product_id) == no_ask
    and if ours.order is some(order) {
      delivery = order.delivery_of(product_id)
      not delivery.promised.has(household.id)
        and not delivery.left_out.has(household.id)
        and not delivery.packed.has(household.id)
    }
}

fn set_ask(edit to: Club, household_id: Int, product_id: Int, asked: Ask) {
  _ = product_at(to, product_id)
  to.households[household_at(to, household_id)].asks[product_id] = asked

  // A household that was left out of the order comes back in by asking again.
  if edit to.order is some(order) and edit order.deliveries.get(product_id) is some(delivery) {
    delivery.left_out.retain(id => id != household_id)
  }
}
