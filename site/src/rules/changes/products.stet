// The wholesaler's products, and how much surplus the club allows of each.
part of changes

spec fn keeps_product_rules(before: Club, after: Club, change: Change, is_made: Bool) -> Bool {
  no_product_is_lost = every was in before.products {
    change == :remove_product(was.id) or after.products.any(it => it.id == was.id)
  }

  // Nobody's edit of a product is overwritten by someone who hasn't seen it.
  no_edit_is_overwritten = if is_made and is_well_formed(before) {
    every was in before.products {
      every now in after.products {
        if now.id == was.id { keeps_listing(was, now, change) }
      }
    }
  }

  // The club covers no surplus that it hasn't agreed to.
  surplus_is_agreed = every now in after.products {
    now.allowed_surplus == 0
      or change == :allow_surplus(now.id, now.allowed_surplus)
      or any was in before.products {
        (was.id, was.allowed_surplus) == (now.id, now.allowed_surplus)
      }
  }

  no_product_is_lost and no_edit_is_overwritten and surplus_is_agreed
}

// An edit only replaces the listing that its editor saw. Otherwise just the next order's price
// moves.
spec fn keeps_listing(was: Product, now: Product, change: Change) -> Bool {
  match change {
    :edit_product(id, seen, listing) if id == was.id =>
      seen == was.listing and now.listing == listing
    :start_next_order =>
      Listing { ..now.listing, case_price: was.listing.case_price } == was.listing
    else => now.listing == was.listing
  }
}

fn add_product(edit to: Club, listing: Listing) {
  check_listing(to, listing, to.next_id)
  id = new_id(edit to)
  to.products.push(Product { id, listing })
}

fn edit_product(edit to: Club, id: Int, seen: Listing, listing: Listing) {
  check_listing(to, listing, id)
  at = product_at(to, id)
  if to.products[at].listing != seen { fail Refusal.outdated }
  to.products[at].listing = listing
}

fn check_listing(current: Club, listing: Listing, id: Int) {
  check_open(current)
  if current.products.any(it => it.id != id and is_same_name(it.listing.name, listing.name)) {
    fail Refusal.name_taken
  }
}

fn remove_product(edit to: Club, id: Int) {
  check_open(to)
  _ = to.products.remove(product_at(to, id))
  for edit household in to.households { _ = household.asks.swap_remove(id) }
}

fn allow_surplus(edit to: Club, id: Int, units: Amount) {
  check_open(to)
  to.products[product_at(to, id)].allowed_surplus = units
}
