// Every way in which the page can change a club.
import time { Date }
import unicode
import ./accounts { books_now }
import ./ask { Amount, Ask, no_ask }
import ./books {
  AccountEntry, Books, EntryAmount, EntryKind, balance_cents, cents_added, cents_entered,
}
import ./club {
  Club, Color, Currency, Delivery, Household, Listing, Name, Order, Product, Units, is_well_formed,
}
import ./money { Money, Price }
import ./rounding { RoundingStep }

pub type Change =
  | replace_club(Club)
  | rename_club(Name)
  | set_currency(Currency)
  | set_rounding_step(RoundingStep)
  | add_household(Name)
  | rename_household(id: Int, name: Name)
  | move_household(id: Int, before: Int?)
  | remove_household(id: Int)
  | add_product(Listing)
  | edit_product(id: Int, seen: Listing, listing: Listing)
  | remove_product(id: Int)
  | set_ask(household: Int, product: Int, ask: Ask)
  | allow_surplus(product: Int, units: Amount)
  | set_freight(Price)
  | place_order(Date)
  | reopen_order
  | set_order_date(Date)
  | set_arrived(product: Int, units: Units)
  | reprice(product: Int, case_price: Price)
  | set_paper_total(Price?)
  | set_packed(household: Int, product: Int, units: Int)
  | start_next_order
  | record(AccountEntry)
  | settle_up(household: Int, seen_balance: Money, date: Date)
  | void_entry(position: Int, seen: AccountEntry)

pub table Refusal | message: Str {
  name_taken      | "That name is already in the list."
  full            | "The club is as large as this page can take."
  gone            | "That has been removed."
  outdated        | "That was changed in another tab. Cancel, and edit it again."
  placed          | "The order has been placed. Reopen it to change that."
  not_placed      | "The order hasn't been placed yet."
  currency_fixed  | "The currency can't be changed once there's an entry or a finished order."
  over_credit     | "A refund can't be more than the household has in credit."
  over_paid       | "A refund can't be more than the household has paid, less its earlier refunds. A write-off can be voided and recorded again for less."
  over_debt       | "A write-off can't be more than the household owes."
  too_large       | "An entry is at most 1,000,000, so record that in parts."
  account_changed | "That account has just changed. Look at it again."
  unsettled       | "That household can't be removed, since it would be left owing or in credit."
  damaged         | "That isn't a club that this page can use."
}

// The cases and the promises stay fixed. The rest is as it was last entered, and a household that
// was left out stays out until it asks again.
spec fn is_only_corrected(placed: Order, order: Order, change: Change) -> Bool {
  order.freight == (if change is :set_freight(freight) { freight } else { placed.freight })
    and order.paper_total
      == (if change is :set_paper_total(total) { total } else { placed.paper_total })
    and order.date == (if change is :set_order_date(date) { some(date) } else { placed.date })
    and every product_id: Int {
      (was, now) = (placed.delivery_of(product_id), order.delivery_of(product_id))
      arrived = match change {
        :set_arrived(id, units) if id == product_id => units
        else => was.arrived
      }

      case_price = match change {
        :reprice(id, price) if id == product_id => price
        else => was.case_price
      }

      (now.cases, now.arrived, now.case_price) == (was.cases, arrived, case_price)
        and identical(now.promised, was.promised)
        and every household_id: Int {
          asks_again =
            change is :set_ask(asker, id, _) and (asker, id) == (household_id, product_id)
          packed = match change {
            :set_packed(owner, id, units) if (owner, id) == (household_id, product_id) =>
              some(units)
            else => was.packed.get(household_id)
          }

          now.left_out.has(household_id) == (was.left_out.has(household_id) and not asks_again)
            and now.packed.get(household_id) == packed
        }
    }
}

spec fn keeps_asks(was: Household, now: Household, change: Change) -> Bool {
  every product_id: Int {
    now.ask_for(product_id) == match change {
      :set_ask(asker, id, asked) if (asker, id) == (was.id, product_id) => asked
      :remove_product(id) if id == product_id => no_ask
      :start_next_order => no_ask
      else => was.ask_for(product_id)
    }
  }
}

// An edit only replaces the listing that its editor saw. Otherwise just the next order's price
// moves.
spec fn keeps_listing(was: Product, now: Product, change: Change) -> Bool {
  match change {
    :edit_product(id, seen, listing) if id == was.id =>
      seen == was.listing and now.listing == listing
    :start_next_order =>
      Listing { ..now.listing, case_price: was.listing.case_price } == was.listing
    else => now.listing == was.listing
  }
}

spec fn has_no_part(ours: Club, household: Household, product_id: Int) -> Bool {
  household.ask_for(product_id) == no_ask
    and if ours.order is some(order) {
      delivery = order.delivery_of(product_id)
      not delivery.promised.has(household.id)
        and not delivery.left_out.has(household.id)
        and not delivery.packed.has(household.id)
    }
}

spec fn changes_the_list(change: Change) -> Bool {
  change is :add_household(_) | :move_household(_, _) | :remove_household(_)
    or change is :start_next_order | :replace_club(_)
}

// Of any two households that are in both lists, the same one is higher.
spec fn swaps_nobody(was: [Household], now: [Household]) -> Bool {
  every a, first in was {
    every b, second in was {
      every c, upper in now {
        every d, lower in now {
          if (upper.id, lower.id) == (first.id, second.id) { (a < b) == (c < d) }
        }
      }
    }
  }
}

// Every finished order is still there as it was, and so is every entry, though it may be voided.
spec fn keeps_the_past(was: Books, now: Books, change: Change) -> Bool {
  now.orders.size >= was.orders.size
    and now.entries.size >= was.entries.size
    and (every i, order in was.orders { identical(now.orders[i], order) })
    and every i, entry in was.entries {
      identical(now.entries[i], entry)
        or (change == :void_entry(i, entry)
          and identical(now.entries[i], AccountEntry { ..entry, is_void: true }))
    }
}

spec fn is_member(ours: Club, id: Int) -> Bool { ours.households.any(it => it.id == id) }

spec fn is_within_limits(ours: Club, entry: AccountEntry) -> Bool {
  (id, cents) = (entry.household, entry.amount.units)
  match entry.kind {
    :payment => true
    :refund => cents <= -balance_cents(books_now(ours), id)
      and cents <= cents_entered(ours.books, id, :payment) - cents_entered(ours.books, id, :refund)
    :write_off => cents <= balance_cents(books_now(ours), id)
  }
}

pub fn apply(edit to: Club, change: Change) {
  claim if fails { identical(to, old to) }
  claim if is_well_formed(old to) { is_well_formed(to) }
  claim if change is :replace_club(next) and is_well_formed(next) {
    succeeds and identical(to, next)
  }

  // A newcomer's id has never been used, so it can't inherit a removed household's promises.
  claim if change is not :replace_club(_) {
    to.next_id >= (old to).next_id and every now in to.households {
      now.id >= (old to).next_id or (old to).households.any(it => it.id == now.id)
    }
  }

  // Nobody is down for a product that has just been added, and a newcomer is down for nothing.
  claim if is_well_formed(old to) and change is not :replace_club(_) {
    every now in to.households {
      every product in to.products {
        if max(now.id, product.id) >= (old to).next_id { has_no_part(to, now, product.id) }
      }
    }
  }

  // An open order can always be placed, and no other change to this club places it.
  claim if (old to).order is none and change is not :replace_club(_) {
    if change is :place_order(date) {
      succeeds and identical(to, Club { ..old to, order: Order { ..(old to).write_order(), date } })
    } else {
      to.order is none
    }
  }

  // A placed order stays as it was sent, until it's reopened or the club moves on.
  claim if succeeds and (old to).order is some(placed) {
    change is :reopen_order | :start_next_order | :replace_club(_)
      or (identical(to.products, (old to).products)
        and to.order is some(order)
        and is_only_corrected(placed, order, change))
  }

  // A household can always change its ask, and a delivery can always be corrected.
  claim if change is :set_ask(household_id, product_id, _) {
    succeeds
      == ((old to).households.any(it => it.id == household_id)
        and (old to).products.any(it => it.id == product_id))
  }

  claim if change is :set_arrived(id, _) | :reprice(id, _) {
    succeeds == ((old to).order is some(placed) and placed.deliveries.has(id))
  }

  claim if change is :set_freight(_) { succeeds }
  claim if change is :set_order_date(_) { succeeds == ((old to).order is not none) }

  // The quoted freight is as it was last entered before the order was placed.
  claim if change is not :replace_club(_) {
    to.quoted_freight == match change {
      :set_freight(quoted) if (old to).order is none => quoted
      else => (old to).quoted_freight
    }
  }

  // Nobody's range is changed or lost by a change to something else.
  claim if succeeds and is_well_formed(old to) and change is not :replace_club(_) {
    every was in (old to).households {
      every now in to.households {
        if now.id == was.id { keeps_asks(was, now, change) }
      }
    }
  }

  claim if change is not :replace_club(_) {
    every was in (old to).households {
      change == :remove_household(was.id) or to.households.any(it => it.id == was.id)
    }
  }

  claim if change is not :replace_club(_) {
    every was in (old to).products {
      change == :remove_product(was.id) or to.products.any(it => it.id == was.id)
    }
  }

  // Nobody's edit of a product is overwritten by someone who hasn't seen it.
  claim if succeeds and is_well_formed(old to) and change is not :replace_club(_) {
    every was in (old to).products {
      every now in to.products {
        if now.id == was.id { keeps_listing(was, now, change) }
      }
    }
  }

  // The list breaks ties, so nobody's place in it changes unless that's what was asked for.
  claim if not changes_the_list(change) {
    to.households.map(it => it.id) == (old to).households.map(it => it.id)
  }

  // While the order is placed, no two households change places, which could swap their bills.
  claim if is_well_formed(old to) and to.order is not none and change is not :replace_club(_) {
    swaps_nobody((old to).households, to.households)
  }

  claim if change is :move_household(id, _) {
    succeeds == ((old to).order is none and (old to).households.any(it => it.id == id))
  }

  // The club covers no surplus that it hasn't agreed to.
  claim if change is not :replace_club(_) {
    every now in to.products {
      now.allowed_surplus == 0
        or change == :allow_surplus(now.id, now.allowed_surplus)
        or any was in (old to).products {
          (was.id, was.allowed_surplus) == (now.id, now.allowed_surplus)
        }
    }
  }

  claim if change is not :replace_club(_) { keeps_the_past((old to).books, to.books, change) }

  // Only starting the next order finishes one, and that's with the bills that were counting.
  claim if succeeds and change is not :replace_club(_) {
    if change is :start_next_order {
      identical(to.books, books_now(old to))
    } else {
      identical(to.books.orders, (old to).books.orders)
    }
  }

  // No entry appears unasked.
  claim if change is not :record(_) | :settle_up(_, _, _) | :replace_club(_) {
    to.books.entries.size == (old to).books.entries.size
  }

  // However a refund is recorded, it doesn't give a household back more than it has paid.
  claim if change is not :replace_club(_) {
    every id: Int {
      refunded = cents_entered(to.books, id, :refund)
      refunded <= cents_entered((old to).books, id, :refund)
        or refunded <= cents_entered(to.books, id, :payment)
    }
  }

  claim if change is :record(entry) {
    (succeeds == (is_member(old to, entry.household) and is_within_limits(old to, entry)))
      and if succeeds {
        identical(to.books.entries, (old to).books.entries + [entry])
      }
  }

  // Settling up is one payment or refund, of just the balance, which was the one that was seen.
  claim if succeeds and change is :settle_up(id, seen_balance, date) {
    to.books.entries.size == (old to).books.entries.size + 1
      and to.books.entries.last() is some(entry)
      and (entry.household, entry.date) == (id, date)
      and entry.kind != :write_off
      and cents_added(entry) == -seen_balance.units
      and seen_balance.units == balance_cents(books_now(old to), id)
  }

  claim if change is :void_entry(position, seen) {
    succeeds == (is_member(old to, seen.household) and (old to).books.entries.get(position) == seen)
      and if succeeds { to.books.entries[position].is_void }
  }

  // Nobody leaves with a debt or a credit, and the account of one that has left doesn't change.
  claim if change is :remove_household(id) {
    succeeds == (is_member(old to, id) and balance_cents((old to).books, id) == 0)
  }

  claim if change is not :replace_club(_) {
    every i, entry in to.books.entries {
      is_member(old to, entry.household) or (old to).books.entries.get(i) == entry
    }
  }

  claim if change is not :replace_club(_) and not (old to).books.is_empty() {
    to.currency == (old to).currency
  }

  // The step can always be chosen, which changes nothing else, and it stays until another is.
  claim if change is :set_rounding_step(rounding_step) {
    succeeds and identical(to, Club { ..old to, rounding_step })
  } else {
    change is :replace_club(_) or to.rounding_step == (old to).rounding_step
  }

  match change {
    :replace_club(next) => {
      if next.is_damaged() { fail Refusal.damaged }
      to = next
    }
    :rename_club(name) => (to.name, to.is_example) = (name, false)
    :set_currency(currency) => {
      if currency != to.currency and not to.books.is_empty() { fail Refusal.currency_fixed }
      to.currency = currency
    }
    :set_rounding_step(step) => to.rounding_step = step
    :add_household(name) => add_household(edit to, name)
    :rename_household(id, name) => {
      check_household_name(to, name, id)
      to.households[household_at(to, id)].name = name
    }
    :move_household(id, before) => move_household(edit to, id, before)
    :remove_household(id) => remove_household(edit to, id)
    :add_product(listing) => add_product(edit to, listing)
    :edit_product(id, seen, listing) => edit_product(edit to, id, seen, listing)
    :remove_product(id) => remove_product(edit to, id)
    :set_ask(household, product, asked) => set_ask(edit to, household, product, asked)
    :allow_surplus(id, units) => {
      check_open(to)
      to.products[product_at(to, id)].allowed_surplus = units
    }
    :set_freight(freight) => {
      if edit to.order is some(order) {
        order.freight = freight
      } else {
        to.quoted_freight = freight
      }
    }
    :place_order(date) => {
      check_open(to)
      to.order = Order { ..to.write_order(), date }
    }
    :reopen_order => to.order = none
    :set_order_date(date) => {
      if edit to.order is some(order) { order.date = date } else { fail Refusal.not_placed }
    }
    :set_arrived(id, units) => change_delivery(edit to, id, it => it.arrived = units)
    :reprice(id, price) => change_delivery(edit to, id, it => it.case_price = price)
    :set_paper_total(total) => {
      if edit to.order is some(order) { order.paper_total = total } else { fail Refusal.not_placed }
    }
    :set_packed(household, id, units) => {
      _ = household_at(to, household)
      change_delivery(edit to, id, it => it.packed[household] = units)
    }
    :start_next_order => start_next_order(edit to)
    :record(entry) => record(edit to, entry)
    :settle_up(id, seen_balance, date) => settle_up(edit to, id, seen_balance, date)
    :void_entry(position, seen) => void_entry(edit to, position, seen)
  }
}

fn household_at(current: Club, id: Int) -> Size {
  current.households.find_where(it => it.id == id) else fail Refusal.gone
}

fn product_at(current: Club, id: Int) -> Size {
  current.products.find_where(it => it.id == id) else fail Refusal.gone
}

fn check_open(current: Club) {
  if current.order is not none { fail Refusal.placed }
}

fn is_same_name(a: Str, b: Str) -> Bool { unicode.name_key(a) == unicode.name_key(b) }

fn check_household_name(current: Club, name: Str, id: Int) {
  if current.households.any(it => it.id != id and is_same_name(it.name, name)) {
    fail Refusal.name_taken
  }
}

fn check_listing(current: Club, listing: Listing, id: Int) {
  check_open(current)
  if current.products.any(it => it.id != id and is_same_name(it.listing.name, listing.name)) {
    fail Refusal.name_taken
  }
}

fn new_id(edit to: Club) -> Size {
  following = Size.of(Int(to.next_id) + 1) else fail Refusal.full
  replace(edit to.next_id, following)
}

fn add_household(edit to: Club, name: Name) {
  if to.households.size >= club.max_households { fail Refusal.full }
  check_household_name(to, name, to.next_id)
  id = new_id(edit to)
  to.households.push(Household { id, name, color: least_used_color(to.households) })
}

fn least_used_color(households: [Household]) -> Color {
  colors = List.filled_by(club.color_count, color => color)
  colors.min_by(color => households.count(it => it.color == color)) else panic("there are colors")
}

fn move_household(edit to: Club, id: Int, before: Int?) {
  claim every household in (old to).households { to.households.any(it => it.id == household.id) }

  check_open(to)
  moved = to.households.remove(household_at(to, id))
  place = to.households.find_where(it => it.id == before) else to.households.size
  to.households.insert(place, moved)
}

// Its part in a placed order passes to the others or the club, so that bill doesn't count here.
fn remove_household(edit to: Club, id: Int) {
  at = household_at(to, id)
  if to.books.balance_of(id) != 0 { fail Refusal.unsettled }
  removed = to.households.remove(at)
  to.books.former.push(Household { ..removed, asks: Map() })
}

fn add_product(edit to: Club, listing: Listing) {
  check_listing(to, listing, to.next_id)
  id = new_id(edit to)
  to.products.push(Product { id, listing })
}

fn edit_product(edit to: Club, id: Int, seen: Listing, listing: Listing) {
  check_listing(to, listing, id)
  at = product_at(to, id)
  if to.products[at].listing != seen { fail Refusal.outdated }
  to.products[at].listing = listing
}

fn remove_product(edit to: Club, id: Int) {
  check_open(to)
  _ = to.products.remove(product_at(to, id))
  for edit household in to.households { _ = household.asks.swap_remove(id) }
}

fn set_ask(edit to: Club, household_id: Int, product_id: Int, asked: Ask) {
  _ = product_at(to, product_id)
  to.households[household_at(to, household_id)].asks[product_id] = asked

  // A household that was left out of the order comes back in by asking again.
  if edit to.order is some(order) and edit order.deliveries.get(product_id) is some(delivery) {
    delivery.left_out.retain(id => id != household_id)
  }
}

fn change_delivery(edit to: Club, product_id: Int, change: fn(edit Delivery)) {
  edit order = to.order else fail Refusal.not_placed
  edit delivery = order.deliveries.get(product_id) else fail Refusal.gone
  change(edit delivery)
}

// The bills are kept as they stand, and the catalog takes on the invoice's prices. The last
// household has been losing the ties, so it goes first next time.
fn start_next_order(edit to: Club) {
  order = to.order else fail Refusal.not_placed
  to.books = books_now(to)
  to.order = none
  for edit product in to.products {
    product.allowed_surplus = 0
    if order.deliveries.get(product.id) is some(delivery) {
      product.listing.case_price = delivery.case_price
    }
  }

  for edit household in to.households { household.asks = Map() }
  if to.households.pop() is some(last) { to.households.insert(0, last) }
}

// Every entry is recorded here. A balance is slow to work out, so a payment does without it, and a
// caller that has it already passes it in.
fn record(edit to: Club, entry: AccountEntry, known_balance: Money? = none) {
  id = entry.household
  _ = household_at(to, id)
  if entry.kind != :payment {
    balance = known_balance else books_now(to).balance_of(id)
    if limit_passed(to.books, id, entry.kind, entry.amount, balance) is some(limit) { fail limit }
  }

  to.books.entries.push(entry)
}

fn limit_passed(kept: Books, id: Int, kind: EntryKind, amount: Money, balance: Money) -> Refusal? {
  match kind {
    :refund if amount > -balance => :over_credit
    // A credit can come from a write-off, which isn't money that the club has to give back.
    :refund if amount > kept.total_entered(id, :payment) - kept.total_entered(id, :refund) =>
      :over_paid
    :write_off if amount > balance => :over_debt
    else => none
  }
}

// Money changes hands for the balance that was on the screen, so no other is settled.
fn settle_up(edit to: Club, id: Int, seen_balance: Money, date: Date) {
  _ = household_at(to, id)
  balance = books_now(to).balance_of(id)
  if balance != seen_balance or balance == 0 { fail Refusal.account_changed }
  kind = if balance > 0 { EntryKind.payment } else { :refund }
  amount = EntryAmount.of(balance.abs()) else {
    // Recording it in parts is only good advice if the whole of it is within the limits.
    fail limit_passed(to.books, id, kind, balance.abs(), balance) else Refusal.too_large
  }

  record(edit to, AccountEntry { household: id, kind, amount, date }, known_balance: balance)
}

// Another tab's Undo can put a different entry in the same position.
fn void_entry(edit to: Club, position: Int, seen: AccountEntry) {
  _ = household_at(to, seen.household)
  if to.books.entries.get(position) != seen { fail Refusal.account_changed }
  to.books.entries[position].is_void = true
}
