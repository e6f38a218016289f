// Every way in which the page can change a club. Each subject has a part of its own, in changes/,
// which has the rules that `apply` is proved to keep, and then the code. Those rules compare the
// club `before` and `after` a change, and `is_made` is false if the change was refused.
import time { Date }
import unicode
import ./accounts { books_now, counted_cents }
import ./ask { Amount, Ask, no_ask }
import ./books {
  AccountEntry, Books, EntryAmount, EntryKind, balance_cents, cents_added, cents_entered,
}
import ./club {
  Club, Color, Currency, Delivery, Household, Listing, Name, Order, Product, Units, is_well_formed,
}
import ./money { Money, Price }
import ./rounding { RoundingStep }

part changes/settings, changes/households, changes/products, changes/asks
part changes/order, changes/entries

pub type Change =
  | replace_club(Club)
  | rename_club(Name)
  | set_currency(Currency)
  | set_rounding_step(RoundingStep)
  | add_household(Name)
  | rename_household(id: Int, name: Name)
  | move_household(id: Int, before: Int?)
  | remove_household(id: Int)
  | add_product(Listing)
  | edit_product(id: Int, seen: Listing, listing: Listing)
  | remove_product(id: Int)
  | set_ask(household: Int, product: Int, ask: Ask)
  | allow_surplus(product: Int, units: Amount)
  | set_freight(Price)
  | place_order(Date)
  | reopen_order
  | set_order_date(Date)
  | set_arrived(product: Int, units: Units)
  | reprice(product: Int, case_price: Price)
  | set_paper_total(Price?)
  | set_packed(household: Int, product: Int, units: Int)
  | start_next_order
  | record(AccountEntry)
  | settle_up(household: Int, seen_balance: Money, date: Date)
  | void_entry(position: Int, seen: AccountEntry)

pub table Refusal | message: Str {
  name_taken      | "That name is already in the list."
  full            | "The club is as large as this page can take."
  gone            | "That has been removed."
  outdated        | "That was changed in another tab. Cancel, and edit it again."
  placed          | "The order has been placed. Reopen it to change that."
  not_placed      | "The order hasn't been placed yet."
  currency_fixed  | "The currency can't be changed once there's an entry or a finished order."
  over_credit     | "A refund can't be more than the household has in credit."
  over_paid       | "A refund can't be more than the household has paid, less its earlier refunds. A write-off can be voided and recorded again for less."
  over_debt       | "A write-off can't be more than the household owes."
  too_large       | "An entry is at most 1,000,000, so record that in parts."
  account_changed | "That account has just changed. Look at it again."
  unsettled       | "That household can't be removed, since it would be left owing or in credit."
  damaged         | "That isn't a club that this page can use."
}

pub fn apply(edit to: Club, change: Change) {
  claim if fails { identical(to, old to) }
  claim if is_well_formed(old to) { is_well_formed(to) }
  claim if change is :replace_club(next) and is_well_formed(next) {
    succeeds and identical(to, next)
  }

  // Replacing the whole club is held to nothing more. Any other change keeps every subject's rules.
  claim if change is not :replace_club(_) {
    keeps_settings_rules(old to, to, change, succeeds)
      and keeps_household_rules(old to, to, change, succeeds)
      and keeps_product_rules(old to, to, change, succeeds)
      and keeps_ask_rules(old to, to, change, succeeds)
      and keeps_order_rules(old to, to, change, succeeds)
      and keeps_entry_rules(old to, to, change, succeeds)
  }

  match change {
    :replace_club(next) => {
      if next.is_damaged() { fail Refusal.damaged }
      to = next
    }
    :rename_club(name) => (to.name, to.is_example) = (name, false)
    :set_currency(currency) => set_currency(edit to, currency)
    :set_rounding_step(step) => to.rounding_step = step
    :add_household(name) => add_household(edit to, name)
    :rename_household(id, name) => rename_household(edit to, id, name)
    :move_household(id, before) => move_household(edit to, id, before)
    :remove_household(id) => remove_household(edit to, id)
    :add_product(listing) => add_product(edit to, listing)
    :edit_product(id, seen, listing) => edit_product(edit to, id, seen, listing)
    :remove_product(id) => remove_product(edit to, id)
    :set_ask(household, product, asked) => set_ask(edit to, household, product, asked)
    :allow_surplus(id, units) => allow_surplus(edit to, id, units)
    :set_freight(freight) => set_freight(edit to, freight)
    :place_order(date) => place_order(edit to, date)
    :reopen_order => to.order = none
    :set_order_date(date) => change_order(edit to, it => it.date = date)
    :set_arrived(id, units) => change_delivery(edit to, id, it => it.arrived = units)
    :reprice(id, price) => change_delivery(edit to, id, it => it.case_price = price)
    :set_paper_total(total) => change_order(edit to, it => it.paper_total = total)
    :set_packed(household, product, units) => set_packed(edit to, household, product, units)
    :start_next_order => start_next_order(edit to)
    :record(entry) => record(edit to, entry)
    :settle_up(id, seen_balance, date) => settle_up(edit to, id, seen_balance, date)
    :void_entry(position, seen) => void_entry(edit to, position, seen)
  }
}

spec fn is_member(ours: Club, id: Int) -> Bool { ours.households.any(it => it.id == id) }

fn household_at(current: Club, id: Int) -> Size {
  current.households.find_where(it => it.id == id) else fail Refusal.gone
}

fn product_at(current: Club, id: Int) -> Size {
  current.products.find_where(it => it.id == id) else fail Refusal.gone
}

fn check_open(current: Club) {
  if current.order is not none { fail Refusal.placed }
}

fn is_same_name(a: Str, b: Str) -> Bool { unicode.name_key(a) == unicode.name_key(b) }

fn new_id(edit to: Club) -> Size {
  following = Size.of(Int(to.next_id) + 1) else fail Refusal.full
  replace(edit to.next_id, following)
}
