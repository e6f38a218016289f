// Where the households and the club stand, once the placed order is counted with the finished ones.
import ./allocation { allocate_club }
import ./billing { BilledOrder, adds_up, bill_order, cents_billed, invoice_cents, is_allocation }
import ./books { Books, are_in_order, balance_cents, cents_added, cents_as }
import ./club { Club, Household, is_well_formed }
import ./money { Money }

// All that counts toward a balance. The `placed` order's bills can still change, so they aren't
// kept.
pub data CountedBooks { kept: Books, placed: Frozen<BilledOrder>? }

// The finished orders, and then the placed one.
pub fn CountedBooks.orders(self) -> List<Frozen<BilledOrder>> {
  claim if @placed is some(order) {
    identical(result, @kept.orders + [order])
  } else {
    identical(result, @kept.orders)
  }

  if @placed is some(order) { @kept.orders + [order] } else { @kept.orders }
}

// What the club keeps if it finishes the placed order as it stands.
pub fn CountedBooks.finished(self) -> Books {
  claim identical(result.orders, @orders())
  claim identical(result.entries, @kept.entries) and identical(result.former, @kept.former)

  Books { ..@kept, orders: @orders() }
}

pub fn CountedBooks.balance_of(self, id: Int) -> Money {
  claim result.units == counted_cents(self, id)

  @kept.balance_of(id) + (@placed?.billed_to(id) else 0)
}

// A household's balance in the books, and its bill for the placed order.
pub spec fn counted_cents(counted: CountedBooks, id: Int) -> Int {
  balance_cents(counted.kept, id)
    + if counted.placed is some(order) { cents_billed(order.value, id) } else { 0 }
}

// `billed` has the bills of the order that's under way. They don't count while they're estimates.
pub fn counted_books(ours: Club, billed: BilledOrder) -> CountedBooks {
  CountedBooks {
    kept: ours.books,
    placed: if ours.order is none { none } else { Frozen.of(billed) },
  }
}

// The page takes these three steps one at a time, so that its screens can share them.
pub fn books_now(ours: Club) -> CountedBooks {
  claim identical(result.kept, ours.books)
  claim if ours.order is none {
    result.placed is none
  } else {
    identical(result.placed, some(Frozen.of(bill_order(ours, allocate_club(ours)))))
  }

  claim if is_well_formed(ours) { are_in_order(result.finished(), ours.households) }

  allocation = allocate_club(ours)
  prove is_allocation(allocation, ours)
  counted_books(ours, bill_order(ours, allocation))
}

pub data Standing {
  // There's one for each household.
  balances: List<Money>,
  invoices: Money,
  surplus: Money,
  payments: Money,
  refunds: Money,
  written_off: Money,
}

// This is negative if the club is ahead.
pub fn Standing.out_of_pocket(self) -> Money { @invoices + @refunds - @payments }

pub fn Standing.owed(self) -> Money { @balances.sum(it => max(it, 0)) }

pub fn Standing.in_credit(self) -> Money { @balances.sum(it => max(-it, 0)) }

pub fn standing_of(ours: Club, counted: CountedBooks) -> Standing {
  claim result.balances.size == ours.households.size and every h, balance in result.balances {
    balance.units == counted_cents(counted, ours.households[h].id)
  }

  claim result.invoices.units == counted.orders().sum(it => invoice_cents(it.value))
  claim result.surplus.units == counted.orders().sum(it => it.surplus.total.units)
  claim result.payments.units == counted.kept.entries.sum(it => cents_as(:payment, it))
  claim result.refunds.units == counted.kept.entries.sum(it => cents_as(:refund, it))
  claim result.written_off.units == counted.kept.entries.sum(it => cents_as(:write_off, it))

  orders = counted.orders()
  entries = counted.kept.entries
  Standing {
    balances: ours.households.map(it => counted.balance_of(it.id)),
    invoices: orders.sum(it => it.invoice()),
    surplus: orders.sum(it => it.surplus.total),
    payments: entries.sum(it => it.amount_as(:payment)),
    refunds: entries.sum(it => it.amount_as(:refund)),
    written_off: entries.sum(it => it.amount_as(:write_off)),
  }
}

// What's owed, less what's in credit, plus the surplus and the write-offs, is what the club is out
// of pocket, to the cent.
pub proof fn accounts_add_up(ours: Club) {
  require is_well_formed(ours) and standing_of(ours, books_now(ours)) returns _

  spec standing = standing_of(ours, books_now(ours))

  require standing.owed() returns _
    and standing.in_credit() returns _
    and standing.out_of_pocket() returns _

  claim standing.owed().units
      - standing.in_credit().units
      + standing.surplus.units
      + standing.written_off.units
    == standing.out_of_pocket().units

  counted = books_now(ours).finished()
  prove every id: Int {
    counted_cents(books_now(ours), id) == balance_cents(counted, id)
  }

  everyone = ours.households + counted.former
  balances_add_up(counted, everyone)

  // The removed households' balances are all zero, so those that are shown are the whole of it.
  prove counted.former.sum(it => balance_cents(counted, it.id)) == 0
  prove counted.entries.sum(cents_added)
    == standing.refunds.units - standing.payments.units - standing.written_off.units
  prove counted.orders.sum(it => invoice_cents(it.value) - it.surplus.total.units)
    == standing.invoices.units - standing.surplus.units

  // The balances that are shown are those of the books, split into debts and credits.
  prove standing.balances.sum(it => it.units)
    == ours.households.sum(it => balance_cents(counted, it.id))
  prove standing.owed().units - standing.in_credit().units == standing.balances.sum(it => it.units)
}

// Each bill and entry is in just one account, so the balances come to all of them.
proof fn balances_add_up(counted: Books, everyone: [Household]) {
  require everyone.all_distinct(it => it.id)
  require every order in counted.orders {
    adds_up(order.value)
      and every payer in order.households { everyone.any(it => it.id == payer.id) }
  }

  require every entry in counted.entries { everyone.any(it => it.id == entry.household) }
  claim everyone.sum(it => balance_cents(counted, it.id))
    == counted.orders.sum(it => invoice_cents(it.value) - it.surplus.total.units)
      + counted.entries.sum(cents_added)

  prove every order in counted.orders {
    everyone.sum(it => cents_billed(order.value, it.id))
      == order.households.sum(it => it.bill.total.units)
  } by {
    sum_by_owner(everyone, order.households, it => it.id, it => it.bill.total.units)
  }

  sum_by_rows_or_columns(
    everyone,
    counted.orders,
    (owner, order) => cents_billed(order.value, owner.id),
    owner => counted.orders.sum(it => cents_billed(it.value, owner.id)),
    order => invoice_cents(order.value) - order.surplus.total.units,
  )
  sum_by_owner(everyone, counted.entries, it => it.household, cents_added)
}

proof fn sum_by_owner<T: Exact>(
  everyone: [Household],
  items: [T],
  owner_id: fn(T) -> Int,
  cents: fn(T) -> Int,
) {
  require everyone.all_distinct(it => it.id)
  require every item in items { everyone.any(it => it.id == owner_id(item)) }
  claim everyone.sum(owner => items.sum(it => if owner_id(it) == owner.id { cents(it) } else { 0 }))
    == items.sum(cents)

  sum_by_rows_or_columns(
    everyone,
    items,
    (owner, item) => if owner_id(item) == owner.id { cents(item) } else { 0 },
    owner => items.sum(it => if owner_id(it) == owner.id { cents(it) } else { 0 }),
    cents,
  )
}
