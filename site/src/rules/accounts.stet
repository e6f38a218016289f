// Where the households and the club stand, once the placed order is counted with the finished ones.
import ./billing { BilledOrder }
import ./books { Books, EntryKind }
import ./club { Club }
import ./money { Money }

// `billed` has the bills of the order that's under way. They don't count while they're estimates.
pub fn counted_books(ours: Club, billed: BilledOrder) -> Books {
  if ours.order is none { return ours.books }
  Books { ..ours.books, orders: ours.books.orders + [Frozen.of(billed)] }
}

pub data Standing {
  // There's one for each household.
  balances: List<Money>,
  invoices: Money,
  surplus: Money,
  payments: Money,
  refunds: Money,
  written_off: Money,
}

// This is negative if the club is ahead.
pub fn Standing.out_of_pocket(self) -> Money { @invoices + @refunds - @payments }

pub fn Standing.owed(self) -> Money { @balances.sum(it => max(it, 0)) }

pub fn Standing.in_credit(self) -> Money { @balances.sum(it => max(-it, 0)) }

pub fn standing_of(ours: Club, counted: Books) -> Standing {
  Standing {
    balances: ours.households.map(it => counted.balance_of(it.id)),
    invoices: counted.orders.sum(it => it.invoice()),
    surplus: counted.orders.sum(it => it.surplus.total),
    payments: total_of(counted, :payment),
    refunds: total_of(counted, :refund),
    written_off: total_of(counted, :write_off),
  }
}

fn total_of(counted: Books, kind: EntryKind) -> Money {
  counted.entries.sum(it => if it.kind == kind and not it.is_void { it.amount } else { 0 })
}
