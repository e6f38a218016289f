// What the club keeps from one order to the next.
import time { Date }
import ./billing { BilledOrder }
import ./club { Household }
import ./money { Money }

pub type EntryAmount = Money where 0 < it <= 1_000_000

pub table EntryKind | label: Str {
  payment           | "Payment"
  refund            | "Refund"
  write_off         | "Write-off"
}

pub data AccountEntry {
  household: Int,
  kind: EntryKind,
  amount: EntryAmount,
  date: Date,
  note: Text = "",
  is_void: Bool = false,
}

// Each list has its oldest first.
pub data Books {
  // A club keeps just its finished orders here, and Undo's copies of it share them.
  orders: List<Frozen<BilledOrder>> = [],
  entries: List<AccountEntry> = [],
  // The households that have been removed, whose statements can still be read.
  former: List<Household> = [],
}

// What the entry adds to its household's balance.
pub fn AccountEntry.effect(self) -> Money {
  if @is_void { 0 } else if @kind == :refund { @amount } else { -@amount }
}

pub fn Books.is_empty(self) -> Bool { @orders.is_empty() and @entries.is_empty() }

// What the household owes, which is negative if it's in credit.
pub fn Books.balance_of(self, id: Int) -> Money {
  @orders.sum(it => it.billed_to(id))
    + @entries.sum(it => if it.household == id { it.effect() } else { 0 })
}

// `members` are the households that are still in the club.
pub fn Books.is_damaged(self, members: [Household]) -> Bool {
  known = Set.of((members + @former).map(it => it.id))
  @orders.any(it => it.is_damaged() or it.households.any(payer => not known.has(payer.id)))
    or @entries.any(it => not known.has(it.household))
    or @former.any(it => @balance_of(it.id) != 0)
}
