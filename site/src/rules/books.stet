// What the club keeps from one order to the next.
import time { Date }
import ./billing { BilledOrder, adds_up, cents_billed }
import ./club { Household }
import ./money { Money }

pub type EntryAmount = Money where 0 < it <= 1_000_000

pub table EntryKind | label: Str {
  payment           | "Payment"
  refund            | "Refund"
  write_off         | "Write-off"
}

pub data AccountEntry {
  household: Int,
  kind: EntryKind,
  amount: EntryAmount,
  date: Date,
  note: Text = "",
  is_void: Bool = false,
}

// Each list has its oldest first.
pub data Books {
  // These are the finished orders. Undo's copies of the club share them.
  orders: List<Frozen<BilledOrder>> = [],
  entries: List<AccountEntry> = [],
  // The households that have been removed, whose statements can still be read.
  former: List<Household> = [],
}

// The entry's amount, if it's of this kind and counts.
pub spec fn cents_as(kind: EntryKind, entry: AccountEntry) -> Int {
  if entry.kind == kind and not entry.is_void { entry.amount.units } else { 0 }
}

pub spec fn cents_added(entry: AccountEntry) -> Int {
  cents_as(:refund, entry) - cents_as(:payment, entry) - cents_as(:write_off, entry)
}

// What the household's entries of one kind come to.
pub spec fn cents_entered(kept: Books, id: Int, kind: EntryKind) -> Int {
  kept.entries.sum(it => if it.household == id { cents_as(kind, it) } else { 0 })
}

// A household's bills and refunds, less its payments and write-offs.
pub spec fn balance_cents(kept: Books, id: Int) -> Int {
  kept.orders.sum(it => cents_billed(it.value, id))
    + kept.entries.sum(it => if it.household == id { cents_added(it) } else { 0 })
}

pub spec fn has_account(kept: Books, members: [Household], id: Int) -> Bool {
  members.any(it => it.id == id) or kept.former.any(it => it.id == id)
}

// Every order adds up, every bill and entry is in an account, and those that are closed are
// settled.
pub spec fn are_in_order(kept: Books, members: [Household]) -> Bool {
  (every order in kept.orders {
    adds_up(order.value)
      and every payer in order.households { has_account(kept, members, payer.id) }
  })
    and (every entry in kept.entries { has_account(kept, members, entry.household) })
    and every household in kept.former { balance_cents(kept, household.id) == 0 }
}

pub fn AccountEntry.amount_as(self, kind: EntryKind) -> Money {
  claim result.units == cents_as(kind, self)

  if @kind == kind and not @is_void { @amount } else { 0 }
}

// What the entry adds to its household's balance.
pub fn AccountEntry.effect(self) -> Money {
  claim result.units == cents_added(self)

  if @is_void { 0 } else if @kind == :refund { @amount } else { -@amount }
}

pub fn Books.is_empty(self) -> Bool { @orders.is_empty() and @entries.is_empty() }

// What the household owes, which is negative if it's in credit.
pub fn Books.balance_of(self, id: Int) -> Money {
  claim result.units == balance_cents(self, id)

  @orders.sum(it => it.billed_to(id))
    + @entries.sum(it => if it.household == id { it.effect() } else { 0 })
}

pub fn Books.total_entered(self, id: Int, kind: EntryKind) -> Money {
  claim result.units == cents_entered(self, id, kind)

  @entries.sum(it => if it.household == id { it.amount_as(kind) } else { 0 })
}

// `members` are the households that are still in the club.
pub fn Books.is_damaged(self, members: [Household]) -> Bool {
  claim result == not are_in_order(self, members)

  known = Set.of((members + @former).map(it => it.id))
  @orders.any(it => it.is_damaged() or it.households.any(payer => not known.has(payer.id)))
    or @entries.any(it => not known.has(it.household))
    or @former.any(it => @balance_of(it.id) != 0)
}
