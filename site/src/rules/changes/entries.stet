// Recording and voiding payments, refunds and write-offs.
part of changes

spec fn keeps_entry_rules(before: Club, after: Club, change: Change, is_made: Bool) -> Bool {
  past_is_kept = keeps_the_past(before.books, after.books, change)

  // No entry appears unasked.
  no_entry_is_unasked = if change is not :record(_) | :settle_up(_, _, _) {
    after.books.entries.size == before.books.entries.size
  }

  // However a refund is recorded, it doesn't give a household back more than it has paid.
  refunds_were_paid = every id: Int {
    refunded = cents_entered(after.books, id, :refund)
    refunded <= cents_entered(before.books, id, :refund)
      or refunded <= cents_entered(after.books, id, :payment)
  }

  records_within_limits = if change is :record(entry) {
    (is_made == (is_member(before, entry.household) and is_within_limits(before, entry)))
      and if is_made {
        identical(after.books.entries, before.books.entries + [entry])
      }
  }

  // Settling up is one payment or refund, of just the balance, which was the one that was seen.
  settles_what_was_seen = if is_made and change is :settle_up(id, seen_balance, date) {
    after.books.entries.size == before.books.entries.size + 1
      and after.books.entries.last() is some(entry)
      and (entry.household, entry.date) == (id, date)
      and entry.kind != :write_off
      and cents_added(entry) == -seen_balance.units
      and seen_balance.units == counted_cents(books_now(before), id)
  }

  voids_what_was_seen = if change is :void_entry(position, seen) {
    is_made == (is_member(before, seen.household) and before.books.entries.get(position) == seen)
      and if is_made { after.books.entries[position].is_void }
  }

  // The account of a household that has left doesn't change.
  closed_accounts_stay = every i, entry in after.books.entries {
    is_member(before, entry.household) or before.books.entries.get(i) == entry
  }

  past_is_kept
    and no_entry_is_unasked
    and refunds_were_paid
    and records_within_limits
    and settles_what_was_seen
    and voids_what_was_seen
    and closed_accounts_stay
}

// Every finished order is still there as it was, and so is every entry, though it may be voided.
spec fn keeps_the_past(was: Books, now: Books, change: Change) -> Bool {
  now.orders.size >= was.orders.size
    and now.entries.size >= was.entries.size
    and (every i, order in was.orders { identical(now.orders[i], order) })
    and every i, entry in was.entries {
      identical(now.entries[i], entry)
        or (change == :void_entry(i, entry)
          and identical(now.entries[i], AccountEntry { ..entry, is_void: true }))
    }
}

spec fn is_within_limits(ours: Club, entry: AccountEntry) -> Bool {
  (id, cents) = (entry.household, entry.amount.units)
  match entry.kind {
    :payment => true
    :refund => cents <= -counted_cents(books_now(ours), id)
      and cents <= cents_entered(ours.books, id, :payment) - cents_entered(ours.books, id, :refund)
    :write_off => cents <= counted_cents(books_now(ours), id)
  }
}

// Every entry is recorded here. A balance is slow to work out, so a payment does without it, and a
// caller that has it already passes it in.
fn record(edit to: Club, entry: AccountEntry, known_balance: Money? = none) {
  id = entry.household
  _ = household_at(to, id)
  if entry.kind != :payment {
    balance = known_balance else books_now(to).balance_of(id)
    if limit_passed(to.books, id, entry.kind, entry.amount, balance) is some(limit) { fail limit }
  }

  to.books.entries.push(entry)
}

fn limit_passed(kept: Books, id: Int, kind: EntryKind, amount: Money, balance: Money) -> Refusal? {
  match kind {
    :refund if amount > -balance => :over_credit
    // A credit can come from a write-off, which isn't money that the club has to give back.
    :refund if amount > kept.total_entered(id, :payment) - kept.total_entered(id, :refund) =>
      :over_paid
    :write_off if amount > balance => :over_debt
    else => none
  }
}

// Money changes hands for the balance that was on the screen, so no other is settled.
fn settle_up(edit to: Club, id: Int, seen_balance: Money, date: Date) {
  _ = household_at(to, id)
  balance = books_now(to).balance_of(id)
  if balance != seen_balance or balance == 0 { fail Refusal.account_changed }
  kind = if balance > 0 { EntryKind.payment } else { :refund }
  amount = EntryAmount.of(balance.abs()) else {
    // Recording it in parts is only good advice if the whole of it is within the limits.
    fail limit_passed(to.books, id, kind, balance.abs(), balance) else Refusal.too_large
  }

  record(edit to, AccountEntry { household: id, kind, amount, date }, known_balance: balance)
}

// Another tab's Undo can put a different entry in the same position.
fn void_entry(edit to: Club, position: Int, seen: AccountEntry) {
  _ = household_at(to, seen.household)
  if to.books.entries.get(position) != seen { fail Refusal.account_changed }
  to.books.entries[position].is_void = true
}
