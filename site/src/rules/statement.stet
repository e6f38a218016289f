// A household's bills and entries by date, with a running balance.
import time { Date }
import ./accounts { CountedBooks, counted_cents }
import ./money { Money }

// The positions are in the books' orders and entries.
pub type Source = finished_order(position: Size) | placed_order | entry(position: Size)

// `amount` is what it adds to the balance.
pub data Posting { date: Date?, source: Source, amount: Money }

pub data StatementLine { posting: Posting, balance: Money }

pub fn statement_of(counted: CountedBooks, id: Int) -> List<StatementLine> {
  claim is_permutation(result.map(it => it.posting), postings_of(counted, id))
  claim every i in 1..result.size { result[i - 1].posting.place() <= result[i].posting.place() }

  // Each balance is the one before and the line's amount, and the last is the household's.
  claim every i, line in result {
    line.balance.units
      == (if i == 0 { 0 } else { result[i - 1].balance.units }) + line.posting.amount.units
  }

  claim (result.last()?.balance.units else 0) == counted_cents(counted, id)

  var lines = List<StatementLine>(), balance = Money.units(0)
  postings = postings_of(counted, id).sorted_by(it => it.place())
  for at, posting in postings {
    invariant identical(lines.map(it => it.posting)[..], postings[..at])
    invariant balance.units == postings[..at].sum(it => it.amount.units)

    balance += posting.amount
    lines.push(StatementLine { posting, balance })
  }

  lines
}

// What's undated comes first. On one date, bills come before entries, and each goes oldest first.
fn Posting.place(self) -> (Bool, Int, Int, Int) {
  (is_dated, day) = (@date is not none, @date?.day_number() else 0)
  match @source {
    :finished_order(position) => (is_dated, day, 0, position)
    :placed_order => (is_dated, day, 1, 0)
    :entry(position) => (is_dated, day, 2, position)
  }
}

fn postings_of(counted: CountedBooks, id: Int) -> List<Posting> {
  claim result.sum(it => it.amount.units) == counted_cents(counted, id)

  // None of the household's entries is missing, even if it's void.
  claim every position, entry in counted.kept.entries {
    if entry.household == id { result.any(it => it.source == :entry(position)) }
  }

  var postings = List<Posting>()
  for position, order in counted.kept.orders {
    if not order.has_bill_for(id) { continue }
    postings.push(Posting {
      date: order.date,
      source: :finished_order(position),
      amount: order.billed_to(id),
    })
  }

  if counted.placed is some(order) and order.has_bill_for(id) {
    postings.push(Posting { date: order.date, source: :placed_order, amount: order.billed_to(id) })
  }

  for position, entry in counted.kept.entries {
    if entry.household != id { continue }
    postings.push(Posting { date: entry.date, source: :entry(position), amount: entry.effect() })
  }

  postings
}
