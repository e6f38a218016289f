// A household's bills and entries by date, with a running balance.
import time { Date }
import ./books { Books }
import ./money { Money }

// `position` is in the books' entries if this `is_entry`, and otherwise in their orders. `amount`
// is what it adds to the balance.
pub data Posting { date: Date?, is_entry: Bool, position: Size, amount: Money }

pub data StatementLine { posting: Posting, balance: Money }

pub fn statement_of(counted: Books, id: Int) -> List<StatementLine> {
  var lines = List<StatementLine>(), balance = Money.units(0)
  for posting in postings_of(counted, id).sorted_by(it => it.place()) {
    balance += posting.amount
    lines.push(StatementLine { posting, balance })
  }

  lines
}

// What's undated comes first. On one date, bills come before entries, and each goes oldest first.
fn Posting.place(self) -> (Bool, Int, Bool, Int) {
  (@date is not none, @date?.day_number() else 0, @is_entry, @position)
}

fn postings_of(counted: Books, id: Int) -> List<Posting> {
  var postings = List<Posting>()
  for position, order in counted.orders {
    if not order.has_bill_for(id) { continue }
    postings.push(Posting {
      date: order.date,
      is_entry: false,
      position,
      amount: order.billed_to(id),
    })
  }

  for position, entry in counted.entries {
    if entry.household != id { continue }
    postings.push(Posting { date: entry.date, is_entry: true, position, amount: entry.effect() })
  }

  postings
}
