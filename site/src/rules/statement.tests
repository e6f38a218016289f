import ./accounts { books_now, standing_of }
import ./allocation { allocate_club }
import ./books { AccountEntry, EntryKind }
import ./changes { Change, apply }
import ./club { Club }
import ./helpers { Small, between, jan_5, only_oil, two_bills_club }
import ./rounding { RoundingStep }

// Ada and Ben, and then the first newcomer.
const ids = [1, 2, 4]

type Who = Int where 0 <= it <= 2
type Day = Int where 0 <= it <= 2

type Deed =
  | enter(who: Who, kind: EntryKind, size: Small, day: Day)
  | settle(who: Who, day: Day)
  | void(position: Small)
  | deliver(Small)
  | order_again(Day)
  | round_to(RoundingStep)
  | reopen
  | remove(Who)
  | add

// A slow and obvious model has one list of these for the bills, and one for the entries.
data Mark { id: Int, day: Int, cents: Int }

fn on(day: Int) -> Date { jan_5.plus_days(day) else panic("that's a date") }

fn placed_bills(ours: Club) -> List<Mark> {
  date = ours.order?.date else return []
  bills = allocate_club(ours).households
  List.filled_by(ours.households.size, h => Mark {
    id: ours.households[h].id,
    day: date.day - jan_5.day,
    cents: bills[h].total.units,
  })
}

fn owed(marks: [Mark], id: Int) -> Int { marks.filter(it => it.id == id).sum(it => it.cents) }

// `cash` is like the list of entries, but a write-off counts for nothing in it.
fn refundable(marks: [Mark], cash: [Mark], id: Int) -> Int {
  min(-owed(marks, id), -owed(cash, id))
}

fn goes_through(edit ours: Club, change: Change) -> Bool {
  apply(edit ours, change) catch _ { return false }
  true
}

test "refusals, balances and statements match a plain model" (deeds: List<Deed>) {
  // At 6.00 the entries can meet a balance exactly, and at 7.43 there are odd cents to round.
  var ours = two_bills_club(then: [:set_freight(each(6.00, 7.43))])
  var finished = List<Mark>()
  var entries = List<Mark>()
  var cash = List<Mark>()
  for deed in deeds {
    members = ours.households.map(it => it.id)
    marks = finished + placed_bills(ours) + entries
    match deed {
      :enter(who, kind, size, day) => {
        (id, cents) = (ids[who], 600 * size + 600)
        limit = if kind == :refund { refundable(marks, cash, id) } else { owed(marks, id) }
        is_allowed = members.has(id) and (kind == :payment or cents <= limit)
        entry = AccountEntry { household: id, kind, amount: Money.units(cents), date: on(day) }
        expect goes_through(edit ours, :record(entry)) == is_allowed
        if is_allowed {
          mark = Mark { id, day, cents: if kind == :refund { cents } else { -cents } }
          entries.push(mark)
          cash.push(if kind == :write_off { Mark { ..mark, cents: 0 } } else { mark })
        }
      }
      :settle(who, day) => {
        (id, cents) = (ids[who], owed(marks, ids[who]))
        is_allowed = cents > 0 or 0 < -cents <= refundable(marks, cash, id)
        expect goes_through(edit ours, :settle_up(id, Money.units(cents), on(day))) == is_allowed
        if is_allowed {
          entries.push(Mark { id, day, cents: -cents })
          cash.push(Mark { id, day, cents: -cents })
        }
      }
      :void(position) => {
        seen = copy ours.books.entries.get(position) else continue
        expect goes_through(edit ours, :void_entry(position, seen)) == members.has(seen.household)
        if members.has(seen.household) { (entries[position].cents, cash[position].cents) = (0, 0) }
      }
      :deliver(units) => _ = goes_through(edit ours, :set_arrived(only_oil, units))
      :order_again(day) => {
        finished += placed_bills(ours)
        _ = goes_through(edit ours, :start_next_order)
        for id in members { apply(edit ours, :set_ask(id, only_oil, between(1, 2, 3))) }
        apply(edit ours, :place_order(on(day)))
      }
      :round_to(step) => apply(edit ours, :set_rounding_step(step))
      :reopen => apply(edit ours, :reopen_order)
      :remove(who) => {
        is_allowed = members.has(ids[who]) and owed(finished + entries, ids[who]) == 0
        expect goes_through(edit ours, :remove_household(ids[who])) == is_allowed
      }
      :add => _ = goes_through(edit ours, :add_household("Cy"))
    }

    expect_to_match(ours, finished + placed_bills(ours) + entries)
  }
}

fn expect_to_match(ours: Club, marks: [Mark]) {
  counted = books_now(ours)
  expect standing_of(ours, counted).balances.map(it => it.units)
    == ours.households.map(it => owed(marks, it.id))
  for id in ids {
    var expected = List<(Date?, Int)>(), balance = 0
    for day in 0..=2 {
      for mark in marks {
        if (mark.id, mark.day) != (id, day) or mark.cents == 0 { continue }
        balance += mark.cents
        expected.push((on(day), balance))
      }
    }

    lines = statement_of(counted, id).filter(it => it.posting.amount != 0)
    expect lines.map(it => (it.posting.date, it.balance.units)) == expected
  }
}
