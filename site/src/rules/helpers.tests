import time { Date }
import ./ask { Amount, Ask, StatedAsk }
import ./billing { BilledOrder }
import ./books { AccountEntry, EntryAmount, EntryKind }
import ./cases { CaseSize }
import ./changes { Change, apply }
import ./club { Club, Listing, Name, Units, empty_club }
import ./money { Money }

pub const jan_5 = Date { year: 2027, month: 1, day: 5 }

pub type Small = Int where 0 <= it <= 6

// Generated asks are made from these, so that their ranges are narrow enough to clash.
pub data Sketch { least: Small, below: Small, above: Small }

pub fn between(least: Amount, want: Amount, most: Amount) -> Ask {
  StatedAsk { least, want, most }.to_ask()
}

pub fn exactly(amount: Amount) -> Ask { between(amount, amount, amount) }

// A least of 0 makes this an offer to help, or no ask at all.
pub fn Sketch.to_ask(self) -> Ask {
  if @least == 0 { return between(0, 0, @above / 2) }
  want = @least + @below / 3
  between(@least, want, want + @above / 3)
}

// A slow and obvious model. It tries every group of households, and returns how many are in the
// largest that can take just `total` units between them.
pub fn largest_group(asks: [Ask], total: Int) -> Int? {
  var sizes = List<Int>()
  for members in 0..(1 << asks.size) {
    var least = 0, most = 0, size = 0
    for i, ask in asks {
      if ((members >> i) & 1) == 0 { continue }
      (least, most, size) = (least + ask.least, most + ask.most, size + 1)
    }

    if least <= total <= most { sizes.push(size) }
  }

  sizes.max()
}

// A slow and obvious model of who is served. It tries every group of the households that want some,
// with the offers to help, and ranks them by the units handed out, then by size, then by the list.
pub fn winning_group(asks: [Ask], units: Int) -> List<Bool> {
  var best = (0, 0, List.filled(asks.size, false))
  for members in 0..(1 << asks.size) {
    group = List.filled_by(asks.size, i => asks[i].want > 0 and ((members >> i) & 1) == 1)
    var least = 0, most = 0
    for i, ask in asks {
      if group[i] { least += ask.least }
      if group[i] or ask.want == 0 { most += ask.most }
    }

    rank = (min(most, units), Int(group.count(it => it)), group)
    if least <= units and rank > best { best = rank }
  }

  best.2
}

pub type Sketches = List<Sketch> where it.size <= 7

// The ids in `small_club`.
pub const ada = 1
pub const ben = 2
pub const cy = 3
pub const rice = 4
pub const oil = 5

pub const oil_listing = Listing { name: "Oil", unit: :bottle, case_size: 6, case_price: 50.00 }

// One case of rice is shared 5, 3 and 2. One case of oil is shared 4 and 2, and Cy is left out.
pub fn small_club(then: [Change] = []) -> Club {
  setup: List<Change> = [
    :add_household("Ada"),
    :add_household("Ben"),
    :add_household("Cy"),
    :add_product(Listing { name: "Rice", unit: :kg, case_size: 10, case_price: 25.00 }),
    :add_product(oil_listing),
    :set_freight(10.00),
    :set_ask(ada, rice, between(3, 4, 6)),
    :set_ask(ben, rice, between(2, 3, 4)),
    :set_ask(cy, rice, exactly(2)),
    :set_ask(ada, oil, exactly(4)),
    :set_ask(ben, oil, between(2, 2, 3)),
    :set_ask(cy, oil, exactly(3)),
  ]

  club_after(setup + then)
}

// For `small_club`. A bottle of oil is missing, and the oil and the freight both cost more.
pub const short_delivery: List<Change> = [
  :place_order(jan_5),
  :set_arrived(oil, 5),
  :reprice(oil, 60.00),
  :set_freight(15.00),
]

// A club that only buys oil, at 10.00 a bottle and 8.00 of freight. Its order is placed if it's
// told how many bottles `arrived`.
pub fn oil_club(list: [(Name, Ask)], case_size: CaseSize, arrived: Units? = none) -> Club {
  case_price = Money.units(1000 * case_size)
  var steps: List<Change> = [
    :add_product(Listing { name: "Oil", unit: :bottle, case_size, case_price }),
    :set_freight(8.00),
  ]

  oil_id = empty_club.next_id
  for i, (name, asked) in list {
    steps.push(:add_household(name))
    steps.push(:set_ask(oil_id + 1 + i, oil_id, asked))
  }

  if arrived is some(units) {
    steps.push(:place_order(jan_5))
    steps.push(:set_arrived(oil_id, units))
  }

  club_after(steps)
}

// Ada and Ben each want 2 bottles and would take 1. One case of 3 has been ordered, at 30.00 and
// 6.00 of freight, so Ada gets 2 for 24.00 and Ben gets 1 for 12.00.
pub fn two_bills_club(then: [Change] = []) -> Club {
  setup: List<Change> = [
    :add_household("Ada"),
    :add_household("Ben"),
    :add_product(Listing { name: "Oil", unit: :bottle, case_size: 3, case_price: 30.00 }),
    :set_freight(6.00),
    :set_ask(ada, only_oil, between(1, 2, 2)),
    :set_ask(ben, only_oil, between(1, 2, 2)),
    :place_order(jan_5),
  ]

  club_after(setup + then)
}

// The same with 7.00 of freight, so Ada's bill is 24.67 and Ben's is 12.33.
pub fn odd_cents_club(then: [Change] = []) -> Club {
  setup: List<Change> = [:reopen_order, :set_freight(7.00), :place_order(jan_5)]
  two_bills_club(then: setup + then)
}

// The product in `two_bills_club`.
pub const only_oil = 3

pub fn entry(household: Int, kind: EntryKind, amount: EntryAmount) -> AccountEntry {
  AccountEntry { household, kind, amount, date: jan_5 }
}

pub fn pays(household: Int, amount: EntryAmount) -> Change {
  :record(entry(household, :payment, amount))
}

// Every household wants `want` kg of every product, at $1.25 a kilogram, in each of 120 monthly
// orders, and pays each bill. The orders are all alike, so only the first is worked out.
// What they want between them has to come to whole cases of 12.
pub fn ten_year_club(household_count: Int, product_count: Int, want: Amount) -> Club {
  if household_count * want % 12 != 0 {
    panic("households times what each wants has to fill cases of 12, or some have no bill to pay")
  }

  var steps: List<Change> = [:set_freight(60.00)]
  for h in 1..=household_count { steps.push(:add_household("Household {h}")) }
  for p in 1..=product_count {
    steps.push(:add_product(Listing {
      name: "Product {p}",
      unit: :kg,
      case_size: 12,
      case_price: 15.00,
    }))

    for h in 1..=household_count { steps.push(:set_ask(h, household_count + p, exactly(want))) }
  }

  var ours = club_after(steps + [:place_order(jan_5), :start_next_order])
  first = ours.books.orders.pop() else panic("one is finished")
  for month in -120..0 {
    date = jan_5.plus_months(month) else panic("that's a date")
    ours.books.orders.push(Frozen.of(BilledOrder { ..first.value, date }))
    for payer in first.households {
      ours.books.entries.push(AccountEntry { ..entry(payer.id, :payment, payer.bill.total), date })
    }
  }

  ours
}

// The club as it would be if its order had been placed before the page kept dates.
pub fn undated(take ours: Club) -> Club {
  if edit ours.order is some(order) { order.date = none }
  ours
}

fn club_after(steps: [Change]) -> Club {
  var made = empty_club
  for change in steps {
    apply(edit made, change) catch e { panic("{e.message}") }
  }

  made
}
