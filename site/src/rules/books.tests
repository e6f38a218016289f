import json
import ./accounts { books_now, standing_of }
import ./billing { BilledLine }
import ./changes { Change, Refusal, apply }
import ./club { Listing }
import ./club_reader { read_club }
import ./helpers {
  ada, jan_5, oil_listing, only_oil, rice, short_delivery, small_club, ten_year_club,
  two_bills_club,
}

const finished_short: List<Change> = short_delivery + [:start_next_order]

test "starting the next order keeps this one's bills, surplus and invoice" {
  [order] = small_club(then: finished_short).books.orders else panic("one order is finished")
  expect order.households.map(it => "{it.name} {it.bill.total}")
    == ["Ada 63.00", "Ben 9.00", "Cy 6.00"]
  expect (order.date, order.surplus.total, order.invoice()) == (some(jan_5), 12.00, 90.00)
  expect order.lines[1].units == [4, 0, 0, 1] and order.lines[1].costs() == [40.00, 0, 0, 10.00]
}

test "a finished order outlasts changes to its names and products" {
  later: List<Change> = [:rename_club("Elm"), :rename_household(ada, "Al"), :remove_product(rice)]
  expect small_club(then: finished_short + later).books == small_club(then: finished_short).books
}

test "a product that nobody wanted takes no room in a finished order" {
  unwanted = Change.add_product(Listing { ..oil_listing, name: "Salt" })
  expect small_club(then: [unwanted] + finished_short).books
    == small_club(then: finished_short).books
}

test "the currency is fixed by a finished order, and not by a placed one" {
  var ours = two_bills_club()
  for change in [Change.set_currency(:eur), :start_next_order] { apply(edit ours, change) }
  expect apply(edit ours, :set_currency(:usd)) fails Refusal.currency_fixed
}

test "a file whose finished order doesn't add up is refused" {
  saved = json.encode(small_club(then: finished_short))
  expect read_club(saved) == small_club(then: finished_short)
  (good, bad) = each(
    (`"total":63.00`, `"total":63.01`),
    (`"total":63.00`, `"total":92233720368547758.07`),
    (`"goods":52.50`, `"goods":51.50`),
    (`"goods":52.50`, `"goods":53.50`),
    (`"goods":52.50,"freight":10.50`, `"goods":-1.00,"freight":64.00`),
    (`"goods":10.00`, `"goods":-92233720368547758.07`),
    (`10.00,"freight":2.00`, `92233720368547758.07,"freight":92233720368547758.07`),
    (`"arrived":5`, `"arrived":6`),
    (`[4,0,0,1]`, `[4,0,1]`),
    (`"wanted":[4,2,3]`, `"wanted":[4,2]`),
    (`"id":2,"name":"Ben","color":1,"bill"`, `"id":1,"name":"Ben","color":1,"bill"`),
  )
  expect read_club(saved.replace(good, bad)) is none
}

test "a finished order reads back with the most rounding that there can be" {
  ours = two_bills_club(then: [
    :set_arrived(only_oil, 1),
    :set_freight(0.99),
    :set_rounding_step(:whole),
    :start_next_order,
  ])
  order = ours.books.orders[0]
  expect order.households.map(it => it.bill.rounding()) + [order.surplus.rounding()]
    == [-0.99, 0, 0.99]
  expect read_club(json.encode(ours)) == ours
}

test "ten years of the largest club fit in the five million characters that a browser keeps" {
  set_time_limit(240s)
  saved = json.encode(ten_year_club(60, 40, 999))
  expect saved.size < 5_000_000 and read_club(saved) is not none
}

test "ten years of the dearest orders are added up without overflowing" {
  var ours = two_bills_club(then: [:set_arrived(only_oil, 99_999), :reprice(only_oil, 1_000_000)])
  apply(edit ours, :start_next_order)
  ours.books.orders = List.filled(120, ours.books.orders[0])
  expect not ours.is_damaged()
  expect standing_of(ours, books_now(ours)).out_of_pocket() == 3_999_960_000_720.00
}

// Changing how a cost is split would move a cent on the bills of orders that are already finished.
test "a finished order's odd cents stay with the items that had them" {
  line = BilledLine {
    listing: oil_listing,
    case_price: 50.00,
    arrived: 6,
    wanted: [2, 2, 2],
    units: [2, 2, 2, 0],
  }

  expect line.costs() == [16.67, 16.67, 16.66, 0]
}
