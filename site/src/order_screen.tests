import test_tabs { open_tab }
import ./driver { enter, notices, open_small_club, read, reopen_order, table_rows }
import ./rules/helpers { jan_5, oil, rice }

with test_tabs

test "the order lists its cases and what they cost, and can be copied" {
  tab = open_small_club(then: [:allow_surplus(oil, 2)])
  tab.click("Order")
  expect table_rows(tab)
    == ["Rice | 1 | 10 kg | $25.00 | $25.00", "Oil | 2 | 6 bottles | $50.00 | $100.00"]
  enter(tab, "Quoted freight", "12.5")
  expect read(tab, "dt")[0] == "3 cases" and read(tab, "dd") == ["$125.00", "", "$137.50"]
  tab.click("Copy the order")
  expect tab.copied()
    == "Order from Our buying club\nRice: 1 case of 10 kg\nOil: 2 cases of 6 bottles"
}

test "the cases are fixed until the order is reopened" {
  tab = open_small_club()
  tab.click("Order")
  tab.click("Mark as placed")
  expect tab.is_visible("This order has been placed.")
  tab.click("Cases")
  tab.click("Cy")
  enter(tab, "Wants: Rice", "12")
  tab.click("Order")
  expect read(tab, "td strong") == ["1", "1"]
  reopen_order(tab)
  expect read(tab, "td strong") == ["2", "1"]
}

test "an empty order can't be placed" {
  tab = open_small_club(then: [:remove_product(rice), :remove_product(oil)])
  tab.click("Order")
  expect tab.is_visible("No case is full yet.") and not tab.is_visible("Mark as placed")
}

test "the order stays as it was sent, whatever is delivered" {
  tab = open_small_club(then: [
    :place_order(jan_5),
    :set_arrived(rice, 8),
    :reprice(rice, 40.00),
    :set_freight(20.00),
  ])
  tab.click("Order")
  expect table_rows(tab)[0] == "Rice | 1 | 10 kg | $25.00 | $25.00"
  expect read(tab, ".total dd") == ["$85.00"] and tab.is_disabled("Quoted freight")
}

test "a quote that's half typed when another tab places the order is reported, and isn't billed" {
  first = open_small_club()
  first.click("Order")
  first.type("Quoted freight", "1")
  open_tab("/?step=order").click("Mark as placed")
  expect notices(first) == ["Quoted freight wasn't saved as “1”."]
  first.click("Delivery")
  expect first.value("Freight and fees") == "10.00"
}
