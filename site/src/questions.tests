// A question can stay open while another tab carries on.
import test_tabs { BrowserTab, css, open_tab }
import ./driver { accounts, click_all, enter, notices, open_club, read }
import ./rules/helpers { odd_cents_club }

with test_tabs

fn says_why_nothing_was_done(tab: BrowserTab) -> Bool {
  notices(tab).map(it => it.starts_with("Nothing was done, since the club")) == [true]
}

fn place_the_next_order_elsewhere() {
  other = open_tab("/")
  click_all(other, ["Start the next order", "Start", "Ada"])
  enter(other, "Wants: Oil", "3")
  enter(other, "At least: Oil", "1")
  click_all(other, ["Order", "Mark as placed", "Delivery"])
  enter(other, "Arrived: Oil", "2")
}

test "Reopen doesn't clear an order that another tab has placed since it was asked" {
  set_time_limit(120s)
  tab = open_club(odd_cents_club())
  click_all(tab, ["Order", "Reopen the order"])
  place_the_next_order_elsewhere()
  tab.click("Reopen")
  expect tab.is_visible("This order has been placed.") and says_why_nothing_was_done(tab)
  expect accounts(tab)[1] == "Ada: $51.67 owing"
  click_all(tab, ["Order", "Reopen the order", "Reopen"])
  expect tab.is_visible("Mark as placed") and accounts(tab)[1] == "Ada: $24.67 owing"
}

test "Start doesn't finish an order that another tab has placed since it was asked" {
  set_time_limit(120s)
  tab = open_club(odd_cents_club())
  tab.click("Start the next order")
  place_the_next_order_elsewhere()
  click_all(tab, ["Start", "Accounts"])
  expect read(tab, ".finished tbody button") == ["Order 1"] and says_why_nothing_was_done(tab)
  tab.click("Delivery")
  enter(tab, "Arrived: Oil", "3")
  expect accounts(tab)[1] == "Ada: $61.67 owing"
}
