import test_tabs { BrowserTab, css }
import ./driver { click_all, enter, open_club, open_small_club, read }
import ./rules/helpers { jan_5, odd_cents_club, oil, two_bills_club, undated }
import ./rules/rounding { RoundingStep }

with test_tabs

fn finish(tab: BrowserTab) { click_all(tab, ["Cases", "Start the next order", "Start"]) }

test "a finished order shows and copies its bills just as Bills did" {
  tab = open_small_club(then: [
    :place_order(jan_5),
    :set_arrived(oil, 5),
    :reprice(oil, 61.99),
    :set_freight(15.00),
    :set_paper_total(some(92.00)),
  ])
  click_all(tab, ["Bills", "Copy the bill for Ada"])
  (shown, copied) = (read(tab, ".balance, .receipt"), tab.copied())
  finish(tab)
  tab.click("Club")
  enter(tab, "Club name", "Elm Street")
  tab.click("Accounts")
  expect read(tab, ".finished td, .finished tbody th")
    == ["Order 1", "Jan 5, 2027", "$12.35", "$91.66"]
  click_all(tab, ["Order 1", "Copy the bill for Ada"])
  tab.reload()
  expect shown.size == 5 and read(tab, ".balance, .receipt") == shown and tab.copied() == copied
  expect read(tab, ".invoice dt")[1] == "Oil, 5 bottles at $61.99 for a case of 6"
  expect read(tab, ".invoice dd") == ["$25.00", "$51.66", "$15.00", "$91.66", "$92.00"]
}

test "an address for an order or a household that isn't there shows all the accounts" {
  tab = open_club(two_bills_club(then: [:start_next_order]))
  missing = each("order=0", "order=2", "order=-9223372036854775808", "household=3", "household=x")
  tab.visit("/?step=accounts&{missing}")
  expect read(tab, "h2") == ["Accounts"]
}

test "finishing an order that has no date says so first" {
  is_dated = each(true, false)
  tab = open_club(if is_dated { two_bills_club() } else { undated(two_bills_club()) })
  tab.click("Start the next order")
  expect tab.has_text(css("dialog"), "The order has no date") != is_dated
}

test "what the club pays for rounding isn't listed as just surplus" {
  (step, heading, cost) = each<(RoundingStep, Text, Text)>(
    (:whole, "Surplus and rounding", "$0.90"),
    (:one_cent, "Surplus", "$0.00"),
  )
  tab = open_club(odd_cents_club(then: [:set_freight(7.90), :set_rounding_step(step)]))
  finish(tab)
  tab.click("Accounts")
  expect read(tab, ".finished thead th") == ["Number", "Date", heading, "Invoice"]
  expect read(tab, ".finished tbody tr > *") == ["Order 1", "Jan 5, 2027", cost, "$37.90"]
}
