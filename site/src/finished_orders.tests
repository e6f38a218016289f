import test_tabs { BrowserTab, css }
import ./driver {
  accounts, click_all, enter, open_club, open_copy_on_a_phone, open_small_club, open_statement,
  read, reopen_order, slip, start_next_order, table_rows,
}
import ./rules/changes { Change }
import ./rules/club { Units }
import ./rules/helpers {
  ada, ben, exactly, jan_5, odd_cents_club, oil, only_oil, two_bills_club, undated,
}
import ./rules/money { Price }
import ./rules/rounding { RoundingStep }

with test_tabs

test "a finished order shows and copies its bills just as Bills did" {
  tab = open_small_club(then: [
    :place_order(jan_5),
    :set_arrived(oil, 5),
    :reprice(oil, 61.99),
    :set_freight(15.00),
    :set_paper_total(some(92.00)),
  ])
  click_all(tab, ["Bills", "Copy the bill for Ada"])
  (shown, copied) = (read(tab, ".balance, .slip"), tab.copied())
  start_next_order(tab)
  tab.click("Club")
  enter(tab, "Club name", "Elm Street")
  tab.click("Accounts")
  expect read(tab, ".finished td, .finished tbody th")
    == ["Order 1", "Jan 5, 2027", "$12.35", "$91.66"]
  click_all(tab, ["Order 1", "Copy the bill for Ada"])
  tab.reload()
  expect shown.size == 5 and read(tab, ".balance, .slip") == shown and tab.copied() == copied
  expect read(tab, ".invoice dt")[1] == "Oil, 5 bottles at $61.99 for a case of 6"
  expect read(tab, ".invoice dd") == ["$25.00", "$51.66", "$15.00", "$91.66", "$92.00"]
}

test "an address for an order or a household that isn't there shows all the accounts" {
  tab = open_club(two_bills_club(then: [:start_next_order]))
  missing = each("order=0", "order=2", "order=-9223372036854775808", "household=3", "household=x")
  tab.visit("/?step=accounts&{missing}")
  expect read(tab, "h2") == ["Accounts"]
}

test "finishing an order that has no date says so first" {
  is_dated = each(true, false)
  tab = open_club(if is_dated { two_bills_club() } else { undated(two_bills_club()) })
  tab.click("Start the next order")
  expect tab.has_text(css("dialog"), "The order has no date") != is_dated
}

test "what the club pays for rounding isn't listed as just surplus" {
  (step, heading, cost) = each<(RoundingStep, Text, Text)>(
    (:whole, "Surplus and rounding", "$0.90"),
    (:one_cent, "Surplus", "$0.00"),
  )
  tab = open_club(odd_cents_club(then: [:set_freight(7.90), :set_rounding_step(step)]))
  start_next_order(tab)
  tab.click("Accounts")
  expect read(tab, ".finished thead th") == ["Number", "Date", heading, "Invoice"]
  expect read(tab, ".finished tbody tr > *") == ["Order 1", "Jan 5, 2027", cost, "$37.90"]
  tab.click("Undo")
  expect read(tab, ".finished thead th")[2] == "Surplus"
}

// Ada takes a case at 30.00, and its freight may have odd cents. A fourth bottle would be surplus.
table Ending    | freight: Price | step: RoundingStep | arrived: Units | is_rounded: Bool {
  whole_dollars | 7.00           | :whole             | 3              | false
  only_surplus  | 7.90           | :one_cent          | 4              | false
  only_rounding | 7.90           | :whole             | 3              | true
  both          | 7.90           | :whole             | 4              | true
}

fn surplus_labels(tab: BrowserTab) -> List<Text> {
  read(tab, "main :is(th, dt)").filter(it => it.lower_ascii().contains("surplus"))
}

fn naming_rounding(label: Str, is_rounded: Bool) -> Text {
  if is_rounded { "{label} and rounding" } else { label }
}

test "each sum of the club's bills names rounding just if one of those bills has some" {
  set_time_limit(240s)
  var endings = List.filled(3, Ending.only_surplus)
  endings[each(0..3)] = Ending.all[each(0..Ending.all.size)]
  var changes: List<Change> = [:reopen_order, :remove_household(ben)]
  for i, ending in endings {
    if i > 0 { changes.push(:start_next_order) }
    changes += [
      :set_ask(ada, only_oil, exactly(3)),
      :place_order(jan_5),
      :set_freight(ending.freight),
      :set_rounding_step(ending.step),
      :set_arrived(only_oil, ending.arrived),
    ]
  }

  // Two orders are finished, and the third is placed.
  tab = open_club(two_bills_club(then: changes))
  tab.click("Bills")
  expect surplus_labels(tab) == [naming_rounding("Surplus", endings[2].is_rounded)]
  tab.click("Accounts")
  expect surplus_labels(tab) == [
    naming_rounding("Plus all the surplus", endings.any(it => it.is_rounded)),
    naming_rounding("Surplus", endings[..2].any(it => it.is_rounded)),
  ]
  for i, ending in endings[..2] {
    tab.click("Order {i + 1}")
    expect surplus_labels(tab) == [naming_rounding("Surplus", ending.is_rounded)]
    tab.click("All accounts")
  }
}

test "a finished order keeps the names and prices of its time, in a saved copy too" {
  set_time_limit(120s)
  tab = open_club(undated(two_bills_club()))
  tab.click("Delivery")
  enter(tab, "Date of the order", "2027-01-05")
  start_next_order(tab)
  tab.click("Club")
  enter(tab, "Name of Ada", "Ada Park")
  tab.click("Edit Oil")
  enter(tab, "Price of a case", "45")
  click_all(tab, ["Edit Oil", "Remove product", "Save a copy"])
  phone = open_copy_on_a_phone(tab)

  for either in [tab, phone] {
    expect accounts(either)[1] == "Ada Park: $24.00 owing"
    either.click("Order 1")
    expect read(either, "h2") == ["Order of Jan 5, 2027"]
    expect slip(either, "Ada")
      == ["Oil, 2 bottles at $10.00 per bottle $20.00", "Share of freight $4.00", "Total $24.00"]
    expect slip(either, "Ben")[0].starts_with("Oil, 1 bottle")
    expect slip(either, "Ben")[2] == "Total $12.00"
      and read(either, ".invoice .total dd") == ["$36.00"]
    either.click("Club")
    expect either.is_disabled("Currency")
  }
}

test "a short case that comes to half a cent costs the same before and after it's finished" {
  set_time_limit(120s)
  tab = open_club(odd_cents_club())
  reopen_order(tab)
  click_all(tab, ["Club", "Edit Oil"])
  tab.type("How many bottles in a case", "4")
  enter(tab, "Price of a case", "40.02")
  click_all(tab, ["Order", "Mark as placed", "Delivery"])
  enter(tab, "Arrived: Oil", "3")
  expect read(tab, "dd") == ["$30.02", "", "$37.02", ""]
  bills: List<Text> = ["$20.01", "$4.67", "$24.68", "$10.01", "$2.33", "$12.34"]
  tab.click("Bills")
  expect read(tab, ".slip dd") == bills
  start_next_order(tab)
  click_all(tab, ["Accounts", "Order 1"])
  expect read(tab, ".slip dd") == bills
  expect read(tab, ".invoice dd") == ["$30.02", "$7.00", "$37.02"]
}

test "an order of which nothing came is kept with just its freight, and a bill of nothing" {
  set_time_limit(120s)
  tab = open_club(odd_cents_club())
  tab.click("Delivery")
  enter(tab, "Arrived: Oil", "0")
  tab.click("Cases")
  expect read(tab, ".summary")
    == ["4 bottles wanted, 4 of them by households that get none. That leaves 0."]
  start_next_order(tab)
  tab.click("Accounts")
  expect read(tab, ".finished tbody tr > *") == ["Order 1", "Jan 5, 2027", "$7.00", "$7.00"]
  tab.click("Order 1")
  expect read(tab, ".invoice dt") == ["Freight and fees", "Total"]
  expect slip(tab, "Ada")
    == ["Oil, none Wanted 2 bottles. $0.00", "Share of freight $0.00", "Total $0.00"]
  open_statement(tab, "Ada")
  expect table_rows(tab) == ["Bill for order 1 | Jan 5, 2027 | $0.00 | Settled | "]
}
