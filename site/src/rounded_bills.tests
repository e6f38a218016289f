// Rounded totals, followed from the choice of a step to every screen that shows them.
import test_tabs { BrowserTab, open_tab }
import ./driver {
  accounts, click_all, enter, open_club, open_copy_on_a_phone, read, reopen_order, settle_button,
  slip, start_next_order,
}
import ./rules/helpers { ada, exactly, jan_5, odd_cents_club, only_oil, two_bills_club }

with test_tabs

fn choose(tab: BrowserTab, step: Str) {
  tab.click("Club")
  tab.type("Round bills to", step)
}

fn chosen(tab: BrowserTab) -> Text {
  tab.click("Club")
  tab.value("Round bills to")
}

// Unrounded, Ada's bill is $24.67 and Ben's is $12.33.
fn open_rounded_to(step: Str) -> BrowserTab {
  tab = open_club(odd_cents_club())
  choose(tab, step)
  tab.click("Bills")
  tab
}

fn totals(tab: BrowserTab) -> List<Text> {
  tab.click("Bills")
  read(tab, ".slip .total dd")
}

fn sorting_sheet(tab: BrowserTab) -> List<Text> {
  tab.click("Sorting")
  read(tab, "main li")
}

test "a rounded bill shows the difference above its total, in print and in a copy too" {
  tab = open_rounded_to("0.05")
  tab.click("Copy the bill for Ada")
  expect tab.copied() == """
    Our buying club: Ada
    Order of Jan 5, 2027
    Oil, 2 bottles at $10.00 per bottle: $20.00
    Share of freight: $4.67
    Rounding: -$0.02
    Total: $24.65
    """
  tab.click("Copy the bill for Ben")
  expect tab.copied() == """
    Our buying club: Ben
    Order of Jan 5, 2027
    Oil, 1 bottle at $10.00 per bottle: $10.00
    Share of freight: $2.33
    Rounding: $0.02
    Total: $12.35
    """

  tab.set_printing(each(false, true))
  expect tab.is_visible("-$0.02") and tab.is_visible("$0.02")
  expect slip(tab, "Ada") == [
    "Oil, 2 bottles at $10.00 per bottle $20.00",
    "Share of freight $4.67",
    "Rounding -$0.02",
    "Total $24.65",
  ]
  expect slip(tab, "Ben") == [
    "Oil, 1 bottle at $10.00 per bottle Wanted 2 bottles. $10.00",
    "Share of freight $2.33",
    "Rounding $0.02",
    "Total $12.35",
  ]
}

test "each step applies at once and leaves the sorting sheet alone, and Undo covers it" {
  set_time_limit(120s)
  tab = open_rounded_to("0.01")
  sheet: List<Text> = ["Ada 2 bottles", "Ben 1 bottle"]
  for (step, expected) in [
    ("0.10", "$24.70 $12.30"),
    ("0.50", "$24.50 $12.50"),
    ("1.00", "$25.00 $12.00"),
  ] {
    choose(tab, step)
    expect totals(tab).join(" ") == expected and sorting_sheet(tab) == sheet
  }

  tab.click("Undo")
  expect totals(tab) == ["$24.50", "$12.50"] and chosen(tab) == "fifty_cents"
  expect read(tab, ".rounding option") == ["0.01", "0.05", "0.10", "0.50", "1.00"]
  choose(tab, "0.01")
  expect totals(tab) == ["$24.67", "$12.33"] and not tab.is_visible("Rounding")
}

test "one press records the rounded total, and a new price is rounded afresh" {
  set_time_limit(120s)
  tab = open_rounded_to("1.00")
  click_all(tab, ["Accounts", settle_button("Ada"), "Delivery"])
  enter(tab, "Price of a case: Oil", "33")
  tab.click("Bills")
  expect slip(tab, "Ada")[2..]
    == ["Rounding $0.33", "Total $27.00", "Already paid $25.00", "To pay $2.00"]
  expect slip(tab, "Ben")[2..] == ["Rounding -$0.33", "Total $13.00"]
}

test "an entry isn't rounded, and the statement has the rounded bill" {
  set_time_limit(120s)
  tab = open_rounded_to("1.00")
  click_all(tab, ["Accounts", "Statement for Ada"])
  tab.type("Date", "2027-01-06")
  enter(tab, "Amount", "20.10")
  expect read(tab, "tbody tr > :nth-child(3)") == ["$25.00", "-$20.10"]
  expect read(tab, "tbody tr > :nth-child(4)") == ["$25.00 owing", "$4.90 owing"]
  tab.click("Bills")
  expect slip(tab, "Ada")[3..] == ["Total $25.00", "Already paid $20.10", "To pay $4.90"]
}

test "a total that doesn't move has no Rounding line" {
  tab = open_rounded_to("1.00")
  tab.click("Delivery")
  enter(tab, "Arrived: Oil", "1")
  expect totals(tab) == ["$17.00", "$0.00"] and not tab.is_visible("Rounding")
}

test "estimates are rounded, and count for nothing" {
  set_time_limit(120s)
  tab = open_rounded_to("0.50")
  reopen_order(tab)
  tab.click("Bills")
  expect slip(tab, "Ada")[2..] == ["Rounding -$0.17", "Estimated total $24.50"]
  expect slip(tab, "Ben")[2..] == ["Rounding $0.17", "Estimated total $12.50"]
  expect accounts(tab)[..2] == ["Ada: Settled", "Ben: Settled"]
  click_all(tab, ["Cases", "Ada"])
  expect read(tab, ".running-total strong") == ["$24.50"]
}

test "the step stays for the next order, and a finished one keeps its rounding, in a copy too" {
  set_time_limit(120s)
  tab = open_rounded_to("1.00")
  start_next_order(tab)
  expect chosen(tab) == "whole"
  choose(tab, "0.05")
  tab.click("Save a copy")
  phone = open_copy_on_a_phone(tab)

  for either in [tab, phone] {
    expect accounts(either)[1] == "Ada: $25.00 owing"
    either.click("Order 1")
    expect slip(either, "Ada")[2..] == ["Rounding $0.33", "Total $25.00"]
    expect chosen(either) == "five_cents"
  }
}

test "what's left over from rounding is on the club's own bill, and is named in each sum" {
  set_time_limit(120s)
  tab = open_rounded_to("1.00")
  expect read(tab, ".balance dt")[1] == "Surplus" and read(tab, "h3") == ["Ada", "Ben"]
  tab.click("Accounts")
  expect read(tab, ".parts dt")[2] == "Plus all the surplus"
  tab.click("Delivery")
  enter(tab, "Freight and fees", "7.90")
  expect totals(tab) == ["$25.00", "$12.00", "$0.90"]
  expect slip(tab, "Surplus") == ["Share of freight $0.00", "Rounding $0.90", "Total $0.90"]
  expect read(tab, ".balance dt")[1] == "Surplus and rounding"
  expect read(tab, ".balance dd") == ["$37.00", "$0.90", "$37.90"]
  expect accounts(tab)[2] == "The club is $37.90 out of pocket"
  expect read(tab, ".parts dt")[2] == "Plus all the surplus and rounding"
  expect read(tab, ".parts dd") == ["$37.00", "$0.00", "$0.90", "$0.00"]
}

test "the surplus's bill has its goods, its freight and what's left over from rounding" {
  set_time_limit(120s)
  tab = open_rounded_to("1.00")
  tab.click("Delivery")
  enter(tab, "Arrived: Oil", "5")
  expect totals(tab) == ["$22.00", "$23.00", "$12.00"]
  expect read(tab, ".balance dt")[1] == "Surplus and rounding"
  expect read(tab, ".balance dd") == ["$45.00", "$12.00", "$57.00"]
  tab.click("Copy the bill for Surplus")
  expect tab.copied() == """
    Our buying club: Surplus
    Order of Jan 5, 2027
    Oil, 1 bottle at $10.00 per bottle: $10.00
    Share of freight: $1.40
    Rounding: $0.60
    Total: $12.00
    """
}

test "what's owed from before isn't rounded" {
  tab = open_club(two_bills_club(then: [
    :set_freight(7.00),
    :start_next_order,
    :set_rounding_step(:whole),
    :set_ask(ada, only_oil, exactly(3)),
    :set_freight(6.20),
    :place_order(jan_5),
  ]))
  tab.click("Bills")
  expect slip(tab, "Ada")[2..]
    == ["Rounding -$0.20", "Total $36.00", "Owed from before $24.67", "To pay $60.67"]
}

test "another tab follows the step, and keeps it when it settles a household" {
  set_time_limit(120s)
  first = open_rounded_to("0.01")
  second = open_tab("/?step=accounts")
  choose(first, "1.00")
  second.click(settle_button("Ada"))
  expect chosen(second) == "whole" and chosen(first) == "whole"
  first.click("Bills")
  expect slip(first, "Ada")[3..] == ["Total $25.00", "Already paid $25.00", "To pay $0.00"]
}
