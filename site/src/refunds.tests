// How a household comes to be in credit, and how much of that it can be given back.
import test_tabs { BrowserTab }
import ./driver {
  accounts, click_all, enter, is_refused, notices, open_club, read, record_entry, settle_button,
  slip, stored_text, table_rows, void_entry,
}
import ./rules/helpers { odd_cents_club, two_bills_club }

with test_tabs

fn overview(tab: BrowserTab) -> List<Text> {
  tab.click("Bills")
  accounts(tab)
}

fn pay_before_a_short_delivery() -> BrowserTab {
  tab = open_club(two_bills_club())
  tab.click("Accounts")
  tab.double_click(settle_button("Ada"))
  record_entry(tab, "Ben", "Payment", "5,00")
  expect overview(tab) == ["Ada: Settled", "Ben: $7.00 owing", "The club is $7.00 out of pocket"]
  tab.click("Delivery")
  enter(tab, "Arrived: Oil", "2")
  tab
}

test "a short delivery leaves a household that has paid in credit" {
  set_time_limit(120s)
  tab = pay_before_a_short_delivery()
  tab.click("Bills")
  expect read(tab, ".total dd") == ["$13.00", "$13.00"]
  expect read(tab, "[aria-label=Ada] .dated") == ["Order of Jan 5, 2027"]
  expect slip(tab, "Ada") == [
    "Oil, 1 bottle at $10.00 per bottle Wanted 2 bottles. $10.00",
    "Share of freight $3.00",
    "Total $13.00",
    "Already paid $24.00",
    "In credit $11.00",
  ]
  expect accounts(tab) == ["Ada: $11.00 in credit", "Ben: $8.00 owing", "The club is $3.00 ahead"]
}

test "the credit is refunded and no more, and a voided payment stays in the statement" {
  set_time_limit(120s)
  tab = pay_before_a_short_delivery()
  expect is_refused(tab, "Ada", "Refund", "11.01", "A refund can't be more")
  expect is_refused(tab, "Ben", "Refund", "0.01", "A refund can't be more")
  for amount in ["0", "-5", "1.250"] {
    expect is_refused(tab, "Ben", "Payment", amount, "Check the amount.")
  }

  click_all(tab, ["All accounts", settle_button("Ada"), "Statement for Ada"])
  expect read(tab, "tbody tr > :nth-child(3)") == ["$13.00", "-$24.00", "$11.00"]
  expect read(tab, "tbody tr > :nth-child(4)") == ["$13.00 owing", "$11.00 in credit", "Settled"]
  void_entry(tab, "Ben", "payment")
  expect read(tab, "del").has("-$5.00") and table_rows(tab).size == 2
  expect overview(tab) == ["Ada: Settled", "Ben: $13.00 owing", "The club is $13.00 out of pocket"]
}

const over_paid = "A refund can't be more than the household has paid"

fn halve_the_price(tab: BrowserTab) {
  tab.click("Delivery")
  enter(tab, "Price of a case: Oil", "15")
}

fn is_one_press_refused(tab: BrowserTab, name: Str) -> Bool {
  before = stored_text(tab)
  click_all(tab, ["Bills", "Accounts", settle_button(name)])
  notice = notices(tab).first() else return false
  notice.starts_with(over_paid)
    and notice.contains("A write-off can be voided and recorded again for less.")
    and stored_text(tab) == before
}

test "a write-off isn't refunded, but can be voided and recorded again for less" {
  set_time_limit(120s)
  tab = open_club(odd_cents_club())
  record_entry(tab, "Ada", "Write-off", "24.67")
  halve_the_price(tab)
  expect overview(tab)[0] == "Ada: $10.00 in credit"
  expect is_one_press_refused(tab, "Ada") and is_refused(tab, "Ada", "Refund", "0.01", over_paid)
  void_entry(tab, "Ada", "write-off")
  expect overview(tab)[0] == "Ada: $14.67 owing"
  record_entry(tab, "Ada", "Write-off", "14.67")
  expect overview(tab) == ["Ada: Settled", "Ben: $7.33 owing", "The club is $22.00 out of pocket"]
}

test "a household with a write-off gets back what it paid and no more, and others get their credit" {
  set_time_limit(120s)
  tab = open_club(odd_cents_club())
  record_entry(tab, "Ada", "Payment", "4")
  record_entry(tab, "Ada", "Write-off", "20.67")
  click_all(tab, ["All accounts", settle_button("Ben")])
  halve_the_price(tab)
  expect overview(tab)[0] == "Ada: $10.00 in credit"
  expect is_one_press_refused(tab, "Ada") and is_refused(tab, "Ada", "Refund", "4.01", over_paid)
  record_entry(tab, "Ada", "Refund", "4")
  expect overview(tab)[0] == "Ada: $6.00 in credit"
  expect is_refused(tab, "Ada", "Refund", "0.01", over_paid)
  tab.click("Bills")
  expect slip(tab, "Ben")[3..] == ["Already paid $12.33", "In credit $5.00"]
  click_all(tab, ["Accounts", settle_button("Ben")])
  expect accounts(tab)[1] == "Ben: Settled" and read(tab, ".cash dd")[1] == "$9.00"
}

test "a voided refund keeps its amount in the statement, and counts for nothing" {
  set_time_limit(120s)
  tab = open_club(odd_cents_club())
  record_entry(tab, "Ada", "Payment", "30")
  record_entry(tab, "Ada", "Refund", "5.33")
  void_entry(tab, "Ada", "refund")
  expect table_rows(tab)[2..] == ["Refund (voided) | Mar 1, 2027 | $5.33 | $5.33 in credit | "]
  tab.click("Copy the statement")
  expect (tab.copied() else "").contains("Refund · $5.33 (voided) · $5.33 in credit")
  expect overview(tab)[2] == "The club is $7.00 out of pocket"
  expect read(tab, ".cash dd") == ["$37.00", "$0.00", "$30.00"]
}
