// The owner's cases for accounts, each followed from one screen to the next.
import test_tabs { BrowserTab, css, role }
import ./driver {
  accounts, click_all, enter, notices, open_club, open_copy_on_a_phone, open_stored, read,
  reopen_order, settle_button, slip, start_next_order, stored_text, table_rows,
}
import ./rules/helpers { odd_cents_club, ten_year_club, two_bills_club, undated }

with test_tabs

fn record(tab: BrowserTab, name: Str, kind: Str, amount: Str) {
  click_all(tab, ["Bills", "Accounts", "Statement for {name}"])
  tab.type("Kind", kind)
  enter(tab, "Amount", amount)
}

fn is_refused(tab: BrowserTab, name: Str, kind: Str, amount: Str, reason: Str) -> Bool {
  before = stored_text(tab)
  record(tab, name, kind, amount)
  is_explained = read(tab, "form .danger").map(it => it.starts_with(reason)) == [true]
  tab.type("Amount", "")
  is_explained and stored_text(tab) == before
}

fn void_entry(tab: BrowserTab, name: Str, kind: Str) {
  click_all(tab, ["Bills", "Accounts", "Statement for {name}"])
  click_all(tab, [css("[aria-label^='Void the {kind}']"), css("dialog button", text: "Void")])
}

fn overview(tab: BrowserTab) -> List<Text> {
  tab.click("Bills")
  accounts(tab)
}

fn pay_before_a_short_delivery() -> BrowserTab {
  tab = open_club(two_bills_club())
  tab.click("Accounts")
  tab.double_click(settle_button("Ada"))
  record(tab, "Ben", "Payment", "5,00")
  expect overview(tab) == ["Ada: Settled", "Ben: $7.00 owing", "The club is $7.00 out of pocket"]
  tab.click("Delivery")
  enter(tab, "Arrived: Oil", "2")
  tab
}

test "a short delivery leaves a household that has paid in credit" {
  set_time_limit(120s)
  tab = pay_before_a_short_delivery()
  tab.click("Bills")
  expect read(tab, ".total dd") == ["$13.00", "$13.00"]
  expect read(tab, "[aria-label=Ada] .dated") == ["Order of Jan 5, 2027"]
  expect slip(tab, "Ada") == [
    "Oil, 1 bottle at $10.00 per bottle Wanted 2 bottles. $10.00",
    "Share of freight $3.00",
    "Total $13.00",
    "Already paid $24.00",
    "In credit $11.00",
  ]
  expect accounts(tab) == ["Ada: $11.00 in credit", "Ben: $8.00 owing", "The club is $3.00 ahead"]
}

test "the credit is refunded and no more, and a voided payment stays in the statement" {
  set_time_limit(120s)
  tab = pay_before_a_short_delivery()
  expect is_refused(tab, "Ada", "Refund", "11.01", "A refund can't be more")
  expect is_refused(tab, "Ben", "Refund", "0.01", "A refund can't be more")
  for amount in ["0", "-5", "1.250"] {
    expect is_refused(tab, "Ben", "Payment", amount, "Check the amount.")
  }

  click_all(tab, ["All accounts", settle_button("Ada"), "Statement for Ada"])
  expect read(tab, "tbody tr > :nth-child(3)") == ["$13.00", "-$24.00", "$11.00"]
  expect read(tab, "tbody tr > :nth-child(4)") == ["$13.00 owing", "$11.00 in credit", "Settled"]
  void_entry(tab, "Ben", "payment")
  expect read(tab, "del").has("-$5.00") and table_rows(tab).size == 2
  expect overview(tab) == ["Ada: Settled", "Ben: $13.00 owing", "The club is $13.00 out of pocket"]
}

test "balances carry over to the next order's bills, which come off when it's reopened" {
  set_time_limit(120s)
  tab = open_club(two_bills_club())
  record(tab, "Ada", "Payment", "30")
  start_next_order(tab)
  for name in ["Ada", "Ben"] {
    tab.click(name)
    enter(tab, "Wants: Oil", "2")
    enter(tab, "At least: Oil", "1")
  }

  carried: List<Text> = [
    "Ben: $12.00 owing",
    "Ada: $6.00 in credit",
    "The club is $6.00 out of pocket",
  ]
  expect accounts(tab) == carried
  click_all(tab, ["Order", "Mark as placed", "Bills"])
  expect slip(tab, "Ben")[2..] == ["Total $24.00", "Owed from before $12.00", "To pay $36.00"]
  expect slip(tab, "Ada")[2..] == ["Total $12.00", "Already paid $6.00", "To pay $6.00"]
  expect accounts(tab)[2] == "The club is $42.00 out of pocket"
  reopen_order(tab)
  expect accounts(tab) == carried
}

test "a finished order keeps the names and prices of its time, in a saved copy too" {
  set_time_limit(120s)
  tab = open_club(undated(two_bills_club()))
  tab.click("Delivery")
  enter(tab, "Date of the order", "2027-01-05")
  start_next_order(tab)
  tab.click("Club")
  enter(tab, "Name of Ada", "Ada Park")
  tab.click("Edit Oil")
  enter(tab, "Price of a case", "45")
  click_all(tab, ["Edit Oil", "Remove product", "Save a copy"])
  phone = open_copy_on_a_phone(tab)

  for either in [tab, phone] {
    expect accounts(either)[1] == "Ada Park: $24.00 owing"
    either.click("Order 1")
    expect read(either, "h2") == ["Order of Jan 5, 2027"]
    expect slip(either, "Ada")
      == ["Oil, 2 bottles at $10.00 per bottle $20.00", "Share of freight $4.00", "Total $24.00"]
    expect slip(either, "Ben")[0].starts_with("Oil, 1 bottle")
    expect slip(either, "Ben")[2] == "Total $12.00"
      and read(either, ".invoice .total dd") == ["$36.00"]
    either.click("Club")
    expect either.is_disabled("Currency")
  }
}

test "a household that has paid for the placed order can't be removed until that's voided" {
  set_time_limit(120s)
  tab = open_club(two_bills_club())
  record(tab, "Ben", "Payment", "12")
  click_all(tab, ["Club", "Remove Ben"])
  expect notices(tab)[0]
    .starts_with("Ben can't be removed, since that would leave $12.00 in credit.")
  void_entry(tab, "Ben", "payment")
  click_all(tab, ["Club", "Remove Ben", "Remove", "Bills"])
  expect slip(tab, "Ada")[0].starts_with("Oil, 2 bottles")
  expect slip(tab, "Surplus")[0].starts_with("Oil, 1 bottle")
    and slip(tab, "Surplus")[2] == "Total $12.00"
  expect accounts(tab) == ["Ada: $24.00 owing", "The club is $36.00 out of pocket"]
}

test "a debt is written off before its household is removed, and a namesake starts afresh" {
  set_time_limit(120s)
  tab = open_club(two_bills_club())
  start_next_order(tab)
  click_all(tab, ["Club", "Remove Ben"])
  expect notices(tab)[0].starts_with("Ben can't be removed, since that would leave $12.00 owing.")
  expect is_refused(tab, "Ben", "Write-off", "12.01", "A write-off can't be more")
  record(tab, "Ben", "Payment", "10")
  record(tab, "Ben", "Write-off", "2")
  click_all(tab, ["Club", "Remove Ben", "Remove"])
  enter(tab, "New household", "Ben")
  expect accounts(tab) == ["Ada: $24.00 owing", "Ben: Settled", "The club is $26.00 out of pocket"]
  expect read(tab, ".parts dd") == ["$24.00", "$0.00", "$0.00", "$2.00"]
  tab.click("Order 1")
  expect slip(tab, "Ben")[2] == "Total $12.00"
  click_all(tab, ["All accounts", "Statement for Ben, removed"])
  expect read(tab, "tbody tr > :nth-child(3)") == ["$12.00", "-$10.00", "-$2.00"]
  expect tab.count(css("tbody button, form")) == 0
  click_all(tab, ["All accounts", "Statement for Ben"])
  expect tab.is_visible("There are no bills or entries yet.") and tab.count(css("form")) == 1
}

const over_paid = "A refund can't be more than the household has paid"

fn halve_the_price(tab: BrowserTab) {
  tab.click("Delivery")
  enter(tab, "Price of a case: Oil", "15")
}

fn is_one_press_refused(tab: BrowserTab, name: Str) -> Bool {
  before = stored_text(tab)
  click_all(tab, ["Bills", "Accounts", settle_button(name)])
  notice = notices(tab).first() else return false
  notice.starts_with(over_paid)
    and notice.contains("A write-off can be voided and recorded again for less.")
    and stored_text(tab) == before
}

test "a write-off isn't refunded, but can be voided and recorded again for less" {
  set_time_limit(120s)
  tab = open_club(odd_cents_club())
  record(tab, "Ada", "Write-off", "24.67")
  halve_the_price(tab)
  expect overview(tab)[0] == "Ada: $10.00 in credit"
  expect is_one_press_refused(tab, "Ada") and is_refused(tab, "Ada", "Refund", "0.01", over_paid)
  void_entry(tab, "Ada", "write-off")
  expect overview(tab)[0] == "Ada: $14.67 owing"
  record(tab, "Ada", "Write-off", "14.67")
  expect overview(tab) == ["Ada: Settled", "Ben: $7.33 owing", "The club is $22.00 out of pocket"]
}

test "a household with a write-off gets back what it paid and no more, and others get their credit" {
  set_time_limit(120s)
  tab = open_club(odd_cents_club())
  record(tab, "Ada", "Payment", "4")
  record(tab, "Ada", "Write-off", "20.67")
  click_all(tab, ["All accounts", settle_button("Ben")])
  halve_the_price(tab)
  expect overview(tab)[0] == "Ada: $10.00 in credit"
  expect is_one_press_refused(tab, "Ada") and is_refused(tab, "Ada", "Refund", "4.01", over_paid)
  record(tab, "Ada", "Refund", "4")
  expect overview(tab)[0] == "Ada: $6.00 in credit"
  expect is_refused(tab, "Ada", "Refund", "0.01", over_paid)
  tab.click("Bills")
  expect slip(tab, "Ben")[3..] == ["Already paid $12.33", "In credit $5.00"]
  click_all(tab, ["Accounts", settle_button("Ben")])
  expect accounts(tab)[1] == "Ben: Settled" and read(tab, ".cash dd")[1] == "$9.00"
}

// The page wrote this before it kept accounts.
const older_club = `{"name":"Our buying club","currency":"usd","households":[{"id":1,"name":"Ada","color":0,"asks":[[3,{"least":1,"want":2,"most":2}]]},{"id":2,"name":"Ben","color":1,"asks":[[3,{"least":1,"want":2,"most":2}]]}],"products":[{"id":3,"listing":{"name":"Oil","unit":"bottle","case_size":3,"case_price":30.00},"allowed_surplus":0}],"quoted_freight":6.00,"order":{"deliveries":[[3,{"cases":1,"promised":[[1,2],[2,1]],"left_out":[],"arrived":3,"case_price":30.00,"packed":[]}]],"freight":6.00},"is_example":false,"next_id":4}`

test "an older club opens with an undated order, and Undo covers settling and finishing it" {
  set_time_limit(120s)
  tab = open_stored(older_club, address: "/?step=bills")
  expect read(tab, ".dated") == ["Undated order", "Undated order"]
  expect accounts(tab)[..2] == ["Ada: $24.00 owing", "Ben: $12.00 owing"]
  tab.click(settle_button("Ben"))
  start_next_order(tab)
  tab.click("Accounts")
  expect tab.is_visible("Order 1")
  click_all(tab, ["Undo", "Order"])
  expect tab.is_visible("This order has been placed.")
  expect accounts(tab)[1] == "Ben: Settled" and not tab.is_visible("Order 1")
  tab.click("Undo")
  expect accounts(tab)[1] == "Ben: $12.00 owing"
}

test "ten years of monthly orders are all there after a reload, and the club carries on" {
  set_time_limit(240s)
  tab = open_club(ten_year_club(12, 20, 2))
  tab.reload()
  expect accounts(tab).count(it => it.ends_with(": Settled")) == 12
  expect read(tab, ".cash dd") == ["$79,200.00", "$0.00", "$79,200.00"]
  click_all(tab, ["Number", "Order 1"])
  tab.set_printing(true)
  expect read(tab, "h2") == ["Order of Jan 5, 2017"] and tab.is_visible("$55.00")
  expect read(tab, ".receipt .total dd") == List.filled<Text>(12, "$55.00")
  tab.set_printing(false)

  click_all(tab, ["Club", "Add product"])
  tab.type("Name", "Rice")
  tab.type("How many kg in a case", "15")
  enter(tab, "Price of a case", "30")
  click_all(tab, ["Cases", "Household 1"])
  tab.type("Wants: Rice", "9")
  tab.type("At least: Rice", "9")
  enter(tab, "At most: Rice", "12")
  click_all(tab, ["Who'll take 3 kg?", role(:menuitem, "The club, as $6.00 of surplus")])
  tab.reload()
  expect read(tab, "[aria-label=Rice] .summary")
    == ["9 kg wanted, stretched by 3, with 3 of surplus, to make 15."]
}
