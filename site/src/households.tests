import json
import test_tabs { BrowserTab, css }
import ./driver {
  accounts, click_all, enter, is_refused, notices, open_club, pictured, read, record_entry,
  reopen_order, slip, start_next_order, store_text, void_entry,
}
import ./rules/changes { apply }
import ./rules/helpers { two_bills_club }

with test_tabs

fn bills(tab: BrowserTab) -> List<Text> {
  tab.click("Bills")
  ["Ada", "Ben"].flat_map(name => read(tab, "[aria-label={name}] .total dd"))
}

fn list(tab: BrowserTab) -> List<Text> {
  tab.click("Cases")
  read(tab, ".picker button")
}

fn move_up(tab: BrowserTab, name: Str) {
  tab.press_in("Move {name}", "space")
  for key in ["up", "space"] { tab.press(key) }
}

test "nobody can be moved until the order is reopened" {
  tab = open_club(two_bills_club())
  tab.click("Club")
  expect not tab.is_visible("Move Ben")
  tab.drag("Name of Ben", "Name of Ada")
  expect bills(tab) == ["$24.00", "$12.00"]

  reopen_order(tab)
  tab.click("Club")
  move_up(tab, "Ben")
  click_all(tab, ["Order", "Mark as placed"])
  expect bills(tab) == ["$12.00", "$24.00"]
  expect list(tab) == ["Ben", "Ada"] and pictured(tab, "Oil") == "Ben: 2 bottles; Ada: 1 bottle"
}

test "a newcomer goes to the bottom of a fixed list, and to the top of the next order's" {
  tab = open_club(two_bills_club())
  tab.click("Club")
  enter(tab, "New household", "Cy")
  expect bills(tab) == ["$24.00", "$12.00"] and list(tab) == ["Ada", "Ben", "Cy"]
  start_next_order(tab)
  expect list(tab) == ["Cy", "Ada", "Ben"]
  tab.click("Club")
  move_up(tab, "Ben")
  expect list(tab) == ["Cy", "Ben", "Ada"]
}

test "a household in a fixed list can be renamed or removed" {
  tab = open_club(two_bills_club())
  tab.click("Club")
  enter(tab, "Name of Ben", "Bo")
  click_all(tab, ["Remove Ada", "Remove"])
  expect list(tab) == ["Bo"]
}

test "a move that was begun before another tab placed the order isn't made" {
  var reopened = two_bills_club()
  apply(edit reopened, :reopen_order)
  tab = open_club(reopened)
  tab.click("Club")
  tab.press_in("Move Ben", "space")
  tab.press("up")
  is_heard = each(true, false)
  store_text(tab, json.encode(two_bills_club()), is_heard: is_heard)
  tab.press("space")
  expect read(tab, ".toast").any(it => it.starts_with("The order has been placed.")) != is_heard
  expect bills(tab) == ["$24.00", "$12.00"] and list(tab) == ["Ada", "Ben"]
}

test "a household that has paid for the placed order can't be removed until that's voided" {
  set_time_limit(120s)
  tab = open_club(two_bills_club())
  record_entry(tab, "Ben", "Payment", "12")
  click_all(tab, ["Club", "Remove Ben"])
  expect notices(tab)[0]
    .starts_with("Ben can't be removed, since that would leave $12.00 in credit.")
  void_entry(tab, "Ben", "payment")
  click_all(tab, ["Club", "Remove Ben", "Remove", "Bills"])
  expect slip(tab, "Ada")[0].starts_with("Oil, 2 bottles")
  expect slip(tab, "Surplus")[0].starts_with("Oil, 1 bottle")
    and slip(tab, "Surplus")[2] == "Total $12.00"
  expect accounts(tab) == ["Ada: $24.00 owing", "The club is $36.00 out of pocket"]
}

test "a debt is written off before its household is removed, and a namesake starts afresh" {
  set_time_limit(120s)
  tab = open_club(two_bills_club())
  start_next_order(tab)
  click_all(tab, ["Club", "Remove Ben"])
  expect notices(tab)[0].starts_with("Ben can't be removed, since that would leave $12.00 owing.")
  expect is_refused(tab, "Ben", "Write-off", "12.01", "A write-off can't be more")
  record_entry(tab, "Ben", "Payment", "10")
  record_entry(tab, "Ben", "Write-off", "2")
  click_all(tab, ["Club", "Remove Ben", "Remove"])
  enter(tab, "New household", "Ben")
  expect accounts(tab) == ["Ada: $24.00 owing", "Ben: Settled", "The club is $26.00 out of pocket"]
  expect read(tab, ".parts dd") == ["$24.00", "$0.00", "$0.00", "$2.00"]
  tab.click("Order 1")
  expect slip(tab, "Ben")[2] == "Total $12.00"
  click_all(tab, ["All accounts", "Statement for Ben, removed"])
  expect read(tab, "tbody tr > :nth-child(3)") == ["$12.00", "-$10.00", "-$2.00"]
  expect tab.count(css("tbody button, form")) == 0
  click_all(tab, ["All accounts", "Statement for Ben"])
  expect tab.is_visible("There are no bills or entries yet.") and tab.count(css("form")) == 1
}
