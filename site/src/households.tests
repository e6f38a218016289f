import json
import test_tabs { BrowserTab }
import ./driver {
  click_all, enter, open_club, pictured, read, reopen_order, start_next_order, store_text,
}
import ./rules/changes { apply }
import ./rules/helpers { two_bills_club }

with test_tabs

fn bills(tab: BrowserTab) -> List<Text> {
  tab.click("Bills")
  ["Ada", "Ben"].flat_map(name => read(tab, "[aria-label={name}] .total dd"))
}

fn list(tab: BrowserTab) -> List<Text> {
  tab.click("Cases")
  read(tab, ".picker button")
}

fn move_up(tab: BrowserTab, name: Str) {
  tab.press_in("Move {name}", "space")
  for key in ["up", "space"] { tab.press(key) }
}

test "nobody can be moved until the order is reopened" {
  tab = open_club(two_bills_club())
  tab.click("Club")
  expect not tab.is_visible("Move Ben")
  tab.drag("Name of Ben", "Name of Ada")
  expect bills(tab) == ["$24.00", "$12.00"]

  reopen_order(tab)
  tab.click("Club")
  move_up(tab, "Ben")
  click_all(tab, ["Order", "Mark as placed"])
  expect bills(tab) == ["$12.00", "$24.00"]
  expect list(tab) == ["Ben", "Ada"] and pictured(tab, "Oil") == "Ben: 2 bottles; Ada: 1 bottle"
}

test "a newcomer goes to the bottom of a fixed list, and to the top of the next order's" {
  tab = open_club(two_bills_club())
  tab.click("Club")
  enter(tab, "New household", "Cy")
  expect bills(tab) == ["$24.00", "$12.00"] and list(tab) == ["Ada", "Ben", "Cy"]
  start_next_order(tab)
  expect list(tab) == ["Cy", "Ada", "Ben"]
  tab.click("Club")
  move_up(tab, "Ben")
  expect list(tab) == ["Cy", "Ben", "Ada"]
}

test "a household in a fixed list can be renamed or removed" {
  tab = open_club(two_bills_club())
  tab.click("Club")
  enter(tab, "Name of Ben", "Bo")
  click_all(tab, ["Remove Ada", "Remove"])
  expect list(tab) == ["Bo"]
}

test "a move that was begun before another tab placed the order isn't made" {
  var reopened = two_bills_club()
  apply(edit reopened, :reopen_order)
  tab = open_club(reopened)
  tab.click("Club")
  tab.press_in("Move Ben", "space")
  tab.press("up")
  is_heard = each(true, false)
  store_text(tab, json.encode(two_bills_club()), is_heard: is_heard)
  tab.press("space")
  expect read(tab, ".toast").any(it => it.starts_with("The order has been placed.")) != is_heard
  expect bills(tab) == ["$24.00", "$12.00"] and list(tab) == ["Ada", "Ben"]
}
