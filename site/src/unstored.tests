import test_tabs { BrowserTab, css, open_tab, role }
import ./driver { accounts, click_all, open_club, settle_button }
import ./rules/helpers { odd_cents_club }
import ./steps { Step }

with test_tabs

const all_settled: List<Text> = ["Ada: Settled", "Ben: Settled", "The club is $0.00 out of pocket"]

fn is_warning(tab: BrowserTab) -> Bool { tab.count(role(:alert), showing: "aren't stored") > 0 }

fn dismiss_all(tab: BrowserTab) {
  while tab.is_visible("Dismiss") { tab.click("Dismiss") }
}

fn asks_at_reload(tab: BrowserTab) -> Bool {
  earlier = tab.browser_messages().size
  tab.reload()
  tab.browser_messages()[earlier..] == ["Leave site?"]
}

fn settle_ada_with_no_room() -> BrowserTab {
  tab = open_club(odd_cents_club())
  tab.click("Accounts")
  tab.set_storage_full(true)
  tab.click(settle_button("Ada"))
  tab
}

test "payments that aren't stored are warned of on every screen, and can be saved as a copy" {
  set_time_limit(120s)
  tab = settle_ada_with_no_room()
  dismiss_all(tab)
  tab.click(settle_button("Ben"))
  for step in Step.all {
    tab.click(step.label)
    expect (step, is_warning(tab)) == (step, true)
  }

  expect tab.texts(css(".unstored button")) == ["Save a copy"]
  tab.click(css(".unstored button"))
  phone = open_tab("/?step=setup", browser: "phone")
  phone.add_file("club.json", "application/json", tab.downloads()[0].body)
  phone.type(css("input[type=file]"), "club.json")
  expect accounts(phone) == all_settled
  expect asks_at_reload(tab) and not is_warning(tab)
}

test "the warning isn't printed" {
  set_time_limit(120s)
  tab = settle_ada_with_no_room()
  tab.click("Bills")
  expect is_warning(tab)
  tab.set_printing(true)
  expect not is_warning(tab) and tab.is_visible("To pay")
}

test "closing the tab asks first, but Back to another screen doesn't" {
  tab = settle_ada_with_no_room()
  tab.back()
  expect tab.is_visible("Who's ordering?") and tab.browser_messages().is_empty()
  tab.close()
  expect open_tab("/").browser_messages() == ["Leave site?"]
}

test "once there's room, the next change stores everything, and the warning goes" {
  tab = settle_ada_with_no_room()
  tab.set_storage_full(false)
  expect is_warning(tab)
  tab.click(settle_button("Ben"))
  expect not is_warning(tab) and not asks_at_reload(tab) and accounts(tab) == all_settled
}

test "a tab goes on warning of its own payment when another tab stores a different one" {
  first = settle_ada_with_no_room()
  first.set_storage_full(false)
  second = open_tab("/?step=accounts")
  second.click(settle_button("Ben"))
  expect accounts(first)[0] == "Ada: Settled" and is_warning(first) and not is_warning(second)
  expect asks_at_reload(first) and accounts(first)[..2] == ["Ada: $24.67 owing", "Ben: Settled"]
}
