import test_tabs { BrowserTab, css, open_tab, wait }
import time
import ./driver {
  click_all, enter, notices, open_club, read, settle_button, stored_club, stored_text, table_rows,
}
import ./rules/changes { Change }
import ./rules/helpers { ben, pays, two_bills_club }

with test_tabs

fn open_bens_account(then: [Change] = []) -> BrowserTab {
  tab = open_club(two_bills_club(then: then))
  click_all(tab, ["Accounts", "Statement for Ben"])
  tab
}

test "an entry has the kind, date and note that it's given, and the next starts afresh" {
  tab = open_bens_account()
  today = tab.value("Date")
  for (box, text) in [("Kind", "Write-off"), ("Date", "2027-02-01"), ("Note", " Spilled ")] {
    tab.type(box, text)
  }

  tab.type("Amount", "$2,5")
  tab.double_click("Record")
  expect table_rows(tab)[1..] == ["Write-off: Spilled | Feb 1, 2027 | -$2.50 | $9.50 owing | Void"]
  expect ["Kind", "Amount", "Date", "Note"].map(it => tab.value(it)) == ["payment", "", today, ""]
  expect read(tab, "form .danger").is_empty()
  tab.back()
  expect notices(tab).is_empty()
}

test "an entry is dated the day it's recorded, though the page was left open" {
  tab = open_bens_account()
  wait(49h)
  today = time.date(Clock.now())
  expect tab.value("Date") == "{today}"
  enter(tab, "Amount", "5")
  tab.click(settle_button("Ben"))
  stored = stored_club(tab) else panic("unreadable")
  expect stored.books.entries.map(it => it.date) == [today, today]
}

test "a date that's typed key by key is the entry's" {
  set_time_limit(120s)
  tab = open_bens_account()
  tab.type("Amount", "5")
  tab.focus("Date")
  for key in ["1", "2", "3", "1", "2", "0", "2", "6", "enter"] { tab.press(key) }
  expect table_rows(tab)[0] == "Payment | Dec 31, 2026 | -$5.00 | $5.00 in credit | Void"
}

test "a box that refuses its text says what it takes, and nothing is recorded" {
  amounts = "Check the amount. It takes an amount from 0.01 to 1,000,000 with up to two decimals, such as $33.50 or 33,50."
  dates = "Check the date. It takes a day, a month and a year of four digits."
  (box, text, advice) = each(
    ("Amount", "", amounts),
    ("Amount", "1,000,000.01", amounts),
    ("Amount", "€5", amounts),
    ("Date", "", dates),
    ("Date", "0027-01-05", dates),
  )
  tab = open_bens_account()
  tab.type("Amount", "5")
  tab.type(box, text)
  tab.click("Record")
  expect read(tab, "form .danger") == [advice]
    and tab.value(box) == text
    and tab.is_disabled("Undo")
}

test "the least and the most that an entry can be are recorded" {
  tab = open_bens_account()
  for amount in ["0.01", "1,000,000"] { enter(tab, "Amount", amount) }
  expect read(tab, ".statement .badge") == ["$999,988.01 in credit"]
}

test "an entry that's left unrecorded is named in a notice, however it's left" {
  set_time_limit(120s)
  tab = open_bens_account(then: [:reopen_order])
  (box, text) = each(("Amount", "5"), ("Date", "2020-02-02"), ("Note", "Cash"))
  tab.type(box, text)
  match each(0..5) {
    0 => tab.click("All accounts")
    1 => tab.back()
    2 => tab.reload()
    3 => tab.close()
    else => click_all(open_tab("/?step=setup"), ["Remove Ben", "Remove"])
  }

  next = open_tab("/")
  expect notices(next) == ["The entry for Ben wasn't saved as “{text}”. Record it under Accounts."]
  expect not (stored_text(next) else "").contains("payment")
}

test "voiding asks first, and can be undone" {
  tab = open_bens_account(then: [pays(ben, 5.00)])
  for (answer, balance) in [("Cancel", "$7.00 owing"), ("Void", "$12.00 owing")] {
    click_all(tab, ["Void the payment of $5.00 on Jan 5, 2027", css("dialog button", text: answer)])
    expect read(tab, ".statement .badge") == [balance]
  }

  tab.click("Undo")
  expect read(tab, ".statement .badge") == ["$7.00 owing"] and read(tab, "del").is_empty()
}
