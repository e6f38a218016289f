import test_tabs { BrowserTab, open_blank_tab, wait }
import time
import ./driver { enter, notices, open_club, read }
import ./rules/helpers { two_bills_club, undated }

with test_tabs

const box = "Date of the order"

// The dates on the bills, and then on the sorting sheet.
fn dates_shown(tab: BrowserTab) -> List<Text> {
  tab.click("Bills")
  on_bills = read(tab, ".dated")
  tab.click("Sorting")
  on_bills + read(tab, ".dated")
}

test "an order is dated the day that it's placed, where the person is" {
  (zone, hours) = each(("Pacific/Kiritimati", 14), ("Pacific/Pago_Pago", -11))
  tab = open_blank_tab()
  tab.set_time_zone(zone)
  tab.visit("/?step=delivery")
  wait(48h)
  tab.click("Mark as placed")
  expect tab.value(box) == "{time.date(Clock.now() + 1h * hours)}"
}

test "an order's date is corrected on Delivery, and shown on the bills and the sorting sheet" {
  tab = open_club(undated(two_bills_club()))
  expect dates_shown(tab) == List.filled<Text>(3, "Undated order")
  tab.click("Delivery")
  enter(tab, box, "2026-12-31")
  tab.reload()
  expect dates_shown(tab) == List.filled<Text>(3, "Order of Dec 31, 2026")
}

test "a date that's typed key by key is one change" {
  set_time_limit(120s)
  tab = open_club(two_bills_club())
  tab.click("Delivery")
  tab.focus(box)
  for key in ["1", "2", "3", "1", "2", "0", "2", "6", "enter"] { tab.press(key) }
  expect tab.value(box) == "2026-12-31" and notices(tab).is_empty()
  tab.click("Undo")
  expect tab.value(box) == "2027-01-05" and tab.is_disabled("Undo")
}

test "half a date is named in a notice, whether or not the order had a date" {
  set_time_limit(120s)
  (ours, key, kept) = each(
    (two_bills_club(), "backspace", "Order of Jan 5, 2027"),
    (undated(two_bills_club()), "3", "Undated order"),
  )
  tab = open_club(ours)
  tab.click("Delivery")
  tab.press_in(box, key)
  expect dates_shown(tab)[0] == kept
  expect notices(tab) == [
    "Date of the order wasn't saved as a blank. It takes a day, a month and a year of four digits.",
  ]
}
