import json
import test_tabs { open_tab }
import ./driver { accounts, notices, open_club, read, settle_button, store_text, stored_text }
import ./rules/club { empty_club }
import ./rules/helpers { ada, ben, entry, only_oil, pays, two_bills_club }

with test_tabs

test "one press settles a household, and a double click records one payment" {
  tab = open_club(two_bills_club())
  expect accounts(tab)
    == ["Ada: $24.00 owing", "Ben: $12.00 owing", "The club is $36.00 out of pocket"]
  tab.double_click(settle_button("Ada"))
  expect accounts(tab) == ["Ada: Settled", "Ben: $12.00 owing", "The club is $12.00 out of pocket"]
  expect tab.is_disabled(settle_button("Ada")) and notices(tab).is_empty()
  tab.click("Undo")
  expect tab.is_disabled("Undo")
}

test "the club's figure is shown beside what makes it up" {
  tab = open_club(two_bills_club(then: [
    pays(ada, 70.00),
    :record(entry(ada, :refund, 3.00)),
    :record(entry(ben, :write_off, 2.00)),
    :set_arrived(only_oil, 5),
  ]))
  expect accounts(tab) == ["Ada: $44.60 in credit", "Ben: $20.40 owing", "The club is $11.00 ahead"]
  expect read(tab, ".cash dd") == ["$56.00", "$3.00", "$70.00"]
  expect read(tab, ".parts dd") == ["$20.40", "$44.60", "$11.20", "$2.00"]
}

test "an empty club has no accounts, and estimates don't count" {
  expect accounts(open_club(empty_club)) == ["The club is $0.00 out of pocket"]
  expect accounts(open_club(two_bills_club(then: [:reopen_order])))
    == ["Ada: Settled", "Ben: Settled", "The club is $0.00 out of pocket"]
}

test "two tabs settle different households, and neither entry is lost" {
  first = open_club(two_bills_club())
  first.click("Accounts")
  second = open_tab("/?step=accounts")
  first.click(settle_button("Ada"))
  second.click(settle_button("Ben"))
  expect accounts(first) == ["Ada: Settled", "Ben: Settled", "The club is $0.00 out of pocket"]
  expect first.is_disabled("Undo")
}

test "a household that another tab has only just settled isn't settled twice" {
  tab = open_club(two_bills_club())
  tab.click("Accounts")
  settled = json.encode(two_bills_club(then: [pays(ada, 24.00)]))
  store_text(tab, settled, is_heard: false)
  tab.click(settle_button("Ada"))
  expect notices(tab)[0].starts_with("That account has just changed.")
  expect stored_text(tab) == settled
}
