import test_tabs { css }
import time { Date }
import ./driver { Medium, click_all, open_club, read, show_on, table_rows, tables_fit }
import ./rules/books { AccountEntry }
import ./rules/changes { Change, apply }
import ./rules/helpers {
  ada, ben, entry, exactly, jan_5, odd_cents_club, only_oil, pays, two_bills_club, undated,
}

with test_tabs

const dec_31 = Date { year: 2026, month: 12, day: 31 }

test "a statement goes by date, with an undated bill first, and bills before that day's entries" {
  var ours = undated(two_bills_club())
  changes: List<Change> = [
    :start_next_order,
    pays(ada, 9.00),
    pays(ben, 12.00),
    :record(entry(ada, :write_off, 1.00)),
    pays(ada, 2.00),
    :record(AccountEntry { ..entry(ada, :payment, 30.00), date: dec_31, note: "Cash" }),
    :void_entry(3, entry(ada, :payment, 2.00)),
    :set_ask(ada, only_oil, exactly(3)),
    :place_order(jan_5),
  ]

  for change in changes { apply(edit ours, change) }
  tab = open_club(ours)
  click_all(tab, ["Accounts", "Statement for Ada"])
  tab.reload()
  expect read(tab, "tbody tr").size == 6 and read(tab, ".statement .badge") == ["$20.00 owing"]
  expect table_rows(tab) == [
    "Bill for order 1 | Undated | $24.00 | $24.00 owing | ",
    "Payment: Cash | Dec 31, 2026 | -$30.00 | $6.00 in credit | Void",
    "Bill for the placed order | Jan 5, 2027 | $36.00 | $30.00 owing | ",
    "Payment | Jan 5, 2027 | -$9.00 | $21.00 owing | Void",
    "Write-off | Jan 5, 2027 | -$1.00 | $20.00 owing | Void",
    "Payment (voided) | Jan 5, 2027 | -$2.00 | $20.00 owing | ",
  ]
  expect read(tab, "del") == ["Payment", "Jan 5, 2027", "-$2.00"]

  tab.click("Copy the statement")
  expect tab.copied() == """
    Our buying club: statement for Ada
    Undated · Bill for order 1 · $24.00 · $24.00 owing
    Dec 31, 2026 · Payment: Cash · -$30.00 · $6.00 in credit
    Jan 5, 2027 · Bill for the placed order · $36.00 · $30.00 owing
    Jan 5, 2027 · Payment · -$9.00 · $21.00 owing
    Jan 5, 2027 · Write-off · -$1.00 · $20.00 owing
    Jan 5, 2027 · Payment · -$2.00 (voided) · $20.00 owing
    Balance: $20.00 owing
    """
}

test "a statement has a bill for what was wanted and didn't come, but none for no ask" {
  tab = open_club(two_bills_club(then: [:add_household("Cy"), :set_arrived(only_oil, 1)]))
  click_all(tab, ["Accounts", "Statement for Ben"])
  expect table_rows(tab) == ["Bill for the placed order | Jan 5, 2027 | $0.00 | Settled | "]
  click_all(tab, ["All accounts", "Statement for Cy"])
  expect tab.is_visible("There are no bills or entries yet.")
}

test "Back and a button both lead from a statement to all the accounts" {
  tab = open_club(two_bills_club())
  click_all(tab, ["Accounts", "Statement for Ada"])
  if each(true, false) { tab.back() } else { tab.click("All accounts") }
  expect read(tab, "h2") == ["Accounts"]
  click_all(tab, ["Statement for Ada", "Bills"])
  expect read(tab, "h2") == ["Bills"]
  tab.back()
  expect read(tab, "h2") == ["Statement for Ada"]
}

test "a removed household is listed only if it has a statement" {
  tab = open_club(two_bills_club(then: [
    pays(ben, 12.00),
    :start_next_order,
    :add_household("Cy"),
    :remove_household(4),
    :remove_household(ben),
  ]))
  tab.click("Accounts")
  expect read(tab, ".former .household") == ["Ben"]
}

test "a printed statement has no controls" {
  set_time_limit(120s)
  tab = open_club(two_bills_club(then: [pays(ada, 5.00)]))
  click_all(tab, ["Accounts", "Statement for Ada"])
  expect tab.is_visible(css("main button, main input"))
  tab.set_printing(true)
  expect tab.is_visible("Statement for Ada") and tab.is_visible("-$5.00")
  expect not tab.is_visible(css("main button, main input"))
}

test "a long link in a note leaves every figure in sight, and is copied unbroken" {
  set_time_limit(120s)
  link = "https://example.com/receipts/" + "A1b2".repeat(30)
  tab = open_club(odd_cents_club(then: [
    :record(AccountEntry { ..entry(ada, :payment, 20.00), note: link }),
  ]))
  click_all(tab, ["Accounts", "Statement for Ada", "Copy the statement"])
  expect (tab.copied() else "").contains("Jan 5, 2027 · Payment: {link} · -$20.00 · $4.67 owing")
  for medium in Medium.all {
    show_on(tab, medium)
    expect (medium, tables_fit(tab, medium)) == (medium, true)
    for text in ["Payment: {link}", "$24.67", "-$20.00", "$4.67 owing"] {
      expect tab.is_visible(text)
    }

    expect read(tab, "tbody td").count(it => it.ends_with("Jan 5, 2027")) == 2
  }
}
