// A question can stay open while another tab carries on.
import json
import test_tabs { BrowserTab, css, open_tab }
import ./driver {
  accounts, click_all, enter, notices, open_club, open_statement, read, record_entry, reopen_order,
  settle_button, start_next_order, store_text, stored_text,
}
import ./rules/changes { Change, apply }
import ./rules/helpers { ada, ben, exactly, jan_5, odd_cents_club, only_oil, pays, two_bills_club }

with test_tabs

fn says_why_nothing_was_done(tab: BrowserTab) -> Bool {
  notices(tab).map(it => it.starts_with("Nothing was done, since the club")) == [true]
}

fn place_the_next_order_elsewhere() {
  other = open_tab("/")
  start_next_order(other)
  other.click("Ada")
  enter(other, "Wants: Oil", "3")
  enter(other, "At least: Oil", "1")
  click_all(other, ["Order", "Mark as placed", "Delivery"])
  enter(other, "Arrived: Oil", "2")
}

test "Reopen doesn't clear an order that another tab has placed since it was asked" {
  set_time_limit(120s)
  tab = open_club(odd_cents_club())
  click_all(tab, ["Order", "Reopen the order"])
  place_the_next_order_elsewhere()
  tab.click("Reopen")
  expect tab.is_visible("This order has been placed.") and says_why_nothing_was_done(tab)
  expect accounts(tab)[1] == "Ada: $51.67 owing"
  reopen_order(tab)
  expect tab.is_visible("Mark as placed") and accounts(tab)[1] == "Ada: $24.67 owing"
}

test "Start doesn't finish an order that another tab has placed since it was asked" {
  set_time_limit(120s)
  tab = open_club(odd_cents_club())
  tab.click("Start the next order")
  place_the_next_order_elsewhere()
  click_all(tab, ["Start", "Accounts"])
  expect read(tab, ".finished tbody button") == ["Order 1"] and says_why_nothing_was_done(tab)
  tab.click("Delivery")
  enter(tab, "Arrived: Oil", "3")
  expect accounts(tab)[1] == "Ada: $61.67 owing"
}

table Question | screen: Str | opener: Str            | answer: Str {
  reopen       | "Order"     | "Reopen the order"     | "Reopen"
  start        | "Cases"     | "Start the next order" | "Start"
}

// A frozen tab isn't told of another's change, and one whose save has failed doesn't take it in.
type Hearing = heard | missed | missed_before_asking | after_a_failed_save

// Each of these leaves an order placed, so nothing but the question's age is wrong with its answer.
const deeds_elsewhere: List<List<Change>> = [
  [pays(ben, 1.00)],
  [:set_arrived(only_oil, 2)],
  [:reopen_order, :set_ask(ada, only_oil, exactly(3)), :place_order(jan_5)],
  [:start_next_order, :set_ask(ada, only_oil, exactly(3)), :place_order(jan_5)],
  [:replace_club(odd_cents_club(then: [:rename_club("Elm Street")]))],
]

fn shown_copy(tab: BrowserTab) -> List<u8>? {
  click_all(tab, ["Club", css("main button", text: "Save a copy")])
  tab.downloads().last()?.body
}

test "whatever another tab has done, and however this one learns of it, an answer changes nothing" {
  set_time_limit(240s)
  question = Question.all[each(0..Question.all.size)]
  hearing = Hearing.all[each(0..Hearing.all.size)]
  theirs = json.encode(odd_cents_club(then: deeds_elsewhere[each(0..deeds_elsewhere.size)]))
  tab = open_club(odd_cents_club())
  var expected = copy theirs
  if hearing == :after_a_failed_save {
    tab.set_storage_full(true)
    tab.click("Club")
    enter(tab, "Club name", "Oak Street")
    tab.set_storage_full(false)
    expected = json.encode(odd_cents_club(then: [:rename_club("Oak Street")]))
  }

  if hearing == :missed_before_asking { store_text(tab, theirs, is_heard: false) }
  click_all(tab, [question.screen, question.opener])
  store_text(tab, theirs, is_heard: hearing is :heard | :after_a_failed_save)
  tab.click(question.answer)
  expect stored_text(tab) == theirs and says_why_nothing_was_done(tab)
  expect shown_copy(tab)?.utf8_lossy() == expected

  click_all(tab, [question.screen, question.opener, question.answer, "Order"])
  expect not tab.is_visible("This order has been placed.")
}

test "a change that another tab makes and undoes counts too, but a tab that only looks doesn't" {
  question = Question.all[each(0..Question.all.size)]
  is_changed = each(true, false)
  tab = open_club(odd_cents_club())
  click_all(tab, [question.screen, question.opener])
  tab.hide()
  other = open_tab("/?step=accounts")
  if is_changed { click_all(other, [settle_button("Ben"), "Undo"]) }
  tab.show()
  click_all(tab, [question.answer, "Order"])
  expect says_why_nothing_was_done(tab) == is_changed
  expect tab.is_visible("This order has been placed.") == is_changed
}

test "Remove goes through after another tab's change, unless it would remove somebody else" {
  is_somebody_else = each(true, false)
  var theirs = odd_cents_club(then: [pays(ada, 1.00)])
  if is_somebody_else { theirs.households[1].name = "Di" }
  tab = open_club(odd_cents_club())
  click_all(tab, ["Club", "Remove Ben"])
  store_text(tab, json.encode(theirs), is_heard: each(true, false))
  tab.click("Remove")
  if not is_somebody_else { apply(edit theirs, :remove_household(ben)) }
  expect stored_text(tab) == json.encode(theirs)
  expect says_why_nothing_was_done(tab) == is_somebody_else
}

fn settle_ben_in_a_second_tab() -> BrowserTab {
  second = open_tab("/?step=accounts")
  second.click(settle_button("Ben"))
  second
}

const only_ben_settled: List<Text> = ["Ada: $24.67 owing", "Ben: Settled"]

test "Replace goes through after another tab's change, and Undo brings that change back too" {
  set_time_limit(120s)
  first = open_club(odd_cents_club())
  click_all(first, ["Club", "Start over", "With an empty club"])
  second = settle_ben_in_a_second_tab()
  first.click("Replace")
  for tab in [first, second] {
    expect accounts(tab) == ["The club is $0.00 out of pocket"] and notices(tab).is_empty()
  }

  first.click("Undo")
  for tab in [first, second] { expect accounts(tab)[..2] == only_ben_settled }
}

test "Void goes through after another tab's change, and keeps it" {
  set_time_limit(120s)
  first = open_club(odd_cents_club())
  record_entry(first, "Ada", "Payment", "5")
  first.click(css("[aria-label^='Void the payment']"))
  second = settle_ben_in_a_second_tab()
  first.click(css("dialog button", text: "Void"))
  expect read(first, "del").has("-$5.00") and notices(first).is_empty()
  first.click("All accounts")
  for tab in [first, second] { expect accounts(tab)[..2] == only_ben_settled }
}

test "Remove is refused if another tab has taken the household's payment meanwhile" {
  tab = open_club(odd_cents_club())
  click_all(tab, ["Club", "Remove Ben"])
  _ = settle_ben_in_a_second_tab()
  tab.click("Remove")
  expect notices(tab).map(
    it => it.starts_with(
      "That household can't be removed, since it would be left owing or in credit."
    )
  ) == [true]
  expect accounts(tab)[..2] == only_ben_settled
}

test "an entry that another tab puts in the place of the one in question isn't voided" {
  tab = open_club(two_bills_club(then: [pays(ben, 5.00)]))
  open_statement(tab, "Ben")
  tab.click("Void the payment of $5.00 on Jan 5, 2027")
  theirs = json.encode(two_bills_club(then: [pays(ben, 6.00)]))
  store_text(tab, theirs)
  tab.click(css("dialog button", text: "Void"))
  expect stored_text(tab) == theirs
}
