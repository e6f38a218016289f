import json
import test_tabs { BrowserTab, css, open_tab, role }
import time { Date }
import ./driver {
  accounts, click_all, enter, open_club, open_copy_on_a_phone, read, settle_button, store_text,
  stored_club,
}
import ./rules/accounts as ledger { books_now }
import ./rules/changes { apply }
import ./rules/club_reader { read_club }
import ./rules/helpers { ada, ben, odd_cents_club }
import ./steps { Step }

with test_tabs

const all_settled: List<Text> = ["Ada: Settled", "Ben: Settled", "The club is $0.00 out of pocket"]

fn is_warning(tab: BrowserTab) -> Bool { tab.count(role(:alert), showing: "aren't stored") > 0 }

fn dismiss_all(tab: BrowserTab) {
  while tab.is_visible("Dismiss") { tab.click("Dismiss") }
}

fn asks_at_reload(tab: BrowserTab) -> Bool {
  earlier = tab.browser_messages().size
  tab.reload()
  tab.browser_messages()[earlier..] == ["Leave site?"]
}

fn settle_ada_with_no_room() -> BrowserTab {
  tab = open_club(odd_cents_club())
  tab.click("Accounts")
  tab.set_storage_full(true)
  tab.click(settle_button("Ada"))
  tab
}

test "payments that aren't stored are warned of on every screen, and can be saved as a copy" {
  set_time_limit(120s)
  tab = settle_ada_with_no_room()
  dismiss_all(tab)
  tab.click(settle_button("Ben"))
  for step in Step.all {
    tab.click(step.label)
    expect (step, is_warning(tab)) == (step, true)
  }

  expect tab.texts(css(".unstored button")) == ["Save a copy"]
  tab.click(css(".unstored button"))
  phone = open_copy_on_a_phone(tab)
  expect accounts(phone) == all_settled
  expect asks_at_reload(tab) and not is_warning(tab)
}

test "the warning isn't printed" {
  set_time_limit(120s)
  tab = settle_ada_with_no_room()
  tab.click("Bills")
  expect is_warning(tab)
  tab.set_printing(true)
  expect not is_warning(tab) and tab.is_visible("To pay")
}

test "closing the tab asks first, but Back to another screen doesn't" {
  tab = settle_ada_with_no_room()
  tab.back()
  expect tab.is_visible("Who's ordering?") and tab.browser_messages().is_empty()
  tab.close()
  expect open_tab("/").browser_messages() == ["Leave site?"]
}

test "once there's room, the next change stores everything, and the warning goes" {
  tab = settle_ada_with_no_room()
  tab.set_storage_full(false)
  expect is_warning(tab)
  tab.click(settle_button("Ben"))
  expect not is_warning(tab) and not asks_at_reload(tab) and accounts(tab) == all_settled
}

test "a tab goes on warning of its own payment when another tab stores a different one" {
  first = settle_ada_with_no_room()
  first.set_storage_full(false)
  second = open_tab("/?step=accounts")
  second.click(settle_button("Ben"))
  expect accounts(first)[0] == "Ada: Settled" and is_warning(first) and not is_warning(second)
  expect asks_at_reload(first) and accounts(first)[..2] == ["Ada: $24.67 owing", "Ben: Settled"]
}

test "what's being typed at a reload is asked about if it can't be stored" {
  is_full = each(true, false)
  tab = open_club(odd_cents_club())
  tab.click("Delivery")
  tab.set_storage_full(is_full)
  tab.type("Arrived: Oil", "2")
  expect asks_at_reload(tab) == is_full
  expect tab.value("Arrived: Oil") == (if is_full { "3" } else { "2" })
}

test "the example has nothing to lose until it's changed" {
  tab = open_tab("/?step=setup")
  if each(true, false) { store_text(tab, "broken") }
  tab.set_storage_full(true)
  tab.reload()
  expect not is_warning(tab)
  enter(tab, "Club name", "Elm Street")
  expect is_warning(tab)
  tab.click("Undo")
  expect not is_warning(tab) and not asks_at_reload(tab)
}

test "Undo with no room is warned of, until Redo brings back what's stored" {
  tab = open_club(odd_cents_club())
  click_all(tab, ["Accounts", settle_button("Ada")])
  tab.set_storage_full(true)
  tab.click("Undo")
  expect accounts(tab)[0] == "Ada: $24.67 owing" and is_warning(tab)
  tab.click("Redo")
  expect accounts(tab)[0] == "Ada: Settled" and not is_warning(tab)
  expect not asks_at_reload(tab) and accounts(tab)[0] == "Ada: Settled"
}

test "a payment that another tab records again is stored, and so is the next" {
  first = settle_ada_with_no_room()
  first.set_storage_full(false)
  open_tab("/?step=accounts").click(settle_button("Ada"))
  expect not is_warning(first)
  first.click(settle_button("Ben"))
  expect not asks_at_reload(first) and accounts(first) == all_settled
}

test "the warning is in view at the foot of a long screen, on a phone too" {
  set_time_limit(120s)
  tab = open_club(odd_cents_club())
  tab.resize(each(1280, 360), 400)
  tab.click("Accounts")
  tab.set_storage_full(true)
  tab.click(settle_button("Ben"))
  expect tab.bounding_box(css("h1")).y < 0.0 and tab.bounding_box(css(".unstored")).y == 0.0
  expect not tab.overflows_horizontally(css("html"))
}

table Payer | id: Int | label: Str {
  first     | ada     | "Ada"
  second    | ben     | "Ben"
}

type Event =
  | settle(Payer)
  | settle_elsewhere(Payer)
  | undo
  | redo
  | dismiss
  | fill
  | make_room
  | damage
  | discard

type Events = List<Event> where it.size <= 12

// The day on which a test's clock starts, so that both tabs can record the very same payment.
const today = Date { year: 2027, month: 3, day: 1 }

fn stored_payers(tab: BrowserTab) -> List<Payer> {
  kept = stored_club(tab) else return []
  Payer.all.filter(payer => kept.books.entries.any(it => it.household == payer.id))
}

fn shown_payers(tab: BrowserTab) -> List<Payer> {
  badges = read(tab, ".accounts .badge")
  Payer.all.filter(it => badges[Int(it)] == "Settled")
}

fn click_if_offered(tab: BrowserTab, target: Str) {
  if tab.count(target) > 0 and tab.is_enabled(target) { tab.click(target) }
}

fn go_through(tab: BrowserTab, event: Event) {
  match event {
    :settle(payer) => click_if_offered(tab, settle_button(payer.label))
    :settle_elsewhere(payer) => {
      var theirs = stored_club(tab) else return
      owed = books_now(theirs).balance_of(payer.id)
      apply(edit theirs, :settle_up(payer.id, owed, today)) catch _ { return }
      store_text(tab, json.encode(theirs))
    }
    :undo => click_if_offered(tab, "Undo")
    :redo => click_if_offered(tab, "Redo")
    :dismiss => dismiss_all(tab)
    :fill => tab.set_storage_full(true)
    :make_room => tab.set_storage_full(false)
    :damage => store_text(tab, "broken")
    :discard => if tab.is_visible("Discard it") { click_all(tab, ["Discard it", "Discard"]) }
  }
}

fn expect_no_silent_loss(events: [Event]) {
  tab = open_club(odd_cents_club())
  tab.click("Accounts")
  var paid_elsewhere = List<Payer>()
  for event in events {
    (shown, stored) = (shown_payers(tab), stored_payers(tab))
    go_through(tab, event)
    if event is :settle_elsewhere(payer) and not stored.has(payer) and not shown.has(payer) {
      paid_elsewhere.push(payer)
    }

    if stored_club(tab) is none { paid_elsewhere = [] }

    // Only Undo takes a payment off the screen, and nothing here erases another tab's.
    expect event == :undo or shown.all(it => shown_payers(tab).has(it))
    expect paid_elsewhere.all(it => stored_payers(tab).has(it))

    if is_warning(tab) {
      tab.click(css(".unstored button"))
      expect read_club(tab.downloads().last()?.body.utf8_lossy() else "") != stored_club(tab)
    } else {
      expect stored_club(tab) is not none and shown_payers(tab) == stored_payers(tab)
    }
  }

  expect is_warning(tab) == asks_at_reload(tab)
}

test "whatever happens, the page warns just while what it shows isn't stored" (events: Events) {
  set_time_limit(240s)
  expect_no_silent_loss(events)
}

test "Undo in a tab that couldn't save doesn't erase what another tab has stored since" {
  expect_no_silent_loss([:fill, :settle(:first), :make_room, :settle_elsewhere(:second), :undo])
}

test "once what wasn't stored is put back by hand, the tab takes another's change and can't undo it" {
  first = open_club(odd_cents_club())
  first.click("Delivery")
  first.set_storage_full(true)
  enter(first, "Arrived: Oil", "2")
  first.set_storage_full(false)
  open_tab("/?step=accounts").click(settle_button("Ben"))
  enter(first, "Arrived: Oil", "3")
  expect first.is_disabled("Undo") and not is_warning(first)
  expect stored_payers(first) == [:second] and accounts(first)[1] == "Ben: Settled"
}

test "a club that's only on the screen is warned of, and outlasts a discard with no room" {
  expect_no_silent_loss([:settle(:first), :damage, :fill, :discard])
}
