import json
import test_tabs { css, open_tab }
import ./driver {
  choose_file, enter, open_copy_on_a_phone, open_small_club, read, start_next_order,
}
import ./rules/helpers { jan_5, rice, small_club }

with test_tabs

test "a visitor leaves the example for an empty club, and each screen says what's missing" {
  tab = open_tab("/")
  tab.click("Start your own")
  expect tab.is_visible("Add what your wholesaler sells by the case.")
  tab.click("Cases")
  expect tab.is_visible("An order needs some households and some products.")
  expect not tab.is_visible("Start your own")
  tab.click("Bills")
  expect tab.is_visible("There's nothing to bill until a case is full.")
  tab.click("Sorting")
  expect tab.is_disabled("Mark as placed")
}

test "renaming the example makes it the visitor's own club" {
  tab = open_tab("/?step=setup")
  enter(tab, "Club name", "Elm Street")
  tab.click("Cases")
  expect not tab.is_visible("Start your own") and tab.is_visible("Alvarez")
}

test "starting over asks first, and can be undone" {
  tab = open_small_club()
  tab.click("Club")
  for (answer, name) in [("Cancel", "Our buying club"), ("Replace", "Maple Street Buying Club")] {
    tab.click("Start over")
    tab.click("With the example")
    tab.click(answer)
    expect read(tab, "h1") == [name]
  }

  tab.click("Undo")
  expect read(tab, "h3") == ["Rice", "Oil"]
}

test "each way of replacing the whole club warns that its accounts go too" {
  tab = open_small_club()
  tab.click("Club")
  if each<Str?>("With an empty club", "With the example", none) is some(choice) {
    tab.click("Start over")
    tab.click(choice)
  } else {
    choose_file(tab, json.encode(small_club()).bytes)
  }

  expect tab.has_text(css("dialog"), "accounts go too")
}

test "the example isn't left without a warning once it has an entry" {
  tab = open_tab("/?step=accounts&household=1")
  enter(tab, "Amount", "5")
  tab.click("Cases")
  tab.click("Start your own")
  expect tab.has_text(css("dialog"), "accounts go too")
}

test "an example that has been typed in isn't replaced without asking" {
  tab = open_tab("/")
  tab.click("Alvarez")
  enter(tab, "Wants: Tahini", "1")
  tab.click("Start your own")
  tab.click("Cancel")
  expect tab.value("Wants: Tahini") == "1"
}

test "a saved copy opens in another browser" {
  tab = open_small_club(then: [:place_order(jan_5), :set_arrived(rice, 8)])
  tab.click("Club")
  tab.click("Save a copy")
  phone = open_copy_on_a_phone(tab)
  expect read(phone, ".badge") == ["2 kg short", "1 full case"]
}

test "a file that isn't a club is turned away" {
  tab = open_small_club()
  tab.click("Club")
  choose_file(tab, `{}`.bytes)
  expect tab.is_visible("That file isn't a club that this page saved.") and tab.is_disabled("Undo")
}

test "the next order starts with no asks, at the last invoice's prices" {
  tab = open_small_club(then: [:place_order(jan_5), :reprice(rice, 30.00)])
  tab.click("Ada")
  start_next_order(tab)
  expect read(tab, ".badge") == ["No takers yet", "No takers yet"]
    and tab.value("Wants: Rice") == ""
  expect read(tab, ".terms")[0] == "10 kg for $30.00 · $3.00 per kg"
}
