import test_tabs { css, open_tab, wait }
import ./driver { enter, notices, open_club, open_small_club, pictured, read, stored_club }
import ./rules/allocation { allocate_club }
import ./rules/ask { Ask }
import ./rules/changes { apply }
import ./rules/club { Name }
import ./rules/helpers { between, exactly, jan_5, oil, oil_club, rice }

with test_tabs

test "a household's new amounts change the cases, and are there after a reload" {
  tab = open_small_club()
  tab.click("Cy")
  expect read(tab, ".result") == ["Cy gets 2 kg for $5.00.", "Cy gets none, as things stand."]
  expect read(tab, ".running-total p") == ["$5.67 with freight"]
  expect read(tab, ".share:not(.faded)") == ["Cy", "Cy"]

  enter(tab, "Wants: Rice", "9")
  enter(tab, "At most: Rice", "10")
  expect read(tab, ".result")[0] == "Cy gets 10 kg for $25.00."
  tab.reload()
  expect pictured(tab, "Rice") == "Ada: 6 kg; Ben: 4 kg; Cy: 10 kg"
}

test "a range that makes no sense isn't saved until it's mended" {
  tab = open_small_club()
  tab.click("Ada")
  enter(tab, "Wants: Rice", "15")
  expect tab.is_visible("Not saved. The most can't be less than you want.")
  expect tab.is_disabled("Undo")
  enter(tab, "At most: Rice", "15")
  expect pictured(tab, "Rice") == "Ada: 15 kg; Ben: 3 kg; Cy: 2 kg"
}

test "what's typed goes to its own household when another is picked" {
  tab = open_small_club()
  tab.click("Cy")
  tab.type("Wants: Rice", "3")
  tab.click("Ada")
  expect tab.value("Wants: Rice") == "4"
  expect pictured(tab, "Rice") == "Ada: 4 kg; Ben: 3 kg; Cy: 3 kg"
  tab.click("Done")
  expect tab.count(css(".ask")) == 0
}

test "clearing an ask can be undone and redone" {
  tab = open_small_club()
  tab.click("Cy")
  tab.click("Clear Rice")
  expect pictured(tab, "Rice") == "Ada: 6 kg; Ben: 4 kg"
  tab.click("Undo")
  expect tab.value("Wants: Rice") == "2" and tab.is_disabled("Undo")
  tab.click("Redo")
  expect tab.value("Wants: Rice") == "" and notices(tab).is_empty()
}

test "two tabs keep each other's changes, and neither can undo the other's" {
  first = open_small_club()
  second = open_tab("/")
  first.click("Cy")
  second.click("Ben")
  second.type("At most: Oil", "5")
  enter(first, "Wants: Rice", "3")
  second.press("enter")
  for tab in [first, second] {
    expect pictured(tab, "Rice") == "Ada: 4 kg; Ben: 3 kg; Cy: 3 kg"
    expect pictured(tab, "Oil") == "Ada: 4 bottles; Ben: 5 bottles; Cy: 3 bottles"
  }

  expect first.is_disabled("Undo")
}

test "amounts that another tab's change replaces as they're typed are named in a notice" {
  first = open_small_club()
  second = open_tab("/")
  for tab in [first, second] { tab.click("Cy") }

  first.type("Wants: Rice", "4")
  enter(second, "Wants: Rice", "3")
  expect first.value("Wants: Rice") == "3" and notices(first) == ["Rice for Cy wasn't saved."]
}

test "saving the same ask again leaves nothing to undo" {
  tab = open_small_club()
  tab.click("Cy")
  enter(tab, "At most: Rice", "2")
  expect tab.is_disabled("Undo")
}

test "a household is told if the next is picked while its amounts can't be saved" {
  tab = open_small_club()
  tab.click("Ada")
  tab.type("Wants: Rice", "15")
  tab.click("Ben")
  expect tab.is_visible("Rice for Ada wasn't saved. The most can't be less than you want.")
}

test "amounts that leave the screen are either saved, or named in a notice that stays" {
  set_time_limit(120s)
  (box, text, saved) = each(
    ("Wants", "5", some(between(3, 5, 6))),
    ("Wants", "", none),
    ("At least", "5", none),
    ("At most", "3", none),
    ("At most", "6.5", none),
  )
  tab = open_small_club()
  tab.click("Bills")
  tab.click("Cases")
  tab.click("Ada")
  tab.type("{box}: Rice", text)
  way_out = each("Ben", "Ada", "Done", "Order", "back")
  if way_out == "back" { tab.back() } else { tab.click(way_out) }

  wait(1m)
  ours = stored_club(tab) else panic("unreadable")
  expect ours.households[0].ask_for(rice) == (saved else between(3, 4, 6))
  expect read(tab, ".toast").map(it => it.starts_with("Rice for Ada wasn't saved."))
    == (if saved is none { [true] } else { [] })
}

test "a household that was left out can ask for the same again when there's some to spare" {
  tab = open_small_club(then: [:place_order(jan_5), :set_arrived(oil, 12)])
  tab.click("Cy")
  expect read(tab, ".result")[1].starts_with("Cy was left out of the order.")
  tab.click("Ask again for Oil")
  expect pictured(tab, "Oil") == "Ada: 4 bottles; Ben: 3 bottles; Cy: 3 bottles; Surplus: 2 bottles"
}

// Ada is left out of this order. The other two only go without when it's short.
test "whoever would gain by asking for the same again can do that, and gets what the rules give" {
  set_time_limit(120s)
  list: List<(Name, Ask)> = [("Ada", exactly(3)), ("Ben", exactly(4)), ("Cy", exactly(2))]
  ours = oil_club(list, 6, arrived: each(0, 3, 5, 6, 12))
  h = each(0..3)
  (household, oil_id) = (ours.households[h], ours.products[0].id)
  var asked_again = copy ours
  apply(edit asked_again, :set_ask(household.id, oil_id, household.ask_for(oil_id)))
  units = allocate_club(asked_again).lines[0].units[h]

  tab = open_club(ours)
  tab.click(household.name)
  if h > 0 { expect not tab.is_visible("Ask again for Oil") }
  if units == allocate_club(ours).lines[0].units[h] { return }
  tab.click("Ask again for Oil")
  expect read(tab, ".result strong") == ["{units} bottles"]
  expect not tab.is_visible("Ask again for Oil")
}
