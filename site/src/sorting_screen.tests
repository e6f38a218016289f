import test_tabs
import ./driver { enter, open_small_club, read }
import ./rules/helpers { jan_5, oil }

with test_tabs

test "every unit that arrived is on the sheet" {
  tab = open_small_club(then: [:place_order(jan_5), :set_arrived(oil, 5)])
  tab.click("Sorting")
  expect read(tab, ".checklist > .muted") == ["Arrived: 10 kg", "Arrived: 5 bottles"]
  expect read(tab, "[aria-label=Rice] li") == ["Ada 5 kg", "Ben 3 kg", "Cy 2 kg"]
  expect read(tab, "[aria-label=Oil] li") == ["Ada 4 bottles", "Surplus 1 bottle"]
  expect read(tab, ".remark") == ["None for Ben and Cy."]
}

test "a tick is kept, but lapses if its share changes" {
  tab = open_small_club(then: [:place_order(jan_5)])
  tab.click("Sorting")
  tab.click("Ada 4 bottles")
  tab.click("Ben 2 bottles")
  tab.reload()
  tab.click("Delivery")
  enter(tab, "Arrived: Oil", "5")
  tab.click("Sorting")
  expect tab.is_checked("Ada 4 bottles") and not tab.is_checked("Ben none")
  expect tab.is_visible("Changed since you packed 2 bottles.")
  tab.click("Ben none")
  expect not tab.is_visible("Changed since you packed 2 bottles.")
}
