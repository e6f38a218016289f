import test_tabs { role }
import ./driver { enter, open_small_club, pictured, read }
import ./rules/helpers { jan_5, oil }

with test_tabs

test "one more taker fills the case, and everyone gets some" {
  tab = open_small_club()
  expect read(tab, ".waiting p") == ["One more taker needed: Oil (2 bottles)."]
  tab.click("Copy for the group chat")
  expect tab.copied() == "Our buying club needs one more taker for Oil (2 bottles). Anyone?"

  tab.click("Who'll take 2 bottles?")
  tab.click(role(:menuitem, "Ben 5 in all"))
  expect pictured(tab, "Oil") == "Ada: 4 bottles; Ben: 5 bottles; Cy: 3 bottles"
  expect tab.is_visible("Every unit has a taker.")
}

test "the club can buy the case anyway, and change its mind" {
  tab = open_small_club()
  tab.click("Who'll take 2 bottles?")
  tab.click("The club, as $16.67 of surplus")
  expect pictured(tab, "Oil") == "Ada: 4 bottles; Ben: 3 bottles; Cy: 3 bottles; Surplus: 2 bottles"
  tab.click("Who'll take 2 bottles?")
  tab.click("Nobody, so order without surplus")
  expect tab.is_visible("2 bottles to go")
}

test "the club doesn't order more surplus than it agreed to" {
  tab = open_small_club()
  tab.click("Who'll take 2 bottles?")
  tab.click("The club, as $16.67 of surplus")
  tab.click("Ben")
  enter(tab, "At most: Oil", "2")
  expect tab.is_visible("3 bottles to go")
}

test "a household that missed out on a short delivery can settle for the surplus" {
  tab = open_small_club(then: [:place_order(jan_5), :set_arrived(oil, 5)])
  expect read(tab, ".without") == ["None for Ben and Cy."]
  tab.click("Who'll take 1 bottle?")
  tab.click(role(:menuitem, "Ben"))
  expect pictured(tab, "Oil") == "Ada: 4 bottles; Ben: 1 bottle; Missing: 1 bottle"
}

test "nothing is said of takers while nobody has asked for anything" {
  tab = open_small_club(then: [:place_order(jan_5), :start_next_order])
  expect read(tab, ".notice").is_empty()
}
