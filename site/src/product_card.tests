import test_tabs { css, open_tab }
import ./driver { open_club, open_small_club, read }
import ./rules/helpers { Sketch, Small, ada, ben, between, exactly, jan_5, oil, oil_club, rice }

with test_tabs

test "a first visit shows the example's cases" {
  tab = open_tab("/")
  expect read(tab, ".product .badge") == [
    "2 full cases", "2 bottles to go", "3 full cases", "2 full cases", "1 full case", "1 jar to go",
  ]
  expect read(tab, ".summary")[2] == "33 kg wanted, 30 to share. Trimmed by 3."
}

test "the example's olive oil accounts for the household that gets none" {
  lines = read(open_tab("/"), ".summary")
  expect lines[0] == "46 kg wanted, 50 to share. Stretched by 4."
  expect lines[1]
    == "18 bottles wanted, 5 of them by a household that gets none. The rest are trimmed by 1 to make 12."
}

test "a card says what a product costs, how it's shared and who goes without" {
  tab = open_small_club()
  expect read(tab, ".terms")
    == ["10 kg for $25.00 · $2.50 per kg", "6 bottles for $50.00 · $8.33 per bottle"]
  expect read(tab, ".summary") == [
    "9 kg wanted, 10 to share. Stretched by 1.",
    "9 bottles wanted, 3 of them by a household that gets none. That leaves 6.",
  ]
  expect read(tab, ".without") == ["None for Cy."]
}

test "a card's line counts the surplus where nobody goes without" {
  (asked, line) = each(
    (between(9, 9, 12), "9 bottles wanted, stretched by 3, with 3 of surplus, to make 15."),
    (exactly(9), "9 bottles wanted, with 6 of surplus, to make 15."),
    (between(0, 0, 2), "0 bottles wanted, stretched by 2, with 13 of surplus, to make 15."),
  )
  tab = open_club(oil_club([("Ada", asked)], 3, arrived: 15))
  expect read(tab, ".summary") == [line]
}

test "a card's line has each of its parts when all of them apply" {
  tab = open_club(oil_club([("Ada", between(1, 2, 3)), ("Ben", exactly(9))], 4, arrived: 5))
  expect read(tab, ".summary") == [
    "11 bottles wanted, 9 of them by a household that gets none. The rest are stretched by 1 to make 3. With 2 surplus, that's 5.",
  ]
}

test "a card's line is brief when everyone gets just what they want" {
  tab = open_club(oil_club([("Ada", exactly(999)), ("Ben", exactly(1))], 10))
  expect read(tab, ".summary") == ["1,000 bottles wanted, 1,000 to share."]
}

// The number that follows some words in a line, or 0 if the line doesn't have them.
fn number_after(line: Str, words: Str) -> Int {
  rest = line.cut_text(words).1 else return 0
  rest.words().list()[0].replace(".", "").to_int() else panic("not a number")
}

test "wherever someone goes without, the numbers in a card's line add up" (
  sketches: [Sketch; 3],
  arrived: Small,
) {
  set_time_limit(240s)
  asks = sketches.map(it => it.to_ask())
  tab = open_club(
    oil_club([("Ada", asks[0]), ("Ben", asks[1]), ("Cy", asks[2])], 3, arrived: arrived)
  )
  without = read(tab, ".without").first() else return
  line = read(tab, ".summary")[0]
  (wanted, unmet) = (number_after("Of {line}", "Of "), number_after(line, "wanted, "))
  moved = number_after(line, "stretched by ") - number_after(line, "trimmed by ")
  surplus = number_after(line, "With ")
  expect wanted == asks.sum(it => it.want)
  expect unmet
    == [0, 1, 2].sum(h => if without.contains(["Ada", "Ben", "Cy"][h]) { asks[h].want } else { 0 })
  expect surplus == tab.count(css(".cell.surplus"))
  expect wanted - unmet + moved + surplus == arrived
  expect number_after(line, "to make ") + number_after(line, "leaves ") == arrived - surplus
}

test "each unit is drawn for its household, and the next case shows its gap" {
  tab = open_small_club()
  expect read(tab, "[aria-label=Rice] .cell").join(" ") == "Ad Ad Ad Ad Ad Be Be Be Cy Cy"
  expect read(tab, "[aria-label=Oil] .cell.share").join(" ") == "Ad Ad Ad Ad Be Be"
  expect read(tab, ".pending .offered").join(" ") == "Be Cy Cy Cy"
  expect tab.count(css(".pending .open")) == 2 and tab.count(css(".crate")) == 3
}

test "surplus and missing units are drawn too" {
  tab = open_small_club(then: [:place_order(jan_5), :set_arrived(oil, 5)])
  expect tab.attribute(css("[aria-label=Oil] .crates"), "aria-label")
    == "Ada: 4 bottles; Surplus: 1 bottle; Missing: 1 bottle"
  expect tab.count(css(".cell.surplus")) == 1 and tab.count(css(".cell.missing")) == 1
  expect read(tab, ".summary")[1]
    == "9 bottles wanted, 5 of them by households that get none. That leaves 4. With 1 surplus, that's 5."
}

test "a large order is drawn as one bar" {
  tab = open_small_club(then: [:set_ask(ada, rice, between(900, 905, 910))])
  expect read(tab, ".bar .cell") == ["Ad", "Be", "Cy"]
  expect read(tab, "[aria-label=Rice] .badge") == ["91 full cases"]
}

test "the parts of a bar are as wide as their shares" {
  tab = open_small_club(then: [
    :set_ask(ada, rice, exactly(300)),
    :set_ask(ben, rice, between(98, 98, 99)),
  ])
  widths = tab.bounding_boxes(css(".bar .cell")).map(it => it.width)
  expect (widths[0] / widths[1] - 300.0 / 98.0).abs() < 0.05
}

test "a card has the invoice's price once there is one" {
  tab = open_small_club(then: [:place_order(jan_5), :reprice(rice, 31.00)])
  expect read(tab, ".terms")[0] == "10 kg for $31.00 · $3.10 per kg"
}

test "a product that got no case says so once the order is placed" {
  tab = open_small_club(then: [:set_ask(ada, rice, exactly(1)), :place_order(jan_5)])
  expect read(tab, ".badge") == ["Not ordered", "1 full case"]
  expect read(tab, "[aria-label=Rice] .without") == ["None for Ada, Ben and Cy."]
}
