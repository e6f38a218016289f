import test_tabs { BrowserTab, css, open_tab }
import ./driver { click_all, enter, open_club, open_small_club, pictured, read }
import ./rules/ask { Ask }
import ./rules/books { AccountEntry }
import ./rules/changes { Change }
import ./rules/club { Club, Listing, Name }
import ./rules/helpers {
  Sketch, Small, ada, between, cy, entry, exactly, jan_5, oil, oil_club, oil_listing, rice,
}
import ./rules/money { Price }
import ./rules/rounding { RoundingStep }
import ./steps { Step }

with test_tabs

test "the first order in README.md runs as shown" {
  set_time_limit(120s)
  tab = open_tab("/")
  tab.click("Start your own")
  for name in ["Ada", "Ben"] { enter(tab, "New household", name) }
  tab.click("Add product")
  tab.type("Name", "Oil")
  tab.type("Shared out by the", "bottle")
  tab.type("How many bottles in a case", "6")
  tab.type("Price of a case", "60")
  click_all(tab, ["Save", "Cases", "Ada"])
  for (box, amount) in [("Wants", "4"), ("At least", "3"), ("At most", "5")] {
    enter(tab, "{box}: Oil", amount)
  }

  tab.click("Ben")
  for (box, amount) in [("Wants", "3"), ("At least", "2")] { enter(tab, "{box}: Oil", amount) }
  expect read(tab, ".summary") == ["7 bottles wanted, 6 to share. Trimmed by 1."]
  tab.click("Order")
  enter(tab, "Quoted freight", "5")
  click_all(tab, ["Mark as placed", "Delivery"])
  enter(tab, "Arrived: Oil", "5")
  expect read(tab, ".changes li") == ["Ben 3 → 2 bottles"]
  tab.click("Bills")
  expect read(tab, ".slip dd") == ["$30.00", "$3.00", "$33.00", "$20.00", "$2.00", "$22.00"]
  expect read(tab, ".balance dd") == ["$55.00", "$0.00", "$55.00"]
}

test "a household that's moved up wins the ties, and the keys undo and redo that" {
  tab = open_small_club(then: [:set_ask(cy, oil, exactly(4))])
  tab.click("Club")
  tab.press_in("Move Cy", "space")
  for key in ["up", "up", "space"] { tab.press(key) }
  tab.click("Cases")
  expect read(tab, ".without") == ["None for Ada."]
  tab.press("ctrl+z")
  expect read(tab, ".without") == ["None for Cy."]
  tab.press("ctrl+shift+z")
  expect read(tab, ".without") == ["None for Ada."]
}

// Four bottles can go to Ada and Cy, or to Ben and Cy.
const tied: List<(Name, Ask)> = [("Ada", exactly(1)), ("Ben", exactly(2)), ("Cy", between(2, 2, 3))]

test "every screen gives a short delivery's tie to the top household" {
  tab = open_club(oil_club(tied, 5, arrived: 4))
  expect pictured(tab, "Oil") == "Ada: 1 bottle; Cy: 3 bottles; Missing: 1 bottle"
  tab.click("Delivery")
  expect read(tab, ".changes li") == ["Ben 2 → none", "Cy 2 → 3 bottles"]
  tab.click("Bills")
  expect read(tab, ".total dd") == ["$12.00", "$0.00", "$36.00"]
  tab.click("Sorting")
  expect read(tab, "[aria-label=Oil] li") == ["Ada 1 bottle", "Cy 3 bottles"]
  expect read(tab, ".remark") == ["None for Ben."]
}

test "a case that waits for a taker gives its tie to the top household" {
  tab = open_club(oil_club(tied, 4))
  expect read(tab, ".cell.share") == ["Ad", "Cy", "Cy", "Cy"]
  expect read(tab, ".without") == ["None for Ben."]
  expect read(tab, ".waiting p") == ["One more taker needed: Oil (2 bottles)."]
}

// "$1,234.50" is 123450.
fn cents(shown: Str) -> Int {
  shown.replace("$", "").replace(",", "").replace(".", "").to_int() else panic("not a price")
}

// How many units of a product the sorting sheet has for a household, or as "Surplus".
fn units_on_sheet(tab: BrowserTab, product: Str, name: Str) -> Int {
  entries = read(tab, "[aria-label={product}] li").filter(it => it.starts_with("{name} "))
  entries.sum(it => it.words().list()[1].to_int() else panic("not an amount"))
}

// No claim covers what's drawn, so this reads the three rules back from what would be printed.
test "the printed sheet and bills keep the club's three rules" (
  sketches: [Sketch; 3],
  arrived: [Small; 2],
  case_price: Price,
  freight: Price,
  step: RoundingStep,
) {
  set_time_limit(240s)
  names = ["Ada", "Ben", "Cy", "Surplus"]
  (kilograms, bottles) = (2 * arrived[0], 2 * arrived[1] + 1)
  var changes = List<Change>()
  for h, sketch in sketches { changes.push(:set_ask(h + 1, oil, sketch.to_ask())) }
  changes += [
    :place_order(jan_5),
    :set_arrived(rice, kilograms),
    :set_arrived(oil, bottles),
    :reprice(oil, case_price),
    :set_freight(freight),
    :set_rounding_step(step),
  ]

  tab = open_small_club(then: changes)
  tab.click("Sorting")
  expect names.sum(it => units_on_sheet(tab, "Rice", it)) == kilograms
  shares = names.map(it => units_on_sheet(tab, "Oil", it))
  expect shares.sum() == bottles
  for h, sketch in sketches {
    asked = sketch.to_ask()
    expect shares[h] == 0 or asked.least <= shares[h] <= asked.most
  }

  tab.click("Bills")
  var totals = List<Int>()
  for h, name in names {
    var figures = read(tab, "[aria-label={name}] dd").map(it => cents(it))
    totals.push(figures.pop() else 0)
    expect figures.sum() == totals[h]
    if shares[h] > 0 {
      expect read(tab, "[aria-label={name}] dt")
        .any(it => it.starts_with("Oil, {shares[h]} bottle"))
    }
  }

  expect totals[..3].all(it => it % step.size.units == 0)
  invoice = 250 * kilograms + (case_price.units * bottles + 3) / 6 + freight.units
  expect totals.sum() == invoice
  expect read(tab, ".balance dd").map(it => cents(it)) == [invoice - totals[3], totals[3], invoice]
}

test "every screen fits a phone, even with long names" {
  set_time_limit(120s)
  long = Listing { name: "W".repeat(60), unit: :bottle, case_size: 97, case_price: 999_999.99 }
  tab = open_small_club(then: [
    :rename_household(ada, "M".repeat(60)),
    :edit_product(oil, oil_listing, long),
    :allow_surplus(oil, 99),
    :place_order(jan_5),
  ])
  tab.resize(360, 800)
  for step in Step.all {
    tab.click(step.label)
    expect (step, tab.overflows_horizontally(css("html"))) == (step, false)
  }
}

test "a statement and a finished order fit a phone and open at their top, and every tab shows" {
  set_time_limit(120s)
  long = Listing { ..oil_listing, name: "W".repeat(60), case_price: 999_999.99 }
  name: Name = "M".repeat(60)
  tab = open_small_club(then: [
    :rename_household(cy, name),
    :edit_product(oil, oil_listing, long),
    :place_order(jan_5),
    :record(AccountEntry { ..entry(cy, :payment, 999_999.99), note: "N".repeat(200) }),
    :start_next_order,
  ])
  tab.resize(360, 500)
  expect not tab.overflows_horizontally(css("[role=tablist]"))
  tab.click("Accounts")
  for opener in ["Order 1", "Statement for {name}"] {
    expect not tab.overflows_horizontally(css("html"))
    tab.click(opener)
    expect not tab.overflows_horizontally(css("html")) and tab.bounding_box(css("h2")).y > 0.0
    tab.click("All accounts")
  }
}

test "random clicking and typing never breaks the page" {
  set_time_limit(240s)
  tab = open_small_club(then: if each(true, false) { [:place_order(jan_5)] } else { [] })
  tab.click(each("Cases", "Delivery", "Accounts", "Club"))
  tab.run_random_steps(40)
}
