import test_tabs { css, open_tab }
import ./driver { enter, notices, open_small_club, pictured, read, table_rows }
import ./rules/helpers { jan_5 }

with test_tabs

test "households are added, renamed and removed" {
  tab = open_small_club()
  tab.click("Club")
  tab.click("Add household")
  expect tab.is_visible("Give the household a name.")
  enter(tab, "New household", " ada")
  expect tab.is_visible("That name is already in the list.")
  enter(tab, "New household", "Di")
  enter(tab, "Name of Ben", "Bo")
  tab.click("Remove Cy")
  tab.click("Remove")
  tab.back()
  expect read(tab, ".picker button") == ["Ada", "Bo", "Di"]
  expect pictured(tab, "Rice") == "Ada: 6 kg; Bo: 4 kg"
}

test "a name that's blank or taken goes back to what it was" {
  tab = open_small_club()
  tab.click("Club")
  enter(tab, "Name of Ben", each(" ", "Ada"))
  expect tab.value("Name of Ben") == "Ben" and tab.count(css(".toast")) == 1
}

test "a product is added once its form is complete" {
  tab = open_small_club()
  tab.click("Club")
  tab.click("Add product")
  enter(tab, "Name", "Honey")
  expect tab.is_visible("Fill in the name, the size of a case and its price.")
  tab.type("Shared out by the", "jar")
  tab.type("How many jars in a case", "8")
  tab.type("Price of a case", "44")
  expect tab.is_visible("That's $5.50 per jar.")
  tab.click("Save")
  expect table_rows(tab)[2] == "Honey | 8 jars | $44.00 | "
  tab.click("Cases")
  expect read(tab, "[aria-label=Honey] .badge") == ["No takers yet"]
}

test "a product's form says what its boxes take, and takes a price as any other box does" {
  tab = open_small_club(then: [:set_currency(:eur)])
  tab.click("Club")
  tab.click("Edit Rice")
  enter(tab, "How many kg in a case", "2.5")
  expect read(tab, "form p.danger")
    == ["Check the size of a case. It takes a whole number from 1 to 999."]
  tab.type("How many kg in a case", "10")
  enter(tab, "Price of a case", "$33.50")
  expect read(tab, "form p.danger")[0].ends_with("such as €33.50 or 33,50.")
  enter(tab, "Price of a case", "33,5 €")
  expect table_rows(tab)[0] == "Rice | 10 kg | €33.50 | "
}

test "a half-filled product that's closed without Save or Cancel leaves a notice" {
  tab = open_small_club()
  tab.click("Club")
  for is_changed in [false, true] {
    tab.click("Edit Rice")
    if is_changed { tab.type("Price of a case", "99") }
    tab.press("escape")
    expect notices(tab) == (if is_changed { ["Your edit of Rice wasn't saved."] } else { [] })
  }
}

test "a product is edited or removed, and Cancel changes nothing" {
  tab = open_small_club()
  tab.click("Club")
  tab.click("Edit Rice")
  tab.type("Price of a case", "99")
  tab.click("Cancel")
  tab.click("Edit Rice")
  enter(tab, "How many kg in a case", "4")
  tab.click("Edit Oil")
  tab.click("Remove product")
  tab.type("Currency", "EUR")
  expect table_rows(tab) == ["Rice | 4 kg | €25.00 | "]
}

test "a half-filled product isn't left without asking, but an untouched one is" {
  tab = open_small_club()
  tab.click("Club")
  tab.click(each("Add product", "Edit Rice"))
  (box, text) = each(
    ("Name", "Honey"),
    ("Shared out by the", "jar"),
    ("How many kg in a case", "8"),
    ("Price of a case", "44"),
    ("How many kg in a case", "lots"),
    ("Price of a case", "33..00"),
  )
  untouched = tab.value(box)
  tab.type(box, text)
  tab.back()
  expect tab.value(box) == text
  tab.type(box, untouched)
  tab.back()
  expect tab.is_visible("Who's ordering?")
}

test "a household's name that hasn't been added yet waits while another screen is open" {
  tab = open_small_club()
  tab.click("Club")
  tab.type("New household", "Di")
  tab.back()
  tab.click("Club")
  expect tab.value("New household") == "Di"
}

test "a product's form that was left open doesn't put back a price that another tab changed" {
  first = open_small_club()
  first.click("Club")
  first.click("Edit Oil")
  second = open_tab("/?step=setup")
  second.click("Edit Oil")
  enter(second, "Price of a case", "60")
  enter(first, "Name", "Olive oil")
  expect table_rows(second)[1] == "Oil | 6 bottles | $60.00 | "
  expect first.is_visible("That was changed in another tab. Cancel, and edit it again.")
}

test "changing a product's unit warns of the asks that it would change, if there are any" {
  has_asks = each(true, false)
  tab = open_small_club(then: if has_asks { [] } else { [:place_order(jan_5), :start_next_order] })
  tab.click("Club")
  tab.click("Edit Rice")
  warning = "Households have asked for this in kg. Their numbers stay the same, and will mean lb."
  expect read(tab, "form p.danger").is_empty()
  tab.type("Shared out by the", "lb")
  expect tab.is_visible(warning) == has_asks
}

test "the list says why nobody can be moved, once the order is placed" {
  is_placed = each(true, false)
  tab = open_small_club(then: if is_placed { [:place_order(jan_5)] } else { [] })
  tab.click("Club")
  expect tab.has_text(css("main"), "nobody can be moved, since that could swap two bills")
    == is_placed
}

test "the currency can't be changed once an order is finished, and Club says so" {
  is_finished = each(true, false)
  tab = open_small_club(
    then: if is_finished { [:place_order(jan_5), :start_next_order] } else { [] }
  )
  tab.click("Club")
  expect tab.is_disabled("Currency") == is_finished
  expect tab.is_visible("The currency can't be changed once there's an entry or a finished order.")
    == is_finished
}

test "products are locked while the order is placed" {
  tab = open_small_club(then: [:place_order(jan_5)])
  tab.click("Club")
  expect tab.is_disabled("Add product") and tab.is_disabled("Edit Rice")
}
