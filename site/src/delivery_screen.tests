import test_tabs { css, role }
import ./driver { enter, notices, open_club, open_small_club, pictured, read }
import ./rules/helpers { exactly, jan_5, oil, oil_club, two_bills_club }

with test_tabs

test "a short or repriced delivery redoes the shares and the invoice" {
  tab = open_small_club()
  tab.click("Delivery")
  tab.click("Mark as placed")
  expect read(tab, ".changes li").is_empty()

  enter(tab, "Arrived: Rice", "8")
  enter(tab, "Arrived: Oil", "5")
  enter(tab, "Price of a case: Oil", "60")
  enter(tab, "Freight and fees", "14")
  tab.reload()
  expect read(tab, ".changes li") == ["Ada 5 → 3 kg", "Ben 2 → none"]
  expect read(tab, ".badge") == ["2 kg short", "1 bottle surplus"]
  expect read(tab, "small.changed") == ["10 kg ordered", "6 bottles ordered", "$50.00 quoted"]
  expect read(tab, "dd") == ["$20.00", "$50.00", "", "$84.00", ""]
}

test "more than was ordered is shared up to everyone's most" {
  tab = open_small_club(then: [:place_order(jan_5)])
  tab.click("Delivery")
  enter(tab, "Arrived: Rice", "11")
  expect read(tab, ".badge")[0] == "1 kg extra"
  enter(tab, "Arrived: Rice", "15")
  expect pictured(tab, "Rice") == "Ada: 6 kg; Ben: 4 kg; Cy: 2 kg; Surplus: 3 kg"
}

test "a count or a price that isn't one changes nothing" {
  tab = open_small_club(then: [:place_order(jan_5)])
  tab.click("Delivery")
  for field in ["Arrived: Rice", "Price of a case: Rice"] {
    shown = tab.value(field)
    for mistake in ["", "-1", "some", "2.5555", "99999999999999999999"] {
      tab.type(field, mistake)
      tab.press("tab")
      expect tab.value(field) == shown and tab.is_disabled("Undo")
    }
  }
}

test "the paper invoice is checked, and a difference can go into the fees" {
  tab = open_small_club(then: [:place_order(jan_5)])
  tab.click("Delivery")
  enter(tab, "Total on the paper invoice", "70")
  expect read(tab, ".waiting")[0].starts_with("The paper invoice is $15.00 less")
  enter(tab, "Total on the paper invoice", "86.20")
  expect read(tab, ".waiting")[0].starts_with("The paper invoice is $1.20 more")
  tab.click("Make freight and fees $11.20")
  expect tab.is_visible("That matches to the cent.") and read(tab, ".total dd") == ["$86.20"]
  enter(tab, "Total on the paper invoice", "")
  expect read(tab, ".notice").is_empty()
}

test "a paper invoice that's a cent off either way is noticed, and the fees can make that up" {
  (paper, direction, freight) = each(("85.01", "more", "$10.01"), ("84.99", "less", "$9.99"))
  tab = open_small_club(then: [:place_order(jan_5)])
  tab.click("Delivery")
  enter(tab, "Total on the paper invoice", paper)
  expect read(tab, ".waiting")[0].starts_with("The paper invoice is $0.01 {direction}")
  tab.click("Make freight and fees {freight}")
  expect read(tab, ".total dd") == ["${paper}"]
}

test "a delivery's surplus can be taken where it's checked in" {
  tab = open_small_club(then: [:place_order(jan_5), :set_arrived(oil, 5)])
  tab.click("Delivery")
  tab.click("Who'll take 1 bottle?")
  tab.click(role(:menuitem, "Ada 5 in all"))
  expect pictured(tab, "Oil") == "Ada: 5 bottles; Missing: 1 bottle"
}

test "units that arrived without being ordered are shown wherever they're billed" {
  tab = open_club(oil_club([("Ada", exactly(2))], 6, arrived: 3))
  tab.click("Order")
  expect tab.is_visible("No case is full yet.")
  tab.click("Sorting")
  expect read(tab, "[aria-label=Oil] li") == ["Surplus 3 bottles"]
  tab.click("Bills")
  expect read(tab, "[aria-label=Surplus] dd") == ["$30.00", "$0.00", "$30.00"]
  tab.click("Delivery")
  expect read(tab, "dd") == ["$30.00", "", "$30.00", ""]
  enter(tab, "Arrived: Oil", "0")
  expect read(tab, ".total dd") == ["$0.00"] and notices(tab).is_empty()
}

test "a count that's typed just before Back is kept" {
  tab = open_small_club(then: [:place_order(jan_5)])
  tab.click("Delivery")
  tab.type("Arrived: Rice", "8")
  tab.back()
  expect read(tab, ".badge")[0] == "2 kg short"
}

test "a price that's refused at Back, and a count that's refused at a reload, are named" {
  tab = open_club(two_bills_club())
  tab.click("Delivery")
  tab.type("Price of a case: Oil", "33..00")
  tab.back()
  expect notices(tab).any(it => it.starts_with("Price of a case: Oil wasn't saved"))
  tab.click("Delivery")
  tab.type("Arrived: Oil", "2 bottles")
  tab.reload()
  expect notices(tab).any(it => it.starts_with("Arrived: Oil wasn't saved"))
  expect read(tab, ".total dd") == ["$36.00"]
}

test "a refused count is reported even if the browser can store nothing more" {
  tab = open_club(two_bills_club())
  tab.click("Delivery")
  tab.set_storage_full(true)
  tab.type("Arrived: Oil", "2 bottles")
  tab.back()
  expect notices(tab).any(it => it.starts_with("Arrived: Oil wasn't saved"))
}

test "a count that's refused says what the box takes" {
  tab = open_club(two_bills_club())
  tab.click("Delivery")
  enter(tab, "Arrived: Oil", each("-1", "2 bottles", "2.5", "100000", ""))
  expect notices(tab).map(it => it.ends_with("It takes a whole number from 0 to 99,999.")) == [true]
}

test "a comma can be the decimal mark, and the currency's sign can come first or last" {
  tab = open_club(two_bills_club())
  tab.click("Delivery")
  enter(tab, "Price of a case: Oil", "33,5")
  enter(tab, "Freight and fees", "$7.50")
  enter(tab, "Total on the paper invoice", "41,00 $")
  expect read(tab, ".total dd") == ["$41.00"] and tab.is_visible("That matches to the cent.")
  tab.click("Bills")
  expect read(tab, ".total dd") == ["$27.33", "$13.67"]
}

test "a price that's unclear or in another currency is refused, with what the box takes" {
  tab = open_club(two_bills_club())
  tab.click("Delivery")
  for mistake in ["1.250", "€33.50", "1,250,50"] {
    enter(tab, "Price of a case: Oil", mistake)
    expect read(tab, ".total dd") == ["$36.00"]
    expect notices(tab) == [
      "Price of a case: Oil wasn't saved as “{mistake}”. It takes an amount from 0 to 1,000,000 with up to two decimals, such as $33.50 or 33,50.",
    ]
  }

  enter(tab, "Price of a case: Oil", "1,250")
  expect read(tab, ".total dd") == ["$1,256.00"] and notices(tab).is_empty()
}

test "a notice that quotes a long mistake can be dismissed on a phone" {
  tab = open_club(two_bills_club())
  tab.resize(360, 800)
  tab.click("Delivery")
  enter(tab, "Freight and fees", "9".repeat(70))
  expect not tab.overflows_horizontally(css(".toast"))
  tab.click("OK")
  expect notices(tab).is_empty()
}
