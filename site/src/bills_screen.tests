import test_tabs
import ./driver {
  accounts, click_all, enter, open_club, open_small_club, read, record_entry, reopen_order, slip,
  start_next_order,
}
import ./rules/books { EntryAmount }
import ./rules/changes { Change }
import ./rules/helpers {
  ada, ben, entry, exactly, jan_5, odd_cents_club, oil, only_oil, pays, rice, short_delivery,
  two_bills_club,
}

with test_tabs

test "the bills are estimates until the order is placed" {
  tab = open_small_club(then: [:add_household("Di")])
  tab.click("Bills")
  expect read(tab, "h2") == ["Estimated bills"] and read(tab, "h3") == ["Ada", "Ben", "Cy"]
  expect read(tab, "[aria-label=Ada] .total dt") == ["Estimated total"]
  expect read(tab, ".dated").is_empty()
  expect read(tab, ".total dd") == ["$51.94", "$27.39", "$5.67"]
  expect read(tab, ".balance dd") == ["$85.00", "$0.00", "$85.00"]
}

test "after a short, repriced delivery the bills and the surplus come to the invoice" {
  tab = open_small_club(then: short_delivery)
  tab.click("Bills")
  expect read(tab, ".balance dd") == ["$78.00", "$12.00", "$90.00"]
  expect read(tab, "[aria-label=Ada] dt") == [
    "Rice, 5 kg at $2.50 per kg Wanted 4 kg.",
    "Oil, 4 bottles at $10.00 per bottle A case was $60.00, not $50.00.",
    "Share of freight",
    "Total",
  ]
  expect read(tab, "[aria-label=Ada] dd") == ["$12.50", "$40.00", "$10.50", "$63.00"]
  expect read(tab, "[aria-label=Surplus] dd") == ["$10.00", "$2.00", "$12.00"]

  tab.click("Copy the bill for Ben")
  expect tab.copied() == """
    Our buying club: Ben
    Order of Jan 5, 2027
    Rice, 3 kg at $2.50 per kg: $7.50
    Oil, none: $0.00
    Share of freight: $1.50
    Total: $9.00
    """
}

test "a bill notes a price that fell too" {
  tab = open_small_club(then: [:place_order(jan_5), :reprice(rice, 20.00)])
  tab.click("Bills")
  expect read(tab, "[aria-label=Cy] dt")[0]
    == "Rice, 2 kg at $2.00 per kg A case was $20.00, not $25.00."
}

test "freight on a delivery of nothing is listed under the surplus" {
  tab = open_small_club(then: [:place_order(jan_5), :set_arrived(oil, 0), :set_arrived(rice, 0)])
  tab.click("Bills")
  expect read(tab, ".total dd") == ["$0.00", "$0.00", "$0.00", "$10.00"]
}

test "a placed order's bill keeps its total, and goes on to the balance if that differs" {
  (paid, rest) = each<(EntryAmount, List<Text>)>(
    (4.00, ["Already paid $4.00", "To pay $20.00"]),
    (24.00, ["Already paid $24.00", "To pay $0.00"]),
    (24.01, ["Already paid $24.01", "In credit $0.01"]),
  )
  tab = open_club(two_bills_club(then: [pays(ada, paid)]))
  tab.click("Bills")
  expect slip(tab, "Ada")[2..] == ["Total $24.00"] + rest
    and slip(tab, "Ben")[2..] == ["Total $12.00"]
}

test "a bill doesn't call a write-off paid, in print or in a copy" {
  tab = open_club(odd_cents_club(then: [:record(entry(ada, :write_off, 24.67))]))
  tab.click("Bills")
  tab.click("Copy the bill for Ada")
  expect (tab.copied() else "").ends_with(
    "Total: $24.67\nPaid or written off: $24.67\nTo pay: $0.00"
  )
  tab.set_printing(each(false, true))
  expect slip(tab, "Ada")[2..] == ["Total $24.67", "Paid or written off $24.67", "To pay $0.00"]
}

test "only a household's own write-off changes that line, until it's voided" {
  written_off = entry(ada, :write_off, 1.00)
  (last, line) = each<(Change, Text)>(
    (pays(ada, 2.00), "Paid or written off $7.00"),
    (:void_entry(0, written_off), "Already paid $4.00"),
  )
  tab = open_club(two_bills_club(then: [
    :record(written_off),
    pays(ada, 4.00),
    pays(ben, 5.00),
    last,
  ]))
  tab.click("Bills")
  expect slip(tab, "Ada")[3] == line and slip(tab, "Ben")[3] == "Already paid $5.00"
}

test "a household with a balance gets a slip though it ordered nothing, but not an estimate" {
  is_placed = each(true, false)
  var changes: List<Change> = [
    :start_next_order,
    :add_household("Cy"),
    :set_ask(ada, only_oil, exactly(3)),
  ]
  if is_placed { changes.push(:place_order(jan_5)) }
  tab = open_club(two_bills_club(then: changes))
  tab.click("Bills")
  if not is_placed {
    expect read(tab, "h3") == ["Ada"] and slip(tab, "Ada")[2..] == ["Estimated total $36.00"]
    return
  }

  expect read(tab, "h3") == ["Ben", "Ada"]
  tab.click("Copy the bill for Ben")
  expect tab.copied() == """
    Our buying club: Ben
    Order of Jan 5, 2027
    Share of freight: $0.00
    Total: $0.00
    Owed from before: $12.00
    To pay: $12.00
    """
}

test "an order of no cases has slips only if someone has a balance" {
  (before, names) =
    each<(Change, List<Text>)>((:reopen_order, []), (:start_next_order, ["Ben", "Ada"]))
  no_asks: List<Change> = [:remove_product(only_oil), :place_order(jan_5)]
  tab = open_club(two_bills_club(then: [before] + no_asks))
  tab.click("Bills")
  expect read(tab, "h3") == names
  expect tab.is_visible("There's nothing to bill until a case is full.") == names.is_empty()
}

test "a printout has the bills and any warning, but no controls" {
  tab = open_small_club(then: [:place_order(jan_5), :set_paper_total(some(90.00))])
  tab.click("Bills")
  expect tab.is_visible("Print the bills") and tab.is_visible("Delivery")
  tab.set_printing(true)
  expect not tab.is_visible("Print the bills") and not tab.is_visible("Delivery")
  expect tab.is_visible("$51.94") and read(tab, ".waiting")[0].contains("$5.00 more")
}

test "balances carry over to the next order's bills, which come off when it's reopened" {
  set_time_limit(120s)
  tab = open_club(two_bills_club())
  record_entry(tab, "Ada", "Payment", "30")
  start_next_order(tab)
  for name in ["Ada", "Ben"] {
    tab.click(name)
    enter(tab, "Wants: Oil", "2")
    enter(tab, "At least: Oil", "1")
  }

  carried: List<Text> = [
    "Ben: $12.00 owing",
    "Ada: $6.00 in credit",
    "The club is $6.00 out of pocket",
  ]
  expect accounts(tab) == carried
  click_all(tab, ["Order", "Mark as placed", "Bills"])
  expect slip(tab, "Ben")[2..] == ["Total $24.00", "Owed from before $12.00", "To pay $36.00"]
  expect slip(tab, "Ada")[2..] == ["Total $12.00", "Already paid $6.00", "To pay $6.00"]
  expect accounts(tab)[2] == "The club is $42.00 out of pocket"
  reopen_order(tab)
  expect accounts(tab) == carried
}
