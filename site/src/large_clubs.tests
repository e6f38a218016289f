// The page with the most households, and with years of finished orders.
import test_tabs { role }
import ./driver { accounts, click_all, enter, open_club, read }
import ./rules/ask { Amount }
import ./rules/changes { apply }
import ./rules/club { Club, Listing, empty_club }
import ./rules/helpers { between, jan_5, ten_year_club }

with test_tabs

// Sixty households each want `want` kg of every product, at $1 a kilogram, and half of it arrives.
fn large_club(product_count: Int, want: Amount) -> Club {
  var ours = empty_club
  for h in 1..=60 { apply(edit ours, :add_household("No. {h}")) }
  for id in 61..61 + product_count {
    listing = Listing { name: "Item {id}", unit: :kg, case_size: 20, case_price: 20.00 }
    apply(edit ours, :add_product(listing))
    for h in 1..=60 {
      apply(edit ours, :set_ask(h, id, between(want * 3 / 4, want, want)))
    }
  }

  apply(edit ours, :place_order(jan_5))
  for id in 61..61 + product_count { apply(edit ours, :set_arrived(id, want * 30)) }
  ours
}

test "a large club's short delivery is shared and billed" {
  set_time_limit(120s)
  (product_count, want, total) = each((1, 999, "$29,970.00"), (40, 10, "$12,000.00"))
  tab = open_club(large_club(product_count, want))
  tab.click("Bills")
  expect read(tab, ".balance dd") == [total, "$0.00", total]
}

test "ten years of monthly orders are all there after a reload, and the club carries on" {
  set_time_limit(240s)
  tab = open_club(ten_year_club(12, 20, 2))
  tab.reload()
  expect accounts(tab).count(it => it.ends_with(": Settled")) == 12
  expect read(tab, ".cash dd") == ["$79,200.00", "$0.00", "$79,200.00"]
  click_all(tab, ["Number", "Order 1"])
  tab.set_printing(true)
  expect read(tab, "h2") == ["Order of Jan 5, 2017"] and tab.is_visible("$55.00")
  expect read(tab, ".slip .total dd") == List.filled<Text>(12, "$55.00")
  tab.set_printing(false)

  click_all(tab, ["Club", "Add product"])
  tab.type("Name", "Rice")
  tab.type("How many kg in a case", "15")
  enter(tab, "Price of a case", "30")
  click_all(tab, ["Cases", "Household 1"])
  tab.type("Wants: Rice", "9")
  tab.type("At least: Rice", "9")
  enter(tab, "At most: Rice", "12")
  click_all(tab, ["Who'll take 3 kg?", role(:menuitem, "The club, as $6.00 of surplus")])
  tab.reload()
  expect read(tab, "[aria-label=Rice] .summary")
    == ["9 kg wanted, stretched by 3, with 3 of surplus, to make 15."]
}
