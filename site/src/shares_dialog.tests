import test_tabs { css }
import ./driver { open_small_club, table_rows }
import ./rules/helpers { between, cy, oil }

with test_tabs

test "the shares are listed beside what was asked for" {
  tab = open_small_club()
  tab.click("Shares of Oil")
  expect table_rows(tab) == [
    "Ada | Exactly 4 |  | 4 bottles | $33.33",
    "Ben | 2, or 2 to 3 |  | 2 bottles | $16.67",
    "Cy | Exactly 3 |  | None | $0.00",
  ]
  tab.click(css("th button", text: "Gets"))
  expect table_rows(tab)[0].starts_with("Cy")
  tab.click("Close")
  expect tab.count(css("dialog")) == 0
}

test "an offer to help is listed with its most" {
  tab = open_small_club(then: [:set_ask(cy, oil, between(0, 0, 3))])
  tab.click("Shares of Oil")
  expect table_rows(tab)[2] == "Cy | Up to 3, to help |  | None | $0.00"
}

test "Ada's bar runs from 3 to 6, with her line at 4 and her dot at 5" {
  tab = open_small_club()
  tab.click("Shares of Rice")
  track = tab.bounding_box(css(".range.color-0"))
  for (part, amount) in [("limits", 4.5), ("want", 4.0), ("gets", 5.0)] {
    drawn = tab.bounding_box(css(".range.color-0 .{part}"))
    expect (drawn.x + drawn.width / 2.0 - track.x - track.width * amount / 6.0).abs() < 1.0
  }
}
