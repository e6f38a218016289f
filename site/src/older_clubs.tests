// Clubs just as earlier versions of the page stored them, which still have to open.
import test_tabs { open_tab }
import ./driver { accounts, click_all, notices, open_stored, read, settle_button, start_next_order }

with test_tabs

const club_before_accounts = `{"name":"Our buying club","currency":"usd","households":[{"id":1,"name":"Ada","color":0,"asks":[[3,{"least":1,"want":2,"most":2}]]},{"id":2,"name":"Ben","color":1,"asks":[[3,{"least":1,"want":2,"most":2}]]}],"products":[{"id":3,"listing":{"name":"Oil","unit":"bottle","case_size":3,"case_price":30.00},"allowed_surplus":0}],"quoted_freight":6.00,"order":{"deliveries":[[3,{"cases":1,"promised":[[1,2],[2,1]],"left_out":[],"arrived":3,"case_price":30.00,"packed":[]}]],"freight":6.00},"is_example":false,"next_id":4}`

test "an older club opens with an undated order, and Undo covers settling and finishing it" {
  set_time_limit(120s)
  tab = open_stored(club_before_accounts, address: "/?step=bills")
  expect read(tab, ".dated") == ["Undated order", "Undated order"]
  expect accounts(tab)[..2] == ["Ada: $24.00 owing", "Ben: $12.00 owing"]
  tab.click(settle_button("Ben"))
  start_next_order(tab)
  tab.click("Accounts")
  expect tab.is_visible("Order 1")
  click_all(tab, ["Undo", "Order"])
  expect tab.is_visible("This order has been placed.")
  expect accounts(tab)[1] == "Ben: Settled" and not tab.is_visible("Order 1")
  tab.click("Undo")
  expect accounts(tab)[1] == "Ben: $12.00 owing"
}

const club_before_rounding = `{"name":"Our buying club","currency":"usd","households":[{"id":1,"name":"Ada","color":0,"asks":[[3,{"least":1,"want":2,"most":2}]]},{"id":2,"name":"Ben","color":1,"asks":[[3,{"least":1,"want":2,"most":2}]]}],"products":[{"id":3,"listing":{"name":"Oil","unit":"bottle","case_size":3,"case_price":30.00},"allowed_surplus":0}],"quoted_freight":6.00,"order":{"deliveries":[[3,{"cases":1,"promised":[[1,2],[2,1]],"left_out":[],"arrived":3,"case_price":30.00,"packed":[]}]],"freight":7.00,"date":"2027-01-05"},"is_example":false,"next_id":4,"books":{"orders":[],"entries":[],"former":[]}}`

test "an older club opens at 0.01, with its balances as they were" {
  tab = open_stored(club_before_rounding)
  tab.click("Club")
  expect tab.value("Round bills to") == "one_cent"
  expect accounts(tab)[..2] == ["Ada: $24.67 owing", "Ben: $12.33 owing"]
}

test "a notice of lost typing that an earlier version left is still shown" {
  tab = open_tab("/")
  tab.store(:local, "unsaved", `{"by_box":{"Club name":"Club name wasn't saved as a blank."}}`)
  tab.reload()
  expect notices(tab) == ["Club name wasn't saved as a blank."]
}
