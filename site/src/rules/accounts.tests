import json
import ./changes { Change, Refusal, apply }
import ./club_reader { read_club }
import ./helpers { ada, ben, entry, exactly, jan_5, only_oil, pays, two_bills_club }

fn standing(ours: Club) -> Standing { standing_of(ours, books_now(ours)) }

fn balances(then: [Change]) -> List<Money> { standing(two_bills_club(then: then)).balances }

test "placed and finished orders count, and estimates don't" {
  paid = pays(ada, 30.00)
  expect balances([paid]) == [-6.00, 12.00]
  expect balances([paid, :set_arrived(only_oil, 2)]) == [-17.00, 13.00]
  expect balances([paid, :reopen_order]) == [-30.00, 0]
  expect balances([paid, :start_next_order, :set_ask(ben, only_oil, exactly(3))]) == [12.00, -6.00]
}

test "a refund can't exceed the credit, nor a write-off the debt" {
  var ours = two_bills_club(then: [pays(ada, 30.00)])
  expect apply(edit ours, :record(entry(ada, :refund, 6.01))) fails Refusal.over_credit
  expect apply(edit ours, :record(entry(ben, :refund, 0.01))) fails Refusal.over_credit
  expect apply(edit ours, :record(entry(ben, :write_off, 12.01))) fails Refusal.over_debt
  expect apply(edit ours, :record(entry(ada, :write_off, 0.01))) fails Refusal.over_debt
  apply(edit ours, :record(entry(ada, :refund, 6.00)))
  apply(edit ours, :record(entry(ben, :write_off, 12.00)))
  expect standing(ours).balances == [0, 0] and standing(ours).out_of_pocket() == 12.00
}

test "a voided payment can't be refunded, and a voided refund can be made again" {
  (paid, refund) = (entry(ada, :payment, 4.00), entry(ada, :refund, 4.00))
  var ours = two_bills_club(then: [
    :record(paid),
    :record(entry(ada, :write_off, 20.00)),
    :reopen_order,
    :record(refund),
  ])
  expect apply(edit ours, :record(refund)) fails Refusal.over_paid
  for change in [Change.void_entry(2, refund), :record(refund), :void_entry(3, refund)] {
    apply(edit ours, change)
  }

  apply(edit ours, :void_entry(0, paid))
  expect apply(edit ours, :record(refund)) fails Refusal.over_paid
}

test "a club that has already refunded a write-off opens, and keeps that refund" {
  var ours =
    two_bills_club(then: [:record(entry(ada, :write_off, 24.00)), :reprice(only_oil, 15.00)])
  ours.books.entries.push(entry(ada, :refund, 10.00))
  expect read_club(json.encode(ours)) == ours and standing(ours).balances == [0, 7.00]

  // That refund counts against whatever she pays later.
  apply(edit ours, pays(ada, 11.00))
  expect apply(edit ours, :record(entry(ada, :refund, 1.01))) fails Refusal.over_paid
  apply(edit ours, :record(entry(ada, :refund, 1.00)))
}

test "settling up records just the balance that was seen, and only once" {
  var ours = two_bills_club(then: [pays(ada, 30.00)])
  expect apply(edit ours, :settle_up(ben, 13.00, jan_5)) fails Refusal.account_changed
  apply(edit ours, :settle_up(ben, 12.00, jan_5))
  apply(edit ours, :settle_up(ada, -6.00, jan_5))
  expect apply(
    edit ours,
    :settle_up(ben, each<Money>(12.00, 0), jan_5),
  ) fails Refusal.account_changed
  expect ours.books.entries[1..] == [entry(ben, :payment, 12.00), entry(ada, :refund, 6.00)]
}

test "a balance that's more than an entry can be is settled in parts" {
  var ours = two_bills_club(then: [pays(ben, 1_000_000), pays(ben, 12.01)])
  expect apply(edit ours, :settle_up(ben, -1_000_000.01, jan_5)) fails Refusal.too_large
  apply(edit ours, :record(entry(ben, :refund, 0.01)))
  apply(edit ours, :settle_up(ben, -1_000_000, jan_5))
  expect standing(ours).balances == [24.00, 0]
}

test "a credit that can't be refunded is refused for that, though it's too large for one entry too" {
  var ours = two_bills_club(then: [
    :set_arrived(only_oil, 4),
    :reprice(only_oil, 1_000_000),
    :set_freight(1_000_000),
    :record(entry(ada, :write_off, 1_000_000)),
    :record(entry(ada, :write_off, 1.00)),
    :reopen_order,
  ])
  expect apply(edit ours, :settle_up(ada, -1_000_001, jan_5)) fails Refusal.over_paid
}

test "only the entry that was seen is voided, though another is just like it" {
  var ours = two_bills_club(then: [pays(ben, 5.00), pays(ben, 5.00), pays(ben, 1.00)])
  seen = entry(ben, :payment, 5.00)
  expect apply(edit ours, :void_entry(each(-1, 2, 3), seen)) fails Refusal.account_changed
  apply(edit ours, :void_entry(1, seen))
  expect ours.books.entries.map(it => it.is_void) == [false, true, false]
  expect standing(ours).balances == [24.00, 6.00]
}

test "a household is only removed if it's settled but for the placed order, and then it's closed" {
  var ours = two_bills_club(then: [pays(ben, 12.00)])
  expect apply(edit ours, :remove_household(ben)) fails Refusal.unsettled
  for change in [Change.start_next_order, :remove_household(ben)] { apply(edit ours, change) }
  expect apply(edit ours, :remove_household(ada)) fails Refusal.unsettled
  expect apply(edit ours, pays(ben, 1.00)) fails Refusal.gone
  expect apply(edit ours, :void_entry(0, entry(ben, :payment, 12.00))) fails Refusal.gone
}

test "a voided entry fixes the currency too" {
  var ours = two_bills_club(then: [pays(ben, 5.00), :void_entry(0, entry(ben, :payment, 5.00))])
  expect apply(edit ours, :set_currency(:eur)) fails Refusal.currency_fixed
}

test "a file can't hold money that no account would show" {
  ours = two_bills_club(then: [pays(ben, 12.00), :start_next_order, :remove_household(ben)])
  expect read_club(json.encode(ours)) == ours
  (good, bad) = each(
    (`"household":2`, `"household":3`),
    (`"amount":12.00`, `"amount":11.00`),
    (`"amount":12.00`, `"amount":0`),
    (`"is_void":false`, `"is_void":true`),
    (`"id":1,"name":"Ada","color":0,"bill"`, `"id":4,"name":"Ada","color":0,"bill"`),
    (`"former":[`, `"former":[{"id":4,"name":"Cy","color":0},`),
  )
  expect read_club(json.encode(ours).replace(good, bad)) is none
}
