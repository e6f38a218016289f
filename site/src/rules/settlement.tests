import ./changes { Change }
import ./helpers { Sketch, Small, between, cy, exactly, oil, rice, small_club }
import ./money { Price }

fn after(steps: [Change]) -> Settlement { settle_club(small_club(then: steps)) }

fn totals(settled: Settlement) -> Text { settled.bills.map(it => "{it.total}").join(" ") }

test "freight is shared by the value of the goods" {
  // The goods come to 45.83, 24.17 and 5.00.
  settled = after([])
  expect settled.bills.map(it => "{it.freight}") == ["6.11", "3.22", "0.67", "0.00"]
  expect totals(settled) == "51.94 27.39 5.67 0.00" and settled.invoice.total == 85.00
  expect after([:place_order]) == settled
}

test "a short, repriced delivery is shared again, and its surplus bears freight too" {
  settled = after([:place_order, :set_arrived(oil, 5), :reprice(oil, 60.00), :set_freight(15.00)])
  expect settled.lines[1].units == [4, 0, 0, 1]
  expect totals(settled) == "63.00 9.00 6.00 12.00"
  expect (settled.billed(), settled.surplus().total, settled.invoice.total) == (78.00, 12.00, 90.00)
}

test "a household that was left out of the order gets none unless it asks again" {
  expect after([:place_order, :set_arrived(oil, 10)]).lines[1].units == [4, 3, 0, 3]
  asked_again = after([:place_order, :set_arrived(oil, 10), :set_ask(cy, oil, exactly(3))])
  expect asked_again.lines[1].units == [4, 3, 3, 0]
}

test "once the order is placed, a new ask doesn't change the cases" {
  expect after([:place_order, :set_ask(cy, rice, between(2, 12, 12))]).lines[0].delivery.cases == 1
}

test "if nothing arrives, no household pays the freight" {
  settled = after([:place_order, :set_arrived(oil, 0), :set_arrived(rice, 0)])
  expect totals(settled) == "0.00 0.00 0.00 10.00"
}

test "there's no freight while there's nothing to order" {
  expect after([:remove_product(rice), :remove_product(oil)]).invoice.total == 0
  expect totals(settle_club(club.empty_club)) == "0.00"
}

test "the largest amounts don't overflow" {
  settled = after([
    :place_order,
    :set_arrived(rice, 99_999),
    :reprice(rice, 1_000_000),
    :set_freight(1_000_000),
  ])
  expect settled.invoice.total == 10_000_900_050.00
}

test "an order that arrives in full is shared as promised" (
  sketches: [Sketch; 3],
  allowed: Small,
  freight: Price,
) {
  var steps: List<Change> = [:allow_surplus(oil, allowed), :set_freight(freight)]
  for i, sketch in sketches { steps.push(:set_ask(i + 1, oil, sketch.to_ask())) }
  steps.push(:place_order)
  line = after(steps).lines[1]
  for i in 0..3 {
    expect line.units[i] == (line.delivery.promised.get(i + 1) else 0)
  }
}
