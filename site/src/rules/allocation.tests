import ./ask { Ask, no_ask }
import ./changes { Change, Refusal, apply }
import ./club { Name }
import ./helpers {
  Sketch, Sketches, Small, between, cy, exactly, jan_5, oil, oil_club, rice, short_delivery,
  small_club, winning_group,
}
import ./money { Price }
import ./rounding { RoundingStep }

fn after(steps: [Change]) -> Allocation { allocate_club(small_club(then: steps)) }

fn bills(allocation: Allocation) -> List<Bill> { allocation.households + [allocation.surplus] }

fn totals(allocation: Allocation) -> Text { bills(allocation).map(it => "{it.total}").join(" ") }

test "freight is shared by the value of the goods" {
  // The goods come to 45.83, 24.17 and 5.00.
  allocation = after([])
  expect bills(allocation).map(it => "{it.freight}") == ["6.11", "3.22", "0.67", "0.00"]
  expect totals(allocation) == "51.94 27.39 5.67 0.00" and allocation.invoice.total == 85.00
  expect after([:place_order(jan_5)]) == allocation
}

test "a short, repriced delivery is shared again, and its surplus bears freight too" {
  allocation = after(short_delivery)
  expect allocation.lines[1].units == [4, 0, 0, 1]
  expect totals(allocation) == "63.00 9.00 6.00 12.00"
  billed = allocation.households.sum(it => it.total)
  expect (billed, allocation.surplus.total, allocation.invoice.total) == (78.00, 12.00, 90.00)
}

test "a household that was left out of the order gets none unless it asks again" {
  expect after([:place_order(jan_5), :set_arrived(oil, 10)]).lines[1].units == [4, 3, 0, 3]
  asked_again = after([:place_order(jan_5), :set_arrived(oil, 10), :set_ask(cy, oil, exactly(3))])
  expect asked_again.lines[1].units == [4, 3, 3, 0]
}

test "once the order is placed, a new ask doesn't change the cases" {
  expect after([
    :place_order(jan_5),
    :set_ask(cy, rice, between(2, 12, 12)),
  ]).lines[0].delivery.cases == 1
}

test "if nothing arrives, no household pays the freight" {
  allocation = after([:place_order(jan_5), :set_arrived(oil, 0), :set_arrived(rice, 0)])
  expect totals(allocation) == "0.00 0.00 0.00 10.00"
}

test "there's no freight while there's nothing to order" {
  expect after([:remove_product(rice), :remove_product(oil)]).invoice.total == 0
  expect totals(allocate_club(Club { ..club.empty_club, rounding_step: each(:one_cent, :whole) }))
    == "0.00"
}

test "rounded bills still come to the invoice, since the club pays what's left over" {
  // Unrounded, they're 52.49, 27.68 and 5.73, and no goods are surplus.
  (step, rounded) = each<(RoundingStep, Text)>(
    (:one_cent, "52.49 27.68 5.73 0.00"),
    (:ten_cents, "52.50 27.70 5.70 0.00"),
    (:fifty_cents, "52.50 27.50 5.50 0.40"),
    (:whole, "52.00 27.00 6.00 0.90"),
  )
  steps: List<Change> = [:set_freight(10.90), :set_rounding_step(step)]
  expect totals(after(steps)) == rounded and after(steps).invoice.total == 85.90
  expect after([:place_order(jan_5)] + steps) == after(steps)
}

test "the surplus's own bill isn't rounded, and isn't lowered to round a household up" {
  short: List<Change> = [:place_order(jan_5), :set_arrived(oil, 5)]
  expect totals(after(short)) == "52.72 8.62 5.75 9.58"
  expect totals(after(short + [:set_rounding_step(:whole)])) == "53.00 8.00 6.00 9.67"
}

test "rounding moves nothing but the totals, which still come to the invoice" (
  sketches: [Sketch; 3],
  arrived: Small,
  case_price: Price,
  freight: Price,
  step: RoundingStep,
) {
  var steps = List<Change>()
  for h, sketch in sketches { steps.push(:set_ask(h + 1, oil, sketch.to_ask())) }
  steps += [
    :place_order(jan_5),
    :set_arrived(oil, 2 * arrived),
    :reprice(oil, case_price),
    :set_freight(freight),
  ]

  (exact, rounded) = (after(steps), after(steps + [:set_rounding_step(step)]))
  expect (rounded.lines, rounded.invoice) == (exact.lines, exact.invoice)
  expect bills(rounded).sum(it => it.total) == exact.invoice.total
  for i, bill in bills(rounded) {
    expect Bill { ..bill, total: bill.total - bill.rounding() } == bills(exact)[i]
    expect bill.rounding().abs() < step.size and bill.total >= 0
    expect if i < 3 { bill.total.units % step.size.units == 0 } else { bill.rounding() >= 0 }
  }
}

test "the largest amounts don't overflow" {
  allocation = after([
    :place_order(jan_5),
    :set_arrived(rice, 99_999),
    :reprice(rice, 1_000_000),
    :set_freight(1_000_000),
    :set_rounding_step(each(:one_cent, :whole)),
  ])
  expect allocation.invoice.total == 10_000_900_050.00
}

test "an order that arrives in full is shared as promised" (
  sketches: [Sketch; 3],
  allowed: Small,
  freight: Price,
) {
  var steps: List<Change> = [:allow_surplus(oil, allowed), :set_freight(freight)]
  for i, sketch in sketches { steps.push(:set_ask(i + 1, oil, sketch.to_ask())) }
  steps.push(:place_order(jan_5))
  line = after(steps).lines[1]
  for i in 0..3 {
    expect line.units[i] == (line.delivery.promised.get(i + 1) else 0)
  }
}

test "asking again for the same amounts takes nothing from anyone's promise" (
  sketches: Sketches,
  case_size: Small,
) {
  var list = List<(Name, Ask)>()
  for h, sketch in sketches { list.push(("No. {h}", sketch.to_ask())) }
  var ours = oil_club(list, 2 * case_size + 1)
  promised = allocate_club(ours).lines[0].units
  apply(edit ours, :place_order(jan_5))
  oil_id = ours.products[0].id
  for household in reverse copy ours.households {
    apply(edit ours, :set_ask(household.id, oil_id, household.ask_for(oil_id)))
    expect allocate_club(ours).lines[0].units == promised
  }
}

test "a household is only moved up, and spared in place of another, by reopening the order" {
  var ours = oil_club([("Ada", between(1, 2, 2)), ("Ben", between(1, 2, 2))], 3, arrived: 3)
  expect allocate_club(ours).lines[0].units == [2, 1, 0]
  move = Change.move_household(ours.households[0].id, none)
  expect apply(edit ours, move) fails Refusal.placed
  for change in [:reopen_order, move, :place_order(jan_5)] { apply(edit ours, change) }

  expect ours.households.map(it => it.name) == ["Ben", "Ada"]
  expect allocate_club(ours).lines[0].units == [2, 1, 0]
}

// The bottles and the bills of a club that orders one case of oil. Each ends with the surplus's.
fn oil_outcome(ours: Club) -> Text {
  allocation = allocate_club(ours)
  expect allocation.lines[0].delivery.cases == 1
  "{allocation.lines[0].units.map(it => "{it}").join(" ")} for {totals(allocation)}"
}

test "of two sharings that are as good, the one that serves the top household wins" {
  (one, two, flexible) = (exactly(1), exactly(2), between(2, 2, 3))
  ada_first = oil_club([("Ada", one), ("Ben", two), ("Cy", flexible)], 5, arrived: 4)
  expect oil_outcome(ada_first) == "1 0 3 0 for 12.00 0.00 36.00 0.00"
  ben_first = oil_club([("Ben", two), ("Ada", one), ("Cy", flexible)], 5, arrived: 4)
  expect oil_outcome(ben_first) == "2 0 2 0 for 24.00 0.00 24.00 0.00"
}

test "the list breaks ties before the order is placed too" {
  ours = oil_club([("Ada", exactly(1)), ("Ben", exactly(2)), ("Cy", between(2, 2, 3))], 4)
  expect oil_outcome(ours) == "1 0 3 0 for 12.00 0.00 36.00 0.00"
}

test "the first and the last households beat the two in the middle" {
  ours = oil_club(
    [("Ada", exactly(1)), ("Ben", exactly(2)), ("Cy", exactly(3)), ("Di", exactly(4))],
    10,
    arrived: 5,
  )
  expect oil_outcome(ours) == "1 0 0 4 0 for 11.60 0.00 0.00 46.40 0.00"
}

test "serving more households comes before the list" {
  ours = oil_club([("Ada", exactly(4)), ("Ben", exactly(2)), ("Cy", exactly(2))], 8, arrived: 4)
  expect oil_outcome(ours) == "0 2 2 0 for 0.00 24.00 24.00 0.00"
}

test "leaving less surplus comes before the list" {
  ours = oil_club([("Ada", exactly(2)), ("Ben", exactly(2)), ("Cy", exactly(5))], 9, arrived: 5)
  expect oil_outcome(ours) == "0 0 5 0 for 0.00 0.00 58.00 0.00"
}

test "an offer to help is used to serve the higher household" {
  ours =
    oil_club([("Ada", exactly(1)), ("Ben", exactly(2)), ("Cy", between(0, 0, 1))], 3, arrived: 2)
  expect oil_outcome(ours) == "1 0 1 0 for 14.00 0.00 14.00 0.00"
}

test "the estimate and a short delivery both serve the group that should win" (
  sketches: Sketches,
  missing: Small,
) {
  asks = sketches.map(it => it.to_ask())
  var list = List<(Name, Ask)>()
  for h, asked in asks { list.push(("No. {h}", asked)) }
  for case_size in [1, 5, 12] {
    estimate = allocate_club(oil_club(list, case_size)).lines[0]
    expect served_by(estimate, asks) == winning_group(asks, estimate.ordered())

    // Those who wanted some and were promised none aren't in the order.
    in_order = List.filled_by(asks.size, h => if estimate.units[h] < asks[h].least {
      no_ask
    } else {
      asks[h]
    })

    arrived = max(estimate.ordered() - missing, 0)
    delivered = allocate_club(oil_club(list, case_size, arrived: arrived)).lines[0]
    expect served_by(delivered, asks) == winning_group(in_order, arrived)
  }
}

fn served_by(line: Line, asks: [Ask]) -> List<Bool> {
  List.filled_by(asks.size, h => asks[h].want > 0 and line.units[h] > 0)
}
