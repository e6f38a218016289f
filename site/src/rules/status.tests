import ./allocation { allocate_club }
import ./ask { Ask }
import ./changes { Change, apply }
import ./club { Name }
import ./helpers { Sketch, Sketches, Small, between, exactly, jan_5, oil, oil_club, small_club }

test "once anyone takes what's untaken, nothing is" (
  sketches: [Sketch; 3],
  allowed: Small,
  arrived: Small?,
) {
  var steps: List<Change> = [:allow_surplus(oil, allowed)]
  for h, sketch in sketches { steps.push(:set_ask(h + 1, oil, sketch.to_ask())) }
  if arrived is some(units) {
    steps += [:place_order(jan_5), :set_arrived(oil, 2 * units + 1)]
  }

  for h in 0..3 {
    var ours = small_club(then: steps)
    before = allocate_club(ours).lines[1]
    status = status_of(ours, before)
    if status.untaken() == 0 { return }
    asked =
      after_taking(ours.households[h].ask_for(oil), before.units[h], status) else panic("too large")
    apply(edit ours, :set_ask(h + 1, oil, asked))
    after = allocate_club(ours).lines[1]
    expect status_of(ours, after).untaken() == 0

    // This is the amount that the menu of takers promises.
    expect after.units[h] == asked.most
  }
}

test "whoever takes a delivery's surplus gets all of it, and nobody else's share moves" (
  sketches: Sketches,
  case_size: Small,
  arrived: Small,
) {
  var list = List<(Name, Ask)>()
  for h, sketch in sketches { list.push(("No. {h}", sketch.to_ask())) }
  placed = oil_club(list, 2 * case_size + 1, arrived: 3 * arrived + 1)
  before = allocate_club(placed).lines[0]
  status = status_of(placed, before)
  if status is not :has_surplus(_) { return }

  for h, household in placed.households {
    asked = after_taking(list[h].1, before.units[h], status) else panic("too large")
    var ours = copy placed
    apply(edit ours, :set_ask(household.id, before.product.id, asked))
    var expected = copy before.units
    (expected[h], expected[list.size]) = (before.units[h] + before.surplus(), 0)
    expect allocate_club(ours).lines[0].units == expected
  }
}

test "a household isn't offered more than an ask can hold" {
  expect after_taking(exactly(997), 997, :needs_taker(2)) == between(997, 997, 999)
  expect after_taking(exactly(998), 998, :needs_taker(2)) is none
}
