import ./changes { Change, apply }
import ./helpers { Sketch, Small, between, exactly, oil, small_club }
import ./settlement { settle_club }

test "once anyone takes what's untaken, nothing is" (
  sketches: [Sketch; 3],
  allowed: Small,
  arrived: Small?,
) {
  var steps: List<Change> = [:allow_surplus(oil, allowed)]
  for h, sketch in sketches { steps.push(:set_ask(h + 1, oil, sketch.to_ask())) }
  if arrived is some(units) { steps += [:place_order, :set_arrived(oil, 2 * units + 1)] }

  for h in 0..3 {
    var ours = small_club(then: steps)
    before = settle_club(ours).lines[1]
    status = status_of(ours, before)
    if status.untaken() == 0 { return }
    asked =
      after_taking(ours.households[h].ask_for(oil), before.units[h], status) else panic("too large")
    apply(edit ours, :set_ask(h + 1, oil, asked))
    after = settle_club(ours).lines[1]
    expect status_of(ours, after).untaken() == 0

    // This is the amount that the menu of takers promises.
    expect after.units[h] == asked.most
  }
}

test "a household isn't offered more than an ask can hold" {
  expect after_taking(exactly(997), 997, :needs_taker(2)) == between(997, 997, 999)
  expect after_taking(exactly(998), 998, :needs_taker(2)) is none
}
