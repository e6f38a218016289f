import ./changes { Change, apply }
import ./entry { entry_for }
import ./helpers { Sketch, ben, between, exactly, oil, oil_club, small_club }
import ./settlement { settle_club }

test "any club that the page can make reads back, and can be settled" (steps: List<Change>) {
  var ours = small_club()
  for step in steps {
    // The page only gets a club from `read_club`, and doesn't take an ask just as it's typed.
    change: Change = match step {
      :replace_club(next) => {
        opened = read_club(json.encode(next)) else continue
        :replace_club(opened)
      }
      :set_ask(household, product, asked) => :set_ask(household, product, entry_for(asked).to_ask())
      else => step
    }

    apply(edit ours, change) catch _ { continue }
    expect read_club(json.encode(ours)) == ours
    settled = settle_club(ours)
    expect settled.billed() + settled.surplus().total == settled.invoice.total
  }
}

test "other files aren't taken for a club" {
  expect read_club(each("", "rice,oil", `{}`, `{"name":"left-pad"}`)) is none
}

test "a damaged club is refused" {
  (good, bad) = each(
    (`"id":2`, `"id":1`),
    (`"next_id":6`, `"next_id":5`),
    (`"most":6`, `"most":1`),
    (`"case_size":6`, `"case_size":0`),
  )
  expect read_club(json.encode(small_club()).replace(good, bad)) is none
}

test "the top household doesn't go without because a file gives it a least of 0" {
  edited = oil_club([("Ada", between(0, 2, 2)), ("Ben", exactly(2))], 4, arrived: 2)
  opened = read_club(json.encode(edited)) else panic("refused")
  expect settle_club(opened).lines[0].units == [2, 0, 0]
}

test "an ask in a file means what it would if it were typed" (sketch: Sketch) {
  edited = small_club(then: [:set_ask(ben, oil, sketch.to_ask())])
  typed = small_club(then: [:set_ask(ben, oil, entry_for(sketch.to_ask()).to_ask())])
  expect read_club(json.encode(edited)) == typed
}
