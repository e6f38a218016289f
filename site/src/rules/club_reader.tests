import ../example { example_club }
import ./allocation { allocate_club }
import ./ask { Ask }
import ./billing { bill_order }
import ./changes { Change, apply }
import ./helpers { between, exactly, jan_5, oil_club, small_club, undated }
import ./typed_ask { TypedAsk }

test "any club that the page can make reads back, and can be allocated" (steps: List<Change>) {
  var ours = small_club()
  for step in steps {
    // The page only gets a club from `read_club`.
    change: Change = match step {
      :replace_club(next) => {
        opened = read_club(json.encode(next)) else continue
        :replace_club(opened)
      }
      else => step
    }

    apply(edit ours, change) catch _ { continue }
    expect read_club(json.encode(ours)) == ours
    allocation = allocate_club(ours)
    billed = bill_order(ours, allocation)
    expect billed.billed() + billed.surplus.total == allocation.invoice.total
  }
}

// The page wrote this before asks were saved as `StatedAsk`s.
const earlier_file = `{"name":"Our buying club","currency":"usd","households":[{"id":2,"name":"Ada","color":0,"asks":[[1,{"least":1,"want":2,"most":3}]]},{"id":3,"name":"Ben","color":1,"asks":[[1,{"least":2,"want":2,"most":2}]]},{"id":4,"name":"Cy","color":2,"asks":[[1,{"least":3,"want":3,"most":3}]]}],"products":[{"id":1,"listing":{"name":"Oil","unit":"bottle","case_size":4,"case_price":40.00},"allowed_surplus":0}],"quoted_freight":8.00,"order":{"deliveries":[[1,{"cases":2,"promised":[[2,3],[3,2],[4,3]],"left_out":[],"arrived":2,"case_price":40.00,"packed":[]}]],"freight":8.00},"is_example":false,"next_id":5}`

test "the clubs that the page starts from pass as a file would" {
  ours = each(club.empty_club, example_club())
  expect read_club(json.encode(ours)) == ours and ours.rounding_step == :one_cent
}

test "a file from an earlier version means the same, and is written the same up to its books" {
  ours = undated(
    oil_club([("Ada", between(1, 2, 3)), ("Ben", exactly(2)), ("Cy", exactly(3))], 4, arrived: 2)
  )
  expect read_club(earlier_file) == ours
  expect json.encode(ours).cut_text(`,"books":`).0 + "}" == earlier_file
}

test "other files aren't taken for a club" {
  expect read_club(each("", "rice,oil", `{}`, `{"name":"left-pad"}`)) is none
}

test "a damaged club is refused" {
  (good, bad) = each(
    (`"id":2`, `"id":1`),
    (`"next_id":6`, `"next_id":5`),
    (`"most":6`, `"most":1`),
    (`"case_size":6`, `"case_size":0`),
  )
  expect read_club(json.encode(small_club()).replace(good, bad)) is none
}

test "a file can't hold an ask that the next product to be added would inherit" {
  // Ada's 4 bottles of oil are moved to id 6, which is the next to be given out.
  edited = json.encode(small_club()).replace(`[5,{"least":4`, `[6,{"least":4`)
  expect read_club(edited) is none
}

test "a file can't hold a delivery that no bill would show" {
  var ours = small_club(then: [:place_order(jan_5)])
  _ = ours.products.remove(each(0, 1))
  expect read_club(json.encode(ours)) is none
}

// A file in which Ada, who is above Ben, has these amounts. Ben wants 2 bottles, and 2 arrived.
fn edited_file(least: Int, want: Int, most: Int) -> Text {
  saved = json.encode(oil_club([("Ada", between(1, 2, 3)), ("Ben", exactly(2))], 4, arrived: 2))
  saved.replace(`"least":1,"want":2,"most":3`, "\"least\":{least},\"want\":{want},\"most\":{most}")
}

test "the top household doesn't go without because a file gives it a least of 0" {
  opened = read_club(edited_file(0, 2, 2)) else panic("refused")
  expect opened.households[0].asks.values() == [between(1, 2, 2)]
  expect allocate_club(opened).lines[0].units == [2, 0, 0]
}

test "an ask in a file means what it would if it were typed" {
  (least, want, most) = (each(0..4), each(0..4), each(0..4))
  boxes = TypedAsk { least: "{least}", want: "{want}", most: "{most}" }
  typed: Ask? = some(boxes.to_ask()) catch _ { none }
  opened = read_club(edited_file(least, want, most))
  expect opened.map(it => it.households[0].asks.values()[0]) == typed
}
