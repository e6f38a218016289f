import ./helpers { ada, ben, cy, exactly, jan_5, oil, oil_listing, rice, small_club }

const salt = Listing { name: "Salt", unit: :box, case_size: 4, case_price: 3.00 }

fn names(of: Club) -> Text { of.households.map(it => it.name).join(" ") }

fn delivery(of: Club, id: Int) -> Delivery {
  of.order?.deliveries.get(id) else panic("not ordered")
}

test "a name can't be used twice, however it's spelled" {
  var ours = small_club()
  expect apply(edit ours, :add_household("ADA")) fails Refusal.name_taken
  expect apply(edit ours, :rename_household(ben, "ada")) fails Refusal.name_taken
  expect apply(edit ours, :add_product(Listing { ..salt, name: "rice" })) fails Refusal.name_taken
  expect names(small_club(then: [:rename_household(ada, "ADA")])) == "ADA Ben Cy"
}

test "households can be moved and removed, and a newcomer gets a free color" {
  expect names(small_club(then: [:move_household(cy, ben)])) == "Ada Cy Ben"
  expect names(small_club(then: [:move_household(ada, none)])) == "Ben Cy Ada"
  ours = small_club(then: [:remove_household(ben), :add_household("Di")])
  expect ours.households.map(it => it.color) == [0, 2, 1]
}

test "the club has room for sixty households" {
  var ours = copy club.empty_club
  for i in 0..60 { apply(edit ours, :add_household("No. {i}")) }
  expect apply(edit ours, :add_household("Late")) fails Refusal.full
}

test "a club with too many households, or with an id that's used twice, can't replace this one" {
  crowd = List.filled_by(61, id => Household { id, name: "No. {id}", color: 0 })
  households: List<Household> = each(crowd, [crowd[0], crowd[0]])
  var ours = small_club()
  expect apply(edit ours, :replace_club(Club { households, next_id: 61 })) fails Refusal.damaged
}

test "a hand-edited file that has used up its ids refuses more" {
  var ours = Club { next_id: 1 << 56 }
  expect apply(edit ours, :add_product(salt)) fails Refusal.full
}

test "placing the order records what each household was promised" {
  ordered = delivery(small_club(then: [:place_order(jan_5)]), oil)
  expect (ordered.cases, ordered.arrived, ordered.case_price) == (1, 6, 50.00)
  expect ordered.promised.map((id, units) => (id, Int(units))) == [(ada, 4), (ben, 2)]
  expect ordered.left_out == [cy]
}

test "a placed order can't be placed again, and its products and list can't change" {
  var ours = small_club(then: [:place_order(jan_5)])
  change = each<Change>(
    :place_order(jan_5),
    :add_product(salt),
    :edit_product(oil, oil_listing, salt),
    :remove_product(oil),
    :allow_surplus(oil, 2),
    :move_household(ben, ada),
    :move_household(ada, none),
  )
  expect apply(edit ours, change) fails Refusal.placed
}

test "the next order has no asks, the invoice's prices, and the last household first" {
  ours = small_club(then: [
    :allow_surplus(oil, 2),
    :place_order(jan_5),
    :reprice(rice, 27.00),
    :reprice(oil, 45.00),
    :set_freight(19.00),
    :start_next_order,
  ])
  expect ours.order is none and ours.households.all(it => it.asks.size == 0)
  expect ours.products.map(it => "{it.listing.case_price} {it.allowed_surplus}")
    == ["27.00 0", "45.00 0"]
  expect ours.quoted_freight == 10.00
  expect names(ours) == "Cy Ada Ben"
}

test "a change that's refused changes nothing" (steps: List<Change>) {
  var ours = small_club()
  for step in steps {
    before = copy ours
    apply(edit ours, step) catch _ { expect ours == before }
  }
}
