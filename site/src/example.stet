// The club that a first visit shows. Most of its cases are full, and two are waiting for a taker.
import ./rules/ask { Amount, StatedAsk }
import ./rules/cases { CaseSize }
import ./rules/club { Club, Household, Listing, Name, Product, Unit }
import ./rules/money { Price }

const surnames: List<Name> = [
  "Alvarez", "Brandt", "Chen", "Dubois", "Eze", "Fischer",
  "Gupta", "Haddad", "Ito", "Jones", "Kowalski", "Lund",
]

// A household's initial, and then its least, what it wants, and its most.
type Wish = (Str, Amount, Amount, Amount)

pub fn example_club() -> Club {
  var ours = Club {
    name: "Maple Street Buying Club",
    quoted_freight: 45.00,
    is_example: true,
    next_id: 1,
  }

  for color, name in surnames {
    ours.households.push(Household { id: ours.next_id, name, color })
    ours.next_id += 1
  }

  stock(edit ours, "Basmati rice", :kg, 25, 62.50)
  wish(edit ours, [("A", 5, 8, 10), ("C", 8, 10, 15), ("E", 4, 5, 6), ("G", 10, 10, 12)])
  wish(edit ours, [("H", 3, 5, 5), ("I", 4, 6, 8), ("L", 1, 2, 3)])

  stock(edit ours, "Olive oil", :bottle, 12, 118.80)
  wish(edit ours, [("A", 2, 3, 4), ("B", 2, 2, 2), ("D", 3, 3, 4), ("F", 1, 2, 2)])
  wish(edit ours, [("H", 4, 5, 6), ("J", 1, 1, 2), ("K", 1, 2, 2)])

  stock(edit ours, "Black beans", :kg, 10, 31.00)
  wish(edit ours, [("A", 6, 8, 8), ("B", 1, 3, 3), ("E", 4, 6, 7), ("F", 2, 3, 4)])
  wish(edit ours, [("J", 3, 5, 6), ("K", 4, 4, 4), ("L", 2, 4, 5)])

  stock(edit ours, "Canned tomatoes", :can, 24, 33.60)
  wish(edit ours, [("B", 6, 8, 12), ("C", 4, 6, 6), ("D", 8, 12, 12), ("G", 6, 8, 10)])
  wish(edit ours, [("I", 2, 4, 6), ("K", 6, 10, 12)])

  stock(edit ours, "Rolled oats", :kg, 20, 38.00)
  wish(edit ours, [("B", 3, 4, 5), ("F", 4, 5, 8), ("J", 2, 3, 4), ("L", 5, 6, 8)])

  stock(edit ours, "Tahini", :jar, 12, 57.00)
  wish(edit ours, [("D", 1, 1, 2), ("G", 1, 2, 2), ("H", 3, 4, 5), ("I", 1, 1, 2)])
  ours
}

fn stock(edit ours: Club, name: Name, unit: Unit, case_size: CaseSize, case_price: Price) {
  listing = Listing { name, unit, case_size, case_price }
  ours.products.push(Product { id: ours.next_id, listing })
  ours.next_id += 1
}

// Adds asks for the product that was stocked last.
fn wish(edit ours: Club, wishes: [Wish]) {
  product_id = ours.next_id - 1
  for (initial, least, want, most) in wishes {
    h = surnames.find_where(it => it.starts_with(initial)) else panic("no such household")
    ours.households[h].asks[product_id] = StatedAsk { least, want, most }.to_ask()
  }
}
