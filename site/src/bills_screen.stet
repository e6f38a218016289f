// Each household's bill, and the sum that shows that they all come to the invoice.
import ./invoice { DiscrepancyWarning }
import ./parts { Blank, CopyButton, Figure, HouseholdName, PrintButton, ScreenHeader }
import ./rules/club { Household }
import ./rules/lines { Line }
import ./rules/money { Money }
import ./rules/settlement { Bill }
import ./state
import ./words { order_title, price, quantity, share }

data Item { key id: Int, label: Text, note: Text, cost: Money }

live total_label = if state.is_placed { "Total" } else { "Estimated total" }

pub view BillsScreen() {
  <ScreenHeader
    title={if state.is_placed { "Bills" } else { "Estimated bills" }}
    about="Each household pays for what it gets, and for a share of the freight in proportion to that. Any surplus is the club's to pay for."
  >
    <PrintButton>"Print the bills"</PrintButton>
  </ScreenHeader>
  <dl class="card balance">
    <Figure label="Household bills">{price(state.settled.billed())}</Figure>
    <Figure label="Surplus" data-sign="+">{price(state.settled.surplus().total)}</Figure>
    <Figure label="Invoice, with freight" data-sign="=">
      {price(state.settled.invoice.total)}
    </Figure>
  </dl>
  <DiscrepancyWarning/>
  if state.delivered_lines.is_empty() {
    <Blank message="There's nothing to bill until a case is full."></Blank>
  } else {
    <div class="slips">
      for h, household in state.club.households key household.id {
        <Receipt household={household} position={h}/>
      }
      <Receipt household={none} position={state.club.households.size}/>
    </div>
  }
}

// Without a household, this is the receipt for the surplus.
view Receipt(household: Household?, position: Size) {
  bill = state.settled.bills.get(position) else return
  items = state.settled.lines.filter_map(line => item_for(line, household, position))

  if items.is_empty() and bill.total == 0 { return }

  name = household?.name else "Surplus"

  <article class="card receipt" aria-label={name}>
    <header>
      <h3>
        if household is some(payer) { <HouseholdName household={payer}/> } else { {name} }
      </h3>
      <CopyButton
        class="ghost icon small no-print"
        aria-label="Copy the bill for {name}"
        data-tip="Copy as a message"
        text={as_message(name, items, bill)}
      ></CopyButton>
    </header>
    if state.club.order is some(order) { <p class="dated muted">{order_title(order.date)}</p> }
    <dl class="figures">
      for item in items {
        <div>
          <dt>
            {item.label} if not item.note.is_empty() { <small class="muted">" {item.note}"</small> }
          </dt>
          <dd>{price(item.cost)}</dd>
        </div>
      }
    </dl>
    <dl class="figures bottom">
      <Figure label="Share of freight">{price(bill.freight)}</Figure>
      <Figure class="total" label={@total_label}>{price(bill.total)}</Figure>
    </dl>
  </article>
}

// A product that was wanted is listed even if none came, so that nobody wonders where it went.
fn item_for(line: Line, household: Household?, position: Size) -> Item? {
  listing = line.product.listing
  units = line.units[position]
  want = household.map(it => it.ask_for(line.product.id).want) else 0
  if units == 0 and want == 0 { return none }

  var notes = List<Text>()
  if want > 0 and want != units { notes.push("Wanted {quantity(want, listing.unit)}.") }
  if units > 0 and line.delivery.case_price != listing.case_price {
    notes.push("A case was {price(line.delivery.case_price)}, not {price(listing.case_price)}.")
  }

  label = "{listing.name}, {share(units, listing.unit)}"
  Item { id: line.product.id, label, note: notes.join(" "), cost: line.costs[position] }
}

fn as_message(name: Str, items: [Item], bill: Bill) -> Text {
  var text = "{state.club.name}: {name}\n"
  if state.club.order is some(order) { text.add("{order_title(order.date)}\n") }
  for item in items { text.add("{item.label}: {price(item.cost)}\n") }
  text + "Share of freight: {price(bill.freight)}\n{@total_label}: {price(bill.total)}"
}
