// What to send to the wholesaler. This stays as it was ordered, whatever is delivered.
import fields
import icons { Icon }
import extra/data_table { column }
import ./boxes { PriceBox }
import ./calendar { today }
import ./editing
import ./parts { Blank, CopyButton, Figure, ScreenHeader, one_page }
import ./questions
import ./rules/club { Listing }
import ./rules/money { Money }
import ./state
import ./steps
import ./takers { TakerNotice }
import ./words { price, quantity }

data OrderRow { id: Int, listing: Listing, cases: Int, cost: Money }
OrderRow is fields.Fields

const columns = [
  column("listing.name", "Product", cell_class: "wrap"),
  column("cases", "Cases to order"),
  column("listing.case_size", "A case holds"),
  column("listing.case_price", "A case costs", cell_class: "wide-only"),
  column("cost", "Amount", cell_class: "card-top"),
]

live rows = state.ordered_lines.map(line => {
  listing = line.product.listing
  cases = line.delivery.cases
  OrderRow { id: line.product.id, listing, cases, cost: listing.case_price * cases }
})

pub view OrderScreen() {
  var query = one_page
  live table = data_table.table(@rows, row => "{row.id}", columns, @query, on.query: @query = value)

  <ScreenHeader
    title="The wholesaler's order"
    about="Send this to the wholesaler, and then mark it as placed, which fixes the number of cases."
  >
    <CopyButton text={order_text()} disabled={@rows.is_empty()}>"Copy the order"</CopyButton>
  </ScreenHeader>
  if state.is_placed {
    <div class="notice all-clear">
      <Icon name={icons.lock}/><p role="status">"This order has been placed."</p>
    </div>
  } else {
    <TakerNotice/>
  }
  <div class="two-columns">
    <div class="card">
      <data_table.Table table={@table} label="Cases to order" empty="No case is full yet.">
        view cell(row, field) {
          match field {
            "cases" => <strong>"{row.cases}"</strong>
            "listing.case_size" => "{quantity(row.listing.case_size, row.listing.unit)}"
            "listing.case_price" => "{price(row.listing.case_price)}"
            "cost" => "{price(row.cost)}"
            else => "{row.listing.name}"
          }
        }
      </data_table.Table>
    </div>
    if state.is_placed or not @rows.is_empty() { <Quote/> }
  </div>
}

view Quote() {
  goods = @rows.sum(row => row.cost)

  <aside class="card stack">
    <h3>"Expected cost"</h3>
    <dl class="figures">
      <Figure label={@rows.sum(row => row.cases).with_noun("case", "cases")}>{price(goods)}</Figure>
      <Figure label="Quoted freight">
        // If another tab places the order, a quote that's half typed mustn't become the invoice's.
        <PriceBox
          key={state.is_placed}
          label="Quoted freight"
          disabled={state.is_placed}
          price={state.club.quoted_freight}
          change={it => :set_freight(it)}
        />
      </Figure>
      <Figure class="total" label="Total">{price(goods + state.club.quoted_freight)}</Figure>
    </dl>
    if state.is_placed {
      <button class="primary" on.click={steps.go_to(:delivery)}>"Check in the delivery"</button>
      <button on.click={await reopen()}>"Reopen the order"</button>
    } else {
      <PlaceButton/>
    }
  </aside>
}

pub view NotPlacedYet() {
  <Blank message="This comes once the order has gone to the wholesaler."><PlaceButton/></Blank>
}

view PlaceButton() {
  <button
    class="primary"
    disabled={@rows.is_empty()}
    on.click={editing.make(:place_order(today()))}
  >
    "Mark as placed"
  </button>
}

fn reopen() {
  detail = "The cases are worked out again, and anything entered about the delivery is cleared. Its bills come off the accounts, and any payments stay."
  title = "Reopen the order?"
  if await questions.confirm(:the_order, title, detail, "Reopen", is_destructive: false) {
    editing.make(:reopen_order)
  }
}

fn order_text() -> Text {
  var text = "Order from {state.club.name}"
  for row in @rows {
    size = quantity(row.listing.case_size, row.listing.unit)
    text.add("\n{row.listing.name}: {row.cases.with_noun("case", "cases")} of {size}")
  }

  text
}
