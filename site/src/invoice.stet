// The wholesaler's invoice as the page has it, and a check of that against the one on paper.
import ./boxes { DateBox, PriceBox }
import ./editing
import ./parts { Figure }
import ./rules/club { Order }
import ./rules/money { Money, Price }
import ./state
import ./words { price }

// How much more the paper says than the page does.
live discrepancy: Money? =
  state.club.order?.paper_total.map(total => total - state.allocation.invoice.total)

pub view InvoiceCard(order: Order) {
  <aside class="card stack">
    <h3>"The invoice"</h3>
    <label>
      "Date of the order"
      <DateBox label="Date of the order" date={order.date} change={it => :set_order_date(it)}/>
    </label>
    <dl class="figures">
      for line in state.delivered_lines key line.product.id {
        <Figure label={line.product.listing.name}>{price(line.cost)}</Figure>
      }
      <Figure label="Freight and fees">
        <PriceBox label="Freight and fees" price={order.freight} change={it => :set_freight(it)}/>
      </Figure>
      <Figure class="total" label="Total">{price(state.allocation.invoice.total)}</Figure>
      <Figure label="Total on the paper invoice">
        <PriceBox
          label="Total on the paper invoice"
          placeholder="To check"
          price={order.paper_total}
          change={it => :set_paper_total(it)}
          if_blank={:set_paper_total(none)}
        />
      </Figure>
    </dl>
    <DiscrepancyWarning/>
    if @discrepancy is some(extra) {
      if extra == 0 {
        <div class="notice all-clear"><p role="status">"That matches to the cent."</p></div>
      } else if Price.of(order.freight + extra) is some(freight) {
        <button on.click={editing.make(:set_freight(freight))}>
          "Make freight and fees {price(freight)}"
        </button>
      }
    }
  </aside>
}

pub view DiscrepancyWarning() {
  if @discrepancy is some(extra) and extra != 0 {
    <div class="notice waiting">
      <p role="alert">
        "The paper invoice is {price(extra.abs())} {if extra > 0 { "more" } else { "less" }} than what's been entered. Check the counts and prices."
      </p>
    </div>
  }
}
