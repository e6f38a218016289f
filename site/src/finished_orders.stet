// The orders that are over, each with its bills, surplus and invoice as they stood.
import fields
import time { Date }
import extra/data_table { column }
import ./parts { BackToAccounts, Figure, PrintButton, ScreenHeader }
import ./rules/billing { BilledOrder }
import ./rules/money { Money }
import ./slips { InvoiceSum, Slips }
import ./state
import ./steps
import ./words { date_in_words, order_title, price, quantity, surplus_label }

data FinishedRow { number: Int, date: Date?, surplus: Money, invoice: Money }
FinishedRow is fields.Fields

live columns: List<data_table.Column> = [
  column("number", "Number"),
  column("date", "Date"),
  column("surplus", surplus_label(state.club.books.orders.map(it => it.surplus))),
  column("invoice", "Invoice", cell_class: "card-top"),
]

// This is outside its view, so that the list is on the same page after a look at one order.
var query = data_table.Query {}

pub view FinishedOrders() {
  live table = data_table.table(
    newest_first(),
    row => "{row.number}",
    @columns,
    @query,
    on.query: @query = value,
  )

  <section class="card stack finished">
    <h3>"Finished orders"</h3>
    <data_table.Table
      table={@table}
      label="Finished orders"
      empty="An order is kept here once the next is started."
    >
      view cell(row, field) {
        match field {
          "date" => "{date_in_words(row.date)}"
          "surplus" => "{price(row.surplus)}"
          "invoice" => "{price(row.invoice)}"
          else => <button class="link" on.click={steps.open_finished_order(row.number)}>
            "Order {row.number}"
          </button>
        }
      }
    </data_table.Table>
    if @table.page_count > 1 {
      <data_table.Footer table={@table} label="Pages of orders"/>
    }
  </section>
}

fn newest_first() -> List<FinishedRow> {
  var rows = List<FinishedRow>()
  for i, order in reverse state.club.books.orders {
    rows.push(FinishedRow {
      number: i + 1,
      date: order.date,
      surplus: order.surplus.total,
      invoice: order.invoice(),
    })
  }

  rows
}

pub view FinishedOrderScreen(order: BilledOrder, number: Int) {
  <ScreenHeader
    title={order_title(order.date)}
    about="This is order {number} of {order.club_name}, as it stood when it was finished."
  >
    <BackToAccounts/>
    <PrintButton>"Print the order"</PrintButton>
  </ScreenHeader>
  <InvoiceSum order={order}/>
  <Slips order={order}/>
  <section class="card stack invoice" aria-label="The invoice">
    <h3>"The invoice"</h3>
    <dl class="figures">
      for i, line in order.lines key i {
        if line.arrived == 0 { continue }
        listing = line.listing
        <Figure label="{listing.name}, {quantity(line.arrived, listing.unit)} at {price(line.case_price)} for a case of {listing.case_size}">
          {price(line.cost())}
        </Figure>
      }
      <Figure label="Freight and fees">{price(order.freight)}</Figure>
      <Figure class="total" label="Total">{price(order.invoice())}</Figure>
      if order.paper_total is some(total) {
        <Figure label="Total on the paper invoice">{price(total)}</Figure>
      }
    </dl>
  </section>
}
