// Each household's bill, and the sum that shows that they all come to the invoice.
import ./parts { CopyButton, Figure, HouseholdName }
import ./rules/allocation { Bill }
import ./rules/billing { BilledItem, BilledLine, BilledOrder }
import ./rules/club { Household }
import ./rules/money { Money }
import ./words { order_title, price, quantity, share, surplus_label, unit_price }

// `rate` is the price per unit, unless there's nothing to bill.
data Item { key id: Int, label: Text, rate: Text?, note: Text, cost: Money }

// One of the sums that follow the items.
data Sum { key label: Text, amount: Money, class: Literal = "" }

// Where a household stands, so that its slip can say what's left to pay.
pub data Account { balance: Money, has_write_off: Bool }

pub view InvoiceSum(order: BilledOrder) {
  <dl class="card balance">
    <Figure label="Household bills">{price(order.billed())}</Figure>
    <Figure label={surplus_label([order.surplus])} data-sign="+">
      {price(order.surplus.total)}
    </Figure>
    <Figure label="Invoice, with freight" data-sign="=">{price(order.invoice())}</Figure>
  </dl>
}

// Only a placed order has the households' `accounts`.
pub view Slips(order: BilledOrder, is_estimate: Bool = false, accounts: List<Account> = []) {
  live items = order.items()

  <div class="slips">
    for h, payer in order.households key payer.id {
      <Slip
        order={order}
        payer={payer.household()}
        bill={payer.bill}
        billed_items={@items.households[h]}
        is_estimate={is_estimate}
        account={accounts.get(h)}
      />
    }
    <Slip
      order={order}
      payer={none}
      bill={order.surplus}
      billed_items={@items.surplus}
      is_estimate={is_estimate}
    />
  </div>
}

// The surplus's slip has no `payer`.
view Slip(
  order: BilledOrder,
  payer: Household?,
  bill: Bill,
  billed_items: List<BilledItem>,
  is_estimate: Bool,
  account: Account? = none,
) {
  items = billed_items.map(it => describe(it, order.lines[it.line]))
  due = account?.balance else bill.total

  if items.is_empty() and bill.total == 0 and due == 0 { return }

  name = payer?.name else "Surplus"
  dated: Text? = if is_estimate { none } else { order_title(order.date) }
  sums = sums_of(bill, due, is_estimate, account?.has_write_off else false)

  <article class="card slip" aria-label={name}>
    <header>
      <h3>
        if payer is some(known) { <HouseholdName household={known}/> } else { {name} }
      </h3>
      <CopyButton
        class="ghost icon small no-print"
        aria-label="Copy the bill for {name}"
        data-tip="Copy as a message"
        text={as_message("{order.club_name}: {name}", dated, items, sums)}
      ></CopyButton>
    </header>
    if dated is some(title) { <p class="dated muted">{title}</p> }
    <dl class="figures">
      for item in items {
        <div>
          <dt>
            {item.label}
            if item.rate is some(rate) { <small class="muted">" at {rate}"</small> }
            if not item.note.is_empty() { <small class="muted">" {item.note}"</small> }
          </dt>
          <dd>{price(item.cost)}</dd>
        </div>
      }
    </dl>
    <dl class="figures bottom">
      for sum in sums {
        <Figure class={sum.class} label={sum.label}>{price(sum.amount)}</Figure>
      }
    </dl>
  </article>
}

fn describe(item: BilledItem, line: BilledLine) -> Item {
  Item {
    id: item.line,
    label: "{line.listing.name}, {share(item.units, line.listing.unit)}",
    rate: if item.units == 0 { none } else { unit_price(line.listing, line.case_price) },
    note: note_on(line, item.units, item.wanted),
    cost: item.cost,
  }
}

fn note_on(line: BilledLine, units: Int, want: Int) -> Text {
  listing = line.listing
  var notes = List<Text>()
  if want > 0 and want != units { notes.push("Wanted {quantity(want, listing.unit)}.") }
  if units > 0 and line.case_price != listing.case_price {
    notes.push("A case was {price(line.case_price)}, not {price(listing.case_price)}.")
  }

  notes.join(" ")
}

fn sums_of(bill: Bill, due: Money, is_estimate: Bool, has_write_off: Bool) -> List<Sum> {
  total_label: Text = if is_estimate { "Estimated total" } else { "Total" }
  var own: List<Sum> = [Sum { label: "Share of freight", amount: bill.freight }]
  if bill.rounding() != 0 { own.push(Sum { label: "Rounding", amount: bill.rounding() }) }
  own.push(Sum { label: total_label, amount: bill.total, class: "total" })

  if due == bill.total { return own }
  earlier = due - bill.total
  paid_label: Text = if has_write_off { "Paid or written off" } else { "Already paid" }
  own + [
    Sum { label: if earlier > 0 { "Owed from before" } else { paid_label }, amount: earlier.abs() },
    Sum { label: if due < 0 { "In credit" } else { "To pay" }, amount: due.abs(), class: "due" },
  ]
}

fn as_message(heading: Str, dated: Text?, items: [Item], sums: [Sum]) -> Text {
  var lines: List<Text> = [heading]
  if dated is some(title) { lines.push(title) }
  for item in items {
    rate = item.rate.map(it => " at {it}") else ""
    lines.push("{item.label}{rate}: {price(item.cost)}")
  }

  for sum in sums { lines.push("{sum.label}: {price(sum.amount)}") }
  lines.join("\n")
}
