// One household's account, to print or copy.
import fields
import extra/data_table { column }
import ./balances { BalanceBadge, SettleButton }
import ./editing
import ./entry_form { EntryForm }
import ./parts { BackToAccounts, CopyButton, PrintButton, ScreenHeader, one_page }
import ./questions
import ./rules/books { AccountEntry }
import ./rules/club { Household }
import ./rules/money { Money }
import ./rules/statement { Posting, Source, StatementLine, statement_of }
import ./state
import ./words { balance_in_words, date_in_words, price }

// A voided entry's `amount` is what it would have counted for.
data StatementRow {
  source: Source,
  entry: AccountEntry? = none,
  date: Text,
  label: Text,
  amount: Money,
  balance: Money,
}

StatementRow is fields.Fields { skip entry }

// The running balance only makes sense in the statement's own order.
const columns = [
  column("label", "Item", sortable: false, cell_class: "wrap"),
  column("date", "Date", sortable: false, cell_class: "unbroken"),
  column("amount", "Amount", sortable: false, cell_class: "card-top"),
  column("balance", "Balance", sortable: false),
  data_table.actions_column("Void", width: 80),
]

pub view StatementScreen(household: Household, is_removed: Bool) {
  var query = one_page
  live rows = statement_of(state.counted, household.id).map(row_for)
  live balance = state.counted.balance_of(household.id)
  live table = data_table.table(@rows, row => row.id(), columns, @query, on.query: @query = value)

  <ScreenHeader
    title="Statement for {household.name}"
    about={
      if is_removed {
        "This household has been removed, so its entries can't be voided or added to."
      } else {
        "Bills and refunds add to the balance, and payments and write-offs come off it."
      }
    }
  >
    <BackToAccounts/>
    <CopyButton class="no-print" text={as_message(household.name, @rows, @balance)}>
      "Copy the statement"
    </CopyButton>
    <PrintButton>"Print the statement"</PrintButton>
  </ScreenHeader>
  if not is_removed { <EntryForm household={household}/> }
  <section class="card stack statement">
    <div class="row">
      <h3>"Balance"</h3>
      <BalanceBadge balance={@balance}/>
      if not is_removed {
        <span class="end"><SettleButton household={household} balance={@balance}/></span>
      }
    </div>
    <data_table.Table table={@table} label="Statement" empty="There are no bills or entries yet.">
      view cell(row, field) {
        match field {
          "date" => <Struck row={row}>{row.date}</Struck>
          "amount" => <Struck row={row}>{price(row.amount)}</Struck>
          "balance" => "{balance_in_words(row.balance)}"
          "actions" => if not is_removed
              and row.source is :entry(position)
              and row.entry is some(entry)
              and not entry.is_void {
            <VoidButton position={position} entry={entry}/>
          }
          else => {
            <Struck row={row}>{row.label}</Struck>
            if row.is_void() { <span class="muted">" (voided)"</span> }
          }
        }
      }
    </data_table.Table>
  </section>
}

view VoidButton(position: Size, entry: AccountEntry) {
  <button
    class="ghost small no-print"
    aria-label="Void {describe(entry)}"
    on.click={await ask_to_void(position, entry)}
  >
    "Void"
  </button>
}

fn ask_to_void(position: Size, entry: AccountEntry) {
  title = "Void {describe(entry)}?"
  detail = "It stays in the statement, struck through, and counts for nothing."
  if await questions.confirm(:entry, title, detail, "Void") {
    editing.make(:void_entry(position, entry))
  }
}

fn describe(entry: AccountEntry) -> Text {
  "the {entry.kind.label.lower_ascii()} of {price(entry.amount)} on {date_in_words(entry.date)}"
}

view Struck(row: StatementRow, children: view()) {
  if row.is_void() { <del class="muted">children()</del> } else { children() }
}

fn StatementRow.is_void(self) -> Bool { @entry?.is_void else false }

fn StatementRow.id(self) -> Text {
  match @source {
    :finished_order(position) => "order {position}"
    :placed_order => "placed"
    :entry(position) => "entry {position}"
  }
}

fn row_for(line: StatementLine) -> StatementRow {
  Posting { date, source, amount } = line.posting
  row = StatementRow { source, date: date_in_words(date), label: "", amount, balance: line.balance }
  match source {
    :finished_order(position) => StatementRow { ..row, label: "Bill for order {position + 1}" }
    :placed_order => StatementRow { ..row, label: "Bill for the placed order" }
    :entry(position) => {
      entry = state.club.books.entries[position]
      unvoided = AccountEntry { ..entry, is_void: false }
      StatementRow { ..row, entry, label: label_of(entry), amount: unvoided.effect() }
    }
  }
}

fn label_of(entry: AccountEntry) -> Text {
  if entry.note.is_empty() { entry.kind.label } else { "{entry.kind.label}: {entry.note}" }
}

fn as_message(name: Str, rows: [StatementRow], balance: Money) -> Text {
  var text = "{state.club.name}: statement for {name}\n"
  for row in rows {
    amount = if row.is_void() { "{price(row.amount)} (voided)" } else { price(row.amount) }
    text.add("{row.date} · {row.label} · {amount} · {balance_in_words(row.balance)}\n")
  }

  text + "Balance: {balance_in_words(balance)}"
}
