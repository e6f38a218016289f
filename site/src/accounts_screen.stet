// Who owes what, and how far that leaves the club out of pocket.
import fields
import extra/data_table { column }
import ./balances { BalanceBadge, SettleButton }
import ./finished_orders { FinishedOrderScreen, FinishedOrders }
import ./parts { Figure, HouseholdName, ScreenHeader, one_page }
import ./rules/club { Color, Household, Name }
import ./rules/money { Money }
import ./rules/statement { statement_of }
import ./state
import ./statement_screen { StatementScreen }
import ./steps
import ./words { price, surplus_label }

data AccountRow { id: Int, name: Name, color: Color, balance: Money }
AccountRow is fields.Fields

const columns = [
  column("name", "Household", cell_class: "wrap"),
  column("balance", "Balance", cell_class: "card-top"),
  column("settle", "Settle up", has_data: false),
]

// An address may name something that has gone, as after Undo, and then it shows the overview.
pub view AccountsScreen() {
  id = steps.current.household
  orders = state.club.books.orders

  if state.club.households.first_where(it => it.id == id) is some(household) {
    <StatementScreen key={household.id} household={household} is_removed={false}/>
  } else if state.club.books.former.first_where(it => it.id == id) is some(household) {
    <StatementScreen key={household.id} household={household} is_removed={true}/>
  } else if steps.current.order is some(number) and 1 <= number <= orders.size {
    <FinishedOrderScreen order={orders[number - 1].value} number={number}/>
  } else {
    <Overview/>
  }
}

view Overview() {
  <ScreenHeader
    title="Accounts"
    about="A balance is a household's bills and refunds, less its payments and write-offs. Bills count once their order is placed. Choose a household for its statement, or to record an entry."
  ></ScreenHeader>
  <ClubStanding/>
  <HouseholdAccounts/>
  <FormerHouseholds/>
  <FinishedOrders/>
}

view ClubStanding() {
  standing = state.standing
  out = standing.out_of_pocket()
  surplus = surplus_label(state.counted.orders().map(it => it.surplus)).lower_ascii()

  <section class="card standing" aria-label="The club">
    <div>
      <h3>"The club is {price(out.abs())} {if out < 0 { "ahead" } else { "out of pocket" }}"</h3>
      <dl class="figures cash">
        <Figure label="All the invoices">{price(standing.invoices)}</Figure>
        <Figure label="Plus refunds">{price(standing.refunds)}</Figure>
        <Figure label="Less payments">{price(standing.payments)}</Figure>
      </dl>
    </div>
    <div>
      <h3>"What makes that up"</h3>
      <dl class="figures parts">
        <Figure label="Owed by households">{price(standing.owed())}</Figure>
        <Figure label="Less what's in credit">{price(standing.in_credit())}</Figure>
        <Figure label="Plus all the {surplus}">{price(standing.surplus)}</Figure>
        <Figure label="Plus write-offs">{price(standing.written_off)}</Figure>
      </dl>
    </div>
  </section>
}

view HouseholdAccounts() {
  var query = one_page
  live table =
    data_table.table(account_rows(), row => "{row.id}", columns, @query, on.query: @query = value)

  <section class="card stack accounts">
    <h3>"Households"</h3>
    <data_table.Table table={@table} label="Households" empty="Add your households under Club.">
      view cell(row, field) {
        household = Household { id: row.id, name: row.name, color: row.color }
        match field {
          "balance" => <BalanceBadge balance={row.balance}/>
          "settle" => <SettleButton household={household} balance={row.balance}/>
          else => <StatementLink household={household} label="Statement for {row.name}"/>
        }
      }
    </data_table.Table>
  </section>
}

view FormerHouseholds() {
  live former =
    state.club.books.former.filter(it => not statement_of(state.counted, it.id).is_empty())

  if @former.is_empty() { return }
  <section class="card stack former">
    <h3>"Removed households"</h3>
    <div class="row">
      for household in @former {
        <StatementLink household={household} label="Statement for {household.name}, removed"/>
      }
    </div>
  </section>
}

view StatementLink(household: Household, label: Str) {
  <button class="link" aria-label={label} on.click={steps.open_statement(household.id)}>
    <HouseholdName household={household}/>
  </button>
}

fn account_rows() -> List<AccountRow> {
  var rows = List<AccountRow>()
  for h, household in state.club.households {
    Household { id, name, color, .. } = household
    rows.push(AccountRow { id, name, color, balance: state.standing.balances[h] })
  }

  rows
}
