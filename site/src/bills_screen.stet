// The bills of the order that's under way.
import ./invoice { DiscrepancyWarning }
import ./parts { Blank, PrintButton, ScreenHeader }
import ./slips { Account, InvoiceSum, Slips }
import ./state

// An estimate says nothing of what's owed.
live accounts: List<Account> = if state.is_placed { household_accounts() } else { [] }

fn household_accounts() -> List<Account> {
  List.filled_by(state.club.households.size, h => Account {
    balance: state.standing.balances[h],
    has_write_off: state.club.books.total_entered(state.club.households[h].id, :write_off) > 0,
  })
}

pub view BillsScreen() {
  <ScreenHeader
    title={if state.is_placed { "Bills" } else { "Estimated bills" }}
    about="Each household pays for what it gets, and for a share of the freight in proportion to that. Any surplus is the club's to pay for."
  >
    <PrintButton>"Print the bills"</PrintButton>
  </ScreenHeader>
  <InvoiceSum order={state.billed}/>
  <DiscrepancyWarning/>
  if state.delivered_lines.is_empty() and @accounts.all(it => it.balance == 0) {
    <Blank message="There's nothing to bill until a case is full."></Blank>
  } else {
    <Slips order={state.billed} is_estimate={not state.is_placed} accounts={@accounts}/>
  }
}
