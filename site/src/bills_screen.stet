// The bills of the order that's under way.
import ./invoice { DiscrepancyWarning }
import ./parts { Blank, PrintButton, ScreenHeader }
import ./rules/money { Money }
import ./slips { InvoiceSum, Slips }
import ./state

// An estimate says nothing of what's owed.
live balances: List<Money> = if state.is_placed { state.standing.balances } else { [] }

pub view BillsScreen() {
  <ScreenHeader
    title={if state.is_placed { "Bills" } else { "Estimated bills" }}
    about="Each household pays for what it gets, and for a share of the freight in proportion to that. Any surplus is the club's to pay for."
  >
    <PrintButton>"Print the bills"</PrintButton>
  </ScreenHeader>
  <InvoiceSum order={state.billed}/>
  <DiscrepancyWarning/>
  if state.delivered_lines.is_empty() and @balances.all(it => it == 0) {
    <Blank message="There's nothing to bill until a case is full."></Blank>
  } else {
    <Slips order={state.billed} is_estimate={not state.is_placed} balances={@balances}/>
  }
}
