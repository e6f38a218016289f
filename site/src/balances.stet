// A household's balance, and the button that settles it.
import ./calendar { today }
import ./editing
import ./rules/club { Household }
import ./rules/money { Money }
import ./words { balance_in_words, price }

pub view BalanceBadge(balance: Money) {
  <span class="badge" class.warning={balance > 0} class.success={balance < 0}>
    {balance_in_words(balance)}
  </span>
}

pub view SettleButton(household: Household, balance: Money) {
  // A double click's second half may land on another household's button, if the rows have moved.
  fn settle(click: PointerEvent) {
    if click.click_count <= 1 { editing.make(:settle_up(household.id, balance, today())) }
  }

  what = if balance > 0 { "payment" } else { "refund" }
  label = if balance == 0 {
    "Nothing to settle"
  } else {
    "Record a {what} of {price(balance.abs())}"
  }

  <button
    class="small no-print"
    aria-label="Settle {household.name}: {label}"
    disabled={balance == 0}
    on.click={settle(event)}
  >
    {label}
  </button>
}
