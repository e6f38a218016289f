// The form that records a payment, a refund or a write-off.
import ./calendar { today }
import ./editing
import ./lost_typing
import ./rules/books { AccountEntry, EntryKind }
import ./rules/club { Household }
import ./rules/numbers { date_advice, price_advice, read_date, read_entry_amount }
import ./state

// An entry can't be edited, so leaving a box doesn't record one. It takes Enter or the button.
pub view EntryForm(household: Household) {
  var kind = EntryKind.payment
  var amount = ""
  var note = ""

  // This is none while the date is today's.
  var date: Text? = none
  var problem: Text? = none
  live box = "The entry for {household.name}"
  live guard = lost_typing.guard(@box, () => unsaved_notice())

  fn unsaved_notice() -> Text? {
    typed = [@amount, @date else "", @note].filter(it => not it.is_blank()).join(", ")
    if typed.is_empty() and @date is none { return none }
    "{lost_typing.notice_of(@box, typed)} {@problem else "Record it under Accounts."}"
  }

  fn submit() {
    @problem = record()
    if @problem is none { (@kind, @amount, @date, @note) = (:payment, "", none, "") }
  }

  // Returns the reason if it's refused.
  fn record() -> Text? {
    currency = state.club.currency
    entry = AccountEntry {
      household: household.id,
      kind: @kind,
      amount: read_entry_amount(@amount, currency)
        else return "Check the amount. {price_advice(currency, least: "0.01")}",
      date: read_date(@date else "{today()}") else return "Check the date. {date_advice}",
      note: @note.trim(),
    }

    editing.attempt(:record(entry)).map(it => "{it.message}")
  }

  <form
    class="card no-print"
    aria-label="New entry"
    novalidate
    on.input={@problem = none}
    on.submit={submit()}
  >
    <label>
      "Kind"
      <select value={edit @kind}>
        for choice in EntryKind.all { <option value={choice.name}>{choice.label}</option> }
      </select>
    </label>
    <label>"Amount" <input inputmode="decimal" autocomplete="off" value={edit @amount}/></label>
    <label>
      "Date"
      <input type="date" value={@date else "{calendar.current_date}"} on.input={@date = value}/>
    </label>
    <label class="note">
      "Note" <input autocomplete="off" placeholder="Optional" value={edit @note}/>
    </label>
    // A double click's second half would complain of the form that its first half emptied.
    <button class="primary" on.click={if event.click_count > 1 { event.prevent_default() }}>
      "Record"
    </button>
    if @problem is some(message) { <p class="danger" role="alert">{message}</p> }
  </form>
}
