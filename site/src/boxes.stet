// Boxes that save at Enter or when they're left, and otherwise say why they didn't.
import browser
import time { Date }
import ./editing
import ./lost_typing
import ./rules/changes { Change }
import ./rules/club { Name, Units, max_name_length }
import ./rules/money { Price }
import ./rules/numbers { date_advice, price_advice, read_count, read_date, read_price }
import ./state

pub view CountBox(label: Text, count: Units, change: fn(Units) -> Change) {
  <SavingBox
    inputmode="numeric"
    label={label}
    saved="{count}"
    read={text => change(try Units.of(try read_count(text)))}
    advice="It takes a whole number from 0 to 99,999."
  />
}

// A blank is refused unless there's a change for it.
pub view PriceBox(
  label: Text,
  price: Price?,
  change: fn(Price) -> Change,
  if_blank: Change? = none,
  ...input,
) {
  currency = state.club.currency

  <SavingBox
    inputmode="decimal"
    label={label}
    saved={price.map(it => "{it}") else ""}
    read={text => if text.is_blank() { if_blank } else { change(try read_price(text, currency)) }}
    advice={price_advice(currency)}
    ...
  />
}

pub view NameBox(label: Text, text: Text, change: fn(Name) -> Change) {
  <SavingBox
    maxlength={max_name_length}
    label={label}
    saved={text}
    read={typed => change(try Name.of(typed.trim()))}
    advice="It takes a name of 1 to {max_name_length} characters."
    keeps_mistakes={false}
  />
}

pub view DateBox(label: Text, date: Date?, change: fn(Date) -> Change) {
  <SavingBox
    type="date"
    label={label}
    saved={date.map(it => "{it}") else ""}
    read={text => change(try read_date(text))}
    advice={date_advice}
    is_date={true}
  />
}

// A date's box has no value until it's whole, and an empty one reports no typing before then.
fn has_half_a_date() -> Bool {
  document.active_element?.as<HTMLInputElement>()?.validity.bad_input else false
}

// Text that's refused at Enter stays to be mended, if the box `keeps_mistakes`. Once the box is
// left, it shows what's saved.
view SavingBox(
  label: Text,
  saved: Text,
  read: fn(Str) -> Change?,
  advice: Text,
  keeps_mistakes: Bool = true,
  is_date: Bool = false,
  ...input,
) {
  var typed: Text? = none
  var is_refused = false
  live guard = lost_typing.guard(label, () => @typed.map(text => notice_for(text)))

  fn notice_for(text: Str) -> Text {
    notice = lost_typing.notice_of(label, text)
    if read(text) is none { "{notice} {advice}" } else { notice }
  }

  fn save() {
    text = @typed else return
    change = read(text) else return refuse(notice_for(text))
    if editing.attempt(change) is some(refusal) {
      return refuse("{notice_for(text)} {refusal.message}")
    }

    if @is_refused { lost_typing.dismiss(label) }
    show_saved()
  }

  fn refuse(notice: Str) {
    lost_typing.report(label, notice)
    if keeps_mistakes { @is_refused = true } else { show_saved() }
  }

  fn show_saved() { (@typed, @is_refused) = (none, false) }

  fn leave() {
    if @typed != saved or (is_date and @typed == "") { save() }
    show_saved()
  }

  <input
    autocomplete="off"
    aria-label={label}
    aria-invalid={@is_refused}
    value={@typed else saved}
    on.input={@typed = value}
    // A date's box reports a change at each key, on the way to the date that's meant.
    on.change={if not is_date { save() }}
    on.keydown.enter={if is_date { save() }}
    on.keyup={if is_date and has_half_a_date() { @typed = "" }}
    on.blur={leave()}
    ...
  />
}
