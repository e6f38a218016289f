// The club's currency and its rounding step.
part of changes

spec fn keeps_settings_rules(before: Club, after: Club, change: Change, is_made: Bool) -> Bool {
  currency_stays_fixed = if not before.books.is_empty() { after.currency == before.currency }

  // The step can always be chosen, which changes nothing else, and it stays until another is.
  step_is_as_chosen = if change is :set_rounding_step(rounding_step) {
    is_made and identical(after, Club { ..before, rounding_step })
  } else {
    after.rounding_step == before.rounding_step
  }

  currency_stays_fixed and step_is_as_chosen
}

fn set_currency(edit to: Club, currency: Currency) {
  if currency != to.currency and not to.books.is_empty() { fail Refusal.currency_fixed }
  to.currency = currency
}
