// How amounts and names are written.
import locale
import time { Date }
import ./rules/allocation { Bill }
import ./rules/club { Listing, Unit }
import ./rules/money { Money }
import ./state

pub fn price(amount: Money) -> Text { locale.money(amount, state.club.currency.code) }

pub fn balance_in_words(balance: Money) -> Text {
  if balance == 0 { return "Settled" }
  "{price(balance.abs())} {if balance > 0 { "owing" } else { "in credit" }}"
}

pub fn quantity(units: Int, unit: Unit) -> Text {
  "{units.with_commas()} {if units == 1 { unit.one } else { unit.many }}"
}

pub fn share(units: Int, unit: Unit) -> Text {
  if units == 0 { "none" } else { quantity(units, unit) }
}

pub fn unit_price(listing: Listing, case_price: Money) -> Text {
  "{price(case_price.div(listing.case_size, :half_up))} per {listing.unit.one}"
}

pub fn date_in_words(date: Date?) -> Text { date.map(it => locale.date(it)) else "Undated" }

pub fn order_title(date: Date?) -> Text {
  if date is some(day) { "Order of {locale.date(day)}" } else { "Undated order" }
}

// What to call a sum of the club's own `bills`, which have what's left over from rounding too.
pub fn surplus_label(bills: [Bill]) -> Text {
  if bills.any(it => it.rounding() != 0) { "Surplus and rounding" } else { "Surplus" }
}

pub fn list_names(names: [Text]) -> Text {
  if names.size < 2 { return names.join("") }
  "{names[..names.size - 1].join(", ")} and {names[names.size - 1]}"
}

// Two letters that stand for a household in the picture of a case.
pub fn initials(name: Str) -> Text {
  parts = (name.strip_prefix("The ") else name).words().list()
  match parts {
    [] => first_letters(name, 2)
    [only] => first_letters(only, 2)
    else => first_letters(parts[0], 1) + first_letters(parts[parts.size - 1], 1)
  }
}

fn first_letters(word: Str, count: Int) -> Text {
  var letters = ""
  for letter in word.chars {
    if letters.char_count() < count { letters.push_char(letter) }
  }

  letters
}

expect ["Özil", "The Chens", "Ada and Ben", "X"].map(it => initials(it)) == ["Öz", "Ch", "AB", "X"]
expect list_names(["Ada", "Ben", "Cy"]) == "Ada, Ben and Cy" and list_names(["Ada"]) == "Ada"
