// Reads the counts, prices and dates that people type. Text that could mean two numbers is refused.
import time { Date }
import unicode
import ./books { EntryAmount }
import ./club { Currency }
import ./money { Money, Price }

// A currency's own sign comes last, after any longer one that the page shows it with.
table signs(currency: Currency) -> List<Text> {
  :usd => ["US$", "$"]
  :eur => ["€"]
  :gbp => ["£"]
  :cad => ["CA$", "$"]
  :aud => ["A$", "$"]
  :nzd => ["NZ$", "$"]
  :chf => ["CHF"]
  :inr => ["₹"]
  :mxn => ["MX$", "$"]
  :zar => ["ZAR", "R"]
}

pub fn read_count(typed: Str) -> Int? { read_whole(plain(typed)) }

pub fn read_price(typed: Str, currency: Currency) -> Price? {
  number = plain(without_sign(unicode.trim(typed), currency))
  (whole, decimals) = cut_at_decimal_mark(number)
  if decimals.size > 2 or (whole.is_empty() and decimals.is_empty()) { return none }
  units = if whole.is_empty() { 0 } else { try read_whole(whole) }
  cents = try decimals.pad_end(2, '0').bytes.parse_digits(10)
  Price.of(Money.units(try units.checked_mul(100)?.checked_add(cents)))
}

pub fn read_entry_amount(typed: Str, currency: Currency) -> EntryAmount? {
  EntryAmount.of(try read_price(typed, currency))
}

// What a box for money says when it refuses its text.
pub fn price_advice(currency: Currency, least: Str = "0") -> Text {
  sign = signs(currency).last() else panic("every currency has a sign")
  "It takes an amount from {least} to 1,000,000 with up to two decimals, such as {sign}33.50 or 33,50."
}

// A date's box gives a year that's typed as 27 as 0027, which isn't what was meant.
pub fn read_date(typed: Str) -> Date? {
  date = try Date.parse(typed)
  if date.year < 1000 { none } else { date }
}

pub const date_advice = "It takes a day, a month and a year of four digits."

fn without_sign(text: Str, currency: Currency) -> Str {
  for sign in signs(currency) {
    if text.strip_prefix(sign) is some(rest) { return rest }
    if text.strip_suffix(sign) is some(rest) { return rest }
  }

  text
}

// Drops the spaces around a number and any plus before it, and turns any script's digits to 0 to 9.
fn plain(typed: Str) -> Text {
  trimmed = unicode.trim(typed)
  var text = ""
  for letter in (trimmed.strip_prefix("+") else trimmed).chars {
    if unicode.digit_value(letter) is some(digit) {
      text.add("{digit}")
    } else {
      text.push_char(letter)
    }
  }

  text
}

// A comma is the decimal mark if it's the only comma or point, and one or two digits follow it.
fn cut_at_decimal_mark(number: Str) -> (Str, Str) {
  if number.cut('.') is (whole, some(decimals)) { return (whole, decimals) }
  if number.cut(',') is (whole, some(decimals)) and 1 <= decimals.size <= 2 {
    return (whole, decimals)
  }

  (number, "")
}

// Commas only count where thousands or lakhs would have them, as in 1,250 and 1,25,000.
fn read_whole(number: Str) -> Int? {
  groups = number.split(',').list()
  if groups.size > 1 {
    (first, last) = (groups[0], groups[groups.size - 1])
    if not 1 <= first.size <= 3 or first.starts_with("0") or last.size != 3 { return none }
    if groups[1..].any(it => not 2 <= it.size <= 3) { return none }
  }

  groups.join("").bytes.parse_digits(10)
}
