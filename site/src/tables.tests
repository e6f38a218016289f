// Whatever people type, every table keeps it and its figures within the screen or the paper.
import test_tabs { css }
import ./driver { Medium, open_club, read, show_on, tables_fit }
import ./rules/books { AccountEntry }
import ./rules/club { Club, Listing, Name, max_name_length }
import ./rules/helpers { ada, between, entry, jan_5, oil, oil_listing, small_club }

with test_tabs

// The text is a household's name, a product's, and two entries' notes, beside large figures.
fn club_with(name: Name, note: Text) -> Club {
  noted = AccountEntry { ..entry(ada, :payment, 1_000_000), note }
  small_club(then: [
    :rename_household(ada, name),
    :edit_product(oil, oil_listing, Listing { ..oil_listing, name, case_price: 999_999.99 }),
    :place_order(jan_5),
    :start_next_order,
    :set_ask(ada, oil, between(1, 6, 999)),
    :place_order(jan_5),
    :record(noted),
    :record(noted),
    :void_entry(0, noted),
  ])
}

test "every table fits, whatever its names and notes are made of" {
  set_time_limit(240s)
  piece = each("W", "a/", "8,", "no\u{a0}", "m ", "米", "م", "🫒", "e\u{301}")
  name = Name(piece.repeat(max_name_length / piece.char_count()).trim())
  note = piece.repeat(1000).trim()
  tab = open_club(club_with(name, note))
  (shares, statement) =
    (css("[aria-label='Shares of {name}']"), css("[aria-label='Statement for {name}']"))
  for opener in [shares, "Order", "Club", "Accounts", statement] {
    tab.click(opener)
    for medium in reverse Medium.all {
      show_on(tab, medium)
      expect (opener, medium, tables_fit(tab, medium)) == (opener, medium, true)
    }

    if opener == shares { tab.press("escape") }
  }

  // A test reads any space as a plain one.
  item = "Payment: {note}".replace("\u{a0}", " ").trim()
  expect read(tab, "tbody tr > :first-child")[2..] == ["{item} (voided)", item]
}
