// What the tests of the page share: opening it, doing its common jobs, and reading it back.
import json
import test_tabs { BrowserTab, css, open_tab }
import ./rules/changes { Change }
import ./rules/club { Club }
import ./rules/club_reader { read_club }
import ./rules/helpers { small_club }

// Opens the page in a browser that has this text stored as its club.
pub fn open_stored(text: Str, address: Str = "/") -> BrowserTab {
  tab = open_tab(address)
  store_text(tab, text)
  tab.reload()
  tab
}

pub fn open_club(ours: Club) -> BrowserTab { open_stored(json.encode(ours)) }

pub fn open_small_club(then: [Change] = []) -> BrowserTab { open_club(small_club(then: then)) }

// This is as if another tab had stored it. A frozen tab wouldn't hear of that.
pub fn store_text(tab: BrowserTab, text: Str, is_heard: Bool = true) {
  tab.store(:unsent, "club", text, is_heard: is_heard)
}

pub fn stored_text(tab: BrowserTab) -> Text? { tab.stored(:unsent, "club") }

pub fn stored_club(tab: BrowserTab) -> Club? { read_club(try stored_text(tab)) }

// The tab has to be on Club.
pub fn choose_file(tab: BrowserTab, contents: [u8]) {
  tab.add_file("club.json", "application/json", contents)
  tab.type(css("input[type=file]"), "club.json")
}

// Opens the first copy that the tab saved, in another browser.
pub fn open_copy_on_a_phone(tab: BrowserTab) -> BrowserTab {
  phone = open_tab("/?step=setup", browser: "phone")
  choose_file(phone, tab.downloads()[0].body)
  phone
}

pub fn read(tab: BrowserTab, selector: Str) -> List<Text> { tab.texts(css(selector)) }

pub fn enter(tab: BrowserTab, field: Str, text: Str) {
  tab.type(field, text)
  tab.press("enter")
}

// Who gets what of a product, as its picture has it.
pub fn pictured(tab: BrowserTab, product: Str) -> Text? {
  tab.attribute(css("[aria-label='{product}'] .crates"), "aria-label")
}

// Each row of the table that's showing, with a bar between its cells.
pub fn table_rows(tab: BrowserTab) -> List<Text> {
  var rows = List<Text>()
  cells = read(tab, "tbody th, tbody td")
  for row in cells.chunks(tab.count(css("thead th"))) { rows.push(row.join(" | ")) }

  rows
}

// The notices that the page has left, without their buttons.
pub fn notices(tab: BrowserTab) -> List<Text> {
  read(tab, ".toast").map(it => it.strip_suffix(" OK F8 ×") else it.strip_suffix(" OK ×") else it)
}

pub fn click_all(tab: BrowserTab, targets: [Str]) {
  for target in targets { tab.click(target) }
}

pub fn start_next_order(tab: BrowserTab) {
  click_all(tab, ["Cases", "Start the next order", "Start"])
}

pub fn reopen_order(tab: BrowserTab) { click_all(tab, ["Order", "Reopen the order", "Reopen"]) }

pub fn open_statement(tab: BrowserTab, name: Str) {
  click_all(tab, ["Bills", "Accounts", "Statement for {name}"])
}

pub fn record_entry(tab: BrowserTab, name: Str, kind: Str, amount: Str) {
  open_statement(tab, name)
  tab.type("Kind", kind)
  enter(tab, "Amount", amount)
}

// Whether the form refuses the entry, for this reason, and stores nothing.
pub fn is_refused(tab: BrowserTab, name: Str, kind: Str, amount: Str, reason: Str) -> Bool {
  before = stored_text(tab)
  record_entry(tab, name, kind, amount)
  is_explained = read(tab, "form .danger").map(it => it.starts_with(reason)) == [true]
  tab.type("Amount", "")
  is_explained and stored_text(tab) == before
}

pub fn void_entry(tab: BrowserTab, name: Str, kind: Str) {
  open_statement(tab, name)
  click_all(tab, [css("[aria-label^='Void the {kind}']"), css("dialog button", text: "Void")])
}

// Each household's balance, and then the club's, as Accounts has them.
pub fn accounts(tab: BrowserTab) -> List<Text> {
  tab.click("Accounts")
  (names, balances) = (read(tab, ".accounts .household"), read(tab, ".accounts .badge"))
  List.filled_by(names.size, h => "{names[h]}: {balances[h]}") + [read(tab, ".standing h3")[0]]
}

pub fn settle_button(name: Str) -> Text { css("[aria-label^='Settle {name}:']") }

// Each line of a bill that's showing, with its amount.
pub fn slip(tab: BrowserTab, name: Str) -> List<Text> {
  labels = read(tab, ".slip[aria-label='{name}'] dt")
  amounts = read(tab, ".slip[aria-label='{name}'] dd")
  List.filled_by(labels.size, i => "{labels[i]} {amounts[i]}")
}

// `paper` is Letter, less margins of half an inch.
pub table Medium | width: Int {
  desktop        | 1280
  tablet         | 780
  phone          | 390
  paper          | 720
}

pub fn show_on(tab: BrowserTab, medium: Medium) {
  tab.resize(medium.width, 800)
  tab.set_printing(medium == :paper)
}

// A table scrolls within its own box, so the page can fit though a cell is out of sight.
pub fn tables_fit(tab: BrowserTab, medium: Medium) -> Bool {
  cells = css("tbody tr > *")
  not tab.overflows_horizontally(css("html, :has(> table)"))
    // On a card, the table draws an icon's button a little outside its cell, whatever its text.
    and not tab.overflows_horizontally(css("tbody tr > :not(:has(button.icon))"))
    and tab.bounding_boxes(cells).all(it => it.x >= 0.0 and it.x + it.width <= F64(medium.width))
}
