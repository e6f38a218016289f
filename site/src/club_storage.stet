// The club as the browser stores it, for every tab. No other file touches that storage.
import storage
import ./editing
import ./example { example_club }
import ./rules/club { Club }
import ./rules/club_reader { read_club }

const club_key = "club"

live slot = storage.slot(
  club_key,
  example_club(),
  from_text: read_club,
  area: :unsent,
  shows_notice: false,
  on.outside_change: take_outside_change(),
)

// The club that this tab shows.
pub live club = @slot.value

// What the browser really has. Once a save has failed, the slot stops following that, so this is
// read again after each write, whether by this tab or another.
var stored_text = read_text()
live stored_club = read_club(@stored_text else "")

// Whether a reload would show the same club. Reading it back is slow, so that's done only in doubt.
pub live is_stored =
  not (@slot.has_failed or @slot.is_unreadable) or @club == (@stored_club else example_club())

// This goes up whenever another tab is found to have changed the club.
pub var outside_changes = 0

// Whatever was stored as the club and couldn't be read, until it's discarded.
pub var unreadable_texts: List<Text> = []

live other_tabs = storage.watch(club_key, on.outside_change: hear_other_tab())

fn read_text() -> Text? { Storage.get(:unsent, club_key) }

// This doesn't erase what another tab has stored since a save failed here.
pub fn change<R: Owned, E>(make_change: pure fn(edit Club) -> R fails E) -> R fails E {
  answer = @slot.change(make_change)
  @stored_text = read_text()
  answer
}

// This overwrites whatever is stored, even by another tab.
fn overwrite(next: Club) {
  @slot.set(next)
  @stored_text = read_text()
}

fn count_outside_change() {
  @outside_changes += 1
  @stored_text = read_text()
}

// The slot now has another tab's club, and undoing past that tab's change would erase it.
fn take_outside_change() {
  editing.forget_history()
  count_outside_change()
}

fn hear_other_tab() {
  catch_up()
  find_unreadable_texts()
}

// Learns of what other tabs have stored, even if this one wasn't told, or its slot won't take it.
pub fn catch_up() {
  if read_text() == @stored_text { return }
  count_outside_change()
  @slot.read_again()

  // If that's just what this tab couldn't store, there's nothing to erase, so saving resumes.
  if @slot.has_failed and @stored_club == @club { overwrite(@club) }
}

task follow_unreadable_texts {
  restart on @club, @slot.is_unreadable

  find_unreadable_texts()
}

// Before the slot saves over such a text, it copies it to "club.unread", or if that's taken, to
// "club.unread.2" and so on.
fn unreadable_keys() -> List<Text> {
  Storage.keys(:unsent).filter(
    key => key.starts_with("{club_key}.unread") or (key == club_key and @slot.is_unreadable)
  )
}

fn find_unreadable_texts() {
  @unreadable_texts = []
  for key in unreadable_keys() {
    text = Storage.get(:unsent, key) else continue
    if not @unreadable_texts.has(text) { @unreadable_texts.push(text) }
  }
}

// It's found by its text, since another tab may have moved it meanwhile.
pub fn discard_unreadable(text: Str) {
  shown = copy @club
  for key in unreadable_keys() {
    if Storage.get(:unsent, key) != text { continue }
    _ = Storage.set(:unsent, key, none)

    // A tab that was already open still shows its last club, which may now be the only copy.
    if key == club_key { overwrite(shown) }
  }

  find_unreadable_texts()
}
