// The club, which is saved in the browser, and what follows from it.
import storage
import extra/undo { History }
import widgets/toasts
import ./example { example_club }
import ./rules/accounts { counted_books, standing_of }
import ./rules/allocation { allocate_club }
import ./rules/billing { bill_order }
import ./rules/changes { Change, Refusal, apply }
import ./rules/club { Club }
import ./rules/club_reader { read_club }

var history = History<Club>.new(max_steps: 200)

live store = storage.slot(
  "club",
  example_club(),
  from_text: read_club,
  area: :unsent,
  shows_notice: false,
  on.outside_change: take_outside_change(),
)

// What the browser really has. Once a save has failed, the slot stops following that.
var stored_text = Storage.get(:unsent, "club")
live stored_club = read_club(@stored_text else "")
live other_tabs = storage.watch("club", on.outside_change: catch_up())

// This goes up whenever another tab is found to have changed the club.
pub var outside_changes = 0

// The household whose amounts are being entered.
var chosen_id: Int? = none

pub live club = @store.value
pub live allocation = allocate_club(@club)
pub live billed = bill_order(@club, @allocation)
pub live counted = counted_books(@club, @billed)
pub live standing = standing_of(@club, @counted)
pub live ordered_lines = @allocation.lines.filter(line => line.delivery.cases > 0)

// A file can say that something arrived that wasn't ordered. It's billed, so it has to be shown.
pub live delivered_lines =
  @allocation.lines.filter(line => line.delivery.cases > 0 or line.delivery.arrived > 0)

pub live is_placed = @club.order is not none
pub live chosen = @club.households.find_where(it => it.id == @chosen_id)
pub live is_unreadable = @store.is_unreadable

// Whether a reload would show the same club. Reading it back is slow, so that's done only in doubt.
pub live is_stored =
  not (@store.has_failed or @is_unreadable) or @club == (@stored_club else example_club())

pub live can_undo = @history.can_undo()
pub live can_redo = @history.can_redo()

fn look_at_storage() { @stored_text = Storage.get(:unsent, "club") }

// Undoing past another tab's change would erase it.
fn take_outside_change() {
  @history.clear()
  @outside_changes += 1
  look_at_storage()
}

// Learns of what other tabs have stored, even if this one wasn't told, or its slot won't take it.
pub fn catch_up() {
  if Storage.get(:unsent, "club") == @stored_text { return }
  @outside_changes += 1
  look_at_storage()
  @store.read_again()

  // If that's just what this tab couldn't store, there's nothing to erase, so saving resumes.
  if @store.has_failed and @stored_club == @club { store_outright(@club) }
}

// This overwrites whatever is stored, even by another tab.
pub fn store_outright(next: Club) {
  @store.set(next)
  look_at_storage()
}

pub fn choose(household_id: Int?) { @chosen_id = household_id }

// Returns the reason if the change is refused, for a form to show.
pub fn attempt(change: Change) -> Refusal? {
  before = @store.change(saved => {
    unchanged = copy saved
    apply(edit saved, change)
    unchanged
  }) catch refusal {
    return refusal
  }

  look_at_storage()
  if before != @club { @history.record(before) }
  none
}

pub fn make(change: Change) {
  if attempt(change) is some(refusal) { toasts.show(refusal.message, kind: :error) }
}

pub fn undo_change() {
  var restored = copy @club
  if @history.undo(edit restored) { restore(restored) }
}

pub fn redo_change() {
  var restored = copy @club
  if @history.redo(edit restored) { restore(restored) }
}

// Unlike `set`, this doesn't erase what another tab has stored since a save failed here.
fn restore(earlier: Club) {
  @store.change(saved => saved = copy earlier)
  look_at_storage()
}
