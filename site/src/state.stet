// The club, which is saved in the browser, and what follows from it.
import storage
import extra/undo { History }
import widgets/toasts
import ./example { example_club }
import ./rules/accounts { counted_books, standing_of }
import ./rules/billing { bill_order }
import ./rules/changes { Change, Refusal, apply }
import ./rules/club { Club }
import ./rules/saving { read_club }
import ./rules/settlement { settle_club }

var history = History<Club>.new(max_steps: 200)

// Undoing past another tab's change would erase it.
live store = storage.slot(
  "club",
  example_club(),
  from_text: read_club,
  area: :unsent,
  on.outside_change: @history.clear(),
)

// The household whose amounts are being entered.
var chosen_id: Int? = none

pub live club = @store.value
pub live settled = settle_club(@club)
pub live billed = bill_order(@club, @settled)
pub live counted = counted_books(@club, @billed)
pub live standing = standing_of(@club, @counted)
pub live ordered_lines = @settled.lines.filter(line => line.delivery.cases > 0)

// A file can say that something arrived that wasn't ordered. It's billed, so it has to be shown.
pub live delivered_lines =
  @settled.lines.filter(line => line.delivery.cases > 0 or line.delivery.arrived > 0)

pub live is_placed = @club.order is not none
pub live chosen = @club.households.find_where(it => it.id == @chosen_id)
pub live is_unreadable = @store.is_unreadable
pub live can_undo = @history.can_undo()
pub live can_redo = @history.can_redo()

pub fn choose(household_id: Int?) { @chosen_id = household_id }

// Returns the reason if the change is refused, for a form to show.
pub fn attempt(change: Change) -> Refusal? {
  before = @store.change(saved => {
    unchanged = copy saved
    apply(edit saved, change)
    unchanged
  }) catch refusal {
    return refusal
  }

  if before != @club { @history.record(before) }
  none
}

pub fn make(change: Change) {
  if attempt(change) is some(refusal) { toasts.show(refusal.message, kind: :error) }
}

pub fn undo_change() {
  var restored = copy @club
  if @history.undo(edit restored) { @store.set(restored) }
}

pub fn redo_change() {
  var restored = copy @club
  if @history.redo(edit restored) { @store.set(restored) }
}
