// Makes the page's changes to the club, and undoes them.
import extra/undo { History }
import widgets/toasts
import ./club_storage
import ./rules/changes { Change, Refusal, apply }
import ./rules/club { Club }

var history = History<Club>.new(max_steps: 200)

pub live can_undo = @history.can_undo()
pub live can_redo = @history.can_redo()

// Returns the reason if the change is refused, for a form to show.
pub fn attempt(change: Change) -> Refusal? {
  before = club_storage.change(saved => {
    unchanged = copy saved
    apply(edit saved, change)
    unchanged
  }) catch refusal {
    return refusal
  }

  if before != club_storage.club { @history.record(before) }
  none
}

pub fn make(change: Change) {
  if attempt(change) is some(refusal) { toasts.show(refusal.message, kind: :error) }
}

pub fn undo_change() {
  var restored = copy club_storage.club
  if @history.undo(edit restored) { restore(restored) }
}

pub fn redo_change() {
  var restored = copy club_storage.club
  if @history.redo(edit restored) { restore(restored) }
}

fn restore(earlier: Club) { club_storage.change(saved => saved = copy earlier) }

pub fn forget_history() { @history.clear() }
