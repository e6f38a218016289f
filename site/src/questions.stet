// A question can stay open while another tab carries on, so its answer may come too late.
import widgets/dialog
import widgets/toasts
import ./club_storage
import ./editing
import ./rules/changes { Change }

// Makes the change if it's confirmed, and no other tab has changed the club since it was asked
// about.
pub fn ask_and_make(
  change: Change,
  title: Str,
  detail: Str,
  accept: Str,
  is_destructive: Bool = false,
) {
  seen = copy club_storage.outside_changes
  if not await dialog.confirm(title, detail, accept: accept, is_destructive: is_destructive) {
    return
  }

  club_storage.catch_up()
  if club_storage.outside_changes == seen { editing.make(change) } else { say_outdated() }
}

pub fn say_outdated() {
  toasts.show(
    "Nothing was done, since the club was changed in another tab while that question was open. Look at it, and ask again.",
    kind: :error,
    duration: 10s,
  )
}
