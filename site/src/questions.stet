// A question can stay open while another tab carries on, so its answer may come too late.
import widgets/dialog
import widgets/toasts
import ./rules/changes { Change }
import ./state

// Makes the change if it's confirmed, and no other tab has changed the club since it was asked
// about.
pub fn ask_and_make(
  change: Change,
  title: Str,
  detail: Str,
  accept: Str,
  is_destructive: Bool = false,
) {
  seen = copy state.outside_changes
  if not await dialog.confirm(title, detail, accept: accept, is_destructive: is_destructive) {
    return
  }

  state.catch_up()
  if state.outside_changes == seen { state.make(change) } else { say_outdated() }
}

pub fn say_outdated() {
  toasts.show(
    "Nothing was done, since the club was changed in another tab while that question was open. Look at it, and ask again.",
    kind: :error,
    duration: 10s,
  )
}
