// A question can stay open while another tab carries on, so its answer may come too late.
import widgets/dialog
import widgets/toasts
import ./club_storage
import ./rules/club { Household }
import ./state

// What a question is about, which decides what becomes of a late answer.
pub type Subject = the_order | household(Household) | entry | whole_club | unreadable_text

// Returns true if the person agrees, and that answer still stands.
pub fn confirm(
  subject: Subject,
  title: Str,
  detail: Str,
  accept: Str,
  is_destructive: Bool = true,
) -> Bool {
  changes_seen = copy club_storage.outside_changes
  if not await dialog.confirm(title, detail, accept: accept, is_destructive: is_destructive) {
    return false
  }

  if not is_too_late(subject, changes_seen) { return true }
  toasts.show(
    "Nothing was done, since the club was changed in another tab while that question was open. Look at it, and ask again.",
    kind: :error,
    duration: 10s,
  )
  false
}

fn is_too_late(subject: Subject, changes_seen: Int) -> Bool {
  match subject {
    // An order has no id, so after any change this may be another order, or have other bills.
    :the_order => {
      club_storage.catch_up()
      club_storage.outside_changes != changes_seen
    }
    // Another tab's Undo, or a copy that it opens, can give the id to somebody else. `apply` looks
    // at the balance afresh, so other changes don't matter.
    :household(asked) => {
      club_storage.catch_up()
      state.club.households.any(it => it.id == asked.id and it.name != asked.name)
    }
    // The change carries the entry that was seen, and `apply` refuses to void any other.
    :entry => false
    // The person has agreed to give up whatever is here, and Undo brings back the latest of it.
    :whole_club => false
    // It's discarded by its text, so nothing that another tab has stored since can go with it.
    :unreadable_text => false
  }
}
