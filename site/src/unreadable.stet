// Offers whatever was stored as the club and couldn't be read, until it's discarded.
import browser
import icons { Icon }
import storage
import widgets/dialog
import ./state

var found: List<Text> = []

live other_tabs = storage.watch("club", on.outside_change: find_texts())

task follow_club {
  restart on state.club, state.is_unreadable

  find_texts()
}

// Before the club's slot saves over such a text, it copies it to "club.unread", or if that's taken,
// to "club.unread.2" and so on.
fn unreadable_keys() -> List<Text> {
  Storage.keys(:unsent)
    .filter(key => key.starts_with("club.unread") or (key == "club" and state.is_unreadable))
}

fn find_texts() {
  @found = []
  for key in unreadable_keys() {
    if Storage.get(:unsent, key) is some(text) and not @found.has(text) { @found.push(text) }
  }
}

action discard(text: Text) {
  skip if running

  detail = "Unless you've saved it as a file, this may be its only copy. It can't be undone."
  title = "Discard the club that can't be read?"
  if not await dialog.confirm(title, detail, accept: "Discard", is_destructive: true) { return }

  shown = copy state.club

  // It's found by its text, since another tab may have moved it meanwhile.
  for key in unreadable_keys() {
    if Storage.get(:unsent, key) != text { continue }
    _ = Storage.set(:unsent, key, none)

    // A tab that was already open still shows its last club, which may now be the only copy.
    if key == "club" { state.store_outright(shown) }
  }

  find_texts()
}

pub view UnreadableClubs() {
  for text in @found {
    <div class="notice waiting unreadable no-print">
      <p role="alert">
        "A club that was saved in this browser can't be read, so it isn't the one that's shown. If you saved a copy, open it under Club."
      </p>
      <button class="small" on.click={Files.download(File([text], "unreadable-club.json"))}>
        <Icon name={icons.download}/>"Save it as a file"
      </button>
      <button class="small" on.click={discard(text)}>"Discard it"</button>
    </div>
  }
}
