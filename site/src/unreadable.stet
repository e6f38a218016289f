// Offers whatever was stored as the club and couldn't be read, until it's discarded.
import browser
import icons { Icon }
import ./club_storage
import ./questions

action discard(text: Text) {
  skip if running

  detail = "Unless you've saved it as a file, this may be its only copy. It can't be undone."
  title = "Discard the club that can't be read?"
  if await questions.confirm(:unreadable_text, title, detail, "Discard") {
    club_storage.discard_unreadable(text)
  }
}

pub view UnreadableClubs() {
  for text in club_storage.unreadable_texts {
    <div class="notice waiting unreadable no-print">
      <p role="alert">
        "A club that was saved in this browser can't be read, so it isn't the one that's shown. If you saved a copy, open it under Club."
      </p>
      <button class="small" on.click={Files.download(File([text], "unreadable-club.json"))}>
        <Icon name={icons.download}/>"Save it as a file"
      </button>
      <button class="small" on.click={discard(text)}>"Discard it"</button>
    </div>
  }
}
