// What can be done to the club as a whole: saving it, opening another, and starting afresh.
import browser
import icons { Icon }
import json
import uploads
import widgets/menus
import widgets/toasts
import ./chosen_household
import ./editing
import ./example { example_club }
import ./questions
import ./rules/club { Club, empty_club }
import ./rules/club_reader { read_club }
import ./state
import ./steps { Step }

pub view SaveCopyButton(...button) {
  <button on.click={Files.download(File([json.encode(state.club)], "buying-club.json"))} ...>
    <Icon name={icons.download}/>"Save a copy"
  </button>
}

pub view ClubButtons() {
  <SaveCopyButton/>
  <uploads.FileButton
    accept=".json"
    multiple={false}
    on.files={for file in value { open_file(file) }}
  >
    <Icon name={icons.folder_open}/>"Open a copy"
  </uploads.FileButton>
  <menus.Menu>
    view label() { "Start over" <Icon name={icons.chevron_down}/> }
    <menus.MenuItem on.click={switch_to(empty_club, "an empty club", :setup)}>
      "With an empty club"
    </menus.MenuItem>
    <menus.MenuItem on.click={switch_to(example_club(), "the example", :fill)}>
      "With the example"
    </menus.MenuItem>
  </menus.Menu>
}

pub view ExampleNotice() {
  if state.club.is_example {
    <div class="notice no-print">
      <span>"This club is an example to play with."</span>
      <button class="primary small" on.click={switch_to(empty_club, "an empty club", :setup)}>
        "Start your own"
      </button>
    </div>
  }
}

pub view NextOrderButton() {
  <button class="small" on.click={start_next_order()}>"Start the next order"</button>
}

action start_next_order() {
  skip if running

  var detail = "This finishes the order and clears the asks. Its bills are kept under Accounts as they stand, and can't be corrected afterward. The households and products stay."
  if state.club.order?.date is none {
    detail.add(" The order has no date, so give it one on Delivery first.")
  }

  if await questions.confirm(:the_order, "Start the next order?", detail, "Start") {
    editing.make(:start_next_order)
  }
}

action open_file(file: File) {
  queue if running

  text = await Files.read_text(file)
  opened = read_club(text else "")
    else return toasts.show("That file isn't a club that this page saved.", kind: :error)
  switch_to(opened, "the saved copy of {opened.name}", :fill)
}

action switch_to(next: Club, description: Text, step: Step) {
  skip if running

  // There's nothing to lose in an example that hasn't been touched.
  if state.club != example_club() {
    detail = "Everything that's here now gives way to {description}. This club's accounts go too, with every entry and finished order."
    if not await questions.confirm(:whole_club, "Replace this club?", detail, "Replace") { return }
  }

  editing.make(:replace_club(next))
  chosen_household.choose(none)
  steps.go_to(step)
}
