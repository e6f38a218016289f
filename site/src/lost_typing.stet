// Notices of typing that wasn't saved. Each stays until it's dismissed, even through a reload.
import json { Json }
import storage
import unicode
import widgets/toasts
import ./rules/club { max_name_length }

// The latest notice about each box, under the box's name.
data Losses { by_box: Map<Text, Text> = Map() }
Losses is Json

// Browsers already have notices under this key, so it stays as it is.
live notices = storage.slot("unsaved", Losses {}, shows_notice: false)

pub fn report(box: Str, notice: Str) { @notices.change(it => it.by_box[box] = notice) }

pub fn dismiss(box: Str) { @notices.change(it => _ = it.by_box.swap_remove(box)) }

pub fn notice_of(box: Str, typed: Str) -> Text {
  if typed.is_blank() { return "{box} wasn't saved as a blank." }
  "{box} wasn't saved as “{unicode.truncate(typed, max_name_length)}”."
}

// Leaves the `notice`, if there is one, when the view that has the box goes, or the page does. It's
// a function so that it's up to date even if the box goes in the very event that saves it.
pub helper guard(box: Text, notice: fn() -> Text?) {
  fn report_loss() {
    if notice() is some(text) { report(box, text) }
  }

  task watch {
    on_exit(() => report_loss())
    loop {
      await Window.wait_for(["pagehide"])
      report_loss()
    }
  }
}

pub view Notices() {
  for box, notice in @notices.value.by_box key (box, notice) { <Notice box={box} text={notice}/> }
}

view Notice(box: Text, text: Text) {
  task show {
    _ = await toasts.show_with_button(text, "OK", kind: :error, duration: 0s)
    dismiss(box)
  }
}
