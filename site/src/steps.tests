import json
import test_tabs { BrowserTab, css, open_tab, wait }
import ./driver { enter, notices, open_small_club, store_text, stored_text }
import ./rules/club { empty_club }
import ./rules/helpers { jan_5 }

with test_tabs

type WayOut = another_screen | back | reload | close

// `text` is something new that the box saves by itself, and `mistake` is something that it doesn't.
data Field { step: Step, label: Text, text: Text?, mistake: Text }

// Each kind of box on the screens. The forms for a product and for an entry have their own tests.
const boxes = [
  Field { step: :fill, label: "Wants: Rice", text: "5", mistake: "15" },
  Field { step: :fill, label: "At least: Rice", text: "1", mistake: "one" },
  Field { step: :fill, label: "At most: Rice", text: "9", mistake: "6.5" },
  Field { step: :order, label: "Quoted freight", text: "14", mistake: "1.250" },
  Field { step: :delivery, label: "Arrived: Rice", text: "8", mistake: "8 kg" },
  Field { step: :delivery, label: "Price of a case: Rice", text: "30", mistake: "" },
  Field { step: :delivery, label: "Freight and fees", text: "14", mistake: "-14" },
  Field { step: :delivery, label: "Total on the paper invoice", text: "90", mistake: "€90" },
  Field { step: :delivery, label: "Date of the order", text: "2027-02-01", mistake: "0027-02-01" },
  Field { step: :setup, label: "Club name", text: "Elm Street", mistake: " " },
  Field { step: :setup, label: "Name of Ben", text: "Bo", mistake: "Ada" },
  Field { step: :setup, label: "New household", text: none, mistake: "Di" },
]

fn open_screen(step: Step) -> BrowserTab {
  tab = open_small_club(then: if step == :delivery { [:place_order(jan_5)] } else { [] })
  tab.click("Ada")
  tab.click("Bills")
  tab.click(step.label)
  tab
}

// Returns the tab that the person sees next.
fn leave(tab: BrowserTab, way_out: WayOut) -> BrowserTab {
  match way_out {
    :another_screen => tab.click("Sorting")
    :back => tab.back()
    :reload => tab.reload()
    :close => {
      tab.close()
      return open_tab("/")
    }
  }

  tab
}

fn is_named(box: Field, tab: BrowserTab) -> Bool {
  name = if box.step == :fill { "Rice for Ada" } else { box.label }
  notices(tab).map(it => it.starts_with("{name} wasn't saved")) == [true]
}

test "these tests have every kind of box" {
  step = Step.all[each(0..Step.all.size)]
  repeats = ["Oil", "Name of Ada", "Name of Cy"].map(it => ":not([aria-label$='{it}'])").join("")
  expect open_screen(step)
      .count(css("input:not([type=file]):not([type=checkbox]){repeats}, textarea"))
    == boxes.count(it => it.step == step)
}

test "what's typed in a box is saved as Enter would save it, however the box is left" {
  set_time_limit(120s)
  box = boxes[each(0..boxes.size)]
  text = box.text else return
  tab = open_screen(box.step)
  before = stored_text(tab)
  enter(tab, box.label, text)
  entered = stored_text(tab)
  tab.click("Undo")
  expect entered != before and stored_text(tab) == before

  tab.type(box.label, text)
  next = leave(tab, each(:another_screen, :back, :reload, :close))
  expect stored_text(open_tab("/")) == entered and notices(next).is_empty()
}

test "a box that goes with text that wasn't saved is named in a notice, however it's left" {
  set_time_limit(120s)
  box = boxes[each(0..boxes.size)]
  tab = open_screen(box.step)
  before = stored_text(tab)
  tab.type(box.label, box.mistake)
  next = leave(tab, each(:another_screen, :back, :reload, :close))
  wait(1m)
  expect is_named(box, next) and stored_text(next) == before
}

test "a box that another tab takes away in the middle of an entry is named in a notice" {
  set_time_limit(120s)
  box = boxes[each(0..boxes.size)]
  if box.label is "Club name" | "New household" { return }
  tab = open_screen(box.step)
  tab.type(box.label, box.text else box.mistake)
  store_text(tab, json.encode(empty_club))
  expect is_named(box, tab) and stored_text(tab) == json.encode(empty_club)
}

test "a notice stays through a reload, until it's dismissed" {
  tab = open_screen(boxes[0].step)
  tab.type(boxes[0].label, boxes[0].mistake)
  tab.back()
  tab.reload()
  expect is_named(boxes[0], tab)
  tab.click(each("OK", "Dismiss"))
  tab.reload()
  expect notices(tab).is_empty()
}
