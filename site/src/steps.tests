import test_tabs { open_tab }
import ./driver { enter, open_small_club }

with test_tabs

type WayOut = another_screen | back | reload | close

// Each kind of box that saves by itself, with its screen and something new to type in it.
const boxes: List<(Step, Text, Text)> = [
  (:fill, "Wants: Rice", "5"),
  (:fill, "At least: Rice", "1"),
  (:fill, "At most: Rice", "9"),
  (:order, "Quoted freight", "14"),
  (:delivery, "Arrived: Rice", "8"),
  (:delivery, "Price of a case: Rice", "30"),
  (:delivery, "Freight and fees", "14"),
  (:delivery, "Total on the paper invoice", "90"),
  (:setup, "Club name", "Elm Street"),
  (:setup, "Name of Ben", "Bo"),
]

test "what's typed in a box is saved as Enter would save it, however the box is left" {
  set_time_limit(120s)
  (step, box, text) = boxes[each(0..boxes.size)]
  tab = open_small_club(then: if step == :delivery { [:place_order] } else { [] })
  tab.click("Ada")
  tab.click("Bills")
  tab.click(step.label)
  before = tab.stored(:unsent, "club")
  enter(tab, box, text)
  entered = tab.stored(:unsent, "club")
  tab.click("Undo")
  expect entered != before and tab.stored(:unsent, "club") == before

  tab.type(box, text)
  match each<WayOut>(:another_screen, :back, :reload, :close) {
    :another_screen => tab.click("Sorting")
    :back => tab.back()
    :reload => tab.reload()
    :close => tab.close()
  }

  expect open_tab("/").stored(:unsent, "club") == entered
}
