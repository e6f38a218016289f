// The page's screens, in the order in which a club goes through them.
import browser
import router

// Their names are in the page's addresses, so Cases is still `fill`, and Club is still `setup`.
pub table Step | label: Str {
  fill         | "Cases"
  order        | "Order"
  delivery     | "Delivery"
  bills        | "Bills"
  sorting      | "Sorting"
  accounts     | "Accounts"
  setup        | "Club"
}

// The step is in the address, so that Back and a reload work. So is what's open under Accounts,
// which may be a household's statement or a finished order, counting from 1.
pub data Place { step: Step, household: Int? = none, order: Int? = none }

live addressed = Place {
  step: Step.from_name(router.query("step") else "") else Step.fill,
  household: router.query("household")?.to_int(),
  order: router.query("order")?.to_int(),
}

// This follows the address once the box that has the focus has saved what's in it.
pub var current = @addressed

pub fn go_to(step: Step) {
  if @addressed != (Place { step }) { router.push("?step={step.name}") }
}

pub fn open_statement(household_id: Int) { router.push("?step=accounts&household={household_id}") }

pub fn open_finished_order(number: Int) { router.push("?step=accounts&order={number}") }

task follow_address {
  restart on @addressed

  if @addressed == @current { return }
  leave_box()
  await next_draw()
  @current = @addressed
}

task save_before_the_page_goes {
  loop {
    await Window.wait_for(["pagehide"])
    leave_box()
  }
}

// A box saves as it's left, but the browser doesn't leave it for Back, a reload or a closing tab.
pub fn leave_box() {
  if document.active_element?.as<HTMLInputElement>() is some(box) { box.blur() }
}
