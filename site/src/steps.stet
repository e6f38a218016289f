// The page's screens, in the order in which a club goes through them.
import router

pub table Step | label: Str {
  fill         | "Cases"
  order        | "Order"
  delivery     | "Delivery"
  bills        | "Bills"
  sorting      | "Sorting"
  setup        | "Club"
}

// The step is in the address, so that Back and a reload work.
pub live current = Step.from_name(router.query("step") else "") else Step.fill

pub fn go_to(step: Step) {
  if step != @current { router.push("?step={step.name}") }
}
