// The first step, where the households say what they'd take and watch the cases fill.
import icons { Icon }
import ./chosen_household
import ./parts { Blank, HouseholdName, ScreenHeader }
import ./product_card { ProductCard }
import ./state
import ./steps
import ./takers { TakerNotice }
import ./whole_club { ExampleNotice, NextOrderButton }
import ./words { price }

pub view CasesScreen() {
  <ScreenHeader
    title="Who's ordering?"
    about="Pick a household, and say how much it wants and the least and most it would take. Shares are stretched or trimmed within those limits to make whole cases."
  >
    <ExampleNotice/>
  </ScreenHeader>
  if state.club.households.is_empty() or state.club.products.is_empty() {
    <Blank message="An order needs some households and some products.">
      <button class="primary" on.click={steps.go_to(:setup)}>"Set up the club"</button>
    </Blank>
  }
  <HouseholdPicker/>
  if state.is_placed {
    <div class="notice">
      <Icon name={icons.lock}/>
      <p>
        "The order has been placed, so the cases are fixed. Changing an amount only changes how they're shared."
      </p>
      <NextOrderButton/>
    </div>
  }
  <TakerNotice/>
  <div class="cards">
    for line in state.allocation.lines key line.product.id { <ProductCard line={line}/> }
  </div>
  if not state.club.products.is_empty() {
    <p class="legend muted">
      "Each tile is one unit, in the color of the household that gets it. A dashed case isn't being ordered yet, because even with everyone at their most, it has places that nobody will take. Striped tiles are surplus."
    </p>
  }
  if chosen_household.position is some(position) { <RunningTotal position={position}/> }
}

view HouseholdPicker() {
  <div class="picker" role="group" aria-label="Households">
    for h, household in state.club.households key household.id {
      <button
        class="color-{household.color}"
        aria-pressed={chosen_household.position == h}
        on.click={chosen_household.choose(
          if chosen_household.position == h { none } else { household.id }
        )}
      >
        <HouseholdName household={household}/>
      </button>
    }
  </div>
}

// This stays in view, so that nobody scrolls down and fills in a neighbor's boxes by mistake.
view RunningTotal(position: Size) {
  household = state.club.households.get(position) else return

  <div class="running-total">
    <HouseholdName household={household}/>
    <p><strong>{price(state.allocation.households[position].total)}</strong>" with freight"</p>
    <button class="small" on.click={chosen_household.choose(none)}>"Done"</button>
  </div>
}
