// A checklist for each product, for dividing up its cases.
import ./editing
import ./order_screen { NotPlacedYet }
import ./parts { HouseholdName, PrintButton, ScreenHeader }
import ./rules/lines { Line }
import ./rules/status { going_without }
import ./state
import ./words { list_names, order_title, quantity, share }

pub view SortingScreen() {
  <ScreenHeader
    title="Sorting sheet"
    about="Open one product at a time, and tick off each share as it goes into a household's box."
  >
    if state.is_placed { <PrintButton>"Print the sheet"</PrintButton> }
  </ScreenHeader>
  if state.is_placed {
    <div class="slips">
      for line in state.delivered_lines key line.product.id { <Checklist line={line}/> }
    </div>
  } else {
    <NotPlacedYet/>
  }
}

view Checklist(line: Line) {
  listing = line.product.listing
  without: List<Text> = going_without(state.club, line).map(it => it.name)

  <article class="card checklist" aria-label={listing.name}>
    <hgroup>
      <h3>{listing.name}</h3>
      <p class="dated muted">{order_title(state.club.order?.date)}</p>
    </hgroup>
    <p class="muted">"Arrived: {share(line.delivery.arrived, listing.unit)}"</p>
    <ul>
      for h, household in state.club.households key household.id {
        units = line.units[h]
        packed = line.delivery.packed.get(household.id) else 0
        if units == 0 and packed == 0 { continue }
        <li>
          <label class="entry">
            <input
              type="checkbox"
              checked={packed == units}
              on.change={editing.make(
                :set_packed(household.id, line.product.id, if checked { units } else { 0 })
              )}
            />
            <HouseholdName household={household}/>
            <strong>" {share(units, listing.unit)}"</strong>
          </label>
          if packed != 0 and packed != units {
            <p class="remark">"Changed since you packed {quantity(packed, listing.unit)}."</p>
          }
        </li>
      }
      if line.surplus() > 0 {
        <li>
          <div class="entry">
            <em>"Surplus"</em><strong>" {quantity(line.surplus(), listing.unit)}"</strong>
          </div>
        </li>
      }
    </ul>
    if not without.is_empty() { <p class="remark">"None for {list_names(without)}."</p> }
  </article>
}
