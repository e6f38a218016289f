// Shows which products need one more taker, and lets someone step in.
import icons { Icon }
import widgets/menus
import ./editing
import ./parts { CopyButton, HouseholdName }
import ./rules/lines { Line }
import ./rules/status { after_taking, status_of }
import ./state
import ./words { list_names, price, quantity }

live waiting: List<Text> = state.allocation.lines.filter_map(line => {
  listing = line.product.listing
  units = status_of(state.club, line).untaken()
  if units > 0 { some("{listing.name} ({quantity(units, listing.unit)})") } else { none }
})

pub view TakerNotice() {
  if not @waiting.is_empty() {
    <div class="notice waiting">
      <Icon name={icons.hand}/>
      <p role="status"><strong>"One more taker needed: "</strong>"{list_names(@waiting)}."</p>
      <CopyButton
        class="ghost small"
        text="{state.club.name} needs one more taker for {list_names(@waiting)}. Anyone?"
      >
        "Copy for the group chat"
      </CopyButton>
    </div>
  } else if state.allocation.lines.any(line => line.delivery.arrived > 0) {
    <div class="notice all-clear">
      <Icon name={icons.package_check}/>
      <p role="status">"Every unit has a taker."</p>
    </div>
  }
}

pub view TakerMenu(line: Line) {
  status = status_of(state.club, line)
  units = status.untaken()
  listing = line.product.listing

  if units > 0 {
    <menus.Menu class="small">
      view label() {
        "Who'll take {quantity(units, listing.unit)}?" <Icon name={icons.chevron_down}/>
      }
      if status is :needs_taker(_) {
        cost = (listing.case_price * units).div(listing.case_size, :half_up)
        <menus.MenuItem on.click={editing.make(:allow_surplus(line.product.id, units))}>
          "The club, as {price(cost)} of surplus"
        </menus.MenuItem>
      } else if not state.is_placed {
        <menus.MenuItem on.click={editing.make(:allow_surplus(line.product.id, 0))}>
          "Nobody, so order without surplus"
        </menus.MenuItem>
      }
      for h, household in state.club.households key household.id {
        asked =
          after_taking(household.ask_for(line.product.id), line.units[h], status) else continue
        <menus.MenuItem on.click={editing.make(:set_ask(household.id, line.product.id, asked))}>
          <HouseholdName household={household}/>
          if asked.most > units { <small class="muted end">" {asked.most} in all"</small> }
        </menus.MenuItem>
      }
    </menus.Menu>
  }
}
