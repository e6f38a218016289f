// Where what really came is entered, along with the invoice's prices.
import ./crates { Crates }
import ./invoice { Invoice }
import ./order_screen { NotPlacedYet }
import ./parts { HouseholdName, ScreenHeader }
import ./product_card { StatusBadge }
import ./rules/lines { Line }
import ./state
import ./takers { TakerMenu }
import ./words { price, quantity, share }

pub view DeliveryScreen() {
  <ScreenHeader
    title="What came off the truck?"
    about="Correct anything that came short or at a new price. The shares and the bills are redone as you go."
  ></ScreenHeader>
  if state.club.order is some(order) {
    <div class="two-columns">
      <div class="cards">
        for line in state.delivered_lines key line.product.id { <DeliveryCard line={line}/> }
      </div>
      <Invoice order={order}/>
    </div>
  } else {
    <NotPlacedYet/>
  }
}

view DeliveryCard(line: Line) {
  listing = line.product.listing

  <article class="card delivery" aria-label={listing.name}>
    <header><h3>{listing.name}</h3><StatusBadge line={line}/></header>
    <div class="entries">
      <label>
        "Arrived, in {listing.unit.many}"
        <input
          inputmode="numeric"
          aria-label="Arrived: {listing.name}"
          value={line.delivery.arrived}
          on.change={state.make(:set_arrived(line.product.id, value))}
        />
        <small class.changed={line.missing() != 0}>
          "{quantity(line.ordered(), listing.unit)} ordered"
        </small>
      </label>
      <label>
        "Price of a case"
        <input
          inputmode="decimal"
          aria-label="Price of a case: {listing.name}"
          value={line.delivery.case_price}
          on.change={state.make(:reprice(line.product.id, value))}
        />
        <small class.changed={line.delivery.case_price != listing.case_price}>
          "{price(listing.case_price)} quoted"
        </small>
      </label>
    </div>
    <Crates line={line}/>
    <ul class="changes" aria-label="Shares that have changed">
      for h, household in state.club.households key household.id {
        promised = line.delivery.promised_to(household.id)
        if line.units[h] == promised { continue }
        <li>
          <HouseholdName household={household}/>
          <span class.changed={line.units[h] == 0}>
            " {promised} → {share(line.units[h], listing.unit)}"
          </span>
        </li>
      }
    </ul>
    if line.surplus() > 0 { <div><TakerMenu line={line}/></div> }
  </article>
}
