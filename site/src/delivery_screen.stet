// Where what really came is entered, along with the invoice's prices.
import ./boxes { CountBox, PriceBox }
import ./crates { Crates }
import ./invoice { InvoiceCard }
import ./order_screen { NotPlacedYet }
import ./parts { HouseholdName, ScreenHeader }
import ./product_card { StatusBadge }
import ./rules/lines { Line }
import ./state
import ./takers { TakerMenu }
import ./words { price, quantity, share }

pub view DeliveryScreen() {
  <ScreenHeader
    title="What came off the truck?"
    about="Correct anything that came short or at a new price. The shares and the bills are redone as you go."
  ></ScreenHeader>
  if state.club.order is some(order) {
    <div class="two-columns">
      <div class="cards">
        for line in state.delivered_lines key line.product.id { <DeliveryCard line={line}/> }
      </div>
      <InvoiceCard order={order}/>
    </div>
  } else {
    <NotPlacedYet/>
  }
}

view DeliveryCard(line: Line) {
  listing = line.product.listing

  <article class="card delivery" aria-label={listing.name}>
    <header><h3>{listing.name}</h3><StatusBadge line={line}/></header>
    <div class="entries">
      <label>
        "Arrived, in {listing.unit.many}"
        <CountBox
          label="Arrived: {listing.name}"
          count={line.delivery.arrived}
          change={units => :set_arrived(line.product.id, units)}
        />
        <small class.changed={line.missing() != 0}>
          "{quantity(line.ordered(), listing.unit)} ordered"
        </small>
      </label>
      <label>
        "Price of a case"
        <PriceBox
          label="Price of a case: {listing.name}"
          price={line.delivery.case_price}
          change={case_price => :reprice(line.product.id, case_price)}
        />
        <small class.changed={line.delivery.case_price != listing.case_price}>
          "{price(listing.case_price)} quoted"
        </small>
      </label>
    </div>
    <Crates line={line}/>
    <ul class="changes" aria-label="Shares that have changed">
      for h, household in state.club.households key household.id {
        promised = line.delivery.promised_to(household.id)
        if line.units[h] == promised { continue }
        <li>
          <HouseholdName household={household}/>
          <span class.changed={line.units[h] == 0}>
            " {promised} → {share(line.units[h], listing.unit)}"
          </span>
        </li>
      }
    </ul>
    if line.surplus() > 0 { <div><TakerMenu line={line}/></div> }
  </article>
}
