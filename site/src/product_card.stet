// One product, with its cases and how they're coming along.
import ./ask_fields { AskFields }
import ./chosen_household
import ./crates { Crates }
import ./rules/club { Unit }
import ./rules/lines { Line }
import ./rules/status { going_without, status_of }
import ./rules/tally { Tally, tally_of }
import ./shares_dialog { SharesDialog }
import ./state
import ./takers { TakerMenu }
import ./words { list_names, price, quantity, unit_price }

pub view ProductCard(line: Line) {
  var shows_shares = false
  live listing = line.product.listing
  live without: List<Text> = going_without(state.club, line).map(it => it.name)

  <article class="card product" aria-label={@listing.name}>
    <header>
      <h3>{@listing.name}</h3>
      <StatusBadge line={line}/>
      <p class="terms muted">
        "{quantity(@listing.case_size, @listing.unit)} for {price(line.delivery.case_price)} · "
        {unit_price(@listing, line.delivery.case_price)}
      </p>
    </header>
    <Crates line={line} spotlight={chosen_household.position}/>
    <div class="outcome">
      if not @without.is_empty() { <p class="without">"None for {list_names(@without)}."</p> }
      <TakerMenu line={line}/>
    </div>
    <footer>
      <p class="summary">{summary(tally_of(state.club, line), @listing.unit)}</p>
      <button class="link" aria-label="Shares of {@listing.name}" on.click={@shows_shares = true}>
        "Shares"
      </button>
    </footer>
    if @shows_shares {
      <SharesDialog line={line} on.close={@shows_shares = false}/>
    }
    if chosen_household.position is some(h) and state.club.households.get(h) is some(household) {
      <AskFields key={household.id} household={household} position={h} line={line}/>
    }
  </article>
}

pub view StatusBadge(line: Line) {
  unit = line.product.listing.unit

  match status_of(state.club, line) {
    :unasked => <span class="badge">"No takers yet"</span>
    :not_ordered => <span class="badge">"Not ordered"</span>
    :full => <span class="badge success">
      {line.delivery.cases.with_noun("full case", "full cases")}
    </span>
    :needs_taker(units) => <span class="badge warning">"{quantity(units, unit)} to go"</span>
    :has_surplus(units) => <span class="badge warning">"{quantity(units, unit)} surplus"</span>
    :over(units) => <span class="badge warning">"{quantity(units, unit)} extra"</span>
    :short(units) => <span class="badge danger">"{quantity(units, unit)} short"</span>
  }
}

fn summary(tally: Tally, unit: Unit) -> Text {
  wanted = "{quantity(tally.wanted, unit)} wanted"
  who = if tally.households_without == 1 { "a household that gets" } else { "households that get" }
  unmet = "{tally.unmet.with_commas()} of them by {who} none"
  moved =
    "{if tally.moved > 0 { "stretched" } else { "trimmed" }} by {tally.moved.abs().with_commas()}"
  shared = tally.shared.with_commas()
  surplus = tally.surplus.with_commas()
  arrived = tally.arrived.with_commas()
  plus_surplus = "With {surplus} surplus, that's {arrived}."

  // Each row has the whole line, by whether anything is unmet, moved or surplus.
  match (tally.unmet > 0, tally.moved != 0, tally.surplus > 0) {
    (false, false, false) => "{wanted}, {arrived} to share."
    (false, true, false) => "{wanted}, {arrived} to share. {capitalized(moved)}."
    (false, false, true) => "{wanted}, with {surplus} of surplus, to make {arrived}."
    (false, true, true) => "{wanted}, {moved}, with {surplus} of surplus, to make {arrived}."
    (true, false, false) => "{wanted}, {unmet}. That leaves {shared}."
    (true, true, false) => "{wanted}, {unmet}. The rest are {moved} to make {shared}."
    (true, false, true) => "{wanted}, {unmet}. That leaves {shared}. {plus_surplus}"
    (true, true, true) => "{wanted}, {unmet}. The rest are {moved} to make {shared}. {plus_surplus}"
  }
}

fn capitalized(words: Str) -> Text { words[..1].upper_ascii() + words[1..] }
