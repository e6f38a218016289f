// One product, with its cases and how they're coming along.
import ./ask_fields { AskFields }
import ./crates { Crates }
import ./rules/lines { Line }
import ./rules/status { going_without, status_of }
import ./shares_dialog { SharesDialog }
import ./state
import ./takers { TakerMenu }
import ./words { list_names, price, quantity, unit_price }

pub view ProductCard(line: Line) {
  var shows_shares = false
  live listing = line.product.listing
  live without: List<Text> = going_without(state.club, line).map(it => it.name)

  <article class="card product" aria-label={@listing.name}>
    <header>
      <h3>{@listing.name}</h3>
      <StatusBadge line={line}/>
      <p class="terms muted">
        "{quantity(@listing.case_size, @listing.unit)} for {price(line.delivery.case_price)} · "
        {unit_price(@listing, line.delivery.case_price)}
      </p>
    </header>
    <Crates line={line} spotlight={state.chosen}/>
    <div class="outcome">
      if not @without.is_empty() { <p class="without">"None for {list_names(@without)}."</p> }
      <TakerMenu line={line}/>
    </div>
    <footer>
      <p class="summary">{summary(line)}</p>
      <button class="link" aria-label="Shares of {@listing.name}" on.click={@shows_shares = true}>
        "Shares"
      </button>
    </footer>
    if @shows_shares {
      <SharesDialog line={line} on.close={@shows_shares = false}/>
    }
    if state.chosen is some(h) and state.club.households.get(h) is some(household) {
      <AskFields key={household.id} household={household} position={h} line={line}/>
    }
  </article>
}

pub view StatusBadge(line: Line) {
  unit = line.product.listing.unit

  match status_of(state.club, line) {
    :unasked => <span class="badge">"No takers yet"</span>
    :not_ordered => <span class="badge">"Not ordered"</span>
    :full => <span class="badge success">
      {line.delivery.cases.with_noun("full case", "full cases")}
    </span>
    :needs_taker(units) => <span class="badge warning">"{quantity(units, unit)} to go"</span>
    :has_surplus(units) => <span class="badge warning">"{quantity(units, unit)} surplus"</span>
    :over(units) => <span class="badge warning">"{quantity(units, unit)} extra"</span>
    :short(units) => <span class="badge danger">"{quantity(units, unit)} short"</span>
  }
}

fn summary(line: Line) -> Text {
  unit = line.product.listing.unit
  asks = state.club.asks_for(line.product.id)
  var moved = 0
  for h, asked in asks {
    if line.units[h] > 0 { moved += line.units[h] - asked.want }
  }

  wanted = "{quantity(asks.sum(it => it.want), unit)} wanted"
  unmet = going_without(state.club, line).map(it => Int(it.ask_for(line.product.id).want))
  if not unmet.is_empty() {
    who = if unmet.size == 1 { "a household that gets" } else { "households that get" }
    return "{wanted}, {unmet.sum().with_commas()} of them by {who} none. {the_rest(line, moved)}"
  }

  arrived = line.delivery.arrived.with_commas()
  if line.surplus() > 0 {
    change = if moved == 0 { "" } else { " {moved_by(moved)}," }
    return "{wanted},{change} with {line.surplus().with_commas()} of surplus, to make {arrived}."
  }

  counts = "{wanted}, {arrived} to share."
  if moved == 0 { return counts }
  "{counts} {if moved > 0 { "Stretched" } else { "Trimmed" }} by {moved.abs().with_commas()}."
}

// Goes from what's wanted by those who are served to what there is to share.
fn the_rest(line: Line, moved: Int) -> Text {
  (arrived, surplus) = (line.delivery.arrived, line.surplus())
  shared = (arrived - surplus).with_commas()
  rest = if moved == 0 {
    "That leaves {shared}."
  } else {
    "The rest are {moved_by(moved)} to make {shared}."
  }

  if surplus == 0 { return rest }
  "{rest} With {surplus.with_commas()} surplus, that's {arrived.with_commas()}."
}

fn moved_by(moved: Int) -> Text {
  "{if moved > 0 { "stretched" } else { "trimmed" }} by {moved.abs().with_commas()}"
}
