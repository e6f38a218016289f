// Shows where each household's share of a product lies within the range that it gave.
import fields
import extra/data_table { column }
import widgets/dialog
import ./parts { HouseholdName, one_page }
import ./rules/ask { Ask, no_ask }
import ./rules/lines { Line }
import ./rules/money { Money }
import ./state
import ./words { price, quantity }

data ShareRow { position: Size, name: Text, units: Int, cost: Money }
ShareRow is fields.Fields

const columns = [
  column("name", "Household", cell_class: "wrap"),
  column("asked", "Asked for", has_data: false),
  column("range", "Range", cell_class: "wide-only", has_data: false),
  column("units", "Gets"),
  column("cost", "Cost"),
]

pub view SharesDialog(line: Line, on.close) {
  var query = one_page
  live asks = state.club.asks_for(line.product.id)
  live table = data_table.table(
    share_rows(line),
    row => "{row.position}",
    columns,
    @query,
    on.query: @query = value,
  )

  listing = line.product.listing

  <dialog.Dialog class="shares" aria-label="Shares" on.close={on.close()}>
    <h2>{listing.name}</h2>
    <p class="muted wide-only">
      "Each bar runs from a household's least to its most. The line is what it wants, and the dot is what it gets."
    </p>
    <data_table.Table table={@table} label="Shares" empty="Nobody has asked for any yet.">
      view cell(row, field) {
        household = state.club.households.get(row.position) else return
        asked = household.ask_for(line.product.id)
        match field {
          "name" => <HouseholdName household={household}/>
          "asked" => "{describe(asked)}"
          "range" => <RangeBar
            class="color-{household.color}"
            asked={asked}
            share={row.units}
            scale={@asks.map(it => it.most).max() else 0}
          />
          "units" => "{if row.units == 0 { "None" } else { quantity(row.units, listing.unit) }}"
          else => "{price(row.cost)}"
        }
      }
    </data_table.Table>
    <footer><button autofocus on.click={on.close()}>"Close"</button></footer>
  </dialog.Dialog>
}

fn share_rows(line: Line) -> List<ShareRow> {
  var rows = List<ShareRow>()
  for h, household in state.club.households {
    if household.ask_for(line.product.id) == no_ask { continue }
    rows.push(ShareRow {
      position: h,
      name: household.name,
      units: line.units[h],
      cost: line.costs[h],
    })
  }

  rows
}

fn describe(asked: Ask) -> Text {
  if asked.want == 0 { return "Up to {asked.most}, to help" }
  if asked.least == asked.most { return "Exactly {asked.want}" }
  "{asked.want}, or {asked.least} to {asked.most}"
}

view RangeBar(asked: Ask, share: Int, scale: Int, ...div) {
  step = 100.0 / F64(max(scale, 1))
  <div class="range" aria-hidden="true" ...>
    <span
      class="limits"
      style.left="{F64(asked.least) * step}%"
      style.width="{F64(asked.most - asked.least) * step}%"
    ></span>
    <span class="want" style.left="{F64(asked.want) * step}%"></span>
    if share > 0 { <span class="gets" style.left="{F64(share) * step}%"></span> }
  </div>
}
