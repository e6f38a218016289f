// The picture of a product's cases, in which each unit has the color of the household that gets it.
import ./rules/club { Household, Unit }
import ./rules/lines { Line }
import ./rules/packing { Filler, Run, columns_for, pack, runs_of }
import ./state
import ./words { initials, quantity }

// An order that's larger than this is drawn as one bar.
const max_drawn_units = 120
const max_drawn_cases = 12

// With a `spotlight` on one household, the others' units fade.
pub view Crates(line: Line, spotlight: Size? = none) {
  live listing = line.product.listing
  live runs = runs_of(state.club, line)
  live total = @runs.sum(it => it.units)
  live shown: List<Run> = if @total == 0 {
    [Run { filler: :open, units: @listing.case_size }]
  } else {
    @runs
  }

  <div
    class="crates"
    class.round={@listing.unit is :bottle | :can | :jar}
    class.idle={@total == 0}
    role="img"
    aria-label={
      if @total == 0 {
        "An empty case"
      } else {
        @runs.map(it => describe(it, @listing.unit)).join("; ")
      }
    }
  >
    if @shown.sum(it => it.units) > min(max_drawn_units, max_drawn_cases * @listing.case_size) {
      <div class="crate bar">
        for i, run in @shown key i {
          <Cell filler={run.filler} spotlight={spotlight} style.flex-grow="{run.units}"/>
        }
      </div>
    } else {
      for i, contents in pack(@shown, @listing.case_size) key i {
        <div
          class="crate"
          class.pending={contents.any(it => it is :open | :offered(_))}
          style.grid-template-columns="repeat({columns_for(@listing.case_size)}, auto)"
        >
          for place, filler in contents key place { <Cell filler={filler} spotlight={spotlight}/> }
        </div>
      }
    }
  </div>
}

view Cell(filler: Filler, spotlight: Size?, ...span) {
  live household = household_of(filler)
  live is_faded = spotlight is some(h)
    and @household is not none
    and filler != :share(h)
    and filler != :offered(h)

  <span
    class="cell {filler.name} color-{@household?.color else 0}"
    class.faded={@is_faded}
    data-tip={owner(filler)}
    ...
  >
    {initials(@household?.name else "")}
  </span>
}

fn household_of(filler: Filler) -> Household? {
  match filler {
    :share(h) | :offered(h) => state.club.households.get(h)
    else => none
  }
}

fn owner(filler: Filler) -> Text {
  name = household_of(filler)?.name else ""
  match filler {
    :share(_) => name
    :offered(_) => "{name}, if the case fills"
    :surplus => "Surplus"
    :open => "No taker"
    :missing => "Missing"
  }
}

fn describe(run: Run, unit: Unit) -> Text { "{owner(run.filler)}: {quantity(run.units, unit)}" }
