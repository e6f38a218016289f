// Who's in the club, and what it buys.
import ./boxes { NameBox }
import ./catalog { Catalog }
import ./editing
import ./households { Households }
import ./parts { ScreenHeader }
import ./rules/changes { Refusal }
import ./rules/club { Currency }
import ./rules/rounding { RoundingStep }
import ./state
import ./whole_club { ClubButtons }

pub view ClubScreen() {
  is_currency_fixed = not state.club.books.is_empty()

  <ScreenHeader
    title="Your club"
    about="List the households, and what the wholesaler sells by the case. Both carry over from one order to the next."
  >
    <ClubButtons/>
  </ScreenHeader>
  <div class="two-columns">
    <div class="stack">
      <div class="card settings">
        <label>
          "Club name"
          <NameBox label="Club name" text={state.club.name} change={it => :rename_club(it)}/>
        </label>
        <label>
          "Currency"
          <select
            disabled={is_currency_fixed}
            value={state.club.currency}
            on.change={editing.make(:set_currency(value))}
          >
            for currency in Currency.all { <option value={currency.name}>{currency.code}</option> }
          </select>
        </label>
        if is_currency_fixed { <p class="muted">{Refusal.currency_fixed.message}</p> }
        <label class="rounding">
          "Round bills to"
          <select
            value={state.club.rounding_step}
            on.change={editing.make(:set_rounding_step(value))}
          >
            for step in RoundingStep.all { <option value={step.name}>"{step.size}"</option> }
          </select>
        </label>
        <p class="muted">
          "Each household's total goes up or down to a multiple of this, starting with the order that's under way. The club pays the odd cents that are left."
        </p>
      </div>
      <Catalog/>
    </div>
    <Households/>
  </div>
}
