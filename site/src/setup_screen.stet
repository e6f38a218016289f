// Who's in the club, and what it buys.
import ./boxes { NameBox }
import ./catalog { Catalog }
import ./households { Households }
import ./parts { ScreenHeader }
import ./rules/club { Currency }
import ./state
import ./whole_club { ClubButtons }

pub view SetupScreen() {
  <ScreenHeader
    title="Your club"
    about="List the households, and what the wholesaler sells by the case. Both carry over from one order to the next."
  >
    <ClubButtons/>
  </ScreenHeader>
  <div class="two-columns">
    <div class="stack">
      <div class="card settings">
        <label>
          "Club name"
          <NameBox label="Club name" text={state.club.name} change={it => :rename_club(it)}/>
        </label>
        <label>
          "Currency"
          <select value={state.club.currency} on.change={state.make(:set_currency(value))}>
            for currency in Currency.all { <option value={currency.name}>{currency.code}</option> }
          </select>
        </label>
      </div>
      <Catalog/>
    </div>
    <Households/>
  </div>
}
