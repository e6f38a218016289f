// The list of households, to add to, rename, reorder or remove from.
import icons { Icon }
import extra/sortable { Sortable }
import widgets/toasts
import ./boxes { NameBox }
import ./editing
import ./lost_typing
import ./questions
import ./rules/club { Household, Name, max_name_length }
import ./state
import ./words { balance_in_words }

pub view Households() {
  <section class="card stack">
    <h3>"Households"</h3>
    <p class="muted">
      "When two have an equal claim to the last of something, the one that's higher here gets it."
    </p>
    if state.is_placed {
      <p class="muted">
        "The order has been placed, so nobody can be moved, since that could swap two bills. Reopen the order to move someone. Starting the next order moves the last one to the top."
      </p>
      <ul class="fixed" aria-label="Households">
        for household in state.club.households { <li><HouseholdRow household={household}/></li> }
      </ul>
    } else {
      <Sortable
        items={state.club.households}
        id={it => it.id}
        name={it => it.name}
        label="Households"
        by_handle_only={true}
        on.move={editing.make(:move_household(value.id, value.before))}
      >
        view row(household) { <HouseholdRow household={household}/> }
      </Sortable>
    }
    <NewHousehold/>
  </section>
}

view HouseholdRow(household: Household) {
  <div class="household-row color-{household.color}">
    <NameBox
      label="Name of {household.name}"
      text={household.name}
      change={it => :rename_household(household.id, it)}
    />
    <button
      class="ghost icon"
      aria-label="Remove {household.name}"
      on.click={await remove(household)}
    >
      <Icon name={icons.trash_2}/>
    </button>
  </div>
}

fn remove(household: Household) {
  left = state.club.books.balance_of(household.id)
  if left != 0 {
    reason = "{household.name} can't be removed, since that would leave {balance_in_words(left)}."
    passed_on = if state.is_placed {
      " Its bill for the placed order would be passed on."
    } else {
      ""
    }

    return toasts.show("{reason}{passed_on} See Accounts.", kind: :error, duration: 10s)
  }

  detail = "Its asks go too, and everyone else's shares and bills are worked out again. Its statement and finished bills stay, but its entries can't be voided or added to."
  if await questions.confirm(:household(household), "Remove {household.name}?", detail, "Remove") {
    editing.make(:remove_household(household.id))
  }
}

// This is outside its view, so that it's still there after a visit to another screen.
var new_name = ""

view NewHousehold() {
  var problem: Text? = none
  live notice = "{lost_typing.notice_of("New household", @new_name)} Add it under Club."
  live guard =
    lost_typing.guard("New household", () => if @new_name.is_blank() { none } else { @notice })

  fn submit() {
    name = Name.of(@new_name.trim()) else {
      @problem = "Give the household a name."
      return
    }

    @problem = editing.attempt(:add_household(name)).map(it => "{it.message}")
    if @problem is none { @new_name = "" }
  }

  <form class="adder" on.submit={submit()}>
    <input
      aria-label="New household"
      placeholder="New household"
      maxlength={max_name_length}
      value={edit @new_name}
    />
    <button>"Add household"</button>
  </form>
  if @problem is some(message) { <p class="danger" role="alert">{message}</p> }
}
