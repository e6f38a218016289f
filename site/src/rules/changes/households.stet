// Who is in the club's list, and in what order.
part of changes

spec fn keeps_household_rules(before: Club, after: Club, change: Change, is_made: Bool) -> Bool {
  // A newcomer's id has never been used, so it can't inherit a removed household's promises.
  ids_are_new = after.next_id >= before.next_id
    and every now in after.households { now.id >= before.next_id or is_member(before, now.id) }

  // Nobody leaves unless they're removed, and nobody is removed with a debt or a credit.
  nobody_is_lost = every was in before.households {
    change == :remove_household(was.id) or is_member(after, was.id)
  }

  only_the_settled_leave = if change is :remove_household(id) {
    is_made == (is_member(before, id) and balance_cents(before.books, id) == 0)
  }

  // The list breaks ties, so nobody's place in it changes unless that's what was asked for.
  places_are_kept = if not changes_the_list(change) {
    after.households.map(it => it.id) == before.households.map(it => it.id)
  }

  // While the order is placed, no two households change places, which could swap their bills.
  placed_list_is_fixed = if is_well_formed(before) and after.order is not none {
    swaps_nobody(before.households, after.households)
  }

  open_list_can_move = if change is :move_household(id, _) {
    is_made == (before.order is none and is_member(before, id))
  }

  ids_are_new
    and nobody_is_lost
    and only_the_settled_leave
    and places_are_kept
    and placed_list_is_fixed
    and open_list_can_move
}

spec fn changes_the_list(change: Change) -> Bool {
  change is :add_household(_) | :move_household(_, _) | :remove_household(_) | :start_next_order
}

// Of any two households that are in both lists, the same one is higher.
spec fn swaps_nobody(was: [Household], now: [Household]) -> Bool {
  every a, first in was {
    every b, second in was {
      every c, upper in now {
        every d, lower in now {
          if (upper.id, lower.id) == (first.id, second.id) { (a < b) == (c < d) }
        }
      }
    }
  }
}

fn add_household(edit to: Club, name: Name) {
  if to.households.size >= club.max_households { fail Refusal.full }
  check_household_name(to, name, to.next_id)
  id = new_id(edit to)
  to.households.push(Household { id, name, color: least_used_color(to.households) })
}

fn least_used_color(households: [Household]) -> Color {
  colors = List.filled_by(club.color_count, color => color)
  colors.min_by(color => households.count(it => it.color == color)) else panic("there are colors")
}

fn rename_household(edit to: Club, id: Int, name: Name) {
  check_household_name(to, name, id)
  to.households[household_at(to, id)].name = name
}

fn check_household_name(current: Club, name: Str, id: Int) {
  if current.households.any(it => it.id != id and is_same_name(it.name, name)) {
    fail Refusal.name_taken
  }
}

fn move_household(edit to: Club, id: Int, before: Int?) {
  claim every household in (old to).households { to.households.any(it => it.id == household.id) }

  check_open(to)
  moved = to.households.remove(household_at(to, id))
  place = to.households.find_where(it => it.id == before) else to.households.size
  to.households.insert(place, moved)
}

// Its part in a placed order passes to the others or the club, so that bill doesn't count here.
fn remove_household(edit to: Club, id: Int) {
  at = household_at(to, id)
  if to.books.balance_of(id) != 0 { fail Refusal.unsettled }
  removed = to.households.remove(at)
  to.books.former.push(Household { ..removed, asks: Map() })
}
