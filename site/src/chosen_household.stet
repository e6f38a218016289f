// The household whose amounts are being entered on Cases.
import ./state

var chosen_id: Int? = none

// Where it is in the club's list.
pub live position = state.club.households.find_where(it => it.id == @chosen_id)

pub fn choose(household_id: Int?) { @chosen_id = household_id }
