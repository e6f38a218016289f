// How a product gets from what the households want to what there is to share.
import ./club { Club }
import ./lines { Line, is_sound }

pub data Tally {
  wanted: Int,
  // How many households want some and get none, and what they wanted between them.
  households_without: Int,
  unmet: Int,
  // How far the others' shares are stretched in all. It's negative if they're trimmed.
  moved: Int,
  shared: Int,
  surplus: Int,
  arrived: Int,
}

pub fn tally_of(ours: Club, line: Line) -> Tally {
  claim if is_sound(line, ours.households) {
    result.wanted - result.unmet + result.moved == result.shared
      and result.shared + result.surplus == result.arrived
  }

  var wanted = 0, households_without = 0, unmet = 0, moved = 0
  for h, household in ours.households {
    invariant if is_sound(line, ours.households) { wanted - unmet + moved == line.units[..h].sum() }

    want = household.ask_for(line.product.id).want
    wanted += want
    if line.units[h] > 0 {
      moved += line.units[h] - want
    } else if want > 0 {
      households_without += 1
      unmet += want
    }
  }

  (arrived, surplus) = (line.delivery.arrived, line.surplus())
  Tally { wanted, households_without, unmet, moved, shared: arrived - surplus, surplus, arrived }
}
