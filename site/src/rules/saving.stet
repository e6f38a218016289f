// Reads a club from a file or from the browser's storage, either of which may have been damaged.
import json
import ./club { Club, is_well_formed, max_households }

pub fn read_club(text: Str) -> Club? {
  claim if result is some(opened) { is_well_formed(opened) }
  claim if json.try_decode<Club>(text) is some(saved) and is_well_formed(saved) {
    identical(result, some(saved))
  }

  found = try json.try_decode<Club>(text)
  ids = found.households.map(it => it.id) + found.products.map(it => it.id)
  are_ids_sound = Set.of(ids).size == ids.size and ids.all(id => id < found.next_id)
  if are_ids_sound and found.households.size <= max_households { found } else { none }
}
