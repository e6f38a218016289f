// Reads a club from a file or from the browser's storage, either of which may have been damaged.
import json
import ./club { Club, is_well_formed }

pub fn read_club(text: Str) -> Club? {
  claim if result is some(opened) { is_well_formed(opened) }
  claim if json.try_decode<Club>(text) is some(saved) and is_well_formed(saved) {
    identical(result, some(saved))
  }

  found = try json.try_decode<Club>(text)
  if found.is_damaged() { none } else { found }
}
