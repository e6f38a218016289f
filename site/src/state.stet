// The club, which is saved in the browser, and what follows from it.
import storage
import ./example { example_club }
import ./rules/settlement { settle_club }

live store = storage.slot("club", example_club(), area: :unsent)

pub live club = @store.value
pub live settled = settle_club(@club)
