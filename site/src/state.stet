// The club that the page shows, and the figures that follow from it.
import ./club_storage
import ./rules/accounts { counted_books, standing_of }
import ./rules/allocation { allocate_club }
import ./rules/billing { bill_order }

pub live club = club_storage.club
pub live is_placed = @club.order is not none
pub live allocation = allocate_club(@club)
pub live billed = bill_order(@club, @allocation)
pub live counted = counted_books(@club, @billed)
pub live standing = standing_of(@club, @counted)
pub live ordered_lines = @allocation.lines.filter(line => line.delivery.cases > 0)

// A file can say that something arrived that wasn't ordered. It's billed, so it has to be shown.
pub live delivered_lines =
  @allocation.lines.filter(line => line.delivery.cases > 0 or line.delivery.arrived > 0)
