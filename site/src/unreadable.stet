// Offers whatever was stored as the club and couldn't be read, until it's discarded.
