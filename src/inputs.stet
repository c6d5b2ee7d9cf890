// The inputs that several routes read.
import server/owned

pub type Name = Text
  where not it.is_blank() and it.char_count() <= 100, "has to be 1 to 100 characters, and not blank"

// Reads a list's `after` and `limit` from the query string.
pub type Paging = owned.Wanted<100>
