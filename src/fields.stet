// The kinds of input that several routes take.
import unicode
import server/owned

pub type Name = Text
  where it.char_count() <= 80 and not unicode.trim(it).is_empty(), "must have 1 to 80 characters"

pub type Note = Text where it.char_count() <= 2_000

// Reads a list's `after` and `limit` from the query string.
pub type Paging = owned.Wanted<200>
