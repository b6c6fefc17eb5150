// The kinds of text that people send.
import unicode

pub type Name = Text
  where it.char_count() <= 80 and not unicode.trim(it).is_empty(), "must have 1 to 80 characters"
