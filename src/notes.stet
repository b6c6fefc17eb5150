// A note on a record, or the source of an age. Unlike a name, it's saved just as it was typed.
pub type Note = Text where it.char_count() <= 2_000
