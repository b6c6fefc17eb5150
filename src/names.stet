// Names of cliffs, beds, members and finds: which are allowed, and which clash.
import sql
import unicode
import server/db { Tx }

// A name is tidied as it's read, so no route sees what was typed.
pub type Name { tidied: Text }
  claim @tidied.char_count() <= 80
  claim any char in @tidied.char_list() {
    not char.is_space() and not unicode.is_default_ignorable(char)
  }

pub Name is Shown, FromText {
  misfit =
    "must have 1 to 80 characters, not all invisible, with no control character or zero-width space"

  fn text(self) -> Text { @tidied }

  fn read(text: Str) -> Name? {
    tidied = unicode.words(text).join(" ")
    if tidied.char_count() > 80 { return none }
    chars = tidied.char_list()
    if chars.any(is_banned_in_name) or not chars.any(is_visible) { return none }
    Name { tidied }
  }
}

fn is_visible(char: Char) -> Bool {
  not char.is_space() and not unicode.is_default_ignorable(char)
}

fn is_banned_in_name(char: Char) -> Bool {
  unicode.category(char) == :control or char is '\u{200b}' | '\u{feff}'
}

// No unique index can refuse these, since old names may clash with each other.
// Transactions are serializable, so the answer still holds at the commit.
pub fn Name.is_taken_in<T: sql.Named>(self, edit tx: Tx, rows: sql.Rows<T>) -> Bool {
  tx.one<Int>("select id from {rows} saved where name_key(name) = name_key({self}) limit 1")
    is not none
}
