// Names of cliffs, beds, members and finds: which are allowed, and which clash.
import sql { Row }
import unicode
import server/db { Tx }

// ## What a name may be

// A name is tidied as it's read, so no route sees what was typed.
pub type Name { tidied: Text }
  claim @tidied.char_count() <= 80
  claim any char in @tidied.char_list() {
    not char.is_space() and not unicode.is_default_ignorable(char)
  }

pub Name is Shown, FromText {
  misfit =
    "must have 1 to 80 characters, not all invisible, with no control character or zero-width space"

  fn text(self) -> Text { @tidied }

  fn read(text: Str) -> Name? {
    tidied = unicode.words(text).join(" ")
    if tidied.char_count() > 80 { return none }
    chars = tidied.char_list()
    if chars.any(is_banned_in_name) or not chars.any(is_visible) { return none }
    Name { tidied }
  }
}

fn is_visible(char: Char) -> Bool {
  not char.is_space() and not unicode.is_default_ignorable(char)
}

fn is_banned_in_name(char: Char) -> Bool {
  unicode.category(char) == :control or char is '\u{200b}' | '\u{feff}'
}

// ## Which names clash

// Two names clash if they have the same key. `ids` has the saved rows whose names have this one.
// There may be several, since old names were saved under looser rules.
pub data Lookup is Row { key: Text?, ids: List<Int> }

// Looks each name up among `rows`, since only the database can work out a key. Transactions are
// serializable, so no route can change the answer before the commit. The `offset 0` has each key
// worked out just once.
pub fn look_up<T: sql.Named>(edit tx: Tx, wanted: [Name], rows: sql.Rows<T>) -> List<Lookup> {
  tx.all<Lookup>("""
    select given.key, array(
      select saved.id from {rows} saved where name_key(saved.name) = given.key) as ids
    from (
      select name_key(name) as key, place
      from unnest({wanted}::text[]) with ordinality typed (name, place) offset 0) given
    order by given.place
    """)
}

// Ask this before saving a name that has to be unique, since no index refuses every clash.
pub fn Name.is_taken_in<T: sql.Named>(self, edit tx: Tx, rows: sql.Rows<T>) -> Bool {
  not look_up(edit tx, [self], rows)[0].ids.is_empty()
}
