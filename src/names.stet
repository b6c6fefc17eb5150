// Names of cliffs, beds, members and finds: which are allowed, and which clash.
import sql { Row }
import unicode
import server/db { Tx }

// ## What a name may be

// A name is tidied as it's read, so no route sees what was typed.
pub type Name { tidied: Text }
  claim @tidied.char_count() <= 80
  claim any char in @tidied.char_list() {
    not char.is_space() and not unicode.is_default_ignorable(char)
  }

pub Name is Shown, FromText {
  misfit =
    "must have 1 to 80 characters, not all invisible, with no control character or zero-width space"

  fn text(self) -> Text { @tidied }

  fn read(text: Str) -> Name? {
    tidied = unicode.words(text).join(" ")
    if tidied.char_count() > 80 { return none }
    chars = tidied.char_list()
    if chars.any(is_banned_in_name) or not chars.any(is_visible) { return none }
    Name { tidied }
  }
}

fn is_visible(char: Char) -> Bool {
  not char.is_space() and not unicode.is_default_ignorable(char)
}

fn is_banned_in_name(char: Char) -> Bool {
  unicode.category(char) == :control or char is '\u{200b}' | '\u{feff}'
}

// ## Which names clash

// Two names clash if they have the same key. `ids` has the saved rows whose names have this one.
// There may be several, since old names were saved under looser rules.
pub data Lookup is Row { key: Text?, ids: List<Int> }

// Looks each name up among `rows`, since only the database can work out a key. Transactions are
// serializable, so no route can change the answer before the commit. The `offset 0` has each key
// worked out just once.
pub fn look_up<T: sql.Named>(edit tx: Tx, wanted: [Name], rows: sql.Rows<T>) -> List<Lookup> {
  tx.all<Lookup>("""
    select given.key, array(
      select saved.id from {rows} saved where name_key(saved.name) = given.key) as ids
    from (
      select name_key(name) as key, place
      from unnest({wanted}::text[]) with ordinality typed (name, place) offset 0) given
    order by given.place
    """)
}

// Ask this before saving a name that has to be unique, since no index refuses every clash.
pub fn Name.is_taken_in<T: sql.Named>(self, edit tx: Tx, rows: sql.Rows<T>) -> Bool {
  not look_up(edit tx, [self], rows)[0].ids.is_empty()
}

// ## The database's key and indexes
// This SQL has run in database.stet's steps, so don't edit it. That file says how to replace it.

// A key leaves out Unicode's default ignorable characters, tidies white space as `Name` does, and
// puts accents in their canonical order, apart from their letters. The characters are listed, since
// Postgres's `\s` depends on the locale.
//
// Most databases lower U+0130, the capital I with a dot, to a plain i. For those to clash once the
// dot is apart, it's dropped. The accents that can then come before it are all from U+0316 up.
//
// Its cost has the planner find a name by index, even at a cliff where it expects just one bed.
// Those indexes hold its answers, so any step that changes it has to build them again.
pub const name_key: Sql = """
  create or replace function name_key(name text) returns text
  language plpgsql immutable parallel safe cost 10000 as $$
  declare
    invisible constant text :=
      '[\\u00ad\\u034f\\u061c\\u115f\\u1160\\u17b4\\u17b5\\u180b-\\u180f\\u200b-\\u200f\\u202a-\\u202e'
      '\\u2060-\\u206f\\u3164\\ufe00-\\ufe0f\\ufeff\\uffa0\\ufff0-\\ufff8'
      '\\U0001bca0-\\U0001bca3\\U0001d173-\\U0001d17a\\U000e0000-\\U000e0fff]';
    spaces constant text := '[\\u0009-\\u000d \\u0085\\u00a0\\u1680\\u2000-\\u200a\\u2028\\u2029\\u202f\\u205f\\u3000]+';
    key text := regexp_replace(name, invisible, '', 'g');
  begin
    key := lower(normalize(btrim(regexp_replace(key, spaces, ' ', 'g')), nfd));
    if lower(U&'\\0130') = 'i' then
      key := regexp_replace(key, '(?<=i[\\u0307\\u0316-\\U0010ffff]*)\\u0307', '', 'g');
    end if;
    return key;
  end $$;

  reindex index account_by_name_key;
  reindex index cliff_by_name_key
  """

// These three let `look_up` find a name. They can't be unique, since old names may share a key.
pub const account_by_name_key: Sql =
  "create index concurrently if not exists account_by_name_key on account (name_key(name))"

pub const cliff_by_name_key: Sql =
  "create index concurrently if not exists cliff_by_name_key on cliff (name_key(name))"

// If the planner expects one bed at each cliff, it will check a foreign key by any index that has
// the cliff, and read every bed there. This and the next cover all beds, but their `where` stops
// that.
pub const named_bed_by_key: Sql = """
  create index concurrently if not exists named_bed_by_key
  on bed (cliff_id, name_key(name)) where name_key(name) is not null
  """

// Two indexes are unique, but only refuse a name that differs at most in case. One is this, and the
// other is `cliff_name`, on `cliff (lower(name))`, which came with its table. Members have none.
pub const named_bed_name: Sql = """
  create unique index concurrently if not exists named_bed_name
  on bed (cliff_id, lower(name)) where lower(name) is not null
  """
