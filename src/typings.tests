// Tries each way of typing a name, with any white space and any invisible characters.
import keys
import server/scenarios
import ./club { admin, is_refused, kilve, lyme, post_log, with_club }
import ./named { add, add_shales, every_kind, save_untidied, saved_names, unique_kinds }

with scenarios
with keys.Keys, keys.KeyChecks = club.test_keys()

// ## Ways to type a name

// Each row has tidy ways to type one name, and no two rows are the same name.
const ways: List<List<Text>> = [
  ["a b", "A B"],
  ["ab", "AB"],
  ["a b c", "A B C"],
  ["a bc", "A BC"],
  ["\u{410} b", "\u{410} B"],  // This begins with a Cyrillic letter.
  ["w r", "W R", "W \u{2060} R"],
  ["\u{175} r", "w\u{302} r", "\u{174} r", "W\u{302} R"],
  ["w r\u{302}"],
  ["w\u{301} r", "w\u{341} r", "\u{1e82} r"],
  ["\u{1ead}", "a\u{323}\u{302}", "a\u{302}\u{323}", "\u{e2}\u{323}", "\u{1ea0}\u{302}"],
  ["a\u{302}\u{301}", "\u{1ea5}"],
  ["a\u{301}\u{302}", "\u{e1}\u{302}"],                // Two accents above a letter have an order.
  ["\u{1f0}", "j\u{30c}", "J\u{30c}"],                 // This capital has no character of its own.
  ["iz", "Iz", "\u{130}z", "I\u{307}z", "i\u{307}z"],  // The database lowers U+0130 to a plain i.
  ["i\u{17c}", "\u{130}z\u{307}"],
  ["\u{ac01}", "\u{ac00}\u{11a8}", "\u{1100}\u{1161}\u{11a8}"],
  ["a2"],
  ["a\u{b2}"],  // A superscript isn't a way to type a 2.
]

// Unicode's White_Space, written out so that it doesn't depend on the server's lists.
const white_space: List<Char> = (
  "\t\n\u{b}\u{c}\r \u{85}\u{a0}\u{1680}\u{2000}\u{2001}\u{2002}\u{2003}\u{2004}\u{2005}\u{2006}"
    + "\u{2007}\u{2008}\u{2009}\u{200a}\u{2028}\u{2029}\u{202f}\u{205f}\u{3000}"
).char_list()

const invisible: List<Char> =
  "\u{ad}\u{34f}\u{200d}\u{200e}\u{2060}\u{3164}\u{fe0f}\u{e0041}".char_list()

type NameIndex = Int where 0 <= it < ways.size
type SpaceIndex = Int where 0 <= it < white_space.size
type InvisibleIndex = Int where 0 <= it < invisible.size
type Margin = List<SpaceIndex> where it.size <= 2
type Gap = List<SpaceIndex> where 1 <= it.size <= 3
type Insertions = List<(u8, InvisibleIndex)> where it.size <= 3

// A typing is made from a tidy name, so a test knows the answer without tidying anything.
data Typing {
  name: NameIndex,
  way: u8,
  insertions: Insertions,
  before: Margin,
  gap: Gap,
  after: Margin,
}

type Typings = List<Typing> where it.size <= 12

// Returns one of the name's ways, with invisible characters put in anywhere.
fn Typing.tidy(self) -> Text {
  var chars = ways[@name][Int(@way) % ways[@name].size].char_list()
  for (at, which) in @insertions { chars.insert(Int(at) % (chars.size + 1), invisible[which]) }
  chars.map(char => "{char}").join("")
}

fn spaces(indexes: [SpaceIndex]) -> Text { indexes.map(at => "{white_space[at]}").join("") }

fn Typing.typed(self) -> Text {
  spaces(@before) + @tidy().replace(" ", spaces(@gap)) + spaces(@after)
}

// ## Tests

// The kinds get the same names, in either order, so no kind's name may stand in another's way.
test "however a name is typed, it's saved tidy, or refused just if it's in use" (
  earlier: Typings,
  sent: Typings,
  is_reversed: Bool,
) {
  with_club((_, _, _) => {
    add_shales()
    kinds = if is_reversed { every_kind.reversed() } else { every_kind }
    for kind in kinds {
      for typing in earlier { save_untidied(kind, typing.typed()) }
      var in_use = Set.of(earlier.map(typing => typing.name))
      for typing in sent {
        before = saved_names(kind)
        reply = add(kind, typing.typed())
        if in_use.add(typing.name) or kind == :find {
          expect reply.status() == 201 and saved_names(kind) == before + [some(typing.tidy())]
        } else {
          expect is_refused(reply, 409, "name_taken") and saved_names(kind) == before
        }
      }
    }
  })
}

test "however a log's names are typed, each means the one bed that looks the same" (sent: Typings) {
  with_club((_, _, _) => {
    add_shales()
    var beds = Map<Int, Int>()
    for typing in sent {
      logged = post_log(admin(), lyme, ["Shales", typing.typed()])
      expect logged.int_at("bed_ids.1") == beds.get_or_insert(typing.name, 3 + beds.size)
    }

    if sent.size >= 2 {
      is_distinct = beds.size == sent.size
      names = sent.map(typing => typing.typed())
      expect post_log(admin(), kilve, names.map(name => name[..])).status()
        == if is_distinct { 201 } else { 400 }
    }
  })
}

test "every way of typing a name in the table clashes with the first, and with no other name" {
  with_club((_, _, _) => {
    for row in ways {
      expect add(:member, row[0]).status() == 201
      for way in row {
        expect (way, is_refused(add(:member, way), 409, "name_taken")) == (way, true)
      }
    }
  })
}

test "each white space character counts, in a new name and in a saved one" {
  kind = each(unique_kinds)
  with_club((_, _, _) => {
    for at, space in white_space {
      save_untidied(kind, "{space}Old{space}{space}{at}{space}")
      expect is_refused(add(kind, "old {at}"), 409, "name_taken")
      expect add(kind, "{space}New{space}{space}{at}{space}").status() == 201
      expect saved_names(kind).has("New {at}")
    }
  })
}
