// Names, through each route that takes one.
import json
import keys
import tasks
import server/scenarios { Reply }
import server/test_db
import ./club { admin, is_refused, join, post_log, with_club, with_server }

with scenarios
with keys.Keys, keys.KeyChecks = club.test_keys()

type CliffId = Int where 1 <= it <= 2
type Named = cliff | bed(CliffId) | member | find

fn add(named: Named, name: Str) -> Reply {
  body = json.object().put("name", name)
  match named {
    :cliff => admin().post("/cliffs", body.finish())
    :bed(cliff_id) => admin().post("/beds", body.put("cliff_id", cliff_id).finish())
    :member => admin().post("/accounts", body.put("role", "collector").finish())
    :find => admin().post("/finds", body.put("bed_ids", [1]).finish())
  }
}

// Gives each cliff a bed, so that there's one for a find.
fn add_shales() {
  for cliff in [club.lyme, club.kilve] { _ = club.add_bed(admin(), cliff, "Shales") }
}

test "stray white space doesn't make a second bed or cliff" {
  with_server(() => {
    for name in ["Lyme", "Kilve"] { expect add(:cliff, name).status() == 201 }
    expect add(:bed(1), "Grey Ledge").status() == 201
    for name in ["Grey Ledge ", " grey  ledge", "Grey\u{a0}Ledge"] {
      expect is_refused(add(:bed(1), name), 409, "name_taken")
    }

    added = add(:bed(2), "  Grey\tLedge\n")
    expect added.status() == 201 and added.text_at("name") == "Grey Ledge"
    expect admin().get("/beds?cliff_id=2").text_at("items.0.name") == "Grey Ledge"
    expect add(:bed(1), "GreyLedge").status() == 201
    expect is_refused(add(:cliff, "Lyme "), 409, "name_taken")
  })
}

test "a member's name is taken, even once their token is ended" {
  with_server(() => {
    _ = join("Ann")
    expect is_refused(add(:member, "ann "), 409, "name_taken")
    expect admin().delete("/accounts/2/token").status() == 204
    expect is_refused(add(:member, "ann "), 409, "name_taken")
    expect add(:member, "Ann B").status() == 201
  })
}

test "no member can take the first account's name" {
  with_server(() => expect is_refused(add(:member, " ADMIN "), 409, "name_taken"))
}

test "a name's length is counted once it's tidy, and it may have no hidden characters" {
  named = each(Named.cliff, :bed(1), :member, :find)
  with_club((_, _, _) => {
    add_shales()
    for letter in ["a", "é"] {
      expect add(named, " {letter.repeat(80)} ").status() == 201
      expect saved_names(named).has(letter.repeat(80))
    }

    expect add(named, "b{" ".repeat(100)}{"b".repeat(78)}").status() == 201
    for name in ["a".repeat(81), "", " \t\u{a0}\n"] { expect add(named, name).status() == 400 }
    for hidden in "\u{0}\u{1b}\u{1c}\u{1f}\u{7f}\u{84}\u{9f}\u{200b}\u{feff}".chars {
      for name in ["{hidden}Lyme", "Ly{hidden}me", "Lyme{hidden}"] {
        expect add(named, name).status() == 400
      }
    }

    // Other invisible characters, such as this joiner, are allowed.
    expect add(named, "Wat\u{200d}chet").status() == 201
  })
}

test "finds may share a name, which is tidied" {
  with_club((_, _, _) => {
    add_shales()
    find = `{"name":" Ammonite ","bed_ids":[1]}`
    replies = [
      admin().post("/finds", find),
      admin().post("/finds", find),
      admin().put("/finds/1", find),
    ]
    expect replies.map(reply => reply.status()) == [201, 201, 200]
    for reply in replies { expect reply.text_at("name") == "Ammonite" }
  })
}

// ## Names that look the same

test "an accent that's typed separately doesn't make a second bed, or hide a contradiction" {
  with_club((ann, bob, _) => {
    expect post_log(ann, 1, ["T\u{175}r Ledge", "Shale"]).status() == 201
    refusal = post_log(bob, 1, ["Shale", "Tw\u{302}r Ledge"])
    expect is_refused(refusal, 409, "contradiction")
    expect refusal.int_at("position") == 1 and refusal.text_at("conflict.kind") == "beneath_itself"
    expect saved_names(:bed(1)).size == 2 and ann.get("/observations").int_at("items.size") == 1

    logged = post_log(bob, 1, ["Base", "tw\u{302}r ledge"])
    expect logged.status() == 201
    expect logged.json_at("bed_ids") == "[3,1]" and logged.json_at("new_bed_ids") == "[3]"
    expect saved_names(:bed(1))[0] == "T\u{175}r Ledge"
    expect add(:bed(1), "Twr Ledge").status() == 201
    for named in [Named.member, :cliff] {
      expect add(named, "Sia\u{302}n").status() == 201
        and is_refused(add(named, "Si\u{e2}n"), 409, "name_taken")
    }
  })
}

test "an invisible character doesn't make a second bed, or a name by itself" {
  with_club((_, _, _) => {
    expect add(:bed(1), "Grey Ledge").status() == 201
    for name in ["Grey Led\u{ad}ge", "Grey Ledge\u{200e}", "Grey \u{2060} Ledge"] {
      expect is_refused(add(:bed(1), name), 409, "name_taken")
    }

    expect post_log(admin(), 2, ["Grey Ledge", "Grey Led\u{ad}ge"]).status() == 400
    added = add(:bed(2), "Grey Led\u{ad}ge")
    expect added.status() == 201 and added.text_at("name") == "Grey Led\u{ad}ge"
    expect is_refused(add(:bed(2), "Grey Ledge"), 409, "name_taken")
    for name in ["\u{2060}", "\u{ad} \u{ad}"] {
      for named in [Named.cliff, :bed(1), :member, :find] {
        expect add(named, name).status() == 400
      }

      expect post_log(admin(), 1, ["Grey Ledge", name]).status() == 400
    }
  })
}

// ## Any spelling of any name

// Unicode's White_Space, written out so that it doesn't depend on the server's lists.
const white_space: List<Char> = (
  "\t\n\u{b}\u{c}\r \u{85}\u{a0}\u{1680}\u{2000}\u{2001}\u{2002}\u{2003}\u{2004}\u{2005}\u{2006}"
    + "\u{2007}\u{2008}\u{2009}\u{200a}\u{2028}\u{2029}\u{202f}\u{205f}\u{3000}"
).char_list()

// No two of these are the same name. The last begins with a Cyrillic letter.
const different_names: List<Text> = ["a b", "ab", "a b c", "a bc", "\u{410} b"]

type NameIndex = Int where 0 <= it < different_names.size
type SpaceIndex = Int where 0 <= it < white_space.size
type Margin = List<SpaceIndex> where it.size <= 2
type Gap = List<SpaceIndex> where 1 <= it.size <= 3

// A spelling is made from a tidy name, so a test knows the answer without tidying anything.
data Spelling { name: NameIndex, is_upper: Bool, before: Margin, gap: Gap, after: Margin }

fn Spelling.tidy(self) -> Text {
  if @is_upper { different_names[@name].upper_ascii() } else { different_names[@name] }
}

fn spaces(indexes: [SpaceIndex]) -> Text { indexes.map(at => "{white_space[at]}").join("") }

fn Spelling.typed(self) -> Text {
  spaces(@before) + @tidy().replace(" ", spaces(@gap)) + spaces(@after)
}

// Saves a name as it is, like one from before names were tidied.
fn save_untidied(named: Named, name: Str) {
  insert: sql.Statement = match named {
    :cliff => "insert into cliff (name, added_by) values ({name}, 1) on conflict do nothing"
    :bed(cliff_id) => "insert into bed (cliff_id, name, added_by) values ({cliff_id}, {name}, 1) on conflict do nothing"
    :member => "insert into account (name, role) values ({name}, 'collector')"
    :find => """
      with added as (insert into find (name, note, added_by) values ({name}, '', 1) returning id)
      insert into candidate select id, 1 from added
      """
  }

  club.run_sql([insert])
}

fn saved_names(named: Named) -> List<Text?> {
  rows = match named {
    :cliff => test_db.rows("select name from cliff order by id")
    :bed(_) => test_db.rows("select name from bed order by id")
    :member => test_db.rows("select name from account order by id")
    :find => test_db.rows("select name from find order by id")
  }

  rows.map(row => row[0])
}

type Spellings = List<(Named, Spelling)> where it.size <= 12

test "however a name is spelled, it's saved tidy, or refused just if it's in use" (
  earlier: Spellings,
  sent: Spellings,
) {
  with_club((_, _, _) => {
    add_shales()
    for (named, spelling) in earlier { save_untidied(named, spelling.typed()) }
    var in_use = earlier.map(((named, spelling)) => (named, spelling.name))
    for (named, spelling) in sent {
      before = saved_names(named)
      reply = add(named, spelling.typed())
      if named != :find and in_use.has((named, spelling.name)) {
        expect is_refused(reply, 409, "name_taken") and saved_names(named) == before
      } else {
        expect reply.status() == 201 and saved_names(named) == before + [some(spelling.tidy())]
        in_use.push((named, spelling.name))
      }
    }
  })
}

test "each white space character counts, in a new name and in a saved one" {
  named = each(Named.cliff, :bed(1), :member)
  with_club((_, _, _) => {
    add_shales()
    for at, space in white_space {
      save_untidied(named, "{space}Old{space}{space}{at}{space}")
      expect is_refused(add(named, "old {at}"), 409, "name_taken")
      expect add(named, "{space}New{space}{space}{at}{space}").status() == 201
      expect saved_names(named).has("New {at}")
    }
  })
}

test "of two spellings of a name that arrive at once, only one gets in" {
  named = each(Named.cliff, :bed(1), :member)
  with_club((_, _, _) => {
    add_shales()
    replies = simulate(only: [], () => tasks.map(["A b", " a  B"], name => add(named, name)))
    expect replies.count(reply => reply.status() == 201) == 1
    expect replies.count(reply => is_refused(reply, 409, "name_taken")) == 1
  })
}

// ## Any way of typing what looks the same

// Each row has ways to type one name, and no two rows are the same name.
const typings: List<List<Text>> = [
  ["w r", "W  R"],
  ["\u{175} r", "w\u{302} r", "\u{174} r", "W\u{302}\u{a0}R"],
  ["w r\u{302}"],
  ["w\u{301} r", "w\u{341} r", "\u{1e82} r"],
  ["\u{1ead}", "a\u{323}\u{302}", "a\u{302}\u{323}", "\u{e2}\u{323}", "\u{1ea0}\u{302}"],
  ["a\u{302}\u{301}", "\u{1ea5}"],
  ["a\u{301}\u{302}", "\u{e1}\u{302}"],                // Two accents above a letter have an order.
  ["\u{1f0}", "j\u{30c}", "J\u{30c}"],                 // This capital has no character of its own.
  ["iz", "Iz", "\u{130}z", "I\u{307}z", "i\u{307}z"],  // The database lowers U+0130 to a plain i.
  ["i\u{17c}", "\u{130}z\u{307}"],
  ["\u{ac01}", "\u{ac00}\u{11a8}", "\u{1100}\u{1161}\u{11a8}"],
  ["a2"],
  ["a\u{b2}"],  // A superscript isn't a way to type a 2.
]

const invisible: List<Char> =
  "\u{ad}\u{34f}\u{200d}\u{200e}\u{2060}\u{3164}\u{fe0f}\u{e0041}".char_list()

type TypingsIndex = Int where 0 <= it < typings.size
type InvisibleIndex = Int where 0 <= it < invisible.size
type Insertions = List<(u8, InvisibleIndex)> where it.size <= 3

// One of a row's ways, with invisible characters put in anywhere.
data Typing { name: TypingsIndex, way: u8, insertions: Insertions }

fn Typing.typed(self) -> Text {
  ways = typings[@name]
  var chars = ways[Int(@way) % ways.size].char_list()
  for (at, which) in @insertions { chars.insert(Int(at) % (chars.size + 1), invisible[which]) }
  chars.map(char => "{char}").join("")
}

type Typings = List<Typing> where it.size <= 12

test "however a name is typed, it's refused just if one that looks the same is in use" (
  earlier: Typings,
  sent: Typings,
) {
  with_club((_, _, _) => {
    add_shales()
    for named in [Named.cliff, :bed(1), :member] {
      for typing in earlier { save_untidied(named, typing.typed()) }
      var in_use = Set.of(earlier.map(typing => typing.name))
      for typing in sent {
        before = saved_names(named)
        reply = add(named, typing.typed())
        if in_use.add(typing.name) {
          kept = unicode.words(typing.typed()).join(" ")
          expect reply.status() == 201 and saved_names(named) == before + [some(kept)]
        } else {
          expect is_refused(reply, 409, "name_taken") and saved_names(named) == before
        }
      }
    }
  })
}

test "however a log's names are typed, each means the one bed that looks the same" (sent: Typings) {
  with_club((_, _, _) => {
    add_shales()
    var beds = Map<Int, Int>()
    for typing in sent {
      logged = post_log(admin(), 1, ["Shales", typing.typed()])
      expect logged.int_at("bed_ids.1") == beds.get_or_insert(typing.name, 3 + beds.size)
    }

    if sent.size >= 2 {
      is_distinct = beds.size == sent.size
      names = sent.map(typing => typing.typed())
      expect post_log(admin(), 2, names.map(name => name[..])).status()
        == if is_distinct { 201 } else { 400 }
    }
  })
}

test "every way of typing a name in the table clashes with the first, and with no other name" {
  with_club((_, _, _) => {
    add_shales()
    for ways in typings {
      expect add(:member, ways[0]).status() == 201
      for way in ways {
        expect (way, is_refused(add(:member, way), 409, "name_taken")) == (way, true)
      }
    }
  })
}

test "the database leaves out of a name just the characters that Unicode calls ignorable" {
  var ignorable = List<List<Text?>>()
  for code in 0..0x110000 {
    if Char.of(u32(code)) is some(char) and unicode.is_default_ignorable(char) {
      ignorable.push([some("{code}")])
    }
  }

  // This skips the surrogates, and the planes that have only ideographs or are for private use.
  set_time_limit(2m)
  with_server(() => {
    left_out = test_db.rows("""
      select n from generate_series(1, x'effff'::int) n
      where case when n <= x'd7ff'::int or n between x'e000'::int and x'1ffff'::int or n >= x'e0000'::int
        then name_key('a' || chr(n) || 'b') = 'ab' end
      order by n
      """)

    expect left_out == ignorable
  })
}

test "each capital clashes with its small letter, whatever accents follow" {
  with_server(() => {
    apart = test_db.rows("""
      select n, accents from generate_series(1, x'1ffff'::int) n,
        unnest(array['', U&'\\0307', U&'\\0323', U&'\\05b0', U&'\\0301\\0307', U&'\\0363\\0307']) accents
      where case when n between x'd800'::int and x'dfff'::int then false when lower(chr(n)) <> chr(n)
        then name_key(chr(n) || accents) <> name_key(lower(chr(n)) || accents) end
      """)

    expect apart.is_empty()
  })
}

test "of a bed and a log that arrive at once with names that look the same, only one adds it" {
  with_club((_, _, _) => {
    add_shales()
    statuses = simulate(only: [], () => tasks.map_index(2, i => {
      if i == 0 { return add(:bed(1), "T\u{175}r").status() }
      post_log(admin(), 1, ["Shales", "Tw\u{302}r"]).status()
    }))

    expect statuses[0] is 201 | 409 and statuses[1] == 201
    expect saved_names(:bed(1)).size == 3
  })
}
