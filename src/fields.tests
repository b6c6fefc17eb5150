// Names, through each route that takes one.
import json
import keys
import tasks
import server/db
import server/scenarios { Reply }
import server/test_db
import ./club { admin, join, with_server }

with scenarios
with keys.Keys, keys.KeyChecks = club.test_keys()

type CliffId = Int where 1 <= it <= 2
type Named = cliff | bed(CliffId) | member | find

fn add(named: Named, name: Str) -> Reply {
  body = json.object().put("name", name)
  match named {
    :cliff => admin().post("/cliffs", body.finish())
    :bed(cliff_id) => admin().post("/beds", body.put("cliff_id", cliff_id).finish())
    :member => admin().post("/accounts", body.put("role", "collector").finish())
    :find => admin().post("/finds", body.put("bed_ids", [1]).finish())
  }
}

fn is_taken(reply: Reply) -> Bool {
  reply.status() == 409 and reply.text_at("code") == "name_taken"
}

test "stray white space doesn't make a second bed or cliff" {
  with_server(() => {
    for name in ["Lyme", "Kilve"] { expect add(:cliff, name).status() == 201 }
    expect add(:bed(1), "Grey Ledge").status() == 201
    for name in ["Grey Ledge ", " grey  ledge", "Grey\u{a0}Ledge"] {
      expect is_taken(add(:bed(1), name))
    }

    added = add(:bed(2), "  Grey\tLedge\n")
    expect added.status() == 201 and added.text_at("name") == "Grey Ledge"
    expect admin().get("/beds?cliff_id=2").text_at("items.0.name") == "Grey Ledge"
    expect add(:bed(1), "GreyLedge").status() == 201
    expect is_taken(add(:cliff, "Lyme "))
  })
}

test "a member's name is taken, even once their token is ended" {
  with_server(() => {
    _ = join("Ann")
    expect is_taken(add(:member, "ann "))
    expect admin().delete("/accounts/2/token").status() == 204
    expect is_taken(add(:member, "ann "))
    expect add(:member, "Ann B").status() == 201
  })
}

// ## Any spelling of any name

// Unicode's White_Space, written out so that it doesn't depend on the server's lists.
const white_space: List<Char> = (
  "\t\n\u{b}\u{c}\r \u{85}\u{a0}\u{1680}\u{2000}\u{2001}\u{2002}\u{2003}\u{2004}\u{2005}\u{2006}"
    + "\u{2007}\u{2008}\u{2009}\u{200a}\u{2028}\u{2029}\u{202f}\u{205f}\u{3000}"
).char_list()

// No two of these are the same name. The last begins with a Cyrillic letter.
const different_names: List<Text> = ["a b", "ab", "a b c", "a bc", "\u{410} b"]

type NameIndex = Int where 0 <= it < different_names.size
type SpaceIndex = Int where 0 <= it < white_space.size
type Margin = List<SpaceIndex> where it.size <= 2
type Gap = List<SpaceIndex> where 1 <= it.size <= 3

// A spelling is made from a tidy name, so a test knows the answer without tidying anything.
data Spelling { name: NameIndex, is_upper: Bool, before: Margin, gap: Gap, after: Margin }

fn Spelling.tidy(self) -> Text {
  if @is_upper { different_names[@name].upper_ascii() } else { different_names[@name] }
}

fn spaces(indexes: [SpaceIndex]) -> Text { indexes.map(at => "{white_space[at]}").join("") }

fn Spelling.typed(self) -> Text {
  spaces(@before) + @tidy().replace(" ", spaces(@gap)) + spaces(@after)
}

// Starts with the cliffs and the bed that `add` refers to.
fn with_two_cliffs(scene: fn()) {
  with_server(() => {
    for name in ["Lyme", "Kilve"] { _ = club.log_cliff(admin(), name, ["Shales"]) }
    scene()
  })
}

// Saves a name as it is, like one from before names were tidied.
fn save_untidied(named: Named, name: Str) {
  with db.Pool = db.new_pool(), db.Db = test_db.of_scene() {
    db.transaction(tx => match named {
      :cliff =>
        tx.execute("insert into cliff (name, added_by) values ({name}, 1) on conflict do nothing")
      :bed(cliff_id) => tx.execute(
        "insert into bed (cliff_id, name, added_by) values ({cliff_id}, {name}, 1) on conflict do nothing"
      )
      :member => tx.execute("insert into account (name, role) values ({name}, 'collector')")
      :find => tx.execute("""
        with added as (insert into find (name, note, added_by) values ({name}, '', 1) returning id)
        insert into candidate select id, 1 from added
        """)
    })
  }
}

fn saved_names(named: Named) -> List<Text?> {
  rows = match named {
    :cliff => test_db.rows("select name from cliff order by id")
    :bed(_) => test_db.rows("select name from bed order by id")
    :member => test_db.rows("select name from account order by id")
    :find => test_db.rows("select name from find order by id")
  }

  rows.map(row => row[0])
}

type Spellings = List<(Named, Spelling)> where it.size <= 12

test "however a name is spelled, it's saved tidy, or refused just if it's in use" (
  earlier: Spellings,
  sent: Spellings,
) {
  with_two_cliffs(() => {
    for (named, spelling) in earlier { save_untidied(named, spelling.typed()) }
    var in_use = earlier.map(((named, spelling)) => (named, spelling.name))
    for (named, spelling) in sent {
      before = saved_names(named)
      reply = add(named, spelling.typed())
      if named != :find and in_use.has((named, spelling.name)) {
        expect is_taken(reply) and saved_names(named) == before
      } else {
        expect reply.status() == 201 and saved_names(named) == before + [some(spelling.tidy())]
        in_use.push((named, spelling.name))
      }
    }
  })
}

test "each white space character counts, in a new name and in a saved one" {
  named = each(Named.cliff, :bed(1), :member)
  with_two_cliffs(
    () => for at, space in white_space {
      save_untidied(named, "{space}Old{space}{space}{at}{space}")
      expect is_taken(add(named, "old {at}"))
      expect add(named, "{space}New{space}{space}{at}{space}").status() == 201
      expect saved_names(named).has("New {at}")
    }
  )
}

test "of two spellings of a name that arrive at once, only one gets in" {
  named = each(Named.cliff, :bed(1), :member)
  with_two_cliffs(() => {
    replies = simulate(only: [], () => tasks.map(["A b", " a  B"], name => add(named, name)))
    expect replies.count(reply => reply.status() == 201) == 1 and replies.count(is_taken) == 1
  })
}
