// Tests of the whole server. Each route's own tests are beside its module.
import keys
import server/access_test { Customer }
import server/scenarios { Reply, TestClient }
import server/test_db
import ./club { enter_age, join, with_server }
import ./strata/model { Candidates, Entry, Model }

with scenarios
with keys.Keys, keys.KeyChecks = club.test_keys()

// ## Beside the model
// The model's beds 0 to 2 are at one cliff, and 3 to 5 at another. A bed's id is one more.

fn are_at_one_cliff(a: Int, b: Int) -> Bool { a / 3 == b / 3 }

// Returns the path that removes the entry again, or none if it was refused as a contradiction.
fn send(gwen: TestClient, entry: Entry) -> Text? {
  (kind, reply) = match entry {
    :under(a, b) => ("observations", club.observe(gwen, a + 1, b + 1))
    :matched(a, b) => ("matches", club.propose(gwen, a + 1, b + 1))
    :no_older(bed, figure) => ("ages", enter_age(gwen, bed + 1, "{figure}", "null"))
    :no_younger(bed, figure) => ("ages", enter_age(gwen, bed + 1, "null", "{figure}"))
  }

  if is_contradiction(reply) { return none }
  path = "/{kind}/{reply.int_at("id")}"
  if entry is :matched(_, _) and is_contradiction(gwen.post("{path}/accept", "")) {
    expect gwen.delete(path).status() == 204
    return none
  }

  path
}

fn is_contradiction(reply: Reply) -> Bool {
  if reply.status() < 300 { return false }
  expect reply.text_at("code") == "contradiction"
  true
}

// Makes a link an observation or a match, as its beds' cliffs require.
fn fitted(entry: Entry) -> Entry {
  match entry {
    :under(a, b) | :matched(a, b) => if are_at_one_cliff(a, b) {
      :under(a, b)
    } else {
      :matched(min(a, b), max(a, b))
    }
    else => entry
  }
}

fn expect_limit(age: Reply, side: Str, figure: Int?) {
  if figure is some(ma) {
    expect age.json_at("{side}.ma") == "{ma}.000"
    expect age.json_at("{side}.known_age.{side}_ma") == "{ma}.000"
  } else {
    expect age.json_at(side) == "null"
  }
}

type Action = add(Entry) | remove_earliest
type Actions = List<Action> where it.size <= 16

test "the server agrees with the model" (actions: Actions, one: Candidates, two: Candidates) {
  set_time_limit(5m)
  with_server(() => {
    gwen = join("Gwen", "geologist")
    for name in ["Lyme", "Kilve"] {
      cliff = club.add_cliff(gwen, name)
      for bed in ["A", "B", "C"] { _ = club.add_bed(gwen, cliff, bed) }
    }

    (beds, others) = (one.map(bed => Int(bed)), two.map(bed => Int(bed)))
    for candidates in [beds, others] { _ = club.record_find(gwen, candidates.map(bed => bed + 1)) }

    var expected = Model {}, paths = List<Text>()
    for action in actions {
      match action {
        :add(drawn) => {
          entry = fitted(drawn)
          if expected.entries.has(entry) { continue }
          path = send(gwen, entry)
          expect (path is not none) == expected.add(entry)
          if path is some(saved) { paths.push(saved) }
        }
        :remove_earliest => if not paths.is_empty() {
          expect gwen.delete(paths.remove(0)).status() == 204
          _ = expected.entries.remove(0)
        }
      }

      (age, (oldest, youngest)) = (gwen.get("/finds/1/age"), expected.bracket(beds))
      expect_limit(age, "oldest", oldest)
      expect_limit(age, "youngest", youngest)

      verdict = gwen.get("/finds/1/compare/2").text_at("verdict")
      expect (verdict == "older") == expected.is_older(beds, others)
      expect (verdict == "younger") == expected.is_older(others, beds)
    }
  })
}

// ## Roles

// Records one of everything, and says which rows each kind of member must never change.
fn set_up(name: Str) -> Customer {
  (author, geologist) = (join("{name} author"), join("{name} geologist", "geologist"))
  (one, two) = (
    club.log_cliff(author, "{name} east", ["A", "B"]),
    club.log_cliff(author, "{name} west", ["X", "Y"]),
  )
  _ = club.add_cliff(author, "{name} bare")
  north = club.add_cliff(author, "{name} north")
  _ = club.add_bed(author, north, "unused")
  _ = author.delete("/beds/{club.add_bed(author, north, "mistake")}")
  _ = club.propose_and_accept(geologist, one[0], two[0])
  author_id = club.propose(author, one[1], two[1]).int_at("added_by")
  _ = enter_age(geologist, one[0], "200", "199")
  _ = club.record_find(author, one)

  other = join("{name} other")
  Customer {
    people: [geologist, author, other],
    never_changes: [
      ([other], "select * from cliff where added_by = {author_id}"),
      ([other], "select * from bed where added_by = {author_id}"),
      ([other], "select * from observation where added_by = {author_id}"),
      ([other], "select * from bed_match where added_by = {author_id}"),
      ([other], "select * from find join candidate on find_id = id where added_by = {author_id}"),
      ([author, other], "select * from bed_match where status <> 'proposed'"),
      ([author, other], "select * from known_age"),
      ([geologist, author, other], "select id, name, role, token_hash::text from account"),
    ],
  }
}

// This finds each route by itself, including any that are added later.
test "no route lets a collector decide a match, enter an age or change another's records" {
  set_time_limit(5m)
  access_test.run(
    with_server,
    set_up,
    [
      :shared("/*"),
      :untested("DELETE /accounts/:id/token"),  // accounts.tests tries this.
    ],
    read_rows: test_db.rows,
  )
}
