// Helpers for tests that run the real server beside an empty database.
import json
import keys { FakeKeys }
import sql
import server/db { Schema }
import server/scenarios { Reply, TestClient, as_user }
import server/test_db
import ./database
import ./main

// ## Starting the server

const admin_token: Str = "the admin's token for tests"

// The test database accepts any client, so its password is empty.
pub fn test_keys(token: Str? = admin_token) -> FakeKeys {
  var known = FakeKeys.with_keys([("DATABASE_URL", "".bytes)])
  if token is some(text) { known.put("ADMIN_TOKEN", text.bytes) }
  known
}

pub fn with_server(scene: fn()) { with_settings([], scene) }

pub fn with_settings(settings: [Str], scene: fn()) {
  test_db.run(main.main, database.Migrations.steps, settings: settings, scene)
}

pub const lyme = 1
pub const kilve = 2

// The scene is given Ann and Bob, who are collectors, and Gwen, who is a geologist. They're
// accounts 2, 3 and 4. Ann has added the cliffs Lyme and Kilve, which have no beds.
pub fn with_club(scene: fn(TestClient, TestClient, TestClient)) {
  with_server(() => {
    (ann, bob, gwen) = (join("Ann"), join("Bob"), join("Gwen", "geologist"))
    for name in ["Lyme", "Kilve"] { _ = add_cliff(ann, name) }
    scene(ann, bob, gwen)
  })
}

// ## Members and their requests

pub fn with_token(name: Str, token: Str) -> TestClient {
  as_user(name).with_header("authorization", "Bearer {token}")
}

pub fn admin() -> TestClient { with_token("admin", admin_token) }

pub fn join(name: Str, role: Str = "collector") -> TestClient {
  id = admin()
    .post("/accounts", json.object().put("name", name).put("role", role).finish())
    .int_at("id")
  with_token(name, admin().post("/accounts/{id}/token", "").text_at("token"))
}

pub fn put_role(member: TestClient, id: Int, role: Str) -> Reply {
  member.put("/accounts/{id}/role", json.object().put("role", role).finish())
}

pub fn add_cliff(member: TestClient, name: Str) -> Int {
  member.post("/cliffs", json.object().put("name", name).finish()).int_at("id")
}

pub fn add_bed(member: TestClient, cliff_id: Int, name: Str) -> Int {
  member.post("/beds", json.object().put("cliff_id", cliff_id).put("name", name).finish())
    .int_at("id")
}

pub fn observe(member: TestClient, lower: Int, upper: Int) -> Reply {
  member.post(
    "/observations",
    json.object().put("lower_bed_id", lower).put("upper_bed_id", upper).finish(),
  )
}

// Adds a cliff, and then its beds from the bottom up, each observed above the last. It takes a
// request for each record, and returns the beds' ids.
pub fn stack_beds(member: TestClient, name: Str, bed_names: [Str]) -> List<Int> {
  cliff = add_cliff(member, name)
  var beds = List<Int>()
  for bed_name in bed_names {
    bed = add_bed(member, cliff, bed_name)
    if beds.last() is some(lower) { expect observe(member, lower, bed).status() == 201 }
    beds.push(bed)
  }

  beds
}

pub fn post_log(member: TestClient, cliff_id: Int, beds: [Str], note: Str? = none) -> Reply {
  var body = json.object().put("beds", beds)
  if note is some(text) { body = body.put("note", text) }
  member.post("/cliffs/{cliff_id}/log", body.finish())
}

// Sends a log that has to be saved, and returns the ids of its beds.
pub fn log(member: TestClient, cliff_id: Int, beds: [Str], note: Str? = none) -> List<Int> {
  reply = post_log(member, cliff_id, beds, note)
  expect reply.status() == 201
  json.decode<List<Int>>(reply.json_at("bed_ids"))
}

pub fn propose(member: TestClient, bed: Int, other: Int) -> Reply {
  member.post("/matches", json.object().put("bed_id", bed).put("other_bed_id", other).finish())
}

pub fn propose_and_accept(geologist: TestClient, bed: Int, other: Int) -> Reply {
  geologist.post("/matches/{propose(geologist, bed, other).int_at("id")}/accept", "")
}

pub fn merge(member: TestClient, bed: Int, into: Int) -> Reply {
  member.post("/beds/{bed}/merge", json.object().put("into_bed_id", into).finish())
}

// The figures are JSON, such as "199.5" or "null".
pub fn enter_age(member: TestClient, bed: Int, oldest: Str, youngest: Str) -> Reply {
  figures = "\"oldest_ma\":{oldest},\"youngest_ma\":{youngest}"
  member.post("/ages", "\{\"bed_id\":{bed},{figures},\"source\":\"U-Pb zircon\"}")
}

pub fn find_json(beds: [Int]) -> Text {
  json.object().put("name", "Ammonite").put("bed_ids", beds).finish()
}

pub fn record_find(member: TestClient, beds: [Int]) -> Int {
  member.post("/finds", find_json(beds)).int_at("id")
}

// ## Writing rows by hand

pub fn run_sql(statements: [sql.Statement]) {
  with db.Pool = db.new_pool(), db.Db = test_db.of_scene() {
    db.transaction(tx => for statement in statements { tx.execute(statement) })
  }
}

// Uses up this much of the club's quotas, at Kilve, in a club that has no beds yet. Each bed's name
// is its id, and each observation is the admin's, of one of beds 1 to 4 beneath a later one.
pub fn fill_kilve(beds: Int, observations: Int = 0) {
  // The database's check would search the records again for each observation.
  run_sql([
    "insert into bed (cliff_id, name, added_by) select {kilve}, n::text, 1 from generate_series(1, {beds}) n",
    "alter table observation disable trigger no_contradiction",
    """
      insert into observation (cliff_id, lower_bed_id, upper_bed_id, note, added_by)
      select {kilve}, 1 + n % 4, 5 + n / 4, '', 1 from generate_series(0, {observations - 1}) n
      """,
    "alter table observation enable trigger no_contradiction",
  ])
}

// ## Reading replies and rows

pub fn is_refused(reply: Reply, status: Int, code: Str) -> Bool {
  reply.status() == status and reply.text_at("code") == code
}

// Writes the chain at `path` briefly, as in "A<B B=C" for an observation and then a match.
pub fn chain_at(reply: Reply, path: Str) -> Text {
  List.filled_by(reply.int_at("{path}.size"), at => step_at(reply, "{path}.{at}")).join(" ")
}

pub fn step_at(reply: Reply, path: Str) -> Text {
  sign = if reply.text_at("{path}.kind") == "match" { "=" } else { "<" }
  "{reply.text_at("{path}.lower.name")}{sign}{reply.text_at("{path}.upper.name")}"
}

// Returns the rows of these tables in order, as in "bed(1,1,A,2)". By default that's every record,
// and the hash of every token.
pub fn saved(tables: [Str] = []) -> List<Text> {
  rows = test_db.rows("""
    select 'account' || account::text from account
    union all select 'cliff' || cliff::text from cliff
    union all select 'bed' || bed::text from bed
    union all select 'observation' || observation::text from observation
    union all select 'match' || bed_match::text from bed_match
    union all select 'age' || known_age::text from known_age
    union all select 'find' || find::text from find
    union all select 'candidate' || candidate::text from candidate
    order by 1
    """)

  rows
    .map(row => row[0] else panic("a row always has text"))
    .filter(row => tables.is_empty() or tables.has(row.cut('(').0))
}
