// Tries the settings, and every route in every role. Each route's own tests are beside its module.
import keys
import server/access_test { Customer }
import server/db { Schema }
import server/scenarios
import server/test_db
import ./club { enter_age, join, with_server }

with scenarios
with keys.Keys, keys.KeyChecks = club.test_keys()

// ## Settings

fn expect_bad_setting(name: Str, settings: [Str] = []) {
  test_db.run(main, database.Migrations.steps, autostart: false, settings: settings, () => {
    ended = scenarios.run_command("")
    expect ended.exit_code == 2 and ended.stderr.contains(name)
  })
}

test "the server doesn't start with no ADMIN_TOKEN"
    with keys.Keys, keys.KeyChecks = club.test_keys(none) {
  expect_bad_setting("ADMIN_TOKEN")
}

test "the server doesn't start with an ADMIN_TOKEN of 15 bytes"
    with keys.Keys, keys.KeyChecks = club.test_keys("123456789012345") {
  expect_bad_setting("ADMIN_TOKEN")
}

test "the server starts with an ADMIN_TOKEN of 16 bytes"
    with keys.Keys, keys.KeyChecks = club.test_keys("1234567890123456") {
  with_server(() => {
    expect club.with_token("admin", "1234567890123456").get("/accounts").status() == 200
  })
}

test "the server doesn't start if WRITES_PER_DAY is 0"
    with keys.Keys, keys.KeyChecks = club.test_keys("1234567890123456") {
  expect_bad_setting("WRITES_PER_DAY", ["WRITES_PER_DAY=0"])
}

// ## Roles

// Records one of everything, and says which rows each kind of member must never change.
fn set_up(name: Str) -> Customer {
  (author, geologist) = (join("{name} author"), join("{name} geologist", "geologist"))
  (one, two) = (
    club.stack_beds(author, "{name} east", ["A", "B"]),
    club.stack_beds(author, "{name} west", ["X", "Y"]),
  )
  _ = club.add_cliff(author, "{name} bare")
  north = club.add_cliff(author, "{name} north")
  _ = club.add_bed(author, north, "unused")
  _ = author.delete("/beds/{club.add_bed(author, north, "mistake")}")
  _ = author.delete("/cliffs/{club.add_cliff(author, "{name} mistake")}")
  logged = club.post_log(author, north, ["P", "Q"]).int_at("bed_ids.0")
  _ = club.merge(geologist, club.add_bed(author, north, "misspelt"), logged)
  _ = club.propose_and_accept(geologist, one[0], two[0])
  author_id = club.propose(author, one[1], two[1]).int_at("added_by")
  _ = enter_age(geologist, one[0], "200", "199")
  _ = club.record_find(author, one)
  _ = club.put_role(club.admin(), author_id, "collector")

  other = join("{name} other")
  Customer {
    people: [geologist, author, other],
    never_changes: [
      ([other], "select * from cliff where added_by = {author_id}"),
      ([other], "select * from bed where added_by = {author_id}"),
      ([other], "select * from observation where added_by = {author_id}"),
      ([other], "select * from bed_match where added_by = {author_id}"),
      ([other], "select * from find join candidate on find_id = id where added_by = {author_id}"),
      ([author, other], "select * from bed_match where status <> 'proposed'"),
      ([author, other], "select * from known_age"),
      ([geologist, author, other], "select id, name, role, token_hash::text from account"),
    ],
  }
}

// This finds each route by itself, including any that are added later.
test "no route lets a collector decide a match, enter an age or change another's records" {
  set_time_limit(5m)
  access_test.run(
    with_server,
    set_up,
    [
      :shared("/*"),
      :untested("DELETE /accounts/:id/token"),  // accounts.tests tries this.
    ],
    read_rows: test_db.rows,
  )
}
