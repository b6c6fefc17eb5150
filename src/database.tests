// Upgrades from the databases that earlier builds left.
import keys
import server/db { Schema }
import server/scenarios
import server/test_db
import ./club { admin, is_refused, join, post_log, with_token }
import ./main

with scenarios
with keys.Keys, keys.KeyChecks = club.test_keys()

// Starts the server on a database that stopped just short of the step that runs `next`, and was
// then given these rows.
fn with_upgrade_from_before(next: Sql, inserts: [Sql], scene: fn()) {
  count =
    Migrations.steps.find_where(step => step.statement() == next) else panic("no step runs that")
  test_db.run(main.main, Migrations.steps[..count], inserts: inserts, scene)
}

test "an upgrade ends a token that was stored for the first admin, and nobody else's" {
  inserts: [Sql] = [
    "update account set token_hash = sha256('a second token for the admin')",
    "insert into account (name, role, token_hash) values ('Eve', 'admin', sha256('the token that Eve was given'))",
  ]

  with_upgrade_from_before(end_first_admins_stored_token, inserts, () => {
    expect with_token("admin", "a second token for the admin").get("/accounts").status() == 401
    expect with_token("Eve", "the token that Eve was given").get("/accounts").status() == 200
    expect admin().get("/accounts").status() == 200
  })
}

test "an upgrade keeps the names that clash, and the answers that rest on them" {
  inserts: [Sql] = [
    "insert into account (name, role, token_hash) values ('Ann', 'collector', sha256('the token of the first Ann'))",
    "insert into account (name, role, token_hash) values ('Ann', 'collector', sha256('the token of the second Ann'))",
    "insert into cliff (name, added_by) values ('Lyme', 2), ('Lyme ', 3), (' Kilve', 2)",
    "insert into bed (cliff_id, name, added_by) values (3, 'Grey', 2), (3, 'Table', 2), (3, 'Grey ', 3)",
    "insert into observation (cliff_id, lower_bed_id, upper_bed_id, note, added_by) values (3, 1, 2, '', 2), (3, 2, 3, '', 3)",
    "insert into known_age (bed_id, oldest_ma, source, added_by) values (1, 199.5, '', 1)",
  ]

  // From that step on, the database takes such rows only in a serializable transaction.
  with_upgrade_from_before(refuse_contradictions, inserts, () => {
    expect admin().get("/cliffs").json_at("items")
      == `[{"id":1,"name":"Lyme","added_by":2},{"id":2,"name":"Lyme ","added_by":3},{"id":3,"name":" Kilve","added_by":2}]`
    for which in ["first", "second"] {
      expect with_token("Ann", "the token of the {which} Ann").get("/accounts").json_at("items")
        == `[{"id":1,"name":"admin","role":"admin"},{"id":2,"name":"Ann","role":"collector"},{"id":3,"name":"Ann","role":"collector"}]`
    }

    age = admin().get("/beds/3/age")
    expect age.json_at("oldest.ma") == "199.500"
    expect club.chain_at(age, "oldest.chain") == "Grey<Table Table<Grey "
    expect admin().get("/beds/1/compare/3").text_at("verdict") == "older"
    expect is_refused(admin().post("/cliffs", `{"name":"Kilve"}`), 409, "name_taken")
    expect is_refused(
      admin().post("/accounts", `{"name":"Ann","role":"collector"}`),
      409,
      "name_taken",
    )

    // A name is free only once every cliff that had it has gone.
    for id in [1, 2] {
      expect is_refused(admin().post("/cliffs", `{"name":"Lyme"}`), 409, "name_taken")
      expect admin().delete("/cliffs/{id}").status() == 204
    }

    expect admin().post("/cliffs", `{"name":"Lyme"}`).status() == 201
  })
}

test "an upgrade keeps the beds that now clash, until a geologist merges them" {
  inserts: [Sql] = [
    "insert into cliff (name, added_by) values ('Lyme', 1)",
    "insert into bed (cliff_id, name, added_by) values (1, U&'T\\0175r Ledge', 1), (1, U&'Tw\\0302r Ledge', 1), (1, U&'\\2060', 1)",
    """
      do $$ begin
        alter table known_age disable trigger no_contradiction;
        insert into known_age (bed_id, oldest_ma, youngest_ma, source, added_by) values (1, 199.6, 199.4, '', 1);
        alter table known_age enable trigger no_contradiction;
      end $$
      """,
  ]

  // That database has the indexes of the old keys, which the upgrade has to build again.
  with_upgrade_from_before(drop_bed_by_name_key, inserts, () => {
    beds = admin().get("/beds")
    for at, name in ["T\u{175}r Ledge", "Tw\u{302}r Ledge", "\u{2060}"] {
      expect beds.int_at("items.{at}.id") == at + 1 and beds.text_at("items.{at}.name") == name
    }

    age = admin().get("/beds/1/age")
    expect age.json_at("oldest.ma") == "199.600" and age.json_at("youngest.ma") == "199.400"
    for id in [2, 3] {
      unknown = admin().get("/beds/{id}/age")
      expect unknown.json_at("oldest") == "null" and unknown.json_at("youngest") == "null"
    }

    refusal = post_log(admin(), 1, ["Base", "T\u{175}r Ledge"])
    expect is_refused(refusal, 409, "ambiguous_name")
    expect club.merge(join("Gwen", "geologist"), 2, 1).status() == 200
    logged = post_log(admin(), 1, ["Base", "T\u{175}r Ledge"])
    expect logged.status() == 201 and logged.json_at("bed_ids") == "[4,1]"
  })
}
