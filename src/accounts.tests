import keys
import tasks
import server/db { Schema }
import server/scenarios { anonymous, wait }
import server/test_db
import ./club { admin, with_server, with_token }
import ./database
import ./main

with scenarios
with keys.Keys, keys.KeyChecks = club.test_keys()

test "only the admin adds an account, which needs a name and a role" {
  with_server(() => {
    ann = `{"name":"Ann","role":"collector"}`
    expect anonymous().post("/accounts", ann).status() == 401
    expect with_token("stranger", "a guess").post("/accounts", ann).status() == 401
    expect admin().post("/accounts", ann).int_at("id") == 2
    expect admin().post("/accounts", `{"name":" ","role":"collector"}`).status() == 400
    expect admin().post("/accounts", `{"name":"Ann"}`).status() == 400
  })
}

// A member who is signed in gets 403 from the admin's routes, and anyone else gets 401.
test "a token works until it's replaced or ended, and only the admin does either" {
  with_server(() => {
    gwen = club.join("Gwen", "geologist")
    expect gwen.post("/accounts", `{"name":"Gwen","role":"admin"}`).status() == 403
    expect gwen.post("/accounts/1/token", "").status() == 403

    renewed = with_token("Gwen", admin().post("/accounts/2/token", "").text_at("token"))
    expect gwen.delete("/accounts/2/token").status() == 401
    expect renewed.delete("/accounts/2/token").status() == 403

    expect admin().delete("/accounts/2/token").status() == 204
    expect renewed.delete("/accounts/2/token").status() == 401
    expect admin().post("/accounts/99/token", "").status() == 404
  })
}

test "members can look up who recorded something" {
  with_server(() => {
    expect club.join("Ann").get("/accounts").json_at("items")
      == `[{"id":1,"name":"admin","role":"admin"},{"id":2,"name":"Ann","role":"collector"}]`
  })
}

test "an admin whose token is ended can't get a new one from a request that they had begun" {
  with_server(() => {
    eve = club.join("Eve", "admin").with_slow_body(2s)
    statuses = tasks.map_index(2, i => {
      if i == 0 { return eve.post("/accounts/2/token", "\{}").status() }
      wait(500ms)
      admin().delete("/accounts/2/token").status()
    })

    expect statuses == [401, 204]
  })
}

// This finds each route by itself, including any that are added later.
test "no write that was begun before its token was ended or replaced is let in afterward" {
  (verb, status) = each(("DELETE", 204), ("POST", 201))
  with_server(() => {
    eve = club.join("Eve", "admin").with_slow_body(2s)
    writes = scenarios.served_routes().filter(((method, _)) => method != "GET")
    expect writes.has(("POST", "/ages"))

    _ = tasks.map_index(writes.size + 1, i => if writes.get(i) is some((method, pattern)) {
      reply = eve.call(method, pattern.replace(":id", "2"), "\{}")
      expect (method, pattern, reply.status()) == (method, pattern, 401)
    } else {
      wait(500ms)
      expect admin().call(verb, "/accounts/2/token", "").status() == status
    })
  })
}

test "the first admin's token is a setting, so no request claims to have ended it" {
  with_server(() => {
    refusal = club.join("Eve", "admin").delete("/accounts/1/token")
    expect refusal.status() == 409 and refusal.text_at("code") == "token_is_setting"
  })
}

test "any member's token stops working exactly when the reply says that it has" {
  (verb, at) = (each("DELETE", "POST"), each(0..4))
  with_server(() => {
    members =
      [admin()] + ["collector", "geologist", "admin"].map(role => club.join("A {role}", role))
    is_done = members[3].call(verb, "/accounts/{at + 1}/token", "").status() < 300
    for i, member in members {
      expect member.get("/accounts").status() == if is_done and i == at { 401 } else { 200 }
    }

    expect is_done == (at > 0)
  })
}

test "an upgrade ends a token that was stored for the first admin, and nobody else's" {
  inserts: [Sql] = [
    "update account set token_hash = sha256('a second token for the admin')",
    "insert into account (name, role, token_hash) values ('Eve', 'admin', sha256('the token that Eve was given'))",
  ]

  test_db.run(main.main, database.Migrations.steps[..11], inserts: inserts, () => {
    expect with_token("admin", "a second token for the admin").get("/accounts").status() == 401
    expect with_token("Eve", "the token that Eve was given").get("/accounts").status() == 200
    expect admin().get("/accounts").status() == 200
  })
}
