import keys
import tasks
import server/scenarios { Reply, TestClient, anonymous, wait }
import server/test_db
import ./club { admin, is_refused, put_role, with_club, with_server, with_token }

with scenarios
with keys.Keys, keys.KeyChecks = club.test_keys()

test "only the admin adds an account, which needs a name and a role" {
  with_server(() => {
    ann = `{"name":"Ann","role":"collector"}`
    expect anonymous().post("/accounts", ann).status() == 401
    expect with_token("stranger", "a guess").post("/accounts", ann).status() == 401
    expect admin().post("/accounts", ann).int_at("id") == 2
    expect admin().post("/accounts", `{"name":" ","role":"collector"}`).status() == 400
    expect admin().post("/accounts", `{"name":"Ann"}`).status() == 400
  })
}

// A member who is signed in gets 403 from the admin's routes, and anyone else gets 401.
test "a token works until it's replaced or ended, and only the admin does either" {
  with_server(() => {
    gwen = club.join("Gwen", "geologist")
    expect gwen.post("/accounts", `{"name":"Gwen","role":"admin"}`).status() == 403
    expect gwen.post("/accounts/1/token", "").status() == 403

    renewed = with_token("Gwen", admin().post("/accounts/2/token", "").text_at("token"))
    expect gwen.delete("/accounts/2/token").status() == 401
    expect renewed.delete("/accounts/2/token").status() == 403

    expect admin().delete("/accounts/2/token").status() == 204
    expect renewed.delete("/accounts/2/token").status() == 401
    expect admin().post("/accounts/99/token", "").status() == 404
  })
}

test "members can look up who recorded something" {
  with_server(() => {
    expect club.join("Ann").get("/accounts").json_at("items")
      == `[{"id":1,"name":"admin","role":"admin"},{"id":2,"name":"Ann","role":"collector"}]`
  })
}

test "what members recorded still counts, under their names, once their tokens are ended" {
  with_club((ann, bob, gwen) => {
    [p, q] = club.log(ann, club.kilve, ["P", "Q"]) else panic("it has two beds")
    expect club.enter_age(gwen, p, "200", "199").status() == 201
    before = bob.get("/beds/{q}/age")
    for id in [2, 4] {
      expect admin().delete("/accounts/{id}/token").status() == 204
    }

    age = bob.get("/beds/{q}/age")
    expect age.body == before.body and age.json_at("oldest.ma") == "200.000"
    expect age.text_at("oldest.known_age.recorded_by") == "Gwen"
    expect club.chain_at(age, "oldest.chain") == "P<Q"
    expect age.text_at("oldest.chain.0.recorded_by") == "Ann"
  })
}

test "an admin whose token is ended can't get a new one from a request that they had begun" {
  with_server(() => {
    eve = club.join("Eve", "admin").with_slow_body(2s)
    statuses = tasks.map_index(2, i => {
      if i == 0 { return eve.post("/accounts/2/token", "\{}").status() }
      wait(500ms)
      admin().delete("/accounts/2/token").status()
    })

    expect statuses == [401, 204]
  })
}

// This finds each route by itself, including any that are added later.
test "no write that was begun before its token was ended or replaced is let in afterward" {
  (verb, status) = each(("DELETE", 204), ("POST", 201))
  with_server(() => {
    eve = club.join("Eve", "admin").with_slow_body(2s)
    writes = scenarios.served_routes().filter(((method, _)) => method != "GET")
    expect writes.has(("POST", "/ages"))

    _ = tasks.map_index(writes.size + 1, i => if writes.get(i) is some((method, pattern)) {
      reply = eve.call(method, pattern.replace(":id", "2"), "\{}")
      expect (method, pattern, reply.status()) == (method, pattern, 401)
    } else {
      wait(500ms)
      expect admin().call(verb, "/accounts/2/token", "").status() == status
    })
  })
}

test "the first admin's token is a setting, so no request claims to have ended it" {
  with_server(() => {
    refusal = club.join("Eve", "admin").delete("/accounts/1/token")
    expect is_refused(refusal, 409, "token_is_setting")
  })
}

test "any member's token stops working exactly when the reply says that it has" {
  (verb, at) = (each("DELETE", "POST"), each(0..4))
  with_server(() => {
    members =
      [admin()] + ["collector", "geologist", "admin"].map(role => club.join("A {role}", role))
    is_done = members[3].call(verb, "/accounts/{at + 1}/token", "").status() < 300
    for i, member in members {
      expect member.get("/accounts").status() == if is_done and i == at { 401 } else { 200 }
    }

    expect is_done == (at > 0)
  })
}

// ## Retrying a request for a token

fn admin_with_key(key: Str) -> TestClient { admin().with_header("idempotency-key", key) }

// Returns the status that the token in this reply gets now.
fn status_with(given: Reply) -> Int {
  with_token("member", given.text_at("token")).get("/accounts").status()
}

test "retries don't bring back a token that was ended" {
  with_server(() => {
    _ = club.join("Ann")
    given = admin_with_key("A").post("/accounts/2/token", "")
    expect given.status() == 201
    expect admin_with_key("B").delete("/accounts/2/token").status() == 204

    retry = admin_with_key("A").post("/accounts/2/token", "")
    expect is_refused(retry, 409, "already_done") and not retry.body.contains(`"token"`)
    expect admin_with_key("B").delete("/accounts/2/token").status() == 204
    expect status_with(given) == 401
    expect test_db.rows("select id from account where token_hash is not null").is_empty()
  })
}

test "a retry doesn't replace a token, but asking with a new key or none does" {
  with_server(() => {
    _ = club.join("Bob")
    first = admin_with_key("C").post("/accounts/2/token", "")
    retry = admin_with_key("C").post("/accounts/2/token", "")
    expect is_refused(retry, 409, "already_done") and not retry.body.contains(`"token"`)
    expect status_with(first) == 200

    second = admin_with_key("D").post("/accounts/2/token", "")
    expect second.status() == 201 and status_with(first) == 401
    late = admin_with_key("C").post("/accounts/2/token", "")
    expect is_refused(late, 409, "already_done") and not late.body.contains(`"token"`)
    expect status_with(second) == 200

    third = admin().post("/accounts/2/token", "")
    expect third.status() == 201 and [second, third].map(status_with) == [401, 200]
  })
}

test "of two requests for a token that arrive at once under one key, only one makes a token" {
  with_server(() => {
    _ = club.join("Ann")
    replies = simulate(only: [], () => {
      tasks.map_index(2, _ => admin_with_key("A").post("/accounts/2/token", ""))
    })

    expect replies.count(reply => is_refused(reply, 409, "already_done")) == 1
    expect replies.count(reply => reply.body.contains(`"token"`)) == 1
    expect replies.filter(reply => reply.status() == 201).map(status_with) == [200]
  })
}

// ## Changing a role

test "only an admin sets a role, and the member's token has it at once" {
  with_server(() => {
    (ann, gwen) = (club.join("Ann"), club.join("Gwen", "geologist"))
    (lyme, kilve) = (club.stack_beds(ann, "Lyme", ["A"]), club.stack_beds(ann, "Kilve", ["X"]))
    _ = club.propose(ann, lyme[0], kilve[0])
    expect ann.post("/matches/1/accept", "").status() == 403
    for member in [ann, gwen] { expect put_role(member, 2, "geologist").status() == 403 }

    // The second time, she already has the role.
    for _ in 0..2 {
      reply = put_role(admin(), 2, "geologist")
      expect reply.status() == 200 and reply.body == `{"id":2,"name":"Ann","role":"geologist"}`
    }

    expect ann.post("/matches/1/accept", "").status() == 200
  })
}

test "the first account stays an admin, and an unknown account or role is refused" {
  with_server(() => {
    for role in ["collector", "geologist"] {
      refusal = put_role(admin(), 1, role)
      expect is_refused(refusal, 409, "first_admin")
    }

    expect admin().get("/accounts").text_at("items.0.role") == "admin"
    expect put_role(admin(), 1, "admin").status() == 200
    expect put_role(admin(), 2, "admin").status() == 404
    _ = club.join("Ann")
    expect put_role(admin(), 2, "chair").status() == 400
  })
}

test "an admin may step down, and no change of role brings back an ended token" {
  with_server(() => {
    eve = club.join("Eve", "admin")
    expect put_role(eve, 2, "geologist").status() == 200
    expect put_role(eve, 2, "admin").status() == 403

    expect admin().delete("/accounts/2/token").status() == 204
    expect put_role(admin(), 2, "admin").status() == 200
    expect eve.get("/accounts").status() == 401
  })
}

test "a geologist who steps down keeps her finds, and her decisions still count" {
  with_server(() => {
    (ann, gwen) = (club.join("Ann"), club.join("Gwen", "geologist"))
    lyme = club.stack_beds(ann, "Lyme", ["Grey Ledge"])
    kilve = club.stack_beds(ann, "Kilve", ["Shale"])
    expect club.enter_age(gwen, kilve[0], "199.5", "null").status() == 201
    expect club.propose_and_accept(gwen, kilve[0], lyme[0]).status() == 200
    (hers, anns) = (club.record_find(gwen, lyme), club.record_find(ann, lyme))
    before = gwen.get("/finds/{hers}/age")
    expect before.json_at("oldest.ma") == "199.500"
    expect club.chain_at(before, "oldest.chain") == "Shale=Grey Ledge"

    expect put_role(admin(), 3, "collector").status() == 200
    expect gwen.put("/finds/{hers}", club.find_json(lyme)).status() == 200
    expect gwen.delete("/ages/1").status() == 403
    expect gwen.post("/matches/1/reject", "").status() == 403
    expect gwen.delete("/matches/1").status() == 404
    expect gwen.delete("/finds/{anns}").status() == 404
    expect gwen.get("/finds/{hers}/age").body == before.body
  })
}

// Begins `count` slow requests, sets account 2's role before their bodies have arrived, and returns
// their statuses.
fn while_role_changes(role: Str, count: Size, send: concurrent fn(Int) -> Reply) -> List<Int> {
  statuses = tasks.map_index(count + 1, i => {
    if i < count { return send(i).status() }
    wait(500ms)
    put_role(admin(), 2, role).status()
  })

  expect statuses[count] == 200
  statuses[..count]
}

test "a geologist who is made a collector saves nothing by the requests that she had begun" {
  with_server(() => {
    (gwen, ann) = (club.join("Gwen", "geologist").with_slow_body(2s), club.join("Ann"))
    lyme = club.stack_beds(ann, "Lyme", ["A", "B"])
    path = "/finds/{club.record_find(ann, lyme)}"
    before = ann.get(path).body
    statuses = while_role_changes("collector", 2, i => {
      if i == 0 { return club.enter_age(gwen, lyme[0], "200", "199") }
      gwen.put(path, club.find_json([lyme[0]]))
    })

    expect statuses == [403, 404]
    expect ann.get("/ages").int_at("items.size") == 0 and ann.get(path).body == before
  })
}

test "an admin who is made a collector can't undo it by a request that she had begun" {
  with_server(() => {
    eve = club.join("Eve", "admin").with_slow_body(2s)
    expect while_role_changes("collector", 1, _ => put_role(eve, 2, "admin")) == [403]
    expect admin().get("/accounts").text_at("items.1.role") == "collector"
  })
}

// This finds each route by itself, including any that are added later.
test "a write that was begun before its role was lowered is answered like one sent afterward" {
  (was, now) = each(("admin", "geologist"), ("admin", "collector"), ("geologist", "collector"))
  with_server(() => {
    eve = club.join("Eve", was)
    writes = scenarios.served_routes()
      .filter(((method, _)) => method != "GET")
      .map(((method, pattern)) => (method, pattern.replace(":id", "2")))

    statuses = while_role_changes(now, writes.size, i => {
      eve.with_slow_body(2s).call(writes[i].0, writes[i].1, "\{}")
    })

    expect statuses.has(403)
    for i, (method, path) in writes {
      expect (method, path, statuses[i]) == (method, path, eve.call(method, path, "\{}").status())
    }
  })
}

test "when two admins demote each other at once, only one succeeds" {
  with_server(() => {
    admins = [club.join("Eve", "admin"), club.join("Flo", "admin")]
    statuses = simulate(only: [], () => {
      tasks.map_index(2, i => put_role(admins[i], 3 - i, "collector").status())
    })

    expect statuses.sorted() == [200, 403]
    for i, status in statuses {
      expect (admin().get("/accounts").text_at("items.{i + 1}.role") == "admin") == (status == 200)
    }
  })
}

test "a retry neither restores a role nor uses one that has been lost" {
  with_server(() => {
    ann = club.join("Ann")
    lyme = club.stack_beds(ann, "Lyme", ["A"])
    promoter = admin().with_header("idempotency-key", "role")
    dater = ann.with_header("idempotency-key", "age")
    finder = ann.with_header("idempotency-key", "find")
    expect put_role(promoter, 2, "geologist").status() == 200
    expect club.enter_age(dater, lyme[0], "200", "199").status() == 201
    expect finder.post("/finds", club.find_json(lyme)).status() == 201
    expect put_role(admin(), 2, "collector").status() == 200

    expect put_role(promoter, 2, "geologist").status() == 200
    expect ann.get("/accounts").text_at("items.1.role") == "collector"
    expect club.enter_age(dater, lyme[0], "200", "199").status() == 403
    refusal = finder.post("/finds", club.find_json(lyme))
    expect is_refused(refusal, 409, "role_lowered")
    expect ann.get("/finds").int_at("items.size") == 1
  })
}

test "a retry that was begun before its role was lowered isn't given the first reply" {
  with_server(() => {
    (gwen, ann) = (club.join("Gwen", "geologist"), club.join("Ann"))
    lyme = club.stack_beds(ann, "Lyme", ["A"])
    path = "/finds/{club.record_find(ann, lyme)}"
    keyed = gwen.with_header("idempotency-key", "correction")
    expect keyed.put(path, club.find_json(lyme)).status() == 200
    statuses = while_role_changes("collector", 1, _ => {
      keyed.with_slow_body(2s).put(path, club.find_json(lyme))
    })

    expect statuses == [409]
  })
}
