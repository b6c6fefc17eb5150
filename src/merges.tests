import keys
import tasks
import server/scenarios { TestClient }
import server/test_db
import ./club {
  add_bed, chain_at, enter_age, is_refused, kilve, log, lyme, merge, propose, saved, with_club,
}

with scenarios
with keys.Keys, keys.KeyChecks = club.test_keys()

test "a find from a misspelt bed takes the right bed's age once they're merged" {
  with_club((ann, bob, gwen) => {
    grey = log(ann, lyme, ["A", "Grey", "C"])[1]
    gray = log(bob, lyme, ["A", "Gray", "C"])[1]
    _ = enter_age(gwen, grey, "199.6", "199.4")
    find = club.record_find(bob, [gray])
    unknown = bob.get("/finds/{find}/age")
    expect unknown.json_at("oldest") == "null" and unknown.json_at("youngest") == "null"

    reply = merge(gwen, gray, grey)
    expect reply.status() == 200
    expect reply.body == `{"id":2,"cliff_id":1,"name":"Grey","added_by":2}`
    expect reply.body == ann.get("/beds").json_at("items.1")

    expect bob.get("/finds/{find}").body
      == `{"id":1,"name":"Ammonite","note":"","bed_ids":[2],"added_by":3}`
    age = bob.get("/finds/{find}/age")
    expect age.json_at("oldest.ma") == "199.600" and age.json_at("youngest.ma") == "199.400"

    section = bob.get("/cliffs/{lyme}/section")
    expect section.int_at("beds.size") == 3
    expect [0, 1, 2].map(at => section.text_at("beds.{at}.name")) == ["A", "Grey", "C"]
    expect [0, 1, 2].map(at => section.json_at("beds.{at}.younger_than_previous"))
      == ["null", "true", "true"]

    expect saved(["observation"]) == [
      `observation(1,1,1,2,"",2)`,
      `observation(2,1,2,3,"",2)`,
      `observation(3,1,1,2,"",3)`,
      `observation(4,1,2,3,"",3)`,
    ]

    expect bob.get("/beds/{gray}/age").status() == 404
  })
}

test "a merge leaves no observation or candidate twice, and frees the bed's name" {
  with_club((ann, _, gwen) => {
    [_, gray, c] = log(ann, lyme, ["A", "Gray", "C"], "first") else panic("it has three beds")
    grey = log(ann, lyme, ["A", "Grey", "C"], "second")[1]
    find = club.record_find(ann, [gray, grey, c])
    expect merge(gwen, gray, grey).status() == 200

    expect saved(["observation"])
      == ["observation(3,1,1,4,second,2)", "observation(4,1,4,3,second,2)"]
    expect ann.get("/finds/{find}").json_at("bed_ids") == json.encode([c, grey])

    again = ann.post("/beds", `{"cliff_id":1,"name":"Gray"}`)
    expect again.status() == 201 and again.int_at("id") > grey
  })
}

test "a merge joins the chains of both beds, with the same matches and ages" {
  with_club((ann, _, gwen) => {
    [a, gray] = log(ann, lyme, ["A", "Gray"]) else panic("it has two beds")
    [grey, c] = log(ann, lyme, ["Grey", "C"]) else panic("it has two beds")
    [p, q] = log(ann, kilve, ["P", "Q"]) else panic("it has two beds")
    match_id = club.propose_and_accept(gwen, gray, q).int_at("id")
    _ = enter_age(gwen, p, "201.4", "null")
    age_id = enter_age(gwen, gray, "null", "199").int_at("id")
    expect ann.get("/beds/{c}/age").json_at("oldest") == "null"
    expect ann.get("/beds/{a}/compare/{c}").text_at("verdict") == "undecided"

    expect merge(gwen, gray, grey).status() == 200
    expect ann.get("/beds/{a}/compare/{c}").text_at("verdict") == "older"
    age = ann.get("/beds/{c}/age")
    expect age.json_at("oldest.ma") == "201.400"
    expect chain_at(age, "oldest.chain") == "P<Q Q=Grey Grey<C"
    expect age.int_at("oldest.chain.1.id") == match_id

    ages = ann.get("/ages?bed_id={grey}")
    expect ages.int_at("items.size") == 1 and ages.int_at("items.0.id") == age_id
    expect ages.json_at("items.0.youngest_ma") == "199.000"
  })
}

test "of two matches with the same bed, an accepted one stays, or else a rejected one" {
  with_club((ann, _, gwen) => {
    (gray, grey) = (add_bed(ann, lyme, "Gray"), add_bed(ann, lyme, "Grey"))
    others = ["P", "Q", "R"].map(name => add_bed(ann, kilve, name))
    grays = others.map(other => propose(ann, gray, other).int_at("id"))
    greys = others.map(other => propose(ann, other, grey).int_at("id"))
    for (id, verb) in [(grays[0], "accept"), (greys[0], "reject"), (grays[1], "reject")] {
      expect gwen.post("/matches/{id}/{verb}", "").status() == 200
    }

    expect merge(gwen, gray, grey).status() == 200
    expect saved(["match"]) == [
      `match(1,2,3,"",accepted,2,4)`,
      `match(2,2,4,"",rejected,2,4)`,
      `match(6,5,2,"",proposed,2,)`,
    ]
    for id in [greys[0], greys[1], grays[2]] { expect ann.get("/matches/{id}").status() == 404 }
  })
}

test "a merge needs a geologist and two beds at one cliff, and can be retried" {
  with_club((ann, _, gwen) => {
    (gray, grey) = (add_bed(ann, lyme, "Gray"), add_bed(ann, lyme, "Grey"))
    p = add_bed(ann, kilve, "P")
    before = saved()
    expect merge(ann, gray, grey).status() == 403
    expect merge(gwen, 99, grey).status() == 404 and merge(gwen, 99, 99).status() == 404
    expect is_refused(merge(gwen, gray, 99), 422, "no_such_bed")
    expect is_refused(merge(gwen, gray, p), 422, "different_cliffs")
    expect is_refused(merge(gwen, gray, gray), 422, "same_bed")
    expect gwen.post("/beds/99/merge", "\{}").status() == 400
    expect saved() == before

    keyed = gwen.with_header("idempotency-key", "merge")
    (first, again) = (merge(keyed, gray, grey), merge(keyed, gray, grey))
    expect first.status() == 200 and again.status() == 200 and again.body == first.body
    expect merge(gwen, gray, grey).status() == 404
  })
}

test "a merge works when the quotas are full, and makes room for one bed" {
  set_time_limit(2m)
  with_club((ann, bob, gwen) => {
    club.fill_kilve(beds: 9_996, observations: 29_996)
    grey = log(ann, lyme, ["A", "Grey", "C"])[1]
    gray = log(bob, lyme, ["A", "Gray", "C"])[1]
    expect merge(gwen, gray, grey).status() == 200
    expect test_db.rows("select count(*) from observation") == [[some("30000")]]
    expect ann.post("/beds", `{"cliff_id":1,"name":"D"}`).status() == 201
    expect is_refused(ann.post("/beds", `{"cliff_id":1,"name":"E"}`), 409, "over_quota")
  })
}

test "a merge that would put a bed beneath itself is refused, with the chain" {
  with_club((ann, _, gwen) => {
    [gray, b, grey] = log(ann, lyme, ["Gray", "B", "Grey"]) else panic("it has three beds")
    before = saved()
    for (from, into, chain) in [
      (gray, b, "Gray<B B=Gray"),
      (gray, grey, "Gray<B B<Grey Grey=Gray"),
      (grey, gray, "Grey=Gray Gray<B B<Grey"),
    ] {
      refusal = merge(gwen, from, into)
      expect is_refused(refusal, 409, "contradiction") and saved() == before
      expect refusal.text_at("conflict.kind") == "beneath_itself"
      expect chain_at(refusal, "conflict.chain") == chain
    }

    refusal = merge(gwen, gray, b)
    expect [0, 1].map(at => refusal.json_at("conflict.chain.{at}.id")) == ["1", "null"]
  })
}

test "only accepted matches can make a merge contradictory" {
  with_club((ann, _, gwen) => {
    (gray, grey) = (add_bed(ann, lyme, "Gray"), add_bed(ann, lyme, "Grey"))
    [p, q] = log(ann, kilve, ["P", "Q"]) else panic("it has two beds")
    for (bed, other) in [(gray, p), (grey, q)] { _ = club.propose_and_accept(gwen, bed, other) }
    expect chain_at(merge(gwen, gray, grey), "conflict.chain") == "Gray=P P<Q Q=Grey Grey=Gray"

    expect gwen.post("/matches/1/reject", "").status() == 200
    expect merge(gwen, gray, grey).status() == 200
    expect is_refused(gwen.post("/matches/1/accept", ""), 409, "contradiction")
  })
}

test "a merge of beds whose ages don't even touch is refused, with those ages" {
  with_club((ann, _, gwen) => {
    (gray, grey) = (add_bed(ann, lyme, "Gray"), add_bed(ann, lyme, "Grey"))
    _ = enter_age(gwen, grey, "199.6", "199.4")
    _ = enter_age(gwen, gray, "199.4", "199")
    _ = enter_age(gwen, gray, "199.399", "null")
    before = saved()
    for refusal in [merge(gwen, gray, grey), merge(gwen, grey, gray)] {
      expect is_refused(refusal, 409, "contradiction") and saved() == before
      expect refusal.text_at("conflict.kind") == "ages_reversed"
      expect refusal.int_at("conflict.lower.id") == 3 and refusal.int_at("conflict.upper.id") == 1
    }

    expect gwen.delete("/ages/3").status() == 204
    expect merge(gwen, gray, grey).status() == 200
    expect ann.get("/ages?bed_id={grey}").int_at("items.size") == 2
  })
}

// Gray is bed 2 and Grey is bed 4. Gray has each kind of record, with and without a repeat.
fn record_both_beds(ann: TestClient, gwen: TestClient) {
  for beds in [["A", "Gray", "C"][..], ["A", "Grey"][..]] { _ = log(ann, lyme, beds) }
  (p, q) = (add_bed(ann, kilve, "P"), add_bed(ann, kilve, "Q"))
  for (bed, other) in [(2, p), (q, 2), (4, p)] { _ = propose(ann, bed, other) }
  _ = enter_age(gwen, 2, "199.6", "199.4")
  for beds in [[2, 3], [2, 4]] { _ = club.record_find(ann, beds) }
}

// What's left of those records once Gray is merged into Grey.
const after_merge: List<Text> = [
  `age(1,4,199.600,199.400,"U-Pb zircon",4)`,
  "bed(1,1,A,2)",
  "bed(3,1,C,2)",
  "bed(4,1,Grey,2)",
  "bed(5,2,P,2)",
  "bed(6,2,Q,2)",
  "candidate(1,3)",
  "candidate(1,4)",
  "candidate(2,4)",
  `find(1,Ammonite,"",2)`,
  `find(2,Ammonite,"",2)`,
  `match(2,6,4,"",proposed,2,)`,
  `match(3,4,5,"",proposed,2,)`,
  `observation(2,1,4,3,"",2)`,
  `observation(3,1,1,4,"",2)`,
]

// A merge may change these tables.
const merged_tables: [Str] = ["bed", "observation", "match", "age", "find", "candidate"]

test "whatever fails, a merge is saved whole or not at all" {
  with_club((ann, _, gwen) => {
    record_both_beds(ann, gwen)
    before = saved()
    reply = simulate(() => merge(gwen, 2, 4))
    expect saved(merged_tables) == after_merge
      or (saved() == before and reply.end is not :status(200))
  })
}

test "of two opposite merges that are sent at once, one is saved and the other finds no bed" {
  with_club((ann, _, gwen) => {
    record_both_beds(ann, gwen)
    statuses = simulate(only: [], () => tasks.map_index(2, i => {
      if i == 0 { merge(gwen, 2, 4).status() } else { merge(club.admin(), 4, 2).status() }
    }))

    expect statuses == [200, 422] or statuses == [422, 200]
    expect saved(merged_tables).size == after_merge.size
    expect (saved(merged_tables) == after_merge) == (statuses[0] == 200)
  })
}

test "a record that arrives during a merge is moved with the rest, or finds no bed" {
  (path, body, moved) = each(
    ("/observations", `{"lower_bed_id":1,"upper_bed_id":2}`, `observation(4,1,1,4,"",1)`),
    ("/matches", `{"bed_id":2,"other_bed_id":7}`, `match(4,4,7,"",proposed,1,)`),
    ("/ages", `{"bed_id":2,"oldest_ma":200}`, `age(2,4,200.000,,"",1)`),
    ("/finds", `{"name":"Tooth","bed_ids":[2]}`, "candidate(3,4)"),
  )

  with_club((ann, _, gwen) => {
    record_both_beds(ann, gwen)
    _ = add_bed(ann, kilve, "R")
    replies = simulate(only: [], () => tasks.map_index(2, i => {
      if i == 0 { merge(gwen, 2, 4) } else { club.admin().post(path, body) }
    }))

    expect replies[0].status() == 200 and Set.of(saved()).has_all(Set.of(after_merge))
    expect if saved().has(moved) {
      replies[1].status() == 201
    } else {
      is_refused(replies[1], 422, "no_such_bed")
    }
  })
}

test "when a merge arrives just as an observation contradicts it, only one gets in" {
  with_club((ann, _, gwen) => {
    record_both_beds(ann, gwen)
    statuses = simulate(only: [], () => tasks.map_index(2, i => {
      if i == 0 { merge(gwen, 2, 4).status() } else { club.observe(ann, 3, 4).status() }
    }))

    expect statuses == [200, 409] or statuses == [409, 201]
    expect (saved(merged_tables) == after_merge) == (statuses[0] == 200)
  })
}
