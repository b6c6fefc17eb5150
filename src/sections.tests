import keys
import server/scenarios { Reply, TestClient }
import ./club { enter_age, is_refused, kilve, log, lyme, post_log, with_club }

with scenarios
with keys.Keys, keys.KeyChecks = club.test_keys()

fn paths(reply: Reply, list: Str) -> List<Text> {
  List.filled_by(reply.int_at("{list}.size"), at => "{list}.{at}")
}

// Writes each bed's name and its `younger_than_previous`.
fn listing(reply: Reply) -> Text {
  paths(reply, "beds")
    .map(bed => "{reply.text_at("{bed}.name")}:{reply.json_at("{bed}.younger_than_previous")}")
    .join(" ")
}

// Writes one side's limit for each bed in a list, with its step or the id of its known age.
fn limits(reply: Reply, list: Str, side: Str) -> List<Text> {
  paths(reply, list).map(bed => {
    (name, limit) = (reply.text_at("{bed}.name"), "{bed}.{side}")
    if reply.json_at(limit) == "null" { return "{name} null" }
    basis = if reply.json_at("{limit}.step") == "null" {
      "age {reply.int_at("{limit}.known_age.id")}"
    } else {
      expect reply.json_at("{limit}.known_age") == "null"
      club.step_at(reply, "{limit}.step")
    }

    "{name} {reply.json_at("{limit}.ma")} {basis}"
  })
}

// Lyme's beds A, B, C and X get the ids 1 to 4.
fn log_lyme_twice(ann: TestClient, bob: TestClient) {
  _ = log(ann, lyme, ["A", "B", "C"])
  _ = log(bob, lyme, ["B", "X", "C"])
}

// Kilve's beds P, Q and R then get the ids 5 to 7.
fn date_by_kilve(ann: TestClient, gwen: TestClient) {
  _ = log(ann, kilve, ["P", "Q", "R"])
  expect club.propose_and_accept(gwen, 6, 2).status() == 200
  expect enter_age(gwen, 5, "201.4", "null").status() == 201
  expect enter_age(gwen, 3, "null", "199").status() == 201
}

test "a section lists a cliff's beds from the bottom up, if it has any" {
  with_club((ann, bob, _) => {
    log_lyme_twice(ann, bob)
    section = ann.get("/cliffs/1/section")
    expect listing(section) == "A:null B:true X:true C:true"
      and section.json_at("elsewhere") == "[]"
    expect section.json_at("beds.2")
      == `{"id":4,"name":"X","younger_than_previous":true,"matches":[],"oldest":null,"youngest":null}`
    expect limits(section, "beds", each("oldest", "youngest"))
      == ["A null", "B null", "X null", "C null"]

    expect ann.get("/cliffs/2/section").body == `{"beds":[],"elsewhere":[]}`
    expect ann.get("/cliffs/3/section").status() == 404
  })
}

test "each figure leads, a step at a time and through other cliffs, to its known age" {
  with_club((ann, bob, gwen) => {
    log_lyme_twice(ann, bob)
    date_by_kilve(ann, gwen)
    section = bob.get("/cliffs/1/section")
    expect section.json_at("beds.1.matches")
      == `[{"id":1,"status":"accepted","other_bed":{"id":6,"name":"Q","cliff_id":2,"cliff":"Kilve"}}]`
    expect limits(section, "beds", "oldest")
      == ["A null", "B 201.400 Q=B", "X 201.400 B<X", "C 201.400 B<C"]
    expect limits(section, "beds", "youngest")
      == ["A 199.000 A<B", "B 199.000 B<C", "X 199.000 X<C", "C 199.000 age 2"]
    expect limits(section, "elsewhere", "oldest") == ["P 201.400 age 1", "Q 201.400 P<Q"]
    expect limits(section, "elsewhere", "youngest") == ["P 199.000 P<Q", "Q 199.000 Q=B"]
    expect section.json_at("elsewhere.0")
      .starts_with(`{"id":5,"name":"P","cliff_id":2,"cliff":"Kilve","oldest":`)

    age = bob.get("/beds/2/age")
    expect section.json_at("elsewhere.0.oldest.known_age") == age.json_at("oldest.known_age")
    expect section.json_at("beds.1.oldest.step") == age.json_at("oldest.chain.1")
  })
}

test "accepted matches and ages reorder a section, and can refuse a log" {
  with_club((ann, bob, gwen) => {
    log_lyme_twice(ann, bob)
    date_by_kilve(ann, gwen)
    expect club.add_cliff(ann, "Pinhay") == 3
    (u, v, w) = (club.add_bed(ann, 3, "U"), club.add_bed(ann, 3, "V"), club.add_bed(ann, 3, "W"))
    expect listing(ann.get("/cliffs/3/section")) == "U:null V:false W:false"

    proposals = [club.propose(ann, u, 7).int_at("id"), club.propose(ann, v, 5).int_at("id")]
    proposed = ann.get("/cliffs/3/section")
    expect listing(proposed) == "U:null V:false W:false" and proposed.json_at("elsewhere") == "[]"
    for at, other in ["R", "P"] {
      expect proposed.text_at("beds.{at}.matches.0.status") == "proposed"
      expect proposed.text_at("beds.{at}.matches.0.other_bed.name") == other
    }

    for id in proposals { expect gwen.post("/matches/{id}/accept", "").status() == 200 }
    expect listing(ann.get("/cliffs/3/section")) == "V:null U:true W:false"
    expect enter_age(gwen, w, "null", "202").status() == 201
    expect listing(ann.get("/cliffs/3/section")) == "W:null V:true U:true"
    expect gwen.post("/matches/{proposals[1]}/reject", "").status() == 200
    rejected = ann.get("/cliffs/3/section")
    expect listing(rejected) == "V:null W:false U:true"
      and rejected.json_at("beds.0.matches") == "[]"

    refusal = post_log(bob, 3, ["U", "Z", "W"])
    expect is_refused(refusal, 409, "contradiction")
    expect refusal.int_at("position") == 2 and refusal.text_at("conflict.kind") == "ages_reversed"
    expect refusal.int_at("conflict.lower.id") == 1 and refusal.int_at("conflict.upper.id") == 3
    expect club.chain_at(refusal, "conflict.chain") == "P<Q Q<R R=U U<Z Z<W"
    for path in ["3.id", "3.upper.id", "4.id", "4.lower.id"] {
      expect refusal.json_at("conflict.chain.{path}") == "null"
    }

    expect ann.get("/cliffs/3/section").body == rejected.body
  })
}
