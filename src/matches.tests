import keys
import tasks
import server/scenarios
import ./club { chain_at, join, observe, propose_and_accept, stack_beds, with_server }

with scenarios
with keys.Keys, keys.KeyChecks = club.test_keys()

test "a match that crosses another is refused with its chain, until the other is rejected" {
  with_server(() => {
    (ann, bo, gwen) = (join("Ann"), join("Bo"), join("Gwen", "geologist"))
    (lyme, kilve) = (stack_beds(ann, "Lyme", ["A", "B"]), stack_beds(bo, "Kilve", ["X", "Y"]))
    expect propose_and_accept(gwen, lyme[1], kilve[0]).text_at("status") == "accepted"
    expect club.propose(bo, lyme[0], kilve[1]).int_at("id") == 2

    refusal = gwen.post("/matches/2/accept", "")
    expect refusal.status() == 409 and chain_at(refusal, "conflict.chain") == "A<B B=X X<Y Y=A"
    expect [0, 1, 2, 3].map(at => refusal.text_at("conflict.chain.{at}.recorded_by"))
      == ["Ann", "Gwen", "Bo", "Bo"]
    expect ann.get("/matches/2/conflict").json_at("conflict") == refusal.json_at("conflict")
    expect ann.get("/matches/2").text_at("status") == "proposed"

    expect gwen.post("/matches/1/reject", "").int_at("decided_by") == 4
    expect ann.get("/matches/2/conflict").json_at("conflict") == "null"
    expect gwen.post("/matches/2/accept", "").status() == 200
    expect gwen.post("/matches/2/accept", "").status() == 200
    expect gwen.post("/matches/1/accept", "").status() == 409
    expect ann.get("/matches?status=rejected").int_at("items.size") == 1
  })
}

test "a later observation can't make accepted matches contradictory" {
  with_server(() => {
    gwen = join("Gwen", "geologist")
    (lyme, kilve) = (stack_beds(gwen, "Lyme", ["A", "B"]), club.add_cliff(gwen, "Kilve"))
    (x, y) = (club.add_bed(gwen, kilve, "X"), club.add_bed(gwen, kilve, "Y"))
    expect propose_and_accept(gwen, lyme[0], x).status() == 200
    expect propose_and_accept(gwen, lyme[1], y).status() == 200
    expect chain_at(observe(gwen, y, x), "conflict.chain") == "Y<X X=A A<B B=Y"
  })
}

test "a collector can propose a match and take it back, but can't decide it or undo a decision" {
  with_server(() => {
    (ann, bo, gwen) = (join("Ann"), join("Bo"), join("Gwen", "geologist"))
    (lyme, kilve) = (stack_beds(ann, "Lyme", ["A", "B"]), stack_beds(ann, "Kilve", ["X", "Y"]))
    for at in 0..2 {
      expect club.propose(ann, lyme[at], kilve[at]).status() == 201
    }

    expect club.propose(bo, kilve[0], lyme[0]).text_at("code") == "duplicate"
    expect club.propose(bo, lyme[0], lyme[1]).text_at("code") == "same_cliff"

    for verb in ["accept", "reject"] {
      expect ann.post("/matches/1/{verb}", "").status() == 403
      expect gwen.post("/matches/9/{verb}", "").status() == 404
      expect gwen.post("/matches/1/{verb}", "").status() == 200
      expect ann.delete("/matches/1").status() == 404
    }

    expect bo.delete("/matches/2").status() == 404 and ann.delete("/matches/2").status() == 204
    expect gwen.delete("/matches/1").status() == 204
  })
}

test "when two geologists accept crossing matches at once, only one gets in" {
  with_server(() => {
    geologists = [join("Gwen", "geologist"), join("Huw", "geologist")]
    lyme = stack_beds(geologists[0], "Lyme", ["A", "B"])
    kilve = stack_beds(geologists[0], "Kilve", ["X", "Y"])
    for at in 0..2 { _ = club.propose(geologists[0], lyme[at], kilve[1 - at]) }

    statuses = simulate(only: [], () => {
      tasks.map_index(2, i => geologists[i].post("/matches/{i + 1}/accept", "").status())
    })

    expect statuses.sorted() == [200, 409]
    expect geologists[0].get("/matches?status=accepted").int_at("items.size") == 1
  })
}

test "when a match is accepted just as an observation contradicts it, only one gets in" {
  with_server(() => {
    (ann, gwen) = (join("Ann"), join("Gwen", "geologist"))
    (lyme, kilve) = (stack_beds(ann, "Lyme", ["A", "B"]), club.add_cliff(ann, "Kilve"))
    (x, y) = (club.add_bed(ann, kilve, "X"), club.add_bed(ann, kilve, "Y"))
    expect propose_and_accept(gwen, lyme[0], x).status() == 200
    expect club.propose(ann, lyme[1], y).int_at("id") == 2

    statuses = simulate(only: [], () => tasks.map_index(2, i => {
      if i == 0 { gwen.post("/matches/2/accept", "").status() } else { observe(ann, y, x).status() }
    }))

    expect statuses == [200, 409] or statuses == [409, 201]
    expect (ann.get("/matches/2").text_at("status") == "accepted") == (statuses[0] == 200)
    expect ann.get("/observations").int_at("items.size") == if statuses[1] == 201 { 2 } else { 1 }
  })
}

test "a collector who takes back a proposal just as it's accepted can't undo the decision" {
  with_server(() => {
    (ann, gwen) = (join("Ann"), join("Gwen", "geologist"))
    _ = club.propose(ann, stack_beds(ann, "Lyme", ["A"])[0], stack_beds(ann, "Kilve", ["X"])[0])
    statuses = simulate(only: [], () => tasks.map_index(2, i => {
      if i == 0 {
        gwen.post("/matches/1/accept", "").status()
      } else {
        ann.delete("/matches/1").status()
      }
    }))

    expect statuses == [200, 404] or statuses == [404, 204]
    expect ann.get("/matches/1").status() == statuses[0]
  })
}
