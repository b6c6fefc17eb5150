import keys
import tasks
import server/scenarios
import ./club { chain_at, is_refused, join, log, observe, stack_beds, with_club, with_server }

with scenarios
with keys.Keys, keys.KeyChecks = club.test_keys()

test "an observation that puts a bed beneath itself is refused, with those that it contradicts" {
  with_server(() => {
    (ann, bo) = (join("Ann"), join("Bo"))
    lyme = stack_beds(ann, "Lyme", ["A", "B", "C"])

    refusal = observe(bo, lyme[2], lyme[0])
    expect is_refused(refusal, 409, "contradiction")
    expect refusal.text_at("conflict.kind") == "beneath_itself"
    expect chain_at(refusal, "conflict.chain") == "C<A A<B B<C"
    expect refusal.json_at("conflict.chain.0.id") == "null"
    expect refusal.int_at("conflict.chain.2.id") == 2
    expect refusal.text_at("conflict.chain.2.recorded_by") == "Ann"
    expect refusal.text_at("conflict.chain.2.lower.cliff") == "Lyme"

    expect chain_at(observe(bo, lyme[0], lyme[0]), "conflict.chain") == "A<A"
    expect bo.get("/observations").int_at("items.size") == 2
  })
}

test "an observation is of two beds at one cliff, and each collector makes it once" {
  with_server(() => {
    (ann, bo) = (join("Ann"), join("Bo"))
    (lyme, kilve) = (stack_beds(ann, "Lyme", ["A", "B"]), stack_beds(ann, "Kilve", ["X", "Y"]))
    expect observe(ann, lyme[0], kilve[1]).text_at("code") == "different_cliffs"
    expect observe(ann, lyme[0], 99).text_at("code") == "no_such_bed"
    expect observe(ann, lyme[0], lyme[1]).text_at("code") == "duplicate"
    expect observe(bo, lyme[0], lyme[1]).status() == 201
    expect bo.get("/observations?cliff_id=1").int_at("items.size") == 2
    expect ann.delete("/beds/{lyme[1]}").status() == 409
  })
}

test "an observation stops counting once its collector or a geologist removes it" {
  with_server(() => {
    (ann, bo, gwen) = (join("Ann"), join("Bo"), join("Gwen", "geologist"))
    lyme = stack_beds(ann, "Lyme", ["A", "B", "C"])
    expect bo.delete("/observations/1").status() == 404
    expect bo.get("/observations/1").int_at("lower_bed_id") == lyme[0]
    expect ann.delete("/observations/1").status() == 204
    expect gwen.delete("/observations/2").status() == 204
    expect observe(bo, lyme[2], lyme[0]).status() == 201
  })
}

test "an observation that two collectors have made counts until both are removed" {
  with_club((ann, bob, gwen) => {
    for member in [ann, bob] { expect log(member, club.lyme, ["A", "B"]) == [1, 2] }
    expect ann.delete("/observations/1").status() == 204
    compared = gwen.get("/beds/1/compare/2")
    expect compared.text_at("verdict") == "older" and chain_at(compared, "chain") == "A<B"
    expect compared.text_at("chain.0.recorded_by") == "Bob"
    expect is_refused(observe(gwen, 2, 1), 409, "contradiction")

    expect bob.delete("/observations/2").status() == 204
    expect gwen.get("/beds/1/compare/2").text_at("verdict") == "undecided"
    expect observe(gwen, 2, 1).status() == 201
  })
}

test "of three observations that make a circle and are sent at once, one is refused" {
  with_server(() => {
    members = [join("Ann"), join("Bo"), join("Cy")]
    cliff = club.add_cliff(members[0], "Lyme")
    beds = ["A", "B", "C"].map(name => club.add_bed(members[0], cliff, name))
    statuses = tasks.map_index(3, i => observe(members[i], beds[i], beds[(i + 1) % 3]).status())
    expect statuses.sorted() == [201, 201, 409]
  })
}
