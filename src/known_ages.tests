import keys
import tasks
import server/scenarios
import ./club { chain_at, enter_age, join, stack_beds, with_server }

with scenarios
with keys.Keys, keys.KeyChecks = club.test_keys()

test "only a geologist enters or removes an age, and its figures are kept exactly or refused" {
  with_server(() => {
    (ann, gwen) = (join("Ann"), join("Gwen", "geologist"))
    bed = stack_beds(ann, "Lyme", ["A"])[0]
    expect enter_age(ann, bed, "200", "199").status() == 403
    expect enter_age(gwen, 99, "200", "199").text_at("code") == "no_such_bed"
    for (oldest, youngest) in [
      ("null", "null"),
      ("199", "200"),
      ("199.0005", "1"),
      ("4600.001", "1"),
      ("1", "-1"),
    ] {
      expect enter_age(gwen, bed, oldest, youngest).status() == 400
    }

    expect enter_age(gwen, bed, "4600", "0").status() == 201
    expect enter_age(gwen, bed, "199.531", "null").status() == 201
    expect ann.get("/ages?bed_id={bed}").json_at("items.1")
      == `{"id":2,"bed_id":1,"oldest_ma":199.531,"youngest_ma":null,"source":"U-Pb zircon","added_by":3}`
    expect ann.delete("/ages/1").status() == 403 and gwen.delete("/ages/1").status() == 204
  })
}

test "an age that makes an upper bed the older is refused, with the age that it contradicts" {
  with_server(() => {
    gwen = join("Gwen", "geologist")
    lyme = stack_beds(gwen, "Lyme", ["A", "B", "C"])
    expect enter_age(gwen, lyme[0], "195", "194").status() == 201

    refusal = enter_age(gwen, lyme[2], "200", "195.001")
    expect refusal.status() == 409 and refusal.text_at("conflict.kind") == "ages_reversed"
    expect refusal.json_at("conflict.lower.oldest_ma") == "195.000"
    expect refusal.text_at("conflict.lower.source") == "U-Pb zircon"
    expect refusal.json_at("conflict.upper.youngest_ma") == "195.001"
    expect refusal.json_at("conflict.upper.id") == "null"
    expect chain_at(refusal, "conflict.chain") == "A<B B<C"
    expect enter_age(gwen, lyme[2], "200", "195").status() == 201
  })
}

test "a match between beds whose ages don't overlap is refused, until one age is removed" {
  with_server(() => {
    gwen = join("Gwen", "geologist")
    (a, x) = (stack_beds(gwen, "Lyme", ["A"])[0], stack_beds(gwen, "Kilve", ["X"])[0])
    _ = (enter_age(gwen, a, "200", "199"), enter_age(gwen, x, "150", "149"))

    refusal = club.propose_and_accept(gwen, a, x)
    expect refusal.text_at("conflict.lower.bed.name") == "X"
    expect chain_at(refusal, "conflict.chain") == "X=A"
    expect gwen.delete("/ages/2").status() == 204
    expect gwen.post("/matches/1/accept", "").status() == 200
  })
}

test "when two ages and an observation that contradict each other are sent at once, one is refused" {
  with_server(() => {
    gwen = join("Gwen", "geologist")
    cliff = club.add_cliff(gwen, "Lyme")
    (a, b) = (club.add_bed(gwen, cliff, "A"), club.add_bed(gwen, cliff, "B"))
    statuses = tasks.map_index(3, i => match i {
      0 => enter_age(gwen, a, "150", "149").status()
      1 => enter_age(gwen, b, "200", "199").status()
      else => club.observe(gwen, a, b).status()
    })

    expect statuses.sorted() == [201, 201, 409]
  })
}
