import keys
import server/scenarios { kill, start }
import ./club { chain_at, enter_age, join, record_find, stack_beds, with_server }

with scenarios
with keys.Keys, keys.KeyChecks = club.test_keys()

test "a find takes a limit from another cliff, only while the match is accepted" {
  with_server(() => {
    (ann, gwen) = (join("Ann"), join("Gwen", "geologist"))
    (lyme, kilve) = (stack_beds(ann, "Lyme", ["A", "B", "C"]), stack_beds(ann, "Kilve", ["X", "Y"]))
    _ = (enter_age(gwen, kilve[0], "199.53", "199.1"), enter_age(gwen, lyme[2], "196", "195.2"))
    path = "/finds/{record_find(ann, [lyme[1]])}/age"
    _ = club.propose(ann, lyme[0], kilve[1])
    expect ann.get(path).json_at("oldest") == "null"
    expect ann.get(path).json_at("beds_without_oldest") == "[2]"

    expect gwen.post("/matches/1/accept", "").status() == 200
    kill()
    start([])
    age = ann.get(path)
    expect age.json_at("oldest.ma") == "199.530" and chain_at(age, "oldest.chain") == "X<Y Y=A A<B"
    expect age.text_at("oldest.known_age.bed.cliff") == "Kilve"
    expect age.text_at("oldest.known_age.recorded_by") == "Gwen"
    expect age.json_at("youngest.ma") == "195.200" and chain_at(age, "youngest.chain") == "B<C"
    expect age.body == ann.get("/beds/{lyme[1]}/age").body

    expect gwen.post("/matches/1/reject", "").status() == 200
    expect ann.get(path).json_at("oldest") == "null"
  })
}

test "a loose find's bracket covers every candidate, and says which one sets each limit" {
  with_server(() => {
    gwen = join("Gwen", "geologist")
    lyme = stack_beds(gwen, "Lyme", ["A", "B", "C"])
    _ = (enter_age(gwen, lyme[0], "200", "199"), enter_age(gwen, lyme[1], "198", "197"))

    age = gwen.get("/finds/{record_find(gwen, lyme[..2])}/age")
    expect age.json_at("oldest.ma") == "200.000" and age.text_at("oldest.bed.name") == "A"
    expect age.json_at("youngest.ma") == "197.000" and age.text_at("youngest.bed.name") == "B"
    expect age.json_at("oldest.chain") == "[]"

    open = gwen.get("/finds/{record_find(gwen, lyme)}/age")
    expect open.json_at("youngest") == "null" and open.json_at("beds_without_youngest") == "[3]"
    expect gwen.get("/finds/9/age").status() == 404 and gwen.get("/beds/9/age").status() == 404
  })
}
