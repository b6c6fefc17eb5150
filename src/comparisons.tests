import keys
import server/scenarios
import ./club { chain_at, enter_age, join, record_find, stack_beds, with_server }

with scenarios
with keys.Keys, keys.KeyChecks = club.test_keys()

test "a loose find is called older only once every candidate bed is" {
  with_server(() => {
    (ann, gwen) = (join("Ann"), join("Gwen", "geologist"))
    (lyme, kilve) = (stack_beds(ann, "Lyme", ["A", "B", "C"]), stack_beds(ann, "Kilve", ["X", "Y"]))
    expect club.propose_and_accept(gwen, lyme[1], kilve[0]).status() == 200
    (loose, other) = (record_find(ann, lyme), record_find(ann, [kilve[1]]))

    unsure = ann.get("/finds/{loose}/compare/{other}")
    expect unsure.text_at("verdict") == "undecided"
    expect unsure.text_at("not_older.bed.name") == "C"
    expect unsure.text_at("not_younger.other_bed.name") == "Y"

    expect ann.put("/finds/{loose}", club.find_json(lyme[..2])).status() == 200
    expect ann.get("/finds/{loose}/compare/{other}").body == `{"verdict":"older"}`
    expect ann.get("/finds/{other}/compare/{loose}").body == `{"verdict":"younger"}`
    expect ann.get("/finds/{other}/compare/{other}").text_at("verdict") == "undecided"
    expect ann.get("/finds/{loose}/compare/9").status() == 404
  })
}

test "two beds are compared by a chain, or else by their ages" {
  with_server(() => {
    gwen = join("Gwen", "geologist")
    (lyme, whitby) = (stack_beds(gwen, "Lyme", ["A", "B"]), stack_beds(gwen, "Whitby", ["W"]))
    by_chain = gwen.get("/beds/{lyme[1]}/compare/{lyme[0]}")
    expect by_chain.text_at("verdict") == "younger" and chain_at(by_chain, "chain") == "A<B"
    expect gwen.get("/beds/{lyme[0]}/compare/{whitby[0]}").body == `{"verdict":"undecided"}`

    _ = (enter_age(gwen, lyme[1], "200", "199"), enter_age(gwen, whitby[0], "183", "182"))
    by_ages = gwen.get("/beds/{lyme[0]}/compare/{whitby[0]}")
    expect by_ages.text_at("verdict") == "older"
    expect by_ages.json_at("older_is_at_least.ma") == "199.000"
    expect chain_at(by_ages, "older_is_at_least.chain") == "A<B"
    expect by_ages.json_at("younger_is_at_most.ma") == "183.000"
    expect gwen.get("/beds/1/compare/9").status() == 404
  })
}
