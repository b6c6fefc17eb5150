import keys
import server/scenarios { anonymous }
import ./club { join, with_server }

with scenarios
with keys.Keys, keys.KeyChecks = club.test_keys()

test "members share cliffs and beds, and a name is used once in each place" {
  with_server(() => {
    (ann, bo) = (join("Ann"), join("Bo"))
    (lyme, kilve) = (club.add_cliff(ann, "Lyme"), club.add_cliff(ann, "Kilve"))
    for cliff in [lyme, kilve] { _ = club.add_bed(bo, cliff, "Grey Ledge") }

    expect bo.post("/cliffs", `{"name":"LYME"}`).text_at("code") == "name_taken"
    expect bo.post("/beds", `{"cliff_id":1,"name":"grey ledge"}`).text_at("code") == "name_taken"
    expect bo.post("/beds", `{"cliff_id":9,"name":"Shales"}`).text_at("code") == "no_such_cliff"
    expect bo.get("/cliffs").text_at("items.1.name") == "Kilve"
    expect ann.get("/beds?cliff_id={kilve}").json_at("items")
      == `[{"id":2,"cliff_id":2,"name":"Grey Ledge","added_by":3}]`
    expect anonymous().get("/beds").status() == 401
  })
}

test "a cliff or a bed is removed by whoever added it or by a geologist, once it's unused" {
  with_server(() => {
    (ann, bo, gwen) = (join("Ann"), join("Bo"), join("Gwen", "geologist"))
    lyme = club.add_cliff(ann, "Lyme")
    bed = club.add_bed(bo, lyme, "Grey Ledge")

    expect ann.delete("/beds/{bed}").status() == 404 and bo.delete("/cliffs/{lyme}").status() == 404
    expect ann.delete("/cliffs/{lyme}").status() == 409
    expect gwen.delete("/beds/{bed}").status() == 204
    expect ann.delete("/cliffs/{lyme}").status() == 204
  })
}
