import keys
import server/scenarios
import ./club { find_json, join, record_find, stack_beds, with_server }

with scenarios
with keys.Keys, keys.KeyChecks = club.test_keys()

test "a find keeps all of its candidate beds, which have to exist" {
  with_server(() => {
    ann = join("Ann")
    (lyme, kilve) = (stack_beds(ann, "Lyme", ["A", "B"]), stack_beds(ann, "Kilve", ["X"]))
    expect ann.post("/finds", find_json([])).status() == 400
    expect ann.post("/finds", find_json([lyme[0], 99])).text_at("code") == "no_such_bed"
    expect ann.get("/finds").int_at("items.size") == 0

    id = record_find(ann, [kilve[0], lyme[0], kilve[0]])
    expect ann.get("/finds/{id}").json_at("bed_ids") == "[1,3]"
    expect ann.delete("/beds/{kilve[0]}").status() == 409
  })
}

test "only its finder or a geologist changes or removes a find" {
  with_server(() => {
    (ann, bo, gwen) = (join("Ann"), join("Bo"), join("Gwen", "geologist"))
    lyme = stack_beds(ann, "Lyme", ["A", "B", "C"])
    (id, _) = (record_find(ann, lyme), record_find(bo, lyme))

    expect bo.put("/finds/{id}", find_json([2])).status() == 404
    expect bo.delete("/finds/{id}").status() == 404
    expect ann.put("/finds/{id}", find_json([99])).status() == 422
    expect bo.get("/finds/{id}").json_at("bed_ids") == "[1,2,3]"

    expect ann.put("/finds/{id}", find_json([1, 2])).json_at("bed_ids") == "[1,2]"
    expect gwen.put("/finds/{id}", find_json([2])).int_at("added_by") == 2
    expect bo.get("/finds?added_by=2").json_at("items")
      == `[{"id":1,"name":"Ammonite","note":"","bed_ids":[2],"added_by":2}]`
    expect ann.delete("/finds/{id}").status() == 204 and ann.get("/finds/{id}").status() == 404
  })
}

test "a retry doesn't record a find twice, even if a reply is lost" {
  with_server(() => {
    ann = join("Ann")
    body = find_json(stack_beds(ann, "Lyme", ["A", "B"]))
    retrying = ann.with_header("idempotency-key", "k")
    _ = simulate(only: [:lost_reply], () => retrying.post("/finds", body))
    expect retrying.post("/finds", body).status() == 201
    expect ann.get("/finds").int_at("items.size") == 1
  })
}
