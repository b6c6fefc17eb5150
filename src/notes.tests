import json
import keys
import server/scenarios
import ./club { with_club }

with scenarios
with keys.Keys, keys.KeyChecks = club.test_keys()

test "notes and sources aren't tidied" {
  with_club((ann, _, gwen) => {
    _ = club.add_bed(ann, club.lyme, "A")
    find = `{"name":"Ammonite","note":" two\nlines ","bed_ids":[1]}`
    expect ann.post("/finds", find).text_at("note") == " two\nlines "
    expect ann.put("/finds/1", find).text_at("note") == " two\nlines "

    age = gwen.post("/ages", `{"bed_id":1,"oldest_ma":200,"source":" two\nlines "}`)
    expect age.text_at("source") == " two\nlines "
  })
}

test "a note or a source has up to 2,000 characters, however many bytes they take" {
  (path, field, record) = each(
    ("/observations", "note", json.object().put("lower_bed_id", 1).put("upper_bed_id", 2)),
    ("/matches", "note", json.object().put("bed_id", 1).put("other_bed_id", 3)),
    ("/finds", "note", json.object().put("name", "Ammonite").put("bed_ids", [1])),
    ("/ages", "source", json.object().put("bed_id", 1).put("oldest_ma", 200)),
  )

  with_club((ann, _, gwen) => {
    for (cliff, name) in [(club.lyme, "A"), (club.lyme, "B"), (club.kilve, "P")] {
      _ = club.add_bed(ann, cliff, name)
    }

    longest = "é".repeat(2_000)
    expect gwen.post(path, record.put(field, longest + "é").finish()).status() == 400
    added = gwen.post(path, record.put(field, longest).finish())
    expect added.status() == 201 and added.text_at(field) == longest
    expect ann.get(path).text_at("items.0.{field}") == longest
  })
}
