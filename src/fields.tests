// Names, through each route that takes one.
import json
import keys
import server/scenarios { Reply }
import ./club { admin, join, with_server }

with scenarios
with keys.Keys, keys.KeyChecks = club.test_keys()

type CliffId = Int where 1 <= it <= 2
type Named = cliff | bed(CliffId) | member | find

fn add(named: Named, name: Str) -> Reply {
  body = json.object().put("name", name)
  match named {
    :cliff => admin().post("/cliffs", body.finish())
    :bed(cliff_id) => admin().post("/beds", body.put("cliff_id", cliff_id).finish())
    :member => admin().post("/accounts", body.put("role", "collector").finish())
    :find => admin().post("/finds", body.put("bed_ids", [1]).finish())
  }
}

fn is_taken(reply: Reply) -> Bool {
  reply.status() == 409 and reply.text_at("code") == "name_taken"
}

test "stray white space doesn't make a second bed or cliff" {
  with_server(() => {
    for name in ["Lyme", "Kilve"] { expect add(:cliff, name).status() == 201 }
    expect add(:bed(1), "Grey Ledge").status() == 201
    for name in ["Grey Ledge ", " grey  ledge", "Grey\u{a0}Ledge"] {
      expect is_taken(add(:bed(1), name))
    }

    added = add(:bed(2), "  Grey\tLedge\n")
    expect added.status() == 201 and added.text_at("name") == "Grey Ledge"
    expect admin().get("/beds?cliff_id=2").text_at("items.0.name") == "Grey Ledge"
    expect add(:bed(1), "GreyLedge").status() == 201
    expect is_taken(add(:cliff, "Lyme "))
  })
}

test "a member's name is taken, even once their token is ended" {
  with_server(() => {
    _ = join("Ann")
    expect is_taken(add(:member, "ann "))
    expect admin().delete("/accounts/2/token").status() == 204
    expect is_taken(add(:member, "ann "))
    expect add(:member, "Ann B").status() == 201
  })
}
